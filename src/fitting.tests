import ./ini { Ini, NotIni }
import ./loom { Feet }
import ./pedals { TooFewPedals }
import ./samples {
  Number, Sketch, draft_of, file_of, fit_draft, home_loom, picture, shed_options, twill, twill_file,
}

test "an eight-shaft twill is fitted to four shafts" {
  wide = draft_of("1 2 3 4 5 6 7 8", "1256 2367 3478 1458 1256 2367 3478 1458", "1 2 3 4 5 6 7 8")
  expect fit_draft(wide).draft == draft_of("1 2 3 4 1 2 3 4", "12 23 34 14", "1 2 3 4 1 2 3 4")
}

test "what won't fit is refused" {
  expect fit_draft(twill(), Loom { shafts: 3, pedals: 6 }) fails TooFewShafts { .. }
  expect fit_draft(twill(), Loom { shafts: 4, pedals: 3 }) fails TooFewPedals { lifts: 4, .. }
  expect fit_draft(draft_of("1 2", "3", "1")) fails NothingWoven {}
}

test "picks that move the same ends by different shafts share a pedal" {
  // The one end on shaft 3 is on shaft 2 as well, so the last two pedals weave the same.
  draft = draft_of("1 12 2 23", "1 3 2 23", "1 2 3 4")
  fitted = fit_draft(draft, Loom { shafts: 3, pedals: 3, feet: each(1, 2) })
  expect fitted.draft == draft_of("1 12 2 23", "1 3 2", "1 2 3 3")
}

test "two pedals may weave a pick by other shafts than the draft moved" {
  // Pedals tied to 2+4, 3 and 1+4 weave this, though no two of them move just shafts 1, 2 and 3.
  draft = draft_of("23 24 1 2 34", "24 3 123 14", "1 2 3 4")
  expect fit_draft(draft, Loom { shafts: 4, pedals: 3 }).draft.pedal_count == 3
}

test "a file that reads back as another cloth, or as too large, is refused" {
  source = read_wif(twill_file)
  (from, to) = each(("4=1,4", "4=1"), ("2=40,30,20", "2=0,0,0"), ("Shafts=4", "Shafts=5"))
  Ini.parse.answer_next(Ini.parse(twill_file.replace(from, to)))
  expect fit(source, home_loom) fails FailedCheck {}
}

test "a file that can't be read back is refused" {
  source = read_wif(twill_file)
  Ini.parse.answer_next([])
  expect fit(source, home_loom) fails FailedCheck {}
}

test "the check never has to refuse a real fit" (
  sketch: Sketch,
  shafts: Number,
  pedals: Number,
  feet: Feet,
) {
  shed = each(shed_options)
  draft = sketch.draft()
  if draft.ends.is_empty() or draft.picks.is_empty() { return }

  fitted = fit_draft(draft, Loom { shafts, pedals, feet, shed }) catch e {
    expect e is TooFewShafts(_) | TooFewPedals(_) | NothingWoven(_)
    return
  }

  expect picture(read_wif(fitted.file).draft) == picture(draft)
  expect read_wif(fitted.file).draft.shed == (shed else draft.shed)
}

const jack_loom = Loom { shafts: 4, pedals: 6, shed: :rising }

test "a file that reads back as the same cloth with the wrong shed is refused" {
  source = read_wif(file_of(twill()))
  sinking = draft_of("1 2 3 4", "34 14 12 23", "1 2 3 4", :sinking)
  Ini.parse.answer_next(Ini.parse(file_of(sinking)))
  expect fit(source, each(jack_loom, home_loom)) fails FailedCheck {}
}

test "pedals are counted once the shed is changed" {
  // Four pedals sink these alone or in pairs, but no four raise the shafts that they leave.
  direct = draft_of("1 2 3 4", "1 2 3 4", "1 2 3 4 12 13 14 23 24 34", :sinking)
  expect fit_draft(direct, Loom { shafts: 4, pedals: 4 }).draft == direct
  expect fit_draft(direct, Loom { ..jack_loom, pedals: 4 }) fails TooFewPedals { lifts: 10, .. }
  expect picture(fit_draft(direct, jack_loom).draft) == picture(direct)
}

test "with the other shed, a spacer needs a pedal, and a pick that moved every end needs none" {
  spaced = draft_of("1 2", "1 2 12", "0 1 2 3", :sinking)
  expect fit_draft(spaced, jack_loom).draft == draft_of("1 2", "2 1 12", "3 1 2 0")
  expect fit_draft(spaced, Loom { ..jack_loom, pedals: 2 }).draft
    == draft_of("1 2", "1 2", "12 2 1 0")
  expect fit_draft(spaced, Loom { ..jack_loom, pedals: 2, feet: 1 }) fails TooFewPedals { .. }
}

test "a draft is refused if no end moves with its own shed, or none with the loom's" {
  idle = draft_of("1 2", each("3", "12"), "1", :sinking)
  expect fit_draft(idle, jack_loom) fails NothingWoven {}
}

test "a two-footed treadling is kept, if its pedals can be retied for the other shed" {
  // One foot works shafts 1 and 2, and the other the pattern, as in summer and winter.
  treadling = "13 23 14 24 15 25"
  sinking = draft_of("1 2 3 4 5", "1 2 3 4 5", treadling, :sinking)
  expect fit_draft(sinking, Loom { shafts: 5, pedals: 5, shed: :rising }).draft
    == draft_of("1 2 3 4 5", "2 1 45 35 34", treadling)
}
