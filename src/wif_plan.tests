import ./draft { End }
import ./samples { Number, Sketch, picture, twill, twill_file }
import ./wif { Dialect, changed, read_wif, refusal, twill_picture }

const twill_liftplan = "[LIFTPLAN]\n1=1,2\n2=2,3\n3=3,4\n4=4,1\n"

test "a liftplan may stand in for the treadling, or agree with it" {
  lifted = twill_file.cut_text("[TIEUP]").0.replace("Treadles=4", "") + twill_liftplan
  expect picture(read_wif(lifted).draft) == twill_picture
  expect changed("[TIEUP]", twill_liftplan + "[TIEUP]").tie_up == twill().tie_up
  expect picture(changed("[TIEUP]", "[LIFTPLAN]\n[TIEUP]")) == twill_picture
}

test "a liftplan that lifts nothing is used only if there's nothing else" {
  idle = "[LIFTPLAN]\n1={each("0", "")}\n"
  expect picture(read_wif(twill_file.cut_text("[TIEUP]").0 + idle).draft) == "---- ---- ---- ----"
  expect changed("[TIEUP]", idle + "[TIEUP]") == read_wif(twill_file).draft
}

// What a file says that each pick does, in its treadling or in its liftplan.
type Listing = as_meant | idle | changed(pick: u8, shafts: List<Number>)

fn Listing.lifts(self, meant: Draft) -> List<List<Int>> {
  var lifts = meant.picks.map(pick => meant.shafts_moved_by(pick.pedals).keys())
  match self {
    :as_meant => {}
    :idle => lifts = List.filled(lifts.size, [])
    :changed(pick, shafts) => lifts[Int(pick) % lifts.size] = shafts.map(shaft => Int(shaft))
  }

  lifts
}

// Returns, for each pick, which ends it moves.
fn ends_moved(ends: [End], lifts: [List<Int>]) -> List<List<Bool>> {
  lifts.map(lift => ends.map(end => end.shafts.any(shaft => lift.has(shaft))))
}

test "a treadling or a liftplan gives way just when it moves no shaft, and otherwise they must agree" (
  sketch: Sketch,
  dialect: Dialect,
  treadling: Listing,
  liftplan: Listing,
) {
  meant = sketch.draft()
  if meant.ends.is_empty() or meant.picks.is_empty() { return }
  treadled = treadling.lifts(meant)
  lifted = liftplan.lifts(meant)

  // Each pick has its own pedal, and the last pedal is tied up but never pressed.
  ties = treadled + [[1].list()]
  presses = List.filled_by(treadled.size, y => [y + 1].list())
  file = "[WIF]\n[WEAVING]\nShafts=6\nTreadles={ties.size}\n[WEFT]\nThreads={presses.size}\n"
    + Dialect { ..dialect, blank: :zero }.section("THREADING", meant.ends.map(end => end.shafts))
    + dialect.section("TIEUP", ties)
    + dialect.section("TREADLING", presses)
    + dialect.section("LIFTPLAN", lifted)

  cloths = [treadled, lifted]
    .filter(lifts => lifts.any(lift => not lift.is_empty()))
    .map(lifts => ends_moved(meant.ends, lifts))
  if cloths is [one, other] and one != other {
    var pick = 1
    while one[pick - 1] == other[pick - 1] { pick += 1 }
    expect read_wif(file) fails BadDraft {
      reason: "[TREADLING] and [LIFTPLAN] weave different cloth, first at pick {pick}",
    }

    return
  }

  draft = read_wif(file).draft
  expect draft.picks.map(pick => draft.row(pick))
    == (cloths.first() else ends_moved(meant.ends, treadled))
}

test "with no count, the one that moves no shaft adds no picks" {
  uncounted = twill_file.replace("Threads=4", "")
  idle = "1=0\n6=0\n"
  file = each(
    uncounted + "[LIFTPLAN]\n{idle}",
    uncounted.cut_text("[TREADLING]").0 + "[TREADLING]\n{idle}{twill_liftplan}",
  )
  expect picture(read_wif(file).draft) == twill_picture
}

// A tie-up and a treadling that move no shaft between them. A pedal may be tied up or be pressed,
// but not both. Either section may have no lines, or be missing.
data Unused { ties: List<List<Number>>?, presses: List<List<Number>>?, far_line: u16? }

fn Unused.sections(self, dialect: Dialect) -> Text {
  ties = (@ties else []).first_items(6).map(shafts => shafts.map(shaft => Int(shaft)))
  presses = (@presses else []).map(pedals => {
    pedals.map(pedal => Int(pedal)).filter(pedal => pedal > ties.size or ties[pedal - 1].is_empty())
  })

  var text = ""
  if @ties is not none { text.add(dialect.section("TIEUP", ties)) }
  if @presses is not none {
    text.add(dialect.section("TREADLING", presses))
    if @far_line is some(gap) { text.add("{presses.size + 1 + Int(gap)}=0\n") }
  }

  text
}

test "an unused tie-up and treadling never change the cloth of a liftplan" (
  sketch: Sketch,
  dialect: Dialect,
  unused: Unused,
) {
  meant = sketch.draft()
  lifts = Listing.as_meant.lifts(meant)
  if meant.ends.is_empty() or lifts.all(lift => lift.is_empty()) { return }

  // The color past the last pick is no color at all, and would be refused if that pick were woven.
  in_full = Dialect { ..dialect, blank: :zero }
  alone = "[WIF]\n[WEAVING]\nShafts=6\n{each("Treadles=6\n", "Treadles=\n", "")}"
    + "[WEFT COLORS]\n1=2\n{lifts.size + 1}=none\n"
    + in_full.section("THREADING", meant.ends.map(end => end.shafts))
    + in_full.section("LIFTPLAN", lifts)
  expect read_wif(alone + unused.sections(dialect)).draft == read_wif(alone).draft
}

test "Treadles may be left out just when no pedal is read, or only the liftplan moves a shaft" {
  lines = [none, some(""), some("1=0\n2=0\n"), some("1=1\n2=0\n"), some("1=0\n2=2\n")]
  (ties, presses, lifts) = (each(lines), each(lines), each(lines))
  var file = "[WIF]\n[WEAVING]\nShafts=2\nTreadles=2\n[WEFT]\nThreads=2\n[THREADING]\n1=1\n2=2\n"
  for (name, given) in [("TIEUP", ties), ("TREADLING", presses), ("LIFTPLAN", lifts)] {
    if given is some(text) { file.add("[{name}]\n{text}") }
  }

  has_pedals = not lines[..2].has(ties) and not lines[..2].has(presses)
  is_treadled = lines[3..].has(ties) and presses == ties
  is_lifted_alone = lines[3..].has(lifts) and not is_treadled
  without = file.replace("Treadles=2\n", "")
  if has_pedals and not is_lifted_alone {
    expect read_wif(without) fails BadDraft { reason: "[WEAVING] has no Treadles" }
  } else if has_pedals or not lines[..2].has(lifts) {
    expect read_wif(without).draft == read_wif(file).draft
  }
}

test "an unused tie-up or treadling is still refused for a number that's out of range" {
  (counts, ties, presses, reason) = each(
    ("", "1=3", "1=0", "[TIEUP] names shaft 3, but the draft has 2"),
    ("", "0=1\n2=0", "1=0", "[TIEUP] names treadle 0, but the draft has 2"),
    ("", "1=0", "1=x", "each part of [TREADLING] 1 should be a whole number, not 'x'"),
    ("[WEFT]\nThreads=2", "1=0", "3=1", "[TREADLING] names pick 3, but the draft has 2"),
    ("Treadles=1", "2=1", "1=0", "[TIEUP] names treadle 2, but the draft has 1"),
    ("Treadles=1", "1=0", "1=2", "[TREADLING] names treadle 2, but the draft has 1"),
    ("Treadles=x", "1=0", "1=0", "[WEAVING] Treadles should be a whole number, not 'x'"),
  )

  file = "[WIF]\n[WEAVING]\nShafts=2\n{counts}\n[THREADING]\n1=1\n2=2\n[LIFTPLAN]\n1=1\n2=2\n"
  expect read_wif("{file}[TIEUP]\n{ties}\n[TREADLING]\n{presses}\n") fails BadDraft { reason }
}

test "a liftplan that moves only a shaft with no ends doesn't give way" {
  expect refusal("[WEAVING]\nShafts=4", "[LIFTPLAN]\n1=5\n[WEAVING]\nShafts=5")
    == "[TREADLING] and [LIFTPLAN] weave different cloth, first at pick 1"
}
