import ./draft { End }
import ./loom { Feet }
import ./samples { Number, Sketch, draft_of, groups, picture, twill }

fn loom_with(pedals: Number, feet: Feet = 2) -> Loom { Loom { shafts: 6, pedals, feet } }

test "a treadling that already fits is kept" {
  walking = draft_of("1 2 3 4", "12 34 23 14", "1 3 2 4")
  expect derive_pedals(walking, loom_with(4)) == walking
}

test "pedals that are unused, or that do the same, are dropped" {
  wasteful = draft_of("1 2 3 4", "12 13 23 34 14 12", "1 3 4 5 6")
  expect derive_pedals(wasteful, loom_with(4)) == draft_of("1 2 3 4", "12 23 34 14", "1 2 3 4 1")
}

test "each lift gets one pedal if there are enough" {
  direct = draft_of("1 2 3 4", "1 2 3 4", "12 23 34 14")
  fitted = derive_pedals(direct, loom_with(4))
  expect fitted == draft_of("1 2 3 4", "12 14 23 34", "1 3 4 2")
  expect picture(fitted) == picture(twill())
}

test "a pick that moves nothing needs no pedal" {
  expect derive_pedals(draft_of("1", "0 1", "1 2 0"), loom_with(1)) == draft_of("1", "1", "0 1 0")
}

test "the draft's own pedals are pressed in pairs, but not with one foot" {
  direct = draft_of("1 2 3 4", "1 2 3 4", "12 23 34 14 13 24")
  expect derive_pedals(direct, loom_with(4)) == direct
  expect derive_pedals(direct, loom_with(5, feet: 1)) fails TooFewPedals { lifts: 6, .. }
}

test "all fifteen lifts of four shafts go on six pedals" {
  treadling = "1 2 3 4 12 13 14 23 24 34 123 124 134 234 1234"
  draft = draft_of("1 2 3 4", "1 2 3 4", treadling)
  fitted = derive_pedals(draft, loom_with(6))
  expect picture(fitted) == picture(draft) and loom_with(6).can_weave(fitted)
  expect fitted.ties().is_sorted()

  expect derive_pedals(draft, loom_with(5)) fails TooFewPedals { lifts: 15, obstacle: :no_skeleton }
  expect derive_pedals(draft, loom_with(6), search_steps: 1000) fails TooFewPedals {
    lifts: 15,
    obstacle: :search_gave_up,
  }
}

test "whatever is accepted is the same cloth, and fits" (
  sketch: Sketch,
  pedals: Number,
  feet: Feet,
) {
  draft = sketch.draft()
  fitted = derive_pedals(draft, loom_with(pedals, feet)) catch e {
    expect e.lifts > pedals
    return
  }

  expect fitted.weaves_same_cloth_as(draft) and loom_with(pedals, feet).can_weave(fitted)
}

// Here the ends that a pick or a pedal moves are a number, with one bit for each.
fn ends_moved(draft: Draft, shafts: [Int]) -> Int {
  var bits = 0
  for x, end in draft.ends {
    if end.shafts.any(shaft => shafts.has(shaft)) { bits += 1 << x }
  }

  bits
}

// Tries every way to add this many of the spare ties.
fn any_tie_up_weaves(rows: [Int], ties: List<Int>, spare: [Int], more: Int) -> Bool {
  if rows.all(row => ties.any(a => ties.any(b => (a | b) == row))) { return true }
  if more == 0 { return false }
  for at, tie in spare {
    if any_tie_up_weaves(rows, ties + [tie], spare[at + 1..], more - 1) { return true }
  }

  false
}

const sets_of_four = "1 2 3 4 12 13 14 23 24 34 123 124 134 234 1234"
type SetOfFour = Int where 0 <= it < 15

test "a draft is refused just when no tie-up weaves its cloth on that threading" (
  threading: [SetOfFour; 5],
  liftplan: [SetOfFour; 8],
) {
  sets = groups(sets_of_four)
  draft = Draft {
    ..draft_of("", sets_of_four, ""),
    ends: threading.map(at => End { shafts: sets[at] }),
    picks: liftplan.map(at => Pick { pedals: [at + 1] }),
  }

  rows = Set.of(liftplan.map(at => ends_moved(draft, sets[at]))).keys().filter(row => row != 0)
  spare = Set.of(sets.map(shafts => ends_moved(draft, shafts))).keys()
  loom = loom_with(each(1, 2, 3, 4, 5), each(1, 2))
  can_fit =
    rows.size <= loom.pedals or (loom.feet == 2 and any_tie_up_weaves(rows, [], spare, loom.pedals))

  fitted = derive_pedals(draft, loom) catch e {
    expect not can_fit and e.lifts == rows.size
    return
  }

  expect can_fit and fitted.weaves_same_cloth_as(draft) and loom.can_weave(fitted)
  if rows.size <= loom.pedals {
    expect fitted.pedal_count == rows.size and fitted.picks.all(pick => pick.pedals.size <= 1)
  }
}
