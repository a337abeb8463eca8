import ./loom { Feet }
import ./samples { Number, Sketch, draft_of, picture, twill }

fn loom_with(pedals: Number, feet: Feet = 2) -> Loom { Loom { shafts: 6, pedals, feet } }

test "a treadling that already fits is kept" {
  walking = draft_of("1 2 3 4", "12 34 23 14", "1 3 2 4")
  expect derive_pedals(walking, loom_with(4)) == walking
}

test "pedals that are unused, or that do the same, are dropped" {
  wasteful = draft_of("1 2 3 4", "12 13 23 34 14 12", "1 3 4 5 6")
  expect derive_pedals(wasteful, loom_with(4)) == draft_of("1 2 3 4", "12 23 34 14", "1 2 3 4 1")
}

test "each lift gets one pedal if there are enough" {
  direct = draft_of("1 2 3 4", "1 2 3 4", "12 23 34 14")
  fitted = derive_pedals(direct, loom_with(4))
  expect fitted == draft_of("1 2 3 4", "12 14 23 34", "1 3 4 2")
  expect picture(fitted) == picture(twill())
}

test "a pick that moves nothing needs no pedal" {
  expect derive_pedals(draft_of("1", "0 1", "1 2 0"), loom_with(1)) == draft_of("1", "1", "0 1 0")
}

test "the draft's own pedals are pressed in pairs, but not with one foot" {
  direct = draft_of("1 2 3 4", "1 2 3 4", "12 23 34 14 13 24")
  expect derive_pedals(direct, loom_with(4)) == direct
  expect derive_pedals(direct, loom_with(5, feet: 1)) fails TooFewPedals { lifts: 6, .. }
}

test "all fifteen lifts of four shafts go on six pedals" {
  treadling = "1 2 3 4 12 13 14 23 24 34 123 124 134 234 1234"
  draft = draft_of("1 2 3 4", "1 2 3 4", treadling)
  fitted = derive_pedals(draft, loom_with(6))
  expect picture(fitted) == picture(draft) and loom_with(6).can_weave(fitted)
  expect fitted.ties().is_sorted()

  expect derive_pedals(draft, loom_with(5)) fails TooFewPedals { lifts: 15, obstacle: :no_skeleton }
  expect derive_pedals(draft, loom_with(6), search_steps: 1000) fails TooFewPedals {
    lifts: 15,
    obstacle: :search_gave_up,
  }
}

test "whatever is accepted is the same cloth, and fits" (
  sketch: Sketch,
  pedals: Number,
  feet: Feet,
) {
  draft = sketch.draft()
  fitted = derive_pedals(draft, loom_with(pedals, feet)) catch e {
    expect e.lifts > pedals
    return
  }

  expect fitted.weaves_same_cloth_as(draft) and loom_with(pedals, feet).can_weave(fitted)
}
