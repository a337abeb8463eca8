import ./samples { Number, Sketch, draft_of, groups, picture, twill }

fn threading(draft: Draft) -> List<List<Int>> { draft.ends.map(end => end.shafts) }

test "a twill on eight shafts needs four" {
  wide = draft_of("1 2 3 4 5 6 7 8", "1256 2367 3478 1458", "1 2 3 4")
  combined = combine_shafts(wide, 4)
  expect threading(combined.draft) == groups("1 2 3 4 1 2 3 4")
  expect combined.draft.tie_up == twill().tie_up
  expect combined.sources == [[[1], [5]], [[2], [6]], [[3], [7]], [[4], [8]]]
}

test "a draft with nothing to combine keeps its threading" {
  point = draft_of("3 2 1 4 1 2", "12 23 34 14", "1 2 3 4")
  expect combine_shafts(point, 4).draft == point
}

test "shafts move together if only an unused pedal tells them apart" {
  expect threading(combine_shafts(draft_of("1 2 3", "12 3 1", "1 2"), 4).draft) == groups("1 1 2")
}

test "shafts move together if their different pedals are always pressed together" {
  expect threading(combine_shafts(draft_of("1 2 3", "1 2 3", "12 3"), 4).draft) == groups("1 1 2")
}

test "a shaft that's empty or never moves isn't needed" {
  combined = combine_shafts(draft_of("2 4 5", "12 35", "1 2"), 4).draft
  expect threading(combined) == groups("1 0 2") and combined.shaft_count == 2
}

test "an end stays on two shafts only if the loom is short of them" {
  doubled = draft_of("1 2 12", "1 2", "1 2")
  expect threading(combine_shafts(doubled, 3).draft) == groups("1 3 2")
  expect threading(combine_shafts(doubled, 2).draft) == groups("1 2 12")

  // Here two shafts for an end would save none.
  expect threading(combine_shafts(draft_of("1 12", "1 2", "1 2"), 1).draft) == groups("1 2")
}

test "the cloth stays the same, on no more shafts than its ends have ways to move" (
  sketch: Sketch,
  available: Number,
) {
  draft = sketch.draft()
  combined = combine_shafts(draft, available).draft
  expect picture(combined) == picture(draft) and combined.weaves_same_cloth_as(draft)

  var ways = Set<List<Bool>>()
  for x in 0..draft.ends.size {
    moves = draft.picks.map(pick => draft.row(pick)[x] == (draft.shed == :rising))
    if moves.has(true) { ways.add(moves) }
  }

  expect combined.shaft_count <= ways.size
  expect combined.shaft_count <= max(available, Set.of(threading(draft).flatten()).size)
  if ways.size <= available { expect combined.ends.all(end => end.shafts.size <= 1) }
}

test "with the other shed, each pedal moves the shafts that it left alone" {
  sinking = draft_of("1 2 3 4", "1 2 3 4", "1 3 2 4", :sinking)
  rising = draft_of("1 2 3 4", "234 134 124 123", "1 3 2 4")
  expect combine_shafts(sinking, 4, :rising).draft == rising
  expect combine_shafts(rising, 4, :sinking).draft == sinking
}

test "with the other shed, a pick of two pedals moves just what both left alone" {
  expect combine_shafts(draft_of("1 2 3", "1 2 3", "1 12 23"), 4, :sinking).draft
    == draft_of("1 2 3", "23 3 1", "1 2 3", :sinking)
}

test "with the other shed, blanks take the last shaft and the last pedal" {
  changed = combine_shafts(draft_of("0 1 2 0", "1 2", "0 1 2"), 4, :sinking)
  expect changed.draft == draft_of("3 1 2 3", "23 13 123", "3 1 2", :sinking)
  expect changed.sources == [[[1]], [[2]], [[]]]
}

test "with the other shed, a shaft that never moved is needed, and one that always did isn't" {
  expect combine_shafts(draft_of("1 2 3 4 0", "24 34", "1 2"), 4, :sinking).draft
    == draft_of("1 2 3 0 1", "13 12", "1 2", :sinking)
}

test "with the other shed, ends stay on several shafts only where that weaves the cloth" {
  expect threading(combine_shafts(draft_of("1 2 12 3", "1 2 3", "1 2 3"), 3, :sinking).draft)
    == groups("1 3 2 4")

  // Each end is on one of shafts 1 to 3 and one of 4 to 6, or else on none.
  grid = "14 15 16 24 25 26 34 35 36"
  expect combine_shafts(draft_of("{grid} 0", "1 2 3 4 5 6", "1 2 3 4 5 6"), 7, :sinking).draft
    == draft_of("{grid} 7", "237 137 127 567 467 457", "1 2 3 4 5 6", :sinking)
}

test "the cloth stays the same with either shed" (sketch: Sketch, available: Number, shed: Shed) {
  draft = sketch.draft()
  combined = combine_shafts(draft, available, shed).draft
  expect combined.shed == shed and combined.weaves_same_cloth_as(draft)

  ways = Set.of(draft.ends.map(end => draft.column(end))).count(way => way.has(shed == :rising))
  expect combined.shaft_count <= ways
  if ways <= available {
    expect combined.shaft_count == ways and combined.ends.all(end => end.shafts.size <= 1)
  }
}
