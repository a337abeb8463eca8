import ./samples { Number, Sketch, draft_of, groups, picture, twill }

fn threading(draft: Draft) -> List<List<Int>> { draft.ends.map(end => end.shafts) }

test "a twill on eight shafts needs four" {
  wide = draft_of("1 2 3 4 5 6 7 8", "1256 2367 3478 1458", "1 2 3 4")
  combined = combine_shafts(wide, 4)
  expect threading(combined.draft) == groups("1 2 3 4 1 2 3 4")
  expect combined.draft.tie_up == twill().tie_up
  expect combined.sources == [[[1], [5]], [[2], [6]], [[3], [7]], [[4], [8]]]
}

test "a draft with nothing to combine keeps its threading" {
  point = draft_of("3 2 1 4 1 2", "12 23 34 14", "1 2 3 4")
  expect combine_shafts(point, 4).draft == point
}

test "shafts move together if only an unused pedal tells them apart" {
  expect threading(combine_shafts(draft_of("1 2 3", "12 3 1", "1 2"), 4).draft) == groups("1 1 2")
}

test "shafts move together if their different pedals are always pressed together" {
  expect threading(combine_shafts(draft_of("1 2 3", "1 2 3", "12 3"), 4).draft) == groups("1 1 2")
}

test "a shaft that's empty or never moves isn't needed" {
  combined = combine_shafts(draft_of("2 4 5", "12 35", "1 2"), 4).draft
  expect threading(combined) == groups("1 0 2") and combined.shaft_count == 2
}

test "an end stays on two shafts only if the loom is short of them" {
  doubled = draft_of("1 2 12", "1 2", "1 2")
  expect threading(combine_shafts(doubled, 3).draft) == groups("1 3 2")
  expect threading(combine_shafts(doubled, 2).draft) == groups("1 2 12")

  // Here two shafts for an end would save none.
  expect threading(combine_shafts(draft_of("1 12", "1 2", "1 2"), 1).draft) == groups("1 2")
}

test "the cloth stays the same, on no more shafts than its ends have ways to move" (
  sketch: Sketch,
  available: Number,
) {
  draft = sketch.draft()
  combined = combine_shafts(draft, available).draft
  expect picture(combined) == picture(draft) and combined.weaves_same_cloth_as(draft)

  var ways = Set<List<Bool>>()
  for x in 0..draft.ends.size {
    moves = draft.picks.map(pick => draft.row(pick)[x] == (draft.shed == :rising))
    if moves.has(true) { ways.add(moves) }
  }

  expect combined.shaft_count <= ways.size
  expect combined.shaft_count <= max(available, Set.of(threading(draft).flatten()).size)
  if ways.size <= available { expect combined.ends.all(end => end.shafts.size <= 1) }
}
