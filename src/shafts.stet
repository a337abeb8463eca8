// Threads a draft onto fewer shafts, by combining the ones that always move together.
import ./draft { Draft, End }

// Shafts of the old draft that act on an end as one: the group moves when any of them does.
pub type Group = List<Int>

pub data Rethreaded {
  draft: Draft,
  sources: List<List<Group>>,  // for each new shaft, the groups that it replaces
}

// Puts each end on one shaft, which takes one shaft for each way that an end moves. If the draft
// has ends on several shafts, leaving them so may take fewer. But that needs long-eyed heddles, so
// it's only done when the loom is short of shafts.
pub fn combine_shafts(draft: Draft, available: Int) -> Rethreaded {
  single = rethread(draft, end => [end.shafts])
  if single.draft.shaft_count <= available { return single }

  several = rethread(draft, end => end.shafts.map(shaft => [shaft]))
  if several.draft.shaft_count < single.draft.shaft_count { several } else { single }
}

// Gives a shaft to each way that a group moves, in the order of the old shafts. A group that never
// moves gets none. The treadling stays as it is.
fn rethread(draft: Draft, groups_of: fn(End) -> List<Group>) -> Rethreaded {
  groups = Set.of(draft.ends.flat_map(groups_of)).keys().sorted()
  sheds = Set.of(draft.picks.map(pick => pick.pedals)).map(pedals => draft.shafts_moved_by(pedals))

  var by_movement = Map<List<Bool>, List<Group>>()
  for group in groups {
    movement = sheds.map(moved => group.any(shaft => moved.has(shaft)))
    if movement.has(true) { by_movement.get_or_insert(movement, []).push(group) }
  }

  sources = by_movement.values()
  var new_shaft = Map<Group, Int>()
  for at, source in sources {
    for group in source { new_shaft[group] = at + 1 }
  }

  var ends = List<End>()
  for end in draft.ends {
    shafts = Set.of(groups_of(end).filter_map(group => new_shaft.get(group)))
    ends.push(End { ..end, shafts: shafts.keys().sorted() })
  }

  Rethreaded {
    draft: Draft { ..draft, shaft_count: sources.size, ends, tie_up: retie(draft, sources) },
    sources,
  }
}

// A new shaft's groups all move in the same picks, so it can follow the first of them.
fn retie(draft: Draft, sources: [List<Group>]) -> Map<Int, List<Int>> {
  var tie_up = Map<Int, List<Int>>()
  for pedal, _ in draft.tie_up {
    moved = draft.shafts_moved_by([pedal])
    var tied = List<Int>()
    for at, source in sources {
      if source[0].any(shaft => moved.has(shaft)) { tied.push(at + 1) }
    }

    tie_up[pedal] = tied
  }

  tie_up
}
