// Threads a draft onto fewer shafts, by combining the ones that always move together. Which ends
// have to move depends on the shed, so this is also where a draft's shed is changed.
import ./draft { Draft, End, Shed }

// Shafts of the old draft that act on an end as one: the group moves when any of them does.
// The empty group stands for no shaft.
pub type Group = List<Int>

pub data Rethreaded {
  draft: Draft,
  sources: List<List<Group>>,  // for each new shaft, the groups that it replaces
}

// Puts each end on one shaft, which takes one shaft for each way that an end moves. If the draft
// has ends on several shafts, leaving them so may take fewer. But that needs long-eyed heddles, so
// it's only done when the loom is short of shafts.
pub fn combine_shafts(draft: Draft, available: Int, wanted: Shed? = none) -> Rethreaded {
  shed = wanted else draft.shed
  single = rethread(draft, shed, end => [end.shafts])
  if single.draft.shaft_count <= available { return single }

  several = rethread(draft, shed, separate_shafts)
  if several.draft.shaft_count >= single.draft.shaft_count { return single }

  // With the other shed, an end may have to move when each of its shafts has an end that mustn't.
  if shed == draft.shed or several.draft.weaves_same_cloth_as(draft) { several } else { single }
}

fn separate_shafts(end: End) -> List<Group> {
  if end.shafts.is_empty() { [end.shafts] } else { end.shafts.map(shaft => [shaft]) }
}

// Gives a shaft to each way that a group moves, in the order of the old shafts. A group that never
// moves with this shed gets none. With the draft's own shed, the treadling stays as it is.
fn rethread(draft: Draft, shed: Shed, groups_of: fn(End) -> List<Group>) -> Rethreaded {
  groups = in_old_order(draft.ends.flat_map(groups_of))
  presses = in_old_order(draft.picks.map(pick => pick.pedals))
  moved_by_press = presses.map(pedals => draft.shafts_moved_by(pedals))
  linked = if shed == draft.shed { none } else { some(linked_shafts(draft.ends, groups_of)) }

  var by_movement = Map<List<Bool>, List<Group>>()
  for group in groups {
    movement = if linked is some(by_group) {
      // With the other shed, a group moves when all of its ends were left alone.
      shafts = by_group.get(group) else panic("every group has an end")
      moved_by_press.map(moved => not shafts.any(shaft => moved.has(shaft)))
    } else {
      moved_by_press.map(moved => group.any(shaft => moved.has(shaft)))
    }

    if movement.has(true) { by_movement.get_or_insert(movement, []).push(group) }
  }

  sources = by_movement.values()
  var new_shaft = Map<Group, Int>()
  for at, source in sources {
    for group in source { new_shaft[group] = at + 1 }
  }

  var ends = List<End>()
  for end in draft.ends {
    shafts = Set.of(groups_of(end).filter_map(group => new_shaft.get(group)))
    ends.push(End { ..end, shafts: shafts.keys().sorted() })
  }

  var threaded = Draft { ..draft, shaft_count: sources.size, shed, ends }
  if shed == draft.shed {
    threaded.tie_up = retie(draft, sources)
  } else {
    tie_for_other_shed(edit threaded, presses, by_movement.keys())
  }

  Rethreaded { draft: threaded, sources }
}

// Returns each list of shafts, or of pedals, once. The empty one is last, so that giving it a
// number doesn't change the others'.
fn in_old_order(lists: [List<Int>]) -> List<List<Int>> {
  Set.of(lists).keys().sorted_by(list => (list.is_empty(), list[..]))
}

// Returns, for each group, the old shafts that move any of its ends.
fn linked_shafts(ends: [End], groups_of: fn(End) -> List<Group>) -> Map<Group, Set<Int>> {
  var linked = Map<Group, Set<Int>>()
  for end in ends {
    for group in groups_of(end) { linked.get_or_insert(group, Set()).extend(end.shafts) }
  }

  linked
}

// A new shaft's groups all move in the same picks, so it can follow the first of them.
fn retie(draft: Draft, sources: [List<Group>]) -> Map<Int, List<Int>> {
  var tie_up = Map<Int, List<Int>>()
  for pedal, _ in draft.tie_up {
    moved = draft.shafts_moved_by([pedal])
    var tied = List<Int>()
    for at, source in sources {
      if source[0].any(shaft => moved.has(shaft)) { tied.push(at + 1) }
    }

    tie_up[pedal] = tied
  }

  tie_up
}

// Ties each pedal to the shafts that all of its presses move, which keeps the treadling if that's
// enough. `movements` says, for each shaft, which of the presses have to move it.
fn tie_for_other_shed(edit draft: Draft, presses: [List<Int>], movements: [List<Bool>]) {
  shafts = List.filled_by(movements.size, at => at + 1)
  needed = List.filled_by(presses.size, at => shafts.filter(shaft => movements[shaft - 1][at]))
  draft.tie_up = Map()
  for at, press in presses {
    for pedal in press {
      draft.tie_up.get_or_insert(pedal, needed[at]).retain(shaft => movements[shaft - 1][at])
    }
  }

  // It may not be for a press of several pedals, or of none.
  moved = presses.map(press => draft.shafts_moved_by(press).keys().sorted())
  if moved != needed { tie_each_press(edit draft, presses, needed) }
}

// Gives each press a pedal of its own.
fn tie_each_press(edit draft: Draft, presses: [List<Int>], ties: [List<Int>]) {
  var pedal_for = Map<List<Int>, Int>()
  draft.pedal_count = presses.size
  draft.tie_up = Map()
  for at, press in presses {
    pedal_for[press] = at + 1
    draft.tie_up[at + 1] = ties[at]
  }

  for edit pick in draft.picks {
    pedal = pedal_for.get(pick.pedals) else panic("every pick has one of the presses")
    pick.pedals = [pedal]
  }
}
