// Threads a draft onto fewer shafts, by combining the ones that always move together. Which ends
// have to move depends on the shed, so this is also where a draft's shed is changed.
import ./draft { Draft, End, Shed }

// Shafts of the old draft that act on an end as one: the group moves when any of them does.
// The empty group stands for no shaft.
pub type Group = List<Int>

pub data Rethreaded {
  draft: Draft,
  sources: List<List<Group>>,  // for each new shaft, the groups that it replaces
}

// Puts each end on one shaft, which takes one shaft for each way that an end moves. If the draft
// has ends on several shafts, leaving them so may take fewer. But that needs long-eyed heddles, so
// it's only done when the loom is short of shafts.
pub fn combine_shafts(draft: Draft, available: Int, wanted: Shed? = none) -> Rethreaded {
  shed = wanted else draft.shed
  single = rethread(draft, shed, end => [end.shafts])
  if single.draft.shaft_count <= available { return single }

  several = rethread(draft, shed, separate_shafts)
  if several.draft.shaft_count >= single.draft.shaft_count { return single }

  // With the other shed, an end may have to move when each of its shafts has an end that mustn't.
  if shed == draft.shed or several.draft.weaves_same_cloth_as(draft) { several } else { single }
}

fn separate_shafts(end: End) -> List<Group> {
  if end.shafts.is_empty() { [end.shafts] } else { end.shafts.map(shaft => [shaft]) }
}

// Gives a shaft to each way that a group moves, in the order of the old shafts. A group that never
// moves with this shed gets none.
fn rethread(draft: Draft, shed: Shed, groups_of: fn(End) -> List<Group>) -> Rethreaded {
  presses = in_old_order(draft.picks.map(pick => pick.pedals))
  if shed == draft.shed {
    rethread_for_own_shed(draft, presses, groups_of)
  } else {
    rethread_for_other_shed(draft, shed, presses, groups_of)
  }
}

// A group moves when any of its shafts did, and the treadling stays as it is.
fn rethread_for_own_shed(
  draft: Draft,
  presses: [List<Int>],
  groups_of: fn(End) -> List<Group>,
) -> Rethreaded {
  moved_by_press = presses.map(pedals => draft.shafts_moved_by(pedals))
  sources = group_by_movement(draft.ends.flat_map(groups_of), group => {
    moved_by_press.map(moved => group.any(shaft => moved.has(shaft)))
  }).values()

  var threaded = thread_onto(draft, sources, groups_of)
  threaded.tie_up = retie(draft, sources)
  Rethreaded { draft: threaded, sources }
}

// A group moves when all of its ends were left alone.
fn rethread_for_other_shed(
  draft: Draft,
  shed: Shed,
  presses: [List<Int>],
  groups_of: fn(End) -> List<Group>,
) -> Rethreaded {
  moved_by_press = presses.map(pedals => draft.shafts_moved_by(pedals))
  linked = linked_shafts(draft.ends, groups_of)
  by_movement = group_by_movement(linked.keys(), group => {
    shafts = linked.get(group) else panic("every group is one of the keys")
    moved_by_press.map(moved => not shafts.any(shaft => moved.has(shaft)))
  })

  sources = by_movement.values()
  var threaded = thread_onto(draft, sources, groups_of)
  threaded.shed = shed
  tie_for_other_shed(edit threaded, presses, by_movement.keys())
  Rethreaded { draft: threaded, sources }
}

// A *movement* says which of the presses move a group. The groups that never move are left out.
fn group_by_movement(
  groups: [Group],
  movement_of: fn(Group) -> List<Bool>,
) -> Map<List<Bool>, List<Group>> {
  var by_movement = Map<List<Bool>, List<Group>>()
  for group in in_old_order(groups) {
    movement = movement_of(group)
    if movement.has(true) { by_movement.get_or_insert(movement, []).push(group) }
  }

  by_movement
}

// Puts each end on the new shafts that replace its groups. The tie-up is left to the caller.
fn thread_onto(draft: Draft, sources: [List<Group>], groups_of: fn(End) -> List<Group>) -> Draft {
  var new_shaft = Map<Group, Int>()
  for at, source in sources {
    for group in source { new_shaft[group] = at + 1 }
  }

  var ends = List<End>()
  for end in draft.ends {
    shafts = Set.of(groups_of(end).filter_map(group => new_shaft.get(group)))
    ends.push(End { ..end, shafts: shafts.keys().sorted() })
  }

  Draft { ..draft, shaft_count: sources.size, ends }
}

// Returns each list of shafts, or of pedals, once. The empty one is last, so that giving it a
// number doesn't change the others'.
fn in_old_order(lists: [List<Int>]) -> List<List<Int>> {
  Set.of(lists).keys().sorted_by(list => (list.is_empty(), list[..]))
}

// Returns, for each group, the old shafts that move any of its ends.
fn linked_shafts(ends: [End], groups_of: fn(End) -> List<Group>) -> Map<Group, Set<Int>> {
  var linked = Map<Group, Set<Int>>()
  for end in ends {
    for group in groups_of(end) { linked.get_or_insert(group, Set()).extend(end.shafts) }
  }

  linked
}

// A new shaft's groups all move in the same picks, so it can follow the first of them.
fn retie(draft: Draft, sources: [List<Group>]) -> Map<Int, List<Int>> {
  var tie_up = Map<Int, List<Int>>()
  for pedal, _ in draft.tie_up {
    moved = draft.shafts_moved_by([pedal])
    var tied = List<Int>()
    for at, source in sources {
      if source[0].any(shaft => moved.has(shaft)) { tied.push(at + 1) }
    }

    tie_up[pedal] = tied
  }

  tie_up
}

// Ties each pedal to the shafts that all of its presses move, which keeps the treadling if that's
// enough. `movements` says, for each shaft, which of the presses have to move it.
fn tie_for_other_shed(edit draft: Draft, presses: [List<Int>], movements: [List<Bool>]) {
  shafts = List.filled_by(movements.size, at => at + 1)
  needed = List.filled_by(presses.size, at => shafts.filter(shaft => movements[shaft - 1][at]))
  draft.tie_up = Map()
  for at, press in presses {
    for pedal in press {
      draft.tie_up.get_or_insert(pedal, needed[at]).retain(shaft => movements[shaft - 1][at])
    }
  }

  // It may not be for a press of several pedals, or of none.
  moved = presses.map(press => draft.shafts_moved_by(press).keys().sorted())
  if moved != needed { tie_each_press(edit draft, presses, needed) }
}

// Gives each press a pedal of its own.
fn tie_each_press(edit draft: Draft, presses: [List<Int>], ties: [List<Int>]) {
  var pedal_for = Map<List<Int>, Int>()
  draft.pedal_count = presses.size
  draft.tie_up = Map()
  for at, press in presses {
    pedal_for[press] = at + 1
    draft.tie_up[at + 1] = ties[at]
  }

  for edit pick in draft.picks {
    pedal = pedal_for.get(pick.pedals) else panic("every pick has one of the presses")
    pick.pedals = [pedal]
  }
}
