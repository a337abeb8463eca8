// Derives a tie-up and a treadling for the pedals that a loom has.
import ./draft { Draft, Pick }
import ./lifts { Lift, Shafts, Threading }
import ./loom { Loom }
import ./skeleton { find_skeleton, usual_steps }

pub type Obstacle = one_foot | no_skeleton | search_gave_up
pub data TooFewPedals { lifts: Int, obstacle: Obstacle }

// Prefers a pedal for each lift, then the draft's own pedals, pressed up to two at a time, and then
// any others that can be.
pub fn derive_pedals(draft: Draft, loom: Loom, search_steps: Int = usual_steps) -> Draft {
  threading = Threading.new(draft.ends)
  presses = draft.picks.map(pick => pick.pedals)
  one_each = tie_each_lift(draft, threading, presses)
  if one_each.size <= loom.pedals {
    return treadle(draft, threading, one_each) else panic("a pedal for each lift weaves every pick")
  }

  if loom.feet == 1 {
    fail TooFewPedals { lifts: one_each.size, obstacle: :one_foot }
  }

  own = tie_each_lift(draft, threading, presses.flatten().map(pedal => [pedal]))
  if own.size <= loom.pedals and treadle(draft, threading, own) is some(treadled) {
    return treadled
  }

  lifts = one_each.map(shafts => threading.lift_of(shafts))
  match find_skeleton(threading, lifts, loom.pedals, search_steps) {
    :found(ties) =>
      treadle(draft, threading, ties.sorted()) else panic("a skeleton makes every lift")
    :impossible => fail TooFewPedals { lifts: lifts.size, obstacle: :no_skeleton }
    :gave_up => fail TooFewPedals { lifts: lifts.size, obstacle: :search_gave_up }
  }
}

fn shafts_for(draft: Draft, pedals: [Int]) -> Shafts {
  draft.shafts_moved_by(pedals).keys().sorted()
}

// Returns the shafts of the first press that makes each lift. They're in the order of the old
// pedals, so that a treadling that the designer laid out for the feet stays as it was.
fn tie_each_lift(draft: Draft, threading: Threading, presses: [List<Int>]) -> List<Shafts> {
  var seen = Set<List<u64>>(), ties = List<Shafts>()
  for pedals in Set.of(presses).keys().sorted() {
    shafts = shafts_for(draft, pedals)
    lift = threading.lift_of(shafts)
    if not lift.is_empty() and seen.add(lift.key()) { ties.push(shafts) }
  }

  ties
}

// Ties a pedal to each of `ties` that's needed. Returns none if some pick would take more than two.
fn treadle(draft: Draft, threading: Threading, ties: [Shafts]) -> Draft? {
  tied_lifts = ties.map(shafts => threading.lift_of(shafts))
  var presses = Map<List<Int>, List<Int>>()  // positions in `ties`, by the old pedals
  for pick in draft.picks {
    if presses.has(pick.pedals) { continue }
    lift = threading.lift_of(shafts_for(draft, pick.pedals))
    presses[pick.pedals] = try press_for(lift, tied_lifts)
  }

  var tie_up = Map<Int, Shafts>(), pedal_at = List.filled(ties.size, 0)
  for at in Set.of(presses.values().flatten()).keys().sorted() {
    pedal_at[at] = tie_up.size + 1
    tie_up[pedal_at[at]] = ties[at]
  }

  var picks = List<Pick>()
  for pick in draft.picks {
    press = presses.get(pick.pedals) else panic("every pick was given a press")
    picks.push(Pick { ..pick, pedals: press.map(at => pedal_at[at]) })
  }

  Draft { ..draft, pedal_count: tie_up.size, tie_up, picks }
}

// Returns the positions of the fewest ties, and at most two, that together make the lift.
fn press_for(lift: Lift, ties: [Lift]) -> List<Int>? {
  if lift.is_empty() { return List<Int>() }
  if ties.find_where(tie => tie.key() == lift.key()) is some(only) { return [only] }

  for first in 0..ties.size {
    if not lift.has_all(ties[first]) { continue }
    var lacking = copy lift
    lacking.remove_all(ties[first])
    for second in first + 1..ties.size {
      if lift.has_all(ties[second]) and ties[second].has_all(lacking) { return [first, second] }
    }
  }

  none
}
