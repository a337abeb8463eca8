// Derives a tie-up and a treadling for the pedals that a loom has. Here a *lift* is the set of
// shafts that one pick moves, whether they rise or sink.
import ./draft { Draft, Pick }
import ./loom { Loom }
import ./skeleton { find_skeleton, usual_steps }

// Sorted, and without repeats.
type Shafts = List<Int>

pub type Obstacle = one_foot | no_skeleton | search_gave_up
pub data TooFewPedals { lifts: Int, obstacle: Obstacle }

// Prefers a pedal for each lift, then the draft's own pedals, pressed up to two at a time, and then
// any others that can be.
pub fn derive_pedals(draft: Draft, loom: Loom, search_steps: Int = usual_steps) -> Draft {
  lifts = distinct_shafts(draft, draft.picks.map(pick => pick.pedals))
  if lifts.size <= loom.pedals {
    return treadle(draft, lifts) else panic("a pedal for each lift weaves every pick")
  }

  if loom.feet == 1 { fail TooFewPedals { lifts: lifts.size, obstacle: :one_foot } }

  own = distinct_shafts(draft, draft.picks.flat_map(pick => pick.pedals.map(pedal => [pedal])))
  if own.size <= loom.pedals and treadle(draft, own) is some(treadled) { return treadled }

  match find_skeleton(lifts, loom.pedals, search_steps) {
    :found(ties) => treadle(draft, ties.sorted()) else panic("a skeleton makes every lift")
    :impossible => fail TooFewPedals { lifts: lifts.size, obstacle: :no_skeleton }
    :gave_up => fail TooFewPedals { lifts: lifts.size, obstacle: :search_gave_up }
  }
}

fn shafts_for(draft: Draft, pedals: [Int]) -> Shafts {
  draft.shafts_moved_by(pedals).keys().sorted()
}

// Returns the different sets of shafts that these presses move. They're in the order of the old
// pedals, so that a treadling that the designer laid out for the feet stays as it was.
fn distinct_shafts(draft: Draft, presses: [List<Int>]) -> List<Shafts> {
  moved = Set.of(presses).keys().sorted().map(pedals => shafts_for(draft, pedals))
  Set.of(moved).keys().filter(shafts => not shafts.is_empty())
}

// Ties a pedal to each of `ties` that's needed. Returns none if some pick would take more than two.
fn treadle(draft: Draft, ties: [Shafts]) -> Draft? {
  var presses = Map<List<Int>, List<Int>>()  // positions in `ties`, by the old pedals
  for pick in draft.picks {
    if presses.has(pick.pedals) { continue }
    presses[pick.pedals] = try press_for(shafts_for(draft, pick.pedals), ties)
  }

  var tie_up = Map<Int, Shafts>(), pedal_at = List.filled(ties.size, 0)
  for at in Set.of(presses.values().flatten()).keys().sorted() {
    pedal_at[at] = tie_up.size + 1
    tie_up[pedal_at[at]] = ties[at]
  }

  var picks = List<Pick>()
  for pick in draft.picks {
    press = presses.get(pick.pedals) else panic("every pick was given a press")
    picks.push(Pick { ..pick, pedals: press.map(at => pedal_at[at]) })
  }

  Draft { ..draft, pedal_count: tie_up.size, tie_up, picks }
}

// Returns the positions of the fewest ties, and at most two, that together make the lift.
fn press_for(lift: Shafts, ties: [Shafts]) -> List<Int>? {
  if lift.is_empty() { return List<Int>() }
  if ties.find(lift) is some(only) { return [only] }

  for first in 0..ties.size {
    if not ties[first].all(shaft => lift.has(shaft)) { continue }
    for second in first + 1..ties.size {
      if Set.of(ties[first] + ties[second]).keys().sorted() == lift { return [first, second] }
    }
  }

  none
}
