// Searches for a skeleton tie-up: a few pedals that make every lift, alone or in pairs.
//
// The search gives each lift a press of one pedal or two. A pedal may as well be tied to every
// shaft that's within all of its lifts, so the presses decide the tie-up, and it works if each
// lift's pedals still cover it. Trying every choice of presses finds a tie-up if there is one.
import bitset { BitSet }
import ./lifts { Lift, Shafts, Threading }

pub type Outcome =
  | found(List<Shafts>)  // for each pedal
  | impossible
  | gave_up

// The problem is NP-hard, so the search has to stop somewhere. This takes a few seconds. It counts
// steps and not time, so that a draft gets the same answer on any computer.
pub const usual_steps = 10_000_000_000

// The two are the same for a press of one pedal.
data Press { first: Int, second: Int }

type Search {
  threading: Threading,
  lifts: List<Lift>,
  pedal_count: Int,
  presses: List<Press?>,
  steps_left: Int,
}

// The lifts have to differ from each other, and outnumber the pedals.
pub fn find_skeleton(
  threading: Threading,
  lifts: [Lift],
  pedal_count: Int,
  steps: Int = usual_steps,
) -> Outcome {
  require 0 < pedal_count < lifts.size

  if pedal_count * (pedal_count + 1) / 2 < lifts.size { return :impossible }
  var search = Search {
    threading,
    lifts,
    pedal_count,
    presses: List.filled(lifts.size, none),
    steps_left: steps,
  }

  search.complete([])
}

// `ties` has the lifts of the pedals that are in use so far.
fn Search.complete(edit self, ties: [Lift]) -> Outcome {
  @steps_left -= @lifts.size * @pedal_count * @pedal_count
  if @steps_left < 0 { return :gave_up }

  needed = @needed_ends(ties)
  for pedal, tie in ties {
    if not tie.has_all(needed[pedal]) { return :impossible }
  }

  (at, choices) =
    @hardest_lift(ties, needed) else return :found(ties.map(tie => @threading.shafts_within(tie)))

  for press in choices {
    var narrowed = ties.list()
    for pedal in [press.first, press.second] {
      if pedal == narrowed.size { narrowed.push(@lifts[at]) }
      narrowed[pedal].retain_all(@lifts[at])
      narrowed[pedal] = @threading.lift_of(@threading.shafts_within(narrowed[pedal]))
    }

    @presses[at] = press
    outcome = @complete(narrowed)
    if outcome is not :impossible { return outcome }
  }

  @presses[at] = none
  :impossible
}

// Returns the ends that each pedal has to move, since a partner in some press lacks them.
fn Search.needed_ends(self, ties: [Lift]) -> List<Lift> {
  var needed = List.filled(ties.size, BitSet.new()), lacking = BitSet.new()
  for at, lift in @lifts {
    press = @presses[at] else continue
    for (pedal, partner) in [(press.first, press.second), (press.second, press.first)] {
      lacking.clear()
      lacking.add_all(lift)
      if partner != pedal { lacking.remove_all(ties[partner]) }
      needed[pedal].add_all(lacking)
    }
  }

  needed
}

// Of the lifts that have no press yet, returns the one with the fewest choices, and those choices.
fn Search.hardest_lift(self, ties: [Lift], needed: [Lift]) -> (Int, List<Press>)? {
  var hardest: (Int, List<Press>)? = none
  for at, lift in @lifts {
    if @presses[at] is not none { continue }
    choices = @choices(lift, ties, needed)
    if choices.is_empty() { return (at, choices) }
    if hardest is some((_, fewest)) and fewest.size <= choices.size { continue }
    hardest = (at, choices)
  }

  hardest
}

// Those that take the fewest new pedals come first. Unused pedals are all alike, so only the next
// ones are tried.
fn Search.choices(self, lift: Lift, ties: [Lift], needed: [Lift]) -> List<Press> {
  var usable = List<Int>(), choices = List<Press>(), lacking = BitSet.new()
  for pedal in 0..ties.size {
    if lift.has_all(needed[pedal]) { usable.push(pedal) }
  }

  for at, first in usable {
    lacking.clear()
    lacking.add_all(lift)
    lacking.remove_all(ties[first])
    for second in usable[at..] {
      if ties[second].has_all(lacking) { choices.push(Press { first, second }) }
    }
  }

  next = ties.size
  if next < @pedal_count {
    choices.append((usable + [next]).map(first => Press { first, second: next }))
  }

  if next + 1 < @pedal_count { choices.push(Press { first: next, second: next + 1 }) }
  choices
}
