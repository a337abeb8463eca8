// A *lift* is the set of ends that a pick or a pedal moves, whether they rise or sink. The cloth
// depends on that alone. Where ends are on several shafts, different shafts may make the same lift.
import bitset { BitSet }
import ./draft { End }

// Ends that are on the same shafts always move together, so one bit stands for them all.
pub type Lift = BitSet

// Sorted, and without repeats.
pub type Shafts = List<Int>

pub type Threading { by_shaft: Map<Int, Lift> }

pub fn Threading.new(ends: [End]) -> Threading {
  var by_shaft = Map<Int, Lift>()
  for bit, shafts in Set.of(ends.map(end => end.shafts)).keys() {
    for shaft in shafts { by_shaft.get_or_insert(shaft, BitSet.new()).add(bit) }
  }

  Threading { by_shaft }
}

pub fn Threading.lift_of(self, shafts: [Int]) -> Lift {
  var lift = BitSet.new()
  for shaft in shafts {
    if @by_shaft.get(shaft) is some(ends) { lift.add_all(ends) }
  }

  lift
}

// Returns every shaft that moves only ends of this lift.
pub fn Threading.shafts_within(self, lift: Lift) -> Shafts {
  @by_shaft.filter_map((shaft, ends) => if lift.has_all(ends) { shaft } else { none }).sorted()
}
