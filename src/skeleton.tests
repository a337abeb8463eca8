import random
import ./samples { draft_of }

// Here a set of shafts is a number, with one bit for each.
fn shafts_in(bits: Int) -> List<Int> {
  [1, 2, 3, 4, 5, 6, 7, 8].filter(n => ((bits >> (n - 1)) & 1) == 1)
}

fn bits_of(shafts: [Int]) -> Int { shafts.sum(shaft => 1 << (shaft - 1)) }

fn makes_all(ties: [Int], lifts: [Int]) -> Bool {
  lifts.all(lift => ties.any(a => ties.any(b => (a | b) == lift)))
}

// Tries every way to add this many pedals, on four shafts.
fn any_tie_up_works(lifts: [Int], ties: List<Int>, more: Int) -> Bool {
  if more == 0 { return makes_all(ties, lifts) }
  for tie in (ties.last() else 0) + 1..16 {
    if any_tie_up_works(lifts, ties + [tie], more - 1) { return true }
  }

  false
}

fn is_found(lifts: [Int], pedals: Int) -> Bool {
  straight = Threading.new(draft_of("1 2 3 4 5 6 7 8", "", "").ends)
  outcome = find_skeleton(straight, lifts.map(bits => straight.lift_of(shafts_in(bits))), pedals)
  expect outcome is not :gave_up
  :found(ties) = outcome else return false
  expect ties.size <= pedals and makes_all(ties.map(bits_of), lifts)
  true
}

test "it finds a tie-up just when trying them all does" (is_used: [Bool; 15]) {
  var lifts = List<Int>()
  for at, used in is_used {
    if used { lifts.push(at + 1) }
  }

  for pedals in 1..min(lifts.size, 6) {
    expect is_found(lifts, pedals) == any_tie_up_works(lifts, [], pedals)
  }
}

test "it finds a tie-up that needs every pedal and every pair of them" {
  expect is_found([1, 2, 3], 2) and is_found([1, 2, 3, 4, 5, 6], 3)
}

test "it finds a hidden tie-up of eight shafts and ten pedals" {
  var rng = random.new(each(0..10))
  ties = List.filled_by(10, _ => rng.below(256) & rng.below(256))
  var lifts = Set<Int>()
  for _ in 0..40 { lifts.add(ties[rng.below(10)] | ties[rng.below(10)]) }
  expect is_found(lifts.keys().filter(lift => lift != 0), 10)
}
