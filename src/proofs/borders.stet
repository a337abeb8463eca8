part of borders

// The middle thread's twin, in a stretch that ends at `to` and repeats every `length` threads.
spec fn twin_in(middle: Int, to: Int, length: Int) -> Int {
  if middle + length < to { middle + length } else { middle - length }
}

// Each thread of the stretch is the same as the one that's `length` further on.
spec fn is_shifted<T: Equal + Exact>(threads: [T], from: Int, to: Int, length: Int) -> Bool {
  0 <= from <= to <= threads.size
    and length >= 1
    and every at in from..to - length { threads[at] == threads[at + length] }
}

proof fn repeats_if_shifted<T: Equal + Exact>(threads: [T], from: Int, to: Int, length: Int) {
  require 0 <= from <= to <= threads.size, 1 <= length <= to - from
  claim repeats_every(threads[from..to], length) == is_shifted(threads, from, to, length)

  repeats_if_it_matches_itself(threads[from..to], length)
}

// The stretch that a twin gives has the repeat, and takes in every other that has that twin.
proof fn widest_with_twin<T: Equal + Exact>(
  threads: [T],
  middle: Int,
  twin: Int,
  behind: Int,
  ahead: Int,
) {
  require middle == threads.size / 2, 0 <= twin < threads.size
  require match_for(threads, middle, twin, ahead)
  require match_for(threads.reversed(), threads.size - 1 - middle, threads.size - 1 - twin, behind)

  spec start = min(middle, twin) + 1 - behind
  spec end = max(middle, twin) + ahead
  spec apart = max(middle, twin) - min(middle, twin)
  claim if apart > 0 and end - start >= 2 * apart and 2 * (end - start) > threads.size {
    could_be_body(threads, start, end, apart)
  }

  claim every from: Int {
    every to: Int {
      every length: Int {
        if could_be_body(threads, from, to, length) and twin_in(middle, to, length) == twin {
          start <= from and to <= end
        }
      }
    }
  } by {
    repeats_if_shifted(threads, from, to, length)
  }
}
