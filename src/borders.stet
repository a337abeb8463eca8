// Splits a whole piece's ends, or its picks, into a *body* that repeats and a *border* on each side
// of it, such as a selvedge or a hem.
part proofs/borders

import ./matches { match_for, matches_with }
import ./repeat { repeat_length, repeats_every, repeats_if_it_matches_itself }

// The threads from `from` up to `to`.
pub data Stretch { from: Size, to: Size } where from < to

pub fn Stretch.size(self) -> Int { @to - @from }

pub fn Stretch.has(self, at: Int) -> Bool { @from <= at < @to }

// A stretch whose first `repeat` threads make all of it, when they're woven over and over.
pub data Part { stretch: Stretch, repeat: Size } where repeat >= 1

// Returns the thread that's in the same place in the first repeat, or `at` if it's outside the
// part.
pub fn Part.in_first_repeat(self, at: Int) -> Int {
  claim if @stretch.has(at) {
    @stretch.from <= result < @stretch.from + @repeat
  } else {
    result == at
  }

  if @stretch.has(at) { @stretch.from + (at - @stretch.from) % @repeat } else { at }
}

// These are more than half of the threads, and their first `length` make them all, twice in full.
pub spec fn could_be_body<T: Equal + Exact>(threads: [T], from: Int, to: Int, length: Int) -> Bool {
  0 <= from < to <= threads.size
    and 2 * (to - from) > threads.size
    and 2 * length <= to - from
    and repeats_every(threads[from..to], length)
}

// Nothing that could be the body is longer than this stretch, or as long and earlier.
pub spec fn is_unbeaten<T: Equal + Exact>(threads: [T], stretch: Stretch) -> Bool {
  every from: Int {
    every to: Int {
      every length: Int {
        if could_be_body(threads, from, to, length) { is_as_good(stretch, from, to) }
      }
    }
  }
}

spec fn is_as_good(stretch: Stretch, from: Int, to: Int) -> Bool {
  stretch.to - stretch.from > to - from
    or (stretch.to - stretch.from == to - from and stretch.from <= from)
}

pub spec fn has_no_body<T: Equal + Exact>(threads: [T]) -> Bool {
  every from: Int {
    every to: Int {
      every length: Int { not could_be_body(threads, from, to, length) }
    }
  }
}

// A body has the middle thread in it, and that thread has a twin one repeat before or after. So
// this tries each thread as the twin, and sees how far the two go on matching each way.
fn longest_repeating<T: Equal + Copy>(threads: [T]) -> Stretch? {
  claim match result {
    none => has_no_body(threads)
    some(found) => is_unbeaten(threads, found)
      and any length in 1..threads.size { could_be_body(threads, found.from, found.to, length) }
  }

  if threads.is_empty() { return none }

  middle = threads.size / 2
  last = threads.size - 1
  ahead = matches_with(threads, middle)
  behind = matches_with(threads.reversed(), last - middle)
  var best: Stretch? = none
  for twin in 0..threads.size {
    invariant if best is some(found) {
      any length in 1..threads.size { could_be_body(threads, found.from, found.to, length) }
    }

    invariant every from: Int {
      every to: Int {
        every length: Int {
          if could_be_body(threads, from, to, length) and twin_in(middle, to, length) < twin {
            best is some(found) and is_as_good(found, from, to)
          }
        }
      }
    }

    proof widest_with_twin(threads, middle, twin, behind[last - twin], ahead[twin])
    from = min(middle, twin) + 1 - behind[last - twin]
    to = max(middle, twin) + ahead[twin]
    length = (twin - middle).abs()
    if length == 0 or to - from < 2 * length or 2 * (to - from) <= threads.size { continue }

    stretch = Stretch { from, to }
    if best is some(rival) and not stretch.beats(rival) { continue }
    best = stretch
  }

  best
}

// The longer of two stretches is preferred, or else the first.
fn Stretch.beats(self, other: Stretch) -> Bool {
  @size() > other.size() or (@size() == other.size() and @from < other.from)
}

fn part_of<T: Equal>(threads: [T], stretch: Stretch) -> Part {
  Part { stretch, repeat: repeat_length(threads[stretch.from..stretch.to]) }
}

// Returns none if the threads have no borders, because they have no body or it's all of them.
pub fn find_body<T: Equal + Copy>(threads: [T]) -> Part? {
  claim (result is none) == (has_no_body(threads) or repeat_length(threads) < threads.size)
  claim if result is some(body) {
    could_be_body(threads, body.stretch.from, body.stretch.to, body.repeat)
      and is_unbeaten(threads, body.stretch)
      and body.repeat == repeat_length(threads[body.stretch.from..body.stretch.to])
  }

  stretch = try longest_repeating(threads)
  prove if repeat_length(threads) < threads.size {
    could_be_body(threads, 0, threads.size, repeat_length(threads))
  }

  if stretch.size() == threads.size { none } else { part_of(threads, stretch) }
}

// Returns the first border, the body and the last border, without any border that's empty.
pub fn split<T: Equal>(threads: [T], body: Stretch) -> List<Part> {
  require body.to <= threads.size
  claim result.any(part => part.stretch == body)

  // They follow on from each other, from the first thread to the last, and their repeats make them.
  claim result[0].stretch.from == 0 and result[result.size - 1].stretch.to == threads.size
  claim every at in 1..result.size { result[at].stretch.from == result[at - 1].stretch.to }
  claim every part in result {
    part.stretch.to <= threads.size
      and repeats_every(threads[part.stretch.from..part.stretch.to], part.repeat)
      and part.repeat == repeat_length(threads[part.stretch.from..part.stretch.to])
  }

  var parts = List<Part>()
  if body.from > 0 {
    parts.push(part_of(threads, Stretch { from: 0, to: body.from }))
  }

  parts.push(part_of(threads, body))
  if body.to < threads.size {
    parts.push(part_of(threads, Stretch { from: body.to, to: threads.size }))
  }

  parts
}
