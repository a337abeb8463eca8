// Finds the smallest part of a draft that makes all of it when it's woven over and over.
import ./draft { Draft }
import ./matches { agree, matches_with_start }

pub spec fn repeats_every<T: Equal + Exact>(threads: [T], length: Int) -> Bool {
  length >= 1 and every at in 0..threads.size { threads[at] == threads[at % length] }
}

// The last repeat may be cut short, as it is by the end that balances a point twill. But a part has
// to come twice in full to count, or 1 2 2 1 would be taken for a repeat of 1 2 2.
pub fn repeat_length<T: Equal>(threads: [T]) -> Size {
  claim result <= threads.size
  claim threads.is_empty() or repeats_every(threads, result)
  claim result == threads.size or 2 * result <= threads.size
  claim every shorter in 1..result {
    2 * shorter > threads.size or not repeats_every(threads, shorter)
  }

  matched = matches_with_start(threads)
  for length in 1..threads.size / 2 + 1 {
    proof repeats_if_it_matches_itself(threads, length)
    if length + matched[length] == threads.size { return length }
  }

  threads.size
}

pub proof fn repeats_if_it_matches_itself<T: Equal + Exact>(threads: [T], length: Int) {
  require 1 <= length <= threads.size
  claim repeats_every(threads, length) == agree(threads, 0, length, threads.size - length)

  if agree(threads, 0, length, threads.size - length) {
    prove every at in 0..threads.size { threads[at] == threads[at % length] } by {
      same_as_in_first_repeat(threads, length, at)
    }
  }
}

proof fn same_as_in_first_repeat<T: Equal + Exact>(threads: [T], length: Int, at: Int) {
  require length >= 1, 0 <= at < threads.size, agree(threads, 0, length, threads.size - length)
  claim threads[at] == threads[at % length]

  if at >= length { same_as_in_first_repeat(threads, length, at - length) }
}

// A thread's color is part of the pattern, as well as its shafts or pedals.
pub fn one_repeat(draft: Draft) -> Draft {
  claim identical(result, Draft { ..draft, ends: result.ends, picks: result.picks })
  claim every x, end in draft.ends { end == result.ends[x % result.ends.size] }
  claim every y, pick in draft.picks { pick == result.picks[y % result.picks.size] }
  claim result.ends == draft.ends[..repeat_length(draft.ends)]
  claim result.picks == draft.picks[..repeat_length(draft.picks)]

  Draft {
    ..draft,
    ends: draft.ends[..repeat_length(draft.ends)],
    picks: draft.picks[..repeat_length(draft.picks)],
  }
}
