// Finds how far the threads from one place match those from every other, in linear time.

// The `length` threads from `a` are the same as those from `b`, and the next two differ or run out.
pub spec fn match_for<T: Equal + Exact>(threads: [T], a: Int, b: Int, length: Int) -> Bool {
  agree(threads, a, b, length)
    and (max(a, b) + length == threads.size or threads[a + length] != threads[b + length])
}

pub spec fn agree<T: Equal + Exact>(threads: [T], a: Int, b: Int, length: Int) -> Bool {
  min(a, b) >= 0
    and 0 <= length <= threads.size - max(a, b)
    and every ahead in 0..length { threads[a + ahead] == threads[b + ahead] }
}

// Returns, for each place, how many threads from there match the first ones. This is the
// Z algorithm.
pub fn matches_with_start<T: Equal>(threads: [T]) -> List<Size> {
  claim result.size == threads.size
  claim every at, length in result { match_for(threads, 0, at, length) }

  if threads.is_empty() { return [] }

  // Of the matches so far, this one reaches furthest. Within it, the earlier answers still apply.
  var from = 0, to = 0
  var lengths = List.filled(threads.size, Size(threads.size))
  for at in 1..threads.size {
    invariant from < at and agree(threads, 0, from, to - from) and (from > 0 or to == 0)
    invariant every earlier in 0..at { match_for(threads, 0, earlier, lengths[earlier]) }

    var length = if at < to { min(Int(lengths[at - from]), to - at) } else { 0 }
    while at + length < threads.size and threads[length] == threads[at + length] { length += 1 }

    lengths[at] = length
    if at + length > to { (from, to) = (at, at + length) }
  }

  lengths
}

// Returns, for each place, how many threads from there match those from `anchor`.
pub fn matches_with<T: Equal + Copy>(threads: [T], anchor: Size) -> List<Size> {
  require anchor < threads.size
  claim result.size == threads.size
  claim every at, length in result { match_for(threads, anchor, at, length) }

  wanted = threads[anchor..].list()
  lengths = matches_with_start(wanted + threads.list())
  List.filled_by(threads.size, at => min(lengths[wanted.size + at], wanted.size))
}
