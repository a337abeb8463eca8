// Measures floats. A *float* is a loose length of thread, which passes over or under several others
// without being tied down. A *line* says, for each crossing along one thread, whether the warp is
// on top. It has none where the other thread is blank, since that ties nothing down. A *side* is
// true for the warp on top.
part proofs/floats

import ./draft { BlankRule, Draft }

// A line is either one repeat, which goes round from its last crossing to its first, or the whole
// of a thread, which stops at the cloth's edges.
pub type Extent = repeat | whole

// Crossings in a row, none of which ties the thread down.
pub data Run { start: Size, length: Size }

pub data Float {
  is_warp_on_top: Bool,
  run: Run?,  // none if the thread is never tied down at all
}

spec fn is_unbroken(line: [Bool?], side: Bool, from: Int, to: Int) -> Bool {
  0 <= from <= to <= line.size and every at in from..to { line[at] != some(not side) }
}

spec fn has_no_run_over(line: [Bool?], side: Bool, length: Int) -> Bool {
  every from in 0..=line.size {
    every to in 0..=line.size {
      if is_unbroken(line, side, from, to) { to - from <= length }
    }
  }
}

// In a repeat, a float that has an end is shorter than the line, so it lies within two side by
// side.
spec fn laid_out(line: [Bool?], extent: Extent) -> [Bool?] {
  if extent == :repeat { line + line } else { line }
}

pub spec fn is_longest_float(line: [Bool?], extent: Extent, float: Float) -> Bool {
  laid = laid_out(line, extent)
  match float.run {
    none => not line.has(some(not float.is_warp_on_top))
    some(run) => line.has(some(true))
      and line.has(some(false))
      and is_unbroken(laid, float.is_warp_on_top, run.start, run.start + run.length)
      and has_no_run_over(laid, true, run.length)
      and has_no_run_over(laid, false, run.length)
  }
}

// Nothing ties the thread down from `from` up to `to`, when a repeat is woven over and over.
spec fn is_loose(line: [Bool?], extent: Extent, side: Bool, from: Int, to: Int) -> Bool {
  line.size > 0
    and 0 <= from < to
    and (extent == :repeat or to <= line.size)
    and every at in from..to { line[at % line.size] != some(not side) }
}

pub spec fn Float.is_at_least(self, length: Int) -> Bool {
  if @run is some(run) { run.length >= length } else { true }
}

// The harm to rule out: some loose length along this whole thread is longer than its float says.
// `blanks` says which of the threads that it crosses are blank, and so may not be there at all.
pub spec fn Float.covers(self, thread: [Bool], blanks: [Bool]) -> Bool {
  blanks.size == thread.size and every side: Bool {
    every from in 0..thread.size {
      every to in 0..=thread.size {
        if (every at in from..to { blanks[at] or thread[at] == side }) { @is_at_least(to - from) }
      }
    }
  }
}

pub fn line_of(crossings: [Bool], blanks: [Bool]) -> List<Bool?> {
  require blanks.size == crossings.size
  claim result.size == crossings.size
  claim every at, crossing in result {
    crossing == if blanks[at] { none } else { some(crossings[at]) }
  }

  List.filled_by(crossings.size, at => if blanks[at] { none } else { some(crossings[at]) })
}

// Returns the first, if several are equally long.
fn longest_run(line: [Bool?], side: Bool) -> Run {
  claim is_unbroken(line, side, result.start, result.start + result.length)
  claim has_no_run_over(line, side, result.length)

  var longest = Run { start: 0, length: 0 }, start = 0
  for at in 0..line.size {
    // `start` is where the current run began.
    invariant is_unbroken(line, side, start, at)
      and (start == 0 or line[start - 1] == some(not side))

    if line[at] == some(not side) { start = at + 1 }
    if at + 1 - start > longest.length { longest = Run { start, length: at + 1 - start } }
  }

  longest
}

fn longest_float(line: [Bool?], extent: Extent = :repeat) -> Float {
  claim is_longest_float(line, extent, result)

  // However many edges of the repeat a loose length runs over, it's no longer than this.
  claim every side: Bool {
    every from: Int {
      every to: Int {
        if is_loose(line, extent, side, from, to) { result.is_at_least(to - from) }
      }
    }
  } by {
    no_loose_length_is_longer(line, extent, result, side, from, to)
  }

  for side in [true, false] {
    if not line.has(some(not side)) { return Float { is_warp_on_top: side, run: none } }
  }

  // A blank is part of a run on each side, so the two sides' runs may overlap.
  laid = if extent == :repeat { line.list() + line.list() } else { line.list() }
  warp = longest_run(laid, true)
  weft = longest_run(laid, false)
  is_warp_on_top =
    warp.length > weft.length or (warp.length == weft.length and warp.start < weft.start)
  Float { is_warp_on_top, run: if is_warp_on_top { warp } else { weft } }
}

// The longest float of each thread that was measured, on either side of the cloth.
pub data Floats { ends: List<Float>, picks: List<Float> }

// `width` says whether the tile's ends are a repeat or the whole cloth's, and `length` its picks.
pub fn measure_floats(
  tile: Draft,
  rule: BlankRule,
  width: Extent = :repeat,
  length: Extent = :repeat,
) -> Floats {
  require tile.ends.size > 0 and tile.picks.size > 0
  claim result.ends.size == tile.ends.size and result.picks.size == tile.picks.size
  claim every x, end in tile.ends {
    is_longest_float(line_of(tile.column(end), tile.blank_picks(rule)), length, result.ends[x])
  }

  claim every y, pick in tile.picks {
    is_longest_float(line_of(tile.row(pick), tile.blank_ends(rule)), width, result.picks[y])
  }

  blank_ends = tile.find_blank_ends(rule)
  blank_picks = tile.find_blank_picks(rule)
  Floats {
    ends: tile.ends.map(end => longest_float(line_of(tile.column(end), blank_picks), length)),
    picks: tile.picks.map(pick => longest_float(line_of(tile.row(pick), blank_ends), width)),
  }
}

pub fn Float.is_over(self, limit: Int) -> Bool {
  claim result == @is_at_least(limit + 1)

  if @run is some(run) { run.length > limit } else { true }
}
