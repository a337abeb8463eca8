// Measures floats. A *float* is a loose length of thread, which passes over or under several others
// without being tied down. A *line* says, for each crossing along one thread of the repeat, whether
// the warp is on top.
part proofs/floats

import ./draft { Draft }

// Crossings in a row that are all alike.
pub data Run { start: Size, length: Size }

pub data Float {
  is_warp_on_top: Bool,
  run: Run?,  // none if the thread is never tied down at all
}

spec fn is_unbroken(line: [Bool], from: Int, to: Int) -> Bool {
  0 <= from < to <= line.size and every at in from..to { line[at] == line[from] }
}

spec fn is_longest_run(line: [Bool], run: Run) -> Bool {
  is_unbroken(line, run.start, run.start + run.length) and every from in 0..line.size {
    every to in 0..=line.size {
      if is_unbroken(line, from, to) { to - from <= run.length }
    }
  }
}

// A float that has an end is shorter than the repeat, so it lies within two repeats side by side.
pub spec fn is_longest_float(line: [Bool], float: Float) -> Bool {
  match float.run {
    none => every crossing in line { crossing == float.is_warp_on_top }
    some(run) => line.has(true)
      and line.has(false)
      and is_longest_run(line + line, run)
      and (line + line)[run.start] == float.is_warp_on_top
  }
}

// The thread stays on one side from `from` up to `to`, when its line is woven over and over.
spec fn is_loose(line: [Bool], from: Int, to: Int) -> Bool {
  line.size > 0
    and 0 <= from < to
    and every at in from..to { line[at % line.size] == line[from % line.size] }
}

pub spec fn Float.is_at_least(self, length: Int) -> Bool {
  if @run is some(run) { run.length >= length } else { true }
}

// The harm to rule out: some loose length along this whole thread is longer than its float says.
// `blanks` says which of the threads that it crosses are blank, and so may not be there at all.
pub spec fn Float.covers(self, thread: [Bool], blanks: [Bool]) -> Bool {
  blanks.size == thread.size and every side: Bool {
    every from in 0..thread.size {
      every to in 0..=thread.size {
        if (every at in from..to { blanks[at] or thread[at] == side }) { @is_at_least(to - from) }
      }
    }
  }
}

// Returns the first, if several are equally long.
fn longest_run(line: [Bool]) -> Run {
  require line.size > 0
  claim is_longest_run(line, result)

  var longest = Run { start: 0, length: 1 }, start = 0
  for at in 1..line.size {
    // `start` is where the current run began.
    invariant is_unbroken(line, start, at) and (start == 0 or line[start - 1] != line[start])

    if line[at] != line[start] { start = at }
    if at + 1 - start > longest.length { longest = Run { start, length: at + 1 - start } }
  }

  longest
}

fn longest_float(line: [Bool]) -> Float {
  require line.size > 0
  claim is_longest_float(line, result)

  // However many edges of the repeat a loose length runs over, it's no longer than this.
  claim every from: Int {
    every to: Int {
      if is_loose(line, from, to) { result.is_at_least(to - from) }
    }
  } by {
    no_loose_length_is_longer(line, result, from, to)
  }

  if not line.has(not line[0]) { return Float { is_warp_on_top: line[0], run: none } }

  twice = line.list() + line.list()
  run = longest_run(twice)
  Float { is_warp_on_top: twice[run.start], run }
}

// The longest float of each thread in the repeat, on either side of the cloth.
pub data Floats { ends: List<Float>, picks: List<Float> }

pub fn measure_floats(tile: Draft) -> Floats {
  require tile.ends.size > 0 and tile.picks.size > 0
  claim result.ends.size == tile.ends.size and result.picks.size == tile.picks.size
  claim every x, end in tile.ends { is_longest_float(tile.column(end), result.ends[x]) }
  claim every y, pick in tile.picks { is_longest_float(tile.row(pick), result.picks[y]) }

  Floats {
    ends: tile.ends.map(end => longest_float(tile.column(end))),
    picks: tile.picks.map(pick => longest_float(tile.row(pick))),
  }
}

pub fn Float.is_over(self, limit: Int) -> Bool {
  claim result == @is_at_least(limit + 1)

  if @run is some(run) { run.length > limit } else { true }
}
