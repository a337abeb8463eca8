part of floats

// `thread` is `line` woven over and over, and perhaps cut short.
pub proof fn covers_the_whole_thread(line: [Bool], float: Float, thread: [Bool], blanks: [Bool]) {
  require line.size > 0, is_longest_float(line, float), blanks.size == thread.size
  require every at in 0..thread.size { thread[at] == line[at % line.size] }
  claim float.covers(thread, blanks)

  prove every from in 0..thread.size {
    every to in 0..=thread.size {
      if is_unbroken(thread, from, to) { float.is_at_least(to - from) }
    }
  } by {
    no_loose_length_is_longer(line, float, from, to)
  }
}

proof fn no_loose_length_is_longer(line: [Bool], float: Float, from: Int, to: Int) {
  require is_longest_float(line, float)
  claim if is_loose(line, from, to) { float.is_at_least(to - from) }

  if is_loose(line, from, to) {
    // Up to one repeat's worth of it can be seen in two repeats side by side.
    start = from % line.size
    length = min(to - from, line.size)
    prove every at in start..start + length { (line + line)[at] == line[start] } by {
      crossing_in_two_repeats(line, from, at - start)
    }

    prove is_unbroken(line + line, start, start + length)

    // One that lasts for a whole repeat is never tied down.
    prove if length == line.size {
      every at in 0..line.size { line[at] == line[start] }
    }
  }
}

proof fn crossing_in_two_repeats(line: [Bool], from: Int, ahead: Int) {
  require 0 <= from, 0 <= ahead < line.size
  claim (line + line)[from % line.size + ahead] == line[(from + ahead) % line.size]
}
