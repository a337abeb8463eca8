import ./repeat { one_repeat }
import ./samples { Sketch, draft_of }

fn float_of(picture: Str) -> Float { longest_float(picture.bytes.map(mark => mark == '|')) }

fn float(is_warp_on_top: Bool, start: Size, length: Size) -> Float {
  Float { is_warp_on_top, run: Run { start, length } }
}

expect float_of("|-") == float(true, 0, 1)
expect float_of("|---||-") == float(false, 1, 3)
expect float_of("---") == Float { is_warp_on_top: false, run: none }

test "a float runs on over the edge of the repeat" {
  expect float_of("||---||") == float(true, 5, 4)

  floats = measure_floats(draft_of("1 2 3 4", "123 234 134 124", "1 2 3 4"))
  expect floats.ends[0] == float(true, 2, 3) and floats.picks[3] == float(true, 3, 3)
}

test "a float as long as the limit is allowed, and an endless one never is" {
  expect not float_of("|||-").is_over(3) and float_of("|||-").is_over(2)
  expect float_of("|").is_over(1000)
}

// Walks from every crossing, round and round the repeat, until the thread changes sides.
fn walked_length(line: [Bool]) -> Int? {
  var longest = 0
  for start in 0..line.size {
    var length = 0
    while line[(start + length) % line.size] == line[start] {
      length += 1
      if length > 3 * line.size { return none }
    }

    longest = max(longest, length)
  }

  longest
}

test "every line of up to ten crossings agrees with a walk along the thread" {
  for size in 1..=10 {
    for bits in 0..(1 << size) {
      line = List.filled_by(size, at => ((bits >> at) & 1) == 1)
      found = longest_float(line)
      expect found.run.map(run => Int(run.length)) == walked_length(line)
      if found.run is some(run) { expect run.start < size }
    }
  }
}

fn expect_covered(line: [Bool], reported: Float) {
  for run in line.chunks_by(crossing => crossing) { expect reported.is_over(run.size - 1) }
}

test "no float in the whole cloth is longer than is reported for its thread" (sketch: Sketch) {
  var draft = sketch.draft()
  if draft.ends.is_empty() or draft.picks.is_empty() { return }
  draft.ends = draft.ends.repeat(each(1, 2)) + draft.ends[..1].list()
  draft.picks = draft.picks.repeat(each(1, 3))

  floats = measure_floats(one_repeat(draft))
  rows = draft.picks.map(pick => draft.row(pick))
  for y, row in rows { expect_covered(row, floats.picks[y % floats.picks.size]) }
  for x in 0..draft.ends.size {
    expect_covered(rows.map(row => row[x]), floats.ends[x % floats.ends.size])
  }
}
