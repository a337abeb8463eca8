import ./draft { Shed }
import ./repeat { one_repeat }
import ./samples { Sketch, draft_of }

// A dot is a crossing with a blank thread.
fn float_of(picture: Str, extent: Extent = :repeat) -> Float {
  longest_float(
    line_of(picture.bytes.map(mark => mark == '|'), picture.bytes.map(mark => mark == '.')),
    extent,
  )
}

fn float(is_warp_on_top: Bool, start: Size, length: Size) -> Float {
  Float { is_warp_on_top, run: Run { start, length } }
}

expect float_of("|-") == float(true, 0, 1)
expect float_of("|---||-") == float(false, 1, 3)
expect float_of("---") == Float { is_warp_on_top: false, run: none }

test "a float runs on over the edge of the repeat" {
  expect float_of("||---||") == float(true, 5, 4)

  floats = measure_floats(draft_of("1 2 3 4", "123 234 134 124", "1 2 3 4"), :own_shed)
  expect floats.ends[0] == float(true, 2, 3) and floats.picks[3] == float(true, 3, 3)
}

test "along a whole thread, a float stops at the cloth's edge" {
  expect float_of("||---||", :whole) == float(false, 2, 3)
  expect float_of("||-||", :whole) == float(true, 0, 2)
  expect float_of(".||-|-..", :whole) == float(true, 0, 3)
  expect float_of("-||||||", :whole) == float(true, 1, 6)
  expect float_of(".||.", :whole) == Float { is_warp_on_top: true, run: none }

  draft = draft_of("1 2 3 4", "134 234 134 124", "1 2 3 4")
  expect measure_floats(draft, :own_shed, width: :whole).picks[0] == float(true, 2, 2)
  expect measure_floats(draft, :own_shed, width: :whole).ends[0] == float(true, 2, 3)
  expect measure_floats(draft, :own_shed, length: :whole).picks[0] == float(true, 2, 3)
  expect measure_floats(draft, :own_shed, length: :whole).ends[0] == float(true, 2, 2)
}

test "every blank between the two threads that tie a float down counts in its length" {
  expect float_of("-.||.|..-") == float(true, 1, 7)
  expect float_of(".-|||-..") == float(false, 5, 5)
  expect float_of("|.-") == float(true, 0, 2) and float_of("-.|") == float(false, 0, 2)
  expect float_of(".||") == Float { is_warp_on_top: true, run: none }
  expect float_of(".--") == Float { is_warp_on_top: false, run: none }
}

test "a thread is blank if it has a shaft or a pedal, but that moves nothing" {
  // No pedal that's pressed moves shaft 3, and pedal 4 moves only shaft 4, which has no ends.
  shed = each(Shed.all)
  floats = measure_floats(draft_of("1 3 1 2", "1 2 3 4", "1 4 1 2", shed), :own_shed)
  expect floats.ends[0] == float(shed == :rising, 0, 3) and floats.ends[1].run is none
  expect floats.picks[0] == float(shed == :rising, 0, 3) and floats.picks[1].run is none
}

test "a float as long as the limit is allowed, and an endless one never is" {
  expect not float_of("|||-").is_over(3) and float_of("|||-").is_over(2)
  expect float_of("|").is_over(1000)
}

// Walks from every crossing, round and round the repeat, until the thread has been on both sides.
fn walked_length(line: [Bool?]) -> Int? {
  var longest = 0
  for start in 0..line.size {
    var length = 0, side: Bool? = none
    loop {
      if line[(start + length) % line.size] is some(crossing) {
        if side == some(not crossing) { break }
        side = crossing
      }

      length += 1
      if length > 3 * line.size { return none }
    }

    longest = max(longest, length)
  }

  longest
}

test "every line of up to ten crossings agrees with a walk along the thread" {
  crossings: List<Bool?> = [some(true), some(false), none]
  for size in 1..=10 {
    for digits in 0..3.pow(size) {
      line = List.filled_by(size, at => crossings[digits / 3.pow(at) % 3])
      found = longest_float(line)
      expect found.run.map(run => Int(run.length)) == walked_length(line)
      if found.run is some(run) { expect run.start < size }
    }
  }
}

// Tries every length of a whole thread, from the longest down and then from the first on.
fn float_by_trial(line: [Bool?]) -> Float {
  for length in reverse 1..line.size + 1 {
    for start in 0..=line.size - length {
      for side in [true, false] {
        if line[start..start + length].has(some(not side)) { continue }
        if length == line.size { return Float { is_warp_on_top: side, run: none } }
        return float(side, start, length)
      }
    }
  }

  panic("one crossing is on just one side")
}

test "every whole thread of up to nine crossings has the first of its longest floats" {
  crossings: List<Bool?> = [some(true), some(false), none]
  for size in 1..=9 {
    for digits in 0..3.pow(size) {
      line = List.filled_by(size, at => crossings[digits / 3.pow(at) % 3])
      expect longest_float(line, :whole) == float_by_trial(line)
    }
  }
}

fn expect_covered(line: [Bool], reported: Float) {
  for run in line.chunks_by(crossing => crossing) { expect reported.is_over(run.size - 1) }
}

test "no float in the whole cloth is longer than is reported for its thread" (sketch: Sketch) {
  var draft = sketch.draft()
  if draft.ends.is_empty() or draft.picks.is_empty() { return }
  draft.ends = draft.ends.repeat(each(1, 2)) + draft.ends[..1].list()
  draft.picks = draft.picks.repeat(each(1, 3))

  floats = measure_floats(one_repeat(draft), :own_shed)
  rows = draft.picks.map(pick => draft.row(pick))
  for y, row in rows { expect_covered(row, floats.picks[y % floats.picks.size]) }
  for x in 0..draft.ends.size {
    expect_covered(rows.map(row => row[x]), floats.ends[x % floats.ends.size])
  }
}
