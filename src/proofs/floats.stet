part of floats

// `thread` and `blanks` are `line`. If it's a repeat, it's woven over and over and perhaps cut
// short.
pub proof fn covers_the_whole_thread(
  line: [Bool?],
  extent: Extent,
  float: Float,
  thread: [Bool],
  blanks: [Bool],
) {
  require line.size > 0, is_longest_float(line, extent, float), blanks.size == thread.size
  require extent == :repeat or thread.size == line.size
  require every at in 0..thread.size {
    line[at % line.size] == if blanks[at] { none } else { some(thread[at]) }
  }

  claim float.covers(thread, blanks)

  prove every side: Bool {
    every from in 0..thread.size {
      every to in 0..=thread.size {
        if (every at in from..to { blanks[at] or thread[at] == side }) {
          float.is_at_least(to - from)
        }
      }
    }
  } by {
    no_loose_length_is_longer(line, extent, float, side, from, to)
  }
}

// A float still covers its thread if only some of its blanks are taken to be blank.
pub proof fn covers_with_fewer_blanks(float: Float, thread: [Bool], blanks: [Bool], fewer: [Bool]) {
  require float.covers(thread, blanks), fewer.size == blanks.size
  require every at, is_blank in fewer { blanks[at] or not is_blank }
  claim float.covers(thread, fewer)
}

proof fn no_loose_length_is_longer(
  line: [Bool?],
  extent: Extent,
  float: Float,
  side: Bool,
  from: Int,
  to: Int,
) {
  require is_longest_float(line, extent, float)
  claim if is_loose(line, extent, side, from, to) { float.is_at_least(to - from) }

  if extent == :whole and is_loose(line, extent, side, from, to) {
    prove is_unbroken(line, side, from, to)
  }

  if extent == :repeat and is_loose(line, extent, side, from, to) {
    // Up to one repeat's worth of it can be seen in two repeats side by side.
    start = from % line.size
    length = min(to - from, line.size)
    prove every at in start..start + length { (line + line)[at] != some(not side) } by {
      crossing_in_two_repeats(line, from, at - start)
    }

    prove is_unbroken(line + line, side, start, start + length)

    // One that lasts for a whole repeat is never tied down.
    prove if length == line.size {
      every at in 0..line.size { line[at] != some(not side) }
    }
  }
}

proof fn crossing_in_two_repeats(line: [Bool?], from: Int, ahead: Int) {
  require 0 <= from, 0 <= ahead < line.size
  claim (line + line)[from % line.size + ahead] == line[(from + ahead) % line.size]
}

// A draft's repeat has all its ends and picks and no others, so the same threads are blank in both.
pub proof fn blanks_repeat(draft: Draft, tile: Draft, rule: BlankRule) {
  require identical(tile, Draft { ..draft, ends: tile.ends, picks: tile.picks })
  require 0 < tile.ends.size <= draft.ends.size, 0 < tile.picks.size <= draft.picks.size
  require every x, end in draft.ends { end == tile.ends[x % tile.ends.size] }
  require every y, pick in draft.picks { pick == tile.picks[y % tile.picks.size] }
  claim every x in 0..draft.ends.size {
    draft.blank_ends(rule)[x] == tile.blank_ends(rule)[x % tile.ends.size]
  }

  claim every y in 0..draft.picks.size {
    draft.blank_picks(rule)[y] == tile.blank_picks(rule)[y % tile.picks.size]
  }
}
