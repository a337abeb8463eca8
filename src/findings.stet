// Finds a fitted draft's repeat, borders and floats, for the summary and the sheet to tell of.
import ./borders { Part, find_body }
import ./draft { BlankRule, Draft }
import ./fitting { Fitted }
import ./floats {
  Extent, Float, Floats, blanks_repeat, covers_the_whole_thread, covers_with_fewer_blanks, line_of,
  measure_floats,
}
import ./repeat { one_repeat }

// How a draft's ends, or its picks, are laid out.
pub type Layout =
  | repeating(length: Size)  // A repeat runs from edge to edge, though it may be all the threads.
  | bordered(body: Part)     // Only the body has a repeat.

pub fn Layout.repeat(self) -> Int {
  match self {
    :repeating(length) => length
    :bordered(body) => body.repeat
  }
}

// What was found out about a fitted draft.
pub data Findings {
  warp: Layout,
  weft: Layout,
  floats: Floats,  // of one repeat in a repeating direction, and of every thread in a bordered one
  max_float: Int,
  floating_selvedges: List<Int>,
}

// `repeat` is that of all these threads.
fn layout_of<T: Equal + Copy>(threads: [T], repeat: Size, is_whole_piece: Bool) -> Layout {
  claim match result {
    :repeating(length) =>
      length == repeat and not (is_whole_piece and find_body(threads) is not none)
    :bordered(body) => is_whole_piece and find_body(threads) == some(body)
  }

  if is_whole_piece and find_body(threads) is some(body) {
    :bordered(body)
  } else {
    :repeating(repeat)
  }
}

table extent_of(layout: Layout) -> Extent {
  :repeating(_) => :repeat
  :bordered(_)  => :whole
}

fn examine(draft: Draft, rule: BlankRule, max_float: Int, is_whole_piece: Bool) -> Findings {
  spec measured = one_repeat(draft)
  claim result.max_float == max_float
  claim result.warp == layout_of(draft.ends, measured.ends.size, is_whole_piece)
  claim result.weft == layout_of(draft.picks, measured.picks.size, is_whole_piece)
  claim result.floating_selvedges == find_floating_selvedges(draft, result.warp)
  claim result.floats
    == measure_floats(measured, rule, extent_of(result.warp), extent_of(result.weft))

  // Threads with borders have no repeat as a whole, so all of them are measured.
  claim result.warp is :repeating(_) or measured.ends == draft.ends
  claim result.weft is :repeating(_) or measured.picks == draft.picks

  // The floats are measured on one repeat, but they hold for every thread of the whole cloth.
  claim every x, end in draft.ends {
    result.floats.ends[x % measured.ends.size].covers(draft.column(end), draft.blank_picks(rule))
  } by {
    blanks_repeat(draft, measured, rule)
    covers_the_whole_thread(
      line_of(measured.column(end), measured.blank_picks(rule)),
      extent_of(result.weft),
      result.floats.ends[x % measured.ends.size],
      draft.column(end),
      draft.blank_picks(rule),
    )
  }

  claim every y, pick in draft.picks {
    result.floats.picks[y % measured.picks.size].covers(draft.row(pick), draft.blank_ends(rule))
  } by {
    blanks_repeat(draft, measured, rule)
    covers_the_whole_thread(
      line_of(measured.row(pick), measured.blank_ends(rule)),
      extent_of(result.warp),
      result.floats.picks[y % measured.picks.size],
      draft.row(pick),
      draft.blank_ends(rule),
    )
  }

  // So the sheet need only list the floats of a body's first repeat.
  claim if result.warp is :bordered(body) {
    every x, float in result.floats.ends { float == result.floats.ends[body.in_first_repeat(x)] }
  }

  claim if result.weft is :bordered(body) {
    every y, float in result.floats.picks { float == result.floats.picks[body.in_first_repeat(y)] }
  }

  repeat = one_repeat(draft)
  warp = layout_of(draft.ends, repeat.ends.size, is_whole_piece)
  weft = layout_of(draft.picks, repeat.picks.size, is_whole_piece)
  floats = measure_floats(repeat, rule, extent_of(warp), extent_of(weft))
  floating_selvedges = find_floating_selvedges(draft, warp)
  Findings { warp, weft, floats, max_float, floating_selvedges }
}

pub fn examine_fit(fitted: Fitted, max_float: Int, is_whole_piece: Bool) -> Findings {
  spec sent = fitted.original
  spec draft = fitted.draft
  claim identical(result, examine(draft, fitted.blank_rule(), max_float, is_whole_piece))

  // The harm to rule out: a change of shed hides a loose length that the draft had as it was sent.
  claim every x, end in sent.ends {
    result.floats.ends[x % result.floats.ends.size].covers(
      sent.column(end),
      sent.blank_picks(:own_shed),
    )
  } by {
    prove sent.column(end) == draft.column(draft.ends[x])
    covers_with_fewer_blanks(
      result.floats.ends[x % result.floats.ends.size],
      draft.column(draft.ends[x]),
      draft.blank_picks(fitted.blank_rule()),
      sent.blank_picks(:own_shed),
    )
  }

  claim every y, pick in sent.picks {
    result.floats.picks[y % result.floats.picks.size].covers(
      sent.ends.map(end => sent.has_warp_on_top(end, pick)),
      sent.blank_ends(:own_shed),
    )
  } by {
    prove sent.ends.map(end => sent.has_warp_on_top(end, pick)) == draft.row(draft.picks[y])
    covers_with_fewer_blanks(
      result.floats.picks[y % result.floats.picks.size],
      draft.row(draft.picks[y]),
      draft.blank_ends(fitted.blank_rule()),
      sent.blank_ends(:own_shed),
    )
  }

  examine(fitted.draft, fitted.blank_rule(), max_float, is_whole_piece)
}

// A *floating selvedge* is an end that the weaver catches by hand, so it isn't loose. A blank that
// a change of shed has put on a shaft isn't one, so only the draft's own shed counts here.
fn find_floating_selvedges(draft: Draft, warp: Layout) -> List<Int> {
  claim every x: Int {
    result.has(x)
      == (warp is :bordered(body)
        and (x == 0 or x == draft.ends.size - 1)
        and not body.stretch.from <= x < body.stretch.to
        and draft.blank_ends(:own_shed).get(x) == some(true))
  }

  :bordered(body) = warp else return []
  blanks = draft.find_blank_ends(:own_shed)
  [0, draft.ends.size - 1].filter(x => blanks[x] and not body.stretch.has(x))
}

// Returns the ends' floats, without those of the floating selvedges.
pub fn Findings.woven_ends(self) -> List<Float> {
  claim result == range_list(0, @floats.ends.size)
    .filter(x => not @floating_selvedges.has(x))
    .map(x => @floats.ends[x])

  var woven = List<Float>()
  for x, float in @floats.ends {
    if not @floating_selvedges.has(x) { woven.push(float) }
  }

  woven
}
