// Finds a fitted draft's repeat, borders and floats, for the summary and the sheet to tell of.
import ./borders { Part, find_body }
import ./draft { BlankRule, Draft }
import ./fitting { Fitted }
import ./floats {
  Extent, Float, Floats, blanks_repeat, covers_the_whole_thread, covers_with_fewer_blanks, line_of,
  measure_floats,
}
import ./repeat { one_repeat }

// What was found out about a fitted draft. A direction has a body only if it has borders. Then it
// has no repeat as a whole, so `tile` and `floats` have all of its threads.
pub data Findings {
  tile: Draft,
  floats: Floats,
  max_float: Int,
  warp_body: Part?,
  weft_body: Part?,
  floating_selvedges: List<Int>,
}

table extent_of(body: Part?) -> Extent {
  none    => :repeat
  some(_) => :whole
}

fn examine(draft: Draft, rule: BlankRule, max_float: Int, is_whole_piece: Bool) -> Findings {
  claim result.max_float == max_float
  claim result.warp_body == if is_whole_piece { find_body(draft.ends) } else { none }
  claim result.weft_body == if is_whole_piece { find_body(draft.picks) } else { none }
  claim result.floating_selvedges == find_floating_selvedges(draft, result.warp_body)
  claim identical(result.tile, one_repeat(draft))
  claim result.warp_body is none or result.tile.ends == draft.ends
  claim result.weft_body is none or result.tile.picks == draft.picks
  claim result.floats
    == measure_floats(result.tile, rule, extent_of(result.warp_body), extent_of(result.weft_body))

  // The floats are measured on the tile, but they hold for every thread of the whole cloth.
  claim every x, end in draft.ends {
    result.floats.ends[x % result.tile.ends.size].covers(draft.column(end), draft.blank_picks(rule))
  } by {
    blanks_repeat(draft, result.tile, rule)
    covers_the_whole_thread(
      line_of(result.tile.column(end), result.tile.blank_picks(rule)),
      extent_of(result.weft_body),
      result.floats.ends[x % result.tile.ends.size],
      draft.column(end),
      draft.blank_picks(rule),
    )
  }

  claim every y, pick in draft.picks {
    result.floats.picks[y % result.tile.picks.size].covers(draft.row(pick), draft.blank_ends(rule))
  } by {
    blanks_repeat(draft, result.tile, rule)
    covers_the_whole_thread(
      line_of(result.tile.row(pick), result.tile.blank_ends(rule)),
      extent_of(result.warp_body),
      result.floats.picks[y % result.tile.picks.size],
      draft.row(pick),
      draft.blank_ends(rule),
    )
  }

  // So the sheet need only list the floats of a body's first repeat.
  claim if result.warp_body is some(body) {
    every x, float in result.floats.ends { float == result.floats.ends[body.in_first_repeat(x)] }
  }

  claim if result.weft_body is some(body) {
    every y, float in result.floats.picks { float == result.floats.picks[body.in_first_repeat(y)] }
  }

  tile = one_repeat(draft)
  warp_body = if is_whole_piece { find_body(draft.ends) } else { none }
  weft_body = if is_whole_piece { find_body(draft.picks) } else { none }
  floats = measure_floats(tile, rule, extent_of(warp_body), extent_of(weft_body))
  floating_selvedges = find_floating_selvedges(draft, warp_body)
  Findings { tile, floats, max_float, warp_body, weft_body, floating_selvedges }
}

pub fn examine_fit(fitted: Fitted, max_float: Int, is_whole_piece: Bool) -> Findings {
  spec sent = fitted.original
  spec draft = fitted.draft
  claim identical(result, examine(draft, fitted.blank_rule(), max_float, is_whole_piece))

  // The harm to rule out: a change of shed hides a loose length that the draft had as it was sent.
  claim every x, end in sent.ends {
    result.floats.ends[x % result.tile.ends.size].covers(
      sent.column(end),
      sent.blank_picks(:own_shed),
    )
  } by {
    prove sent.column(end) == draft.column(draft.ends[x])
    covers_with_fewer_blanks(
      result.floats.ends[x % result.tile.ends.size],
      draft.column(draft.ends[x]),
      draft.blank_picks(fitted.blank_rule()),
      sent.blank_picks(:own_shed),
    )
  }

  claim every y, pick in sent.picks {
    result.floats.picks[y % result.tile.picks.size].covers(
      sent.ends.map(end => sent.has_warp_on_top(end, pick)),
      sent.blank_ends(:own_shed),
    )
  } by {
    prove sent.ends.map(end => sent.has_warp_on_top(end, pick)) == draft.row(draft.picks[y])
    covers_with_fewer_blanks(
      result.floats.picks[y % result.tile.picks.size],
      draft.row(draft.picks[y]),
      draft.blank_ends(fitted.blank_rule()),
      sent.blank_ends(:own_shed),
    )
  }

  examine(fitted.draft, fitted.blank_rule(), max_float, is_whole_piece)
}

// A *floating selvedge* is an end that the weaver catches by hand, so it isn't loose. A blank that
// a change of shed has put on a shaft isn't one, so only the draft's own shed counts here.
fn find_floating_selvedges(draft: Draft, warp_body: Part?) -> List<Int> {
  claim every x: Int {
    result.has(x)
      == (warp_body is some(body)
        and (x == 0 or x == draft.ends.size - 1)
        and not body.stretch.from <= x < body.stretch.to
        and draft.blank_ends(:own_shed).get(x) == some(true))
  }

  body = warp_body else return []
  blanks = draft.find_blank_ends(:own_shed)
  [0, draft.ends.size - 1].filter(x => blanks[x] and not body.stretch.has(x))
}

// Returns the floats of all the tile's ends but the floating selvedges.
pub fn Findings.woven_ends(self) -> List<Float> {
  claim result == range_list(0, @floats.ends.size)
    .filter(x => not @floating_selvedges.has(x))
    .map(x => @floats.ends[x])

  var woven = List<Float>()
  for x, float in @floats.ends {
    if not @floating_selvedges.has(x) { woven.push(float) }
  }

  woven
}
