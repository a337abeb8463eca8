// Tells the weaver how a fit came out, or why there isn't one.
import unicode
import ./borders { Part, find_body }
import ./draft { Draft, End, Shed }
import ./fitting { Fitted }
import ./floats {
  Extent, Float, Floats, blanks_repeat, covers_the_whole_thread, covers_with_fewer_blanks, line_of,
  measure_floats,
}
import ./loom { Loom }
import ./pedals { TooFewPedals }
import ./repeat { one_repeat }
import ./shafts { Group, Rethreaded }
import ./wif_remarks { Remarks }

// What was found out about a fitted draft. A direction has a body only if it has borders. Then it
// has no repeat as a whole, so `tile` and `floats` have all of its threads.
pub data Findings {
  tile: Draft,
  floats: Floats,
  max_float: Int,
  warp_body: Part?,
  weft_body: Part?,
  floating_selvedges: List<Int>,
}

table extent_of(body: Part?) -> Extent {
  none    => :repeat
  some(_) => :whole
}

pub fn examine(
  draft: Draft,
  max_float: Int,
  is_whole_piece: Bool = false,
  is_shed_changed: Bool = false,
) -> Findings {
  claim result.max_float == max_float
  claim result.warp_body == if is_whole_piece { find_body(draft.ends) } else { none }
  claim result.weft_body == if is_whole_piece { find_body(draft.picks) } else { none }
  claim result.floating_selvedges == find_floating_selvedges(draft, result.warp_body)
  claim identical(result.tile, one_repeat(draft))
  claim result.warp_body is none or result.tile.ends == draft.ends
  claim result.weft_body is none or result.tile.picks == draft.picks
  claim result.floats == measure_floats(
    result.tile,
    extent_of(result.warp_body),
    extent_of(result.weft_body),
    is_shed_changed,
  )

  // The floats are measured on the tile, but they hold for every thread of the whole cloth.
  claim every x, end in draft.ends {
    result.floats.ends[x % result.tile.ends.size].covers(
      draft.column(end),
      draft.blank_picks(is_shed_changed),
    )
  } by {
    blanks_repeat(draft, result.tile, is_shed_changed)
    covers_the_whole_thread(
      line_of(result.tile.column(end), result.tile.blank_picks(is_shed_changed)),
      extent_of(result.weft_body),
      result.floats.ends[x % result.tile.ends.size],
      draft.column(end),
      draft.blank_picks(is_shed_changed),
    )
  }

  claim every y, pick in draft.picks {
    result.floats.picks[y % result.tile.picks.size].covers(
      draft.row(pick),
      draft.blank_ends(is_shed_changed),
    )
  } by {
    blanks_repeat(draft, result.tile, is_shed_changed)
    covers_the_whole_thread(
      line_of(result.tile.row(pick), result.tile.blank_ends(is_shed_changed)),
      extent_of(result.warp_body),
      result.floats.picks[y % result.tile.picks.size],
      draft.row(pick),
      draft.blank_ends(is_shed_changed),
    )
  }

  // So the sheet need only list the floats of a body's first repeat.
  claim if result.warp_body is some(body) {
    every x, float in result.floats.ends { float == result.floats.ends[body.in_first_repeat(x)] }
  }

  claim if result.weft_body is some(body) {
    every y, float in result.floats.picks { float == result.floats.picks[body.in_first_repeat(y)] }
  }

  tile = one_repeat(draft)
  warp_body = if is_whole_piece { find_body(draft.ends) } else { none }
  weft_body = if is_whole_piece { find_body(draft.picks) } else { none }
  floats = measure_floats(tile, extent_of(warp_body), extent_of(weft_body), is_shed_changed)
  floating_selvedges = find_floating_selvedges(draft, warp_body)
  Findings { tile, floats, max_float, warp_body, weft_body, floating_selvedges }
}

pub fn examine_fit(fitted: Fitted, max_float: Int, is_whole_piece: Bool) -> Findings {
  spec sent = fitted.original
  spec draft = fitted.draft
  claim identical(result, examine(draft, max_float, is_whole_piece, fitted.is_shed_changed()))

  // The harm to rule out: a change of shed hides a loose length that the draft had as it was sent.
  claim every x, end in sent.ends {
    result.floats.ends[x % result.tile.ends.size].covers(
      sent.column(end),
      sent.blank_picks(is_shed_changed: false),
    )
  } by {
    prove sent.column(end) == draft.column(draft.ends[x])
    covers_with_fewer_blanks(
      result.floats.ends[x % result.tile.ends.size],
      draft.column(draft.ends[x]),
      draft.blank_picks(fitted.is_shed_changed()),
      sent.blank_picks(is_shed_changed: false),
    )
  }

  claim every y, pick in sent.picks {
    result.floats.picks[y % result.tile.picks.size].covers(
      sent.ends.map(end => sent.has_warp_on_top(end, pick)),
      sent.blank_ends(is_shed_changed: false),
    )
  } by {
    prove sent.ends.map(end => sent.has_warp_on_top(end, pick)) == draft.row(draft.picks[y])
    covers_with_fewer_blanks(
      result.floats.picks[y % result.tile.picks.size],
      draft.row(draft.picks[y]),
      draft.blank_ends(fitted.is_shed_changed()),
      sent.blank_ends(is_shed_changed: false),
    )
  }

  examine(fitted.draft, max_float, is_whole_piece, fitted.is_shed_changed())
}

// A *floating selvedge* is an end that the weaver catches by hand, so it isn't loose. A blank that
// a change of shed has put on a shaft isn't one.
fn find_floating_selvedges(draft: Draft, warp_body: Part?) -> List<Int> {
  claim every x: Int {
    result.has(x)
      == (warp_body is some(body)
        and (x == 0 or x == draft.ends.size - 1)
        and not body.stretch.from <= x < body.stretch.to
        and draft.blank_ends(is_shed_changed: false).get(x) == some(true))
  }

  body = warp_body else return []
  blanks = draft.find_blank_ends()
  [0, draft.ends.size - 1].filter(x => blanks[x] and not body.stretch.has(x))
}

// Returns the floats of all the tile's ends but the floating selvedges.
fn Findings.woven_ends(self) -> List<Float> {
  claim result == range_list(0, @floats.ends.size)
    .filter(x => not @floating_selvedges.has(x))
    .map(x => @floats.ends[x])

  var woven = List<Float>()
  for x, float in @floats.ends {
    if not @floating_selvedges.has(x) { woven.push(float) }
  }

  woven
}

fn needs(draft: Draft) -> Text {
  "{draft.shaft_count.with_noun("shaft", "shafts")} and {draft.pedal_count.with_noun("pedal", "pedals")}"
}

fn size_of(ends: Int, picks: Int) -> Text {
  "{ends.with_noun("end", "ends")} by {picks.with_noun("pick", "picks")}"
}

pub fn summary(fitted: Fitted, findings: Findings, remarks: Remarks) -> Text {
  claim result.starts_with(fit_line(fitted) + shed_line(fitted.original.shed, fitted.draft.shed))
  claim result.ends_with(
    longest_float_line("warp", findings.floats.ends)
      + float_warning("end", findings.woven_ends(), findings.max_float, findings.warp_body)
      + longest_float_line("weft", findings.floats.picks)
      + float_warning("pick", findings.floats.picks, findings.max_float, findings.weft_body)
      + uneven_line("ends", remarks.has_uneven_ends)
      + uneven_line("picks", remarks.has_uneven_picks)
  )

  draft = fitted.draft
  var text = fit_line(fitted) + shed_line(fitted.original.shed, draft.shed)
  if draft.picks.any(pick => pick.pedals.size > 1) {
    text.add("Some picks take two pedals at once.\n")
  }

  if draft.ends.any(end => end.shafts.size > 1) {
    text.add("Some ends are on more than one shaft, so they need long-eyed heddles.\n")
  }

  repeat = size_of(
    findings.warp_body?.repeat else findings.tile.ends.size,
    findings.weft_body?.repeat else findings.tile.picks.size,
  )

  text.add(
    "The cloth is {size_of(draft.ends.size, draft.picks.size)}, and its repeat is {repeat}.\n"
  )
  if findings.warp_body is some(body) { text.add(body_line("end", body)) }
  if findings.weft_body is some(body) { text.add(body_line("pick", body)) }
  for x in findings.floating_selvedges {
    text.add("End {(x + 1).with_commas()} is a floating selvedge.\n")
  }

  text.add(longest_float_line("warp", findings.floats.ends))
  text.add(float_warning("end", findings.woven_ends(), findings.max_float, findings.warp_body))
  text.add(longest_float_line("weft", findings.floats.picks))
  text.add(float_warning("pick", findings.floats.picks, findings.max_float, findings.weft_body))
  text.add(uneven_line("ends", remarks.has_uneven_ends))
  text.add(uneven_line("picks", remarks.has_uneven_picks))
  text
}

fn fit_line(fitted: Fitted) -> Text {
  old_shafts = fitted.original.shaft_count.with_noun("shaft", "shafts")
  "Fitted from {old_shafts} to {needs(fitted.draft)}.\n"
}

table shed_line(sent: Shed, fitted: Shed) -> Str {
  :sinking | :rising  => "Changed from a sinking shed to a rising shed.\n"
  :rising  | :sinking => "Changed from a rising shed to a sinking shed.\n"
  _        | _        => ""
}

fn body_line(thread: Str, body: Part) -> Text {
  first = body.stretch.from + 1
  "The body runs from {thread} {first.with_commas()} to {thread} {body.stretch.to.with_commas()}.\n"
}

// The repeat and the sheet leave thickness and spacing out, so the weaver has to be told of them.
fn uneven_line(threads: Str, is_uneven: Bool) -> Text {
  if not is_uneven { return "" }
  "Some {threads} have their own thickness or spacing, which only the fitted draft shows.\n"
}

// A thread that's never tied down has no length, and is left to the warning.
fn longest_float_line(side: Str, floats: [Float]) -> Text {
  claim result.is_empty() == every float in floats { float.run is none }
  claim result.is_empty() or any longest in floats {
    longest.run is some(run)
      and result == "The longest {side} float is {run.length}.\n"
      and every float in floats { float.run is none or not float.is_at_least(run.length + 1) }
  }

  longest = floats.filter_map(float => float.run?.length).max() else return ""
  "The longest {side} float is {longest}.\n"
}

fn float_warning(thread: Str, floats: [Float], max_float: Int, body: Part?) -> Text {
  claim result.is_empty() == every float in floats { not float.is_at_least(max_float + 1) }
  claim result.is_empty()
    or result.starts_with(
      "Warning: {floats.count(float => float.is_over(max_float)).with_commas()} {thread}"
    )
  claim if floats.any(float => float.run is none) {
    result.ends_with(" {floats.count(float => float.run is none)} never tied down.\n")
  }

  overlong = floats.count(float => float.is_over(max_float))
  if overlong == 0 { return "" }

  place = if body is none { "in each repeat" } else { "in the cloth" }
  threads = overlong.with_noun("{thread} {place} floats", "{thread}s {place} float")
  endless = floats.count(float => float.run is none)
  untied = if endless > 0 { ", including {endless} never tied down" } else { "" }
  "Warning: {threads} further than {max_float}{untied}.\n"
}

// An end that's on several shafts takes a heddle on each of them.
fn count_heddles(ends: [End], shaft_count: Size) -> List<Int> {
  claim result.size == shaft_count
  claim every at, heddles in result {
    heddles == ends.sum(end => end.shafts.count(shaft => shaft == at + 1))
  }

  var heddles = List.filled(shaft_count, 0)
  for end in ends {
    for shaft in end.shafts { heddles[shaft - 1] += 1 }
  }

  heddles
}

// Lists each shaft with its count of heddles and the old shafts that it replaces.
pub fn shaft_table(draft: Draft, sources: [List<Group>]) -> Text {
  heddles = count_heddles(draft.ends, sources.size)
  var rows: List<List<Text>> = [["Shaft", "Heddles", "Old shafts"]]
  for at, source in sources {
    rows.push(["{at + 1}", "{heddles[at]}", source.map(group_name).join(", ")])
  }

  unicode.format_table(rows, [:right, :right])
}

fn group_name(group: Group) -> Text {
  if group.is_empty() { "none" } else { group.map(shaft => "{shaft}").join("+") }
}

pub fn explain_shafts(fewest: Rethreaded, loom: Loom) -> Text {
  var text = "it needs {fewest.draft.shaft_count} shafts, and the loom has {loom.shafts}. "
    + "No two of these always move together:\n"
    + shaft_table(fewest.draft, fewest.sources).trim_end()
  if fewest.sources.find_where(source => source.any(group => group.is_empty())) is some(at) {
    text.add("\nShaft {at + 1} has the ends that were on no shaft. ")
    text.add("With a {fewest.draft.shed.name} shed, every pick has to move them.")
  }

  text
}

pub fn explain_pedals(shortage: TooFewPedals, loom: Loom) -> Text {
  advice = match shortage.obstacle {
    :one_foot => "Pressing two at once (--feet 2) may take fewer."
    :no_skeleton => "No tie-up makes up for that by pressing two at once."
    :search_gave_up =>
      "A search for a tie-up that presses two at once gave up, so there may be one."
  }

  "the shafts fit, but it needs {shortage.lifts} pedals to weave with one at a time, "
    + "and the loom has {loom.pedals}. {advice}"
}
