// The summary, which tells the weaver how a fit came out.
import ./borders { Part }
import ./draft { Draft, Shed }
import ./findings { Findings, Layout }
import ./fitting { Fitted }
import ./floats { Float }
import ./wif_remarks { Remarks }

fn needs(draft: Draft) -> Text {
  "{draft.shaft_count.with_noun("shaft", "shafts")} and {draft.pedal_count.with_noun("pedal", "pedals")}"
}

fn size_of(ends: Int, picks: Int) -> Text {
  "{ends.with_noun("end", "ends")} by {picks.with_noun("pick", "picks")}"
}

pub fn summary(fitted: Fitted, findings: Findings, remarks: Remarks) -> Text {
  claim result.starts_with(fit_line(fitted) + shed_line(fitted.original.shed, fitted.draft.shed))
  claim result.ends_with(
    longest_float_line("warp", findings.floats.ends)
      + float_warning("end", findings.woven_ends(), findings.max_float, findings.warp)
      + longest_float_line("weft", findings.floats.picks)
      + float_warning("pick", findings.floats.picks, findings.max_float, findings.weft)
      + uneven_line("ends", remarks.has_uneven_ends)
      + uneven_line("picks", remarks.has_uneven_picks)
  )

  draft = fitted.draft
  var text = fit_line(fitted) + shed_line(fitted.original.shed, draft.shed)
  if draft.picks.any(pick => pick.pedals.size > 1) {
    text.add("Some picks take two pedals at once.\n")
  }

  if draft.ends.any(end => end.shafts.size > 1) {
    text.add("Some ends are on more than one shaft, so they need long-eyed heddles.\n")
  }

  repeat = size_of(findings.warp.repeat(), findings.weft.repeat())
  text.add(
    "The cloth is {size_of(draft.ends.size, draft.picks.size)}, and its repeat is {repeat}.\n"
  )
  if findings.warp is :bordered(body) { text.add(body_line("end", body)) }
  if findings.weft is :bordered(body) { text.add(body_line("pick", body)) }
  for x in findings.floating_selvedges {
    text.add("End {(x + 1).with_commas()} is a floating selvedge.\n")
  }

  text.add(longest_float_line("warp", findings.floats.ends))
  text.add(float_warning("end", findings.woven_ends(), findings.max_float, findings.warp))
  text.add(longest_float_line("weft", findings.floats.picks))
  text.add(float_warning("pick", findings.floats.picks, findings.max_float, findings.weft))
  text.add(uneven_line("ends", remarks.has_uneven_ends))
  text.add(uneven_line("picks", remarks.has_uneven_picks))
  text
}

fn fit_line(fitted: Fitted) -> Text {
  old_shafts = fitted.original.shaft_count.with_noun("shaft", "shafts")
  "Fitted from {old_shafts} to {needs(fitted.draft)}.\n"
}

table shed_line(sent: Shed, fitted: Shed) -> Str {
  :sinking | :rising  => "Changed from a sinking shed to a rising shed.\n"
  :rising  | :sinking => "Changed from a rising shed to a sinking shed.\n"
  _        | _        => ""
}

fn body_line(thread: Str, body: Part) -> Text {
  first = body.stretch.from + 1
  "The body runs from {thread} {first.with_commas()} to {thread} {body.stretch.to.with_commas()}.\n"
}

// The repeat and the sheet leave thickness and spacing out, so the weaver has to be told of them.
fn uneven_line(threads: Str, is_uneven: Bool) -> Text {
  if not is_uneven { return "" }
  "Some {threads} have their own thickness or spacing, which only the fitted draft shows.\n"
}

// A thread that's never tied down has no length, and is left to the warning.
fn longest_float_line(side: Str, floats: [Float]) -> Text {
  claim result.is_empty() == every float in floats { float.run is none }
  claim result.is_empty() or any longest in floats {
    longest.run is some(run)
      and result == "The longest {side} float is {run.length}.\n"
      and every float in floats { float.run is none or not float.is_at_least(run.length + 1) }
  }

  longest = floats.filter_map(float => float.run?.length).max() else return ""
  "The longest {side} float is {longest}.\n"
}

fn float_warning(thread: Str, floats: [Float], max_float: Int, layout: Layout) -> Text {
  claim result.is_empty() == every float in floats { not float.is_at_least(max_float + 1) }
  claim result.is_empty()
    or result.starts_with(
      "Warning: {floats.count(float => float.is_over(max_float)).with_commas()} {thread}"
    )
  claim if floats.any(float => float.run is none) {
    result.ends_with(" {floats.count(float => float.run is none)} never tied down.\n")
  }

  overlong = floats.count(float => float.is_over(max_float))
  if overlong == 0 { return "" }

  place = if layout is :repeating(_) { "in each repeat" } else { "in the cloth" }
  threads = overlong.with_noun("{thread} {place} floats", "{thread}s {place} float")
  endless = floats.count(float => float.run is none)
  untied = if endless > 0 { ", including {endless} never tied down" } else { "" }
  "Warning: {threads} further than {max_float}{untied}.\n"
}
