// The threading sheet, a page of plain text to keep beside the loom.
import printf
import unicode
import ./borders { Part, Stretch, split }
import ./draft { Draft }
import ./findings { Findings, Layout }
import ./fitting { Fitted }
import ./floats { Float }
import ./shaft_table { shaft_table }
import ./summary { summary }
import ./wif_remarks { Remarks }

const threads_per_line = 12  // Weavers thread in fours, and this many fit across a page.

// `name` heads the sheet if the draft has no title.
pub fn threading_sheet(name: Str, fitted: Fitted, findings: Findings, remarks: Remarks) -> Text {
  claim result.contains(summary(fitted, findings, remarks))
  claim result.ends_with(long_floats(findings))

  draft = fitted.draft
  ends = draft.ends.map(end => Step { numbers: end.shafts, color: end.color })
  picks = draft.picks.map(pick => Step { numbers: pick.pedals, color: pick.color })
  has_borders = findings.warp is :bordered(_) or findings.weft is :bordered(_)
  and_borders = if has_borders { " AND THE BORDERS" } else { "" }
  title = remarks.title else name
  parts = [
    (printf.replace_control_chars(title), summary(fitted, findings, remarks)),
    ("SHAFTS", shaft_table(draft, fitted.sources)),
    ("TIE-UP", tie_up(draft)),
    ("THREADING", whole_sequence(:threading, ends, findings.warp)),
    ("TREADLING", whole_sequence(:treadling, picks, findings.weft)),
    ("COLORS", colors(draft)),
    ("LONG FLOATS IN THE REPEAT{and_borders}", long_floats(findings)),
  ]

  page_of(parts)
}

// Gives each text under its heading, and leaves out a heading whose text is empty.
fn page_of(parts: [(Text, Text)]) -> Text {
  claim every part in parts { result.contains(part.1) }
  claim if parts.last() is some(last) { result.ends_with(last.1) }

  parts
    .filter(((_, text)) => not text.is_empty())
    .map(((heading, text)) => "{heading}\n{text}")
    .join("\n")
}

// Shows a dash for none.
fn joined(numbers: [Int], separator: Str) -> Text {
  if numbers.is_empty() { "-" } else { numbers.map(number => "{number}").join(separator) }
}

fn tie_up(draft: Draft) -> Text {
  action = if draft.shed == :rising { "Raises shafts" } else { "Sinks shafts" }
  var rows: List<List<Text>> = [["Pedal", action]]
  for at, shafts in draft.ties() { rows.push(["{at + 1}", joined(shafts, " ")]) }
  unicode.format_table(rows, [:right])
}

table Sequence | verb: Str | noun: Str | thread_label: Str | number_label: Str {
  threading    | "Thread"  | "end"     | "End"             | "Shaft"
  treadling    | "Weave"   | "pick"    | "Pick"            | "Pedal"
}

// An end with its shafts, or a pick with its pedals.
data Step { numbers: List<Int>, color: Int? }

fn whole_sequence(kind: Sequence, steps: [Step], layout: Layout) -> Text {
  match layout {
    :repeating(length) => sequence(kind, steps[..length], steps.size, before: 0)
    :bordered(body) => sequence_in_parts(kind, steps, body.stretch)
  }
}

fn sequence_in_parts(kind: Sequence, steps: [Step], body: Stretch) -> Text {
  var texts = List<Text>()
  for part in split(steps, body) {
    Stretch { from, to } = part.stretch
    repeat = steps[from..from + part.repeat]
    texts.push("{kind.thread_label}s {from + 1} to {to}\n{sequence(kind, repeat, to - from, from)}")
  }

  texts.join("\n")
}

// `steps` make `total` threads when they're repeated, and the cloth has `before` others first.
fn sequence(kind: Sequence, steps: [Step], total: Int, before: Int) -> Text {
  times = total / steps.size
  how_often = if times == 1 { "once" } else { "{times} times" }
  left_over = total % steps.size
  ending = if left_over > 0 { ", and then the first {left_over} again" } else { "" }
  threads = if steps.size == 1 { "this {kind.noun}" } else { "these {steps.size} {kind.noun}s" }
  var text = "{kind.verb} {threads} {how_often}{ending}.\n"
  if steps.any(step => step.numbers.is_empty()) {
    text.add("A dash means no {kind.number_label.lower_ascii()}.\n")
  }

  has_colors = steps.any(step => step.color is not none)
  var rows = List<List<Text>>()
  for first in 0..steps.size by threads_per_line {
    line = steps[first..].first_items(threads_per_line)
    rows.push([])
    rows.push(
      labeled(kind.thread_label, List.filled_by(line.size, at => "{before + first + at + 1}"))
    )
    rows.push(labeled(kind.number_label, line.map(step => joined(step.numbers, "+"))))
    if has_colors {
      rows.push(labeled("Color", line.map(step => if step.color is some(n) { "{n}" } else { "-" })))
    }
  }

  var alignments = List.filled(threads_per_line + 1, unicode.Align.right)
  alignments[0] = :left
  text + unicode.format_table(rows, alignments)
}

fn labeled(label: Str, take cells: List<Text>) -> List<Text> {
  cells.insert(0, label)
  cells
}

fn colors(draft: Draft) -> Text {
  var counts = Map<Int, (Int, Int)>()
  for color in draft.ends.filter_map(end => end.color) {
    counts.get_or_insert(color, (0, 0)).0 += 1
  }

  for color in draft.picks.filter_map(pick => pick.color) {
    counts.get_or_insert(color, (0, 0)).1 += 1
  }

  if counts.is_empty() { return "" }

  scale = if draft.palette.range is some(range) { " ({range.replace(",", " to ")})" } else { "" }
  var rows: List<List<Text>> = [["Color", "Ends", "Picks", "Red,green,blue{scale}"]]
  for entry in counts.entry_list().sorted_by(entry => entry.key) {
    (ends, picks) = entry.value
    shade = draft.palette.colors.get(entry.key) else "not given"
    rows.push(["{entry.key}", "{ends}", "{picks}", shade])
  }

  unicode.format_table(rows, [:right, :right, :right])
}

fn long_floats(findings: Findings) -> Text {
  claim every x, float in findings.floats.ends {
    if float.is_over(findings.max_float)
        and is_listed(x, findings.warp)
        and not findings.floating_selvedges.has(x) {
      result.contains(end_line(x, float, findings.floats.picks.size))
    }
  }

  claim every y, float in findings.floats.picks {
    if float.is_over(findings.max_float) and is_listed(y, findings.weft) {
      result.contains(pick_line(y, float, findings.floats.ends.size))
    }
  }

  floats = findings.floats
  var text = ""
  for x, float in floats.ends {
    if not is_listed(x, findings.warp) or findings.floating_selvedges.has(x) { continue }
    if float.is_over(findings.max_float) { text.add(end_line(x, float, floats.picks.size)) }
  }

  text.add(repeat_note("end", floats.ends, findings.max_float, findings.warp))
  for y, float in floats.picks {
    if not is_listed(y, findings.weft) { continue }
    if float.is_over(findings.max_float) { text.add(pick_line(y, float, floats.ends.size)) }
  }

  text.add(repeat_note("pick", floats.picks, findings.max_float, findings.weft))
  text
}

// All the threads that were measured are listed, except those of a body's later repeats.
fn is_listed(at: Int, layout: Layout) -> Bool {
  claim result
    == not (layout is :bordered(body) and body.stretch.from + body.repeat <= at < body.stretch.to)

  if layout is :bordered(body) { body.in_first_repeat(at) == at } else { true }
}

fn repeat_note(thread: Str, floats: [Float], max_float: Int, layout: Layout) -> Text {
  :bordered(Part { stretch, repeat }) = layout else return ""
  if not floats[stretch.from..stretch.to].any(float => float.is_over(max_float)) { return "" }

  "The floats on the body's {thread}s come again in every repeat of {repeat.with_noun(thread)}.\n"
}

fn end_line(x: Int, float: Float, picks: Int) -> Text {
  claim result.starts_with("End {x + 1} ") and states_length(result, float, "pick")

  "End {x + 1} {describe(float, float.is_warp_on_top, "pick", picks)}.\n"
}

fn pick_line(y: Int, float: Float, ends: Int) -> Text {
  claim result.starts_with("Pick {y + 1} ") and states_length(result, float, "end")

  "Pick {y + 1} {describe(float, not float.is_warp_on_top, "end", ends)}.\n"
}

spec fn states_length(line: Str, float: Float, crossed: Str) -> Bool {
  match float.run {
    some(run) => line.contains(" {run.length} {crossed}s, from ")
    none => line.ends_with(" never tied down.\n")
  }
}

// `crossed` is what the other threads are called, and `count` of them were measured.
fn describe(float: Float, is_on_face: Bool, crossed: Str, count: Int) -> Text {
  side = if is_on_face { "over" } else { "under" }
  run = float.run else return "lies {side} every {crossed}, and is never tied down"
  last = run.start + run.length
  to = if last > count { "{last - count} of the next repeat" } else { "{last}" }
  "floats {side} {run.length} {crossed}s, from {run.start + 1} to {to}"
}
