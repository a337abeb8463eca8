import ./borders { find_body }
import ./draft { Shed }
import ./findings { examine_fit }
import ./fitting { fit }
import ./loom { Loom }
import ./repeat { one_repeat, repeat_length }
import ./samples {
  Number, Piece, Sketch, draft_of, file_of, fit_draft, shed_options, towel, twill_file,
}
import ./wif { read_wif }

fn six_shaft_loom(shed: Shed? = none) -> Loom { Loom { shafts: 6, pedals: 6, shed } }

fn sheet_of(fitted: Fitted, max_float: Int = 7, is_whole_piece: Bool = false) -> Text {
  findings = examine_fit(fitted, max_float, is_whole_piece)
  threading_sheet("Tweed", fitted, findings, Remarks {})
}

test "a whole sheet" {
  expect sheet_of(fit(read_wif(twill_file), six_shaft_loom())) == """
    Tweed
    Fitted from 4 shafts to 4 shafts and 4 pedals.
    The cloth is 4 ends by 4 picks, and its repeat is 4 ends by 4 picks.
    The longest warp float is 2.
    The longest weft float is 2.

    SHAFTS
    Shaft  Heddles  Old shafts
        1        1  1
        2        1  2
        3        1  3
        4        1  4

    TIE-UP
    Pedal  Raises shafts
        1  1 2
        2  2 3
        3  3 4
        4  1 4

    THREADING
    Thread these 4 ends once.

    End    1  2  3  4
    Shaft  1  2  3  4
    Color  1  2  1  1

    TREADLING
    Weave these 4 picks once.

    Pick   1  2  3  4
    Pedal  1  2  3  4
    Color  1  1  2  1

    COLORS
    Color  Ends  Picks  Red,green,blue (0 to 255)
        1     3      3  250,250,240
        2     1      1  40,30,20

    """
}

test "a whole sheet for a long repeat, whose heddles and yarns are counted over all the cloth" {
  threading = "{"1 2 ".repeat(6)}0 ".repeat(2) + "1"
  var draft = draft_of(threading, "1 2", "1 2 1 2 1 2 1", :sinking)
  for x in [0, 13, 26] { draft.ends[x].color = 5 }
  for y in 0..7 {
    draft.picks[y].color = if y % 2 == 0 { 3 } else { 5 }
  }

  file = file_of(draft) + "[COLOR TABLE]\n5=90,60,30\n"
  expect sheet_of(fit(read_wif(file), six_shaft_loom())) == """
    Tweed
    Fitted from 2 shafts to 2 shafts and 2 pedals.
    The cloth is 27 ends by 7 picks, and its repeat is 13 ends by 2 picks.
    The longest warp float is 1.
    Warning: 1 end in each repeat floats further than 7, including 1 never tied down.
    The longest weft float is 2.

    SHAFTS
    Shaft  Heddles  Old shafts
        1       13  1
        2       12  2

    TIE-UP
    Pedal  Sinks shafts
        1  1
        2  2

    THREADING
    Thread these 13 ends 2 times, and then the first 1 again.
    A dash means no shaft.

    End     1  2  3  4  5  6  7  8  9  10  11  12
    Shaft   1  2  1  2  1  2  1  2  1   2   1   2
    Color   5  -  -  -  -  -  -  -  -   -   -   -

    End    13
    Shaft   -
    Color   -

    TREADLING
    Weave these 2 picks 3 times, and then the first 1 again.

    Pick   1  2
    Pedal  1  2
    Color  3  5

    COLORS
    Color  Ends  Picks  Red,green,blue
        3     0      4  not given
        5     3      3  90,60,30

    LONG FLOATS IN THE REPEAT
    End 13 lies over every pick, and is never tied down.

    """
}

test "a title can't send commands to a terminal or a printer" {
  fitted = fit(read_wif(twill_file), six_shaft_loom())
  hostile = "Tweed\x1b[2J"
  (name, remarks) = each((hostile, Remarks {}), ("tweed", Remarks { title: hostile }))
  sheet = threading_sheet(name, fitted, examine_fit(fitted, 7, is_whole_piece: false), remarks)
  expect sheet.starts_with("Tweed\u{fffd}[2J\n")
}

test "each long float is given with its side and its place" {
  sheet = sheet_of(fit_draft(draft_of("1 2 2 0", "1 2", "1 1 2 1"), six_shaft_loom()), max_float: 2)
  expect sheet.cut_text("LONG FLOATS IN THE REPEAT\n").1 == """
    End 1 floats over 3 picks, from 4 to 2 of the next repeat.
    End 2 floats under 3 picks, from 4 to 2 of the next repeat.
    End 3 floats under 3 picks, from 4 to 2 of the next repeat.
    End 4 lies under every pick, and is never tied down.
    Pick 1 floats over 3 ends, from 2 to 4.
    Pick 2 floats over 3 ends, from 2 to 4.
    Pick 3 floats under 3 ends, from 2 to 4.
    Pick 4 floats over 3 ends, from 2 to 4.

    """
}

fn numbers_in(text: Str) -> List<Int> {
  text.split_in(ascii_set(" +")).filter_map(word => word.to_int())
}

// Follows one part of the sheet as a weaver would, and returns each thread's numbers and color.
fn follow(part: Str, label: Str) -> List<(List<Int>, Int?)> {
  var numbers = List<List<Int>>(), colors = List<Int?>()
  for line in part.lines() {
    if line.strip_prefix(label) is some(cells) { numbers.append(cells.words().map(numbers_in)) }
    if line.strip_prefix("Color") is some(cells) {
      colors.append(cells.words().map(c => c.to_int()))
    }
  }

  threads = List.filled_by(numbers.size, at => (numbers[at], colors[at]))
  (instruction, ending) = part.lines()[0].cut(',')
  times = if instruction.contains("once") { 1 } else { numbers_in(instruction).last() else 0 }
  threads.repeat(times) + threads[..numbers_in(ending else "0")[0]].list()
}

fn part_of(sheet: Str, heading: Str, next: Str) -> Str {
  (sheet.cut_text("\n{heading}\n").1 else "").cut_text("\n{next}\n").0
}

test "following the sheet weaves the fitted draft" (sketch: Sketch) {
  var draft = sketch.draft()
  if draft.ends.is_empty() or draft.picks.is_empty() { return }
  draft.ends = draft.ends.repeat(each(1, 7)) + draft.ends[..1].list()
  draft.picks = draft.picks.repeat(2)

  shed = each(shed_options)
  fitted = fit_draft(draft, six_shaft_loom(shed)) catch _ { return }
  sheet = sheet_of(fitted)
  expect follow(part_of(sheet, "THREADING", "TREADLING"), "Shaft")
    == fitted.draft.ends.map(end => (end.shafts, end.color))
  expect follow(part_of(sheet, "TREADLING", "COLORS"), "Pedal")
    == fitted.draft.picks.map(pick => (pick.pedals, pick.color))

  ties = part_of(sheet, "TIE-UP", "THREADING").lines()
  expect ties[0].contains("Sinks") == ((shed else draft.shed) == :sinking)
  expect Map.of(ties[1..].map(numbers_in), line => (line[0], line[1..].list()))
    == fitted.draft.tie_up

  // There are heddles and yarn enough for the whole cloth, and not just for its repeat.
  heddles = part_of(sheet, "SHAFTS", "TIE-UP").lines()[1..].map(line => numbers_in(line)[1])
  expect heddles == List.filled_by(fitted.draft.shaft_count, at => {
    fitted.draft.ends.count(end => end.shafts.has(at + 1))
  })

  yarns = [1, 2].map(dye => {
    [
      dye,
      draft.ends.count(end => end.color == dye),
      draft.picks.count(pick => pick.color == dye),
    ].list()
  })

  expect part_of(sheet, "COLORS", "LONG FLOATS IN THE REPEAT").lines()[1..].map(numbers_in)
    == yarns.filter(yarn => yarn[1] + yarn[2] > 0)
}

test "a towel is threaded and woven a part at a time" {
  sheet = sheet_of(fit_draft(towel(), six_shaft_loom()), is_whole_piece: true)
  expect part_of(sheet, "THREADING", "COLORS") == """
    Ends 1 to 1
    Thread this end once.
    A dash means no shaft.

    End    1
    Shaft  -

    Ends 2 to 19
    Thread these 4 ends 4 times, and then the first 2 again.

    End    2  3  4  5
    Shaft  1  2  3  4

    Ends 20 to 22
    Thread these 3 ends once.
    A dash means no shaft.

    End    20  21  22
    Shaft   3   4   -
    Color   3   3   3

    TREADLING
    Picks 1 to 20
    Weave these 2 picks 10 times.

    Pick   1  2
    Pedal  5  6

    Picks 21 to 48
    Weave these 4 picks 7 times.

    Pick   21  22  23  24
    Pedal   1   2   3   4

    Picks 49 to 53
    Weave these 2 picks 2 times, and then the first 1 again.

    Pick   49  50
    Pedal   5   6

    """
}

// Follows a threading or a treadling that may come in parts, and checks its threads' numbers.
fn follow_parts(text: Str, thread: Str, label: Str) -> List<(List<Int>, Int?)> {
  if not text.starts_with("{thread}s ") { return follow(text, label) }

  var threads = List<(List<Int>, Int?)>()
  for part in text.split_text("{thread}s ").list()[1..] {
    (heading, some(rest)) = part.cut('\n') else panic("a part has more than its heading")
    first = threads.size + 1
    threads.append(follow(rest, label))
    expect heading == "{first} to {threads.size}" and first <= threads.size

    numbers = rest.lines().filter_map(line => line.strip_prefix(thread)).flat_map(numbers_in)
    expect numbers == List.filled_by(numbers.size, at => first + at)
  }

  threads
}

test "following the sheet's borders and body weaves the fitted draft" (piece: Piece) {
  fitted = fit_draft(piece.draft(), six_shaft_loom()) catch _ { return }
  sheet = sheet_of(fitted, is_whole_piece: true)
  threading = part_of(sheet, "THREADING", "TREADLING")
  treadling = part_of(sheet, "TREADLING", "COLORS")
  expect follow_parts(threading, "End", "Shaft")
    == fitted.draft.ends.map(end => (end.shafts, end.color))
  expect follow_parts(treadling, "Pick", "Pedal")
    == fitted.draft.picks.map(pick => (pick.pedals, pick.color))

  // What has no borders is as it is without the option, and so are the heddles and the yarn.
  plain = sheet_of(fitted)
  expect (threading == part_of(plain, "THREADING", "TREADLING"))
    == not sheet.contains("runs from end")
  expect (treadling == part_of(plain, "TREADLING", "COLORS"))
    == not sheet.contains("runs from pick")
  expect part_of(sheet, "SHAFTS", "THREADING") == part_of(plain, "SHAFTS", "THREADING")
  expect yarn_table(sheet) == yarn_table(plain)
}

fn yarn_table(sheet: Str) -> Str {
  (sheet.cut_text("\nCOLORS\n").1 else "").cut_text("\nLONG FLOATS").0
}

// Where a thread crosses nothing but blanks, the warp is said to be on top.
fn all_blank_line(thread: Str, crossed: Str) -> Text {
  side = if crossed == "pick" { "over" } else { "under" }
  "{thread} lies {side} every {crossed}, and is never tied down.\n"
}

test "where each pick is blank with one shed or the other, no end is tied down" {
  fitted = fit_draft(draft_of("1", "1", "0 1"), six_shaft_loom(:sinking))
  expect sheet_of(fitted).ends_with("""
    End 1 lies over every pick, and is never tied down.
    Pick 1 lies over every end, and is never tied down.
    Pick 2 lies under every end, and is never tied down.

    """)
}

// Works out a thread's line on the sheet by walking from each thread that ties it down to the next,
// round the repeat.
fn walked_line(
  thread: Str,
  is_on_face: [Bool],
  blanks: [Bool],
  crossed: Str,
  max_float: Int,
) -> Text {
  if not blanks.has(false) { return all_blank_line(thread, crossed) }

  size = is_on_face.size
  var line = "", longest = max_float
  for start in 0..size {
    tie = (start + size - 1) % size
    if blanks[tie] { continue }
    var length = 0
    while blanks[(start + length) % size]
        or is_on_face[(start + length) % size] != is_on_face[tie] {
      length += 1
    }

    if length <= longest { continue }
    longest = length
    last = (start + length - 1) % size
    place = "from {start + 1} to {last + 1}{if last < start { " of the next repeat" } else { "" }}"
    line = "{thread} floats {if is_on_face[tie] { "under" } else { "over" }} {length} {crossed}s, {place}.\n"
  }

  var sides = Set<Text>()
  for at in 0..size {
    if not blanks[at] {
      sides.add(if is_on_face[at] { "over" } else { "under" })
    }
  }

  [side] = sides.keys() else return line
  "{thread} lies {side} every {crossed}, and is never tied down.\n"
}

// An end that isn't moved stays below a rising shed, and above a sinking one.
fn blanks_among(threads: [List<Bool>], fitted: Fitted) -> List<Bool> {
  sheds = [fitted.original.shed, fitted.draft.shed]
  threads.map(thread => sheds.any(shed => not thread.has(shed == :rising)))
}

test "the sheet lists just the long floats of the cloth that was sent" (
  sketch: Sketch,
  max_float: Number,
) {
  sent = sketch.draft()
  fitted = fit_draft(sent, six_shaft_loom(each(shed_options))) catch _ { return }
  tile = one_repeat(fitted.draft)
  rows = sent.picks[..tile.picks.size].map(pick => sent.row(pick)[..tile.ends.size].list())
  columns = List.filled_by(tile.ends.size, x => rows.map(row => row[x]))
  blank_picks = blanks_among(rows, fitted)
  blank_ends = blanks_among(columns, fitted)

  var expected = ""
  for x, column in columns {
    expected.add(walked_line("End {x + 1}", column, blank_picks, "pick", max_float))
  }

  for y, row in rows {
    expected.add(
      walked_line("Pick {y + 1}", row.map(is_warp => not is_warp), blank_ends, "end", max_float)
    )
  }

  listed = sheet_of(fitted, max_float).cut_text("\nLONG FLOATS IN THE REPEAT\n").1 else ""
  expect listed == expected
}

test "a towel's list has the floats of its borders and of the body's first repeat" {
  // With a wider stripe, end 19 is in the border. It's on the same shaft as end 3.
  var draft = towel()
  draft.ends[18].color = 3
  sheet = sheet_of(fit_draft(draft, six_shaft_loom()), max_float: 2, is_whole_piece: true)
  expect sheet.cut_text("\nLONG FLOATS IN THE REPEAT AND THE BORDERS\n").1 == """
    End 3 floats over 3 picks, from 20 to 22.
    End 19 floats over 3 picks, from 20 to 22.
    The floats on the body's ends come again in every repeat of 4 ends.
    Pick 21 floats under 3 ends, from 1 to 3.
    Pick 23 floats over 3 ends, from 1 to 3.
    The floats on the body's picks come again in every repeat of 4 picks.

    """
}

// Works out a thread's line by trying every length of it, between the cloth's edges.
fn tried_line(
  thread: Str,
  is_on_face: [Bool],
  blanks: [Bool],
  crossed: Str,
  max_float: Int,
) -> Text {
  if not blanks.has(false) { return all_blank_line(thread, crossed) }

  size = is_on_face.size
  for length in reverse 1..size + 1 {
    for start in 0..=size - length {
      var sides = Set<Text>()
      for at in start..start + length {
        if not blanks[at] {
          sides.add(if is_on_face[at] { "over" } else { "under" })
        }
      }

      [side] = sides.keys() else continue
      if length == size {
        return "{thread} lies {side} every {crossed}, and is never tied down.\n"
      }

      if length <= max_float { return "" }
      return "{thread} floats {side} {length} {crossed}s, from {start + 1} to {start + length}.\n"
    }
  }

  panic("some thread isn't blank")
}

// The ends or the picks of a whole cloth. `faces` says where each lies over the threads it crosses.
data Direction {
  noun: Text,
  label: Text,
  faces: List<List<Bool>>,
  blanks: List<Bool>,
  repeat: Int,
  body: Part?,
  unmoved_edges: List<Int> = [],  // of the fitted draft's ends
}

// Returns one direction's lines in the list of long floats, and its warning.
fn modeled_floats(own: Direction, other: Direction, max_float: Int) -> (Text, Text) {
  var listed = "", overlong = 0, endless = 0, note = ""
  for at, faces in own.faces.first_items(own.repeat) {
    thread = "{own.label} {at + 1}"
    line = if other.body is none {
      walked_line(
        thread,
        faces[..other.repeat],
        other.blanks[..other.repeat],
        other.noun,
        max_float,
      )
    } else {
      tried_line(thread, faces, other.blanks, other.noun, max_float)
    }

    if line.is_empty() { continue }
    var is_later_repeat = false
    if own.body is some(body) {
      if body.stretch.from <= at < body.stretch.to {
        is_later_repeat = at >= body.stretch.from + body.repeat
        note = "The floats on the body's {own.noun}s come again in every repeat of {body.repeat.with_noun(own.noun)}.\n"
      } else if own.unmoved_edges.has(at) {
        continue
      }
    }

    overlong += 1
    if line.contains("never") { endless += 1 }
    if not is_later_repeat { listed.add(line) }
  }

  if overlong == 0 { return ("", "") }

  place = if own.body is none { "each repeat" } else { "the cloth" }
  verb = if overlong == 1 { "floats" } else { "float" }
  untied = if endless == 0 { "" } else { ", including {endless} never tied down" }
  (
    listed + note,
    "Warning: {overlong.with_noun(own.noun)} in {place} {verb} further than {max_float}{untied}.",
  )
}

test "a whole piece's warnings and list have just the long floats of the cloth that was sent" (
  piece: Piece,
  max_float: Number,
) {
  sent = piece.draft()
  fitted = fit_draft(sent, six_shaft_loom(each(shed_options))) catch _ { return }
  rows = sent.picks.map(pick => sent.row(pick))
  columns = List.filled_by(sent.ends.size, x => rows.map(row => row[x]))
  warp = Direction {
    noun: "end",
    label: "End",
    faces: columns,
    blanks: blanks_among(columns, fitted),
    repeat: repeat_length(fitted.draft.ends),
    body: find_body(fitted.draft.ends),
    unmoved_edges: [0, columns.size - 1].filter(
      x => not columns[x].has(fitted.draft.shed == :rising)
    ),
  }

  weft = Direction {
    noun: "pick",
    label: "Pick",
    faces: rows.map(row => row.map(is_warp => not is_warp)),
    blanks: blanks_among(rows, fitted),
    repeat: repeat_length(fitted.draft.picks),
    body: find_body(fitted.draft.picks),
  }

  (ends, end_warning) = modeled_floats(warp, weft, max_float)
  (picks, pick_warning) = modeled_floats(weft, warp, max_float)
  sheet = sheet_of(fitted, max_float, is_whole_piece: true)
  expect sheet.lines().filter(line => line.starts_with("Warning")).join("")
    == end_warning + pick_warning
  expect ((sheet.cut_text("\nLONG FLOATS").1 else "").cut('\n').1 else "") == ends + picks
}

// A generated piece nearly always has a border, so this repeats a sketch from edge to edge.
test "--borders changes no sheet of a draft that repeats as a whole" (
  sketch: Sketch,
  max_float: Number,
) {
  var draft = sketch.draft()
  draft.ends = draft.ends.repeat(2)
  draft.picks = draft.picks.repeat(2)
  fitted = fit_draft(draft, six_shaft_loom(each(shed_options))) catch _ { return }
  expect sheet_of(fitted, max_float, is_whole_piece: true) == sheet_of(fitted, max_float)
}

test "--borders changes no sheet where there are none" {
  (threading, treadling) =
    each(("1 2 3 4 ".repeat(3), "1 2 3 4 ".repeat(2)), ("0 1 2 4 3", "1 3 2"))
  fitted =
    fit_draft(draft_of(threading, "12 23 34 14", treadling), six_shaft_loom(each(shed_options)))
  expect sheet_of(fitted, max_float: 1, is_whole_piece: true) == sheet_of(fitted, max_float: 1)
}
