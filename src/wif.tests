import random
import ./samples { Sketch, picture, twill, twill_file }
import ./wif_writer { write_wif }

pub const twill_picture = "||-- -||- --|| |--|"

// Reads the sample, with one change.
pub fn changed(from: Str, to: Str) -> Draft {
  expect twill_file.contains(from)
  read_wif(twill_file.replace(from, to)).draft
}

pub fn refusal(from: Str, to: Str) -> Text {
  _ = changed(from, to) catch BadDraft(e) { return e.reason }
  "it was read"
}

test "a draft is read with its colors" {
  var expected = twill()
  for x, color in [1, 2, 1, 1] { expected.ends[x].color = color }
  for y, color in [1, 1, 2, 1] { expected.picks[y].color = color }
  expected.palette = Palette {
    range: "0,255",
    colors: Map.of_pairs([(1, "250,250,240"), (2, "40,30,20")]),
  }

  expect read_wif(twill_file).draft == expected
  expect read_wif(twill_file.lower_ascii()).draft == expected
}

test "the shed rises unless the file says that it doesn't" {
  yes = each("true", "Yes", "ON", "1", "")
  no = each("false", "No", "OFF", "0 ; countermarch")
  expect picture(changed("Shafts=4", "Shafts=4\nRising Shed={yes}")) == twill_picture
  expect picture(changed("Shafts=4", "Shafts=4\nRising Shed={no}")) == "--|| |--| ||-- -||-"
}

test "comments, spaces, repeats and zeros in a list change nothing" {
  expect changed("1=1,2", "01 = 2, 0,1 ,2, ; first").tie_up.get(1) == [1, 2]
}

test "an end that's missing or on shaft 0 is on no shaft" {
  expect changed("[THREADING]\n1=1", "[THREADING]{each("", "\n1=0", "\n1=")}").ends[0].shafts == []
}

test "with no count, the threads run to the last that's listed" {
  expect picture(changed("Threads=4", "")) == twill_picture

  unsorted = "[WIF]\n[WEAVING]\nShafts=2\n[THREADING]\n3=2\n1=1\n[LIFTPLAN]\n3=2\n1=1\n"
  expect picture(read_wif(unsorted).draft) == "|-- --- --|"
}

test "a file may have as many threads as it has bytes, and no more" {
  size = twill_file.replace("Threads=4", "Threads=000").size
  expect changed("Threads=4", "Threads={size}").ends.size == size
  expect refusal("Threads=4", "Threads={size + 1}")
    == "[WARP] has {size + 1} threads, far more than the file describes"
}

test "past the last thread, a color or a line that names nothing is ignored" {
  whole = read_wif(twill_file).draft
  expect changed("[WARP COLORS]", "[WARP COLORS]\n5=2") == whole
  expect changed("[THREADING]", "[THREADING]\n5=0") == whole
}

test "a section that the contents switch off is ignored" {
  expect changed("THREADING=yes", "Warp Colors=no").ends.all(end => end.color == 1)
}

test "a missing section is no loss if the contents switch it off, or it isn't about the cloth" {
  line = each("LIFTPLAN=no", "NOTES=yes", "PRIVATE Other Layout=yes")
  expect changed("THREADING=yes", line) == read_wif(twill_file).draft
}

test "a file that doesn't describe one cloth is refused" {
  expect refusal("[WIF]", "[WAF]") == "there's no [WIF] section"
  expect refusal("THREADING=yes", "THREADING=no") == "there's no [THREADING] section"
  expect refusal("[TIEUP]", "[TIE]") == "there's no [LIFTPLAN], and no [TREADLING] with a [TIEUP]"
  expect refusal("[TIEUP]", "[LIFTPLAN]\n1=1\n[TIEUP]")
    == "[TREADLING] and [LIFTPLAN] weave different cloth, first at pick 1"
  expect refusal("Shafts=4", "") == "[WEAVING] has no Shafts"
  expect refusal("Treadles=4", "") == "[WEAVING] has no Treadles"
  expect refusal("[TEXT]", "[warp]") == "there are two [WARP] sections"
  expect refusal("Shafts=4", "Shafts=4\nSHAFTS=8") == "[WEAVING] gives Shafts twice"
  expect refusal("1=1,2", "1=1,2\n01=3") == "[TIEUP] gives 1 twice"
  expect refusal("Shafts=4", "Shafts=4\nRising Shed=up")
    == "[WEAVING] Rising Shed should be true or false, not 'up'"
}

test "a number that's out of range is refused" {
  expect refusal("Shafts=4", "Shafts=3") == "[THREADING] names shaft 4, but the draft has 3"
  expect refusal("4=1,4", "4=1,5") == "[TIEUP] names shaft 5, but the draft has 4"
  expect refusal("Treadles=4", "Treadles=3") == "[TIEUP] names treadle 4, but the draft has 3"
  expect refusal("[WEFT]\nThreads=4", "[WEFT]\nThreads=3")
    == "[TREADLING] names pick 4, but the draft has 3"
  expect refusal("[THREADING]", "[THREADING]\n0=1")
    == "[THREADING] names end 0, but the draft has 4"
  expect refusal("1=1,2", "1=-1") == "each part of [TIEUP] 1 should be a whole number, not '-1'"
  expect refusal("1=1,2", "a=1") == "each key of [TIEUP] should be a whole number, not 'a'"
  expect refusal("Color=1", "Color=red") == "[WARP] Color should be a whole number, not 'red'"
  expect refusal("Threads=4", "Threads=0") == "[WARP] has no threads"
  expect refusal("Threads=4", "Threads=4000000000")
    == "[WARP] has 4000000000 threads, far more than the file describes"
}

test "a damaged file is either read or refused" (position: u16, new_byte: u8?) {
  var file = copy twill_file.bytes
  at = Int(position) % file.size
  if new_byte is some(byte) { file[at] = byte } else { file.truncate(at) }
  draft = read_wif(file).draft catch _ { return }
  expect draft.weaves_same_cloth_as(draft)
}

// The read-back check reads both drafts with the same code, so it can't see a slip in reading. Here
// a draft is made first, and written in the many ways that other programs might write it.
pub type Layout = treadling | liftplan | both
pub type Blank = left_out | empty | zero
pub type Coloring = all_listed | by_default | partly_uncolored

pub data Dialect {
  layout: Layout,
  blank: Blank,  // how a line with no shafts or pedals is written
  coloring: Coloring,
  is_backward: Bool = false,
  is_lower_case: Bool = false,
  has_comments: Bool = false,
  has_shades: Bool = false,  // A color's number is followed by its red, green and blue.
  order: u8? = none,  // If this is given, it shuffles the sections, and [CONTENTS] lists them.
}

pub fn Dialect.section(self, name: Str, lists: [List<Int>]) -> Text {
  var lines = List<Text>()
  for at, list in lists {
    // A section with no lines at all would count as missing.
    if list.is_empty() and @blank == :left_out and at > 0 { continue }
    numbers = if @is_backward { list.reversed() } else { list }
    value = if list.is_empty() and @blank == :zero {
      "0"
    } else {
      numbers.map(n => "{n}").join(",")
    }

    lines.push("{at + 1}={value}{if @has_comments { " ; 5,6" } else { "" }}\n")
  }

  if @is_backward { lines.reverse() }
  "[{name}]\n{lines.join("")}"
}

fn Dialect.color(self, number: Int, palette: Palette) -> Text {
  if @has_shades and palette.colors.get(number) is some(shade) {
    "{number},{shade}"
  } else {
    "{number}"
  }
}

fn Dialect.side(self, side: Str, colors: [Int?], palette: Palette, usual: Int) -> Text {
  has_default = @coloring == :by_default
  var text = "[{side}]\nThreads={colors.size}\n"
  if has_default { text.add("Color={@color(usual, palette)}\n") }
  text.add("[{side} COLORS]\n")
  for at, color in colors {
    if color is some(number) and not (has_default and number == usual) {
      text.add("{at + 1}={@color(number, palette)}\n")
    } else if @blank == :empty {
      text.add("{at + 1}=\n")
    }
  }

  text
}

fn shuffled_with_contents(body: Str, seed: u8) -> Text {
  var sections = Ini.parse(body), rng = random.new(seed)
  rng.shuffle(edit sections)
  "[CONTENTS]\n{sections.map(section => "{section.name}=yes\n").join("")}{ini.format(sections)}"
}

fn Dialect.file_of(self, draft: Draft) -> Text {
  var text = "[WEAVING]\nShafts={draft.shaft_count}\nTreadles={draft.pedal_count}\n"
  if draft.shed == :sinking { text.add("Rising Shed=no\n") }
  if draft.palette.range is some(range) {
    text.add("[COLOR PALETTE]\nRange={range}\n[COLOR TABLE]\n")
    for number, shade in draft.palette.colors { text.add("{number}={shade}\n") }
  }

  text.add(@side("WARP", draft.ends.map(end => end.color), draft.palette, usual: 1))
  text.add(@side("WEFT", draft.picks.map(pick => pick.color), draft.palette, usual: 2))
  text.add(@section("THREADING", draft.ends.map(end => end.shafts)))
  if @layout != :liftplan {
    text.add(@section("TIEUP", draft.ties()))
    text.add(@section("TREADLING", draft.picks.map(pick => pick.pedals)))
  }

  if @layout != :treadling {
    text.add(
      @section("LIFTPLAN", draft.picks.map(pick => draft.shafts_moved_by(pick.pedals).keys()))
    )
  }

  if @order is some(seed) { text = shuffled_with_contents(text, seed) }
  file = "[WIF]\n{text}"
  if @is_lower_case { file.lower_ascii() } else { file }
}

fn expect_read_as_meant(meant: Draft, dialect: Dialect) {
  // With nearly every line left out, a file can have more threads than bytes, which is refused.
  file = dialect.file_of(meant)
  for (side, threads) in [("WARP", meant.ends.size), ("WEFT", meant.picks.size)] {
    if threads <= file.size { continue }
    expect read_wif(file) fails BadDraft {
      reason: "[{side}] has {threads} threads, far more than the file describes",
    }

    return
  }

  draft = read_wif(file).draft
  expect draft.weaves_same_cloth_as(meant)
  expect draft.ends == meant.ends and draft.shed == meant.shed
  if dialect.layout != :liftplan {
    expect draft.picks == meant.picks and draft.ties() == meant.ties()
  }
}

test "a draft is read as it was meant, however it's written" (sketch: Sketch, dialect: Dialect) {
  var meant = sketch.draft()
  if meant.ends.is_empty() or meant.picks.is_empty() { return }
  if dialect.has_shades { meant.palette = read_wif(twill_file).draft.palette }
  if dialect.coloring == :partly_uncolored {
    meant.ends[0].color = none
    meant.picks[0].color = none
  }

  expect_read_as_meant(meant, dialect)
}

test "a draft that leaves out so many lines that it has more picks than bytes is refused" {
  meant = Draft { ..twill(), picks: List.filled(500, Pick { pedals: [] }) }
  dialect = Dialect { layout: :treadling, blank: :left_out, coloring: :all_listed }
  expect dialect.file_of(meant).size < 500
  expect_read_as_meant(meant, dialect)
}

test "a shade is taken just when the color table gives its color the same three numbers" {
  (section, line) = each(
    ("[WARP]", "[WARP]\nThreads=4\nColor=1"),
    ("[WEFT]", "[WEFT]\nThreads=4\nColor=1"),
    ("[WARP COLORS]", "[WARP COLORS]\n2=2"),
    ("[WEFT COLORS]", "[WEFT COLORS]\n3=2"),
  )

  // The table has colors 1 and 2, and an entry for 3 that isn't a shade.
  file = twill_file.replace("2=40,30,20", "2=40, 030 ,20 ; peat\n3=40,30,20,0")
  color = each(1..=4)
  shade = each(
    "40,30,20",
    " 040 , 30,20 ; peat",
    "250,250,240",
    "41,30,20",
    "40,31,20",
    "40,30,21",
    "20,30,40",
  )
  plain = line.cut_last('=').0 + "={color}"
  is_same = (color == 1 and shade == "250,250,240")
    or (color == 2 and (shade == "40,30,20" or shade.ends_with("peat")))

  draft = read_wif(file.replace(line, "{plain},{shade}")).draft catch BadDraft(e) {
    expect not is_same and e.reason.starts_with("{section} ") and e.reason.contains("color table")
    return
  }

  expect is_same and draft == read_wif(file.replace(line, plain)).draft
}

test "a color that's followed by anything but three numbers is refused" {
  value = each("1,250,250", "1,250,250,240,", "1,250,250,240,0", "1,,250,240", "1,r,g,b")
  expect refusal("Color=1", "Color={value}")
    == "[WARP] Color should be a whole number, not '{value}'"
}

test "a color table that the contents switch off gives no shades" {
  file = twill_file.replace("THREADING=yes", "COLOR TABLE=no").replace("3=2", "3=2,40,30,20")
  expect read_wif(file) fails BadDraft {
    reason: "[WEFT COLORS] 3 gives color 2 as 40,30,20, but the color table has no shade for it",
  }
}

// Nothing in WIF marks the end of a file, so a cut inside the last section can't be told.
test "a file that's cut anywhere before its last section is refused" (
  sketch: Sketch,
  dialect: Dialect,
  order: u8,
  position: u16,
) {
  var meant = sketch.draft()
  if meant.ends.is_empty() or meant.picks.is_empty() { return }
  meant.palette = read_wif(twill_file).draft.palette
  listed = Dialect { ..dialect, order }
  expect_read_as_meant(meant, listed)

  file = listed.file_of(meant)
  last_section = file.find_last('[') else panic("a draft has sections")
  cut = each(last_section, Int(position) % last_section)
  expect read_wif(file[..cut]) fails _
}

table PrivateHeading | line: Str {
  usual              | "[PRIVATE Loomworks Layout]"
  mixed              | "[pRiVaTe Loomworks Layout]"
  bare               | "[Private]"
  spaced             | "  [ private\tLayout ] ; see [WARP]"
  hyphened           | "[PRIVATE-Layout]"
}

table PrivateLine | text: Str {
  entry           | "Threads=3"
  numbered        | "1=2"
  keyless         | "=7"
  mention         | "as in [WARP]"
  unclosed        | "[WARP"
  nameless        | "[]"
}

data PrivateSection { before: u8, heading: PrivateHeading, lines: List<PrivateLine>, junk: Text }

fn with_private_sections(privates: [PrivateSection]) -> Text {
  var parts = Ini.parse(twill_file).map(section => ini.format([section]))
  for private in privates {
    // With no closing bracket, the junk can't have a heading in it.
    lines = private.lines.map(line => "{line.text}\n").join("") + private.junk.replace("]", "")
    parts.insert(Int(private.before) % (parts.size + 1), "{private.heading.line}\n{lines}\n")
  }

  parts.join("")
}

test "private sections change nothing, wherever they are and whatever is in them" (
  privates: List<PrivateSection>,
) {
  plain = read_wif(twill_file)
  source = read_wif(with_private_sections(privates))
  expect source.draft == plain.draft and source.remarks == plain.remarks
  expect write_wif(source.draft, source.sections) == write_wif(plain.draft, plain.sections)
}

test "a bad line outside the private sections is refused by its number in the file" (
  privates: List<PrivateSection>,
) {
  other = each("[NOTES]", "[PRIVATEER]", "[MY PRIVATE Layout]")
  above = with_private_sections(privates) + "{other}\n"
  number = above.replace("\r\n", "\n").replace("\r", "\n").count("\n") + 1
  expect read_wif(above + "free text\n") fails ini.NotIni {
    reason: "line {number} is neither a [section] nor a key=value",
  }
}
