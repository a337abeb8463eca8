// Drafts in the Weaving Information File format, version 1.1. WIF calls a pedal a treadle.
import ./draft { Draft, End, Palette, Pick }
import ./ini { Entry, Ini, Section }
import ./wif_sections { BadDraft, Count, Sections, parse_number }

// Whether some ends, and some picks, have a thickness or a spacing of their own.
pub data Uneven { ends: Bool, picks: Bool }

pub data Wif { draft: Draft, title: Text?, uneven: Uneven, sections: Sections }

pub fn read_wif(file: [u8]) -> Wif {
  sections = Sections.new(Ini.parse(file))
  Wif {
    draft: read_draft(sections, file.size),
    title: sections.text("TEXT", "Title"),
    uneven: Uneven { ends: is_uneven(sections, "WARP"), picks: is_uneven(sections, "WEFT") },
    sections,
  }
}

fn is_uneven(sections: Sections, side: Str) -> Bool {
  ["THICKNESS", "SPACING", "THICKNESS ZOOM", "SPACING ZOOM"].any(
    kind => not sections.entries("{side} {kind}").is_empty()
  )
}

fn read_draft(sections: Sections, file_size: Int) -> Draft {
  for name in ["WIF", "THREADING"] {
    if not sections.has(name) { fail BadDraft { reason: "there's no [{name}] section" } }
  }

  check_nothing_is_lost(sections)
  shafts = loom_count(sections, "Shafts", "shaft")
  ends = Count { size: thread_count(sections, "WARP", ["THREADING"]), noun: "end" }
  check_file_can_hold("WARP", ends.size, file_size)
  listed = Count { size: thread_count(sections, "WEFT", ["TREADLING", "LIFTPLAN"]), noun: "pick" }
  threading = sections.lists("THREADING", ends, shafts)
  treadling = read_treadling(sections, shafts, listed)
  lifts = sections.lists("LIFTPLAN", listed, shafts)
  has_liftplan = not sections.entries("LIFTPLAN").is_empty()
  if treadling is none and not has_liftplan {
    fail BadDraft { reason: "there's no [LIFTPLAN], and no [TREADLING] with a [TIEUP]" }
  }

  // Some programs fill the one that they don't use with zeros. Its lines aren't picks.
  is_treadled = treadling?.moves_a_shaft() else false
  is_lifted = not lifts.is_empty()
  is_lifted_alone = is_lifted and not is_treadled
  pick_count = if is_lifted_alone {
    thread_count(sections, "WEFT", ["LIFTPLAN"])
  } else {
    listed.size
  }

  check_file_can_hold("WEFT", pick_count, file_size)

  shades = sections.numbered("COLOR TABLE")
  warp_colors = thread_colors(sections, "WARP", ends.size, shades)
  threaded = Draft {
    shaft_count: shafts.size,
    pedal_count: 0,
    shed: if sections.flag("WEAVING", "Rising Shed") == false { :sinking } else { :rising },
    ends: List.filled_by(ends.size, x => End {
      shafts: threading.get(x + 1) else [],
      color: warp_colors[x],
    }),
    picks: thread_colors(sections, "WEFT", pick_count, shades)
      .map(color => Pick { pedals: [], color }),
    tie_up: Map(),
    palette: Palette { range: sections.value("COLOR PALETTE", "Range"), colors: shades },
  }

  if is_lifted_alone { return with_liftplan(threaded, lifts) }
  used = treadling else return with_liftplan(threaded, lifts)
  treadled = with_treadling(threaded, used, loom_count(sections, "Treadles", "treadle"))
  if is_lifted {
    check_picks_agree(treadled, with_liftplan(threaded, lifts))
  } else if is_treadled and has_liftplan {
    count = thread_count(sections, "WEFT", ["TREADLING"])
    return Draft { ..treadled, picks: treadled.picks[..count] }
  }

  treadled
}

fn check_picks_agree(treadled: Draft, lifted: Draft) {
  for y, pick in treadled.picks {
    if treadled.row(pick) != lifted.row(lifted.picks[y]) {
      fail BadDraft {
        reason: "[TREADLING] and [LIFTPLAN] weave different cloth, first at pick {y + 1}",
      }
    }
  }
}

// The sections that the cloth is read from.
const cloth_sections: List<Text> = [
  "WEAVING",
  "WARP",
  "WEFT",
  "THREADING",
  "TIEUP",
  "TREADLING",
  "LIFTPLAN",
  "COLOR PALETTE",
  "COLOR TABLE",
  "WARP COLORS",
  "WEFT COLORS",
]

// Most sections are optional, so a file that's lost some may still read, as another cloth.
fn check_nothing_is_lost(sections: Sections) {
  for name in cloth_sections {
    if sections.flag("CONTENTS", name) == true and not sections.has(name) {
      fail BadDraft {
        reason: "[CONTENTS] lists [{name}], which isn't there, so the file may be cut short. "
          + "If it's whole, take that line out of [CONTENTS]",
      }
    }
  }
}

fn loom_count(sections: Sections, key: Str, noun: Str) -> Count {
  size = sections.number("WEAVING", key) else fail BadDraft { reason: "[WEAVING] has no {key}" }
  Count { size, noun }
}

// Returns the highest key of these sections, or 0 if they have no lines.
fn last_listed(sections: Sections, listings: [Str]) -> Int {
  listings.flat_map(name => sections.numbered(name).keys()).max() else 0
}

// If the file doesn't say how many threads there are, they run to the last one that it lists.
fn thread_count(sections: Sections, side: Str, listings: [Str]) -> Int {
  last = last_listed(sections, listings)
  count = sections.number(side, "Threads") else last
  if count == 0 { fail BadDraft { reason: "[{side}] has no threads" } }
  count
}

// Otherwise one mistyped number could use up all the memory.
fn check_file_can_hold(side: Str, threads: Int, file_size: Int) {
  if threads > file_size {
    fail BadDraft { reason: "[{side}] has {threads} threads, far more than the file describes" }
  }
}

fn thread_colors(sections: Sections, side: Str, count: Int, shades: Map<Int, Text>) -> List<Int?> {
  usual = sections.value(side, "Color").map(color => parse_color(color, "[{side}] Color", shades))
  listed = sections.numbered("{side} COLORS")
  var colors = List<Int?>()
  for thread in 1..=count {
    if listed.get(thread) is some(color) and not color.is_empty() {
      colors.push(parse_color(color, "[{side} COLORS] {thread}", shades))
    } else {
      colors.push(usual)
    }
  }

  colors
}

// A color's number may be followed by its red, green and blue. If they aren't the table's, there's
// no telling which was meant.
fn parse_color(text: Str, place: Str, shades: Map<Int, Text>) -> Int {
  (number, some(shade)) = text.cut(',') else return parse_number(text, place)
  levels = parse_shade(shade) else return parse_number(text, place)
  color = parse_number(number.trim(), place)
  listed = shades.get(color) else ""
  if parse_shade(listed) == levels { return color }

  known = if listed.is_empty() { "no shade for it" } else { listed }
  fail BadDraft {
    reason: "{place} gives color {color} as {shade.trim()}, but the color table has {known}",
  }
}

fn parse_shade(text: Str) -> (Int, Int, Int)? {
  [some(red), some(green), some(blue)] =
    text.split(',').map(part => part.trim().to_int()) else return none
  (red, green, blue)
}

// The maps leave out a pedal that's tied to no shaft, and a pick that presses no pedal.
data Treadling { tie_up: Map<Int, List<Int>>, presses: Map<Int, List<Int>> }

fn Treadling.moves_a_shaft(self) -> Bool {
  @presses.any((_, pedals) => pedals.any(pedal => @tie_up.has(pedal)))
}

fn read_treadling(sections: Sections, shafts: Count, picks: Count) -> Treadling? {
  if ["TIEUP", "TREADLING"].any(name => sections.numbered(name).is_empty()) { return none }

  // Only a treadling that's used has to give its count of pedals, and that isn't known yet.
  count = sections.number("WEAVING", "Treadles")
  tied = Count { size: count else last_listed(sections, ["TIEUP"]), noun: "treadle" }
  pressed = Count { size: count else Int.max_value(), noun: "treadle" }
  Treadling {
    tie_up: sections.lists("TIEUP", tied, shafts),
    presses: sections.lists("TREADLING", picks, pressed),
  }
}

fn with_treadling(threaded: Draft, treadling: Treadling, pedals: Count) -> Draft {
  var draft = Draft { ..threaded, pedal_count: pedals.size, tie_up: treadling.tie_up }
  for pick, pressed in treadling.presses { draft.picks[pick - 1].pedals = pressed }
  draft
}

// A liftplan lists the shafts of each pick, which is like giving each pick a pedal of its own.
fn with_liftplan(threaded: Draft, lifts: Map<Int, List<Int>>) -> Draft {
  var draft = Draft { ..threaded, pedal_count: threaded.picks.size, tie_up: lifts }
  for y in 0..draft.picks.size { draft.picks[y].pedals = [y + 1] }
  draft
}

// These don't mention shafts or pedals, so they hold for any draft of the same cloth. Any other
// section may describe the old loom.
const carried_sections: List<Text> = [
  "TEXT",
  "NOTES",
  "COLOR PALETTE",
  "COLOR TABLE",
  "WARP SYMBOL PALETTE",
  "WARP SYMBOL TABLE",
  "WEFT SYMBOL PALETTE",
  "WEFT SYMBOL TABLE",
  "WARP COLORS",
  "WARP SYMBOLS",
  "WARP SPACING",
  "WARP SPACING ZOOM",
  "WARP THICKNESS",
  "WARP THICKNESS ZOOM",
  "WEFT COLORS",
  "WEFT SYMBOLS",
  "WEFT SPACING",
  "WEFT SPACING ZOOM",
  "WEFT THICKNESS",
  "WEFT THICKNESS ZOOM",
]

// A section that's neither read nor kept, or else a key that a section shouldn't have. The names
// are spelled as in the file.
pub data Ignored { section: Text, key: Text? = none }

// Returns them in the file's order.
pub fn Wif.ignored(self) -> List<Ignored> {
  var ignored = List<Ignored>()
  for section in @sections.list() {
    name = section.name.upper_ascii()
    if not (name is "WIF" | "CONTENTS" or cloth_sections.has(name) or carried_sections.has(name)) {
      ignored.push(Ignored { section: section.name })
    }

    for entry in section.entries {
      if is_unknown_key(name, entry.key.upper_ascii()) {
        ignored.push(Ignored { section: section.name, key: entry.key })
      }
    }
  }

  ignored
}

const weaving_keys: List<Text> = ["SHAFTS", "TREADLES", "RISING SHED"]

const side_keys: List<Text> = [
  "THREADS",
  "COLOR",
  "UNITS",
  "SPACING",
  "THICKNESS",
  "SPACING ZOOM",
  "THICKNESS ZOOM",
  "SYMBOL",
  "SYMBOL NUMBER",
]

// Both names are in capitals.
fn is_unknown_key(section: Str, key: Str) -> Bool {
  match section {
    "WEAVING" => not weaving_keys.has(key)
    "WARP" | "WEFT" => not side_keys.has(key)
    else => false
  }
}

// Writes the draft's threading, tie-up and treadling. The yarns, with their colors, and the
// designer's notes come from `source`.
pub fn write_wif(draft: Draft, source: Sections) -> Text {
  var body = [
    section_of("WEAVING", [
      ("Shafts", "{draft.shaft_count}"),
      ("Treadles", "{draft.pedal_count}"),
      ("Rising Shed", "{draft.shed == :rising}"),
    ]),
    side_section(source, "WARP", draft.ends.size),
    side_section(source, "WEFT", draft.picks.size),
  ].list()

  for section in source.list() {
    name = section.name.upper_ascii()
    if carried_sections.has(name) { body.push(Section { name, entries: section.entries }) }
  }

  body.push(list_section("THREADING", draft.ends.map(end => end.shafts)))
  body.push(list_section("TIEUP", draft.ties()))
  body.push(list_section("TREADLING", draft.picks.map(pick => pick.pedals)))

  // The date and the developers are the format's own, and every WIF 1.1 file has them.
  header = section_of("WIF", [
    ("Version", "1.1"),
    ("Date", "April 20, 1997"),
    ("Developers", "wif@mhsoft.com"),
    ("Source Program", "Tweed Draft Loom Fitter"),
  ])

  contents = section_of("CONTENTS", body.map(section => (section.name, "true")))
  ini.format([header, contents] + body)
}

fn section_of(name: Str, pairs: [(Text, Text)]) -> Section {
  Section { name, entries: pairs.map(((key, value)) => Entry { key, value }) }
}

fn side_section(source: Sections, name: Str, threads: Int) -> Section {
  var section = section_of(name, [("Threads", "{threads}")])
  section.entries.append(
    source.entries(name).filter(entry => not entry.key.equals_no_case_ascii("Threads"))
  )
  section
}

fn list_section(name: Str, lists: [List<Int>]) -> Section {
  var entries = List<Entry>()
  for at, list in lists {
    value = if list.is_empty() { "0" } else { list.map(number => "{number}").join(",") }
    entries.push(Entry { key: "{at + 1}", value })
  }

  Section { name, entries }
}
