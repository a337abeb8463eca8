// Reads a draft in the Weaving Information File format, version 1.1. WIF calls a pedal a treadle.
import ./draft { Draft, End, Palette, Pick }
import ./ini { Ini }
import ./wif_names { known_sections }
import ./wif_plan { choose_plan, count_picks }
import ./wif_remarks { Remarks, read_remarks }
import ./wif_sections { BadDraft, Count, Sections, parse_number }

pub data Wif { draft: Draft, remarks: Remarks, sections: Sections }

pub fn read_wif(file: [u8]) -> Wif {
  sections = Sections.new(Ini.parse(file))
  Wif { draft: read_draft(sections, file.size), remarks: read_remarks(sections), sections }
}

// A file with several faults is refused for the first that's met here.
fn read_draft(sections: Sections, file_size: Int) -> Draft {
  for name in ["WIF", "THREADING"] {
    if not sections.has(name) { fail BadDraft { reason: "there's no [{name}] section" } }
  }

  check_nothing_is_lost(sections)
  shaft_count = sections.number("WEAVING", "Shafts")
    else fail BadDraft { reason: "[WEAVING] has no Shafts" }
  shafts = Count { size: shaft_count, noun: "shaft" }
  ends = Count { size: count_ends(sections), noun: "end" }
  check_file_can_hold("WARP", ends.size, file_size)
  pick_counts = count_picks(sections)
  threading = sections.lists("THREADING", ends, shafts)
  plan = choose_plan(sections, shafts, pick_counts)
  check_file_can_hold("WEFT", plan.checked_picks, file_size)

  shades = sections.numbered("COLOR TABLE")
  warp_colors = thread_colors(sections, "WARP", ends.size, shades)
  is_rising = sections.flag("WEAVING", "Rising Shed") else true
  weft_colors = thread_colors(sections, "WEFT", plan.checked_picks, shades)
  plan.moves.applied_to(Draft {
    shaft_count,
    pedal_count: 0,
    shed: if is_rising { :rising } else { :sinking },
    ends: List.filled_by(ends.size, x => End {
      shafts: threading.get(x + 1) else [],
      color: warp_colors[x],
    }),
    picks: List.filled_by(plan.pick_count, y => Pick { pedals: [], color: weft_colors[y] }),
    tie_up: Map(),
    palette: Palette { range: sections.value("COLOR PALETTE", "Range"), colors: shades },
  })
}

// Most sections are optional, so a file that's lost some may still read, as another cloth.
fn check_nothing_is_lost(sections: Sections) {
  for name, role in known_sections {
    if role.is_cloth and sections.flag("CONTENTS", name) == true and not sections.has(name) {
      fail BadDraft {
        reason: "[CONTENTS] lists [{name}], which isn't there, so the file may be cut short. "
          + "If it's whole, take that line out of [CONTENTS]",
      }
    }
  }
}

// If the file doesn't say how many ends there are, they run to the last one that it lists.
fn count_ends(sections: Sections) -> Int {
  last = sections.last_key("THREADING")
  count = sections.number("WARP", "Threads") else last
  if count == 0 { fail BadDraft { reason: "[WARP] has no threads" } }
  count
}

// Otherwise one mistyped number could use up all the memory.
fn check_file_can_hold(side: Str, threads: Int, file_size: Int) {
  if threads > file_size {
    fail BadDraft { reason: "[{side}] has {threads} threads, far more than the file describes" }
  }
}

fn thread_colors(sections: Sections, side: Str, count: Int, shades: Map<Int, Text>) -> List<Int?> {
  usual = sections.value(side, "Color").map(color => parse_color(color, "[{side}] Color", shades))
  listed = sections.numbered("{side} COLORS")
  var colors = List<Int?>()
  for thread in 1..=count {
    if listed.get(thread) is some(color) and not color.is_empty() {
      colors.push(parse_color(color, "[{side} COLORS] {thread}", shades))
    } else {
      colors.push(usual)
    }
  }

  colors
}

// A color's number may be followed by its red, green and blue. If they aren't the table's, there's
// no telling which was meant.
fn parse_color(text: Str, place: Str, shades: Map<Int, Text>) -> Int {
  (number, some(shade)) = text.cut(',') else return parse_number(text, place)
  levels = parse_shade(shade) else return parse_number(text, place)
  color = parse_number(number.trim(), place)
  listed = shades.get(color) else ""
  if parse_shade(listed) == levels { return color }

  known = if listed.is_empty() { "no shade for it" } else { listed }
  fail BadDraft {
    reason: "{place} gives color {color} as {shade.trim()}, but the color table has {known}",
  }
}

fn parse_shade(text: Str) -> (Int, Int, Int)? {
  [some(red), some(green), some(blue)] =
    text.split(',').map(part => part.trim().to_int()) else return none
  (red, green, blue)
}
