// Writes a draft as a WIF file, version 1.1.
import ./draft { Draft }
import ./ini { Entry, Section }
import ./wif_names { known_sections }
import ./wif_sections { Sections }

// Writes the draft's threading, tie-up and treadling. The yarns, with their colors, and the
// designer's notes come from `source`.
pub fn write_wif(draft: Draft, source: Sections) -> Text {
  var body = [
    section_of("WEAVING", [
      ("Shafts", "{draft.shaft_count}"),
      ("Treadles", "{draft.pedal_count}"),
      ("Rising Shed", "{draft.shed == :rising}"),
    ]),
    side_section(source, "WARP", draft.ends.size),
    side_section(source, "WEFT", draft.picks.size),
  ].list()

  for section in source.names() {
    name = section.upper_ascii()
    if known_sections.get(name) is some(role) and role.is_kept {
      body.push(Section { name, entries: source.entries(name) })
    }
  }

  body.push(list_section("THREADING", draft.ends.map(end => end.shafts)))
  body.push(list_section("TIEUP", draft.ties()))
  body.push(list_section("TREADLING", draft.picks.map(pick => pick.pedals)))

  // The date and the developers are the format's own, and every WIF 1.1 file has them.
  header = section_of("WIF", [
    ("Version", "1.1"),
    ("Date", "April 20, 1997"),
    ("Developers", "wif@mhsoft.com"),
    ("Source Program", "Tweed Draft Loom Fitter"),
  ])

  contents = section_of("CONTENTS", body.map(section => (section.name, "true")))
  ini.format([header, contents] + body)
}

fn section_of(name: Str, pairs: [(Text, Text)]) -> Section {
  Section { name, entries: pairs.map(((key, value)) => Entry { key, value }) }
}

fn side_section(source: Sections, name: Str, threads: Int) -> Section {
  var section = section_of(name, [("Threads", "{threads}")])
  section.entries.append(
    source.entries(name).filter(entry => not entry.key.equals_no_case_ascii("Threads"))
  )
  section
}

fn list_section(name: Str, lists: [List<Int>]) -> Section {
  var entries = List<Entry>()
  for at, list in lists {
    value = if list.is_empty() { "0" } else { list.map(number => "{number}").join(",") }
    entries.push(Entry { key: "{at + 1}", value })
  }

  Section { name, entries }
}
