// What a run says of the sections and keys that it ignores.
import server/scenarios { CommandResult, run_command }
import /src/ini { Entry, Ini, Section }
import /src/main { fitted, run_on, saved_draft, sent_twill, sent_twill_summary, with_tool }
import /src/samples { sections_to_keep, twill_file }

test "a misspelled key is named, and not guessed at" with scenarios {
  with_tool(() => {
    file = sent_twill().replace("Rising Shed=no", "RisingShed=false")
    expect run_on(file, "--shed rising")
      == fitted(sent_twill_summary, stderr: "Warning: ignored RisingShed in [WEAVING].\n")
  })
}

test "a misspelled section is named, and so is a note that looks like a heading" with scenarios {
  with_tool(() => {
    (extra, name) = each(
      ("[WARP COLOURS]\n1=3\n2=3\n", "[WARP COLOURS]"),
      ("[NOTES]\n1=Sett at 18 ends an inch\n[see over]\n2=Full it well\n", "[see over]"),
    )

    expect run_on(sent_twill() + extra)
      == fitted(sent_twill_summary, stderr: "Warning: ignored {name}.\n")
  })
}

test "a name that's ignored can't send commands to the terminal" with scenarios {
  with_tool(() => {
    file = twill_file.replace("Shafts=4", "Shafts=4\n\x1b[31m=1") + "[\x1b[2J]\n"
    expect run_on(file).stderr
      == "Warning: ignored \u{fffd}[31m in [WEAVING].\nWarning: ignored [\u{fffd}[2J].\n"
  })
}

test "nothing is named in a section that's switched off, or by a run that fails" with scenarios {
  with_tool(() => {
    file = twill_file.replace("[WARP]\n", "[WARP]\nColour=2\n")
    expect run_on(file.replace("THREADING=yes", "Warp=no")).stderr == ""
    expect run_on(file).stderr == "Warning: ignored Colour in [WARP].\n"

    failed = run_command("sent.wif {each("out --shafts 3", "letter.txt --shafts 4")} --pedals 6")
    expect failed.exit_code != 0 and not failed.stderr.contains("Warning")
  })
}

// A draft with every section that's read or kept, and every key of [WEAVING], [WARP] and [WEFT].
fn every_known_name() -> List<Section> {
  side = "Threads=2\nColor=1\nUnits=Inches\nSpacing=1\nThickness=1\n"
    + "Spacing Zoom=1\nThickness Zoom=1\nSymbol=x\nSymbol Number=1\n"
  Ini.parse(
    "[WIF]\nVersion=1.1\n[CONTENTS]\n[WEAVING]\nShafts=2\nTreadles=2\nRising Shed=no\n"
      + "[WARP]\n{side}[WEFT]\n{side}"
      + ["THREADING", "TIEUP", "TREADLING", "LIFTPLAN"].map(name => "[{name}]\n1=1\n2=2\n").join("")
      + sections_to_keep().map(name => "[{name}]\n1=1\n").join("")
  )
}

fn has_checked_keys(section: Section) -> Bool {
  section.name.upper_ascii() is "WEAVING" | "WARP" | "WEFT"
}

table Slip     | letter: Str {
  added_letter | "u"
  added_space  | " "
  added_hyphen | "-"
  added_accent | "ò"
}

fn misspelled(name: Str, slip: Slip, position: u8) -> Text {
  at = 1 + Int(position) % (name.size - 1)
  "{name[..at]}{slip.letter}{name[at..]}"
}

// `spelled` is how the file has `name`, as the warning should give it.
fn expect_named(sent: [Section], name: Str, spelled: Str) {
  ran = run_on(ini.format(sent))
  if name is "WIF" | "WEAVING" | "THREADING" | "Shafts" | "Treadles" {
    expect ran.exit_code == 2 and not ran.stderr.contains("Warning")
  } else {
    expect ran.exit_code == 0 and ran.stderr == "Warning: ignored {spelled}.\n"
  }
}

test "whichever name is misspelled, it's named, unless the draft is refused for lack of it" (
  slip: Slip,
  position: u8,
) with scenarios {
  with_tool(() => {
    whole = every_known_name()
    for at, section in whole {
      var sent = copy whole
      sent[at].name = misspelled(section.name, slip, position)
      expect_named(sent, section.name, "[{sent[at].name}]")

      if not has_checked_keys(section) { continue }
      for line, entry in section.entries {
        sent = copy whole
        key = misspelled(entry.key, slip, position)
        sent[at].entries[line].key = key
        expect_named(sent, entry.key, "{key} in [{section.name}]")
      }
    }
  })
}

// What else a file may have in it.
type Extra = unknown_section(is_listed: Bool) | switched_off | private_section | unknown_key

test "just what's ignored is named, in the file's order and spelling, and it changes no cloth" (
  extras: List<(Extra, u8)>,
  is_lower_case: Bool,
) with scenarios {
  with_tool(() => {
    var sent = every_known_name()
    plain = run_on(ini.format(sent))
    cloth = saved_draft()
    expect plain.exit_code == 0 and plain.stderr == ""

    // The new names begin with Odd, except for sections that are switched off or private.
    var contents = List<Entry>()
    for number, (extra, position) in extras {
      at = Int(position) % sent.size
      match extra {
        :unknown_section(is_listed) => {
          sent.insert(at, Section { name: "Odd {number}", entries: [] })
          if is_listed { contents.push(Entry { key: "ODD {number}", value: "true" }) }
        }
        :switched_off => {
          sent.insert(at, Section { name: "Off {number}", entries: [] })
          contents.push(Entry { key: "OFF {number}", value: "false" })
        }
        :private_section => sent.insert(at, Section { name: "Private {number}", entries: [] })
        :unknown_key => for edit section in sent {
          // Sections whose keys are numbers get none.
          if has_checked_keys(section) or section.entries.is_empty() or section.name == "WIF" {
            line = Int(position) % (section.entries.size + 1)
            section.entries.insert(line, Entry { key: "Odd {number}", value: "" })
          }
        }
      }
    }

    var warnings = ""
    for edit section in sent {
      if section.name == "CONTENTS" { section.entries = contents }
      if is_lower_case {
        section.name = section.name.lower_ascii()
        for edit entry in section.entries { entry.key = entry.key.lower_ascii() }
      }

      if section.name.upper_ascii().starts_with("ODD") {
        warnings.add("Warning: ignored [{section.name}].\n")
      }

      for entry in section.entries {
        if has_checked_keys(section) and entry.key.upper_ascii().starts_with("ODD") {
          warnings.add("Warning: ignored {entry.key} in [{section.name}].\n")
        }
      }
    }

    expect run_on(ini.format(sent)) == CommandResult { stdout: plain.stdout, stderr: warnings }
    expect saved_draft() == cloth
  })
}
