import ./ini { Entry, Ini }
import ./samples { sections_to_keep, twill_file }
import ./wif { read_wif }

test "what's written reads back the same, with its yarns and notes but nothing private" {
  extras = "[NOTES]\n1=Waulk well\n[WARP SPACING]\n2=0.5\n[PRIVATE Other Layout]\nShaft=9\n"
  source = read_wif(twill_file.replace("Threads=4", "Spacing=0.1") + extras)
  written = write_wif(source.draft, source.sections)
  expect read_wif(written).draft == source.draft
  expect written.starts_with("[WIF]\nVersion=1.1\n")
  expect written.contains("[WARP]\nThreads=4\nSpacing=0.1\nColor=1\n")
  expect written.contains("Title=Twill; 100% wool\n") and written.contains("1=Waulk well\n")
  expect written.contains("\nWARP SPACING=true\n") and written.contains("[WARP SPACING]\n2=0.5\n")
  expect not written.contains("PRIVATE")
}

test "the title, notes, colors, symbols, spacing and thickness are all kept, and nothing else" {
  var file = "[WIF]\n[WEAVING]\nShafts=2\n[THREADING]\n1=1\n2=2\n[LIFTPLAN]\n1=1\n2=2\n"
    + "[Warp]\nUnits=Inches\nSpacing=0.1\n[Weft]\nTHREADS=2\nThickness=0.2\n"
    + "[PRIVATE Other Layout]\nShaft=9\n[TRANSLATIONS]\nShaft=Schaft\n"
  kept = sections_to_keep()
  for at, name in kept { file.add("[{name.lower_ascii()}]\n2={at}\n1={at + 50}\n") }

  source = read_wif(file)
  written = write_wif(source.draft, source.sections)
  expect written.contains("\n[WARP]\nThreads=2\nUnits=Inches\nSpacing=0.1\n\n")
  expect written.contains("\n[WEFT]\nThreads=2\nThickness=0.2\n\n")
  for at, name in kept {
    expect written.contains("\n[{name}]\n2={at}\n1={at + 50}\n\n")
  }

  // Other programs only read the sections that [CONTENTS] lists.
  [header, contents, ..] = Ini.parse(written) else panic("a draft has sections")
  var expected: List<Text> = ["WEAVING", "WARP", "WEFT"]
  expected.append(kept + ["THREADING", "TIEUP", "TREADLING"])
  expect header.name == "WIF" and contents.name == "CONTENTS"
  expect contents.entries == expected.map(key => Entry { key, value: "true" })
  expect Ini.parse(written)[2..].map(section => section.name) == expected
}

test "a section that the contents switch off stays out of the new draft" {
  source = read_wif(twill_file.replace("THREADING=yes", "NOTES=no") + "[NOTES]\n1=Stale\n")
  expect not write_wif(source.draft, source.sections).contains("NOTES")
}
