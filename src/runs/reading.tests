// Runs on files that are cut short or hostile, or have private sections or shades.
import server/scenarios
import /src/main {
  dyed_file, fitted, refused, run_on, saved_draft, sent_twill, sent_twill_summary, wide_twill,
  with_tool,
}
import /src/samples { twill, twill_file }

test "a draft that was cut off before its colors is refused" with scenarios {
  with_tool(() => {
    whole = "[CONTENTS]\nWEFT COLORS=true\n" + each(wide_twill(), dyed_file(twill()))
    expect run_on(whole.cut_text("[WEFT COLORS]").0) == refused(
      2,
      "sent.wif can't be read as a draft: [CONTENTS] lists [WEFT COLORS], which isn't there, "
        + "so the file may be cut short. If it's whole, take that line out of [CONTENTS]",
    )
  })
}

test "free text, repeated keys and repeated headings in private sections are let go"
    with scenarios {
  with_tool(() => {
    layout = "[PRIVATE Loomworks Layout]\nsaved from the second window\nzoom=1\nzoom=2\n=7\n"
    file = sent_twill().replace("[THREADING]", layout + "[THREADING]")
      + "[private Loomworks Layout]\nThreads=3\n[PRIVATE Loomworks Layout]\n0A1F 33C0\n"
    expect run_on(file) == fitted(sent_twill_summary)
  })
}

test "a color may be followed by its shade" with scenarios {
  with_tool(() => {
    file = sent_twill()
      .replace("[COLOR PALETTE]\nEntries=3\nRange=0,255\n", "")  // Shades need only the table.
      .replace("Color=1", "Color=1,0,0,0")
      .replace("Color=2", "Color=2, 255, 255, 255")
    expect run_on(file + "[WARP COLORS]\n1=3,90,60,30\n2=1\n5=3\n9=3\n")
      == fitted(sent_twill_summary)

    written = saved_draft()
    expect written.ends.filter_map(end => end.color) == [3, 1, 1, 1, 3, 1, 1, 1, 3, 1, 1, 1]
    expect written.picks.all(pick => pick.color == 2)
  })
}

test "a shade that isn't the color table's is refused" with scenarios {
  with_tool(() => {
    expect run_on(sent_twill() + "[WEFT COLORS]\n2=3,90,60,31\n") == refused(
      2,
      "sent.wif can't be read as a draft: [WEFT COLORS] 2 gives color 3 as 90,60,31, "
        + "but the color table has 90,60,30",
    )
  })
}

test "a bad file can't send commands to the terminal" with scenarios {
  with_tool(() => {
    expect run_on(twill_file.replace("Shafts=4", "Shafts=\x1b[31m")) == refused(
      2,
      "sent.wif can't be read as a draft: [WEAVING] Shafts should be a whole number, not '\u{fffd}[31m'",
    )
  })
}
