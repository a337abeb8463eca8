// These tests run the real main on a simulated machine, with the real configparser.
import sim
import server/scenarios {
  CommandResult, check_concurrent, main_host, read_file, run_command, write_file,
}
import ./draft { Draft }
import ./ini { Entry, Ini, Section }
import ./samples { draft_of, file_of, picture, sections_to_keep, twill_file }

fn wide_twill() -> Text {
  file_of(draft_of("1 2 3 4 5 6 7 8", "1256 2367 3478 1458", "1 2 3 4"))
}

fn with_tool(scene: fn()) {
  files = [
    ("in/wide.WIF", wide_twill().bytes),
    ("twill.wif", twill_file.bytes),
    ("other/wide.wif", twill_file.bytes),
    ("letter.txt", "Dear Morag,\n".bytes),
  ]

  scenarios.run(main, autostart: false, files: files, scene)
}

fn refused(exit_code: Int, message: Str) -> CommandResult {
  CommandResult { exit_code, stderr: "loomfit: {message}\n" }
}

fn wrote(stem: Str = "out/sent") -> Text { "Wrote {stem}-fitted.wif and {stem}-threading.txt.\n" }

// A run of `run_on` that succeeds, and prints this summary.
fn fitted(summary: Str, stderr: Str = "") -> CommandResult {
  CommandResult { stdout: summary + wrote(), stderr }
}

fn run_on(file: Str, options: Str = "", shafts: Int = 4, pedals: Int = 6) -> CommandResult {
  write_file("sent.wif", file)
  run_command("sent.wif out --shafts {shafts} --pedals {pedals} {options}")
}

fn saved_draft(stem: Str = "out/sent") -> Draft {
  read_wif(read_file("{stem}-fitted.wif") else "").draft
}

fn saved_sheet(stem: Str = "out/sent") -> Text { read_file("{stem}-threading.txt") else "" }

// Gives each side a color, from a table that has a third to spare.
fn dyed_file(draft: Draft) -> Text {
  "[WARP]\nThreads={draft.ends.size}\nColor=1\n[WEFT]\nThreads={draft.picks.size}\nColor=2\n"
    + "[COLOR PALETTE]\nEntries=3\nRange=0,255\n[COLOR TABLE]\n1=0,0,0\n2=255,255,255\n3=90,60,30\n"
    + file_of(draft).cut_text("[WARP COLORS]").0
}

fn sinking_twill() -> Draft {
  draft_of("1 2 3 4 ".repeat(3), "1 2 3 4", "1 2 3 4 ".repeat(2), :sinking)
}

fn sent_twill() -> Text { dyed_file(sinking_twill()) }

const sent_twill_summary = """
  Fitted from 4 shafts to 4 shafts and 4 pedals.
  The cloth is 12 ends by 8 picks, and its repeat is 4 ends by 4 picks.
  The longest warp float is 3.
  The longest weft float is 3.

  """

test "a draft is fitted and written" with scenarios {
  with_tool(() => {
    expect run_command("in/wide.WIF out --shafts 4 --pedals 6") == CommandResult {
      stdout: """
        Fitted from 8 shafts to 4 shafts and 4 pedals.
        The cloth is 8 ends by 4 picks, and its repeat is 4 ends by 4 picks.
        The longest warp float is 2.
        The longest weft float is 2.
        Wrote out/wide-fitted.wif and out/wide-threading.txt.

        """,
    }

    expect picture(saved_draft("out/wide")) == "||--||-- -||--||- --||--|| |--||--|"
    expect saved_sheet("out/wide").starts_with("wide\nFitted from 8 shafts")
    expect read_file("in/wide.WIF") == wide_twill()
  })
}

test "a draft with too many pedals is treadled with two feet" with scenarios {
  with_tool(() => {
    file = file_of(draft_of("1 2 3", "1 2 3 12 23", "1 2 3 4 5"))
    expect run_on(file, pedals: 3).stdout.starts_with(
      "Fitted from 3 shafts to 3 shafts and 3 pedals.\nSome picks take two pedals at once.\n"
    )
  })
}

test "long floats are a warning, and the draft is still written" with scenarios {
  with_tool(() => {
    draft = draft_of("1 2 3 0", "1 23", "1 1 2 1")
    expect run_on(file_of(draft), "--max-float 2") == fitted("""
      Fitted from 3 shafts to 2 shafts and 2 pedals.
      The cloth is 4 ends by 4 picks, and its repeat is 4 ends by 4 picks.
      The longest warp float is 3.
      Warning: 4 ends in each repeat float further than 2, including 1 never tied down.
      The longest weft float is 3.
      Warning: 4 picks in each repeat float further than 2.

      """)
  })
}

test "unless the weaver says otherwise, a float may pass 7 threads and no more" with scenarios {
  with_tool(() => {
    seven = file_of(draft_of("1 2", "1 2", "1 1 1 1 1 1 1 2"))
    eight = file_of(draft_of("1 2", "1 2", "1 1 1 1 1 1 1 1 2"))
    expect run_on(seven, shafts: 2, pedals: 2).stdout
      .contains("The longest warp float is 7.\nThe longest weft float is 1.\nWrote")
    expect run_on(eight, shafts: 2, pedals: 2).stdout.contains(
      "The longest warp float is 8.\nWarning: 2 ends in each repeat float further than 7.\n"
    )
  })
}

test "an empty dent doesn't hide a long float" with scenarios {
  with_tool(() => {
    draft = draft_of("1 2 1 2 1 0 2 1 2 1 2 3", "12 13 23", "1 2 3")
    expect run_on(file_of(draft)) == fitted("""
      Fitted from 3 shafts to 3 shafts and 3 pedals.
      The cloth is 12 ends by 3 picks, and its repeat is 12 ends by 3 picks.
      The longest warp float is 2.
      Warning: 1 end in each repeat floats further than 7, including 1 never tied down.
      The longest weft float is 11.
      Warning: 1 pick in each repeat floats further than 7.

      """)

    expect saved_sheet().ends_with("""
      End 6 lies under every pick, and is never tied down.
      Pick 1 floats under 11 ends, from 1 to 11.

      """)
  })
}

test "a spacer pick doesn't hide a long float, in a sinking shed" with scenarios {
  with_tool(() => {
    draft = draft_of("1 2 3", "12 13 23", "2 1 3 1 2 0 2 1 3 1 2 0", :sinking)
    expect run_on(file_of(draft), "--max-float 4") == fitted("""
      Fitted from 3 shafts to 3 shafts and 3 pedals.
      The cloth is 3 ends by 12 picks, and its repeat is 3 ends by 6 picks.
      The longest warp float is 5.
      Warning: 1 end in each repeat floats further than 4.
      The longest weft float is 2.
      Warning: 1 pick in each repeat floats further than 4, including 1 never tied down.

      """)
  })
}

test "a pick that only a blank end would hold is never tied down" with scenarios {
  with_tool(() => {
    draft = draft_of("1 2 0 1 2", "1 2 12", "1 2 3")
    expect run_on(file_of(draft)) == fitted("""
      Fitted from 2 shafts to 2 shafts and 3 pedals.
      The cloth is 5 ends by 3 picks, and its repeat is 5 ends by 3 picks.
      The longest warp float is 2.
      Warning: 1 end in each repeat floats further than 7, including 1 never tied down.
      The longest weft float is 2.
      Warning: 1 pick in each repeat floats further than 7, including 1 never tied down.

      """)
  })
}

test "a herringbone's repeat is found between its selvedges, but only with --borders"
    with scenarios {
  with_tool(() => {
    draft = draft_of(
      "1 2 3 4 1 2 3 4 {"1 2 3 4 5 6 7 8 6 5 4 3 2 1 8 7 ".repeat(3)}2 1 4 3 2 1",
      "1256 2367 3478 1458 ".repeat(2),
      "1 2 3 4 5 6 7 8 ".repeat(2),
    )

    expect run_on(file_of(draft), "--borders") == fitted("""
      Fitted from 8 shafts to 4 shafts and 4 pedals.
      The cloth is 62 ends by 16 picks, and its repeat is 16 ends by 4 picks.
      The body runs from end 9 to end 56.
      The longest warp float is 2.
      The longest weft float is 2.

      """)

    with_borders = read_file("out/sent-fitted.wif")
    expect run_on(file_of(draft)) == fitted("""
      Fitted from 8 shafts to 4 shafts and 4 pedals.
      The cloth is 62 ends by 16 picks, and its repeat is 62 ends by 4 picks.
      The longest warp float is 2.
      The longest weft float is 4.

      """)

    expect read_file("out/sent-fitted.wif") == with_borders
  })
}

test "a float is measured through the join between a border and the body" with scenarios {
  with_tool(() => {
    threading = "1 2 1 2 1 2 {"1 2 3 4 ".repeat(5)}3 4 3 4 1 2 1 2"
    draft = draft_of(threading, "12 23 34 14", "1 2 3 4 1 2 3 4")
    expect run_on(file_of(draft), "--borders") == fitted("""
      Fitted from 4 shafts to 4 shafts and 4 pedals.
      The cloth is 34 ends by 8 picks, and its repeat is 4 ends by 4 picks.
      The body runs from end 7 to end 26.
      The longest warp float is 2.
      The longest weft float is 8.
      Warning: 2 picks in each repeat float further than 7.

      """)
  })
}

test "a band of color is a border" with scenarios {
  with_tool(() => {
    var draft = draft_of("1 2 3 4 1 2 3 4", "12 23 34 14", "1 2 3 4 ".repeat(5) + "1")
    for y in 0..21 {
      draft.picks[y].color = if y < 6 { 3 } else { 2 }
    }

    expect run_on(file_of(draft), "--borders") == fitted("""
      Fitted from 4 shafts to 4 shafts and 4 pedals.
      The cloth is 8 ends by 21 picks, and its repeat is 4 ends by 4 picks.
      The body runs from pick 7 to pick 21.
      The longest warp float is 2.
      The longest weft float is 2.

      """)
  })
}

test "a body needs more than half of the threads" with scenarios {
  with_tool(() => {
    draft = draft_of("0 4 3 1 2 1 2 1 2 4 3 4", "12 23 34 14", "1 2 1 2 1 2 3 1 2 3")
    expect run_on(file_of(draft), "--borders") == fitted("""
      Fitted from 4 shafts to 4 shafts and 3 pedals.
      The cloth is 12 ends by 10 picks, and its repeat is 12 ends by 2 picks.
      The body runs from pick 1 to pick 6.
      The longest warp float is 6.
      Warning: 1 end in each repeat floats further than 7, including 1 never tied down.
      The longest weft float is 6.

      """)
  })
}

test "a cord that only the hems tie down has a length" with scenarios {
  with_tool(() => {
    draft = draft_of("1 2 3 ".repeat(3), "13 23 1 2", "3 4 {"1 2 ".repeat(5)}3 4")
    expect run_on(file_of(draft), "--borders") == fitted("""
      Fitted from 3 shafts to 3 shafts and 4 pedals.
      The cloth is 9 ends by 14 picks, and its repeat is 3 ends by 2 picks.
      The body runs from pick 3 to pick 12.
      The longest warp float is 10.
      Warning: 1 end in each repeat floats further than 7.
      The longest weft float is 2.

      """)
  })
}

test "a towel has hems and floating selvedges" with scenarios {
  with_tool(() => {
    tabby = "5 6 ".repeat(3)
    draft = draft_of(
      "0 {"1 2 3 4 ".repeat(5)}0",
      "12 23 34 14 13 24",
      tabby + "1 2 3 4 ".repeat(6) + tabby,
      :sinking,
    )

    expect run_on(file_of(draft), "--borders --max-float 2") == fitted("""
      Fitted from 4 shafts to 4 shafts and 6 pedals.
      The cloth is 22 ends by 36 picks, and its repeat is 4 ends by 4 picks.
      The body runs from end 2 to end 21.
      The body runs from pick 7 to pick 30.
      End 1 is a floating selvedge.
      End 22 is a floating selvedge.
      The longest warp float is 3.
      Warning: 5 ends in the cloth float further than 2.
      The longest weft float is 3.
      Warning: 12 picks in the cloth float further than 2.

      """)

    expect not saved_sheet().contains("never tied down")
  })
}

test "a blank end in the body, or within a border, is no floating selvedge" with scenarios {
  with_tool(() => {
    draft = draft_of("0 1 2 3 4 ".repeat(4) + "1 2 0 3 4 0", "12 23 34 14", "1 2 3 4 1 2 3 4")
    expect run_on(file_of(draft), "--borders") == fitted("""
      Fitted from 4 shafts to 4 shafts and 4 pedals.
      The cloth is 26 ends by 8 picks, and its repeat is 5 ends by 4 picks.
      The body runs from end 1 to end 20.
      End 26 is a floating selvedge.
      The longest warp float is 2.
      Warning: 5 ends in the cloth float further than 7, including 5 never tied down.
      The longest weft float is 4.

      """)
  })
}

test "--borders changes no refusal" with scenarios {
  with_tool(() => {
    command = each(
      "in/wide.WIF out --shafts 3 --pedals 6",
      "in/wide.WIF out --shafts 4 --pedals 3",
      "letter.txt out --shafts 4 --pedals 6",
      "twill.wif letter.txt --shafts 4 --pedals 6",
    )

    refusal = run_command(command)
    expect refusal.exit_code != 0 and run_command("--borders {command}") == refusal
  })
}

test "a sinking twill is tied up for a rising shed, and back again" with scenarios {
  with_tool(() => {
    change = "Changed from a sinking shed to a rising shed.\n"
    summary = """
      Fitted from 4 shafts to 4 shafts and 4 pedals.
      {change}The cloth is 12 ends by 8 picks, and its repeat is 4 ends by 4 picks.
      The longest warp float is 3.
      The longest weft float is 3.

      """

    expect run_on(file_of(sinking_twill()), "--shed rising") == fitted(summary)
    expect saved_draft() == draft_of("1 2 3 4 ".repeat(3), "234 134 124 123", "1 2 3 4 ".repeat(2))

    sheet = saved_sheet()
    expect sheet.starts_with("sent\n{summary}") and sheet.contains("""
      Pedal  Raises shafts
          1  2 3 4
          2  1 3 4
          3  1 2 4
          4  1 2 3
      """)

    again = "out/sent-fitted.wif to --shafts 4"
    saved = "to/sent-fitted"
    expect run_command("{again} --pedals 6 --shed rising")
      == CommandResult { stdout: summary.replace(change, "") + wrote(saved) }
    expect run_command("{again} --pedals 4 --feet 1 --shed sinking") == CommandResult {
      stdout: summary.replace(change, "Changed from a rising shed to a sinking shed.\n")
        + wrote(saved),
    }

    expect saved_draft(saved) == sinking_twill()
  })
}

test "--shed changes nothing if the draft has that shed already" with scenarios {
  with_tool(() => {
    // A draft that doesn't give its shed is rising.
    (file, shed) = each((file_of(sinking_twill()), "sinking"), ("{twill_file}", "rising"))
    write_file("wide.wif", file)
    command = "wide.wif out --shafts {each(3, 4)} --pedals {each(3, 6)}"
    without = (run_command(command), outputs())
    expect (run_command("{command} --shed {shed}"), outputs()) == without
  })
}

test "a liftplan is tied up for a sinking shed" with scenarios {
  with_tool(() => {
    threading = file_of(draft_of("1 2 3 4 5 6 5 4 3 2 ".repeat(2), "", ""))
    liftplan = "[LIFTPLAN]\n1=1,4\n2=2,5\n3=3,6\n4=1,4\n5=2,5\n6=3,6\n7=1,4\n8=2,5\n9=3,6\n"
    file = threading.replace("Rising Shed=yes\n", "") + liftplan
    expect run_on(file, "--shed sinking", pedals: 4) == fitted("""
      Fitted from 6 shafts to 3 shafts and 3 pedals.
      Changed from a rising shed to a sinking shed.
      The cloth is 20 ends by 9 picks, and its repeat is 10 ends by 3 picks.
      The longest warp float is 2.
      The longest weft float is 3.

      """)
  })
}

test "--shed works with --borders and --max-float" with scenarios {
  with_tool(() => {
    draft = draft_of(
      "1 2 3 4 5 6 7 8 6 5 8 7 2 1 4 3 ".repeat(2),
      "1256 2367 3478 1458 1357 2468",
      "5 6 5 6 {"1 2 3 4 ".repeat(3)}5 6 5 6",
      :sinking,
    )

    expect run_on(file_of(draft), "--borders --max-float 2 --shed rising") == fitted("""
      Fitted from 8 shafts to 4 shafts and 6 pedals.
      Changed from a sinking shed to a rising shed.
      The cloth is 32 ends by 20 picks, and its repeat is 16 ends by 4 picks.
      The body runs from pick 5 to pick 16.
      The longest warp float is 3.
      Warning: 4 ends in each repeat float further than 2.
      The longest weft float is 2.

      """)
  })
}

test "with the other shed, floating selvedges take a shaft and hide no float" with scenarios {
  with_tool(() => {
    draft = draft_of("0 {"1 2 3 4 ".repeat(3)}0", "234 134 124 123", "1 2 3 4", :sinking)
    options = "--borders --shed rising"
    expect run_on(file_of(draft), options, shafts: 4) == refused(1, """
      the draft won't fit: it needs 5 shafts, and the loom has 4. No two of these always move together:
      Shaft  Heddles  Old shafts
          1        3  1
          2        3  2
          3        3  3
          4        3  4
          5        2  none
      Shaft 5 has the ends that were on no shaft. With a rising shed, every pick has to move them.
      """)

    expect read_file("out/sent-fitted.wif") is none
    expect run_on(file_of(draft), options, shafts: 5) == fitted("""
      Fitted from 4 shafts to 5 shafts and 4 pedals.
      Changed from a sinking shed to a rising shed.
      The cloth is 14 ends by 4 picks, and its repeat is 4 ends by 4 picks.
      The body runs from end 2 to end 13.
      The longest warp float is 3.
      Warning: 2 ends in the cloth float further than 7, including 2 never tied down.
      The longest weft float is 4.

      """)
  })
}

test "with --shed, a draft that won't fit is refused, and so is an unknown shed" with scenarios {
  with_tool(() => {
    file = file_of(sinking_twill())
    narrow = run_on(file, "--shed rising", shafts: 3)
    expect narrow.exit_code == 1
      and narrow.stdout == ""
      and narrow.stderr.contains("needs 4 shafts")

    jack = run_on(file, "--shed jack")
    expect jack.exit_code == 2 and jack.stdout == "" and jack.stderr.contains("--shed")
    expect run_command("--help").stdout.contains("--shed")
  })
}

test "a draft that won't fit is explained, and nothing is written" with scenarios {
  with_tool(() => {
    expect run_command("in/wide.WIF out --shafts 3 --pedals 6") == refused(1, """
      the draft won't fit: it needs 4 shafts, and the loom has 3. No two of these always move together:
      Shaft  Heddles  Old shafts
          1        2  1, 5
          2        2  2, 6
          3        2  3, 7
          4        2  4, 8
      """)

    expect run_command("in/wide.WIF out --shafts 4 --pedals 3 --feet 1") == refused(
      1,
      "the draft won't fit: the shafts fit, but it needs 4 pedals to weave with one at a time, "
        + "and the loom has 3. Pressing two at once (--feet 2) may take fewer.",
    )

    expect run_command("in/wide.WIF out --shafts 4 --pedals 3") == refused(
      1,
      "the draft won't fit: the shafts fit, but it needs 4 pedals to weave with one at a time, "
        + "and the loom has 3. No tie-up makes up for that by pressing two at once.",
    )

    expect read_file("out/wide-fitted.wif") is none and read_file("out/wide-threading.txt") is none
  })
}

test "bad input exits with 2, and a failed write with 3" with scenarios {
  with_tool(() => {
    expect run_command("gone.wif out --shafts 4 --pedals 6")
      == refused(2, "gone.wif: no such file or folder")
    expect run_command("letter.txt out --shafts 4 --pedals 6")
      == refused(2, "letter.txt can't be read as a draft: line 1 comes before any [section]")
    expect run_command("twill.wif out --shafts 0 --pedals 6").exit_code == 2
    expect run_command("twill.wif out --shafts 4 --pedals 6 --feet 3").exit_code == 2
    expect run_command("twill.wif letter.txt --shafts 4 --pedals 6").exit_code == 3
  })
}

test "a draft that was cut off before its colors is refused" with scenarios {
  with_tool(() => {
    whole = "[CONTENTS]\nWEFT COLORS=true\n" + wide_twill()
    expect run_on(whole.cut_text("[WEFT COLORS]").0) == refused(
      2,
      "sent.wif can't be read as a draft: [CONTENTS] lists [WEFT COLORS], which isn't there, "
        + "so the file may be cut short. If it's whole, take that line out of [CONTENTS]",
    )
  })
}

test "free text, repeated keys and repeated headings in private sections are let go"
    with scenarios {
  with_tool(() => {
    layout = "[PRIVATE Loomworks Layout]\nsaved from the second window\nzoom=1\nzoom=2\n=7\n"
    file = sent_twill().replace("[THREADING]", layout + "[THREADING]")
      + "[private Loomworks Layout]\nThreads=3\n[PRIVATE Loomworks Layout]\n0A1F 33C0\n"
    expect run_on(file) == fitted(sent_twill_summary)
  })
}

test "a color may be followed by its shade" with scenarios {
  with_tool(() => {
    file = sent_twill()
      .replace("[COLOR PALETTE]\nEntries=3\nRange=0,255\n", "")  // Shades need only the table.
      .replace("Color=1", "Color=1,0,0,0")
      .replace("Color=2", "Color=2, 255, 255, 255")
    expect run_on(file + "[WARP COLORS]\n1=3,90,60,30\n2=1\n5=3\n9=3\n")
      == fitted(sent_twill_summary)

    written = saved_draft()
    expect written.ends.filter_map(end => end.color) == [3, 1, 1, 1, 3, 1, 1, 1, 3, 1, 1, 1]
    expect written.picks.all(pick => pick.color == 2)
  })
}

test "a shade that isn't the color table's is refused" with scenarios {
  with_tool(() => {
    expect run_on(sent_twill() + "[WEFT COLORS]\n2=3,90,60,31\n") == refused(
      2,
      "sent.wif can't be read as a draft: [WEFT COLORS] 2 gives color 3 as 90,60,31, "
        + "but the color table has 90,60,30",
    )
  })
}

test "an empty liftplan doesn't get a good treadling refused" with scenarios {
  with_tool(() => {
    zeros = "[LIFTPLAN]\n1=0\n2=0\n3=\n4=0\n5=0\n6=0\n7=\n8=0\n"
    expect run_on(sent_twill() + zeros) == fitted(sent_twill_summary)
  })
}

test "a liftplan that weaves another cloth is refused at the first pick that differs"
    with scenarios {
  with_tool(() => {
    liftplan = "[LIFTPLAN]\n1=1\n2=2\n3=1,3\n4=4\n5=1\n6=2,4\n7=3\n8=4\n"
    expect run_on(sent_twill() + liftplan) == refused(
      2,
      "sent.wif can't be read as a draft: "
        + "[TREADLING] and [LIFTPLAN] weave different cloth, first at pick 3",
    )
  })
}

test "a draft that weaves nothing won't fit" with scenarios {
  with_tool(() => {
    draft = draft_of("1 2", "3", "1")
    expect run_on(file_of(draft))
      == refused(1, "the draft won't fit: no pick moves any end, so there's no cloth to weave.")
  })
}

test "a fit that fails its check is called a bug, and exits with 4" {
  source = read_wif(twill_file)
  Ini.parse.answer_next(Ini.parse(twill_file.replace("4=1,4", "4=1")))
  expect fit_or_explain(source, Loom { shafts: 4, pedals: 6 }) fails Failure { trouble: :bug, .. }
  expect Trouble.bug.exit_code == 4
}

test "a bad file can't send commands to the terminal" with scenarios {
  with_tool(() => {
    expect run_on(twill_file.replace("Shafts=4", "Shafts=\x1b[31m")) == refused(
      2,
      "sent.wif can't be read as a draft: [WEAVING] Shafts should be a whole number, not '\u{fffd}[31m'",
    )
  })
}

test "nor can a name that's ignored" with scenarios {
  with_tool(() => {
    file = twill_file.replace("Shafts=4", "Shafts=4\n\x1b[31m=1") + "[\x1b[2J]\n"
    expect run_on(file).stderr
      == "Warning: ignored \u{fffd}[31m in [WEAVING].\nWarning: ignored [\u{fffd}[2J].\n"
  })
}

test "nothing is named in a section that's switched off, or by a run that fails" with scenarios {
  with_tool(() => {
    file = twill_file.replace("[WARP]\n", "[WARP]\nColour=2\n")
    expect run_on(file.replace("THREADING=yes", "Warp=no")).stderr == ""
    expect run_on(file).stderr == "Warning: ignored Colour in [WARP].\n"

    failed = run_command("sent.wif {each("out --shafts 3", "letter.txt --shafts 4")} --pedals 6")
    expect failed.exit_code != 0 and not failed.stderr.contains("Warning")
  })
}

test pattern_name {
  "a.wif/tweed.WIF" => "tweed"
  "tweed.wif.txt"   => "tweed.wif.txt"
  "in/tweed"        => "tweed"
}

// These two have the same name, so they write the same files.
const fit_wide = "in/wide.WIF out --shafts 4 --pedals 6"
const fit_other = "other/wide.wif out --shafts 4 --pedals 6"

fn outputs() -> (Text?, Text?) {
  (read_file("out/wide-fitted.wif"), read_file("out/wide-threading.txt"))
}

test "a refused draft leaves an earlier run's files as they were" with scenarios {
  with_tool(() => {
    expect run_command(fit_wide).exit_code == 0
    earlier = outputs()
    expect run_command("other/wide.wif out --shafts 3 --pedals 6").exit_code == 1
    write_file("other/wide.wif", "[WIF]\n")
    expect run_command(fit_other)
      == refused(2, "other/wide.wif can't be read as a draft: there's no [THREADING] section")
    expect outputs() == earlier
  })
}

test "two runs at once act as if one ran after the other" with scenarios {
  with_tool(() => check_concurrent(fit_wide, fit_other))
}

test "whatever fails, a sheet is only ever beside its own draft" with scenarios {
  with_tool(() => {
    expect run_command(fit_wide).exit_code == 0
    wide = outputs()
    expect run_command(fit_other).exit_code == 0
    other = outputs()
    expect other.1 is some(sheet) and sheet.starts_with("Twill; 100% wool\n")

    exit_code = simulate(() => run_command(fit_wide).exit_code)
    if exit_code == 0 { expect outputs() == wide }
    expect [wide, other, (wide.0, none), (other.0, none)].has(outputs())
  })
}

test "a misspelled key is named, and not guessed at" with scenarios {
  with_tool(() => {
    file = sent_twill().replace("Rising Shed=no", "RisingShed=false")
    expect run_on(file, "--shed rising")
      == fitted(sent_twill_summary, stderr: "Warning: ignored RisingShed in [WEAVING].\n")
  })
}

test "a misspelled section is named, and so is a note that looks like a heading" with scenarios {
  with_tool(() => {
    (extra, name) = each(
      ("[WARP COLOURS]\n1=3\n2=3\n", "[WARP COLOURS]"),
      ("[NOTES]\n1=Sett at 18 ends an inch\n[see over]\n2=Full it well\n", "[see over]"),
    )

    expect run_on(sent_twill() + extra)
      == fitted(sent_twill_summary, stderr: "Warning: ignored {name}.\n")
  })
}

// A draft with every section that's read or kept, and every key of [WEAVING], [WARP] and [WEFT].
fn every_known_name() -> List<Section> {
  side = "Threads=2\nColor=1\nUnits=Inches\nSpacing=1\nThickness=1\n"
    + "Spacing Zoom=1\nThickness Zoom=1\nSymbol=x\nSymbol Number=1\n"
  Ini.parse(
    "[WIF]\nVersion=1.1\n[CONTENTS]\n[WEAVING]\nShafts=2\nTreadles=2\nRising Shed=no\n"
      + "[WARP]\n{side}[WEFT]\n{side}"
      + ["THREADING", "TIEUP", "TREADLING", "LIFTPLAN"].map(name => "[{name}]\n1=1\n2=2\n").join("")
      + sections_to_keep().map(name => "[{name}]\n1=1\n").join("")
  )
}

fn has_checked_keys(section: Section) -> Bool {
  section.name.upper_ascii() is "WEAVING" | "WARP" | "WEFT"
}

table Slip     | letter: Str {
  added_letter | "u"
  added_space  | " "
  added_hyphen | "-"
  added_accent | "ò"
}

fn misspelled(name: Str, slip: Slip, position: u8) -> Text {
  at = 1 + Int(position) % (name.size - 1)
  "{name[..at]}{slip.letter}{name[at..]}"
}

// `spelled` is how the file has `name`, as the warning should give it.
fn expect_named(sent: [Section], name: Str, spelled: Str) {
  ran = run_on(ini.format(sent))
  if name is "WIF" | "WEAVING" | "THREADING" | "Shafts" | "Treadles" {
    expect ran.exit_code == 2 and not ran.stderr.contains("Warning")
  } else {
    expect ran.exit_code == 0 and ran.stderr == "Warning: ignored {spelled}.\n"
  }
}

test "whichever name is misspelled, it's named, unless the draft is refused for lack of it" (
  slip: Slip,
  position: u8,
) with scenarios {
  with_tool(() => {
    whole = every_known_name()
    for at, section in whole {
      var sent = copy whole
      sent[at].name = misspelled(section.name, slip, position)
      expect_named(sent, section.name, "[{sent[at].name}]")

      if not has_checked_keys(section) { continue }
      for line, entry in section.entries {
        sent = copy whole
        key = misspelled(entry.key, slip, position)
        sent[at].entries[line].key = key
        expect_named(sent, entry.key, "{key} in [{section.name}]")
      }
    }
  })
}

// What else a file may have in it.
type Extra = unknown_section(is_listed: Bool) | switched_off | private_section | unknown_key

test "just what's ignored is named, in the file's order and spelling, and it changes no cloth" (
  extras: List<(Extra, u8)>,
  is_lower_case: Bool,
) with scenarios {
  with_tool(() => {
    var sent = every_known_name()
    plain = run_on(ini.format(sent))
    cloth = saved_draft()
    expect plain.exit_code == 0 and plain.stderr == ""

    // The new names begin with Odd, except for sections that are switched off or private.
    var contents = List<Entry>()
    for number, (extra, position) in extras {
      at = Int(position) % sent.size
      match extra {
        :unknown_section(is_listed) => {
          sent.insert(at, Section { name: "Odd {number}", entries: [] })
          if is_listed { contents.push(Entry { key: "ODD {number}", value: "true" }) }
        }
        :switched_off => {
          sent.insert(at, Section { name: "Off {number}", entries: [] })
          contents.push(Entry { key: "OFF {number}", value: "false" })
        }
        :private_section => sent.insert(at, Section { name: "Private {number}", entries: [] })
        :unknown_key => for edit section in sent {
          // Sections whose keys are numbers get none.
          if has_checked_keys(section) or section.entries.is_empty() or section.name == "WIF" {
            line = Int(position) % (section.entries.size + 1)
            section.entries.insert(line, Entry { key: "Odd {number}", value: "" })
          }
        }
      }
    }

    var warnings = ""
    for edit section in sent {
      if section.name == "CONTENTS" { section.entries = contents }
      if is_lower_case {
        section.name = section.name.lower_ascii()
        for edit entry in section.entries { entry.key = entry.key.lower_ascii() }
      }

      if section.name.upper_ascii().starts_with("ODD") {
        warnings.add("Warning: ignored [{section.name}].\n")
      }

      for entry in section.entries {
        if has_checked_keys(section) and entry.key.upper_ascii().starts_with("ODD") {
          warnings.add("Warning: ignored {entry.key} in [{section.name}].\n")
        }
      }
    }

    expect run_on(ini.format(sent)) == CommandResult { stdout: plain.stdout, stderr: warnings }
    expect saved_draft() == cloth
  })
}

const tabby_liftplan = "[WIF]\n[WEAVING]\nShafts=2\n[THREADING]\n1=1\n2=2\n[LIFTPLAN]\n1=1\n2=2\n"

const tabby_summary = """
  Fitted from 2 shafts to 2 shafts and 2 pedals.
  The cloth is 2 ends by 2 picks, and its repeat is 2 ends by 2 picks.
  The longest warp float is 1.
  The longest weft float is 1.

  """

test "an unused treadling adds no picks to a liftplan, with no tie-up or an empty one"
    with scenarios {
  with_tool(() => {
    file = tabby_liftplan.replace("Shafts=2", "Shafts=2\nTreadles=2")
      + "[TREADLING]\n1=0\n2=0\n3=0\n4=0\n"
    expect run_on(file + each("", "[TIEUP]\n")) == fitted(tabby_summary)
  })
}

test "a liftplan needs no Treadles for a tie-up and a treadling of zeros" with scenarios {
  with_tool(() => {
    expect run_on(tabby_liftplan + "[TIEUP]\n1=0\n[TREADLING]\n1=0\n2=0\n3=0\n")
      == fitted(tabby_summary)
  })
}

test "a treadling that moves a shaft needs Treadles, even beside a liftplan" with scenarios {
  with_tool(() => {
    expect run_on(tabby_liftplan + "[TIEUP]\n1=1\n2=2\n[TREADLING]\n1=1\n2=2\n")
      == refused(2, "sent.wif can't be read as a draft: [WEAVING] has no Treadles")
  })
}

const uneven_ends =
  "Some ends have their own thickness or spacing, which only the fitted draft shows.\n"

const uneven_picks =
  "Some picks have their own thickness or spacing, which only the fitted draft shows.\n"

test "cords and spaced picks are told of at the summary's end, and on the sheet" with scenarios {
  with_tool(() => {
    file = sent_twill() + "[WEFT SPACING]\n4=0.2\n[WARP THICKNESS]\n1=0.5\n7=0.5\n"
    summary = """
      Fitted from 4 shafts to 4 shafts and 4 pedals.
      The cloth is 12 ends by 8 picks, and its repeat is 4 ends by 4 picks.
      The longest warp float is 3.
      Warning: 4 ends in each repeat float further than 2.
      The longest weft float is 3.
      Warning: 4 picks in each repeat float further than 2.
      {uneven_ends}{uneven_picks}
      """

    expect run_on(file, "--max-float 2") == fitted(summary)

    sheet = saved_sheet()
    expect sheet.starts_with("sent\n{summary}\n") and sheet.contains("Thread these 4 ends 3 times.")
  })
}

test "the usual thickness isn't told of, nor a section that's empty or switched off"
    with scenarios {
  with_tool(() => {
    file = "[CONTENTS]\nWARP THICKNESS=false\n"
      + sent_twill().replace("Color=1", "Color=1\nUnits=Centimeters\nSpacing=0.14\nThickness=0.1")
      + "[WARP THICKNESS]\n1=0.5\n[WARP SPACING]\n[WEFT THICKNESS ZOOM]\n3=2\n"
    expect run_on(file) == fitted(sent_twill_summary + uneven_picks)
  })
}

type Sizes = missing | empty | switched_off | given

test "the summary and the sheet tell of a side just when it has sizes of its own" (
  warp: [Sizes; 4],
  weft: [Sizes; 4],
) with scenarios {
  with_tool(() => {
    var contents = "[CONTENTS]\n", sections = "", lines = ""
    for (side, sizes, line) in [("Warp", warp, uneven_ends), ("Weft", weft, uneven_picks)] {
      for at, kind in ["Thickness", "Spacing", "Thickness Zoom", "Spacing Zoom"] {
        if sizes[at] == :missing { continue }
        if sizes[at] == :switched_off { contents.add("{side} {kind}=no\n") }
        sections.add("[{side} {kind}]\n{if sizes[at] == :empty { "" } else { "2=3\n" }}")
      }

      if sizes.has(:given) { lines.add(line) }
    }

    // Neither symbols nor the usual values count.
    file = sent_twill().replace("Color=", "Spacing=2\nThickness Zoom=2\nColor=")
      + "[WARP SYMBOLS]\n1=1\n[WEFT SYMBOLS]\n1=1\n"
    options = each("", "--borders --shed rising --max-float 1")
    even = run_on(file, options).stdout.trim_suffix(wrote())
    even_sheet = saved_sheet()
    expect even_sheet.starts_with("sent\n{even}") and not even_sheet.contains("thickness")

    expect run_on(contents + file + sections, options) == fitted(even + lines)
    expect saved_sheet() == even_sheet.replace(even, even + lines)
  })
}

test "each of the eight sections is enough, whatever its entry is" with scenarios {
  with_tool(() => {
    (side, line) = each(("WARP", uneven_ends), ("WEFT", uneven_picks))
    kind = each("THICKNESS", "SPACING", "THICKNESS ZOOM", "SPACING ZOOM")
    expect run_on(sent_twill() + "[{side} {kind}]\n{each("1=2", "1=", "99=0")}\n")
      == fitted(sent_twill_summary + line)
  })
}
