// Runs with --shed.
import server/scenarios { CommandResult, read_file, run_command, write_file }
import /src/main {
  dyed_file, fitted, outputs, refused, run_on, saved_draft, saved_sheet, sinking_twill, with_tool,
  wrote,
}
import /src/samples { draft_of, file_of, twill_file }

test "a sinking twill is tied up for a rising shed, and back again" with scenarios {
  with_tool(() => {
    change = "Changed from a sinking shed to a rising shed.\n"
    summary = """
      Fitted from 4 shafts to 4 shafts and 4 pedals.
      {change}The cloth is 12 ends by 8 picks, and its repeat is 4 ends by 4 picks.
      The longest warp float is 3.
      The longest weft float is 3.

      """

    expect run_on(file_of(sinking_twill()), "--shed rising") == fitted(summary)
    expect saved_draft() == draft_of("1 2 3 4 ".repeat(3), "234 134 124 123", "1 2 3 4 ".repeat(2))

    sheet = saved_sheet()
    expect sheet.starts_with("sent\n{summary}") and sheet.contains("""
      Pedal  Raises shafts
          1  2 3 4
          2  1 3 4
          3  1 2 4
          4  1 2 3
      """)

    again = "out/sent-fitted.wif to --shafts 4"
    saved = "to/sent-fitted"
    expect run_command("{again} --pedals 6 --shed rising")
      == CommandResult { stdout: summary.replace(change, "") + wrote(saved) }
    expect run_command("{again} --pedals 4 --feet 1 --shed sinking") == CommandResult {
      stdout: summary.replace(change, "Changed from a rising shed to a sinking shed.\n")
        + wrote(saved),
    }

    expect saved_draft(saved) == sinking_twill()
  })
}

test "--shed changes nothing if the draft has that shed already" with scenarios {
  with_tool(() => {
    // A draft that doesn't give its shed is rising.
    (file, shed) = each((file_of(sinking_twill()), "sinking"), ("{twill_file}", "rising"))
    write_file("sent.wif", file)
    command = "sent.wif out --shafts {each(3, 4)} --pedals {each(3, 6)}"
    without = (run_command(command), outputs())
    expect (run_command("{command} --shed {shed}"), outputs()) == without
  })
}

test "a liftplan is tied up for a sinking shed" with scenarios {
  with_tool(() => {
    threading = file_of(draft_of("1 2 3 4 5 6 5 4 3 2 ".repeat(2), "", ""))
    liftplan = "[LIFTPLAN]\n1=1,4\n2=2,5\n3=3,6\n4=1,4\n5=2,5\n6=3,6\n7=1,4\n8=2,5\n9=3,6\n"
    file = threading.replace("Rising Shed=yes\n", "") + liftplan
    expect run_on(file, "--shed sinking", pedals: 4) == fitted("""
      Fitted from 6 shafts to 3 shafts and 3 pedals.
      Changed from a rising shed to a sinking shed.
      The cloth is 20 ends by 9 picks, and its repeat is 10 ends by 3 picks.
      The longest warp float is 2.
      The longest weft float is 3.

      """)
  })
}

test "--shed works with --borders and --max-float" with scenarios {
  with_tool(() => {
    draft = draft_of(
      "1 2 3 4 5 6 7 8 6 5 8 7 2 1 4 3 ".repeat(2),
      "1256 2367 3478 1458 1357 2468",
      "5 6 5 6 {"1 2 3 4 ".repeat(3)}5 6 5 6",
      :sinking,
    )

    expect run_on(file_of(draft), "--borders --max-float 2 --shed rising") == fitted("""
      Fitted from 8 shafts to 4 shafts and 6 pedals.
      Changed from a sinking shed to a rising shed.
      The cloth is 32 ends by 20 picks, and its repeat is 16 ends by 4 picks.
      The body runs from pick 5 to pick 16.
      The longest warp float is 3.
      Warning: 4 ends in each repeat float further than 2.
      The longest weft float is 2.

      """)
  })
}

test "with the other shed, floating selvedges take a shaft and hide no float" with scenarios {
  with_tool(() => {
    draft = draft_of("0 {"1 2 3 4 ".repeat(3)}0", "234 134 124 123", "1 2 3 4", :sinking)
    options = "--borders --shed rising"
    expect run_on(file_of(draft), options, shafts: 4) == refused(1, """
      the draft won't fit: it needs 5 shafts, and the loom has 4. No two of these always move together:
      Shaft  Heddles  Old shafts
          1        3  1
          2        3  2
          3        3  3
          4        3  4
          5        2  none
      Shaft 5 has the ends that were on no shaft. With a rising shed, every pick has to move them.
      """)

    expect read_file("out/sent-fitted.wif") is none
    expect run_on(file_of(draft), options, shafts: 5) == fitted("""
      Fitted from 4 shafts to 5 shafts and 4 pedals.
      Changed from a sinking shed to a rising shed.
      The cloth is 14 ends by 4 picks, and its repeat is 4 ends by 4 picks.
      The body runs from end 2 to end 13.
      The longest warp float is 3.
      Warning: 2 ends in the cloth float further than 7, including 2 never tied down.
      The longest weft float is 4.

      """)
  })
}

test "floating selvedges that were given a shaft are warned of as never tied down" with scenarios {
  with_tool(() => {
    draft = draft_of("0 {"1 2 3 4 ".repeat(3)}0", "12 23 34 14", "1 2 3 4 ".repeat(2), :sinking)
    expect run_on(dyed_file(draft), "--borders --shed rising", shafts: 5) == fitted("""
      Fitted from 4 shafts to 5 shafts and 4 pedals.
      Changed from a sinking shed to a rising shed.
      The cloth is 14 ends by 8 picks, and its repeat is 4 ends by 4 picks.
      The body runs from end 2 to end 13.
      The longest warp float is 2.
      Warning: 2 ends in the cloth float further than 7, including 2 never tied down.
      The longest weft float is 3.

      """)
  })
}

test "with --shed, a draft that won't fit is refused, and so is an unknown shed" with scenarios {
  with_tool(() => {
    file = file_of(sinking_twill())
    narrow = run_on(file, "--shed rising", shafts: 3)
    expect narrow.exit_code == 1
      and narrow.stdout == ""
      and narrow.stderr.contains("needs 4 shafts")

    jack = run_on(file, "--shed jack")
    expect jack.exit_code == 2 and jack.stdout == "" and jack.stderr.contains("--shed")
    expect run_command("--help").stdout.contains("--shed")
  })
}
