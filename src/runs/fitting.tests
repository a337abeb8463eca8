// Runs that fit a draft to the loom, or say why it won't fit.
import server/scenarios { CommandResult, read_file, run_command }
import /src/main {
  dyed_file, fitted, refused, run_on, saved_draft, saved_sheet, wide_twill, with_tool,
}
import /src/samples { draft_of, file_of, picture }

test "a draft is fitted and written" with scenarios {
  with_tool(() => {
    expect run_command("in/wide.WIF out --shafts 4 --pedals 6") == CommandResult {
      stdout: """
        Fitted from 8 shafts to 4 shafts and 4 pedals.
        The cloth is 8 ends by 4 picks, and its repeat is 4 ends by 4 picks.
        The longest warp float is 2.
        The longest weft float is 2.
        Wrote out/wide-fitted.wif and out/wide-threading.txt.

        """,
    }

    expect picture(saved_draft("out/wide")) == "||--||-- -||--||- --||--|| |--||--|"
    expect saved_sheet("out/wide").starts_with("wide\nFitted from 8 shafts")
    expect read_file("in/wide.WIF") == wide_twill()
  })
}

test "a draft with too many pedals is treadled with two feet" with scenarios {
  with_tool(() => {
    file = file_of(draft_of("1 2 3", "1 2 3 12 23", "1 2 3 4 5"))
    expect run_on(file, pedals: 3).stdout.starts_with(
      "Fitted from 3 shafts to 3 shafts and 3 pedals.\nSome picks take two pedals at once.\n"
    )
  })
}

test "five lifts go on three pedals with two feet, but not with one" with scenarios {
  with_tool(() => {
    file = dyed_file(draft_of("1 2 3 1 2 3", "1 2 3 12 23", "1 2 3 4 5"))
    expect run_on(file, pedals: 3) == fitted("""
      Fitted from 3 shafts to 3 shafts and 3 pedals.
      Some picks take two pedals at once.
      The cloth is 6 ends by 5 picks, and its repeat is 3 ends by 5 picks.
      The longest warp float is 2.
      The longest weft float is 2.

      """)

    expect run_on(file, "--feet 1", pedals: 3) == refused(
      1,
      "the draft won't fit: the shafts fit, but it needs 5 pedals to weave with one at a time, "
        + "and the loom has 3. Pressing two at once (--feet 2) may take fewer.",
    )
  })
}

test "an end is left on two shafts if the loom has none to spare" with scenarios {
  with_tool(() => {
    threading = dyed_file(draft_of("1 2 3 12", "", "0 0 0")).cut_text("[TIEUP]").0.trim_end()
    expect run_on("{threading}\n[LIFTPLAN]\n1=1\n2=2\n3=3\n", shafts: 3, pedals: 4) == fitted("""
      Fitted from 3 shafts to 3 shafts and 3 pedals.
      Some ends are on more than one shaft, so they need long-eyed heddles.
      The cloth is 4 ends by 3 picks, and its repeat is 4 ends by 3 picks.
      The longest warp float is 2.
      The longest weft float is 3.

      """)
  })
}

test "a draft that won't fit is explained, and nothing is written" with scenarios {
  with_tool(() => {
    expect run_command("in/wide.WIF out --shafts 3 --pedals 6") == refused(1, """
      the draft won't fit: it needs 4 shafts, and the loom has 3. No two of these always move together:
      Shaft  Heddles  Old shafts
          1        2  1, 5
          2        2  2, 6
          3        2  3, 7
          4        2  4, 8
      """)

    expect run_command("in/wide.WIF out --shafts 4 --pedals 3 --feet 1") == refused(
      1,
      "the draft won't fit: the shafts fit, but it needs 4 pedals to weave with one at a time, "
        + "and the loom has 3. Pressing two at once (--feet 2) may take fewer.",
    )

    expect run_command("in/wide.WIF out --shafts 4 --pedals 3") == refused(
      1,
      "the draft won't fit: the shafts fit, but it needs 4 pedals to weave with one at a time, "
        + "and the loom has 3. No tie-up makes up for that by pressing two at once.",
    )

    expect read_file("out/wide-fitted.wif") is none and read_file("out/wide-threading.txt") is none
  })
}

test "a draft that weaves nothing won't fit" with scenarios {
  with_tool(() => {
    file = each(file_of(draft_of("1 2", "3", "1")), dyed_file(draft_of("1 2 1 2", "3", "1 1")))
    expect run_on(file)
      == refused(1, "the draft won't fit: no pick moves any end, so there's no cloth to weave.")
  })
}
