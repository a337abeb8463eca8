// Runs with --borders.
import server/scenarios { read_file, run_command }
import /src/main { fitted, run_on, saved_sheet, with_tool }
import /src/samples { draft_of, file_of }

test "a herringbone's repeat is found between its selvedges, but only with --borders"
    with scenarios {
  with_tool(() => {
    draft = draft_of(
      "1 2 3 4 1 2 3 4 {"1 2 3 4 5 6 7 8 6 5 4 3 2 1 8 7 ".repeat(3)}2 1 4 3 2 1",
      "1256 2367 3478 1458 ".repeat(2),
      "1 2 3 4 5 6 7 8 ".repeat(2),
    )

    expect run_on(file_of(draft), "--borders") == fitted("""
      Fitted from 8 shafts to 4 shafts and 4 pedals.
      The cloth is 62 ends by 16 picks, and its repeat is 16 ends by 4 picks.
      The body runs from end 9 to end 56.
      The longest warp float is 2.
      The longest weft float is 2.

      """)

    with_borders = read_file("out/sent-fitted.wif")
    expect run_on(file_of(draft)) == fitted("""
      Fitted from 8 shafts to 4 shafts and 4 pedals.
      The cloth is 62 ends by 16 picks, and its repeat is 62 ends by 4 picks.
      The longest warp float is 2.
      The longest weft float is 4.

      """)

    expect read_file("out/sent-fitted.wif") == with_borders
  })
}

test "a float is measured through the join between a border and the body" with scenarios {
  with_tool(() => {
    threading = "1 2 1 2 1 2 {"1 2 3 4 ".repeat(5)}3 4 3 4 1 2 1 2"
    draft = draft_of(threading, "12 23 34 14", "1 2 3 4 1 2 3 4")
    expect run_on(file_of(draft), "--borders") == fitted("""
      Fitted from 4 shafts to 4 shafts and 4 pedals.
      The cloth is 34 ends by 8 picks, and its repeat is 4 ends by 4 picks.
      The body runs from end 7 to end 26.
      The longest warp float is 2.
      The longest weft float is 8.
      Warning: 2 picks in each repeat float further than 7.

      """)
  })
}

test "a band of color is a border" with scenarios {
  with_tool(() => {
    var draft = draft_of("1 2 3 4 1 2 3 4", "12 23 34 14", "1 2 3 4 ".repeat(5) + "1")
    for y in 0..21 {
      draft.picks[y].color = if y < 6 { 3 } else { 2 }
    }

    expect run_on(file_of(draft), "--borders") == fitted("""
      Fitted from 4 shafts to 4 shafts and 4 pedals.
      The cloth is 8 ends by 21 picks, and its repeat is 4 ends by 4 picks.
      The body runs from pick 7 to pick 21.
      The longest warp float is 2.
      The longest weft float is 2.

      """)
  })
}

test "a body needs more than half of the threads" with scenarios {
  with_tool(() => {
    draft = draft_of("0 4 3 1 2 1 2 1 2 4 3 4", "12 23 34 14", "1 2 1 2 1 2 3 1 2 3")
    expect run_on(file_of(draft), "--borders") == fitted("""
      Fitted from 4 shafts to 4 shafts and 3 pedals.
      The cloth is 12 ends by 10 picks, and its repeat is 12 ends by 2 picks.
      The body runs from pick 1 to pick 6.
      The longest warp float is 6.
      Warning: 1 end in each repeat floats further than 7, including 1 never tied down.
      The longest weft float is 6.

      """)
  })
}

test "a cord that only the hems tie down has a length" with scenarios {
  with_tool(() => {
    draft = draft_of("1 2 3 ".repeat(3), "13 23 1 2", "3 4 {"1 2 ".repeat(5)}3 4")
    expect run_on(file_of(draft), "--borders") == fitted("""
      Fitted from 3 shafts to 3 shafts and 4 pedals.
      The cloth is 9 ends by 14 picks, and its repeat is 3 ends by 2 picks.
      The body runs from pick 3 to pick 12.
      The longest warp float is 10.
      Warning: 1 end in each repeat floats further than 7.
      The longest weft float is 2.

      """)
  })
}

test "a towel has hems and floating selvedges" with scenarios {
  with_tool(() => {
    tabby = "5 6 ".repeat(3)
    draft = draft_of(
      "0 {"1 2 3 4 ".repeat(5)}0",
      "12 23 34 14 13 24",
      tabby + "1 2 3 4 ".repeat(6) + tabby,
      :sinking,
    )

    expect run_on(file_of(draft), "--borders --max-float 2") == fitted("""
      Fitted from 4 shafts to 4 shafts and 6 pedals.
      The cloth is 22 ends by 36 picks, and its repeat is 4 ends by 4 picks.
      The body runs from end 2 to end 21.
      The body runs from pick 7 to pick 30.
      End 1 is a floating selvedge.
      End 22 is a floating selvedge.
      The longest warp float is 3.
      Warning: 5 ends in the cloth float further than 2.
      The longest weft float is 3.
      Warning: 12 picks in the cloth float further than 2.

      """)

    expect not saved_sheet().contains("never tied down")
  })
}

test "a blank end in the body, or within a border, is no floating selvedge" with scenarios {
  with_tool(() => {
    draft = draft_of("0 1 2 3 4 ".repeat(4) + "1 2 0 3 4 0", "12 23 34 14", "1 2 3 4 1 2 3 4")
    expect run_on(file_of(draft), "--borders") == fitted("""
      Fitted from 4 shafts to 4 shafts and 4 pedals.
      The cloth is 26 ends by 8 picks, and its repeat is 5 ends by 4 picks.
      The body runs from end 1 to end 20.
      End 26 is a floating selvedge.
      The longest warp float is 2.
      Warning: 5 ends in the cloth float further than 7, including 5 never tied down.
      The longest weft float is 4.

      """)
  })
}

test "--borders changes no refusal" with scenarios {
  with_tool(() => {
    command = each(
      "in/wide.WIF out --shafts 3 --pedals 6",
      "in/wide.WIF out --shafts 4 --pedals 3",
      "letter.txt out --shafts 4 --pedals 6",
      "twill.wif letter.txt --shafts 4 --pedals 6",
    )

    refusal = run_command(command)
    expect refusal.exit_code != 0 and run_command("--borders {command}") == refusal
  })
}
