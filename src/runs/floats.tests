// What a run says of long floats.
import server/scenarios
import /src/main { fitted, run_on, saved_sheet, with_tool }
import /src/samples { draft_of, file_of }

test "long floats are a warning, and the draft is still written" with scenarios {
  with_tool(() => {
    draft = draft_of("1 2 3 0", "1 23", "1 1 2 1")
    expect run_on(file_of(draft), "--max-float 2") == fitted("""
      Fitted from 3 shafts to 2 shafts and 2 pedals.
      The cloth is 4 ends by 4 picks, and its repeat is 4 ends by 4 picks.
      The longest warp float is 3.
      Warning: 4 ends in each repeat float further than 2, including 1 never tied down.
      The longest weft float is 3.
      Warning: 4 picks in each repeat float further than 2.

      """)
  })
}

test "unless the weaver says otherwise, a float may pass 7 threads and no more" with scenarios {
  with_tool(() => {
    seven = file_of(draft_of("1 2", "1 2", "1 1 1 1 1 1 1 2"))
    eight = file_of(draft_of("1 2", "1 2", "1 1 1 1 1 1 1 1 2"))
    expect run_on(seven, shafts: 2, pedals: 2).stdout
      .contains("The longest warp float is 7.\nThe longest weft float is 1.\nWrote")
    expect run_on(eight, shafts: 2, pedals: 2).stdout.contains(
      "The longest warp float is 8.\nWarning: 2 ends in each repeat float further than 7.\n"
    )
  })
}

test "an empty dent doesn't hide a long float" with scenarios {
  with_tool(() => {
    draft = draft_of("1 2 1 2 1 0 2 1 2 1 2 3", "12 13 23", "1 2 3")
    expect run_on(file_of(draft)) == fitted("""
      Fitted from 3 shafts to 3 shafts and 3 pedals.
      The cloth is 12 ends by 3 picks, and its repeat is 12 ends by 3 picks.
      The longest warp float is 2.
      Warning: 1 end in each repeat floats further than 7, including 1 never tied down.
      The longest weft float is 11.
      Warning: 1 pick in each repeat floats further than 7.

      """)

    expect saved_sheet().ends_with("""
      End 6 lies under every pick, and is never tied down.
      Pick 1 floats under 11 ends, from 1 to 11.

      """)
  })
}

test "a spacer pick doesn't hide a long float, in a sinking shed" with scenarios {
  with_tool(() => {
    draft = draft_of("1 2 3", "12 13 23", "2 1 3 1 2 0 2 1 3 1 2 0", :sinking)
    expect run_on(file_of(draft), "--max-float 4") == fitted("""
      Fitted from 3 shafts to 3 shafts and 3 pedals.
      The cloth is 3 ends by 12 picks, and its repeat is 3 ends by 6 picks.
      The longest warp float is 5.
      Warning: 1 end in each repeat floats further than 4.
      The longest weft float is 2.
      Warning: 1 pick in each repeat floats further than 4, including 1 never tied down.

      """)
  })
}

test "a pick that only a blank end would hold is never tied down" with scenarios {
  with_tool(() => {
    draft = draft_of("1 2 0 1 2", "1 2 12", "1 2 3")
    expect run_on(file_of(draft)) == fitted("""
      Fitted from 2 shafts to 2 shafts and 3 pedals.
      The cloth is 5 ends by 3 picks, and its repeat is 5 ends by 3 picks.
      The longest warp float is 2.
      Warning: 1 end in each repeat floats further than 7, including 1 never tied down.
      The longest weft float is 2.
      Warning: 1 pick in each repeat floats further than 7, including 1 never tied down.

      """)
  })
}
