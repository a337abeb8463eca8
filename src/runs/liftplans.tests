// Runs on files that have both a treadling and a liftplan.
import server/scenarios
import /src/main { fitted, refused, run_on, sent_twill, sent_twill_summary, with_tool }

const tabby_liftplan = "[WIF]\n[WEAVING]\nShafts=2\n[THREADING]\n1=1\n2=2\n[LIFTPLAN]\n1=1\n2=2\n"

const tabby_summary = """
  Fitted from 2 shafts to 2 shafts and 2 pedals.
  The cloth is 2 ends by 2 picks, and its repeat is 2 ends by 2 picks.
  The longest warp float is 1.
  The longest weft float is 1.

  """

test "an empty liftplan doesn't get a good treadling refused" with scenarios {
  with_tool(() => {
    zeros = "[LIFTPLAN]\n1=0\n2=0\n3=\n4=0\n5=0\n6=0\n7=\n8=0\n"
    expect run_on(sent_twill() + zeros) == fitted(sent_twill_summary)
  })
}

test "an unused liftplan adds no picks, but they're still checked" with scenarios {
  with_tool(() => {
    file = "[WIF]\n[WEAVING]\nShafts=2\nTreadles=2\n[THREADING]\n1=1\n2=2\n"
      + "[TIEUP]\n1=1\n2=2\n[TREADLING]\n1=1\n2=2\n[LIFTPLAN]\n1=0\n2=0\n3=0\n4=0\n5=0\n"
    expect run_on(file) == fitted(tabby_summary)
    expect run_on(file + "[WEFT COLORS]\n5=none\n") == refused(
      2,
      "sent.wif can't be read as a draft: [WEFT COLORS] 5 should be a whole number, not 'none'",
    )

    expect run_on(file + "900=0\n") == refused(
      2,
      "sent.wif can't be read as a draft: [WEFT] has 900 threads, far more than the file describes",
    )
  })
}

test "a liftplan that weaves another cloth is refused at the first pick that differs"
    with scenarios {
  with_tool(() => {
    liftplan = "[LIFTPLAN]\n1=1\n2=2\n3=1,3\n4=4\n5=1\n6=2,4\n7=3\n8=4\n"
    expect run_on(sent_twill() + liftplan) == refused(
      2,
      "sent.wif can't be read as a draft: "
        + "[TREADLING] and [LIFTPLAN] weave different cloth, first at pick 3",
    )
  })
}

test "an unused treadling adds no picks to a liftplan, with no tie-up or an empty one"
    with scenarios {
  with_tool(() => {
    file = tabby_liftplan.replace("Shafts=2", "Shafts=2\nTreadles=2")
      + "[TREADLING]\n1=0\n2=0\n3=0\n4=0\n"
    expect run_on(file + each("", "[TIEUP]\n")) == fitted(tabby_summary)
  })
}

test "a liftplan needs no Treadles for a tie-up and a treadling of zeros" with scenarios {
  with_tool(() => {
    expect run_on(tabby_liftplan + "[TIEUP]\n1=0\n[TREADLING]\n1=0\n2=0\n3=0\n")
      == fitted(tabby_summary)
  })
}

test "a treadling that moves a shaft needs Treadles, even beside a liftplan" with scenarios {
  with_tool(() => {
    expect run_on(tabby_liftplan + "[TIEUP]\n1=1\n2=2\n[TREADLING]\n1=1\n2=2\n")
      == refused(2, "sent.wif can't be read as a draft: [WEAVING] has no Treadles")
  })
}
