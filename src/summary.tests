import ./draft { End }
import ./findings { examine_fit }
import ./loom { Loom }
import ./samples { Number, Sketch, draft_of, fit_draft, shed_options }
import ./shaft_table { shaft_table }

fn summary_of(fitted: Fitted, max_float: Int = 7, is_whole_piece: Bool = false) -> Text {
  summary(fitted, examine_fit(fitted, max_float, is_whole_piece), Remarks {})
}

test "the longest float is given, though it's on neither the first thread nor the last" {
  // End 2 lies under picks 4, 5, 1 and 2, over the repeat's edge. Pick 3 lies under ends 1 to 3.
  fitted = fit_draft(draft_of("1 2 3 4", "13 4 123 14 3", "1 2 3 4 5"))
  expect summary_of(fitted, max_float: 3) == """
    Fitted from 4 shafts to 4 shafts and 5 pedals.
    The cloth is 4 ends by 5 picks, and its repeat is 4 ends by 5 picks.
    The longest warp float is 4.
    Warning: 1 end in each repeat floats further than 3.
    The longest weft float is 3.

    """

  expect summary_of(fit_draft(draft_of("1 2 3 4", "13 123 24", "1 2 3")))
    .ends_with("The longest weft float is 3.\n")
}

test "where no thread is tied down, there's a warning and no length" {
  expect summary_of(fit_draft(draft_of("1 0", "1", "1 1"), Loom { shafts: 1, pedals: 6 })) == """
    Fitted from 1 shaft to 1 shaft and 1 pedal.
    The cloth is 2 ends by 2 picks, and its repeat is 2 ends by 1 pick.
    Warning: 2 ends in each repeat float further than 7, including 2 never tied down.
    Warning: 1 pick in each repeat floats further than 7, including 1 never tied down.

    """
}

test "where there are borders, the warning counts the whole cloth's threads" {
  // Each pick floats past the 1,000 ends of the border, and the body's first.
  fitted = fit_draft(
    draft_of("3 ".repeat(1000) + "1 2 ".repeat(600), "13 2", "2 1 2 1 2 1 1"),
    Loom { shafts: 3, pedals: 6 },
  )
  expect summary_of(fitted, max_float: 1, is_whole_piece: true) == """
    Fitted from 3 shafts to 2 shafts and 2 pedals.
    The cloth is 2,200 ends by 7 picks, and its repeat is 2 ends by 2 picks.
    The body runs from end 1,001 to end 2,200.
    The body runs from pick 1 to pick 6.
    The longest warp float is 2.
    Warning: 2,200 ends in the cloth float further than 1.
    The longest weft float is 1001.
    Warning: 7 picks in the cloth float further than 1.

    """
}

test "a last end that never moves is a floating selvedge, but a blank last pick is warned of" {
  // No pedal moves shaft 3.
  fitted =
    fit_draft(draft_of("1 2 ".repeat(500) + "3", "1 2", "1 2 1 2 0"), Loom { shafts: 3, pedals: 6 })
  expect summary_of(fitted, is_whole_piece: true).lines()[2..] == [
    "The body runs from end 1 to end 1,000.",
    "The body runs from pick 1 to pick 4.",
    "End 1,001 is a floating selvedge.",
    "The longest warp float is 2.",
    "The longest weft float is 2.",
    "Warning: 1 pick in the cloth floats further than 7, including 1 never tied down.",
  ]
}

test "an end on two shafts takes a long-eyed heddle on each" {
  doubled = draft_of("1 2 12 12 2", "1 2", "1 2")
  tight = fit_draft(doubled, Loom { shafts: 2, pedals: 6 })
  expect summary_of(tight).lines()[1]
    == "Some ends are on more than one shaft, so they need long-eyed heddles."
  expect shaft_table(tight.draft, tight.sources) == """
    Shaft  Heddles  Old shafts
        1        3  1
        2        4  2

    """

  roomy = fit_draft(doubled, Loom { shafts: 3, pedals: 6 })
  expect not summary_of(roomy).contains("long-eyed")
  expect shaft_table(roomy.draft, roomy.sources) == """
    Shaft  Heddles  Old shafts
        1        1  1
        2        2  1+2
        3        2  2

    """
}

// The group is one shaft, or none.
fn is_on(end: End, group: [Int]) -> Bool {
  if end.shafts.is_empty() { group.is_empty() } else { group is [shaft] and end.shafts.has(shaft) }
}

// Returns an end that moves whenever any of the group's does.
fn joined_ends(draft: Draft, group: [Int]) -> End {
  End { shafts: draft.ends.filter(end => is_on(end, group)).flat_map(end => end.shafts) }
}

fn expect_true_report(sent: Draft, fitted: Fitted) {
  draft = fitted.draft
  text = summary_of(fitted)
  is_long_eyed = draft.ends.any(end => end.shafts.size >= 2)
  expect text.contains("Changed from") == (draft.shed != sent.shed)
  expect text.contains("long-eyed") == is_long_eyed
  expect text.contains("two pedals") == draft.picks.any(pick => pick.pedals.size == 2)

  rows = shaft_table(draft, fitted.sources).lines()[1..].map(line => line.words().list())
  expect rows.size == draft.shaft_count
  for at, row in rows {
    shaft = at + 1
    expect row[0] == "{shaft}" and row[1] == "{draft.ends.count(end => end.shafts.has(shaft))}"

    groups = row[2..].map(group => group.trim_suffix(",").split('+').filter_map(n => n.to_int()))
    columns = Set.of(groups.map(shafts => sent.column(End { shafts }))).keys()
    if is_long_eyed {
      // Its old shafts moved together, and it has just their ends. It may move in other picks than
      // they did, where other shafts move those ends anyway. Where the shed was changed, its old
      // shafts are alike in when their ends were all left alone.
      if draft.shed == sent.shed {
        expect columns.size == 1
      } else {
        expect Set.of(groups.map(shafts => sent.column(joined_ends(sent, shafts)))).size == 1
      }

      expect draft.ends.map(end => end.shafts.has(shaft))
        == sent.ends.map(end => groups.any(group => is_on(end, group)))
    } else {
      // Each of its old shafts, or groups of them, moved in just the picks that it does.
      expect columns == [draft.column(End { shafts: [shaft] })]
    }
  }
}

test "the summary and the table of shafts are true of any fit" (
  sketch: Sketch,
  shafts: Number,
  pedals: Number,
) {
  sent = sketch.draft()
  shed = each(shed_options)
  fitted = fit_draft(sent, Loom { shafts, pedals, shed }) catch _ { return }
  expect_true_report(sent, fitted)
}

test "they're true where picks that moved different shafts share a pedal" {
  sent = draft_of("1 12 2 23", "1 3 2 23", "1 2 3 4")
  expect_true_report(sent, fit_draft(sent, Loom { shafts: 3, pedals: 6 }))
}

test "a change of shed is told before the feet and the heddles" {
  grid = draft_of("14 15 16 24 25 26 34 35 36", "1 2 3 4 5 6", "1 2 3 4 5 6 0")
  fitted = fit_draft(grid, Loom { shafts: 6, pedals: 6, shed: :sinking })
  expect_true_report(grid, fitted)
  expect summary_of(fitted).lines()[..4] == [
    "Fitted from 6 shafts to 6 shafts and 6 pedals.",
    "Changed from a rising shed to a sinking shed.",
    "Some picks take two pedals at once.",
    "Some ends are on more than one shaft, so they need long-eyed heddles.",
  ]
}

test "a change of shed doesn't let an empty dent or a spacer hide a long float" {
  sent = each(
    draft_of("1 2 1 2 1 0 2 1 2 1 2 3", "12 13 23", "1 2 3"),
    draft_of("1 2 3", "12 13 23", "1 2 1 2 1 0 2 1 2 1 2 3"),
  )

  text = summary_of(fit_draft(sent, Loom { shafts: 4, pedals: 6, shed: :sinking }))
  expect text.contains("float is 11.\n")
  expect text.lines()[2..] == summary_of(fit_draft(sent)).lines()[1..]
}
