import ./samples { draft_of, twill }

expect Loom { shafts: 4, pedals: 4, feet: 1 }.can_weave(twill())
expect not Loom { shafts: 3, pedals: 4 }.can_weave(twill())
expect not Loom { shafts: 4, pedals: 3 }.can_weave(twill())
expect not Loom { shafts: 2, pedals: 2, feet: 1 }.can_weave(draft_of("1 2", "1 2", "12"))

test "a draft's own counts aren't taken on trust" {
  draft = each(draft_of("3", "1", "1"), draft_of("1", "3", "1"), draft_of("1", "1", "3"))
  expect not Loom { shafts: 2, pedals: 2 }.can_weave(Draft { ..draft, shaft_count: 2 })
}
