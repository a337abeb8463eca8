import ./samples { draft_of, twill }

expect repeat_length("123412341234".bytes) == 4
expect repeat_length("1234321234321".bytes) == 6
expect repeat_length("1221".bytes) == 4
expect repeat_length("121213".bytes) == 6
expect repeat_length("111".bytes) == 1
expect repeat_length("1".bytes) == 1
expect repeat_length("".bytes) == 0

test "a houndstooth repeats with its colors, and not with its twill" {
  var draft = draft_of("1 2 3 4 ".repeat(4), "12 23 34 14", "1 2 3 4 ".repeat(4))
  expect one_repeat(draft) == twill()

  for at in 0..16 { draft.ends[at].color = at / 4 % 2 }
  expect one_repeat(draft).ends.size == 8 and one_repeat(draft).picks.size == 4
}

test "a long tabby that's spoiled by its last thread is quickly found to have no repeat" {
  expect repeat_length(("12".repeat(500_000) + "3").bytes) == 1_000_001
}
