test "a search that gave up doesn't say that there's no tie-up" {
  shortage = TooFewPedals { lifts: 40, obstacle: :search_gave_up }
  expect explain_pedals(shortage, Loom { shafts: 8, pedals: 14 }).ends_with(
    "the loom has 14. A search for a tie-up that presses two at once gave up, so there may be one."
  )
}
