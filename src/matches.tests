expect matches_with_start("aabxaab".bytes) == [7, 1, 0, 0, 3, 1, 0]
expect matches_with_start("aaaa".bytes) == [4, 3, 2, 1]
expect matches_with_start("".bytes).is_empty()
