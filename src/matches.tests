expect matches_with_start("aabxaab".bytes) == [7, 1, 0, 0, 3, 1, 0]
expect matches_with_start("aaaa".bytes) == [4, 3, 2, 1]
expect matches_with_start("".bytes).is_empty()
expect matches_with("aabxaab".bytes, 5) == [1, 2, 0, 0, 1, 2, 0]
expect matches_with("aaaa".bytes, 2) == [2, 2, 2, 1]
