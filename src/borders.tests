import ./samples { draft_of }

fn part(from: Size, to: Size, repeat: Size) -> Part {
  Part { stretch: Stretch { from, to }, repeat }
}

expect find_body("x1231231yz".bytes) == part(1, 8, 3)
expect find_body("12121x".bytes) == part(0, 5, 2)
expect find_body("x111".bytes) == part(1, 4, 1)
expect find_body("".bytes) is none and find_body("1".bytes) is none

test "there are no borders where the body is all of the threads, or no more than half" {
  expect find_body("1231231".bytes) is none
  expect find_body("abc121212xyz".bytes) is none
  expect find_body("abc121212xy".bytes) == part(3, 9, 2)
}

test "of two stretches that are equally long, the first is the body" {
  expect find_body("1111212".bytes) == part(0, 4, 1)
  expect find_body("1212222".bytes) == part(0, 4, 2)
  expect find_body("1121212212".bytes) == part(1, 7, 2)
}

test "a band of another color is a border, though its pedals carry on the twill" {
  var picks = draft_of("1", "1", "1 2 3 4 ".repeat(5)).picks
  expect find_body(picks) is none

  for y in 0..6 { picks[y].color = 3 }
  expect find_body(picks) == part(6, 20, 4)
}

test "each border is shortened to its own repeat, and an empty one is left out" {
  expect split("ababa123123123xyz".bytes, Stretch { from: 5, to: 14 })
    == [part(0, 5, 2), part(5, 14, 3), part(14, 17, 3)]
  expect split("1212x".bytes, Stretch { from: 0, to: 4 }) == [part(0, 4, 2), part(4, 5, 1)]
  expect split("x1212".bytes, Stretch { from: 1, to: 5 }) == [part(0, 1, 1), part(1, 5, 2)]
}

// Tries every stretch, from the longest down and then from the first on.
fn body_by_trial(threads: [Int]) -> Part? {
  for size in reverse threads.size / 2 + 1..threads.size + 1 {
    for from in 0..=threads.size - size {
      for repeat in 1..size / 2 + 1 {
        if threads[from..from + size - repeat] != threads[from + repeat..from + size] { continue }
        return if size == threads.size { none } else { part(from, from + size, repeat) }
      }
    }
  }

  none
}

test "every short run of two or three kinds of thread has the body that trying all finds" {
  (kinds, most) = each((2, 14), (3, 9))
  for size in 0..=most {
    for digits in 0..kinds.pow(size) {
      threads = List.filled_by(size, at => digits / kinds.pow(at) % kinds)
      expect find_body(threads) == body_by_trial(threads)
    }
  }
}

test "the body of a million threads is found quickly" {
  tabby = "12".repeat(200_000)
  expect find_body("x{tabby}3{tabby}3{tabby[..200_000]}y".bytes) == part(1, 1_000_003, 400_001)
}
