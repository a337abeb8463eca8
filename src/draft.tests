import ./samples { draft_of, picture, twill }

expect picture(twill()) == "||-- -||- --|| |--|"

test "a sinking shed puts the moved ends underneath" {
  expect picture(draft_of("1 2 3 0", "1 23", "1 2 0", :sinking)) == "-||| |--| ||||"
}

test "an end moves with any of its shafts, and a pick with any of its pedals" {
  expect picture(draft_of("1 2 12 3 0", "1 2 3", "1 2 13 0")) == "|-|-- -||-- |-||- -----"
}

test "different drafts can weave the same cloth" {
  expect twill().weaves_same_cloth_as(draft_of("4 3 2 1", "1 2 3 4", "34 23 12 14"))
  expect twill().weaves_same_cloth_as(draft_of("1 2 3 4", "34 14 12 23", "1 2 3 4", :sinking))
}

test "one difference makes another cloth" {
  var other = twill()
  match each(0..6) {
    0 => other.tie_up[4] = [1]
    1 => other.ends[3].color = 1
    2 => other.picks[3].color = 1
    3 => other.palette.colors[1] = "0,0,0"
    4 => other.ends.truncate(3)
    else => other.picks.truncate(3)
  }

  expect not twill().weaves_same_cloth_as(other) and not other.weaves_same_cloth_as(twill())
}
