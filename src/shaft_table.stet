// The table of shafts, which is on the sheet and in a refusal for too few of them.
import unicode
import ./draft { Draft, End }
import ./shafts { Group }

// An end that's on several shafts takes a heddle on each of them.
fn count_heddles(ends: [End], shaft_count: Size) -> List<Int> {
  claim result.size == shaft_count
  claim every at, heddles in result {
    heddles == ends.sum(end => end.shafts.count(shaft => shaft == at + 1))
  }

  var heddles = List.filled(shaft_count, 0)
  for end in ends {
    for shaft in end.shafts { heddles[shaft - 1] += 1 }
  }

  heddles
}

// Lists each shaft with its count of heddles and the old shafts that it replaces.
pub fn shaft_table(draft: Draft, sources: [List<Group>]) -> Text {
  heddles = count_heddles(draft.ends, sources.size)
  var rows: List<List<Text>> = [["Shaft", "Heddles", "Old shafts"]]
  for at, source in sources {
    rows.push(["{at + 1}", "{heddles[at]}", source.map(group_name).join(", ")])
  }

  unicode.format_table(rows, [:right, :right])
}

fn group_name(group: Group) -> Text {
  if group.is_empty() { "none" } else { group.map(shaft => "{shaft}").join("+") }
}
