// Tells the weaver why a draft won't fit.
import ./loom { Loom }
import ./pedals { TooFewPedals }
import ./shaft_table { shaft_table }
import ./shafts { Rethreaded }

pub fn explain_shafts(fewest: Rethreaded, loom: Loom) -> Text {
  var text = "it needs {fewest.draft.shaft_count} shafts, and the loom has {loom.shafts}. "
    + "No two of these always move together:\n"
    + shaft_table(fewest.draft, fewest.sources).trim_end()
  if fewest.sources.find_where(source => source.any(group => group.is_empty())) is some(at) {
    text.add("\nShaft {at + 1} has the ends that were on no shaft. ")
    text.add("With a {fewest.draft.shed.name} shed, every pick has to move them.")
  }

  text
}

pub fn explain_pedals(shortage: TooFewPedals, loom: Loom) -> Text {
  advice = match shortage.obstacle {
    :one_foot => "Pressing two at once (--feet 2) may take fewer."
    :no_skeleton => "No tie-up makes up for that by pressing two at once."
    :search_gave_up =>
      "A search for a tie-up that presses two at once gave up, so there may be one."
  }

  "the shafts fit, but it needs {shortage.lifts} pedals to weave with one at a time, "
    + "and the loom has {loom.pedals}. {advice}"
}
