// A WIF file says what its picks move by a tie-up and a treadling, by a liftplan, or by both. This
// chooses which of them to follow.
import ./draft { Draft }
import ./wif_sections { BadDraft, Count, Sections }

// The maps leave out a pedal that's tied to no shaft, and a pick that presses no pedal.
pub type Treadling { pedal_count: Int?, tie_up: Map<Int, List<Int>>, presses: Map<Int, List<Int>> }

// The map leaves out a pick that moves no shaft.
pub type Liftplan { lifts: Map<Int, List<Int>> }

pub type Moves = treadled(Treadling) | lifted(Liftplan) | both(Treadling, Liftplan)

pub data Plan {
  moves: Moves,
  pick_count: Int,
  checked_picks: Int,  // These may include an unused liftplan's, which are checked but not woven.
}

// How many picks there are by the treadling, by the liftplan, and by whichever is longer.
pub type PickCounts { treadled: Int, lifted: Int, listed: Int }

// If the file doesn't say how many picks there are, they run to the last one that's listed.
pub fn count_picks(sections: Sections) -> PickCounts {
  last_treadled = sections.last_key("TREADLING")
  last_lifted = sections.last_key("LIFTPLAN")
  given = sections.number("WEFT", "Threads")
  (treadled, lifted) = (given else last_treadled, given else last_lifted)
  listed = max(treadled, lifted)
  if listed == 0 { fail BadDraft { reason: "[WEFT] has no threads" } }
  PickCounts { treadled, lifted, listed }
}

// Some programs fill the one that they don't use with zeros. So one that moves no shaft gives way
// to one that does, and its lines aren't picks.
pub fn choose_plan(sections: Sections, shafts: Count, counts: PickCounts) -> Plan {
  picks = Count { size: counts.listed, noun: "pick" }
  given = (read_treadling(sections, shafts, picks), read_liftplan(sections, shafts, picks))
  (moves, pick_count) = match take given {
    (some(treadling), some(liftplan)) if treadling.moves_a_shaft() and liftplan.moves_a_shaft() =>
      (Moves.both(treadling, liftplan), counts.listed)
    (some(treadling), _) if treadling.moves_a_shaft() =>
      (Moves.treadled(treadling), counts.treadled)
    (_, some(liftplan)) if liftplan.moves_a_shaft() => (Moves.lifted(liftplan), counts.lifted)

    // Nothing moves, so this draft can be read but not fitted.
    (some(treadling), _) => (Moves.treadled(treadling), counts.listed)
    (none, some(liftplan)) => (Moves.lifted(liftplan), counts.listed)
    (none, none) => fail BadDraft {
      reason: "there's no [LIFTPLAN], and no [TREADLING] with a [TIEUP]",
    }
  }

  checked_picks = if moves is :lifted(_) { pick_count } else { counts.listed }
  Plan { moves, pick_count, checked_picks }
}

// Returns none unless the tie-up and the treadling both have lines.
fn read_treadling(sections: Sections, shafts: Count, picks: Count) -> Treadling? {
  last_tied = sections.numbered("TIEUP").keys().max() else return none
  if sections.entries("TREADLING").is_empty() { return none }

  pedal_count = sections.number("WEAVING", "Treadles")
  pedals = pedal_count.map(size => Count { size, noun: "treadle" })
  Treadling {
    pedal_count,
    tie_up: sections.lists("TIEUP", pedals else Count { size: last_tied, noun: "treadle" }, shafts),
    presses: sections.lists("TREADLING", picks, pedals),
  }
}

// Returns none if it has no lines.
fn read_liftplan(sections: Sections, shafts: Count, picks: Count) -> Liftplan? {
  if sections.entries("LIFTPLAN").is_empty() { return none }
  Liftplan { lifts: sections.lists("LIFTPLAN", picks, shafts) }
}

fn Treadling.moves_a_shaft(self) -> Bool {
  @presses.any((_, pedals) => pedals.any(pedal => @tie_up.has(pedal)))
}

fn Liftplan.moves_a_shaft(self) -> Bool { not @lifts.is_empty() }

// Gives pedals and a tie-up to a draft that has none yet.
pub fn Moves.applied_to(self, threaded: Draft) -> Draft {
  match self {
    :treadled(treadling) => treadling.applied_to(threaded)
    :lifted(liftplan) => liftplan.applied_to(threaded)
    :both(treadling, liftplan) => {
      treadled = treadling.applied_to(threaded)
      check_picks_agree(treadled, liftplan.applied_to(threaded))
      treadled
    }
  }
}

// Only a treadling that's used has to give its count of pedals.
fn Treadling.applied_to(self, threaded: Draft) -> Draft {
  pedal_count = @pedal_count else fail BadDraft { reason: "[WEAVING] has no Treadles" }
  var draft = Draft { ..threaded, pedal_count, tie_up: @tie_up }
  for pick, pressed in @presses { draft.picks[pick - 1].pedals = pressed }
  draft
}

// A liftplan lists the shafts of each pick, which is like giving each pick a pedal of its own.
fn Liftplan.applied_to(self, threaded: Draft) -> Draft {
  var draft = Draft { ..threaded, pedal_count: threaded.picks.size, tie_up: @lifts }
  for y in 0..draft.picks.size { draft.picks[y].pedals = [y + 1] }
  draft
}

fn check_picks_agree(treadled: Draft, lifted: Draft) {
  for y, pick in treadled.picks {
    if treadled.row(pick) != lifted.row(lifted.picks[y]) {
      fail BadDraft {
        reason: "[TREADLING] and [LIFTPLAN] weave different cloth, first at pick {y + 1}",
      }
    }
  }
}
