// The weaver's loom, and what it takes for a draft to fit it.
import ./draft { Draft, Shed }

pub type AtLeastOne = Int where it >= 1, "must be 1 or more"
pub type Feet = Int where 1 <= it <= 2, "must be 1 or 2"

pub data Loom {
  shafts: AtLeastOne,
  pedals: AtLeastOne,
  feet: Feet = 2,      // how many pedals may be pressed at once
  shed: Shed? = none,  // what its pedals do, if the weaver said
}

pub spec fn Loom.has_room_for(self, draft: Draft) -> Bool {
  draft.shaft_count <= @shafts
    and draft.pedal_count <= @pedals
    and (every end in draft.ends {
      every shaft in end.shafts { 1 <= shaft <= @shafts }
    })
    and (every pick in draft.picks {
      every pedal in pick.pedals { 1 <= pedal <= @pedals }
    })
    and (every pick in draft.picks { pick.pedals.size <= @feet })
    and every pedal, shafts in draft.tie_up {
      1 <= pedal <= @pedals and every shaft in shafts { 1 <= shaft <= @shafts }
    }
}

pub fn Loom.can_weave(self, draft: Draft) -> Bool {
  claim result == @has_room_for(draft)

  draft.shaft_count <= @shafts
    and draft.pedal_count <= @pedals
    and draft.ends.all(end => are_within(end.shafts, @shafts))
    and draft.picks.all(pick => pick.pedals.size <= @feet and are_within(pick.pedals, @pedals))
    and draft.tie_up.all((pedal, shafts) => 1 <= pedal <= @pedals and are_within(shafts, @shafts))
}

fn are_within(numbers: [Int], last: Int) -> Bool { numbers.all(number => 1 <= number <= last) }
