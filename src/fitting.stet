// Fits a draft to a loom. The new file is then read back and checked, and the claims say that no
// Fitted can skip that, whatever the other modules and Python do.
import ./draft { BlankRule, Draft, is_same_cloth }
import ./loom { Loom }
import ./pedals { derive_pedals }
import ./shafts { Group, Rethreaded, combine_shafts }
import ./wif { Wif, read_wif }
import ./wif_writer { write_wif }

pub type Fitted {
  pub readonly original: Draft,
  pub readonly loom: Loom,
  pub readonly file: Text,
  pub readonly draft: Draft,                // as it was read back from the file
  pub readonly sources: List<List<Group>>,  // the old shafts that each new one replaces
}
  claim is_same_cloth(@original, @draft)
  claim @loom.has_room_for(@draft)
  claim @draft.shed == (@loom.shed else @original.shed)

pub fn Fitted.blank_rule(self) -> BlankRule {
  // By this rule, the fitted draft's blanks are just the threads that are blank in either draft.
  claim every x, is_blank in @draft.blank_ends(result) {
    is_blank == (@original.blank_ends(:own_shed)[x] or @draft.blank_ends(:own_shed)[x])
  }

  claim every y, is_blank in @draft.blank_picks(result) {
    is_blank == (@original.blank_picks(:own_shed)[y] or @draft.blank_picks(:own_shed)[y])
  }

  if @draft.shed == @original.shed { :own_shed } else { :either_shed }
}

pub data TooFewShafts { fewest: Rethreaded }

// No pick moves any end, so the threads don't make a cloth.
pub data NothingWoven {}

// The new file isn't what it should be, which is a bug in this program.
pub data FailedCheck {}

pub fn fit(source: Wif, loom: Loom) -> Fitted {
  claim if succeeds {
    identical(result.original, source.draft) and result.loom == loom
  }

  claim if succeeds {
    any read_wif(file) returned read_back {
      file == result.file.bytes and identical(read_back.draft, result.draft)
    }
  }

  // Some end has to move with the draft's own shed, and some end with the loom's.
  if not source.draft.find_blank_ends(:own_shed).has(false) { fail NothingWoven {} }
  rethreaded = combine_shafts(source.draft, loom.shafts, loom.shed)
  if rethreaded.draft.shaft_count == 0 { fail NothingWoven {} }
  if rethreaded.draft.shaft_count > loom.shafts { fail TooFewShafts { fewest: rethreaded } }

  file = write_wif(derive_pedals(rethreaded.draft, loom), source.sections)
  draft = read_wif(file).draft catch _ { fail FailedCheck {} }
  if draft.shed != (loom.shed else source.draft.shed) { fail FailedCheck {} }
  if not source.draft.weaves_same_cloth_as(draft) or not loom.can_weave(draft) {
    fail FailedCheck {}
  }

  Fitted { original: source.draft, loom, file, draft, sources: rethreaded.sources }
}
