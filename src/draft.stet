// A weaving draft, and the cloth that it makes. An *end* is a lengthwise (warp) thread, and
// a *pick* is a crosswise (weft) one. Shafts, pedals and colors have the numbers that a weaver
// uses, which start at 1. Ends and picks are positions in a list, which start at 0.

// A pedal either raises its shafts or sinks them.
pub type Shed = rising | sinking

// An end is usually on one shaft, but it may be on several or on none.
pub data End { shafts: List<Int>, color: Int? = none }
pub data Pick { pedals: List<Int>, color: Int? = none }

// Colors are only carried along, so their red, green and blue stay as the file wrote them.
pub data Palette { range: Text? = none, colors: Map<Int, Text> = Map() }

pub data Draft {
  shaft_count: Int,
  pedal_count: Int,
  shed: Shed = :rising,
  ends: List<End>,
  picks: List<Pick>,
  tie_up: Map<Int, List<Int>>,  // the shafts that are tied to each pedal
  palette: Palette = Palette {},
}

pub spec fn Draft.is_tied(self, pedal: Int, shaft: Int) -> Bool {
  @tie_up.get(pedal) is some(shafts) and shafts.has(shaft)
}

// What a crossing means on the loom: an end moves if a pressed pedal is tied to one of its shafts.
pub spec fn Draft.is_moved(self, end: End, pick: Pick) -> Bool {
  any shaft in end.shafts {
    any pedal in pick.pedals { @is_tied(pedal, shaft) }
  }
}

pub spec fn Draft.has_warp_on_top(self, end: End, pick: Pick) -> Bool {
  if @shed == :rising { @is_moved(end, pick) } else { not @is_moved(end, pick) }
}

// Returns the shafts of each pedal in turn. A pedal that the tie-up leaves out has none.
pub fn Draft.ties(self) -> List<List<Int>> {
  List.filled_by(@pedal_count, at => @tie_up.get(at + 1) else [])
}

// Returns the shafts that move when these pedals are pressed together.
pub fn Draft.shafts_moved_by(self, pedals: [Int]) -> Set<Int> {
  claim every shaft: Int {
    result.has(shaft) == any pedal in pedals { @is_tied(pedal, shaft) }
  }

  var moved = Set<Int>()
  for pedal in pedals {
    if @tie_up.get(pedal) is some(shafts) { moved.extend(shafts) }
  }

  moved
}

// Returns, for each end, whether it lies on top of this pick.
pub fn Draft.row(self, pick: Pick) -> List<Bool> {
  claim result.size == @ends.size
  claim every at, end in @ends { result[at] == @has_warp_on_top(end, pick) }

  moved = @shafts_moved_by(pick.pedals)
  @ends.map(end => end.shafts.any(shaft => moved.has(shaft)) == (@shed == :rising))
}

// Returns, for each pick, whether this end lies on top of it.
pub fn Draft.column(self, end: End) -> List<Bool> {
  claim result.size == @picks.size
  claim every at, pick in @picks { result[at] == @has_warp_on_top(end, pick) }

  @picks.map(pick => @pick_moves(pick, end) == (@shed == :rising))
}

fn Draft.moves(self, pedal: Int, end: End) -> Bool {
  @tie_up.get(pedal) is some(tied) and end.shafts.any(shaft => tied.has(shaft))
}

fn Draft.pick_moves(self, pick: Pick, end: End) -> Bool {
  claim result == @is_moved(end, pick)

  pick.pedals.any(pedal => @moves(pedal, end))
}

// Which threads count as *blank*, as an empty dent or a spacer is. With a draft's own shed, they're
// the ends that no pick moves and the picks that move no end. With the other shed, they'd be the
// ends that every pick moves and the picks that move every end.
pub type BlankRule = own_shed | either_shed

// For each end, whether it's blank.
pub spec fn Draft.blank_ends(self, rule: BlankRule) -> [Bool] {
  @ends.map(end => {
    (every pick in @picks { not @is_moved(end, pick) })
      or (rule == :either_shed and every pick in @picks { @is_moved(end, pick) })
  })
}

// For each pick, whether it's blank.
pub spec fn Draft.blank_picks(self, rule: BlankRule) -> [Bool] {
  @picks.map(pick => {
    (every end in @ends { not @is_moved(end, pick) })
      or (rule == :either_shed and every end in @ends { @is_moved(end, pick) })
  })
}

pub fn Draft.find_blank_ends(self, rule: BlankRule) -> List<Bool> {
  claim result == @blank_ends(rule)

  moved = @shafts_moved_by(@picks.flat_map(pick => pick.pedals))
  @ends.map(end => {
    not end.shafts.any(shaft => moved.has(shaft))
      or (rule == :either_shed and @picks.all(pick => @pick_moves(pick, end)))
  })
}

pub fn Draft.find_blank_picks(self, rule: BlankRule) -> List<Bool> {
  claim result == @blank_picks(rule)

  // An end that's on all the threaded shafts moves whenever any end does.
  any_end = End { shafts: Set.of(@ends.flat_map(end => end.shafts)).keys() }
  prove every pick in @picks {
    @is_moved(any_end, pick) == any end in @ends { @is_moved(end, pick) }
  }

  @picks.map(pick => {
    not @pick_moves(pick, any_end)
      or (rule == :either_shed and @ends.all(end => @pick_moves(pick, end)))
  })
}

pub spec fn is_same_cloth(a: Draft, b: Draft) -> Bool {
  a.ends.size == b.ends.size
    and a.picks.size == b.picks.size
    and a.palette == b.palette
    and (every x in 0..a.ends.size { a.ends[x].color == b.ends[x].color })
    and (every y in 0..a.picks.size { a.picks[y].color == b.picks[y].color })
    and every y in 0..a.picks.size {
      every x in 0..a.ends.size {
        a.has_warp_on_top(a.ends[x], a.picks[y]) == b.has_warp_on_top(b.ends[x], b.picks[y])
      }
    }
}

pub fn Draft.weaves_same_cloth_as(self, other: Draft) -> Bool {
  claim result == is_same_cloth(self, other)

  if @ends.size != other.ends.size or @picks.size != other.picks.size { return false }
  if @palette != other.palette { return false }
  for x, end in @ends {
    if end.color != other.ends[x].color { return false }
  }

  for y, pick in @picks {
    if pick.color != other.picks[y].color { return false }
    if @row(pick) != other.row(other.picks[y]) { return false }
  }

  true
}
