// Drafts for the other tests.
import ./draft { Draft, End, Pick, Shed }
import ./fitting { Fitted, fit }
import ./loom { Loom }
import ./wif { read_wif }

// Reads "1 23 0" as [[1], [2, 3], []].
pub fn groups(text: Str) -> List<List<Int>> {
  text.words().map(word => word.bytes.map(digit => Int(digit - '0')).filter(n => n != 0))
}

pub fn draft_of(threading: Str, tie_up: Str, treadling: Str, shed: Shed = :rising) -> Draft {
  var ties = Map<Int, List<Int>>()
  for at, shafts in groups(tie_up) { ties[at + 1] = shafts }
  Draft {
    shaft_count: groups("{threading} {tie_up}").flatten().max() else 0,
    pedal_count: ties.size,
    shed,
    ends: groups(threading).map(shafts => End { shafts }),
    picks: groups(treadling).map(pedals => Pick { pedals }),
    tie_up: ties,
  }
}

pub fn twill() -> Draft { draft_of("1 2 3 4", "12 23 34 14", "1 2 3 4") }

// Shows each pick as a word, with | where the warp is on top.
pub fn picture(draft: Draft) -> Text {
  var rows = List<Text>()
  for pick in draft.picks {
    var row = ""
    for is_warp in draft.row(pick) {
      row.push(if is_warp { '|' } else { '-' })
    }

    rows.push(row)
  }

  rows.join(" ")
}

// A twill with one dark end and one dark pick, which has every section that bears on the cloth.
pub const twill_file = """
  [WIF]
  Version=1.1
  [CONTENTS]
  THREADING=yes
  [TEXT]
  Title=Twill; 100% wool
  [COLOR PALETTE]
  Range=0,255
  [COLOR TABLE]
  1=250,250,240
  2=40,30,20
  [WEAVING]
  Shafts=4
  Treadles=4
  [WARP]
  Threads=4
  Color=1
  [WEFT]
  Threads=4
  Color=1
  [WARP COLORS]
  2=2
  [WEFT COLORS]
  3=2
  [THREADING]
  1=1
  2=2
  3=3
  4=4
  [TIEUP]
  1=1,2
  2=2,3
  3=3,4
  4=1,4
  [TREADLING]
  1=1
  2=2
  3=3
  4=4

  """

// This is written out from README.md's list of names, and mustn't use `known_sections`.
pub fn sections_to_keep() -> List<Text> {
  var names: List<Text> = ["TEXT", "NOTES", "COLOR PALETTE", "COLOR TABLE"]
  for side in ["WARP", "WEFT"] {
    for kind in ["COLORS", "SYMBOLS", "SYMBOL PALETTE", "SYMBOL TABLE"] {
      names.push("{side} {kind}")
    }

    for kind in ["SPACING", "THICKNESS"] { names.append(["{side} {kind}", "{side} {kind} ZOOM"]) }
  }

  names
}

// What the weaver may say of the loom's shed.
pub const shed_options: List<Shed?> = [none, some(:rising), some(:sinking)]

pub type Number = Int where 1 <= it <= 6
pub type Dye = Int where 1 <= it <= 2

// A small draft for a test to generate. Its numbers are few, so that they often coincide.
pub data Sketch {
  shed: Shed,
  ends: List<(List<Number>, Dye)>,
  picks: List<(List<Number>, Dye)>,
  ties: [[Bool; 6]; 6],
  most_shafts_per_end: Dye,
}

fn tidy(numbers: [Number]) -> List<Int> { Set.of(numbers.map(n => Int(n))).keys().sorted() }

pub fn Sketch.draft(self) -> Draft {
  var tie_up = Map<Int, List<Int>>(), ends = List<End>()
  for pedal, tied in @ties {
    tie_up[pedal + 1] = [1, 2, 3, 4, 5, 6].filter(n => tied[n - 1])
  }

  for (shafts, dye) in @ends {
    ends.push(End { shafts: tidy(shafts.first_items(@most_shafts_per_end)), color: Int(dye) })
  }

  picks =
    @picks.map(((pedals, dye)) => Pick { pedals: tidy(pedals.first_items(3)), color: Int(dye) })
  Draft { shaft_count: 6, pedal_count: 6, shed: @shed, ends, picks, tie_up }
}

pub type BorderSize = Int where 0 <= it <= 5

// A whole piece for a test to generate, whose borders are made of its sketch's own threads.
pub data Piece { sketch: Sketch, borders: [BorderSize; 4], has_blank_edges: Bool }

// Repeats up to four of the threads, cut short, between borders that are taken from the others.
fn between_borders<T: Copy>(threads: [T], first: Int, last: Int) -> List<T> {
  repeat = threads.first_items(4).list()
  spare = threads.reversed().first_items(2).list().repeat(5)
  spare.first_items(first).list()
    + repeat.repeat(3)
    + repeat.first_items(last).list()
    + threads.last_items(last).list()
}

pub fn Piece.draft(self) -> Draft {
  var draft = @sketch.draft()
  draft.ends = between_borders(draft.ends, @borders[0], @borders[1])
  draft.picks = between_borders(draft.picks, @borders[2], @borders[3])
  if @has_blank_edges {
    draft.ends.insert(0, End { shafts: [], color: 1 })
    draft.ends.push(End { shafts: [], color: 1 })
  }

  draft
}

// A twill between floating selvedges and tabby hems, with a stripe of color along one side.
pub fn towel() -> Draft {
  var draft = draft_of(
    "0 {"1 2 3 4 ".repeat(4)}1 2 3 4 0",
    "12 23 34 14 13 24",
    "5 6 ".repeat(10) + "1 2 3 4 ".repeat(7) + "5 6 5 6 5",
  )

  for x in 19..22 { draft.ends[x].color = 3 }
  draft
}

fn numbered_lines(values: [List<Int>]) -> Text {
  var text = ""
  for at, list in values { text.add("{at + 1}={list.map(n => "{n}").join(",")}\n") }
  text
}

// Writes a draft as another program might, without the real writer.
pub fn file_of(draft: Draft) -> Text {
  "[WIF]\n[WEAVING]\nShafts={draft.shaft_count}\nTreadles={draft.pedal_count}\n"
    + "Rising Shed={if draft.shed == :rising { "yes" } else { "no" }}\n"
    + "[THREADING]\n{numbered_lines(draft.ends.map(end => end.shafts))}"
    + "[TIEUP]\n{numbered_lines(draft.ties())}"
    + "[TREADLING]\n{numbered_lines(draft.picks.map(pick => pick.pedals))}"
    + "[WARP COLORS]\n{numbered_lines(draft.ends.map(end => [end.color].filter_map(c => c)))}"
    + "[WEFT COLORS]\n{numbered_lines(draft.picks.map(pick => [pick.color].filter_map(c => c)))}"
}

pub const home_loom = Loom { shafts: 4, pedals: 6 }

pub fn fit_draft(draft: Draft, loom: Loom = home_loom) -> Fitted {
  fit(read_wif(file_of(draft)), loom)
}
