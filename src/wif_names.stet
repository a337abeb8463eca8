// The names of the WIF sections and keys that this program knows, in capitals.

// What a section is for. The cloth is read from some. Those that are kept are copied to the fitted
// draft, since they don't mention shafts or pedals, and so hold for any draft of the same cloth.
pub table Role | is_cloth: Bool | is_kept: Bool {
  header       | false          | false
  weave        | true           | false
  colors       | true           | true
  notes        | false          | true
  symbols      | false          | true
  end_sizes    | false          | true
  pick_sizes   | false          | true
}

// A file that has lost several of the cloth's sections is refused for the first one here.
pub const known_sections: Map<Text, Role> = Map.of_pairs([
  ("WIF", :header),
  ("CONTENTS", :header),
  ("WEAVING", :weave),
  ("WARP", :weave),
  ("WEFT", :weave),
  ("THREADING", :weave),
  ("TIEUP", :weave),
  ("TREADLING", :weave),
  ("LIFTPLAN", :weave),
  ("COLOR PALETTE", :colors),
  ("COLOR TABLE", :colors),
  ("WARP COLORS", :colors),
  ("WEFT COLORS", :colors),
  ("TEXT", :notes),
  ("NOTES", :notes),
  ("WARP SYMBOLS", :symbols),
  ("WARP SYMBOL PALETTE", :symbols),
  ("WARP SYMBOL TABLE", :symbols),
  ("WEFT SYMBOLS", :symbols),
  ("WEFT SYMBOL PALETTE", :symbols),
  ("WEFT SYMBOL TABLE", :symbols),
  ("WARP SPACING", :end_sizes),
  ("WARP SPACING ZOOM", :end_sizes),
  ("WARP THICKNESS", :end_sizes),
  ("WARP THICKNESS ZOOM", :end_sizes),
  ("WEFT SPACING", :pick_sizes),
  ("WEFT SPACING ZOOM", :pick_sizes),
  ("WEFT THICKNESS", :pick_sizes),
  ("WEFT THICKNESS ZOOM", :pick_sizes),
])

const weaving_keys: List<Text> = ["SHAFTS", "TREADLES", "RISING SHED"]

const side_keys: List<Text> = [
  "THREADS",
  "COLOR",
  "UNITS",
  "SPACING",
  "THICKNESS",
  "SPACING ZOOM",
  "THICKNESS ZOOM",
  "SYMBOL",
  "SYMBOL NUMBER",
]

// Returns none for a section whose keys aren't checked.
pub fn known_keys(section: Str) -> [Text]? {
  match section {
    "WEAVING" => weaving_keys
    "WARP" | "WEFT" => side_keys
    else => none
  }
}
