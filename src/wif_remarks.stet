// What a WIF file says besides its draft, that the weaver is told of. None of it bears on the fit.
import printf
import ./wif_names { Role, known_keys, known_sections }
import ./wif_sections { Sections }

pub data Remarks {
  title: Text? = none,
  ignored: List<Ignored> = [],  // in the file's order

  // Whether some ends, and some picks, have a thickness or a spacing of their own.
  has_uneven_ends: Bool = false,
  has_uneven_picks: Bool = false,
}

// A section that's neither read nor kept, or else a key that a section shouldn't have. The names
// are spelled as in the file.
pub data Ignored { section: Text, key: Text? = none }

pub fn Ignored.warning(self) -> Text {
  key_in = if @key is some(key) { "{key} in " } else { "" }
  printf.replace_control_chars("Warning: ignored {key_in}[{@section}].")
}

pub fn read_remarks(sections: Sections) -> Remarks {
  Remarks {
    title: sections.text("TEXT", "Title"),
    ignored: find_ignored(sections),
    has_uneven_ends: has_lines_for(sections, :end_sizes),
    has_uneven_picks: has_lines_for(sections, :pick_sizes),
  }
}

fn find_ignored(sections: Sections) -> List<Ignored> {
  var ignored = List<Ignored>()
  for section in sections.names() {
    name = section.upper_ascii()
    if not known_sections.has(name) { ignored.push(Ignored { section }) }

    keys = known_keys(name) else continue
    for entry in sections.entries(name) {
      if not keys.has(entry.key.upper_ascii()) { ignored.push(Ignored { section, key: entry.key }) }
    }
  }

  ignored
}

fn has_lines_for(sections: Sections, role: Role) -> Bool {
  known_sections.any((name, known) => known == role and not sections.entries(name).is_empty())
}
