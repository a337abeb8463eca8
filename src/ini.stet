// Splits an INI file into sections with Python's configparser. ini.py answers the port.

pub data Entry { key: Text, value: Text }
pub data Section { name: Text, entries: List<Entry> }

// The file isn't in the INI format.
pub data NotIni { reason: Text }

pub port Ini {
  // Names keep their case, and everything stays in the file's order. A section whose name begins
  // with the word PRIVATE is left out unread.
  parse(file: [u8]) readonly -> List<Section> fails NotIni
}

pub fn format(sections: [Section]) -> Text {
  var text = ""
  for section in sections {
    if not text.is_empty() { text.add("\n") }
    text.add("[{section.name}]\n")
    for entry in section.entries { text.add("{entry.key}={entry.value}\n") }
  }

  text
}
