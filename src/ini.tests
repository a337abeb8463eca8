// These tests call the real configparser, in its sandbox.

fn tidied(file: [u8]) -> Text { format(Ini.parse(file)) }

test "sections and entries keep their order and their case" {
  expect Ini.parse("[Zed]\nB = 1\na=2\n[Abe]\n") == [
    Section {
      name: "Zed",
      entries: [Entry { key: "B", value: "1" }, Entry { key: "a", value: "2" }],
    },
    Section { name: "Abe", entries: [] },
  ]
}

test "any kind of line ending is read" {
  end = each("\n", "\r\n", "\r")
  expect tidied("; hello{end}[A]{end}x=1{end}y=2{end}\x1a") == "[A]\nx=1\ny=2\n"
}

test "configparser's own extras are off" {
  expect tidied("[A]\nx=100% wool %(y)s\n") == "[A]\nx=100% wool %(y)s\n"
  expect tidied("[A]\nx=1\n   y=2\n") == "[A]\nx=1\ny=2\n"
  expect tidied("[DEFAULT]\nx=1\n[A]\n") == "[DEFAULT]\nx=1\n\n[A]\n"
  expect tidied("[A] ; see [B]\nx:y=1\n") == "[A]\nx:y=1\n"
}

test "UTF-8, Windows-1252 and UTF-16 are read" {
  expect tidied("\u{feff}[Clò]") == "[Clò]\n"
  expect tidied(concat(["[Cl", [0xf2], "]"])) == "[Clò]\n"
  expect tidied(concat(["[Morag", [0x92], "s]"])) == "[Morag’s]\n"
  expect tidied([0xff, 0xfe, '[', 0, 0xf2, 0, ']', 0]) == "[ò]\n"
  expect tidied([0xfe, 0xff, 0, '[', 0, 0xf2, 0, ']']) == "[ò]\n"
}

test "a line that isn't INI is reported by its number" {
  expect Ini.parse("x=1") fails NotIni { reason: "line 1 comes before any [section]" }
  expect Ini.parse("[A]\n[A]") fails NotIni { reason: "line 2 starts [A] a second time" }
  expect Ini.parse("[A]\nx=1\nx=2") fails NotIni { reason: "line 3 gives x a second time in [A]" }
  expect Ini.parse("[A]\n\n[B") fails NotIni {
    reason: "line 3 is neither a [section] nor a key=value",
  }
}

table Line      | text: Str {
  heading       | "[A]"
  other_heading | "[B] x=1"
  entry         | "x = 1"
  other_entry   | "[y="
  comment       | " ; x"
  hash_comment  | "#=1"
  blank         | " "
  free_text     | "x: 1"
  keyless       | "=1"
  nameless      | "[]"
}

test "the first bad line is the one that's named, whatever comes after it" (lines: List<Line>) {
  file = lines.map(line => "{line.text}\n").join("")
  var section: Str? = none, seen = Set<Line>(), keys = Set<Line>()
  for at, line in lines {
    var reason = ""
    match line {
      :comment | :hash_comment | :blank => {}
      :heading | :other_heading => {
        name = if line == :heading { "A" } else { "B" }
        if seen.has(line) { reason = "starts [{name}] a second time" }
        seen.add(line)
        section = name
        keys = Set()
      }
      :entry | :other_entry | :free_text | :keyless | :nameless if section is none =>
        reason = "comes before any [section]"
      :entry | :other_entry => {
        key = if line == :entry { "x" } else { "[y" }
        if keys.has(line) { reason = "gives {key} a second time in [{section else ""}]" }
        keys.add(line)
      }
      :free_text | :keyless | :nameless => reason = "is neither a [section] nor a key=value"
    }

    if reason.is_empty() { continue }
    expect Ini.parse(file) fails NotIni { reason: "line {at + 1} {reason}" }
    return
  }

  expect Ini.parse(file).size == seen.size
}

test "any bytes are either read or refused" (junk: List<u8>) {
  _ = Ini.parse(concat([each("", "[A]\n", "[A]\n=\n"), junk])) catch _ { return }
}
