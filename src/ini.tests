// These tests call the real configparser, in its sandbox.

fn tidied(file: [u8]) -> Text { format(Ini.parse(file)) }

test "sections and entries keep their order and their case" {
  expect Ini.parse("[Zed]\nB = 1\na=2\n[Abe]\n") == [
    Section {
      name: "Zed",
      entries: [Entry { key: "B", value: "1" }, Entry { key: "a", value: "2" }],
    },
    Section { name: "Abe", entries: [] },
  ]
}

test "any kind of line ending is read" {
  end = each("\n", "\r\n", "\r")
  expect tidied("; hello{end}[A]{end}x=1{end}y=2{end}\x1a") == "[A]\nx=1\ny=2\n"
}

test "configparser's own extras are off" {
  expect tidied("[A]\nx=100% wool %(y)s\n") == "[A]\nx=100% wool %(y)s\n"
  expect tidied("[A]\nx=1\n   y=2\n") == "[A]\nx=1\ny=2\n"
  expect tidied("[DEFAULT]\nx=1\n[A]\n") == "[DEFAULT]\nx=1\n\n[A]\n"
  expect tidied("[A] ; see [B]\nx:y=1\n") == "[A]\nx:y=1\n"
}

test "UTF-8, Windows-1252 and UTF-16 are read" {
  expect tidied("\u{feff}[Clò]") == "[Clò]\n"
  expect tidied(concat(["[Cl", [0xf2], "]"])) == "[Clò]\n"
  expect tidied(concat(["[Morag", [0x92], "s]"])) == "[Morag’s]\n"
  expect tidied([0xff, 0xfe, '[', 0, 0xf2, 0, ']', 0]) == "[ò]\n"
  expect tidied([0xfe, 0xff, 0, '[', 0, 0xf2, 0, ']']) == "[ò]\n"
}

test "a line that isn't INI is reported by its number" {
  expect Ini.parse("x=1") fails NotIni { reason: "line 1 comes before any [section]" }
  expect Ini.parse("[A]\n[A]") fails NotIni { reason: "line 2 starts [A] a second time" }
  expect Ini.parse("[A]\nx=1\nx=2") fails NotIni { reason: "line 3 gives x a second time in [A]" }
  expect Ini.parse("[A]\n\n[B") fails NotIni {
    reason: "line 3 is neither a [section] nor a key=value",
  }
}

test "any bytes are either read or refused" (junk: List<u8>) {
  _ = Ini.parse(concat([each("", "[A]\n", "[A]\n=\n"), junk])) catch _ { return }
}
