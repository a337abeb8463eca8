// The sections of a WIF file, and the kinds of value in them. WIF ignores the case of names.
import ./ini { Entry, Section }
import ./wif_names { known_sections }

// The file is INI, but doesn't describe one cloth.
pub data BadDraft { reason: Text }

pub type Sections { by_name: Map<Text, Section> }

// Leaves out the sections that [CONTENTS] switches off.
pub fn Sections.new(all: [Section]) -> Sections {
  var sections = Sections { by_name: Map() }
  for section in all {
    name = section.name.upper_ascii()
    if sections.by_name.has(name) { fail BadDraft { reason: "there are two [{name}] sections" } }
    sections.by_name[name] = section
  }

  for name in sections.by_name.keys() {
    if known_sections.get(name) == :header { continue }
    if sections.flag("CONTENTS", name) == false { sections.by_name.retain((key, _) => key != name) }
  }

  sections
}

// They're in the file's order and spelling.
pub fn Sections.names(self) -> List<Text> { @by_name.map((_, section) => section.name) }

pub fn Sections.has(self, section: Str) -> Bool { @by_name.has(section) }

// A missing section has none.
pub fn Sections.entries(self, section: Str) -> [Entry] {
  found = @by_name.get(section) else return []
  found.entries
}

// Returns none if the key is missing or has no value.
pub fn Sections.text(self, section: Str, key: Str) -> Text? {
  match @entries(section).filter(entry => entry.key.equals_no_case_ascii(key)) {
    [] => none
    [entry] => if entry.value.is_empty() { none } else { entry.value }
    else => fail BadDraft { reason: "[{section}] gives {key} twice" }
  }
}

// A comment may follow any value that isn't free text.
fn without_comment(value: Str) -> Str { value.cut(';').0.trim() }

pub fn Sections.value(self, section: Str, key: Str) -> Text? {
  text = try @text(section, key)
  value = without_comment(text)
  if value.is_empty() { none } else { value }
}

pub fn Sections.flag(self, section: Str, key: Str) -> Bool? {
  value = try @value(section, key)
  match value.lower_ascii() {
    "true" | "yes" | "on" | "1" => true
    "false" | "no" | "off" | "0" => false
    else => fail BadDraft { reason: "[{section}] {key} should be true or false, not '{value}'" }
  }
}

pub fn parse_number(text: Str, place: Str) -> Int {
  if text.to_int() is some(number) and number >= 0 { return number }
  fail BadDraft { reason: "{place} should be a whole number, not '{text}'" }
}

pub fn Sections.number(self, section: Str, key: Str) -> Int? {
  value = try @value(section, key)
  parse_number(value, "[{section}] {key}")
}

// Reads a section whose keys are numbers.
pub fn Sections.numbered(self, section: Str) -> Map<Int, Text> {
  var values = Map<Int, Text>()
  for entry in @entries(section) {
    number = parse_number(entry.key, "each key of [{section}]")
    if values.has(number) { fail BadDraft { reason: "[{section}] gives {number} twice" } }
    values[number] = without_comment(entry.value)
  }

  values
}

// Returns the highest key of such a section, or 0 if it has no lines.
pub fn Sections.last_key(self, section: Str) -> Int { @numbered(section).keys().max() else 0 }

// How many shafts, pedals, ends or picks a draft has.
pub data Count { size: Int, noun: Text }

fn Count.check(self, number: Int, section: Str) {
  if not (1 <= number <= @size) {
    fail BadDraft { reason: "[{section}] names {@noun} {number}, but the draft has {@size}" }
  }
}

// Reads a section of lines such as 3=1,4. The lists come sorted and without repeats, and without 0,
// which stands for none. With no count of the items, any number will do.
pub fn Sections.lists(self, section: Str, keys: Count, items: Count?) -> Map<Int, List<Int>> {
  var lists = Map<Int, List<Int>>()
  for key, value in @numbered(section) {
    var list = List<Int>()
    for word in value.split(',') {
      if word.is_blank() { continue }
      number = parse_number(word.trim(), "each part of [{section}] {key}")
      if number == 0 { continue }
      if items is some(count) { count.check(number, section) }
      list.push(number)
    }

    if list.is_empty() { continue }
    keys.check(key, section)
    list.sort()
    list.dedup()
    lists[key] = list
  }

  lists
}
