// Reads partners.ini, and says whose a file is.
import unicode
import ./formats { Column, DateForm, DecimalMark, Format, Heading, Separator, is_same_heading }

// `line` counts from 1.
pub data Mistake { line: Int, reason: Text }

// Whether the file `name` is anywhere in `folder`, which is directly below the drop folder.
spec fn is_in_folder(name: Str, folder: Str) -> Bool {
  not folder.bytes.has('/') and name.starts_with(folder) and name.bytes.get(folder.size) == '/'
}

fn top_folder(name: Str) -> Str? {
  claim every candidate: Text { (result == candidate) == is_in_folder(name, candidate) }

  (folder, some(_)) = name.cut('/') else return none
  folder
}

pub fn owner(partners: Set<Text>, name: Str) -> Text? {
  claim every partner: Text {
    (result == partner) == (partners.has(partner) and is_in_folder(name, partner))
  }

  folder = try top_folder(name)
  if partners.has(folder) { folder } else { none }
}

pub fn format_for(declared: Map<Text, Format>, name: Str) -> Format {
  claim every partner, own in declared {
    if is_in_folder(name, partner) { result == own }
  }

  claim result == (Format {}) or any partner, _ in declared { is_in_folder(name, partner) }

  if top_folder(name) is some(folder) and declared.get(folder) is some(format) {
    format
  } else {
    Format {}
  }
}

// `lines` says where each setting was given.
type Section { format: Format = Format {}, lines: Map<Text, Int> = Map() }

data Setting { line: Int, name: Str, value: Str }

const malformed = "expected [partner] or setting = value"

// Returns the format of each partner that `text` declares, or fails with a Mistake.
pub fn parse(text: Str) -> Map<Text, Format> {
  var sections = Map<Text, Section>(), current: Str? = none
  for at, untrimmed in text.trim_prefix("\u{feff}").lines() {
    (line, content) = (at + 1, unicode.trim(untrimmed))
    if content.is_empty() or content.starts_with("#") { continue }

    if content.starts_with("[") {
      name = section_name(content) else fail Mistake { line, reason: malformed }
      if name.is_empty() { fail Mistake { line, reason: "the section has no name" } }
      if name.has('/') {
        fail Mistake { line, reason: "a section's name can't have /" }
      }

      if sections.has(name) {
        fail Mistake { line, reason: "the section [{name}] is repeated" }
      }

      sections[name] = Section {}
      current = name
    } else {
      (name, some(value)) = content.cut('=') else fail Mistake { line, reason: malformed }
      partner = current else fail Mistake { line, reason: "a setting comes before any section" }
      sections[partner].set(Setting { line, name: unicode.trim(name), value: unicode.trim(value) })
    }
  }

  var declared = Map<Text, Format>()
  for partner, section in sections {
    section.check_headings()
    declared[partner] = section.format
  }

  declared
}

// Returns none unless the line ends at the ] that matches its opening [.
fn section_name(content: Str) -> Str? {
  name = try (try content.strip_prefix("[")).strip_suffix("]")
  var depth = 0
  for byte in name.bytes {
    if byte == '[' { depth += 1 }
    if byte == ']' { depth -= 1 }
    if depth < 0 { return none }
  }

  if depth == 0 { unicode.trim(name) } else { none }
}

fn Section.set(edit self, setting: Setting) {
  Setting { line, name, value } = setting
  if @lines.has(name) {
    fail Mistake { line, reason: "{name} is repeated in this section" }
  }

  @lines[name] = line

  match name {
    "separator" => @format.separator = setting.choose(Separator.all, choice => choice.name)
    "decimal" => @format.decimal = setting.choose(DecimalMark.all, choice => choice.name)
    "dates" => @format.dates = setting.choose(DateForm.all, choice => choice.pattern)
    else => {
      column = Column.from_name(name)
        else fail Mistake { line, reason: "unknown setting \"{name}\"" }
      if value.is_empty() {
        fail Mistake { line, reason: "the heading for {name} is empty" }
      }

      @format.headings.push(Heading { column, text: value })
    }
  }
}

fn Setting.choose<T: Plain>(self, choices: [T], spell: fn(T) -> Text) -> T {
  spellings = choices.map(spell)
  if spellings.find_where(spelling => spelling == @value) is some(at) { return choices[at] }
  fail Mistake { line: @line, reason: "{@name} must be one of {spellings.join(", ")}" }
}

// This needs the whole section, since two columns may swap their names.
fn Section.check_headings(self) {
  for own in @format.headings {
    line = @lines[own.column.name]
    for other in Column.all {
      is_earlier = not @lines.has(other.name) or @lines[other.name] < line
      if is_earlier and is_same_heading(own.text, @format.heading(other)) {
        fail Mistake { line, reason: "{own.column.name} has the same heading as {other.name}" }
      }
    }
  }
}
