// Reads partners.ini, and says whose a file is.
import unicode

// `line` counts from 1.
pub data Mistake { line: Int, reason: Text }

// Returns the partner whose folder has the file `name`, which is a path below the drop folder.
pub fn owner(partners: Set<Text>, name: Str) -> Text? {
  (folder, some(_)) = name.cut('/') else return none
  if partners.has(folder) { folder } else { none }
}

// Returns the partners that `text` declares, or fails with a Mistake.
pub fn parse(text: Str) -> Set<Text> {
  var declared = Set<Text>()
  for at, untrimmed in text.trim_prefix("\u{feff}").lines() {
    (line, content) = (at + 1, unicode.trim(untrimmed))
    if content.is_empty() or content.starts_with("#") { continue }

    name = section_name(content) else fail Mistake { line, reason: "expected [partner]" }
    if name.is_empty() { fail Mistake { line, reason: "the section has no name" } }
    if name.has('/') {
      fail Mistake { line, reason: "a section's name can't have /" }
    }

    if declared.has(name) {
      fail Mistake { line, reason: "the section [{name}] is repeated" }
    }

    _ = declared.add(name)
  }

  declared
}

fn section_name(content: Str) -> Str? {
  unicode.trim(try (try content.strip_prefix("[")).strip_suffix("]"))
}
