// Decides what each arrival does, and so which files are in force.
import ./arrivals { Arrival }
import ./master { Origin }

// `file` numbers a file. It's the same after a rename, or a second upload under the same name.
pub data Entry { file: Int, arrival: Arrival }

// Contents that were imported. They're in force until a correction replaces them.
pub data Import { file: Int, name: Text, replaced_by: Int? = none }

pub type Outcome =
  | imported(replaced: Int?)
  // `kept` is another file that this name stood for, and that stays in force.
  | duplicate(original: Int, kept: Int?)
  | rejected
  | withdrawn  // A Standing never receives such an entry.

pub type Standing {
  pub readonly imports: Map<Text, Import> = Map(),  // by digest, oldest first
  pub readonly current: Map<Text, Text> = Map(),    // the digest that each name stands for
}

pub fn Standing.new() -> Standing { Standing {} }

pub fn Standing.is_in_force(self, digest: Str) -> Bool {
  @imports.get(digest) is some(known) and known.replaced_by is none
}

// The files whose rows make up the table, oldest first.
pub fn Standing.in_force(self) -> List<Origin> {
  claim every origin in result { @is_in_force(origin.digest) }
  claim every digest, _ in @imports {
    if @is_in_force(digest) {
      any origin in result { origin.digest == digest }
    }
  }

  // They're in the order that they were imported in, and each has the name that it came under.
  claim result
    == @imports.entry_list()
      .filter(known => known.value.replaced_by is none)
      .map(known => Origin { name: known.value.name, digest: known.key })

  @imports.filter_map((digest, known) => {
    if known.replaced_by is none { Origin { name: known.name, digest } } else { none }
  })
}

pub fn Standing.receive(edit self, entry: Entry) -> Outcome {
  spec name = entry.arrival.seen.name
  spec digest = entry.arrival.seen.digest
  spec is_repeat = (old @imports).has(digest)
  spec is_taken = entry.arrival.is_acceptable() and not is_repeat

  // Contents are imported once, and a file with too many bad rows changes nothing.
  claim if is_repeat {
    result is :duplicate(_, _) and identical(@imports, old @imports)
  }

  claim if not is_repeat and not is_taken { result is :rejected and identical(self, old self) }

  // Any other file comes into force under its name, if it has rows.
  claim if is_taken { result is :imported(_) }
  claim if is_taken and not entry.arrival.has_no_rows() {
    @imports.get(digest) == Import { file: entry.file, name } and @current.get(name) == digest
  }

  // It displaces its predecessor. Nothing else leaves the table, and nothing comes back.
  claim every other: Text {
    other == digest
      or @is_in_force(other)
        == ((old self).is_in_force(other) and not (is_taken and (old @current).get(name) == other))
  }

  // It doesn't change what another name stands for.
  claim every other: Text {
    other == name or @current.get(other) == (old @current).get(other)
  }

  // Its own name changes hands only to new rows, or to a file in force that was renamed.
  spec is_added = is_taken and not entry.arrival.has_no_rows()
  spec is_renamed = (old self).is_in_force(digest) and (old @imports)[digest].file == entry.file
  claim @current.get(name)
    == if is_added or is_renamed { some(digest) } else { (old @current).get(name) }

  // No import is ever forgotten or moved, even once it's replaced. A new one comes last.
  claim @imports.keys()
    == if is_added { (old @imports).keys() + [digest] } else { (old @imports).keys() }

  // Each keeps its file and its name, and remembers the first correction that displaced it.
  spec predecessor = if is_taken { (old @current).get(name) } else { none }
  claim every other, was in old @imports {
    @imports.get(other)
      == if predecessor == other and was.replaced_by is none {
        Import { ..was, replaced_by: entry.file }
      } else {
        was
      }
  }

  // The outcome names the right files.
  spec holder = (old self).file_called(name)
  claim if is_taken { result == :imported(holder) }
  claim if is_repeat {
    result == :duplicate(
      (old @imports)[digest].file,
      if (old @current).get(name) == digest { none } else { holder },
    )
  }

  seen = entry.arrival.seen
  if @imports.get(seen.digest) is some(original) {
    kept = if @current.get(seen.name) == seen.digest { none } else { @file_called(seen.name) }

    // A renamed file can be corrected under its new name. A copy can't, and nor can a late repeat
    // of a replaced version, which would hide its replacement from the next correction.
    if original.file == entry.file and original.replaced_by is none {
      @current[seen.name] = seen.digest
    }

    return :duplicate(original.file, kept)
  }

  if not entry.arrival.is_acceptable() { return :rejected }

  replaced = @displace(seen.name, entry.file)

  // Files with no rows all look alike, and each has to be able to cancel its own predecessor. So
  // none of them is remembered as an import.
  if not entry.arrival.has_no_rows() {
    @imports[seen.digest] = Import { file: entry.file, name: seen.name }
    @current[seen.name] = seen.digest
  }

  :imported(replaced)
}

// Returns the file that this name stands for, if it's in force.
fn Standing.file_called(self, name: Str) -> Int? {
  claim result
    == if @current.get(name) is some(digest) and @is_in_force(digest) {
      some(@imports[digest].file)
    } else {
      none
    }

  known = try @imports.get(try @current.get(name))
  if known.replaced_by is none { known.file } else { none }
}

// Takes the file that this name stands for out of force, and returns its number.
fn Standing.displace(edit self, name: Str, correction: Int) -> Int? {
  edit predecessor = try @imports.get(try @current.get(name))
  if predecessor.replaced_by is not none { return none }
  predecessor.replaced_by = correction
  predecessor.file
}
