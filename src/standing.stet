// Decides what each arrival does, and so which files are in force.
import ./arrivals { Arrival, Sighting }
import ./formats { Format }
import ./master { Origin }
import ./numbers { FileNumber }

// An arrival, and which file it was found to be.
pub data Entry { file: FileNumber, arrival: Arrival }

// Contents that were imported. They're in force unless a correction has displaced them, or they
// were part of an upload that has finished since. A renamed file can have a correction under each
// of its names, and undoing one mustn't cancel another.
pub data Import {
  file: FileNumber,
  name: Text,
  format: Format,
  corrections: List<Correction> = [],  // oldest first
  is_undone: Bool = false,
}

pub data Correction { file: FileNumber, name: Text }

// Contents that were imported under a name, and those that the name stood for until then.
pub data Version { digest: Text, predecessor: Text? }

pub type Outcome =
  | imported(replaced: FileNumber?)
  // `kept` is another file that this name stood for, and that stays in force.
  | duplicate(original: FileNumber, kept: FileNumber?)
  // A duplicate that undid its parts. It's back in force, unless it's replaced under another name.
  | finished(original: FileNumber, replaced_by: FileNumber?)
  | rejected   // It has too many bad rows, or is unusable as a whole.
  | withdrawn  // A Standing never receives such an entry.

pub type Standing {
  pub readonly imports: Map<Text, Import> = Map(),          // by digest, oldest first
  pub readonly current: Map<Text, Text> = Map(),            // the digest that each name stands for
  pub readonly versions: Map<Text, List<Version>> = Map(),  // by name, without the undone ones
}

pub fn Import.is_in_force(self) -> Bool { @corrections.is_empty() and not @is_undone }
pub fn Import.replaced_by(self) -> FileNumber? { @corrections.first()?.file }

pub fn Standing.new() -> Standing { Standing {} }

pub fn Standing.is_in_force(self, digest: Str) -> Bool {
  @imports.get(digest) is some(known) and known.is_in_force()
}

// The files whose rows make up the table, oldest first.
pub fn Standing.in_force(self) -> List<Origin> {
  // They're just the imports that are in force, in the order that they were imported in. Each has
  // the name and the format that it came under.
  claim result
    == @imports.entry_list().filter(known => known.value.is_in_force()).map(known => Origin {
      name: known.value.name,
      digest: known.key,
      format: known.value.format,
    })

  @imports.filter_map((digest, known) => {
    if known.is_in_force() {
      Origin { name: known.name, digest, format: known.format }
    } else {
      none
    }
  })
}

pub spec fn Standing.versions_of(self, name: Text) -> [Version] {
  if @versions.get(name) is some(versions) { versions } else { [] }
}

// Returns this arrival's parts (see starts.stet): the version that displaced its contents under its
// name and all those after, if each is only its start.
pub fn Standing.parts_of(self, arrival: Arrival) -> List<Version> {
  Sighting { name, digest, .. } = arrival.seen
  known = @imports.get(digest) else return []
  if known.corrections.is_empty() or known.is_undone { return [] }
  versions = @versions.get(name) else return []
  first = versions.find_last_where(version => version.predecessor == digest) else return []
  is_whole = versions[first..].all(version => arrival.starts.has(version.digest))
  if is_whole { versions[first..] } else { [] }
}

pub fn Standing.receive(edit self, entry: Entry) -> Outcome {
  spec name = entry.arrival.seen.name
  spec digest = entry.arrival.seen.digest
  spec is_repeat = (old @imports).has(digest)
  spec is_taken = entry.arrival.is_acceptable() and not is_repeat
  spec is_added = is_taken and not entry.arrival.is_bare_in_own_format()
  spec undone = (old self).parts_of(entry.arrival)
  spec is_finished = undone.size > 0

  // Contents are imported once, and a file that isn't acceptable changes nothing.
  claim if is_repeat and not is_finished {
    result is :duplicate(_, _) and identical(@imports, old @imports)
  }

  claim if not is_repeat and not is_taken { result is :rejected and identical(self, old self) }

  // Any other file comes into force under its name, if it has rows.
  claim if is_added {
    @imports.get(digest) == Import { file: entry.file, name, format: entry.arrival.format }
      and @current.get(name) == digest
  }

  // It displaces its predecessor. Unless an upload finishes, nothing else leaves the table, and
  // nothing comes back.
  spec predecessor = if is_taken { (old @current).get(name) } else { none }
  claim every other: Text {
    is_finished
      or other == digest
      or @is_in_force(other) == ((old self).is_in_force(other) and predecessor != other)
  }

  // It doesn't change what another name stands for, or that name's versions.
  claim every other: Text {
    other == name
      or (@current.get(other) == (old @current).get(other)
        and @versions_of(other) == (old self).versions_of(other))
  }

  // Its own name changes hands only to new rows, to a file that was renamed, or back to a whole
  // file. After a file with no rows, it stands for nothing.
  spec is_renamed = is_repeat
    and (old @imports)[digest].file == entry.file
    and ((old self).is_in_force(digest) or (old self).is_unused(name))
  claim @current.get(name)
    == if is_added or is_renamed or is_finished {
      some(digest)
    } else if is_taken {
      none
    } else {
      (old @current).get(name)
    }

  spec earlier = (old self).versions_of(name)
  claim @versions_of(name)
    == if is_taken {
      earlier + [Version { digest, predecessor }]
    } else {
      earlier[..earlier.size - undone.size]
    }

  // No import is ever forgotten or moved, even once it's replaced. A new one comes last.
  claim @imports.keys()
    == if is_added { (old @imports).keys() + [digest] } else { (old @imports).keys() }

  // Each keeps its file, name and format, and remembers the corrections that displace it.
  claim every other, was in old @imports {
    @imports.get(other) is some(now)
      and now.file == was.file
      and now.name == was.name
      and now.format == was.format
      and now.is_undone == (was.is_undone or undone.any(version => version.digest == other))
      and now.corrections
        == if now.is_undone {
          was.corrections
        } else if predecessor == other {
          was.corrections + [Correction { file: entry.file, name }]
        } else if undone.any(version => version.predecessor == other) {
          was.corrections.filter(correction => correction.name != name)
        } else {
          was.corrections
        }
  }

  // The outcome names the right files.
  spec holder = (old self).file_called(name)
  claim if is_taken { result == :imported(holder) }
  claim if is_repeat {
    result
      == if is_finished {
        Outcome.finished((old @imports)[digest].file, @imports[digest].replaced_by())
      } else {
        Outcome.duplicate(
          (old @imports)[digest].file,
          if (old @current).get(name) == digest { none } else { holder },
        )
      }
  }

  seen = entry.arrival.seen
  if @imports.get(seen.digest) is some(original) {
    parts = @parts_of(entry.arrival)
    if not parts.is_empty() {
      @undo(seen.name, parts)
      @current[seen.name] = seen.digest
      whole = @imports[seen.digest]
      return :finished(whole.file, whole.replaced_by())
    }

    kept = if @current.get(seen.name) == seen.digest { none } else { @file_called(seen.name) }

    // A renamed file can be corrected under its new name, and a copy can't. A replaced version may
    // come back, so it takes a new name too. But under a used one, it would hide its replacement
    // from the next correction.
    if original.file == entry.file and (original.is_in_force() or @is_unused(seen.name)) {
      @current[seen.name] = seen.digest
    }

    return :duplicate(original.file, kept)
  }

  if not entry.arrival.is_acceptable() { return :rejected }

  replaced = @file_called(seen.name)
  @displace(entry)

  // Files with no rows all look alike, and each has to be able to cancel its own predecessor. So
  // none of them is remembered as an import.
  if not entry.arrival.is_bare_in_own_format() {
    @imports[seen.digest] = Import {
      file: entry.file,
      name: seen.name,
      format: entry.arrival.format,
    }

    @current[seen.name] = seen.digest
  }

  :imported(replaced)
}

fn Standing.is_unused(self, name: Str) -> Bool {
  not @current.has(name) and not (@versions.get(name) is some(earlier) and not earlier.is_empty())
}

// Returns the file that this name stands for, if it's in force.
fn Standing.file_called(self, name: Str) -> FileNumber? {
  claim result
    == if @current.get(name) is some(digest) and @is_in_force(digest) {
      some(@imports[digest].file)
    } else {
      none
    }

  known = try @imports.get(try @current.get(name))
  if known.is_in_force() { known.file } else { none }
}

// Makes this entry its name's last version, and takes the file that the name stood for out of
// force.
fn Standing.displace(edit self, entry: Entry) {
  Sighting { name, digest, .. } = entry.arrival.seen
  predecessor = @current.swap_remove(name)
  @versions.get_or_insert(name, []).push(Version { digest, predecessor })
  edit known = @imports.get(predecessor else return) else return
  if not known.is_undone {
    known.corrections.push(Correction { file: entry.file, name })
  }
}

// Takes out `parts`, which are this name's last versions, and cancels what they did to other files.
fn Standing.undo(edit self, name: Str, parts: [Version]) {
  edit versions = @versions[name]
  versions.truncate(versions.size - parts.size)
  mark_undone(edit @imports, parts)
  cancel_corrections(edit @imports, name, parts)
}

fn mark_undone(edit imports: Map<Text, Import>, parts: [Version]) {
  claim imports.keys() == (old imports).keys()
  claim every digest: Text {
    imports.get(digest)
      == if (old imports).get(digest) is some(was) and parts.any(each => each.digest == digest) {
        some(Import { ..was, is_undone: true })
      } else {
        (old imports).get(digest)
      }
  }

  for done, version in parts {
    invariant imports.keys() == (old imports).keys()
    invariant every digest: Text {
      imports.get(digest)
        == if (old imports).get(digest) is some(was)
            and parts[..done].any(each => each.digest == digest) {
              some(Import { ..was, is_undone: true })
            } else {
              (old imports).get(digest)
            }
    }

    if edit imports.get(version.digest) is some(known) { known.is_undone = true }
  }
}

spec fn is_released(was: Import, now: Import?, digest: Text, name: Text, parts: [Version]) -> Bool {
  now is some(known)
    and known.file == was.file
    and known.name == was.name
    and known.format == was.format
    and known.is_undone == was.is_undone
    and known.corrections
      == if not was.is_undone and parts.any(each => each.predecessor == digest) {
        was.corrections.filter(correction => correction.name != name)
      } else {
        was.corrections
      }
}

// A part keeps its corrections, so that `list` still says which part came after it.
fn cancel_corrections(edit imports: Map<Text, Import>, name: Str, parts: [Version]) {
  claim imports.keys() == (old imports).keys()
  claim every digest, was in old imports {
    is_released(was, imports.get(digest), digest, name, parts)
  }

  for done, version in parts {
    invariant imports.keys() == (old imports).keys()
    invariant every digest, was in old imports {
      is_released(was, imports.get(digest), digest, name, parts[..done])
    }

    edit known = imports.get(version.predecessor else continue) else continue
    if not known.is_undone {
      known.corrections.retain(correction => correction.name != name)
    }
  }
}
