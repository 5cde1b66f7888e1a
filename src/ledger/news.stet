// Decides what a run has to pick up, because it's news or is due for a retry, and by what terms.
part of ledger

spec fn last_called(entries: [Entry], name: Text) -> Position? {
  entries.find_last_where(entry => rules.name_of(entry) == name)
}

spec fn last_passed(entries: [Entry], file: FileNumber) -> Position? {
  entries.find_last_where(entry => entry.file == file and entry.arrival.is_acceptable())
}

pub spec fn Ledger.is_recorded(self, seen: Sighting) -> Bool {
  at = last_called(@entries, seen.name) else return false
  Entry { file, arrival } = @entries[at]
  arrival.seen == seen
    and (arrival.is_acceptable() or (last_passed(@entries, file) else at) <= at)
    and (@followed_as(seen) else file) == file
}

// Returns the sightings that differ from what last arrived under their names. A file that was
// rejected under its name, and has passed under another since, is news too: it's been renamed back.
// So is a copy that got its original's stamp, and has now been given its name.
pub fn Ledger.unrecorded(self, sightings: [Sighting]) -> List<Sighting> {
  claim result == sightings.filter(seen => not @is_recorded(seen))

  var latest = Map<Text, Position>(), passed = Map<FileNumber, Position>()
  for at, entry in @entries {
    invariant every name: Text { latest.get(name) == last_called(@entries[..at], name) }
    invariant every file: FileNumber { passed.get(file) == last_passed(@entries[..at], file) }

    latest[entry.arrival.seen.name] = at
    if entry.arrival.is_acceptable() { passed[entry.file] = at }
  }

  followed = @followed()
  sightings.filter(seen => {
    at = latest.get(seen.name) else return true
    Entry { file, arrival } = @entries[at]
    has_passed_since = passed.get(file) is some(later) and later > at
    arrival.seen != seen
      or (has_passed_since and not arrival.is_acceptable())
      or followed.has_copy_of(@entries[at])
  })
}

// Returns what last arrived under each of these names, unless that would be news if it were seen
// there again.
pub fn Ledger.recorded_under(self, names: Set<Text>) -> List<Sighting> {
  var latest = Map<Text, Sighting>()
  for entry in @entries {
    seen = entry.arrival.seen
    if names.has(seen.name) { latest[seen.name] = seen }
  }

  for seen in @unrecorded(latest.values()) { _ = latest.swap_remove(seen.name) }
  latest.values()
}

spec fn Ledger.is_outdated(self, judged: Entry, format: Format) -> Bool {
  not judged.arrival.is_acceptable()
    and not judged.arrival.format.has_same_settings(format)
    and every entry in @entries {
      entry.file != judged.file or not rules.has_rows_to_import(entry)
    }
}

// Whether `seen` should be retried, if its folder has this format.
pub spec fn Ledger.is_due(self, seen: Sighting, format: Format) -> Bool {
  last_seen_as(@entries, seen) is some(at) and @is_outdated(@entries[at], format)
}

// A file that's reported as rejected is due under any other format, unless its rows have passed.
pub proof fn no_rejected_file_is_forgotten(
  ledger: Ledger,
  seen: Sighting,
  at: Position,
  format: Format,
) {
  require last_seen_as(ledger.entries, seen) == at, ledger.outcome_at(at) is :rejected
  require not ledger.entries[at].arrival.format.has_same_settings(format)
  claim ledger.is_due(seen, format) or any entry in ledger.entries {
    entry.file == ledger.entries[at].file and rules.has_rows_to_import(entry)
  }
}

// Once a format has judged a file, it isn't due under those settings until others have judged it.
pub proof fn a_format_is_tried_once(ledger: Ledger, at: Position, format: Format) {
  require 0 <= at < ledger.entries.size
  require every later in at..ledger.entries.size {
    ledger.entries[later].arrival.seen != ledger.entries[at].arrival.seen
      or ledger.entries[later].arrival.format.has_same_settings(format)
  }

  claim not ledger.is_due(ledger.entries[at].arrival.seen, format)
}

// Returns the sightings that were unacceptable when they were last judged, by another format than
// their folder has now, unless their files' rows have ever passed. It ignores withdrawals, and
// whether a copy was called a duplicate. Otherwise withdrawing a file would leave a trace.
pub fn Ledger.retries(self, declared: Map<Text, Format>) -> Set<Sighting> {
  claim every seen: Sighting {
    result.has(seen) == @is_due(seen, partners.format_for(declared, seen.name))
  }

  var passed = Set<FileNumber>()
  for done, entry in @entries {
    invariant every file: FileNumber {
      passed.has(file) == any earlier in @entries[..done] {
        earlier.file == file and rules.has_rows_to_import(earlier)
      }
    }

    if entry.arrival.is_acceptable() and not entry.arrival.is_bare_in_own_format() {
      _ = passed.add(entry.file)
    }
  }

  var due = Set<Sighting>()
  for done, entry in @entries {
    invariant every seen: Sighting {
      due.has(seen)
        == (last_seen_as(@entries[..done], seen) is some(at)
          and @is_outdated(@entries[at], partners.format_for(declared, seen.name)))
    }

    Entry { file, arrival } = entry
    is_due = not arrival.is_acceptable()
      and not passed.has(file)
      and not arrival.format.has_same_settings(partners.format_for(declared, arrival.seen.name))
    if is_due { _ = due.add(arrival.seen) } else { _ = due.swap_remove(arrival.seen) }
  }

  due
}

// Returns the limit of bad rows and the format that each sighting was last judged by. A copy that
// got its original's stamp doesn't inherit them.
pub fn Ledger.terms(self) -> Map<Sighting, Terms> {
  claim every seen: Sighting { result.get(seen) == @last_terms(@entries, seen) }

  followed = @followed()
  var judged = Map<Sighting, Terms>()
  for at, entry in @entries {
    invariant every seen: Sighting { judged.get(seen) == @last_terms(@entries[..at], seen) }

    if followed.has_copy_of(entry) {
      _ = judged.swap_remove(entry.arrival.seen)
    } else {
      judged[entry.arrival.seen] = entry.arrival.terms()
    }
  }

  judged
}

spec fn Ledger.last_terms(self, entries: [Entry], seen: Sighting) -> Terms? {
  Entry { file, arrival } = entries[try last_seen_as(entries, seen)]
  if (@followed_as(seen) else file) != file { return none }
  Terms { max_bad_percent: arrival.max_bad_percent, format: arrival.format }
}
