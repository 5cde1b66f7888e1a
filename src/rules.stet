// What a history of arrivals means, oldest first and without the withdrawn ones. None of this runs.
// It's what the ledger's claims hold the code to, so it mustn't call that code.
part promises, proofs/rules, proofs/stalls

import ./master { Origin }
import ./numbers { FileNumber }
import ./standing { Correction, Entry, Import, Outcome, Standing, Version }

pub spec fn digest_of(entry: Entry) -> Text { entry.arrival.seen.digest }
pub spec fn name_of(entry: Entry) -> Text { entry.arrival.seen.name }

pub spec fn origin_of(entry: Entry) -> Origin {
  Origin { name: name_of(entry), digest: digest_of(entry), format: entry.arrival.format }
}

pub spec fn has_rows_to_import(entry: Entry) -> Bool {
  entry.arrival.is_acceptable() and not entry.arrival.is_bare_in_own_format()
}

pub spec fn without_last(history: [Entry]) -> [Entry] { history[..max(history.size - 1, 0)] }

// Contents are imported from the first entry that has them and is acceptable.
pub spec fn original(history: [Entry], digest: Text) -> Entry? {
  claim if result is some(entry) {
    history.has(entry) and digest_of(entry) == digest and has_rows_to_import(entry)
  }

  claim if result is none {
    every entry in history { digest_of(entry) != digest or not has_rows_to_import(entry) }
  }

  last = history.last() else return none
  if original(without_last(history), digest) is some(entry) { return entry }
  if digest_of(last) == digest and has_rows_to_import(last) { last } else { none }
}

// Whether `entry` is acceptable and new, after the history `before`.
pub spec fn is_taken(before: [Entry], entry: Entry) -> Bool {
  entry.arrival.is_acceptable() and original(before, digest_of(entry)) is none
}

pub spec fn is_added(before: [Entry], entry: Entry) -> Bool {
  is_taken(before, entry) and has_rows_to_import(entry)
}

// The entries whose rows were imported, including those that have been replaced since.
pub spec fn imported(history: [Entry]) -> [Entry] {
  claim every entry in result { original(history, digest_of(entry)) == entry }

  last = history.last() else return []
  before = without_last(history)
  if is_added(before, last) { imported(before) + [last] } else { imported(before) }
}

// A name stands for the contents that were last imported under it, finished under it, or renamed to
// it while they were in force or it was unused. After a file with no rows, it stands for nothing.
pub spec fn stands_for(history: [Entry], name: Text) -> Text? {
  claim if result is some(digest) { original(history, digest) is not none }
  decreases history.size * 2

  last = history.last() else return none
  (before, digest) = (without_last(history), digest_of(last))
  if name_of(last) != name { return stands_for(before, name) }
  is_unused = stands_for(before, name) is none and versions(before, name).size == 0
  is_renamed =
    original(before, digest)?.file == last.file and (is_unchallenged(before, digest) or is_unused)
  if is_added(before, last) or is_renamed or parts(before, last).size > 0 { return digest }
  if is_taken(before, last) { none } else { stands_for(before, name) }
}

// What has been imported under a name and not undone, with or without rows.
pub spec fn versions(history: [Entry], name: Text) -> [Version] {
  decreases history.size * 2

  last = history.last() else return []
  before = without_last(history)
  earlier = versions(before, name)
  if name_of(last) != name { return earlier }
  if not is_taken(before, last) { return earlier[..earlier.size - parts(before, last).size] }
  earlier + [Version { digest: digest_of(last), predecessor: stands_for(before, name) }]
}

// What `entry` undoes: every version of its name since its contents were last displaced there, if
// each was only its start. A part that has been undone never comes back.
pub spec fn parts(before: [Entry], entry: Entry) -> [Version] {
  claim result.size <= versions(before, name_of(entry)).size
  decreases before.size * 2 + 1

  (earlier, digest) = (versions(before, name_of(entry)), digest_of(entry))
  if corrections(before, digest).size == 0 or is_undone(before, digest) { return [] }
  first = earlier.find_last_where(version => version.predecessor == digest) else return []
  since = earlier[first..]
  if since.all(version => entry.arrival.starts.has(version.digest)) { since } else { [] }
}

pub spec fn is_undone(history: [Entry], digest: Text) -> Bool {
  claim if result { original(history, digest) is not none }
  decreases history.size * 2

  last = history.last() else return false
  before = without_last(history)
  is_undone(before, digest)
    or (original(before, digest) is not none
      and parts(before, last).any(version => version.digest == digest))
}

// Contents are displaced by each file that's taken under a name that stands for them, until that
// file is undone. A part that has been undone keeps the corrections that it had.
pub spec fn corrections(history: [Entry], digest: Text) -> [Correction] {
  claim if result.size > 0 { original(history, digest) is not none }
  decreases history.size * 2

  last = history.last() else return []
  (before, name) = (without_last(history), name_of(last))
  earlier = corrections(before, digest)
  if is_undone(before, digest) or parts(before, last).any(version => version.digest == digest) {
    earlier
  } else if is_taken(before, last) and stands_for(before, name) == digest {
    earlier + [Correction { file: last.file, name }]
  } else if parts(before, last).any(version => version.predecessor == digest) {
    earlier.filter(correction => correction.name != name)
  } else {
    earlier
  }
}

pub spec fn replaced_by(history: [Entry], digest: Text) -> FileNumber? {
  corrections(history, digest).first()?.file
}

// Whether these contents are in force, if they've been imported.
pub spec fn is_unchallenged(history: [Entry], digest: Text) -> Bool {
  decreases history.size * 2 + 1

  corrections(history, digest).size == 0 and not is_undone(history, digest)
}

pub spec fn files_in_force(history: [Entry]) -> [Origin] {
  imported(history).filter(entry => is_unchallenged(history, digest_of(entry))).map(origin_of)
}

// What `entry` is reported to have done, after the history `before`.
pub spec fn outcome(before: [Entry], entry: Entry) -> Outcome {
  named = stands_for(before, name_of(entry))
  holder = if named is some(digest) and is_unchallenged(before, digest) {
    original(before, digest)?.file
  } else {
    none
  }

  if original(before, digest_of(entry)) is some(first) {
    if parts(before, entry).size > 0 {
      return :finished(first.file, replaced_by(before + [entry], digest_of(entry)))
    }

    return :duplicate(first.file, if named == digest_of(entry) { none } else { holder })
  }

  if entry.arrival.is_acceptable() { :imported(holder) } else { :rejected }
}

spec fn is_import_of(known: Import?, history: [Entry], digest: Text) -> Bool {
  entry = original(history, digest) else return known is none
  known is some(found)
    and found.file == entry.file
    and found.name == name_of(entry)
    and found.format == entry.arrival.format
    and found.corrections == corrections(history, digest)
    and found.is_undone == is_undone(history, digest)
}

// Whether `state` is what `history` should have led to.
pub spec fn follows(state: Standing, history: [Entry]) -> Bool {
  state.imports.keys() == imported(history).map(digest_of)
    and (every name: Text { state.current.get(name) == stands_for(history, name) })
    and (every name: Text { state.versions_of(name) == versions(history, name) })
    and every digest: Text { is_import_of(state.imports.get(digest), history, digest) }
}
