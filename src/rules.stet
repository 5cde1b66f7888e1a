// What a history of arrivals means, oldest first and without the withdrawn ones. None of this runs.
// It's what the ledger's claims hold the code to, so it mustn't call that code.
part promises, proofs/rules

import ./master { Origin }
import ./standing { Entry, Import, Outcome, Standing }

pub spec fn digest_of(entry: Entry) -> Text { entry.arrival.seen.digest }
pub spec fn name_of(entry: Entry) -> Text { entry.arrival.seen.name }

pub spec fn origin_of(entry: Entry) -> Origin {
  Origin { name: name_of(entry), digest: digest_of(entry) }
}

pub spec fn has_rows_to_import(entry: Entry) -> Bool {
  entry.arrival.is_acceptable() and not entry.arrival.has_no_rows()
}

pub spec fn without_last(history: [Entry]) -> [Entry] { history[..max(history.size - 1, 0)] }

// Contents are imported from the first entry that has them and is acceptable.
pub spec fn original(history: [Entry], digest: Text) -> Entry? {
  claim if result is some(entry) {
    history.has(entry) and digest_of(entry) == digest and has_rows_to_import(entry)
  }

  claim if result is none {
    every entry in history { digest_of(entry) != digest or not has_rows_to_import(entry) }
  }

  last = history.last() else return none
  if original(without_last(history), digest) is some(entry) { return entry }
  if digest_of(last) == digest and has_rows_to_import(last) { last } else { none }
}

// Whether `entry` is acceptable and new, after the history `before`.
pub spec fn is_taken(before: [Entry], entry: Entry) -> Bool {
  entry.arrival.is_acceptable() and original(before, digest_of(entry)) is none
}

pub spec fn is_added(before: [Entry], entry: Entry) -> Bool {
  is_taken(before, entry) and has_rows_to_import(entry)
}

// The entries whose rows were imported, including those that have been replaced since.
pub spec fn imported(history: [Entry]) -> [Entry] {
  claim every entry in result { original(history, digest_of(entry)) == entry }

  last = history.last() else return []
  before = without_last(history)
  if is_added(before, last) { imported(before) + [last] } else { imported(before) }
}

// A name stands for the contents that were last imported under it, or renamed to it while in force.
pub spec fn stands_for(history: [Entry], name: Text) -> Text? {
  claim if result is some(digest) { original(history, digest) is not none }
  decreases history.size

  last = history.last() else return none
  (before, digest) = (without_last(history), digest_of(last))
  is_renamed = original(before, digest)?.file == last.file and replacement(before, digest) is none
  if name_of(last) == name and (is_added(before, last) or is_renamed) { return digest }
  stands_for(before, name)
}

// Contents are replaced by the first file that's taken under a name that stands for them.
pub spec fn replacement(history: [Entry], digest: Text) -> Entry? {
  claim if result is not none { original(history, digest) is not none }
  decreases history.size

  last = history.last() else return none
  before = without_last(history)
  if replacement(before, digest) is some(entry) { return entry }
  if is_taken(before, last) and stands_for(before, name_of(last)) == digest { last } else { none }
}

pub spec fn files_in_force(history: [Entry]) -> [Origin] {
  imported(history).filter(entry => replacement(history, digest_of(entry)) is none).map(origin_of)
}

// What `entry` is reported to have done, after the history `before`.
pub spec fn outcome(before: [Entry], entry: Entry) -> Outcome {
  named = stands_for(before, name_of(entry))
  holder = if named is some(digest) and replacement(before, digest) is none {
    original(before, digest)?.file
  } else {
    none
  }

  if original(before, digest_of(entry)) is some(first) {
    return :duplicate(first.file, if named == digest_of(entry) { none } else { holder })
  }

  if entry.arrival.is_acceptable() { :imported(holder) } else { :rejected }
}

pub spec fn import_of(history: [Entry], digest: Text) -> Import? {
  entry = original(history, digest) else return none
  Import { file: entry.file, name: name_of(entry), replaced_by: replacement(history, digest)?.file }
}

// Whether `state` is what `history` should have led to.
pub spec fn follows(state: Standing, history: [Entry]) -> Bool {
  state.imports.keys() == imported(history).map(digest_of)
    and (every name: Text { state.current.get(name) == stands_for(history, name) })
    and every digest: Text { state.imports.get(digest) == import_of(history, digest) }
}
