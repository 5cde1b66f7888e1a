// Lemmas about the rules, for the promises and for the ledger's claims.
part of rules

pub proof fn one_more(state: Standing, before: [Entry], entry: Entry, after: [Entry]) {
  require follows(state, before), identical(after, before + [entry])
  claim identical(without_last(after), before) and after.last() == entry
  claim identical(state.parts_of(entry.arrival), parts(before, entry))
  claim every digest: Text {
    is_undone(after, digest)
      == (is_undone(before, digest)
        or (original(before, digest) is not none
          and parts(before, entry).any(version => version.digest == digest)))
  }

  claim every digest: Text {
    corrections(after, digest)
      == if is_undone(after, digest) {
        corrections(before, digest)
      } else if is_taken(before, entry) and stands_for(before, name_of(entry)) == digest {
        corrections(before, digest) + [Correction { file: entry.file, name: name_of(entry) }]
      } else if parts(before, entry).any(version => version.predecessor == digest) {
        corrections(before, digest).filter(correction => correction.name != name_of(entry))
      } else {
        corrections(before, digest)
      }
  }
}

pub proof fn same_files(state: Standing, history: [Entry]) {
  require follows(state, history)
  claim state.in_force() == files_in_force(history)

  spec known = state.imports.entry_list()
  spec entries = imported(history)

  same_files_in(known, entries, history)
}

proof fn same_files_in(known: [MapEntry<Text, Import>], entries: [Entry], history: [Entry]) {
  require known.size == entries.size
  require every at in 0..known.size {
    known[at].key == digest_of(entries[at])
      and known[at].value.name == name_of(entries[at])
      and known[at].value.format == entries[at].arrival.format
      and known[at].value.is_in_force() == is_unchallenged(history, digest_of(entries[at]))
  }

  claim known
      .filter(each => each.value.is_in_force())
      .map(each => Origin { name: each.value.name, digest: each.key, format: each.value.format })
    == entries.filter(entry => is_unchallenged(history, digest_of(entry))).map(origin_of)

  if known.size > 0 {
    same_files_in(known[..known.size - 1], entries[..known.size - 1], history)
  }
}

proof fn survivors(entries: [Entry], before: [Entry], entry: Entry) {
  require parts(before, entry).size == 0
  claim entries.filter(each => is_unchallenged(before + [entry], digest_of(each))).map(origin_of)
    == entries
      .filter(each => is_unchallenged(before, digest_of(each)))
      .map(origin_of)
      .filter(
        origin => not is_taken(before, entry) or stands_for(before, name_of(entry)) != origin.digest
      )

  prove identical(without_last(before + [entry]), before)

  if entries.size > 0 { survivors(without_last(entries), before, entry) }
}

proof fn is_imported(history: [Entry], digest: Text) {
  claim if original(history, digest) is some(entry) { imported(history).has(entry) }

  if history.size > 0 { is_imported(without_last(history), digest) }
}

proof fn name_was_used(history: [Entry], name: Text) {
  claim if stands_for(history, name) is some(digest) { was_called(history, digest, name) }

  if history.size > 0 { name_was_used(without_last(history), name) }
}

proof fn replacement_is_later(history: [Entry], digest: Text) {
  claim if corrections(history, digest).size > 0 { was_corrected(history, digest) }

  if history.last() is some(last) {
    replacement_is_later(without_last(history), digest)
    name_was_used(without_last(history), name_of(last))
  }
}

proof fn versions_had_the_name(history: [Entry], name: Text) {
  claim every version in versions(history, name) { was_called(history, version.digest, name) }

  if history.size > 0 { versions_had_the_name(without_last(history), name) }
}

proof fn whole_is_later(history: [Entry], digest: Text) {
  claim if is_undone(history, digest) { was_finished(history, digest) }

  if history.last() is some(last) {
    whole_is_later(without_last(history), digest)
    versions_had_the_name(without_last(history), name_of(last))
  }
}

proof fn original_stays(before: [Entry], later: [Entry], digest: Text) {
  require original(before, digest) is not none
  claim original(before + later, digest) == original(before, digest)

  if later.size > 0 { original_stays(before, without_last(later), digest) }
}
