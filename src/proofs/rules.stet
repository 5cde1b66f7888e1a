// Lemmas about the rules, for the promises and for the ledger's claims.
part of rules

pub proof fn one_more(before: [Entry], entry: Entry, after: [Entry]) {
  require identical(after, before + [entry])
  claim every digest: Text {
    import_of(after, digest)
      == if import_of(before, digest) is some(was) {
        if was.replaced_by is none
            and is_taken(before, entry)
            and stands_for(before, name_of(entry)) == digest {
          some(Import { ..was, replaced_by: entry.file })
        } else {
          some(was)
        }
      } else if digest == digest_of(entry) and is_added(before, entry) {
        some(Import { file: entry.file, name: name_of(entry) })
      } else {
        none
      }
  }
}

pub proof fn same_files(state: Standing, history: [Entry]) {
  require follows(state, history)
  claim state.in_force() == files_in_force(history)

  spec known = state.imports.entry_list()
  spec entries = imported(history)

  same_files_in(known, entries, history)
}

proof fn same_files_in(known: [MapEntry<Text, Import>], entries: [Entry], history: [Entry]) {
  require known.size == entries.size
  require every at in 0..known.size {
    known[at].key == digest_of(entries[at])
      and known[at].value.name == name_of(entries[at])
      and known[at].value.replaced_by == replacement(history, digest_of(entries[at]))?.file
  }

  claim known
      .filter(each => each.value.replaced_by is none)
      .map(each => Origin { name: each.value.name, digest: each.key })
    == entries.filter(entry => replacement(history, digest_of(entry)) is none).map(origin_of)

  if known.size > 0 {
    same_files_in(known[..known.size - 1], entries[..known.size - 1], history)
  }
}

proof fn survivors(entries: [Entry], before: [Entry], entry: Entry) {
  claim entries
      .filter(each => replacement(before + [entry], digest_of(each)) is none)
      .map(origin_of)
    == entries
      .filter(each => replacement(before, digest_of(each)) is none)
      .map(origin_of)
      .filter(
        origin => not is_taken(before, entry) or stands_for(before, name_of(entry)) != origin.digest
      )

  prove identical(without_last(before + [entry]), before)

  if entries.size > 0 { survivors(without_last(entries), before, entry) }
}

proof fn is_imported(history: [Entry], digest: Text) {
  claim if original(history, digest) is some(entry) { imported(history).has(entry) }

  if history.size > 0 { is_imported(without_last(history), digest) }
}

proof fn name_was_used(history: [Entry], name: Text) {
  claim if stands_for(history, name) is some(digest) { was_called(history, digest, name) }

  if history.size > 0 { name_was_used(without_last(history), name) }
}

proof fn replacement_is_later(history: [Entry], digest: Text) {
  claim if replacement(history, digest) is not none { was_corrected(history, digest) }

  if history.last() is some(last) {
    replacement_is_later(without_last(history), digest)
    name_was_used(without_last(history), name_of(last))
  }
}
