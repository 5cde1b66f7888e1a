// What partners and the owner count on, for every history. The ledger is proved to follow the
// rules, and these show that following them does no harm.
part of rules

pub proof fn contents_are_imported_once(history: [Entry]) {
  claim every digest: Text {
    imported(history).count(entry => digest_of(entry) == digest) <= 1
  }

  if history.size > 0 { contents_are_imported_once(without_last(history)) }
}

// A file with too many bad rows is never in force, and nor is one that didn't arrive.
pub proof fn only_acceptable_files_are_in_force(history: [Entry]) {
  claim every origin in files_in_force(history) {
    any entry in history { origin_of(entry) == origin and entry.arrival.is_acceptable() }
  }
}

// Whatever arrives later, and under whatever format, imported contents are read as they first were.
pub proof fn a_later_format_changes_nothing(before: [Entry], later: [Entry], digest: Text) {
  require original(before, digest) is not none
  claim every origin in files_in_force(before + later) {
    origin.digest != digest or original(before, digest)?.arrival.format == origin.format
  }

  original_stays(before, later, digest)
}

// Good rows never go missing, unless other acceptable contents came later, under a name that
// these had arrived under, or a file that starts with them did.
pub proof fn only_a_correction_displaces(history: [Entry], sent: Entry) {
  require history.has(sent), has_rows_to_import(sent)
  claim (any origin in files_in_force(history) { origin.digest == digest_of(sent) })
    or was_corrected(history, digest_of(sent))
    or was_finished(history, digest_of(sent))

  is_imported(history, digest_of(sent))
  replacement_is_later(history, digest_of(sent))
  whole_is_later(history, digest_of(sent))
}

spec fn was_called(history: [Entry], digest: Text, name: Text) -> Bool {
  any entry in history { digest_of(entry) == digest and name_of(entry) == name }
}

spec fn was_corrected(history: [Entry], digest: Text) -> Bool {
  any at, later in history {
    later.arrival.is_acceptable()
      and digest_of(later) != digest
      and was_called(history[..at], digest, name_of(later))
  }
}

spec fn was_finished(history: [Entry], digest: Text) -> Bool {
  any at, later in history {
    later.arrival.starts.has(digest) and was_called(history[..at], digest, name_of(later))
  }
}

// A file that's too bad, or a repeat that has no parts, changes nothing. A new one takes all of its
// predecessor out, leaves the rest in their order, and comes last.
pub proof fn an_arrival_changes_just_its_predecessor(before: [Entry], entry: Entry) {
  require parts(before, entry).size == 0
  claim files_in_force(before + [entry])
    == if is_taken(before, entry) {
      files_in_force(before).filter(origin => stands_for(before, name_of(entry)) != origin.digest)
        + if has_rows_to_import(entry) { [origin_of(entry)] } else { [] }
    } else {
      files_in_force(before)
    }

  prove identical(without_last(before + [entry]), before)

  survivors(imported(before), before, entry)
  if is_added(before, entry) {
    prove is_unchallenged(before + [entry], digest_of(entry))
  } else {
    if not is_taken(before, entry) {
      filter_all(
        files_in_force(before),
        origin => not is_taken(before, entry)
          or stands_for(before, name_of(entry)) != origin.digest,
      )
    }
  }

  if is_taken(before, entry) {
    filter_same(
      files_in_force(before),
      origin => not is_taken(before, entry) or stands_for(before, name_of(entry)) != origin.digest,
      origin => stands_for(before, name_of(entry)) != origin.digest,
    )
  }
}

// A copy comes under a name that its original has never had, and is put right there. The original
// stays in force.
pub proof fn correcting_a_copy_spares_the_original(before: [Entry], mistake: Entry, mended: Entry) {
  require original(before, digest_of(mistake)) is some(first) and first.file != mistake.file
  require is_unchallenged(before, digest_of(mistake))
  require not was_called(before, digest_of(mistake), name_of(mistake))
  require name_of(mended) == name_of(mistake)
  claim is_unchallenged(before + [mistake] + [mended], digest_of(mistake))

  name_was_used(before, name_of(mistake))
  versions_had_the_name(before, name_of(mistake))
  prove identical(without_last(before + [mistake]), before)
  prove identical(without_last(before + [mistake] + [mended]), before + [mistake])
}

// A file is sent again under a name that stands for it, and stalls any number of times, each at a
// new place. Once it finishes, the same files are in force as before, in the same order.
pub proof fn a_stall_leaves_no_trace(before: [Entry], stalls: [Entry], whole: Entry) {
  require stands_for(before, name_of(whole)) == digest_of(whole)
  require is_unchallenged(before, digest_of(whole))
  require are_stalls_of(before, stalls, whole)
  claim files_in_force(before + stalls + [whole]) == files_in_force(before)

  while_stalled(before, stalls, whole)
  once_finished(before, before + stalls, whole)
}

spec fn are_stalls_of(before: [Entry], stalls: [Entry], whole: Entry) -> Bool {
  last = stalls.last() else return true
  are_stalls_of(before, without_last(stalls), whole)
    and name_of(last) == name_of(whole)
    and original(before + without_last(stalls), digest_of(last)) is none
    and (whole.arrival.starts.has(digest_of(last)) or not last.arrival.is_acceptable())
}
