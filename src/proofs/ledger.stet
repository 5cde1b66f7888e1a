// Lemmas for the ledger's claims.
part of ledger

spec fn Followed.lists(self, entries: [Entry], gone: Set<Position>) -> Bool {
  every key: (Text, Stamp) {
    @files.get(key) == last_followed(entries, gone, key.0, key.1)?.file
  }
}

spec fn KnownFiles.lists(self, entries: [Entry], gone: Set<Position>) -> Bool {
  @followed.lists(entries, gone)
    and (every seen: Sighting {
      @by_sighting.get(seen) == last_seen_as(entries, seen).map(at => entries[at].file)
    })
    and every key: (Text, Text) {
      @by_name.get(key) == last_with_name(entries, key.0, key.1)
        .map(entry => Upload { file: entry.file, modified: entry.arrival.seen.stamp.modified })
    }
}

proof fn filter_in_two_steps(
  entries: [Entry],
  file: FileNumber,
  earlier: Set<FileNumber>,
  now: Set<FileNumber>,
) {
  require every other: FileNumber { now.has(other) == (other == file or earlier.has(other)) }
  claim identical(
    entries.filter(entry => not now.has(entry.file)),
    entries.filter(entry => entry.file != file).filter(entry => not earlier.has(entry.file)),
  )

  if entries.size > 0 {
    filter_in_two_steps(entries[..entries.size - 1], file, earlier, now)
  }
}

proof fn history_grows(ledger: Ledger, at: Position) {
  require 0 <= at < ledger.entries.size
  claim identical(
    ledger.history(at + 1),
    if ledger.withdrawn.has(ledger.entries[at].file) {
      ledger.history(at)
    } else {
      ledger.history(at) + [ledger.entries[at]]
    },
  )
}

spec fn Ledger.is_told_right(self, at: Position, fate: Fate) -> Bool {
  entry = @entries.get(at) else return false
  (whole, digest) = (@history(@entries.size), rules.digest_of(entry))
  fate.outcome == @outcome_at(at)
    and if fate.outcome is :imported(_) {
      fate.replaced_by == rules.replaced_by(whole, digest)
        and (entry.arrival.is_bare_in_own_format()
          or (fate.replaced_by is none and fate.undone_by is none)
            == rules.is_unchallenged(whole, digest))
    } else {
      fate.replaced_by is none
    }
}

proof fn imported_has_original(ledger: Ledger, at: Position, end: Position) {
  require 0 <= at < end <= ledger.entries.size
  claim if ledger.outcome_at(at) is :imported(_)
      and not ledger.entries[at].arrival.is_bare_in_own_format() {
    rules.original(ledger.history(end), rules.digest_of(ledger.entries[at])) is not none
  }
}

proof fn reported_in_force(ledger: Ledger, fates: [Fate], end: Position) {
  spec whole = ledger.history(ledger.entries.size)

  require 0 <= end <= ledger.entries.size, fates.size == ledger.entries.size
  require every at, fate in fates { ledger.is_told_right(at, fate) }

  claim rules.imported(ledger.history(end))
      .filter(entry => rules.is_unchallenged(whole, rules.digest_of(entry)))
      .map(rules.origin_of)
    == range_list(0, end)
      .filter(
        at => fates[at].outcome is :imported(_)
          and fates[at].replaced_by is none
          and fates[at].undone_by is none
          and not ledger.entries[at].arrival.is_bare_in_own_format()
      )
      .map(at => rules.origin_of(ledger.entries[at]))

  if end > 0 {
    reported_in_force(ledger, fates, end - 1)
    history_grows(ledger, end - 1)
    spec before = ledger.history(end - 1)
    spec entry = ledger.entries[end - 1]
    prove identical(rules.without_last(before + [entry]), before)
    prove identical(range_list(0, end), range_list(0, end - 1) + [end - 1])
    if fates[end - 1].outcome is :imported(_) and not entry.arrival.is_bare_in_own_format() {
      prove identical(rules.imported(ledger.history(end)), rules.imported(before) + [entry])
    } else {
      prove identical(rules.imported(ledger.history(end)), rules.imported(before))
    }
  }
}
