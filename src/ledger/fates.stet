// Works out which files are in force, and what has become of each entry, by replaying the entries
// that aren't withdrawn.
part of ledger

// What has become of an entry. `replaced_by` is the correction that later displaced its rows, and
// `undone_by` is the receipt that showed it to be only part of an upload.
pub data Fate {
  outcome: Outcome,
  replaced_by: FileNumber? = none,
  undone_by: ReceiptNumber? = none,
}

// The entries before position `end` that aren't withdrawn.
pub spec fn Ledger.history(self, end: Position) -> [Entry] {
  @entries.first_items(end).filter(entry => not @withdrawn.has(entry.file))
}

pub fn Ledger.standing(self) -> Standing {
  claim result.in_force() == rules.files_in_force(@history(@entries.size))

  replayed = replay(@entries.filter(entry => not @withdrawn.has(entry.file)))
  proof rules.same_files(replayed, @history(@entries.size))
  replayed
}

fn replay(entries: [Entry]) -> Standing {
  claim rules.follows(result, entries)

  var replayed = Standing()
  for at, entry in entries {
    invariant rules.follows(replayed, entries[..at])

    proof rules.one_more(replayed, entries[..at], entry, entries[..at + 1])
    _ = replayed.receive(entry)
  }

  replayed
}

// Returns the fate of each entry, in order.
pub fn Ledger.fates(self) -> List<Fate> {
  claim result.size == @entries.size
  claim every at, fate in result { fate.outcome == @outcome_at(at) }
  claim every at, fate in result {
    fate.replaced_by
      == if fate.outcome is :imported(_) {
        rules.replaced_by(@history(@entries.size), rules.digest_of(@entries[at]))
      } else {
        none
      }
  }

  // The files that are reported as imported with rows, and not replaced or undone, are just those
  // in the table.
  claim @standing().in_force()
    == range_list(0, @entries.size)
      .filter(
        at => result[at].outcome is :imported(_)
          and result[at].replaced_by is none
          and result[at].undone_by is none
          and not @entries[at].arrival.is_bare_in_own_format()
      )
      .map(at => rules.origin_of(@entries[at]))

  var replayed = Standing(), outcomes = List<Outcome>(), undoings = Undoings {}
  for done, entry in @entries {
    invariant rules.follows(replayed, @history(done))
    invariant outcomes.size == done
    invariant every at, outcome in outcomes { outcome == @outcome_at(at) }

    proof history_grows(self, done)
    if @withdrawn.has(entry.file) {
      outcomes.push(:withdrawn)
      continue
    }

    parts = replayed.parts_of(entry.arrival)
    proof rules.one_more(replayed, @history(done), entry, @history(done + 1))
    outcome = replayed.receive(entry)
    prove outcome == rules.outcome(@history(done), entry)
    undoings.add(done, entry.arrival.seen.name, outcome, parts.size)
    outcomes.push(outcome)
  }

  var fates = List<Fate>()
  for done, entry in @entries {
    invariant fates.size == done
    invariant every at, fate in fates { @is_told_right(at, fate) }

    known: read Import? = replayed.imports.get(entry.arrival.seen.digest)
    fate = undoings.fate_of(done, outcomes[done], known)
    proof imported_has_original(self, done, @entries.size)
    prove @is_told_right(done, fate)
    fates.push(fate)
  }

  proof reported_in_force(self, fates, @entries.size)
  fates
}

// Follows a Standing's versions by their entries' positions, which it doesn't know.
type Undoings {
  versions: Map<Text, List<Position>> = Map(),     // by name
  receipts: Map<Position, ReceiptNumber> = Map(),  // the receipt that undid each part
  last_parts: Set<Position> = Set(),
}

fn Undoings.add(edit self, at: Position, name: Str, outcome: Outcome, part_count: Size) {
  edit versions = @versions.get_or_insert(name, [])
  if outcome is :imported(_) { versions.push(at) }
  parts = versions.split_off(versions.size - part_count)
  for position in parts { @receipts[position] = ReceiptNumber.at(at) }
  if parts.last() is some(last) { _ = @last_parts.add(last) }
}

fn Undoings.fate_of(self, at: Position, outcome: Outcome, known: read Import?) -> Fate {
  if outcome is not :imported(_) { return Fate { outcome } }
  replaced_by = known?.replaced_by()

  // Of several parts, the earlier ones are told as replaced by the next.
  is_undone = if known is some(file) and replaced_by is none {
    file.is_undone
  } else {
    @last_parts.has(at)
  }

  Fate { outcome, replaced_by, undone_by: if is_undone { @receipts[at] } else { none } }
}

spec fn Ledger.outcome_at(self, at: Position) -> Outcome {
  entry = @entries.get(at) else return :withdrawn
  if @withdrawn.has(entry.file) { :withdrawn } else { rules.outcome(@history(at), entry) }
}

// Returns the arrival that an imported file's rows came from. Its first may have been rejected
// under another format.
pub fn Ledger.imported_arrival(self, file: FileNumber) -> read Arrival {
  for entry in @entries[file.first_position()..] {
    if entry.file == file and entry.arrival.is_acceptable() { return entry.arrival }
  }

  panic("an imported file has an acceptable arrival")
}
