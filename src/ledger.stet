// The record of every arrival. What's in force is never stored. It's worked out from this record.
part ledger/identity, ledger/news, proofs/ledger

import json { Json }
import system { FileTime }
import ./arrivals { Arrival, Sighting, Stamp, Terms }
import ./formats { Format }
import ./partners
import ./rules
import ./standing { Entry, Import, Outcome, Standing }

// Entry n, counting from 1, has receipt n. A file's number is that of its first receipt.
// A withdrawn file's entries stay, so that it isn't picked up again from the drop folder.
pub type Ledger {
  pub readonly entries: List<Entry> = [],
  pub readonly withdrawn: Set<Int> = Set(),
  pub readonly partners: Set<Text> = Set(),  // as of the last run
  pub readonly gone: Set<Int> = Set(),       // the positions of entries whose files left the folder
}
  // No entry is ever changed or removed, so a receipt's number always means the same arrival.
  claim every method { (old @entries).is_prefix_of(@entries) }

pub Ledger is Json

// What has become of an entry. `replaced_by` is the correction that later displaced its rows, and
// `undone_by` is the receipt that showed it to be only part of an upload.
pub data Fate { outcome: Outcome, replaced_by: Int? = none, undone_by: Int? = none }

pub fn Ledger.new() -> Ledger { Ledger {} }

pub fn Ledger.set_partners(edit self, names: [Text]) {
  // Partners have no say in which files are in force.
  claim identical(@standing(), (old self).standing())
  claim every name: Text { @partners.has(name) == names.has(name) }

  @partners = Set.of(names)
}

pub fn Ledger.owner(self, arrival: Arrival) -> Text? {
  partners.owner(@partners, arrival.seen.name)
}

// Whether the two make the same table and receipts. Which files are gone has no say in those.
pub fn Ledger.has_same_records(self, other: Ledger) -> Bool {
  claim result == (Ledger { ..self, gone: other.gone } == other)

  @entries == other.entries and @withdrawn == other.withdrawn and @partners == other.partners
}

// Returns the arrival that an imported file's rows came from. Its first may have been rejected
// under another format.
pub fn Ledger.imported_arrival(self, file: Int) -> read Arrival {
  for entry in @entries[file - 1..] {
    if entry.file == file and entry.arrival.is_acceptable() { return entry.arrival }
  }

  panic("an imported file has an acceptable arrival")
}

// Returns, by name, the digests of the files that may be parts of these sightings: the acceptable
// ones that have had the name since the same rows first arrived. Withdrawn files are included,
// since they may be restored.
pub fn Ledger.possible_parts(self, sightings: [Sighting]) -> Map<Text, Set<Text>> {
  wholes = Map.of(sightings, seen => (seen.name, seen.digest))
  var arrived = Set<Text>(), found = Map<Text, Set<Text>>()
  for entry in @entries {
    Sighting { name, digest, .. } = entry.arrival.seen
    if not entry.arrival.is_acceptable() { continue }
    if wholes.get(name) is some(whole) and arrived.has(whole) and digest != whole {
      _ = found.get_or_insert(name, Set()).add(digest)
    }

    if not entry.arrival.has_no_rows() { _ = arrived.add(digest) }
  }

  found
}

// Returns, by name, the position of the last entry that `fates` has as imported under it.
pub fn Ledger.last_imports(self, fates: [Fate]) -> Map<Text, Int> {
  require fates.size == @entries.size

  var latest = Map<Text, Int>()
  for at, entry in @entries {
    if fates[at].outcome is :imported(_) { latest[entry.arrival.seen.name] = at }
  }

  latest
}

// Returns the numbers of the files that `reference`, a receipt's number or a name, could mean.
pub fn Ledger.find_files(self, reference: Str) -> List<Int> {
  number = reference.trim_prefix("#").to_int()
  var files = Set<Int>()
  for at, entry in @entries {
    if number == at + 1 or entry.arrival.seen.name == reference { _ = files.add(entry.file) }
  }

  files.keys()
}

pub fn Ledger.withdraw(edit self, file: Int) {
  // What's in force is what would be if the ledger had never had this file's entries.
  claim identical(
    @standing(),
    Ledger { ..old self, entries: (old @entries).filter(entry => entry.file != file) }.standing(),
  )

  claim @entries == old @entries
  claim every other: Int {
    @withdrawn.has(other) == (other == file or (old @withdrawn).has(other))
  }

  spec earlier = @withdrawn
  _ = @withdrawn.add(file)
  proof filter_in_two_steps(@entries, file, earlier, @withdrawn)
}

pub fn Ledger.restore(edit self, file: Int) {
  // The file is back in its old place, and the other withdrawals stand.
  claim @standing().in_force() == rules.files_in_force(
    (old @entries).filter(entry => entry.file == file or not (old @withdrawn).has(entry.file))
  )

  claim @entries == old @entries
  claim every other: Int {
    @withdrawn.has(other) == (other != file and (old @withdrawn).has(other))
  }

  spec earlier = @withdrawn
  _ = @withdrawn.swap_remove(file)
  proof filter_same(
    @entries,
    entry => not @withdrawn.has(entry.file),
    entry => entry.file == file or not earlier.has(entry.file),
  )
}

// The entries before position `end` that aren't withdrawn.
pub spec fn Ledger.history(self, end: Int) -> [Entry] {
  @entries.first_items(end).filter(entry => not @withdrawn.has(entry.file))
}

pub fn Ledger.standing(self) -> Standing {
  claim result.in_force() == rules.files_in_force(@history(@entries.size))

  replayed = replay(@entries.filter(entry => not @withdrawn.has(entry.file)))
  proof rules.same_files(replayed, @history(@entries.size))
  replayed
}

fn replay(entries: [Entry]) -> Standing {
  claim rules.follows(result, entries)

  var replayed = Standing()
  for at, entry in entries {
    invariant rules.follows(replayed, entries[..at])

    proof rules.one_more(replayed, entries[..at], entry, entries[..at + 1])
    _ = replayed.receive(entry)
  }

  replayed
}

// Returns the fate of each entry, in order.
pub fn Ledger.fates(self) -> List<Fate> {
  claim result.size == @entries.size
  claim every at, fate in result { fate.outcome == @outcome_at(at) }
  claim every at, fate in result {
    fate.replaced_by
      == if fate.outcome is :imported(_) {
        rules.replaced_by(@history(@entries.size), rules.digest_of(@entries[at]))
      } else {
        none
      }
  }

  // The files that are reported as imported with rows, and not replaced or undone, are just those
  // in the table.
  claim @standing().in_force()
    == range_list(0, @entries.size)
      .filter(
        at => result[at].outcome is :imported(_)
          and result[at].replaced_by is none
          and result[at].undone_by is none
          and not @entries[at].arrival.has_no_rows()
      )
      .map(at => rules.origin_of(@entries[at]))

  var replayed = Standing(), outcomes = List<Outcome>(), undoings = Undoings {}
  for done, entry in @entries {
    invariant rules.follows(replayed, @history(done))
    invariant outcomes.size == done
    invariant every at, outcome in outcomes { outcome == @outcome_at(at) }

    proof history_grows(self, done)
    if @withdrawn.has(entry.file) {
      outcomes.push(:withdrawn)
      continue
    }

    parts = replayed.parts_of(entry.arrival)
    proof rules.one_more(replayed, @history(done), entry, @history(done + 1))
    outcome = replayed.receive(entry)
    prove outcome == rules.outcome(@history(done), entry)
    undoings.add(done, entry.arrival.seen.name, outcome, parts.size)
    outcomes.push(outcome)
  }

  var fates = List<Fate>()
  for done, entry in @entries {
    invariant fates.size == done
    invariant every at, fate in fates { @is_told_right(at, fate) }

    known: read Import? = replayed.imports.get(entry.arrival.seen.digest)
    fate = undoings.fate_of(done, outcomes[done], known)
    proof imported_has_original(self, done, @entries.size)
    prove @is_told_right(done, fate)
    fates.push(fate)
  }

  proof reported_in_force(self, fates, @entries.size)
  fates
}

// Follows a Standing's versions by their entries' positions, which it doesn't know.
type Undoings {
  versions: Map<Text, List<Int>> = Map(),  // by name
  receipts: Map<Int, Int> = Map(),         // the receipt that undid each part
  last_parts: Set<Int> = Set(),
}

fn Undoings.add(edit self, at: Int, name: Str, outcome: Outcome, part_count: Size) {
  edit versions = @versions.get_or_insert(name, [])
  if outcome is :imported(_) { versions.push(at) }
  parts = versions.split_off(versions.size - part_count)
  for position in parts { @receipts[position] = at + 1 }
  if parts.last() is some(last) { _ = @last_parts.add(last) }
}

fn Undoings.fate_of(self, at: Int, outcome: Outcome, known: read Import?) -> Fate {
  if outcome is not :imported(_) { return Fate { outcome } }
  replaced_by = known?.replaced_by()

  // Of several parts, the earlier ones are told as replaced by the next.
  is_undone = if known is some(file) and replaced_by is none {
    file.is_undone
  } else {
    @last_parts.has(at)
  }

  Fate { outcome, replaced_by, undone_by: if is_undone { @receipts[at] } else { none } }
}

spec fn Ledger.outcome_at(self, at: Int) -> Outcome {
  entry = @entries.get(at) else return :withdrawn
  if @withdrawn.has(entry.file) { :withdrawn } else { rules.outcome(@history(at), entry) }
}
