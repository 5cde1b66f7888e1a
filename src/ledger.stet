// The record of every arrival. What's in force is never stored. It's worked out from this record.
part proofs/ledger

import json { Json }
import system { FileTime }
import ./arrivals { Arrival, Sighting, Stamp, Terms }
import ./formats { Format }
import ./partners
import ./rules
import ./standing { Entry, Import, Outcome, Standing }

// Entry n, counting from 1, has receipt n. A file's number is that of its first receipt.
// A withdrawn file's entries stay, so that it isn't picked up again from the drop folder.
pub type Ledger {
  pub readonly entries: List<Entry> = [],
  pub readonly withdrawn: Set<Int> = Set(),
  pub readonly partners: Set<Text> = Set(),  // as of the last run
  pub readonly gone: Set<Int> = Set(),       // the positions of entries whose files left the folder
}
  // No entry is ever changed or removed, so a receipt's number always means the same arrival.
  claim every method { (old @entries).is_prefix_of(@entries) }

pub Ledger is Json

// What has become of an entry. `replaced_by` is the correction that later displaced its rows, and
// `undone_by` is the receipt that showed it to be only part of an upload.
pub data Fate { outcome: Outcome, replaced_by: Int? = none, undone_by: Int? = none }

pub fn Ledger.new() -> Ledger { Ledger {} }

pub fn Ledger.set_partners(edit self, names: [Text]) {
  // Partners have no say in which files are in force.
  claim identical(@standing(), (old self).standing())
  claim every name: Text { @partners.has(name) == names.has(name) }

  @partners = Set.of(names)
}

pub fn Ledger.owner(self, arrival: Arrival) -> Text? {
  partners.owner(@partners, arrival.seen.name)
}

// Whether the two make the same table and receipts. Which files are gone has no say in those.
pub fn Ledger.has_same_records(self, other: Ledger) -> Bool {
  claim result == (Ledger { ..self, gone: other.gone } == other)

  @entries == other.entries and @withdrawn == other.withdrawn and @partners == other.partners
}

// A file is followed through renames by its contents and stamp, until a run finds it gone. After
// that, a copy may get the same stamp.
spec fn last_followed(entries: [Entry], gone: Set<Int>, digest: Text, stamp: Stamp) -> Entry? {
  claim if result is some(entry) { entries.has(entry) and rules.digest_of(entry) == digest }

  last = entries.last() else return none
  is_same = rules.digest_of(last) == digest and last.arrival.seen.stamp == stamp
  if is_same and not gone.has(entries.size - 1) { return last }
  last_followed(rules.without_last(entries), gone, digest, stamp)
}

spec fn Ledger.followed_as(self, seen: Sighting) -> Int? {
  last_followed(@entries, @gone, seen.digest, seen.stamp)?.file
}

// The numbers of the files that are followed, by their digests and stamps.
type Followed { files: Map<(Text, Stamp), Int> = Map() }

fn Followed.add(edit self, entry: Entry) {
  @files[(entry.arrival.seen.digest, entry.arrival.seen.stamp)] = entry.file
}

fn Followed.find(self, seen: Sighting) -> Int? { @files.get((seen.digest, seen.stamp)) }

// Whether this entry's file is gone, and a copy has its stamp now.
fn Followed.has_copy_of(self, entry: Entry) -> Bool {
  @find(entry.arrival.seen) is some(file) and file != entry.file
}

fn Ledger.followed(self) -> Followed {
  claim result.lists(@entries, @gone)

  var followed = Followed {}
  for at, entry in @entries {
    invariant followed.lists(@entries[..at], @gone)

    if not @gone.has(at) { followed.add(entry) }
  }

  followed
}

// Returns the sightings that aren't of a file that's followed. They're new, or copies, or put back.
pub fn Ledger.unfollowed(self, sightings: [Sighting]) -> List<Sighting> {
  claim result == sightings.filter(seen => @followed_as(seen) is none)

  followed = @followed()
  sightings.filter(seen => followed.find(seen) is none)
}

spec fn is_missing(entry: Entry, present: [Sighting]) -> Bool {
  every seen in present {
    seen.digest != rules.digest_of(entry) or seen.stamp != entry.arrival.seen.stamp
  }
}

// Marks the entries before position `end` whose files aren't in `present` under any name. A mark
// stays even if the stamp is seen again, since that may be a copy which is still being uploaded.
pub fn Ledger.mark_gone(edit self, present: [Sighting], end: Size) {
  claim @has_same_records(old self)
  claim every at, entry in @entries {
    @gone.has(at) == ((old @gone).has(at) or (at < end and is_missing(entry, present)))
  }

  found = Set.of(present.map(seen => (seen.digest, seen.stamp)))
  for at, entry in @entries {
    invariant every other, earlier in @entries {
      @gone.has(other)
        == ((old @gone).has(other) or (other < min(at, end) and is_missing(earlier, present)))
    }

    if at >= end or @gone.has(at) { continue }
    if not found.has((entry.arrival.seen.digest, entry.arrival.seen.stamp)) { _ = @gone.add(at) }
  }
}

// Follows those files again that are just as they once arrived, under the same name.
pub fn Ledger.mark_back(edit self, sightings: Set<Sighting>) {
  claim @has_same_records(old self)
  claim every at, entry in @entries {
    @gone.has(at) == ((old @gone).has(at) and not sightings.has(entry.arrival.seen))
  }

  for at, entry in @entries {
    if sightings.has(entry.arrival.seen) { _ = @gone.swap_remove(at) }
  }
}

spec fn last_called(entries: [Entry], name: Text) -> Int? {
  entries.find_last_where(entry => rules.name_of(entry) == name)
}

spec fn last_passed(entries: [Entry], file: Int) -> Int? {
  entries.find_last_where(entry => entry.file == file and entry.arrival.is_acceptable())
}

pub spec fn Ledger.is_recorded(self, seen: Sighting) -> Bool {
  at = last_called(@entries, seen.name) else return false
  Entry { file, arrival } = @entries[at]
  arrival.seen == seen
    and (arrival.is_acceptable() or (last_passed(@entries, file) else at) <= at)
    and (@followed_as(seen) else file) == file
}

// Returns the sightings that differ from what last arrived under their names. A file that was
// rejected under its name, and has passed under another since, is news too: it's been renamed back.
// So is a copy that got its original's stamp, and has now been given its name.
pub fn Ledger.unrecorded(self, sightings: [Sighting]) -> List<Sighting> {
  claim result == sightings.filter(seen => not @is_recorded(seen))

  var latest = Map<Text, Int>(), passed = Map<Int, Int>()
  for at, entry in @entries {
    invariant every name: Text { latest.get(name) == last_called(@entries[..at], name) }
    invariant every file: Int { passed.get(file) == last_passed(@entries[..at], file) }

    latest[entry.arrival.seen.name] = at
    if entry.arrival.is_acceptable() { passed[entry.file] = at }
  }

  followed = @followed()
  sightings.filter(seen => {
    at = latest.get(seen.name) else return true
    Entry { file, arrival } = @entries[at]
    has_passed_since = passed.get(file) is some(later) and later > at
    arrival.seen != seen
      or (has_passed_since and not arrival.is_acceptable())
      or followed.has_copy_of(@entries[at])
  })
}

// Returns what these names would have to hold for a run to find nothing new under them.
pub fn Ledger.recorded_under(self, names: Set<Text>) -> List<Sighting> {
  var latest = Map<Text, Sighting>()
  for entry in @entries {
    seen = entry.arrival.seen
    if names.has(seen.name) { latest[seen.name] = seen }
  }

  for seen in @unrecorded(latest.values()) { _ = latest.swap_remove(seen.name) }
  latest.values()
}

spec fn last_judged(entries: [Entry], seen: Sighting) -> Int? {
  entries.find_last_where(entry => entry.arrival.seen == seen)
}

spec fn Ledger.is_outdated(self, judged: Entry, format: Format) -> Bool {
  not judged.arrival.is_acceptable()
    and not judged.arrival.format.has_same_settings(format)
    and every entry in @entries {
      entry.file != judged.file or not rules.has_rows_to_import(entry)
    }
}

// Whether `seen` should be retried, if its folder has this format.
pub spec fn Ledger.is_due(self, seen: Sighting, format: Format) -> Bool {
  last_judged(@entries, seen) is some(at) and @is_outdated(@entries[at], format)
}

// A file that's reported as rejected is due under any other format, unless its rows have passed.
pub proof fn no_rejected_file_is_forgotten(
  ledger: Ledger,
  seen: Sighting,
  at: Int,
  format: Format,
) {
  require last_judged(ledger.entries, seen) == at, ledger.outcome_at(at) is :rejected
  require not ledger.entries[at].arrival.format.has_same_settings(format)
  claim ledger.is_due(seen, format) or any entry in ledger.entries {
    entry.file == ledger.entries[at].file and rules.has_rows_to_import(entry)
  }
}

// Once a format has judged a file, it isn't due under those settings until others have judged it.
pub proof fn a_format_is_tried_once(ledger: Ledger, at: Int, format: Format) {
  require 0 <= at < ledger.entries.size
  require every later in at..ledger.entries.size {
    ledger.entries[later].arrival.seen != ledger.entries[at].arrival.seen
      or ledger.entries[later].arrival.format.has_same_settings(format)
  }

  claim not ledger.is_due(ledger.entries[at].arrival.seen, format)
}

// Returns the sightings that were unacceptable when they were last judged, by another format than
// their folder has now. It ignores withdrawals, and whether a copy was called a duplicate, or
// withdrawing a file would leave a trace.
pub fn Ledger.retries(self, declared: Map<Text, Format>) -> Set<Sighting> {
  claim every seen: Sighting {
    result.has(seen) == @is_due(seen, partners.format_for(declared, seen.name))
  }

  var passed = Set<Int>()
  for done, entry in @entries {
    invariant every file: Int {
      passed.has(file) == any earlier in @entries[..done] {
        earlier.file == file and rules.has_rows_to_import(earlier)
      }
    }

    if entry.arrival.is_acceptable() and not entry.arrival.has_no_rows() {
      _ = passed.add(entry.file)
    }
  }

  var due = Set<Sighting>()
  for done, entry in @entries {
    invariant every seen: Sighting {
      due.has(seen)
        == (last_judged(@entries[..done], seen) is some(at)
          and @is_outdated(@entries[at], partners.format_for(declared, seen.name)))
    }

    Entry { file, arrival } = entry
    is_due = not arrival.is_acceptable()
      and not passed.has(file)
      and not arrival.format.has_same_settings(partners.format_for(declared, arrival.seen.name))
    if is_due { _ = due.add(arrival.seen) } else { _ = due.swap_remove(arrival.seen) }
  }

  due
}

// Returns the limit of bad rows and the format that each sighting was last judged by. A copy that
// got its original's stamp doesn't inherit them.
pub fn Ledger.terms(self) -> Map<Sighting, Terms> {
  claim every seen: Sighting { result.get(seen) == @last_terms(@entries, seen) }

  followed = @followed()
  var judged = Map<Sighting, Terms>()
  for at, entry in @entries {
    invariant every seen: Sighting { judged.get(seen) == @last_terms(@entries[..at], seen) }

    if followed.has_copy_of(entry) {
      _ = judged.swap_remove(entry.arrival.seen)
    } else {
      judged[entry.arrival.seen] = entry.arrival.terms()
    }
  }

  judged
}

spec fn Ledger.last_terms(self, entries: [Entry], seen: Sighting) -> Terms? {
  Entry { file, arrival } = entries[try last_judged(entries, seen)]
  if (@followed_as(seen) else file) != file { return none }
  Terms { max_bad_percent: arrival.max_bad_percent, format: arrival.format }
}

// Returns the arrival that an imported file's rows came from. Its first may have been rejected
// under another format.
pub fn Ledger.imported_arrival(self, file: Int) -> read Arrival {
  for entry in @entries[file - 1..] {
    if entry.file == file and entry.arrival.is_acceptable() { return entry.arrival }
  }

  panic("an imported file has an acceptable arrival")
}

// Returns, by name, the digests of the files that may be parts of these sightings: the acceptable
// ones that have had the name since the same rows first arrived. Withdrawn files are included,
// since they may be restored.
pub fn Ledger.possible_parts(self, sightings: [Sighting]) -> Map<Text, Set<Text>> {
  wholes = Map.of(sightings, seen => (seen.name, seen.digest))
  var arrived = Set<Text>(), found = Map<Text, Set<Text>>()
  for entry in @entries {
    Sighting { name, digest, .. } = entry.arrival.seen
    if not entry.arrival.is_acceptable() { continue }
    if wholes.get(name) is some(whole) and arrived.has(whole) and digest != whole {
      _ = found.get_or_insert(name, Set()).add(digest)
    }

    if not entry.arrival.has_no_rows() { _ = arrived.add(digest) }
  }

  found
}

// Returns, by name, the position of the last entry that `fates` has as imported under it.
pub fn Ledger.last_imports(self, fates: [Fate]) -> Map<Text, Int> {
  require fates.size == @entries.size

  var latest = Map<Text, Int>()
  for at, entry in @entries {
    if fates[at].outcome is :imported(_) { latest[entry.arrival.seen.name] = at }
  }

  latest
}

spec fn last_seen_as(entries: [Entry], seen: Sighting) -> Entry? {
  claim if result is some(entry) { entries.has(entry) and entry.arrival.seen == seen }

  last = entries.last() else return none
  if last.arrival.seen == seen { last } else { last_seen_as(rules.without_last(entries), seen) }
}

spec fn last_with_name(entries: [Entry], digest: Text, name: Text) -> Entry? {
  claim if result is some(entry) { entries.has(entry) and rules.digest_of(entry) == digest }

  last = entries.last() else return none
  if rules.digest_of(last) == digest and rules.name_of(last) == name { return last }
  last_with_name(rules.without_last(entries), digest, name)
}

// An entry continues a file that was renamed, or else one that was put back, or else one that was
// sent again, or else is a new one.
spec fn is_numbered_well(before: [Entry], gone: Set<Int>, entry: Entry) -> Bool {
  seen = entry.arrival.seen
  if last_followed(before, gone, seen.digest, seen.stamp) is some(renamed) {
    return entry.file == renamed.file
  }

  if last_seen_as(before, seen) is some(put_back) { return entry.file == put_back.file }

  if last_with_name(before, seen.digest, seen.name) is some(sent)
      and (not (entry.arrival.has_no_rows() or entry.arrival.is_bare_header)
        or sent.arrival.seen.stamp.modified == seen.stamp.modified) {
    return entry.file == sent.file
  }

  entry.file == before.size + 1
}

pub spec fn numbers_match_contents(entries: [Entry]) -> Bool {
  every at, entry in entries {
    1 <= entry.file <= at + 1 and rules.digest_of(entries[entry.file - 1]) == rules.digest_of(entry)
  }
}

// Returns the first entry that doesn't have the number of a file with its contents.
pub fn Ledger.find_misnumbered(self) -> Int? {
  claim (result is none) == numbers_match_contents(@entries)

  for at, entry in @entries {
    is_right = 1 <= entry.file <= at + 1
      and @entries[entry.file - 1].arrival.seen.digest == entry.arrival.seen.digest
    if not is_right { return at }
  }

  none
}

pub fn Ledger.record(edit self, new_arrivals: [Arrival]) {
  claim @entries.map(entry => entry.arrival)
    == (old @entries).map(entry => entry.arrival) + new_arrivals
  claim identical(@withdrawn, old @withdrawn) and identical(@gone, old @gone)
  claim every at in (old @entries).size..@entries.size {
    is_numbered_well(@entries[..at], @gone, @entries[at])
  }

  // So withdrawing one file can't take out other contents.
  claim if numbers_match_contents(old @entries) { numbers_match_contents(@entries) }

  spec earlier = @entries
  var known = KnownFiles {}
  for at, entry in @entries {
    invariant known.lists(@entries[..at], @gone)

    known.add(entry, @gone.has(at))
  }

  for done, arrival in new_arrivals {
    invariant known.lists(@entries, @gone)
    invariant earlier.is_prefix_of(@entries)
    invariant if numbers_match_contents(earlier) { numbers_match_contents(@entries) }
    invariant @entries.map(entry => entry.arrival)
      == earlier.map(entry => entry.arrival) + new_arrivals[..done]
    invariant every at in earlier.size..@entries.size {
      is_numbered_well(@entries[..at], @gone, @entries[at])
    }

    entry = Entry { file: known.find(arrival) else (@entries.size + 1), arrival }
    known.add(entry, @gone.has(@entries.size))
    @entries.push(entry)
  }
}

// Two arrivals are the same file if they have the same contents, and also the same name (it was put
// back or sent again), or the same stamp while it's followed (it was renamed). Any other with those
// contents is a copy.
type KnownFiles {
  followed: Followed = Followed {},
  by_sighting: Map<Sighting, Int> = Map(),
  by_name: Map<(Text, Text), Upload> = Map(),
}

data Upload { file: Int, modified: FileTime }

fn KnownFiles.add(edit self, entry: Entry, is_gone: Bool) {
  (file, seen) = (entry.file, entry.arrival.seen)
  if not is_gone { @followed.add(entry) }
  @by_sighting[seen] = file
  @by_name[(seen.digest, seen.name)] = Upload { file, modified: seen.stamp.modified }
}

fn KnownFiles.find(self, arrival: Arrival) -> Int? {
  seen = arrival.seen
  if @followed.find(seen) is some(file) { return file }
  if @by_sighting.get(seen) is some(file) { return file }
  sent = try @by_name.get((seen.digest, seen.name))

  // Files with no rows all look alike, so only its time tells one cancellation from the next.
  is_cancellation = arrival.has_no_rows() or arrival.is_bare_header
  if is_cancellation and sent.modified != seen.stamp.modified { none } else { sent.file }
}

// Returns the numbers of the files that `reference`, a receipt's number or a name, could mean.
pub fn Ledger.find_files(self, reference: Str) -> List<Int> {
  number = reference.trim_prefix("#").to_int()
  var files = Set<Int>()
  for at, entry in @entries {
    if number == at + 1 or entry.arrival.seen.name == reference { _ = files.add(entry.file) }
  }

  files.keys()
}

pub fn Ledger.withdraw(edit self, file: Int) {
  // What's in force is what would be if the ledger had never had this file's entries.
  claim identical(
    @standing(),
    Ledger { ..old self, entries: (old @entries).filter(entry => entry.file != file) }.standing(),
  )

  claim @entries == old @entries
  claim every other: Int {
    @withdrawn.has(other) == (other == file or (old @withdrawn).has(other))
  }

  spec earlier = @withdrawn
  _ = @withdrawn.add(file)
  proof filter_in_two_steps(@entries, file, earlier, @withdrawn)
}

pub fn Ledger.restore(edit self, file: Int) {
  // The file is back in its old place, and the other withdrawals stand.
  claim @standing().in_force() == rules.files_in_force(
    (old @entries).filter(entry => entry.file == file or not (old @withdrawn).has(entry.file))
  )

  claim @entries == old @entries
  claim every other: Int {
    @withdrawn.has(other) == (other != file and (old @withdrawn).has(other))
  }

  spec earlier = @withdrawn
  _ = @withdrawn.swap_remove(file)
  proof filter_same(
    @entries,
    entry => not @withdrawn.has(entry.file),
    entry => entry.file == file or not earlier.has(entry.file),
  )
}

// The entries before position `end` that aren't withdrawn.
pub spec fn Ledger.history(self, end: Int) -> [Entry] {
  @entries.first_items(end).filter(entry => not @withdrawn.has(entry.file))
}

pub fn Ledger.standing(self) -> Standing {
  claim result.in_force() == rules.files_in_force(@history(@entries.size))

  replayed = replay(@entries.filter(entry => not @withdrawn.has(entry.file)))
  proof rules.same_files(replayed, @history(@entries.size))
  replayed
}

fn replay(entries: [Entry]) -> Standing {
  claim rules.follows(result, entries)

  var replayed = Standing()
  for at, entry in entries {
    invariant rules.follows(replayed, entries[..at])

    proof rules.one_more(replayed, entries[..at], entry, entries[..at + 1])
    _ = replayed.receive(entry)
  }

  replayed
}

// Returns the fate of each entry, in order.
pub fn Ledger.fates(self) -> List<Fate> {
  claim result.size == @entries.size
  claim every at, fate in result { fate.outcome == @outcome_at(at) }
  claim every at, fate in result {
    fate.replaced_by
      == if fate.outcome is :imported(_) {
        rules.replaced_by(@history(@entries.size), rules.digest_of(@entries[at]))
      } else {
        none
      }
  }

  // The files that are reported as imported with rows, and not replaced or undone, are just those
  // in the table.
  claim @standing().in_force()
    == range_list(0, @entries.size)
      .filter(
        at => result[at].outcome is :imported(_)
          and result[at].replaced_by is none
          and result[at].undone_by is none
          and not @entries[at].arrival.has_no_rows()
      )
      .map(at => rules.origin_of(@entries[at]))

  var replayed = Standing(), outcomes = List<Outcome>(), undoings = Undoings {}
  for done, entry in @entries {
    invariant rules.follows(replayed, @history(done))
    invariant outcomes.size == done
    invariant every at, outcome in outcomes { outcome == @outcome_at(at) }

    proof history_grows(self, done)
    if @withdrawn.has(entry.file) {
      outcomes.push(:withdrawn)
      continue
    }

    parts = replayed.parts_of(entry.arrival)
    proof rules.one_more(replayed, @history(done), entry, @history(done + 1))
    outcome = replayed.receive(entry)
    prove outcome == rules.outcome(@history(done), entry)
    undoings.add(done, entry.arrival.seen.name, outcome, parts.size)
    outcomes.push(outcome)
  }

  var fates = List<Fate>()
  for done, entry in @entries {
    invariant fates.size == done
    invariant every at, fate in fates { @is_told_right(at, fate) }

    known: read Import? = replayed.imports.get(entry.arrival.seen.digest)
    fate = undoings.fate_of(done, outcomes[done], known)
    proof imported_has_original(self, done, @entries.size)
    prove @is_told_right(done, fate)
    fates.push(fate)
  }

  proof reported_in_force(self, fates, @entries.size)
  fates
}

// Follows a Standing's versions by their entries' positions, which it doesn't know.
type Undoings {
  versions: Map<Text, List<Int>> = Map(),  // by name
  receipts: Map<Int, Int> = Map(),         // the receipt that undid each part
  last_parts: Set<Int> = Set(),
}

fn Undoings.add(edit self, at: Int, name: Str, outcome: Outcome, part_count: Size) {
  edit versions = @versions.get_or_insert(name, [])
  if outcome is :imported(_) { versions.push(at) }
  parts = versions.split_off(versions.size - part_count)
  for position in parts { @receipts[position] = at + 1 }
  if parts.last() is some(last) { _ = @last_parts.add(last) }
}

fn Undoings.fate_of(self, at: Int, outcome: Outcome, known: read Import?) -> Fate {
  if outcome is not :imported(_) { return Fate { outcome } }
  replaced_by = known?.replaced_by()

  // Of several parts, the earlier ones are told as replaced by the next.
  is_undone = if known is some(file) and replaced_by is none {
    file.is_undone
  } else {
    @last_parts.has(at)
  }

  Fate { outcome, replaced_by, undone_by: if is_undone { @receipts[at] } else { none } }
}

spec fn Ledger.outcome_at(self, at: Int) -> Outcome {
  entry = @entries.get(at) else return :withdrawn
  if @withdrawn.has(entry.file) { :withdrawn } else { rules.outcome(@history(at), entry) }
}
