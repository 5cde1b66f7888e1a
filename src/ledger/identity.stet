// Tells which file an arrival is. Two arrivals are the same file if they have the same contents,
// and also the same name (it was put back or sent again), or the same stamp while it's followed (it
// was renamed). Any other with those contents is a copy.
part of ledger

// A file is followed through renames by its contents and stamp, until a run finds it gone. After
// that, a copy may get the same stamp.
spec fn last_followed(entries: [Entry], gone: Set<Position>, digest: Text, stamp: Stamp) -> Entry? {
  claim if result is some(entry) { entries.has(entry) and rules.digest_of(entry) == digest }

  last = entries.last() else return none
  is_same = rules.digest_of(last) == digest and last.arrival.seen.stamp == stamp
  if is_same and not gone.has(entries.size - 1) { return last }
  last_followed(rules.without_last(entries), gone, digest, stamp)
}

spec fn Ledger.followed_as(self, seen: Sighting) -> FileNumber? {
  last_followed(@entries, @gone, seen.digest, seen.stamp)?.file
}

// The position of the last entry that has this very name, contents and stamp.
spec fn last_seen_as(entries: [Entry], seen: Sighting) -> Position? {
  entries.find_last_where(entry => entry.arrival.seen == seen)
}

spec fn last_with_name(entries: [Entry], digest: Text, name: Text) -> Entry? {
  claim if result is some(entry) { entries.has(entry) and rules.digest_of(entry) == digest }

  last = entries.last() else return none
  if rules.digest_of(last) == digest and rules.name_of(last) == name { return last }
  last_with_name(rules.without_last(entries), digest, name)
}

// An entry continues a file that was renamed, or else one that was put back, or else one that was
// sent again, or else is a new one.
spec fn is_numbered_well(before: [Entry], gone: Set<Position>, entry: Entry) -> Bool {
  seen = entry.arrival.seen
  if last_followed(before, gone, seen.digest, seen.stamp) is some(renamed) {
    return entry.file == renamed.file
  }

  if last_seen_as(before, seen) is some(put_back) { return entry.file == before[put_back].file }

  if last_with_name(before, seen.digest, seen.name) is some(sent)
      and (not (entry.arrival.is_bare_in_own_format() or entry.arrival.is_bare_in_some_format)
        or sent.arrival.seen.stamp.modified == seen.stamp.modified) {
    return entry.file == sent.file
  }

  Int(entry.file) == before.size + 1
}

// Adds an entry for each arrival, with the number of the file that it is.
pub fn Ledger.record(edit self, new_arrivals: [Arrival]) {
  claim @entries.map(entry => entry.arrival)
    == (old @entries).map(entry => entry.arrival) + new_arrivals
  claim identical(@withdrawn, old @withdrawn) and identical(@gone, old @gone)
  claim every at in (old @entries).size..@entries.size {
    is_numbered_well(@entries[..at], @gone, @entries[at])
  }

  // So withdrawing one file can't take out other contents.
  claim if numbers_match_contents(old @entries) { numbers_match_contents(@entries) }

  spec earlier = @entries
  var known = KnownFiles {}
  for at, entry in @entries {
    invariant known.lists(@entries[..at], @gone)

    known.add(entry, @gone.has(at))
  }

  for done, arrival in new_arrivals {
    invariant known.lists(@entries, @gone)
    invariant earlier.is_prefix_of(@entries)
    invariant if numbers_match_contents(earlier) { numbers_match_contents(@entries) }
    invariant @entries.map(entry => entry.arrival)
      == earlier.map(entry => entry.arrival) + new_arrivals[..done]
    invariant every at in earlier.size..@entries.size {
      is_numbered_well(@entries[..at], @gone, @entries[at])
    }

    entry = Entry { file: known.find(arrival) else FileNumber.first_at(@entries.size), arrival }
    known.add(entry, @gone.has(@entries.size))
    @entries.push(entry)
  }
}

// The three ways to find the file that an arrival continues, in the order that they're tried.
type KnownFiles {
  followed: Followed = Followed {},
  by_sighting: Map<Sighting, FileNumber> = Map(),
  by_name: Map<(Text, Text), Upload> = Map(),
}

data Upload { file: FileNumber, modified: FileTime }

fn KnownFiles.add(edit self, entry: Entry, is_gone: Bool) {
  (file, seen) = (entry.file, entry.arrival.seen)
  if not is_gone { @followed.add(entry) }
  @by_sighting[seen] = file
  @by_name[(seen.digest, seen.name)] = Upload { file, modified: seen.stamp.modified }
}

fn KnownFiles.find(self, arrival: Arrival) -> FileNumber? {
  seen = arrival.seen
  if @followed.find(seen) is some(file) { return file }
  if @by_sighting.get(seen) is some(file) { return file }
  sent = try @by_name.get((seen.digest, seen.name))

  // Files with no rows all look alike, so only its time tells one cancellation from the next.
  is_cancellation = arrival.is_bare_in_own_format() or arrival.is_bare_in_some_format
  if is_cancellation and sent.modified != seen.stamp.modified { none } else { sent.file }
}

// The numbers of the files that are followed, by their digests and stamps.
type Followed { files: Map<(Text, Stamp), FileNumber> = Map() }

fn Followed.add(edit self, entry: Entry) {
  @files[(entry.arrival.seen.digest, entry.arrival.seen.stamp)] = entry.file
}

fn Followed.find(self, seen: Sighting) -> FileNumber? { @files.get((seen.digest, seen.stamp)) }

// Whether this entry's file is gone, and a copy has its stamp now.
fn Followed.has_copy_of(self, entry: Entry) -> Bool {
  @find(entry.arrival.seen) is some(file) and file != entry.file
}

fn Ledger.followed(self) -> Followed {
  claim result.lists(@entries, @gone)

  var followed = Followed {}
  for at, entry in @entries {
    invariant followed.lists(@entries[..at], @gone)

    if not @gone.has(at) { followed.add(entry) }
  }

  followed
}

// Returns the sightings that aren't of a file that's followed. They're new, or copies, or put back.
pub fn Ledger.unfollowed(self, sightings: [Sighting]) -> List<Sighting> {
  claim result == sightings.filter(seen => @followed_as(seen) is none)

  followed = @followed()
  sightings.filter(seen => followed.find(seen) is none)
}

spec fn is_missing(entry: Entry, present: [Sighting]) -> Bool {
  every seen in present {
    seen.digest != rules.digest_of(entry) or seen.stamp != entry.arrival.seen.stamp
  }
}

// Marks the entries before position `end` whose files aren't in `present` under any name. A mark
// stays even if the stamp is seen again, since that may be a copy which is still being uploaded.
pub fn Ledger.mark_gone(edit self, present: [Sighting], end: Size) {
  claim @has_same_records(old self)
  claim every at, entry in @entries {
    @gone.has(at) == ((old @gone).has(at) or (at < end and is_missing(entry, present)))
  }

  found = Set.of(present.map(seen => (seen.digest, seen.stamp)))
  for at, entry in @entries {
    invariant every other, earlier in @entries {
      @gone.has(other)
        == ((old @gone).has(other) or (other < min(at, end) and is_missing(earlier, present)))
    }

    if at >= end or @gone.has(at) { continue }
    if not found.has((entry.arrival.seen.digest, entry.arrival.seen.stamp)) { _ = @gone.add(at) }
  }
}

// Follows those files again that are just as they once arrived, under the same name.
pub fn Ledger.mark_back(edit self, sightings: Set<Sighting>) {
  claim @has_same_records(old self)
  claim every at, entry in @entries {
    @gone.has(at) == ((old @gone).has(at) and not sightings.has(entry.arrival.seen))
  }

  for at, entry in @entries {
    if sightings.has(entry.arrival.seen) { _ = @gone.swap_remove(at) }
  }
}

pub spec fn numbers_match_contents(entries: [Entry]) -> Bool {
  every at, entry in entries {
    1 <= Int(entry.file) <= at + 1
      and rules.digest_of(entries[Int(entry.file) - 1]) == rules.digest_of(entry)
  }
}

// Returns the first entry that doesn't have the number of a file with its contents.
pub fn Ledger.find_misnumbered(self) -> Position? {
  claim (result is none) == numbers_match_contents(@entries)

  for at, entry in @entries {
    is_right = 1 <= entry.file <= FileNumber.first_at(at)
      and @entries[entry.file.first_position()].arrival.seen.digest == entry.arrival.seen.digest
    if not is_right { return at }
  }

  none
}
