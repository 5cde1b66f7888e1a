// An upload that stalls between rows is imported like a correction that drops the last rows. These
// terms say what becomes of it once the whole file arrives under that name.
//
// - A *start* of a file is an earlier file whose bytes it begins with. That's only a fact about the
//   bytes. A start may be a stalled upload, or a real correction.
// - A *part* is a start that had displaced the whole file. The whole file undoes its parts, and
//   comes back into force. `Standing.parts_of` decides which they are.
// - A *leftover* is a start that stays imported because the whole file is rejected or withdrawn. It
//   may be a real correction that cut off bad rows, so it's only warned of.
import ./arrivals { Sighting }
import ./drop_folder { digest_of }
import ./ledger { Fate, Ledger }
import ./numbers { FileNumber, Position }
import ./standing { Entry }

pub spec fn is_start_of(digest: Text, contents: [u8]) -> Bool {
  any size in 0..=contents.size { digest_of(contents[..size]) == digest }
}

// Returns, by name, the digests of the files that would be parts of these sightings if they were
// their starts: the acceptable ones that have had the name since the same rows first arrived.
// Withdrawn files are included, since they may be restored.
pub fn possible_parts(current: Ledger, sightings: [Sighting]) -> Map<Text, Set<Text>> {
  wholes = Map.of(sightings, seen => (seen.name, seen.digest))
  var arrived = Set<Text>(), found = Map<Text, Set<Text>>()
  for entry in current.entries {
    Sighting { name, digest, .. } = entry.arrival.seen
    if not entry.arrival.is_acceptable() { continue }
    if wholes.get(name) is some(whole) and arrived.has(whole) and digest != whole {
      _ = found.get_or_insert(name, Set()).add(digest)
    }

    if not entry.arrival.is_bare_in_own_format() { _ = arrived.add(digest) }
  }

  found
}

// Returns the leftover of each entry from `first` on that has one. That's the last file that was
// imported under its name, if it's only its start and hasn't been replaced or undone. `begins_with`
// compares the contents that have two digests.
pub fn find_leftovers<E>(
  current: Ledger,
  fates: [Fate],
  first: Size,
  begins_with: fn(Str, Str) -> Bool fails E,
) -> Map<Position, FileNumber> {
  var leftovers = Map<Position, FileNumber>()
  if first == fates.size { return leftovers }

  latest = last_imports(current, fates)
  for at in first..fates.size {
    if fates[at].outcome is not :rejected | :withdrawn { continue }
    whole = current.entries[at].arrival.seen
    last = latest.get(whole.name) else continue
    if fates[last].replaced_by is not none or fates[last].undone_by is not none { continue }

    Entry { file, arrival } = current.entries[last]
    if arrival.seen.digest != whole.digest and begins_with(whole.digest, arrival.seen.digest) {
      leftovers[at] = file
    }
  }

  leftovers
}

// Returns, by name, the last entry that `fates` has as imported under it.
fn last_imports(current: Ledger, fates: [Fate]) -> Map<Text, Position> {
  require fates.size == current.entries.size

  var latest = Map<Text, Position>()
  for at, entry in current.entries {
    if fates[at].outcome is :imported(_) { latest[entry.arrival.seen.name] = at }
  }

  latest
}
