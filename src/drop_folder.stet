// Looks at the folder that partners fill. It changes nothing there, and follows no link.
import codec
import io
import sha256
import system { FsError, raw_name_bytes }
import ./arrivals { Sighting, Stamp }

// This is Linux's PATH_MAX. A longer path can still be looked up, but very slowly if it's deep.
const max_path_bytes = 4096

pub type SizeLimit = Int where it >= 1, "must be at least 1"

// Why a file wasn't picked up in this run. The next run looks at it again.
pub type Reason = changing | not_csv | oversized | unreadable(FsError)

// A file that's left. It has a glimpse if a survey could look it up.
pub data Skipped { name: Text, reason: Reason, glimpse: Glimpse? = none }

// What's known of a file without reading it.
pub data Glimpse { stamp: Stamp, size: Int }

// `files` are oldest first, which is the order that they arrive in.
pub data Survey { files: List<Sighting> = [], skipped: List<Skipped> = [] }

pub fn digest_of(contents: [u8]) -> Text { codec.hex(sha256.sha256(contents)) }

// Hashes every order file of up to `max_bytes`, since a correction can have its predecessor's size
// and time. It doesn't use `walk`, where one name that can't be looked up would hide the rest of
// its folder.
pub fn survey(folder: io.Folder, max_bytes: SizeLimit) -> Survey {
  // However deep a partner nests folders, no name is looked up that's longer than a path can be.
  claim before io.Folder.stat(_, name) { name.size <= 4096 }
  claim before io.Folder.list_names(_, name) { name.size <= 4096 }
  claim before io.Folder.open(_, name) { name.size <= 4096 }

  // However large a file is, no more of it is hashed than the limit.
  claim before io.File.read_with(_, _, most, _) { most <= max_bytes }

  var found = Survey {}, unvisited = visible_names(folder, "")
  while unvisited.pop() is some(name) {
    var glimpse: Glimpse? = none
    {
      if name.size > max_path_bytes { fail folder.error(name, :invalid) }

      stat = folder.stat(name)
      glimpse = stat.map(known => Glimpse { stamp: stamp_of(known), size: known.size })
      if stat?.kind == :folder {
        unvisited.append(visible_names(folder, name))
      } else if name.lower_ascii().ends_with(".csv") {
        found.files.push(sight(folder, name, max_bytes))
      } else {
        found.skipped.push(Skipped { name, reason: :not_csv, glimpse })
      }
    } catch error {
      reason = reason_to_skip(error) else fail error
      found.skipped.push(Skipped { name, reason, glimpse })
    }
  }

  // A copy often keeps its original's time, and has a longer name. The original has to come first.
  found.files.sort_by(seen => (seen.stamp.modified, raw_name_bytes(seen.name).size, seen.name[..]))
  found.skipped.sort_by(skipped => skipped.name[..])
  found
}

// Returns a file's contents if it's still just as it was seen, and nobody is known to be writing
// it. Otherwise it fails with Skipped.
pub fn read_settled(folder: io.Folder, seen: Sighting, max_bytes: SizeLimit) -> List<u8> {
  claim if succeeds {
    digest_of(result) == seen.digest
      and result.size <= max_bytes
      and (last io.File.stat returned stat
        and stat.modified == seen.stamp.modified
        and stat.inode == seen.stamp.inode)
      and (last io.Folder.is_open_for_writing returned is_open and is_open != true)
  }

  // Nothing is read until the writer has gone, or it could still add to what was read.
  claim before io.Folder.open(_, name) {
    name == seen.name
      and last io.Folder.is_open_for_writing(_, name) returned is_open
      and is_open != true
  }

  {
    if folder.is_open_for_writing(seen.name) == true { fail folder.error(seen.name, :changed) }

    file = folder.open(seen.name)
    contents = file.read_all(max_bytes)
    is_same = stamp_of(file.stat()) == seen.stamp and digest_of(contents) == seen.digest
    if not is_same { fail file.error(:changed) }

    contents
  } catch error {
    reason = reason_to_skip(error) else fail error
    fail Skipped { name: seen.name, reason }
  }
}

// Whether a file is just as it was when it was seen with `size` bytes. A file of another size isn't
// hashed, so one that has become huge takes no time.
pub fn is_unchanged(folder: io.Folder, seen: Sighting, size: Int) -> Bool {
  {
    stat = folder.stat(seen.name) else return false
    stat.size == size and stamp_of(stat) == seen.stamp and sight(folder, seen.name, size) == seen
  } catch error {
    if ends_the_run(error) { fail error }
    false
  }
}

// Whether a file still has the name and the stamp that it was seen with. It isn't read.
pub fn is_still_there(folder: io.Folder, seen: Sighting) -> Bool {
  stat = folder.stat(seen.name) catch error {
    if ends_the_run(error) { fail error }
    return false
  }

  stat.map(stamp_of) == seen.stamp
}

fn sight(folder: io.Folder, name: Str, max_bytes: Int) -> Sighting {
  file = folder.open(name)
  stat = file.stat()
  if stat.size > max_bytes { fail file.error(:too_large) }

  var hash = sha256.Sha256.new()
  file.read_with(0, stat.size, chunk => hash.add(chunk)) catch io.Error { reason: :busy, .. } {
    // That's also how a read reports a file that has become shorter.
    fail file.error(if file.stat() == stat { :busy } else { :changed })
  }

  Sighting { name, digest: codec.hex(hash.digest()), stamp: stamp_of(stat) }
}

fn stamp_of(stat: io.Stat) -> Stamp { Stamp { modified: stat.modified, inode: stat.inode } }

// Upload tools hide a file until it's complete, and Excel leaves ~$name beside one that's open.
fn visible_names(folder: io.Folder, below: Str) -> List<Text> {
  folder.list_names(below)
    .filter(name => not name.starts_with(".") and not name.starts_with("~$"))
    .map(name => if below.is_empty() { name } else { "{below}/{name}" })
}

// What one partner can cause mustn't hold up the others, so it's only a reason to skip a file.
fn reason_to_skip(error: io.Error) -> Reason? {
  match error.reason {
    :changed | :missing | :is_folder | :not_folder => :changing
    :too_large => :oversized
    :denied | :link | :not_file | :invalid | :busy => :unreadable(error.reason)
    else => none
  }
}

// Any other error, such as a failing disk, mustn't change the order in which files arrive.
fn ends_the_run(error: io.Error) -> Bool { reason_to_skip(error) is none }
