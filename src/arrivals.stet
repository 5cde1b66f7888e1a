// What's recorded about a file when it's picked up. None of it depends on which files are in force,
// so it stays true when another file is withdrawn.
import json { Json }
import system { FileTime }
import ./formats { Format }
import ./orders

pub type Percent = Int where 0 <= it <= 100

// A rename keeps both of these. So can a copy, if it's given its original's time and the disk
// reuses the inode of an original that has been removed.
pub data Stamp { modified: FileTime, inode: Int }

// A file as it was seen in the drop folder. `digest` is the SHA-256 of its contents, in hex.
pub data Sighting { name: Text, digest: Text, stamp: Stamp }

pub type Quality = counted(Counts) | unusable(Text)
pub data Counts { good: Size, bad: Size }

// `starts` has the digests of the earlier files that could be parts of this one, and that it begins
// with (see starts.stet). `format` is how it's read, whatever partners.ini says later. A file is
// bare if it has a header and no rows.
pub data Arrival {
  seen: Sighting,
  received: Moment,
  quality: Quality,
  max_bad_percent: Percent,
  starts: List<Text> = [],
  format: Format = Format {},
  is_bare_in_some_format: Bool = false,
}

// The field has its first name in ledger.json.
pub Arrival is Json { is_bare_in_some_format as "is_bare_header" }

// What an arrival is judged by.
pub data Terms { max_bad_percent: Percent, format: Format }

pub fn Arrival.terms(self) -> Terms { Terms { max_bad_percent: @max_bad_percent, format: @format } }

pub fn assess(contents: [u8], format: Format) -> Quality {
  claim if orders.parse(contents, format) returns sheet {
    result is :counted(rows) and rows.good == sheet.orders.size and rows.bad == sheet.rejected.size
  }

  claim if result is :counted(_) { orders.parse(contents, format) returns _ }

  // Zeros stand in for bytes that haven't been uploaded, so nobody knows what rows such a file has.
  claim if contents.has(0) { result is :unusable(_) }

  sheet = orders.parse(contents, format) catch e { return :unusable(e.reason) }
  :counted(Counts { good: sheet.orders.size, bad: sheet.rejected.size })
}

pub fn Arrival.is_acceptable(self) -> Bool {
  // The limit is exact: one bad row in ten passes at 10%, and one in nine doesn't. Whatever the
  // limit, a file with only bad rows doesn't pass, so garbage can't wipe out its predecessor.
  claim match @quality {
    :counted(rows) if rows.good > 0 =>
      result == (rows.bad * (100 - @max_bad_percent) <= rows.good * @max_bad_percent)
    :counted(rows) => result == (rows.bad == 0)
    :unusable(_) => not result
  }

  :counted(rows) = @quality else return false
  if rows.good == 0 { return rows.bad == 0 }
  i128(rows.bad) * 100 <= i128(rows.good + rows.bad) * @max_bad_percent
}

// Such a file cancels its predecessor. One that's bare only in some other format is rejected,
// though it may do so once it's retried.
pub fn Arrival.is_bare_in_own_format(self) -> Bool {
  claim result == (@quality is :counted(rows) and rows.good + rows.bad == 0)

  @quality is :counted(rows) and rows.good == 0 and rows.bad == 0
}
