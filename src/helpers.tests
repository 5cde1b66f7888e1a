import system { FileTime }
import ./arrivals { Arrival, Counts, Percent, Sighting, Stamp }

pub const header = "order_id,customer,sku,quantity,unit_price,order_date\n"

// In these tests, a word such as "v1" stands for a digest.
pub fn arrival(
  name: Str,
  digest: Str,
  inode: Int = 0,
  good: Size = 1,
  bad: Size = 0,
  max_bad_percent: Percent = 10,
) -> Arrival {
  Arrival {
    seen: Sighting { name, digest, stamp: Stamp { modified: FileTime.from_seconds(0), inode } },
    received: Moment.epoch(),
    quality: :counted(Counts { good, bad }),
    max_bad_percent,
  }
}
