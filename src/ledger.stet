// The record of every arrival. What's in force is never stored. It's worked out from this record.
part ledger/identity, ledger/news, ledger/withdrawals, ledger/fates, proofs/ledger

import json { Json }
import system { FileTime }
import ./arrivals { Arrival, Sighting, Stamp, Terms }
import ./formats { Format }
import ./numbers { FileNumber, Position, ReceiptNumber }
import ./partners
import ./rules
import ./standing { Entry, Import, Outcome, Standing }

// A withdrawn file's entries stay, so that it isn't picked up again from the drop folder.
pub type Ledger {
  pub readonly entries: List<Entry> = [],
  pub readonly withdrawn: Set<FileNumber> = Set(),
  pub readonly partners: Set<Text> = Set(),  // as of the last run
  pub readonly gone: Set<Position> = Set(),  // the entries whose files a run has found gone
}
  // No entry is ever changed or removed, so a receipt's number always means the same arrival.
  claim every method { (old @entries).is_prefix_of(@entries) }

pub Ledger is Json

pub fn Ledger.new() -> Ledger { Ledger {} }

pub fn Ledger.set_partners(edit self, names: [Text]) {
  // Partners have no say in which files are in force.
  claim identical(@standing(), (old self).standing())
  claim every name: Text { @partners.has(name) == names.has(name) }

  @partners = Set.of(names)
}

pub fn Ledger.owner(self, arrival: Arrival) -> Text? {
  partners.owner(@partners, arrival.seen.name)
}

// Whether the two make the same table and receipts. Which files are gone has no say in those.
pub fn Ledger.has_same_records(self, other: Ledger) -> Bool {
  claim result == (Ledger { ..self, gone: other.gone } == other)

  @entries == other.entries and @withdrawn == other.withdrawn and @partners == other.partners
}
