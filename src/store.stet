// The importer's own folder. Saving ledger.json is the one step that makes a change happen. The
// contents that it names are saved before it, and all that's derived from it is published after.
import error
import io
import json { Json }
import system
import ./drop_folder { digest_of }
import ./formats { Format }
import ./ledger { Fate, Ledger, numbers_match_contents }
import ./master { Origin, Row }
import ./notices { Notice }
import ./numbers { ReceiptNumber }
import ./orders { Order, Sheet }
import ./partners
import ./receipts { Details }
import ./starts { is_start_of }

pub type Store { top: Path }

data Saved {
  ledger: Ledger,
  receipt_count: Size = 0,  // how many entries have their receipts
  is_published: Bool = false,
  has_new_partners: Bool = false,  // whether they've changed since it was last published
} where receipt_count <= ledger.entries.size

Saved is Json { is_saved = true }

// The ledger after a change. Entries from `first_new` on are published for the first time, and each
// has a notice. They may include some from a command that was interrupted, and so may a change of
// partners.
pub data Update {
  ledger: Ledger,
  fates: List<Fate>,
  first_new: Size,
  notices: List<Notice>,
  has_new_partners: Bool,
}

pub fn Store.create(top: Path) -> Store {
  io.make_folders(top)
  Store { top }
}

// Opens a store that a run has made, so that a mistyped name isn't taken for an empty one.
pub fn Store.open(top: Path) -> Store {
  store = Store { top }
  if not io.exists(store.ledger_path()) { fail error.other("{top.display()} has no ledger.json") }
  store
}

pub fn Store.read_ledger(self) -> Ledger { @load().ledger }

pub fn Store.read_partners(self) -> Map<Text, Format> {
  // A broken link exists, so it's reported, and isn't taken for having no partners.
  path: Path = "{@top}/partners.ini"
  text = if io.exists(path) { io.read_text(path) } else { "" }
  partners.parse(text) catch e {
    fail error.other("partners.ini line {e.line}: {system.unquoted_line(e.reason)}")
  }
}

// Keeps a file's contents, since the partner may overwrite them and a withdrawal may need them.
pub fn Store.keep_contents(self, contents: [u8]) {
  claim if succeeds {
    last io.save(_, written, _) returned _ and written == contents
  }

  io.make_folders("{@top}/contents")
  io.save(@contents_path(digest_of(contents)), contents)
}

pub fn Store.contents_size(self, digest: Str) -> Int? { io.stat(@contents_path(digest))?.size }

// Returns those of the stored files `digests` that `contents` start with.
pub fn Store.find_starts(self, contents: [u8], digests: [Text]) -> List<Text> {
  claim if succeeds {
    every digest in result { is_start_of(digest, contents) }
  }

  var found = List<Text>()
  for digest in digests {
    stored = @read_contents(digest)
    if contents.starts_with(stored) { found.push(digest) }
  }

  found
}

// Every change to the ledger goes through here. It also finishes the publishing of one that was
// interrupted, and writes the table again if it's missing.
pub fn Store.update<E>(self, change: fn(edit Ledger) fails E) -> Update {
  claim before Store.load(_) { io.lock returned _ }

  // The table and the receipts come from the ledger that was saved, and it's marked as published
  // only when they've all been written.
  claim before Store.publish_table(_, current) {
    last Store.save(_, saved) returned _ and identical(saved.ledger, current)
  }

  claim before Store.publish_receipt(_, current, notice) {
    (last Store.save(_, saved) returned _
        and identical(saved.ledger, current)
        and notice.at == saved.receipt_count + Store.publish_receipt.calls.size)
      and current.fates().get(notice.at) == notice.fate
  }

  claim before Store.save(_, saved) {
    last Store.load returned loaded
      and saved.receipt_count == loaded.receipt_count + Store.publish_receipt.calls.size
      and Store.publish_receipt never failed
      and (not saved.is_published
        or (loaded.is_published and saved.ledger.has_same_records(loaded.ledger))
        or (saved.receipt_count == saved.ledger.entries.size
          and last Store.publish_table(_, current) returned _
          and identical(saved.ledger, current)))
  }

  _lock = io.lock("{@top}/")
  before = @load()
  var after = copy before.ledger
  change(edit after)
  has_new_partners = before.has_new_partners or after.partners != before.ledger.partners
  update = @describe_change(after, before.receipt_count, has_new_partners)

  is_up_to_date =
    after.has_same_records(before.ledger) and before.is_published and io.exists(@table_path())
  if not is_up_to_date {
    @save_and_publish(update)
  } else if after != before.ledger {
    // Only the marks of gone files have changed. The next run needs them to tell a copy from a
    // rename, but neither the table nor a receipt depends on them, so it all stays published.
    @save(Saved { ledger: after, receipt_count: before.receipt_count, is_published: true })
  }

  update
}

// The first save makes the change happen. Until the second, any command would publish it again.
fn Store.save_and_publish(self, update: Update) {
  Update { ledger, first_new, has_new_partners, .. } = update
  @save(Saved { ledger, receipt_count: first_new, has_new_partners })
  @publish_table(ledger)
  for notice in update.notices { @publish_receipt(ledger, notice) }
  @save(Saved { ledger, receipt_count: ledger.entries.size, is_published: true })
}

fn Store.describe_change(self, after: Ledger, first_new: Size, has_new_partners: Bool) -> Update {
  claim if succeeds {
    identical(result.ledger, after)
      and result.first_new == first_new
      and result.notices.size == after.entries.size - first_new
      and every done, notice in result.notices {
        notice.at == first_new + done and after.fates().get(notice.at) == notice.fate
      }
  }

  fates = after.fates()
  leftovers = starts.find_leftovers(after, fates, first_new, (whole, start) => {
    @read_contents(whole).starts_with(@read_contents(start))
  })

  Update {
    ledger: after,
    fates,
    first_new,
    notices: notices.make(fates, first_new, leftovers),
    has_new_partners,
  }
}

fn Store.ledger_path(self) -> Path { "{@top}/ledger.json" }
fn Store.table_path(self) -> Path { "{@top}/master.csv" }
fn Store.contents_path(self, digest: Str) -> Path { "{@top}/contents/{digest}.csv" }

fn Store.load(self) -> Saved {
  claim if succeeds { numbers_match_contents(result.ledger.entries) }

  // This is asked first because a first run may be saving both right now, the ledger first.
  has_table = io.exists(@table_path())
  text = io.read(@ledger_path()) catch io.Error { reason: :missing, .. } {
    if has_table {
      fail error.other("{@top.display()} has a master.csv, but no ledger.json")
    }

    return Saved { ledger: Ledger() }
  }

  saved = json.decode_saved<Saved>(text) catch e {
    fail error.other("{@ledger_path().display()} is damaged: {e}")
  }

  if saved.ledger.find_misnumbered() is some(at) {
    fail error.other("{@ledger_path().display()} is damaged: entry {at + 1} has a wrong number")
  }

  saved
}

fn Store.save(self, saved: Saved) {
  claim if succeeds {
    last io.save(_, written, _) returned _ and written == json.encode(saved).bytes
  }

  io.save(@ledger_path(), json.encode(saved))
}

fn Store.read_contents(self, digest: Str) -> List<u8> {
  path = @contents_path(digest)
  contents = io.read(path)
  if digest_of(contents) != digest { fail error.other("{path.display()} is damaged") }
  contents
}

fn Store.read_sheet(self, digest: Str, format: Format) -> Sheet {
  claim if succeeds {
    any io.read(_, _) returned contents {
      digest_of(contents) == digest and orders.parse_stored(contents, format) == result
    }
  }

  contents = @read_contents(digest)
  orders.parse_stored(contents, format) catch e {
    fail error.other("{@contents_path(digest).display()} can't be used: {e.reason}")
  }
}

fn add_rows(edit rows: List<Row>, file: Origin, declared: Set<Text>, take sheet: Sheet) {
  claim rows == old rows + (old sheet.orders).map(order => row_of(order, file, declared))

  origin = Frozen.of(file)
  partner = Frozen.of(partners.owner(declared, file.name) else "")
  for order in take sheet.orders { rows.push(Row { order, origin, partner }) }
}

spec fn row_of(order: Order, file: Origin, declared: Set<Text>) -> Row {
  Row {
    order,
    origin: Frozen.of(file),
    partner: Frozen.of(partners.owner(declared, file.name) else ""),
  }
}

// Each file's orders in turn, with that file as their origin.
spec fn rows_of(files: [Origin], sheets: [Sheet?], declared: Set<Text>) -> [Row] {
  some(some(sheet)) = sheets.last() else return []
  file = files.get(sheets.size - 1) else return []
  rows_of(files, sheets[..sheets.size - 1], declared)
    + sheet.orders.map(order => row_of(order, file, declared))
}

pub fn Store.read_rows(self, current: Ledger) -> List<Row> {
  spec files = current.standing().in_force()

  // It reads each file in force once, oldest first and by its own format, and returns all their
  // orders.
  claim before Store.read_sheet(_, digest, format) {
    files.get(Store.read_sheet.calls.size) is some(file)
      and file.digest == digest
      and file.format == format
  }

  claim if succeeds {
    Store.read_sheet.calls.size == files.size
      and result
        == rows_of(files, Store.read_sheet.calls.map(call => call.result), current.partners)
  }

  var rows = List<Row>()
  for at, file in current.standing().in_force() {
    spec earlier = Store.read_sheet.calls.map(call => call.result)
    add_rows(edit rows, file, current.partners, @read_sheet(file.digest, file.format))
    prove identical(Store.read_sheet.calls.map(call => call.result)[..at], earlier)
  }

  rows
}

fn Store.publish_table(self, current: Ledger) {
  claim before master.to_csv(rows, has_partners) {
    has_partners == (current.partners.size > 0)
      and last Store.read_rows(_, source) returned found
      and identical(source, current)
      and rows == found
  }

  claim before io.save(_, saved, _) { last master.to_csv returned text and saved == text.bytes }
  claim if succeeds { io.save returned _ }

  rows = @read_rows(current)
  io.save(@table_path(), master.to_csv(rows, has_partners: not current.partners.is_empty()))
}

// The folders are made each time, since whoever sends the papers on may have moved them away.
fn Store.publish_receipt(self, current: Ledger, notice: Notice) {
  // The receipt is saved, and so is the list of any bad rows that were found.
  claim if succeeds {
    sent = current.entries[notice.at].arrival
    last Store.read_details returned found
      and (last io.save(_, written, _) returned _
        and written == receipts.receipt(sent, current.owner(sent), notice, found).bytes)
      and (found.rejected.is_empty() or any io.save(_, listed, _) returned _ {
        listed == receipts.rejected_csv(found.rejected).bytes
      })
  }

  (number, arrival) = (ReceiptNumber.at(notice.at), current.entries[notice.at].arrival)
  details = @read_details(current, notice)
  if not details.rejected.is_empty() {
    io.make_folders("{@top}/rejected")
    io.save(
      "{@top}/rejected/{receipts.rejected_name(number)}",
      receipts.rejected_csv(details.rejected),
    )
  }

  io.make_folders("{@top}/receipts")
  io.save(
    "{@top}/receipts/{receipts.receipt_name(number)}",
    receipts.receipt(arrival, current.owner(arrival), notice, details),
  )
}

fn Store.read_details(self, current: Ledger, notice: Notice) -> Details {
  if not receipts.needs_details(current, notice) { return Details {} }

  arrival = current.entries[notice.at].arrival
  sheet = @read_sheet(arrival.seen.digest, arrival.format)
  :imported(some(replaced)) = notice.fate.outcome else return Details { rejected: sheet.rejected }
  earlier = current.imported_arrival(replaced)
  predecessor = @read_sheet(earlier.seen.digest, earlier.format)
  is_same_partner = current.owner(earlier) == current.owner(arrival)
  dropped = receipts.dropped_keys(predecessor.orders, sheet.orders, is_same_partner)
  Details { rejected: sheet.rejected, dropped }
}
