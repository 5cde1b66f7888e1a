// The papers that are written for each file that's picked up.
import csv
import ./arrivals { Arrival }
import ./formats { Format }
import ./ledger { Ledger }
import ./notices { Notice }
import ./numbers { ReceiptNumber }
import ./orders { Order, RejectedRow }
import ./standing { Entry }
import ./wording

// What had to be read from the files' contents. `dropped` is for a correction.
pub data Details { rejected: List<RejectedRow> = [], dropped: List<Text> = [] }

pub fn receipt_name(number: ReceiptNumber) -> Text { "{Int(number).zero_pad(6)}.txt" }
pub fn rejected_name(number: ReceiptNumber) -> Text { "{Int(number).zero_pad(6)}.csv" }

// Whether an entry's contents have to be read for its papers.
pub fn needs_details(current: Ledger, notice: Notice) -> Bool {
  not is_plain_repeat(current, notice) and current.entries[notice.at].arrival.quality is :counted(_)
}

// Whether an earlier entry's papers stand for this one's bad rows.
fn is_plain_repeat(current: Ledger, notice: Notice) -> Bool {
  Entry { file, arrival } = current.entries[notice.at]
  match notice.fate.outcome {
    // A copy may take over, and another format can give it bad rows of its own.
    :duplicate(original, _) | :finished(original, _) =>
      file == original or arrival.format == current.imported_arrival(original).format

    // After an interrupted run, a file can be withdrawn before its first receipt is written. It may
    // be restored, and there'll be no other chance to list its bad rows.
    :withdrawn => {
      first = file.first_position()
      first != notice.at and arrival.format == current.entries[first].arrival.format
    }
    :imported(_) | :rejected => false
  }
}

// Returns the keys that a correction no longer has a valid row for.
pub fn dropped_keys(
  predecessor: [Order],
  correction: [Order],
  is_same_partner: Bool,
) -> List<Text> {
  // The same number is another key under another partner.
  if not is_same_partner { return predecessor.map(order => order.order_id) }

  kept = Set.of(correction.map(order => order.order_id))
  predecessor.map(order => order.order_id).filter(key => not kept.has(key))
}

pub fn receipt(arrival: Arrival, partner: Text?, notice: Notice, details: Details) -> Text {
  number = ReceiptNumber.at(notice.at)
  var text = ""
  text.add("Receipt:   #{number}\n")
  text.add("File:      {wording.safe(arrival.seen.name)}\n")
  if partner is some(name) { text.add("Partner:   {wording.safe(name)}\n") }
  if partner is not none or arrival.format != (Format {}) {
    text.add("Format:    {wording.describe_format(arrival.format)}\n")
  }

  text.add("SHA-256:   {arrival.seen.digest}\n")
  text.add("Received:  {arrival.received}\n")
  text.add("Result:    {wording.describe_notice(arrival, notice)}\n")
  if not details.rejected.is_empty() {
    text.add("Bad rows:  listed in rejected/{rejected_name(number)}\n")
  }

  if not details.dropped.is_empty() { text.add("Dropped:   {details.dropped.join(", ")}\n") }
  text
}

// People open this in a spreadsheet, so a partner's text mustn't be able to run as a formula.
pub fn rejected_csv(rows: [RejectedRow]) -> Text {
  var writer = csv.Writer.for_people(',', line_ending: :lf)
  writer.write_row(["line", "reason", "row"])
  for row in rows { writer.write_row(["{row.line}", row.reason, row.original]) }
  writer.take_text()
}
