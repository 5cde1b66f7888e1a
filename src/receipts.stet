// The papers that are written for each file that's picked up.
import csv
import ./arrivals { Arrival }
import ./formats { Format }
import ./notices { Notice }
import ./numbers { ReceiptNumber }
import ./orders { Order, RejectedRow }
import ./wording

// What had to be read from the files' contents. `dropped` is for a correction.
pub data Details { rejected: List<RejectedRow> = [], dropped: List<Text> = [] }

pub fn receipt_name(number: ReceiptNumber) -> Text { "{Int(number).zero_pad(6)}.txt" }
pub fn rejected_name(number: ReceiptNumber) -> Text { "{Int(number).zero_pad(6)}.csv" }

// Returns the keys that a correction no longer has a valid row for.
pub fn dropped_keys(predecessor: [Order], correction: [Order]) -> List<Text> {
  kept = Set.of(correction.map(order => order.order_id))
  predecessor.map(order => order.order_id).filter(key => not kept.has(key))
}

pub fn receipt(arrival: Arrival, partner: Text?, notice: Notice, details: Details) -> Text {
  number = ReceiptNumber.at(notice.at)
  var text = ""
  text.add("Receipt:   #{number}\n")
  text.add("File:      {wording.safe(arrival.seen.name)}\n")
  if partner is some(name) { text.add("Partner:   {wording.safe(name)}\n") }
  if partner is not none or arrival.format != (Format {}) {
    text.add("Format:    {wording.describe_format(arrival.format)}\n")
  }

  text.add("SHA-256:   {arrival.seen.digest}\n")
  text.add("Received:  {arrival.received}\n")
  text.add("Result:    {wording.describe_notice(arrival, notice)}\n")
  if not details.rejected.is_empty() {
    text.add("Bad rows:  listed in rejected/{rejected_name(number)}\n")
  }

  if not details.dropped.is_empty() { text.add("Dropped:   {details.dropped.join(", ")}\n") }
  text
}

// People open this in a spreadsheet, so a partner's text mustn't be able to run as a formula.
pub fn rejected_csv(rows: [RejectedRow]) -> Text {
  var writer = csv.Writer.for_people(',', line_ending: :lf)
  writer.write_row(["line", "reason", "row"])
  for row in rows { writer.write_row(["{row.line}", row.reason, row.original]) }
  writer.take_text()
}
