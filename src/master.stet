// Merges rows by key into the master table.
import csv
import ./orders { Order }

// A row's origin has no receipt number and no time. Those depend on what else has arrived, so they
// would leave a trace of a withdrawn file in the table.
pub data Origin { name: Text, digest: Text }

pub data Row { order: Order, origin: Frozen<Origin> }

// How many hex digits of a file's SHA-256 tell its versions apart in the table.
const digest_digits = 12

spec fn is_last_with_its_key(rows: [Row], at: Int) -> Bool {
  every later in at + 1..rows.size { rows[later].order.order_id != rows[at].order.order_id }
}

// Returns where each key's winning row is in `rows`, which come oldest first.
pub fn merge(rows: [Row]) -> Map<Text, Int> {
  // No key is lost.
  claim every row in rows { result.has(row.order.order_id) }

  // Each key has a row that was really sent with that key, and no newer one was.
  claim every key, at in result {
    0 <= at < rows.size and rows[at].order.order_id == key and is_last_with_its_key(rows, at)
  }

  var winners = Map<Text, Int>()
  for at, row in rows { winners[row.order.order_id] = at }
  winners
}

// Returns the table that `rows` merge into, as CSV that's sorted by key.
pub fn to_csv(rows: [Row]) -> Text {
  var winners = merge(rows).values()
  winners.sort_by(at => rows[at].order.order_id[..])

  var writer = csv.Writer.for_programs(',', line_ending: :lf)
  writer.write_row([
    "order_id", "customer", "sku", "quantity", "unit_price", "order_date",
    "source_file", "source_sha256", "source_line",
  ])

  for at in winners {
    Row { order, origin } = rows[at]
    writer.write_row([
      order.order_id,
      order.customer,
      order.sku,
      "{order.quantity}",
      "{order.unit_price}",
      "{order.order_date}",
      origin.name,
      origin.digest.first_bytes(digest_digits),
      "{order.line}",
    ])
  }

  writer.take_text()
}
