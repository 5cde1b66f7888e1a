// Merges rows by key into the master table.
import csv
import ./orders { Order }

// A row's origin has no receipt number and no time. Those depend on what else has arrived, so they
// would leave a trace of a withdrawn file in the table.
pub data Origin { name: Text, digest: Text }

pub data Row { order: Order, origin: Frozen<Origin> }

// How many hex digits of a file's SHA-256 tell its versions apart in the table.
const digest_digits = 12

const columns: List<Text> = [
  "order_id", "customer", "sku", "quantity", "unit_price", "order_date",
  "source_file", "source_sha256", "source_line",
]

spec fn is_last_with_its_key(rows: [Row], at: Int) -> Bool {
  every later in at + 1..rows.size { rows[later].order.order_id != rows[at].order.order_id }
}

// Returns where each key's winning row is in `rows`, which come oldest first.
pub fn merge(rows: [Row]) -> Map<Text, Int> {
  // No key is lost.
  claim every row in rows { result.has(row.order.order_id) }

  // Each key has a row that was really sent with that key, and no newer one was.
  claim every key, at in result {
    0 <= at < rows.size and rows[at].order.order_id == key and is_last_with_its_key(rows, at)
  }

  var winners = Map<Text, Int>()
  for at, row in rows { winners[row.order.order_id] = at }
  winners
}

// Returns where the table's rows are in `rows`, in the table's order.
fn sorted_winners(rows: [Row]) -> List<Int> {
  claim every at in result { 0 <= at < rows.size and is_last_with_its_key(rows, at) }
  claim every row in rows {
    any at in result { rows[at].order.order_id == row.order.order_id }
  }

  // The keys are in order, and none is there twice.
  claim every place in 1..result.size {
    rows[result[place - 1]].order.order_id < rows[result[place]].order.order_id
  }

  var winners = merge(rows).values()
  winners.sort_by(at => rows[at].order.order_id[..])
  winners
}

spec fn csv_line(cells: [Text]) -> [u8] { csv.format_row(cells, cells.size, ',') + ['\n'] }

// README.md's columns, in order. This is only for the claim on `to_csv`.
fn expected_cells(row: Row) -> List<Text> {
  [
    row.order.order_id,
    row.order.customer,
    row.order.sku,
    "{row.order.quantity}",
    "{row.order.unit_price}",
    "{row.order.order_date}",
    row.origin.name,
    row.origin.digest.first_bytes(12),
    "{row.order.line}",
  ]
}

spec fn lines_of(rows: [Row], places: [Int]) -> [u8] {
  last = places.last() else return []
  row = rows.get(last) else return []
  lines_of(rows, places[..places.size - 1]) + csv_line(expected_cells(row))
}

// Returns the table that `rows` merge into, as CSV that's sorted by key.
pub fn to_csv(rows: [Row]) -> Text {
  // Below the header there's just a line for each winner, with that row's own values and origin.
  claim result.bytes == csv_line(columns) + lines_of(rows, sorted_winners(rows))

  winners = sorted_winners(rows)
  var writer = csv.Writer.for_programs(',', line_ending: :lf)
  writer.write_row(columns)
  for done, at in winners {
    invariant not writer.escapes_formulas()
      and writer.separator_byte() == ','
      and writer.row_ending() == :lf
      and writer.is_between_rows()
    invariant writer.pending_text() == csv_line(columns) + lines_of(rows, winners[..done])

    Row { order, origin } = rows[at]
    writer.write_row([
      order.order_id,
      order.customer,
      order.sku,
      "{order.quantity}",
      "{order.unit_price}",
      "{order.order_date}",
      origin.name,
      origin.digest.first_bytes(digest_digits),
      "{order.line}",
    ])
  }

  writer.take_text()
}
