// Merges rows by key into the master table.
import csv
import ./formats { Format }
import ./orders { Order }

// A row's origin has no receipt number and no time. Those depend on what else has arrived, so they
// would leave a trace of a withdrawn file in the table.
pub data Origin { name: Text, digest: Text, format: Format }

// `partner` is empty if the row has none.
pub data Row { order: Order, origin: Frozen<Origin>, partner: Frozen<Text> }

// How many hex digits of a file's SHA-256 tell its versions apart in the table.
const digest_digits = 12

const columns: List<Text> = [
  "order_id", "customer", "sku", "quantity", "unit_price", "order_date",
  "source_file", "source_sha256", "source_line",
]

fn header(has_partners: Bool) -> List<Text> {
  if has_partners { columns + ["partner"] } else { columns }
}

spec fn key_of(row: Row) -> (Str, Str) { (row.partner[..], row.order.order_id[..]) }

spec fn is_last_with_its_key(rows: [Row], at: Int) -> Bool {
  every later in at + 1..rows.size { key_of(rows[later]) != key_of(rows[at]) }
}

// Returns where each key's winning row is in `rows`, which come oldest first.
pub fn merge(rows: [Row]) -> Map<(Str, Str), Int> {
  // No key is lost.
  claim every row in rows { result.has(key_of(row)) }

  // Each key has a row that was really sent with that key, and no newer one was.
  claim every key, at in result {
    0 <= at < rows.size and key_of(rows[at]) == key and is_last_with_its_key(rows, at)
  }

  var winners = Map<(Str, Str), Int>()
  for at, row in rows { winners[(row.partner[..], row.order.order_id[..])] = at }
  winners
}

// Returns where the table's rows are in `rows`, in the table's order.
fn sorted_winners(rows: [Row]) -> List<Int> {
  claim every at in result { 0 <= at < rows.size and is_last_with_its_key(rows, at) }

  // One partner's order never hides another's, whatever their numbers.
  claim every row in rows {
    any at in result {
      rows[at].partner == row.partner and rows[at].order.order_id == row.order.order_id
    }
  }

  // The keys are in order, and none is there twice.
  claim every place in 1..result.size {
    key_of(rows[result[place - 1]]) < key_of(rows[result[place]])
  }

  // Two stable sorts by a text are much quicker than one by a pair.
  var winners = merge(rows).values()
  winners.sort_by(at => rows[at].order.order_id[..])
  winners.sort_by(at => rows[at].partner[..])
  winners
}

// Returns how many of the table's rows each partner has, if it has any.
pub fn count_by_partner(rows: [Row]) -> Map<Text, Int> {
  var counts = Map<Text, Int>()
  for _, at in merge(rows) { counts.increment(rows[at].partner[..]) }
  counts
}

spec fn csv_line(cells: [Text]) -> [u8] { csv.format_row(cells, cells.size, ',') + ['\n'] }

// README.md's columns, in order. This is only for the claim on `to_csv`.
fn expected_cells(row: Row, has_partners: Bool) -> List<Text> {
  cells: List<Text> = [
    row.order.order_id,
    row.order.customer,
    row.order.sku,
    "{row.order.quantity}",
    "{row.order.unit_price}",
    "{row.order.order_date}",
    row.origin.name,
    row.origin.digest.first_bytes(12),
    "{row.order.line}",
  ]

  if has_partners { cells + ["{row.partner[..]}"] } else { cells }
}

spec fn lines_of(rows: [Row], places: [Int], has_partners: Bool) -> [u8] {
  last = places.last() else return []
  row = rows.get(last) else return []
  lines_of(rows, places[..places.size - 1], has_partners)
    + csv_line(expected_cells(row, has_partners))
}

// Returns the table that `rows` merge into, as CSV that's sorted by key.
pub fn to_csv(rows: [Row], has_partners: Bool) -> Text {
  // Below the header there's just a line for each winner, with that row's own values and origin.
  claim result.bytes
    == csv_line(header(has_partners)) + lines_of(rows, sorted_winners(rows), has_partners)

  winners = sorted_winners(rows)
  var writer = csv.Writer.for_programs(',', line_ending: :lf)
  writer.write_row(header(has_partners))
  for done, at in winners {
    invariant not writer.escapes_formulas()
      and writer.separator_byte() == ','
      and writer.row_ending() == :lf
      and writer.is_between_rows()
    invariant writer.pending_text()
      == csv_line(header(has_partners)) + lines_of(rows, winners[..done], has_partners)

    Row { order, origin, partner } = rows[at]
    cells: [Text; 10] = [
      order.order_id,
      order.customer,
      order.sku,
      "{order.quantity}",
      "{order.unit_price}",
      "{order.order_date}",
      origin.name,
      origin.digest.first_bytes(digest_digits),
      "{order.line}",
      partner[..],
    ]

    writer.write_row(if has_partners { cells[..] } else { cells[..columns.size] })
  }

  writer.take_text()
}
