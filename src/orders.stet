// Reads a partner's CSV file, and sorts its rows into valid orders and rejected rows.
import csv
import time
import unicode

pub type Price = Decimal(2)

// `line` is where the row starts in its file, counting from 1.
pub data Order {
  line: Int,
  order_id: Text,
  customer: Text,
  sku: Text,
  quantity: Int,
  unit_price: Price,
  order_date: time.Date,
}

pub data RejectedRow { line: Int, reason: Text, original: Text }

pub data Sheet { orders: List<Order> = [], rejected: List<RejectedRow> = [] }

// The file as a whole can't be used, however few of its rows are bad.
pub data UnusableFile { reason: Text }

table Column | requirement: Str {
  order_id   | "must have only letters, digits and - _ . /, and start with a letter or a digit"
  customer   | "must have no control characters"
  sku        | "must have only letters, digits and - _ . /, and start with a letter or a digit"
  quantity   | "must be a whole number of at least 1"
  unit_price | "must be an amount such as 12.50, with no sign and at most two decimal places"
  order_date | "must be a date such as 2027-01-31"
}

// `positions` says where each Column is in a row, in the order of `Column.all`.
type Header { positions: List<Int>, width: Int }

data BadRow { reason: Text }

pub fn parse(contents: [u8]) -> Sheet {
  var sheet = Sheet {}, header: Header? = none, first_lines = Map<Text, Int>()

  // This line has no ending. If the file's last line does, there's no such line.
  open_line = contents.count(byte => byte == '\n') + 1

  each_record(contents, (reader, error) => {
    known = header else {
      if error is some(kind) {
        fail UnusableFile { reason: "the header is invalid: {kind.message()}" }
      }

      header = parse_header(reader.row)
      return
    }

    // An abandoned upload stops changing too. It has only one bad row, and as a correction it would
    // drop every row after the cut.
    is_short = if error is some(kind) {
      kind == :unclosed_quote
    } else {
      reader.row.size < known.width
    }

    if is_short and reader.line == open_line {
      fail UnusableFile { reason: "it ends in the middle of a row, so it looks half uploaded" }
    }

    {
      if error is some(kind) { fail BadRow { reason: "{kind.message()}" } }
      order = known.parse_order(reader.row, reader.line)
      if first_lines.get(order.order_id) is some(first) {
        fail BadRow { reason: "order_id repeats line {first}" }
      }

      first_lines[order.order_id] = order.line
      sheet.orders.push(order)
    } catch BadRow { reason } {
      original = reader.raw_lines().utf8_lossy().trim_suffix("\n").trim_suffix("\r")
      sheet.rejected.push(RejectedRow { line: reader.line, reason, original })
    }
  })

  if header is none { fail UnusableFile { reason: "the file is empty" } }
  sheet
}

// Calls `handle` for each record that isn't blank, with the reason if it isn't valid CSV. A stray
// quote costs only its own line.
fn each_record<E>(contents: [u8], handle: fn(csv.LineReader, csv.ErrorKind?) fails E) {
  var reader = csv.line_reader(','), rest = contents
  reader.reread_after_error = true
  reader.max_row_bytes = contents.size + 1  // The reader may add a last line ending.
  loop {
    step = if reader.reread_next() is some(again) {
      again
    } else if not rest.is_empty() {
      line = rest.first_items(rest.find_or_end('\n') + 1)
      rest = rest[line.size..]
      reader.add_line(line)
    } else if reader.is_mid_row() {
      reader.end()
    } else {
      break
    }

    match step {
      // A spreadsheet saves an unused row as nothing but commas.
      :row => if not reader.row.all(cell => cell.is_blank()) { handle(reader, none) }
      :invalid(kind) => handle(reader, kind)
      :need_input => {}
    }
  }
}

fn parse_header(cells: [Text]) -> Header {
  names = cells.map(cell => unicode.trim(cell).lower_ascii())
  var positions = List<Int>()
  for column in Column.all {
    position = names.find_where(name => name == column.name)
      else fail UnusableFile { reason: "the header has no {column.name} column" }
    if names.count(name => name == column.name) > 1 {
      fail UnusableFile { reason: "the header has more than one {column.name} column" }
    }

    positions.push(position)
  }

  Header { positions, width: cells.size }
}

// Fails with every problem in the row, so that the partner can mend them all at once.
fn Header.parse_order(self, cells: [Text], line: Int) -> Order {
  if cells.size != @width {
    fail BadRow {
      reason: "has {cells.size.with_noun("cell", "cells")}, but the header has {@width}",
    }
  }

  var problems = List<Text>()
  order_id = @parse_cell(cells, :order_id, edit problems, parse_code)
  customer = @parse_cell(cells, :customer, edit problems, parse_name)
  sku = @parse_cell(cells, :sku, edit problems, parse_code)
  quantity = @parse_cell(cells, :quantity, edit problems, parse_quantity)
  unit_price = @parse_cell(cells, :unit_price, edit problems, parse_price)
  order_date = @parse_cell(cells, :order_date, edit problems, time.Date.read)
  if not problems.is_empty() { fail BadRow { reason: problems.join("; ") } }

  Order {
    line,
    order_id: valid(order_id),
    customer: valid(customer),
    sku: valid(sku),
    quantity: valid(quantity),
    unit_price: valid(unit_price),
    order_date: valid(order_date),
  }
}

fn valid<T>(take value: T?) -> T { value else panic("a cell with no value has a problem") }

// Returns none, and adds to `problems`, if the column's cell isn't valid.
fn Header.parse_cell<T: Owned>(
  self,
  cells: [Text],
  column: Column,
  edit problems: List<Text>,
  parse_value: fn(Str) -> T?,
) -> T? {
  text = unicode.trim(cells[@positions[Int(column)]])
  if text.is_empty() {
    problems.push("{column.name} is empty")
    return none
  }

  value = parse_value(text)
  if value is none { problems.push("{column.name} {column.requirement}") }
  value
}

fn parse_code(text: Str) -> Text? {
  for at, byte in text.bytes {
    is_separator = at > 0 and byte is '-' | '_' | '.' | '/'
    if not (byte.is_letter() or byte.is_digit() or is_separator) { return none }
  }

  text
}

fn parse_name(text: Str) -> Text? {
  if text.chars.any(char => char.is_unsafe_to_print()) { none } else { text }
}

fn parse_quantity(text: Str) -> Int? {
  quantity = try Int.of(try text.parse_digits(10))
  if quantity >= 1 { quantity } else { none }
}

// `Price.read` alone would take a sign, an exponent, and 1.500, which often means 1500.
fn parse_price(text: Str) -> Price? {
  (whole, fraction) = text.cut('.')
  if not is_digits(whole) { return none }
  if fraction is some(places) and not (is_digits(places) and places.size <= 2) { return none }
  Price.read(text)
}

fn is_digits(text: Str) -> Bool {
  not text.is_empty() and text.bytes.all(byte => byte.is_digit())
}
