// Reads a partner's CSV file, and sorts its rows into valid orders and rejected rows.
part whole_file

import time
import unicode
import ./formats { Column, DecimalMark, Format, Separator, is_same_heading }
import ./layout { CellReader, Lines, Span }

pub type Price = Decimal(2)

// `line` is where the row starts in its file, counting from 1.
pub data Order {
  line: Int,
  order_id: Text,
  customer: Text,
  sku: Text,
  quantity: Int,
  unit_price: Price,
  order_date: time.Date,
}

pub data RejectedRow { line: Int, reason: Text, original: Text }

pub data Sheet { orders: List<Order> = [], rejected: List<RejectedRow> = [] }

// The file as a whole can't be used, however few of its rows are bad.
pub data UnusableFile { reason: Text }

fn requirement(column: Column, format: Format) -> Text {
  match column {
    :order_id | :sku =>
      "must have only letters, digits and - _ . /, and start with a letter or a digit"
    :customer => "must have no control characters"
    :quantity => "must be a whole number of at least 1"
    :unit_price => "must be an amount such as 12{Char(format.decimal.byte)}50, "
      + "with no sign and at most two decimal places"
    :order_date => "must be a date such as {format.dates.example}"
  }
}

// `positions` says where each Column is in a row, in the order of `Column.all`.
type Header { positions: List<Int>, width: Size, format: Format }

// A file's lines, and which of them make up its header (`top`) and each of its rows.
type Outline { lines: List<[u8]>, top: Span, header: Header, rows: List<Span> }

data BadRow { reason: Text }

// Each row is in the sheet once, under the number of its first line, and nothing else is.
spec fn accounts_for(sheet: Sheet, rows: [Span]) -> Bool {
  sheet.orders.size + sheet.rejected.size == rows.size and every row in rows {
    (any order in sheet.orders { order.line == row.first + 1 })
      or any bad in sheet.rejected { bad.line == row.first + 1 }
  }
}

// Every row below the header is a valid order or is set aside.
spec fn is_read_in_full(contents: [u8], format: Format, sheet: Sheet) -> Bool {
  lines = layout.split_lines(contents)
  layout.next_row(lines, 0, format) is some(top)
    and read_header(lines[top.first..top.end], format) returns header
    and any rows: List<Span> {
      layout.divides(rows, lines, top.end, header.width, format) and accounts_for(sheet, rows)
    }
}

// Reads a file that's being picked up, unless it fails a check on the file as a whole.
pub fn parse(contents: [u8], format: Format = Format {}) -> Sheet {
  claim if succeeds { is_read_in_full(contents, format, result) }

  check_has_no_zeros(contents)
  outline = read_outline(contents, format)
  check_rows_can_be_counted(outline)
  outline.header.sort_rows(outline.lines, outline.rows)
}

// Reads contents that the ledger has counted already. They aren't judged as a whole again, since a
// check that was added later would stop the table from ever being rebuilt.
pub fn parse_stored(contents: [u8], format: Format = Format {}) -> Sheet {
  claim if succeeds { is_read_in_full(contents, format, result) }

  outline = read_outline(contents, format)
  outline.header.sort_rows(outline.lines, outline.rows)
}

fn read_outline(contents: [u8], format: Format) -> Outline {
  lines = layout.split_lines(contents)
  top = layout.next_row(lines, 0, format) else fail UnusableFile { reason: "the file is empty" }
  header = read_header(lines[top.first..top.end], format)
  rows = layout.find_rows(lines, top.end, header.width, format, cells => header.is_order(cells))
  Outline { lines, top, header, rows }
}

fn Header.sort_rows(self, lines: Lines, rows: [Span]) -> Sheet {
  claim accounts_for(result, rows)

  // No order can hide another from the same file when they're merged.
  claim every at, order in result.orders {
    every earlier in result.orders[..at] { earlier.order_id != order.order_id }
  }

  var sheet = Sheet {}, reader = CellReader(@format), first_lines = Map<Text, Int>()
  for row in rows {
    invariant every order in sheet.orders { first_lines.has(order.order_id) }

    (line, own) = (row.first + 1, lines[row.first..row.end])
    {
      if reader.read(own) is some(kind) { fail BadRow { reason: "{kind.message()}" } }
      order = @parse_order(reader.cells(), line)
      known_keys = first_lines.size
      first = first_lines.get_or_insert(order.order_id, line)
      if first_lines.size == known_keys {
        fail BadRow { reason: "{@format.heading(:order_id)} repeats line {first}" }
      }

      sheet.orders.push(order)
    } catch BadRow { reason } {
      original = own.map(bytes => bytes.utf8_lossy()).join("\n").trim_suffix("\r")
      sheet.rejected.push(RejectedRow { line, reason, original })
    }
  }

  sheet
}

fn Header.is_order(self, cells: [Text]) -> Bool {
  _ = @parse_order(cells, 0) catch BadRow { .. } { return false }
  true
}

fn read_header(lines: Lines, format: Format) -> Header {
  var reader = CellReader(format)
  if reader.read(lines) is some(kind) {
    fail UnusableFile { reason: "the header is invalid: {kind.message()}" }
  }

  cells = reader.cells()
  names = cells.map(cell => unicode.trim(cell))
  var positions = List<Int>()
  for column in Column.all {
    heading = format.heading(column)
    position = names.find_where(name => is_same_heading(name, heading))
      else fail UnusableFile { reason: "the header has no {heading} column" }
    if names.count(name => is_same_heading(name, heading)) > 1 {
      fail UnusableFile { reason: "the header has more than one {heading} column" }
    }

    positions.push(position)
  }

  Header { positions, width: cells.size, format }
}

// Fails with every problem in the row, so that the partner can mend them all at once.
fn Header.parse_order(self, cells: [Text], line: Int) -> Order {
  claim if succeeds { result.line == line }

  if cells.size != @width {
    fail BadRow {
      reason: "has {cells.size.with_noun("cell", "cells")}, but the header has {@width}",
    }
  }

  var problems = List<Text>()
  order_id = @parse_cell(cells, :order_id, edit problems, parse_code)
  customer = @parse_cell(cells, :customer, edit problems, parse_name)
  sku = @parse_cell(cells, :sku, edit problems, parse_code)
  quantity = @parse_cell(cells, :quantity, edit problems, parse_quantity)
  unit_price =
    @parse_cell(cells, :unit_price, edit problems, text => parse_price(text, @format.decimal))
  order_date = @parse_cell(cells, :order_date, edit problems, text => @format.dates.parse(text))
  if not problems.is_empty() { fail BadRow { reason: problems.join("; ") } }

  Order {
    line,
    order_id: valid(order_id),
    customer: valid(customer),
    sku: valid(sku),
    quantity: valid(quantity),
    unit_price: valid(unit_price),
    order_date: valid(order_date),
  }
}

fn valid<T>(take value: T?) -> T { value else panic("a cell with no value has a problem") }

// Returns none, and adds to `problems`, if the column's cell isn't valid.
fn Header.parse_cell<T: Owned>(
  self,
  cells: [Text],
  column: Column,
  edit problems: List<Text>,
  parse_value: fn(Str) -> T?,
) -> T? {
  text = unicode.trim(cells[@positions[Int(column)]])
  if text.is_empty() {
    problems.push("{@format.heading(column)} is empty")
    return none
  }

  value = parse_value(text)
  if value is none {
    problems.push("{@format.heading(column)} {requirement(column, @format)}")
  }

  value
}

fn parse_code(text: Str) -> Text? {
  for at, byte in text.bytes {
    is_separator = at > 0 and byte is '-' | '_' | '.' | '/'
    if not (byte.is_letter() or byte.is_digit() or is_separator) { return none }
  }

  text
}

fn parse_name(text: Str) -> Text? {
  if text.chars.any(char => char.is_unsafe_to_print()) { none } else { text }
}

fn parse_quantity(text: Str) -> Int? {
  quantity = try Int.of(try text.parse_digits(10))
  if quantity >= 1 { quantity } else { none }
}

// `Price.read` alone would take a sign, an exponent, and 1.500, which often means 1500.
fn parse_price(text: Str, mark: DecimalMark) -> Price? {
  (whole, fraction) = text.cut(mark.byte)
  if not is_digits(whole) { return none }
  if fraction is some(places) and not (is_digits(places) and places.size <= 2) { return none }
  if mark == :point { Price.read(text) } else { Price.read(text.replace(",", ".")) }
}

fn is_digits(text: Str) -> Bool {
  not text.is_empty() and text.bytes.all(byte => byte.is_digit())
}
