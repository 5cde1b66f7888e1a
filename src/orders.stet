// Reads a partner's CSV file, and sorts its rows into valid orders and rejected rows.
import time
import unicode
import ./formats { Column, DecimalMark, Format, Separator, is_same_heading }
import ./layout { CellReader, Lines, Span }

pub type Price = Decimal(2)

// `line` is where the row starts in its file, counting from 1.
pub data Order {
  line: Int,
  order_id: Text,
  customer: Text,
  sku: Text,
  quantity: Int,
  unit_price: Price,
  order_date: time.Date,
}

pub data RejectedRow { line: Int, reason: Text, original: Text }

pub data Sheet { orders: List<Order> = [], rejected: List<RejectedRow> = [] }

// The file as a whole can't be used, however few of its rows are bad.
pub data UnusableFile { reason: Text }

fn requirement(column: Column, format: Format) -> Text {
  match column {
    :order_id | :sku =>
      "must have only letters, digits and - _ . /, and start with a letter or a digit"
    :customer => "must have no control characters"
    :quantity => "must be a whole number of at least 1"
    :unit_price => "must be an amount such as 12{Char(format.decimal.byte)}50, "
      + "with no sign and at most two decimal places"
    :order_date => "must be a date such as {format.dates.example}"
  }
}

// `positions` says where each Column is in a row, in the order of `Column.all`.
type Header { positions: List<Int>, width: Size, format: Format }

data BadRow { reason: Text }

// Each row is in the sheet once, under the number of its first line, and nothing else is.
spec fn accounts_for(sheet: Sheet, rows: [Span]) -> Bool {
  sheet.orders.size + sheet.rejected.size == rows.size and every row in rows {
    (any order in sheet.orders { order.line == row.first + 1 })
      or any bad in sheet.rejected { bad.line == row.first + 1 }
  }
}

// `is_stored` is for contents that the ledger has counted already. They aren't judged as a whole
// again, since a check that was added later would stop the table from ever being rebuilt.
pub fn parse(contents: [u8], format: Format = Format {}, is_stored: Bool = false) -> Sheet {
  // Every row below the header is a valid order or is set aside.
  claim if succeeds {
    layout.next_row(layout.split_lines(contents), 0, format) is some(top)
      and read_header(layout.split_lines(contents)[top.first..top.end], format) returns header
      and any rows: List<Span> {
        layout.divides(rows, layout.split_lines(contents), top.end, header.width, format)
          and accounts_for(result, rows)
      }
  }

  // Some tools set a file's size first, and what they haven't sent yet reads as zeros.
  if not is_stored and contents.has(0) {
    fail UnusableFile { reason: "it has a zero byte, so it's half uploaded or isn't UTF-8" }
  }

  lines = layout.split_lines(contents)
  top = layout.next_row(lines, 0, format) else fail UnusableFile { reason: "the file is empty" }
  header = read_header(lines[top.first..top.end], format)
  rows = layout.find_rows(lines, top.end, header.width, format, cells => header.is_order(cells))
  if not is_stored { header.check_file(lines, top, rows) }
  header.sort_rows(lines, rows)
}

// Whether some format could read the file as a header with no rows. A format can give the columns
// any headings, so this only goes by how many cells there are.
pub fn is_bare_header(contents: [u8]) -> Bool {
  lines = layout.split_lines(contents)
  Separator.all.any(separator => {
    format = Format { separator }
    top = layout.next_row(lines, 0, format) else return false
    if layout.next_row(lines, top.end, format) is not none { return false }

    (own, width) = (lines[top.first..top.end], Column.all.size)
    layout.is_full(own.join(""), width, format)
      and not layout.may_be_several_rows(
        own.flat_map(line => line.split('\r').list()),
        width,
        format,
      )
  })
}

// Fails if the file may have more rows than can be counted.
fn Header.check_file(self, lines: Lines, top: Span, rows: [Span]) {
  if @takes_in_rows(lines[top.first..top.end], is_whole_file: rows.is_empty()) {
    fail UnusableFile { reason: "a quote in the header takes in the rows below it" }
  }

  for row in rows {
    if layout.may_be_several_rows(lines[row.first..row.end], @width, @format) {
      fail UnusableFile { reason: "a quote on line {row.first + 1} takes in the rows below it" }
    }
  }

  if lines.find_where(line => layout.has_several_rows(line, @width, @format)) is some(at) {
    fail UnusableFile { reason: "line {at + 1} has several rows, with only a CR between them" }
  }

  if top.end < lines.size and @ends_mid_row(lines, rows) {
    fail UnusableFile { reason: "it ends in the middle of a row, so it looks half uploaded" }
  }
}

// A stray quote can change the header's width too, so this goes by the required columns where it
// can. If there are rows below, a wrong width shows anyway, by making them all bad.
fn Header.takes_in_rows(self, own: Lines, is_whole_file: Bool) -> Bool {
  lines = own.flat_map(line => line.split('\r').list())
  lines[1..].any(line => layout.looks_like_order(line, Column.all.size, @format))
    or layout.may_be_several_rows(
      lines,
      if is_whole_file { Column.all.size } else { @width },
      @format,
    )
}

fn Header.sort_rows(self, lines: Lines, rows: [Span]) -> Sheet {
  claim accounts_for(result, rows)

  // No order can hide another from the same file when they're merged.
  claim every at, order in result.orders {
    every earlier in result.orders[..at] { earlier.order_id != order.order_id }
  }

  var sheet = Sheet {}, reader = CellReader(@format), first_lines = Map<Text, Int>()
  for row in rows {
    invariant every order in sheet.orders { first_lines.has(order.order_id) }

    (line, own) = (row.first + 1, lines[row.first..row.end])
    {
      if reader.read(own) is some(kind) { fail BadRow { reason: "{kind.message()}" } }
      order = @parse_order(reader.cells(), line)
      known_keys = first_lines.size
      first = first_lines.get_or_insert(order.order_id, line)
      if first_lines.size == known_keys {
        fail BadRow { reason: "{@format.heading(:order_id)} repeats line {first}" }
      }

      sheet.orders.push(order)
    } catch BadRow { reason } {
      original = own.map(bytes => bytes.utf8_lossy()).join("\n").trim_suffix("\r")
      sheet.rejected.push(RejectedRow { line, reason, original })
    }
  }

  sheet
}

// An abandoned upload stops changing too. It has only one bad row, and as a correction it would
// drop every row after the cut.
fn Header.ends_mid_row(self, lines: Lines, rows: [Span]) -> Bool {
  tail = lines[lines.size - 1]
  if tail.trim_partial_char() != tail { return true }
  if rows.last() is some(last) and last.end == lines.size { return @is_short(lines[last.first..]) }

  // A row that starts with empty cells looks blank if it's cut there.
  has_begun = tail.has(@format.separator.byte) or not tail.trim().is_empty()
  has_begun and not layout.is_full(tail, @width, @format)
}

fn Header.is_short(self, row: Lines) -> Bool {
  var reader = CellReader(@format)
  if reader.read(row) is some(kind) {
    return kind == :unclosed_quote or not layout.is_full(row.join(""), @width, @format)
  }

  cells = reader.cells()
  if cells.size != @width { return cells.size < @width }
  @positions.find(@width - 1) is some(column)
    and is_unfinished(Column.all[column], unicode.trim(cells[@width - 1]), @format)
}

// Whether `text` isn't a valid value, but is how one starts.
fn is_unfinished(column: Column, text: Str, format: Format) -> Bool {
  if text.is_empty() { return true }
  match column {
    :unit_price => text.bytes.last() == format.decimal.byte
      and parse_price("{text}0", format.decimal) is not none
    :order_date => format.dates.is_unfinished(text)
    else => false
  }
}

fn Header.is_order(self, cells: [Text]) -> Bool {
  _ = @parse_order(cells, 0) catch BadRow { .. } { return false }
  true
}

fn read_header(lines: Lines, format: Format) -> Header {
  var reader = CellReader(format)
  if reader.read(lines) is some(kind) {
    fail UnusableFile { reason: "the header is invalid: {kind.message()}" }
  }

  cells = reader.cells()
  names = cells.map(cell => unicode.trim(cell))
  var positions = List<Int>()
  for column in Column.all {
    heading = format.heading(column)
    position = names.find_where(name => is_same_heading(name, heading))
      else fail UnusableFile { reason: "the header has no {heading} column" }
    if names.count(name => is_same_heading(name, heading)) > 1 {
      fail UnusableFile { reason: "the header has more than one {heading} column" }
    }

    positions.push(position)
  }

  Header { positions, width: cells.size, format }
}

// Fails with every problem in the row, so that the partner can mend them all at once.
fn Header.parse_order(self, cells: [Text], line: Int) -> Order {
  claim if succeeds { result.line == line }

  if cells.size != @width {
    fail BadRow {
      reason: "has {cells.size.with_noun("cell", "cells")}, but the header has {@width}",
    }
  }

  var problems = List<Text>()
  order_id = @parse_cell(cells, :order_id, edit problems, parse_code)
  customer = @parse_cell(cells, :customer, edit problems, parse_name)
  sku = @parse_cell(cells, :sku, edit problems, parse_code)
  quantity = @parse_cell(cells, :quantity, edit problems, parse_quantity)
  unit_price =
    @parse_cell(cells, :unit_price, edit problems, text => parse_price(text, @format.decimal))
  order_date = @parse_cell(cells, :order_date, edit problems, text => @format.dates.parse(text))
  if not problems.is_empty() { fail BadRow { reason: problems.join("; ") } }

  Order {
    line,
    order_id: valid(order_id),
    customer: valid(customer),
    sku: valid(sku),
    quantity: valid(quantity),
    unit_price: valid(unit_price),
    order_date: valid(order_date),
  }
}

fn valid<T>(take value: T?) -> T { value else panic("a cell with no value has a problem") }

// Returns none, and adds to `problems`, if the column's cell isn't valid.
fn Header.parse_cell<T: Owned>(
  self,
  cells: [Text],
  column: Column,
  edit problems: List<Text>,
  parse_value: fn(Str) -> T?,
) -> T? {
  text = unicode.trim(cells[@positions[Int(column)]])
  if text.is_empty() {
    problems.push("{@format.heading(column)} is empty")
    return none
  }

  value = parse_value(text)
  if value is none {
    problems.push("{@format.heading(column)} {requirement(column, @format)}")
  }

  value
}

fn parse_code(text: Str) -> Text? {
  for at, byte in text.bytes {
    is_separator = at > 0 and byte is '-' | '_' | '.' | '/'
    if not (byte.is_letter() or byte.is_digit() or is_separator) { return none }
  }

  text
}

fn parse_name(text: Str) -> Text? {
  if text.chars.any(char => char.is_unsafe_to_print()) { none } else { text }
}

fn parse_quantity(text: Str) -> Int? {
  quantity = try Int.of(try text.parse_digits(10))
  if quantity >= 1 { quantity } else { none }
}

// `Price.read` alone would take a sign, an exponent, and 1.500, which often means 1500.
fn parse_price(text: Str, mark: DecimalMark) -> Price? {
  (whole, fraction) = text.cut(mark.byte)
  if not is_digits(whole) { return none }
  if fraction is some(places) and not (is_digits(places) and places.size <= 2) { return none }
  if mark == :point { Price.read(text) } else { Price.read(text.replace(",", ".")) }
}

fn is_digits(text: Str) -> Bool {
  not text.is_empty() and text.bytes.all(byte => byte.is_digit())
}
