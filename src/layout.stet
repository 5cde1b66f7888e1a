// Works out which of a CSV file's lines make up each row.
import csv
import ./formats { Format }

// A file's lines, without their LFs. The last has no ending, and is empty if the file ends with
// one.
pub type Lines = [[u8]]

// The row that has the lines `first..end`, counting from 0.
pub data Span { first: Size, end: Size } where first < end

// What a spreadsheet writes between the separators of an unused row.
const filler = ascii_set(" \t\r\"")

pub spec fn has_text(line: [u8], format: Format) -> Bool {
  any byte in line {
    byte is not ' ' | '\t' | '\r' | '"' and byte != format.separator.byte
  }
}

// Each line from `from` on that has any text is in exactly one row, and no row has two lines that
// look like orders.
pub spec fn divides(rows: [Span], lines: Lines, from: Size, width: Size, format: Format) -> Bool {
  (every row in rows {
    from <= row.first
      and row.end <= lines.size
      and lines[row.first..row.end].count(line => looks_like_order(line, width, format)) <= 1
  })
    and (every at, row in rows {
      every earlier in rows[..at] { earlier.end <= row.first }
    })
    and every at in from..lines.size {
      not has_text(lines[at], format) or any row in rows { row.first <= at < row.end }
    }
}

pub fn split_lines(contents: [u8]) -> List<[u8]> {
  // Nothing is lost but the LFs and a byte-order mark.
  claim every line in result { not line.has('\n') }
  claim result.join("\n") == (contents.strip_prefix("\u{feff}") else contents)

  (contents.strip_prefix("\u{feff}") else contents).split('\n').list()
}

// Returns the rows from line `from` on, in a file whose header has `width` cells. `is_order` says
// whether a row's cells are a valid order.
pub fn find_rows(
  lines: Lines,
  from: Size,
  width: Size,
  format: Format,
  is_order: fn([Text]) -> Bool,
) -> List<Span> {
  claim divides(result, lines, from, width, format)

  var rows = List<Span>(), reader = CellReader(format), first = from
  while next_row(lines, first, format) is some(quoted) {
    invariant from <= first
    invariant every row in rows {
      from <= row.first
        and row.end <= first
        and row.end <= lines.size
        and lines[row.first..row.end].count(line => looks_like_order(line, width, format)) <= 1
    }

    invariant every at in from..min(first, lines.size) {
      not has_text(lines[at], format) or any row in rows { row.first <= at < row.end }
    }

    own = lines[quoted.first..quoted.end]
    is_whole = own.size == 1 or is_one_row(own, width, format, edit reader, is_order)
    first = if is_whole { quoted.end } else { quoted.first + 1 }
    rows.push(Span { first: quoted.first, end: first })
  }

  rows
}

// Returns the first row from line `from` on that isn't blank, going by its quotes alone.
pub fn next_row(lines: Lines, from: Size, format: Format) -> Span? {
  claim if result is some(row) { from <= row.first and row.end <= lines.size }
  claim every at in from..(result?.first else lines.size) { not has_text(lines[at], format) }

  var first = from
  while first < lines.size and is_blank(lines[first], format) { first += 1 }
  if first >= lines.size { return none }
  if has_odd_quotes(lines[first]) and lines[first + 1..].find_where(has_odd_quotes) is some(after) {
    return Span { first, end: first + after + 2 }
  }

  Span { first, end: first + 1 }
}

// A quoted cell may have line breaks, but two stray quotes also make one cell of all that's between
// them. So this looks at what the lines would be by themselves. A valid order gets more of the
// benefit of the doubt, since a note may well have many commas.
fn is_one_row(
  lines: Lines,
  width: Size,
  format: Format,
  edit reader: CellReader,
  is_order: fn([Text]) -> Bool,
) -> Bool {
  claim if result {
    lines.count(line => looks_like_order(line, width, format)) <= 1
  }

  error = reader.read(lines)
  if error is some(:bare_quote | :text_after_quote | :unclosed_quote) { return false }
  if lines.count(line => is_full(line, width, format)) <= 1 { return true }
  error is none
    and is_order(reader.cells())
    and lines.count(line => looks_like_order(line, width, format)) <= 1
}

fn is_blank(line: [u8], format: Format) -> Bool {
  line.all(byte => filler.has(byte) or byte == format.separator.byte) and not has_odd_quotes(line)
}

fn has_odd_quotes(line: [u8]) -> Bool { line.has('"') and line.count(byte => byte == '"') % 2 == 1 }

// Whether a line has enough cells for a row, if its quotes are ignored.
pub fn is_full(line: [u8], width: Size, format: Format) -> Bool {
  separator = format.separator.byte
  line.count(byte => byte == separator) + 1 >= width
}

pub fn looks_like_order(line: [u8], width: Size, format: Format) -> Bool {
  is_full(line, width, format)
    and line.split(format.separator.byte).any(cell => is_date(cell, format))
}

fn is_date(cell: [u8], format: Format) -> Bool {
  cell.trim_chars(filler).utf8() is some(text) and format.dates.parse(text) is not none
}

// Reads one row at a time, into buffers that it keeps.
pub unique type CellReader { reader: csv.LineReader }

pub fn CellReader.new(format: Format) -> CellReader {
  var reader = csv.line_reader(format.separator.byte)
  reader.max_row_bytes = Size.largest()
  _ = reader.add_line("")  // Otherwise it would let its first row start with a byte-order mark.
  CellReader { reader }
}

// Reads one row's lines into `cells`, or returns why they aren't valid CSV.
pub fn CellReader.read(edit self, lines: Lines) -> csv.ErrorKind? {
  for line in lines {
    if @reader.add_line(line.strip_suffix("\r") else line) is :invalid(kind) { return kind }
  }

  if @reader.end() is :invalid(kind) { kind } else { none }
}

pub fn CellReader.cells(self) -> [Text] { @reader.row }
