// The checks on a file as a whole, which its count of bad rows can't stand in for.
part of orders

// Some tools set a file's size first, and what they haven't sent yet reads as zeros. This comes
// before the header is read, so that it's the reason that's given whatever else is wrong.
fn check_has_no_zeros(contents: [u8]) {
  if contents.has(0) {
    fail UnusableFile { reason: "it has a zero byte, so it's half uploaded or isn't UTF-8" }
  }
}

// Fails if the file may have more rows than were found: behind a quote, behind a CR, or not yet
// uploaded.
fn check_rows_can_be_counted(outline: Outline) {
  Outline { lines, top, header, rows } = outline
  if header.has_quoted_rows_in_header(lines[top.first..top.end], is_whole_file: rows.is_empty()) {
    fail UnusableFile { reason: "a quote in the header takes in the rows below it" }
  }

  for row in rows {
    if look_like_several_rows(lines[row.first..row.end], header.width, header.format) {
      fail UnusableFile { reason: "a quote on line {row.first + 1} takes in the rows below it" }
    }
  }

  if lines.find_where(line => header.is_joined_by_crs(line)) is some(at) {
    fail UnusableFile { reason: "line {at + 1} has several rows, with only a CR between them" }
  }

  if top.end < lines.size and header.ends_mid_row(lines, rows) {
    fail UnusableFile { reason: "it ends in the middle of a row, so it looks half uploaded" }
  }
}

// A stray quote can change the header's width too, so this goes by the required columns where it
// can. If there are rows below, a wrong width shows anyway, by making them all bad.
fn Header.has_quoted_rows_in_header(self, own: Lines, is_whole_file: Bool) -> Bool {
  lines = split_at_crs(own)
  width = if is_whole_file { Column.all.size } else { @width }
  lines[1..].any(line => layout.looks_like_order(line, Column.all.size, @format))
    or look_like_several_rows(lines, width, @format)
}

// Whether a line is really several rows, which end in a CR alone.
fn Header.is_joined_by_crs(self, line: [u8]) -> Bool {
  has_inner_cr = line.find_or_end('\r') < line.size - 1
  has_inner_cr and look_like_several_rows(split_at_crs([line]), @width, @format)
}

// An abandoned upload stops changing too. It has only one bad row, and as a correction it would
// drop every row after the cut.
fn Header.ends_mid_row(self, lines: Lines, rows: [Span]) -> Bool {
  tail = lines[lines.size - 1]
  if tail.trim_partial_char() != tail { return true }
  if rows.last() is some(last) and last.end == lines.size { return @is_short(lines[last.first..]) }

  // A row that starts with empty cells looks blank if it's cut there.
  has_begun = tail.has(@format.separator.byte) or not tail.trim().is_empty()
  has_begun and not layout.is_full(tail, @width, @format)
}

fn Header.is_short(self, row: Lines) -> Bool {
  var reader = CellReader(@format)
  if reader.read(row) is some(kind) {
    return kind == :unclosed_quote or not layout.is_full(row.join(""), @width, @format)
  }

  cells = reader.cells()
  if cells.size != @width { return cells.size < @width }
  @positions.find(@width - 1) is some(column)
    and is_unfinished(Column.all[column], unicode.trim(cells[@width - 1]), @format)
}

// Whether `text` isn't a valid value, but is how one starts.
fn is_unfinished(column: Column, text: Str, format: Format) -> Bool {
  if text.is_empty() { return true }
  match column {
    :unit_price => text.bytes.last() == format.decimal.byte
      and parse_price("{text}0", format.decimal) is not none
    :order_date => format.dates.is_unfinished(text)
    else => false
  }
}

// Whether some format could read the file as a header with no rows. A format can give the columns
// any headings, so this only goes by how many cells there are.
pub fn is_bare_in_some_format(contents: [u8]) -> Bool {
  lines = layout.split_lines(contents)
  Separator.all.any(separator => {
    format = Format { separator }
    top = layout.next_row(lines, 0, format) else return false
    if layout.next_row(lines, top.end, format) is not none { return false }

    (own, width) = (lines[top.first..top.end], Column.all.size)
    layout.is_full(own.join(""), width, format)
      and not look_like_several_rows(split_at_crs(own), width, format)
  })
}

// Whether lines that were read as one row may be several, good or bad.
fn look_like_several_rows(lines: Lines, width: Size, format: Format) -> Bool {
  lines.size > 1
    and lines.count(
      line => layout.looks_like_order(line, width, format) or has_shape_of_row(line, width, format)
    ) > 1
}

// Whether a line has at least three quarters of a row's separators, whatever is between them. A
// separator before a space doesn't count, since that's how people write in a note.
fn has_shape_of_row(line: [u8], width: Size, format: Format) -> Bool {
  separators =
    line.split(format.separator.byte).list()[1..].count(cell => not cell.starts_with(" "))
  separators * 4 >= (width - 1) * 3
}

// Returns the lines that there would be if a CR ended one too.
fn split_at_crs(lines: Lines) -> List<[u8]> {
  var pieces = List<[u8]>()
  for line in lines {
    for piece in line.split('\r') { pieces.push(piece) }
  }

  pieces
}
