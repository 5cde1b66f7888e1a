import ./formats { DateForm, Heading, Separator }
import ./helpers { header }

fn reasons(rows: Str) -> List<Text> {
  parse(header + rows).rejected.map(row => "{row.line}: {row.reason}")
}

fn keys(rows: Str) -> List<Text> { parse(header + rows).orders.map(order => order.order_id) }

test "columns are found by name, and others are ignored" {
  sheet = parse(
    "\u{feff}SKU,note, Order_ID ,order_date,unit_price,quantity,customer\r\n"
      + "pen,\"two\r\nlines\", A-1 ,2027-01-05,1.5,007,\"Ng, Zoë\"\r\n"
      + "\r\n,,,,,,\r\n"
      + "ink,,A-2,2027-01-06,0,1,Bo"
  )

  expect sheet.rejected == []
  expect sheet.orders.map(order => (order.line, order.order_id)) == [(2, "A-1"), (6, "A-2")]
  first = sheet.orders[0]
  expect "{first.customer}|{first.sku}|{first.quantity}|{first.unit_price}|{first.order_date}"
    == "Ng, Zoë|pen|7|1.50|2027-01-05"
}

test "a file needs a usable header" {
  expect parse(each("", "\n\n")) fails UnusableFile { reason: "the file is empty" }
  expect parse("order_id,customer\n") fails UnusableFile { reason: "the header has no sku column" }
  expect parse("sku," + header) fails UnusableFile {
    reason: "the header has more than one sku column",
  }

  expect parse("\"" + header) fails UnusableFile { .. }
  expect parse(header) == Sheet {}
}

test "a bare header needs six cells, and no row below it or hidden in it" {
  expect is_bare_in_some_format(each(header, "a|b|c|d|e|f", "\na\tb\tc\td\te\tf\n\t\t\n"))
  row = "A,Ann,pen,1,1,2027-01-05"
  expect not is_bare_in_some_format(each("", "id,name\n", "{header}x", "\"{header}{row}\"\n"))
}

test "a rejected row keeps its text, and lists every problem" {
  expect parse(header + "A,,pen,0,1.00,2027-02-30\r\n").rejected == [
    RejectedRow {
      line: 2,
      reason: "customer is empty; quantity must be a whole number of at least 1; "
        + "order_date must be a date such as 2027-01-31",
      original: "A,,pen,0,1.00,2027-02-30",
    },
  ]
}

test "a code can't have spaces or start with a sign" {
  code = each("=1", "-1", "a b", "é")
  expect reasons("{code},Ann,pen,1,1,2027-01-05")[0].starts_with("2: order_id must")
  expect reasons("A,Ann,{code},1,1,2027-01-05")[0].starts_with("2: sku must")
}

test "a customer can't have control characters" {
  expect reasons("A,An\u{1b}n,pen,1,1,2027-01-05")
    == ["2: customer must have no control characters"]
}

test "a quantity is a positive whole number" {
  quantity = each("0", "-1", "+1", "1.0", "x", "9223372036854775808", "99999999999999999999999")
  expect reasons("A,Ann,pen,{quantity},1,2027-01-05")[0].starts_with("2: quantity must")
}

test "a price is a plain amount" {
  price = each("-1", "1e3", "1.500", "1.", ".5", "$1", "\"1,50\"", "99999999999999999999999")
  expect reasons("A,Ann,pen,1,{price},2027-01-05")[0].starts_with("2: unit_price must")
}

test "the first valid row with a key is kept" {
  rows = "A,Ann,pen,0,1,2027-01-05\nA,Ann,pen,2,1,2027-01-05\nA,Ann,pen,3,1,2027-01-05\n"
  expect parse(header + rows).orders.map(order => order.quantity) == [2]
  expect reasons(rows)[1] == "4: order_id repeats line 3"
}

test "a row with too few cells is rejected" {
  expect reasons("A,Ann,pen\n") == ["2: has 3 cells, but the header has 6"]
}

test "a file that ends in the middle of a row is unusable" {
  expect parse(
    header + "A,Ann,pen,1,1,2027-01-05\n" + each("B", "B,Bo,pen,1,1", "B,\"Bo")
  ) fails UnusableFile { reason: "it ends in the middle of a row, so it looks half uploaded" }
}

test "a file that's cut anywhere before its last cell is unusable, even inside a character" {
  row = "B,\"Zoë €\",pën,1,1,".bytes
  expect parse(concat([
    header,
    "A,Ann,pen,1,1,2027-01-05\n",
    row[..each(1..row.size)],
  ])) fails UnusableFile { reason: "it ends in the middle of a row, so it looks half uploaded" }
}

test "another fault in the last line doesn't hide that it was cut" {
  expect parse(header + "B,B\"o,pen") fails UnusableFile { .. }
  expect parse(concat([header, "B,", [0xe9], ",pen"])) fails UnusableFile { .. }
  expect reasons("B,B\"o,pen,1,1,2027-01-05").size == 1
}

test "a header may have a line break, but not orders" {
  top = header.replace("\n", ",\"note\n")
  expect parse("{top}(optional)\"\nA,Ann,pen,1,1,2027-01-05,\n").orders.size == 1
  expect parse(
    top + each("A,Ann,pen,1,1,2027-01-05,12\"\n", "A,Ann\",pen,1,1,2027-01-05,\n")
  ) fails UnusableFile { reason: "a quote in the header takes in the rows below it" }
}

test "rows that are separated only by CRs don't count as one bad row" {
  expect parse(
    header + "A,Ann,pen,1,1,2027-01-05\rB,Bo,pen,1,1,2027-01-05" + each("", "\r", "\n")
  ) fails UnusableFile { reason: "line 2 has several rows, with only a CR between them" }
  expect reasons("A,An\rn,pen,1,1,2027-01-05\n").size == 1
}

test "a stray quote costs only its own line" {
  rows = "A,\"Ann,pen,1,1,2027-01-05\nB,Bo,pen,1,1,2027-01-05\nC,Cy,pen,1,1,2027-01-05\n"
  expect keys(rows) == ["B", "C"]
  expect parse(header + rows).rejected.map(row => row.line) == [2]
}

// Returns 40 orders with a seventh column. A stray quote opens the cell `opened` of the 5th, and
// another closes the cell `closed` of the `last`.
fn with_stray_quotes(opened: Int, closed: Int, last: Int, date: Str = "2027-01-05") -> Text {
  var text = header.replace("\n", ",note\n")
  for number in 1..=40 {
    var cells: List<Text> = ["A{number}", "Ann", "pen", "1", "1.50", date, "fragile"]
    if number == 5 { cells[opened].insert(0, "\"") }
    if number == last { cells[closed].add("\"") }
    text.add("{cells.join(",")}\n")
  }

  text
}

test "two stray quotes cost only their own lines, in any columns" {
  last = each(6, 30, 40)
  sheet = parse(with_stray_quotes(each(0..7), each(0..7), last))
  expect sheet.orders.size == 38
  expect sheet.rejected.map(row => row.line) == [6, last + 1]
}

test "two stray quotes don't make many bad rows count as one" {
  expect parse(with_stray_quotes(each(0..7), each(0..7), 30, date: "soon")).rejected.size == 40
}

test "a note with line breaks stays in its row, whether that's valid or not" {
  note = each("\"two\nlines\"", "\"\n\n\"\"a\"\",\n\"", "\"due\nby, say, 2027-02-01\"")
  top = header.replace("\n", ",note\n")
  sheet = parse("{top}A,Ann,pen,1,1,2027-01-05,{note}\nB,Bo,pen,0,1,2027-01-05,{note}\n")
  expect sheet.orders.map(order => order.order_id) == ["A"]
  expect sheet.rejected.map(row => row.original) == ["B,Bo,pen,0,1,2027-01-05,{note}"]
}

test "a valid order's note may have a line with many commas" {
  top = header.replace("\n", ",note\n")
  sheet = parse("{top}A,Ann,pen,1,1,2027-01-05,\"sizes\n6, 8, 10, 12, 14, 16, 18\"\n")
  expect sheet.orders.size == 1 and sheet.rejected == []
}

test "a byte that isn't UTF-8 costs only its own line" {
  sheet = parse(concat([header, "A,", [0xe9], ",pen,1,1,2027-01-05\nB,Bo,pen,1,1,2027-01-05"]))
  expect sheet.orders.map(order => order.order_id) == ["B"]
  expect sheet.rejected.map(row => row.original) == ["A,\u{fffd},pen,1,1,2027-01-05"]
}

const has_zero = "it has a zero byte, so it's half uploaded or isn't UTF-8"

test "a zero byte is the reason that's given, whatever else is wrong" {
  rest = each("", "\n", "id,name\n", "\"{header}", "{header}A,Ann", "{header}A\nB\n")
  expect why_unusable(each("\u{0}{rest}", "{rest}\u{0}")) == has_zero
}

test "damage to one row leaves the others, and never hides that row" (position: u8, byte: u8) {
  var row = copy "B,\"Bo\",pen,12,1.50,2027-01-05".bytes
  row[Int(position) % row.size] = byte
  contents = concat([header, "a1,Ann,pen,1,1,2027-01-05\n", row, "\nc1,Cy,pen,1,1,2027-01-05\n"])
  if byte == 0 { expect why_unusable(contents) == has_zero }
  sheet = if byte == 0 { parse_stored(contents) } else { parse(contents) }
  expect sheet.orders.first()?.order_id == "a1" and sheet.orders.last()?.order_id == "c1"
  expect sheet.orders.size + sheet.rejected.size >= 3
}

// Up to two quotes land anywhere in the rows, which here have no quotes of their own.
test "wherever stray quotes fall, each line is an order or is set aside" (places: [u8; 2]) {
  var rows = ["A", "B", "C", "D"].map(key => "{key},Ann,pen,1,1.50,2027-01-05,note\n").join("")
  for place in places { rows.insert(Int(place) % rows.size, "\"") }
  sheet = parse(header.replace("\n", ",note\n") + rows)
  lines = sheet.orders.map(order => order.line) + sheet.rejected.map(row => row.line)
  expect lines.sorted() == [2, 3, 4, 5] and sheet.orders.size >= 2
}

test "a row with too many cells is rejected" {
  expect reasons("A,Ann,pen,1,1,2027-01-05,\n") == ["2: has 7 cells, but the header has 6"]
}

test "a quote by itself is a bad row, with a reason" {
  expect reasons("\"\n") == ["2: a quote isn't closed"]
}

test "stray quotes on short lines don't take in the order between them" {
  rows = "\"oops\nB,\"Bo, Jr\",pen,1,1,2027-01-05\n12\"\n"
  expect keys(rows) == ["B"] and reasons(rows).size == 2
}

test "stray quotes are noticed among padded cells and CR LF endings" {
  sheet = parse(with_stray_quotes(6, 6, 30, date: " 2027-01-05 ").replace("\n", "\r\n"))
  expect sheet.orders.size == 38 and sheet.rejected.size == 2
}

test "a row may be longer than the CSV reader's default limit of 1 MiB" {
  top = header.replace("\n", ",note\n")
  expect parse("{top}A,Ann,pen,1,1,2027-01-05,{"x".repeat(1 << 20)}\n").orders.size == 1
}

test "rows with no valid date can't hide in a note, in the header or behind CRs" {
  (good, bad) = ("A,Ann,pen,1,1,2027-01-05", "B,Bo,pen,1,1,05/01/2027")
  top = header.trim_end()
  (text, reason) = each(
    (
      "{top},note\n{good},\"rush\n{bad},\n{bad},12\"\n",
      "a quote on line 2 takes in the rows below it",
    ),
    ("{top},\"note\n{bad},\n{bad},12\"\n", "a quote in the header takes in the rows below it"),
    ("{top},\"note\r12\",{bad}\n", "a quote in the header takes in the rows below it"),
    ("{top}\n{good}\n{bad}\r{bad}\n", "line 3 has several rows, with only a CR between them"),
  )

  expect why_unusable(text) == reason
}

fn why_unusable(contents: [u8], format: Format = Format {}) -> Text? {
  _ = parse(contents, format) catch e { return e.reason }
  none
}

table SampleRow | line: Str {
  valid         | "Ann,pen,1,1.50,2027-01-05,rush"
  bad_date      | "Ann,pen,1,1.50,05/01/2027,rush"
  padded_date   | "Ann,pen,1,1.50, soon ,rush"
  all_bad       | ",?,x,x,x,"
  no_note       | "Ann,pen,1,1.50,2027-01-05"
  no_date       | "Ann,pen,1,1.50,rush"
  extra_cell    | "Ng,Ann,pen,1,1.50,2027-01-05,rush"
}

// Each picks a line, and a quote also picks a cell.
type Slip = opening_quote(u8, u8) | closing_quote(u8, u8) | lone_cr(u8)
type SampleRows = List<SampleRow> where 1 <= it.size <= 5

fn with_slips(rows: [SampleRow], slips: [Slip]) -> Text {
  var lines: List<List<Text>> = [Column.all.map(column => "{column.name}") + ["note"]]
  for at, row in rows {
    lines.push("A{at},{row.line}".split(',').map(cell => "{cell}"))
  }

  var endings = List.filled(lines.size, u8('\n'))
  for slip in slips {
    match slip {
      :lone_cr(line) => endings[Int(line) % lines.size] = '\r'
      :opening_quote(line, column) | :closing_quote(line, column) => {
        edit cells = lines[Int(line) % lines.size]
        edit cell = cells[min(Int(column) % 12, cells.size - 1)]
        cell.insert(if slip is :opening_quote(_, _) { 0 } else { cell.size }, "\"")
      }
    }
  }

  var text = ""
  for at, cells in lines { text.add("{cells.join(",")}{Char(endings[at])}") }
  text
}

test "a file that could pass the limit has had every one of its rows counted" (
  rows: SampleRows,
  picks: [u8; 5],
) {
  quotes = [Slip.opening_quote(picks[0], picks[1]), :closing_quote(picks[2], picks[3])]
  slips = quotes[..] + [Slip.lone_cr(picks[4])]
  for chosen in [slips[..2], slips[2..], slips[..]] {
    sheet = parse(with_slips(rows, chosen)) catch UnusableFile { .. } { continue }
    has_only_bad_rows = sheet.orders.is_empty() and not sheet.rejected.is_empty()
    expect has_only_bad_rows or sheet.orders.size + sheet.rejected.size == rows.size
  }
}

test "a well-formed file is read in full, wherever its notes and headings have line breaks" {
  (before, after) = (each(0..10), each(0..10))
  note = each("two\nlines", "1, High St,\nFlat 2, Leeds, LS1, UK", "pay 1,000\nor 2,500,000")
  (left, right) = ("x,".repeat(before), ",1".repeat(after))
  var text = "{header.trim_end()},{left}\"note\n(optional)\"{right}\n"
  for key in ["A", "B"] {
    text.add("{key},Ann,pen,1,1,2027-01-05,{left}\"{note}\"{right}\n")
  }

  sheet = parse(text)
  expect sheet.orders.size == 2 and sheet.rejected == []
}

test "a file that's cut inside a row is unusable, unless what's left is a whole order" {
  names = "note,{header.trim_end()}".split(',').list()
  cells = ["B-1", "Zoë", "pen", "12", "1.50", each("2027-01-05", "2028-02-29", "2027-11-30")]
  values = [each("", "5 €")][..] + cells
  (turn, quote) = (each(0..7), each("", "\""))
  top = (names[turn..] + names[..turn]).join(",")
  row = (values[turn..] + values[..turn]).map(value => "{quote}{value}{quote}").join(",")
  for end in 1..=row.size {
    contents = concat([top, "\n", row.bytes[..end]])
    if why_unusable(contents) is some(reason) {
      expect end < row.size and reason.ends_with("it looks half uploaded")
    } else {
      expect parse(contents).orders.size == 1
    }
  }
}

test "a last row that no cut explains is just a bad row, even with no line break" {
  expect reasons("A,Ann,pen,1,1,{each("5/1/27", "2027-13", "2027-02-30", "é")}").size == 1
  expect reasons("A,Ann,pen,1,1,2027-01-05\n{each(" ", "\r", ",,,,,")}") == []
}

const german = Format {
  separator: :semicolon,
  decimal: :comma,
  dates: :dotted,
  headings: [
    Heading { column: :order_id, text: "Nr" },
    Heading { column: :customer, text: "Kunde" },
    Heading { column: :unit_price, text: "Preis" },
  ],
}

test "reasons use the partner's headings, and give examples in its format" {
  sheet = parse(
    " NR ;kunde;sku;quantity;Preis;order_date;order_id\n"
      + "A;Ng, Zoë;pen;1;1,5;5.1.2027;\n;;;;;;\nA;Bo;pen;1;1;5.1.2027;\n"
      + "B;;pen;1;1.50;2027-01-05;\n,,,,,,\n",
    german,
  )

  expect sheet.orders.map(order => "{order.customer}|{order.unit_price}|{order.order_date}")
    == ["Ng, Zoë|1.50|2027-01-05"]
  expect sheet.rejected.map(row => row.reason) == [
    "Nr repeats line 2",
    "Kunde is empty; "
      + "Preis must be an amount such as 12,50, with no sign and at most two decimal places; "
      + "order_date must be a date such as 31.01.2027",
    "has 1 cell, but the header has 7",
  ]
  expect why_unusable(header.replace(",", ";"), german) == "the header has no Nr column"
  expect why_unusable("nr;NR\n", german) == "the header has more than one Nr column"
}

// Rewrites a file in which every comma is a separator. Its prices lose their cents.
fn translate(text: Str, format: Format) -> Text {
  text
    .replace(",", "{Char(format.separator.byte)}")
    .replace("1.50", "1")
    .replace("05/01/2027", "soon")
    .replace("2027-01-05", format.dates.write(time.Date { year: 2027, month: 1, day: 5 }))
}

fn verdict(text: Str, format: Format) -> (Text?, List<Order>, List<Int>) {
  sheet = parse(translate(text, format), format) catch e { return (e.reason, [], []) }
  (none, sheet.orders, sheet.rejected.map(row => row.line))
}

table Ending | text: Str {
  nothing    | ""
  blank_rows | ",,,,,,\r\n\"\", \n,,,,,,"
  cut_blank  | ",,"
  cut_row    | "Z,Ann,pen"
  long_note  | "Z,Ann,pen,1,1.50,2027-01-05,\"sizes\n6, 8, 10, 12, 14, 16, 18\"\n"
}

test "blank rows, stray quotes and cuts have the same effect in every format" (
  rows: SampleRows,
  picks: [u8; 5],
  ending: Ending,
  dates: DateForm,
) {
  slips = [
    Slip.opening_quote(picks[0], picks[1]),
    :closing_quote(picks[2], picks[3]),
    :lone_cr(picks[4]),
  ]
  for chosen in [slips[..0], slips[..2], slips[2..], slips[..]] {
    text = with_slips(rows, chosen) + ending.text
    for separator in Separator.all {
      expect verdict(text, Format { separator, dates }) == verdict(text, Format {})
    }
  }
}

fn each_format() -> Format {
  Format {
    separator: each(Separator.all),
    decimal: each(DecimalMark.all),
    dates: each(DateForm.all),
  }
}

test "in every format, stray quotes in the notes cost only their own lines" {
  (_, kept, bad_lines) = verdict(with_stray_quotes(6, 6, 30), each_format())
  expect kept.size == 38 and bad_lines == [6, 31]
}

test "in every format, a cut row is unusable unless what's left is a whole order" {
  format = each_format()
  separator = "{Char(format.separator.byte)}"
  amount = "1{Char(format.decimal.byte)}50"
  price = if amount.contains(separator) { "\"{amount}\"" } else { amount }
  names = "note,{header.trim_end()}".split(',').list()
  values: List<Text> = ["", "B-1", "Zoë", "pen", "12", price, format.dates.example]
  for turn in 0..7 {
    top = (names[turn..] + names[..turn]).join(separator)
    row = (values[turn..] + values[..turn]).join(separator)
    for end in 1..=row.size {
      contents = concat([top, "\n", row.bytes[..end]])
      if why_unusable(contents, format) is some(reason) {
        expect end < row.size and reason.ends_with("it looks half uploaded")
      } else {
        expect parse(contents, format).orders.size == 1
      }
    }
  }
}
