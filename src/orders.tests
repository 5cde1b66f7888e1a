const header = "order_id,customer,sku,quantity,unit_price,order_date\n"

fn reasons(rows: Str) -> List<Text> {
  parse(header + rows).rejected.map(row => "{row.line}: {row.reason}")
}

fn keys(rows: Str) -> List<Text> { parse(header + rows).orders.map(order => order.order_id) }

test "columns are found by name, and others are ignored" {
  sheet = parse(
    "\u{feff}SKU,note, Order_ID ,order_date,unit_price,quantity,customer\r\n"
      + "pen,\"two\r\nlines\", A-1 ,2027-01-05,1.5,007,\"Ng, Zoë\"\r\n"
      + "\r\n,,,,,,\r\n"
      + "ink,,A-2,2027-01-06,0,1,Bo"
  )

  expect sheet.rejected == []
  expect sheet.orders.map(order => (order.line, order.order_id)) == [(2, "A-1"), (6, "A-2")]
  first = sheet.orders[0]
  expect "{first.customer}|{first.sku}|{first.quantity}|{first.unit_price}|{first.order_date}"
    == "Ng, Zoë|pen|7|1.50|2027-01-05"
}

test "a file needs a usable header" {
  expect parse(each("", "\n\n")) fails UnusableFile { reason: "the file is empty" }
  expect parse("order_id,customer\n") fails UnusableFile { reason: "the header has no sku column" }
  expect parse("sku," + header) fails UnusableFile {
    reason: "the header has more than one sku column",
  }

  expect parse("\"" + header) fails UnusableFile { .. }
  expect parse(header) == Sheet {}
}

test "a rejected row keeps its text, and lists every problem" {
  expect parse(header + "A,,pen,0,1.00,2027-02-30\r\n").rejected == [
    RejectedRow {
      line: 2,
      reason: "customer is empty; quantity must be a whole number of at least 1; "
        + "order_date must be a date such as 2027-01-31",
      original: "A,,pen,0,1.00,2027-02-30",
    },
  ]
}

test "a code can't have spaces or start with a sign" {
  code = each("=1", "-1", "a b", "é")
  expect reasons("{code},Ann,pen,1,1,2027-01-05")[0].starts_with("2: order_id must")
  expect reasons("A,Ann,{code},1,1,2027-01-05")[0].starts_with("2: sku must")
}

test "a customer can't have control characters" {
  expect reasons("A,An\u{1b}n,pen,1,1,2027-01-05")
    == ["2: customer must have no control characters"]
}

test "a quantity is a positive whole number" {
  quantity = each("0", "-1", "+1", "1.0", "x", "9223372036854775808", "99999999999999999999999")
  expect reasons("A,Ann,pen,{quantity},1,2027-01-05")[0].starts_with("2: quantity must")
}

test "a price is a plain amount" {
  price = each("-1", "1e3", "1.500", "1.", ".5", "$1", "\"1,50\"", "99999999999999999999999")
  expect reasons("A,Ann,pen,1,{price},2027-01-05")[0].starts_with("2: unit_price must")
}

test "the first valid row with a key is kept" {
  rows = "A,Ann,pen,0,1,2027-01-05\nA,Ann,pen,2,1,2027-01-05\nA,Ann,pen,3,1,2027-01-05\n"
  expect parse(header + rows).orders.map(order => order.quantity) == [2]
  expect reasons(rows)[1] == "4: order_id repeats line 3"
}

test "a row with too few cells is rejected" {
  expect reasons("A,Ann,pen\n") == ["2: has 3 cells, but the header has 6"]
}

test "a file that ends in the middle of a row is unusable" {
  expect parse(
    header + "A,Ann,pen,1,1,2027-01-05\n" + each("B", "B,Bo,pen,1,1", "B,\"Bo")
  ) fails UnusableFile { reason: "it ends in the middle of a row, so it looks half uploaded" }
}

test "a stray quote costs only its own line" {
  rows = "A,\"Ann,pen,1,1,2027-01-05\nB,Bo,pen,1,1,2027-01-05\nC,Cy,pen,1,1,2027-01-05\n"
  expect keys(rows) == ["B", "C"]
  expect parse(header + rows).rejected.map(row => row.line) == [2]
}

test "a byte that isn't UTF-8 costs only its own line" {
  sheet = parse(concat([header, "A,", [0xe9], ",pen,1,1,2027-01-05\nB,Bo,pen,1,1,2027-01-05"]))
  expect sheet.orders.map(order => order.order_id) == ["B"]
  expect sheet.rejected.map(row => row.original) == ["A,\u{fffd},pen,1,1,2027-01-05"]
}

test "damage to one row leaves the others, and never hides that row" (position: u8, byte: u8) {
  var row = copy "B,\"Bo\",pen,12,1.50,2027-01-05".bytes
  row[Int(position) % row.size] = byte
  sheet =
    parse(concat([header, "a1,Ann,pen,1,1,2027-01-05\n", row, "\nc1,Cy,pen,1,1,2027-01-05\n"]))
  expect sheet.orders.first()?.order_id == "a1" and sheet.orders.last()?.order_id == "c1"
  expect sheet.orders.size + sheet.rejected.size >= 3
}
