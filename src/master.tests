import ./helpers

fn rows_of(name: Str, lines: Str, partner: Str = "") -> List<Row> {
  origin = Frozen.of(Origin { name, digest: "0123456789abcdef", format: Format {} })
  orders.parse(helpers.header + lines).orders
    .map(order => Row { order, origin, partner: Frozen.of("{partner}") })
}

test "an empty table has just its header" {
  expect to_csv([], false) == "{helpers.header.trim_end()},source_file,source_sha256,source_line\n"
}

test "the newest row wins, and the table is sorted by key" {
  older = rows_of("old.csv", "C,Cy,ink,1,2,2027-01-04\nB,Bo,pen,1,1,2027-01-04")
  newer = rows_of("new, 2.csv", "B,\"Bo, Jr\",pen,5,1.5,2027-01-05\nA,Ann,pad,2,3,2027-01-05")
  expect to_csv(older + newer, false).lines()[1..] == [
    `A,Ann,pad,2,3.00,2027-01-05,"new, 2.csv",0123456789ab,3`,
    `B,"Bo, Jr",pen,5,1.50,2027-01-05,"new, 2.csv",0123456789ab,2`,
    `C,Cy,ink,1,2.00,2027-01-04,old.csv,0123456789ab,2`,
  ]
}

test "each partner has its own keys, and the table is sorted by partner first" {
  var rows = List<Row>()
  for (partner, key) in [
    ("ab", "c"),
    ("a", "bc"),
    ("a b", "1"),
    ("a", "c"),
    ("", "c"),
    ("Z", "c"),
  ] {
    rows += rows_of("x.csv", "{key},Ann,pen,1,1,2027-01-05", partner)
  }

  expect to_csv(rows + rows, true)
      .lines()
      .map(line => "{line.split(',').list()[9]}:{line.cut(',').0}")
    == ["partner:order_id", ":c", "Z:c", "a:bc", "a:c", "a b:1", "ab:c"]
}
