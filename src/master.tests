const order_columns = "order_id,customer,sku,quantity,unit_price,order_date"

fn rows_of(name: Str, lines: Str) -> List<Row> {
  origin = Frozen.of(Origin { name, digest: "0123456789abcdef" })
  orders.parse("{order_columns}\n{lines}").orders.map(order => Row { order, origin })
}

test "an empty table has just its header" {
  expect to_csv([]) == "{order_columns},source_file,source_sha256,source_line\n"
}

test "the newest row wins, and the table is sorted by key" {
  older = rows_of("old.csv", "C,Cy,ink,1,2,2027-01-04\nB,Bo,pen,1,1,2027-01-04")
  newer = rows_of("new, 2.csv", "B,\"Bo, Jr\",pen,5,1.5,2027-01-05\nA,Ann,pad,2,3,2027-01-05")
  expect to_csv(older + newer).lines()[1..] == [
    `A,Ann,pad,2,3.00,2027-01-05,"new, 2.csv",0123456789ab,3`,
    `B,"Bo, Jr",pen,5,1.50,2027-01-05,"new, 2.csv",0123456789ab,2`,
    `C,Cy,ink,1,2.00,2027-01-04,old.csv,0123456789ab,2`,
  ]
}
