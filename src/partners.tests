fn mistake_in(text: Str) -> Text? {
  _ = parse(text) catch e { return "{e.line}: {e.reason}" }
  none
}

test "a file is a partner's if it's anywhere in just that folder" {
  declared = Set<Text>.of(["acme", "bolt"])
  expect owner(declared, each("acme/a.csv", "acme/2027/a.csv", "acme/bolt/a.csv")) == "acme"
  expect owner(declared, each("acme", "acme.csv", "Acme/a.csv", "acme2/a.csv", "old/acme/a.csv"))
    is none
}

test "names are trimmed, and blank lines and comments are ignored" {
  expect parse("\u{feff}[bolt]\r\n\r\n  # [cora]\r\n [ Acme Ltd ]\t\n[acme]").keys()
    == ["bolt", "Acme Ltd", "acme"]
  expect parse(each("", "\n", "# none yet")).is_empty()
}

test "a mistake in a section's line is reported with its number" {
  expect mistake_in("[acme]\n\n# again\n[ acme ]") == "4: the section [acme] is repeated"
  expect mistake_in(each("[]", "[ ]")) == "1: the section has no name"
  expect mistake_in(each("[a/b]", "[acme/]")) == "1: a section's name can't have /"
  expect mistake_in(each("acme", "[acme", "[acme] # ours", "; note", "[acme [uk]", "[a] [b]"))
    == "1: expected [partner] or setting = value"
}

// A partner's name, whose brackets are in pairs, and anything that might follow its section.
table NamePiece | text: Str {
  word          | " b"
  marks         | "#="
  pair          | "[]"
  nest          | "[[é] x]"
}

type NamePieces = List<NamePiece> where it.size <= 3
type TrailingChar = Char where it is '[' | ']' | '#' | '=' | ' ' | 'a'
type Trailer = List<TrailingChar> where it.size <= 6

test "a section declares just its name, and any text after it is a mistake" (
  pieces: NamePieces,
  trailer: Trailer,
) {
  name = "a" + pieces.map(piece => piece.text).join("")
  after = trailer.map(char => "{char}").join("")
  if after.is_blank() {
    expect parse("[first]\n[{name}]{after}").keys() == ["first", name]
  } else {
    expect mistake_in("[first]\n[{name}]{after}") == "2: expected [partner] or setting = value"
  }
}

test "each section has its own settings" {
  declared = parse(
    "[a]\nseparator=tab\n decimal = comma \ndates = MM/DD/YYYY\nsku = Item # = [x]\n[b]\n[c]\nseparator = pipe"
  )
  expect declared.values() == [
    Format {
      separator: :tab,
      decimal: :comma,
      dates: :month_first,
      headings: [Heading { column: :sku, text: "Item # = [x]" }],
    },
    Format {},
    Format { separator: :pipe },
  ]
}

test "a mistake in a setting is reported with its line" {
  expect mistake_in("sku = Item\n[a]") == "1: a setting comes before any section"
  expect mistake_in("[a]\nSKU = Item") == `2: unknown setting "SKU"`
  expect mistake_in("[a]\nsku = ") == "2: the heading for sku is empty"
  expect mistake_in("[a]\nsku = Item\nsku = Item") == "3: sku is repeated in this section"
  expect mistake_in("[a]\ndecimal = {each("", ",", "Comma")}")
    == "2: decimal must be one of point, comma"
  expect mistake_in("[a]\nseparator = colon")
    == "2: separator must be one of comma, semicolon, tab, pipe"
  expect mistake_in("[a]\ndates = DD.MM.YY")
    == "2: dates must be one of YYYY-MM-DD, DD.MM.YYYY, DD/MM/YYYY, MM/DD/YYYY"
}

test "two columns can swap their headings, but can't share one" {
  expect mistake_in("[a]\nsku = customer\ncustomer = sku\nquantity = Quantity") is none
  expect mistake_in("[a]\nsku = Nr\n\norder_id = NR\n[b]")
    == "4: order_id has the same heading as sku"
  expect mistake_in("[a]\norder_id = SKU\ndecimal = comma")
    == "2: order_id has the same heading as sku"
}

fn format_of(settings: Str) -> Format { format_for(parse("[a]\n{settings}"), "a/a.csv") }

test "comments, the order of lines and defaults that are written out change no setting" {
  respelled = each(
    "# ours\nsku = Item\n\nquantity=Qty",
    "quantity = Qty\nsku = Item",
    "sku = Item\nquantity = Qty\ncustomer = customer\nseparator = comma\ndates = YYYY-MM-DD",
  )

  expect format_of("sku = Item\nquantity = Qty").has_same_settings(format_of(respelled))
}

test "any one setting makes another format" {
  others: List<Text> = ["separator = tab", "decimal = comma", "dates = DD.MM.YYYY", "sku = SKU"]
  for setting in others + Column.all.map(column => "{column.name} = Nr") {
    expect not format_of(setting).has_same_settings(Format {})
    expect not format_of("").has_same_settings(format_of(setting))
  }
}
