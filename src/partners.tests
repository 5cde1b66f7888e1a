fn mistake_in(text: Str) -> Text? {
  _ = parse(text) catch e { return "{e.line}: {e.reason}" }
  none
}

test "a file is a partner's if it's anywhere in just that folder" {
  declared = Set<Text>.of(["acme", "bolt"])
  expect owner(declared, each("acme/a.csv", "acme/2027/a.csv", "acme/bolt/a.csv")) == "acme"
  expect owner(declared, each("acme", "acme.csv", "Acme/a.csv", "acme2/a.csv", "old/acme/a.csv"))
    is none
}

test "names are trimmed, and blank lines and comments are ignored" {
  expect parse("\u{feff}[bolt]\r\n\r\n  # [cora]\r\n [ Acme Ltd ]\t\n[acme]").keys()
    == ["bolt", "Acme Ltd", "acme"]
  expect parse(each("", "\n", "# none yet")).is_empty()
}

test "a mistake in a section's line is reported with its number" {
  expect mistake_in("[acme]\n\n# again\n[ acme ]") == "4: the section [acme] is repeated"
  expect mistake_in(each("[]", "[ ]")) == "1: the section has no name"
  expect mistake_in(each("[a/b]", "[acme/]")) == "1: a section's name can't have /"
  expect mistake_in(each("acme", "[acme", "[acme] # ours", "; note")) == "1: expected [partner]"
}
