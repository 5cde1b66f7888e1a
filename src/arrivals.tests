import ./helpers { arrival, header }

test "a file may have up to the limit of bad rows" {
  expect arrival("a", "v1", good: 9, bad: 1).is_acceptable()
  expect not arrival("a", "v1", good: 8, bad: 1).is_acceptable()
  expect not arrival("a", "v1", good: 999, bad: 1, max_bad_percent: 0).is_acceptable()
  expect arrival("a", "v1", good: 0, bad: 0, max_bad_percent: 0).is_acceptable()
}

test "a file with only bad rows is refused at any limit" {
  expect not arrival("a", "v1", good: 0, bad: 1, max_bad_percent: 100).is_acceptable()
}

test "a file's rows are counted" {
  expect assess(header + "A,Ann,pen,1,1,2027-01-05\nB\nC\n", Format {})
    == :counted(Counts { good: 1, bad: 2 })
  expect assess("", Format {}) == :unusable("the file is empty")
}
