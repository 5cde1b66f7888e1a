import ./helpers { arrival }

fn ledger_of(history: [Arrival]) -> Ledger {
  var ledger = Ledger()
  ledger.record(history)
  ledger
}

test "a file keeps its number when it's renamed or sent again, and a copy gets its own" {
  ledger = ledger_of([
    arrival("a", "v1", inode: 1),
    arrival("renamed", "v1", inode: 1),
    arrival("renamed", "v1", inode: 2),
    arrival("copy", "v1", inode: 3),
    arrival("a", "v2", inode: 1),
  ])

  expect ledger.entries.map(entry => entry.file) == [1, 1, 1, 4, 5]
}

test "a file with no rows keeps its number only while it keeps its time" {
  var later = arrival("a", "header", inode: 2, good: 0)
  later.seen.stamp.modified = FileTime.from_seconds(1)
  ledger = ledger_of([
    arrival("a", "header", inode: 1, good: 0),
    arrival("a", "header", inode: 2, good: 0),  // The drop folder has moved to another disk.
    later,
  ])

  expect ledger.entries.map(entry => entry.file) == [1, 1, 3]
}

test "only what last arrived under a name is already recorded" {
  (first, second) = (arrival("a", "v1"), arrival("a", "v2"))
  ledger = ledger_of([first, second])
  resent = arrival("a", "v2", inode: 2)
  expect ledger.unrecorded([first.seen, second.seen, resent.seen]) == [first.seen, resent.seen]
}

test "a rejected file is judged again when it's sent again" {
  ledger = ledger_of([
    arrival("a", "v1", bad: 1),
    arrival("a", "v1", inode: 2, bad: 1, max_bad_percent: 50),
    arrival("a", "v2"),
  ])

  expect ledger.fates() == [
    Fate { outcome: :rejected },
    Fate { outcome: :imported(none), replaced_by: 3 },
    Fate { outcome: :imported(1) },
  ]
  expect ledger.standing().in_force().map(origin => origin.digest) == ["v2"]
}

test "a file is found by any of its receipts or names" {
  ledger = ledger_of([arrival("a", "v1"), arrival("b", "v1"), arrival("c", "v2")])
  expect ledger.find_files(each("1", "2", "#2", "a", "b")) == [1]
}

test "a name holds nothing that's recorded once its rejected file has passed under another" {
  ledger = ledger_of([
    arrival("a", "v1", bad: 1),
    arrival("b", "v1", bad: 1, max_bad_percent: 50),
    arrival("c", "v2"),
  ])

  expect ledger.recorded_under(Set.of(["a", "b", "d"])).map(seen => seen.name) == ["b"]
}
