// Whole runs are tested in tests/, by subject.

test "a wait that's cut short doesn't count" {
  _ = tasks.within(1s, () => { expect wait(1m) fails error.Error { .. } })
}
