import ./helpers { arrival }

fn Standing.send(
  edit self,
  file: FileNumber,
  name: Str,
  digest: Str,
  good: Size = 1,
  bad: Size = 0,
) -> Outcome {
  @receive(Entry { file, arrival: arrival(name, digest, good: good, bad: bad) })
}

fn Standing.digests(self) -> List<Text> { @in_force().map(origin => origin.digest) }

// Returns the standing after "a" has arrived as file 1, with the contents "v1".
fn with_first_version() -> Standing {
  var standing = Standing()
  _ = standing.send(1, "a", "v1")
  standing
}

test "a correction displaces its predecessor, and counts as the newest file" {
  var standing = with_first_version()
  expect standing.send(2, "b", "other") == :imported(none)
  expect standing.send(3, "a", "v2") == :imported(1)
  expect standing.digests() == ["other", "v2"]
}

test "a rejected correction leaves the predecessor for the next one" {
  var standing = with_first_version()
  expect standing.send(2, "a", "garbled", bad: 5) == :rejected
  expect standing.digests() == ["v1"]
  expect standing.send(3, "a", "v2") == :imported(1)
}

test "a renamed file can be corrected under either name" {
  var standing = with_first_version()
  expect standing.send(1, "b", "v1") == :duplicate(1, none)
  expect standing.send(3, each("a", "b"), "v2") == :imported(1)
  expect standing.digests() == ["v2"]
}

test "putting right a mistaken copy doesn't displace the original" {
  var standing = with_first_version()
  expect standing.send(2, "b", "v1") == :duplicate(1, none)
  expect standing.send(3, "b", "other") == :imported(none)
  expect standing.digests() == ["v1", "other"]
}

test "a late repeat of an old version doesn't undo a correction" {
  var standing = with_first_version()
  _ = standing.send(2, "a", "v2")
  expect standing.send(1, "a", "v1") == :duplicate(1, 2)
  expect standing.digests() == ["v2"]
  expect standing.send(4, "a", "v3") == :imported(2)
}

test "swapping two files' names loses neither" {
  var standing = with_first_version()
  _ = standing.send(2, "b", "other")
  _ = standing.send(1, "b", "v1")
  _ = standing.send(2, "a", "other")
  expect standing.digests() == ["v1", "other"]
  expect standing.send(5, "b", "v2") == :imported(1)
}

test "each file with no rows cancels its own predecessor" {
  var standing = with_first_version()
  _ = standing.send(2, "b", "other")
  expect standing.send(3, "a", "header", good: 0) == :imported(1)
  expect standing.send(4, "b", "header", good: 0) == :imported(2)
  expect standing.digests() == []
}
