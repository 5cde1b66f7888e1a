import file_details
import sim
import system { FakeDisk, no_limit }
import unix { FileControl, FileInfo }

with Fs, Disk, FileInfo, FileControl = FakeDisk.new()

fn put(name: Str, contents: Str) -> io.Folder {
  io.make_folders("drop")
  Fs.write_file("drop/{name}", contents)
  io.Folder.open_to_read("drop")
}

test "order files are listed oldest first, and others are passed over" {
  for name in ["z.csv", ".hidden.csv", "~$z.csv", ".tmp/x.csv", "b.csv.part", "acme/a.CSV"] {
    Fs.time += 1_000_000_000
    _ = put(name, "text")
  }

  file_details.make_symlink("z.csv", "drop/link.csv")
  found = survey(io.Folder.open_to_read("drop"), no_limit)
  expect found.files.map(seen => seen.name) == ["z.csv", "acme/a.CSV"]
  expect found.files[0].digest == digest_of("text")
  expect found.skipped.map(file => (file.name, file.reason))
    == [("b.csv.part", :not_csv), ("link.csv", :unreadable(:link))]
  expect found.skipped[0].glimpse?.size == 4
}

test "files with the same time are listed by the bytes in their paths, and then by name" {
  noon = system.FileTime.from_seconds(43_200)
  not_utf8 = system.decode_file_name(concat([[0xe9], ".csv"]))
  names: List<Text> = ["a.csv", "b.csv", "c.csv", not_utf8, "aa.csv", "é.csv", "a/a.csv"]
  for at in [1, 6, 2, 5, 0, 4, 3] {
    _ = put(names[at], "text")
    file_details.set_times(system.any_path("drop/{names[at]}"), noon, noon)
  }

  found = survey(io.Folder.open_to_read("drop"), no_limit)
  expect found.files.all(seen => seen.stamp.modified == found.files[0].stamp.modified)
  expect found.files.map(seen => seen.name) == names
}

test "a file or a folder that can't be read doesn't hide the rest" {
  _ = put("a.csv", "text")
  _ = put("b/orders.csv", "text")
  folder = put("c.csv", "text")
  Fs.denied = ["drop/a.csv", "drop/b"]
  found = survey(folder, no_limit)
  expect found.files.map(seen => seen.name) == ["c.csv"]
  expect found.skipped.map(skipped => skipped.name).sorted() == ["a.csv", "b"]
}

test "a file is read only if it's as it was seen" {
  folder = put("a.csv", "text")
  seen = survey(folder, no_limit).files[0]
  expect read_settled(folder, seen, no_limit) == "text".bytes

  match each("grown", "same size and time", "touched", "removed") {
    "grown" => _ = put("a.csv", "text, and more")
    "same size and time" => Fs.files["drop/a.csv"] = copy "next".bytes
    "touched" => io.save("drop/a.csv", "text")
    else => io.remove("drop/a.csv")
  }

  expect read_settled(folder, seen, no_limit) fails Skipped { reason: :changing, .. }
}

test "a stalled upload isn't read while its file is open" {
  folder = put("a.csv", "text")
  upload = io.open_to_write("drop/a.csv")
  seen = survey(folder, no_limit).files[0]
  expect read_settled(folder, seen, no_limit) fails Skipped { reason: :changing, .. }
  upload.close()
  expect read_settled(folder, seen, no_limit) == "text".bytes
}

shared port Partner = Upload { close }

type Upload { file: io.File? }

fn Upload.close(edit self) { @file = none }

// Runs `look`, and has `meanwhile` happen just before its file operation number `operation`.
fn interrupt(operation: Int, look: concurrent fn(), meanwhile: concurrent fn()) {
  (_, happened) = sim.pause_at_file_operation(
    operation,
    1m,
    () => sim.process(() => {
      look()
      0
    }),
    _ => meanwhile(),
  )

  // So trying 1 to 30 leaves no operation out.
  if operation is 1 | 30 { expect (happened is none) == (operation == 30) }
}

test "a stalled upload that finishes while it's being checked isn't read in part" {
  folder = put("a.csv", "text")
  seen = survey(folder, no_limit).files[0]
  with Partner = Upload { file: io.open_to_write("drop/a.csv") } {
    interrupt(
      each(1..=30),
      () => {
        expect read_settled(folder, seen, no_limit) fails Skipped { reason: :changing, .. }
      },
      () => {
        Fs.files["drop/a.csv"] = copy "text, and the rest".bytes
        Partner.close()
      },
    )
  }
}

test "a file that changes at any moment is read whole, or left for the next run" {
  folder = put("a.csv", "text")
  change = each("emptied", "shrunk", "grown", "replaced", "renamed", "removed")
  interrupt(
    each(1..=30),
    () => {
      found = survey(folder, no_limit)
      expect found.skipped.all(skipped => skipped.reason == :changing)
      for seen in found.files {
        contents = read_settled(folder, seen, no_limit) catch Skipped { reason: :changing, .. } {
          continue
        }

        expect digest_of(contents) == seen.digest
      }
    },
    () => match change {
      "emptied" => Fs.files["drop/a.csv"] = []
      "shrunk" => Fs.files["drop/a.csv"] = copy "te".bytes
      "grown" => Fs.files["drop/a.csv"] = copy "text, and more".bytes
      "replaced" => io.save("drop/a.csv", "next")
      "renamed" => io.rename("drop/a.csv", "drop/b.csv")
      else => io.remove("drop/a.csv")
    },
  )
}

test "a file that grows past the limit after it's seen isn't read" {
  folder = put("a.csv", "text")
  seen = survey(folder, 4).files[0]
  _ = put("a.csv", "text.")
  expect read_settled(folder, seen, 4) fails Skipped { reason: :oversized, .. }
}
