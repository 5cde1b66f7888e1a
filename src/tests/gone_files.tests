// Once a run finds a file gone, a file with its inode and time is a copy, and not a rename.
import file_details
import io
import tasks
import server/scenarios { CommandResult, read_file, run_command, write_file }
import ../importer { Policy }
import ../main { with_tool }
import ../numbers { FileNumber }
import ./support/commands { run, upload_and_run }
import ./support/sites { Action, Contents, History, Site }

// Has `meanwhile` happen while a run waits for another file to settle.
fn during_a_wait(meanwhile: concurrent fn()) {
  io.save("site/drop/slow.csv", Contents.no_rows.text())
  _ = tasks.all(
    () => importer.run("site/drop", "site/store", Policy {
      settle: 1m,
      max_bad_percent: 40,
      max_bytes: 1000,
    }),
    () => {
      expect tasks.sleep(1s) is :woke
      meanwhile()
    },
  )
}

// What may happen once a copy has come.
type Sequel = Action
  where it is :upload(_, _) | :copy_file(_, _) | :rename(_, _) | :withdraw(_) | :restore(_)

test "putting right a copy that got a cleared file's inode doesn't cost that file's orders"
    with importer {
  site = Site("site")
  site.upload(:a, :first)
  _ = site.run()
  site.take_away(:a)
  _ = site.run()
  site.bring_back(:b)
  _ = site.run()
  site.upload(:b, :second)
  _ = site.run()
  expect site.rows() == ["A 1 a.csv 2", "B 2 b.csv 3", "C 2 b.csv 2"]
}

test "once a run has found a file gone, it makes no difference which inode its copy gets" (
  contents: Contents,
  is_left_for_later: Bool,
  sequels: History<Sequel, 8>,
) with importer {
  (reused, fresh) = (Site("reused"), Site("fresh"))
  for site in [reused, fresh] {
    site.upload(:a, contents)
    _ = site.run()
    site.take_away(:a)
    _ = site.run()
  }

  reused.bring_back(:b)
  fresh.upload(:b, contents)
  for site in [reused, fresh] {
    if is_left_for_later { _ = site.run(max_bytes: 1) }
    _ = site.run()
  }

  for sequel in sequels.steps() {
    for site in [reused, fresh] { site.perform(sequel, receipt_count: 4) }
    expect reused.run().fates == fresh.run().fates
    expect reused.master() == fresh.master()
  }
}

test "a file that a run saw under any name, and left, can still be renamed" with importer {
  site = Site("site")
  site.upload(:a, :first)
  _ = site.run()
  reason = each("too large", "not a .csv", "unreadable", "open")
  path: Path = if reason == "not a .csv" { "site/drop/b.old" } else { site.path(:b) }
  io.rename(site.path(:a), path)
  if reason == "unreadable" { file_details.chmod(path, 0) }
  writer: io.File? = if reason == "open" { io.open_to_write(path) } else { none }
  expect site.run(max_bytes: if reason == "too large" { 1 } else { 1000 }).fates.size == 1

  file_details.chmod(path, 0o644)
  if take writer is some(file) { file.close() }
  io.rename(path, site.path(:c))
  expect site.run().ledger.entries.map(entry => entry.file) == [1, 1]
}

test "a file is gone if it's hidden, or if other contents have its inode and time" with importer {
  site = Site("site")
  site.upload(:a, :first)
  _ = site.run()
  is_hidden = each(true, false)
  name = if is_hidden { ".a.csv" } else { each("a.csv", "a.old") }
  io.rename(site.path(:a), "site/drop/{name}")
  if not is_hidden {
    Fs.files["site/drop/{name}"] = Contents.longer.text().into_bytes()
  }

  receipt_count = site.run().fates.size

  Fs.files["site/drop/{name}"] = Contents.first.text().into_bytes()
  io.rename("site/drop/{name}", site.path(:b))
  expect site.last_file() == FileNumber(receipt_count + 1)
}

test "a file that's put back under its own name is no news, and can be renamed again"
    with importer {
  site = Site("site")
  site.upload(:a, :first)
  _ = site.run()
  site.take_away(:a)
  _ = site.run()
  site.bring_back(:a)
  expect site.run(max_bytes: each(1, 1000)).fates.size == 1
  site.rename(:a, :b)
  expect site.run().ledger.entries.map(entry => entry.file) == [1, 1]
}

test "a copy that's given its gone original's name doesn't get that file's limit" with importer {
  site = Site("site")
  site.upload(:a, :flawed)
  _ = site.run(10)
  site.take_away(:a)
  _ = site.run()
  site.bring_back(:b)
  _ = site.run(10)
  site.rename(:b, :a)
  expect site.last_file() == 2
  expect site.rows() == ["B 4 a.csv 2", "D 4 a.csv 4"]
}

test "a run that only finds a file gone prints nothing, and leaves the table alone" with scenarios {
  with_tool(() => {
    upload_and_run("a.csv", "A1")
    write_file("store/master.csv", "edited")
    scenarios.remove_file("drop/a.csv")
    expect run_command(run) == CommandResult {}
    expect read_file("store/master.csv") == "edited"
  })
}

test "a run that was waiting doesn't bring back a file that another has found gone" with importer {
  site = Site("site")
  site.upload(:a, :first)
  _ = site.run()
  if each(false, true) {
    site.take_away(:a)
    _ = site.run()
    site.bring_back(:a)
  }

  during_a_wait(() => {
    site.take_away(:a)
    _ = site.run()
    site.bring_back(:b)
  })

  expect site.last_file() == 3
}

test "a run that was waiting doesn't take a file that came meanwhile for gone" with importer {
  site = Site("site")
  during_a_wait(() => {
    site.upload(:a, :first)
    _ = site.run()
    site.rename(:a, :b)
  })

  expect site.run().ledger.entries.map(entry => entry.file) == [1, 2, 2]
}
