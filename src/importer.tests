// Plays generated histories of uploads, renames and withdrawals through whole runs.
import file_details
import system { FakeDisk }
import unix { FileControl, FileInfo }
import ./numbers { FileNumber }
import ./tests/support/sites {
  Action, Contents, History, Name, Setup, Site, Traffic, name_of, whole_file,
}

with Fs, Disk, FileInfo, FileControl = FakeDisk.new()

test "a wait that's cut short doesn't count" {
  _ = tasks.within(1s, () => { expect wait(1m) fails error.Error { .. } })
}

test "a rejected file that's renamed, imported and renamed back can be corrected" {
  site = Site("site")
  site.upload(:a, :flawed)
  _ = site.run(10)
  for (from, to) in [(Name.a, Name.b), (Name.b, Name.a)] {
    site.rename(from, to)
    _ = site.run()
  }

  site.upload(:a, :third)
  _ = site.run()
  expect site.rows() == ["A 3 a.csv 2"]
}

test "a rejected file that's put back meets the new format, whatever had its name meanwhile" {
  site = Site("site", has_folders: true)
  site.perform_all([:declare([:decimal_comma; 3]), :upload(:a, :third), :run])
  io.rename(site.path(:a), "aside")
  if each(false, true) { site.upload(:a, :second) }
  site.set_up([:plain; 3])
  _ = site.run()
  io.rename("aside", site.path(:a))
  _ = site.run()
  expect site.rows() == ["A 3 a.csv 2 a"]
}

test "an imported file isn't retried after it's moved to a format that can't read it" {
  site = Site("site", has_folders: true)
  listed = site.list_after([
    :declare([:plain, :decimal_comma, :plain]),
    :upload(:a, :first),
    :rename(:a, :b),
    :declare([:plain; 3]),
  ])

  expect listed == ["imported 2 rows", "duplicate of #1"]
}

test "a file with no rows is retried even if it had passed under another name" {
  site = Site("site", has_folders: true)
  site.declare("[b]\nseparator = pipe")
  site.perform_all([:upload(:a, :no_rows), :run, :rename(:a, :b), :run])
  site.declare("[b]")
  expect site.run().fates.map(fate => fate.outcome) == [:imported(none), :rejected, :imported(none)]
}

// Leaves a file and its copy with the same time, and then corrects the file.
fn expect_correction_beats_copy(name: Str, copy_name: Str) {
  site = Site("site")
  noon = system.FileTime.from_seconds(43_200)
  for each_name in [name, copy_name] {
    io.save("site/drop/{each_name}", Contents.first.text())
    file_details.set_times("site/drop/{each_name}", noon, noon)
  }

  _ = site.run()
  io.save("site/drop/{name}", Contents.third.text())
  _ = site.run()
  expect site.rows() == ["A 3 {name} 2"]
}

test "a copy with the same time doesn't keep a canceled order in the table" {
  expect_correction_beats_copy("a.csv", each("a (1).csv", "a - Copy.csv"))
}

type MarkChar = Char where it is ' '..='-' | '0'..='}' | 'é'
type Mark = List<MarkChar> where it.size <= 8

test "however a copy's name is marked, the file itself can be corrected" (
  before: Mark,
  after: Mark,
) {
  (prefix, suffix) = (before.map(c => "{c}").join(""), after.map(c => "{c}").join(""))
  if before.size + after.size > 0 {
    expect_correction_beats_copy("a.csv", "{prefix}a{suffix}.csv")
  }
}

test "a moved file keeps its partner and its format, and its correction doesn't" {
  site = Site("site")
  site.declare("[acme]\n[bolt]\ndecimal = comma")
  for folder in ["acme", "bolt"] { io.make_folders("site/drop/{folder}") }
  io.save("site/drop/acme/a.csv", Contents.first.text())
  _ = site.run()
  before = site.master()

  io.rename("site/drop/acme/a.csv", "site/drop/bolt/a.csv")
  expect site.run().fates[1].outcome == :duplicate(1, none)
  expect site.master() == before and not io.exists("site/store/rejected")

  io.save("site/drop/bolt/a.csv", Contents.third.text().replace("1.50", "2"))
  _ = site.run()
  expect site.rows() == ["A 3 a.csv 2 bolt"]
  expect io.read_text("site/store/receipts/000003.txt").ends_with("Dropped:   A, B\n")
}

test "a partners.ini that's a broken link isn't taken for having no partners" {
  site = Site("site")
  _ = site.run()
  file_details.make_symlink("gone.ini", "site/store/partners.ini")
  expect site.run() fails io.Error { .. }
}

test "putting right a copy that got a cleared file's inode doesn't cost that file's orders" {
  site = Site("site")
  site.upload(:a, :first)
  _ = site.run()
  site.take_away(:a)
  _ = site.run()
  site.bring_back(:b)
  _ = site.run()
  site.upload(:b, :second)
  _ = site.run()
  expect site.rows() == ["A 1 a.csv 2", "B 2 b.csv 3", "C 2 b.csv 2"]
}

// What may happen once a copy has come.
type Sequel = Action
  where it is :upload(_, _) | :copy_file(_, _) | :rename(_, _) | :withdraw(_) | :restore(_)

test "once a run has found a file gone, it makes no difference which inode its copy gets" (
  contents: Contents,
  is_left_for_later: Bool,
  sequels: History<Sequel, 8>,
) {
  (reused, fresh) = (Site("reused"), Site("fresh"))
  for site in [reused, fresh] {
    site.upload(:a, contents)
    _ = site.run()
    site.take_away(:a)
    _ = site.run()
  }

  reused.bring_back(:b)
  fresh.upload(:b, contents)
  for site in [reused, fresh] {
    if is_left_for_later { _ = site.run(max_bytes: 1) }
    _ = site.run()
  }

  for sequel in sequels.steps() {
    for site in [reused, fresh] { site.perform(sequel, receipt_count: 4) }
    expect reused.run().fates == fresh.run().fates
    expect reused.master() == fresh.master()
  }
}

test "a file that a run saw under any name, and left, can still be renamed" {
  site = Site("site")
  site.upload(:a, :first)
  _ = site.run()
  reason = each("too large", "not a .csv", "unreadable", "open")
  path: Path = if reason == "not a .csv" { "site/drop/b.old" } else { site.path(:b) }
  io.rename(site.path(:a), path)
  if reason == "unreadable" { file_details.chmod(path, 0) }
  writer: io.File? = if reason == "open" { io.open_to_write(path) } else { none }
  expect site.run(max_bytes: if reason == "too large" { 1 } else { 1000 }).fates.size == 1

  file_details.chmod(path, 0o644)
  if take writer is some(file) { file.close() }
  io.rename(path, site.path(:c))
  expect site.run().ledger.entries.map(entry => entry.file) == [1, 1]
}

test "a file is gone if it's hidden, or if other contents have its inode and time" {
  site = Site("site")
  site.upload(:a, :first)
  _ = site.run()
  is_hidden = each(true, false)
  name = if is_hidden { ".a.csv" } else { each("a.csv", "a.old") }
  io.rename(site.path(:a), "site/drop/{name}")
  if not is_hidden {
    Fs.files["site/drop/{name}"] = Contents.longer.text().into_bytes()
  }

  receipt_count = site.run().fates.size

  Fs.files["site/drop/{name}"] = Contents.first.text().into_bytes()
  io.rename("site/drop/{name}", site.path(:b))
  expect site.last_file() == FileNumber(receipt_count + 1)
}

test "a file that's put back under its own name is no news, and can be renamed again" {
  site = Site("site")
  site.upload(:a, :first)
  _ = site.run()
  site.take_away(:a)
  _ = site.run()
  site.bring_back(:a)
  expect site.run(max_bytes: each(1, 1000)).fates.size == 1
  site.rename(:a, :b)
  expect site.run().ledger.entries.map(entry => entry.file) == [1, 1]
}

test "a copy that's given its gone original's name doesn't get that file's limit" {
  site = Site("site")
  site.upload(:a, :flawed)
  _ = site.run(10)
  site.take_away(:a)
  _ = site.run()
  site.bring_back(:b)
  _ = site.run(10)
  site.rename(:b, :a)
  expect site.last_file() == 2
  expect site.rows() == ["B 4 a.csv 2", "D 4 a.csv 4"]
}

// Has `meanwhile` happen while a run waits for another file to settle.
fn during_a_wait(meanwhile: concurrent fn()) {
  io.save("site/drop/slow.csv", Contents.no_rows.text())
  _ = tasks.all(
    () => run("site/drop", "site/store", Policy {
      settle: 1m,
      max_bad_percent: 40,
      max_bytes: 1000,
    }),
    () => {
      wait(1s)
      meanwhile()
    },
  )
}

test "a run that was waiting doesn't bring back a file that another has found gone" {
  site = Site("site")
  site.upload(:a, :first)
  _ = site.run()
  if each(false, true) {
    site.take_away(:a)
    _ = site.run()
    site.bring_back(:a)
  }

  during_a_wait(() => {
    site.take_away(:a)
    _ = site.run()
    site.bring_back(:b)
  })

  expect site.last_file() == 3
}

test "a run that was waiting doesn't take a file that came meanwhile for gone" {
  site = Site("site")
  during_a_wait(() => {
    site.upload(:a, :first)
    _ = site.run()
    site.rename(:a, :b)
  })

  expect site.run().ledger.entries.map(entry => entry.file) == [1, 2, 2]
}

test "a ledger from before files were followed has none that's gone" {
  site = Site("site")
  site.upload(:a, :first)
  _ = site.run()
  saved = io.read_text("site/store/ledger.json")
  expect saved.contains(`,"gone":[]`)
  io.save("site/store/ledger.json", saved.replace(`,"gone":[]`, ""))
  site.rename(:a, :b)
  expect site.run().ledger.entries.map(entry => entry.file) == [1, 1]
}
