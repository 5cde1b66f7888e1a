// Plays generated histories of uploads, renames and withdrawals through whole runs.
import system { FakeDisk }
import unix { FileControl, FileInfo }
import ./tests/support/sites {
  Action, Contents, History, Name, Setup, Site, Traffic, name_of, whole_file,
}

with Fs, Disk, FileInfo, FileControl = FakeDisk.new()

test "a wait that's cut short doesn't count" {
  _ = tasks.within(1s, () => { expect wait(1m) fails error.Error { .. } })
}

test "a rejected file that's put back meets the new format, whatever had its name meanwhile" {
  site = Site("site", has_folders: true)
  site.perform_all([:declare([:decimal_comma; 3]), :upload(:a, :third), :run])
  io.rename(site.path(:a), "aside")
  if each(false, true) { site.upload(:a, :second) }
  site.set_up([:plain; 3])
  _ = site.run()
  io.rename("aside", site.path(:a))
  _ = site.run()
  expect site.rows() == ["A 3 a.csv 2 a"]
}

test "an imported file isn't retried after it's moved to a format that can't read it" {
  site = Site("site", has_folders: true)
  listed = site.list_after([
    :declare([:plain, :decimal_comma, :plain]),
    :upload(:a, :first),
    :rename(:a, :b),
    :declare([:plain; 3]),
  ])

  expect listed == ["imported 2 rows", "duplicate of #1"]
}

test "a file with no rows is retried even if it had passed under another name" {
  site = Site("site", has_folders: true)
  site.declare("[b]\nseparator = pipe")
  site.perform_all([:upload(:a, :no_rows), :run, :rename(:a, :b), :run])
  site.declare("[b]")
  expect site.run().fates.map(fate => fate.outcome) == [:imported(none), :rejected, :imported(none)]
}

test "a ledger from before files were followed has none that's gone" {
  site = Site("site")
  site.upload(:a, :first)
  _ = site.run()
  saved = io.read_text("site/store/ledger.json")
  expect saved.contains(`,"gone":[]`)
  io.save("site/store/ledger.json", saved.replace(`,"gone":[]`, ""))
  site.rename(:a, :b)
  expect site.run().ledger.entries.map(entry => entry.file) == [1, 1]
}
