// Plays generated histories of uploads, renames and withdrawals through whole runs.
import system { FakeDisk }
import unix { FileControl, FileInfo }
import ./tests/support/sites {
  Action, Contents, History, Name, Setup, Site, Traffic, name_of, whole_file,
}

with Fs, Disk, FileInfo, FileControl = FakeDisk.new()

test "a wait that's cut short doesn't count" {
  _ = tasks.within(1s, () => { expect wait(1m) fails error.Error { .. } })
}

test "a ledger from before files were followed has none that's gone" {
  site = Site("site")
  site.upload(:a, :first)
  _ = site.run()
  saved = io.read_text("site/store/ledger.json")
  expect saved.contains(`,"gone":[]`)
  io.save("site/store/ledger.json", saved.replace(`,"gone":[]`, ""))
  site.rename(:a, :b)
  expect site.run().ledger.entries.map(entry => entry.file) == [1, 1]
}
