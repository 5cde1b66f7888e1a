import system { FakeDisk }
import unix { FileControl, FileInfo }
import ./helpers { arrival, header }
import ./arrivals

with Fs, Disk, FileInfo, FileControl = FakeDisk.new()

test "a file that an earlier version imported stays readable, though it would be rejected today" {
  contents = header.trim_end() + each(
    "\nA,Ann,pen,1,1,2027-01-05\nB,\"Bo\nJr\",pen",
    ",note\nA,Ann,pen,1,1,2027-01-05,\"rush\nB,Bo,pen,1,1,soon,12\"\n",
  )
  expect arrivals.assess(contents, Format {}) is :unusable(_)

  store = Store.create("store")
  store.keep_contents(contents)
  _ = store.update((edit ledger) => ledger.record([arrival("a.csv", digest_of(contents))]))
  expect io.read_text("store/master.csv").contains("\nA,Ann,")
}
