// Plays generated histories of uploads, renames and withdrawals through whole runs.
import system { FakeDisk }
import unix { FileControl, FileInfo }

with Fs, Disk, FileInfo, FileControl = FakeDisk.new()

type Name = a | b | c

// Each letter is a row's key, and ! is a bad row. Runs here allow 40% of bad rows.
table Contents | keys: Str | quantity: Int | is_too_bad: Bool {
  first        | "AB"      | 1             | false
  second       | "CB"      | 2             | false
  third        | "A"       | 3             | false
  flawed       | "B!D"     | 4             | false
  garbled      | "A!"      | 5             | true
  no_rows      | ""        | 6             | false
}

fn Contents.text(self) -> Text {
  var text = "order_id,customer,sku,quantity,unit_price,order_date\n"
  for key in @keys.chars { text.add("{key},Ann,pen,{@quantity},1.50,2027-01-05\n") }
  text
}

// A drop folder and its store.
data Site { top: Path }

fn Site.new(top: Path) -> Site {
  io.make_folders("{top}/drop")
  Site { top }
}

fn Site.path(self, name: Name) -> Path { "{@top}/drop/{name.name}.csv" }
fn Site.master(self) -> Text { io.read_text("{@top}/store/master.csv") }

fn Site.upload(self, name: Name, contents: Contents) {
  Fs.time += 1_000_000_000
  io.save(@path(name), contents.text())
}

// As with a file that isn't there, moving an empty name leaves the target empty.
fn Site.rename(self, from: Name, to: Name) {
  if io.exists(@path(from)) { io.rename(@path(from), @path(to)) } else { io.remove(@path(to)) }
}

fn Site.run(self) -> Update {
  run("{@top}/drop", "{@top}/store", Policy { settle: 1s, max_bad_percent: 40 }).update
}

fn Site.withdraw(self, reference: Str) {
  _ = Store.open("{@top}/store").update((edit ledger) => {
    for file in ledger.find_files(reference) { ledger.withdraw(file) }
  })
}

test "a wait that's cut short doesn't count" {
  _ = tasks.within(1s, () => { expect wait(1m) fails error.Error { .. } })
}

// The model follows each file by an identity that it gives it at the upload, and knows no digests.
data Delivery { identity: Int, name: Name, contents: Contents }
data InForce { delivery: Delivery, names: List<Name> }

fn model_in_force(history: [Delivery]) -> List<InForce> {
  var files = List<InForce>(), imported = List<Contents>()
  for delivery in history {
    if imported.has(delivery.contents) {
      if not files.any(file => file.delivery.identity == delivery.identity) { continue }
      for edit file in files {
        file.names.retain(name => name != delivery.name)
        if file.delivery.identity == delivery.identity { file.names.push(delivery.name) }
      }
    } else if not delivery.contents.is_too_bad {
      files.retain(file => not file.names.has(delivery.name))
      files.push(InForce { delivery, names: [delivery.name] })
      if delivery.contents != :no_rows { imported.push(delivery.contents) }
    }
  }

  files
}

fn model_rows(history: [Delivery]) -> List<Text> {
  files = model_in_force(history)
  var rows = List<Text>()
  for key in "ABCD".bytes {
    newest = files.last_where(file => file.delivery.contents.keys.has(key)) else continue
    Delivery { name, contents, .. } = newest.delivery
    line = 2 + contents.keys.find_or_end(key)
    rows.push("{Char(key)} {contents.quantity} {name.name}.csv {line}")
  }

  rows
}

fn Site.rows(self) -> List<Text> {
  @master().lines()[1..].map(line => {
    cells = line.split(',').list()
    "{cells[0]} {cells[3]} {cells[6]} {cells[8]}"
  })
}

type Step = upload(Name, Contents) | rename(Name, Name) | withdraw(u8)
type Steps = List<Step> where it.size <= 16

test "the table agrees with a simple model after every step" (steps: Steps) {
  site = Site("site")
  var history = List<Delivery>(), present = Map<Name, Delivery>(), withdrawn = List<Int>()
  var receipts = List<Delivery>()
  for at, step in steps {
    match step {
      :upload(name, contents) => {
        resent = history.last_where(past => past.name == name and past.contents == contents)
        present[name] = Delivery { identity: resent?.identity else at, name, contents }
        history.push(present[name])
        site.upload(name, contents)
      }
      :rename(from, to) => {
        moved = present.swap_remove(from) else continue
        present[to] = Delivery { ..moved, name: to }
        history.push(present[to])
        site.rename(from, to)
      }
      :withdraw(pick) => {
        if receipts.is_empty() { continue }
        index = Int(pick) % receipts.size
        withdrawn.push(receipts[index].identity)
        site.withdraw("{index + 1}")
      }
    }

    if site.run().ledger.entries.size > receipts.size { receipts.push(history[history.size - 1]) }
    expect site.rows() == model_rows(history.filter(past => not withdrawn.has(past.identity)))
  }
}

// `unwanted` is the file that will be withdrawn. Several moves may come between two runs.
type Move = upload(Name, Contents) | unwanted | rename(Name, Name) | run
type Moves = List<Move> where it.size <= 16

test "after a withdrawal, the table is byte for byte that of a site that never got the file" (
  moves: Moves,
  unwanted_name: Name,
  unwanted: Contents,
) {
  (got_it, never_did) = (Site("got_it"), Site("never_did"))
  for move in moves + [Move.run] {
    match move {
      :upload(name, contents) if contents != unwanted => {
        got_it.upload(name, contents)
        never_did.upload(name, contents)
      }
      :upload(_, _) | :unwanted => {
        got_it.upload(unwanted_name, unwanted)
        io.remove(never_did.path(unwanted_name))
      }
      :rename(from, to) => for site in [got_it, never_did] { site.rename(from, to) }
      :run => for site in [got_it, never_did] { _ = site.run() }
    }
  }

  for entry in got_it.run().ledger.entries {
    if entry.arrival.seen.digest == drop_folder.digest_of(unwanted.text()) {
      got_it.withdraw("{entry.file}")
    }
  }

  expect got_it.master() == never_did.master()
}
