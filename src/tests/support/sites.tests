// Helpers for the tests that call the importer itself. That's quick enough for generated histories,
// and one test can have several sites to compare.
import io
import ../../arrivals { Arrival, Percent }
import ../../drop_folder { SizeLimit }
import ../../helpers { header }
import ../../importer { Policy }
import ../../numbers { FileNumber }
import ../../standing { Entry }
import ../../store { Store, Update }
import ../../wording

with importer

pub type Name = a | b | c

// Each letter is a row's key, and ! is a bad row. By default, runs here allow 40% of bad rows.
pub table Contents | keys: Str | quantity: Int | is_too_bad: Bool {
  first            | "AB"      | 1             | false
  second           | "CB"      | 2             | false
  third            | "A"       | 3             | false
  flawed           | "B!D"     | 4             | false
  garbled          | "A!"      | 5             | true
  no_rows          | ""        | 6             | false
  shorter          | "A"       | 1             | false  // the start of `first`
  longer           | "ABC"     | 1             | false  // starts with `first`
}

pub fn Contents.text(self) -> Text {
  var text: Text = header
  for key in @keys.chars { text.add("{key},Ann,pen,{@quantity},1.50,2027-01-05\n") }
  text
}

// What partners.ini says of each name's folder. A decimal comma makes every row here bad.
pub type Declaration = undeclared | plain | decimal_comma
pub type Setup = [Declaration; 3]

// A drop folder and its store. With `has_folders`, each name has a folder that can be a partner's.
pub data Site { top: Path, has_folders: Bool }

pub fn Site.new(top: Path, has_folders: Bool = false) -> Site {
  io.make_folders("{top}/drop")
  if has_folders {
    for name in Name.all { io.make_folders("{top}/drop/{name.name}") }
  }

  Site { top, has_folders }
}

pub fn Site.path(self, name: Name) -> Path {
  if @has_folders { return "{@top}/drop/{name.name}/{name.name}.csv" }
  "{@top}/drop/{name.name}.csv"
}

pub fn Site.write(self, name: Name, text: Str) {
  Fs.time += 1_000_000_000
  io.save(@path(name), text)
}

pub fn Site.upload(self, name: Name, contents: Contents) { @write(name, contents.text()) }

// As with a file that isn't there, moving an empty name leaves the target empty.
pub fn Site.rename(self, from: Name, to: Name) {
  if io.exists(@path(from)) { io.rename(@path(from), @path(to)) } else { io.remove(@path(to)) }
}

// A fake disk never reuses an inode, so a file that's moved out and in again stands for a copy that
// has its original's inode and time.
pub fn Site.take_away(self, name: Name) { io.rename(@path(name), "{@top}/aside") }

pub fn Site.bring_back(self, name: Name) { io.rename("{@top}/aside", @path(name)) }

pub fn Site.declare(self, text: Str) {
  io.make_folders("{@top}/store")
  io.save("{@top}/store/partners.ini", text)
}

pub fn Site.set_up(self, setup: Setup) {
  var text = ""
  for at, name in Name.all {
    if setup[at] != :undeclared { text.add("[{name.name}]\n") }
    if setup[at] == :decimal_comma { text.add("decimal = comma\n") }
  }

  @declare(text)
}

pub fn Site.run(self, max_bad_percent: Percent = 40, max_bytes: SizeLimit = 1000) -> Update {
  importer.run("{@top}/drop", "{@top}/store", Policy {
    settle: 1s,
    max_bad_percent,
    max_bytes,
  }).update
}

pub fn Site.withdraw(self, reference: Str) {
  _ = Store.open("{@top}/store").update((edit ledger) => {
    for file in ledger.find_files(reference) { ledger.withdraw(file) }
  })
}

pub fn Site.restore(self, reference: Str) {
  _ = Store.open("{@top}/store").update((edit ledger) => {
    for file in ledger.find_files(reference) { ledger.restore(file) }
  })
}

pub fn Site.master(self) -> Text { io.read_text("{@top}/store/master.csv") }

pub fn Site.rows(self) -> List<Text> {
  @master().lines()[1..].map(line => {
    cells = line.split(',').list()
    "{cells[0]} {cells[3]} {without_folder(cells[6])} {cells[8..].join(" ")}"
  })
}

pub fn Site.entries(self) -> List<Entry> { Store.open("{@top}/store").read_ledger().entries }

pub fn name_of(arrival: Arrival) -> Name {
  Name.from_name(without_folder(arrival.seen.name).trim_suffix(".csv")) else panic("no name")
}

fn without_folder(path: Str) -> Str { path.cut('/').1 else path }

// All that can happen at a site. Each generated test draws from the cases that it's about.
pub type Action =
  | upload(Name, Contents)
  | copy_file(Name, Name)
  | rename(Name, Name)
  | take_away(Name)
  | bring_back(Name)
  | run
  | run_strictly
  | withdraw(u8)
  | restore(u8)
  | declare(Setup)

// What goes on while the owner leaves a site alone.
pub type Traffic = Action where it is :upload(_, _) | :rename(_, _) | :run

// Up to `n` steps. A variant that has a `where` is drawn evenly in an array. In a List it comes
// only a few at a time, and inside another type it can come out lopsided.
pub data History<T, n> { all: [T; n], short_by: u8 }

pub fn History.steps(self) -> [T] { @all[..n - Int(@short_by) % (n + 1)] }

// A withdrawal or a restore picks one of the first `receipt_count` receipts, if there are any.
pub fn Site.perform(self, action: Action, receipt_count: Size = 0) {
  match action {
    :upload(name, contents) => @upload(name, contents)
    :copy_file(from, to) => if io.exists(@path(from)) { @write(to, io.read_text(@path(from))) }
    :rename(from, to) => @rename(from, to)
    :take_away(name) => @take_away(name)
    :bring_back(name) => @bring_back(name)
    :run => _ = @run()
    :run_strictly => _ = @run(10)
    :withdraw(pick) => if receipt_count > 0 { @withdraw("{Int(pick) % receipt_count + 1}") }
    :restore(pick) => if receipt_count > 0 { @restore("{Int(pick) % receipt_count + 1}") }
    :declare(setup) => @set_up(setup)
  }
}

pub fn Site.perform_all(self, actions: [Action]) {
  for action in actions { @perform(action) }
}

// Plays each action with a run after it. Returns what `list` would then say of each file.
pub fn Site.list_after(self, actions: [Action]) -> List<Text> {
  @perform_all(actions.flat_map(action => [action, Action.run]))
  Update { ledger, fates, .. } = @run()
  List.filled_by(fates.size, at => wording.describe(ledger.entries[at].arrival, fates[at]))
}

// A file to cut short. It shares keys with the other contents, but no row.
pub const whole_file =
  header + "ABCD".chars.map(key => "{key},Ann,pen,7,1.50,2027-01-05\n").join("")

// Returns the number of the file that was picked up last.
pub fn Site.last_file(self) -> FileNumber? { @run().ledger.entries.last()?.file }
