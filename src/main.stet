// dropimport run --drop FOLDER --store FOLDER
// dropimport list --store FOLDER
// dropimport partners --store FOLDER
// dropimport withdraw FILE --store FOLDER
// dropimport restore FILE --store FOLDER
//
// Reads the command line, and prints what the command did.
import cli
import error
import io
import ./arrivals { Percent }
import ./drop_folder { SizeLimit }
import ./importer { Policy }
import ./ledger { Fate, Ledger }
import ./master
import ./numbers { FileNumber }
import ./store { Store, Update }
import ./wording

// Imports partners' order files from a drop folder into a master table.
data Options {
  store: cli.File,  // where to keep master.csv and the importer's records
  command: Command,
}

type Command =
  | run(RunOptions)       // import the files that have stopped changing
  | list                  // show every receipt, and what has become of its file
  | partners              // count each partner's orders in the table
  | withdraw(file: Text)  // take a file out of the table, by its name or a receipt's number
  | restore(file: Text)   // undo a withdrawal

data RunOptions {
  drop: cli.File,  // where partners leave their files
  settle: Settle = 10s,  // how long a file has to stay unchanged
  max_bad: Percent = 10,  // reject a file if more than this percentage of its rows are bad
  max_size: SizeLimit = 10_000_000,  // leave a file that has more than this many bytes
}

type Settle = Duration where it >= 0s, "can't be negative"

Options is cli.Cli { store as "--store FOLDER", command as "COMMAND" }

RunOptions is cli.Cli {
  drop as "--drop FOLDER"
  settle as "--settle DURATION"
  max_bad as "--max-bad PERCENT"
  max_size as "--max-size BYTES"
}

// `needs_attention` makes the exit code 1.
data Report { lines: List<Text> = [], needs_attention: Bool = false }

fn Report.add_new_partners(edit self, update: Update) {
  if update.has_new_partners { @lines.push(wording.partners_line(update.ledger.partners)) }
}

fn import_files(store_path: Path, options: RunOptions) -> Report {
  policy = Policy {
    settle: options.settle,
    max_bad_percent: options.max_bad,
    max_bytes: options.max_size,
  }

  run = importer.run(options.drop.path(), store_path, policy)

  var report = Report {}
  report.add_new_partners(run.update)
  for notice in run.update.notices {
    report.lines.push(wording.notice_line(run.update.ledger.entries[notice.at].arrival, notice))
    if notice.is_rejection() or notice.leftover is not none { report.needs_attention = true }
  }

  for skipped in run.skipped {
    report.lines.push(wording.skipped_line(skipped, options.max_size))
    if skipped.reason is :oversized | :unreadable(_) { report.needs_attention = true }
  }

  report
}

fn list_entries(store_path: Path) -> Report {
  current = Store.open(store_path).read_ledger()
  var report = Report {}
  for at, fate in current.fates() {
    report.lines.push(wording.entry_line(at, current.entries[at].arrival, fate))
  }

  report
}

fn count_orders(store_path: Path) -> Report {
  source = Store.open(store_path)
  current = source.read_ledger()
  counts = master.count_by_partner(source.read_rows(current))
  var report = Report {}
  for partner in current.partners.keys().sorted() {
    report.lines.push(wording.count_line(partner, counts.get(partner) else 0))
  }

  if counts.get("") is some(count) { report.lines.push(wording.count_line("(no partner)", count)) }
  report
}

fn find_file(current: Ledger, reference: Str) -> FileNumber {
  match current.find_files(reference) {
    [] => fail error.other("no file or receipt is called {reference}")
    [file] => file
    files => fail error.other("{reference} could be any of the files {files}, so give a number")
  }
}

// Applies `change` to one file. Reports the file's entries, every other whose fate has changed
// because of it, and any that it publishes for an interrupted run.
fn change_file(store_path: Path, reference: Str, change: fn(edit Ledger, FileNumber)) -> Report {
  var file = FileNumber(0), earlier_fates = List<Fate>()
  update = Store.open(store_path).update((edit current) => {
    file = find_file(current, reference)
    earlier_fates = current.fates()
    change(edit current, file)
  })

  var report = Report {}
  report.add_new_partners(update)
  for at, entry in update.ledger.entries {
    if entry.file == file or update.fates[at] != earlier_fates[at] or at >= update.first_new {
      report.lines.push(wording.entry_line(at, entry.arrival, update.fates[at]))
    }
  }

  report.needs_attention = update.notices.any(notice => notice.is_rejection())
  report
}

fn perform(options: Options) -> u8 {
  store_path = options.store.path()
  report = match options.command {
    :run(run_options) => import_files(store_path, run_options)
    :list => list_entries(store_path)
    :partners => count_orders(store_path)
    :withdraw(reference) => change_file(store_path, reference, Ledger.withdraw)
    :restore(reference) => change_file(store_path, reference, Ledger.restore)
  }

  io.with_stdout(add => for line in report.lines { add("{line}\n") })
  if report.needs_attention { 1 } else { 0 }
}

fn main() -> u8 {
  options = cli.read<Options>("dropimport") catch e { return cli.report(e) }
  perform(options) catch e { io.report(2, "dropimport: {e}") }
}
