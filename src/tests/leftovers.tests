// A run warns when the start of a rejected or withdrawn file is still imported.
import server/scenarios { CommandResult, main_host, read_file, run_command, write_file }
import ../helpers { header }
import ../importer
import ../main { with_tool }
import ./support/commands {
  count, declare, list, numbered, printed, receipt, reject_by_format, run, sheet, upload,
  upload_and_run, withdrawal,
}
import ./support/sites { Contents, Site }

// Several of these start with others, and those with a quantity of 0 are rejected.
table Draft | words: Str {
  bare      | ""
  short     | "A1"
  long      | "A1 B1"
  flawed    | "A1 B1 C0"
  mistaken  | "A1 B0"
  unrelated | "A2"
}

type Dispatch = send(Draft) | send_elsewhere(Draft) | withdraw(u8)
type Dispatches = List<Dispatch> where it.size <= 10

// Returns the number of the last file that `list` shows as imported under a.csv, if it still counts
// and is only the start of `whole`. `sent` has what each receipt was for.
fn listed_start(listed: [Str], sent: [Text], whole: Str) -> Int? {
  at = try listed.find_last_where(line => line.contains("a.csv: imported"))
  is_start = sent[at].size < whole.size and whole.starts_with(sent[at])
  if is_start and not listed[at].contains("; later") { at + 1 } else { none }
}

test "a run says that part of a withdrawn or rejected file is still imported" with scenarios {
  with_tool(() => {
    is_withdrawn = each(true, false)
    (start, rest) = (numbered(1, 19, quantity: 900), numbered(20, 21, quantity: 900))
    whole = start + (if is_withdrawn { rest } else { rest.replace("900", "0") }).trim_prefix(header)
    write_file("drop/a.csv", numbered(1, 40))
    _ = run_command(run)
    write_file("drop/a.csv", whole)
    _ = run_command(run)
    if is_withdrawn { _ = withdrawal("2") }
    write_file("drop/a.csv", start)
    _ = run_command(run)
    before = read_file("store/master.csv")

    verdict = if is_withdrawn {
      "withdrawn"
    } else {
      "rejected, since over 10% of its rows are bad (21 of 40)"
    }

    warned = "{verdict}; #3 is only its start, and is still imported"
    write_file("drop/a.csv", whole)
    expect run_command(run) == printed("#4 a.csv: {warned}", exit_code: 1)
    expect receipt(4)[3] == "Result:    {warned}"
    expect read_file("store/master.csv") == before
    expect run_command(run) == CommandResult {}
    expect run_command(list).stdout.ends_with("#4 a.csv: {verdict}\n")
  })
}

test "a leftover is warned of when its file is rejected, and again once that's withdrawn"
    with scenarios {
  with_tool(() => {
    upload("b.csv", "A1 B1")
    expect run_command(run) == printed("#1 b.csv: imported 2 rows")
    upload("b.csv", "A900")
    expect run_command(run) == printed("#2 b.csv: imported 1 row, replacing #1")

    warning = "; #2 is only its start, and is still imported"
    upload("b.csv", "A900 B0")
    expect run_command(run) == printed(
      "#3 b.csv: rejected, since over 10% of its rows are bad (1 of 2){warning}",
      exit_code: 1,
    )

    expect withdrawal("3") == printed("#3 b.csv: withdrawn")
    upload("b.csv", "A900 B0")
    expect run_command(run) == printed("#4 b.csv: withdrawn{warning}", exit_code: 1)
    expect run_command(count) == printed("(no partner): 1 order")
  })
}

test "a start that's replaced or undone isn't warned of" with scenarios {
  with_tool(() => {
    versions: List<Text> = each(["A1 B1", "A1", "A1 B1"], ["A1 B1", "", "A1 B1"], ["A1", "A2"])
    for words in versions { upload_and_run("a.csv", words) }
    upload("a.csv", "A1 B1 C0")
    expect run_command(run).stdout.ends_with("are bad (1 of 3)\n")
  })
}

test "a start that's replaced under its other name is no leftover" with importer {
  site = Site("site")
  _ = site.list_after([:upload(:a, :shorter), :rename(:a, :b)])
  is_replaced = each(false, true)
  if is_replaced { site.upload(:b, :second) }
  site.write(:a, Contents.shorter.text() + "!\n")
  expect site.run().notices.filter_map(notice => notice.leftover)
    == if is_replaced { [] } else { [1] }
}

test "a start goes by its first receipt's number" with scenarios {
  with_tool(() => {
    reject_by_format("A1")
    declare("[acme]")
    _ = run_command(run)
    upload("acme/a.csv", "A1 B0")
    expect run_command(run).stdout.ends_with("; #1 is only its start, and is still imported\n")
  })
}

test "an interrupted run's warning is in its receipt, and only a run prints it" with scenarios {
  with_tool(() => {
    upload_and_run("a.csv", "A1 B1")
    _ = withdrawal("1")
    upload_and_run("a.csv", "A1")
    main_host().edit_disk(disk => disk.denied = ["store/receipts"])
    upload("a.csv", "A1 B1")
    expect run_command(run).exit_code == 2
    main_host().edit_disk(disk => disk.denied = [])
    warned = "withdrawn; #2 is only its start, and is still imported"
    if each(true, false) {
      expect run_command(run) == printed("#3 a.csv: {warned}", exit_code: 1)
    } else {
      expect withdrawal("1") == printed("#1 a.csv: withdrawn\n#3 a.csv: withdrawn")
    }

    expect receipt(3)[3] == "Result:    {warned}"
  })
}

test "a run warns just when a file that it refuses has left its start in the table" (
  dispatches: Dispatches,
) with scenarios {
  with_tool(() => {
    var sent = List<Text>()
    for dispatch in dispatches {
      match dispatch {
        :withdraw(pick) => if not sent.is_empty() {
          result = withdrawal("{Int(pick) % sent.size + 1}")
          expect result.exit_code == 0 and not result.stdout.contains("its start")
        }
        :send_elsewhere(draft) => {
          sent.push(sheet(draft.words))
          upload("b.csv", draft.words)
          _ = run_command(run)
        }
        :send(draft) => {
          sent.push(sheet(draft.words))
          upload("a.csv", draft.words)
          result = run_command(run)
          listing = run_command(list).stdout
          line = listing.lines()[sent.size - 1]
          is_rejected = line.contains(": rejected")
          start = listed_start(listing.lines(), sent, sheet(draft.words))
          expect result
            == if (is_rejected or line.ends_with(": withdrawn")) and start is some(number) {
              printed("{line}; #{number} is only its start, and is still imported", exit_code: 1)
            } else {
              printed(line, exit_code: if is_rejected { 1 } else { 0 })
            }
        }
      }
    }
  })
}
