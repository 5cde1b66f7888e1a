// Declaring partners, and whose each order is.
import file_details
import io
import server/scenarios {
  CommandResult, main_host, read_file, run_command, start_command, write_file,
}
import ../drop_folder
import ../importer
import ../main { with_tool }
import ./support/commands {
  count, declare, printed, run, sheet, table_words, upload, upload_and_run, withdrawal,
}
import ./support/sites { Contents, Site }

// Returns the last cell of each of the table's lines, with the header's.
fn last_column() -> List<Text> {
  text = read_file("store/master.csv") else panic("there's no master table")
  text.lines().map(line => "{line.cut_last(',').1 else line}")
}

test "adding or removing a partner applies to earlier files" with scenarios {
  with_tool(() => {
    upload_and_run("acme/a.csv", "A1 B1")
    upload_and_run("bolt/2027/a.csv", "A2")
    upload_and_run("a.csv", "B3")
    before = read_file("store/master.csv")

    declare("[bolt]\n[acme]\n")
    expect run_command(run) == printed("partners are now: acme, bolt")
    expect table_words() == "B3@a.csv:2 A1@acme/a.csv:2 B1@acme/a.csv:3 A2@bolt/2027/a.csv:2"
    expect last_column() == ["partner", "", "acme", "acme", "bolt"]

    declare("[acme]\n[bolt]\n")
    expect run_command(run) == CommandResult {}

    if each(true, false) { scenarios.remove_file("store/partners.ini") } else { declare("# none") }
    expect run_command(run) == printed("partners are now: none")
    expect read_file("store/master.csv") == before
  })
}

test "a withdrawal goes by the last run's partners" with scenarios {
  with_tool(() => {
    declare("[acme]")
    for words in ["A1", "A2"] { upload_and_run("acme/a.csv", words) }
    declare(each("", "oops"))
    expect withdrawal("2") == printed("#1 acme/a.csv: imported 1 row\n#2 acme/a.csv: withdrawn")
    expect last_column() == ["partner", "acme"]
  })
}

test "partners counts the rows in the table, by the last run's partners" with scenarios {
  with_tool(() => {
    expect run_command(count).exit_code == 2
    _ = run_command(run)
    expect run_command(count) == CommandResult {}

    upload_and_run("acme/a.csv", "A1 B1")
    upload_and_run("acme/b.csv", "A2")
    upload_and_run("bolt/a.csv", "A3")
    declare("[bolt]\n[acme]\n[Dax]")
    expect run_command(count) == printed("(no partner): 2 orders")
    _ = run_command(run)
    expect run_command(count) == printed("Dax: 0 orders\nacme: 2 orders\nbolt: 1 order")
  })
}

test "a moved file keeps its partner and its format, and its correction doesn't" with importer {
  site = Site("site")
  site.declare("[acme]\n[bolt]\ndecimal = comma")
  for folder in ["acme", "bolt"] { io.make_folders("site/drop/{folder}") }
  io.save("site/drop/acme/a.csv", Contents.first.text())
  _ = site.run()
  before = site.master()

  io.rename("site/drop/acme/a.csv", "site/drop/bolt/a.csv")
  expect site.run().fates[1].outcome == :duplicate(1, none)
  expect site.master() == before and not io.exists("site/store/rejected")

  io.save("site/drop/bolt/a.csv", Contents.third.text().replace("1.50", "2"))
  _ = site.run()
  expect site.rows() == ["A 3 a.csv 2 bolt"]
  expect io.read_text("site/store/receipts/000003.txt").ends_with("Dropped:   A, B\n")
}

test "a partners.ini that's wrong or unreadable stops the run before any change" with scenarios {
  with_tool(() => {
    upload_and_run("acme/a.csv", "A1")
    before = (read_file("store/ledger.json"), read_file("store/master.csv"))
    upload("acme/b.csv", "B1")
    declare("[acme]\n[acme]")
    expect run_command(run) == CommandResult {
      exit_code: 2,
      stderr: "dropimport: partners.ini line 2: the section [acme] is repeated\n",
    }

    declare("[acme]")
    if each(true, false) {
      main_host().edit_disk(disk => disk.denied = ["store/partners.ini"])
    } else {
      write_file("store/partners.ini", concat(["[caf", [0xe9], "]"]))
    }

    result = run_command(run)
    expect result.exit_code == 2 and result.stderr.contains("partners.ini")
    expect (read_file("store/ledger.json"), read_file("store/master.csv")) == before
    expect read_file("store/contents/{drop_folder.digest_of(sheet("B1"))}.csv") is none
  })
}

test "a section's name may have brackets, but a comment after it stops the run" with scenarios {
  with_tool(() => {
    declare("[cora]\n[acme [uk]]\n")
    upload("a.csv", "A1")
    expect run_command(run)
      == printed("partners are now: acme [uk], cora\n#1 a.csv: imported 1 row")

    declare("[cora] # was [cora-ltd]\n[acme [uk]]\n")
    upload("c.csv", "C1")
    expect run_command(run) == CommandResult {
      exit_code: 2,
      stderr: "dropimport: partners.ini line 1: expected [partner] or setting = value\n",
    }

    expect run_command(count)
      == printed("acme [uk]: 0 orders\ncora: 0 orders\n(no partner): 1 order")
  })
}

test "a partners.ini that's a broken link isn't taken for having no partners" with importer {
  site = Site("site")
  _ = site.run()
  file_details.make_symlink("gone.ini", "site/store/partners.ini")
  expect site.run() fails io.Error { .. }
}

test "a change of partners is reported by the command that finishes it" with scenarios {
  with_tool(() => {
    declare("[acme]")
    upload("acme/a.csv", "A1")
    main_host().edit_disk(disk => disk.denied = ["store/receipts"])
    expect run_command(run).exit_code == 2
    main_host().edit_disk(disk => disk.denied = [])
    expect run_command(each(run, "restore 1 --store store"))
      == printed("partners are now: acme\n#1 acme/a.csv: imported 1 row")
    expect run_command(run) == CommandResult {}
  })
}

test "a run that was waiting doesn't undo another's change of partners" with scenarios {
  with_tool(() => {
    upload("acme/a.csv", "A1")
    slow = start_command("{run} --settle 1m")
    scenarios.wait(1s)
    declare("[acme]")
    expect run_command(run) == printed("partners are now: acme\n#1 acme/a.csv: imported 1 row")
    expect slow.wait_for_exit(1m) == 0 and slow.stdout() == ""
    expect last_column() == ["partner", "acme"]
  })
}
