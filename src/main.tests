// These tests run the real main on a simulated machine.
import sim
import server/scenarios {
  CommandResult, main_host, read_file, run_command, start_command, write_file,
}
import ./drop_folder
import ./helpers { header }
import ./tests/support/commands {
  coras_file, coras_format, count, declare, has_zero, list, numbered, oversized, printed, receipt,
  reject_by_format, run, sheet, table_words, timed_files, upload, upload_and_run, withdrawal,
}

// Runs `scene` on a machine with an empty drop folder. Only this file can name `main`.
pub fn with_tool(scene: fn()) {
  scenarios.run(main, autostart: false, files: [("drop/.keep", "")], scene)
}

test "a command that can't be carried out exits with 2" with scenarios {
  with_tool(() => {
    command = each(
      "run --drop missing --store store",
      "run --drop drop --store drop/store",
      "run --drop drop --store .",
      "{run} --max-bad 101",
      "{run} --settle=-1s",
      "{run} --max-size 0",
      "{run} --max-size 1.5",
    )

    expect run_command(command).exit_code == 2
    expect read_file("store/ledger.json") is none
  })
}

test "a damaged store is reported, and its table is left alone" with scenarios {
  with_tool(() => {
    upload("a.csv", "A1")
    _ = run_command(run)
    contents = "store/contents/{drop_folder.digest_of(sheet("A1"))}.csv"
    damaged = each("store/ledger.json", contents)
    if each(true, false) { scenarios.remove_file(damaged) } else { write_file(damaged, header) }

    upload("b.csv", "B1")
    result = run_command(run)
    expect result.exit_code == 2 and result.stderr.contains(damaged.cut_last('/').1 else "")
    expect table_words() == "A1@a.csv:2"
  })
}

test "a ledger with a wrong file number is reported, and left alone" with scenarios {
  with_tool(() => {
    upload_and_run("a.csv", "A1")
    upload_and_run("b.csv", "B1")
    intact = read_file("store/ledger.json") else panic("there's no ledger")
    damaged = intact.replace(`"file":2`, "\"file\":{each(7, 0, 1)}")
    write_file("store/ledger.json", damaged)

    upload("b.csv", "B2")
    result = run_command(run)
    expect result.exit_code == 2 and result.stderr.contains("is damaged")
    expect read_file("store/ledger.json") == damaged
  })
}

// Leaves a store with one file in it, and a drop folder with a correction and a copy to pick up.
fn prepare_work() {
  upload_and_run("a.csv", "A1 B1")
  upload("a.csv", "A2 B0")
  upload("b.csv", "A1 B1")
}

table Change   | arguments: Str {
  import_files | "run --drop drop --store store --max-bad 50"
  withdraw     | "withdraw 1 --store store"
}

test "whatever fails, a change is made whole or not at all, and a rerun finishes it"
    with scenarios {
  with_tool(() => {
    prepare_work()
    scenarios.check_all_or_nothing(
      each(Change.all).arguments,
      reads: [list],
      ignored_files: timed_files,
    )
  })
}

test "after a kill or a power loss, the next run writes every missing paper" with scenarios {
  with_tool(() => {
    prepare_work()
    operation = each(1..=200)
    cuts_power = each(false, true)
    (_, stopped) = sim.pause_at_file_operation(
      operation,
      1m,
      () => run_command(Change.import_files.arguments),
      _ => if cuts_power { scenarios.power_loss() } else { scenarios.kill() },
    )

    if operation == 200 { expect stopped is none }  // So no operation was left out.
    expect run_command(Change.import_files.arguments).exit_code == 0
    expect table_words() == "A2@a.csv:2"
    expect receipt(2)[3] == "Result:    imported 1 row, set aside 1, replacing #1"
    expect receipt(3)[3] == "Result:    duplicate of #1" and receipt(4) == []
    expect read_file("store/rejected/000002.csv")?.contains("B,Ann") == true
  })
}

test "bad rows are set aside even if a killed run's file is withdrawn before its receipt"
    with scenarios {
  with_tool(() => {
    prepare_work()
    _ = sim.pause_at_file_operation(
      each(1..=200),
      1m,
      () => run_command(Change.import_files.arguments),
      _ => scenarios.kill(),
    )

    // These are refused if the run didn't get as far as recording the file.
    _ = withdrawal("2")
    _ = run_command("restore 2 --store store")
    expect run_command(Change.import_files.arguments).exit_code == 0
    expect table_words() == "A2@a.csv:2"
    expect read_file("store/rejected/000002.csv")?.contains("B,Ann") == true
  })
}

test "a withdrawal reports the receipts that it writes for an interrupted run" with scenarios {
  with_tool(() => {
    upload_and_run("a.csv", "A1")
    upload("b.csv", "B1")
    main_host().edit_disk(disk => disk.denied = ["store/receipts"])
    expect run_command(run).exit_code == 2
    main_host().edit_disk(disk => disk.denied = [])
    expect withdrawal("1") == printed("#1 a.csv: withdrawn\n#2 b.csv: imported 1 row")
    expect receipt(2)[3] == "Result:    imported 1 row"
  })
}

test "two commands at once act as if one ran after the other" with scenarios {
  set_time_limit(120s)
  with_tool(() => {
    prepare_work()
    scenarios.check_concurrent(each(Change.all).arguments, each(Change.all).arguments, reads: [
      list,
    ])
  })
}

test "a part that an earlier version imported is undone too" with scenarios {
  with_tool(() => {
    for words in ["A1 B1", "A1"] { upload_and_run("a.csv", words) }
    saved = read_file("store/ledger.json") else panic("there's no ledger")
    older = saved.replace(`,"starts":[]`, "")
    expect older != saved and not older.contains("starts")
    write_file("store/ledger.json", older)

    upload("a.csv", "A1 B1")
    expect run_command(run) == printed("#3 a.csv: duplicate of #1, which is back in force")
  })
}

test "a part's damaged contents are reported, and aren't taken for a start" with scenarios {
  with_tool(() => {
    for words in ["A1 B1", "A2"] { upload_and_run("a.csv", words) }
    write_file("store/contents/{drop_folder.digest_of(sheet("A2"))}.csv", header)
    upload("a.csv", "A1 B1")
    result = run_command(run)
    expect result.exit_code == 2 and result.stderr.contains("is damaged")
    expect table_words() == "A2@a.csv:2"
  })
}

// Returns the last cell of each of the table's lines, with the header's.
fn last_column() -> List<Text> {
  text = read_file("store/master.csv") else panic("there's no master table")
  text.lines().map(line => "{line.cut_last(',').1 else line}")
}

test "adding or removing a partner applies to earlier files" with scenarios {
  with_tool(() => {
    upload_and_run("acme/a.csv", "A1 B1")
    upload_and_run("bolt/2027/a.csv", "A2")
    upload_and_run("a.csv", "B3")
    before = read_file("store/master.csv")

    declare("[bolt]\n[acme]\n")
    expect run_command(run) == printed("partners are now: acme, bolt")
    expect table_words() == "B3@a.csv:2 A1@acme/a.csv:2 B1@acme/a.csv:3 A2@bolt/2027/a.csv:2"
    expect last_column() == ["partner", "", "acme", "acme", "bolt"]

    declare("[acme]\n[bolt]\n")
    expect run_command(run) == CommandResult {}

    if each(true, false) { scenarios.remove_file("store/partners.ini") } else { declare("# none") }
    expect run_command(run) == printed("partners are now: none")
    expect read_file("store/master.csv") == before
  })
}

test "a withdrawal goes by the last run's partners" with scenarios {
  with_tool(() => {
    declare("[acme]")
    for words in ["A1", "A2"] { upload_and_run("acme/a.csv", words) }
    declare(each("", "oops"))
    expect withdrawal("2") == printed("#1 acme/a.csv: imported 1 row\n#2 acme/a.csv: withdrawn")
    expect last_column() == ["partner", "acme"]
  })
}

test "a partners.ini that's wrong or unreadable stops the run before any change" with scenarios {
  with_tool(() => {
    upload_and_run("acme/a.csv", "A1")
    before = (read_file("store/ledger.json"), read_file("store/master.csv"))
    upload("acme/b.csv", "B1")
    declare("[acme]\n[acme]")
    expect run_command(run) == CommandResult {
      exit_code: 2,
      stderr: "dropimport: partners.ini line 2: the section [acme] is repeated\n",
    }

    declare("[acme]")
    if each(true, false) {
      main_host().edit_disk(disk => disk.denied = ["store/partners.ini"])
    } else {
      write_file("store/partners.ini", concat(["[caf", [0xe9], "]"]))
    }

    result = run_command(run)
    expect result.exit_code == 2 and result.stderr.contains("partners.ini")
    expect (read_file("store/ledger.json"), read_file("store/master.csv")) == before
    expect read_file("store/contents/{drop_folder.digest_of(sheet("B1"))}.csv") is none
  })
}

test "a change of partners is reported by the command that finishes it" with scenarios {
  with_tool(() => {
    declare("[acme]")
    upload("acme/a.csv", "A1")
    main_host().edit_disk(disk => disk.denied = ["store/receipts"])
    expect run_command(run).exit_code == 2
    main_host().edit_disk(disk => disk.denied = [])
    expect run_command(each(run, "restore 1 --store store"))
      == printed("partners are now: acme\n#1 acme/a.csv: imported 1 row")
    expect run_command(run) == CommandResult {}
  })
}

test "a run that was waiting doesn't undo another's change of partners" with scenarios {
  with_tool(() => {
    upload("acme/a.csv", "A1")
    slow = start_command("{run} --settle 1m")
    scenarios.wait(1s)
    declare("[acme]")
    expect run_command(run) == printed("partners are now: acme\n#1 acme/a.csv: imported 1 row")
    expect slow.wait_for_exit(1m) == 0 and slow.stdout() == ""
    expect last_column() == ["partner", "acme"]
  })
}

test "partners counts the rows in the table, by the last run's partners" with scenarios {
  with_tool(() => {
    expect run_command(count).exit_code == 2
    _ = run_command(run)
    expect run_command(count) == CommandResult {}

    upload_and_run("acme/a.csv", "A1 B1")
    upload_and_run("acme/b.csv", "A2")
    upload_and_run("bolt/a.csv", "A3")
    declare("[bolt]\n[acme]\n[Dax]")
    expect run_command(count) == printed("(no partner): 2 orders")
    _ = run_command(run)
    expect run_command(count) == printed("Dax: 0 orders\nacme: 2 orders\nbolt: 1 order")
  })
}

test "whatever fails, new partners and their files come together or not at all" with scenarios {
  with_tool(() => {
    upload_and_run("acme/a.csv", "A1")
    upload("bolt/a.csv", "A2")
    declare("[acme]\n[bolt]")
    scenarios.check_all_or_nothing(run, reads: [count], ignored_files: timed_files)
  })
}

test "a file that comes back is read by the format that it arrived under" with scenarios {
  with_tool(() => {
    write_file(
      "drop/acme/jan.csv",
      "{header}1001,Ann,pen,2,1.50,2027-01-05\n1002,Bo,ink,1,4.00,2027-01-05\n",
    )
    write_file("drop/bolt/2027/jan.csv", "{header}1001,Cy,pad,5,0.80,2027-01-06\n")
    write_file("drop/walk-in-orders-jan.csv", "{header}1001,Di,pen,1,1.50,2027-01-06\n")
    _ = run_command(run)
    declare("# Our partners\n[bolt]\n[acme]\n[dax]\n\n{coras_format}")
    expect run_command(run) == printed("partners are now: acme, bolt, cora, dax")
    write_file("drop/cora/jan.csv", coras_file)
    expect run_command(run) == printed("#4 cora/jan.csv: imported 2 rows")
    before = read_file("store/master.csv")
    expect before?.contains(`1001,"Müller, Eva",pen,2,1.50,2027-01-05,cora/jan.csv,`) == true

    declare("[acme]\n[bolt]\n[cora]\n[dax]\n")
    write_file("drop/cora/jan.csv", "{header}1002,Roth,ink,3,4.00,2027-01-06\n")
    expect run_command(run) == printed("#5 cora/jan.csv: imported 1 row, replacing #4")
    expect receipt(5).last() == "Dropped:   1001"
    expect withdrawal("5")
      == printed("#4 cora/jan.csv: imported 2 rows\n#5 cora/jan.csv: withdrawn")
    expect read_file("store/master.csv") == before

    declare("[acme]\nseparator = colon\n")
    upload("acme/feb.csv", "A1")
    result = run_command(run)
    expect result.exit_code == 2
      and result.stdout == ""
      and result.stderr.contains("partners.ini line 2")
    expect run_command(count) == printed(
      "acme: 2 orders\nbolt: 1 order\ncora: 2 orders\ndax: 0 orders\n(no partner): 1 order"
    )
  })
}

test "a partner's files are judged by its format" with scenarios {
  with_tool(() => {
    declare("[dax]\nseparator = pipe\ndates = MM/DD/YYYY\nquantity = Qty\n")
    top = "order_id|customer|sku|QTY|unit_price|order_date\n"
    write_file(
      "drop/dax/a.csv",
      "{top}1|Ann|pen|2|1.50|1/13/2027\n2|Bo|pen|2|1.50|13/1/2027\n"
        + "3|Cy|pen|2|1.50|02/29/2028\n4|Di|pen|2|1.50|2027-01-05\n",
    )
    write_file("drop/dax/b.csv", "{top}5|Ann|pen|2|1.50|1/13/2027\n6|Bo|ink|1|4.00|1/13/20")
    write_file("drop/dax/c.csv", "{header.replace(",", "|")}7|Cy|pad|5|0.80|1/14/2027\n")
    expect run_command("{run} --max-bad 50") == printed(
      "partners are now: dax\n"
        + "#1 dax/a.csv: imported 2 rows, set aside 2\n"
        + "#2 dax/b.csv: rejected, since it ends in the middle of a row, so it looks half uploaded\n"
        + "#3 dax/c.csv: rejected, since the header has no Qty column",
      exit_code: 1,
    )
  })
}

test "a rejected file meets a new format, sent again or not, and can then be corrected"
    with scenarios {
  with_tool(() => {
    write_file("drop/cora/a.csv", coras_file)
    expect run_command(run).exit_code == 1
    declare(coras_format)
    if each(false, true) { write_file("drop/cora/a.csv", coras_file) }
    expect run_command(run) == printed("partners are now: cora\n#2 cora/a.csv: imported 2 rows")
    expect receipt(1).last() == "Result:    rejected, since the header has no order_id column"
    expect receipt(2).last() == "Result:    imported 2 rows"
    write_file("drop/cora/a.csv", coras_file.replace("1002", "1003"))
    expect run_command(run) == printed("#3 cora/a.csv: imported 2 rows, replacing #1")
    expect receipt(3).last() == "Dropped:   1002"
  })
}

test "a wrong date form lasts until the file is corrected, or a copy takes over" with scenarios {
  with_tool(() => {
    text = "{header}A,Ann,pen,1,1.50,2/3/2027\n"
    for form in ["DD/MM/YYYY", "MM/DD/YYYY"] {
      declare("[dax]\ndates = {form}")
      write_file("drop/dax/a.csv", text)
      _ = run_command(run)
      expect read_file("store/master.csv")?.contains("2027-03-02") == true
    }

    if each(true, false) {
      write_file("drop/dax/a.csv", "{text}\n")  // This is README.md's repair.
      expect run_command(run) == printed("#3 dax/a.csv: imported 1 row, replacing #1")
    } else {
      write_file("drop/dax/b.csv", text)
      expect run_command(run) == printed("#3 dax/b.csv: duplicate of #1")
      declare("")
      _ = run_command(run)
      _ = withdrawal("1")
    }

    expect read_file("store/master.csv")?.contains("2027-02-03") == true
  })
}

test "a ledger from before there were partners is read by the default format" with scenarios {
  with_tool(() => {
    upload_and_run("cora/a.csv", "A1")
    write_file("drop/cora/b.csv", coras_file)
    expect run_command(run).exit_code == 1
    var older = read_file("store/ledger.json") else panic("there's no ledger")
    for field in [`,"format":{}`, `,"partners":[]`, `,"has_new_partners":false`] {
      older = older.replace(field, "")
    }

    expect not older.contains("format") and not older.contains("partners")
    write_file("store/ledger.json", older)
    declare(coras_format)
    expect run_command(run) == printed("partners are now: cora\n#3 cora/b.csv: imported 2 rows")
    expect run_command(count) == printed("cora: 3 orders")
  })
}

test "rejected files are retried each time that their own partner's format changes" with scenarios {
  with_tool(() => {
    top = header.replace(",", ";")
    declare("[acme]\n[cora]\n")
    write_file(
      "drop/acme/a.csv",
      "{header.replace("quantity", "qty")}1,Ann,pen,2,1.50,2027-01-05\n",
    )
    write_file("drop/cora/a.csv", "{top}1;Eva;pen;2;1.50;2027-01-04\n2;Roth;ink;1;4;2027-01-04\n")
    write_file("drop/cora/b.csv", "{top}3;Eva;pad;5;0.80;05.01.2027\n")
    expect run_command(run) == printed(
      "partners are now: acme, cora\n"
        + "#1 acme/a.csv: rejected, since the header has no quantity column\n"
        + "#2 cora/a.csv: rejected, since the header has no order_id column\n"
        + "#3 cora/b.csv: rejected, since the header has no order_id column",
      exit_code: 1,
    )

    declare("[acme]\n[cora]\nseparator = semicolon\n")
    expect run_command(run) == printed(
      "#4 cora/a.csv: imported 2 rows\n#5 cora/b.csv: rejected, since it has no valid row",
      exit_code: 1,
    )

    declare("# Our partners\n[cora]\ndecimal = point\nseparator = semicolon\n\n[acme]\nsku = sku\n")
    expect run_command("{run} --max-bad 50") == CommandResult {}

    declare("[acme]\n[cora]\nseparator = semicolon\ndates = DD.MM.YYYY\n")
    write_file("drop/cora/c.csv", "{top}4;Roth;pen;1;1.50;06.01.2027\n")
    expect run_command(run)
      == printed("#6 cora/b.csv: imported 1 row\n#7 cora/c.csv: imported 1 row")

    write_file("drop/cora/a.csv", "{header}1,Eva,pen,3,1.50,2027-01-04\n")
    expect run_command(run)
      == printed("#8 cora/a.csv: rejected, since the header has no order_id column", exit_code: 1)
    declare("[acme]\n")
    expect run_command(run)
      == printed("partners are now: acme\n#9 cora/a.csv: imported 1 row, replacing #2")

    declare("[acme]\nquantity = qty\n[cora]\nseparator = pipe\n")
    expect run_command(run)
      == printed("partners are now: acme, cora\n#10 acme/a.csv: imported 1 row")
    expect run_command(count) == printed("acme: 1 order\ncora: 3 orders")
  })
}

test "a retry goes by its own run's limit, even under a format that was tried before"
    with scenarios {
  with_tool(() => {
    reject_by_format("A1 B0")
    for text in ["[acme]", "[acme]\ndecimal = comma"] {
      declare(text)
      expect run_command(run).exit_code == 1
      expect run_command("{run} --max-bad 50") == CommandResult {}
    }

    declare("[acme]")
    expect run_command("{run} --max-bad 50")
      == printed("#4 acme/a.csv: imported 1 row, set aside 1")
    expect read_file("store/rejected/000004.csv")?.lines().size == 2
  })
}

test "a file that's due for a retry is reported while it's over the size limit" with scenarios {
  with_tool(() => {
    reject_by_format("A1")
    expect run_command("{run} --max-size 1") == CommandResult {}
    declare("[acme]")
    for _ in 0..2 {
      expect run_command("{run} --max-size 1") == oversized("acme/a.csv", 1)
    }

    expect run_command(run) == printed("#2 acme/a.csv: imported 1 row")
    expect run_command("{run} --max-size 1") == CommandResult {}
  })
}

test "a retry has to settle, and its format has to differ when the wait ends" with scenarios {
  with_tool(() => {
    reject_by_format("A1")
    declare("[acme]")
    process = start_command("{run} --settle 1m")
    scenarios.wait(59s)
    is_edited = each(false, true)
    if is_edited { upload("acme/a.csv", "A1 B1") } else { declare("[acme]\ndecimal = comma") }
    expect process.wait_for_exit(1m) == 0
    expect process.stdout()
      == if is_edited { "acme/a.csv: still changing, so left for the next run\n" } else { "" }
  })
}

test "a format that's put right during the wait brings a retry in its usual order" with scenarios {
  with_tool(() => {
    reject_by_format("A1")
    upload("acme/b.csv", "A2")
    process = start_command("{run} --settle 1m")
    scenarios.wait(59s)
    declare("[acme]")
    expect process.wait_for_exit(1m) == 0
    expect process.stdout() == "#2 acme/a.csv: imported 1 row\n#3 acme/b.csv: imported 1 row\n"
  })
}

test "a rejected file that's gone isn't waited for" with scenarios {
  with_tool(() => {
    reject_by_format("A1")
    scenarios.remove_file("drop/acme/a.csv")
    declare("[acme]")
    process = start_command("{run} --settle 1h")
    expect process.wait_for_exit(1m) == 0 and process.stdout() == ""
  })
}

test "a withdrawn file stays withdrawn when it's retried, until it's restored" with scenarios {
  with_tool(() => {
    reject_by_format("A1")
    _ = withdrawal("1")
    declare("[acme]")
    expect run_command(run) == printed("#2 acme/a.csv: withdrawn")
    expect run_command(run) == CommandResult {}
    expect table_words() == ""
    _ = run_command("restore 1 --store store")
    expect table_words() == "A1@acme/a.csv:2"
  })
}

test "whatever fails, a retry is recorded whole or not at all" with scenarios {
  set_time_limit(120s)
  with_tool(() => {
    reject_by_format(each("A1", "A0"))
    declare("[acme]")
    scenarios.check_all_or_nothing(run, reads: [list], ignored_files: timed_files)
  })
}

test "two runs at once retry a file only once" with scenarios {
  set_time_limit(120s)
  with_tool(() => {
    reject_by_format(each("A1", "A0"))
    declare("[acme]")
    scenarios.check_concurrent(run, run, reads: [list])
  })
}

test "a file with zeros that an earlier version imported keeps its rows" with scenarios {
  with_tool(() => {
    padded = sheet("A1") + "\u{0}\u{0}"
    write_file("drop/a.csv", padded)
    _ = run_command("{run} --max-bad 50")
    saved = read_file("store/ledger.json") else panic("there's no ledger")
    verdict = "\{\"unusable\":\"{has_zero.trim_prefix("rejected, since ")}\"}"
    write_file("store/ledger.json", saved.replace(verdict, `{"counted":{"good":1,"bad":1}}`))

    write_file("drop/a.csv", padded)
    expect run_command(run) == printed("#2 a.csv: duplicate of #1")
    expect run_command(count) == printed("(no partner): 1 order")
    upload_and_run("a.csv", "B1")
    expect receipt(3).last() == "Dropped:   A"
    expect withdrawal("3").exit_code == 0 and table_words() == "A1@a.csv:2"

    // It also outlasts a stall before its zeros.
    upload_and_run("a.csv", "")
    write_file("drop/a.csv", padded)
    expect run_command(run) == printed("#5 a.csv: duplicate of #1, which is back in force")
  })
}

test "whatever fails while a file is found gone, the store stays whole" with scenarios {
  with_tool(() => {
    upload_and_run("a.csv", "A1")
    scenarios.remove_file("drop/a.csv")
    scenarios.check_all_or_nothing(run, reads: [list])
  })
}

test "a folder that has only a partners.ini isn't taken for an empty store" with scenarios {
  with_tool(() => {
    declare("[acme]\n")
    expect run_command(list)
      == CommandResult { exit_code: 2, stderr: "dropimport: \"store\" has no ledger.json\n" }
  })
}

test "a section's name may have brackets, but a comment after it stops the run" with scenarios {
  with_tool(() => {
    declare("[cora]\n[acme [uk]]\n")
    upload("a.csv", "A1")
    expect run_command(run)
      == printed("partners are now: acme [uk], cora\n#1 a.csv: imported 1 row")

    declare("[cora] # was [cora-ltd]\n[acme [uk]]\n")
    upload("c.csv", "C1")
    expect run_command(run) == CommandResult {
      exit_code: 2,
      stderr: "dropimport: partners.ini line 1: expected [partner] or setting = value\n",
    }

    expect run_command(count)
      == printed("acme [uk]: 0 orders\ncora: 0 orders\n(no partner): 1 order")
  })
}
