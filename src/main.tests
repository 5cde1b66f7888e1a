// These tests run the real main on a simulated machine.
import sim
import server/scenarios {
  CommandResult, main_host, read_file, run_command, start_command, write_file,
}
import ./drop_folder
import ./helpers { header }
import ./tests/support/commands {
  coras_file, coras_format, count, declare, has_zero, list, numbered, oversized, printed, receipt,
  reject_by_format, run, sheet, table_words, timed_files, upload, upload_and_run, withdrawal,
}

// Runs `scene` on a machine with an empty drop folder. Only this file can name `main`.
pub fn with_tool(scene: fn()) {
  scenarios.run(main, autostart: false, files: [("drop/.keep", "")], scene)
}

test "a command that can't be carried out exits with 2" with scenarios {
  with_tool(() => {
    command = each(
      "run --drop missing --store store",
      "run --drop drop --store drop/store",
      "run --drop drop --store .",
      "{run} --max-bad 101",
      "{run} --settle=-1s",
      "{run} --max-size 0",
      "{run} --max-size 1.5",
    )

    expect run_command(command).exit_code == 2
    expect read_file("store/ledger.json") is none
  })
}

test "a damaged store is reported, and its table is left alone" with scenarios {
  with_tool(() => {
    upload("a.csv", "A1")
    _ = run_command(run)
    contents = "store/contents/{drop_folder.digest_of(sheet("A1"))}.csv"
    damaged = each("store/ledger.json", contents)
    if each(true, false) { scenarios.remove_file(damaged) } else { write_file(damaged, header) }

    upload("b.csv", "B1")
    result = run_command(run)
    expect result.exit_code == 2 and result.stderr.contains(damaged.cut_last('/').1 else "")
    expect table_words() == "A1@a.csv:2"
  })
}

test "a ledger with a wrong file number is reported, and left alone" with scenarios {
  with_tool(() => {
    upload_and_run("a.csv", "A1")
    upload_and_run("b.csv", "B1")
    intact = read_file("store/ledger.json") else panic("there's no ledger")
    damaged = intact.replace(`"file":2`, "\"file\":{each(7, 0, 1)}")
    write_file("store/ledger.json", damaged)

    upload("b.csv", "B2")
    result = run_command(run)
    expect result.exit_code == 2 and result.stderr.contains("is damaged")
    expect read_file("store/ledger.json") == damaged
  })
}

// Leaves a store with one file in it, and a drop folder with a correction and a copy to pick up.
fn prepare_work() {
  upload_and_run("a.csv", "A1 B1")
  upload("a.csv", "A2 B0")
  upload("b.csv", "A1 B1")
}

table Change   | arguments: Str {
  import_files | "run --drop drop --store store --max-bad 50"
  withdraw     | "withdraw 1 --store store"
}

test "whatever fails, a change is made whole or not at all, and a rerun finishes it"
    with scenarios {
  with_tool(() => {
    prepare_work()
    scenarios.check_all_or_nothing(
      each(Change.all).arguments,
      reads: [list],
      ignored_files: timed_files,
    )
  })
}

test "after a kill or a power loss, the next run writes every missing paper" with scenarios {
  with_tool(() => {
    prepare_work()
    operation = each(1..=200)
    cuts_power = each(false, true)
    (_, stopped) = sim.pause_at_file_operation(
      operation,
      1m,
      () => run_command(Change.import_files.arguments),
      _ => if cuts_power { scenarios.power_loss() } else { scenarios.kill() },
    )

    if operation == 200 { expect stopped is none }  // So no operation was left out.
    expect run_command(Change.import_files.arguments).exit_code == 0
    expect table_words() == "A2@a.csv:2"
    expect receipt(2)[3] == "Result:    imported 1 row, set aside 1, replacing #1"
    expect receipt(3)[3] == "Result:    duplicate of #1" and receipt(4) == []
    expect read_file("store/rejected/000002.csv")?.contains("B,Ann") == true
  })
}

test "bad rows are set aside even if a killed run's file is withdrawn before its receipt"
    with scenarios {
  with_tool(() => {
    prepare_work()
    _ = sim.pause_at_file_operation(
      each(1..=200),
      1m,
      () => run_command(Change.import_files.arguments),
      _ => scenarios.kill(),
    )

    // These are refused if the run didn't get as far as recording the file.
    _ = withdrawal("2")
    _ = run_command("restore 2 --store store")
    expect run_command(Change.import_files.arguments).exit_code == 0
    expect table_words() == "A2@a.csv:2"
    expect read_file("store/rejected/000002.csv")?.contains("B,Ann") == true
  })
}

test "a withdrawal reports the receipts that it writes for an interrupted run" with scenarios {
  with_tool(() => {
    upload_and_run("a.csv", "A1")
    upload("b.csv", "B1")
    main_host().edit_disk(disk => disk.denied = ["store/receipts"])
    expect run_command(run).exit_code == 2
    main_host().edit_disk(disk => disk.denied = [])
    expect withdrawal("1") == printed("#1 a.csv: withdrawn\n#2 b.csv: imported 1 row")
    expect receipt(2)[3] == "Result:    imported 1 row"
  })
}

test "two commands at once act as if one ran after the other" with scenarios {
  set_time_limit(120s)
  with_tool(() => {
    prepare_work()
    scenarios.check_concurrent(each(Change.all).arguments, each(Change.all).arguments, reads: [
      list,
    ])
  })
}

test "a part that an earlier version imported is undone too" with scenarios {
  with_tool(() => {
    for words in ["A1 B1", "A1"] { upload_and_run("a.csv", words) }
    saved = read_file("store/ledger.json") else panic("there's no ledger")
    older = saved.replace(`,"starts":[]`, "")
    expect older != saved and not older.contains("starts")
    write_file("store/ledger.json", older)

    upload("a.csv", "A1 B1")
    expect run_command(run) == printed("#3 a.csv: duplicate of #1, which is back in force")
  })
}

test "a part's damaged contents are reported, and aren't taken for a start" with scenarios {
  with_tool(() => {
    for words in ["A1 B1", "A2"] { upload_and_run("a.csv", words) }
    write_file("store/contents/{drop_folder.digest_of(sheet("A2"))}.csv", header)
    upload("a.csv", "A1 B1")
    result = run_command(run)
    expect result.exit_code == 2 and result.stderr.contains("is damaged")
    expect table_words() == "A2@a.csv:2"
  })
}

test "whatever fails, new partners and their files come together or not at all" with scenarios {
  with_tool(() => {
    upload_and_run("acme/a.csv", "A1")
    upload("bolt/a.csv", "A2")
    declare("[acme]\n[bolt]")
    scenarios.check_all_or_nothing(run, reads: [count], ignored_files: timed_files)
  })
}

test "a rejected file meets a new format, sent again or not, and can then be corrected"
    with scenarios {
  with_tool(() => {
    write_file("drop/cora/a.csv", coras_file)
    expect run_command(run).exit_code == 1
    declare(coras_format)
    if each(false, true) { write_file("drop/cora/a.csv", coras_file) }
    expect run_command(run) == printed("partners are now: cora\n#2 cora/a.csv: imported 2 rows")
    expect receipt(1).last() == "Result:    rejected, since the header has no order_id column"
    expect receipt(2).last() == "Result:    imported 2 rows"
    write_file("drop/cora/a.csv", coras_file.replace("1002", "1003"))
    expect run_command(run) == printed("#3 cora/a.csv: imported 2 rows, replacing #1")
    expect receipt(3).last() == "Dropped:   1002"
  })
}

test "a ledger from before there were partners is read by the default format" with scenarios {
  with_tool(() => {
    upload_and_run("cora/a.csv", "A1")
    write_file("drop/cora/b.csv", coras_file)
    expect run_command(run).exit_code == 1
    var older = read_file("store/ledger.json") else panic("there's no ledger")
    for field in [`,"format":{}`, `,"partners":[]`, `,"has_new_partners":false`] {
      older = older.replace(field, "")
    }

    expect not older.contains("format") and not older.contains("partners")
    write_file("store/ledger.json", older)
    declare(coras_format)
    expect run_command(run) == printed("partners are now: cora\n#3 cora/b.csv: imported 2 rows")
    expect run_command(count) == printed("cora: 3 orders")
  })
}

test "rejected files are retried each time that their own partner's format changes" with scenarios {
  with_tool(() => {
    top = header.replace(",", ";")
    declare("[acme]\n[cora]\n")
    write_file(
      "drop/acme/a.csv",
      "{header.replace("quantity", "qty")}1,Ann,pen,2,1.50,2027-01-05\n",
    )
    write_file("drop/cora/a.csv", "{top}1;Eva;pen;2;1.50;2027-01-04\n2;Roth;ink;1;4;2027-01-04\n")
    write_file("drop/cora/b.csv", "{top}3;Eva;pad;5;0.80;05.01.2027\n")
    expect run_command(run) == printed(
      "partners are now: acme, cora\n"
        + "#1 acme/a.csv: rejected, since the header has no quantity column\n"
        + "#2 cora/a.csv: rejected, since the header has no order_id column\n"
        + "#3 cora/b.csv: rejected, since the header has no order_id column",
      exit_code: 1,
    )

    declare("[acme]\n[cora]\nseparator = semicolon\n")
    expect run_command(run) == printed(
      "#4 cora/a.csv: imported 2 rows\n#5 cora/b.csv: rejected, since it has no valid row",
      exit_code: 1,
    )

    declare("# Our partners\n[cora]\ndecimal = point\nseparator = semicolon\n\n[acme]\nsku = sku\n")
    expect run_command("{run} --max-bad 50") == CommandResult {}

    declare("[acme]\n[cora]\nseparator = semicolon\ndates = DD.MM.YYYY\n")
    write_file("drop/cora/c.csv", "{top}4;Roth;pen;1;1.50;06.01.2027\n")
    expect run_command(run)
      == printed("#6 cora/b.csv: imported 1 row\n#7 cora/c.csv: imported 1 row")

    write_file("drop/cora/a.csv", "{header}1,Eva,pen,3,1.50,2027-01-04\n")
    expect run_command(run)
      == printed("#8 cora/a.csv: rejected, since the header has no order_id column", exit_code: 1)
    declare("[acme]\n")
    expect run_command(run)
      == printed("partners are now: acme\n#9 cora/a.csv: imported 1 row, replacing #2")

    declare("[acme]\nquantity = qty\n[cora]\nseparator = pipe\n")
    expect run_command(run)
      == printed("partners are now: acme, cora\n#10 acme/a.csv: imported 1 row")
    expect run_command(count) == printed("acme: 1 order\ncora: 3 orders")
  })
}

test "a retry goes by its own run's limit, even under a format that was tried before"
    with scenarios {
  with_tool(() => {
    reject_by_format("A1 B0")
    for text in ["[acme]", "[acme]\ndecimal = comma"] {
      declare(text)
      expect run_command(run).exit_code == 1
      expect run_command("{run} --max-bad 50") == CommandResult {}
    }

    declare("[acme]")
    expect run_command("{run} --max-bad 50")
      == printed("#4 acme/a.csv: imported 1 row, set aside 1")
    expect read_file("store/rejected/000004.csv")?.lines().size == 2
  })
}

test "a file that's due for a retry is reported while it's over the size limit" with scenarios {
  with_tool(() => {
    reject_by_format("A1")
    expect run_command("{run} --max-size 1") == CommandResult {}
    declare("[acme]")
    for _ in 0..2 {
      expect run_command("{run} --max-size 1") == oversized("acme/a.csv", 1)
    }

    expect run_command(run) == printed("#2 acme/a.csv: imported 1 row")
    expect run_command("{run} --max-size 1") == CommandResult {}
  })
}

test "a retry has to settle, and its format has to differ when the wait ends" with scenarios {
  with_tool(() => {
    reject_by_format("A1")
    declare("[acme]")
    process = start_command("{run} --settle 1m")
    scenarios.wait(59s)
    is_edited = each(false, true)
    if is_edited { upload("acme/a.csv", "A1 B1") } else { declare("[acme]\ndecimal = comma") }
    expect process.wait_for_exit(1m) == 0
    expect process.stdout()
      == if is_edited { "acme/a.csv: still changing, so left for the next run\n" } else { "" }
  })
}

test "a format that's put right during the wait brings a retry in its usual order" with scenarios {
  with_tool(() => {
    reject_by_format("A1")
    upload("acme/b.csv", "A2")
    process = start_command("{run} --settle 1m")
    scenarios.wait(59s)
    declare("[acme]")
    expect process.wait_for_exit(1m) == 0
    expect process.stdout() == "#2 acme/a.csv: imported 1 row\n#3 acme/b.csv: imported 1 row\n"
  })
}

test "a rejected file that's gone isn't waited for" with scenarios {
  with_tool(() => {
    reject_by_format("A1")
    scenarios.remove_file("drop/acme/a.csv")
    declare("[acme]")
    process = start_command("{run} --settle 1h")
    expect process.wait_for_exit(1m) == 0 and process.stdout() == ""
  })
}

test "a withdrawn file stays withdrawn when it's retried, until it's restored" with scenarios {
  with_tool(() => {
    reject_by_format("A1")
    _ = withdrawal("1")
    declare("[acme]")
    expect run_command(run) == printed("#2 acme/a.csv: withdrawn")
    expect run_command(run) == CommandResult {}
    expect table_words() == ""
    _ = run_command("restore 1 --store store")
    expect table_words() == "A1@acme/a.csv:2"
  })
}

test "whatever fails, a retry is recorded whole or not at all" with scenarios {
  set_time_limit(120s)
  with_tool(() => {
    reject_by_format(each("A1", "A0"))
    declare("[acme]")
    scenarios.check_all_or_nothing(run, reads: [list], ignored_files: timed_files)
  })
}

test "two runs at once retry a file only once" with scenarios {
  set_time_limit(120s)
  with_tool(() => {
    reject_by_format(each("A1", "A0"))
    declare("[acme]")
    scenarios.check_concurrent(run, run, reads: [list])
  })
}

test "a file with zeros that an earlier version imported keeps its rows" with scenarios {
  with_tool(() => {
    padded = sheet("A1") + "\u{0}\u{0}"
    write_file("drop/a.csv", padded)
    _ = run_command("{run} --max-bad 50")
    saved = read_file("store/ledger.json") else panic("there's no ledger")
    verdict = "\{\"unusable\":\"{has_zero.trim_prefix("rejected, since ")}\"}"
    write_file("store/ledger.json", saved.replace(verdict, `{"counted":{"good":1,"bad":1}}`))

    write_file("drop/a.csv", padded)
    expect run_command(run) == printed("#2 a.csv: duplicate of #1")
    expect run_command(count) == printed("(no partner): 1 order")
    upload_and_run("a.csv", "B1")
    expect receipt(3).last() == "Dropped:   A"
    expect withdrawal("3").exit_code == 0 and table_words() == "A1@a.csv:2"

    // It also outlasts a stall before its zeros.
    upload_and_run("a.csv", "")
    write_file("drop/a.csv", padded)
    expect run_command(run) == printed("#5 a.csv: duplicate of #1, which is back in force")
  })
}

test "whatever fails while a file is found gone, the store stays whole" with scenarios {
  with_tool(() => {
    upload_and_run("a.csv", "A1")
    scenarios.remove_file("drop/a.csv")
    scenarios.check_all_or_nothing(run, reads: [list])
  })
}

test "a folder that has only a partners.ini isn't taken for an empty store" with scenarios {
  with_tool(() => {
    declare("[acme]\n")
    expect run_command(list)
      == CommandResult { exit_code: 2, stderr: "dropimport: \"store\" has no ledger.json\n" }
  })
}
