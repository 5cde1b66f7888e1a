// A damaged store, a kill, a power loss, a failing disk, and two commands at once.
import sim
import server/scenarios { main_host, read_file, run_command, write_file }
import ../drop_folder
import ../helpers { header }
import ../main { with_tool }
import ./support/commands {
  count, declare, list, printed, receipt, reject_by_format, run, sheet, table_words, timed_files,
  upload, upload_and_run, withdrawal,
}

// Leaves a store with one file in it, and a drop folder with a correction and a copy to pick up.
fn prepare_work() {
  upload_and_run("a.csv", "A1 B1")
  upload("a.csv", "A2 B0")
  upload("b.csv", "A1 B1")
}

table Change   | arguments: Str {
  import_files | "run --drop drop --store store --max-bad 50"
  withdraw     | "withdraw 1 --store store"
}

test "a damaged store is reported, and its table is left alone" with scenarios {
  with_tool(() => {
    upload("a.csv", "A1")
    _ = run_command(run)
    contents = "store/contents/{drop_folder.digest_of(sheet("A1"))}.csv"
    damaged = each("store/ledger.json", contents)
    if each(true, false) { scenarios.remove_file(damaged) } else { write_file(damaged, header) }

    upload("b.csv", "B1")
    result = run_command(run)
    expect result.exit_code == 2 and result.stderr.contains(damaged.cut_last('/').1 else "")
    expect table_words() == "A1@a.csv:2"
  })
}

test "a ledger with a wrong file number is reported, and left alone" with scenarios {
  with_tool(() => {
    upload_and_run("a.csv", "A1")
    upload_and_run("b.csv", "B1")
    intact = read_file("store/ledger.json") else panic("there's no ledger")
    damaged = intact.replace(`"file":2`, "\"file\":{each(7, 0, 1)}")
    write_file("store/ledger.json", damaged)

    upload("b.csv", "B2")
    result = run_command(run)
    expect result.exit_code == 2 and result.stderr.contains("is damaged")
    expect read_file("store/ledger.json") == damaged
  })
}

test "a part's damaged contents are reported, and aren't taken for a start" with scenarios {
  with_tool(() => {
    for words in ["A1 B1", "A2"] { upload_and_run("a.csv", words) }
    write_file("store/contents/{drop_folder.digest_of(sheet("A2"))}.csv", header)
    upload("a.csv", "A1 B1")
    result = run_command(run)
    expect result.exit_code == 2 and result.stderr.contains("is damaged")
    expect table_words() == "A2@a.csv:2"
  })
}

test "whatever fails, a change is made whole or not at all, and a rerun finishes it"
    with scenarios {
  with_tool(() => {
    prepare_work()
    scenarios.check_all_or_nothing(
      each(Change.all).arguments,
      reads: [list],
      ignored_files: timed_files,
    )
  })
}

test "whatever fails, new partners and their files come together or not at all" with scenarios {
  with_tool(() => {
    upload_and_run("acme/a.csv", "A1")
    upload("bolt/a.csv", "A2")
    declare("[acme]\n[bolt]")
    scenarios.check_all_or_nothing(run, reads: [count], ignored_files: timed_files)
  })
}

test "whatever fails, a retry is recorded whole or not at all" with scenarios {
  set_time_limit(120s)
  with_tool(() => {
    reject_by_format(each("A1", "A0"))
    declare("[acme]")
    scenarios.check_all_or_nothing(run, reads: [list], ignored_files: timed_files)
  })
}

test "whatever fails while a file is found gone, the store stays whole" with scenarios {
  with_tool(() => {
    upload_and_run("a.csv", "A1")
    scenarios.remove_file("drop/a.csv")
    scenarios.check_all_or_nothing(run, reads: [list])
  })
}

test "after a kill or a power loss, the next run writes every missing paper" with scenarios {
  with_tool(() => {
    prepare_work()
    operation = each(1..=200)
    cuts_power = each(false, true)
    (_, stopped) = sim.pause_at_file_operation(
      operation,
      1m,
      () => run_command(Change.import_files.arguments),
      _ => if cuts_power { scenarios.power_loss() } else { scenarios.kill() },
    )

    if operation == 200 { expect stopped is none }  // So no operation was left out.
    expect run_command(Change.import_files.arguments).exit_code == 0
    expect table_words() == "A2@a.csv:2"
    expect receipt(2)[3] == "Result:    imported 1 row, set aside 1, replacing #1"
    expect receipt(3)[3] == "Result:    duplicate of #1" and receipt(4) == []
    expect read_file("store/rejected/000002.csv")?.contains("B,Ann") == true
  })
}

test "bad rows are set aside even if a killed run's file is withdrawn before its receipt"
    with scenarios {
  with_tool(() => {
    prepare_work()
    _ = sim.pause_at_file_operation(
      each(1..=200),
      1m,
      () => run_command(Change.import_files.arguments),
      _ => scenarios.kill(),
    )

    // These are refused if the run didn't get as far as recording the file.
    _ = withdrawal("2")
    _ = run_command("restore 2 --store store")
    expect run_command(Change.import_files.arguments).exit_code == 0
    expect table_words() == "A2@a.csv:2"
    expect read_file("store/rejected/000002.csv")?.contains("B,Ann") == true
  })
}

test "a withdrawal reports the receipts that it writes for an interrupted run" with scenarios {
  with_tool(() => {
    upload_and_run("a.csv", "A1")
    upload("b.csv", "B1")
    main_host().edit_disk(disk => disk.denied = ["store/receipts"])
    expect run_command(run).exit_code == 2
    main_host().edit_disk(disk => disk.denied = [])
    expect withdrawal("1") == printed("#1 a.csv: withdrawn\n#2 b.csv: imported 1 row")
    expect receipt(2)[3] == "Result:    imported 1 row"
  })
}

test "two commands at once act as if one ran after the other" with scenarios {
  set_time_limit(120s)
  with_tool(() => {
    prepare_work()
    scenarios.check_concurrent(each(Change.all).arguments, each(Change.all).arguments, reads: [
      list,
    ])
  })
}

test "two runs at once retry a file only once" with scenarios {
  set_time_limit(120s)
  with_tool(() => {
    reject_by_format(each("A1", "A0"))
    declare("[acme]")
    scenarios.check_concurrent(run, run, reads: [list])
  })
}
