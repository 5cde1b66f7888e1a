// A rejected file is picked up again when its folder's format changes.
import io
import server/scenarios { CommandResult, read_file, run_command, start_command, write_file }
import ../helpers { header }
import ../importer
import ../main { with_tool }
import ./support/commands {
  coras_file, coras_format, count, declare, oversized, printed, receipt, reject_by_format, run,
  table_words, upload, withdrawal,
}
import ./support/sites { Site }

test "a rejected file meets a new format, sent again or not, and can then be corrected"
    with scenarios {
  with_tool(() => {
    write_file("drop/cora/a.csv", coras_file)
    expect run_command(run).exit_code == 1
    declare(coras_format)
    if each(false, true) { write_file("drop/cora/a.csv", coras_file) }
    expect run_command(run) == printed("partners are now: cora\n#2 cora/a.csv: imported 2 rows")
    expect receipt(1).last() == "Result:    rejected, since the header has no order_id column"
    expect receipt(2).last() == "Result:    imported 2 rows"
    write_file("drop/cora/a.csv", coras_file.replace("1002", "1003"))
    expect run_command(run) == printed("#3 cora/a.csv: imported 2 rows, replacing #1")
    expect receipt(3).last() == "Dropped:   1002"
  })
}

test "rejected files are retried each time that their own partner's format changes" with scenarios {
  with_tool(() => {
    top = header.replace(",", ";")
    declare("[acme]\n[cora]\n")
    write_file(
      "drop/acme/a.csv",
      "{header.replace("quantity", "qty")}1,Ann,pen,2,1.50,2027-01-05\n",
    )
    write_file("drop/cora/a.csv", "{top}1;Eva;pen;2;1.50;2027-01-04\n2;Roth;ink;1;4;2027-01-04\n")
    write_file("drop/cora/b.csv", "{top}3;Eva;pad;5;0.80;05.01.2027\n")
    expect run_command(run) == printed(
      "partners are now: acme, cora\n"
        + "#1 acme/a.csv: rejected, since the header has no quantity column\n"
        + "#2 cora/a.csv: rejected, since the header has no order_id column\n"
        + "#3 cora/b.csv: rejected, since the header has no order_id column",
      exit_code: 1,
    )

    declare("[acme]\n[cora]\nseparator = semicolon\n")
    expect run_command(run) == printed(
      "#4 cora/a.csv: imported 2 rows\n#5 cora/b.csv: rejected, since it has no valid row",
      exit_code: 1,
    )

    declare("# Our partners\n[cora]\ndecimal = point\nseparator = semicolon\n\n[acme]\nsku = sku\n")
    expect run_command("{run} --max-bad 50") == CommandResult {}

    declare("[acme]\n[cora]\nseparator = semicolon\ndates = DD.MM.YYYY\n")
    write_file("drop/cora/c.csv", "{top}4;Roth;pen;1;1.50;06.01.2027\n")
    expect run_command(run)
      == printed("#6 cora/b.csv: imported 1 row\n#7 cora/c.csv: imported 1 row")

    write_file("drop/cora/a.csv", "{header}1,Eva,pen,3,1.50,2027-01-04\n")
    expect run_command(run)
      == printed("#8 cora/a.csv: rejected, since the header has no order_id column", exit_code: 1)
    declare("[acme]\n")
    expect run_command(run)
      == printed("partners are now: acme\n#9 cora/a.csv: imported 1 row, replacing #2")

    declare("[acme]\nquantity = qty\n[cora]\nseparator = pipe\n")
    expect run_command(run)
      == printed("partners are now: acme, cora\n#10 acme/a.csv: imported 1 row")
    expect run_command(count) == printed("acme: 1 order\ncora: 3 orders")
  })
}

test "a retry goes by its own run's limit, even under a format that was tried before"
    with scenarios {
  with_tool(() => {
    reject_by_format("A1 B0")
    for text in ["[acme]", "[acme]\ndecimal = comma"] {
      declare(text)
      expect run_command(run).exit_code == 1
      expect run_command("{run} --max-bad 50") == CommandResult {}
    }

    declare("[acme]")
    expect run_command("{run} --max-bad 50")
      == printed("#4 acme/a.csv: imported 1 row, set aside 1")
    expect read_file("store/rejected/000004.csv")?.lines().size == 2
  })
}

test "a file that's due for a retry is reported while it's over the size limit" with scenarios {
  with_tool(() => {
    reject_by_format("A1")
    expect run_command("{run} --max-size 1") == CommandResult {}
    declare("[acme]")
    for _ in 0..2 {
      expect run_command("{run} --max-size 1") == oversized("acme/a.csv", 1)
    }

    expect run_command(run) == printed("#2 acme/a.csv: imported 1 row")
    expect run_command("{run} --max-size 1") == CommandResult {}
  })
}

test "a retry has to settle, and its format has to differ when the wait ends" with scenarios {
  with_tool(() => {
    reject_by_format("A1")
    declare("[acme]")
    process = start_command("{run} --settle 1m")
    scenarios.wait(59s)
    is_edited = each(false, true)
    if is_edited { upload("acme/a.csv", "A1 B1") } else { declare("[acme]\ndecimal = comma") }
    expect process.wait_for_exit(1m) == 0
    expect process.stdout()
      == if is_edited { "acme/a.csv: still changing, so left for the next run\n" } else { "" }
  })
}

test "a format that's put right during the wait brings a retry in its usual order" with scenarios {
  with_tool(() => {
    reject_by_format("A1")
    upload("acme/b.csv", "A2")
    process = start_command("{run} --settle 1m")
    scenarios.wait(59s)
    declare("[acme]")
    expect process.wait_for_exit(1m) == 0
    expect process.stdout() == "#2 acme/a.csv: imported 1 row\n#3 acme/b.csv: imported 1 row\n"
  })
}

test "a rejected file that's gone isn't waited for" with scenarios {
  with_tool(() => {
    reject_by_format("A1")
    scenarios.remove_file("drop/acme/a.csv")
    declare("[acme]")
    process = start_command("{run} --settle 1h")
    expect process.wait_for_exit(1m) == 0 and process.stdout() == ""
  })
}

test "a withdrawn file stays withdrawn when it's retried, until it's restored" with scenarios {
  with_tool(() => {
    reject_by_format("A1")
    _ = withdrawal("1")
    declare("[acme]")
    expect run_command(run) == printed("#2 acme/a.csv: withdrawn")
    expect run_command(run) == CommandResult {}
    expect table_words() == ""
    _ = run_command("restore 1 --store store")
    expect table_words() == "A1@acme/a.csv:2"
  })
}

test "a rejected file that's put back meets the new format, whatever had its name meanwhile"
    with importer {
  site = Site("site", has_folders: true)
  site.perform_all([:declare([:decimal_comma; 3]), :upload(:a, :third), :run])
  io.rename(site.path(:a), "aside")
  if each(false, true) { site.upload(:a, :second) }
  site.set_up([:plain; 3])
  _ = site.run()
  io.rename("aside", site.path(:a))
  _ = site.run()
  expect site.rows() == ["A 3 a.csv 2 a"]
}

test "an imported file isn't retried after it's moved to a format that can't read it"
    with importer {
  site = Site("site", has_folders: true)
  listed = site.list_after([
    :declare([:plain, :decimal_comma, :plain]),
    :upload(:a, :first),
    :rename(:a, :b),
    :declare([:plain; 3]),
  ])

  expect listed == ["imported 2 rows", "duplicate of #1"]
}

test "a file with no rows is retried even if it had passed under another name" with importer {
  site = Site("site", has_folders: true)
  site.declare("[b]\nseparator = pipe")
  site.perform_all([:upload(:a, :no_rows), :run, :rename(:a, :b), :run])
  site.declare("[b]")
  expect site.run().fates.map(fate => fate.outcome) == [:imported(none), :rejected, :imported(none)]
}
