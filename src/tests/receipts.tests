// Receipts, the lists of bad rows, and what `list` says.
import server/scenarios { CommandResult, read_file, run_command, write_file }
import ../drop_folder
import ../helpers { header }
import ../main { with_tool }
import ./support/commands {
  declare, list, printed, receipt, run, sheet, table_words, upload, upload_and_run, withdrawal,
}

test "a receipt names the bad rows and the dropped ones" with scenarios {
  with_tool(() => {
    upload("a.csv", "A1 B1 C1")
    _ = run_command(run)
    upload("a.csv", "A2 B0")
    _ = run_command("{run} --max-bad 50")
    expect receipt(2) == [
      "Receipt:   #2",
      "File:      a.csv",
      "SHA-256:   {drop_folder.digest_of(sheet("A2 B0"))}",
      "Result:    imported 1 row, set aside 1, replacing #1",
      "Bad rows:  listed in rejected/000002.csv",
      "Dropped:   B, C",
    ]
    expect read_file("store/rejected/000002.csv")
      == "line,reason,row\n"
        + "3,quantity must be a whole number of at least 1,\"B,Ann,pen,0,1.50,2027-01-05\"\n"

    // An earlier receipt still says what happened at the time.
    expect receipt(1)[3..] == ["Result:    imported 3 rows"]
    expect read_file("store/rejected/000001.csv") is none
  })
}

test "a receipt lists every bad row, and the keys of its own predecessor" with scenarios {
  with_tool(() => {
    upload_and_run("a.csv", "A1")
    upload_and_run("b.csv", "B1 C1")
    upload("b.csv", "D0 B2 E0 B3")
    _ = run_command("{run} --max-bad 75")
    expect receipt(3).last() == "Dropped:   C"
    rejected = read_file("store/rejected/000003.csv") else panic("no rows were set aside")
    expect rejected.lines().map(line => "{line.cut(',').0}") == ["line", "2", "4", "5"]
  })
}

test "a file's name can't forge a line of the output or of its receipt" with scenarios {
  with_tool(() => {
    upload("a\n#9.csv", "A1")
    expect run_command(run) == printed("#1 a\u{fffd}#9.csv: imported 1 row")
    expect receipt(1)[1] == "File:      a\u{fffd}#9.csv"
  })
}

test "rejected files and duplicates get receipts too" with scenarios {
  with_tool(() => {
    write_file("drop/a.csv", header + "=cmd()\n")
    write_file("drop/b.csv", "id,name\n")
    upload("c.csv", "A1")
    upload("d.csv", "A1")
    expect run_command(run).exit_code == 1
    expect receipt(1)[3] == "Result:    rejected, since it has no valid row"
    expect read_file("store/rejected/000001.csv")?.contains("'=cmd()") == true
    expect receipt(2)[3..] == ["Result:    rejected, since the header has no order_id column"]
    expect receipt(4)[3..] == ["Result:    duplicate of #3"]
  })
}

test "a partner's receipt shows the partner and the format" with scenarios {
  with_tool(() => {
    declare("[acme]\n[cora]\nseparator = tab\ndecimal = comma\ndates = DD.MM.YYYY\nsku = Artikel")
    for name in ["acme/a.csv", "cora/a.csv"] { upload(name, "") }
    _ = run_command(run)
    expect receipt(1)[2..4]
      == ["Partner:   acme", "Format:    separator = comma, decimal = point, dates = YYYY-MM-DD"]
    expect receipt(2)[2..4] == [
      "Partner:   cora",
      "Format:    separator = tab, decimal = comma, dates = DD.MM.YYYY, sku = Artikel",
    ]
  })
}

test "a withdrawn file's bad rows aren't set aside again when it's sent again" with scenarios {
  with_tool(() => {
    upload("a.csv", "A0")
    _ = run_command(run)
    _ = withdrawal("1")
    upload_and_run("a.csv", "A0")
    expect receipt(2)[3..] == ["Result:    withdrawn"]
  })
}

test "an arrival that may come into force under another format has its bad rows listed"
    with scenarios {
  with_tool(() => {
    text = "{header}A,Ann,pen,1,1,13/1/2027\nB,Bo,pen,1,1,1/13/2027\n"
    declare("[dax]\ndates = DD/MM/YYYY")
    for name in ["a", "b"] { write_file("drop/dax/{name}.csv", text) }
    _ = run_command("{run} --max-bad 50")
    expect read_file("store/rejected/000002.csv") is none

    declare("[dax]\ndates = MM/DD/YYYY")
    name = each("a", "c")
    if name == "a" { _ = withdrawal("1") }
    write_file("drop/dax/{name}.csv", text)
    _ = run_command("{run} --max-bad 50")
    expect read_file("store/rejected/000003.csv")?.contains("A,Ann") == true
  })
}

test "a removed table is written again, but a receipt that was taken away isn't" with scenarios {
  with_tool(() => {
    upload("a.csv", "A1")
    _ = run_command(run)
    scenarios.remove_file("store/master.csv")
    scenarios.remove_file("store/receipts/000001.txt")
    expect run_command(run) == CommandResult {}
    expect table_words() == "A1@a.csv:2" and receipt(1) == []
  })
}

test "list shows what has become of each file" with scenarios {
  with_tool(() => {
    expect run_command(list)
      == CommandResult { exit_code: 2, stderr: "dropimport: \"store\" has no ledger.json\n" }
    for words in ["A1", "A2", "A0"] {
      upload("a.csv", words)
      _ = run_command(run)
    }

    expect run_command(list) == printed(
      "#1 a.csv: imported 1 row; later replaced by #2\n"
        + "#2 a.csv: imported 1 row, replacing #1\n"
        + "#3 a.csv: rejected, since it has no valid row"
    )
  })
}
