// Stores that earlier versions wrote still open, and keep their rows.
import io
import server/scenarios { read_file, run_command, write_file }
import ../importer
import ../main { with_tool }
import ./support/commands {
  coras_file, coras_format, count, declare, has_zero, printed, receipt, run, sheet, table_words,
  upload, upload_and_run, withdrawal,
}
import ./support/sites { Site }

test "a part that an earlier version imported is undone too" with scenarios {
  with_tool(() => {
    for words in ["A1 B1", "A1"] { upload_and_run("a.csv", words) }
    saved = read_file("store/ledger.json") else panic("there's no ledger")
    older = saved.replace(`,"starts":[]`, "")
    expect older != saved and not older.contains("starts")
    write_file("store/ledger.json", older)

    upload("a.csv", "A1 B1")
    expect run_command(run) == printed("#3 a.csv: duplicate of #1, which is back in force")
  })
}

test "a ledger from before there were partners is read by the default format" with scenarios {
  with_tool(() => {
    upload_and_run("cora/a.csv", "A1")
    write_file("drop/cora/b.csv", coras_file)
    expect run_command(run).exit_code == 1
    var older = read_file("store/ledger.json") else panic("there's no ledger")
    for field in [`,"format":{}`, `,"partners":[]`, `,"has_new_partners":false`] {
      older = older.replace(field, "")
    }

    expect not older.contains("format") and not older.contains("partners")
    write_file("store/ledger.json", older)
    declare(coras_format)
    expect run_command(run) == printed("partners are now: cora\n#3 cora/b.csv: imported 2 rows")
    expect run_command(count) == printed("cora: 3 orders")
  })
}

test "a file with zeros that an earlier version imported keeps its rows" with scenarios {
  with_tool(() => {
    padded = sheet("A1") + "\u{0}\u{0}"
    write_file("drop/a.csv", padded)
    _ = run_command("{run} --max-bad 50")
    saved = read_file("store/ledger.json") else panic("there's no ledger")
    verdict = "\{\"unusable\":\"{has_zero.trim_prefix("rejected, since ")}\"}"
    write_file("store/ledger.json", saved.replace(verdict, `{"counted":{"good":1,"bad":1}}`))

    write_file("drop/a.csv", padded)
    expect run_command(run) == printed("#2 a.csv: duplicate of #1")
    expect run_command(count) == printed("(no partner): 1 order")
    upload_and_run("a.csv", "B1")
    expect receipt(3).last() == "Dropped:   A"
    expect withdrawal("3").exit_code == 0 and table_words() == "A1@a.csv:2"

    // It also outlasts a stall before its zeros.
    upload_and_run("a.csv", "")
    write_file("drop/a.csv", padded)
    expect run_command(run) == printed("#5 a.csv: duplicate of #1, which is back in force")
  })
}

test "a ledger from before files were followed has none that's gone" with importer {
  site = Site("site")
  site.upload(:a, :first)
  _ = site.run()
  saved = io.read_text("site/store/ledger.json")
  expect saved.contains(`,"gone":[]`)
  io.save("site/store/ledger.json", saved.replace(`,"gone":[]`, ""))
  site.rename(:a, :b)
  expect site.run().ledger.entries.map(entry => entry.file) == [1, 1]
}
