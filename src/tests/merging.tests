// What a run puts in the table: new files, corrections, duplicates and files with bad rows.
import server/scenarios { CommandResult, run_command }
import ../main { with_tool }
import ./support/commands { printed, run, table_words, upload }

test "files are merged by key, and a second run has nothing to do" with scenarios {
  with_tool(() => {
    expect run_command(run) == CommandResult {}
    expect table_words() == ""
    upload("a.csv", "B1 A1")
    upload("b.csv", "B2")
    expect run_command(run) == printed("#1 a.csv: imported 2 rows\n#2 b.csv: imported 1 row")
    expect run_command(run) == CommandResult {}
    expect table_words() == "A1@a.csv:3 B2@b.csv:2"
  })
}

test "a correction removes the rows that it no longer has, and uncovers others" with scenarios {
  with_tool(() => {
    upload("a.csv", "A1")
    upload("b.csv", "A2 B2 C2")
    _ = run_command(run)
    upload("b.csv", "C3")
    expect run_command(run) == printed("#3 b.csv: imported 1 row, replacing #2")
    expect table_words() == "A1@a.csv:2 C3@b.csv:2"
  })
}

test "identical contents are imported once" with scenarios {
  with_tool(() => {
    upload("a.csv", "A1")
    upload("b.csv", "A2")
    upload("c.csv", "A1")
    expect run_command(run).stdout.ends_with("#3 c.csv: duplicate of #1\n")
    upload("b.csv", "A1")
    expect run_command(run) == printed("#4 b.csv: duplicate of #1, so it doesn't replace #2")
    expect table_words() == "A2@b.csv:2"
  })
}

test "a file with too many bad rows changes nothing" with scenarios {
  with_tool(() => {
    upload("a.csv", "A1 B1")
    _ = run_command(run)
    upload("a.csv", "A2 B0")
    expect run_command(run)
      == printed("#2 a.csv: rejected, since over 10% of its rows are bad (1 of 2)", exit_code: 1)
    expect table_words() == "A1@a.csv:2 B1@a.csv:3"

    upload("a.csv", "A2 B0")
    expect run_command("{run} --max-bad 50")
      == printed("#3 a.csv: imported 1 row, set aside 1, replacing #1")
    expect table_words() == "A2@a.csv:2"
  })
}
