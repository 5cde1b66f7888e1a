// Which files a run picks up, and which it leaves for later.
import server/scenarios { main_host, run_command, start_command }
import ../main { with_tool }
import ./support/commands { printed, run, upload }

test "an upload that's still growing waits for the next run" with scenarios {
  with_tool(() => {
    upload("a.csv", "A1")
    upload("b.csv", "B1")
    process = start_command("{run} --settle 1m")
    scenarios.wait(59s)
    upload("a.csv", "A1 C1")
    expect process.wait_for_exit(1m) == 0
    expect process.stdout()
      == "#1 b.csv: imported 1 row\na.csv: still changing, so left for the next run\n"
    expect run_command(run) == printed("#2 a.csv: imported 2 rows")
  })
}

test "by default, a file has to stay unchanged for ten seconds" with scenarios {
  with_tool(() => {
    upload("a.csv", "A1")
    process = start_command(run)
    scenarios.wait(9900ms)
    upload("a.csv", "A1 B1")
    expect process.wait_for_exit(1s) == 0
    expect process.stdout() == "a.csv: still changing, so left for the next run\n"
  })
}

test "files that aren't picked up are named, safely" with scenarios {
  with_tool(() => {
    upload("a\n#9.xlsx", "A1")
    upload("b.csv", "B1")
    main_host().edit_disk(disk => disk.denied = ["drop/b.csv"])
    expect run_command(run) == printed(
      "a\u{fffd}#9.xlsx: ignored, since its name doesn't end in .csv\n"
        + "b.csv: can't be read: access is denied",
      exit_code: 1,
    )
  })
}
