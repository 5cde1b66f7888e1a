// Files over --max-size.
import io
import server/scenarios { CommandResult, main_host, run_command, write_file }
import ../helpers { header }
import ../importer
import ../main { with_tool }
import ./support/commands {
  oversized, printed, receipt, run, sheet, table_words, upload, upload_and_run, withdrawal,
}
import ./support/sites { Action, Contents, History, Site, Traffic }

// This keeps the file's inode and time.
fn overwrite(name: Str, words: Str) {
  main_host().edit_disk(disk => disk.files["drop/{name}"] = sheet(words).into_bytes())
}

test "a file that's too large is left alone, and the others are imported" with scenarios {
  with_tool(() => {
    write_file("drop/big.csv", header + "x".repeat(10_000_001 - header.size))
    upload("good.csv", "A1")
    result = run_command(run)
    expect result == printed(
      "#1 good.csv: imported 1 row\n"
        + "big.csv: over 10000000 bytes, so left until --max-size is raised",
      exit_code: 1,
    )
  })
}

test "a file is reported by each run until the limit is at least its size" with scenarios {
  with_tool(() => {
    upload_and_run("a.csv", "A1")
    upload("a.csv", "A2 B2")
    size = sheet("A2 B2").size
    for _ in 0..2 {
      expect run_command("{run} --max-size {size - 1}") == oversized("a.csv", size - 1)
    }

    expect table_words() == "A1@a.csv:2" and receipt(2) == []
    expect run_command("{run} --max-size {each(size, Int.max_value())}")
      == printed("#2 a.csv: imported 2 rows, replacing #1")
  })
}

test "a file that was picked up under a higher limit isn't reported until it changes"
    with scenarios {
  with_tool(() => {
    upload_and_run("a.csv", "A1")
    upload("b.csv", "B0")
    expect run_command(run).exit_code == 1
    expect run_command("{run} --max-size 1") == CommandResult {}

    _ = withdrawal("a.csv")
    expect run_command("{run} --max-size 1") == CommandResult {}
    expect run_command("restore a.csv --store store") == printed("#1 a.csv: imported 1 row")

    match each("sent again", "same size and time", "same time") {
      "sent again" => upload("a.csv", "A1")
      "same size and time" => overwrite("a.csv", "A2")
      else => overwrite("a.csv", "A1 C1")
    }

    expect run_command("{run} --max-size 1") == oversized("a.csv", 1)
    expect table_words() == "A1@a.csv:2"
  })
}

test "a site that gets files over the limit ends up like one that never does" (
  history: History<Traffic, 16>,
  largest: Contents,
) with importer {
  (got_them, never_did) = (Site("got_them"), Site("never_did"))
  limit = largest.text().size
  for action in history.steps() + [Action.run] {
    if action is :run {
      expect got_them.run(max_bytes: limit).fates == never_did.run().fates
      continue
    }

    for site in [got_them, never_did] { site.perform(action) }
    if action is :upload(name, contents) and contents.text().size > limit {
      io.remove(never_did.path(name))
    }
  }

  expect got_them.master() == never_did.master()
  expect io.list_names("got_them/store") == io.list_names("never_did/store")
  if io.exists("got_them/store/contents") {
    expect io.list_names("got_them/store/contents") == io.list_names("never_did/store/contents")
  }
}
