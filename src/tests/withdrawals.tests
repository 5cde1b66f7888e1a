// What `withdraw` and `restore` do and say. no_trace.tests compares the table that they leave.
import server/scenarios { CommandResult, read_file, run_command }
import ../importer
import ../main { with_tool }
import ./support/commands { printed, run, table_words, upload, upload_and_run, withdrawal }
import ./support/sites { Contents, Site }

type Uploads = List<Contents> where it.size <= 10

test "withdrawing a correction brings back its predecessor, for good" with scenarios {
  with_tool(() => {
    upload_and_run("a.csv", "A1 B1")
    before = read_file("store/master.csv")
    upload_and_run("a.csv", "A2")
    expect withdrawal("2") == printed("#1 a.csv: imported 2 rows\n#2 a.csv: withdrawn")
    expect withdrawal("2") == printed("#2 a.csv: withdrawn")

    // It's still in the drop folder, and then it's sent again.
    expect run_command(run) == CommandResult {}
    upload("a.csv", "A2")
    expect run_command(run) == printed("#3 a.csv: withdrawn")
    expect read_file("store/master.csv") == before

    upload("a.csv", "A3")
    expect run_command(run) == printed("#4 a.csv: imported 1 row, replacing #1")
  })
}

test "when a middle version is withdrawn, the last one displaces the first" with scenarios {
  with_tool(() => {
    for words in ["A1", "B2", "C3"] { upload_and_run("a.csv", words) }
    expect withdrawal("2").stdout.ends_with("#3 a.csv: imported 1 row, replacing #1\n")
    expect table_words() == "C3@a.csv:2"
  })
}

test "a copy takes over from a withdrawn file" with scenarios {
  with_tool(() => {
    upload_and_run("a.csv", "A1")
    upload_and_run("b.csv", "A1")
    expect withdrawal("a.csv") == printed("#1 a.csv: withdrawn\n#2 b.csv: imported 1 row")
    expect table_words() == "A1@b.csv:2"
    expect withdrawal("b.csv") == printed("#2 b.csv: withdrawn")
    expect table_words() == ""
  })
}

test "a withdrawal has to name exactly one file" with scenarios {
  with_tool(() => {
    for words in ["A1", "A2"] { upload_and_run("a.csv", words) }
    expect withdrawal(each("0", "3", "b.csv")).stderr.contains("no file or receipt is called")
    expect withdrawal("a.csv") == CommandResult {
      exit_code: 2,
      stderr: "dropimport: \"a.csv\" could be any of the files [1, 2], so give a number\n",
    }

    expect table_words() == "A2@a.csv:2"
  })
}

test "restore undoes a withdrawal, and the file keeps its place" with scenarios {
  with_tool(() => {
    upload_and_run("a.csv", "A1 B1")
    upload_and_run("b.csv", "B2")
    _ = withdrawal("a.csv")
    expect run_command("restore a.csv --store store") == printed("#1 a.csv: imported 2 rows")
    expect table_words() == "A1@a.csv:2 B2@b.csv:2"
  })
}

test "no withdrawal takes out two uploads that were each reported as imported" (uploads: Uploads)
    with importer {
  site = Site("site")
  for contents in uploads {
    site.upload(:a, contents)
    _ = site.run()
  }

  fates = site.run().fates
  imported = List.filled_by(fates.size, at => at).filter(at => fates[at].outcome is :imported(_))
  for at in imported {
    site.withdraw("{at + 1}")
    after = site.run().fates
    expect imported.filter(other => after[other].outcome is :withdrawn) == [at]
    site.restore("{at + 1}")
  }
}
