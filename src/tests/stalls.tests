// An upload that stalls between rows is imported, and its parts are undone once it finishes.
import io
import server/scenarios { read_file, run_command }
import ../drop_folder
import ../importer
import ../main { with_tool }
import ./support/commands {
  list, printed, receipt, run, table_words, upload, upload_and_run, withdrawal,
}
import ./support/sites { Contents, Name, Site, whole_file }

// An upload stalls `short_by` bytes before the end of a line.
data Cut { line: Line, short_by: u8? }
type Line = Int where 0 <= it <= 3

fn Cut.text(self) -> Text {
  lines = whole_file.lines()[..@line + 1].join("\n") + "\n"
  lines[..lines.size - Int(@short_by else 0) % lines.size]
}

// A repeat may stall several times, other files may arrive meanwhile, and the renamed file may move
// on.
type Event = stall(Name, Cut) | finish(Name) | upload(Name, Contents) | move_on
type Events = List<Event> where it.size <= 12

test "a second upload that stalls between rows costs no rows once it finishes" with scenarios {
  with_tool(() => {
    upload_and_run("a.csv", "A2 B1 C5")
    before = read_file("store/master.csv")
    upload("a.csv", "A2")
    expect run_command(run) == printed("#2 a.csv: imported 1 row, replacing #1")
    upload("a.csv", "A2 B1 C5")
    result = run_command(run)
    expect read_file("store/master.csv") == before
    expect result == printed("#3 a.csv: duplicate of #1, which is back in force")
    expect receipt(3)[3..] == ["Result:    duplicate of #1, which is back in force"]
    expect run_command(list) == printed(
      "#1 a.csv: imported 3 rows\n"
        + "#2 a.csv: imported 1 row, replacing #1; later undone by #3\n"
        + "#3 a.csv: duplicate of #1, which is back in force"
    )

    // A correction that isn't just its start displaces it for good.
    upload("a.csv", "A2 C5")
    expect run_command(run) == printed("#4 a.csv: imported 2 rows, replacing #1")
    upload("a.csv", "A2 B1 C5")
    expect run_command(run) == printed("#5 a.csv: duplicate of #1, so it doesn't replace #4")
  })
}

test "a whole file returns to its old place, even at a limit that it wouldn't pass" with scenarios {
  with_tool(() => {
    upload("a.csv", "A1 B1 C0")
    _ = run_command("{run} --max-bad 50")
    upload_and_run("b.csv", "B2")
    for words in ["A1", "A1 B1 C0"] { upload_and_run("a.csv", words) }
    expect table_words() == "A1@a.csv:2 B2@b.csv:2"
    expect read_file("store/rejected/000004.csv") is none
  })
}

test "a whole file undoes nothing under another name, or after another correction" with scenarios {
  with_tool(() => {
    for words in ["A1 B1 C1", "A1"] { upload_and_run("a.csv", words) }
    upload("b.csv", "A1 B1 C1")
    expect run_command(run) == printed("#3 b.csv: duplicate of #1")
    for words in ["A2", "A1 B1"] { upload_and_run("a.csv", words) }
    upload("a.csv", "A1 B1 C1")
    expect run_command(run) == printed("#6 a.csv: duplicate of #1, so it doesn't replace #5")

    // That correction no longer counts once it's withdrawn.
    expect withdrawal("4").stdout.ends_with("#6 a.csv: duplicate of #1, which is back in force\n")
    expect table_words() == "A1@a.csv:2 B1@a.csv:3 C1@a.csv:4"
  })
}

test "an undone part is a duplicate, even if only its own start had replaced it" with scenarios {
  with_tool(() => {
    for words in ["A1 B1 C1", "A1 B1", "A1", "A1 B1 C1"] { upload_and_run("a.csv", words) }
    (words, file) = each(("A1 B1", 2), ("A1", 3))
    upload("a.csv", words)
    expect run_command(run) == printed("#5 a.csv: duplicate of #{file}, so it doesn't replace #1")
    expect table_words() == "A1@a.csv:2 B1@a.csv:3 C1@a.csv:4"
  })
}

test "list marks the last part of each upload as undone, with or without rows" with scenarios {
  with_tool(() => {
    whole = "A1 B1 C1"
    for words in [whole, "", "A1", "A1 B1", "", "A1 B1", whole, "", whole] {
      upload_and_run("a.csv", words)
    }

    expect run_command(list).stdout.lines() == [
      "#1 a.csv: imported 3 rows",
      "#2 a.csv: imported 0 rows, replacing #1",
      "#3 a.csv: imported 1 row; later replaced by #4",
      "#4 a.csv: imported 2 rows, replacing #3; later undone by #7",
      "#5 a.csv: imported 0 rows, replacing #4; later undone by #6",
      "#6 a.csv: duplicate of #4, which is back in force",
      "#7 a.csv: duplicate of #1, which is back in force",
      "#8 a.csv: imported 0 rows, replacing #1; later undone by #9",
      "#9 a.csv: duplicate of #1, which is back in force",
    ]
  })
}

test "a withdrawal and a restore report the part whose fate they change" with scenarios {
  with_tool(() => {
    for words in ["A1 B1 C1", "A1", "A1 B1", "A1 B1 C1"] { upload_and_run("a.csv", words) }
    expect withdrawal("3")
      == printed("#2 a.csv: imported 1 row, replacing #1; later undone by #4\n#3 a.csv: withdrawn")
    expect run_command("restore 3 --store store") == printed(
      "#2 a.csv: imported 1 row, replacing #1; later replaced by #3\n"
        + "#3 a.csv: imported 2 rows, replacing #2; later undone by #4"
    )
  })
}

test "a repeat is recorded with its starts that have had its name since, even if withdrawn"
    with importer {
  site = Site("site")
  for (name, contents) in [
    (Name.a, Contents.shorter),
    (Name.a, Contents.longer),
    (Name.b, Contents.no_rows),
    (Name.a, Contents.first),
    (Name.a, Contents.second),
  ] {
    site.upload(name, contents)
    _ = site.run()
  }

  site.withdraw("4")
  site.upload(:a, :longer)
  expect site.run().ledger.entries.map(entry => entry.arrival.starts)
    == [[], [], [], [], [], [drop_folder.digest_of(Contents.first.text())]]
}

test "a finished upload doesn't undo a correction under the file's other name" with importer {
  site = Site("site")
  listed = site.list_after([
    :upload(:a, :first),
    :rename(:a, :b),
    :upload(:a, :shorter),
    :upload(:b, :second),
    :upload(:a, :first),
  ])

  expect listed[4] == "duplicate of #1, which undoes its parts but stays replaced by #4"
  expect site.rows() == ["B 2 b.csv 3", "C 2 b.csv 2"]
}

test "a file that's renamed while its upload stalls can be corrected under the new name"
    with importer {
  site = Site("site")
  _ = site.list_after([
    :upload(:a, :first),
    :rename(:a, :b),
    :upload(:a, :shorter),
    :rename(:b, :c),
    :upload(:a, :first),
    :upload(:c, :third),
  ])

  expect site.rows() == ["A 3 c.csv 2"]
}

test "a file that was renamed over one part, and displaced by the next, comes back too"
    with importer {
  site = Site("site")
  listed = site.list_after([
    :upload(:b, :flawed),
    :upload(:a, :longer),
    :upload(:a, :shorter),
    :rename(:b, :a),
    :upload(:a, :first),
    :upload(:a, :longer),
  ])

  expect listed[0] == "imported 2 rows, set aside 1"
  expect listed[2] == "imported 1 row, replacing #2; later undone by #6"
  expect listed[4] == "imported 2 rows, replacing #1; later undone by #6"
  expect site.rows() == ["A 1 a.csv 2", "B 1 a.csv 3", "C 1 a.csv 4", "D 4 b.csv 4"]
}

test "once a repeated upload finishes, the table is as if it had never stalled" (
  is_renamed: Bool,
  events: Events,
) with importer {
  (stalled, never_did) = (Site("stalled"), Site("never_did"))
  var own_names: List<Name> = if is_renamed { [:a, :b] } else { [:a] }, unfinished = List<Name>()
  for site in [stalled, never_did] {
    site.write(:a, whole_file)
    _ = site.run()
    if is_renamed { site.rename(:a, :b) }
    _ = site.run()
  }

  for event in events + Name.all.map(name => Event.finish(name)) {
    match event {
      :stall(name, cut) => if own_names.has(name) {
        stalled.write(name, cut.text())
        _ = unfinished.push_unique(name)
      }
      :finish(name) => if own_names.has(name) {
        for site in [stalled, never_did] { site.write(name, whole_file) }
        unfinished.retain(other => other != name)
      }
      :upload(name, contents) => if not unfinished.has(name) {
        for site in [stalled, never_did] { site.upload(name, contents) }
        own_names.retain(other => other != name)
      }
      :move_on => if own_names.has(:b)
          and not unfinished.has(:b)
          and not io.exists(stalled.path(:c)) {
        for site in [stalled, never_did] { site.rename(:b, :c) }
        own_names.push(:c)
      }
    }

    for site in [stalled, never_did] { _ = site.run() }
    if unfinished.is_empty() { expect stalled.master() == never_did.master() }
  }
}
