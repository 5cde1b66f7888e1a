// Telling a copy from its original, and from a file that was renamed.
import file_details
import io
import system
import server/scenarios { CommandResult, run_command, write_file }
import ../helpers { header }
import ../importer
import ../main { with_tool }
import ./support/commands { count, numbered, printed, run, upload, withdrawal }
import ./support/sites { Contents, Name, Site }

// Returns rows with the keys A1, A2 and so on, if `letter` is A. The last has a quantity of 0.
fn rows_with_bad_last(letter: Str, size: Size) -> Text {
  numbered(1, size - 1).replace("O", letter) + "{letter}{size},Ann,pen,0,1.50,2027-01-05\n"
}

// Leaves a file and its copy with the same time, and then corrects the file.
fn expect_correction_beats_copy(name: Str, copy_name: Str) {
  site = Site("site")
  noon = system.FileTime.from_seconds(43_200)
  for each_name in [name, copy_name] {
    io.save("site/drop/{each_name}", Contents.first.text())
    file_details.set_times("site/drop/{each_name}", noon, noon)
  }

  _ = site.run()
  io.save("site/drop/{name}", Contents.third.text())
  _ = site.run()
  expect site.rows() == ["A 3 {name} 2"]
}

type MarkChar = Char where it is ' '..='-' | '0'..='}' | 'é'
type Mark = List<MarkChar> where it.size <= 8

test "a copy stands in while its original is withdrawn, and is then put right beside it"
    with scenarios {
  with_tool(() => {
    write_file("drop/a.csv", rows_with_bad_last("A", 10))
    write_file("drop/b.csv", rows_with_bad_last("B", 9))
    write_file("drop/c.csv", rows_with_bad_last("A", 10))
    upload(".d.csv", "D1")
    write_file("drop/notes.txt", "Orders for January\n")
    ignored = "notes.txt: ignored, since its name doesn't end in .csv"
    expect run_command(run) == printed(
      "#1 a.csv: imported 9 rows, set aside 1\n"
        + "#2 b.csv: rejected, since over 10% of its rows are bad (1 of 9)\n"
        + "#3 c.csv: duplicate of #1\n{ignored}",
      exit_code: 1,
    )

    expect withdrawal("a.csv")
      == printed("#1 a.csv: withdrawn\n#3 c.csv: imported 9 rows, set aside 1")
    expect run_command("restore 1 --store store")
      == printed("#1 a.csv: imported 9 rows, set aside 1\n#3 c.csv: duplicate of #1")

    write_file("drop/c.csv", "{header}A1,Ann,pen,5,1.50,2027-01-05\nC1,Ann,pen,1,1.50,2027-01-05\n")
    expect run_command(run) == printed("#4 c.csv: imported 2 rows\n{ignored}")
    expect withdrawal("c.csv") == CommandResult {
      exit_code: 2,
      stderr: "dropimport: \"c.csv\" could be any of the files [3, 4], so give a number\n",
    }

    expect run_command(count) == printed("(no partner): 10 orders")
  })
}

test "a copy with the same time doesn't keep a canceled order in the table" with importer {
  expect_correction_beats_copy("a.csv", each("a (1).csv", "a - Copy.csv"))
}

test "however a copy's name is marked, the file itself can be corrected" (before: Mark, after: Mark)
    with importer {
  (prefix, suffix) = (before.map(c => "{c}").join(""), after.map(c => "{c}").join(""))
  if before.size + after.size > 0 {
    expect_correction_beats_copy("a.csv", "{prefix}a{suffix}.csv")
  }
}

test "a rejected file that's renamed, imported and renamed back can be corrected" with importer {
  site = Site("site")
  site.upload(:a, :flawed)
  _ = site.run(10)
  for (from, to) in [(Name.a, Name.b), (Name.b, Name.a)] {
    site.rename(from, to)
    _ = site.run()
  }

  site.upload(:a, :third)
  _ = site.run()
  expect site.rows() == ["A 3 a.csv 2"]
}
