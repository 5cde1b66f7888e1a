// A file with a header and no rows cancels its predecessor, and is a new file each time.
import server/scenarios { run_command, write_file }
import ../formats { Separator }
import ../helpers { header }
import ../importer
import ../main { with_tool }
import ./support/commands {
  count, declare, list, printed, run, sheet, table_words, upload_and_run, withdrawal,
}
import ./support/sites { Contents, Site }

const with_semicolons = "[cora]\nseparator = semicolon"

const no_order_id = "rejected, since the header has no order_id column"

// Leaves cora/a.csv with one order (#1), canceled (#2), and then takes away cora's separator.
fn cancel_and_lose_format() {
  declare(with_semicolons)
  for words in ["A1", ""] {
    write_file("drop/cora/a.csv", sheet(words).replace(",", ";"))
    _ = run_command(run)
  }

  declare("[cora]")
}

// What a spreadsheet may write for a sheet with no orders. Each comma stands for the separator.
table Blank  | before: Str    | after: Str {
  plain      | ""             | "\n"
  unended    | "\u{feff}"     | ""
  spare_rows | ",,,,,\r\n"    | "\r\n,,,,,\r\n\r\n"
  long_note  | "\"a\nnote\"," | "\n"
}

type Rows = absent | after_lf | after_cr

// The folder's format when a file is sent.
data Guess { separator: Separator, has_wrong_heading: Bool }

test "withdrawing one file with no rows leaves a later one of the same name" with scenarios {
  with_tool(() => {
    for words in ["A1", "", "B1", ""] { upload_and_run("a.csv", words) }
    expect run_command(list).stdout.contains("#3 a.csv: imported 1 row; later replaced by #4\n")
    _ = withdrawal("2")
    expect table_words() == ""
  })
}

test "a header that's misread is a file of its own, and its partner's order stays canceled"
    with scenarios {
  with_tool(() => {
    coras_header = header.replace(",", ";")
    declare(with_semicolons)
    write_file("drop/cora/a.csv", "{coras_header}1;Eva;pen;2;1.50;2027-01-04\n")
    expect run_command(run) == printed("partners are now: cora\n#1 cora/a.csv: imported 1 row")
    write_file("drop/cora/a.csv", coras_header)
    expect run_command(run) == printed("#2 cora/a.csv: imported 0 rows, replacing #1")

    declare("[cora]")
    write_file("drop/cora/a.csv", coras_header)
    expect run_command(run) == printed("#3 cora/a.csv: {no_order_id}", exit_code: 1)
    expect withdrawal("3") == printed("#3 cora/a.csv: withdrawn")
    expect run_command(count) == printed("cora: 0 orders")
  })
}

test "withdrawing a header that was rejected doesn't bring back a canceled order" with scenarios {
  with_tool(() => {
    cancel_and_lose_format()
    write_file("drop/cora/a.csv", header.replace(",", ";"))
    expect run_command(run) == printed("#3 cora/a.csv: {no_order_id}", exit_code: 1)
    expect withdrawal("3") == printed("#3 cora/a.csv: withdrawn")
    expect table_words() == ""
  })
}

test "a header that's sent again isn't withdrawn with the last, and its retry cancels the order"
    with scenarios {
  with_tool(() => {
    cancel_and_lose_format()
    _ = withdrawal("2")
    write_file("drop/cora/a.csv", header.replace(",", ";"))
    expect run_command(run) == printed("#3 cora/a.csv: {no_order_id}", exit_code: 1)
    declare(with_semicolons)
    expect run_command(run) == printed("#4 cora/a.csv: imported 0 rows, replacing #1")
    expect table_words() == ""
  })
}

test "whatever the formats, each new header is a new file, and rows that are sent again aren't" (
  blank: Blank,
  separator: Separator,
  guesses: [Guess; 3],
  rows: Rows,
) with importer {
  site = Site("site", has_folders: true)
  lines = match rows {
    :absent => Contents.no_rows.text()
    :after_lf => Contents.first.text()
    :after_cr => Contents.first.text().replace("\n", "\r")
  }

  text = (blank.before + lines.trim_end() + blank.after).replace(",", "{Char(separator.byte)}")
  for guess in guesses {
    heading = if guess.has_wrong_heading { "Nr" } else { "order_id" }
    site.declare("[a]\nseparator = {guess.separator.name}\norder_id = {heading}")
    site.write(:a, text)
    _ = site.run()
  }

  expect site.run().ledger.entries.map(entry => entry.file)
    == if rows == :absent { [1, 2, 3] } else { [1, 1, 1] }
}
