// Files that are rejected as a whole, such as an upload that was cut short or padded with zeros.
import server/scenarios { run_command, write_file }
import ../arrivals { Percent }
import ../helpers { header }
import ../importer
import ../main { with_tool }
import ./support/commands {
  count, has_zero, numbered, printed, run, sheet, table_words, upload_and_run,
}
import ./support/sites { Site, whole_file }

// A tool that sends a file in several pieces at once can leave a gap anywhere.
data Gap { start: u8, size: u8 }

test "stray quotes cost only their rows, but an empty file and rows behind a CR are rejected"
    with scenarios {
  with_tool(() => {
    var quoted = header.replace("\n", ",note\n")
    for number in 1..=20 {
      note = if number == 5 { "\"rush" } else if number == 15 { "12\"" } else { "none" }
      quoted.add("A{number},Ann,pen,1,1.50,2027-01-05,{note}\n")
    }

    write_file("drop/a.csv", quoted)
    write_file(
      "drop/b.csv",
      "\u{feff}SKU,Note,Order_ID,order_date,unit_price,quantity,customer\r\n"
        + "pen,\"two\r\nlines\",B1,2027-01-05,1.5,2,\"Ng, Zoë\"\r\n"
        + ",,,,,,\r\nink,,B2,2027-01-06,4,1,Bo",
    )
    write_file("drop/c.csv", "\n")
    write_file("drop/d.csv", "{header}D1,Ann,pen,1,1.50,2027-01-05\rD2,Ann,pen,1,1.50,2027-01-05\n")
    expect run_command(run) == printed(
      "#1 a.csv: imported 18 rows, set aside 2\n"
        + "#2 b.csv: imported 2 rows\n"
        + "#3 c.csv: rejected, since the file is empty\n"
        + "#4 d.csv: rejected, since line 2 has several rows, with only a CR between them",
      exit_code: 1,
    )
  })
}

test "a second upload that stalls in a row's last cell costs no rows" with scenarios {
  with_tool(() => {
    words = "A1 B1 C1 D1 E1 F1 G1 H1 I1 J1"
    upload_and_run("a.csv", "{words} K1")
    before = table_words()
    write_file("drop/a.csv", sheet(words).trim_suffix("05\n"))
    expect run_command(run) == printed(
      "#2 a.csv: rejected, since it ends in the middle of a row, so it looks half uploaded",
      exit_code: 1,
    )

    upload_and_run("a.csv", "{words} K1")
    expect table_words() == before
  })
}

test "an upload that sets its size first, and stalls, costs no orders" with scenarios {
  with_tool(() => {
    whole = numbered(1, 40)
    write_file("drop/a.csv", whole)
    _ = run_command(run)
    sent = numbered(1, 19).trim_suffix("-05\n")
    write_file("drop/a.csv", sent + "\u{0}".repeat(whole.size - sent.size))
    expect run_command(run) == printed("#2 a.csv: {has_zero}", exit_code: 1)
    write_file("drop/a.csv", whole)
    expect run_command(run) == printed("#3 a.csv: duplicate of #1")
    expect run_command(count) == printed("(no partner): 40 orders")
  })
}

test "zeros in a column that's ignored cost no orders" with scenarios {
  with_tool(() => {
    sent = header.replace("\n", ",note\n")
      + "A1,Ann,pen,1,1.50,2027-01-05,rush\nA2,Bo,ink,2,4,2027-01-05,gi"
    rest = "ft\nA3,Cy,pad,3,0.80,2027-01-05,none\n"
    write_file("drop/a.csv", sent + rest)
    expect run_command(run) == printed("#1 a.csv: imported 3 rows")
    write_file("drop/a.csv", sent + "\u{0}".repeat(rest.size))
    expect run_command(run) == printed("#2 a.csv: {has_zero}", exit_code: 1)
    write_file("drop/a.csv", sent + rest)
    expect run_command(run) == printed("#3 a.csv: duplicate of #1")
    expect run_command(count) == printed("(no partner): 3 orders")
  })
}

test "an upload with zeros anywhere leaves the table as it was, at any limit" (
  gap: Gap,
  has_notes: Bool,
  max_bad_percent: Percent,
) with importer {
  site = Site("site")
  whole = if has_notes { whole_file.replace("\n", ",note\n") } else { whole_file }
  site.write(:a, whole)
  _ = site.run()
  before = site.master()

  start = Int(gap.start) % whole.size
  end = min(start + 1 + gap.size, whole.size)
  site.write(:a, whole[..start] + "\u{0}".repeat(end - start) + whole[end..])
  expect site.run(max_bad_percent).fates[1].outcome is :rejected
  expect site.master() == before
}
