// Each file is read by the format that its folder had when it was picked up.
import server/scenarios { read_file, run_command, write_file }
import ../helpers { header }
import ../main { with_tool }
import ./support/commands {
  coras_file, coras_format, count, declare, printed, receipt, run, upload, withdrawal,
}

test "a partner's files are judged by its format" with scenarios {
  with_tool(() => {
    declare("[dax]\nseparator = pipe\ndates = MM/DD/YYYY\nquantity = Qty\n")
    top = "order_id|customer|sku|QTY|unit_price|order_date\n"
    write_file(
      "drop/dax/a.csv",
      "{top}1|Ann|pen|2|1.50|1/13/2027\n2|Bo|pen|2|1.50|13/1/2027\n"
        + "3|Cy|pen|2|1.50|02/29/2028\n4|Di|pen|2|1.50|2027-01-05\n",
    )
    write_file("drop/dax/b.csv", "{top}5|Ann|pen|2|1.50|1/13/2027\n6|Bo|ink|1|4.00|1/13/20")
    write_file("drop/dax/c.csv", "{header.replace(",", "|")}7|Cy|pad|5|0.80|1/14/2027\n")
    expect run_command("{run} --max-bad 50") == printed(
      "partners are now: dax\n"
        + "#1 dax/a.csv: imported 2 rows, set aside 2\n"
        + "#2 dax/b.csv: rejected, since it ends in the middle of a row, so it looks half uploaded\n"
        + "#3 dax/c.csv: rejected, since the header has no Qty column",
      exit_code: 1,
    )
  })
}

test "a file that comes back is read by the format that it arrived under" with scenarios {
  with_tool(() => {
    write_file(
      "drop/acme/jan.csv",
      "{header}1001,Ann,pen,2,1.50,2027-01-05\n1002,Bo,ink,1,4.00,2027-01-05\n",
    )
    write_file("drop/bolt/2027/jan.csv", "{header}1001,Cy,pad,5,0.80,2027-01-06\n")
    write_file("drop/walk-in-orders-jan.csv", "{header}1001,Di,pen,1,1.50,2027-01-06\n")
    _ = run_command(run)
    declare("# Our partners\n[bolt]\n[acme]\n[dax]\n\n{coras_format}")
    expect run_command(run) == printed("partners are now: acme, bolt, cora, dax")
    write_file("drop/cora/jan.csv", coras_file)
    expect run_command(run) == printed("#4 cora/jan.csv: imported 2 rows")
    before = read_file("store/master.csv")
    expect before?.contains(`1001,"Müller, Eva",pen,2,1.50,2027-01-05,cora/jan.csv,`) == true

    declare("[acme]\n[bolt]\n[cora]\n[dax]\n")
    write_file("drop/cora/jan.csv", "{header}1002,Roth,ink,3,4.00,2027-01-06\n")
    expect run_command(run) == printed("#5 cora/jan.csv: imported 1 row, replacing #4")
    expect receipt(5).last() == "Dropped:   1001"
    expect withdrawal("5")
      == printed("#4 cora/jan.csv: imported 2 rows\n#5 cora/jan.csv: withdrawn")
    expect read_file("store/master.csv") == before

    declare("[acme]\nseparator = colon\n")
    upload("acme/feb.csv", "A1")
    result = run_command(run)
    expect result.exit_code == 2
      and result.stdout == ""
      and result.stderr.contains("partners.ini line 2")
    expect run_command(count) == printed(
      "acme: 2 orders\nbolt: 1 order\ncora: 2 orders\ndax: 0 orders\n(no partner): 1 order"
    )
  })
}

test "a wrong date form lasts until the file is corrected, or a copy takes over" with scenarios {
  with_tool(() => {
    text = "{header}A,Ann,pen,1,1.50,2/3/2027\n"
    for form in ["DD/MM/YYYY", "MM/DD/YYYY"] {
      declare("[dax]\ndates = {form}")
      write_file("drop/dax/a.csv", text)
      _ = run_command(run)
      expect read_file("store/master.csv")?.contains("2027-03-02") == true
    }

    if each(true, false) {
      write_file("drop/dax/a.csv", "{text}\n")  // This is README.md's repair.
      expect run_command(run) == printed("#3 dax/a.csv: imported 1 row, replacing #1")
    } else {
      write_file("drop/dax/b.csv", text)
      expect run_command(run) == printed("#3 dax/b.csv: duplicate of #1")
      declare("")
      _ = run_command(run)
      _ = withdrawal("1")
    }

    expect read_file("store/master.csv")?.contains("2027-02-03") == true
  })
}
