# Reviews

## 2027-01-06, of 44bfe1b
Tried on the built program: odd cells, headings, quotes, line endings, names and times; links and a
pipe; the edges of `--max-bad` and `--max-size`; stalls, copies, withdrawals and retries together; four
runs at once, with one file rewritten during the wait and one held open; and master.csv as input.
Twelve kinds of junk of 8 to 10 MB took at most 5 s and 800 MB each, and 16,000 files took 20 s.
In 1,200 random histories, `list` always agreed with the table, and no rejected file was left once its
format was right. Kills and power losses weren't tried.

### Bugs, worst first
There's a `run` after each upload and each change of partners.ini.

**1. If a withdrawn or rejected file is sent again and stalls, its rows stay in the table, and the good
file's are lost.**
- Input: a.csv has 40 orders of quantity 1 (#1). It's replaced by the same orders with quantity 900
  (#2), and the owner runs `withdraw 2`. The partner sends #2 again as a.csv. It stalls after 19 rows
  (#3), and then finishes (#4).
- Right: the 40 orders of #1, which is what the table has without the stall. NOTES.md's rule 8 says
  "Once a repeated upload finishes, the table is as if it had never stalled", and this isn't among its
  settled exceptions.
- Seen: `#4 a.csv: withdrawn`, with exit 0 and no word of #3. The table has 19 orders, all with the
  withdrawn quantity of 900, until #3 is withdrawn by hand.
- The table is the same if #2 was rejected instead, for quantities of 0 in its last 20 rows. Receipt #4
  then says only `rejected`, which tells the owner that the file changed nothing.
- README.md's way of undoing parts covers only replaced files, and rule 6 treats a part as a file of its
  own. So the owner may have to say which rule gives way.

**2. A cancellation that arrives under a wrong format is taken for an earlier one.**
- Input: `[cora]` has `separator = semicolon`. cora/a.csv has one order (#1), and is then sent with only
  its header (#2). The `separator` line is removed by mistake, and the header is sent again, with a new
  time (#3, rejected). The owner runs `withdraw 3`.
- Right: the table stays empty, as if #3 had never arrived. NOTES.md says of a file with no rows, "With
  a new modification time it's a new file, even if the last one was withdrawn."
- Seen: #2 is withdrawn too, and the canceled order is back in the table.
- Or withdraw #2 before #3 arrives, and put the format right afterwards. #3 should be rejected, and its
  retry should cancel the order (rule 13). Both say `withdrawn`, with exit 0, and the order stays.

**3. A comment after a section is taken into its name, if the comment ends in `]`.**
- Input: partners.ini has `[acme] # was [acme-ltd]`. acme/a.csv and b.csv each have an order `A`.
- Right: exit 2 and no change, as for `[acme] # was acme-ltd`. NOTES.md says that a comment can't follow
  a section, and that a run with a mistake in partners.ini changes nothing (rule 12).
- Seen: `partners are now: acme] # was [acme-ltd`, with exit 0. acme is no longer a partner, so b.csv's
  order hides acme's.

### For the owner to decide
Each was seen, and could cost a user orders. These aren't plain from README.md or NOTES.md:
- A partner's folder that's a link is reported as `acme: ignored, since its name doesn't end in .csv`,
  with exit 0, and none of its files is imported. A linked file is called a link, with exit 1.
- A retry can make the stray copy the original. a.csv and `a (1).csv` are rejected, a.csv is sent again,
  and the format is put right. The copy is older, so it's imported, and a corrected a.csv then leaves
  its canceled orders in the table.
- Withdrawing a file whose repeat had once stalled brings the part into force. The command lists it,
  but it takes a second withdrawal to get the file's rows out.
- A customer with a right-to-left mark (U+200F), as Hebrew and Arabic names may have, is a bad row.

These are documented, and most are settled:
- Moving a.csv to old/jan.csv doesn't keep its orders when the next a.csv arrives.
- A partner can't go back to an earlier version by sending it again. If that upload stalls, the table is
  left with only part of the old version.
- A part stays in force if its upload is first seen whole under another name, where the line is just
  `duplicate of #1`. So does a part of a copy, or of a file that ends up over `--max-size`.
- A last quantity of `12` that's cut to `1` is imported as 1.
- Rows between stray quotes vanish into a note, with exit 0 and no bad row, if they have spaces after
  their commas and lack a cell. An order line that's quoted in a real note is imported, and the note's
  own order is set aside.
- Of two partners who send identical files, the second gets no orders.
- A retried January file wins shared orders from a February file that was imported before it.
- A retry under a wrong date form imports swapped dates, and putting `dates` right doesn't mend them.
