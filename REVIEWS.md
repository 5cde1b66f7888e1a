# Reviews

## 2027-01-06, of 44bfe1b
Tried on the built program: odd cells, headings, quotes, line endings, names and times; links and a
pipe; the edges of `--max-bad` and `--max-size`; stalls, copies, withdrawals and retries together; four
runs at once, with one file rewritten during the wait and one held open; and master.csv as input.
Twelve kinds of junk of 8 to 10 MB took at most 5 s and 800 MB each, and 16,000 files took 20 s.
In 1,200 random histories, `list` always agreed with the table, and no rejected file was left once its
format was right. Kills and power losses weren't tried.

### Bugs, worst first
There's a `run` after each upload and each change of partners.ini.

**1. If a withdrawn or rejected file is sent again and stalls, its rows stay in the table, and the good
file's are lost.**
- Input: a.csv has 40 orders of quantity 1 (#1). It's replaced by the same orders with quantity 900
  (#2), and the owner runs `withdraw 2`. The partner sends #2 again as a.csv. It stalls after 19 rows
  (#3), and then finishes (#4).
- Right: the 40 orders of #1, which is what the table has without the stall. NOTES.md's rule 8 says
  "Once a repeated upload finishes, the table is as if it had never stalled", and this isn't among its
  settled exceptions.
- Seen: `#4 a.csv: withdrawn`, with exit 0 and no word of #3. The table has 19 orders, all with the
  withdrawn quantity of 900, until #3 is withdrawn by hand.
- The table is the same if #2 was rejected instead, for quantities of 0 in its last 20 rows. Receipt #4
  then says only `rejected`, which tells the owner that the file changed nothing.
- README.md's way of undoing parts covers only replaced files, and rule 6 treats a part as a file of its
  own. So the owner may have to say which rule gives way.

**2. A cancellation that arrives under a wrong format is taken for an earlier one.**
- Input: `[cora]` has `separator = semicolon`. cora/a.csv has one order (#1), and is then sent with only
  its header (#2). The `separator` line is removed by mistake, and the header is sent again, with a new
  time (#3, rejected). The owner runs `withdraw 3`.
- Right: the table stays empty, as if #3 had never arrived. NOTES.md says of a file with no rows, "With
  a new modification time it's a new file, even if the last one was withdrawn."
- Seen: #2 is withdrawn too, and the canceled order is back in the table.
- Or withdraw #2 before #3 arrives, and put the format right afterwards. #3 should be rejected, and its
  retry should cancel the order (rule 13). Both say `withdrawn`, with exit 0, and the order stays.

**3. A comment after a section is taken into its name, if the comment ends in `]`.**
- Input: partners.ini has `[acme] # was [acme-ltd]`. acme/a.csv and b.csv each have an order `A`.
- Right: exit 2 and no change, as for `[acme] # was acme-ltd`. NOTES.md says that a comment can't follow
  a section, and that a run with a mistake in partners.ini changes nothing (rule 12).
- Seen: `partners are now: acme] # was [acme-ltd`, with exit 0. acme is no longer a partner, so b.csv's
  order hides acme's.

### For the owner to decide
Each was seen, and could cost a user orders. These aren't plain from README.md or NOTES.md:
- A partner's folder that's a link is reported as `acme: ignored, since its name doesn't end in .csv`,
  with exit 0, and none of its files is imported. A linked file is called a link, with exit 1.
- A retry can make the stray copy the original. a.csv and `a (1).csv` are rejected, a.csv is sent again,
  and the format is put right. The copy is older, so it's imported, and a corrected a.csv then leaves
  its canceled orders in the table.
- Withdrawing a file whose repeat had once stalled brings the part into force. The command lists it,
  but it takes a second withdrawal to get the file's rows out.
- A customer with a right-to-left mark (U+200F), as Hebrew and Arabic names may have, is a bad row.

These are documented, and most are settled:
- Moving a.csv to old/jan.csv doesn't keep its orders when the next a.csv arrives.
- A partner can't go back to an earlier version by sending it again. If that upload stalls, the table is
  left with only part of the old version.
- A part stays in force if its upload is first seen whole under another name, where the line is just
  `duplicate of #1`. So does a part of a copy, or of a file that ends up over `--max-size`.
- A last quantity of `12` that's cut to `1` is imported as 1.
- Rows between stray quotes vanish into a note, with exit 0 and no bad row, if they have spaces after
  their commas and lack a cell. An order line that's quoted in a real note is imported, and the note's
  own order is set aside.
- Of two partners who send identical files, the second gets no orders.
- A retried January file wins shared orders from a February file that was imported before it.
- A retry under a wrong date form imports swapped dates, and putting `dates` right doesn't mend them.

## 2027-01-06, second review, of e8adb7b
The code is as it was above, so that review's bugs stand. These were tried on the built program:
- 2,767 kills and disk errors, one at each file system call of two runs, a withdrawal and a restore.
  master.csv was always the old table or the new, and repeating the command gave the right table and
  receipts. Power losses weren't tried.
- Stores made by five earlier versions, with 16 kinds of file, and a retry in each version's store.
- 1,920 files from Python's CSV writer, in all 32 formats, with shuffled columns and notes of several
  lines. Every value and line number was right.
- Reused inodes, preallocated uploads, renamed folders, odd paths for the two folders, links in the
  store, a socket and a leased file. A run on a ledger padded to 300,000 entries took 1.5 s.

### Bugs, worst first
There's a `run` after each change to the drop folder.

**4. Once a file is cleared from the drop folder, a copy can be taken for a rename, and putting the copy
right loses the first file's orders.**
- Input, on ext4: `cp -p mon.csv drop/monday.csv`, with 40 orders (#1). Then `rm drop/monday.csv`, and a
  run sees the empty folder. Then `cp -p mon.csv drop/tuesday.csv`, by mistake (#2), and
  `cp -p tue.csv drop/tuesday.csv`, with 30 other orders (#3). `cp -p` stands for any upload that keeps
  a file's time.
- Right: 70 orders. NOTES.md settles this very case, which "doesn't cost Monday's rows", and says that a
  file "that's uploaded again under a new name is a copy".
- Seen: `#3 tuesday.csv: imported 30 rows, replacing #1`, with exit 0, and Monday's 40 orders are gone.
  The disk has to give the new file the removed one's inode, which `ls -i` shows. The orders were lost
  at the first try, and in 3 of 10 more.
- Likewise, if #1 is withdrawn and removed, its upload under a new name can be called `withdrawn`, with
  exit 0 and no orders. It should take over, as a copy.

**5. If a repeated upload sets the file's size first and then stalls, the orders after the cut stay lost
when it finishes.**
- Input: a.csv has 40 orders (#1), with `order_date` last. It's sent again by a tool that preallocates,
  and the connection drops in the 19th row's date, so the rest is zero bytes (#2):
  `head -20 a.csv | head -c -4 > drop/a.csv; truncate -r a.csv drop/a.csv`. Then it's sent whole (#3).
- Right: 40 orders, by rule 8. A cut in the middle of a date isn't among those that NOTES.md says look
  complete. Without the zeros, #2 is rejected as half uploaded, and the table keeps all 40.
- Seen: `#2 a.csv: imported 18 rows, set aside 1, replacing #1`, and then `#3 a.csv: duplicate of #1, so
  it doesn't replace #2`, both with exit 0. The table is left with 18 orders.
- If the cut is in a last column that's ignored, such as a note, there isn't even a bad row.
- README.md undoes only parts that match byte for byte, but nothing warns of this kind of upload.

**6. A file that the first version imported can stop every later run.** This one should be rare.
- Input: a.csv has a blank row above its header, with a no-break space in it (`printf '\302\240,,,,,\n'`),
  and 20 orders. A build of 5836caa imports them. Then b.csv arrives with 5 more, for today's build.
- Right: b.csv's orders reach the table. NOTES.md says that stored files aren't judged again, and warns
  only of a change to rows with stray quotes.
- Seen: each run exits with 2 and `"store/contents/….csv" can't be used: "the header has no order_id
  column"`, with no name or number to withdraw. `list` says that b.csv is imported, but master.csv lacks
  it. A corrected a.csv updates the table, but runs still exit with 2 until `withdraw 1`.

### For the owner to decide
Each was seen. The first four could cost a user orders:
- Renaming a partner's folder and its section leaves its earlier orders with no partner. With acme and
  bolt both renamed, 70 orders became 40, as bolt's numbers hid acme's, with exit 0. That follows from
  README.md's rules, but it's the harm that rule 10 is about.
- A store accepts any `--drop`. After `--drop drop/acme`, a run with `--drop drop/bolt` takes bolt's
  orders.csv for a correction of acme's. A run with the right folder doesn't bring acme's orders back.
- Bug 1 needs no repeat. If a new correction stalls, and is rejected once it's whole, its part stays in
  force. 40 good orders became 19 from the rejected file.
- A file that passes under a wrong format isn't retried. With 19 whole prices and one of `1,50`, the
  last order stays out after `decimal = comma` is added, even if the file is touched.
- A run that dies just before it prints, or can't write its output, never reports its rejected files.
  The next run doesn't exit with 1 either, though the receipts are there.
- If master.csv, receipts/ or partners.ini is a link out of the store, runs exit with 2. For master.csv
  that comes after the change is recorded, and for receipts/ after the table has changed too.
- `--max-size` hardly bounds the table. A 9.4 MB file with a path of 3,770 bytes made a 1 GB master.csv.
- A name that isn't UTF-8 isn't in master.csv "exactly as sent". Latin-1's `ü` becomes U+10FEFC.
- A program that holds a write lease on one file, and won't give it up, delays the whole run by 45 s.
