# Notes

## Open questions about the spec
- **Can partners mark an upload as complete,** with a last line, or by sending it under a hidden name
  and renaming it? We ask for neither. So an upload that stalls for longer than `--settle` looks
  complete if it stops between two rows, in a header that has its six columns, in a note just after a
  line break, or in a last cell that's valid so far, as the `1` of `12` is. If it was a second upload
  of an imported file, the part replaces that file, and the finished upload is then a duplicate. The
  other rows stay out until the part is withdrawn.
- **What marks a file as a correction?** We take new contents under a name that was used before. A
  renamed file can be corrected under either name. A copy can't, so `tuesday.csv` sent by mistake
  with Monday's contents, and then put right, doesn't cost Monday's rows. The price is that if
  `a (1).csv` is picked up before an identical `a.csv`, as it is when their times are equal, then
  `a.csv` is the copy. Its correction displaces nothing, and the rows that it drops stay.
- **Can contents that were already imported act as a correction?** We say no, so a late copy of an
  old version never undoes a correction. The price is that renaming an imported file over another
  doesn't displace the other. Its receipt says so, and names the file to withdraw.
- **Does withdrawing a file withdraw its copies?** We say no. Had it never arrived, a copy under
  another name would have been imported, so the copy takes over, and the command says so. The same
  file renamed, or sent again under its own name, is withdrawn with it.
- **What is an order, and what is its key?** The spec gives no format. We take CSV with the six
  columns in README.md, and `order_id` as a key that all partners share.
- **When is a quoted cell with line breaks really two stray quotes?** CSV can't tell. We say so if
  more than one of the row's lines has as many cells as the header, with quotes ignored. If the row
  is a valid order, only lines that also have a date for a cell count, so that a note can have many
  commas. The lines are then read one by one, and those with the quotes are bad rows. The price is
  that a whole order line, pasted into a real note, is imported as an order. If what's left as one
  row has two lines with three quarters of a row's commas, not counting any before a space, the file
  is rejected. So is one whose real note has a line such as `6,8,10,12,14,16`. If partners never need
  line breaks in a cell, forbidding them would end all of this guessing.
- **How many bad rows are too many?** We take more than 10% of a file's rows, unless told otherwise.
- **How large can a file be?** We set no limit. Each is read whole and kept, even if it's rejected.
  10 MB of one-letter lines took 800 MB of memory, so one partner's large file can stop every run.
- **Should stored files be judged again when the rules for reading change?** We say no, but read them
  by today's rules. So in a store from the first version, orders that were lost between stray quotes
  appear at the next change, and the order on the first quote's line leaves. No receipt says so, and
  it isn't set aside, which breaks rule 7. The alternative is a new receipt for each such file.

## Rules that must always hold
1. A file that is still changing isn't imported.
2. The master table has one row for each key, from the newest file in force that has that key, and
   says where the row came from.
3. A correction displaces all of its predecessor's rows, and no other file.
4. Identical contents are imported once, whatever the file is called.
5. A file with too many bad rows changes nothing in the master table.
6. Withdrawing a file leaves exactly the table that would exist had it never arrived.
7. Nothing goes missing unnoticed. Each file that's picked up gets a receipt, and each rejected row
   is set aside with a reason, even if a run is killed or two run at once.

## Other rules that a user would notice
- Files that settle in the same run arrive in order of modification time, and then of name.
- A correction counts as the newest file, so it also wins keys from files that came in between.
- A correction's bad row doesn't fall back on its predecessor's row. The receipt lists it as dropped.
- A file with a header and no rows is never a duplicate, so it can always cancel its predecessor.
  With a new modification time it's a new file, even if the last one was withdrawn.
- A file with only bad rows is rejected, even at `--max-bad 100`.
- A file is rejected as half uploaded if its last line has no line break, and has too few cells, an
  open quote, half a character, or a required last cell that's empty or only the start of a value.
- A file is rejected if a quote in its header takes in rows, or if a line has several rows with
  only a CR between them.
- A rejected file is judged again only when it's sent again, renamed or touched. One that's put
  back under a name just as it was there, with the same inode and time, keeps the limit it had there.
- A rename is known by the file's contents, inode and modification time. A file that's both renamed
  and edited between two runs is a new file, and one that's uploaded again under a new name is a copy.
- A withdrawn file stays withdrawn if it's renamed, or has rows and is sent again under its own name.
- Receipts aren't rewritten later, and aren't written again if they're moved away. An interrupted
  command's are written by the next one, and say what's true by then.
- Within a file, the first valid row with a key is kept, and later ones are bad rows.
- Keys are compared exactly, so `a-1` isn't `A-1`. The table is sorted by the key's bytes.
- Cells are trimmed. Blank rows, and rows with nothing but commas and paired quotes, aren't counted.
- A file goes by the number of its first receipt, even if that one rejected it.
- A master.csv that's removed is written again by the next run, but one that's edited stays as it is
  until the next change.
- master.csv has customers' and files' names exactly as sent, even if one starts with `=`. The files
  in rejected/ are escaped for a spreadsheet.
- Names that start with `.` or `~$` are passed over in silence. Links are reported and not followed.
- A path of more than 4,096 bytes below the drop folder is reported as unreadable.
- The drop folder and the store can't be inside one another.
