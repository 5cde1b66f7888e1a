# Notes

## Open questions about the spec
None.

## Rules that must always hold
1. A file that is still changing isn't imported.
2. The master table has one row for each key, from the newest file in force that has that key, and
   says where the row came from. A key is a partner with an `order_id`, so one partner's order never
   hides another's.
3. A correction displaces all of its predecessor's rows, and no other file. In particular, once a run
   finds a file gone, correcting its copy never displaces it.
4. Identical contents are imported once, whatever the file is called.
5. A file with too many bad rows changes nothing in the master table, and an upload that has a zero
   byte never displaces an order.
6. Withdrawing any file, whole or part, leaves exactly the table that would exist had it never arrived,
   however partners and formats have changed.
7. Nothing goes missing unnoticed. Each file that's picked up gets a receipt, and each rejected row
   is set aside with a reason, even if a run is killed or two run at once.
8. Once a repeated upload finishes, the table is as if it had never stalled. Rules 5 and 6 outrank
   this one, so a rejected or withdrawn file undoes no part, and the run warns of the part instead.
9. A file over the size limit changes nothing, and stops no other file.
10. Changing a format never changes how an earlier arrival is read.
11. A run whose partners.ini has a mistake, or can't be read, changes nothing.
12. Once its format is right, a rejected file is imported without anyone touching it. It's retried at
    most once for each change of format.

## Other rules that a user would notice
A file is *in force* while its rows count towards the table.

### Picking files up
- Files that settle in the same run, and retries, arrive in order of modification time, then of the
  number of bytes in their paths, and then of name. So `a (1).csv` is the copy of `a.csv`.
- Where the system can tell, a run leaves a file that's still open for writing.
- Names that start with `.` or `~$` are passed over in silence. Links are reported and not followed. A
  path of more than 4,096 bytes below the drop folder is reported as unreadable.
- The drop folder and the store can't be inside one another.
- Each run reports a file over the size limit, unless it was picked up under a higher limit, hasn't
  been changed, renamed or touched, and isn't due for a retry. `withdraw` and `restore` ignore the limit.

### Reading a file
In a partner's file, the commas and dates in these rules are its own separator and date form.
- Cells are trimmed. Blank rows, and rows with nothing but commas and paired quotes, aren't counted.
- Within a file, the first valid row with a key is kept, and later ones are bad rows.
- A file with only bad rows is rejected, even at `--max-bad 100`.
- A zero byte is the reason that's given for a rejection, whatever else is wrong.
- A file is rejected as half uploaded if its last line has no line break, and has too few cells, an
  open quote, half a character, or a required last cell that's empty or only the start of a value. A
  cut can't be seen in a header that has its six columns, or in a note just after a line break.
- A file is rejected if a quote in its header takes in rows, or if a line has several rows with only a
  CR between them.
- Cells may have line breaks. A quoted cell is taken for two stray quotes if more than one of the row's
  lines has as many cells as the header, with quotes ignored. If the row is a valid order, only lines
  that also have a date for a cell count. The lines are then read one by one, and those with the quotes
  are bad rows.
- If what's left as one row has two lines with three quarters of a row's commas, not counting any before
  a space, the file is rejected. So is one whose real note has a line such as `6,8,10,12,14,16`.

### Renames and copies
- A file goes by the number of its first receipt, even if that one rejected it. It's the same file, and
  is withdrawn or stays withdrawn, when it's renamed, put back, or sent again under its own name.
- A rename is known by the file's contents, inode and modification time, and counts only if the previous
  run saw the file under some name. A file that's both renamed and edited between two runs is a new
  file, and one that's uploaded again under a new name is a copy.
- Two hard links are one file if a run first sees them together, or one is put back with the other.
- A run sees a file that it reports and leaves, such as `a.old` or one that's too large. If it doesn't
  read it, the inode, time and size have to match. It doesn't see a file with a hidden name, or into a
  folder that's denied to it.
- A file that a run doesn't see is gone, unless that run ends before it saves its work. It stays gone
  until it's back under a name that it had. Its copy is a copy even if a run has left it for later, and
  is picked up again, and judged afresh, if it's renamed to the file's own name.
- A file with a header and no rows is never a duplicate, so it can always cancel its predecessor. With
  a new modification time it's a new file, even if the last one was withdrawn, and even if its folder's
  format can't read it. Any one row of six or more cells, by any separator, is such a header.

### Corrections
- Contents that were already imported aren't a correction, so renaming an imported file over another
  doesn't displace the other. Its receipt says so, and names the file to withdraw.
- A correction's bad row doesn't fall back on its predecessor's row. The receipt lists it as dropped.
- Corrections work across partners. A correction belongs to the partner whose folder it's in. If its
  predecessor was another's, the receipt lists all of the predecessor's orders as dropped.

### Stalled uploads
- A replaced file undoes its parts if it arrives again under the name where it was displaced, and all
  that was imported there meanwhile was only its start, byte for byte. Rejected files, duplicates and
  parts that are already undone don't stand in its way. It isn't judged again, and keeps its old origin.
- If an old version stalls while it's being sent after a correction, its part displaces the correction.
- A part that has been undone never comes back, unless a withdrawal changes the history. If it has rows,
  it's a duplicate when it's sent again.
- A file that was renamed over one part, and displaced by the next, comes back when they're undone.
- A file that's renamed to a name that's in use, while a part displaces it, can't be corrected under it.
- If a renamed file is corrected under one name while its upload stalls under the other, the parts are
  undone, and the receipt says `duplicate of #1, which undoes its parts but stays replaced by #4`.
- The warning about a start is for the last file that was imported under the name, unless that's
  replaced or undone when the run ends. It's in the run's line and the receipt. If `withdraw` or
  `restore` finishes an interrupted run, it's only in the receipt.

### Judging a file again
- A rejected file is judged again only when it's sent again, renamed or touched, or its folder's format
  is no longer the last one that judged it under its present name.
- Any changed setting is a change of format, even just the case of a heading, and also if it comes from
  adding or removing a section. Comments, the order of lines, writing out a default, `--max-bad` and a
  change that no run saw aren't.
- A retry goes by its own run's `--max-bad`, `--settle` and `--max-size`. It can be a correction. The
  file keeps its number and its earlier receipt.
- A file that's put back under a name just as it was there, with the same inode and time, keeps the
  limit and the format that it last had there. But a rejected one meets any new format, as a retry.
- A withdrawn file is retried too, and its line says `withdrawn`. If it's restored, the retry counts
  from its own place.
- A copy that its own format would have rejected is retried too, since it may take over (rule 6).
- A file whose rows were imported isn't retried, even if it was since moved or sent again under a format
  that can't read it.

### partners.ini
- The file is UTF-8, and may have a byte-order mark and CR LF endings. Only headings can be in any case.
  A comment may be indented, but can't follow a section or a value.
- A section ends at the `]` that matches its opening `[`. So `[acme [uk]]` is valid, and `[acme [uk]`
  is a mistake.
- Of two columns with the same heading, the later setting's line is reported.
- A run goes by partners.ini as it is when the wait for `--settle` ends.
- A change of format alone prints nothing.

### The table and the receipts
- Keys are compared exactly, so `a-1` isn't `A-1`. The table is sorted by the key's bytes.
- master.csv has customers' and files' names as they were sent, even if one starts with `=`. But a byte
  of a file's name that isn't UTF-8 becomes a private-use character. The files in rejected/ are escaped
  for a spreadsheet.
- A master.csv that's removed is written again by the next run, but one that's edited stays as it is
  until the next change. `partners` counts from the stored files, so it doesn't notice such edits.
- Receipts aren't rewritten later, and aren't written again if they're moved away. An interrupted
  command's are written by the next one, and say what's true by then. That command also prints its
  `partners are now`.
- A receipt names the partner whose folder the file was found in, even if it was moved from another's.
- A copy that's read by another format than its original has its own bad rows listed, since it may take
  over. So has a withdrawn file that arrives again under another format than at first.

### Stores from earlier versions
- Stored files aren't judged again, but are read by today's rules. So in a store from the first version,
  orders that were lost between stray quotes appear at the next change, and the order on the first
  quote's line leaves, with no receipt.
- A file with zeros that an earlier version imported keeps its rows. Sent again, it's a duplicate, and
  undoes its parts.
- A whole file that an earlier version called a plain duplicate comes back when it's next touched.
- A file that left the drop folder under an earlier version is gone only from the first run of this one.
