# Notes

## Open questions about the spec
None.

## Settled with the owner
- A run doesn't see a file that has a hidden name. So a file that's hidden during a run, and then given
  a new name, is a copy.
- Two hard links are one file if a run first sees them together, or one is put back with the other.
- Partners needn't mark an upload as complete. So one that stalls for longer than `--settle` looks
  complete if it stops between two rows, in a header that has its six columns, in a note just after a
  line break, or in a last cell that's valid so far, as the `1` of `12` is.
- A correction is new contents under a name that was used before. A renamed file can be corrected
  under either name. A copy can't, so `tuesday.csv` sent by mistake with Monday's contents, and then
  put right, doesn't cost Monday's rows.
- Contents that were already imported aren't a correction, so a late copy of an old version undoes
  nothing but its own parts. Renaming an imported file over another doesn't displace the other. Its
  receipt says so, and names the file to withdraw.
- Withdrawing a file doesn't withdraw its copies. A copy under another name takes over, and the
  command says so. The same file renamed, or sent again under its own name, is withdrawn with it.
- The rule for stalled uploads keeps to the name where the file was displaced. So a part stays in
  force, until it's withdrawn, if its upload is finished or first seen whole under another name, if it
  was a copy being sent under a new name, or if it was an old version being sent after a correction.
  In the last case the part has displaced that correction. And a file that's renamed to a name that's
  in use, while a part displaces it, can't be corrected under it.
- The part of a file that turns out to be rejected or withdrawn stays in force, since it may be a real
  correction that cut off bad rows.
- If a renamed file is corrected under one name while its upload stalls under the other, the parts are
  undone, and the receipt says `duplicate of #1, which undoes its parts but stays replaced by #4`.
- An order is a row of CSV with the six columns in README.md. Its key is its partner with its
  `order_id`, and the rows that have no partner share their keys.
- Cells may have line breaks. A quoted cell is taken for two stray quotes if more than one of the
  row's lines has as many cells as the header, with quotes ignored. If the row is a valid order, only
  lines that also have a date for a cell count, so that a note can have many commas. The lines are
  then read one by one, and those with the quotes are bad rows. So a whole order line, pasted into a
  real note, is imported as an order. If what's left as one row has two lines with three quarters of
  a row's commas, not counting any before a space, the file is rejected. So is one whose real note
  has a line such as `6,8,10,12,14,16`.
- Too many bad rows is more than 10% of a file's rows, unless `--max-bad` says otherwise.
- Stored files aren't judged again, but are read by today's rules. So in a store from the first
  version, orders that were lost between stray quotes appear at the next change, and the order on the
  first quote's line leaves, with no receipt.
- A rejected file that's moved away, and then put back as it was, meets its folder's new format.
- Duplicates work across partners. So if two send identical files, the second gets none of those
  orders, and its receipt names the first one's file.
- A copy that was called a duplicate is retried if its own format would have rejected it, since rule 6
  needs that. It gets a new receipt, as a duplicate again.
- A file that has had several names was last judged by the last format under the name that it has now.
  So one that's retried, rejected and then renamed back meets the new format there too.

## Rules that must always hold
1. A file that is still changing isn't imported.
2. The master table has one row for each key, from the newest file in force that has that key, and
   says where the row came from.
3. A correction displaces all of its predecessor's rows, and no other file.
4. Identical contents are imported once, whatever the file is called.
5. A file with too many bad rows changes nothing in the master table.
6. Withdrawing any file, whole or part, leaves exactly the table that would exist had it never arrived,
   however partners and formats have changed.
7. Nothing goes missing unnoticed. Each file that's picked up gets a receipt, and each rejected row
   is set aside with a reason, even if a run is killed or two run at once.
8. Once a repeated upload finishes, the table is as if it had never stalled. Rules 5 and 6 outrank
   this one, so a rejected or withdrawn file undoes no part, and the run warns of the part instead.
9. A file over the size limit changes nothing, and stops no other file.
10. One partner's order never hides another's, whatever their numbers.
11. Changing a format never changes how an earlier arrival is read.
12. A run whose partners.ini has a mistake, or can't be read, changes nothing.
13. Once its format is right, a rejected file is imported without anyone touching it.
14. A file is retried at most once for each change of format.
15. An upload with zero bytes never displaces an order.
16. Once a run finds a file gone, correcting its copy never displaces it.

## Other rules that a user would notice
- Files that settle in the same run arrive in order of modification time, then of the number of bytes
  in their paths below the drop folder, and then of name.
- A correction counts as the newest file, so it also wins keys from files that came in between.
- A whole file comes back even if it has more bad rows than that run's `--max-bad`, as it isn't
  judged again. Rejected files, duplicates and parts that are already undone don't stand in its way.
- A file that was renamed over one part, and displaced by the next, comes back when they're undone.
- A part that has been undone never comes back, unless a withdrawal changes the history.
- The warning that a file's start is still imported goes by how things stand when the run ends. If
  `withdraw` or `restore` finishes an interrupted run, the warning is only in the receipt.
- A whole file that an earlier version called a plain duplicate comes back when it's next touched.
- A correction's bad row doesn't fall back on its predecessor's row. The receipt lists it as dropped.
- A file with a header and no rows is never a duplicate, so it can always cancel its predecessor.
  With a new modification time it's a new file, even if the last one was withdrawn, and even if its
  folder's format can't read it. Any one row of six or more cells, by any separator, is such a header.
- A file with only bad rows is rejected, even at `--max-bad 100`.
- A file is rejected as half uploaded if its last line has no line break, and has too few cells, an
  open quote, half a character, or a required last cell that's empty or only the start of a value.
- A zero byte is the reason that's given for a rejection, whatever else is wrong. A file with zeros
  that an earlier version imported keeps its rows. Sent again, it's a duplicate, and undoes its parts.
- A file is rejected if a quote in its header takes in rows, or if a line has several rows with
  only a CR between them.
- A rejected file is judged again only when it's sent again, renamed or touched, or its format changes.
- A file that's put back under a name just as it was there, with the same inode and time, keeps the
  limit and the format that it last had there, unless it's due for a retry.
- Changing just the case of a heading is a change of format. A change that no run saw isn't one.
- A rejected file that's withdrawn is retried too, and its line says `withdrawn`. If it's restored, the
  retry counts from its own place.
- A file whose rows were imported isn't retried, even if it was since moved or sent again under a
  format that can't read it.
- A rename is known by the file's contents, inode and modification time. A file that's both renamed
  and edited between two runs is a new file, and one that's uploaded again under a new name is a copy.
- A run sees a file that it reports and leaves, such as `a.old` or one that's too large. If it doesn't
  read it, the inode, time and size have to match. It doesn't see into a folder that's denied to it.
- A file that was found gone stays so until it's back under a name that it had. Its copy is a copy even
  if a run has left it for later, and is picked up again if it's renamed to the file's own name.
- A file isn't marked as gone by a run that ends before it saves its work, or by an earlier version.
- A file over the size limit that was picked up before counts as changed if it's renamed or touched.
- An upload that stalls while it's still within the size limit is picked up like any other part. It
  stays in force until the limit is raised for the whole file, or the part is withdrawn.
- A withdrawn file stays withdrawn if it's renamed or put back, or has rows and is sent again under
  its own name.
- Receipts aren't rewritten later, and aren't written again if they're moved away. An interrupted
  command's are written by the next one, and say what's true by then.
- Within a file, the first valid row with a key is kept, and later ones are bad rows.
- Keys are compared exactly, so `a-1` isn't `A-1`. The table is sorted by the key's bytes.
- Cells are trimmed. Blank rows, and rows with nothing but commas and paired quotes, aren't counted.
- A file goes by the number of its first receipt, even if that one rejected it.
- A master.csv that's removed is written again by the next run, but one that's edited stays as it is
  until the next change.
- master.csv has customers' and files' names exactly as sent, even if one starts with `=`. The files
  in rejected/ are escaped for a spreadsheet.
- Names that start with `.` or `~$` are passed over in silence. Links are reported and not followed.
- A path of more than 4,096 bytes below the drop folder is reported as unreadable.
- The drop folder and the store can't be inside one another.
- In a partner's file, the commas and dates in these rules are its own separator and date form.
- In partners.ini, only headings can be in any case. A comment may be indented, but can't follow a
  section or a value. The file is UTF-8, and may have a byte-order mark and CR LF endings.
- A section ends at the `]` that matches its opening `[`. So `[acme [uk]]` is valid, and `[acme [uk]`
  is a mistake.
- Of two columns with the same heading, the later setting's line is reported.
- A run goes by partners.ini as it is when the wait for `--settle` ends.
- A change of format alone prints nothing. An interrupted run's `partners are now` is printed by the
  command that finishes its work.
- `partners` counts from the stored files, so it doesn't notice edits to master.csv.
- A receipt names the partner whose folder the file was found in, even if it was moved from another's.
- A correction belongs to the partner whose folder it's in. If its predecessor was another's, the
  receipt lists all of the predecessor's orders as dropped.
- A copy that's read by another format than its original has its own bad rows listed, since it may
  take over. So has a withdrawn file that arrives again under another format than at first.
