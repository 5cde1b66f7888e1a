# Notes

## Open questions about the spec
- **What marks a file as a correction?** We take new contents under a name that was used before. A
  renamed file can be corrected under either name. A copy can't, so `tuesday.csv` sent by mistake
  with Monday's contents, and then put right, doesn't cost Monday's rows.
- **Can contents that were already imported act as a correction?** We say no, so a late copy of an
  old version never undoes a correction. The price is that renaming an imported file over another
  doesn't displace the other. Its receipt says so, and names the file to withdraw.
- **Does withdrawing a file withdraw its copies?** We say no. Had it never arrived, a copy under
  another name would have been imported, so the copy takes over, and the command says so. The same
  file renamed, or sent again under its own name, is withdrawn with it.
- **What is an order, and what is its key?** The spec gives no format. We take CSV with the six
  columns in README.md, and `order_id` as a key that all partners share.
- **How many bad rows are too many?** We take more than 10% of a file's rows, unless told otherwise.

## Rules that must always hold
1. A file that is still changing isn't imported.
2. The master table has one row for each key, from the newest file in force that has that key, and
   says where the row came from.
3. A correction displaces all of its predecessor's rows, and no other file.
4. Identical contents are imported once, whatever the file is called.
5. A file with too many bad rows changes nothing in the master table.
6. Withdrawing a file leaves exactly the table that would exist had it never arrived.
7. Nothing goes missing unnoticed. Each file that's picked up gets a receipt, and each rejected row
   is set aside with a reason, even if a run is killed or two run at once.
