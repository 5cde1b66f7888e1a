# dropimport

Imports partners' order files from a drop folder into one master table. It waits for uploads to
settle, imports identical contents once, lets a corrected file displace its predecessor, and can
withdraw a file as if it had never arrived.

Build it with `stet release -o out/dropimport`, and put out/ on your PATH.

```console
$ mkdir drop
$ header=order_id,customer,sku,quantity,unit_price,order_date
$ printf '%s\n' $header A-1,Ann,pen,2,1.50,2027-01-05 A-2,Bo,ink,1,4,2027-01-05 > drop/acme.csv
$ dropimport run --drop drop --store store --settle 1s
#1 acme.csv: imported 2 rows
$ printf '%s\n' $header A-1,Ann,pen,3,1.50,2027-01-05 > drop/acme.csv
$ dropimport run --drop drop --store store --settle 1s
#2 acme.csv: imported 1 row, replacing #1
$ cut -d, -f1,4,7,9 store/master.csv
order_id,quantity,source_file,source_line
A-1,3,acme.csv,2
$ dropimport withdraw 2 --store store
#1 acme.csv: imported 2 rows
#2 acme.csv: withdrawn
```

## Commands
Each takes `--store FOLDER`.

| Command | What it does |
|-|-|
| `run --drop FOLDER` | Picks up the new `.csv` files in the folder and below it, and any retries |
| `list` | Shows every receipt, and what has become of its file |
| `partners` | Counts each partner's orders in the table |
| `withdraw FILE` | Takes a file out. Give a receipt's number, or a name that only one file has had |
| `restore FILE` | Undoes a withdrawal |

If `run` sees anything new, it waits for `--settle` (10s), and picks up the files that haven't
changed meanwhile. Where the system can tell, it also leaves one that's still open for writing. It
rejects a file in which more than `--max-bad` percent (10) of the rows are bad.

A file of more than `--max-size` bytes (10000000) isn't picked up, kept or given a receipt. Each run
reports it, unless it was picked up under a higher limit, hasn't changed and isn't due for a retry.
`withdraw` and `restore` ignore the limit.

New contents under an earlier name are a correction, so give each partner a subfolder or names of
their own. Where two files have the same key, the newer one wins. The drop folder is never changed,
and removing a file from it doesn't withdraw the file.

Of two identical files, the one that's picked up second is the copy, and a correction under a copy's
name displaces nothing. If their times are equal, the shorter name goes first, so `a (1).csv` is the
copy of `a.csv`.

A file counts as renamed, and can be corrected under its new name, only if the previous run saw it in
the drop folder, under any name. Otherwise it's a copy, unless it's put back under its own name. A
disk can give a copy a removed file's inode, so a file that's removed and copied in between two runs,
keeping its time, can still pass for a rename. So run the importer after you clear files away.

An upload that stalls between rows looks like a correction that drops the last rows, so it's
imported. If a replaced file arrives again under the name where it was displaced, and all that was
imported there meanwhile was only its start, byte for byte, those parts are undone. The file returns
to its old place, with its old origin. An undone part with rows is a duplicate if it's sent again.

Rows are missing until the upload finishes, and resending a whole file also undoes a real correction
that only cut its end. So have partners upload under a hidden name, such as `.acme.csv`, and then
rename the file.

A file that's rejected or withdrawn changes nothing, so its part stays. If the last file that was
imported under its name is only its start, and isn't replaced or undone, the run's line and the receipt
add `; #3 is only its start, and is still imported`. Withdraw #3, unless it was a real correction.

The exit code is 1 if the command picked up a file and rejected it, left one for its size, couldn't
read one, or gave that warning. It's 2 if the command couldn't finish, and then it's safe to run it
again.

## Order files
An order file is UTF-8 CSV with a header. These columns are required, in any order and any case, and
others are ignored. A file with a zero byte anywhere is rejected, since that's what a stalled upload
leaves if its tool sets the size first.

| Column | Value |
|-|-|
| `order_id`, `sku` | ASCII letters, digits and `- _ . /`, starting with a letter or a digit |
| `customer` | Any text without control characters |
| `quantity` | A whole number of at least 1 |
| `unit_price` | An amount such as `12.50`, with no sign and at most two decimal places |
| `order_date` | A date such as `2027-01-31` |

## Partners
To give partners their own order numbers and formats, declare them in partners.ini, in the store.

```ini
# Each section names a folder directly below the drop folder, exactly.
[acme]

[cora]
separator = semicolon
decimal = comma
dates = DD.MM.YYYY
order_id = Bestellnr
```

A row is a partner's if its `source_file` is anywhere in that folder, so a moved file keeps its
partner. The table's key is the partner with the `order_id`, and rows with no partner share their
keys. While any partner is declared, master.csv has a last column, `partner`, and is sorted by that
first. Corrections and duplicates work across partners.

Each `run` reads partners.ini, and other commands use the last run's partners. Adding or removing one
applies to earlier files too: the run rebuilds the table, and prints `partners are now: acme, cora`.
If partners.ini has a mistake or can't be read, the run says why, changes nothing and exits with 2.

| Setting | Values, with the default first |
|-|-|
| `separator` | `comma`, `semicolon`, `tab` or `pipe` |
| `decimal` | `point` or `comma` |
| `dates` | `YYYY-MM-DD`, `DD.MM.YYYY`, `DD/MM/YYYY` or `MM/DD/YYYY`. The last three allow one digit for a day or a month |
| Any of the six columns | The heading that replaces its name, in any case |

A file is always read by the format that its folder had when it was picked up, which its receipt
shows. master.csv keeps the default format.

### Retrying rejected files
`run` picks a rejected file up again by itself, if it's still in the drop folder and its folder's
format is no longer the one that it was last judged by. Any changed setting counts, also from adding
or removing a section. Comments, the order of lines, writing out a default and `--max-bad` don't.

A retry is a new arrival with a new receipt. The earlier receipt stays, the file keeps its number, and
a withdrawn file stays withdrawn. It's judged by the new format and that run's `--max-bad`, and
`--settle` and `--max-size` apply as for a touched file. If it's rejected again, the run exits with 1,
and later runs leave it until the format changes again.

It takes its place among that run's files in the usual order, by modification time. **So it's newer
than the files from earlier runs,** and wins any orders that it shares with them. It can also be a
correction, and displace the file that was imported under its name.

A copy that its own format would have rejected is retried too, since it may take over from its original.

### Repairing an import with the wrong date form
Changing `dates` doesn't change what's imported. Nor does sending the same file again, since it's a
duplicate, or stays withdrawn if you withdrew it. Make it a correction:

1. Put `dates` right in partners.ini.
2. Add a blank line to the end of the file, under the same name: `echo >> drop/cora/jan.csv`. If it's
   gone, first copy it back from the store's contents/, where it's named by its receipt's SHA-256.
3. Run the importer, and check that it says `replacing` and the old file's number.

A correction counts as the newest file. So if later files have some of the same orders, add a blank
line to those too, oldest first.

## The store
| Path | What it has |
|-|-|
| master.csv | The table, with each row's `source_file`, `source_sha256` (12 digits) and `source_line` |
| partners.ini | Your partners and their formats, if you declare any |
| receipts/000001.txt | What was done with a file, and the keys that a correction dropped |
| rejected/000001.csv | That file's bad rows, each with its line and reasons |
| ledger.json, contents/ | Every arrival, its format and its contents. The table is rebuilt from these, so keep them |

Every run hashes the order files in the drop folder, and every change rebuilds the table in memory.
Two million rows took about 5 seconds and 600 MB. A file of junk can take 80 times its size in
memory, so raise `--max-size` with care.

## What's proved
A file *passes* if its format can read it and it hasn't too many bad rows. It's *in force* if it was
imported with rows, and hasn't been replaced, undone or withdrawn. A *part* is what was imported of a
stalled upload. The *ledger* has an entry for each time that a file was picked up.

**Rows,** in any format (src/layout.stet, src/orders.stet, src/arrivals.stet)
- Unless a file is unusable as a whole, each line below its header that has any text is in exactly
  one row, and each row is either an order or set aside. No two of its orders have the same key.
- No row has two lines that each have a row's worth of separators and a date. Recognizing such a line
  is only tested, and so is noticing other rows between stray quotes.
- The limit of bad rows is applied exactly, to those counts. A file with only bad rows never passes,
  and nor does one that's picked up with a zero byte in it.

**Files in force,** for any history in the ledger (src/ledger.stet, src/rules.stet,
src/promises.stet). Contents are known by their SHA-256.
- Contents with rows are imported at most once, even after they're replaced. A file with too many bad
  rows changes nothing that's in force, and nor does a repeat, unless it undoes its parts.
- If a file in force is sent again under a name that stands for it, and stalls any number of times,
  each with new contents, then once it finishes the same files are in force, in the same order. That's
  so if its parts were all found, and nothing else arrived meanwhile. It isn't so for a withdrawn or
  rejected file, whose last part stays in force until you withdraw it. The warning of that is only
  tested.
- A new file that passes displaces the one that its name stood for, and comes into force as the
  newest if it has rows. The others keep their order and their names.
- Imported contents stay in force until they're withdrawn, or until other contents that pass, or a
  file that starts with them, come under a name that they had arrived under.
- After a withdrawal, the same files are in force, in the same order, as if the ledger didn't have
  that file's entries. Restoring puts them back in their place, and leaves other withdrawals alone.
- A file in force has the format of the arrival that it was imported from, whatever arrives later.
  Changing the partners doesn't change which files are in force.
- A file is marked as *gone* just if none of the files that a run saw has its contents, inode and time.
  It stays so until a run sees it under a name that it had. Working out what a run saw, and that each
  run does mark the files, are only tested.
- An arrival counts as an earlier file, and is withdrawn with it, just if it has that file's contents,
  and also its name, or its inode and time while it isn't gone. For a header with no rows, the name
  counts only with the time. Recognizing a header that its format can't read is only tested.
- If a copy comes under a name that its original never had, and the next arrival corrects it, the
  original stays in force. Longer histories of copies are only tested.
- Recording, withdrawing and restoring never change or remove an entry.
- The files that are worked out for the receipts and `list` as imported with rows, and not replaced or
  undone, are exactly those in force. Putting that into words is only tested, and so is which receipt
  is said to have undone a part.

**Retries** (src/ledger.stet, src/formats.stet)
- A file is due for a retry just if it didn't pass when it was last judged under its name, its
  folder's settings differ from the ones that judged it, and it has never passed with rows. So once a
  format has judged it there, it isn't due until the format changes. That a run picks up all that are
  due is only tested.

**The table** (src/master.stet, src/partners.stet, src/store.stet)
- It's made from all the orders of the files in force, each read by its own format, and no others. Its
  text has one line for each key, in order, with the values of the newest row that has the key, and
  that row's own origin and partner.
- A row is a partner's just if its file was imported in that partner's folder, and one partner's
  order never hides another's. A partner's whole file can still be a duplicate of another's, and then
  adds no orders.

**The order of a command's steps** (src/importer.stet, src/drop_folder.stet, src/store.stet)
- A file is recorded only if it was seen before the wait, had the same contents, inode and time after
  it, wasn't known to be open for writing before that last read, and has had its contents saved.
  A file that's taken for its part really is its start, byte for byte.
- It's counted and recorded by the format that was read for its folder from partners.ini, unless it
  was put back just as it had been under that name, and isn't due for a retry. Then it keeps the
  format that it last had there, though a copy that got its inode doesn't. The same goes for
  `--max-bad`.
- What last arrived under a name is recorded again only if it's due for a retry, or didn't pass
  there and has since passed under another name, or a copy has its inode and time now.
- No file over `--max-size` is loaded into memory from the drop folder, kept or recorded. One that was
  picked up under a higher limit is still hashed by each run, to see that it's unchanged.
- The table and the receipts are made from the ledger that was just saved. That's marked as published
  only after the table and each new entry's receipt have been written. That every import, withdrawal
  and restore does get saved, and does reach master.csv, is only tested.

The proofs are about calls that return. They trust the standard library and the CSV writer's claims.

## What's only tested
- That every settled file within the size limit does get picked up, in the right order, and that the
  wait lasts for `--settle`. Also which larger files are reported, and that they take no time.
- That all of a file's parts are found. Generated stalls, with other files in between, are compared
  byte for byte with a store whose uploads never stalled.
- Reading the header and the cells, which values are valid, and which files are unusable as a whole.
  Rows between stray quotes can still pass for one long note if they lack over a quarter of their
  separators, or have spaces after them and lack a date or a cell.
- Reading partners.ini, that a mistake in it changes nothing, that a run takes its partners from it and
  rebuilds the table, and the counts that `partners` prints.
- That an upload that was cut short is rejected. NOTES.md lists the cuts that can't be seen.
- That the ledger, without a withdrawn file's entries, is the one that there'd have been without the
  file. Generated histories, with copies, changes of partners and formats, and several withdrawals and
  restores, are compared byte for byte with a store that never got those files. Others are compared
  with a simple model.
- Which file a name or a number on the command line means, which paths are written, and the text of
  the receipts, the rejected rows and the output.
- That two commands can run at once, and that after a kill, a power loss or a failing disk a change
  is recorded whole or not at all. master.csv and the receipts may lag until the next run.

## What's checked as it runs
Stored contents are checked against their SHA-256 each time that they're read, and the ledger's file
numbers each time that it's loaded. The limits in package.stet keep it from writing outside the store.

NOTES.md has the open questions, the settled ones and the finer rules.
