# dropimport

Partners leave their order files in a shared folder, sometimes half uploaded, renamed or sent twice.
dropimport merges those files into one table, master.csv, which says where each order came from. It
writes a receipt for each file, and sets bad rows aside with their reasons. A corrected file replaces
its earlier version, and you can withdraw any file as if it had never arrived.

## Importing orders
Build the command with `stet release -o out/dropimport`, and put out/ on your PATH. Then try this in
an empty folder. It imports a file, imports a correction of it, and withdraws the correction.

```console
$ mkdir drop
$ header=order_id,customer,sku,quantity,unit_price,order_date
$ printf '%s\n' $header A-1,Ann,pen,2,1.50,2027-01-05 A-2,Bo,ink,1,4,2027-01-05 > drop/acme.csv
$ dropimport run --drop drop --store store --settle 1s
#1 acme.csv: imported 2 rows
$ printf '%s\n' $header A-1,Ann,pen,3,1.50,2027-01-05 > drop/acme.csv
$ dropimport run --drop drop --store store --settle 1s
#2 acme.csv: imported 1 row, replacing #1
$ cut -d, -f1,4,7,9 store/master.csv
order_id,quantity,source_file,source_line
A-1,3,acme.csv,2
$ dropimport withdraw 2 --store store
#1 acme.csv: imported 2 rows
#2 acme.csv: withdrawn
```

The *drop folder* is where partners leave files, and dropimport never changes it. The *store* is where
dropimport keeps the table and its records. Run it as often as you like, since each run picks up only
what's new.

## Order files
An order file is UTF-8 CSV with a header, and its name ends in `.csv`. It needs these six columns, in
any order and any case. Other columns are ignored.

| Column | Value |
|-|-|
| `order_id`, `sku` | ASCII letters, digits and `- _ . /`, starting with a letter or a digit |
| `customer` | Any text without control characters |
| `quantity` | A whole number of at least 1 |
| `unit_price` | An amount such as `12.50`, with no sign and at most two decimal places |
| `order_date` | A date such as `2027-01-31` |

A row that breaks these rules is set aside, and the rest of its file is imported. A file is rejected,
and changes nothing, if it has too many bad rows, lacks a column, ends in the middle of a row or has a
zero byte. Where two files have the same `order_id`, the newer file's row wins.

## Commands
Each command takes `--store FOLDER`.

| Command | What it does |
|-|-|
| `run --drop FOLDER` | Picks up the new order files in the folder and below it |
| `list` | Shows every receipt, and what has become of its file |
| `partners` | Counts each partner's orders in the table |
| `withdraw FILE` | Takes a file out. Give a receipt's number, or a name that only one file has had |
| `restore FILE` | Undoes a withdrawal |

| Option of `run` | Default | What it does |
|-|-|-|
| `--settle` | `10s` | A run that sees anything new waits this long, and leaves any file that changes meanwhile |
| `--max-bad` | `10` | A file is rejected if more than this percentage of its rows are bad |
| `--max-size` | `10000000` | A file with more bytes than this is reported and left, with no receipt |

The exit code is 1 if a file needs your attention, because it was rejected, was too large, couldn't be
read, or [left its start in the table](#uploads-that-stall). It's 2 if the command couldn't finish,
and then it's safe to run it again.

## The store
| Path | What it has |
|-|-|
| master.csv | The six columns, and each row's `source_file`, `source_sha256` (12 digits) and `source_line` |
| receipts/000001.txt | What was done with a file, and the orders that a correction dropped |
| rejected/000001.csv | That file's bad rows, each with its line and reasons |
| partners.ini | Your partners and their formats, if you declare any |
| ledger.json, contents/ | A record and a copy of each file. The table is rebuilt from these, so keep them |

## Corrections and copies
New contents under a name that was used before are a *correction*. It displaces all of the earlier
file's orders, including those that it no longer has. So a file with just a header cancels them all.
Removing a file from the drop folder doesn't take its orders out of the table.

Identical contents are imported once, whatever they're called. Of two identical files, the one that's
picked up second is the *copy*, and a correction under its name displaces nothing. If you withdraw the
original, the copy takes over. A file that was renamed can be corrected under either name.

## Partners
To give partners their own order numbers and formats, declare them in partners.ini, in the store.

```ini
# Each section names a folder directly below the drop folder, exactly.
[acme]

[cora]
separator = semicolon
decimal = comma
dates = DD.MM.YYYY
order_id = Bestellnr
```

| Setting | Values, with the default first |
|-|-|
| `separator` | `comma`, `semicolon`, `tab` or `pipe` |
| `decimal` | `point` or `comma` |
| `dates` | `YYYY-MM-DD`, `DD.MM.YYYY`, `DD/MM/YYYY` or `MM/DD/YYYY`. The last three allow one digit for a day or a month |
| Any of the six columns | The heading that replaces its name, in any case |

An order is a partner's if its file was imported from anywhere in that partner's folder, even if the
file is moved later. Each partner has its own order numbers, and the orders with no partner share
theirs. While any partner is declared, master.csv has a last column, `partner`, and is sorted by it
first. The table itself always has the default format.

Each `run` reads partners.ini, and the other commands use the last run's partners. Adding or removing
a partner applies to earlier files too, and the run prints `partners are now: acme, cora`. If
partners.ini has a mistake or can't be read, the run says why, changes nothing and exits with 2.

A file is always read by the format that its folder had when it was picked up, which its receipt
shows. If it was rejected and is still in the drop folder, the first run after that format changes
*retries* it, with a new receipt.

### Repairing an import with the wrong format
Changing a format doesn't change what's already imported, and nor does sending the same file again.
So if a file's days and months were swapped, say, make a correction of it:

1. Put the format right in partners.ini.
2. Add a blank line to the end of the file, under the same name: `echo >> drop/cora/jan.csv`. If it's
   gone, first copy it back from the store's contents/, where it's named by its receipt's SHA-256.
3. Run the importer, and check that it says `replacing` and the old file's number.

A correction counts as the newest file. So if later files have some of the same orders, add a blank
line to those too, oldest first.

## Uploads that stall
Ask partners to upload under a hidden name, such as `.acme.csv`, and to rename the file when it's
complete. Otherwise an upload that stalls between two rows, for longer than `--settle`, looks like a
whole file. That *part* is imported, and the remaining rows are missing until the upload finishes.

When it does finish, the whole file replaces its part. If the same file had been imported before, its
parts are undone, and it returns to its old place. But a whole file that's rejected or withdrawn
changes nothing, so its part stays, and the run warns `#3 is only its start, and is still imported`.
Withdraw #3 then, unless it was a real correction.

## Limits
**Names and copies**
- A correction under a new name displaces nothing, so withdraw the old file yourself.
- A name that's reused each day is a correction, and drops the previous day's orders, even if that
  file was moved elsewhere. So give each file a name of its own, and each partner a folder.
- A partner can't go back to an earlier version by sending it again. Withdraw the correction instead.
- If two partners send identical files, the second gets none of those orders.
- A file that's removed and copied in again between two runs, keeping its time, can pass for a rename,
  and correcting the copy then displaces it. So run the importer after you clear files away.

**Folders and links**
- A store needs the same `--drop` each time. It knows files by their paths below that folder, so under
  another it can take one partner's file for a correction of another's.
- A renamed partner needs its old section too. Without it, its earlier orders have no partner, and
  other orders with the same numbers can hide them.
- A partner's folder that's a link is ignored, with exit code 0, and none of its files is imported.
- A link out of the store, in place of master.csv, receipts/ or partners.ini, stops a run with exit
  code 2.

**Formats and retries**
- A file that passes under a wrong format isn't retried, so its bad rows stay out and its swapped
  dates stay in. [Repair it](#repairing-an-import-with-the-wrong-format) with a correction.
- A retry can make a stray copy the original, if the copy is the older of two rejected files.
  Correcting the real file then displaces nothing, so withdraw the copy.
- A retried file is newer than the files from earlier runs, and wins any orders that it shares.

**Stalled uploads**
- Withdrawing a file whose upload once stalled brings its part back. The command lists that part, and
  you have to withdraw it too.
- A part also stays if its upload is finished under another name, is a copy or an old version, or ends
  up over `--max-size`.
- A last cell that's cut short is imported if it's still valid, as the `1` of `12` is.
- Sending a whole file again undoes a real correction that only cut off its end.

**Rows**
- A direction mark in a customer's name, which Hebrew and Arabic names may have, makes a bad row.
- Rows between two stray quotes can pass for one long note, if they lack many of their separators, or
  have spaces after them and lack a date or a cell. An order's line that's quoted in a real note is
  imported as an order.

**Running it**
- If a run can't print, or is killed just before it does, its rejections show only in the receipts and
  in `list`. The next run doesn't report them.
- A file that the first version imported, with a no-break space above its header, stops every run
  until it's withdrawn. The error gives its SHA-256, which you can look up in receipts/.
- Every run hashes the order files in the drop folder, and every change rebuilds the table in memory.
  Two million rows took about 5 seconds and 600 MB. A file of junk can take 80 times its size in
  memory, and a long path is repeated in each row of the table, so raise `--max-size` with care.
- A program that won't give up a write lease on one file delays the whole run by about 45 seconds.

## What's proved
Stet proves these for every input and every history. The proofs cover calls that return, know contents
by their SHA-256, and trust the standard library and the CSV writer.

- **No line goes missing.** Unless a file is unusable as a whole, each line of text below its header
  is in exactly one row, and each row is either an order or set aside.
- **A bad file changes nothing.** `--max-bad` is applied exactly, and new contents are never imported
  if they have too many bad rows, only bad rows or a zero byte.
- **Identical contents with rows are imported once,** even after they've been replaced.
- **A correction displaces just its predecessor,** and counts as the newest file. If a copy is put
  right by the next file that arrives, under a name that its original never had, the original stays.
- **After a withdrawal,** the same files make up the table, in the same order, as if the ledger had no
  record of that file. Restoring the file puts it back in its place.
- **A repeated upload that stalls leaves no trace once it finishes.** That's so if the file was in the
  table under that name, each stall had new contents, nothing else arrived meanwhile, and its parts
  were all found.
- **The table has one line for each partner and order number,** with the values and the origin of its
  newest row. So one partner's order never hides another's. Each file is read by the format that it
  was imported with.
- **A file is recorded only if it was the same before and after the wait,** and its contents have been
  saved. No file over `--max-size` is loaded from the drop folder, or kept.
- **A file is taken for an earlier one** only if it has the same contents, and also the same name, or
  the same inode and time while the earlier one isn't marked as gone from the drop folder.
- **A file is due for a retry** just if it didn't pass when it was last judged under its name, its
  format has changed since, and its rows have never passed.
- **A receipt's number always means the same arrival.** A change counts as finished only once the
  table and each new receipt have been written.

## What's only tested
- It's only tested that a run picks up every settled file and every retry, in the right order, that it
  waits for as long as `--settle` says, and that it notices each file that's gone.
- So is reading headers, cells and partners.ini. That includes noticing an upload that was cut short,
  and rows that are hidden by stray quotes.
- So are finding all of a file's parts, and the warning that a start is still imported.
- So is that a withdrawn file had no effect on how other files were recorded. Generated histories are
  compared, byte for byte, with a store that never got the file. Others are compared with a model.
- So is that every change does reach master.csv, and is made whole or not at all, despite a kill, a
  power loss, a failing disk or a second command. The table and receipts may lag until the next run.
- So are the command line, the counts that `partners` prints, and the wording of all that's written.

Two things are checked as the program runs. Stored contents have to match their SHA-256, and the
ledger's file numbers have to match their contents. package.stet keeps it from writing outside the store.

## Changing the code
NOTES.md has the rules that must always hold, and the finer ones. A change has to pass
`stet prove --thorough` and `stet test --thorough --scripts`.

| To see | Read, in src/ |
|-|-|
| The steps of a run | importer.stet, then drop_folder.stet and store.stet |
| How a file is read | orders.stet, layout.stet and whole_file.stet |
| Which file an arrival is, and what becomes of it | ledger.stet, ledger/, standing.stet and starts.stet |
| What the proofs hold that code to | rules.stet and promises.stet |
| The tests of whole commands, by subject | tests/, whose helpers are in tests/support/ |
