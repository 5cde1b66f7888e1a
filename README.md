# dropimport

Imports partners' order files from a drop folder into one master table. It waits for uploads to
settle, imports identical contents once, lets a corrected file displace its predecessor, and can
withdraw a file as if it had never arrived.

Build it with `stet release -o out/dropimport`, and put out/ on your PATH.

```console
$ mkdir drop
$ header=order_id,customer,sku,quantity,unit_price,order_date
$ printf '%s\n' $header A-1,Ann,pen,2,1.50,2027-01-05 A-2,Bo,ink,1,4,2027-01-05 > drop/acme.csv
$ dropimport run --drop drop --store store --settle 1s
#1 acme.csv: imported 2 rows
$ printf '%s\n' $header A-1,Ann,pen,3,1.50,2027-01-05 > drop/acme.csv
$ dropimport run --drop drop --store store --settle 1s
#2 acme.csv: imported 1 row, replacing #1
$ cut -d, -f1,4,7,9 store/master.csv
order_id,quantity,source_file,source_line
A-1,3,acme.csv,2
$ dropimport withdraw 2 --store store
#1 acme.csv: imported 2 rows
#2 acme.csv: withdrawn
```

## Commands
Each takes `--store FOLDER`.

| Command | What it does |
|-|-|
| `run --drop FOLDER` | Picks up the new `.csv` files in the folder and below it |
| `list` | Shows every receipt, and what has become of its file |
| `withdraw FILE` | Takes a file out. Give a receipt's number, or a name that only one file has had |
| `restore FILE` | Undoes a withdrawal |

If `run` sees anything new, it waits for `--settle` (10s), and picks up the files that haven't
changed meanwhile. Where the system can tell, it also leaves one that's still open for writing. It
rejects a file in which more than `--max-bad` percent (10) of the rows are bad.

New contents under an earlier name are a correction, so give each partner a subfolder or names of
their own. Where two files have the same `order_id`, the newer one wins. The drop folder is never
changed, and removing a file from it doesn't withdraw the file.

The exit code is 1 if the command picked up a file and rejected it, or couldn't read one. It's 2 if
the command couldn't finish, and then it's safe to run it again.

## Order files
An order file is UTF-8 CSV with a header. These columns are required, in any order and any case, and
others are ignored.

| Column | Value |
|-|-|
| `order_id` (the key), `sku` | ASCII letters, digits and `- _ . /`, starting with a letter or a digit |
| `customer` | Any text without control characters |
| `quantity` | A whole number of at least 1 |
| `unit_price` | An amount such as `12.50`, with no sign and at most two decimal places |
| `order_date` | A date such as `2027-01-31` |

## The store
| Path | What it has |
|-|-|
| master.csv | The table, with each row's `source_file`, `source_sha256` (12 digits) and `source_line` |
| receipts/000001.txt | What was done with a file, and the keys that a correction dropped |
| rejected/000001.csv | That file's bad rows, each with its line and reasons |
| ledger.json, contents/ | Every arrival and its contents. The table is rebuilt from these, so keep them |

Every run hashes the whole drop folder, and every change rebuilds the table in memory. Two million
rows took about 5 seconds and 600 MB.

## What's proved
- Contents that were already imported never change which files are in force, whatever their name.
  Nor does a file whose counts are over the limit of bad rows, or one with only bad rows.
- Any other file comes into force if it has rows, and displaces the file that its name stood for. No
  other file leaves, and none comes back.
- After a withdrawal, the same files are in force, in the same order, as if the ledger had never
  recorded that file.
- Merging loses no key, and gives each key the last row that it was handed with that key.

## What's only tested
- Settling, reading and counting rows, and telling a renamed or resent file from a copy, which
  decides what a name stands for and which receipts belong to one file.
- Handing the rows in force to the merge oldest first, and writing the table, the receipts and the
  rejected rows. Generated histories are compared with a simple model, and the table after a
  withdrawal is compared byte for byte with that of a store that never got the file.
- That two commands can run at once, and that after a kill, a power loss or a failing disk a change
  is recorded whole or not at all. master.csv and the receipts may lag until the next run.

Stored contents are checked against their SHA-256 each time that they're read. NOTES.md has the open
questions and the finer rules.
