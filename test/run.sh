#!/bin/sh
# Tries the built program, $PROGRAM, on a real disk. It runs in an empty folder.
set -eu

header=order_id,customer,sku,quantity,unit_price,order_date

# Runs the program, and checks its exit code and all that it prints.
check() {
  expected_code=$1 expected_output=$2
  shift 2
  code=0
  output=$("$PROGRAM" "$@" --store store 2>&1) || code=$?
  if [ "$code" != "$expected_code" ] || [ "$output" != "$expected_output" ]; then
    printf '%s: exited with %s, and printed:\n%s\n' "$*" "$code" "$output"
    exit 1
  fi
}

check_run() { check "$1" "$2" run --drop drop --settle 10ms; }

mkdir drop
printf '%s\nA,Ann,pen,1,1.50,2027-01-05\n' $header > drop/a.csv
check_run 0 '#1 a.csv: imported 1 row'

# A renamed file is corrected under its new name, with the same size and time as before.
mv drop/a.csv drop/b.csv
check_run 0 '#2 b.csv: duplicate of #1'
touch -r drop/b.csv before
printf '%s\nB,Ann,pen,2,1.50,2027-01-05\n' $header > drop/b.csv
touch -r before drop/b.csv
check_run 0 '#3 b.csv: imported 1 row, replacing #1'
[ "$(cut -d, -f1,7 store/master.csv | tail -n +2)" = B,b.csv ]

# A link isn't followed, and a pipe doesn't hang the run.
ln -s ../store/master.csv drop/link.csv
mkfifo drop/pipe.csv
check_run 1 "link.csv: can't be read: it's a symbolic link, which isn't followed
pipe.csv: can't be read: it's a pipe, a socket or a device that can't be used here"
rm drop/link.csv drop/pipe.csv

# A name that isn't UTF-8 is remembered like any other.
cp drop/b.csv "$(printf 'drop/caf\351.csv')"
check_run 0 '#4 caf�.csv: duplicate of #3'
check_run 0 ''

# One partner's runaway nest of folders is reported, and doesn't hold up the others.
mkdir -p "drop/$(printf 'd/%.0s' $(seq 2100))"
printf '%s\nC,Ann,pen,1,1.50,2027-01-05\n' $header > drop/c.csv
check_run 1 "#5 c.csv: imported 1 row
$(printf 'd/%.0s' $(seq 2048))d: can't be read: the path or the operation is invalid"
rm -r drop/d

# Nor does a file of a terabyte, which is all a hole. Just hashing it would take many minutes.
dd if=/dev/null of=drop/big.csv bs=1048576 seek=1048576 2> /dev/null
printf '%s\nD,Ann,pen,1,1.50,2027-01-05\n' $header > drop/d.csv
check_run 1 '#6 d.csv: imported 1 row
big.csv: over 10000000 bytes, so left until --max-size is raised'
rm drop/big.csv

# That's so even if it has the inode and time of a file that was picked up.
touch -r drop/d.csv before
dd if=/dev/null of=drop/d.csv bs=1048576 seek=1048576 2> /dev/null
touch -r before drop/d.csv
check_run 1 'd.csv: over 10000000 bytes, so left until --max-size is raised'
rm drop/d.csv

# A file that's linked into two partners' folders is retried only where the format has changed.
mkdir drop/acme drop/bolt
printf '%s\nE,Ann,pen,1,1.50,5.1.2027\n' $header > drop/acme/e.csv
ln drop/acme/e.csv drop/bolt/e.csv
printf '[acme]\n[bolt]\ndecimal = comma\n' > store/partners.ini
check_run 1 'partners are now: acme, bolt
#7 acme/e.csv: rejected, since it has no valid row
#8 bolt/e.csv: rejected, since it has no valid row'
check_run 0 ''
printf '[acme]\ndates = DD/MM/YYYY\n[bolt]\ndecimal = comma\n' > store/partners.ini
check_run 1 '#9 acme/e.csv: rejected, since it has no valid row'
check_run 0 ''

# A copy that has a cleared file's inode and time isn't that file. The link makes sure of the inode.
rm -r drop store
mkdir drop
printf '%s\nM,Ann,pen,1,1.50,2027-01-05\n' $header > monday
ln monday drop/monday.csv
check_run 0 '#1 monday.csv: imported 1 row'
rm drop/monday.csv
check_run 0 ''
ln monday drop/tuesday.csv
check_run 0 '#2 tuesday.csv: duplicate of #1'
printf '%s\nT,Ann,pen,1,1.50,2027-01-06\n' $header > drop/tuesday.csv
check_run 0 '#3 tuesday.csv: imported 1 row'
check 0 '(no partner): 2 orders' partners
