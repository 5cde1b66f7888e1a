#!/bin/sh
# Imports a file of a million rows and 2,000 small ones, and withdraws a correction of the large one.
set -eu

header=order_id,customer,sku,quantity,unit_price,order_date

# Prints $1 orders. Every 50th has a quantity of 0, and so is bad.
orders() {
  awk -v header=$header -v count="$1" 'BEGIN {
    print header
    for (i = 0; i < count; i++) printf "O-%d,Customer %d,pen,%d,12.50,2027-01-05\n", i, i, i % 50
  }'
}

import() { "$PROGRAM" run --drop drop --store store --settle 0s --max-size 100000000 > out; }

mkdir drop
orders 1000000 > drop/large.csv
import
[ "$(cat out)" = '#1 large.csv: imported 980,000 rows, set aside 20,000' ]
[ "$(wc -l < store/rejected/000001.csv)" -eq 20001 ]

for i in $(seq 2000); do
  printf '%s\nS-%s,Ann,ink,1,2.00,2027-01-06\n' $header "$i" > "drop/$i.csv"
done
import
[ "$(ls store/receipts | wc -l)" -eq 2001 ]
[ "$(wc -l < store/master.csv)" -eq 982001 ]
cp store/master.csv before.csv

orders 100 > drop/large.csv
import
[ "$(wc -l < store/master.csv)" -eq 2099 ]

"$PROGRAM" withdraw 2002 --store store > out
cmp before.csv store/master.csv

# Stray quotes half a million rows apart cost two rows, and one in every row doesn't slow it down.
orders 500000 | sed -e '3s/,Customer/,"Customer/' -e '$s/,pen/",pen/' > drop/large.csv
import
[ "$(cat out)" = '#2003 large.csv: imported 489,998 rows, set aside 10,002, replacing #1' ]
orders 200000 | sed '2,$s/,Customer/,"Customer/' > drop/large.csv
import || [ $? -eq 1 ]
[ "$(cat out)" = '#2004 large.csv: rejected, since it has no valid row' ]
[ "$(wc -l < store/rejected/002004.csv)" -eq 200001 ]

# A partner with a format of its own uses the same half a million numbers.
mkdir drop/cora
printf '[cora]\nseparator = semicolon\ndecimal = comma\ndates = DD.MM.YYYY\n' > store/partners.ini
orders 500000 | sed -e 'y/,./;,/' -e 's/2027-01-05/5.1.2027/' > drop/cora/large.csv
import
[ "$("$PROGRAM" partners --store store)" = 'cora: 490,000 orders
(no partner): 491,998 orders' ]
[ "$(wc -l < store/master.csv)" -eq 981999 ]
