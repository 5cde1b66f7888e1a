#!/bin/sh
# A new partner's large file and 500 small ones are rejected, and retried once its format is right.
set -eu

orders() {
  echo 'order_id|customer|sku|quantity|unit_price|order_date'
  seq "$2" | sed "s/.*/$1-&|Ann|pen|1|12.50|2027-01-05/"
}

import() { "$PROGRAM" run --drop drop --store store --settle 0s --max-size 100000000 > out; }

mkdir -p drop/dax
orders L 500000 > drop/dax/large.csv
for i in $(seq 500); do orders "S$i" 1 > "drop/dax/$i.csv"; done
import || [ $? -eq 1 ]
[ "$(grep -c ': rejected' out)" -eq 501 ]

printf '[dax]\nseparator = pipe\n' > store/partners.ini
import
[ "$(grep -c ': imported' out)" -eq 501 ]
[ "$(grep -c ',dax$' store/master.csv)" -eq 500500 ]
import
[ ! -s out ]
