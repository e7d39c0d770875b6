#!/bin/sh
# Runs the built program, $PROGRAM, on the README's examples. It starts in an empty folder.
set -eu
example=$(dirname "$0")/../example

code=0
"$PROGRAM" --catalog "$example/catalog.json" --billing "$example/billing.csv" \
  --network "$example/network.csv" --repairs repairs.csv \
  --billing-rows 13 --network-rows 20 > report.txt || code=$?
diff "$example/report.txt" report.txt
diff "$example/repairs.csv" repairs.csv
test "$code" = 1

"$PROGRAM" --catalog "$example/catalog.json" --billing "$example/dated_billing.csv" \
  --network "$example/network.csv" --repairs repairs.csv \
  --billing-rows 12 --network-rows 20 --as-of 2027-01-08 --settle 2 > report.txt
diff "$example/dated_report.txt" report.txt

code=0
"$PROGRAM" --catalog "$example/catalog.json" --billing "$example/billing.csv" \
  --network "$example/network.csv" --repairs repairs.csv \
  --billing-rows 13 --network-rows 20 --keep roaming --keep voice_3g > report.txt || code=$?
diff "$example/kept_report.txt" report.txt
test "$code" = 1
