#!/bin/sh
# Repairs many lines with the built program, applies the list, and checks that nothing is left to do.
# A tenth of the lines are one company, in which everyone buys a shared bundle.
set -eu
lines=${LINE_COUNT:-50000}

awk -v lines="$lines" 'BEGIN {
  print "line,family,bundle,status" > "billing.csv"
  print "line,feature,amount,pool" > "network.csv"
  for (line = 0; line < lines; line++) {
    family = line < lines / 10 ? "company" : "family" int(line / 4)
    own = line "," family ","
    print own "classic_voice,ended\n" own "plus,active\n" own "hd_voice,active" > "billing.csv"
    if (family == "company" || line % 4 == 0) print own "family_20,active" > "billing.csv"
    print line ",sms,,\n" line ",data_gb,2,\n" line ",voice_3g,,\n" line ",fax,," > "network.csv"
  }
}'

rows_in() { echo $(($(wc -l < "$1") - 1)); }

expect_summary() {
  "$PROGRAM" --catalog "$(dirname "$0")/../example/catalog.json" --billing billing.csv \
    --network "$1" --repairs repairs.csv \
    --billing-rows "$(rows_in billing.csv)" --network-rows "$(rows_in "$1")" > report.txt
  summary=$(tail -n 1 report.txt | tr -d ,)
  test "$summary" = "$2" || { echo "expected '$2', but got '$summary'"; exit 1; }
}

expect_summary network.csv "$lines lines: 0 right $lines to repair in $((lines * 8)) steps 0 held"

awk -F, '
  FNR == 1 { if (NR == 1) print; next }
  NR == FNR { live[$1 "," $2] = $3 "," $4; next }
  $3 == "off" { delete live[$2 "," $4]; next }
  { live[$2 "," $4] = $5 "," $6 }
  END { for (key in live) print key "," live[key] }
' network.csv repairs.csv > repaired.csv

expect_summary repaired.csv "$lines lines: $lines right 0 to repair in 0 steps 0 held"
