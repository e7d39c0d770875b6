#!/bin/sh
# Each case takes about a second, or minutes if work is repeated that could be done once.
set -eu

# Runs the built program on the three files, and compares the report's last line.
expect_in_time() {
  timeout 20 "$PROGRAM" --catalog catalog.json --billing billing.csv --network network.csv \
    --repairs repairs.csv > report.txt || { echo "$1: exit code $?, where 124 is too slow"; exit 1; }
  summary=$(tail -n 1 report.txt | tr -d ,)
  test "$summary" = "$2" || { echo "$1: expected '$2', but got '$summary'"; exit 1; }
}

# Years of plans all grant the same few features, which each line has as strays.
awk 'BEGIN {
  printf "{\"features\": {\"sms\": \"switch\", \"data\": \"switch\", \"voice\": \"switch\"},"
  printf "\"bundles\": {\"calls\": {\"grants\": [\"voice\"]}"
  for (plan = 0; plan < 10000; plan++)
    printf ",\"plan%d\": {\"grants\": [\"sms\", \"data\"], \"requires\": [\"data\"]}", plan
  print "}}"

  print "line,family,bundle,status" > "billing.csv"
  print "line,feature,amount,pool" > "network.csv"
  for (line = 0; line < 50000; line++) {
    print line ",,calls,active" > "billing.csv"
    print line ",sms,,\n" line ",data,," > "network.csv"
  }
}' > catalog.json

expect_in_time "a large catalog" "50000 lines: 0 right 50000 to repair in 150000 steps 0 held"
