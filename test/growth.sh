#!/bin/sh
# Each case takes about a second, or minutes if work is repeated that could be done once.
set -eu

# Runs the built program on the three files, and compares the exit code and the report's last line.
# Any options come third.
expect_in_time() {
  code=0
  timeout 20 "$PROGRAM" --catalog catalog.json --billing billing.csv --network network.csv \
    --repairs repairs.csv ${3:-} > report.txt || code=$?
  test "$code" != 124 || { echo "$1: too slow"; exit 1; }
  found="$code: $(tail -n 1 report.txt | tr -d ,)"
  test "$found" = "$2" || { echo "$1: expected '$2', but got '$found'"; exit 1; }
}

# Years of plans all grant the same few features.
awk 'BEGIN {
  printf "{\"features\": {\"sms\": \"switch\", \"data\": \"switch\", \"voice\": \"switch\","
  printf "\"bar\": \"switch\"}, \"bundles\": {\"calls\": {\"grants\": [\"voice\"]},"
  printf "\"barred\": {\"grants\": [\"bar\"]}"
  for (plan = 0; plan < 10000; plan++) {
    printf ",\"plan%d\": {\"grants\": [\"sms\", \"data\"], \"requires\": [\"data\"],", plan
    printf "\"excludes\": [\"bar\"]}"
  }
  print "}}"
}' > catalog.json

# Takes the case's name, each line's subscriptions and features, what's expected, and any options.
with_large_catalog() {
  awk -v billed="$2" -v live="$3" 'BEGIN {
    rows = split(billed, row, " ")
    features = split(live, feature, " ")
    print "line,family,bundle,status" > "billing.csv"
    print "line,feature,amount,pool" > "network.csv"
    for (line = 0; line < 50000; line++) {
      for (at = 1; at <= rows; at++) print line ",," row[at] > "billing.csv"
      for (at = 1; at <= features; at++) print line "," feature[at] ",," > "network.csv"
    }
  }'
  expect_in_time "$1" "$4" "${5:-}"
}

three_each="0: 50000 lines: 0 right 50000 to repair in 150000 steps 0 held"
with_large_catalog "right" "plan1,active" "sms data" \
  "0: 50000 lines: 50000 right 0 to repair in 0 steps 0 held"
with_large_catalog "held" "plan1,active barred,active" "sms" \
  "1: 50000 lines: 0 right 0 to repair in 0 steps 50000 held"
with_large_catalog "missing" "plan1,active calls,active" "" "$three_each"
with_large_catalog "left over" "plan1,ended barred,active" "sms data" "$three_each"
with_large_catalog "stray" "calls,active" "sms data" "$three_each"
with_large_catalog "stray, and in the way" "barred,active" "sms data" "$three_each"
with_large_catalog "not in the catalog" "calls,active" "fax telex" "$three_each"

many_kept=$(awk 'BEGIN { for (at = 0; at < 10000; at++) printf "--keep other%d ", at }')
with_large_catalog "kept" "calls,active" "sms data fax" "$three_each" "$many_kept --keep sms"
with_large_catalog "kept, and in the way" "barred,active" "sms data" \
  "1: 50000 lines: 0 right 0 to repair in 0 steps 50000 held" "$many_kept --keep sms"
with_large_catalog "kept, and excluded" "plan1,active" "sms data bar" \
  "1: 50000 lines: 0 right 0 to repair in 0 steps 50000 held" "$many_kept --keep bar"

# Only the network's last line has these, so each name mustn't be looked for on every line.
awk 'BEGIN { for (at = 0; at < 10000; at++) print "49999,\"old," at "\",," }' >> network.csv
expect_in_time "kept, with commas" "0: 50000 lines: 0 right 50000 to repair in 50000 steps 0 held" \
  "$(awk 'BEGIN { for (at = 0; at < 10000; at++) printf "--keep old,%d ", at }')"

# One line has swapped all of its add-ons for others. Takes the case's name, a rule for each old
# bundle and each new one, and whether billing remembers the old ones. In a rule, # is the add-on's
# number, and @ is the next one.
with_many_add_ons() {
  awk -v old_rule="$2" -v new_rule="$3" -v remembers="$4" '
    function bundle(name, at, rule) {
      gsub(/#/, at, rule)
      gsub(/@/, at < 499 ? at + 1 : at, rule)
      return "\"" name at "\": {\"grants\": [\"" name at "\"]" (rule ? ", " rule : "") "}"
    }

    BEGIN {
      print "line,family,bundle,status" > "billing.csv"
      print "line,feature,amount,pool" > "network.csv"
      for (at = 0; at < 500; at++) {
        comma = at ? "," : ""
        features = features comma "\"old" at "\": \"switch\", \"new" at "\": \"switch\""
        bundles = bundles comma bundle("old", at, old_rule) "," bundle("new", at, new_rule)
        if (remembers == "yes") print "1,,old" at ",ended" > "billing.csv"
        print "1,,new" at ",active" > "billing.csv"
        print "1,old" at ",," > "network.csv"
      }
      print "{\"features\": {" features "}, \"bundles\": {" bundles "}}"
    }' > catalog.json
  expect_in_time "$1" "0: 1 line: 0 right 1 to repair in 1000 steps 0 held"
}

with_many_add_ons "unrelated add-ons" '' '' yes
with_many_add_ons "each excludes an old one" '' '"excludes": ["old#"]' yes
with_many_add_ons "each is excluded by a stray" '"excludes": ["new#"]' '' no
with_many_add_ons "each requires the next" '"requires": ["old@"]' '"requires": ["new@"]' yes
with_many_add_ons "each excludes part of a chain" '"requires": ["old@"]' '"excludes": ["old#"]' yes

# Every line of one company buys a shared bundle, so each has all of those rows. Takes the case's
# name, their status, the earliest year that they start in, the options, and what's expected.
with_one_family() {
  cp "$(dirname "$0")/../example/catalog.json" catalog.json
  awk -v status="$2" -v year="$3" 'BEGIN {
    print "line,family,bundle,status,starts,ends" > "billing.csv"
    print "line,feature,amount,pool" > "network.csv"
    for (line = 0; line < 50000; line++) {
      starts = sprintf("%04d-%02d-%02d", year + line % 25, 1 + line % 11, 1 + line % 27)
      print line ",company,basic,active,," > "billing.csv"
      print line ",company,family_20," status "," starts ",9999-12-31" > "billing.csv"
      print line ",sms,,\n" line ",data,,\n" line ",data_gb,2," > "network.csv"
      print line ",family_gb,20,company" > "network.csv"
    }
  }'
  expect_in_time "$1" "0: 50000 lines: 0 right $5" "--as-of 2027-01-08 $4"
}

with_one_family "suspended" suspended 2000 "" "0 to repair in 0 steps 0 held 50000 suspended"
with_one_family "early" active 2028 "" "50000 to repair in 50000 steps 0 held"
with_one_family "waiting" active 2010 "--settle 365" "0 to repair in 0 steps 0 held 50000 waiting"
