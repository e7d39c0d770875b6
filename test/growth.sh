#!/bin/sh
# Each case takes about a second, or minutes if work is repeated that could be done once.
set -eu

# Runs the built program on the three files, and compares the exit code and the report's last line.
expect_in_time() {
  code=0
  timeout 20 "$PROGRAM" --catalog catalog.json --billing billing.csv --network network.csv \
    --repairs repairs.csv > report.txt || code=$?
  test "$code" != 124 || { echo "$1: too slow"; exit 1; }
  found="$code: $(tail -n 1 report.txt | tr -d ,)"
  test "$found" = "$2" || { echo "$1: expected '$2', but got '$found'"; exit 1; }
}

# Years of plans all grant the same few features.
awk 'BEGIN {
  printf "{\"features\": {\"sms\": \"switch\", \"data\": \"switch\", \"voice\": \"switch\","
  printf "\"bar\": \"switch\"}, \"bundles\": {\"calls\": {\"grants\": [\"voice\"]},"
  printf "\"barred\": {\"grants\": [\"bar\"]}"
  for (plan = 0; plan < 10000; plan++) {
    printf ",\"plan%d\": {\"grants\": [\"sms\", \"data\"], \"requires\": [\"data\"],", plan
    printf "\"excludes\": [\"bar\"]}"
  }
  print "}}"
}' > catalog.json

# Takes the case's name, each line's subscriptions and features, and what's expected.
with_large_catalog() {
  awk -v billed="$2" -v live="$3" 'BEGIN {
    rows = split(billed, row, " ")
    features = split(live, feature, " ")
    print "line,family,bundle,status" > "billing.csv"
    print "line,feature,amount,pool" > "network.csv"
    for (line = 0; line < 50000; line++) {
      for (at = 1; at <= rows; at++) print line ",," row[at] > "billing.csv"
      for (at = 1; at <= features; at++) print line "," feature[at] ",," > "network.csv"
    }
  }'
  expect_in_time "$1" "$4"
}

three_each="0: 50000 lines: 0 right 50000 to repair in 150000 steps 0 held"
with_large_catalog "right" "plan1,active" "sms data" \
  "0: 50000 lines: 50000 right 0 to repair in 0 steps 0 held"
with_large_catalog "held" "plan1,active barred,active" "sms" \
  "1: 50000 lines: 0 right 0 to repair in 0 steps 50000 held"
with_large_catalog "missing" "plan1,active calls,active" "" "$three_each"
with_large_catalog "left over" "plan1,ended barred,active" "sms data" "$three_each"
with_large_catalog "stray" "calls,active" "sms data" "$three_each"
with_large_catalog "stray, and in the way" "barred,active" "sms data" "$three_each"
with_large_catalog "not in the catalog" "calls,active" "fax telex" "$three_each"

# One line has swapped all of its add-ons for others. Takes the case's name, a rule for each old
# bundle and each new one, and whether billing remembers the old ones. In a rule, # is the add-on's
# number, and @ is the next one.
with_many_add_ons() {
  awk -v old_rule="$2" -v new_rule="$3" -v remembers="$4" '
    function bundle(name, at, rule) {
      gsub(/#/, at, rule)
      gsub(/@/, at < 499 ? at + 1 : at, rule)
      return "\"" name at "\": {\"grants\": [\"" name at "\"]" (rule ? ", " rule : "") "}"
    }

    BEGIN {
      print "line,family,bundle,status" > "billing.csv"
      print "line,feature,amount,pool" > "network.csv"
      for (at = 0; at < 500; at++) {
        comma = at ? "," : ""
        features = features comma "\"old" at "\": \"switch\", \"new" at "\": \"switch\""
        bundles = bundles comma bundle("old", at, old_rule) "," bundle("new", at, new_rule)
        if (remembers == "yes") print "1,,old" at ",ended" > "billing.csv"
        print "1,,new" at ",active" > "billing.csv"
        print "1,old" at ",," > "network.csv"
      }
      print "{\"features\": {" features "}, \"bundles\": {" bundles "}}"
    }' > catalog.json
  expect_in_time "$1" "0: 1 line: 0 right 1 to repair in 1000 steps 0 held"
}

with_many_add_ons "unrelated add-ons" '' '' yes
with_many_add_ons "each excludes an old one" '' '"excludes": ["old#"]' yes
with_many_add_ons "each is excluded by a stray" '"excludes": ["new#"]' '' no
with_many_add_ons "each requires the next" '"requires": ["old@"]' '"requires": ["new@"]' yes
with_many_add_ons "each excludes part of a chain" '"requires": ["old@"]' '"excludes": ["old#"]' yes
