import csv
import random { Rng }
import time { Date }
import ./fixtures { billing_columns, billing_of, example_catalog, pick }

// Describes line 1's account on 2027-01-08, given these rows with spaces between them.
fn line_1(rows: Str, columns: Str = billing_columns) -> Text {
  billing = parse(billing_of(rows, columns), example_catalog(), as_of: Date.parse("2027-01-08"))
  account = billing.account("1") catch doubt { return "{doubt}" }
  active = account.active.map(purchase => "{purchase.count} {purchase.name}")
  (active + account.ended.map(purchase => "ended {purchase.name}")).join(", ")
}

test "a family shares only its shared bundles, and only with its own lines" {
  others = "2,lee,plus,active 2,lee,family_20,active 3,kim,family_20,active"
  expect line_1("1,lee,basic,active {others}") == "1 basic, 1 family_20"
  expect line_1("1,,basic,active {others}") == "1 basic"
}

test "each purchase counts once, whoever pays" {
  expect line_1("1,lee,family_20,active 2,lee,family_20,active 1,,top_up,active 1,,top_up,active")
    == "2 family_20, 2 top_up"
}

test "a shared bundle ends for a line that leaves, or when its buyer ends it" {
  expect line_1("1,lee,basic,ended 1,kim,plus,active 2,lee,family_20,active")
    == "1 plus, ended basic, ended family_20"
  expect line_1("1,lee,basic,active 2,lee,family_20,ended") == "1 basic, ended family_20"
}

test "a line that's missing, or in two families, is in doubt" {
  expect line_1("2,,basic,active") == "billing has no record of this line"
  expect line_1("1,lee,basic,active 1,kim,travel,active")
    == "it's billed in several families: kim, lee"
}

test "a doubtful purchase puts its buyer's whole family in doubt" {
  buyer = each("1", "2")
  family = "1,lee,basic,active 2,lee,basic,active"
  expect line_1("{family} {buyer},,gold,active")
    == "{buyer} pays for gold, which isn't in the catalog"
  expect line_1("{family} {buyer},,family_20,active")
    == "{buyer} pays for the shared bundle family_20, but that row names no family"
}

test "a retired bundle, or a stranger's unknown one, raises no doubt" {
  expect line_1("1,lee,basic,active 1,lee,gold,ended 2,kim,gold,active") == "1 basic"
}

test "a suspended row counts as an active one" {
  expect line_1("1,lee,basic,suspended 2,lee,family_20,suspended") == "1 basic, 1 family_20"
  expect line_1("1,,gold,suspended") == "1 pays for gold, which isn't in the catalog"
}

test "an upcoming row is a record of its line, but joins no family and raises no doubt" {
  upcoming = "1,{each("", "lee", "kim")},{each("plus", "gold", "family_20")},active,2027-01-09"
  others = "2,lee,family_20,active, 2,lee,family_20,ended,"
  columns = "{billing_columns},starts"
  expect line_1("{upcoming} {others}", columns) == ""
  expect line_1("1,kim,basic,active, {upcoming} {others}", columns) == "1 basic"
}

test "an unknown status is refused" {
  status = each("paused", "upcoming", "Suspended", "")
  expect line_1("1,,basic,{status}") fails csv.RecordError { column: "status", line: 2, .. }
}

// The word's letters in either case, and now and then something else around them.
fn respelled(edit rng: Rng, word: Str) -> Text {
  others: List<Text> = [
    " ",
    "\t",
    "\n",
    "\u{c}",
    "\u{a0}",
    "\u{feff}",
    "_",
    "-",
    "2",
    "é",
    "\u{212a}",
  ]
  var heading = pick(edit rng, ["", pick(edit rng, others)])
  for letter in word.chars {
    heading.add(if rng.below(12) == 0 { "{letter}".upper_ascii() } else { "{letter}" })
    if rng.below(12) == 0 { heading.add(pick(edit rng, others)) }
  }

  heading + pick(edit rng, ["", pick(edit rng, others)])
}

// What line 1 has on 2027-01-08, or why the export is refused. Each added column has a date.
fn with_columns(columns: [(Text, Text)]) -> Text {
  headings = columns.map(((heading, _)) => "\"{heading}\",").join("")
  dates = columns.map(((_, date)) => "{date},").join("")
  text = "{headings}line,family,bundle,status\n{dates}1,,basic,active"
  billing = parse(text, example_catalog(), as_of: Date.parse("2027-01-08")) catch e { return "{e}" }
  if billing.account("1").active.is_empty() { "nothing" } else { "basic" }
}

test "however its heading is written, a date is either used or refused" (seed: u64) {
  var rng = random.new(seed)
  for _ in 0..20 {
    // Either date leaves the line with nothing today.
    (column, date, words): (Text, Text, List<Text>) = if rng.below(2) == 0 {
      ("starts", "2027-02-01", ["start", "starts", "starts", "startdate"])
    } else {
      ("ends", "2026-12-31", ["end", "ends", "ends", "enddate"])
    }

    heading = respelled(edit rng, pick(edit rng, words))
    if heading.replace("\t", " ").trim_chars(" ") == column {
      expect with_columns([(heading, date)]) == "nothing"
    } else {
      refusal = "the heading \"{heading}\" should be \"{column}\""
      expect with_columns([(heading, date)]) == refusal

      // The other date column is no excuse, but beside the right one it's just another column.
      other = if column == "ends" { "starts" } else { "ends" }
      expect with_columns([(other, ""), (heading, date)]) == refusal
      expect with_columns([(heading, date), (" {column}\t", "")])
        == if heading.trim() == column {
          "two columns have the same name, on line 1"
        } else {
          "basic"
        }
    }

    unrelated = pick(edit rng, ["", "date", "restarts", "started", "weekend", "enddates", "until"])
    expect with_columns([(respelled(edit rng, unrelated), date)]) == "basic"
  }
}
