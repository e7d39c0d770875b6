import csv
import random { Rng }
import ./fixtures { pick }

data Pair { line: Text, family: Text? }
Pair is csv.Csv

// Each row, with its line number in the file.
fn rows_of(text: Str) -> List<(Pair, Int)> {
  var rows = List<(Pair, Int)>()
  each_row<Pair>(text, [], none, _ => {}, (row, file_line) => rows.push((row, file_line)))
  rows
}

test "spaces around a quoted cell are ignored" {
  text = each(
    "line,family\n1, \"Lee, A\"",
    "line,family\n1,\"Lee, A\" ",
    "\"line\", \"family\"\n1,\"Lee, A\"",
  )

  expect rows_of(text) == [(Pair { line: "1", family: "Lee, A" }, 2)]
}

test "other columns are ignored, even if they have the same name" {
  expect rows_of("date,line,date,family\nx,1,y,lee") == [(Pair { line: "1", family: "lee" }, 2)]
}

test "a column that's needed can't be repeated, since either could be meant" {
  text = each("line,family,line\n1,lee,2", "line,family, line\n1,lee,2", "family,line,family")
  expect rows_of(text) fails csv.ParseError { line: 1, kind: :duplicate_column }
}

test "a heading with a line break or a form feed after it isn't read, but counts as a repeat" {
  lookalike = "\"family{each("\n", "\u{c}")}\""
  expect rows_of("line,family,{lookalike}") fails csv.ParseError { kind: :duplicate_column, .. }
  expect rows_of("line,{lookalike}\n1,lee") fails csv.RecordError { column: "family", .. }
  expect rows_of("line,{lookalike}").is_empty()
}

test "a row that's damaged or cut short is refused, with its line number" {
  (row, kind) = each(
    ("2", csv.ErrorKind.wrong_cell_count),
    ("2,Lee, A", csv.ErrorKind.wrong_cell_count),
    ("2,\"Lee", csv.ErrorKind.unclosed_quote),
    ("2,5\" screen", csv.ErrorKind.bare_quote),
    ("2,\"Lee\" A", csv.ErrorKind.text_after_quote),
    ("2,lee\r3,kim", csv.ErrorKind.bare_cr),
  )

  var found: csv.ParseError? = none
  _ = rows_of("line,family\n1,lee\n\n{row}") catch csv.ParseError(e) { found = e }
  expect found == csv.ParseError { line: 4, kind }
}

test "a row may be of any length" {
  expect rows_of("line,family,note\n1,,{"x".repeat(1_100_000)}").size == 1
}

// Any cell may be quoted, and may have spaces around it.
fn written_row(edit rng: Rng, cells: [Text], ending: Str) -> Text {
  padding: List<Text> = ["", "", " ", " \t"]
  written = cells.map(cell => {
    is_quoted = cell.chars.any(char => char is ',' | '"' | '\n') or rng.below(3) == 0
    body = if is_quoted { "\"{cell.replace("\"", "\"\"")}\"" } else { cell }
    pick(edit rng, padding) + body + pick(edit rng, padding)
  })

  written.join(",") + ending
}

test "an export's layout doesn't change what's read from it" (seed: u64) {
  var rng = random.new(seed), columns: List<Text> = ["line", "family"]
  for _ in 0..rng.below(4) {
    columns.push(pick(edit rng, ["", "date", "Line", "end\ndate"]))
  }

  rng.shuffle(edit columns)

  ending = pick(edit rng, ["\n", "\r\n"])
  var text = pick(edit rng, ["", "\u{feff}"]) + written_row(edit rng, columns, ending)
  var expected = List<(Pair, Int)>()
  for _ in 0..rng.below(4) {
    text.add(ending.repeat(rng.below(2)))
    line = pick(edit rng, ["1", "+44 7700", "007,1"])
    family = pick(edit rng, ["", "lee", "Müller, A", "the \"Kims\""])
    cells = columns.map(column => match column {
      "line" => line
      "family" => family
      else => pick(edit rng, ["", "x", "a,b", "5\"", "two\n\nlines"])
    })

    pair = Pair { line, family: if family == "" { none } else { family } }
    expected.push((pair, text.count("\n") + 1))
    text.add(written_row(edit rng, cells, ending))
  }

  expect rows_of(if rng.below(2) == 0 { text } else { text.trim_suffix(ending) }) == expected
}
