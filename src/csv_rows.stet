// Reads the rows of the billing and network exports.
import csv

pub data MissingColumn { name: Text }

pub MissingColumn is Shown {
  fn text(self) -> Text { "the header has no column named {@name}" }
}

// How many rows an export has after its header, as told by the system that wrote it.
pub type RowCount = Int where it >= 0, "must be a whole number from 0 up"

pub data WrongRowCount { expected: RowCount, found: Int }

pub WrongRowCount is Shown {
  fn text(self) -> Text {
    "expected {@expected} {if @expected == 1 { "row" } else { "rows" }}, found {@found}"
  }
}

pub data CharacterInName { file_line: Int, char: Char }

pub CharacterInName is Shown {
  fn text(self) -> Text {
    code = Int(@char).hex(4).upper_ascii()
    "line {@file_line}: a line's name has U+{code}, which isn't printable ASCII"
  }
}

data LineCell { line: Text }
LineCell is csv.Csv

fn decode_row<Row: csv.Csv + Owned>(reader: csv.LineReader, optional_columns: [Str]) -> Row {
  options = csv.RecordOptions { allow_missing: optional_columns, trim_cells: true }
  reader.decode<Row>(options) catch e {
    // LineName refuses such a name, but can't say which character it was, and it may be invisible.
    name = reader.decode<LineCell>(options).line
    char = name.chars.first_where(found => found is not ' '..='~') else fail e
    fail CharacterInName { file_line: reader.line, char }
  }
}

const cell_padding = ascii_set(" \t")

// Whether a row's field of this name is read from one of these headings. This has to match the CSV
// library, which trims only spaces and tabs.
pub fn has_column(headings: [Text], name: Str) -> Bool {
  headings.any(heading => heading.trim_chars(cell_padding) == name)
}

// How many headings a person would take for this column. This is wider than `has_column`, as it
// trims line breaks and form feeds too. Beside `ends`, an `ends` with a line break after it is
// never read, and yet either of the two could be the one that's meant.
fn count_lookalikes(headings: [Text], name: Str) -> Int {
  headings.count(heading => heading.trim() == name)
}

// Other columns may share a name, but each of the row's own can only be there once. If its only
// heading is a lookalike, it passes here, and any row is refused when it's read.
fn require_each_column_once(
  headings: [Text],
  own: [Text],
  optional_columns: [Str],
  file_line: Size,
) {
  for name in own {
    count = count_lookalikes(headings, name)
    if count == 0 and not optional_columns.has(name) { fail MissingColumn { name } }
    if count > 1 {
      fail csv.ParseError { line: file_line, kind: :duplicate_column }
    }
  }
}

// Passes the headings, as they're written, to `vet_headings`, which fails if the caller has reasons
// of its own to refuse them. Then it passes each row to `handle`, with its line number in the file.
// The count is only checked at the end, so nothing may be done about the rows until this has
// returned.
pub fn each_row<Row: csv.Csv + Owned, E>(
  text: Str,
  optional_columns: [Str],
  expected_rows: RowCount?,
  vet_headings: fn([Text]) fails E,
  handle: fn(Row, Int) fails E,
) {
  claim if succeeds and expected_rows is some(expected) { decode_row.calls.size == expected }

  var reader = csv.named_line_reader_with(csv.Options {
    leniency: csv.Leniency { trim_around_quotes: true },
    header_rules: csv.HeaderRules { duplicate_names: :first },
    max_row_bytes: Size.max_items(),
  })

  own = csv.column_names<Row>()
  var has_header = false, found = 0
  for line in text.lines() {
    invariant found == decode_row.calls.size

    match reader.add_line(line) {
      :row => {
        handle(decode_row<Row>(reader, optional_columns), reader.line)
        found += 1
      }
      :invalid(kind) => fail csv.ParseError { line: reader.error_line(), kind }
      :need_input => if not has_header and not reader.names.is_empty() {
        vet_headings(reader.names)
        require_each_column_once(reader.names, own, optional_columns, reader.line)
        has_header = true
      }
    }
  }

  if reader.end() is :invalid(kind) { fail csv.ParseError { line: reader.error_line(), kind } }

  // Without this, an export that failed and left an empty file would pass for one with no rows.
  if not has_header and own.first_where(name => not optional_columns.has(name)) is some(name) {
    fail MissingColumn { name }
  }

  if expected_rows is some(expected) and found != expected {
    fail WrongRowCount { expected, found }
  }
}
