// Reads the rows of the billing and network exports.
import csv

pub data MissingColumn { name: Text }

pub MissingColumn is Shown {
  fn text(self) -> Text { "the header has no column named {@name}" }
}

// Passes each row to `handle`, with its line number in the file.
pub fn each_row<Row: csv.Csv + Owned, E>(text: Str, handle: fn(Row, Int) fails E) {
  var reader = csv.named_reader(text, ',')
  reader.rename_columns(name => name.trim())

  // Without this, an export that failed and left an empty file would pass for one with no rows.
  for name in csv.column_names<Row>() {
    if not reader.names.has(name) { fail MissingColumn { name } }
  }

  while reader.next() {
    handle(reader.decode<Row>(csv.RecordOptions { trim_cells: true }), reader.line)
  }
}
