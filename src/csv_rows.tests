import csv

data Pair { line: Text, family: Text? }
Pair is csv.Csv

// Each row, with its line number in the file.
fn rows_of(text: Str) -> List<(Pair, Int)> {
  var rows = List<(Pair, Int)>()
  each_row<Pair>(text, (row, file_line) => rows.push((row, file_line)))
  rows
}

test "spaces around a quoted cell are ignored" {
  text = each(
    "line,family\n1, \"Lee, A\"",
    "line,family\n1,\"Lee, A\" ",
    "\"line\", \"family\"\n1,\"Lee, A\"",
  )

  expect rows_of(text) == [(Pair { line: "1", family: "Lee, A" }, 2)]
}

test "other columns are ignored, even if they have the same name" {
  expect rows_of("date,line,date,family\nx,1,y,lee") == [(Pair { line: "1", family: "lee" }, 2)]
}
