// What the network has switched on.
import csv
import ./csv_rows { RowCount, has_column }
import ./names { LineName, Name }

// How a feature is set while it's on. A switch has no amount, and `pool` names the family that
// shares the amount. The amount is wide enough for a total of the catalog's allowances.
pub data Setting { amount: i128? = none, pool: Text? = none }

// One line's features, by name. A feature that's off has no entry.
pub type Settings = Map<Text, Setting>

pub Setting is Shown {
  fn text(self) -> Text {
    level = if @amount is some(amount) { "{amount}" } else { "on" }
    if @pool is some(family) { "{level} in pool {family}" } else { level }
  }
}

type LiveAmount = i128 where it >= 0
data NetworkRow { line: LineName, feature: Name, amount: LiveAmount?, pool: Name? }
NetworkRow is csv.Csv

pub data SetTwice { file_line: Int, line: Text, feature: Text }

pub SetTwice is Shown {
  fn text(self) -> Text {
    "line {@file_line}: {@line} already has another setting for {@feature}"
  }
}

pub data RepairListGiven {}

pub RepairListGiven is Shown {
  fn text(self) -> Text {
    "this looks like a repair list, since it has the columns step, action and cause"
  }
}

// A repair list has all of an export's columns, so only its others tell the two apart.
fn refuse_repair_list(headings: [Text]) {
  if ["step", "action", "cause"].all(name => has_column(headings, name)) { fail RepairListGiven {} }
}

// Returns the settings of each line.
pub fn parse(text: Str, expected_rows: RowCount? = none) -> Map<LineName, Settings> {
  claim if succeeds and expected_rows is some(expected) {
    csv_rows.decode_row.calls.size == expected
  }

  var lines = Map<LineName, Settings>()
  csv_rows.each_row<NetworkRow>(text, [], expected_rows, refuse_repair_list, (row, file_line) => {
    setting = Setting { amount: row.amount, pool: row.pool }
    edit settings = lines.get_or_insert(row.line, Map())
    if settings.get_or_insert(row.feature, setting) != setting {
      fail SetTwice { file_line, line: row.line, feature: row.feature }
    }
  })

  lines
}
