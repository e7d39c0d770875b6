// Writes the steps as CSV, for the program that applies them.
import csv
import ./explanation { Cause }
import ./finding { Repair }
import ./names { LineName }

type Action = on | adjust | off

// `amount` and `pool` are the feature's new setting.
data ListRow {
  step: Int,
  line: LineName,
  action: Action,
  feature: Text,
  amount: i128?,
  pool: Text?,
  cause: Cause,
}

ListRow is csv.Csv

fn list_row(repair: Repair, number: Int, line: LineName) -> ListRow {
  action: Action = match repair.step.change {
    :switch_on(_) => :on
    :adjust(_, _) => :adjust
    :switch_off(_) => :off
  }

  setting = repair.step.change.after()
  ListRow {
    step: number,
    line,
    action,
    feature: repair.step.feature,
    amount: setting?.amount,
    pool: setting?.pool,
    cause: repair.explanation.cause,
  }
}

pub type RepairList { sheet: csv.Writer }

pub fn RepairList.new() -> RepairList {
  var sheet = csv.Writer.for_programs(',', line_ending: :lf)
  sheet.write_header<ListRow>()
  RepairList { sheet }
}

// The steps are numbered from `first_step`.
pub fn RepairList.add_line(edit self, line: LineName, repairs: [Repair], first_step: Int) {
  for at, repair in repairs {
    @sheet.write_record(list_row(repair, first_step + at, line)) catch _ {
      panic("a ListRow fits its own header")
    }
  }
}

pub fn RepairList.take_text(edit self) -> Text { @sheet.take_text() }
