// A row of billing's export as it's written, and the subscription that it stands for on a day.
import csv
import time { Date }
import ./csv_rows { has_column }
import ./names { LineName, Name }
import ./subscription { Subscription }
import ./term { SettleDays, Status, Term }

// The dates are read as text, since the CSV library would accept other spellings of them too.
pub data BillingRow {
  line: LineName,
  family: Name?,
  bundle: Name,
  status: Status,
  starts: Text?,
  ends: Text?,
}

pub BillingRow is csv.Csv

pub const date_columns: [Str; 2] = ["starts", "ends"]

pub data MisspelledHeading { written: Text, expected: Text }

pub MisspelledHeading is Shown {
  fn text(self) -> Text { "the heading \"{@written}\" should be \"{@expected}\"" }
}

// The date column that a heading seems to stand for, by its letters A to Z alone.
fn column_meant_by(heading: Str) -> Str? {
  letters = heading.lower_ascii().bytes.filter(byte => byte is 'a'..='z')
  match letters.utf8_lossy() {
    "start" | "starts" | "startdate" => "starts"
    "end" | "ends" | "enddate" => "ends"
    else => none
  }
}

// A date column may be left out, so a misspelled one would pass for dates that set no limit.
pub fn refuse_misspelled_dates(headings: [Text]) {
  for expected in date_columns {
    if has_column(headings, expected) { continue }
    written = headings.first_where(heading => column_meant_by(heading) == expected) else continue
    fail MisspelledHeading { written, expected }
  }
}

pub table Mistake | message: Str {
  no_day_to_judge | "this row has a date, so --as-of is needed"
  bad_start       | "starts isn't a real day, written as YYYY-MM-DD"
  bad_end         | "ends isn't a real day, written as YYYY-MM-DD"
  ends_too_soon   | "ends is before starts"
}

pub data InvalidDates { file_line: Int, mistake: Mistake }

pub InvalidDates is Shown {
  fn text(self) -> Text { "line {@file_line}: {@mistake.message}" }
}

fn read_date(cell: Text?, mistake: Mistake) -> Date? {
  text = try cell
  date = Date.parse(text) else fail mistake
  date
}

fn BillingRow.term(self) -> Term {
  (starts, ends) = (read_date(@starts, :bad_start), read_date(@ends, :bad_end))
  if starts is some(first) and ends is some(last) and last < first { fail Mistake.ends_too_soon }
  Term { status: @status, starts, ends }
}

pub fn BillingRow.judged(self, as_of: Date?, settle: SettleDays) -> Subscription {
  day = as_of else {
    if @starts is not none or @ends is not none { fail Mistake.no_day_to_judge }
    return Subscription { line: @line, family: @family, bundle: @bundle, state: @status.undated }
  }

  term = @term()
  Subscription {
    line: @line,
    family: @family,
    bundle: @bundle,
    state: term.state_on(day),
    change: term.change_near(day, settle),
  }
}
