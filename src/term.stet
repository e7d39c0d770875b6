// A subscription's status and dates, and what they come to on the day that's judged.
import time { Date }

pub type State = active | suspended | upcoming(starts: Date) | ended

// A suspended row is still a purchase, so it counts wherever an active one does.
pub fn State.is_current(self) -> Bool { self is :active | :suspended }

// What billing calls a row, and the state that this gives it if it has no dates.
pub table Status | undated: State {
  active         | :active
  suspended      | :suspended
  ended          | :ended
}

// `starts` and `ends` are the first and last paid days.
pub data Term { status: Status, starts: Date? = none, ends: Date? = none }
  where not (starts is some(first) and ends is some(last) and last < first)

pub fn Term.state_on(self, day: Date) -> State {
  has_ended = if @ends is some(last) { day > last } else { @status is :ended }
  if has_ended { return :ended }
  if @starts is some(first) and day < first { return :upcoming(first) }
  if @status is :suspended { :suspended } else { :active }
}

pub type SettleDays = Int where 0 <= it <= 365, "must be a whole number from 0 to 365"

// Days since 1970-01-01. A Date can't hold the day after 9999-12-31, on which a row may change.
pub type ChangeDay = Int where -719_528 <= it <= 2_932_897

pub fn change_date(day: ChangeDay) -> Text {
  if time.DayNumber.of(day) is some(number) {
    "{Date.from_day_number(number)}"
  } else {
    "10000-01-01"
  }
}

// The row's latest change that's fewer than `settle` days before or after the day.
pub fn Term.change_near(self, day: Date, settle: SettleDays) -> ChangeDay? {
  today = day.day_number()
  if @ends is some(last) and (last.day_number() + 1 - today).abs() < settle {
    return last.day_number() + 1
  }

  if @starts is some(first) and (first.day_number() - today).abs() < settle {
    return first.day_number()
  }

  none
}
