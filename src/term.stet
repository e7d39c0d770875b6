// A subscription's status and dates, and what they come to on the day that's judged.
import time { Date }

pub type State = active | suspended | upcoming(starts: Date) | ended

// A suspended row is still a purchase, so it counts wherever an active one does.
pub fn State.is_current(self) -> Bool { self is :active | :suspended }

// What billing calls a row, and the state that this gives it if it has no dates.
pub table Status | undated: State {
  active         | :active
  suspended      | :suspended
  ended          | :ended
}

// `starts` and `ends` are the first and last paid days.
pub data Term { status: Status, starts: Date? = none, ends: Date? = none }
  where not (starts is some(first) and ends is some(last) and last < first)

spec fn Term.is_paid_on(self, day: Date) -> Bool {
  (@starts else day) <= day <= (@ends else day) and (@ends is not none or @status is not :ended)
}

pub fn Term.state_on(self, day: Date) -> State {
  claim (result is :ended)
    == ((@ends is some(last) and last < day) or (@status is :ended and @ends is none))
  claim every first: Date {
    (result == :upcoming(first)) == (result is not :ended and @starts == first and day < first)
  }

  claim if result is :active | :suspended { (result is :suspended) == (@status is :suspended) }

  // No paid day is lost, even if the bundle is cancelled, and no other day is given.
  claim result.is_current() == @is_paid_on(day)

  // Without dates, the day makes no difference.
  claim if @starts is none and @ends is none { result == @status.undated }

  has_ended = if @ends is some(last) { day > last } else { @status is :ended }
  if has_ended { return :ended }
  if @starts is some(first) and day < first { return :upcoming(first) }
  if @status is :suspended { :suspended } else { :active }
}

pub type SettleDays = Int where 0 <= it <= 365, "must be a whole number from 0 to 365"

// Days since 1970-01-01. A Date can't hold the day after 9999-12-31, on which a row may change.
pub type ChangeDay = Int where -719_528 <= it <= 2_932_897

pub fn change_date(day: ChangeDay) -> Text {
  if time.DayNumber.of(day) is some(number) {
    "{Date.from_day_number(number)}"
  } else {
    "10000-01-01"
  }
}

spec fn Term.changes_on(self, day: Int) -> Bool {
  (@starts is some(first) and day == first.day_number())
    or (@ends is some(last) and day - 1 == last.day_number())
}

// The row's latest change that's fewer than `settle` days before or after the day.
pub fn Term.change_near(self, day: Date, settle: SettleDays) -> ChangeDay? {
  claim if result is some(change) {
    @changes_on(change) and -settle < change - day.day_number() < settle
  }

  claim every other: Int {
    if @changes_on(other) and -settle < other - day.day_number() < settle {
      result is some(change) and other <= change
    }
  }

  today = day.day_number()
  if @ends is some(last) and (last.day_number() + 1 - today).abs() < settle {
    return last.day_number() + 1
  }

  if @starts is some(first) and (first.day_number() - today).abs() < settle {
    return first.day_number()
  }

  none
}
