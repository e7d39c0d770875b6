// A subscription's status and dates, and what they come to on the day that's judged.
import time { Date }

pub type State = active | suspended | upcoming(starts: Date) | ended

// A suspended row is still a purchase, so it counts wherever an active one does.
pub fn State.is_current(self) -> Bool { self is :active | :suspended }

// What billing calls a row, and the state that this gives it if it has no dates.
pub table Status | undated: State {
  active         | :active
  suspended      | :suspended
  ended          | :ended
}

// `starts` and `ends` are the first and last paid days.
pub data Term { status: Status, starts: Date? = none, ends: Date? = none }

pub fn Term.state_on(self, day: Date) -> State {
  has_ended = if @ends is some(last) { day > last } else { @status is :ended }
  if has_ended { return :ended }
  if @starts is some(first) and day < first { return :upcoming(first) }
  if @status is :suspended { :suspended } else { :active }
}
