// The state of a row on 2028-02-29. An empty text is no date.
fn state_of(status: Status, starts: Str, ends: Str) -> State {
  day = Date.parse("2028-02-29") else panic("2028 is a leap year")
  Term { status, starts: Date.parse(starts), ends: Date.parse(ends) }.state_on(day)
}

test "the first and last days are both paid for, even if the bundle is cancelled" {
  expect state_of(each(:active, :ended), each("", "2028-02-29"), "2028-02-29") == :active
}

test "the dates outrank the status" {
  status = each(Status.all)
  expect state_of(status, "", "2028-02-28") == :ended
  expect state_of(status, "2028-03-01", "2028-03-31") is :upcoming(_)
}

test "an ended row with no last day has ended, even if it hasn't started" {
  expect state_of(:ended, each("", "2028-02-01", "2028-03-01"), "") == :ended
}
