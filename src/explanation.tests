import ./decision { decide }
import ./fixtures { buying, example_catalog, running }

// Explains a line's only difference.
fn why(account: Account, live: Str) -> Text {
  :repair([step]) =
    decide(example_catalog(), account, running(live), keep: Set()) else panic("expected one step")
  "{explain(account, step)}"
}

test "a purchase that never reached the network is a half-finished change" {
  expect why(buying("classic_voice"), "") == "half-finished plan change: bought with classic_voice"
  expect why(buying("basic top_up"), "sms data data_gb=2")
    == "half-finished plan change: bought with basic + top_up"
  expect why(buying("basic family_20"), "sms data data_gb=2 family_gb=20@kim")
    == "half-finished plan change: bought with family_20"
}

test "so is what an ended bundle left behind" {
  expect why(buying("", ended: "basic travel"), "roaming")
    == "half-finished plan change: left over from travel"
  expect why(buying("basic", ended: "plus"), "sms data data_gb=10")
    == "half-finished plan change: bought with basic, and formerly with plus"
}

test "a feature or an extra amount that no purchase accounts for is stray" {
  expect why(buying("", ended: "basic"), each("roaming", "fax")) == "stray: no purchase grants it"
  expect why(buying("basic"), "sms data data_gb=99") == "stray: the setting doesn't come from basic"
}

test "an allowance with no limit, or a pool that wasn't bought, is stray" {
  expect why(
    buying("basic"),
    each("sms data data_gb", "sms data data_gb=2@lee", "sms data data_gb=3@lee"),
  ) == "stray: the setting doesn't come from basic"
}

test "a bundle that's billed twice is named with its count" {
  var account = buying("basic")
  account.active[0].count = 2
  expect why(account, "sms data data_gb=2") == "half-finished plan change: bought with 2 x basic"
}
