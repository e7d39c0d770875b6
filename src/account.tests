import ./fixtures { buying, example_catalog }

fn Account.described(self) -> Text {
  settings = @entitlement(example_catalog().features)
  settings.map((feature, setting) => "{feature} {setting}").join(", ")
}

test "a line gets all that its active bundles grant, and allowances add up" {
  expect buying("basic top_up travel", ended: "plus").described()
    == "sms on, data on, data_gb 7, roaming on"
  expect buying("", ended: "plus").described() == ""
}

test "a pool belongs to the family, and counts each purchase" {
  var account = buying("family_20")
  account.active[0].count = 3
  expect account.described() == "family_gb 60 in pool lee"
}

test "the largest allowances add up exactly" {
  bundle = Frozen.of(Bundle { allowances: Map.of_pairs([("data_gb", Int.max_value())]) })
  expect Account { active: [Purchase { name: "unlimited", bundle, count: 2 }] }.described()
    == "data_gb 18446744073709551614"
}

test "every contradiction is found" {
  expect buying("classic_voice hd_voice").contradictions()
    == [:unmet("hd_voice", "data"), :excluded("hd_voice", "voice_3g", "classic_voice")]
}

test "an ended bundle neither meets a requirement nor breaks an exclusion" {
  expect buying("travel", ended: "basic").contradictions() == [:unmet("travel", "data")]
  expect buying("plus hd_voice", ended: "classic_voice no_data").contradictions().is_empty()
}
