import ./fixtures { buying, example_catalog, running }

test "contradictory purchases are held, even if the network matches them" {
  live = running(each("", "sms data data_gb=2 data_bar"))
  expect decide(example_catalog(), buying("basic no_data"), live)
    == :contradictory([:excluded("no_data", "data", "basic")])
}

test "a prerequisite that's on, but isn't bought, doesn't count" {
  expect decide(example_catalog(), buying("travel"), running("data"))
    == :contradictory([:unmet("travel", "data")])
}

test "a line whose subscriptions have all ended is switched off" {
  decision = decide(example_catalog(), buying("", ended: "basic"), running("sms"))
  expect decision is :repair([Step { feature: "sms", change: :switch_off(_) }])
}
