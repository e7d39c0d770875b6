import ./account { Purchase }
import ./catalog { Bundle }
import ./fixtures { buying, example_catalog, running }

test "contradictory purchases are held, even if the network matches them" {
  live = running(each("", "sms data data_gb=2 data_bar"))
  expect decide(example_catalog(), buying("basic no_data"), live, keep: Set())
    == :contradictory([:excluded("no_data", "data", "basic")])
}

test "a prerequisite that's on, but isn't bought, doesn't count" {
  expect decide(example_catalog(), buying("travel"), running("data"), keep: Set())
    == :contradictory([:unmet("travel", "data")])
}

test "a line whose subscriptions have all ended is switched off" {
  decision = decide(example_catalog(), buying("", ended: "basic"), running("sms"), keep: Set())
  expect decision is :repair([Step { feature: "sms", change: :switch_off(_) }])
}

fn keeping(kept: Text, account: Account, live: Str) -> Decision {
  decide(example_catalog(), account, running(live), Set.of([kept]))
}

test "a kept feature is in a missing one's way, whichever of them excludes the other" {
  expect keeping("voice_3g", buying("basic hd_voice"), "voice_3g")
    == :kept_conflicts([:in_way("volte", ["voice_3g"])])
  expect keeping("volte", buying("classic_voice", ended: each("", "hd_voice")), "volte")
    == :kept_conflicts([:in_way("voice_3g", ["volte"])])
}

test "beside a feature that's on already, only an active bundle's exclusion counts" {
  live = "sms data data_gb=2 volte voice_3g"
  expect keeping("voice_3g", buying("basic hd_voice"), live)
    == :kept_conflicts([:excluded("hd_voice", "voice_3g")])
  expect keeping("volte", buying("basic classic_voice", ended: each("", "hd_voice")), live)
    == :repair([])
}

test "a line with a kept feature in the way gains no reason from an excluded feature" {
  var account = buying("basic hd_voice")
  account.active.push(Purchase { name: "no_fax", bundle: Frozen.of(Bundle { excludes: ["fax"] }) })
  expect decide(example_catalog(), account, running("fax voice_3g"), Set.of(["fax", "voice_3g"]))
    == :kept_conflicts([:in_way("volte", ["voice_3g"])])
}

test "a kept feature meets no requirement" {
  expect keeping("data", buying("travel"), "data") == :contradictory([:unmet("travel", "data")])
}

test "a deadlock comes before a kept feature that's in the way, or is excluded" {
  var account = buying("basic hd_voice")
  circle = Frozen.of(Bundle { grants: ["data"], requires: ["volte"] })
  account.active.push(Purchase { name: "circle", bundle: circle })
  expect keeping("voice_3g", account, "sms data_gb=2 voice_3g")
    == :deadlocked(Deadlock { features: ["data", "volte"] })

  account.active.push(Purchase { name: "no_fax", bundle: Frozen.of(Bundle { excludes: ["fax"] }) })
  expect keeping("fax", account, "sms data_gb=2 fax")
    == :deadlocked(Deadlock { features: ["data", "volte"] })
}
