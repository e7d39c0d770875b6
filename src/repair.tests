import ./account { Purchase }
import ./fixtures { add_on, buying, example_catalog, running }
import ./missing { Deadlock }

// The steps, with + for on, - for off and ~ for an adjustment. It fails if there's a deadlock.
fn planned(account: Account, words: Str, keep: [Text] = []) -> Text {
  catalog = example_catalog()
  (live, wanted) = (running(words), account.entitlement(catalog.features))
  missing = Missing(account, live, wanted)
  if missing.deadlock() is some(deadlock) { fail deadlock }
  plan(catalog, account, live, wanted, missing, Set.of(keep))
    .map(step => match step.change {
      :switch_on(_) => "+{step.feature}"
      :adjust(_, _) => "~{step.feature}"
      :switch_off(_) => "-{step.feature}"
    })
    .join(" ")
}

test "a line that's right needs no steps" {
  expect planned(buying("basic"), "sms data data_gb=2") == ""
}

test "what's new comes on before what's old goes off, and a feature with two grants stays" {
  expect planned(
    buying("basic travel hd_voice", ended: "plus"),
    "sms data hotspot roaming data_gb=10",
  ) == "+volte ~data_gb -hotspot"
}

test "an excluded service stays up until its replacement is ready" {
  expect planned(buying("basic hd_voice wifi_calls"), "voice_3g fax")
    == "+data +data_gb +sms -voice_3g +volte +wifi_calling -fax"
}

test "what relies on an excluded feature goes off before it" {
  expect planned(buying("no_data classic_voice", ended: "plus"), "data roaming fax")
    == "+voice_3g -roaming -data +data_bar -fax"
}

test "a stray feature, and a leftover that relies on it, stay up while anything else can come on" {
  expect planned(buying("basic"), "data_bar") == "+data_gb +sms -data_bar +data"
  expect planned(buying("basic classic_voice", ended: "wifi_calls"), "data volte wifi_calling")
    == "+data_gb +sms -wifi_calling -volte +voice_3g"
}

test "one allowance is raised before another is cut" {
  expect planned(buying("basic family_20"), "sms data data_gb=10 family_gb=1@lee")
    == "~family_gb ~data_gb"
}

test "features that require each other can't be started, but can be completed or removed" {
  circle: List<Purchase> = [add_on("sms", requires: "data"), add_on("data", requires: "sms")]
  expect planned(Account { active: circle }, "") fails Deadlock { features: ["data", "sms"] }
  expect planned(Account { active: circle }, "sms") == "+data"
  expect planned(Account { active: [], ended: circle }, "sms data") == "-data -sms"
}

test "a feature waits for the prerequisites of one that's already on" {
  chain: List<Purchase> = [add_on("data", requires: "sms"), add_on("sms", requires: "voice_3g")]
  expect planned(Account { active: chain + buying("classic_voice").active }, "sms")
    == "+voice_3g +data"
  expect planned(
    Account { active: chain + [add_on("voice_3g", requires: "data")] },
    "sms",
  ) fails Deadlock { features: ["data", "voice_3g"] }
}

test "features that rely on each other make way together, in the order of their names" {
  var account = buying("no_data")
  account.ended = [add_on("sms", requires: "data"), add_on("data", requires: "sms")]
  expect planned(account, "sms data") == "-data -sms +data_bar"
}

test "a kept feature stays on, even when what it relies on has to make way" {
  expect planned(buying("no_data", ended: "plus"), "data hotspot roaming fax", keep: ["roaming"])
    == "-hotspot -data +data_bar -fax"
}

test "a feature still relies on another through one that's kept" {
  account = buying("", ended: "basic hd_voice wifi_calls")
  expect planned(account, "data volte wifi_calling", keep: ["volte"]) == "-wifi_calling -data"
}

test "keeping a feature changes nothing if it's bought, or off" {
  expect planned(buying("basic"), "data data_gb=7", keep: ["sms", "data_gb", "roaming", "data_bar"])
    == "+sms ~data_gb"
}
