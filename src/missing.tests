import ./account { Purchase }
import ./fixtures { add_on, buying, example_catalog, running }

test "a deadlock has the features in a circle and those that wait for it, and no others" {
  add_ons: List<Purchase> = [
    add_on("sms", requires: "data"),
    add_on("data", requires: "sms"),
    add_on("hotspot", requires: "sms"),
    add_on("roaming", requires: "voice_3g"),
  ]
  account = Account { active: add_ons + buying("classic_voice").active }
  wanted = account.entitlement(example_catalog().features)
  expect Missing(account, running(""), wanted).deadlock()
    == Deadlock { features: ["data", "hotspot", "sms"] }
  expect Missing(account, running("sms"), wanted).deadlock() is none
}
