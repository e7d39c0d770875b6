import ./fixtures { buying, example_catalog }

test "prerequisites follow the whole chain" {
  expect prerequisites(buying("basic hd_voice wifi_calls"), "wifi_calling") == ["volte", "data"]
}

test "a bundle that grants what it requires puts that first" {
  expect prerequisites(buying("plus"), "hotspot") == ["data"]
  expect prerequisites(buying("plus"), "data").is_empty()
}

test "an exclusion works both ways, and outlasts its bundle" {
  account = each(buying("hd_voice"), buying("", ended: "hd_voice"))
  expect clash(account, "volte", "voice_3g") and clash(account, "voice_3g", "volte")
  expect not clash(account, "data", "voice_3g")
}

test "a surplus feature goes after those that rely on it" {
  account = each(buying(""), buying("", ended: "basic hd_voice wifi_calls"))
  features: List<Text> = ["data", "fax", "volte", "wifi_calling"]
  surplus = Surplus.new(example_catalog(), account, features)
  expect surplus.removal_order == ["wifi_calling", "volte", "data", "fax"]
  expect surplus.with_dependents(["volte"]) == ["wifi_calling", "volte"]
}
