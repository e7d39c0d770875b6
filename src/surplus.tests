import ./fixtures { buying, example_catalog, running }

test "a surplus feature goes after those that rely on it" {
  account = each(buying(""), buying("", ended: "basic hd_voice wifi_calls"))
  surplus =
    Surplus.new(example_catalog(), account, running("data fax volte wifi_calling"), wanted: Map())
  expect surplus.unbought == ["wifi_calling", "volte", "data", "fax"]
  expect surplus.with_dependents(["volte"]) == ["wifi_calling", "volte"]
}
