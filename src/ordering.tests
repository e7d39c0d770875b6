import ./fixtures { buying }

fn needed_for(feature: Text, bundles: Str) -> List<Text> {
  prerequisites(buying(bundles), [feature])[feature]
}

test "prerequisites follow the whole chain" {
  expect needed_for("wifi_calling", "basic hd_voice wifi_calls") == ["volte", "data"]
}

test "a bundle that grants what it requires puts that first" {
  expect needed_for("hotspot", "plus") == ["data"]
  expect needed_for("data", "plus").is_empty()
}

test "an exclusion works both ways, and outlasts its bundle" {
  account = each(buying("hd_voice"), buying("", ended: "hd_voice"))
  expect clashes(account, "volte") == ["voice_3g"] and clashes(account, "voice_3g") == ["volte"]
  expect clashes(account, "data").is_empty()
}
