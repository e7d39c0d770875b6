fn with_bundle(bundle: Str) -> Catalog {
  features = `{"voice": "switch", "gb": "allowance", "family_gb": "pool"}`
  parse(`{"features": ` + features + `, "bundles": {"plan": ` + bundle + `}}`)
}

test "a bundle gives its switches and its allowances" {
  plan = with_bundle(`{"grants": ["voice"], "allowances": {"gb": 5}}`).bundles["plan"]
  expect plan.gives("voice") and plan.gives("gb") and not plan.gives("family_gb")
  expect not plan.is_shared
}

test "a bundle that makes no sense is refused" {
  (bundle, feature, mistake) = each(
    (`{"grants": ["vioce"]}`, "vioce", Mistake.unknown_feature),
    (`{"allowances": {"mb": 1}}`, "mb", Mistake.unknown_feature),
    (`{"requires": ["fax"]}`, "fax", Mistake.unknown_feature),
    (`{"excludes": ["fax"]}`, "fax", Mistake.unknown_feature),
    (`{"grants": ["gb"]}`, "gb", Mistake.needs_amount),
    (`{"allowances": {"voice": 1}}`, "voice", Mistake.has_no_amount),
    (`{"allowances": {"family_gb": 1}}`, "family_gb", Mistake.pool_not_shared),
    (`{"grants": ["voice"], "excludes": ["voice"]}`, "voice", Mistake.excludes_itself),
    (`{"requires": ["voice"], "excludes": ["voice"]}`, "voice", Mistake.excludes_itself),
  )

  var found: InvalidBundle? = none
  _ = with_bundle(bundle) catch InvalidBundle(invalid) { found = invalid }
  expect found == InvalidBundle { bundle: "plan", feature, mistake }
}

test "a misspelled key, a negative amount and a repeated or blank name are refused" {
  bundle =
    each(`{"exclude": ["voice"]}`, `{"allowances": {"gb": -1}}`, `{}, "plan": {}`, `{}, "": {}`)

  expect with_bundle(bundle) fails Unreadable { .. }
}

test "a mistake in the JSON names its bundle" {
  expect with_bundle(`{"shared": 1}`) fails Unreadable { path: "bundles.plan.shared", .. }
}
