import time { Date }
import ./catalog { Catalog }
import ./fixtures { billing_columns, billing_of, example_catalog, network_of }

fn audit_of(
  billed: Str,
  live: Str,
  offers: Catalog = example_catalog(),
  as_of: Date? = none,
) -> Audit {
  run(billing.parse(billed, offers, as_of: as_of), network.parse(live))
}

// The report on one line that's in no family. Each of its rows is a bundle and a status.
fn report_on(offers: Catalog, line: Str, rows: Str, live: Str) -> Text {
  billed = billing_of(rows.words().map(row => "{line},,{row}").join(" "))
  audit_of(billed, network_of([(line, live)]), offers).report.trim_suffix("\n")
}

// What's said of line 1 on 2027-01-08. Billing's rows end with `starts`.
fn steps_ahead_of(rows: Str, live: Str) -> List<Text> {
  billed = billing_of(rows, "{billing_columns},starts")
  audit = audit_of(billed, network_of([("1", live)]), as_of: Date.parse("2027-01-08"))
  audit.report.lines().filter(line => line.starts_with("  ")).map(line => copy line.trim())
}

test "the example's report and repair list" {
  expect audit_of(fixtures.billing_file, fixtures.network_file)
    == Audit { report: fixtures.report_file, repair_list: fixtures.repairs_file, held_lines: 1 }
}

test "a billing export with no rows disconnects nobody" {
  audit = audit_of(billing_of(""), fixtures.network_file)
  expect audit.repair_list == "step,line,action,feature,amount,pool,cause\n"
  expect audit.held_lines == 5
}

test "a line that the network lacks is set up, under its exact name" {
  audit = audit_of(billing_of("\"+007,1\",,classic_voice,active"), network_of([]))
  expect audit.repair_list.ends_with("cause\n1,\"+007,1\",on,voice_3g,,,plan_change\n")
  expect audit.report.ends_with("\n1 line: 0 right, 1 to repair in 1 step, 0 held\n")
}

test "a stray bar goes off before the feature that it excludes comes on" {
  expect report_on(example_catalog(), "555-0201", "basic,active", "sms data_gb=2 data_bar") == """
    555-0201: to repair
      1. switch off data_bar (stray: no purchase grants it)
      2. switch on data (half-finished plan change: bought with basic)
    1 line: 0 right, 1 to repair in 2 steps, 0 held
    """
}

test "a stray feature makes way at the last moment, after what relies on it" {
  live = "data data_gb=2 volte wifi_calling hotspot"
  expect report_on(example_catalog(), "555-0202", "basic,active classic_voice,active", live) == """
    555-0202: to repair
      1. switch on sms (half-finished plan change: bought with basic)
      2. switch off wifi_calling (stray: no purchase grants it)
      3. switch off volte (stray: no purchase grants it)
      4. switch on voice_3g (half-finished plan change: bought with classic_voice)
      5. switch off hotspot (stray: no purchase grants it)
    1 line: 0 right, 1 to repair in 5 steps, 0 held
    """
}

test "a stray bar goes off last if what it excludes is on already" {
  expect report_on(example_catalog(), "555-0206", "basic,active", "data data_gb=1 data_bar") == """
    555-0206: to repair
      1. switch on sms (half-finished plan change: bought with basic)
      2. adjust data_gb from 1 to 2 (half-finished plan change: bought with basic)
      3. switch off data_bar (stray: no purchase grants it)
    1 line: 0 right, 1 to repair in 3 steps, 0 held
    """
}

// Both `filter` and `data` are sold with an exclusion, and without one.
fn filter_catalog() -> Catalog {
  features = `{"data": "switch", "filter": "switch", "fax": "switch"}`
  bundles = [
    `"internet": {"grants": ["data"]}`,
    `"child": {"grants": ["filter"], "excludes": ["data"]}`,
    `"teen": {"grants": ["filter"]}`,
    `"data_only": {"grants": ["data"], "excludes": ["fax"]}`,
  ]

  catalog.parse(`{"features": ` + features + `, "bundles": {` + bundles.join(", ") + "}}")
}

test "one bundle's exclusion counts for a stray feature, though another grants it without" {
  expect report_on(filter_catalog(), "555-0203", "internet,active", "filter") == """
    555-0203: to repair
      1. switch off filter (stray: no purchase grants it)
      2. switch on data (half-finished plan change: bought with internet)
    1 line: 0 right, 1 to repair in 2 steps, 0 held
    """
}

test "a leftover has only the exclusions of the line's own bundles" {
  expect report_on(filter_catalog(), "555-0204", "internet,active teen,ended", "filter") == """
    555-0204: to repair
      1. switch on data (half-finished plan change: bought with internet)
      2. switch off filter (half-finished plan change: left over from teen)
    1 line: 0 right, 1 to repair in 2 steps, 0 held
    """
}

test "a bundle that the line never had doesn't count for granting the new feature" {
  expect report_on(filter_catalog(), "555-0205", "internet,active", "fax") == """
    555-0205: to repair
      1. switch on data (half-finished plan change: bought with internet)
      2. switch off fax (stray: no purchase grants it)
    1 line: 0 right, 1 to repair in 2 steps, 0 held
    """
}

test "a line's name may have any printable ASCII, and other names needn't be ASCII" {
  var line = "<"
  for byte in 0x20..=0x7e { line.push_char(Char(u8(byte))) }
  cell = "\"{line.replace("\"", "\"\"")}\""
  offers = catalog.parse(
    `{"features": {"données": "switch"}, "bundles": {"été": {"grants": ["données"]}}}`
  )
  audit = run(
    billing.parse("line,family,bundle,status\n{cell},Müller,été,active\n", offers),
    network.parse("line,feature,amount,pool\n{cell},télex,,\n"),
  )

  expect audit.repair_list.lines()[1..]
    == ["1,{cell},on,données,,,plan_change", "2,{cell},off,télex,,,stray"]
}

test "a bundle that's both active and suspended leaves nothing to report as still on" {
  billed = "classic_voice,suspended classic_voice,active"
  expect report_on(example_catalog(), "555-0426", billed, "voice_3g") == """
    555-0426: suspended
    1 line: 0 right, 0 to repair in 0 steps, 0 held, 1 suspended
    """
}

test "an early step names the bundle that starts soonest, and on a tie the first by name" {
  (plus, named) = each(("2027-02-01", "plus"), ("2027-02-02", "travel"))
  billed = "1,,travel,active,2027-03-01 1,,travel,active,2027-02-01 1,,plus,active,{plus}"
  expect steps_ahead_of(billed, "roaming")
    == ["1. switch off roaming (early: {named} starts on 2027-02-01)"]
}

test "a family's upcoming share is early for its members, but not for a line that's yet to join" {
  billed = "2,lee,family_20,active,2027-02-01 1,lee,classic_voice,active,"
  expect steps_ahead_of(billed, "voice_3g family_gb=20@lee")
    == ["1. switch off family_gb (early: family_20 starts on 2027-02-01)"]
  expect steps_ahead_of("{billed}2027-02-01", "family_gb=20@lee")
    == ["1. switch off family_gb (stray: no purchase grants it)"]
}

test "an early feature makes way as a stray one does" {
  expect steps_ahead_of("1,,basic,active, 1,,no_data,active,2027-02-01", "sms data_gb=2 data_bar")
    == [
      "1. switch off data_bar (early: no_data starts on 2027-02-01)",
      "2. switch on data (half-finished plan change: bought with basic)",
    ]
}
