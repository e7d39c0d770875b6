import ./fixtures { example_catalog }

fn audit_of(billing_text: Str, network_text: Str) -> Audit {
  run(
    example_catalog(),
    billing.parse(billing_text, example_catalog()),
    network.parse(network_text),
  )
}

test "the example's report and repair list" {
  expect audit_of(fixtures.billing_file, fixtures.network_file)
    == Audit { report: fixtures.report_file, repair_list: fixtures.repairs_file, held_lines: 1 }
}

test "a billing export with no rows disconnects nobody" {
  audit = audit_of("line,family,bundle,status\n", fixtures.network_file)
  expect audit.repair_list == "step,line,action,feature,amount,pool,cause\n"
  expect audit.held_lines == 5
}

test "a line that the network lacks is set up, under its exact name" {
  audit = audit_of(
    "line,family,bundle,status\n\"+007,1\",,classic_voice,active\n",
    "line,feature,amount,pool\n",
  )
  expect audit.repair_list.ends_with("cause\n1,\"+007,1\",on,voice_3g,,,plan_change\n")
  expect audit.report.ends_with("\n1 line: 0 right, 1 to repair in 1 step, 0 held\n")
}
