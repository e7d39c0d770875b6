const header = "line,feature,amount,pool\n"

test "settings are gathered by line" {
  lines = parse(header + "1,voice,,\n2,gb,0,\n1, family_gb ,20,lee\n")
  expect lines.keys() == ["1", "2"]
  expect lines["1"].map((feature, setting) => "{feature} {setting}")
    == ["voice on", "family_gb 20 in pool lee"]
  expect lines["2"]["gb"] == Setting { amount: 0 }
}

test "a row may be repeated, but not contradicted" {
  expect parse(header + "1,gb,5,\n1,gb,5,\n")["1"].size == 1
  expect parse(header + "1,gb,5,\n1,gb,6,\n") fails SetTwice { file_line: 3, .. }
}

test "a bad amount and a blank name are refused" {
  text = each(header + "1,gb,-1,\n", header + "1,gb,lots,\n", header + ",gb,1,\n")
  expect parse(text) fails csv.RecordError { .. }
}

test "a file with no rows still needs its header" {
  expect parse(header).is_empty()
  expect parse(each("", "export failed\n")) fails csv_rows.MissingColumn { name: "line" }
}
