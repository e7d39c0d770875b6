import random { Rng }

const header = "line,feature,amount,pool\n"

test "settings are gathered by line" {
  lines = parse(header + "1,voice,,\n2,gb,0,\n1, family_gb ,20,lee\n")
  expect lines.keys() == ["1", "2"]
  expect lines["1"].map((feature, setting) => "{feature} {setting}")
    == ["voice on", "family_gb 20 in pool lee"]
  expect lines["2"]["gb"] == Setting { amount: 0 }
}

test "a row may be repeated, but not contradicted" {
  expect parse(header + "1,gb,5,\n1,gb,5,\n")["1"].size == 1
  expect parse(header + "1,gb,5,\n1,gb,6,\n") fails SetTwice { file_line: 3, .. }
}

test "a bad amount and a blank name are refused" {
  text = each(header + "1,gb,-1,\n", header + "1,gb,lots,\n", header + ",gb,1,\n")
  expect parse(text) fails csv.RecordError { .. }
}

test "a file with no rows still needs its header" {
  expect parse(header).is_empty()
  expect parse(each("", "export failed\n")) fails csv_rows.MissingColumn { name: "line" }
}

test "only all three of a list's own columns make an export look like one" (seed: u64) {
  var rng = random.new(seed), columns: List<Text> = ["line", "feature", "amount", "pool"]
  var count = 0
  for name in ["step", "action", "cause"] {
    if rng.below(4) == 0 {
      columns.push([name.upper_ascii(), "{name}s", "note"][rng.below(3)])
    } else {
      count += 1
      for _ in 0..=rng.below(2) {
        columns.push(["{name}", " {name}\t", "\"{name}\""][rng.below(3)])
      }
    }
  }

  rng.shuffle(edit columns)
  rows = rng.below(2)
  text = columns.join(",") + "\n{columns.map(_ => "1").join(",")}".repeat(rows)
  found = "read {parse(text).size}" catch e { "{e}" }
  expect if count == 3 {
    found.contains("looks like a repair list")
  } else {
    found == "read {rows}"
  }
}
