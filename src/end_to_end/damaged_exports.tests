// Exports that were cut short, or that have a lookalike in a line's name.
import random
import server/scenarios { CommandResult, read_file, run_command, write_file }
import ../fixtures { billing_of, network_of }
import ./harness {
  command, expect_stopped, export_of, network_on_plus, random_rows, run_on, with_example,
}

// Line 555-0301 has moved from basic to plus, and the network is right.
const cut_billing = billing_of("555-0301,,basic,ended")
const whole_billing = billing_of("555-0301,,basic,ended 555-0301,,plus,active")

// Puts the character into a line's name in the last row of one export, and expects it to be named.
fn expect_refused_in_name(char: Char, position: u8) {
  at = Int(position) % 9
  name = "555-0301".first_bytes(at) + "{char}" + "555-0301".last_bytes(8 - at)
  code = Int(char).hex(4).upper_ascii()
  reason = "a line's name has U+{code}, which isn't printable ASCII"
  expect_stopped(
    run_on(whole_billing + "\n\"{name}\",,travel,active\n", network_on_plus),
    "billing: line 5: {reason}",
  )
  expect_stopped(
    run_on(whole_billing, network_on_plus + "\"{name}\",fax,,\n"),
    "network: line 7: {reason}",
  )
}

test "an export with too few rows, or too many, stops the run" with scenarios {
  (billed, counts, message) = each(
    (cut_billing, "--billing-rows 2", "billing: expected 2 rows, found 1"),
    (whole_billing, "--billing-rows 1 --network-rows 5", "billing: expected 1 row, found 2"),
    (whole_billing, "--network-rows 6", "network: expected 6 rows, found 5"),
    (whole_billing, "--network-rows 0", "network: expected 0 rows, found 5"),
    (whole_billing, "--billing-rows 1200", "billing: expected 1200 rows, found 2"),
  )

  with_example(() => expect_stopped(run_on(billed, network_on_plus, counts), message))
}

test "a count has to be a whole number from 0 up" with scenarios {
  option = each("--billing-rows", "--network-rows")
  with_example(() => {
    expect run_command("--help").stdout.contains("{option} N")
    for value in ["-1", "1.5", "1e1", "1,000", "two", "''", ""] {
      result = run_command("{command} {option} {value}")
      expect result.exit_code == 2 and result.stdout == "" and result.stderr.contains(option)
      expect read_file("repairs") == "an earlier list"
    }
  })
}

test "repeats count, empty lines don't, and a row may span lines" with scenarios {
  family = "حسن\u{200c}زاده"
  billed = """
    line,family,bundle,status,note
    +1 555-0302,{family},plus,ended,"moved,
    see letter"

    +1 555-0302,{family},basic,active,
    +1 555-0302,{family},family_20,active,


    """
  live = """
    line,feature,amount,pool
    +1 555-0302,sms,,
    +1 555-0302,sms,,
    +1 555-0302,data,,
    +1 555-0302,data_gb,2,
    """
  with_example(() => {
    expect run_on(billed, live, "--billing-rows 3 --network-rows 4") == CommandResult {
      stdout: "+1 555-0302: to repair\n"
        + "  1. switch on family_gb at 20 in pool {family} "
        + "(half-finished plan change: bought with family_20)\n"
        + "1 line: 0 right, 1 to repair in 1 step, 0 held\n",
    }
  })
}

test "with the right counts, a line that has really ended is switched off" with scenarios {
  billed = billing_of("555-0303,,classic_voice,ended")
  live = network_of([("555-0303", "voice_3g")])
  with_example(() => {
    expect run_on(billed, live, "--billing-rows 1 --network-rows 1") == CommandResult {
      stdout: "555-0303: to repair\n"
        + "  1. switch off voice_3g (half-finished plan change: left over from classic_voice)\n"
        + "1 line: 0 right, 1 to repair in 1 step, 0 held\n",
    }
  })
}

test "a count of 0 is right for an export that has only its heading" with scenarios {
  with_example(() => {
    expect run_on(billing_of(""), network_on_plus, "--billing-rows 0 --network-rows 5")
      == CommandResult {
        exit_code: 1,
        stdout: "555-0301: held for a person\n  billing has no record of this line\n"
          + "1 line: 0 right, 0 to repair in 0 steps, 1 held\n",
      }
  })
}

test "a right count changes nothing, and any other stops the run" (seed: u64) with scenarios {
  var rng = random.new(seed)
  billing_rows = random_rows(edit rng, fixtures.billing_file)
  network_rows = random_rows(edit rng, fixtures.network_file)
  billed = export_of(edit rng, fixtures.billing_file, billing_rows)
  live = export_of(edit rng, fixtures.network_file, network_rows)
  counts = [("billing", billing_rows.size), ("network", network_rows.size)]
  right = counts.map(((file, count)) => "--{file}-rows {count}")

  with_example(() => {
    for at, (file, found) in counts {
      for expected in max(found - 1, 0)..=found + 1 {
        if expected == found { continue }
        other = ["", right[1 - at]][rng.below(2)]
        expect_stopped(
          run_on(billed, live, "--{file}-rows {expected} {other}"),
          "{file}: expected {expected.with_noun("row", "rows")}, found {found}",
        )
      }
    }

    uncounted = (run_on(billed, live), read_file("repairs"))
    expect uncounted.0.exit_code <= 1
    for options in right + [right.join(" ")] {
      write_file("repairs", "an earlier list")
      expect (run_on(billed, live, options), read_file("repairs")) == uncounted
    }
  })
}

test "with both counts, a cut anywhere before the last cell stops the run" with scenarios {
  counts = "--billing-rows 2 --network-rows 5"
  with_example(() => {
    for (file, whole) in [("billing", whole_billing), ("network", network_on_plus)] {
      expect run_on(whole_billing, network_on_plus, counts)
        == CommandResult { stdout: "1 line: 1 right, 0 to repair in 0 steps, 0 held\n" }
      write_file("repairs", "an earlier list")
      for size in 0..=whole.cut_last(',').0.size {
        write_file(file, whole.first_bytes(size))
        result = run_command("{command} {counts}")
        expect result.exit_code == 2 and result.stdout == ""
        expect result.stderr.starts_with("linecheck: {file}: ")
        expect read_file("repairs") == "an earlier list"
      }
    }
  })
}

test "a number that only looks the same stops the run" with scenarios {
  (billed, live, message) = each(
    (
      cut_billing + "555-0301\u{200b},,plus,active\n",
      network_on_plus,
      "billing: line 3: a line's name has U+200B, which isn't printable ASCII",
    ),
    (
      whole_billing,
      network_on_plus.replace("555-0301,hotspot", "555\u{2011}0301,hotspot"),
      "network: line 4: a line's name has U+2011, which isn't printable ASCII",
    ),
  )

  with_example(() => expect_stopped(run_on(billed, live), message))
}

test "any character beyond ~ is refused, anywhere in a line's name" (char: Char, position: u8)
    with scenarios {
  if char > '~' { with_example(() => expect_refused_in_name(char, position)) }
}

test "so are control characters, and those at the edges of each size" with scenarios {
  char: Char =
    each('\u{0}', '\t', '\n', '\u{1f}', '\u{7f}', '\u{80}', '\u{a0}', '\u{feff}', '\u{10ffff}')
  with_example(() => expect_refused_in_name(char, 3))
}

test "the message gives the first such character, and the row's line in the file" with scenarios {
  billed = "note, line ,family,bundle,status\n\"a\nb\",1,,plus,ended\né,\t1\u{2011}2\u{200b} ,,plus,active\n"
  with_example(
    () => expect_stopped(
      run_on(billed, network_on_plus),
      "billing: line 4: a line's name has U+2011, which isn't printable ASCII",
    )
  )
}
