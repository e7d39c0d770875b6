// Which names --keep takes, and which stop the run.
import json
import shlex
import server/scenarios { CommandResult, run_command, write_file }
import ../catalog
import ../fixtures { billing_of, network_of, on_basic }
import ./harness { expect_stopped, run_on, with_example }

const not_a_name = "--keep: can't be blank, padded or hold control characters (see --help)"

fn unknown_with_comma(name: Str) -> Text {
  "--keep {name}: no feature has this name, so give --keep once for each feature"
}

// Keeps a name that has this character in it, while the name is known nowhere, in the catalog
// alone, and on another line alone. The catalog's reader says whether a feature could have it.
fn expect_kept_or_refused(char: Char, position: u8) {
  name = ["{char}fax", "f{char}ax", "fax{char}"][position % 3]
  options = shlex.join(["--keep=voicemail", "--keep={name}"])
  billed = billing_of("1,,basic,active 2,,basic,active")
  live = network_of([("1", "{on_basic} voicemail"), ("2", on_basic)])
  all_right = CommandResult { stdout: "2 lines: 2 right, 0 to repair in 0 steps, 0 held\n" }
  listing = fixtures.catalog_file.replace(`"sms": `, `"sms": "switch", ` + json.encode(name) + ": ")
  _ = catalog.parse(listing) catch _ {
    return expect_stopped(run_on(billed, live, options), not_a_name)
  }

  if char == ',' {
    expect_stopped(run_on(billed, live, options), unknown_with_comma(name))
    with_another = "{live}2,\"{name}\",,\n"
    expect_stopped(
      run_on(billed, with_another, "{options} --keep {name.upper_ascii()}"),
      unknown_with_comma(name.upper_ascii()),
    )
  } else {
    expect run_on(billed, live, options) == all_right
  }

  expect run_on(billed, "{live}2,\"{name.replace("\"", "\"\"")}\",,\n", options) == all_right
  write_file("catalog", listing)
  expect run_on(billed, live, options) == all_right
}

test "a kept name is matched exactly, and may be repeated or unknown" with scenarios {
  near_miss = each("Voicemail", "'voice mail'", "'voicemail;fax'")
  options = "--keep emergency_calls --keep {near_miss} --keep emergency_calls --keep telex"
  live = network_of([("555-0551", "{on_basic} emergency_calls voicemail")])
  with_example(() => {
    expect run_on(billing_of("555-0551,,basic,active"), live, options) == CommandResult {
      stdout: "555-0551: to repair\n  1. switch off voicemail (stray: no purchase grants it)\n"
        + "1 line: 0 right, 1 to repair in 1 step, 0 held\n",
    }
  })
}

test "--keep needs a name" with scenarios {
  live = network_of([("555-0561", "{on_basic} voicemail")])
  with_example(() => {
    expect run_command("--help").stdout.contains("--keep FEATURE")
    for empty in ["--keep ''", "--keep="] {
      expect_stopped(
        run_on(billing_of("555-0561,,basic,active"), live, "--keep voicemail {empty}"),
        not_a_name,
      )
    }
  })
}

test "a kept name that's blank, padded or really a list stops the run" with scenarios {
  (name, message): (Text, Text) = each(
    ("emergency_calls\r", not_a_name),
    ("emergency_calls ", not_a_name),
    (" voicemail", not_a_name),
    (" ", not_a_name),
    ("emergency_calls,voicemail", unknown_with_comma("emergency_calls,voicemail")),
    ("voicemail,fax", unknown_with_comma("voicemail,fax")),
  )

  live = network_of([("555-0611", "{on_basic} emergency_calls voicemail")])
  with_example(() => {
    expect_stopped(run_on(billing_of("555-0611,,basic,active"), live, "--keep '{name}'"), message)
  })
}

test "a name is kept if a feature could have it, and else refused" (char: Char, position: u8)
    with scenarios {
  // No command line can hold U+0000.
  if char != '\u{0}' { with_example(() => expect_kept_or_refused(char, position)) }
}

test "so is one with a comma, a space or a control character, wherever that is" with scenarios {
  char: Char = each(',', ' ', '\t', '\n', '\r', '\u{1b}', '\u{7f}', '\u{85}', '\u{a0}', '\u{3000}')
  position: u8 = each(0, 1, 2)
  with_example(() => expect_kept_or_refused(char, position))
}
