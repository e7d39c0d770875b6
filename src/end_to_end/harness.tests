// Runs the real main on a simulated machine, for src/main.tests and the other tests in this folder.
import random { Rng }
import server/scenarios { CommandResult, read_file, run_command, write_file }
import ../fixtures { network_of, on_plus }
import ../main

pub const inputs = "--catalog catalog --billing billing --network network"
pub const command = "{inputs} --repairs repairs"

pub const network_on_plus = network_of([("555-0301", on_plus)])

// Starts with the example's three inputs, and an earlier repair list.
pub fn with_example(scene: fn()) {
  scenarios.run(
    main.main,
    autostart: false,
    files: [
      ("catalog", fixtures.catalog_file),
      ("billing", fixtures.billing_file),
      ("network", fixtures.network_file),
      ("repairs", "an earlier list"),
    ],
    scene,
  )
}

// Runs the command on these two exports.
pub fn run_on(billed: Str, live: Str, options: Str = "") -> CommandResult {
  write_file("billing", billed)
  write_file("network", live)
  run_command("{command} {options}")
}

// The run printed no report, and left the earlier list as it was.
pub fn expect_stopped(result: CommandResult, message: Str) {
  expect result == CommandResult { exit_code: 2, stderr: "linecheck: {message}\n" }
  expect read_file("repairs") == "an earlier list"
}

// Picks rows from an example, so some are repeats. Each gains a note, which may span lines, and
// may follow an empty line.
pub fn random_rows(edit rng: Rng, example: Str) -> List<Text> {
  rows = example.lines()[1..]
  List.filled_by(rng.below(6), _ => {
    note = ["", "x", "\"moved,\n\nsee letter\""][rng.below(3)]
    "\n".repeat(rng.below(2)) + "{note},{rows[rng.below(rows.size)]}"
  })
}

// An export with the example's columns and those rows, in either kind of line ending.
pub fn export_of(edit rng: Rng, example: Str, rows: [Text]) -> Text {
  text = (["note,{example.lines()[0]}"] + rows).join("\n") + "\n".repeat(rng.below(3))
  text.replace("\n", ["\n", "\r\n"][rng.below(2)])
}
