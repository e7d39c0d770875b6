// Headings that are repeated or misspelled, or that show a repair list in an input's place.
import random
import server/scenarios { CommandResult, read_file, run_command, write_file }
import ../fixtures { network_of, on_basic }
import ./harness {
  expect_stopped, export_of, inputs, network_on_plus, random_rows, run_on, with_example,
}

const looks_like_list =
  "this looks like a repair list, since it has the columns step, action and cause"

test "a date column can't be there twice, even with no rows" with scenarios {
  billed = "line,family,bundle,status,starts,ends, {each("starts", "ends")}\n"
  with_example(() => {
    expect_stopped(
      run_on(billed, network_on_plus),
      "billing: two columns have the same name, on line 1",
    )
  })
}

test "a line break after a repeated date heading doesn't hide it" with scenarios {
  billed =
    "line,family,bundle,status,ends,\"ends\n\"\n555-0751,,basic,ended,2027-01-31,2026-12-31\n"
  with_example(() => {
    expect_stopped(
      run_on(billed, network_of([("555-0751", on_basic)]), "--as-of 2027-01-08"),
      "billing: two columns have the same name, on line 1",
    )
  })
}

test "a heading that was meant for a date column stops the run" with scenarios {
  (written, expected, rest) = each(
    ("Ends", "ends", ",starts\n1,,basic,ended,2027-01-31,2026-01-01"),
    ("end", "ends", "\n1,,basic,ended,2027-01-31"),
    ("end_date", "ends", ""),
    ("Starts", "starts", ",ends\n1,,basic,active,,\n1,,travel,active,2027-02-01,"),
    ("Start Date", "starts", "\n1,,basic,active,\n1,,travel,active,2027-02-01"),
  )

  billed = "line,family,bundle,status,{written}{rest}"
  with_example(() => {
    for options in ["--as-of 2027-01-08", ""] {
      expect_stopped(
        run_on(billed, network_of([("1", on_basic)]), options),
        "billing: the heading \"{written}\" should be \"{expected}\"",
      )
    }
  })
}

test "swapping --network and --repairs stops the run, and leaves both files" with scenarios {
  list =
    "step,line,action,feature,amount,pool,cause" + each("\n1,555-0641,off,roaming,,,stray\n", "")
  with_example(() => {
    write_file("repairs", list)
    expect run_command("--catalog catalog --billing billing --network repairs --repairs network")
      == CommandResult { exit_code: 2, stderr: "linecheck: repairs: {looks_like_list}\n" }
    expect read_file("network") == fixtures.network_file and read_file("repairs") == list
  })
}

test "no list that a run saves can take an input's place" (seed: u64) with scenarios {
  var rng = random.new(seed)
  billed = export_of(edit rng, fixtures.billing_file, random_rows(edit rng, fixtures.billing_file))
  live = export_of(edit rng, fixtures.network_file, random_rows(edit rng, fixtures.network_file))
  files: List<Text> = ["catalog", "billing", "network", "repairs"]
  with_example(() => {
    expect run_on(billed, live).exit_code <= 1
    before = files.map(file => read_file(file))
    for input in files[..3] {
      others = inputs.replace("--{input} {input}", "--{input} repairs")
      result = run_command("{others} --repairs {input}")
      expect result.exit_code == 2 and result.stdout == ""
      expect result.stderr.starts_with("linecheck: repairs: ")
      expect files.map(file => read_file(file)) == before
    }
  })
}

// `end_date` is beside the real `ends`, and `restarts` is another word. The network has only two of
// a repair list's three columns, and has a feature that's really called `fax,old`.
test "headings and kept names that only resemble refused ones are read as they are" with scenarios {
  billed = """
    line,family,bundle,status,ends,end_date,restarts
    555-0651,,basic,ended,2027-01-31,2026-12-15,2
    """
  live = """
    line,feature,amount,pool,action,cause
    555-0651,sms,,,set,sale
    555-0651,data,,,set,sale
    555-0651,data_gb,2,,set,sale
    555-0651,"fax,old",,,set,test
    555-0651,hotspot,,,set,test
    """
  with_example(() => {
    expect run_on(billed, live, "--as-of 2027-01-08 --keep fax,old --keep telex --keep telex")
      == CommandResult {
        stdout: "555-0651: to repair\n  1. switch off hotspot (stray: no purchase grants it)\n"
          + "1 line: 0 right, 1 to repair in 1 step, 0 held\n",
      }
  })
}
