// Billing's dates, and the day that's judged.
import time { Date }
import server/scenarios { CommandResult, read_file, run_command }
import ../fixtures { dated_billing_of, dated_columns, network_of, on_basic, on_plus }
import ../term { SettleDays }
import ./harness { command, expect_stopped, network_on_plus, run_on, with_example }

// Three customers whose plans change on 2027-02-01.
fn run_on_plan_changes(options: Str) -> CommandResult {
  billed = dated_billing_of("""
    555-0401,,plus,ended,2026-03-01,2027-01-31
    555-0401,,basic,active,2027-02-01,
    555-0402,,basic,active,,2027-01-31
    555-0402,,plus,active,2027-02-01,9999-12-31
    555-0403,,basic,active,,
    555-0403,,no_data,active,2027-02-01,
    """)
  live = network_of([("555-0401", on_plus), ("555-0402", on_plus), ("555-0403", on_basic)])
  run_on(billed, live, options)
}

test "the day before a plan change, the old plan is paid for and the new one is early"
    with scenarios {
  report = """
    555-0402: to repair
      1. adjust data_gb from 10 to 2 (early: plus starts on 2027-02-01)
      2. switch off hotspot (early: plus starts on 2027-02-01)
      3. switch off roaming (early: plus starts on 2027-02-01)
    3 lines: 2 right, 1 to repair in 3 steps, 0 held

    """
  with_example(() => {
    expect run_on_plan_changes("--as-of 2027-01-31 --billing-rows 6")
      == CommandResult { stdout: report }
    expect read_file("repairs") == """
      step,line,action,feature,amount,pool,cause
      1,555-0402,adjust,data_gb,2,,early
      2,555-0402,off,hotspot,,,early
      3,555-0402,off,roaming,,,early

      """
  })
}

test "a plan change counts from its first day" with scenarios {
  report = """
    555-0401: to repair
      1. adjust data_gb from 10 to 2 (half-finished plan change: bought with basic, and formerly with plus)
      2. switch off hotspot (half-finished plan change: left over from plus)
      3. switch off roaming (half-finished plan change: left over from plus)
    555-0403: held for a person
      no_data excludes data, which basic grants
    3 lines: 1 right, 1 to repair in 3 steps, 1 held

    """
  with_example(() => {
    expect run_on_plan_changes("--as-of 2027-02-01")
      == CommandResult { exit_code: 1, stdout: report }
  })
}

test "a date in billing needs --as-of" with scenarios {
  message = "billing: line 2: this row has a date, so --as-of is needed"
  with_example(() => {
    expect_stopped(run_on_plan_changes(""), message)
    for row in ["1,,plus,active,2027-01-08,", "1,,plus,ended,,2027-01-08"] {
      expect_stopped(run_on(dated_billing_of(row), network_on_plus), message)
    }
  })
}

test "blank dates set no limit, and either column may be missing" with scenarios {
  (billed, options) = each(
    ("{dated_columns}\n555-0301,,plus,active, ,\"\"", ""),
    ("ends,line,family,bundle,status\n 2027-01-08 ,555-0301,,plus,ended", "--as-of 2027-01-08"),
    ("line,family,bundle,status,starts\n555-0301,,plus,active,2027-01-08", "--as-of 2027-01-08"),
  )

  with_example(() => {
    expect run_on(billed, network_on_plus, options)
      == CommandResult { stdout: "1 line: 1 right, 0 to repair in 0 steps, 0 held\n" }
  })
}

test "a date has to be a real day, written as YYYY-MM-DD" with scenarios {
  date = each(
    "2027-02-29",
    "2100-02-29",
    "2027-04-31",
    "2027-13-01",
    "0000-00-00",
    "2027-1-8",
    "20270108",
    "08/01/2027",
    "+027-01-08",
    "10000-01-01",
    "2027-01-08T00:00:00Z",
    "2027-01-08 00:00:00",
  )
  rows = "555-0441,,basic,active,,\n555-0441,,travel,active,"
  with_example(() => {
    for (column, cells) in [("starts", "{date},"), ("ends", ",{date}")] {
      expect_stopped(
        run_on("{dated_columns}\n{rows}{cells}", network_on_plus, "--as-of 2027-01-08"),
        "billing: line 3: {column} isn't a real day, written as YYYY-MM-DD",
      )
    }

    expect_stopped(
      run_on(fixtures.billing_file, fixtures.network_file, "--as-of '{date}'"),
      "--as-of must be a date, such as 2026-01-02 (see --help)",
    )
  })
}

test "a row can't end before it starts" with scenarios {
  billed = dated_billing_of("555-0451,,basic,{each("active", "ended")},2027-01-08,2027-01-07")
  with_example(() => {
    result = run_on(billed, network_on_plus, "--as-of 2027-01-08")
    expect_stopped(result, "billing: line 2: ends is before starts")
  })
}

test "with no dates in billing, the day and the wait change nothing" (day: Date, days: SettleDays)
    with scenarios {
  with_example(() => {
    expect run_command("{command} --as-of {day} --settle {days}")
      == CommandResult { exit_code: 1, stdout: fixtures.report_file }
    expect read_file("repairs") == fixtures.repairs_file
  })
}
