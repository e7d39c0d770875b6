// Lines that get no steps, since they're suspended or waiting.
import server/scenarios { CommandResult, read_file, run_command }
import ../fixtures { billing_of, dated_billing_of, network_of, on_basic, on_plus }
import ./harness { command, expect_stopped, network_on_plus, run_on, with_example }

test "a suspended line gets no steps, and a shared row suspends its family" with scenarios {
  billed = billing_of("""
    555-0421,lee,basic,suspended
    555-0421,lee,family_20,active
    555-0422,lee,basic,active
    555-0423,kim,basic,active
    555-0423,kim,family_20,suspended
    555-0424,kim,basic,active
    555-0425,,plus,suspended
    555-0425,,travel,active
    """)
  live = network_of([
    ("555-0421", "data_bar"),
    ("555-0422", on_basic),
    ("555-0423", on_basic),
    ("555-0424", "{on_basic} family_gb=20@kim"),
    ("555-0425", on_plus),
  ])
  report = """
    555-0421: suspended
    555-0422: to repair
      1. switch on family_gb at 20 in pool lee (half-finished plan change: bought with family_20)
    555-0423: suspended
    555-0424: suspended
      still on: family_gb
    555-0425: suspended
      still on: data, data_gb, hotspot, sms
    5 lines: 0 right, 1 to repair in 1 step, 0 held, 4 suspended

    """
  with_example(() => {
    expect run_on(billed, live) == CommandResult { stdout: report }
    expect read_file("repairs")
      == "step,line,action,feature,amount,pool,cause\n1,555-0422,on,family_gb,20,lee,plan_change\n"
  })
}

test "a line that would get steps waits for a change that's near" with scenarios {
  billed = dated_billing_of("""
    555-0411,,basic,active,,
    555-0411,,travel,active,,2028-02-27
    555-0412,,basic,active,,
    555-0412,,travel,active,,2028-02-28
    555-0413,,basic,active,2028-03-01,
    555-0413,,travel,active,2028-03-02,
    555-0414,,basic,active,,
    555-0414,,plus,active,2028-04-01,
    555-0414,,travel,active,2028-03-03,
    555-0415,lee,basic,active,,
    555-0415,lee,family_20,active,2028-03-01,
    555-0416,lee,basic,active,,
    """)
  roaming = "{on_basic} roaming"
  live = network_of([
    ("555-0411", roaming),
    ("555-0412", roaming),
    ("555-0413", roaming),
    ("555-0414", roaming),
    ("555-0415", "{on_basic} family_gb=20@lee"),
    ("555-0416", on_basic),
  ])
  report = """
    555-0411: to repair
      1. switch off roaming (half-finished plan change: left over from travel)
    555-0412: waiting for a change on 2028-02-29
    555-0413: waiting for a change on 2028-03-02
    555-0414: to repair
      2. switch off roaming (early: travel starts on 2028-03-03)
    555-0416: waiting for a change on 2028-03-01
    6 lines: 1 right, 2 to repair in 2 steps, 0 held, 3 waiting

    """
  with_example(() => {
    expect run_on(billed, live, "--as-of 2028-03-01 --settle 2") == CommandResult { stdout: report }
  })
}

test "held comes before suspended, and suspended before waiting" with scenarios {
  billed = dated_billing_of("""
    555-0431,,basic,suspended,,
    555-0431,,no_data,active,2027-01-08,
    555-0432,,basic,suspended,2027-01-08,
    555-0433,,basic,active,,
    555-0433,,travel,suspended,,2026-11-30
    555-0434,,basic,active,2027-01-08,
    555-0435,lee,basic,active,,2027-05-31
    555-0435,kim,next_years_plan,active,2027-06-01,
    555-0436,,classic_voice,active,2027-03-01,
    """)
  live = network_of([
    ("555-0431", on_basic),
    ("555-0433", "{on_basic} roaming"),
    ("555-0435", on_basic),
    ("555-0436", "voice_3g"),
  ])
  report = """
    555-0431: held for a person
      no_data excludes data, which basic grants
    555-0432: suspended
    555-0433: to repair
      1. switch off roaming (half-finished plan change: left over from travel)
    555-0434: waiting for a change on 2027-01-08
    555-0436: to repair
      2. switch off voice_3g (early: classic_voice starts on 2027-03-01)
    6 lines: 1 right, 2 to repair in 2 steps, 1 held, 1 suspended, 1 waiting

    """
  with_example(() => {
    expect run_on(billed, live, "--as-of 2027-01-08 --settle 1")
      == CommandResult { exit_code: 1, stdout: report }
  })
}

test "a line waits at the edges of the calendar, and of the longest wait" with scenarios {
  (dates, as_of, change) = each(
    (",9999-12-31", "9999-12-31", "10000-01-01"),
    (",9999-12-30", "9999-12-31", "9999-12-31"),
    ("0000-01-01,", "0000-01-01", "0000-01-01"),
    ("2026-01-09,2028-01-07", "2027-01-08", "2026-01-09"),
    ("2026-01-09,2028-01-06", "2027-01-08", "2028-01-07"),
  )

  with_example(() => {
    billed = dated_billing_of("555-0301,,basic,active,{dates}")
    expect run_on(billed, network_on_plus, "--as-of {as_of} --settle 365") == CommandResult {
      stdout: "555-0301: waiting for a change on {change}\n"
        + "1 line: 0 right, 0 to repair in 0 steps, 0 held, 1 waiting\n",
    }
  })
}

test "--settle needs --as-of, and a whole number from 0 to 365" with scenarios {
  with_example(() => {
    help = run_command("--help").stdout
    expect help.contains("--as-of DATE") and help.contains("--settle DAYS")
    for days in [0, 2] {
      expect_stopped(
        run_command("{command} --settle {days}"),
        "--settle needs --as-of (see --help)",
      )
    }

    for days in ["-1", "366", "1.5", "1e1", "2d", "''", ""] {
      result = run_command("{command} --as-of 2027-01-08 --settle {days}")
      expect result.exit_code == 2 and result.stdout == "" and result.stderr.contains("--settle")
      expect read_file("repairs") == "an earlier list"
    }
  })
}
