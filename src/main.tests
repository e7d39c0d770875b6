// These tests run the real main on a simulated machine.
import json
import random { Rng }
import server/scenarios {
  CommandResult, check_all_or_nothing, check_concurrent, read_file, run_command, start_command,
  write_file,
}
import shlex
import ./fixtures { billing_of, dated_billing_of, dated_columns, network_of, on_basic, on_plus }

const inputs = "--catalog catalog --billing billing --network network"
const command = "{inputs} --repairs repairs"

fn with_example(scene: fn()) {
  scenarios.run(
    main,
    autostart: false,
    files: [
      ("catalog", fixtures.catalog_file),
      ("billing", fixtures.billing_file),
      ("network", fixtures.network_file),
      ("repairs", "an earlier list"),
    ],
    scene,
  )
}

test "the example saves its repairs, and exits with 1 for its held line" with scenarios {
  with_example(() => {
    expect run_command(command) == CommandResult { exit_code: 1, stdout: fixtures.report_file }
    expect read_file("repairs") == fixtures.repairs_file
  })
}

test "it exits with 0 if no line is held, and reads a spreadsheet's export" with scenarios {
  with_example(() => {
    write_file(
      "billing",
      "\u{feff}status, line,family,bundle,note\r\nactive,1,,classic_voice,x\r\n",
    )
    write_file("network", "line,feature,amount,pool\n1,voice_3g,,")
    expect run_command(command)
      == CommandResult { stdout: "1 line: 1 right, 0 to repair in 0 steps, 0 held\n" }
    expect read_file("repairs") == "step,line,action,feature,amount,pool,cause\n"
  })
}

test "bad input is named, and nothing is saved" with scenarios {
  (file, text, message) = each(
    (
      "catalog",
      `{"features": {}, "bundles": {"a": {"grants": ["b"]}}}`,
      "bundle a: b isn't among the catalog's features",
    ),
    (
      "catalog",
      fixtures.catalog_with([`"solo": {"allowances": {"family_gb": 5}}`]),
      "bundle solo: family_gb is a pool, so the bundle has to be shared",
    ),
    ("billing", "", "the header has no column named line"),
    (
      "network",
      "line,feature,amount,pool\n1,a,,\n1,a,2,\n",
      "line 3: 1 already has another setting for a",
    ),
    (
      "network",
      network_of([("555-0771", on_basic), ("555-0771", "data_gb=7")]),
      "line 5: 555-0771 already has another setting for data_gb",
    ),
  )

  with_example(() => {
    write_file(file, text)
    expect run_command(command)
      == CommandResult { exit_code: 2, stderr: "linecheck: {file}: {message}\n" }
    expect read_file("repairs") == "an earlier list"
  })
}

test "mistakes on the command line" with scenarios {
  with_example(() => {
    expect run_command("--help").stdout.contains("usage")
    expect run_command(inputs).exit_code == 2
    expect run_command(command.replace("--billing billing", "--billing x"))
      == CommandResult { exit_code: 2, stderr: "linecheck: x: no such file or folder\n" }
    expect run_command("{inputs} --repairs ./network") == CommandResult {
      exit_code: 2,
      stderr: "linecheck: network: --repairs would overwrite this input\n",
    }

    expect run_command("{inputs} --repairs nowhere/repairs").exit_code == 3
  })
}

test "whatever fails, there's never half a repair list" with scenarios {
  with_example(() => check_all_or_nothing(command))
}

test "two runs at once leave one whole list" with scenarios {
  with_example(() => {
    write_file("other", network_of([]))
    check_concurrent(command, command.replace("--network network", "--network other"))
  })
}

test "the list is saved even if nobody reads the report" with scenarios {
  with_example(() => {
    process = start_command(command)
    process.close_output()
    expect process.wait_for_exit(1m) == 141
    expect read_file("repairs") == fixtures.repairs_file
  })
}

// Changes one byte of one input, or cuts it short there.
test "damaged input causes no panic" (file: u8, position: u16, new_byte: u8?) {
  var texts: List<Text> = [fixtures.catalog_file, fixtures.billing_file, fixtures.network_file]
  var damaged = copy texts[file % 3].bytes
  at = Int(position) % damaged.size
  if new_byte is some(byte) { damaged[at] = byte } else { damaged.truncate(at) }
  texts[file % 3] = damaged.utf8_lossy()

  offers = catalog.parse(texts[0]) catch _ { return }
  billed = billing.parse(texts[1], offers) catch _ { return }
  live = network.parse(texts[2]) catch _ { return }
  expect audit.run(billed, live).report.ends_with(" held\n")
}

// Line 555-0301 has moved from basic to plus, and the network is right.
const cut_billing = billing_of("555-0301,,basic,ended")
const whole_billing = billing_of("555-0301,,basic,ended 555-0301,,plus,active")
const plus_network = network_of([("555-0301", on_plus)])

fn run_on(billed: Str, live: Str, options: Str = "") -> CommandResult {
  write_file("billing", billed)
  write_file("network", live)
  run_command("{command} {options}")
}

// The run printed no report, and left the earlier list as it was.
fn expect_stopped(result: CommandResult, message: Str) {
  expect result == CommandResult { exit_code: 2, stderr: "linecheck: {message}\n" }
  expect read_file("repairs") == "an earlier list"
}

test "an export with too few rows, or too many, stops the run" with scenarios {
  (billed, counts, message) = each(
    (cut_billing, "--billing-rows 2", "billing: expected 2 rows, found 1"),
    (whole_billing, "--billing-rows 1 --network-rows 5", "billing: expected 1 row, found 2"),
    (whole_billing, "--network-rows 6", "network: expected 6 rows, found 5"),
    (whole_billing, "--network-rows 0", "network: expected 0 rows, found 5"),
    (whole_billing, "--billing-rows 1200", "billing: expected 1200 rows, found 2"),
  )

  with_example(() => expect_stopped(run_on(billed, plus_network, counts), message))
}

test "a count has to be a whole number from 0 up" with scenarios {
  option = each("--billing-rows", "--network-rows")
  with_example(() => {
    expect run_command("--help").stdout.contains("{option} N")
    for value in ["-1", "1.5", "1e1", "1,000", "two", "''", ""] {
      result = run_command("{command} {option} {value}")
      expect result.exit_code == 2 and result.stdout == "" and result.stderr.contains(option)
      expect read_file("repairs") == "an earlier list"
    }
  })
}

test "repeats count, empty lines don't, and a row may span lines" with scenarios {
  family = "حسن\u{200c}زاده"
  billed = """
    line,family,bundle,status,note
    +1 555-0302,{family},plus,ended,"moved,
    see letter"

    +1 555-0302,{family},basic,active,
    +1 555-0302,{family},family_20,active,


    """
  live = """
    line,feature,amount,pool
    +1 555-0302,sms,,
    +1 555-0302,sms,,
    +1 555-0302,data,,
    +1 555-0302,data_gb,2,
    """
  with_example(() => {
    expect run_on(billed, live, "--billing-rows 3 --network-rows 4") == CommandResult {
      stdout: "+1 555-0302: to repair\n"
        + "  1. switch on family_gb at 20 in pool {family} "
        + "(half-finished plan change: bought with family_20)\n"
        + "1 line: 0 right, 1 to repair in 1 step, 0 held\n",
    }
  })
}

test "with the right counts, a line that has really ended is switched off" with scenarios {
  billed = billing_of("555-0303,,classic_voice,ended")
  live = network_of([("555-0303", "voice_3g")])
  with_example(() => {
    expect run_on(billed, live, "--billing-rows 1 --network-rows 1") == CommandResult {
      stdout: "555-0303: to repair\n"
        + "  1. switch off voice_3g (half-finished plan change: left over from classic_voice)\n"
        + "1 line: 0 right, 1 to repair in 1 step, 0 held\n",
    }
  })
}

test "a count of 0 is right for an export that has only its heading" with scenarios {
  with_example(() => {
    expect run_on(billing_of(""), plus_network, "--billing-rows 0 --network-rows 5")
      == CommandResult {
        exit_code: 1,
        stdout: "555-0301: held for a person\n  billing has no record of this line\n"
          + "1 line: 0 right, 0 to repair in 0 steps, 1 held\n",
      }
  })
}

// Picks rows from an example, so some are repeats. Each gains a note, which may span lines, and
// may follow an empty line.
fn random_rows(edit rng: Rng, example: Str) -> List<Text> {
  rows = example.lines()[1..]
  List.filled_by(rng.below(6), _ => {
    note = ["", "x", "\"moved,\n\nsee letter\""][rng.below(3)]
    "\n".repeat(rng.below(2)) + "{note},{rows[rng.below(rows.size)]}"
  })
}

fn export_of(edit rng: Rng, example: Str, rows: [Text]) -> Text {
  text = (["note,{example.lines()[0]}"] + rows).join("\n") + "\n".repeat(rng.below(3))
  text.replace("\n", ["\n", "\r\n"][rng.below(2)])
}

test "a right count changes nothing, and any other stops the run" (seed: u64) with scenarios {
  var rng = random.new(seed)
  billing_rows = random_rows(edit rng, fixtures.billing_file)
  network_rows = random_rows(edit rng, fixtures.network_file)
  billed = export_of(edit rng, fixtures.billing_file, billing_rows)
  live = export_of(edit rng, fixtures.network_file, network_rows)
  counts = [("billing", billing_rows.size), ("network", network_rows.size)]
  right = counts.map(((file, count)) => "--{file}-rows {count}")

  with_example(() => {
    for at, (file, found) in counts {
      for expected in max(found - 1, 0)..=found + 1 {
        if expected == found { continue }
        other = ["", right[1 - at]][rng.below(2)]
        expect_stopped(
          run_on(billed, live, "--{file}-rows {expected} {other}"),
          "{file}: expected {expected.with_noun("row", "rows")}, found {found}",
        )
      }
    }

    uncounted = (run_on(billed, live), read_file("repairs"))
    expect uncounted.0.exit_code <= 1
    for options in right + [right.join(" ")] {
      write_file("repairs", "an earlier list")
      expect (run_on(billed, live, options), read_file("repairs")) == uncounted
    }
  })
}

test "with both counts, a cut anywhere before the last cell stops the run" with scenarios {
  counts = "--billing-rows 2 --network-rows 5"
  with_example(() => {
    for (file, whole) in [("billing", whole_billing), ("network", plus_network)] {
      expect run_on(whole_billing, plus_network, counts)
        == CommandResult { stdout: "1 line: 1 right, 0 to repair in 0 steps, 0 held\n" }
      write_file("repairs", "an earlier list")
      for size in 0..=whole.cut_last(',').0.size {
        write_file(file, whole.first_bytes(size))
        result = run_command("{command} {counts}")
        expect result.exit_code == 2 and result.stdout == ""
        expect result.stderr.starts_with("linecheck: {file}: ")
        expect read_file("repairs") == "an earlier list"
      }
    }
  })
}

test "a number that only looks the same stops the run" with scenarios {
  (billed, live, message) = each(
    (
      cut_billing + "555-0301\u{200b},,plus,active\n",
      plus_network,
      "billing: line 3: a line's name has U+200B, which isn't printable ASCII",
    ),
    (
      whole_billing,
      plus_network.replace("555-0301,hotspot", "555\u{2011}0301,hotspot"),
      "network: line 4: a line's name has U+2011, which isn't printable ASCII",
    ),
  )

  with_example(() => expect_stopped(run_on(billed, live), message))
}

// Puts the character into a line's name in the last row of one export, and expects it to be named.
fn expect_refused_in_name(char: Char, position: u8) {
  at = Int(position) % 9
  name = "555-0301".first_bytes(at) + "{char}" + "555-0301".last_bytes(8 - at)
  code = Int(char).hex(4).upper_ascii()
  reason = "a line's name has U+{code}, which isn't printable ASCII"
  expect_stopped(
    run_on(whole_billing + "\n\"{name}\",,travel,active\n", plus_network),
    "billing: line 5: {reason}",
  )
  expect_stopped(
    run_on(whole_billing, plus_network + "\"{name}\",fax,,\n"),
    "network: line 7: {reason}",
  )
}

test "any character beyond ~ is refused, anywhere in a line's name" (char: Char, position: u8)
    with scenarios {
  if char > '~' { with_example(() => expect_refused_in_name(char, position)) }
}

test "so are control characters, and those at the edges of each size" with scenarios {
  char: Char =
    each('\u{0}', '\t', '\n', '\u{1f}', '\u{7f}', '\u{80}', '\u{a0}', '\u{feff}', '\u{10ffff}')
  with_example(() => expect_refused_in_name(char, 3))
}

test "the message gives the first such character, and the row's line in the file" with scenarios {
  billed = "note, line ,family,bundle,status\n\"a\nb\",1,,plus,ended\né,\t1\u{2011}2\u{200b} ,,plus,active\n"
  with_example(
    () => expect_stopped(
      run_on(billed, plus_network),
      "billing: line 4: a line's name has U+2011, which isn't printable ASCII",
    )
  )
}

// Three customers whose plans change on 2027-02-01.
fn run_on_plan_changes(options: Str) -> CommandResult {
  billed = dated_billing_of("""
    555-0401,,plus,ended,2026-03-01,2027-01-31
    555-0401,,basic,active,2027-02-01,
    555-0402,,basic,active,,2027-01-31
    555-0402,,plus,active,2027-02-01,9999-12-31
    555-0403,,basic,active,,
    555-0403,,no_data,active,2027-02-01,
    """)
  live = network_of([("555-0401", on_plus), ("555-0402", on_plus), ("555-0403", on_basic)])
  run_on(billed, live, options)
}

test "the day before a plan change, the old plan is paid for and the new one is early"
    with scenarios {
  report = """
    555-0402: to repair
      1. adjust data_gb from 10 to 2 (early: plus starts on 2027-02-01)
      2. switch off hotspot (early: plus starts on 2027-02-01)
      3. switch off roaming (early: plus starts on 2027-02-01)
    3 lines: 2 right, 1 to repair in 3 steps, 0 held

    """
  with_example(() => {
    expect run_on_plan_changes("--as-of 2027-01-31 --billing-rows 6")
      == CommandResult { stdout: report }
    expect read_file("repairs") == """
      step,line,action,feature,amount,pool,cause
      1,555-0402,adjust,data_gb,2,,early
      2,555-0402,off,hotspot,,,early
      3,555-0402,off,roaming,,,early

      """
  })
}

test "a plan change counts from its first day" with scenarios {
  report = """
    555-0401: to repair
      1. adjust data_gb from 10 to 2 (half-finished plan change: bought with basic, and formerly with plus)
      2. switch off hotspot (half-finished plan change: left over from plus)
      3. switch off roaming (half-finished plan change: left over from plus)
    555-0403: held for a person
      no_data excludes data, which basic grants
    3 lines: 1 right, 1 to repair in 3 steps, 1 held

    """
  with_example(() => {
    expect run_on_plan_changes("--as-of 2027-02-01")
      == CommandResult { exit_code: 1, stdout: report }
  })
}

test "a date in billing needs --as-of" with scenarios {
  message = "billing: line 2: this row has a date, so --as-of is needed"
  with_example(() => {
    expect_stopped(run_on_plan_changes(""), message)
    for row in ["1,,plus,active,2027-01-08,", "1,,plus,ended,,2027-01-08"] {
      expect_stopped(run_on(dated_billing_of(row), plus_network), message)
    }
  })
}

test "blank dates set no limit, and either column may be missing" with scenarios {
  (billed, options) = each(
    ("{dated_columns}\n555-0301,,plus,active, ,\"\"", ""),
    ("ends,line,family,bundle,status\n 2027-01-08 ,555-0301,,plus,ended", "--as-of 2027-01-08"),
    ("line,family,bundle,status,starts\n555-0301,,plus,active,2027-01-08", "--as-of 2027-01-08"),
  )

  with_example(() => {
    expect run_on(billed, plus_network, options)
      == CommandResult { stdout: "1 line: 1 right, 0 to repair in 0 steps, 0 held\n" }
  })
}

test "a date has to be a real day, written as YYYY-MM-DD" with scenarios {
  date = each(
    "2027-02-29",
    "2100-02-29",
    "2027-04-31",
    "2027-13-01",
    "0000-00-00",
    "2027-1-8",
    "20270108",
    "08/01/2027",
    "+027-01-08",
    "10000-01-01",
    "2027-01-08T00:00:00Z",
    "2027-01-08 00:00:00",
  )
  rows = "555-0441,,basic,active,,\n555-0441,,travel,active,"
  with_example(() => {
    for (column, cells) in [("starts", "{date},"), ("ends", ",{date}")] {
      expect_stopped(
        run_on("{dated_columns}\n{rows}{cells}", plus_network, "--as-of 2027-01-08"),
        "billing: line 3: {column} isn't a real day, written as YYYY-MM-DD",
      )
    }

    expect_stopped(
      run_on(whole_billing, plus_network, "--as-of '{date}'"),
      "--as-of must be a date, such as 2026-01-02 (see --help)",
    )
  })
}

test "a row can't end before it starts" with scenarios {
  billed = dated_billing_of("555-0451,,basic,{each("active", "ended")},2027-01-08,2027-01-07")
  with_example(() => {
    result = run_on(billed, plus_network, "--as-of 2027-01-08")
    expect_stopped(result, "billing: line 2: ends is before starts")
  })
}

test "a date column can't be there twice, even with no rows" with scenarios {
  billed = "line,family,bundle,status,starts,ends, {each("starts", "ends")}\n"
  with_example(() => {
    expect_stopped(
      run_on(billed, plus_network),
      "billing: two columns have the same name, on line 1",
    )
  })
}

test "a suspended line gets no steps, and a shared row suspends its family" with scenarios {
  billed = billing_of("""
    555-0421,lee,basic,suspended
    555-0421,lee,family_20,active
    555-0422,lee,basic,active
    555-0423,kim,basic,active
    555-0423,kim,family_20,suspended
    555-0424,kim,basic,active
    555-0425,,plus,suspended
    555-0425,,travel,active
    """)
  live = network_of([
    ("555-0421", "data_bar"),
    ("555-0422", on_basic),
    ("555-0423", on_basic),
    ("555-0424", "{on_basic} family_gb=20@kim"),
    ("555-0425", on_plus),
  ])
  report = """
    555-0421: suspended
    555-0422: to repair
      1. switch on family_gb at 20 in pool lee (half-finished plan change: bought with family_20)
    555-0423: suspended
    555-0424: suspended
      still on: family_gb
    555-0425: suspended
      still on: data, data_gb, hotspot, sms
    5 lines: 0 right, 1 to repair in 1 step, 0 held, 4 suspended

    """
  with_example(() => {
    expect run_on(billed, live) == CommandResult { stdout: report }
    expect read_file("repairs")
      == "step,line,action,feature,amount,pool,cause\n1,555-0422,on,family_gb,20,lee,plan_change\n"
  })
}

test "a line that would get steps waits for a change that's near" with scenarios {
  billed = dated_billing_of("""
    555-0411,,basic,active,,
    555-0411,,travel,active,,2028-02-27
    555-0412,,basic,active,,
    555-0412,,travel,active,,2028-02-28
    555-0413,,basic,active,2028-03-01,
    555-0413,,travel,active,2028-03-02,
    555-0414,,basic,active,,
    555-0414,,plus,active,2028-04-01,
    555-0414,,travel,active,2028-03-03,
    555-0415,lee,basic,active,,
    555-0415,lee,family_20,active,2028-03-01,
    555-0416,lee,basic,active,,
    """)
  roaming = "{on_basic} roaming"
  live = network_of([
    ("555-0411", roaming),
    ("555-0412", roaming),
    ("555-0413", roaming),
    ("555-0414", roaming),
    ("555-0415", "{on_basic} family_gb=20@lee"),
    ("555-0416", on_basic),
  ])
  report = """
    555-0411: to repair
      1. switch off roaming (half-finished plan change: left over from travel)
    555-0412: waiting for a change on 2028-02-29
    555-0413: waiting for a change on 2028-03-02
    555-0414: to repair
      2. switch off roaming (early: travel starts on 2028-03-03)
    555-0416: waiting for a change on 2028-03-01
    6 lines: 1 right, 2 to repair in 2 steps, 0 held, 3 waiting

    """
  with_example(() => {
    expect run_on(billed, live, "--as-of 2028-03-01 --settle 2") == CommandResult { stdout: report }
  })
}

test "held comes before suspended, and suspended before waiting" with scenarios {
  billed = dated_billing_of("""
    555-0431,,basic,suspended,,
    555-0431,,no_data,active,2027-01-08,
    555-0432,,basic,suspended,2027-01-08,
    555-0433,,basic,active,,
    555-0433,,travel,suspended,,2026-11-30
    555-0434,,basic,active,2027-01-08,
    555-0435,lee,basic,active,,2027-05-31
    555-0435,kim,next_years_plan,active,2027-06-01,
    555-0436,,classic_voice,active,2027-03-01,
    """)
  live = network_of([
    ("555-0431", on_basic),
    ("555-0433", "{on_basic} roaming"),
    ("555-0435", on_basic),
    ("555-0436", "voice_3g"),
  ])
  report = """
    555-0431: held for a person
      no_data excludes data, which basic grants
    555-0432: suspended
    555-0433: to repair
      1. switch off roaming (half-finished plan change: left over from travel)
    555-0434: waiting for a change on 2027-01-08
    555-0436: to repair
      2. switch off voice_3g (early: classic_voice starts on 2027-03-01)
    6 lines: 1 right, 2 to repair in 2 steps, 1 held, 1 suspended, 1 waiting

    """
  with_example(() => {
    expect run_on(billed, live, "--as-of 2027-01-08 --settle 1")
      == CommandResult { exit_code: 1, stdout: report }
  })
}

test "a line waits at the edges of the calendar, and of the longest wait" with scenarios {
  (dates, as_of, change) = each(
    (",9999-12-31", "9999-12-31", "10000-01-01"),
    (",9999-12-30", "9999-12-31", "9999-12-31"),
    ("0000-01-01,", "0000-01-01", "0000-01-01"),
    ("2026-01-09,2028-01-07", "2027-01-08", "2026-01-09"),
    ("2026-01-09,2028-01-06", "2027-01-08", "2028-01-07"),
  )

  with_example(() => {
    billed = dated_billing_of("555-0301,,basic,active,{dates}")
    expect run_on(billed, plus_network, "--as-of {as_of} --settle 365") == CommandResult {
      stdout: "555-0301: waiting for a change on {change}\n"
        + "1 line: 0 right, 0 to repair in 0 steps, 0 held, 1 waiting\n",
    }
  })
}

test "--settle needs --as-of, and a whole number from 0 to 365" with scenarios {
  with_example(() => {
    help = run_command("--help").stdout
    expect help.contains("--as-of DATE") and help.contains("--settle DAYS")
    for days in [0, 2] {
      expect_stopped(
        run_command("{command} --settle {days}"),
        "--settle needs --as-of (see --help)",
      )
    }

    for days in ["-1", "366", "1.5", "1e1", "2d", "''", ""] {
      result = run_command("{command} --as-of 2027-01-08 --settle {days}")
      expect result.exit_code == 2 and result.stdout == "" and result.stderr.contains("--settle")
      expect read_file("repairs") == "an earlier list"
    }
  })
}

test "with no dates in billing, the day and the wait change nothing" (day: Date, days: SettleDays)
    with scenarios {
  with_example(() => {
    expect run_command("{command} --as-of {day} --settle {days}")
      == CommandResult { exit_code: 1, stdout: fixtures.report_file }
    expect read_file("repairs") == fixtures.repairs_file
  })
}

test "features that billing doesn't manage are kept, with no gap in the steps" with scenarios {
  billed = billing_of("555-0501,,basic,active 555-0502,,basic,active 555-0503,,basic,active")
  live = network_of([
    ("555-0501", "{on_basic} emergency_calls voicemail"),
    ("555-0502", "{on_basic} emergency_calls fax voicemail"),
    ("555-0503", "data data_gb=2 emergency_calls"),
  ])
  report = """
    555-0502: to repair
      1. switch off fax (stray: no purchase grants it)
    555-0503: to repair
      2. switch on sms (half-finished plan change: bought with basic)
    3 lines: 1 right, 2 to repair in 2 steps, 0 held

    """
  with_example(() => {
    expect run_on(billed, live, "--keep emergency_calls --keep voicemail")
      == CommandResult { stdout: report }
    expect read_file("repairs") == """
      step,line,action,feature,amount,pool,cause
      1,555-0502,off,fax,,,stray
      2,555-0503,on,sms,,,plan_change

      """
  })
}

test "a leftover or a pool is kept as it is, and one that's off stays off" with scenarios {
  billed = billing_of("""
    555-0511,,plus,ended
    555-0511,,basic,active
    555-0512,,basic,active
    555-0513,,basic,active
    """)
  live = network_of([
    ("555-0511", on_plus),
    ("555-0512", "{on_basic} roaming family_gb=20@lee"),
    ("555-0513", on_basic),
  ])
  report = """
    555-0511: to repair
      1. adjust data_gb from 10 to 2 (half-finished plan change: bought with basic, and formerly with plus)
      2. switch off hotspot (half-finished plan change: left over from plus)
    3 lines: 2 right, 1 to repair in 2 steps, 0 held

    """
  with_example(() => {
    expect run_on(billed, live, "--keep roaming --keep family_gb")
      == CommandResult { stdout: report }
  })
}

test "a kept feature that's paid for is switched on or adjusted" with scenarios {
  billed = billing_of("""
    555-0521,,basic,active
    555-0521,,travel,active
    555-0522,,basic,active
    555-0523,,plus,active
    """)
  live = network_of([
    ("555-0521", on_basic),
    ("555-0522", "sms data data_gb=7"),
    ("555-0523", "sms data hotspot roaming data_gb=2"),
  ])
  report = """
    555-0521: to repair
      1. switch on roaming (half-finished plan change: bought with travel)
    555-0522: to repair
      2. adjust data_gb from 7 to 2 (stray: the setting doesn't come from basic)
    555-0523: to repair
      3. adjust data_gb from 2 to 10 (half-finished plan change: bought with plus)
    3 lines: 0 right, 3 to repair in 3 steps, 0 held

    """
  with_example(() => {
    expect run_on(billed, live, "--keep roaming --keep data_gb") == CommandResult { stdout: report }
  })
}

test "a kept feature outlasts every subscription, but lifts no hold" with scenarios {
  billed = billing_of("555-0531,,classic_voice,ended 555-0532,,classic_voice,ended")
  live = network_of([
    ("555-0531", "voice_3g emergency_calls"),
    ("555-0532", "emergency_calls"),
    ("555-0533", "emergency_calls"),
  ])
  report = """
    555-0531: to repair
      1. switch off voice_3g (half-finished plan change: left over from classic_voice)
    555-0533: held for a person
      billing has no record of this line
    3 lines: 1 right, 1 to repair in 1 step, 1 held

    """
  with_example(() => {
    expect run_on(billed, live, "--keep emergency_calls")
      == CommandResult { exit_code: 1, stdout: report }
  })
}

test "a kept feature isn't early and makes no line wait, but is still on" with scenarios {
  billed = dated_billing_of("""
    555-0541,,basic,active,,
    555-0541,,travel,active,2027-01-09,
    555-0542,,basic,active,,
    555-0542,,travel,active,2027-01-09,
    555-0543,,plus,suspended,,
    555-0544,,basic,active,,2027-01-31
    555-0544,,plus,active,2027-02-01,
    """)
  live = network_of([
    ("555-0541", "{on_basic} roaming"),
    ("555-0542", "{on_basic} roaming hotspot"),
    ("555-0543", "roaming sms voicemail"),
    ("555-0544", "{on_basic} roaming hotspot"),
  ])
  report = """
    555-0542: waiting for a change on 2027-01-09
    555-0543: suspended
      still on: roaming, sms
    555-0544: to repair
      1. switch off hotspot (early: plus starts on 2027-02-01)
    4 lines: 1 right, 1 to repair in 1 step, 0 held, 1 suspended, 1 waiting

    """
  with_example(() => {
    expect run_on(billed, live, "--as-of 2027-01-08 --settle 2 --keep roaming --keep voicemail")
      == CommandResult { stdout: report }
  })
}

test "a kept name is matched exactly, and may be repeated or unknown" with scenarios {
  near_miss = each("Voicemail", "'voice mail'", "'voicemail;fax'")
  options = "--keep emergency_calls --keep {near_miss} --keep emergency_calls --keep telex"
  live = network_of([("555-0551", "{on_basic} emergency_calls voicemail")])
  with_example(() => {
    expect run_on(billing_of("555-0551,,basic,active"), live, options) == CommandResult {
      stdout: "555-0551: to repair\n  1. switch off voicemail (stray: no purchase grants it)\n"
        + "1 line: 0 right, 1 to repair in 1 step, 0 held\n",
    }
  })
}

test "--keep needs a name" with scenarios {
  live = network_of([("555-0561", "{on_basic} voicemail")])
  with_example(() => {
    expect run_command("--help").stdout.contains("--keep FEATURE")
    for empty in ["--keep ''", "--keep="] {
      expect_stopped(
        run_on(billing_of("555-0561,,basic,active"), live, "--keep voicemail {empty}"),
        not_a_name,
      )
    }
  })
}

test "a kept feature in a new one's way holds a line that would get steps" with scenarios {
  billed = dated_billing_of("""
    555-0571,,basic,active,,
    555-0571,,hd_voice,active,,
    555-0572,,basic,suspended,,
    555-0573,,basic,active,2027-01-08,
    555-0574,,basic,active,,
    """)
  live = network_of([
    ("555-0571", "voice_3g data_bar fax"),
    ("555-0572", "sms data_bar"),
    ("555-0573", "data_bar"),
    ("555-0574", "{on_basic} data_bar"),
  ])
  report = """
    555-0571: held for a person
      data can't come on beside what's kept: data_bar
      volte can't come on beside what's kept: voice_3g
    555-0572: suspended
      still on: sms
    555-0573: waiting for a change on 2027-01-08
    4 lines: 1 right, 0 to repair in 0 steps, 1 held, 1 suspended, 1 waiting

    """
  with_example(() => {
    expect run_on(billed, live, "--as-of 2027-01-08 --settle 1 --keep voice_3g --keep data_bar")
      == CommandResult { exit_code: 1, stdout: report }
    expect read_file("repairs") == "step,line,action,feature,amount,pool,cause\n"
  })
}

test "a heading that was meant for a date column stops the run" with scenarios {
  (written, expected, rest) = each(
    ("Ends", "ends", ",starts\n1,,basic,ended,2027-01-31,2026-01-01"),
    ("end", "ends", "\n1,,basic,ended,2027-01-31"),
    ("end_date", "ends", ""),
    ("Starts", "starts", ",ends\n1,,basic,active,,\n1,,travel,active,2027-02-01,"),
    ("Start Date", "starts", "\n1,,basic,active,\n1,,travel,active,2027-02-01"),
  )

  billed = "line,family,bundle,status,{written}{rest}"
  with_example(() => {
    for options in ["--as-of 2027-01-08", ""] {
      expect_stopped(
        run_on(billed, network_of([("1", on_basic)]), options),
        "billing: the heading \"{written}\" should be \"{expected}\"",
      )
    }
  })
}

const not_a_name = "--keep: can't be blank, padded or hold control characters (see --help)"

fn unknown_with_comma(name: Str) -> Text {
  "--keep {name}: no feature has this name, so give --keep once for each feature"
}

test "a kept name that's blank, padded or really a list stops the run" with scenarios {
  (name, message): (Text, Text) = each(
    ("emergency_calls\r", not_a_name),
    ("emergency_calls ", not_a_name),
    (" voicemail", not_a_name),
    (" ", not_a_name),
    ("emergency_calls,voicemail", unknown_with_comma("emergency_calls,voicemail")),
    ("voicemail,fax", unknown_with_comma("voicemail,fax")),
  )

  live = network_of([("555-0611", "{on_basic} emergency_calls voicemail")])
  with_example(() => {
    expect_stopped(run_on(billing_of("555-0611,,basic,active"), live, "--keep '{name}'"), message)
  })
}

// Keeps a name that has this character in it, while the name is known nowhere, in the catalog
// alone, and on another line alone. The catalog's reader says whether a feature could have it.
fn expect_kept_or_refused(char: Char, position: u8) {
  name = ["{char}fax", "f{char}ax", "fax{char}"][position % 3]
  options = shlex.join(["--keep=voicemail", "--keep={name}"])
  billed = billing_of("1,,basic,active 2,,basic,active")
  live = network_of([("1", "{on_basic} voicemail"), ("2", on_basic)])
  all_right = CommandResult { stdout: "2 lines: 2 right, 0 to repair in 0 steps, 0 held\n" }
  listing = fixtures.catalog_file.replace(`"sms": `, `"sms": "switch", ` + json.encode(name) + ": ")
  _ = catalog.parse(listing) catch _ {
    return expect_stopped(run_on(billed, live, options), not_a_name)
  }

  if char == ',' {
    expect_stopped(run_on(billed, live, options), unknown_with_comma(name))
    with_another = "{live}2,\"{name}\",,\n"
    expect_stopped(
      run_on(billed, with_another, "{options} --keep {name.upper_ascii()}"),
      unknown_with_comma(name.upper_ascii()),
    )
  } else {
    expect run_on(billed, live, options) == all_right
  }

  expect run_on(billed, "{live}2,\"{name.replace("\"", "\"\"")}\",,\n", options) == all_right
  write_file("catalog", listing)
  expect run_on(billed, live, options) == all_right
}

test "a name is kept if a feature could have it, and else refused" (char: Char, position: u8)
    with scenarios {
  // No command line can hold U+0000.
  if char != '\u{0}' { with_example(() => expect_kept_or_refused(char, position)) }
}

test "so is one with a comma, a space or a control character, wherever that is" with scenarios {
  char: Char = each(',', ' ', '\t', '\n', '\r', '\u{1b}', '\u{7f}', '\u{85}', '\u{a0}', '\u{3000}')
  position: u8 = each(0, 1, 2)
  with_example(() => expect_kept_or_refused(char, position))
}

test "a second billing export stops the run" with scenarios {
  live = network_of([("555-0621", "{on_basic} voice_3g")])
  with_example(() => {
    write_file("addons", billing_of("555-0621,,classic_voice,active"))
    expect_stopped(
      run_on(billing_of("555-0621,,basic,active"), live, "--billing addons"),
      "--billing was given twice (see --help)",
    )
  })
}

test "no option but --keep can be given twice, even with the same value" with scenarios {
  all_options = "{command} --billing-rows 13 --network-rows 20 --as-of 2027-01-08 --settle 0"
  with_example(() => {
    for pair in all_options.words().list().chunks(2) {
      for again in [pair.join(" "), pair.join("=")] {
        expect_stopped(
          run_command("{all_options} {again}"),
          "{pair[0]} was given twice (see --help)",
        )
      }
    }

    expect run_command("{all_options} --keep telex --keep telex")
      == CommandResult { exit_code: 1, stdout: fixtures.report_file }
  })
}

test "a kept feature that's on, and that an active bundle excludes, holds the line" with scenarios {
  offers = fixtures.catalog_with([
    `"no_roaming": {"excludes": ["roaming"]}`,
    `"family_bar": {"shared": true, "excludes": ["roaming"]}`,
  ])
  billed = dated_billing_of("""
    555-0631,,basic,active,,
    555-0631,,no_roaming,active,,
    555-0631,,no_roaming,active,,
    555-0632,,basic,active,,
    555-0632,,hd_voice,active,,
    555-0633,,basic,active,,
    555-0633,,hd_voice,active,,
    555-0634,,basic,active,,
    555-0634,,no_roaming,ended,,
    555-0634,,no_roaming,active,2027-02-01,
    555-0635,,basic,suspended,,
    555-0635,,no_roaming,active,,
    555-0636,,basic,active,,
    555-0636,,no_roaming,active,2027-01-08,
    555-0637,lee,basic,active,,
    555-0637,lee,family_bar,active,,
    555-0638,lee,basic,active,,
    555-0638,lee,no_roaming,active,,
    """)
  roaming = "{on_basic} roaming"
  live = network_of([
    ("555-0631", roaming),
    ("555-0632", "{on_basic} volte voice_3g fax"),
    ("555-0633", "{on_basic} voice_3g"),
    ("555-0634", roaming),
    ("555-0635", roaming),
    ("555-0636", roaming),
    ("555-0637", on_basic),
    ("555-0638", roaming),
  ])
  report = """
    555-0631: held for a person
      no_roaming excludes roaming, which is kept
    555-0632: held for a person
      hd_voice excludes voice_3g, which is kept
    555-0633: held for a person
      volte can't come on beside what's kept: voice_3g
    555-0635: suspended
      still on: data, data_gb, sms
    555-0636: waiting for a change on 2027-01-08
    555-0638: held for a person
      family_bar excludes roaming, which is kept
      no_roaming excludes roaming, which is kept
    8 lines: 2 right, 0 to repair in 0 steps, 4 held, 1 suspended, 1 waiting

    """
  with_example(() => {
    write_file("catalog", offers)
    expect run_on(billed, live, "--as-of 2027-01-08 --settle 2 --keep roaming --keep voice_3g")
      == CommandResult { exit_code: 1, stdout: report }
    expect read_file("repairs") == "step,line,action,feature,amount,pool,cause\n"
  })
}

const looks_like_list =
  "this looks like a repair list, since it has the columns step, action and cause"

test "swapping --network and --repairs stops the run, and leaves both files" with scenarios {
  list =
    "step,line,action,feature,amount,pool,cause" + each("\n1,555-0641,off,roaming,,,stray\n", "")
  with_example(() => {
    write_file("repairs", list)
    expect run_command("--catalog catalog --billing billing --network repairs --repairs network")
      == CommandResult { exit_code: 2, stderr: "linecheck: repairs: {looks_like_list}\n" }
    expect read_file("network") == fixtures.network_file and read_file("repairs") == list
  })
}

test "no list that a run saves can take an input's place" (seed: u64) with scenarios {
  var rng = random.new(seed)
  billed = export_of(edit rng, fixtures.billing_file, random_rows(edit rng, fixtures.billing_file))
  live = export_of(edit rng, fixtures.network_file, random_rows(edit rng, fixtures.network_file))
  files: List<Text> = ["catalog", "billing", "network", "repairs"]
  with_example(() => {
    expect run_on(billed, live).exit_code <= 1
    before = files.map(file => read_file(file))
    for input in files[..3] {
      others = inputs.replace("--{input} {input}", "--{input} repairs")
      result = run_command("{others} --repairs {input}")
      expect result.exit_code == 2 and result.stdout == ""
      expect result.stderr.starts_with("linecheck: repairs: ")
      expect files.map(file => read_file(file)) == before
    }
  })
}

test "inputs that only come close to a slip are read as they are" with scenarios {
  billed = """
    line,family,bundle,status,ends,end_date,restarts
    555-0651,,basic,ended,2027-01-31,2026-12-15,2
    """
  live = """
    line,feature,amount,pool,action,cause
    555-0651,sms,,,set,sale
    555-0651,data,,,set,sale
    555-0651,data_gb,2,,set,sale
    555-0651,"fax,old",,,set,test
    555-0651,hotspot,,,set,test
    """
  with_example(() => {
    expect run_on(billed, live, "--as-of 2027-01-08 --keep fax,old --keep telex --keep telex")
      == CommandResult {
        stdout: "555-0651: to repair\n  1. switch off hotspot (stray: no purchase grants it)\n"
          + "1 line: 0 right, 1 to repair in 1 step, 0 held\n",
      }
  })
}

test "a line break after a repeated date heading doesn't hide it" with scenarios {
  billed =
    "line,family,bundle,status,ends,\"ends\n\"\n555-0751,,basic,ended,2027-01-31,2026-12-31\n"
  with_example(() => {
    expect_stopped(
      run_on(billed, network_of([("555-0751", on_basic)]), "--as-of 2027-01-08"),
      "billing: two columns have the same name, on line 1",
    )
  })
}

test "a circle holds a line before a suspension or a kept feature does" with scenarios {
  offers = fixtures.catalog_with(
    [
      `"no_roaming": {"excludes": ["roaming"]}`,
      `"fax_line": {"grants": ["fax"], "requires": ["telex"]}`,
      `"telex_line": {"grants": ["telex"], "requires": ["fax"]}`,
    ],
    features: [`"fax": "switch"`, `"telex": "switch"`],
  )
  billed = billing_of("""
    555-0701,,fax_line,active
    555-0701,,telex_line,active
    555-0701,,no_roaming,active
    555-0702,,fax_line,active
    555-0702,,telex_line,suspended
    555-0703,,fax_line,active
    555-0703,,telex_line,active
    555-0704,,fax_line,ended
    555-0704,,telex_line,ended
    """)
  live = network_of([("555-0701", "roaming"), ("555-0703", "telex"), ("555-0704", "telex fax")])
  report = """
    555-0701: held for a person
      circular prerequisites keep these off: fax, telex
    555-0702: held for a person
      circular prerequisites keep these off: fax, telex
    555-0703: to repair
      1. switch on fax (half-finished plan change: bought with fax_line)
    555-0704: to repair
      2. switch off fax (half-finished plan change: left over from fax_line)
      3. switch off telex (half-finished plan change: left over from telex_line)
    4 lines: 0 right, 2 to repair in 3 steps, 2 held

    """
  with_example(() => {
    write_file("catalog", offers)
    expect run_on(billed, live, "--keep roaming") == CommandResult { exit_code: 1, stdout: report }
  })
}

test "a line is held if billing is unclear, or lacks a requirement" with scenarios {
  billed = billing_of("""
    555-0711,lee,basic,active
    555-0711,kim,travel,active
    555-0712,ng,basic,active
    555-0712,ng,gold,active
    555-0713,ng,basic,active
    555-0714,,basic,active
    555-0714,,family_20,active
    555-0715,,travel,active
    555-0716,,basic,active
    555-0716,,gold,ended
    """)
  live = network_of([
    ("555-0711", on_basic),
    ("555-0712", on_basic),
    ("555-0713", on_basic),
    ("555-0714", on_basic),
    ("555-0715", "data roaming"),
    ("555-0716", on_basic),
  ])
  report = """
    555-0711: held for a person
      it's billed in several families: kim, lee
    555-0712: held for a person
      555-0712 pays for gold, which isn't in the catalog
    555-0713: held for a person
      555-0712 pays for gold, which isn't in the catalog
    555-0714: held for a person
      555-0714 pays for the shared bundle family_20, but that row names no family
    555-0715: held for a person
      travel requires data, which no active bundle grants
    6 lines: 1 right, 0 to repair in 0 steps, 5 held

    """
  with_example(() => {
    expect run_on(billed, live) == CommandResult { exit_code: 1, stdout: report }
  })
}

test "allowances add up across a line's purchases, and a pool across its family's" with scenarios {
  billed = billing_of("""
    555-0721,lee,basic,active
    555-0721,lee,top_up,active
    555-0721,lee,top_up,active
    555-0721,lee,family_20,active
    555-0722,lee,basic,active
    555-0722,lee,family_20,active
    """)
  live = network_of([
    ("555-0721", "sms data data_gb=99 family_gb=20@lee"),
    ("555-0722", "sms data data_gb family_gb=40@lee"),
  ])
  report = """
    555-0721: to repair
      1. adjust family_gb from 20 in pool lee to 40 in pool lee (half-finished plan change: bought with 2 x family_20)
      2. adjust data_gb from 99 to 12 (stray: the setting doesn't come from basic + 2 x top_up)
    555-0722: to repair
      3. adjust data_gb from on to 2 (stray: the setting doesn't come from basic)
    2 lines: 0 right, 2 to repair in 3 steps, 0 held

    """
  with_example(() => {
    expect run_on(billed, live) == CommandResult { stdout: report }
  })
}

test "a line that leaves its family loses the pool, or moves to its new family's" with scenarios {
  billed = billing_of("""
    555-0731,lee,basic,ended
    555-0731,,basic,active
    555-0732,lee,basic,active
    555-0732,lee,family_20,active
    555-0733,lee,basic,ended
    555-0733,kim,basic,active
    555-0733,kim,family_20,active
    """)
  in_pool = "{on_basic} family_gb=20@lee"
  live = network_of([("555-0731", in_pool), ("555-0732", in_pool), ("555-0733", in_pool)])
  report = """
    555-0731: to repair
      1. switch off family_gb (half-finished plan change: left over from family_20)
    555-0733: to repair
      2. adjust family_gb from 20 in pool lee to 20 in pool kim (half-finished plan change: bought with family_20, and formerly with family_20)
    3 lines: 1 right, 2 to repair in 2 steps, 0 held

    """
  with_example(() => {
    expect run_on(billed, live) == CommandResult { stdout: report }
  })
}

test "a kept feature that's in the way hides those that are only excluded" with scenarios {
  offers = fixtures.catalog_with([
    `"no_roaming": {"excludes": ["roaming"]}`,
    `"bars": {"excludes": ["roaming", "hotspot", "roaming"]}`,
  ])
  billed = billing_of("""
    555-0741,,basic,active
    555-0741,,hd_voice,active
    555-0741,,no_roaming,active
    555-0742,,basic,active
    555-0742,,no_roaming,active
    555-0742,,bars,active
    555-0743,,no_data,ended
    555-0743,,basic,active
    555-0744,,basic,ended
    555-0744,,travel,ended
    """)
  live = network_of([
    ("555-0741", "{on_basic} roaming voice_3g"),
    ("555-0742", "{on_basic} hotspot roaming"),
    ("555-0743", "data_bar"),
    ("555-0744", "data roaming"),
  ])
  report = """
    555-0741: held for a person
      volte can't come on beside what's kept: voice_3g
    555-0742: held for a person
      bars excludes roaming, which is kept
      bars excludes hotspot, which is kept
      no_roaming excludes roaming, which is kept
    555-0743: held for a person
      data can't come on beside what's kept: data_bar
    555-0744: to repair
      1. switch off data (half-finished plan change: left over from basic)
    4 lines: 0 right, 1 to repair in 1 step, 3 held

    """
  with_example(() => {
    write_file("catalog", offers)
    expect run_on(billed, live, "--keep roaming --keep hotspot --keep voice_3g --keep data_bar")
      == CommandResult { exit_code: 1, stdout: report }
  })
}
