// What a line gets for its own purchases and its family's, and when they hold it.
import server/scenarios { CommandResult, write_file }
import ../fixtures { billing_of, network_of, on_basic }
import ./harness { run_on, with_example }

test "allowances add up across a line's purchases, and a pool across its family's" with scenarios {
  billed = billing_of("""
    555-0721,lee,basic,active
    555-0721,lee,top_up,active
    555-0721,lee,top_up,active
    555-0721,lee,family_20,active
    555-0722,lee,basic,active
    555-0722,lee,family_20,active
    """)
  live = network_of([
    ("555-0721", "sms data data_gb=99 family_gb=20@lee"),
    ("555-0722", "sms data data_gb family_gb=40@lee"),
  ])
  report = """
    555-0721: to repair
      1. adjust family_gb from 20 in pool lee to 40 in pool lee (half-finished plan change: bought with 2 x family_20)
      2. adjust data_gb from 99 to 12 (stray: the setting doesn't come from basic + 2 x top_up)
    555-0722: to repair
      3. adjust data_gb from on to 2 (stray: the setting doesn't come from basic)
    2 lines: 0 right, 2 to repair in 3 steps, 0 held

    """
  with_example(() => {
    expect run_on(billed, live) == CommandResult { stdout: report }
  })
}

test "a line that leaves its family loses the pool, or moves to its new family's" with scenarios {
  billed = billing_of("""
    555-0731,lee,basic,ended
    555-0731,,basic,active
    555-0732,lee,basic,active
    555-0732,lee,family_20,active
    555-0733,lee,basic,ended
    555-0733,kim,basic,active
    555-0733,kim,family_20,active
    """)
  in_pool = "{on_basic} family_gb=20@lee"
  live = network_of([("555-0731", in_pool), ("555-0732", in_pool), ("555-0733", in_pool)])
  report = """
    555-0731: to repair
      1. switch off family_gb (half-finished plan change: left over from family_20)
    555-0733: to repair
      2. adjust family_gb from 20 in pool lee to 20 in pool kim (half-finished plan change: bought with family_20, and formerly with family_20)
    3 lines: 1 right, 2 to repair in 2 steps, 0 held

    """
  with_example(() => {
    expect run_on(billed, live) == CommandResult { stdout: report }
  })
}

test "a line is held if billing is unclear, or lacks a requirement" with scenarios {
  billed = billing_of("""
    555-0711,lee,basic,active
    555-0711,kim,travel,active
    555-0712,ng,basic,active
    555-0712,ng,gold,active
    555-0713,ng,basic,active
    555-0714,,basic,active
    555-0714,,family_20,active
    555-0715,,travel,active
    555-0716,,basic,active
    555-0716,,gold,ended
    """)
  live = network_of([
    ("555-0711", on_basic),
    ("555-0712", on_basic),
    ("555-0713", on_basic),
    ("555-0714", on_basic),
    ("555-0715", "data roaming"),
    ("555-0716", on_basic),
  ])
  report = """
    555-0711: held for a person
      it's billed in several families: kim, lee
    555-0712: held for a person
      555-0712 pays for gold, which isn't in the catalog
    555-0713: held for a person
      555-0712 pays for gold, which isn't in the catalog
    555-0714: held for a person
      555-0714 pays for the shared bundle family_20, but that row names no family
    555-0715: held for a person
      travel requires data, which no active bundle grants
    6 lines: 1 right, 0 to repair in 0 steps, 5 held

    """
  with_example(() => {
    expect run_on(billed, live) == CommandResult { exit_code: 1, stdout: report }
  })
}

test "a circle holds a line before a suspension or a kept feature does" with scenarios {
  offers = fixtures.catalog_with(
    [
      `"no_roaming": {"excludes": ["roaming"]}`,
      `"fax_line": {"grants": ["fax"], "requires": ["telex"]}`,
      `"telex_line": {"grants": ["telex"], "requires": ["fax"]}`,
    ],
    features: [`"fax": "switch"`, `"telex": "switch"`],
  )
  billed = billing_of("""
    555-0701,,fax_line,active
    555-0701,,telex_line,active
    555-0701,,no_roaming,active
    555-0702,,fax_line,active
    555-0702,,telex_line,suspended
    555-0703,,fax_line,active
    555-0703,,telex_line,active
    555-0704,,fax_line,ended
    555-0704,,telex_line,ended
    """)
  live = network_of([("555-0701", "roaming"), ("555-0703", "telex"), ("555-0704", "telex fax")])
  report = """
    555-0701: held for a person
      circular prerequisites keep these off: fax, telex
    555-0702: held for a person
      circular prerequisites keep these off: fax, telex
    555-0703: to repair
      1. switch on fax (half-finished plan change: bought with fax_line)
    555-0704: to repair
      2. switch off fax (half-finished plan change: left over from fax_line)
      3. switch off telex (half-finished plan change: left over from telex_line)
    4 lines: 0 right, 2 to repair in 3 steps, 2 held

    """
  with_example(() => {
    write_file("catalog", offers)
    expect run_on(billed, live, "--keep roaming") == CommandResult { exit_code: 1, stdout: report }
  })
}
