// What --keep does to a line's steps, and when it holds the line.
import server/scenarios { CommandResult, read_file, write_file }
import ../fixtures { billing_of, dated_billing_of, network_of, on_basic, on_plus }
import ./harness { run_on, with_example }

test "features that billing doesn't manage are kept, with no gap in the steps" with scenarios {
  billed = billing_of("555-0501,,basic,active 555-0502,,basic,active 555-0503,,basic,active")
  live = network_of([
    ("555-0501", "{on_basic} emergency_calls voicemail"),
    ("555-0502", "{on_basic} emergency_calls fax voicemail"),
    ("555-0503", "data data_gb=2 emergency_calls"),
  ])
  report = """
    555-0502: to repair
      1. switch off fax (stray: no purchase grants it)
    555-0503: to repair
      2. switch on sms (half-finished plan change: bought with basic)
    3 lines: 1 right, 2 to repair in 2 steps, 0 held

    """
  with_example(() => {
    expect run_on(billed, live, "--keep emergency_calls --keep voicemail")
      == CommandResult { stdout: report }
    expect read_file("repairs") == """
      step,line,action,feature,amount,pool,cause
      1,555-0502,off,fax,,,stray
      2,555-0503,on,sms,,,plan_change

      """
  })
}

test "a leftover or a pool is kept as it is, and one that's off stays off" with scenarios {
  billed = billing_of("""
    555-0511,,plus,ended
    555-0511,,basic,active
    555-0512,,basic,active
    555-0513,,basic,active
    """)
  live = network_of([
    ("555-0511", on_plus),
    ("555-0512", "{on_basic} roaming family_gb=20@lee"),
    ("555-0513", on_basic),
  ])
  report = """
    555-0511: to repair
      1. adjust data_gb from 10 to 2 (half-finished plan change: bought with basic, and formerly with plus)
      2. switch off hotspot (half-finished plan change: left over from plus)
    3 lines: 2 right, 1 to repair in 2 steps, 0 held

    """
  with_example(() => {
    expect run_on(billed, live, "--keep roaming --keep family_gb")
      == CommandResult { stdout: report }
  })
}

test "a kept feature that's paid for is switched on or adjusted" with scenarios {
  billed = billing_of("""
    555-0521,,basic,active
    555-0521,,travel,active
    555-0522,,basic,active
    555-0523,,plus,active
    """)
  live = network_of([
    ("555-0521", on_basic),
    ("555-0522", "sms data data_gb=7"),
    ("555-0523", "sms data hotspot roaming data_gb=2"),
  ])
  report = """
    555-0521: to repair
      1. switch on roaming (half-finished plan change: bought with travel)
    555-0522: to repair
      2. adjust data_gb from 7 to 2 (stray: the setting doesn't come from basic)
    555-0523: to repair
      3. adjust data_gb from 2 to 10 (half-finished plan change: bought with plus)
    3 lines: 0 right, 3 to repair in 3 steps, 0 held

    """
  with_example(() => {
    expect run_on(billed, live, "--keep roaming --keep data_gb") == CommandResult { stdout: report }
  })
}

test "a kept feature outlasts every subscription, but lifts no hold" with scenarios {
  billed = billing_of("555-0531,,classic_voice,ended 555-0532,,classic_voice,ended")
  live = network_of([
    ("555-0531", "voice_3g emergency_calls"),
    ("555-0532", "emergency_calls"),
    ("555-0533", "emergency_calls"),
  ])
  report = """
    555-0531: to repair
      1. switch off voice_3g (half-finished plan change: left over from classic_voice)
    555-0533: held for a person
      billing has no record of this line
    3 lines: 1 right, 1 to repair in 1 step, 1 held

    """
  with_example(() => {
    expect run_on(billed, live, "--keep emergency_calls")
      == CommandResult { exit_code: 1, stdout: report }
  })
}

test "a kept feature isn't early and makes no line wait, but is still on" with scenarios {
  billed = dated_billing_of("""
    555-0541,,basic,active,,
    555-0541,,travel,active,2027-01-09,
    555-0542,,basic,active,,
    555-0542,,travel,active,2027-01-09,
    555-0543,,plus,suspended,,
    555-0544,,basic,active,,2027-01-31
    555-0544,,plus,active,2027-02-01,
    """)
  live = network_of([
    ("555-0541", "{on_basic} roaming"),
    ("555-0542", "{on_basic} roaming hotspot"),
    ("555-0543", "roaming sms voicemail"),
    ("555-0544", "{on_basic} roaming hotspot"),
  ])
  report = """
    555-0542: waiting for a change on 2027-01-09
    555-0543: suspended
      still on: roaming, sms
    555-0544: to repair
      1. switch off hotspot (early: plus starts on 2027-02-01)
    4 lines: 1 right, 1 to repair in 1 step, 0 held, 1 suspended, 1 waiting

    """
  with_example(() => {
    expect run_on(billed, live, "--as-of 2027-01-08 --settle 2 --keep roaming --keep voicemail")
      == CommandResult { stdout: report }
  })
}

test "a kept feature in a new one's way holds a line that would get steps" with scenarios {
  billed = dated_billing_of("""
    555-0571,,basic,active,,
    555-0571,,hd_voice,active,,
    555-0572,,basic,suspended,,
    555-0573,,basic,active,2027-01-08,
    555-0574,,basic,active,,
    """)
  live = network_of([
    ("555-0571", "voice_3g data_bar fax"),
    ("555-0572", "sms data_bar"),
    ("555-0573", "data_bar"),
    ("555-0574", "{on_basic} data_bar"),
  ])
  report = """
    555-0571: held for a person
      data can't come on beside what's kept: data_bar
      volte can't come on beside what's kept: voice_3g
    555-0572: suspended
      still on: sms
    555-0573: waiting for a change on 2027-01-08
    4 lines: 1 right, 0 to repair in 0 steps, 1 held, 1 suspended, 1 waiting

    """
  with_example(() => {
    expect run_on(billed, live, "--as-of 2027-01-08 --settle 1 --keep voice_3g --keep data_bar")
      == CommandResult { exit_code: 1, stdout: report }
    expect read_file("repairs") == "step,line,action,feature,amount,pool,cause\n"
  })
}

test "a kept feature that's on, and that an active bundle excludes, holds the line" with scenarios {
  offers = fixtures.catalog_with([
    `"no_roaming": {"excludes": ["roaming"]}`,
    `"family_bar": {"shared": true, "excludes": ["roaming"]}`,
  ])
  billed = dated_billing_of("""
    555-0631,,basic,active,,
    555-0631,,no_roaming,active,,
    555-0631,,no_roaming,active,,
    555-0632,,basic,active,,
    555-0632,,hd_voice,active,,
    555-0633,,basic,active,,
    555-0633,,hd_voice,active,,
    555-0634,,basic,active,,
    555-0634,,no_roaming,ended,,
    555-0634,,no_roaming,active,2027-02-01,
    555-0635,,basic,suspended,,
    555-0635,,no_roaming,active,,
    555-0636,,basic,active,,
    555-0636,,no_roaming,active,2027-01-08,
    555-0637,lee,basic,active,,
    555-0637,lee,family_bar,active,,
    555-0638,lee,basic,active,,
    555-0638,lee,no_roaming,active,,
    """)
  roaming = "{on_basic} roaming"
  live = network_of([
    ("555-0631", roaming),
    ("555-0632", "{on_basic} volte voice_3g fax"),
    ("555-0633", "{on_basic} voice_3g"),
    ("555-0634", roaming),
    ("555-0635", roaming),
    ("555-0636", roaming),
    ("555-0637", on_basic),
    ("555-0638", roaming),
  ])
  report = """
    555-0631: held for a person
      no_roaming excludes roaming, which is kept
    555-0632: held for a person
      hd_voice excludes voice_3g, which is kept
    555-0633: held for a person
      volte can't come on beside what's kept: voice_3g
    555-0635: suspended
      still on: data, data_gb, sms
    555-0636: waiting for a change on 2027-01-08
    555-0638: held for a person
      family_bar excludes roaming, which is kept
      no_roaming excludes roaming, which is kept
    8 lines: 2 right, 0 to repair in 0 steps, 4 held, 1 suspended, 1 waiting

    """
  with_example(() => {
    write_file("catalog", offers)
    expect run_on(billed, live, "--as-of 2027-01-08 --settle 2 --keep roaming --keep voice_3g")
      == CommandResult { exit_code: 1, stdout: report }
    expect read_file("repairs") == "step,line,action,feature,amount,pool,cause\n"
  })
}

test "a kept feature that's in the way hides those that are only excluded" with scenarios {
  offers = fixtures.catalog_with([
    `"no_roaming": {"excludes": ["roaming"]}`,
    `"bars": {"excludes": ["roaming", "hotspot", "roaming"]}`,
  ])
  billed = billing_of("""
    555-0741,,basic,active
    555-0741,,hd_voice,active
    555-0741,,no_roaming,active
    555-0742,,basic,active
    555-0742,,no_roaming,active
    555-0742,,bars,active
    555-0743,,no_data,ended
    555-0743,,basic,active
    555-0744,,basic,ended
    555-0744,,travel,ended
    """)
  live = network_of([
    ("555-0741", "{on_basic} roaming voice_3g"),
    ("555-0742", "{on_basic} hotspot roaming"),
    ("555-0743", "data_bar"),
    ("555-0744", "data roaming"),
  ])
  report = """
    555-0741: held for a person
      volte can't come on beside what's kept: voice_3g
    555-0742: held for a person
      bars excludes roaming, which is kept
      bars excludes hotspot, which is kept
      no_roaming excludes roaming, which is kept
    555-0743: held for a person
      data can't come on beside what's kept: data_bar
    555-0744: to repair
      1. switch off data (half-finished plan change: left over from basic)
    4 lines: 0 right, 1 to repair in 1 step, 3 held

    """
  with_example(() => {
    write_file("catalog", offers)
    expect run_on(billed, live, "--keep roaming --keep hotspot --keep voice_3g --keep data_bar")
      == CommandResult { exit_code: 1, stdout: report }
  })
}
