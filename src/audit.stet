// Goes through every line that billing or the network knows, and writes up what it finds.
import csv
import ./billing { Billing }
import ./decision { decide }
import ./explanation { Explanation, explain }
import ./names { LineName }
import ./network { Settings }
import ./steps { Step, setting_after }
import ./subscription { is_as_billed, is_excluded, is_in_doubt, is_paid_for, rows_of }
import ./term { ChangeDay, change_date }

// `report` is for people, and `repair_list` is CSV for whatever applies the repairs.
pub data Audit { report: Text, repair_list: Text, held_lines: Int }

data Repair { step: Step, explanation: Explanation }

type Finding =
  | right
  | repairs(List<Repair>)
  | held(reasons: List<Text>)
  | suspended(still_on: List<Text>)
  | waiting(change: ChangeDay)

spec fn Finding.steps(self) -> [Step] {
  if self is :repairs(repairs) { repairs.map(repair => repair.step) } else { [] }
}

// The claims here start from billing's rows, and join what's proved of billing and of the decision.
fn examine(billing: Billing, line: LineName, live: Settings, keep: Set<Text>) -> Finding {
  claim if is_in_doubt(billing.catalog, billing.rows, line) { result is :held(_) }

  // A line that's right or repaired ends up with exactly what's billed for it, and any other kept
  // feature as it was.
  claim if result is :right | :repairs(_) {
    every feature: Text {
      after = setting_after(live, result.steps(), feature)
      if keep.has(feature) and not is_paid_for(billing.catalog, billing.rows, line, feature) {
        after == live.get(feature)
      } else {
        is_as_billed(billing.catalog, billing.rows, line, feature, after)
      }
    }
  }

  // A line is never right or repaired while something stays on that one of its bundles excludes.
  claim if result is :right | :repairs(_) {
    every feature: Text {
      if is_excluded(billing.catalog, billing.rows, line, feature) {
        setting_after(live, result.steps(), feature) is none
      }
    }
  }

  // Nothing goes off that the line pays for, or that its family shares with it.
  claim every step in result.steps() {
    not (step.change is :switch_off(_)
      and is_paid_for(billing.catalog, billing.rows, line, step.feature))
  }

  // A kept feature never goes off, and gets a step only if it's paid for.
  claim every step in result.steps() {
    if keep.has(step.feature) {
      step.change is not :switch_off(_)
        and is_paid_for(billing.catalog, billing.rows, line, step.feature)
    }
  }

  // No repair undoes a bar, or races with a change.
  claim every row in rows_of(billing.catalog, billing.rows, line) {
    if row.state is :suspended or row.change is not none { result is not :repairs(_) }
  }

  claim if result is not :held(_) {
    (result is :suspended(_))
      == any row in rows_of(billing.catalog, billing.rows, line) { row.state is :suspended }
  }

  claim if result is :suspended(still_on) {
    every feature: Text {
      granting = rows_of(billing.catalog, billing.rows, line)
      still_on.has(feature)
        == (live.has(feature)
          and (any row in granting {
            row.state is :suspended and row.grants(billing.catalog, feature)
          })
          and not (any row in granting {
            row.state is :active and row.grants(billing.catalog, feature)
          }))
    }
  }

  // A line waits only for a change to one of its rows, and for the latest that's near.
  claim if result is :waiting(latest) {
    (any row in rows_of(billing.catalog, billing.rows, line) { row.change == latest })
      and every row in rows_of(billing.catalog, billing.rows, line) {
        if row.change is some(day) { day <= latest }
      }
  }

  // Unless the line is left alone, the decision is passed on as it is, so its claims about order
  // and about holds apply here too.
  claim if billing.account(line) returns account
      and decide(billing.catalog, account, live, keep) returns decided {
    if decided is :repair(steps) {
      match result {
        :right | :repairs(_) => result.steps() == steps
        :held(_) => false
        :suspended(_) => true
        :waiting(_) => not steps.is_empty()
      }
    } else if decided is :kept_conflicts(_) {
      is_left_alone = any row in rows_of(billing.catalog, billing.rows, line) {
        row.state is :suspended or row.change is not none
      }

      if is_left_alone { result is :suspended(_) | :waiting(_) } else { result is :held(_) }
    } else {
      result is :held(_)
    }
  }

  claim if billing.account(line) returns account and result is :repairs(repairs) {
    every repair in repairs {
      (repair.explanation.cause is :plan_change) == explanation.is_plan_change(account, repair.step)
    }
  }

  claim if result is :repairs(repairs) {
    every repair in repairs {
      if repair.explanation.cause is not :plan_change {
        (repair.explanation.cause is :early)
          == any row in rows_of(billing.catalog, billing.rows, line) {
            row.state is :upcoming(_) and row.grants(billing.catalog, repair.step.feature)
          }
      }
    }
  }

  account = billing.account(line) catch doubt { return :held(["{doubt}"]) }
  prove every feature: Text {
    account.is_bought(feature) == is_paid_for(billing.catalog, billing.rows, line, feature)
      and every setting: network.Setting {
        if account.is_bought(feature)
            and account.is_right_setting(feature, billing.catalog.features.get(feature), setting) {
          is_as_billed(billing.catalog, billing.rows, line, feature, setting)
        }
      }
  } by {
    subscription.account_is_as_billed(billing.catalog, billing.rows, line, account, feature)
  }

  standing = billing.standing(line, account.family)
  match decide(billing.catalog, account, live, keep) {
    // A kept feature only holds a line that isn't suspended or waiting.
    :repair(_) | :kept_conflicts(_) if standing.is_suspended() =>
      :suspended(standing.still_on(billing.catalog, live))
    :repair([]) => :right
    :repair(_) | :kept_conflicts(_) if standing.change is some(day) => :waiting(day)
    :repair(steps) => {
      repairs = steps.map(step => {
        start = standing.next_start(billing.catalog, step.feature)
        Repair { step, explanation: explain(account, step, start) }
      })

      prove identical(repairs.map(repair => repair.step), steps)
      :repairs(repairs)
    }
    :contradictory(contradictions) => :held(contradictions.map(reason => "{reason}"))
    :deadlocked(deadlock) => :held(["{deadlock}"])
    :kept_conflicts(conflicts) => :held(conflicts.map(conflict => "{conflict}"))
  }
}

fn Repair.sentence(self) -> Text {
  feature = @step.feature
  action = match @step.change {
    :switch_on(to) if to.amount is none => "switch on {feature}"
    :switch_on(to) => "switch on {feature} at {to}"
    :adjust(from, to) => "adjust {feature} from {from} to {to}"
    :switch_off(_) => "switch off {feature}"
  }

  "{action} ({@explanation})"
}

type Action = on | adjust | off

// A row of the repair list. `amount` and `pool` are the feature's new setting.
data Row {
  step: Int,
  line: LineName,
  action: Action,
  feature: Text,
  amount: i128?,
  pool: Text?,
  cause: explanation.Cause,
}

Row is csv.Csv

fn Repair.row(self, number: Int, line: LineName) -> Row {
  action: Action = match @step.change {
    :switch_on(_) => :on
    :adjust(_, _) => :adjust
    :switch_off(_) => :off
  }

  setting = @step.change.after()
  Row {
    step: number,
    line,
    action,
    feature: @step.feature,
    amount: setting?.amount,
    pool: setting?.pool,
    cause: @explanation.cause,
  }
}

// No step switches off a feature that's in `keep`.
pub fn run(billing: Billing, network: Map<LineName, Settings>, keep: Set<Text> = Set()) -> Audit {
  var lines = (billing.lines() + network.keys()).sorted()
  lines.dedup()

  var report = "", sheet = csv.Writer.for_programs(',', line_ending: :lf)
  var right = 0, repaired = 0, held = 0, suspended = 0, waiting = 0, step_count = 0
  sheet.write_header<Row>()
  for line in lines {
    match examine(billing, line, network.get(line) else Map(), keep) {
      :right => right += 1
      :repairs(repairs) => {
        repaired += 1
        report.add("{line}: to repair\n")
        for repair in repairs {
          step_count += 1
          report.add("  {step_count}. {repair.sentence()}\n")
          sheet.write_record(repair.row(step_count, line)) catch _ {
            panic("a Row fits its own header")
          }
        }
      }
      :held(reasons) => {
        held += 1
        report.add("{line}: held for a person\n")
        for reason in reasons { report.add("  {reason}\n") }
      }
      :suspended(still_on) => {
        suspended += 1
        report.add("{line}: suspended\n")
        if not still_on.is_empty() { report.add("  still on: {still_on.join(", ")}\n") }
      }
      :waiting(change) => {
        waiting += 1
        report.add("{line}: waiting for a change on {change_date(change)}\n")
      }
    }
  }

  report.add("{lines.size.with_noun("line", "lines")}: {right.with_commas()} right, ")
  report.add("{repaired.with_commas()} to repair in {step_count.with_noun("step", "steps")}, ")
  report.add("{held.with_commas()} held")
  if suspended > 0 { report.add(", {suspended.with_commas()} suspended") }
  if waiting > 0 { report.add(", {waiting.with_commas()} waiting") }
  report.add("\n")
  Audit { report, repair_list: sheet.take_text(), held_lines: held }
}
