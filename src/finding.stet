// Judges one line, by its rows of billing and its settings on the network.
import ./billing { Billing }
import ./decision { decide }
import ./explanation { Explanation, explain }
import ./names { LineName }
import ./network { Settings }
import ./steps { Step, setting_after }
import ./subscription { is_as_billed, is_excluded, is_in_doubt, is_paid_for, rows_of }
import ./term { ChangeDay }

pub data Repair { step: Step, explanation: Explanation }

pub type Finding =
  | right
  | repairs(List<Repair>)
  | held(reasons: List<Text>)
  | suspended(still_on: List<Text>)
  | waiting(change: ChangeDay)

spec fn Finding.steps(self) -> [Step] {
  if self is :repairs(repairs) { repairs.map(repair => repair.step) } else { [] }
}

// The claims here start from billing's rows, and join what's proved of billing and of the decision.
pub fn examine(billing: Billing, line: LineName, live: Settings, keep: Set<Text>) -> Finding {
  claim if is_in_doubt(billing.catalog, billing.rows, line) { result is :held(_) }

  // A line that's right or repaired ends up with exactly what's billed for it, and any other kept
  // feature as it was.
  claim if result is :right | :repairs(_) {
    every feature: Text {
      after = setting_after(live, result.steps(), feature)
      if keep.has(feature) and not is_paid_for(billing.catalog, billing.rows, line, feature) {
        after == live.get(feature)
      } else {
        is_as_billed(billing.catalog, billing.rows, line, feature, after)
      }
    }
  }

  // A line is never right or repaired while something stays on that one of its bundles excludes.
  claim if result is :right | :repairs(_) {
    every feature: Text {
      if is_excluded(billing.catalog, billing.rows, line, feature) {
        setting_after(live, result.steps(), feature) is none
      }
    }
  }

  // Nothing goes off that the line pays for, or that its family shares with it.
  claim every step in result.steps() {
    not (step.change is :switch_off(_)
      and is_paid_for(billing.catalog, billing.rows, line, step.feature))
  }

  // A kept feature never goes off, and gets a step only if it's paid for.
  claim every step in result.steps() {
    if keep.has(step.feature) {
      step.change is not :switch_off(_)
        and is_paid_for(billing.catalog, billing.rows, line, step.feature)
    }
  }

  // No repair undoes a bar, or races with a change.
  claim every row in rows_of(billing.catalog, billing.rows, line) {
    if row.state is :suspended or row.change is not none { result is not :repairs(_) }
  }

  claim if result is not :held(_) {
    (result is :suspended(_))
      == any row in rows_of(billing.catalog, billing.rows, line) { row.state is :suspended }
  }

  claim if result is :suspended(still_on) {
    every feature: Text {
      granting = rows_of(billing.catalog, billing.rows, line)
      still_on.has(feature)
        == (live.has(feature)
          and (any row in granting {
            row.state is :suspended and row.grants(billing.catalog, feature)
          })
          and not (any row in granting {
            row.state is :active and row.grants(billing.catalog, feature)
          }))
    }
  }

  // A line waits only for a change to one of its rows, and for the latest that's near.
  claim if result is :waiting(latest) {
    (any row in rows_of(billing.catalog, billing.rows, line) { row.change == latest })
      and every row in rows_of(billing.catalog, billing.rows, line) {
        if row.change is some(day) { day <= latest }
      }
  }

  // Unless the line is left alone, the decision is passed on as it is, so its claims about order
  // and about holds apply here too.
  claim if billing.account(line) returns account
      and decide(billing.catalog, account, live, keep) returns decided {
    if decided is :repair(steps) {
      match result {
        :right | :repairs(_) => result.steps() == steps
        :held(_) => false
        :suspended(_) => true
        :waiting(_) => not steps.is_empty()
      }
    } else if decided is :kept_conflicts(_) {
      is_left_alone = any row in rows_of(billing.catalog, billing.rows, line) {
        row.state is :suspended or row.change is not none
      }

      if is_left_alone { result is :suspended(_) | :waiting(_) } else { result is :held(_) }
    } else {
      result is :held(_)
    }
  }

  claim if billing.account(line) returns account and result is :repairs(repairs) {
    every repair in repairs {
      (repair.explanation.cause is :plan_change) == explanation.is_plan_change(account, repair.step)
    }
  }

  claim if result is :repairs(repairs) {
    every repair in repairs {
      if repair.explanation.cause is not :plan_change {
        (repair.explanation.cause is :early)
          == any row in rows_of(billing.catalog, billing.rows, line) {
            row.state is :upcoming(_) and row.grants(billing.catalog, repair.step.feature)
          }
      }
    }
  }

  account = billing.account(line) catch doubt { return :held(["{doubt}"]) }
  prove every feature: Text {
    account.is_bought(feature) == is_paid_for(billing.catalog, billing.rows, line, feature)
      and every setting: network.Setting {
        if account.is_bought(feature)
            and account.is_right_setting(feature, billing.catalog.features.get(feature), setting) {
          is_as_billed(billing.catalog, billing.rows, line, feature, setting)
        }
      }
  } by {
    subscription.account_is_as_billed(billing.catalog, billing.rows, line, account, feature)
  }

  standing = billing.standing(line, account.family)
  match decide(billing.catalog, account, live, keep) {
    // A kept feature only holds a line that isn't suspended or waiting.
    :repair(_) | :kept_conflicts(_) if standing.is_suspended() =>
      :suspended(standing.still_on(billing.catalog, live))
    :repair([]) => :right
    :repair(_) | :kept_conflicts(_) if standing.change is some(day) => :waiting(day)
    :repair(steps) => {
      repairs = steps.map(step => {
        start = standing.next_start(billing.catalog, step.feature)
        Repair { step, explanation: explain(account, step, start) }
      })

      prove identical(repairs.map(repair => repair.step), steps)
      :repairs(repairs)
    }
    :contradictory(contradictions) => :held(contradictions.map(reason => "{reason}"))
    :deadlocked(deadlock) => :held(["{deadlock}"])
    :kept_conflicts(conflicts) => :held(conflicts.map(conflict => "{conflict}"))
  }
}
