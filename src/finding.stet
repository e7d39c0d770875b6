// Judges one line, by its rows of billing and its settings on the network.
import ./billing { Billing }
import ./decision { decide }
import ./explanation { Explanation, explain }
import ./names { LineName }
import ./network { Settings }
import ./promises { Facts, tells_plan_changes }
import ./steps { Step }
import ./subscription
import ./term { ChangeDay }

pub data Repair { step: Step, explanation: Explanation }

pub type Finding =
  | right
  | repairs(List<Repair>)
  | held(reasons: List<Text>)
  | suspended(still_on: List<Text>)
  | waiting(change: ChangeDay)

pub spec fn Finding.steps(self) -> [Step] {
  if self is :repairs(repairs) { repairs.map(repair => repair.step) } else { [] }
}

// The claims here start from billing's rows, and join what's proved of billing and of the decision.
pub fn examine(billing: Billing, line: LineName, live: Settings, keep: Set<Text>) -> Finding {
  spec facts = Facts { catalog: billing.catalog, rows: billing.rows, line, live, keep }

  claim if facts.is_in_doubt() { result is :held(_) }
  claim if result is :right | :repairs(_) { facts.ends_as_billed(result.steps()) }
  claim if result is :right | :repairs(_) { facts.ends_with_nothing_excluded(result.steps()) }
  claim facts.spares_what_is_paid_for(result.steps())
  claim facts.spares_what_is_kept(result.steps())

  // Lines that are left alone.
  claim if facts.must_be_left_alone() { result is not :repairs(_) }
  claim if result is not :held(_) { (result is :suspended(_)) == facts.is_suspended() }
  claim if result is :suspended(still_on) { facts.lists_still_on(still_on) }
  claim if result is :waiting(day) { facts.is_latest_change(day) }

  // The holds, and the order of the steps, are the decision's.
  claim if billing.account(line) returns account
      and decide(billing.catalog, account, live, keep) returns decided {
    facts.passes_on(decided, result)
  }

  // Each step has the right one of the three causes.
  claim if billing.account(line) returns account and result is :repairs(repairs) {
    tells_plan_changes(account, repairs)
  }

  claim if result is :repairs(repairs) { facts.tells_early_from_stray(repairs) }

  account = billing.account(line) catch doubt { return :held(["{doubt}"]) }
  prove every feature: Text { facts.agrees_with(account, feature) } by {
    subscription.account_is_as_billed(billing.catalog, billing.rows, line, account, feature)
  }

  // The first of these that fits is what's found.
  standing = billing.standing(line, account.family)
  match decide(billing.catalog, account, live, keep) {
    :contradictory(contradictions) => :held(contradictions.map(reason => "{reason}"))
    :deadlocked(deadlock) => :held(["{deadlock}"])
    _ if standing.is_suspended() => :suspended(standing.still_on(billing.catalog, live))
    :repair([]) => :right
    _ if standing.change is some(day) => :waiting(day)
    :kept_conflicts(conflicts) => :held(conflicts.map(conflict => "{conflict}"))
    :repair(steps) => {
      repairs = steps.map(step => {
        start = standing.next_start(billing.catalog, step.feature)
        Repair { step, explanation: explain(account, step, start) }
      })

      prove identical(repairs.map(repair => repair.step), steps)
      :repairs(repairs)
    }
  }
}
