// Decides whether a line is repaired or held. The claims here are the promises made to customers,
// in terms of what they bought.
import ./account { Account, Contradiction }
import ./catalog { Catalog }
import ./kept_conflicts { KeptConflict }
import ./missing { Deadlock, Missing }
import ./network { Settings }
import ./repair
import ./rules
import ./steps { Step, setting_after }

// The three holds are in order: a line that fits more than one gets the first.
pub type Decision =
  | repair(List<Step>)  // empty if the line is right already
  | contradictory(List<Contradiction>)
  | deadlocked(Deadlock)
  | kept_conflicts(List<KeptConflict>)

pub fn decide(catalog: Catalog, account: Account, live: Settings, keep: Set<Text>) -> Decision {
  claim (result is :contradictory(_)) == not account.is_consistent()

  // Any other line is repaired, unless some of its missing features all wait for each other, or
  // else a kept feature is in the way of one, or else its bundles exclude a kept feature that's on.
  claim if result is :deadlocked(deadlock) { rules.is_deadlock(account, live, deadlock.features) }
  claim every group: List<Text> {
    if rules.is_deadlock(account, live, group) { result is :contradictory(_) | :deadlocked(_) }
  }

  claim if result is :repair(_) | :kept_conflicts(_) {
    (result is :kept_conflicts(_))
      == (rules.has_kept_in_way(catalog, account, live, keep)
        or rules.excludes_kept(account, live, keep))
  }

  claim if result is :kept_conflicts(conflicts) {
    not conflicts.is_empty() and every conflict in conflicts {
      (conflict is :in_way(_, _)) == rules.has_kept_in_way(catalog, account, live, keep)
    }
  }

  // The line ends up with exactly what it bought, and any other kept feature as it was.
  claim if result is :repair(steps) {
    every feature: Text {
      match setting_after(live, steps, feature) {
        after if keep.has(feature) and not account.is_bought(feature) => after == live.get(feature)
        some(setting) => account.is_bought(feature)
          and account.is_right_setting(feature, catalog.features.get(feature), setting)
        none => not account.is_bought(feature)
      }
    }
  }

  // Each step finds its feature as it says, and leaves it as it ends. The rules below go by a
  // step's kind, so without this a feature could come on as an "adjustment" and escape them.
  claim if result is :repair(steps) {
    every at, step in steps {
      step.change.before() == setting_after(live, steps[..at], step.feature)
        and step.change.after() == setting_after(live, steps, step.feature)
        and step.change.before() != step.change.after()
    }
  }

  claim if result is :repair(steps) { rules.is_in_safe_order(catalog, account, live, steps) }
  claim if result is :repair(steps) {
    rules.removes_dependents_first(catalog, account, live, keep, steps)
  }

  // An old service stays up until all that's bought is in place, unless an exclusion forces it off.
  claim if result is :repair(steps) { rules.keeps_service_up(catalog, account, live, steps) }

  // One allowance is raised before another is cut.
  claim if result is :repair(steps) { rules.adjusts_in_order(steps) }

  // Nothing that's paid for goes off, even for a moment.
  claim if result is :repair(steps) {
    every step in steps {
      not (step.change is :switch_off(_) and account.is_bought(step.feature))
    }
  }

  // A feature that ends as it began isn't touched.
  claim if result is :repair(steps) {
    every step in steps {
      setting_after(live, steps, step.feature) != live.get(step.feature)
    }
  }

  contradictions = account.contradictions()
  if not contradictions.is_empty() { return :contradictory(contradictions) }

  wanted = account.entitlement(catalog.features)
  missing = Missing(account, live, wanted)
  if missing.deadlock() is some(deadlock) { return :deadlocked(deadlock) }

  conflicts = kept_conflicts.find(catalog, account, live, wanted, keep)
  if not conflicts.is_empty() { return :kept_conflicts(conflicts) }

  :repair(repair.plan(catalog, account, live, wanted, missing, keep))
}
