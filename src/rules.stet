// The rules that a line's list of steps has to keep. They're only for claims, and repair.stet is
// proved to keep them.
import ./account { Account }
import ./catalog { Catalog }
import ./network { Settings }
import ./ordering { is_prerequisite, is_in_way, relies_on, waits_for }
import ./steps { Change, Step, setting_after }

// Whether these are all missing features, and each waits for another of them.
pub spec fn is_deadlock(account: Account, live: Settings, features: [Text]) -> Bool {
  features.size > 0 and every feature in features {
    account.is_bought(feature)
      and not live.has(feature)
      and any other in features { waits_for(account, feature, other) }
  }
}

// Whether a kept feature is on, and would have to go off before a missing one could come on.
pub spec fn has_kept_in_way(
  catalog: Catalog,
  account: Account,
  live: Settings,
  keep: Set<Text>,
) -> Bool {
  any kept: Text, missing: Text {
    keep.has(kept)
      and live.has(kept)
      and account.is_bought(missing)
      and not live.has(missing)
      and is_in_way(catalog, account, kept, missing)
  }
}

// Whether a kept feature is on, though one of the line's active bundles excludes it.
pub spec fn excludes_kept(account: Account, live: Settings, keep: Set<Text>) -> Bool {
  any purchase in account.active {
    any feature in purchase.bundle.excludes { keep.has(feature) and live.has(feature) }
  }
}

// After the `earlier` steps, the feature's prerequisites are on, and nothing is in its way.
pub spec fn may_switch_on(
  catalog: Catalog,
  account: Account,
  live: Settings,
  earlier: [Step],
  feature: Text,
) -> Bool {
  every other: Text {
    is_on = setting_after(live, earlier, other) is not none
    (is_on or not (is_prerequisite(account, other, feature) or waits_for(account, feature, other)))
      and not (is_on and is_in_way(catalog, account, other, feature))
  }
}

pub spec fn is_in_safe_order(
  catalog: Catalog,
  account: Account,
  live: Settings,
  steps: [Step],
) -> Bool {
  every at, step in steps {
    if step.change is :switch_on(_) {
      may_switch_on(catalog, account, live, steps[..at], step.feature)
    }
  }
}

// Nothing goes off while a feature that relies on it is on, unless that one is kept, or they rely
// on each other.
pub spec fn may_switch_off(
  catalog: Catalog,
  account: Account,
  live: Settings,
  keep: Set<Text>,
  earlier: [Step],
  feature: Text,
) -> Bool {
  every other: Text {
    if relies_on(catalog, account, live, other, feature)
        and not relies_on(catalog, account, live, feature, other)
        and not keep.has(other) {
      setting_after(live, earlier, other) is none
    }
  }
}

pub spec fn removes_dependents_first(
  catalog: Catalog,
  account: Account,
  live: Settings,
  keep: Set<Text>,
  steps: [Step],
) -> Bool {
  every at, step in steps {
    if step.change is :switch_off(_) {
      may_switch_off(catalog, account, live, keep, steps[..at], step.feature)
    }
  }
}

// Whether `feature` is in the way of `new` after the `earlier` steps, or relies on one that is.
pub spec fn is_forced_off(
  catalog: Catalog,
  account: Account,
  live: Settings,
  earlier: [Step],
  feature: Text,
  new: Text,
) -> Bool {
  any other: Text {
    setting_after(live, earlier, other) is not none
      and is_in_way(catalog, account, other, new)
      and relies_on(catalog, account, live, feature, other)
  }
}

pub spec fn can_start_nothing(
  catalog: Catalog,
  account: Account,
  live: Settings,
  earlier: [Step],
) -> Bool {
  opaque
  every feature: Text {
    if account.is_bought(feature) and setting_after(live, earlier, feature) is none {
      not may_switch_on(catalog, account, live, earlier, feature)
    }
  }
}

// Whether steps[start..end] only clear the way for the feature that steps[end] switches on, at a
// point when no missing feature could come on without that.
pub spec fn clears_way(
  catalog: Catalog,
  account: Account,
  live: Settings,
  steps: [Step],
  start: Int,
  end: Int,
) -> Bool {
  opaque
  0 <= start < end < steps.size
    and steps[end].change is :switch_on(_)
    and can_start_nothing(catalog, account, live, steps[..start])
    and every at in start..end {
      steps[at].change is :switch_off(_)
        and is_forced_off(
          catalog,
          account,
          live,
          steps[..start],
          steps[at].feature,
          steps[end].feature,
        )
    }
}

pub spec fn is_in_clearing(
  catalog: Catalog,
  account: Account,
  live: Settings,
  steps: [Step],
  at: Int,
) -> Bool {
  any start: Int, end: Int {
    start <= at < end and clears_way(catalog, account, live, steps, start, end)
  }
}

// A feature goes off when only removals are left, or else just before one that forces it off.
pub spec fn keeps_service_up(
  catalog: Catalog,
  account: Account,
  live: Settings,
  steps: [Step],
) -> Bool {
  every at, step in steps {
    if step.change is :switch_off(_) {
      (every later in at..steps.size { steps[later].change is :switch_off(_) })
        or is_in_clearing(catalog, account, live, steps, at)
    }
  }
}

// An allowance that's on with no amount has no limit, so any amount is less.
pub spec fn lowers_amount(change: Change) -> Bool {
  change is :adjust(from, to)
    and to.amount is some(new)
    and (from.amount is none or (from.amount is some(had) and new < had))
}

// No feature comes on after an adjustment, and the cuts are the last of the adjustments.
pub spec fn adjusts_in_order(steps: [Step]) -> Bool {
  every late in 0..steps.size {
    every early in 0..late {
      if steps[early].change is :adjust(_, _) {
        match steps[late].change {
          :switch_on(_) => false
          :adjust(_, _) =>
            lowers_amount(steps[late].change) or not lowers_amount(steps[early].change)
          :switch_off(_) => true
        }
      }
    }
  }
}

// Each step finds its feature as it expects, and takes it from a wrong setting to the right one.
pub spec fn only_corrects(live: Settings, wanted: Settings, steps: [Step]) -> Bool {
  every at, step in steps {
    step.change.before() == setting_after(live, steps[..at], step.feature)
      and step.change.before() == live.get(step.feature)
      and step.change.after() == wanted.get(step.feature)
      and step.change.before() != step.change.after()
  }
}
