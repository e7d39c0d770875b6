// What's promised of the finding for a line, in terms of billing's own rows. These are only for
// claims, and `examine` is proved to keep them.
import ./account { Account }
import ./catalog { Catalog }
import ./decision { Decision }
import ./explanation { is_plan_change }
import ./finding { Finding, Repair }
import ./network { Setting, Settings }
import ./steps { Step, setting_after }
import ./subscription { Subscription, is_as_billed, is_excluded, is_paid_for, is_still_on, rows_of }

// One line, with all that it's judged by. `rows` is the whole of billing.
pub spec data Facts {
  catalog: Catalog,
  rows: [Subscription],
  line: Text,
  live: Settings,
  keep: Set<Text>,
}

pub spec fn Facts.is_in_doubt(self) -> Bool { subscription.is_in_doubt(@catalog, @rows, @line) }

spec fn Facts.pays_for(self, feature: Text) -> Bool { is_paid_for(@catalog, @rows, @line, feature) }

spec fn Facts.line_rows(self) -> [Subscription] { rows_of(@catalog, @rows, @line) }

pub spec fn Facts.is_suspended(self) -> Bool {
  any row in @line_rows() { row.state is :suspended }
}

// Whether a repair could undo a bar, or race with a change.
pub spec fn Facts.must_be_left_alone(self) -> Bool {
  any row in @line_rows() { row.state is :suspended or row.change is not none }
}

// The account has bought the feature exactly when the rows pay for it, and calls for their setting.
pub spec fn Facts.agrees_with(self, account: Account, feature: Text) -> Bool {
  account.is_bought(feature) == @pays_for(feature) and every setting: Setting {
    if account.is_bought(feature)
        and account.is_right_setting(feature, @catalog.features.get(feature), setting) {
      is_as_billed(@catalog, @rows, @line, feature, setting)
    }
  }
}

// The line ends up with exactly what's billed for it, and any other kept feature as it was.
pub spec fn Facts.ends_as_billed(self, steps: [Step]) -> Bool {
  every feature: Text {
    after = setting_after(@live, steps, feature)
    if @keep.has(feature) and not @pays_for(feature) {
      after == @live.get(feature)
    } else {
      is_as_billed(@catalog, @rows, @line, feature, after)
    }
  }
}

// Nothing stays on that one of the line's bundles excludes.
pub spec fn Facts.ends_with_nothing_excluded(self, steps: [Step]) -> Bool {
  every feature: Text {
    if is_excluded(@catalog, @rows, @line, feature) { setting_after(@live, steps, feature) is none }
  }
}

// Nothing goes off that the line pays for, or that its family shares with it.
pub spec fn Facts.spares_what_is_paid_for(self, steps: [Step]) -> Bool {
  every step in steps {
    not (step.change is :switch_off(_) and @pays_for(step.feature))
  }
}

// A kept feature never goes off, and gets a step only if it's paid for.
pub spec fn Facts.spares_what_is_kept(self, steps: [Step]) -> Bool {
  every step in steps {
    if @keep.has(step.feature) {
      step.change is not :switch_off(_) and @pays_for(step.feature)
    }
  }
}

pub spec fn Facts.lists_still_on(self, features: [Text]) -> Bool {
  every feature: Text {
    features.has(feature) == is_still_on(@catalog, @line_rows(), @live, feature)
  }
}

// One of the line's rows changes on this day, and none has a later change that's near.
pub spec fn Facts.is_latest_change(self, latest: Int) -> Bool {
  (any row in @line_rows() { row.change is some(day) and day == latest })
    and every row in @line_rows() {
      if row.change is some(day) { day <= latest }
    }
}

// Unless the line is left alone, the decision is passed on as it is, so its claims about order and
// about holds apply to the finding too.
pub spec fn Facts.passes_on(self, decided: Decision, found: Finding) -> Bool {
  match decided {
    :contradictory(_) | :deadlocked(_) => found is :held(_)
    :kept_conflicts(_) if @must_be_left_alone() => found is :suspended(_) | :waiting(_)
    :kept_conflicts(_) => found is :held(_)
    :repair(steps) => match found {
      :right | :repairs(_) => found.steps() == steps
      :held(_) => false
      :suspended(_) => true
      :waiting(_) => not steps.is_empty()
    }
  }
}

// A step is put down to a plan change exactly when the line lacks what it pays for, or an ended
// bundle granted the feature.
pub spec fn tells_plan_changes(account: Account, repairs: [Repair]) -> Bool {
  every repair in repairs {
    (repair.explanation.cause is :plan_change) == is_plan_change(account, repair.step)
  }
}

// Any other step is early exactly when one of the line's upcoming rows grants its feature. What's
// left is stray.
pub spec fn Facts.tells_early_from_stray(self, repairs: [Repair]) -> Bool {
  every repair in repairs {
    if repair.explanation.cause is not :plan_change {
      (repair.explanation.cause is :early) == any row in @line_rows() {
        row.state is :upcoming(_) and row.grants(@catalog, repair.step.feature)
      }
    }
  }
}
