// Orders the steps that take one line from its live settings to what it has bought.
part proofs/repair

import ./account { Account }
import ./catalog { Catalog }
import ./network { Setting, Settings }
import ./ordering { clash, is_prerequisite, must_make_way, relies_on, stray_excludes, waits_for }
import ./steps { Change, Step, setting_after }
import ./surplus { Surplus }

// None of these missing features can come on first.
pub data Deadlock { features: List<Text> }

pub Deadlock is Shown {
  fn text(self) -> Text {
    "circular prerequisites keep these off: {@features.join(", ")}"
  }
}

// Whether these are all missing features, and each waits for another of them.
pub spec fn is_deadlock(account: Account, live: Settings, features: [Text]) -> Bool {
  features.size > 0 and every feature in features {
    account.is_bought(feature)
      and not live.has(feature)
      and any other in features { waits_for(account, feature, other) }
  }
}

// After the `earlier` steps, the feature's prerequisites are on, and nothing is in its way.
pub spec fn may_switch_on(
  catalog: Catalog,
  account: Account,
  live: Settings,
  earlier: [Step],
  feature: Text,
) -> Bool {
  every other: Text {
    is_on = setting_after(live, earlier, other) is not none
    (is_on or not (is_prerequisite(account, other, feature) or waits_for(account, feature, other)))
      and not (is_on and must_make_way(catalog, account, other, feature))
  }
}

pub spec fn is_in_safe_order(
  catalog: Catalog,
  account: Account,
  live: Settings,
  steps: [Step],
) -> Bool {
  every at, step in steps {
    if step.change is :switch_on(_) {
      may_switch_on(catalog, account, live, steps[..at], step.feature)
    }
  }
}

// Nothing goes off while a feature that relies on it is on, unless they rely on each other.
pub spec fn may_switch_off(
  catalog: Catalog,
  account: Account,
  live: Settings,
  earlier: [Step],
  feature: Text,
) -> Bool {
  every other: Text {
    if relies_on(catalog, account, live, other, feature)
        and not relies_on(catalog, account, live, feature, other) {
      setting_after(live, earlier, other) is none
    }
  }
}

pub spec fn removes_dependents_first(
  catalog: Catalog,
  account: Account,
  live: Settings,
  steps: [Step],
) -> Bool {
  every at, step in steps {
    if step.change is :switch_off(_) {
      may_switch_off(catalog, account, live, steps[..at], step.feature)
    }
  }
}

// Whether `feature` is in the way of `new` after the `earlier` steps, or relies on one that is.
pub spec fn is_forced_off(
  catalog: Catalog,
  account: Account,
  live: Settings,
  earlier: [Step],
  feature: Text,
  new: Text,
) -> Bool {
  any blocker: Text {
    setting_after(live, earlier, blocker) is not none
      and must_make_way(catalog, account, blocker, new)
      and relies_on(catalog, account, live, feature, blocker)
  }
}

pub spec fn can_start_nothing(
  catalog: Catalog,
  account: Account,
  live: Settings,
  earlier: [Step],
) -> Bool {
  opaque
  every feature: Text {
    if account.is_bought(feature) and setting_after(live, earlier, feature) is none {
      not may_switch_on(catalog, account, live, earlier, feature)
    }
  }
}

// Whether steps[start..end] only clear the way for the feature that steps[end] switches on, at a
// point when no missing feature could come on without that.
pub spec fn clears_way(
  catalog: Catalog,
  account: Account,
  live: Settings,
  steps: [Step],
  start: Int,
  end: Int,
) -> Bool {
  opaque
  0 <= start < end < steps.size
    and steps[end].change is :switch_on(_)
    and can_start_nothing(catalog, account, live, steps[..start])
    and every at in start..end {
      steps[at].change is :switch_off(_)
        and is_forced_off(
          catalog,
          account,
          live,
          steps[..start],
          steps[at].feature,
          steps[end].feature,
        )
    }
}

pub spec fn is_in_clearing(
  catalog: Catalog,
  account: Account,
  live: Settings,
  steps: [Step],
  at: Int,
) -> Bool {
  any start: Int, end: Int {
    start <= at < end and clears_way(catalog, account, live, steps, start, end)
  }
}

// A feature goes off when only removals are left, or else just before one that forces it off.
pub spec fn keeps_service_up(
  catalog: Catalog,
  account: Account,
  live: Settings,
  steps: [Step],
) -> Bool {
  every at, step in steps {
    if step.change is :switch_off(_) {
      (every later in at..steps.size { steps[later].change is :switch_off(_) })
        or is_in_clearing(catalog, account, live, steps, at)
    }
  }
}

// An allowance that's on with no amount has no limit, so any amount is less.
pub spec fn lowers_amount(change: Change) -> Bool {
  change is :adjust(from, to)
    and to.amount is some(new)
    and (from.amount is none or (from.amount is some(had) and new < had))
}

// No feature comes on after an adjustment, and the cuts are the last of the adjustments.
pub spec fn adjusts_in_order(steps: [Step]) -> Bool {
  every late in 0..steps.size {
    every early in 0..late {
      if steps[early].change is :adjust(_, _) {
        match steps[late].change {
          :switch_on(_) => false
          :adjust(_, _) =>
            lowers_amount(steps[late].change) or not lowers_amount(steps[early].change)
          :switch_off(_) => true
        }
      }
    }
  }
}

// Each step finds its feature as it expects, and takes it from a wrong setting to the right one.
pub spec fn only_corrects(live: Settings, wanted: Settings, steps: [Step]) -> Bool {
  every at, step in steps {
    step.change.before() == setting_after(live, steps[..at], step.feature)
      and step.change.before() == live.get(step.feature)
      and step.change.after() == wanted.get(step.feature)
      and step.change.before() != step.change.after()
  }
}

data Job {
  catalog: read Catalog,
  account: read Account,
  live: read Settings,
  wanted: read Settings,
  surplus: Surplus,
}

spec fn Job.is_sound(self) -> Bool {
  (every feature: Text {
    @wanted.has(feature) == @account.is_bought(feature)
      and @surplus.removal_order.has(feature) == (@live.has(feature) and not @wanted.has(feature))
  })
    and (every feature: Text, other: Text {
      @surplus.relies_on(feature, other) == relies_on(@catalog, @account, @live, feature, other)
    })
    and (every feature, excluded in @surplus.stray_exclusions {
      every other: Text {
        excluded.has(other) == stray_excludes(@catalog, @account, feature, other)
      }
    })
}

// The steps so far, and the settings that they lead to.
data Draft { steps: List<Step> = [], now: Settings }

spec fn Draft.is_sound(self, job: Job) -> Bool {
  (every feature: Text {
    @now.get(feature) == setting_after(job.live, @steps, feature)
  })
    and (every feature: Text {
      @now.get(feature) == job.live.get(feature) or @now.get(feature) == job.wanted.get(feature)
    })
    and only_corrects(job.live, job.wanted, @steps)
    and is_in_safe_order(job.catalog, job.account, job.live, @steps)
    and removes_dependents_first(job.catalog, job.account, job.live, @steps)
}

// Adds the step that puts this feature right, unless it's right already.
fn Draft.correct(edit self, job: Job, feature: Text) {
  proved require @is_sound(job)
  proved require if job.wanted.has(feature) and not @now.has(feature) {
    may_switch_on(job.catalog, job.account, job.live, @steps, feature)
  }

  proved require if not job.wanted.has(feature) {
    may_switch_off(job.catalog, job.account, job.live, @steps, feature)
  }

  claim @is_sound(job)
  claim @now.get(feature) == job.wanted.get(feature)
  claim (old @steps).is_prefix_of(@steps)
  claim if (old @now).get(feature) == job.wanted.get(feature) {
    @steps.size == (old @steps).size
  } else {
    @steps.size == (old @steps).size + 1 and @steps[@steps.size - 1].feature == feature
  }

  claim every other: Text { other == feature or @now.get(other) == (old @now).get(other) }

  change = Change.between(@now.get(feature), job.wanted.get(feature)) else return
  match change.after() {
    some(setting) => @now[feature] = setting
    none => _ = @now.swap_remove(feature)
  }

  @steps.push(Step { feature, change })
}

spec fn adds_steps_for(before: [Step], after: [Step], features: [Text]) -> Bool {
  before.is_prefix_of(after)
    and every at in before.size..after.size { features.has(after[at].feature) }
}

// Adjusts features that stay on.
fn Draft.adjust(edit self, job: Job, features: [Text]) {
  proved require @is_sound(job)
  proved require every feature in features { job.live.has(feature) and job.wanted.has(feature) }

  claim @is_sound(job)
  claim adds_steps_for(old @steps, @steps, features)
  claim every feature in features { @now.get(feature) == job.wanted.get(feature) }
  claim every other: Text {
    features.has(other) or @now.get(other) == (old @now).get(other)
  }

  for feature in features {
    invariant adds_steps_for(old @steps, @steps, features)

    @correct(job, feature)
  }
}

// Switches off those of these surplus features that are still on.
fn Draft.switch_off(edit self, job: Job, features: [Text]) {
  proved require job.is_sound() and @is_sound(job) and job.surplus.is_removal_order(features)
  proved require every feature in features { not job.wanted.has(feature) }

  claim @is_sound(job)
  claim adds_steps_for(old @steps, @steps, features)
  claim every feature in features { not @now.has(feature) }
  claim every other: Text {
    features.has(other) or @now.get(other) == (old @now).get(other)
  }

  for at, feature in features {
    invariant @is_sound(job)
    invariant adds_steps_for(old @steps, @steps, features)
    invariant every done in features[..at] { not @now.has(done) }
    invariant every other: Text {
      features.has(other) or @now.get(other) == (old @now).get(other)
    }

    prove every other: Text {
      if job.surplus.relies_on(other, feature) and not job.surplus.relies_on(feature, other) {
        features[..at].has(other)
      }
    }

    @correct(job, feature)
  }
}

// The features that have to go off before this one comes on.
fn Draft.blockers(self, job: Job, feature: Text) -> List<Text> {
  proved require job.is_sound()

  claim every other: Text {
    result.has(other)
      == (@now.has(other) and must_make_way(job.catalog, job.account, other, feature))
  }

  @now.keys().filter(other => {
    not job.wanted.has(other)
      and (clash(job.account, feature, other) or job.surplus.stray_exclusions[other].has(feature))
  })
}

// Whether each step switches a feature on, or clears the way for one.
spec fn only_starts_features(job: Job, steps: [Step]) -> Bool {
  opaque
  every at, step in steps {
    step.change is :switch_on(_)
      or (step.change is :switch_off(_)
        and is_in_clearing(job.catalog, job.account, job.live, steps, at))
  }
}

spec fn Draft.is_blocked(self, job: Job, feature: Text) -> Bool {
  any other: Text {
    @now.has(other) and must_make_way(job.catalog, job.account, other, feature)
  }
}

spec fn Draft.is_ready(self, job: Job, feature: Text) -> Bool {
  every other: Text {
    if waits_for(job.account, feature, other) { @now.has(other) }
  }
}

fn Draft.has_all(self, features: [Text]) -> Bool {
  claim result == every feature: Text {
    if features.has(feature) { @now.has(feature) }
  }

  features.all(feature => @now.has(feature))
}

// Switches a feature on, just after switching off whatever is in its way.
fn Draft.switch_on(edit self, job: Job, feature: Text) {
  proved require job.is_sound() and @is_sound(job) and job.wanted.has(feature)
  proved require job.account.is_consistent() and @is_ready(job, feature)
  proved require not @now.has(feature) and only_starts_features(job, @steps)
  proved require if @is_blocked(job, feature) {
    can_start_nothing(job.catalog, job.account, job.live, @steps)
  }

  claim @is_sound(job) and @now.has(feature)
  claim only_starts_features(job, @steps)
  claim every other, _ in job.wanted {
    other == feature or @now.has(other) == (old @now).has(other)
  }

  prove every other: Text {
    if is_prerequisite(job.account, other, feature) { waits_for(job.account, feature, other) }
  } by {
    ordering.waits_for_prerequisite(job.account, feature, other)
  }

  prove every other: Text {
    if waits_for(job.account, feature, other) { job.wanted.has(other) }
  } by {
    ordering.waits_only_for_bought(job.account, feature, other)
  }

  removals = job.surplus.with_dependents(@blockers(job, feature))
  spec earlier = @steps
  prove every other in removals {
    is_forced_off(job.catalog, job.account, job.live, earlier, other, feature)
  }

  prove removals.is_empty() or @is_blocked(job, feature)
  @switch_off(job, removals)
  @correct(job, feature)
  proof starts_one_more(job, earlier, @steps, removals, feature)
}

// All that can come on without disturbing anything goes first.
fn Draft.least_disturbing(self, job: Job, ready: [Text]) -> Text? {
  proved require job.is_sound()

  claim (result is none) == ready.is_empty()
  claim if result is some(next) { ready.has(next) }
  claim if result is some(next) and @is_blocked(job, next) {
    every feature in ready { @is_blocked(job, feature) }
  }

  counts = ready.map(feature => @blockers(job, feature).size)
  prove every at, feature in ready { (counts[at] > 0) == @is_blocked(job, feature) }
  ready[try counts.find_min_by(count => count)]
}

fn Draft.switch_on_missing(edit self, job: Job) {
  proved require job.is_sound() and job.account.is_consistent() and @is_sound(job)
  proved require every feature: Text { @now.has(feature) == job.live.has(feature) }
  proved require @steps.is_empty()

  claim @is_sound(job) and only_starts_features(job, @steps)
  claim if succeeds {
    every feature, _ in job.wanted { @now.has(feature) }
  }

  claim if fails Deadlock(deadlock) { is_deadlock(job.account, job.live, deadlock.features) }

  var waiting = job.wanted.keys().filter(feature => not @now.has(feature)).sorted()
  prerequisites = ordering.prerequisites(job.account, waiting)
  prove every feature: Text, other: Text {
    if waits_for(job.account, feature, other) { job.wanted.has(other) }
  } by {
    ordering.waits_only_for_bought(job.account, feature, other)
  }

  while not waiting.is_empty() {
    invariant @is_sound(job) and only_starts_features(job, @steps)
    invariant every feature in waiting {
      job.wanted.has(feature) and prerequisites.has(feature) and not job.live.has(feature)
    }

    invariant every feature, _ in job.wanted { @now.has(feature) != waiting.has(feature) }

    ready = waiting.filter(feature => @has_all(prerequisites[feature]))
    prove every feature in waiting {
      every other: Text {
        prerequisites[feature].has(other) == waits_for(job.account, feature, other)
      }
    }

    prove every feature in waiting { ready.has(feature) == @has_all(prerequisites[feature]) }
    prove every feature in waiting { ready.has(feature) == @is_ready(job, feature) }
    prove if ready.is_empty() { is_deadlock(job.account, job.live, waiting) } by {
      prove every feature in waiting { not @is_ready(job, feature) }
      prove every feature: Text, other: Text {
        if waits_for(job.account, feature, other) and not @now.has(other) { waiting.has(other) }
      }

      prove every feature in waiting {
        any other: Text {
          waits_for(job.account, feature, other) and waiting.has(other)
        }
      }

      prove every feature in waiting {
        any other in waiting { waits_for(job.account, feature, other) }
      }
    }

    next = @least_disturbing(job, ready) else fail Deadlock { features: waiting }
    prove if @is_blocked(job, next) {
      can_start_nothing(job.catalog, job.account, job.live, @steps)
    } by {
      prove every feature in waiting { not @is_ready(job, feature) or @is_blocked(job, feature) }
      all_are_held_up(job, self)
    }

    @switch_on(job, next)
    waiting.retain(feature => feature != next)
  }
}

fn is_cut(from: Setting, to: Setting) -> Bool {
  to.amount is some(less) and not (from.amount is some(amount) and amount <= less)
}

// The features that stay on, split by whether their allowances are cut.
data Kept { uncut: List<Text>, cut: List<Text> }

spec fn Kept.is_sound(self, live: Settings, wanted: Settings) -> Bool {
  (every feature: Text {
    (@uncut.has(feature) or @cut.has(feature)) == (live.has(feature) and wanted.has(feature))
  })
    and (every feature in @uncut { not is_cut(live[feature], wanted[feature]) })
    and (every feature in @cut { is_cut(live[feature], wanted[feature]) })
}

fn kept_features(live: Settings, wanted: Settings) -> Kept {
  claim result.is_sound(live, wanted)

  kept = wanted.keys().filter(feature => live.has(feature))
  Kept {
    uncut: kept.filter(feature => not is_cut(live[feature], wanted[feature])),
    cut: kept.filter(feature => is_cut(live[feature], wanted[feature])),
  }
}

// New features come on, then allowances are raised, then they're cut, and then the rest goes off. A
// feature goes off sooner only if it's in a new one's way, or relies on one that is.
pub fn plan(catalog: Catalog, account: Account, live: Settings, wanted: Settings) -> List<Step> {
  proved require account.is_consistent()
  proved require every feature: Text { wanted.has(feature) == account.is_bought(feature) }

  claim if succeeds {
    every feature: Text { setting_after(live, result, feature) == wanted.get(feature) }
  }

  claim if succeeds { only_corrects(live, wanted, result) }
  claim if succeeds { is_in_safe_order(catalog, account, live, result) }
  claim if succeeds { removes_dependents_first(catalog, account, live, result) }
  claim if succeeds { keeps_service_up(catalog, account, live, result) }
  claim if succeeds { adjusts_in_order(result) }
  claim if fails Deadlock(deadlock) { is_deadlock(account, live, deadlock.features) }
  claim every group: List<Text> {
    if is_deadlock(account, live, group) { fails }
  }

  job = Job { catalog, account, live, wanted, surplus: Surplus.new(catalog, account, live) }

  var draft = Draft { now: live }
  draft.switch_on_missing(job)
  spec started = draft.steps
  kept = kept_features(live, wanted)
  draft.adjust(job, kept.uncut)
  spec raised = draft.steps
  draft.adjust(job, kept.cut)
  spec adjusted = draft.steps
  draft.switch_off(job, job.surplus.removal_order)
  proof phases_keep_service_up(job, started, adjusted, draft.steps, kept.uncut + kept.cut)
  proof phases_adjust_in_order(job, started, raised, adjusted, draft.steps, kept)
  prove every group: List<Text> { not is_deadlock(account, live, group) } by {
    if is_deadlock(account, live, group) {
      deadlock_stays_off(catalog, account, live, wanted, draft.steps, group)
      prove setting_after(live, draft.steps, group[0]) is none
    }
  }

  draft.steps
}
