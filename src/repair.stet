// Orders the steps that take one line from its live settings to what it has bought.
part proofs/repair

import ./account { Account }
import ./catalog { Catalog }
import ./missing { Missing }
import ./network { Setting, Settings }
import ./ordering { is_prerequisite, is_in_way, relies_on, waits_for }
import ./rules {
  adjusts_in_order, can_start_nothing, clears_way, is_deadlock, is_forced_off, is_in_clearing,
  is_in_safe_order, has_kept_in_way, keeps_service_up, lowers_amount, may_switch_off, may_switch_on,
  only_corrects, removes_dependents_first,
}
import ./steps { Change, Step, setting_after }
import ./surplus { Surplus }

data Job {
  catalog: read Catalog,
  account: read Account,
  live: read Settings,
  wanted: read Settings,
  keep: read Set<Text>,
  surplus: Surplus,
}

spec fn Job.is_sound(self) -> Bool {
  (every feature: Text {
    @wanted.has(feature) == @account.is_bought(feature)
      and @surplus.unbought.has(feature) == (@live.has(feature) and not @wanted.has(feature))
  })
    and (every feature: Text, other: Text {
      @surplus.relies_on(feature, other) == relies_on(@catalog, @account, @live, feature, other)
    })
    and (every feature, listed in @surplus.in_way_of {
      every other: Text {
        listed.has(other) == (@live.has(other) and is_in_way(@catalog, @account, other, feature))
      }
    })
    and not has_kept_in_way(@catalog, @account, @live, @keep)
}

// The steps so far, and the settings that they lead to.
data Draft { steps: List<Step> = [], now: Settings }

spec fn Draft.is_sound(self, job: Job) -> Bool {
  (every feature: Text {
    @now.get(feature) == setting_after(job.live, @steps, feature)
  })
    and (every feature: Text {
      @now.get(feature) == job.live.get(feature) or @now.get(feature) == job.wanted.get(feature)
    })
    and (every feature in job.keep {
      job.wanted.has(feature) or @now.get(feature) == job.live.get(feature)
    })
    and only_corrects(job.live, job.wanted, @steps)
    and is_in_safe_order(job.catalog, job.account, job.live, @steps)
    and removes_dependents_first(job.catalog, job.account, job.live, job.keep, @steps)
}

// Adds the step that puts this feature right, unless it's right already.
fn Draft.correct(edit self, job: Job, feature: Text) {
  proved require @is_sound(job)
  proved require if job.wanted.has(feature) and not @now.has(feature) {
    may_switch_on(job.catalog, job.account, job.live, @steps, feature)
  }

  proved require if not job.wanted.has(feature) {
    not job.keep.has(feature)
      and may_switch_off(job.catalog, job.account, job.live, job.keep, @steps, feature)
  }

  claim @is_sound(job)
  claim @now.get(feature) == job.wanted.get(feature)
  claim (old @steps).is_prefix_of(@steps)
  claim if (old @now).get(feature) == job.wanted.get(feature) {
    @steps.size == (old @steps).size
  } else {
    @steps.size == (old @steps).size + 1 and @steps[@steps.size - 1].feature == feature
  }

  claim every other: Text { other == feature or @now.get(other) == (old @now).get(other) }

  change = Change.between(@now.get(feature), job.wanted.get(feature)) else return
  match change.after() {
    some(setting) => @now[feature] = setting
    none => _ = @now.swap_remove(feature)
  }

  @steps.push(Step { feature, change })
}

spec fn adds_steps_for(before: [Step], after: [Step], features: [Text]) -> Bool {
  before.is_prefix_of(after)
    and every at in before.size..after.size { features.has(after[at].feature) }
}

// Adjusts features that stay on.
fn Draft.adjust(edit self, job: Job, features: [Text]) {
  proved require @is_sound(job)
  proved require every feature in features { job.live.has(feature) and job.wanted.has(feature) }

  claim @is_sound(job)
  claim adds_steps_for(old @steps, @steps, features)
  claim every feature in features { @now.get(feature) == job.wanted.get(feature) }
  claim every other: Text {
    features.has(other) or @now.get(other) == (old @now).get(other)
  }

  for feature in features { @correct(job, feature) }
}

// Switches off those of these surplus features that are still on, and aren't kept.
fn Draft.switch_off(edit self, job: Job, features: [Text]) {
  proved require job.is_sound() and @is_sound(job) and job.surplus.has_dependents_first(features)
  proved require every feature in features { not job.wanted.has(feature) }

  claim @is_sound(job)
  claim adds_steps_for(old @steps, @steps, features)
  claim every feature in features { job.keep.has(feature) or not @now.has(feature) }
  claim every other: Text {
    features.has(other) or @now.get(other) == (old @now).get(other)
  }

  for feature in features {
    if not job.keep.has(feature) { @correct(job, feature) }
  }
}

// The features that still have to go off before this missing one comes on.
fn Draft.still_in_way(self, job: Job, feature: Text) -> List<Text> {
  proved require job.is_sound() and @is_sound(job)

  claim every other: Text {
    result.has(other) == (@now.has(other) and is_in_way(job.catalog, job.account, other, feature))
  }

  job.surplus.in_way_of[feature].filter(other => @now.has(other))
}

// Whether each step switches a feature on, or clears the way for one.
spec fn only_starts_features(job: Job, steps: [Step]) -> Bool {
  opaque
  every at, step in steps {
    step.change is :switch_on(_)
      or (step.change is :switch_off(_)
        and is_in_clearing(job.catalog, job.account, job.live, steps, at))
  }
}

spec fn Draft.has_any_in_way(self, job: Job, feature: Text) -> Bool {
  any other: Text {
    @now.has(other) and is_in_way(job.catalog, job.account, other, feature)
  }
}

spec fn Draft.is_ready(self, job: Job, feature: Text) -> Bool {
  every other: Text {
    if waits_for(job.account, feature, other) { @now.has(other) }
  }
}

fn Draft.has_all(self, features: [Text]) -> Bool {
  claim result == every feature: Text {
    if features.has(feature) { @now.has(feature) }
  }

  features.all(feature => @now.has(feature))
}

// Switches a feature on, just after switching off whatever is in its way.
fn Draft.switch_on(edit self, job: Job, feature: Text) {
  proved require job.is_sound() and @is_sound(job) and job.wanted.has(feature)
  proved require job.account.is_consistent() and @is_ready(job, feature)
  proved require not @now.has(feature) and only_starts_features(job, @steps)
  proved require if @has_any_in_way(job, feature) {
    can_start_nothing(job.catalog, job.account, job.live, @steps)
  }

  claim @is_sound(job) and @now.has(feature)
  claim only_starts_features(job, @steps)
  claim every other, _ in job.wanted {
    other == feature or @now.has(other) == (old @now).has(other)
  }

  prove every other: Text {
    if is_prerequisite(job.account, other, feature) { waits_for(job.account, feature, other) }
  } by {
    ordering.waits_for_prerequisite(job.account, feature, other)
  }

  prove every other: Text {
    if waits_for(job.account, feature, other) { job.wanted.has(other) }
  } by {
    ordering.waits_only_for_bought(job.account, feature, other)
  }

  affected = job.surplus.with_dependents(@still_in_way(job, feature))
  spec earlier = @steps
  prove every other in affected {
    is_forced_off(job.catalog, job.account, job.live, earlier, other, feature)
  }

  prove affected.is_empty() or @has_any_in_way(job, feature)
  @switch_off(job, affected)
  @correct(job, feature)
  proof starts_one_more(job, earlier, @steps, affected, feature)
}

// All that can come on without disturbing anything goes first.
fn Draft.least_disturbing(self, job: Job, ready: [Text]) -> Text? {
  proved require job.is_sound() and @is_sound(job)

  claim (result is none) == ready.is_empty()
  claim if result is some(next) { ready.has(next) }
  claim if result is some(next) and @has_any_in_way(job, next) {
    every feature in ready { @has_any_in_way(job, feature) }
  }

  counts = ready.map(feature => @still_in_way(job, feature).size)
  prove every at, feature in ready { (counts[at] > 0) == @has_any_in_way(job, feature) }
  ready[try counts.find_min_by(count => count)]
}

fn Draft.switch_on_missing(edit self, job: Job, take missing: Missing) {
  proved require job.is_sound() and job.account.is_consistent() and @is_sound(job)
  proved require every feature: Text { @now.has(feature) == job.live.has(feature) }
  proved require @steps.is_empty() and missing.is_sound(job.account, job.live)
  proved require every group: List<Text> { not is_deadlock(job.account, job.live, group) }

  claim @is_sound(job) and only_starts_features(job, @steps)
  claim every feature, _ in job.wanted { @now.has(feature) }

  var waiting = take missing.features
  prerequisites = missing.prerequisites
  prove every feature: Text, other: Text {
    if waits_for(job.account, feature, other) { job.wanted.has(other) }
  } by {
    ordering.waits_only_for_bought(job.account, feature, other)
  }

  while not waiting.is_empty() {
    invariant @is_sound(job) and only_starts_features(job, @steps)
    invariant every feature in waiting {
      job.wanted.has(feature) and prerequisites.has(feature) and not job.live.has(feature)
    }

    invariant every feature, _ in job.wanted { @now.has(feature) != waiting.has(feature) }

    ready = waiting.filter(feature => @has_all(prerequisites[feature]))
    prove every feature in waiting {
      every other: Text {
        prerequisites[feature].has(other) == waits_for(job.account, feature, other)
      }
    }

    prove every feature in waiting { ready.has(feature) == @has_all(prerequisites[feature]) }
    prove every feature in waiting { ready.has(feature) == @is_ready(job, feature) }

    // With nothing ready, those that wait would be a deadlock, so the panic below is never reached.
    prove if ready.is_empty() { is_deadlock(job.account, job.live, waiting) } by {
      prove every feature in waiting { not @is_ready(job, feature) }

      prove every feature in waiting {
        any other: Text {
          waits_for(job.account, feature, other) and waiting.has(other)
        }
      }

      prove every feature in waiting {
        any other in waiting { waits_for(job.account, feature, other) }
      }
    }

    prove not ready.is_empty()

    next = @least_disturbing(job, ready) else panic("only a deadlock leaves nothing ready")
    prove if @has_any_in_way(job, next) {
      can_start_nothing(job.catalog, job.account, job.live, @steps)
    } by {
      all_are_held_up(job, self)
    }

    @switch_on(job, next)
    waiting.retain(feature => feature != next)
  }
}

fn is_cut(from: Setting, to: Setting) -> Bool {
  to.amount is some(less) and not (from.amount is some(amount) and amount <= less)
}

// The features that stay on, split by whether their allowances are cut.
data Staying { uncut: List<Text>, cut: List<Text> }

spec fn Staying.is_sound(self, live: Settings, wanted: Settings) -> Bool {
  (every feature: Text {
    (@uncut.has(feature) or @cut.has(feature)) == (live.has(feature) and wanted.has(feature))
  })
    and (every feature in @uncut { not is_cut(live[feature], wanted[feature]) })
    and (every feature in @cut { is_cut(live[feature], wanted[feature]) })
}

fn staying_features(live: Settings, wanted: Settings) -> Staying {
  claim result.is_sound(live, wanted)

  var staying = wanted.keys()
  staying.retain(feature => live.has(feature))
  Staying {
    uncut: staying.filter(feature => not is_cut(live[feature], wanted[feature])),
    cut: staying.filter(feature => is_cut(live[feature], wanted[feature])),
  }
}

// New features come on, then allowances are raised, then they're cut, and then the rest goes off. A
// feature goes off sooner only if it's in a new one's way, or relies on one that is. Those in
// `keep` never go off.
pub fn plan(
  catalog: Catalog,
  account: Account,
  live: Settings,
  wanted: Settings,
  take missing: Missing,
  keep: Set<Text>,
) -> List<Step> {
  proved require account.is_consistent() and not has_kept_in_way(catalog, account, live, keep)
  proved require every feature: Text { wanted.has(feature) == account.is_bought(feature) }
  proved require missing.is_sound(account, live)
  proved require every group: List<Text> { not is_deadlock(account, live, group) }

  claim every feature: Text {
    is_spared = keep.has(feature) and not wanted.has(feature)
    setting_after(live, result, feature)
      == if is_spared { live.get(feature) } else { wanted.get(feature) }
  }

  claim only_corrects(live, wanted, result)
  claim is_in_safe_order(catalog, account, live, result)
  claim removes_dependents_first(catalog, account, live, keep, result)
  claim keeps_service_up(catalog, account, live, result)
  claim adjusts_in_order(result)

  surplus = Surplus.new(catalog, account, live, wanted)
  job = Job { catalog, account, live, wanted, keep, surplus }

  var draft = Draft { now: live }
  draft.switch_on_missing(job, missing)
  spec started = draft.steps
  staying = staying_features(live, wanted)
  draft.adjust(job, staying.uncut)
  spec raised = draft.steps
  draft.adjust(job, staying.cut)
  spec adjusted = draft.steps
  draft.switch_off(job, job.surplus.unbought)
  proof phases_keep_service_up(job, started, adjusted, draft.steps, staying.uncut + staying.cut)
  proof phases_adjust_in_order(job, started, raised, adjusted, draft.steps, staying)
  draft.steps
}
