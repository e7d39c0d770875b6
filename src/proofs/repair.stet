// Lemmas about lists of steps.
part of repair

// Later steps don't change what the earlier ones did.
proof fn clearing_lasts(job: Job, earlier: [Step], steps: [Step], at: Int) {
  require earlier.is_prefix_of(steps)

  claim if is_in_clearing(job.catalog, job.account, job.live, earlier, at) {
    is_in_clearing(job.catalog, job.account, job.live, steps, at)
  }
}

proof fn starts_one_more(
  job: Job,
  earlier: [Step],
  steps: [Step],
  affected: [Text],
  feature: Text,
) {
  require only_starts_features(job, earlier), only_corrects(job.live, job.wanted, steps)
  require earlier.size < steps.size <= Size.max_items(), earlier.is_prefix_of(steps)
  require steps[steps.size - 1].feature == feature, steps[steps.size - 1].change is :switch_on(_)
  require every at in earlier.size..steps.size - 1 { affected.has(steps[at].feature) }
  require every other in affected {
    not job.wanted.has(other)
      and is_forced_off(job.catalog, job.account, job.live, earlier, other, feature)
  }

  require affected.is_empty() or can_start_nothing(job.catalog, job.account, job.live, earlier)

  claim only_starts_features(job, steps)

  prove every at in 0..earlier.size {
    if is_in_clearing(job.catalog, job.account, job.live, earlier, at) {
      is_in_clearing(job.catalog, job.account, job.live, steps, at)
    }
  }

  prove if earlier.size < steps.size - 1 {
    clears_way(job.catalog, job.account, job.live, steps, earlier.size, steps.size - 1)
  }
}

proof fn all_are_held_up(job: Job, draft: Draft) {
  require job.is_sound(), draft.is_sound(job)
  require every feature, _ in job.wanted {
    draft.now.has(feature) or not draft.is_ready(job, feature) or draft.has_any_in_way(job, feature)
  }

  claim can_start_nothing(job.catalog, job.account, job.live, draft.steps)
}

proof fn phases_keep_service_up(
  job: Job,
  started: [Step],
  adjusted: [Step],
  steps: [Step],
  staying: [Text],
) {
  require only_starts_features(job, started), only_corrects(job.live, job.wanted, steps)
  require adds_steps_for(started, adjusted, staying),
    adds_steps_for(adjusted, steps, job.surplus.unbought)
  require every feature in staying { job.wanted.has(feature) }
  require every feature in job.surplus.unbought { not job.wanted.has(feature) }

  claim keeps_service_up(job.catalog, job.account, job.live, steps)

  prove every at in 0..started.size {
    if steps[at].change is :switch_off(_) {
      is_in_clearing(job.catalog, job.account, job.live, steps, at)
    }
  } by {
    clearing_lasts(job, started, steps, at)
  }
}

proof fn phases_adjust_in_order(
  job: Job,
  started: [Step],
  raised: [Step],
  adjusted: [Step],
  steps: [Step],
  staying: Staying,
) {
  require only_starts_features(job, started), only_corrects(job.live, job.wanted, steps)
  require staying.is_sound(job.live, job.wanted)
  require adds_steps_for(started, raised, staying.uncut),
    adds_steps_for(raised, adjusted, staying.cut),
    adds_steps_for(adjusted, steps, job.surplus.unbought)
  require every feature in job.surplus.unbought { not job.wanted.has(feature) }

  claim adjusts_in_order(steps)

  prove every at in started.size..raised.size {
    steps[at].change is :adjust(_, _) and not lowers_amount(steps[at].change)
  }
}
