// The steps of a repair, and what applying them does to a line.
import ./network { Setting, Settings }

pub type Change =
  | switch_on(to: Setting)
  | adjust(from: Setting, to: Setting)  // made in place, so the feature stays on
  | switch_off(from: Setting)

pub data Step { feature: Text, change: Change }

pub fn Change.before(self) -> Setting? {
  match self {
    :switch_on(_) => none
    :adjust(from, _) | :switch_off(from) => from
  }
}

pub fn Change.after(self) -> Setting? {
  match self {
    :switch_on(to) | :adjust(_, to) => to
    :switch_off(_) => none
  }
}

pub fn Change.between(before: Setting?, after: Setting?) -> Change? {
  claim (result is none) == (before == after)
  claim if result is some(change) { change.before() == before and change.after() == after }

  if before == after { return none }
  from = before else return :switch_on(try after)
  if after is some(to) { :adjust(from, to) } else { :switch_off(from) }
}

// A feature's setting once these steps have been applied to `live`, or none if it's then off.
pub spec fn setting_after(live: Settings, steps: [Step], feature: Text) -> Setting? {
  last = steps.last() else return live.get(feature)
  if last.feature == feature { return last.change.after() }
  setting_after(live, steps[..steps.size - 1], feature)
}
