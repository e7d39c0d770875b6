// The features that a line has bought and doesn't have on, and whether they can all come on.
import ./account { Account }
import ./chains { Links, is_linked }
import ./network { Settings }
import ./ordering { waits_for }

pub data Missing {
  features: List<Text>,  // in the order of their names
  prerequisites: Links,  // of each, however indirect
}

pub spec fn Missing.is_sound(self, account: Account, live: Settings) -> Bool {
  (every feature: Text {
    @features.has(feature) == (account.is_bought(feature) and not live.has(feature))
  })
    and (every feature in @features { @prerequisites.has(feature) })
    and (every feature, listed in @prerequisites {
      every other: Text { listed.has(other) == waits_for(account, feature, other) }
    })
}

pub fn Missing.new(account: Account, live: Settings, wanted: Settings) -> Missing {
  proved require every feature: Text { wanted.has(feature) == account.is_bought(feature) }

  claim result.is_sound(account, live)

  var features = wanted.keys()
  features.retain(feature => not live.has(feature))
  features.sort()
  prerequisites = ordering.prerequisites(account, features)
  Missing { features, prerequisites }
}

// None of these missing features can come on first.
pub data Deadlock { features: List<Text> }

pub Deadlock is Shown {
  fn text(self) -> Text {
    "circular prerequisites keep these off: {@features.join(", ")}"
  }
}

// Whether these are all missing, and each has another of them as a prerequisite.
spec fn Missing.is_stuck(self, group: [Text]) -> Bool {
  every feature in group {
    @features.has(feature) and any other in group { is_linked(@prerequisites, feature, other) }
  }
}

// Whether these are all missing features, and include each that could never come on.
spec fn Missing.covers_stuck(self, left: Set<Text>) -> Bool {
  (every feature in left { @features.has(feature) }) and every group: List<Text> {
    if @is_stuck(group) {
      every feature in group { left.has(feature) }
    }
  }
}

fn Missing.waits_for_any(self, feature: Text, others: Set<Text>) -> Bool {
  claim result == any other in others { is_linked(@prerequisites, feature, other) }

  @prerequisites[feature].any(other => others.has(other))
}

// Strikes out each feature that waits for none of the others that are left, until no more will go.
pub fn Missing.deadlock(self) -> Deadlock? {
  claim if result is some(deadlock) { deadlock.features.size > 0 and @is_stuck(deadlock.features) }
  claim every group: List<Text> {
    if group.size > 0 and @is_stuck(group) { result is not none }
  }

  // In this order, one pass is enough unless there's a deadlock.
  order = @features.sorted_by(feature => @prerequisites[feature].size)
  var left = Set.of(order)
  while not left.is_empty() {
    invariant @covers_stuck(left)

    var is_shrinking = false
    for at, feature in order {
      invariant @covers_stuck(left)
      invariant is_shrinking or not left.is_empty()
      invariant is_shrinking or every done in order[..at] {
        if left.has(done) {
          any other in left { is_linked(@prerequisites, done, other) }
        }
      }

      if left.has(feature) and not @waits_for_any(feature, left) {
        left.swap_remove(feature)
        is_shrinking = true
      }
    }

    if not is_shrinking {
      return Deadlock { features: @features.filter(feature => left.has(feature)) }
    }
  }

  none
}
