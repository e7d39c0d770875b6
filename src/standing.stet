// What a line's rows say besides what it has bought. None of this affects the steps' order.
import time { Date }
import ./catalog { Catalog }
import ./network { Settings }
import ./subscription { Subscription }
import ./term { ChangeDay }

pub data Start { bundle: Text, day: Date }

// A summary of some rows. Adding one of them a second time changes nothing.
pub type Standing {
  active: Set<Text> = Set(),  // bundles, by name
  suspended: Set<Text> = Set(),
  upcoming: Map<Text, Date> = Map(),       // with the soonest day that each starts on
  pub readonly change: ChangeDay? = none,  // the latest that's too near for a repair
}

pub fn Standing.new() -> Standing { Standing {} }

pub fn Standing.add(edit self, row: Subscription) {
  match row.state {
    :active => @active.add(row.bundle)
    :suspended => @suspended.add(row.bundle)
    :upcoming(day) => if not (@upcoming.get(row.bundle) is some(sooner) and sooner <= day) {
      @upcoming[row.bundle] = day
    }
    :ended => {}
  }

  if row.change is some(day) and not (@change is some(later) and later >= day) { @change = day }
}

pub fn Standing.is_suspended(self) -> Bool { not @suspended.is_empty() }

fn grants(catalog: Catalog, name: Text, feature: Text) -> Bool {
  catalog.bundles.get(name) is some(bundle) and bundle.gives(feature)
}

// The features that are on, and that only suspended rows grant.
pub fn Standing.still_on(self, catalog: Catalog, live: Settings) -> List<Text> {
  features = live.keys().filter(feature => {
    @suspended.any(name => grants(catalog, name, feature))
      and not @active.any(name => grants(catalog, name, feature))
  })

  features.sorted()
}

// The upcoming bundle that grants the feature soonest, and on a tie the first by name.
pub fn Standing.next_start(self, catalog: Catalog, feature: Text) -> Start? {
  var next: Start? = none
  for bundle, day in @upcoming {
    if not grants(catalog, bundle, feature) { continue }
    if next is some(best) and (best.day < day or (best.day == day and best.bundle < bundle)) {
      continue
    }

    next = Start { bundle, day }
  }

  next
}
