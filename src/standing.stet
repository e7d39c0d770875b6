// What a line's rows say besides what it has bought. None of this affects the steps' order.
import time { Date }
import ./catalog { Catalog }
import ./network { Settings }
import ./subscription { Subscription, is_only_suspended, is_still_on }
import ./term { ChangeDay }

pub data Start { bundle: Text, day: Date }

// A summary of some rows. Adding one of them a second time changes nothing.
pub type Standing {
  pub readonly rows: ProofOnly<List<Subscription>> = proof_only([]),
  active: Set<Text> = Set(),  // bundles, by name, and not those whose only rows are suspended
  suspended: Set<Text> = Set(),
  upcoming: Map<Text, Date> = Map(),       // with the soonest day that each starts on
  pub readonly change: ChangeDay? = none,  // the latest that's too near for a repair
}
  claim every bundle: Text {
    @active.has(bundle) == any row in @rows { row.bundle == bundle and row.state is :active }
  }

  claim every bundle: Text {
    @suspended.has(bundle) == any row in @rows { row.bundle == bundle and row.state is :suspended }
  }

  claim every bundle: Text {
    @upcoming.has(bundle) == any row in @rows { row.bundle == bundle and row.state is :upcoming(_) }
  }

  claim @change is none or any row in @rows { row.change == @change }
  claim every row in @rows {
    if row.change is some(day) { @change is some(latest) and day <= latest }
  }

pub fn Standing.new() -> Standing {
  claim result.rows.is_empty()

  Standing {}
}

pub fn Standing.add(edit self, row: Subscription) {
  claim identical(@rows, old @rows + [row])

  @rows = proof_only(@rows + [row])
  match row.state {
    :active => @active.add(row.bundle)
    :suspended => @suspended.add(row.bundle)
    :upcoming(day) => if not (@upcoming.get(row.bundle) is some(sooner) and sooner <= day) {
      @upcoming[row.bundle] = day
    }
    :ended => {}
  }

  if row.change is some(day) and not (@change is some(later) and later >= day) { @change = day }
}

pub fn Standing.is_suspended(self) -> Bool {
  claim result == any row in @rows { row.state is :suspended }

  prove every row in @rows {
    if row.state is :suspended { @suspended.has(row.bundle) }
  }

  not @suspended.is_empty()
}

fn grants(catalog: Catalog, name: Text, feature: Text) -> Bool {
  catalog.bundles.get(name) is some(bundle) and bundle.gives(feature)
}

fn Standing.is_only_suspended(self, catalog: Catalog, feature: Text) -> Bool {
  claim result == is_only_suspended(catalog, @rows, feature)

  prove every row in @rows {
    if row.state is :suspended { @suspended.has(row.bundle) }
  }

  prove every row in @rows {
    if row.state is :active { @active.has(row.bundle) }
  }

  @suspended.any(name => grants(catalog, name, feature))
    and not @active.any(name => grants(catalog, name, feature))
}

// The features that are on, and that only suspended rows grant.
pub fn Standing.still_on(self, catalog: Catalog, live: Settings) -> List<Text> {
  claim every feature: Text {
    result.has(feature) == is_still_on(catalog, @rows, live, feature)
  }

  live.keys().filter(feature => @is_only_suspended(catalog, feature)).sorted()
}

// The upcoming bundle that grants the feature soonest, and on a tie the first by name.
pub fn Standing.next_start(self, catalog: Catalog, feature: Text) -> Start? {
  claim (result is not none)
    == any row in @rows { row.state is :upcoming(_) and row.grants(catalog, feature) }

  prove every row in @rows {
    if row.state is :upcoming(_) { @upcoming.has(row.bundle) }
  }

  var next: Start? = none
  for bundle, day in @upcoming {
    invariant (next is not none)
      == any done, _ in @upcoming { not _rest.has(done) and grants(catalog, done, feature) }

    if not grants(catalog, bundle, feature) { continue }
    if next is some(best) and (best.day < day or (best.day == day and best.bundle < bundle)) {
      continue
    }

    next = Start { bundle, day }
  }

  next
}
