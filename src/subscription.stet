// A row of billing on the day judged, and what the rows mean for a line. The spec functions go
// through all the rows each time. billing.stet is proved to agree with them, and shares no code
// with them.
part proofs/subscription

import ./account { Account, Purchase }
import ./catalog { Catalog }
import ./names { LineName, Name }
import ./network { Setting, Settings }
import ./term { ChangeDay, State }

pub data Subscription {
  line: LineName,
  family: Name?,
  bundle: Name,
  state: State,
  change: ChangeDay? = none,  // its latest change that's too near for a repair
}

// The rules about what a line has bought treat a suspended row as an active one.
spec fn Subscription.is_in_force(self) -> Bool {
  @state is not :ended and @state is not :upcoming(_)
}

pub spec fn is_member(rows: [Subscription], line: Text, family: Text) -> Bool {
  any row in rows {
    row.line == line and row.is_in_force() and row.family == family
  }
}

// Whether the line is in the family, or once was.
pub spec fn has_joined(rows: [Subscription], line: Text, family: Text) -> Bool {
  any row in rows {
    row.line == line and row.state is not :upcoming(_) and row.family == family
  }
}

pub spec fn is_shared_bundle(catalog: Catalog, name: Text) -> Bool {
  catalog.bundles.get(name) is some(bundle) and bundle.is_shared
}

// Whether the row is an active purchase of the line's own, or one that its family shares.
pub spec fn applies(catalog: Catalog, rows: [Subscription], row: Subscription, line: Text) -> Bool {
  reaches_line = row.family is some(family)
    and is_member(rows, line, family)
    and is_shared_bundle(catalog, row.bundle)

  row.is_in_force() and (row.line == line or reaches_line)
}

// Whether the row once applied to the line. Either it has ended, or the line has left its family.
pub spec fn has_lapsed(
  catalog: Catalog,
  rows: [Subscription],
  row: Subscription,
  line: Text,
) -> Bool {
  was_shared = row.family is some(family)
    and has_joined(rows, line, family)
    and is_shared_bundle(catalog, row.bundle)
    and (row.state is :ended or (row.is_in_force() and not is_member(rows, line, family)))

  was_shared or (row.state is :ended and row.line == line)
}

// Whether the row pays for an unknown bundle, or for a shared one with no family to share it.
pub spec fn is_doubtful(catalog: Catalog, row: Subscription) -> Bool {
  row.is_in_force()
    and (not catalog.bundles.has(row.bundle)
      or (is_shared_bundle(catalog, row.bundle) and row.family is none))
}

pub spec fn has_doubtful_member(catalog: Catalog, rows: [Subscription], family: Text) -> Bool {
  any row in rows {
    is_doubtful(catalog, row) and is_member(rows, row.line, family)
  }
}

// Whether billing leaves it open what the line has bought.
pub spec fn is_in_doubt(catalog: Catalog, rows: [Subscription], line: Text) -> Bool {
  (every row in rows { row.line != line })
    or (any one: Text, other: Text {
      one != other and is_member(rows, line, one) and is_member(rows, line, other)
    })
    or (any row in rows { row.line == line and is_doubtful(catalog, row) })
    or (any family: Text {
      is_member(rows, line, family) and has_doubtful_member(catalog, rows, family)
    })
}

// The active purchases are the rows that apply to the line, and each of those counts once.
pub spec fn has_active_purchases(
  catalog: Catalog,
  rows: [Subscription],
  line: Text,
  purchases: [Purchase],
) -> Bool {
  purchases.all_distinct(purchase => purchase.name)
    and (every row in rows {
      if applies(catalog, rows, row, line) {
        any purchase in purchases { purchase.name == row.bundle }
      }
    })
    and (every purchase in purchases {
      catalog.bundles.get(purchase.name) is some(bundle)
        and identical(purchase.bundle, bundle)
        and purchase.count > 0
        and purchase.count
          == rows.count(row => row.bundle == purchase.name and applies(catalog, rows, row, line))
    })
}

// The ended purchases are the rows that have lapsed, apart from bundles that have left the catalog.
pub spec fn has_ended_purchases(
  catalog: Catalog,
  rows: [Subscription],
  line: Text,
  purchases: [Purchase],
) -> Bool {
  (every row in rows {
    if has_lapsed(catalog, rows, row, line) and catalog.bundles.has(row.bundle) {
      any purchase in purchases { purchase.name == row.bundle }
    }
  })
    and (every purchase in purchases {
      catalog.bundles.get(purchase.name) is some(bundle)
        and identical(purchase.bundle, bundle)
        and (any row in rows {
          row.bundle == purchase.name and has_lapsed(catalog, rows, row, line)
        })
    })
}

// Whether any row that applies to the line grants the feature.
pub spec fn is_paid_for(catalog: Catalog, rows: [Subscription], line: Text, feature: Text) -> Bool {
  any row in rows {
    applies(catalog, rows, row, line)
      and catalog.bundles.get(row.bundle) is some(bundle)
      and (bundle.grants.has(feature) or bundle.allowances.has(feature))
  }
}

// Whether any row that applies to the line excludes the feature.
pub spec fn is_excluded(catalog: Catalog, rows: [Subscription], line: Text, feature: Text) -> Bool {
  any row in rows {
    applies(catalog, rows, row, line)
      and catalog.bundles.get(row.bundle) is some(bundle)
      and bundle.excludes.has(feature)
  }
}

pub spec fn allowance(catalog: Catalog, name: Text, feature: Text) -> Int {
  bundle = catalog.bundles.get(name) else return 0
  bundle.allowances.get(feature) else 0
}

pub spec fn paid_amount(catalog: Catalog, rows: [Subscription], line: Text, feature: Text) -> Int {
  rows
    .filter(row => applies(catalog, rows, row, line))
    .sum(row => allowance(catalog, row.bundle, feature))
}

// Whether the rows call for this setting of the feature, where none means that it's off.
pub spec fn is_as_billed(
  catalog: Catalog,
  rows: [Subscription],
  line: Text,
  feature: Text,
  found: Setting?,
) -> Bool {
  setting = found else return not is_paid_for(catalog, rows, line, feature)
  kind = catalog.features.get(feature)
  has_right_amount = match setting.amount {
    some(amount) => kind != :switch and amount == paid_amount(catalog, rows, line, feature)
    none => kind == :switch
  }

  has_right_pool = every family: Text {
    (setting.pool == family) == (kind == :pool and is_member(rows, line, family))
  }

  is_paid_for(catalog, rows, line, feature) and has_right_amount and has_right_pool
}

// Whether the row is for a shared bundle and names this family, whatever its state.
pub spec fn is_shared_with_family(catalog: Catalog, row: Subscription, family: Text) -> Bool {
  row.family == family and is_shared_bundle(catalog, row.bundle)
}

// The same, for any family that the line is in now.
pub spec fn is_shared_with_line(
  catalog: Catalog,
  rows: [Subscription],
  row: Subscription,
  line: Text,
) -> Bool {
  row.family is some(family)
    and is_member(rows, line, family)
    and is_shared_bundle(catalog, row.bundle)
}

// A line's rows are those of the shared bundles that name its family, and its own, in any state.
// One that's both is listed twice, so these aren't for counting.
pub spec fn rows_of(catalog: Catalog, rows: [Subscription], line: Text) -> [Subscription] {
  rows.filter(row => is_shared_with_line(catalog, rows, row, line))
    + rows.filter(row => row.line == line)
}

pub spec fn Subscription.grants(self, catalog: Catalog, feature: Text) -> Bool {
  catalog.bundles.get(@bundle) is some(bundle)
    and (bundle.grants.has(feature) or bundle.allowances.has(feature))
}

// Whether a suspended row grants the feature, and no active one does.
pub spec fn is_only_suspended(catalog: Catalog, rows: [Subscription], feature: Text) -> Bool {
  (any row in rows { row.state is :suspended and row.grants(catalog, feature) })
    and not (any row in rows { row.state is :active and row.grants(catalog, feature) })
}

// Whether the report lists the feature as "still on", for a suspended line with these rows.
pub spec fn is_still_on(
  catalog: Catalog,
  rows: [Subscription],
  live: Settings,
  feature: Text,
) -> Bool {
  live.has(feature) and is_only_suspended(catalog, rows, feature)
}
