// What the catalog says about the order of one line's changes.
import graph
import ./account { Account, source }
import ./catalog { Bundle, Catalog }
import ./chains { Links, fits, is_linked, leads }

// Whether `first` has to be on before `second` comes on.
pub spec fn is_prerequisite(account: Account, first: Text, second: Text) -> Bool {
  any purchase in account.active { purchase.bundle.puts_before(first, second) }
}

// Whether `other` is one of the feature's prerequisites, or of theirs in turn.
pub spec fn waits_for(account: Account, feature: Text, other: Text) -> Bool {
  opaque
  feature != other
    and leads(feature, other, (second, first) => is_prerequisite(account, first, second))
}

pub proof fn waits_for_prerequisite(account: Account, feature: Text, other: Text) {
  require fits(feature), fits(other)

  claim if is_prerequisite(account, other, feature) { waits_for(account, feature, other) }

  chains.leads_to_itself(feature, (second, first) => is_prerequisite(account, first, second))
  chains.leads_on(
    feature,
    feature,
    other,
    (second, first) => is_prerequisite(account, first, second),
  )
}

pub proof fn waits_only_for_bought(account: Account, feature: Text, other: Text) {
  require account.is_consistent(), fits(feature), fits(other)

  claim if waits_for(account, feature, other) { account.is_bought(other) }

  chains.stays_inside(
    feature,
    other,
    (second, first) => is_prerequisite(account, first, second),
    found => found == feature or account.is_bought(found),
  )
}

// The direct prerequisites of each purchased feature.
fn direct_prerequisites(account: Account) -> Links {
  claim every feature: Text, other: Text {
    is_linked(result, feature, other) == is_prerequisite(account, other, feature)
  }

  var links = Links()
  for at, purchase in account.active {
    invariant every feature: Text, other: Text {
      is_linked(links, feature, other)
        == any done in account.active[..at] { done.bundle.puts_before(other, feature) }
    }

    if purchase.bundle.requires.is_empty() { continue }
    spec before = links
    given = purchase.bundle.grants + purchase.bundle.allowances.keys()
    for position, given_feature in given {
      invariant every feature: Text, other: Text {
        is_linked(links, feature, other)
          == (is_linked(before, feature, other)
            or (given[..position].has(feature) and purchase.bundle.puts_before(other, feature)))
      }

      links.get_or_insert(given_feature, []).extend(purchase.bundle.prerequisites(given_feature))
    }
  }

  links
}

// The prerequisites of each of these purchased features, and theirs in turn.
pub fn prerequisites(account: Account, features: [Text]) -> Map<Text, List<Text>> {
  claim every feature in features { result.has(feature) }
  claim every feature, listed in result {
    every other: Text { listed.has(other) == waits_for(account, feature, other) }
  }

  var found = Map<Text, List<Text>>()
  if features.is_empty() { return found }
  links = direct_prerequisites(account)
  for at, feature in features {
    invariant every done in features[..at] { found.has(done) }
    invariant every done, listed in found {
      every other: Text { listed.has(other) == waits_for(account, done, other) }
    }

    starts: List<Text> = [feature]
    reached = chains.follow(links, starts)
    proof chains.search_is_exact(
      starts,
      reached,
      (second, first) => is_prerequisite(account, first, second),
    )
    found[feature] = reached.filter(other => other != feature)
  }

  found
}

// A stray feature could have come from any bundle that grants it, so it has all their exclusions.
pub spec fn stray_excludes(catalog: Catalog, account: Account, stray: Text, feature: Text) -> Bool {
  not account.is_bought(stray)
    and (every purchase in account.ended { not purchase.bundle.gives(stray) })
    and (any _, bundle in catalog.bundles { bundle.gives(stray) and bundle.excludes.has(feature) })
}

// Whether `other` isn't bought, and has to be off before `feature` comes on.
pub spec fn must_make_way(catalog: Catalog, account: Account, other: Text, feature: Text) -> Bool {
  is_excluded = (any purchase in account.active { purchase.bundle.separates(feature, other) })
    or (any purchase in account.ended { purchase.bundle.separates(feature, other) })

  (is_excluded and not account.is_bought(other)) or stray_excludes(catalog, account, other, feature)
}

// Whether the line's own bundles keep two features apart. Ended ones count, since what they left on
// the network is still subject to their exclusions.
pub fn clash(account: Account, one: Text, other: Text) -> Bool {
  claim every purchase in account.active {
    if purchase.bundle.gives(one) and purchase.bundle.excludes.has(other) { result }
  }

  account.active.any(purchase => purchase.bundle.separates(one, other))
    or account.ended.any(purchase => purchase.bundle.separates(one, other))
}

// The bundles that a stray feature could have come from. There are none if it isn't stray.
fn stray_origins(catalog: Catalog, account: Account, feature: Text) -> List<Frozen<Bundle>> {
  if (source(account.active, feature) else source(account.ended, feature)) is not none { return [] }
  catalog.bundles.values().filter(bundle => bundle.gives(feature))
}

// The features that a line has on and hasn't bought.
pub type Surplus {
  pub readonly removal_order: List<Text>,                // each before those that it relies on
  pub readonly stray_exclusions: Map<Text, List<Text>>,  // empty for an ended bundle's leftover
  dependents: Map<Text, Set<Text>>,
}

pub fn Surplus.new(catalog: Catalog, account: Account, features: [Text]) -> Surplus {
  claim every feature: Text { result.removal_order.has(feature) == features.has(feature) }
  claim every feature, excluded in result.stray_exclusions {
    every other: Text {
      excluded.has(other) == stray_excludes(catalog, account, feature, other)
    }
  }

  var dependents = Map.of(features, feature => (feature, Set<Text>()))
  var stray_exclusions = Map<Text, List<Text>>()
  for feature in features {
    invariant every done, excluded in stray_exclusions {
      every other: Text {
        excluded.has(other) == stray_excludes(catalog, account, done, other)
      }
    }

    origins = stray_origins(catalog, account, feature)
    stray_exclusions[feature] = origins.flat_map(bundle => bundle.excludes)

    relied_on = origins.flat_map(bundle => bundle.prerequisites(feature))
      + account.ended.flat_map(purchase => purchase.bundle.prerequisites(feature))
    for prerequisite in relied_on {
      if edit dependents.get(prerequisite) is some(relying) { relying.add(feature) }
    }
  }

  // Features that rely on each other have no right order, and share a rank.
  edges = features.flat_map(feature => dependents[feature].map(dependent => (feature, dependent)))
  var rank = Map<Text, Int>()
  for at, group in graph.strongly_connected_components(features, edges) {
    for feature in group { rank[feature] = at }
  }

  Surplus {
    removal_order: features.sorted_by(feature => rank[feature]),
    stray_exclusions,
    dependents,
  }
}

// These surplus features and the ones that rely on them, in the order for removal.
pub fn Surplus.with_dependents(self, features: [Text]) -> List<Text> {
  claim every feature in features { result.has(feature) == @removal_order.has(feature) }
  claim every feature in result { @removal_order.has(feature) }

  affected = graph.reachable(features, feature => @dependents[feature].keys())
  @removal_order.filter(feature => affected.has(feature))
}
