// What the catalog says about the order of one line's changes.
import ./account { Account }
import ./catalog { Catalog }
import ./chains { Links, fits, is_linked, leads }
import ./network { Settings }

// Whether `first` has to be on before `second` comes on.
pub spec fn is_prerequisite(account: Account, first: Text, second: Text) -> Bool {
  any purchase in account.active { purchase.bundle.puts_before(first, second) }
}

// Whether `other` is one of the feature's prerequisites, or of theirs in turn.
pub spec fn waits_for(account: Account, feature: Text, other: Text) -> Bool {
  opaque
  feature != other
    and leads(feature, other, (second, first) => is_prerequisite(account, first, second))
}

pub proof fn waits_for_prerequisite(account: Account, feature: Text, other: Text) {
  require fits(feature), fits(other)

  claim if is_prerequisite(account, other, feature) { waits_for(account, feature, other) }

  chains.leads_to_itself(feature, (second, first) => is_prerequisite(account, first, second))
  chains.leads_on(
    feature,
    feature,
    other,
    (second, first) => is_prerequisite(account, first, second),
  )
}

pub proof fn waits_only_for_bought(account: Account, feature: Text, other: Text) {
  require account.is_consistent(), fits(feature), fits(other)

  claim if waits_for(account, feature, other) { account.is_bought(other) }

  // A consistent account has bought each direct prerequisite, so no chain leaves what's bought.
  chains.stays_inside(
    feature,
    other,
    (second, first) => is_prerequisite(account, first, second),
    found => found == feature or account.is_bought(found),
  )
}

fn direct_prerequisites(account: Account, feature: Text) -> List<Text> {
  claim every other: Text {
    result.has(other) == is_prerequisite(account, other, feature)
  }

  account.active.flat_map(purchase => purchase.bundle.prerequisites(feature))
}

// The direct prerequisites of these features, and of any that they could lead to.
fn prerequisite_links(account: Account, features: [Text]) -> Links {
  claim every feature in features { result.has(feature) }
  claim every feature: Text, other: Text {
    is_linked(result, feature, other)
      == (result.has(feature) and is_prerequisite(account, other, feature))
  }

  claim every feature: Text, other: Text {
    if is_prerequisite(account, other, feature) { result.has(other) }
  }

  var relevant = Set.of(features)
  relevant.extend(account.active.flat_map(purchase => purchase.bundle.requires))
  Map.of(relevant.into_list(), feature => (feature, direct_prerequisites(account, feature)))
}

// The prerequisites of each of these purchased features, and theirs in turn.
pub fn prerequisites(account: Account, features: [Text]) -> Map<Text, List<Text>> {
  claim every feature in features { result.has(feature) }
  claim every feature, listed in result {
    every other: Text { listed.has(other) == waits_for(account, feature, other) }
  }

  var found = Map<Text, List<Text>>()
  if features.is_empty() { return found }
  links = prerequisite_links(account, features)
  for feature in features {
    invariant every done, listed in found {
      every other: Text { listed.has(other) == waits_for(account, done, other) }
    }

    starts: List<Text> = [feature]
    var reached = chains.follow(links, starts)
    prove every node in reached { links.has(node) }
    proof chains.search_is_exact(
      starts,
      reached,
      (second, first) => is_prerequisite(account, first, second),
    )
    reached.retain(other => other != feature)
    found[feature] = reached
  }

  found
}

pub spec fn is_stray(account: Account, feature: Text) -> Bool {
  not account.is_bought(feature)
    and (every purchase in account.ended { not purchase.bundle.gives(feature) })
}

// A stray feature could have come from any bundle that grants it, so it has all their exclusions.
pub spec fn stray_excludes(catalog: Catalog, account: Account, stray: Text, feature: Text) -> Bool {
  is_stray(account, stray)
    and (any _, bundle in catalog.bundles { bundle.gives(stray) and bundle.excludes.has(feature) })
}

// Whether the line's own bundles forbid having both features. Ended ones count, since what they
// left on the network is still subject to their exclusions.
spec fn are_separated(account: Account, feature: Text, other: Text) -> Bool {
  (any purchase in account.active { purchase.bundle.separates(feature, other) })
    or (any purchase in account.ended { purchase.bundle.separates(feature, other) })
}

// Whether `other` isn't bought, and has to be off before `feature` comes on.
pub spec fn is_in_way(catalog: Catalog, account: Account, other: Text, feature: Text) -> Bool {
  (are_separated(account, feature, other) and not account.is_bought(other))
    or stray_excludes(catalog, account, other, feature)
}

pub fn clashes(account: Account, feature: Text) -> List<Text> {
  claim every other: Text { result.has(other) == are_separated(account, feature, other) }

  account.active.flat_map(purchase => purchase.bundle.clashes(feature))
    + account.ended.flat_map(purchase => purchase.bundle.clashes(feature))
}

pub spec fn is_surplus(account: Account, live: Settings, feature: Text) -> Bool {
  live.has(feature) and not account.is_bought(feature)
}

// Whether a bundle that the unbought `feature` may have come from makes `other` its prerequisite.
pub spec fn was_prerequisite(
  catalog: Catalog,
  account: Account,
  other: Text,
  feature: Text,
) -> Bool {
  (any purchase in account.ended { purchase.bundle.puts_before(other, feature) })
    or (is_stray(account, feature)
      and any _, bundle in catalog.bundles { bundle.puts_before(other, feature) })
}

pub spec fn supports(
  catalog: Catalog,
  account: Account,
  live: Settings,
  other: Text,
  feature: Text,
) -> Bool {
  is_surplus(account, live, other)
    and is_surplus(account, live, feature)
    and was_prerequisite(catalog, account, other, feature)
}

// Whether `feature` is `other`, or needs it by a chain of features that are on and aren't bought.
pub spec fn relies_on(
  catalog: Catalog,
  account: Account,
  live: Settings,
  feature: Text,
  other: Text,
) -> Bool {
  opaque
  leads(other, feature, (first, second) => supports(catalog, account, live, first, second))
}
