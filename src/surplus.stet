// The features that a line has on and hasn't bought, and the order in which they can go off.
part proofs/surplus

import graph
import ./account { Account, source }
import ./catalog { Catalog }
import ./chains { Links, fits, is_linked, leads }
import ./network { Settings }
import ./ordering { is_stray, is_surplus, is_in_way, relies_on, supports, was_prerequisite }

// Kept features are here like any other, since a chain may run through one. repair.stet skips them.
pub type Surplus {
  pub readonly unbought: List<Text>,  // each before those that it relies on
  pub readonly in_way_of: Links,      // for each missing feature, those that have to go first
  dependents: Links,
}
  claim @has_dependents_first(@unbought)

spec fn is_dependent(dependents: Links, feature: Text, other: Text) -> Bool {
  opaque
  leads(other, feature, (first, second) => is_linked(dependents, first, second))
}

pub spec fn Surplus.relies_on(self, feature: Text, other: Text) -> Bool {
  is_dependent(@dependents, feature, other)
}

// Whether the list has all that relies on its features, and has that first unless it's mutual.
pub spec fn Surplus.has_dependents_first(self, features: [Text]) -> Bool {
  (every feature in features {
    every other: Text {
      if @relies_on(other, feature) { features.has(other) }
    }
  })
    and (every late in 0..features.size {
      every early in 0..late {
        if @relies_on(features[late], features[early]) {
          @relies_on(features[early], features[late])
        }
      }
    })
}

fn has_no_source(account: Account, feature: Text) -> Bool {
  claim result == is_stray(account, feature)

  source(account.active, feature) is none and source(account.ended, feature) is none
}

// What an unbought feature needs, by the bundles that it may have come from.
fn needs_of(catalog: Catalog, account: Account, feature: Text) -> List<Text> {
  claim every other: Text {
    result.has(other) == was_prerequisite(catalog, account, other, feature)
  }

  if has_no_source(account, feature) { return catalog.needs.get(feature) else [] }
  account.ended.flat_map(purchase => purchase.bundle.prerequisites(feature))
}

// Those of the unbought features that have to go off before `new` comes on.
pub fn features_in_way(
  catalog: Catalog,
  account: Account,
  unbought: [Text],
  new: Text,
) -> List<Text> {
  proved require every feature in unbought { not account.is_bought(feature) }

  claim every other: Text {
    result.has(other) == (unbought.has(other) and is_in_way(catalog, account, other, new))
  }

  clashes = Set.of(ordering.clashes(account, new))
  unbought.filter(other => {
    clashes.has(other)
      or (catalog.exclusions.get(other) is some(excluded)
        and excluded.has(new)
        and has_no_source(account, other))
  })
}

// Lists the feature as a dependent of each of its needs that has an entry.
fn add_dependent(edit dependents: Links, feature: Text, needs: [Text]) {
  claim every other: Text { dependents.has(other) == (old dependents).has(other) }
  claim every from: Text, to: Text {
    is_linked(dependents, from, to)
      == (is_linked(old dependents, from, to)
        or (to == feature and needs.has(from) and dependents.has(from)))
  }

  for at, need in needs {
    invariant every other: Text { dependents.has(other) == (old dependents).has(other) }
    invariant every from: Text, to: Text {
      is_linked(dependents, from, to)
        == (is_linked(old dependents, from, to)
          or (to == feature and needs[..at].has(from) and dependents.has(from)))
    }

    if edit dependents.get(need) is some(relying) { relying.push(feature) }
  }
}

spec fn rank_of(ranks: Map<Text, Int>, feature: Text) -> Int { ranks.get(feature) else 0 }

// Each dependent ranks lower than what it relies on, or the same if they rely on each other.
spec fn is_ranked(
  dependents: Links,
  ranks: Map<Text, Int>,
  feature: Text,
  dependent: Text,
) -> Bool {
  rank_of(ranks, dependent) < rank_of(ranks, feature)
    or (rank_of(ranks, dependent) == rank_of(ranks, feature)
      and is_dependent(dependents, feature, dependent))
}

// These features and all that rely on them.
fn affected_by(dependents: Links, features: [Text]) -> List<Text> {
  claim every other: Text {
    result.has(other) == any feature in features { is_dependent(dependents, other, feature) }
  }

  found = chains.follow(dependents, features)
  proof chains.search_is_exact(
    features,
    found,
    (first, second) => is_linked(dependents, first, second),
  )
  found
}

// Features that rely on each other have no right order, and share a rank.
fn rank(features: [Text], dependents: Links) -> Map<Text, Int> {
  claim every feature: Text, dependent: Text {
    if is_linked(dependents, feature, dependent) {
      is_ranked(dependents, result, feature, dependent)
    }
  }

  edges = features.flat_map(feature => dependents[feature].map(dependent => (feature, dependent)))
  var ranks = Map<Text, Int>(), in_circle = Map<Text, List<Text>>()
  for at, group in graph.strongly_connected_components(features, edges) {
    invariant every feature, affected in in_circle {
      every other in affected { is_dependent(dependents, other, feature) }
    }

    for feature in group {
      ranks[feature] = at
      if group.size > 1 { in_circle[feature] = affected_by(dependents, [feature]) }
    }
  }

  // The library's order isn't proved, so it's checked here.
  for feature, relying in dependents {
    invariant every done, listed in dependents {
      _rest.has(done) or every dependent in listed { is_ranked(dependents, ranks, done, dependent) }
    }

    for at, dependent in relying {
      invariant every done in relying[..at] { is_ranked(dependents, ranks, feature, done) }

      if ranks[dependent] < ranks[feature] { continue }
      if ranks[dependent] > ranks[feature] or not in_circle[dependent].has(feature) {
        panic("a feature is ranked after one that it relies on")
      }
    }
  }

  ranks
}

fn sort_dependents_first(features: [Text], dependents: Links) -> List<Text> {
  claim every feature: Text { result.has(feature) == features.has(feature) }
  claim every late in 0..result.size {
    every early in 0..late {
      if is_dependent(dependents, result[late], result[early]) {
        is_dependent(dependents, result[early], result[late])
      }
    }
  }

  ranks = rank(features, dependents)
  prove every feature: Text, dependent: Text {
    if is_dependent(dependents, dependent, feature) {
      is_ranked(dependents, ranks, feature, dependent)
    }
  } by {
    chains_are_ranked(dependents, ranks, feature, dependent)
  }

  features.sorted_by(feature => ranks[feature])
}

pub fn Surplus.new(
  catalog: Catalog,
  account: Account,
  live: Settings,
  wanted: Settings,
) -> Surplus {
  proved require every feature: Text { wanted.has(feature) == account.is_bought(feature) }

  claim every feature: Text {
    result.unbought.has(feature) == is_surplus(account, live, feature)
  }

  claim every feature: Text, other: Text {
    result.relies_on(feature, other) == relies_on(catalog, account, live, feature, other)
  }

  claim every feature, listed in result.in_way_of {
    every other: Text {
      listed.has(other) == (live.has(other) and is_in_way(catalog, account, other, feature))
    }
  }

  features = live.keys().filter(feature => not wanted.has(feature)).sorted()
  prove every feature: Text { features.has(feature) == is_surplus(account, live, feature) }
  var dependents = Map.of(features, feature => (feature, List<Text>()))
  for at, feature in features {
    invariant every other: Text { dependents.has(other) == features.has(other) }
    invariant every from: Text, to: Text {
      is_linked(dependents, from, to)
        == (features.has(from)
          and features[..at].has(to)
          and was_prerequisite(catalog, account, from, to))
    }

    add_dependent(edit dependents, feature, needs_of(catalog, account, feature))
  }

  prove every feature: Text, other: Text {
    is_dependent(dependents, feature, other) == relies_on(catalog, account, live, feature, other)
  } by {
    chains.same_links(
      other,
      feature,
      (first, second) => is_linked(dependents, first, second),
      (first, second) => supports(catalog, account, live, first, second),
    )
  }

  prove every feature: Text, other: Text {
    if features.has(other) and is_dependent(dependents, feature, other) { features.has(feature) }
  }

  var in_way_of = Map<Text, List<Text>>()
  for new, _ in wanted {
    if not live.has(new) {
      in_way_of[new] = features_in_way(catalog, account, features, new)
    }
  }

  Surplus { unbought: sort_dependents_first(features, dependents), in_way_of, dependents }
}

// These surplus features and the ones that rely on them, with dependents first.
pub fn Surplus.with_dependents(self, features: [Text]) -> List<Text> {
  claim every feature in features { result.has(feature) == @unbought.has(feature) }
  claim every other in result {
    @unbought.has(other) and any feature in features { @relies_on(other, feature) }
  }

  claim @has_dependents_first(result)

  if features.is_empty() { return [] }
  prove @has_dependents_first(@unbought)
  affected = Set.of(affected_by(@dependents, features))
  prove every feature in features { is_dependent(@dependents, feature, feature) } by {
    chains.leads_to_itself(feature, (first, second) => is_linked(@dependents, first, second))
  }

  prove every low: Text, middle: Text, high: Text {
    if is_dependent(@dependents, middle, low) and is_dependent(@dependents, high, middle) {
      is_dependent(@dependents, high, low)
    }
  } by {
    chains.leads_through(
      low,
      middle,
      high,
      (first, second) => is_linked(@dependents, first, second),
    )
  }

  prove every feature: Text, other: Text {
    if affected.has(feature) and @relies_on(other, feature) { affected.has(other) }
  }

  prove every feature in @unbought {
    every other: Text {
      if @relies_on(other, feature) { @unbought.has(other) }
    }
  }

  found = @unbought.filter(feature => affected.has(feature))
  prove every feature: Text {
    found.has(feature) == (@unbought.has(feature) and affected.has(feature))
  }

  prove @has_dependents_first(found)
  found
}
