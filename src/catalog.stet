// The catalog: the features that exist, and what each bundle grants, requires and excludes.
import json { Json }
import ./chains { Links, is_linked }
import ./names { Name }

pub type GrantedAmount = Int where it >= 0

pub type Kind =
  | switch     // on or off
  | allowance  // an amount that a line has to itself
  | pool       // an amount that a family draws on together

pub data Bundle {
  grants: List<Text> = [],
  allowances: Map<Text, GrantedAmount> = Map(),
  requires: List<Text> = [],
  excludes: List<Text> = [],
  is_shared: Bool = false,
}

pub type Bundles = Map<Name, Frozen<Bundle>>

data CatalogFile { features: Map<Name, Kind>, bundles: Bundles }

Bundle is Json { is_shared as "shared" }
CatalogFile is Json

// A stray feature could have come from any bundle that grants it. So `exclusions` and `needs` have
// what all of those exclude, and put before it, to save searching the bundles for each line.
pub type Catalog {
  pub readonly features: Map<Name, Kind>,
  pub readonly bundles: Bundles,
  pub readonly exclusions: Links,
  pub readonly needs: Links,
}
  claim every feature: Text, other: Text {
    is_linked(@exclusions, feature, other)
      == any _, bundle in @bundles { bundle.gives(feature) and bundle.excludes.has(other) }
  }

  claim every feature: Text, other: Text {
    is_linked(@needs, feature, other)
      == any _, bundle in @bundles { bundle.puts_before(other, feature) }
  }

pub table Mistake | message: Str {
  unknown_feature | "isn't among the catalog's features"
  needs_amount    | "has an amount, so it belongs in allowances"
  has_no_amount   | "is a switch, so it belongs in grants"
  pool_not_shared | "is a pool, so the bundle has to be shared"
  excludes_itself | "is excluded by a bundle that grants or requires it"
}

pub data InvalidBundle { bundle: Text, feature: Text, mistake: Mistake }

pub InvalidBundle is Shown {
  fn text(self) -> Text { "bundle {@bundle}: {@feature} {@mistake.message}" }
}

// The JSON library's own message hides a Map's keys, which here say what has to be mended.
pub data Unreadable { path: Text, reason: Text }

pub Unreadable is Shown {
  fn text(self) -> Text {
    if @path.is_empty() { @reason } else { "{@path}: {@reason}" }
  }
}

// A bundle that isn't in the catalog isn't shared.
pub fn Catalog.is_shared(self, name: Str) -> Bool {
  @bundles.get(name) is some(bundle) and bundle.is_shared
}

// Whether the bundle grants this feature, as a switch or with an amount.
pub fn Bundle.gives(self, feature: Str) -> Bool { @grants.has(feature) or @allowances.has(feature) }

// What has to be on before this bundle's feature comes on. A bundle may grant some of what it
// requires, and those features don't wait for each other.
pub fn Bundle.prerequisites(self, feature: Text) -> List<Text> {
  claim every other: Text { result.has(other) == @puts_before(other, feature) }

  if not @gives(feature) { return [] }
  is_required = @requires.has(feature)
  @requires.filter(other => not (is_required and @gives(other)))
}

pub spec fn Bundle.puts_before(self, first: Text, second: Text) -> Bool {
  @requires.has(first) and @gives(second) and not (@requires.has(second) and @gives(first))
}

// The features that this bundle doesn't let a line have beside this one.
pub fn Bundle.clashes(self, feature: Text) -> List<Text> {
  claim every other: Text { result.has(other) == @separates(feature, other) }

  var found = List<Text>()
  if @gives(feature) { found.extend(@excludes) }
  if @excludes.has(feature) { found.append(@grants + @allowances.keys()) }
  found
}

// Whether the bundle grants one of these features and excludes the other.
pub spec fn Bundle.separates(self, one: Text, other: Text) -> Bool {
  (@gives(one) and @excludes.has(other)) or (@gives(other) and @excludes.has(one))
}

fn Bundle.mistake(self, feature: Str, listed_as: Kind?) -> Mistake? {
  kind = listed_as else return :unknown_feature
  if kind is not :switch and @grants.has(feature) { return :needs_amount }
  if kind is :switch and @allowances.has(feature) { return :has_no_amount }
  if kind is :pool and @gives(feature) and not @is_shared { return :pool_not_shared }
  if @excludes.has(feature) and (@gives(feature) or @requires.has(feature)) {
    return :excludes_itself
  }

  none
}

spec fn is_linked_in_sets(found: Map<Text, Set<Text>>, feature: Text, other: Text) -> Bool {
  found.get(feature) is some(others) and others.has(other)
}

// Links each feature to all that `targets` lists for it, in any bundle that grants it.
fn gather_links(bundles: Bundles, targets: fn(Bundle, Text) -> List<Text>) -> Links {
  claim every feature: Text, other: Text {
    is_linked(result, feature, other) == any _, bundle in bundles {
      bundle.gives(feature) and targets(bundle, feature).has(other)
    }
  }

  var found = Map<Text, Set<Text>>()
  for _, bundle in bundles {
    invariant every feature: Text, other: Text {
      is_linked_in_sets(found, feature, other) == any name, done in bundles {
        not _rest.has(name) and done.gives(feature) and targets(done, feature).has(other)
      }
    }

    spec before = found
    given = bundle.grants + bundle.allowances.keys()
    for at, next in given {
      invariant every feature: Text, other: Text {
        is_linked_in_sets(found, feature, other)
          == (is_linked_in_sets(before, feature, other)
            or (given[..at].has(feature) and targets(bundle, feature).has(other)))
      }

      found.get_or_insert(next, Set()).extend(targets(bundle, next))
    }
  }

  links = Map.of(found.keys(), feature => (feature, found[feature].keys()))
  prove every feature: Text { links.has(feature) == found.has(feature) }
  prove every feature: Text, other: Text {
    is_linked(links, feature, other) == is_linked_in_sets(found, feature, other)
  }

  links
}

pub fn parse(text: Str) -> Catalog {
  // A misspelled "excludes" must not be skipped, so the reading is strict.
  CatalogFile { features, bundles } = json.decode_strict<CatalogFile>(text) catch e {
    fail Unreadable { path: e.path, reason: "{e.reason}" }
  }

  for name, bundle in bundles {
    for feature in bundle.grants + bundle.allowances.keys() + bundle.requires + bundle.excludes {
      if bundle.mistake(feature, features.get(feature)) is some(mistake) {
        fail InvalidBundle { bundle: name, feature, mistake }
      }
    }
  }

  exclusions = gather_links(bundles, (bundle, _) => bundle.excludes)
  needs = gather_links(bundles, (bundle, feature) => bundle.prerequisites(feature))
  Catalog { features, bundles, exclusions, needs }
}
