// The catalog: the features that exist, and what each bundle grants, requires and excludes.
import json { Json }
import ./names { Name }

pub type Amount = Int where it >= 0

pub type Kind =
  | switch     // on or off
  | allowance  // an amount that a line has to itself
  | pool       // an amount that a family draws on together

pub data Bundle {
  grants: List<Text> = [],
  allowances: Map<Text, Amount> = Map(),
  requires: List<Text> = [],
  excludes: List<Text> = [],
  is_shared: Bool = false,
}

pub data Catalog { features: Map<Name, Kind>, bundles: Map<Name, Frozen<Bundle>> }

Bundle is Json { is_shared as "shared" }
Catalog is Json

pub table Mistake | message: Str {
  unknown_feature | "isn't among the catalog's features"
  needs_amount    | "has an amount, so it belongs in allowances"
  has_no_amount   | "is a switch, so it belongs in grants"
  pool_not_shared | "is a pool, so the bundle has to be shared"
  excludes_itself | "is excluded by a bundle that grants or requires it"
}

pub data InvalidBundle { bundle: Text, feature: Text, mistake: Mistake }

pub InvalidBundle is Shown {
  fn text(self) -> Text { "bundle {@bundle}: {@feature} {@mistake.message}" }
}

// The JSON library's own message hides a Map's keys, which here say what has to be mended.
pub data Unreadable { path: Text, reason: Text }

pub Unreadable is Shown {
  fn text(self) -> Text {
    if @path.is_empty() { @reason } else { "{@path}: {@reason}" }
  }
}

// Whether the bundle grants this feature, as a switch or with an amount.
pub fn Bundle.gives(self, feature: Str) -> Bool { @grants.has(feature) or @allowances.has(feature) }

// What has to be on before this bundle's feature comes on. A bundle may grant some of what it
// requires, and those features don't wait for each other.
pub fn Bundle.prerequisites(self, feature: Text) -> List<Text> {
  claim every other: Text { result.has(other) == @puts_before(other, feature) }

  if not @gives(feature) { return [] }
  is_required = @requires.has(feature)
  @requires.filter(other => not (is_required and @gives(other)))
}

pub spec fn Bundle.puts_before(self, first: Text, second: Text) -> Bool {
  @requires.has(first) and @gives(second) and not (@requires.has(second) and @gives(first))
}

// Whether the bundle grants one of these features and excludes the other.
pub fn Bundle.separates(self, one: Str, other: Str) -> Bool {
  claim if @gives(one) and @excludes.has(other) { result }
  claim if @gives(other) and @excludes.has(one) { result }
  claim if result {
    (@gives(one) and @excludes.has(other)) or (@gives(other) and @excludes.has(one))
  }

  (@excludes.has(one) and @gives(other)) or (@excludes.has(other) and @gives(one))
}

fn Bundle.mistake(self, feature: Str, listed_as: Kind?) -> Mistake? {
  kind = listed_as else return :unknown_feature
  if kind is not :switch and @grants.has(feature) { return :needs_amount }
  if kind is :switch and @allowances.has(feature) { return :has_no_amount }
  if kind is :pool and @gives(feature) and not @is_shared { return :pool_not_shared }
  if @excludes.has(feature) and (@gives(feature) or @requires.has(feature)) {
    return :excludes_itself
  }

  none
}

pub fn parse(text: Str) -> Catalog {
  // A misspelled "excludes" must not be skipped, so the reading is strict.
  catalog = json.decode_strict<Catalog>(text) catch e {
    fail Unreadable { path: e.path, reason: "{e.reason}" }
  }

  for name, bundle in catalog.bundles {
    for feature in bundle.grants + bundle.allowances.keys() + bundle.requires + bundle.excludes {
      if bundle.mistake(feature, catalog.features.get(feature)) is some(mistake) {
        fail InvalidBundle { bundle: name, feature, mistake }
      }
    }
  }

  catalog
}
