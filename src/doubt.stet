// The reasons why billing may not settle what a line has bought.
import ./catalog { Catalog }
import ./subscription { Subscription, is_doubtful }

pub type Doubt =
  | not_billed
  | several_families(List<Text>)
  | unknown_bundle(buyer: Text, bundle: Text)
  | shared_without_family(buyer: Text, bundle: Text)

pub Doubt is Shown {
  fn text(self) -> Text {
    match self {
      :not_billed => "billing has no record of this line"
      :several_families(names) => "it's billed in several families: {names.join(", ")}"
      :unknown_bundle(buyer, bundle) => "{buyer} pays for {bundle}, which isn't in the catalog"
      :shared_without_family(buyer, bundle) =>
        "{buyer} pays for the shared bundle {bundle}, but that row names no family"
    }
  }
}

fn doubt_about(row: Subscription, catalog: Catalog) -> Doubt? {
  claim (result is not none) == is_doubtful(catalog, row)

  if not row.state.is_current() { return none }
  bundle = catalog.bundles.get(row.bundle) else return :unknown_bundle(row.line, row.bundle)
  if bundle.is_shared and row.family is none {
    :shared_without_family(row.line, row.bundle)
  } else {
    none
  }
}

pub fn first_doubt(subscriptions: [Subscription], catalog: Catalog) -> Doubt? {
  claim (result is not none) == any row in subscriptions { is_doubtful(catalog, row) }

  subscriptions.filter_map(row => doubt_about(row, catalog)).first()
}
