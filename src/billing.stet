// Billing's subscriptions, and which of them apply to each line.
import csv
import ./account { Account, Purchase }
import ./catalog { Catalog }
import ./csv_rows
import ./names { Name }

type Status = active | ended
data Subscription { line: Name, family: Name?, bundle: Name, status: Status }
Subscription is csv.Csv

// A reason why billing doesn't settle what a line has bought.
pub type Doubt =
  | not_billed
  | several_families(List<Text>)
  | unknown_bundle(buyer: Text, bundle: Text)
  | shared_without_family(buyer: Text, bundle: Text)

pub Doubt is Shown {
  fn text(self) -> Text {
    match self {
      :not_billed => "billing has no record of this line"
      :several_families(names) => "it's billed in several families: {names.join(", ")}"
      :unknown_bundle(buyer, bundle) => "{buyer} pays for {bundle}, which isn't in the catalog"
      :shared_without_family(buyer, bundle) =>
        "{buyer} pays for the shared bundle {bundle}, but that row names no family"
    }
  }
}

// The shared bundles that a family's members have bought, and how many of each are active.
type Family { active: Map<Text, Size> = Map(), ended: Set<Text> = Set(), doubt: Doubt? = none }

pub type Billing { by_line: Map<Text, List<Subscription>>, families: Map<Text, Family> }

// A line leaves a family when its last subscription there ends.
fn current_families(subscriptions: [Subscription]) -> List<Text> {
  var names = Set<Text>()
  for subscription in subscriptions {
    if subscription.status is :active and subscription.family is some(name) { names.add(name) }
  }

  names.keys().sorted()
}

fn Subscription.is_shared(self, catalog: Catalog) -> Bool {
  catalog.bundles.get(@bundle) is some(bundle) and bundle.is_shared
}

fn Subscription.doubt(self, catalog: Catalog) -> Doubt? {
  if @status is :ended { return none }
  bundle = catalog.bundles.get(@bundle) else return :unknown_bundle(@line, @bundle)
  if bundle.is_shared and @family is none { :shared_without_family(@line, @bundle) } else { none }
}

fn gather_families(by_line: Map<Text, List<Subscription>>, catalog: Catalog) -> Map<Text, Family> {
  var families = Map<Text, Family>()
  for _, subscriptions in by_line {
    for subscription in subscriptions {
      name = subscription.family else continue
      edit family = families.get_or_insert(name, Family {})
      if not subscription.is_shared(catalog) { continue }
      match subscription.status {
        :active => family.active.get_or_insert(subscription.bundle, 0) += 1
        :ended => family.ended.add(subscription.bundle)
      }
    }

    // A doubtful purchase may have been meant for the buyer's whole family.
    doubt = first_doubt(subscriptions, catalog) else continue
    for name in current_families(subscriptions) { families[name].doubt = doubt }
  }

  families
}

fn first_doubt(subscriptions: [Subscription], catalog: Catalog) -> Doubt? {
  subscriptions.filter_map(subscription => subscription.doubt(catalog)).first()
}

pub fn parse(text: Str, catalog: Catalog) -> Billing {
  var by_line = Map<Text, List<Subscription>>()
  csv_rows.each_row<Subscription>(text, (row, _) => by_line.get_or_insert(row.line, []).push(row))
  families = gather_families(by_line, catalog)
  Billing { by_line, families }
}

pub fn Billing.lines(self) -> List<Text> { @by_line.keys() }

// What applies to this line: its own subscriptions, and those that its family shares.
pub fn Billing.account(self, line: Str, catalog: Catalog) -> Account {
  subscriptions = @by_line.get(line) else fail Doubt.not_billed
  families = current_families(subscriptions)
  if families.size > 1 { fail Doubt.several_families(families) }
  if first_doubt(subscriptions, catalog) is some(doubt) { fail doubt }

  var active = Map<Text, Size>(), ended = Set<Text>()
  for name in Set.of(subscriptions.filter_map(subscription => subscription.family)) {
    family = @families[name]
    ended.add_all(family.ended)
    if families.has(name) {
      if family.doubt is some(doubt) { fail doubt }
      active = copy family.active
    } else {
      ended.extend(family.active.keys())  // The line has left, so for it these have ended too.
    }
  }

  for subscription in subscriptions {
    match subscription.status {
      :active if subscription.is_shared(catalog) => {}  // It was counted with the family's.
      :active => active.get_or_insert(subscription.bundle, 0) += 1
      :ended => ended.add(subscription.bundle)
    }
  }

  Account {
    family: families.first(),
    active: active.keys().sorted().map(name => {
      Purchase { name, bundle: catalog.bundles[name], count: active[name] }
    }),
    // An ended bundle may have been retired from the catalog.
    ended: ended.keys()
      .sorted()
      .filter_map(name => { Purchase { name, bundle: try catalog.bundles.get(name) } }),
  }
}
