// Billing's subscriptions, and which of them apply to each line.
part proofs/billing

import time { Date }
import ./account { Account, Purchase }
import ./billing_row { BillingRow, InvalidDates, check_headings, date_columns }
import ./catalog { Catalog }
import ./csv_rows { RowCount }
import ./names { LineName }
import ./standing { Standing }
import ./subscription {
  Subscription, applies, has_active_purchases, has_ended_purchases, has_doubtful_member, has_joined,
  has_lapsed, is_doubtful, is_in_doubt, is_member, is_shared_bundle, is_shared_with, rows_of,
}
import ./term { SettleDays }

// A reason why billing doesn't settle what a line has bought.
pub type Doubt =
  | not_billed
  | several_families(List<Text>)
  | unknown_bundle(buyer: Text, bundle: Text)
  | shared_without_family(buyer: Text, bundle: Text)

pub Doubt is Shown {
  fn text(self) -> Text {
    match self {
      :not_billed => "billing has no record of this line"
      :several_families(names) => "it's billed in several families: {names.join(", ")}"
      :unknown_bundle(buyer, bundle) => "{buyer} pays for {bundle}, which isn't in the catalog"
      :shared_without_family(buyer, bundle) =>
        "{buyer} pays for the shared bundle {bundle}, but that row names no family"
    }
  }
}

type ByLine = Map<LineName, List<Subscription>>

spec fn is_grouped(rows: [Subscription], by_line: ByLine) -> Bool {
  (every row in rows { by_line.has(row.line) })
    and (every line, own in by_line {
      own.size > 0 and identical(own, rows.filter(row => row.line == line))
    })
}

// The shared bundles that a family's members have bought, and how many of each are active.
type Family { active: Map<Text, Size> = Map(), ended: Set<Text> = Set() }

spec fn is_share(catalog: Catalog, row: Subscription, family: Text) -> Bool {
  row.family == family and is_shared_bundle(catalog, row.bundle)
}

spec fn shares(catalog: Catalog, row: Subscription, family: Text, bundle: Text) -> Bool {
  is_share(catalog, row, family) and row.bundle == bundle and row.state.is_current()
}

spec fn shared_once(catalog: Catalog, row: Subscription, family: Text, bundle: Text) -> Bool {
  is_share(catalog, row, family) and row.bundle == bundle and row.state is :ended
}

spec fn is_gathered(catalog: Catalog, rows: [Subscription], families: Map<Text, Family>) -> Bool {
  (every row in rows {
    if row.family is some(name) { families.has(name) }
  })
    and (every name, family in families {
      every bundle: Text {
        (family.active.get(bundle) else 0) == rows.count(row => shares(catalog, row, name, bundle))
          and family.active.get(bundle) != 0
          and family.ended.has(bundle)
            == any row in rows { shared_once(catalog, row, name, bundle) }
      }
    })
}

spec fn has_every_share(
  catalog: Catalog,
  rows: [Subscription],
  standings: Map<Text, Standing>,
) -> Bool {
  every name: Text {
    match standings.get(name) {
      some(standing) => identical(standing.rows, rows.filter(row => is_share(catalog, row, name)))
      none => every row in rows { not is_share(catalog, row, name) }
    }
  }
}

pub type Billing {
  pub readonly rows: ProofOnly<List<Subscription>>,
  pub readonly catalog: Catalog,
  by_line: ByLine,
  families: Map<Text, Family>,
  family_doubts: Map<Text, Doubt>,
  family_standings: Map<Text, Standing>,
}
  claim is_grouped(@rows, @by_line)
  claim is_gathered(@catalog, @rows, @families)
  claim has_every_share(@catalog, @rows, @family_standings)
  claim every family: Text {
    @family_doubts.has(family) == has_doubtful_member(@catalog, @rows, family)
  }

// A line leaves a family when its last subscription there ends.
fn current_families(subscriptions: [Subscription]) -> List<Text> {
  claim every name: Text {
    result.has(name) == any row in subscriptions { row.state.is_current() and row.family == name }
  }

  claim result.all_distinct(name => name)

  var names = Set<Text>()
  for at, subscription in subscriptions {
    invariant every name: Text {
      names.has(name)
        == any row in subscriptions[..at] { row.state.is_current() and row.family == name }
    }

    if subscription.state.is_current() and subscription.family is some(name) { names.add(name) }
  }

  names.keys().sorted()
}

fn is_shared(row: Subscription, catalog: Catalog) -> Bool {
  catalog.bundles.get(row.bundle) is some(bundle) and bundle.is_shared
}

fn doubt_about(row: Subscription, catalog: Catalog) -> Doubt? {
  claim (result is not none) == is_doubtful(catalog, row)

  if not row.state.is_current() { return none }
  bundle = catalog.bundles.get(row.bundle) else return :unknown_bundle(row.line, row.bundle)
  if bundle.is_shared and row.family is none {
    :shared_without_family(row.line, row.bundle)
  } else {
    none
  }
}

fn first_doubt(subscriptions: [Subscription], catalog: Catalog) -> Doubt? {
  claim (result is not none) == any row in subscriptions { is_doubtful(catalog, row) }

  subscriptions.filter_map(row => doubt_about(row, catalog)).first()
}

fn gather_families(rows: [Subscription], catalog: Catalog) -> Map<Text, Family> {
  claim is_gathered(catalog, rows, result)

  var families = Map<Text, Family>()
  for at, row in rows {
    invariant is_gathered(catalog, rows[..at], families)

    name = row.family else continue
    edit family = families.get_or_insert(name, Family {})
    if not is_shared(row, catalog) { continue }
    match row.state {
      :active | :suspended => family.active.get_or_insert(row.bundle, 0) += 1
      :ended => family.ended.add(row.bundle)
      :upcoming(_) => {}
    }
  }

  families
}

spec fn casts_doubt(catalog: Catalog, own: [Subscription], family: Text) -> Bool {
  (any row in own { is_doubtful(catalog, row) })
    and (any row in own { row.state.is_current() and row.family == family })
}

// A doubtful purchase may have been meant for the buyer's whole family.
fn gather_doubts(by_line: ByLine, catalog: Catalog) -> Map<Text, Doubt> {
  claim every family: Text {
    result.has(family) == any _, own in by_line { casts_doubt(catalog, own, family) }
  }

  var doubts = Map<Text, Doubt>()
  for _, subscriptions in by_line {
    invariant every family: Text {
      doubts.has(family)
        == any line, own in by_line { not _rest.has(line) and casts_doubt(catalog, own, family) }
    }

    doubt = first_doubt(subscriptions, catalog) else continue
    spec before = doubts
    names = current_families(subscriptions)
    for at, name in names {
      invariant every family: Text {
        doubts.has(family) == (before.has(family) or names[..at].has(family))
      }

      doubts[name] = doubt
    }
  }

  doubts
}

// A large family's shared rows are gone through once here, and not again for each of its lines.
fn gather_standings(rows: [Subscription], catalog: Catalog) -> Map<Text, Standing> {
  claim has_every_share(catalog, rows, result)

  var standings = Map<Text, Standing>()
  for at, row in rows {
    invariant has_every_share(catalog, rows[..at], standings)

    if row.family is some(name) and is_shared(row, catalog) {
      standings.get_or_insert(name, Standing()).add(row)
    }
  }

  standings
}

pub fn Billing.new(rows: [Subscription], catalog: Catalog) -> Billing {
  claim identical(result.rows, rows) and identical(result.catalog, catalog)

  by_line = rows.group_by(row => row.line)
  family_doubts = gather_doubts(by_line, catalog)
  Billing {
    rows: proof_only(rows),
    catalog,
    by_line,
    families: gather_families(rows, catalog),
    family_doubts,
    family_standings: gather_standings(rows, catalog),
  }
}

pub fn parse(
  text: Str,
  catalog: Catalog,
  expected_rows: RowCount? = none,
  as_of: Date? = none,
  settle: SettleDays = 0,
) -> Billing {
  claim if succeeds and expected_rows is some(expected) { result.rows.size == expected }

  var rows = List<Subscription>()
  csv_rows.each_row<BillingRow>(
    text,
    date_columns,
    expected_rows,
    check_headings,
    (row, file_line) => {
      rows.push(row.judged(as_of, settle) catch mistake {
        fail InvalidDates { file_line, mistake }
      })
    },
  )

  Billing(rows, catalog)
}

pub fn Billing.lines(self) -> List<LineName> { @by_line.keys() }

// The family that the line is in. It fails if billing doesn't settle what the line has bought.
fn Billing.settled_family(self, line: LineName) -> Text? {
  claim fails == is_in_doubt(@catalog, @rows, line)
  claim if succeeds {
    every family: Text { (result == family) == is_member(@rows, line, family) }
  }

  subscriptions = @by_line.get(line) else fail Doubt.not_billed
  families = current_families(subscriptions)
  prove every family: Text { families.has(family) == is_member(@rows, line, family) }
  prove if families.size > 1 {
    families[0] != families[1]
      and is_member(@rows, line, families[0])
      and is_member(@rows, line, families[1])
  }

  if families.size > 1 { fail Doubt.several_families(families) }
  if first_doubt(subscriptions, @catalog) is some(doubt) { fail doubt }
  family = try families.first()
  if @family_doubts.get(family) is some(doubt) { fail doubt }
  family
}

// How many times each bundle is billed for the line, or for its family to share.
fn Billing.active_counts(self, line: LineName, family: Text?) -> Map<Text, Size> {
  proved require not is_in_doubt(@catalog, @rows, line)
  proved require every name: Text { (family == name) == is_member(@rows, line, name) }

  claim every bundle: Text {
    (result.get(bundle) else 0)
      == @rows.count(row => row.bundle == bundle and applies(@catalog, @rows, row, line))
  }

  claim every _, count in result { count > 0 }

  var counts = if family is some(name) { copy @families[name].active } else { Map<Text, Size>() }
  spec from_family = counts
  own = @by_line[line]
  for at, row in own {
    invariant every _, count in counts { count > 0 }
    invariant every bundle: Text {
      (counts.get(bundle) else 0)
        == (from_family.get(bundle) else 0)
          + own[..at].count(done => is_unshared_purchase(@catalog, done, bundle))
    }

    // A shared one was counted with the family's.
    if row.state.is_current() and not is_shared(row, @catalog) {
      counts.get_or_insert(row.bundle, 0) += 1
    }
  }

  prove every bundle: Text {
    (counts.get(bundle) else 0)
      == @rows.count(row => row.bundle == bundle and applies(@catalog, @rows, row, line))
  } by {
    counted_once(@catalog, @rows, line, family, bundle)
  }

  counts
}

// A family's shared bundles that have ended for a line. If it has left, the active ones have too.
fn Billing.ended_shares(self, name: Text, has_left: Bool) -> List<Text> {
  claim every bundle: Text {
    result.has(bundle) == any row in @rows {
      shared_once(@catalog, row, name, bundle) or (has_left and shares(@catalog, row, name, bundle))
    }
  }

  family = @families[name]
  prove every bundle: Text {
    family.active.has(bundle) == (@rows.count(row => shares(@catalog, row, name, bundle)) > 0)
  }

  prove every bundle: Text {
    family.active.has(bundle) == any row in @rows { shares(@catalog, row, name, bundle) }
  }

  prove every bundle: Text {
    family.ended.has(bundle) == any row in @rows { shared_once(@catalog, row, name, bundle) }
  }

  if has_left { family.ended.keys() + family.active.keys() } else { family.ended.keys() }
}

// The bundles that once applied to the line.
fn Billing.ended_bundles(self, line: LineName, current: Text?) -> Set<Text> {
  proved require every name: Text { (current == name) == is_member(@rows, line, name) }

  claim every bundle: Text {
    result.has(bundle) == any row in @rows {
      row.bundle == bundle and has_lapsed(@catalog, @rows, row, line)
    }
  }

  own = @by_line[line]
  var ended = Set<Text>(), joined = Set<Text>()
  for at, row in own {
    invariant every bundle: Text {
      ended.has(bundle) == any done in own[..at] { done.bundle == bundle and done.state is :ended }
    }

    invariant every name: Text {
      joined.has(name)
        == any done in own[..at] { done.state is not :upcoming(_) and done.family == name }
    }

    if row.state is :upcoming(_) { continue }
    if row.state is :ended { ended.add(row.bundle) }
    if row.family is some(name) { joined.add(name) }
  }

  names = joined.keys()
  prove every row in own {
    row.line == line and any other in @rows { identical(other, row) }
  }

  prove every name: Text { names.has(name) == has_joined(@rows, line, name) }
  for at, name in names {
    invariant every bundle: Text {
      ended.has(bundle) == any row in @rows {
        row.bundle == bundle
          and ((row.state is :ended and row.line == line)
            or (row.family is some(done)
              and names[..at].has(done)
              and is_shared_bundle(@catalog, bundle)
              and (row.state is :ended or (row.state.is_current() and current != done))))
      }
    }

    ended.extend(@ended_shares(name, has_left: current != name))
  }

  ended
}

fn Billing.active_purchases(self, line: LineName, family: Text?) -> List<Purchase> {
  proved require not is_in_doubt(@catalog, @rows, line)
  proved require every name: Text { (family == name) == is_member(@rows, line, name) }

  claim has_active_purchases(@catalog, @rows, line, result)

  counts = @active_counts(line, family)
  prove every row in @rows {
    if applies(@catalog, @rows, row, line) { counts.has(row.bundle) }
  } by {
    prove @rows.count(other => other.bundle == row.bundle and applies(@catalog, @rows, other, line))
      > 0
  }

  names = counts.keys().sorted()
  purchases =
    names.map(name => Purchase { name, bundle: @catalog.bundles[name], count: counts[name] })
  prove every at, name in names { purchases[at].name == name }
  prove every name, _ in counts {
    any purchase in purchases { purchase.name == name }
  }

  purchases
}

// An ended bundle may have been retired from the catalog, and is then left out.
fn Billing.ended_purchases(self, line: LineName, family: Text?) -> List<Purchase> {
  proved require every name: Text { (family == name) == is_member(@rows, line, name) }

  claim has_ended_purchases(@catalog, @rows, line, result)

  ended = @ended_bundles(line, family)
  names = ended.keys().filter(name => @catalog.bundles.has(name)).sorted()
  prove every name: Text {
    names.has(name) == (ended.has(name) and @catalog.bundles.has(name))
  }

  purchases = names.map(name => Purchase { name, bundle: @catalog.bundles[name] })
  prove every at, name in names { purchases[at].name == name }
  prove every name in names {
    any purchase in purchases { purchase.name == name }
  }

  purchases
}

// What applies to this line: its own subscriptions, and those that its family shares.
pub fn Billing.account(self, line: LineName) -> Account {
  claim fails == is_in_doubt(@catalog, @rows, line)
  claim if succeeds {
    every family: Text { (result.family == family) == is_member(@rows, line, family) }
  }

  claim if succeeds { has_active_purchases(@catalog, @rows, line, result.active) }
  claim if succeeds { has_ended_purchases(@catalog, @rows, line, result.ended) }

  family = @settled_family(line)
  Account { family, active: @active_purchases(line, family), ended: @ended_purchases(line, family) }
}

// Sums up the line's own rows, and those of the shared bundles that name its family.
pub fn Billing.standing(self, line: LineName, family: Text?) -> Standing {
  proved require every name: Text { (family == name) == is_member(@rows, line, name) }

  claim identical(result.rows, rows_of(@catalog, @rows, line))

  var standing = if family is some(name) and @family_standings.get(name) is some(shared) {
    copy shared
  } else {
    Standing()
  }

  spec shares = standing.rows
  prove identical(shares, @rows.filter(row => is_shared_with(@catalog, @rows, row, line)))
  own = @by_line[line]
  for at, row in own {
    invariant identical(standing.rows, shares + own[..at])

    standing.add(row)
  }

  standing
}
