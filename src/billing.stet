// Billing's subscriptions, and which of them apply to each line.
part proofs/billing

import time { Date }
import ./account { Account, Purchase }
import ./billing_row { BillingRow, InvalidDates, refuse_misspelled_dates, date_columns }
import ./catalog { Catalog }
import ./csv_rows { RowCount }
import ./doubt { Doubt, first_doubt }
import ./family { Family }
import ./names { LineName }
import ./standing { Standing }
import ./subscription {
  Subscription, applies, has_active_purchases, has_ended_purchases, has_doubtful_member, has_joined,
  has_lapsed, is_doubtful, is_in_doubt, is_member, is_shared_bundle, is_shared_with_family,
  is_shared_with_line, rows_of,
}
import ./term { SettleDays }

type ByLine = Map<LineName, List<Subscription>>

spec fn is_grouped(rows: [Subscription], by_line: ByLine) -> Bool {
  (every row in rows { by_line.has(row.line) })
    and (every line, own in by_line {
      own.size > 0 and identical(own, rows.filter(row => row.line == line))
    })
}

// A family that shares nothing, and has no doubt about it, has no entry.
type Families = Map<Text, Family>

spec fn has_shared_rows(catalog: Catalog, rows: [Subscription], families: Families) -> Bool {
  every name: Text {
    match families.get(name) {
      some(family) => identical(
        family.standing.rows,
        rows.filter(row => is_shared_with_family(catalog, row, name)),
      )
      none => every row in rows { not is_shared_with_family(catalog, row, name) }
    }
  }
}

spec fn is_doubted(families: Families, name: Text) -> Bool {
  families.get(name) is some(family) and family.doubt is not none
}

pub type Billing {
  pub readonly rows: ProofOnly<List<Subscription>>,
  pub readonly catalog: Catalog,
  by_line: ByLine,
  families: Families,
}
  claim is_grouped(@rows, @by_line)
  claim has_shared_rows(@catalog, @rows, @families)
  claim every name: Text {
    is_doubted(@families, name) == has_doubtful_member(@catalog, @rows, name)
  }

// A line leaves a family when its last subscription there ends.
fn current_families(subscriptions: [Subscription]) -> List<Text> {
  claim every name: Text {
    result.has(name) == any row in subscriptions { row.state.is_current() and row.family == name }
  }

  claim result.all_distinct(name => name)

  var names = Set<Text>()
  for at, subscription in subscriptions {
    invariant every name: Text {
      names.has(name)
        == any row in subscriptions[..at] { row.state.is_current() and row.family == name }
    }

    if subscription.state.is_current() and subscription.family is some(name) { names.add(name) }
  }

  names.keys().sorted()
}

spec fn casts_doubt(catalog: Catalog, own: [Subscription], family: Text) -> Bool {
  (any row in own { is_doubtful(catalog, row) })
    and (any row in own { row.state.is_current() and row.family == family })
}

fn gather_families(rows: [Subscription], by_line: ByLine, catalog: Catalog) -> Families {
  claim has_shared_rows(catalog, rows, result)
  claim every name: Text {
    is_doubted(result, name) == any _, own in by_line { casts_doubt(catalog, own, name) }
  }

  var families = Families()
  for at, row in rows {
    invariant has_shared_rows(catalog, rows[..at], families)
    invariant every name: Text { not is_doubted(families, name) }

    if row.family is some(name) and catalog.is_shared(row.bundle) {
      families.get_or_insert_by(name, () => Family()).add_shared(row)
    }
  }

  // Doubts go by line, since a member's doubtful row may not name the family.
  for _, subscriptions in by_line {
    invariant has_shared_rows(catalog, rows, families)
    invariant every name: Text {
      is_doubted(families, name)
        == any line, own in by_line { not _rest.has(line) and casts_doubt(catalog, own, name) }
    }

    doubt = first_doubt(subscriptions, catalog) else continue
    spec before = families
    names = current_families(subscriptions)
    for at, name in names {
      invariant has_shared_rows(catalog, rows, families)
      invariant every other: Text {
        is_doubted(families, other) == (is_doubted(before, other) or names[..at].has(other))
      }

      families.get_or_insert_by(name, () => Family()).doubt = doubt
    }
  }

  families
}

pub fn Billing.new(rows: [Subscription], catalog: Catalog) -> Billing {
  claim identical(result.rows, rows) and identical(result.catalog, catalog)

  by_line = rows.group_by(row => row.line)
  families = gather_families(rows, by_line, catalog)
  Billing { rows: proof_only(rows), catalog, by_line, families }
}

pub fn parse(
  text: Str,
  catalog: Catalog,
  expected_rows: RowCount? = none,
  as_of: Date? = none,
  settle: SettleDays = 0,
) -> Billing {
  claim if succeeds and expected_rows is some(expected) { result.rows.size == expected }

  var rows = List<Subscription>()
  csv_rows.each_row<BillingRow>(
    text,
    date_columns,
    expected_rows,
    refuse_misspelled_dates,
    (row, file_line) => {
      rows.push(row.judged(as_of, settle) catch mistake {
        fail InvalidDates { file_line, mistake }
      })
    },
  )

  Billing(rows, catalog)
}

pub fn Billing.lines(self) -> List<LineName> { @by_line.keys() }

// The family that the line is in. It fails if billing doesn't settle what the line has bought.
fn Billing.settled_family(self, line: LineName) -> Text? {
  claim fails == is_in_doubt(@catalog, @rows, line)
  claim if succeeds {
    every family: Text { (result == family) == is_member(@rows, line, family) }
  }

  subscriptions = @by_line.get(line) else fail Doubt.not_billed
  families = current_families(subscriptions)
  prove every family: Text { families.has(family) == is_member(@rows, line, family) }
  prove if families.size > 1 {
    families[0] != families[1]
      and is_member(@rows, line, families[0])
      and is_member(@rows, line, families[1])
  }

  if families.size > 1 { fail Doubt.several_families(families) }
  if first_doubt(subscriptions, @catalog) is some(doubt) { fail doubt }
  family = try families.first()
  if @families.get(family)?.doubt is some(doubt) { fail doubt }
  family
}

// How many times each bundle is billed for the line, or for its family to share.
fn Billing.current_counts(self, line: LineName, family: Text?) -> Map<Text, Size> {
  proved require not is_in_doubt(@catalog, @rows, line)
  proved require every name: Text { (family == name) == is_member(@rows, line, name) }

  claim every bundle: Text {
    (result.get(bundle) else 0)
      == @rows.count(row => row.bundle == bundle and applies(@catalog, @rows, row, line))
  }

  claim every _, count in result { count > 0 }

  var counts = if family is some(name) and @families.get(name) is some(shared) {
    copy shared.current
  } else {
    Map<Text, Size>()
  }

  spec from_family = counts
  prove every bundle: Text {
    if family is some(name) {
      (from_family.get(bundle) else 0)
        == @rows.count(row => is_shared_purchase(@catalog, row, name, bundle))
    }
  } by {
    if family is some(name) { shared_purchases_filter(@catalog, @rows, name, bundle) }
  }

  own = @by_line[line]
  for at, row in own {
    invariant every _, count in counts { count > 0 }
    invariant every bundle: Text {
      (counts.get(bundle) else 0)
        == (from_family.get(bundle) else 0)
          + own[..at].count(done => is_unshared_purchase(@catalog, done, bundle))
    }

    // A shared one was counted with the family's.
    if row.state.is_current() and not @catalog.is_shared(row.bundle) {
      counts.get_or_insert(row.bundle, 0) += 1
    }
  }

  prove every bundle: Text {
    (counts.get(bundle) else 0)
      == @rows.count(row => row.bundle == bundle and applies(@catalog, @rows, row, line))
  } by {
    counted_once(@catalog, @rows, line, family, bundle)
  }

  counts
}

// The bundles that have ended for a line, among those that this family shares.
fn Billing.ended_in_family(self, name: Text, has_left: Bool) -> List<Text> {
  claim every bundle: Text {
    result.has(bundle) == any row in @rows {
      row.bundle == bundle
        and is_shared_with_family(@catalog, row, name)
        and (row.state is :ended or (has_left and row.state.is_current()))
    }
  }

  family = @families.get(name) else return []
  family.ended_for(has_left)
}

// The bundles that once applied to the line.
fn Billing.ended_bundles(self, line: LineName, current: Text?) -> Set<Text> {
  proved require every name: Text { (current == name) == is_member(@rows, line, name) }

  claim every bundle: Text {
    result.has(bundle) == any row in @rows {
      row.bundle == bundle and has_lapsed(@catalog, @rows, row, line)
    }
  }

  own = @by_line[line]
  var ended = Set<Text>(), joined = Set<Text>()
  for at, row in own {
    invariant every bundle: Text {
      ended.has(bundle) == any done in own[..at] { done.bundle == bundle and done.state is :ended }
    }

    invariant every name: Text {
      joined.has(name)
        == any done in own[..at] { done.state is not :upcoming(_) and done.family == name }
    }

    if row.state is :upcoming(_) { continue }
    if row.state is :ended { ended.add(row.bundle) }
    if row.family is some(name) { joined.add(name) }
  }

  names = joined.keys()
  prove every row in own {
    row.line == line and any other in @rows { identical(other, row) }
  }

  prove every name: Text { names.has(name) == has_joined(@rows, line, name) }
  for at, name in names {
    invariant every bundle: Text {
      ended.has(bundle) == any row in @rows {
        row.bundle == bundle
          and ((row.state is :ended and row.line == line)
            or (row.family is some(done)
              and names[..at].has(done)
              and is_shared_bundle(@catalog, bundle)
              and (row.state is :ended or (row.state.is_current() and current != done))))
      }
    }

    ended.extend(@ended_in_family(name, has_left: current != name))
  }

  ended
}

fn Billing.active_purchases(self, line: LineName, family: Text?) -> List<Purchase> {
  proved require not is_in_doubt(@catalog, @rows, line)
  proved require every name: Text { (family == name) == is_member(@rows, line, name) }

  claim has_active_purchases(@catalog, @rows, line, result)

  counts = @current_counts(line, family)
  prove every row in @rows {
    if applies(@catalog, @rows, row, line) { counts.has(row.bundle) }
  }

  names = counts.keys().sorted()
  prove names.all_distinct(name => name)
  purchases =
    names.map(name => Purchase { name, bundle: @catalog.bundles[name], count: counts[name] })
  prove every at, name in names { purchases[at].name == name }
  prove purchases.all_distinct(purchase => purchase.name)
  prove every name, _ in counts {
    any purchase in purchases { purchase.name == name }
  }

  purchases
}

// An ended bundle may have been retired from the catalog, and is then left out.
fn Billing.ended_purchases(self, line: LineName, family: Text?) -> List<Purchase> {
  proved require every name: Text { (family == name) == is_member(@rows, line, name) }

  claim has_ended_purchases(@catalog, @rows, line, result)

  ended = @ended_bundles(line, family)
  names = ended.keys().filter(name => @catalog.bundles.has(name)).sorted()
  prove every name: Text {
    names.has(name) == (ended.has(name) and @catalog.bundles.has(name))
  }

  purchases = names.map(name => Purchase { name, bundle: @catalog.bundles[name] })
  prove every at, name in names { purchases[at].name == name }
  prove every name in names {
    any purchase in purchases { purchase.name == name }
  }

  purchases
}

// What applies to this line: its own subscriptions, and those that its family shares.
pub fn Billing.account(self, line: LineName) -> Account {
  claim fails == is_in_doubt(@catalog, @rows, line)
  claim if succeeds {
    every family: Text { (result.family == family) == is_member(@rows, line, family) }
  }

  claim if succeeds { has_active_purchases(@catalog, @rows, line, result.active) }
  claim if succeeds { has_ended_purchases(@catalog, @rows, line, result.ended) }

  family = @settled_family(line)
  Account { family, active: @active_purchases(line, family), ended: @ended_purchases(line, family) }
}

// Sums up the line's own rows, and those of the shared bundles that name its family.
pub fn Billing.standing(self, line: LineName, family: Text?) -> Standing {
  proved require every name: Text { (family == name) == is_member(@rows, line, name) }

  claim identical(result.rows, rows_of(@catalog, @rows, line))

  var standing = if family is some(name) and @families.get(name) is some(shared) {
    copy shared.standing
  } else {
    Standing()
  }

  spec shared_rows = standing.rows
  prove identical(shared_rows, @rows.filter(row => is_shared_with_line(@catalog, @rows, row, line)))
  own = @by_line[line]
  for at, row in own {
    invariant identical(standing.rows, shared_rows + own[..at])

    standing.add(row)
  }

  standing
}
