// Lemmas that take what an account has bought back to the rows.
part of subscription

pub proof fn account_is_as_billed(
  catalog: Catalog,
  rows: [Subscription],
  line: Text,
  account: Account,
  feature: Text,
) {
  require has_active_purchases(catalog, rows, line, account.active)
  require every family: Text { (account.family == family) == is_member(rows, line, family) }

  claim account.is_bought(feature) == is_paid_for(catalog, rows, line, feature)
  claim every setting: Setting {
    if account.is_bought(feature)
        and account.is_right_setting(feature, catalog.features.get(feature), setting) {
      is_as_billed(catalog, rows, line, feature, setting)
    }
  }

  prove every purchase in account.active {
    any row in rows {
      row.bundle == purchase.name and applies(catalog, rows, row, line)
    }
  }

  amounts_add_up(catalog, rows, line, account.active, feature)
}

proof fn amounts_add_up(
  catalog: Catalog,
  rows: [Subscription],
  line: Text,
  purchases: [Purchase],
  feature: Text,
) {
  require has_active_purchases(catalog, rows, line, purchases)

  claim purchases.sum(purchase => purchase.count * (purchase.bundle.allowances.get(feature) else 0))
    == paid_amount(catalog, rows, line, feature)

  applying = rows.filter(row => applies(catalog, rows, row, line))

  sums_by_bundle(catalog, applying, purchases, feature)
  sum_same(
    applying,
    row => if purchases.any(purchase => purchase.name == row.bundle) {
      allowance(catalog, row.bundle, feature)
    } else {
      0
    },
    row => allowance(catalog, row.bundle, feature),
  )
}

// The rows of some bundles can be added up a bundle at a time.
proof fn sums_by_bundle(
  catalog: Catalog,
  rows: [Subscription],
  purchases: [Purchase],
  feature: Text,
) {
  require purchases.all_distinct(purchase => purchase.name)
  require every purchase in purchases {
    purchase.count == rows.count(row => row.bundle == purchase.name)
      and (purchase.bundle.allowances.get(feature) else 0)
        == allowance(catalog, purchase.name, feature)
  }

  decreases purchases.size

  claim purchases.sum(purchase => purchase.count * (purchase.bundle.allowances.get(feature) else 0))
    == rows.sum(row => if purchases.any(purchase => purchase.name == row.bundle) {
      allowance(catalog, row.bundle, feature)
    } else {
      0
    })

  if purchases.last() is some(last) {
    others = purchases[..purchases.size - 1]
    sums_by_bundle(catalog, rows, others, feature)
    one_more_bundle(catalog, rows, purchases, others, last.name, feature)
  }
}

proof fn one_more_bundle(
  catalog: Catalog,
  rows: [Subscription],
  purchases: [Purchase],
  others: [Purchase],
  name: Text,
  feature: Text,
) {
  require every purchase in others { purchase.name != name }
  require every row in rows {
    purchases.any(purchase => purchase.name == row.bundle)
      == (row.bundle == name or others.any(purchase => purchase.name == row.bundle))
  }

  decreases rows.size

  claim rows.sum(row => if purchases.any(purchase => purchase.name == row.bundle) {
    allowance(catalog, row.bundle, feature)
  } else {
    0
  })
    == rows.sum(row => if others.any(purchase => purchase.name == row.bundle) {
      allowance(catalog, row.bundle, feature)
    } else {
      0
    }) + rows.count(row => row.bundle == name) * allowance(catalog, name, feature)

  if rows.size > 0 {
    one_more_bundle(catalog, rows[..rows.size - 1], purchases, others, name, feature)
  }
}
