// Lemmas that take Billing's tables back to the rows.
part of billing

spec fn is_shared_purchase(
  catalog: Catalog,
  row: Subscription,
  family: Text,
  bundle: Text,
) -> Bool {
  row.bundle == bundle and row.state.is_current() and is_shared_with_family(catalog, row, family)
}

spec fn is_unshared_purchase(catalog: Catalog, row: Subscription, bundle: Text) -> Bool {
  row.bundle == bundle and row.state.is_current() and not is_shared_bundle(catalog, bundle)
}

proof fn shared_purchases_filter(
  catalog: Catalog,
  rows: [Subscription],
  family: Text,
  bundle: Text,
) {
  claim rows.count(row => is_shared_purchase(catalog, row, family, bundle))
    == rows
      .filter(row => is_shared_with_family(catalog, row, family))
      .count(row => row.bundle == bundle and row.state.is_current())
}

// A row that applies to a line is either shared by its family or its own, and never both.
proof fn counted_once(
  catalog: Catalog,
  rows: [Subscription],
  line: Text,
  family: Text?,
  bundle: Text,
) {
  require not is_in_doubt(catalog, rows, line)
  require every name: Text { (family == name) == is_member(rows, line, name) }

  claim rows.count(row => row.bundle == bundle and applies(catalog, rows, row, line))
    == (if family is some(name) {
      rows.count(row => is_shared_purchase(catalog, row, name, bundle))
    } else {
      0
    })
      + rows
        .filter(row => row.line == line)
        .count(row => is_unshared_purchase(catalog, row, bundle))

  prove every row in rows {
    if row.line == line and row.state.is_current() and row.family is some(name) {
      is_member(rows, line, name)
    }
  }

  if is_shared_bundle(catalog, bundle) {
    prove rows
        .filter(row => row.line == line)
        .count(row => is_unshared_purchase(catalog, row, bundle))
      == 0
    if family is some(name) {
      count_same(
        rows,
        row => row.bundle == bundle and applies(catalog, rows, row, line),
        row => is_shared_purchase(catalog, row, name, bundle),
      )
    } else {
      prove every row in rows {
        not (row.bundle == bundle and applies(catalog, rows, row, line))
      }
    }
  } else {
    count_same(
      rows,
      row => row.bundle == bundle and applies(catalog, rows, row, line),
      row => row.line == line and is_unshared_purchase(catalog, row, bundle),
    )
    prove rows
        .filter(row => row.line == line)
        .count(row => is_unshared_purchase(catalog, row, bundle))
      == rows.count(row => row.line == line and is_unshared_purchase(catalog, row, bundle))
  }
}
