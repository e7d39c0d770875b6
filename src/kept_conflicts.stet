// Finds the kept features that stop a line from being put right, since no step may switch them off.
import ./account { Account }
import ./catalog { Catalog }
import ./network { Settings }
import ./ordering { is_surplus, is_in_way }
import ./rules
import ./surplus

pub type KeptConflict =
  | in_way(missing: Text, kept: List<Text>)  // these would have to go off before it could come on
  | excluded(bundle: Text, kept: Text)       // by one of the line's active bundles

pub KeptConflict is Shown {
  fn text(self) -> Text {
    match self {
      :in_way(missing, kept) => "{missing} can't come on beside what's kept: {kept.join(", ")}"
      :excluded(bundle, kept) => "{bundle} excludes {kept}, which is kept"
    }
  }
}

fn in_way(
  catalog: Catalog,
  account: Account,
  live: Settings,
  wanted: Settings,
  keep: Set<Text>,
) -> List<KeptConflict> {
  proved require every feature: Text { wanted.has(feature) == account.is_bought(feature) }

  claim result.is_empty() == not rules.has_kept_in_way(catalog, account, live, keep)
  claim every conflict in result { conflict is :in_way(_, _) }

  kept = live.keys().filter(feature => keep.has(feature) and not wanted.has(feature)).sorted()
  lacking = wanted.keys().filter(feature => not live.has(feature)).sorted()
  prove every feature: Text {
    kept.has(feature) == (keep.has(feature) and is_surplus(account, live, feature))
      and lacking.has(feature) == (account.is_bought(feature) and not live.has(feature))
  }

  var found = List<KeptConflict>()
  for at, missing in lacking {
    invariant found.is_empty() or rules.has_kept_in_way(catalog, account, live, keep)
    invariant not found.is_empty() or every done in lacking[..at] {
      every other in kept { not is_in_way(catalog, account, other, done) }
    }

    others = surplus.features_in_way(catalog, account, kept, missing)
    prove others.is_empty() or is_in_way(catalog, account, others[0], missing)
    if not others.is_empty() { found.push(:in_way(missing, others)) }
  }

  found
}

fn excluded(account: Account, live: Settings, keep: Set<Text>) -> List<KeptConflict> {
  claim result.is_empty() == not rules.excludes_kept(account, live, keep)
  claim every conflict in result { conflict is :excluded(_, _) }

  account.active.flat_map(purchase => {
    kept = purchase.bundle.excludes.filter(feature => keep.has(feature) and live.has(feature))

    // A bundle may list a feature twice.
    Set.of(kept).keys().map(feature => KeptConflict.excluded(purchase.name, feature))
  })
}

// If any kept feature is in a missing one's way, those that are only excluded aren't given.
pub fn find(
  catalog: Catalog,
  account: Account,
  live: Settings,
  wanted: Settings,
  keep: Set<Text>,
) -> List<KeptConflict> {
  proved require every feature: Text { wanted.has(feature) == account.is_bought(feature) }

  claim result.is_empty()
    == not (rules.has_kept_in_way(catalog, account, live, keep)
      or rules.excludes_kept(account, live, keep))
  claim every conflict in result {
    (conflict is :in_way(_, _)) == rules.has_kept_in_way(catalog, account, live, keep)
  }

  if keep.is_empty() { return [] }
  found = in_way(catalog, account, live, wanted, keep)
  if found.is_empty() { excluded(account, live, keep) } else { found }
}
