// What one line has bought, and what it should therefore have.
import ./catalog { Bundle, Kind }
import ./names { Name }
import ./network { Setting, Settings }

// A bundle that applies to a line, and how many times it's billed.
pub data Purchase { name: Text, bundle: Frozen<Bundle>, count: Size = 1 }

// Both lists include the bundles that the line's family shares. A suspended bundle is still bought,
// so it's in `active`.
pub data Account { family: Text? = none, active: List<Purchase>, ended: List<Purchase> = [] }

pub type Contradiction =
  | excluded(bundle: Text, feature: Text, granted_by: Text)
  | unmet(bundle: Text, feature: Text)

pub Contradiction is Shown {
  fn text(self) -> Text {
    match self {
      :excluded(bundle, feature, other) => "{bundle} excludes {feature}, which {other} grants"
      :unmet(bundle, feature) => "{bundle} requires {feature}, which no active bundle grants"
    }
  }
}

pub spec fn Account.is_bought(self, feature: Text) -> Bool {
  any purchase in @active {
    purchase.bundle.grants.has(feature) or purchase.bundle.allowances.has(feature)
  }
}

// Allowances add up across purchases, and a pool belongs to the line's family.
pub spec fn Account.is_right_setting(self, feature: Text, kind: Kind?, setting: Setting) -> Bool {
  total = @active.sum(purchase => purchase.count * (purchase.bundle.allowances.get(feature) else 0))
  has_right_amount = match setting.amount {
    some(amount) => kind != :switch and amount == total
    none => kind == :switch
  }

  has_right_amount and setting.pool == if kind == :pool { @family } else { none }
}

pub spec fn Account.is_consistent(self) -> Bool {
  every purchase in @active {
    (every feature in purchase.bundle.requires { @is_bought(feature) })
      and (every feature in purchase.bundle.excludes { not @is_bought(feature) })
  }
}

// The first of these purchases that grants the feature.
pub fn source(purchases: [Purchase], feature: Str) -> read Purchase? {
  purchases.first_where(purchase => purchase.bundle.gives(feature))
}

fn Account.bought_features(self) -> Set<Text> {
  claim every feature: Text { result.has(feature) == @is_bought(feature) }

  var features = Set<Text>()
  for at, purchase in @active {
    invariant every feature: Text {
      features.has(feature) == any done in @active[..at] { done.bundle.gives(feature) }
    }

    features.extend(purchase.bundle.grants)
    features.extend(purchase.bundle.allowances.keys())
  }

  features
}

fn Account.setting(self, feature: Text, kind: Kind) -> Setting {
  claim @is_right_setting(feature, kind, result)

  amount = @active.sum(purchase => {
    i128(purchase.count) * (purchase.bundle.allowances.get(feature) else 0)
  })

  match kind {
    :switch => Setting {}
    :allowance => Setting { amount }
    :pool => Setting { amount, pool: @family }
  }
}

// The settings that the line should have. `kinds` must list every feature that a bundle grants.
pub fn Account.entitlement(self, kinds: Map<Name, Kind>) -> Settings {
  claim every feature: Text { result.has(feature) == @is_bought(feature) }
  claim every feature, setting in result { @is_right_setting(feature, kinds.get(feature), setting) }

  var settings = Map<Text, Setting>()
  for feature in @bought_features() { settings[feature] = @setting(feature, kinds[feature]) }
  settings
}

pub fn Account.contradictions(self) -> List<Contradiction> {
  claim result.is_empty() == @is_consistent()

  var found = List<Contradiction>()
  for purchase in @active {
    for feature in purchase.bundle.requires {
      if source(@active, feature) is none { found.push(:unmet(purchase.name, feature)) }
    }

    for feature in purchase.bundle.excludes {
      if source(@active, feature) is some(other) {
        found.push(:excluded(purchase.name, feature, other.name))
      }
    }
  }

  found
}
