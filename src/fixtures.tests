// Accounts and settings for tests, written as words, with the bundles of the example catalog.
import ./account { Account, Purchase }
import ./catalog { Bundle, Catalog }
import ./network { Setting, Settings }

pub const catalog_file: Str = embed "../example/catalog.json"
pub const billing_file: Str = embed "../example/billing.csv"
pub const network_file: Str = embed "../example/network.csv"
pub const report_file: Str = embed "../example/report.txt"
pub const repairs_file: Str = embed "../example/repairs.csv"

pub fn example_catalog() -> Catalog { catalog.parse(catalog_file) }

// The example's catalog, with some more entries of JSON for its bundles and its features.
pub fn catalog_with(bundles: [Text], features: [Text] = []) -> Text {
  catalog_file
    .replace(`"basic":`, (bundles + [`"basic":`]).join(", "))
    .replace(`"sms":`, (features + [`"sms":`]).join(", "))
}

fn purchases(names: Str) -> List<Purchase> {
  bundles = example_catalog().bundles
  names.words().list().map(name => Purchase { name, bundle: bundles[name] })
}

pub fn buying(active: Str, ended: Str = "") -> Account {
  Account { family: "lee", active: purchases(active), ended: purchases(ended) }
}

// A purchase of a bundle that grants one feature, and is named after it.
pub fn add_on(feature: Text, requires: Text) -> Purchase {
  Purchase { name: feature, bundle: Frozen.of(Bundle { grants: [feature], requires: [requires] }) }
}

// Reads words such as "sms data_gb=2 family_gb=20@lee".
pub fn running(words: Str) -> Settings {
  Map.of(words.words().list(), word => {
    (level, pool) = word.cut('@')
    (feature, digits) = level.cut('=')
    amount = digits.map(text => i128(text.to_int() else panic("an amount is a number")))
    (copy feature, Setting { amount, pool })
  })
}
