// Accounts, settings and exports for tests, written as words, with the example catalog's bundles.
import random { Rng }
import ./account { Account, Purchase }
import ./catalog { Bundle, Catalog }
import ./network { Setting, Settings }

pub const catalog_file: Str = embed "../example/catalog.json"
pub const billing_file: Str = embed "../example/billing.csv"
pub const network_file: Str = embed "../example/network.csv"
pub const report_file: Str = embed "../example/report.txt"
pub const repairs_file: Str = embed "../example/repairs.csv"

pub const billing_columns = "line,family,bundle,status"
pub const dated_columns = "{billing_columns},starts,ends"

// The right settings for a line that has bought `basic`, or `plus`.
pub const on_basic = "sms data data_gb=2"
pub const on_plus = "sms data hotspot roaming data_gb=10"

pub fn example_catalog() -> Catalog { catalog.parse(catalog_file) }

// The example's catalog, with some more entries of JSON for its bundles and its features.
pub fn catalog_with(bundles: [Text], features: [Text] = []) -> Text {
  catalog_file
    .replace(`"basic":`, (bundles + [`"basic":`]).join(", "))
    .replace(`"sms":`, (features + [`"sms":`]).join(", "))
}

fn purchases(names: Str) -> List<Purchase> {
  bundles = example_catalog().bundles
  names.words().list().map(name => Purchase { name, bundle: bundles[name] })
}

pub fn buying(active: Str, ended: Str = "") -> Account {
  Account { family: "lee", active: purchases(active), ended: purchases(ended) }
}

// A purchase of a bundle that grants one feature, and is named after it.
pub fn add_on(feature: Text, requires: Text) -> Purchase {
  Purchase { name: feature, bundle: Frozen.of(Bundle { grants: [feature], requires: [requires] }) }
}

// Reads words such as "sms data_gb=2 family_gb=20@lee".
pub fn running(words: Str) -> Settings {
  Map.of(words.words().list(), word => {
    (level, pool) = word.cut('@')
    (feature, digits) = level.cut('=')
    amount = digits.map(text => i128(text.to_int() else panic("an amount is a number")))
    (copy feature, Setting { amount, pool })
  })
}

// Billing's export, from its rows with spaces or line breaks between them.
pub fn billing_of(rows: Str, columns: Str = billing_columns) -> Text {
  "{columns}\n" + rows.words().map(row => "{row}\n").join("")
}

pub fn dated_billing_of(rows: Str) -> Text { billing_of(rows, dated_columns) }

// The network's export, from each line's name and its settings, in the words that `running` reads.
pub fn network_of(lines: [(Str, Str)]) -> Text {
  var text = "line,feature,amount,pool\n"
  for (line, words) in lines {
    for feature, setting in running(words) {
      amount = setting.amount.map(number => "{number}")
      text.add("{line},{feature},{amount else ""},{setting.pool else ""}\n")
    }
  }

  text
}

pub fn pick(edit rng: Rng, choices: [Text]) -> Text { choices[rng.below(choices.size)] }
