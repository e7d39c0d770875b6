import ./account { Purchase }
import ./catalog { Bundle }
import ./fixtures { running }

test "each excluded feature that's kept and on is given once, in its bundle's order" {
  bundle = Frozen.of(Bundle { excludes: ["telex", "sms", "fax", "telex", "roaming"] })
  account = Account { active: [Purchase { name: "bars", bundle, count: 2 }] }
  found = excluded(account, running("fax sms telex"), Set.of(["fax", "roaming", "telex"]))
  expect found.map(conflict => "{conflict}")
    == ["bars excludes telex, which is kept", "bars excludes fax, which is kept"]
}
