#!/bin/sh
# Uses the library from another project, as the README says to. It runs in an empty folder.
set -eu

project="$(dirname "$0")/.."
stet new . tool empty
stet add "$project/src" camera/royalties

cat > src/main.stet <<'END'
import io
import camera/royalties
import camera/royalties/design { Design }
import camera/royalties/report

fn main() {
  assessment = royalties.assess(Design.from_json(io.read_stdin()))
  Console.print(report.text(assessment).trim_end())
}
END

stet run < "$project/examples/phone.json" > report
diff "$project/examples/phone.txt" report

# A caller can name each type that goes in or comes out, and tell the failures apart.
cat > src/main.tests <<'END'
import camera/royalties { Account, Assessment, Charge, Cut, Market, Need, Saving }
import camera/royalties/design {
  Component, Feature, Fee, License, Price, Reduction, RegionalRate, Relief, Sale, SupplierCover,
  Territory, Tier, Use, Yearly,
}
import camera/royalties/money { Amount, TooLarge }
import camera/royalties/validation { Mistake }

fn camera(amount: Amount) -> Design {
  names: List<design.Name> = ["fold", "shift"]
  cover = SupplierCover { rights: ["fold"], territory: Territory.countries(["CN"]) }
  Design {
    components: [Component { name: "lens", price: 5, supplier_covers: [cover] }],
    features: names.map(name => Feature { name, uses: [Use { right: name, component: "lens" }] }),
    sales: [Sale { made_in: "CN", sold_in: "US", units: 10, device_price: 400 }],
    licenses: names.map(name => {
      fee = Fee { rights: [name], price: Price.per_device(amount) }
      License { name, territory: :worldwide, fees: [fee] }
    }),
    reductions: [Reduction { license: "fold", relief: Relief.percent_off(25) }],
  }
}

test "every part of an assessment can be read" {
  assessment: Assessment = royalties.assess(camera(4))
  market: Market = assessment.markets[0]
  charge: Charge = market.charges[0]
  expect charge.pays_for == [Need { right: "fold", component: "lens", country: "US" }]
  expect charge.cuts == [Cut { step: 1, offered: 1, taken: 1 }]
  expect assessment.savings[0] == Saving { feature: "fold", total: 30, per_device: 3 }
  expect royalties.assess(camera(4).without("fold")).total == 40
}

test "yearly terms can be given, and their account read" {
  var tiered = camera(4)
  tiered.licenses[1].yearly = Yearly { tiers: [Tier { above: 5, percent_off: 50 }], fixed_fee: 1 }
  account: Account = royalties.assess(tiered).accounts[1]
  expect (account.running, account.discount, account.total) == (40, 10, 31)
}

test "a regional rate can be given, and its discount read" {
  var regional = camera(4)
  regional.licenses[1].regional_rates = [RegionalRate { sold_in: ["US"], percent_off: 25 }]
  charge = royalties.assess(regional).markets[0].charges[1]
  expect (charge.regional_offered, charge.regional_discount, charge.due) == (1, 1, 3)
}

test "each failure can be named" {
  expect royalties.assess(Design { ..camera(4), sales: [] }) fails Mistake.no_devices_sold
  expect royalties.assess(camera(9_000_000_000_000)) fails TooLarge {}

  var british = camera(4)
  british.sales[0].sold_in = "UK"
  expect royalties.assess(british) fails Mistake.not_a_country("UK", "line 1 of sales")
}
END

stet test

# Only `assess` validates a design, so a caller mustn't be able to price one any other way.
for name in market.price charges.charges coverage.covers overlaps.strike_out stacking.reduced \
    accounts.settle; do
  echo "import camera/royalties/${name%.*} { ${name#*.} }" > src/misuse.stet
  if stet check src/misuse.stet > refusal 2>&1; then
    echo "another project can call $name"
    exit 1
  fi
  grep -F not-listed refusal
done
