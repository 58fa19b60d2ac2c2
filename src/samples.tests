// Small designs for the tests to start from, and ways to read what comes of them.
import ./design { Component, Country, Design, Feature, Fee, License, Name, Sale, Tier, Use, Yearly }
import ./money { Amount, Money, Percent, Units }
import ./report
import ./royalties { assess }

pub const largest_amount: Amount = 9_223_372_036_854.775807

pub fn sale(made_in: Country, sold_in: Country, units: Units = 100, price: Amount = 400) -> Sale {
  Sale { made_in, sold_in, units, device_price: price }
}

// A worldwide license with one fixed fee.
pub fn flat_license(name: Name, rights: [Name], amount: Amount) -> License {
  License { name, territory: :worldwide, fees: [Fee { rights, price: :per_device(amount) }] }
}

// A phone that's made in VN and sold in US. It uses "af" on one lens, and "ois" on both.
pub fn phone(licenses: [License]) -> Design {
  Design {
    components: [
      Component { name: "sensor", price: 20 },
      Component { name: "wide", price: 4 },
      Component { name: "tele", price: 6 },
    ],
    features: [
      Feature { name: "autofocus", uses: [Use { right: "af", component: "wide" }] },
      Feature {
        name: "stabilization",
        uses: [Use { right: "ois", component: "wide" }, Use { right: "ois", component: "tele" }],
      },
      Feature { name: "second lens", adds: ["tele"] },
    ],
    sales: [sale("VN", "US")],
    licenses,
  }
}

// One component, and the features x and y, which each use the right of their own name on it.
pub fn camera(licenses: [License], sales: [Sale]) -> Design {
  names: List<Name> = ["x", "y"]
  Design {
    components: [Component { name: "lens", price: 5 }],
    features: names.map(name => Feature { name, uses: [Use { right: name, component: "lens" }] }),
    sales,
    licenses,
  }
}

// The license A, which offers x.
pub fn license_a(per_device: Amount, yearly: Yearly) -> License {
  License { ..flat_license("A", ["x"], per_device), yearly }
}

pub fn us_pool() -> License {
  License { ..flat_license("P", ["x"], 0.05), is_pool: true, territory: :countries(["US"]) }
}

pub fn tier(above: Units, percent_off: Percent) -> Tier { Tier { above, percent_off } }

// The first 100,000 devices are free, and those beyond 5,000,000 are half price.
pub fn tiered_license() -> License {
  tiers = [tier(0, 100), tier(100_000, 0), tier(5_000_000, 50)]
  license_a(0.20, Yearly { tiers, maximum: 9_750_000 })
}

// What each license is due per device, in the first market.
pub fn dues(design: Design) -> List<(Text, Amount)> {
  assess(design).markets[0].charges.map(charge => (charge.license, charge.due))
}

// What dropping each feature saves, in the order of the design's features.
pub fn yearly_savings(design: Design) -> List<Money> {
  assess(design).savings.map(saving => saving.total)
}

pub fn savings_per_device(design: Design) -> List<Money> {
  assess(design).savings.map(saving => saving.per_device)
}

// A's line in each market's bill.
pub fn lines_for_a(design: Design) -> List<Text> {
  shown = report.text(assess(design))
  (bills, _) = shown.cut_text("For the year")
  bills.lines().filter(line => line.starts_with("  A: ")).map(line => Text(line.trim()))
}

// The words that a design is refused with, or "accepted".
pub fn verdict(design: Design) -> Text {
  _ = assess(design) catch refusal { return "{refusal}" }
  "accepted"
}
