// Worked examples of regional rates, from a design to its bills, accounts, savings and report.
import ./design { Country, Design, License, Reduction, RegionalRate }
import ./money { Amount, Percent }
import ./report
import ./royalties { Need, assess }
import ./samples { camera, dues, flat_license, lines_for_a, sale, tier, yearly_savings }

fn rate(sold_in: [Country], percent_off: Percent) -> RegionalRate {
  RegionalRate { sold_in, percent_off }
}

// A charges 0.40 for x, or half that in IN and CN. B charges 0.50 for y.
fn half_price_beside_b() -> Design {
  a = License { ..flat_license("A", ["x"], 0.40), regional_rates: [rate(["IN", "CN"], 50)] }
  camera([a, flat_license("B", ["y"], 0.50)], [sale("IN", "IN", 1_000_000)])
}

fn half_price_alone() -> Design {
  both = half_price_beside_b()
  Design { ..both.without("y"), licenses: [both.licenses[0]] }
}

// The regional discount and what's due, for every charge in every market.
fn amounts(design: Design) -> List<(Amount, Amount)> {
  charges = assess(design).markets.flat_map(market => market.charges)
  charges.map(charge => (charge.regional_discount, charge.due))
}

test "a rate goes by the country of sale, and the year has one account" {
  var design = half_price_alone()
  design.sales = [
    sale("IN", "US", 1_000_000),
    sale("IN", "IN", 2_000_000),
    sale("US", "CN", 1_000_000),
  ]
  expect assess(design).markets.map(market => market.per_device) == [0.40, 0.20, 0.20]
  expect amounts(design) == [(0, 0.40), (0.20, 0.20), (0.20, 0.20)]
  halved = "A: 0.20 (fees 0.40; regional discount 0.20)"
  expect lines_for_a(design) == ["A: 0.40", halved, halved]
  expect assess(design).accounts.map(each => (each.total, each.devices)) == [(1_000_000, 4_000_000)]

  design.licenses[0].yearly.tiers = [tier(2_000_000, 50)]
  expect assess(design).accounts.map(each => (each.running, each.discount, each.total))
    == [(1_000_000, 250_000, 750_000)]
}

test "a rate comes off after the cap" {
  var design = half_price_alone()
  design.sales[0].device_price = 600
  design.licenses[0].fees[0].price = :percent_of_device(0.2)
  design.licenses[0].cap = 1
  expect lines_for_a(design) == ["A: 0.50 (fees 1.20; capped at 1.00; regional discount 0.50)"]
}

test "a rate stops at the floor, and the report says so" {
  var design = half_price_alone()
  design.licenses[0].floor = 0.15
  expect amounts(design) == [(0.20, 0.20)]

  design.licenses[0].floor = 0.20
  expect lines_for_a(design) == ["A: 0.20 (fees 0.40; regional discount 0.20)"]

  design.licenses[0].floor = 0.30
  expect amounts(design) == [(0.10, 0.30)]
  expect lines_for_a(design)
    == ["A: 0.30 (fees 0.40; regional discount 0.10, stopped at the floor)"]

  design.licenses[0].floor = 0.40
  expect lines_for_a(design)
    == ["A: 0.40 (fees 0.40; regional discount 0.00, stopped at the floor)"]

  design.licenses[0].floor = 0.50
  expect amounts(design) == [(0, 0.50)]
  expect lines_for_a(design) == [
    "A: 0.50 (fees 0.40; raised to the floor of 0.50; "
      + "regional discount 0.00, stopped at the floor)",
  ]
}

fn offered(design: Design) -> Amount { assess(design).markets[0].charges[0].regional_offered }

test "a rate offers its share of the royalty, once that's within its floor and cap" {
  var design = half_price_alone()
  design.licenses[0].floor = each(0.20, 0.30, 0.40)
  expect offered(design) == 0.20
  design.licenses[0].floor = 0.50
  expect offered(design) == 0.25
  design.licenses[0] = License { ..design.licenses[0], floor: 0.30, cap: 0.30 }
  expect offered(design) == 0.15
}

test "where no rate applies, the floor stops nothing" {
  var design = half_price_alone()
  design.licenses[0].floor = 0.40
  design.sales = [sale("IN", "US", 1_000_000)]
  expect offered(design) == 0
  expect lines_for_a(design) == ["A: 0.40"]
}

test "only the first rate for a country counts, and what it takes off is rounded" {
  var design = half_price_alone()
  design.sales = [sale("IN", "IN", 1_000_000), sale("IN", "CN", 1_000_000)]
  design.licenses[0].fees[0].price = :per_device(0.333333)
  design.licenses[0].regional_rates = [rate(["IN"], 10), rate(["IN", "CN"], 50)]
  expect amounts(design) == [(0.033333, 0.30), (0.166667, 0.166666)]
}

test "a rate of nothing off still hides a later one" {
  var design = half_price_alone()
  design.licenses[0].regional_rates.insert(0, rate(["IN"], 0))
  expect lines_for_a(design) == ["A: 0.40"]
}

test "reductions and savings see the lower amount" {
  var design = half_price_beside_b()
  design.reductions = [Reduction { license: "B", relief: :offset_percent(50) }]
  expect amounts(design) == [(0.20, 0.20), (0, 0.40)]
  expect yearly_savings(design) == [100_000, 400_000]

  design.reductions = [Reduction { license: "A", relief: :ceiling(0.65) }]
  expect amounts(design) == [(0.20, 0.15), (0, 0.50)]
  expect lines_for_a(design)
    == ["A: 0.15 (fees 0.40; regional discount 0.20; reduction 1 takes 0.05)"]
}

test "a license that's free in a region is still charged, and owes its fixed fee" {
  var design = half_price_alone()
  design.licenses[0].regional_rates = [rate(["IN"], 100)]
  design.licenses[0].yearly.fixed_fee = 20_000
  expect report.text(assess(design))
    .contains("\n  A: 0.00 (fees 0.40; regional discount 0.40)\n    x on lens, in IN\n")
  expect assess(design).accounts.map(each => (each.total, each.devices)) == [(20_000, 1_000_000)]
}

test "a license that's free in a region earns no other a reduction there" {
  var design = half_price_beside_b()
  design.reductions = [Reduction { license: "B", relief: :percent_off(50) }]
  expect assess(design).per_device == 0.45
  design.licenses[0].regional_rates = [rate(["IN"], 100)]
  expect assess(design).per_device == 0.50
}

test "a rate doesn't add its countries to the territory" {
  var design = half_price_alone()
  design.sales = [sale("US", "IN", 1_000_000), sale("IN", "IN", 1_000_000)]
  design.licenses[0].territory = :countries(["US"])
  markets = assess(design).markets
  expect markets.map(market => (market.charges.size, market.per_device)) == [(1, 0.20), (0, 0)]
  for market in markets {
    expect market.unlicensed == [Need { right: "x", component: "lens", country: "IN" }]
  }
}

test "a rate doesn't put a license ahead of a dearer one" {
  var design = half_price_alone()
  design.licenses.insert(0, flat_license("C", ["x"], 0.30))
  expect dues(design) == [("C", 0.30)]
}
