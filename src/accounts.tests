import ./design { Fee, Reduction, Sale, Yearly }
import ./money { TooLarge }
import ./royalties { assess }
import ./samples {
  camera, flat_license, largest_amount, license_a, sale, tier, tiered_license, us_pool,
  yearly_savings,
}

fn totals(design: Design) -> List<(Name, Units, Amount)> {
  assess(design).accounts.map(each => (each.license, each.devices, each.total))
}

test "accounts are in the licenses' order, and count the markets where each is charged" {
  licenses = [flat_license("A", ["x"], 0.10), us_pool(), flat_license("B", ["y"], 1)]
  expect totals(camera(licenses, [sale("US", "US", 300), sale("IN", "IN", 100)]))
    == [("A", 100, 10), ("P", 300, 15), ("B", 400, 400)]
}

test "a charge of nothing opens an account, and a charge on no devices doesn't" {
  licenses = [flat_license("Free", ["x"], 0), us_pool(), flat_license("Unused", ["z"], 1)]
  expect totals(camera(licenses, [sale("US", "US", 0), sale("IN", "IN", 100)]))
    == [("Free", 100, 0)]
}

test "a minimum and a fixed fee are only owed if a device is charged for" {
  license = license_a(0.10, Yearly { minimum: 250_000, fixed_fee: 50_000 })
  design = camera([license, us_pool()], [sale("US", "US", 3_000_000), sale("IN", "IN", 1_000_000)])
  expect totals(design) == [("A", 1_000_000, 300_000), ("P", 3_000_000, 150_000)]
  expect assess(design).accounts.map(each => each.adjustment) == [150_000, 0]
  expect assess(design).total == 450_000
  expect yearly_savings(design) == [450_000, 0]

  var unsold = copy design
  unsold.sales[1].units = 0
  expect totals(unsold) == [("P", 3_000_000, 150_000)]
  expect assess(unsold).total == 150_000

  var pooled = copy design
  pooled.licenses[1].territory = :worldwide
  expect totals(pooled) == [("P", 4_000_000, 200_000)]
  expect assess(pooled).total == 200_000
}

test "a license that's charged at nothing owes its minimum and its fixed fee" {
  license = License { ..license_a(1, Yearly { minimum: 7, fixed_fee: 2 }), cap: 0 }
  expect totals(camera([license], [sale("US", "US", 1)])) == [("A", 1, 9)]
}

test "a saving settles the year again" {
  var license = license_a(0.30, Yearly { minimum: 150_000, maximum: 250_000 })
  license.fees.push(Fee { rights: ["y"], price: :per_device(0.10) })
  design = camera([license], [sale("US", "US", 1_000_000)])
  expect assess(design).total == 250_000
  expect yearly_savings(design) == [100_000, 0]
}

test "a maximum outranks the floor, and a reduction doesn't see it" {
  held = License { ..license_a(0.40, Yearly { maximum: 100_000, fixed_fee: 20_000 }), floor: 0.30 }
  var design = camera([held, flat_license("B", ["y"], 0.50)], [sale("US", "US", 1_000_000)])
  design.reductions = [Reduction { license: "B", relief: :offset_percent(50) }]
  expect assess(design).markets[0].per_device == 0.70
  expect totals(design) == [("A", 1_000_000, 120_000), ("B", 1_000_000, 300_000)]
  expect assess(design).per_device == 0.42
  expect yearly_savings(design) == [-80_000, 300_000]
}

test "a tier holds the devices beyond its start, up to and including the next one's" {
  (units, total) = each((100_000, Money(0)), (100_001, Money(0.20)), (8_000_000, Money(1_280_000)))
  expect assess(camera([tiered_license()], [sale("US", "US", units)])).total == total
}

test "the maximum comes after the discount, and neither changes a market's bill" {
  assessment = assess(camera([tiered_license()], [sale("US", "US", 200_000_000)]))
  expect assessment.accounts[0].adjustment == -10_730_000
  expect assessment.per_device == 0.04875
  expect assessment.markets[0].per_device == 0.20
}

// The account of a license for 0.1 percent of the device, with a floor of 0.30.
fn half_off_above(above: Units, sales: [Sale]) -> Account {
  var license = License { ..license_a(0, Yearly { tiers: [tier(above, 50)] }), floor: 0.30 }
  license.fees[0].price = :percent_of_device(0.1)
  assess(camera([license], sales)).accounts[0]
}

test "a tier has the same mix of markets however they're listed, and stops at the floor in each" {
  us = sale("CN", "US", 1_000_000, price: 800)
  expected = Account {
    license: "A",
    devices: 3_000_000,
    running: 1_600_000,
    discount: 400_000,
    adjustment: 0,
    fixed_fee: 0,
    total: 1_200_000,
  }

  expect half_off_above(1_000_000, [us, sale("IN", "IN", 2_000_000)]) == expected
  expect half_off_above(1_000_000, [sale("IN", "IN", 1_999_999), us, sale("IN", "IN", 1)])
    == expected
}

test "a tier's discount is rounded down" {
  found = half_off_above(2, [sale("CN", "US", 1, price: 800), sale("IN", "IN", 2, price: 350)])
  expect (found.running, found.discount, found.total) == (1.50, 0.166666, 1.333334)
}

test "a tier's percentage is rounded on each device, with a half going up" {
  license = license_a(0.000003, Yearly { tiers: [tier(0, 50)] })
  expect assess(camera([license], [sale("US", "US", 1_000_000)])).accounts[0].discount == 2
}

test "a tier counts just the devices that its own license is charged for" {
  license = license_a(1, Yearly { tiers: [tier(60, 100)] })
  expect totals(camera([license, us_pool()], [sale("US", "US", 300), sale("IN", "IN", 100)]))[0]
    == ("A", 100, 60)
}

test "an account's amounts have to fit, and so does the sum of the accounts" {
  one = [sale("US", "US", 1)]
  raised = license_a(1, Yearly { minimum: largest_amount })
  expect assess(camera([raised], one)).total == largest_amount
  expect assess(camera([raised, flat_license("B", ["y"], 0.000001)], one)) fails TooLarge {}

  with_fee = license_a(1, Yearly { minimum: largest_amount, fixed_fee: 0.000001 })
  expect assess(camera([with_fee], one)) fails TooLarge {}

  held = license_a(largest_amount, Yearly { maximum: 0 })
  expect assess(camera([held], one)).accounts[0].adjustment == -largest_amount
  expect assess(camera([held], [sale("US", "US", 1), sale("IN", "IN", 1)])) fails TooLarge {}
}

test "the sum of the markets' bills needn't fit" {
  held = license_a(largest_amount, Yearly { maximum: 1 })
  expect assess(camera([held, us_pool()], [sale("US", "US", 1), sale("IN", "IN", 1)])).total == 1.05
}

test "the product that's divided to give a discount needn't fit" {
  license = license_a(0.000001, Yearly { tiers: [tier(1, 100), tier(Int.max_value(), 0)] })
  found = assess(camera([license], [sale("US", "US", Int.max_value())])).accounts[0]
  expect (found.running, found.total) == (largest_amount, 0.000001)
}
