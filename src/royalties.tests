import ./coverage { Need }
import ./design { Component, Fee, License, Price, Reduction, SupplierCover, Use }
import ./samples { camera, dues, flat_license, largest_amount, phone, sale, savings_per_device }
import ./validation { Mistake }

test "the cost per device is weighted by each market's sales" {
  var design = phone([
    License { ..flat_license("Steady", ["ois"], 1), territory: :countries(["US"]) },
    flat_license("Sharp", ["af"], 0.5),
  ])
  design.sales = [sale("VN", "US"), sale("VN", "IN", 200)]

  assessment = assess(design)
  expect assessment.markets.map(each => (each.per_device, each.total)) == [(1.5, 150), (0.5, 100)]
  expect assessment.devices == 300
  expect assessment.total == 250
  expect assessment.per_device == 0.833333
}

test "a reduction starts from the capped royalty" {
  var design = phone([
    License { ..flat_license("Steady", ["ois"], 10), cap: 2 },
    flat_license("Sharp", ["af"], 0.5),
  ])
  design.reductions = [Reduction { license: "Steady", relief: :percent_off(50) }]
  expect assess(design).per_device == 1.5
}

test "what's supplied or unlicensed is reported, and costs nothing" {
  var design = phone([])
  design.sales = [sale("US", "US")]
  design.components[1].supplier_covers = [
    SupplierCover { rights: ["af", "ois"], territory: :worldwide },
  ]

  us = assess(design).markets[0]
  expect us.supplied.map(need => (need.right, need.component)) == [("af", "wide"), ("ois", "wide")]
  expect us.unlicensed == [Need { right: "ois", component: "tele", country: "US" }]
  expect us.total == 0
}

test "only a share of the module counts a component that's covered, or outside the license" {
  (price, due) =
    each((Price.percent_of_module(1), Money(1)), (Price.percent_of_components(1), Money(0.10)))
  license = License { name: "A", territory: :worldwide, fees: [Fee { rights: ["x"], price }] }
  var design = camera([license], [sale("IN", "IN", 1_000_000, price: 600)]).without("y")
  design.components[0].price = 10
  design.components.push(Component { name: "sensor", price: 90 })
  design.features[0].uses.push(Use { right: "x", component: "sensor" })

  var covered = copy design
  covered.components[1].supplier_covers = [SupplierCover { rights: ["x"], territory: :worldwide }]
  expect dues(covered) == [("A", due)]

  design.licenses[0].components = ["lens"]
  expect dues(design) == [("A", due)]
}

test "a license's empty list of components means none, and a missing one means all" {
  pool = License { ..flat_license("P", ["x"], 0.10), is_pool: true, components: [] }
  licenses = [flat_license("A", ["x"], 0.40), pool]
  var design = camera(licenses, [sale("IN", "IN", 1_000_000, price: 600)]).without("y")
  expect dues(design) == [("A", 0.40)]
  expect assess(design).total == 400_000

  design.licenses[1].components = none
  expect dues(design) == [("P", 0.10)]
  expect assess(design).total == 100_000
}

test "rank decides who is paid, so more cover from a supplier can raise the bill" {
  pool = License { ..flat_license("P", ["x"], 1), is_pool: true }
  licenses = [pool, flat_license("B", ["x", "y"], 0.25)]
  var design = camera(licenses, [sale("IN", "IN", 1_000_000, price: 600)])
  expect dues(design) == [("B", 0.25)]
  expect assess(design).total == 250_000

  design.components[0].supplier_covers = [SupplierCover { rights: ["y"], territory: :worldwide }]
  expect dues(design) == [("P", 1)]
  expect assess(design).total == 1_000_000
}

test "a design with a mistake isn't assessed" {
  license = flat_license("Steady", ["ois"], 1)
  expect assess(phone([license, license])) fails Mistake.repeated_name(:license, "Steady")
}

test "a license with no fees is accepted, and isn't charged" {
  design = phone([License { name: "Empty", territory: :worldwide, fees: [], floor: 1 }])
  expect assess(design).markets[0].charges.is_empty()
  expect assess(design).total == 0
}

test "totals that are too large are refused" {
  var design = phone([flat_license("Steady", ["ois"], 5_000_000)])
  design.sales[0].units = 1_000_000
  expect assess(design).total == 5_000_000_000_000
  expect assess(Design { ..design, sales: design.sales + design.sales }) fails TooLarge {}

  most = sale("VN", "US", Int.max_value())
  expect assess(Design { ..phone([]), sales: [most, most] }) fails TooLarge {}
}

test "a feature saves the fees that nothing else needs" {
  design = phone([flat_license("Steady", ["ois"], 1), flat_license("Sharp", ["af"], 0.5)])
  expect assess(design).savings[1] == Saving { feature: "stabilization", total: 100, per_device: 1 }
  expect savings_per_device(design) == [0.5, 1, 0]
  expect savings_per_device(phone([flat_license("Both", ["af", "ois"], 1)])) == [0, 0, 0]
}

test "a dropped component takes along its price, and other features' rights on it" {
  on_tele = License { ..flat_license("Steady", ["ois"], 1), components: ["tele"] }
  by_module = License {
    name: "Sharp",
    territory: :worldwide,
    fees: [Fee { rights: ["af"], price: :percent_of_module(1) }],
  }

  var design = phone([on_tele, by_module])
  expect savings_per_device(design) == [0.3, 1, 1.06]

  design.features[0].adds = ["tele"]  // Now it stays for autofocus.
  expect savings_per_device(design) == [0.3, 1, 0]
}

test "dropping a feature can lose a reduction, and so cost more" {
  var design = phone([flat_license("Steady", ["ois"], 4), flat_license("Sharp", ["af"], 0.5)])
  design.reductions = [Reduction { license: "Steady", relief: :percent_off(50) }]
  expect savings_per_device(design) == [-1.5, 2, 0]
}

test "an average that's half way between two millionths goes away from zero" {
  steady = License { ..flat_license("Steady", ["ois"], 0.000002), territory: :countries(["US"]) }
  sharp = License { ..flat_license("Sharp", ["af"], 0.000001), territory: :countries(["US"]) }
  var design = phone([steady, sharp])
  design.sales = [sale("VN", "US"), sale("VN", "IN")]
  design.reductions = [Reduction { license: "Steady", relief: :percent_off(100) }]
  expect assess(design).per_device == 0.000001
  expect savings_per_device(design) == [-0.000001, 0, 0]
}

test "a design can be assessed without a feature whose component a license names" {
  design = phone([
    License { ..flat_license("Steady", ["ois"], 1), components: ["tele"] },
    License { ..flat_license("Sharp", ["af"], 0.5), components: ["tele", "wide"] },
  ])

  expect assess(design).total == 150
  expect assess(design).savings[2].total == 100
  expect assess(design.without("second lens")).total == 50
}

fn one_phone(licenses: [License]) -> Design {
  Design { ..phone(licenses), sales: [sale("VN", "US", 1)] }
}

test "the largest total is accepted, and a millionth more is refused" {
  steady = flat_license("Steady", ["ois"], largest_amount)
  expect assess(one_phone([steady])).per_device == largest_amount
  expect savings_per_device(one_phone([steady])) == [0, largest_amount, 0]
  expect assess(one_phone([steady, flat_license("Sharp", ["af"], 0.000001)])) fails TooLarge {}
}

test "fees that we don't pay, and prices that aren't a base, can't be too large" {
  var design = one_phone([
    flat_license("Struck out", ["ois"], largest_amount),
    flat_license("Both", ["af", "ois"], 1),
    flat_license("Unused", ["hdr"], largest_amount),
  ])

  design.components[0].price = largest_amount
  expect assess(design).total == 1
}

test "a sum on the way to a total has to fit too" {
  var capped = License { ..flat_license("Both", ["ois"], largest_amount), cap: 2 }
  expect assess(one_phone([capped])).total == 2
  capped.fees.push(Fee { rights: ["af"], price: :percent_of_module(1) })
  expect assess(one_phone([capped])) fails TooLarge {}

  var dear_module = one_phone([License { ..capped, fees: capped.fees[1..] }])
  expect assess(dear_module).total == 0.3
  dear_module.components[0].price = largest_amount
  expect assess(dear_module) fails TooLarge {}

  var stacked =
    one_phone([flat_license("Steady", ["ois"], largest_amount), flat_license("Sharp", ["af"], 1)])
  stacked.reductions = [Reduction { license: "Steady", relief: :ceiling(5) }]
  expect assess(stacked) fails TooLarge {}
}

test "the total without a feature has to fit too" {
  var design =
    one_phone([flat_license("Steady", ["ois"], largest_amount), flat_license("Sharp", ["af"], 1)])
  design.reductions = [Reduction { license: "Steady", relief: :percent_off(100) }]
  expect savings_per_device(design) == [-9_223_372_036_853.775807, 0, 0]
  design.sales[0].units = 2
  expect assess(design) fails TooLarge {}
}
