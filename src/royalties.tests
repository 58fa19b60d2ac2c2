import ./coverage { Need }
import ./design { License, Reduction, Sale, SupplierCover }
import ./samples { flat_license, phone, sale }
import ./validation { Mistake }

test "the cost per device is weighted by each market's sales" {
  var design = phone([
    License { ..flat_license("Steady", ["ois"], 1), territory: :countries(["US"]) },
    flat_license("Sharp", ["af"], 0.5),
  ])
  design.sales = [sale("VN", "US"), Sale { ..sale("VN", "IN"), units: 200 }]

  assessment = assess(design)
  expect assessment.markets.map(each => (each.per_device, each.total)) == [(1.5, 150), (0.5, 100)]
  expect assessment.devices == 300
  expect assessment.total == 250
  expect assessment.per_device == 0.833333
}

test "a reduction starts from the capped royalty" {
  var design = phone([
    License { ..flat_license("Steady", ["ois"], 10), cap: 2 },
    flat_license("Sharp", ["af"], 0.5),
  ])
  design.reductions = [Reduction { license: "Steady", relief: :percent_off(50) }]
  expect assess(design).per_device == 1.5
}

test "what's supplied or unlicensed is reported, and costs nothing" {
  var design = phone([])
  design.sales = [sale("US", "US")]
  design.components[1].supplier_covers = [
    SupplierCover { rights: ["af", "ois"], territory: :worldwide },
  ]

  us = assess(design).markets[0]
  expect us.supplied.map(need => (need.right, need.component)) == [("af", "wide"), ("ois", "wide")]
  expect us.unlicensed == [Need { right: "ois", component: "tele", country: "US" }]
  expect us.total == 0
}

test "a design with a mistake isn't assessed" {
  license = flat_license("Steady", ["ois"], 1)
  expect assess(phone([license, license])) fails Mistake.repeated_name(:license, "Steady")
}

test "totals that are too large are refused" {
  var design = phone([flat_license("Steady", ["ois"], 5_000_000)])
  design.sales[0].units = 1_000_000
  expect assess(design).total == 5_000_000_000_000
  expect assess(Design { ..design, sales: design.sales + design.sales }) fails TooLarge {}

  most = Sale { ..sale("VN", "US"), units: Int.max_value() }
  expect assess(Design { ..phone([]), sales: [most, most] }) fails TooLarge {}
}
