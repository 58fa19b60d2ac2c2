import ./design { Fee, SupplierCover, Territory }
import ./samples { flat_license, phone, sale }

// What each license is charged on one device, before any reduction.
fn charged(design: Design, device: Sale = sale("VN", "US")) -> List<(Text, Amount)> {
  charges(design, device, coverage.covers(design, device)).map(each => (each.license, each.due))
}

fn steady_at(price: Price) -> License {
  License { name: "Steady", territory: :worldwide, fees: [Fee { rights: ["ois"], price }] }
}

fn supplying_ois(take design: Design, component: Name, territory: Territory) -> Design {
  for edit each in design.components {
    if each.name == component {
      each.supplier_covers = [SupplierCover { rights: ["ois"], territory }]
    }
  }

  design
}

test "each price base" {
  expect charged(phone([steady_at(:per_device(0.35))])) == [("Steady", 0.35)]
  expect charged(phone([steady_at(:percent_of_device(1))])) == [("Steady", 4)]
  expect charged(phone([steady_at(:percent_of_module(1))])) == [("Steady", 0.3)]
  expect charged(phone([steady_at(:percent_of_components(1))])) == [("Steady", 0.1)]
}

test "one fee buys two rights on two lenses in two countries" {
  expect charged(phone([flat_license("Both", ["af", "ois"], 1)])) == [("Both", 1)]
}

test "manufacture or sale in the territory is enough, and one of them is needed" {
  design = phone([License { ..steady_at(:per_device(1)), territory: :countries(["US", "CN"]) }])
  expect charged(design, sale("CN", "BR")) == [("Steady", 1)]
  expect charged(design, sale("VN", "US")) == [("Steady", 1)]
  expect charged(design, sale("CN", "US")) == [("Steady", 1)]
  expect charged(design, sale("VN", "BR")) == []
}

test "a component leaves the price base once it's covered in both countries" {
  design = phone([steady_at(:percent_of_components(1))])
  expect charged(supplying_ois(design, "tele", :worldwide)) == [("Steady", 0.04)]
  expect charged(supplying_ois(design, "tele", :countries(["VN"]))) == [("Steady", 0.1)]
}

test "a license with nothing left to provide costs nothing, even if it has a floor" {
  design = phone([License { ..steady_at(:per_device(1)), floor: 0.5 }])
  expect charged(supplying_ois(supplying_ois(design, "tele", :worldwide), "wide", :worldwide)) == []
}

test "a pool removes another license's fee for the same right, and leaves its other fees" {
  var direct = flat_license("Direct", ["ois"], 0.7)
  direct.fees.push(Fee { rights: ["af"], price: :per_device(0.2) })
  pool = License { ..flat_license("Pool", ["ois"], 0.5), is_pool: true }
  expect charged(phone([direct])) == [("Direct", 0.9)]
  expect charged(phone([direct, pool])) == [("Direct", 0.2), ("Pool", 0.5)]
}

test "the floor and the cap apply to the sum of a license's fees" {
  var license = License { ..steady_at(:percent_of_device(1)), floor: 2, cap: 5 }
  license.fees.push(Fee { rights: ["af"], price: :per_device(0.5) })
  design = phone([license])
  expect charged(design, sale("VN", "US", price: 100)) == [("Steady", 2)]
  expect charged(design, sale("VN", "US", price: 400)) == [("Steady", 4.5)]
  expect charged(design, sale("VN", "US", price: 480)) == [("Steady", 5)]
}
