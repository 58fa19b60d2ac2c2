// Worked examples of licenses whose fees cover the same rights.
import ./design { Component, Design, Feature, Fee, License, Name, Reduction, Sale, Use }
import ./money { Percent }
import ./royalties
import ./samples { dues, flat_license, savings_per_device }

const shift = Use { right: "lens shift", component: "actuator" }
const prism_shift = Use { right: "lens shift", component: "prism" }

// One feature, stabilization, in a device that's made in CN and sold in US.
fn stabilized(uses: [Use], licenses: [License]) -> Design {
  Design {
    components: [
      Component { name: "actuator", price: 3.20 },
      Component { name: "prism", price: 5.00 },
    ],
    features: [Feature { name: "stabilization", uses }],
    sales: [Sale { made_in: "CN", sold_in: "US", units: 1_000_000, device_price: 500 }],
    licenses,
  }
}

fn with_second_lens(licenses: [License]) -> Design {
  var design = stabilized([shift], licenses)
  fusion = Use { right: "image fusion", component: "prism" }
  design.features.push(Feature { name: "second lens", uses: [fusion] })
  design
}

fn pool(license: License) -> License { License { ..license, is_pool: true } }

fn on_prism(license: License) -> License { License { ..license, components: ["prism"] } }

fn by_components(name: Name, rights: [Name], percent: Percent) -> License {
  fee = Fee { rights, price: :percent_of_components(percent) }
  License { name, territory: :worldwide, fees: [fee] }
}

fn home() -> License {
  License { ..flat_license("Home", ["lens shift"], 0.10), territory: :countries(["US"]) }
}

fn global() -> License { flat_license("Global", ["lens shift"], 0.25) }

// The licenses that a right is listed under, each with a country.
fn listing(design: Design, right: Name) -> List<Text> {
  royalties.assess(design).markets[0].charges.flat_map(charge => {
    needs = charge.pays_for.filter(need => need.right == right)
    needs.map(need => "{charge.license} in {need.country}")
  })
}

test "a fee that's owed for one country covers the other, in either order" {
  design =
    stabilized([shift], if each(true, false) { [home(), global()] } else { [global(), home()] })
  expect dues(design) == [("Global", 0.25)]
  expect listing(design, "lens shift") == ["Global in CN", "Global in US"]
}

test "a pool whose fee is struck out has no floor, and earns nobody a reduction" {
  var design = stabilized([shift], [License { ..pool(home()), floor: 0.15 }, global()])
  design.reductions = [
    Reduction { license: "Global", stacked_with: ["Home"], relief: :percent_off(20) },
  ]

  expect dues(design) == [("Global", 0.25)]
  expect royalties.assess(design).markets[0].charges[0].cuts == []
}

test "a fee that's owed for one right covers its others, and the savings follow" {
  design = with_second_lens([
    pool(flat_license("A", ["lens shift"], 0.10)),
    pool(flat_license("B", ["lens shift", "image fusion"], 0.25)),
  ])

  expect dues(design) == [("B", 0.25)]
  expect savings_per_device(design) == [0, 0.15]
}

test "a fee that isn't due covers nothing, though its license is paid" {
  var split = pool(flat_license("B", ["lens shift"], 0.20))
  split.fees.push(Fee { rights: ["image fusion"], price: :per_device(0.05) })
  design = with_second_lens([pool(flat_license("A", ["lens shift"], 0.10)), split])
  expect dues(design) == [("A", 0.10), ("B", 0.05)]
}

test "a fee that's struck out covers nothing" {
  uses = [shift, Use { ..shift, right: "gyro control" }, Use { ..shift, right: "image fusion" }]
  design = stabilized(uses, [
    flat_license("A", ["lens shift"], 0.10),
    flat_license("B", ["lens shift", "gyro control"], 0.20),
    flat_license("C", ["gyro control", "image fusion"], 0.30),
  ])

  expect dues(design) == [("A", 0.10), ("C", 0.30)]
  expect royalties.assess(design).per_device == 0.40
  expect listing(design, "gyro control") == ["C in CN", "C in US"]
}

test "a share of components covers only those that it's paid on" {
  design = stabilized(
    [shift, prism_shift],
    [on_prism(flat_license("A", ["lens shift"], 0.10)), by_components("B", ["lens shift"], 5)],
  )

  expect dues(design) == [("A", 0.10), ("B", 0.16)]
}

test "a share of components is struck out one component at a time" {
  design = stabilized(
    [shift, prism_shift, Use { right: "gyro control", component: "prism" }],
    [
      by_components("A", ["lens shift"], 5),
      on_prism(flat_license("B", ["lens shift", "gyro control"], 0.30)),
    ],
  )

  expect dues(design) == [("A", 0.16), ("B", 0.30)]
  expect royalties.assess(design).per_device == 0.46
}

test "two fees together strike out a third" {
  uses = ["a", "b", "c", "d"].map(right => Use { ..shift, right })
  design = stabilized(uses, [
    flat_license("A", ["a", "b"], 1),
    flat_license("B", ["a", "c"], 2),
    flat_license("C", ["b", "d"], 3),
  ])

  expect dues(design) == [("B", 2), ("C", 3)]
}

test "a pool's right may move to an ordinary license, but never makes its fee due" {
  licenses = [global(), pool(flat_license("Pool", ["lens shift"], 9))]
  expect dues(stabilized([shift], licenses)) == [("Pool", 9)]

  design = stabilized([shift], [global(), pool(home())])
  expect listing(design, "lens shift") == ["Global in CN", "Global in US"]
}

test "a right whose fee is struck out goes to the highest rank that's left" {
  uses = ["a", "b", "c"].map(right => Use { ..shift, right })
  design = stabilized(uses, [
    pool(flat_license("A", ["a"], 1)),
    flat_license("B", ["a", "b"], 2),
    pool(flat_license("C", ["a", "c"], 3)),
  ])

  expect dues(design) == [("B", 2), ("C", 3)]
  expect listing(design, "a") == ["C in CN", "C in US"]
}

test "a share of several components is rounded once" {
  var design = stabilized([shift, prism_shift], [by_components("A", ["lens shift"], 50)])
  for edit component in design.components { component.price = 0.000001 }
  expect dues(design) == [("A", 0.000001)]
}

test "dropping a feature can bring back a dearer fee, and so cost more" {
  design = with_second_lens([
    flat_license("A", ["lens shift"], 1),
    flat_license("B", ["lens shift", "image fusion"], 0.25),
  ])

  expect savings_per_device(design) == [0, -0.75]
}
