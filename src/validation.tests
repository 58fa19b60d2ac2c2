import ./design { Fee, Yearly }
import ./royalties
import ./samples { camera, flat_license, phone, sale, tier, verdict }

fn verdict_after(change: fn(edit Design)) -> Text {
  var design = phone([flat_license("Steady", ["ois"], 1), flat_license("Sharp", ["af"], 1)])
  change(edit design)
  verdict(design)
}

test "a name stands for one thing" {
  expect verdict_after(d => d.components[2].name = "wide") == "two components are named 'wide'"
  expect verdict_after(d => d.features[2].name = "autofocus")
    == "two features are named 'autofocus'"
  expect verdict_after(d => d.licenses[1].name = "Steady") == "two licenses are named 'Steady'"
}

test "a component that's named has to exist" {
  expect verdict_after(d => d.features[2].adds = ["zoom"])
    == "feature 'second lens' names 'zoom', which isn't a component"
  expect verdict_after(d => d.features[0].uses[0].component = "Wide")
    == "feature 'autofocus' names 'Wide', which isn't a component"
  expect verdict_after(d => d.licenses[0].components = ["wide", "zoom"])
    == "license 'Steady' names 'zoom', which isn't a component"
}

test "a license has one price for a right" {
  second_fee = Fee { rights: ["af", "ois"], price: :percent_of_device(1) }
  expect verdict_after(d => d.licenses[0].fees.push(second_fee))
    == "license 'Steady' lists the right 'ois' twice"
}

test "a floor may equal its cap, but not exceed it" {
  license = License { ..flat_license("Steady", ["ois"], 1), cap: 2 }
  expect verdict_after(d => d.licenses[0] = License { ..license, floor: 2 }) == "accepted"
  expect verdict_after(d => d.licenses[0] = License { ..license, floor: 2.000001 })
    == "license 'Steady' has a floor above its cap"
}

test "a yearly minimum may equal its maximum, but not exceed it" {
  expect verdict_after(d => d.licenses[1].yearly = Yearly { minimum: 2, maximum: 2 }) == "accepted"
  expect verdict_after(d => d.licenses[1].yearly = Yearly { minimum: 2, maximum: 1 })
    == "license 'Sharp' has a minimum above its maximum"
}

test "each tier starts above the one before it" {
  message = "license 'Sharp' has tiers whose 'above' doesn't rise"
  expect verdict_after(d => d.licenses[1].yearly.tiers = [tier(10, 9), tier(11, 1)]) == "accepted"
  expect verdict_after(d => d.licenses[1].yearly.tiers = [tier(10, 1), tier(10, 2)]) == message
  expect verdict_after(d => d.licenses[1].yearly.tiers = [tier(10, 1), tier(5, 2)]) == message
  expect verdict_after(d => d.licenses[1].yearly.tiers = [tier(0, 1), tier(9, 2), tier(8, 3)])
    == message
}

test "a reduction names a license, and other licenses that it's stacked with" {
  valid = Reduction { license: "Steady", stacked_with: ["Sharp"], relief: :percent_off(10) }
  expect verdict_after(d => d.reductions = [valid]) == "accepted"
  expect verdict_after(d => d.reductions = [valid, Reduction { ..valid, license: "Stead" }])
    == "reduction 2 names 'Stead', which isn't a license"
  expect verdict_after(d => d.reductions = [Reduction { ..valid, stacked_with: ["Shar"] }])
    == "reduction 1 names 'Shar', which isn't a license"
  expect verdict_after(d => d.reductions = [Reduction { ..valid, license: "Sharp" }])
    == "license 'Sharp' can't be stacked with itself"
}

test "some device has to be sold" {
  message = "no devices are sold, so there's no cost per device"
  expect verdict_after(d => d.sales.clear()) == message
  expect verdict_after(d => d.sales[0].units = 0) == message
}

test "a fee has to have a right, though a license needn't have a fee" {
  message = "license 'Sharp' has a fee with no rights, which would never be charged"
  for_nothing = Fee { rights: [], price: :per_device(0.25) }
  expect verdict_after(d => d.licenses[1].fees.push(for_nothing)) == message
  expect verdict_after(d => d.licenses[1].fees = [for_nothing]) == message
  expect verdict_after(d => d.licenses[1].fees = []) == "accepted"
}

test "mending each mistake as it's reported brings up the next" {
  var license = License { ..flat_license("A", ["X"], 0.40), floor: 2, cap: 1 }
  license.fees.push(Fee { rights: [], price: :per_device(0.25) })
  license.yearly = Yearly { minimum: 2, maximum: 1 }
  var design = camera([license], [sale("UK", "UK", 0, price: 600)]).without("y")

  expect validate(design) fails :floor_above_cap("A")
  design.licenses[0] = License { ..license, floor: 0, cap: none }
  expect validate(design) fails :minimum_above_maximum("A")
  design.licenses[0].yearly = Yearly {}
  expect validate(design) fails :fee_without_rights("A")
  design.licenses[0].fees.truncate(1)
  expect validate(design) fails :no_devices_sold
  design.sales[0].units = 1_000_000
  expect validate(design) fails :right_spelled_two_ways("x", "X")
  design.licenses[0].fees[0].rights = ["x"]
  expect validate(design) fails :not_a_country("UK", "line 1 of sales")
  design.sales = [sale("GB", "GB", 1_000_000, price: 600)]
  expect royalties.assess(design).total == 400_000
}

test "a license's mistakes come in a fixed order, and all before the next license's" {
  var first = License { ..flat_license("A", ["af", "af"], 1), floor: 2, cap: 1 }
  first.components = ["zoom"]
  first.fees.insert(0, Fee { rights: [], price: :per_device(1) })
  first.yearly = Yearly { tiers: [tier(9, 1), tier(8, 1)], minimum: 2, maximum: 1 }
  var design = phone([first, License { ..first, name: "B" }])

  expect validate(design) fails :floor_above_cap("A")
  design.licenses[0].cap = none
  expect validate(design) fails :unknown_name(:component, "zoom", "license 'A'")
  design.licenses[0].components = none
  expect validate(design) fails :right_priced_twice("A", "af")
  design.licenses[0].fees[1].rights = ["af"]
  expect validate(design) fails :minimum_above_maximum("A")
  design.licenses[0].yearly.maximum = none
  expect validate(design) fails :tiers_not_rising("A")
  design.licenses[0].yearly.tiers = []
  expect validate(design) fails :fee_without_rights("A")
  design.licenses[0].fees[0].rights = ["ois"]
  expect validate(design) fails :floor_above_cap("B")
}
