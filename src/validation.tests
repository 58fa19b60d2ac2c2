import ./design { Fee }
import ./samples { flat_license, phone, tier, verdict }

fn verdict_after(change: fn(edit Design)) -> Text {
  var design = phone([flat_license("Steady", ["ois"], 1), flat_license("Sharp", ["af"], 1)])
  change(edit design)
  verdict(design)
}

test "a name stands for one thing" {
  expect verdict_after(d => d.components[2].name = "wide") == "two components are named 'wide'"
  expect verdict_after(d => d.features[2].name = "autofocus")
    == "two features are named 'autofocus'"
  expect verdict_after(d => d.licenses[1].name = "Steady") == "two licenses are named 'Steady'"
}

test "a component that's named has to exist" {
  expect verdict_after(d => d.features[2].adds = ["zoom"])
    == "feature 'second lens' names 'zoom', which isn't a component"
  expect verdict_after(d => d.features[0].uses[0].component = "Wide")
    == "feature 'autofocus' names 'Wide', which isn't a component"
  expect verdict_after(d => d.licenses[0].components = ["wide", "zoom"])
    == "license 'Steady' names 'zoom', which isn't a component"
}

test "a license has one price for a right" {
  second_fee = Fee { rights: ["af", "ois"], price: :percent_of_device(1) }
  expect verdict_after(d => d.licenses[0].fees.push(second_fee))
    == "license 'Steady' lists the right 'ois' twice"
}

test "a floor may equal its cap, but not exceed it" {
  license = License { ..flat_license("Steady", ["ois"], 1), cap: 2 }
  expect verdict_after(d => d.licenses[0] = License { ..license, floor: 2 }) == "accepted"
  expect verdict_after(d => d.licenses[0] = License { ..license, floor: 2.000001 })
    == "license 'Steady' has a floor above its cap"
}

test "a yearly minimum may equal its maximum, but not exceed it" {
  expect verdict_after(d => d.licenses[1].yearly = Yearly { minimum: 2, maximum: 2 }) == "accepted"
  expect verdict_after(d => d.licenses[1].yearly = Yearly { minimum: 2, maximum: 1 })
    == "license 'Sharp' has a minimum above its maximum"
}

test "each tier starts above the one before it" {
  message = "license 'Sharp' has tiers whose 'above' doesn't rise"
  expect verdict_after(d => d.licenses[1].yearly.tiers = [tier(10, 9), tier(11, 1)]) == "accepted"
  expect verdict_after(d => d.licenses[1].yearly.tiers = [tier(10, 1), tier(10, 2)]) == message
  expect verdict_after(d => d.licenses[1].yearly.tiers = [tier(10, 1), tier(5, 2)]) == message
  expect verdict_after(d => d.licenses[1].yearly.tiers = [tier(0, 1), tier(9, 2), tier(8, 3)])
    == message
}

test "a reduction names a license, and other licenses that it's stacked with" {
  valid = Reduction { license: "Steady", stacked_with: ["Sharp"], relief: :percent_off(10) }
  expect verdict_after(d => d.reductions = [valid]) == "accepted"
  expect verdict_after(d => d.reductions = [valid, Reduction { ..valid, license: "Stead" }])
    == "reduction 2 names 'Stead', which isn't a license"
  expect verdict_after(d => d.reductions = [Reduction { ..valid, stacked_with: ["Shar"] }])
    == "reduction 1 names 'Shar', which isn't a license"
  expect verdict_after(d => d.reductions = [Reduction { ..valid, license: "Sharp" }])
    == "license 'Sharp' can't be stacked with itself"
}

test "some device has to be sold" {
  message = "no devices are sold, so there's no cost per device"
  expect verdict_after(d => d.sales.clear()) == message
  expect verdict_after(d => d.sales[0].units = 0) == message
}

test "a fee has to have a right, though a license needn't have a fee" {
  message = "license 'Sharp' has a fee with no rights, which would never be charged"
  for_nothing = Fee { rights: [], price: :per_device(0.25) }
  expect verdict_after(d => d.licenses[1].fees.push(for_nothing)) == message
  expect verdict_after(d => d.licenses[1].fees = [for_nothing]) == message
  expect verdict_after(d => d.licenses[1].fees = []) == "accepted"
}
