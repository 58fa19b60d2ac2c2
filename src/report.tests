import json
import random
import ./design { Component, Country, License, Name, Reduction, RegionalRate, Use, Yearly }
import ./random_designs { regional_design_from }
import ./samples {
  camera, flat_license, license_a, lines_for_a, phone, sale, tier, tiered_license, us_pool,
}

expect figure(0) == "0.00"
expect figure(1200.5) == "1,200.50"
expect figure(-0.000125) == "-0.000125"

test "a fee that's raised to the floor says so" {
  design = phone([License { ..flat_license("Both", ["af", "ois"], 1), floor: 2 }])
  shown = text(royalties.assess(design))
  expect shown.contains("  Both: 2.00 (fees 1.00; raised to the floor of 2.00)\n")
  expect shown.ends_with("Royalties on 100 devices: 2.00 per device, 200.00 in all\n")
}

test "several reductions are shown in order, and a loss as a negative saving" {
  steady = License { ..flat_license("Steady", ["ois"], 5), floor: 1.75, cap: 4 }
  var design = phone([steady, flat_license("Sharp", ["af"], 0.5)])
  design.reductions = [
    Reduction { license: "Steady", relief: :percent_off(50) },
    Reduction { license: "Steady", relief: :ceiling(9) },
    Reduction { license: "Steady", relief: :offset_percent(100) },
  ]

  lines = text(royalties.assess(design)).lines().map(line => Text(line))
  expect lines[1]
    == "  Steady: 1.75 (fees 5.00; capped at 4.00; reduction 1 takes 2.00; "
      + "reduction 3 takes 0.25 and stops at the floor)"
  expect lines.has("  autofocus                -1.75  -175.00")
}

// Follows a printed working as a reader would. A step either sets the amount or takes some off.
fn followed(steps: Str) -> Money {
  var amount: Money = 0
  for step in steps.split(';') {
    digits = step.words().first_where(word => word.has('.')) else panic("a step has a figure")
    shown = json.decode<Money>(digits.trim_suffix(","))
    amount = if step.contains("discount") or step.contains("takes") {
      amount - shown
    } else {
      shown
    }
  }

  amount
}

test "a charge's printed working comes to what's due" (seed: u64) {
  markets = royalties.assess(regional_design_from(seed)).markets
  for charge in markets.flat_map(market => market.charges) {
    line = working(charge)
    (due, steps) = line.trim_suffix(")").cut_text(" (")
    expect due == figure(charge.due)
    expect (steps.map(followed) else charge.fees) == charge.due
  }
}

test "an account shows just the steps that change its amount" {
  license = license_a(0.10, Yearly { minimum: 250_000, fixed_fee: 50_000 })
  design = camera([license, us_pool()], [sale("US", "US", 3_000_000), sale("IN", "IN", 1_000_000)])
  section = "\n\nFor the year, by license\n"
    + "  A: 300,000.00 on 1,000,000 devices (running 100,000.00; "
    + "raised to the minimum of 250,000.00; fixed fee 50,000.00)\n"
    + "  P: 150,000.00 on 3,000,000 devices\n\nSaving"
  expect text(royalties.assess(design)).contains(section)
}

fn line_for(license: License, units: Size) -> Text {
  account_line(royalties.assess(camera([license], [sale("US", "US", units)])).accounts[0])
}

test "a volume discount is shown before the maximum" {
  expect line_for(tiered_license(), 200_000_000)
    == "A: 9,750,000.00 on 200,000,000 devices (running 40,000,000.00; "
      + "volume discount 19,520,000.00; held to the maximum of 9,750,000.00)"
}

test "a minimum or a maximum that's met exactly isn't a step" {
  expect line_for(license_a(2, Yearly { minimum: 2, maximum: 2 }), 1) == "A: 2.00 on 1 device"
}

test "a charge says when the floor stops a rate or a ceiling, but an account doesn't for a tier" {
  terms = Yearly { tiers: [tier(0, 10)], maximum: 500_000, fixed_fee: 20_000 }
  var license = License { ..license_a(0, terms), floor: 0.60, cap: 1 }
  license.fees[0].price = :percent_of_device(0.2)
  license.regional_rates = [RegionalRate { sold_in: ["IN"], percent_off: 50 }]
  var design = camera([license], [sale("IN", "IN", 1_000_000, price: 600)]).without("y")
  design.reductions = [Reduction { license: "A", relief: :ceiling(0.55) }]

  expect lines_for_a(design) == [
    "A: 0.60 (fees 1.20; capped at 1.00; regional discount 0.40, stopped at the floor; "
      + "reduction 1 takes 0.00 and stops at the floor)",
  ]
  expect account_line(royalties.assess(design).accounts[0])
    == "A: 520,000.00 on 1,000,000 devices (running 600,000.00; "
      + "held to the maximum of 500,000.00; fixed fee 20,000.00)"
}

test "with no accounts, there's no section for the year" {
  expect not text(royalties.assess(phone([]))).contains("For the year")
}

test "a name can't forge a line or steer the terminal" {
  name = "x\nRoyalties\u{1b}[2J"
  var design = phone([flat_license(name, [name], 1)])
  design.features[0].name = name
  design.features[0].uses[0].right = name
  shown = text(royalties.assess(design))
  expect not shown.contains("x\n") and not shown.contains("\u{1b}")
}

test "two rights that read alike each have their own line" {
  var design = phone([])
  design.components.push(Component { name: "sensor on wide", price: 1 })
  design.features[0].uses = [
    Use { right: "focus on sensor", component: "wide" },
    Use { right: "focus", component: "sensor on wide" },
  ]

  shown = text(royalties.assess(design))
  line = "    focus on sensor on wide, in VN and US"
  expect shown.lines().filter(each => each.contains("focus on")) == [line, line]
}

// These are made of the words that the report puts between names.
const confusing_names: List<Name> = ["a", "a on a", "a on", "on a", "a, in US", "a and a"]
const country_lists: List<List<Country>> = [["VN"], ["US"], ["VN", "US"]]

test "each right on a component has one line, with just its own countries" (seed: u64) {
  var rng = random.new(seed)
  var needs = List<Need>(), expected = ""
  for right in confusing_names {
    for component in confusing_names {
      if rng.below(2) == 0 { continue }
      countries = country_lists[rng.below(country_lists.size)]
      needs += countries.map(country => Need { right, component, country })
      expected.add("    {right} on {component}, in {countries.join(" and ")}\n")
    }
  }

  var shown = ""
  add_group(edit shown, "Heading", needs)
  expect shown == if needs.is_empty() { "" } else { "  Heading\n{expected}" }
}
