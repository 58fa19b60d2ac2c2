const source = `
  {
    "components": [{"name": "lens", "price": 2.5}],
    "features": [{"name": "zoom", "uses": [{"right": "fold", "component": "lens"}]}],
    "sales": [{"made_in": "VN", "sold_in": "US", "units": 10, "device_price": 400}],
    "licenses": [{"name": "Prism", "pool": true, "territory": {"countries": ["US"]},
      "cap": 0.000125, "fees": [{"rights": ["fold"], "price": {"percent_of_device": 0.25}}]}]
  }
  `

fn verdict_replacing(part: Str, replacement: Str) -> Text {
  _ = Design.from_json(source.replace(part, replacement)) catch e { return e.public_message() }
  "accepted"
}

test "a design is read exactly" {
  expect Design.from_json(source).licenses == [
    License {
      name: "Prism",
      is_pool: true,
      territory: :countries(["US"]),
      fees: [Fee { rights: ["fold"], price: :percent_of_device(0.25) }],
      cap: 0.000125,
    },
  ]
}

test "every kind of price and relief is read as the README spells it" {
  design = Design.from_json(`
    {
      "components": [], "features": [], "sales": [],
      "licenses": [{"name": "A", "territory": "worldwide", "components": [], "fees": [
        {"rights": [], "price": {"per_device": 1}},
        {"rights": [], "price": {"percent_of_device": 2}},
        {"rights": [], "price": {"percent_of_module": 3}},
        {"rights": [], "price": {"percent_of_components": 4}}]}],
      "reductions": [
        {"license": "A", "relief": {"ceiling_percent": 1}},
        {"license": "A", "relief": {"percent_off": 2}, "stacked_with": []},
        {"license": "A", "relief": {"ceiling": 3}, "stacked_with": ["B"]},
        {"license": "A", "relief": {"offset_percent": 4}}]
    }
    `)

  expect design.licenses[0].fees.map(fee => fee.price)
    == [:per_device(1), :percent_of_device(2), :percent_of_module(3), :percent_of_components(4)]

  // An empty list means none of them, and a missing one means all.
  expect design.licenses[0].components?.size == 0
  expect design.reductions == [
    Reduction { license: "A", stacked_with: none, relief: :ceiling_percent(1) },
    Reduction { license: "A", stacked_with: [], relief: :percent_off(2) },
    Reduction { license: "A", stacked_with: ["B"], relief: :ceiling(3) },
    Reduction { license: "A", stacked_with: none, relief: :offset_percent(4) },
  ]
}

test "yearly terms are read as the README spells them" {
  terms = `
    "yearly": {"tiers": [{"above": 0, "percent_off": 100}, {"above": 9, "percent_off": 2.5}],
      "minimum": 1, "maximum": 2, "fixed_fee": 3},
    "cap"
    `
  tiers = [Tier { above: 0, percent_off: 100 }, Tier { above: 9, percent_off: 2.5 }]
  expect Design.from_json(source.replace(`"cap"`, terms)).licenses[0].yearly
    == Yearly { tiers, minimum: 1, maximum: 2, fixed_fee: 3 }
}

test "a yearly term that's unknown or makes no sense is refused, with its place" {
  cases: List<(Text, Text)> = [
    (`{"minimun": 1}`, "minimun"),
    (`{"fixed_fee": -1}`, "fixed_fee"),
    (`{"tiers": [{"above": 1, "percent_off": 5, "below": 9}]}`, "tiers[0].below"),
    (`{"tiers": [{"above": -1, "percent_off": 5}]}`, "tiers[0].above"),
    (`{"tiers": [{"above": 1.5, "percent_off": 5}]}`, "tiers[0].above"),
    (`{"tiers": [{"above": 1, "percent_off": 101}]}`, "tiers[0].percent_off"),
  ]

  for (terms, place) in cases {
    expect verdict_replacing(`"cap"`, `"yearly": ` + terms + `, "cap"`)
      .starts_with("\"licenses[0].yearly.{place}\": ")
  }
}

test "a regional rate that's incomplete or makes no sense is refused, with its place" {
  cases: List<(Text, Text)> = [
    (`{"sold_in": ["IN"], "percent_off": 101}`, "percent_off"),
    (`{"sold_in": ["IN"], "percent_off": -1}`, "percent_off"),
    (`{"sold_in": ["IN"], "percent_off": 0.00001}`, "percent_off"),
    (`{"sold_in": ["in"], "percent_off": 50}`, "sold_in[0]"),
    (`{"percent_off": 50}`, "sold_in"),
    (`{"sold_in": ["IN"]}`, "percent_off"),
    (`{"sold_in": ["IN"], "percent_off": 50, "made_in": ["IN"]}`, "made_in"),
  ]

  for (rate, place) in cases {
    expect verdict_replacing(`"cap"`, `"regional_rates": [` + rate + `], "cap"`)
      .starts_with("\"licenses[0].regional_rates[0].{place}\": ")
  }
}

test "a term that's given twice is refused" {
  expect verdict_replacing(`"cap"`, `"cap": 9, "cap"`).starts_with(`"licenses[0].cap": `)
}

test "a value that makes no sense is refused, with its place" {
  expect verdict_replacing("2.5", "-2.5") == `"components[0].price": must be at least 0`
  expect verdict_replacing("0.25", "100.01")
    == `"licenses[0].fees[0].price.percent_of_device": must be 0 to 100`
  expect verdict_replacing("0.000125", "0.0001251").starts_with(`"licenses[0].cap": `)
  expect verdict_replacing("10", "-10") == `"sales[0].units": must be at least 0`
  expect verdict_replacing("VN", "vn")
    == `"sales[0].made_in": must be a country code of two capital letters`
  expect verdict_replacing("Prism", " ") == `"licenses[0].name": can't be blank`
  expect verdict_replacing("cap", "capp").starts_with(`"licenses[0].capp": `)
}

test "a territory is the world or some countries" {
  expect Territory.worldwide.includes("BR")
  expect Territory.countries(["US", "BR"]).includes("BR")
  expect not Territory.countries(["US"]).includes("BR")
  expect not Territory.countries([]).includes("BR")
}
