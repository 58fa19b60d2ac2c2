const source = `
  {
    "components": [{"name": "lens", "price": 2.5}],
    "features": [{"name": "zoom", "uses": [{"right": "fold", "component": "lens"}]}],
    "sales": [{"made_in": "VN", "sold_in": "US", "units": 10, "device_price": 400}],
    "licenses": [{"name": "Prism", "pool": true, "territory": {"countries": ["US"]},
      "cap": 0.000125, "fees": [{"rights": ["fold"], "price": {"percent_of_device": 0.25}}]}]
  }
  `

fn refusal(part: Str, replacement: Str) -> Text {
  _ = Design.from_json(source.replace(part, replacement)) catch e { return e.public_message() }
  "accepted"
}

test "a design is read exactly" {
  expect Design.from_json(source).licenses == [
    License {
      name: "Prism",
      is_pool: true,
      territory: :countries(["US"]),
      fees: [Fee { rights: ["fold"], price: :percent_of_device(0.25) }],
      cap: 0.000125,
    },
  ]
}

test "a value that makes no sense is refused, with its place" {
  expect refusal("2.5", "-2.5") == `"components[0].price": must be at least 0`
  expect refusal("0.25", "100.01")
    == `"licenses[0].fees[0].price.percent_of_device": must be 0 to 100`
  expect refusal("0.000125", "0.0001251").starts_with(`"licenses[0].cap": `)
  expect refusal("10", "-10") == `"sales[0].units": must be at least 0`
  expect refusal("VN", "vn") == `"sales[0].made_in": must be a country code of two capital letters`
  expect refusal("Prism", " ") == `"licenses[0].name": can't be blank`
  expect refusal("cap", "capp").starts_with(`"licenses[0].capp": `)
}

test "a territory is the world or some countries" {
  expect Territory.worldwide.includes("BR")
  expect Territory.countries(["US", "BR"]).includes("BR")
  expect not Territory.countries(["US"]).includes("BR")
  expect not Territory.countries([]).includes("BR")
}
