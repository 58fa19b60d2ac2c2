// These tests run the real main on a simulated machine.
import server/scenarios { CommandResult, run_command, start_command }

const example: Str = embed "../examples/phone.json"
const example_report: Str = embed "../examples/phone.txt"

fn with_tool(scene: fn()) {
  scenarios.run(main, autostart: false, files: [("phone.json", example)], scene)
}

test "the example's figures, worked out by hand" with scenarios {
  with_tool(() => {
    answer = json.parse(run_command("--json phone.json").stdout)

    // In US: 0.16 less 25%, then 0.42, then 1.00 less half of those two.
    expect answer.at("markets").item(0).at("per_device").json() == "1.270000"

    // In IN: 0.12, and 0.6282 less half of that, which stops at the floor of 0.60.
    expect answer.at("markets").item(1).at("per_device").json() == "0.720000"
    expect answer.at("per_device").json() == "0.940000"

    // Without the second lens, US pays 0.12 + 0.3084 and IN pays 0.12.
    expect answer.at("savings").item(2).at("total").json() == "3483200.000000"
  })
}

test "the JSON has every part of the assessment" with scenarios {
  with_tool(() => {
    answer = json.parse(run_command("--json phone.json").stdout)
    expect answer.at("devices").json() == "5000000"
    expect answer.at("total").json() == "4700000.000000"
    expect answer.at("savings").item(1).json()
      == `{"feature":"stabilization","total":433800.000000,"per_device":0.086760}`

    expect answer.at("accounts").item(1).json()
      == `{"license":"Imaging Pool","devices":2000000,"running":840000.000000,"discount":0.000000,`
        + `"adjustment":0.000000,"fixed_fee":0.000000,"total":840000.000000}`

    india = json.parse(`
      {
        "sale": {"made_in": "IN", "sold_in": "IN", "units": 3000000, "device_price": 349.000000},
        "charges": [
          {"license": "Steadyshift", "position": 0,
            "pays_for": [{"right": "gyro control", "component": "actuator", "country": "IN"}],
            "fees": 0.120000, "floor": 0.000000,
            "regional_offered": 0.000000, "regional_discount": 0.000000,
            "cuts": [], "due": 0.120000},
          {"license": "Periscope", "position": 2,
            "pays_for": [{"right": "folded optics", "component": "tele lens", "country": "IN"}],
            "fees": 0.628200, "floor": 0.600000,
            "regional_offered": 0.000000, "regional_discount": 0.000000,
            "cuts": [{"step": 2, "offered": 0.060000, "taken": 0.028200}], "due": 0.600000}],
        "supplied": [
          {"right": "phase autofocus", "component": "sensor", "country": "IN"},
          {"right": "lens shift", "component": "actuator", "country": "IN"}],
        "unlicensed": [{"right": "image fusion", "component": "sensor", "country": "IN"}],
        "per_device": 0.720000,
        "total": 2160000.000000
      }
      `)

    expect answer.at("markets").item(1).json() == india.json()
  })
}

test "the example's report" with scenarios {
  with_tool(() => {
    expect run_command("phone.json") == CommandResult { stdout: example_report }
  })
}

// The example, with yearly terms for Periscope.
fn example_with(terms: Str) -> Text {
  example.replace(`"floor"`, `"yearly": ` + terms + `, "floor"`)
}

test "the example's figures with a maximum" {
  assessment = royalties.assess(Design.from_json(example_with(`{"maximum": 2000000}`)))
  expect (assessment.total, assessment.per_device) == (3_440_000, 0.688)
  expect assessment.savings.map(saving => saving.total) == [0, 676_800, 2_223_200]
}

test "yearly terms that are empty or out of reach change nothing" with scenarios {
  terms = each(`{}`, `{"tiers": []}`, `{"tiers": [{"above": 5000001, "percent_off": 50}]}`)
  with_tool(() => {
    expect run_command("", input: example_with(terms)) == CommandResult { stdout: example_report }
    expect run_command("--json", input: example_with(terms)) == run_command("--json phone.json")
  })
}

test "the JSON has each account's six figures, with 0 for those that aren't used" with scenarios {
  terms = `{"tiers": [{"above": 0, "percent_off": 10}], "maximum": 3000000, "fixed_fee": 7}`
  with_tool(() => {
    answer = json.parse(run_command("--json", input: example_with(terms)).stdout)

    // Periscope gets 0.073 off in US, and is already at its floor in IN.
    accounts = json.parse(`
      [
        {"license": "Steadyshift", "devices": 5000000, "running": 600000.000000,
          "discount": 0.000000, "adjustment": 0.000000, "fixed_fee": 0.000000,
          "total": 600000.000000},
        {"license": "Imaging Pool", "devices": 2000000, "running": 840000.000000,
          "discount": 0.000000, "adjustment": 0.000000, "fixed_fee": 0.000000,
          "total": 840000.000000},
        {"license": "Periscope", "devices": 5000000, "running": 3260000.000000,
          "discount": 146000.000000, "adjustment": -114000.000000, "fixed_fee": 7.000000,
          "total": 3000007.000000}
      ]
      `)

    expect answer.at("accounts").json() == accounts.json()
  })
}

// The example, with regional rates for Steadyshift.
fn example_at(rates: Str) -> Text {
  example.replace(`"name": "Steadyshift"`, `"name": "Steadyshift", "regional_rates": ` + rates)
}

test "the example's figures at half price in IN and CN" with scenarios {
  input = example_at(`[{"sold_in": ["IN", "CN"], "percent_off": 50}]`)
  with_tool(() => {
    answer = json.parse(run_command("--json", input: input).stdout)
    us = answer.at("markets").item(0)
    india = answer.at("markets").item(1)
    expect us.at("per_device").json() == "1.270000"
    expect india.at("per_device").json() == "0.660000"
    expect india.at("charges").item(0).at("regional_offered").json() == "0.060000"
    expect india.at("charges").item(0).at("regional_discount").json() == "0.060000"
    expect answer.at("total").json() == "4520000.000000"
    expect answer.at("per_device").json() == "0.904000"
    expect answer.at("savings").item(1).at("total").json() == "253800.000000"
  })
}

test "regional rates that are empty or take nothing off change nothing" with scenarios {
  input = example_at(
    each(
      `[]`,
      `[{"sold_in": [], "percent_off": 50}]`,
      `[{"sold_in": ["IN", "US"], "percent_off": 0}]`,
    )
  )

  with_tool(() => {
    expect run_command("", input: input) == CommandResult { stdout: example_report }
    expect run_command("--json", input: input) == run_command("--json phone.json")
  })
}

test "with no file, it reads standard input" with scenarios {
  with_tool(() => {
    expect run_command("", input: example) == run_command("phone.json")
  })
}

fn failure(exit_code: u8, message: Str) -> CommandResult {
  CommandResult { exit_code, stderr: "royalties: {message}\n" }
}

test "each failure has a message and an exit code, and prints no figures" with scenarios {
  with_tool(() => {
    expect run_command("x") == failure(2, `"x": no such file or folder`)
    expect run_command("", input: example.replace("699", "-699"))
      == failure(1, `"sales[0].device_price": must be at least 0`)
    expect run_command("", input: example.replace("0.60", "1.60"))
      == failure(1, "license 'Periscope' has a floor above its cap")
    expect run_command("", input: example_with(`{"minimum": 2, "maximum": 1}`))
      == failure(1, "license 'Periscope' has a minimum above its maximum")
    expect run_command("", input: example.replace(`["folded optics"]`, "[]"))
      == failure(1, "license 'Periscope' has a fee with no rights, which would never be charged")
    expect run_command("", input: example.replace(`["lens shift"], "t`, `["Lens Shift "], "t`))
      == failure(1, "one right is spelled both 'lens shift' and 'Lens Shift '")
    expect run_command("", input: example.replace("2000000", "20000000000000"))
      == failure(1, "a total is over 9.2 trillion in money, or 9.2 quintillion devices")
  })
}

test "a code that would match no country is refused, with advice" with scenarios {
  message = "license 'Imaging Pool' names 'EU', which isn't a country code: "
    + "list the countries one by one, and note that the United Kingdom is GB"
  with_tool(() => {
    expect run_command("", input: example.replace(`["US", "CN"]`, `["US", "EU"]`))
      == failure(1, message)
  })
}

test "a price or a relief with two bases is refused" with scenarios {
  two_prices =
    example.replace(`"percent_of_components": 5`, `"per_device": 0.4, "percent_of_device": 1`)
  two_reliefs = example.replace(`{"percent_off": 25}`, `{"ceiling": 0.6, "percent_off": 10}`)
  with_tool(() => {
    expect run_command("", input: two_prices)
      == failure(1, `"licenses[0].fees[0].price.per_device": isn't valid`)
    expect run_command("", input: two_reliefs)
      == failure(1, `"reductions[0].relief.ceiling": isn't valid`)
  })
}

test "damaged input is assessed or refused" (position: u16, new_byte: u8?) {
  var input = copy example.bytes
  index = Int(position) % input.size
  if new_byte is some(byte) { input[index] = byte } else { input.truncate(index) }
  _ = report.text(royalties.assess(Design.from_json(input))) catch _ { return }
}

test "a reader that goes away ends the tool with 141" with scenarios {
  with_tool(() => {
    process = start_command("phone.json")
    process.close_output()
    expect process.wait_for_exit(1m) == 141
  })
}
