# Camera module royalty stack

This library works out the technology royalties on a phone camera design, and a small command drives
it. You describe the camera's components and features, a year's sales, and the terms of your
licenses. It tells you which licenses you pay, what they cost per device and for the year, and how
much you'd save by dropping each feature.

## A first run

This design, which is in [examples/small.json](examples/small.json), has three features and two
licenses. Each feature uses a *right*, which is the permission to use one technology.

```json
{
  "components": [
    {"name": "sensor", "price": 18,
     "supplier_covers": [{"rights": ["phase detection"], "territory": "worldwide"}]},
    {"name": "tele lens", "price": 9}
  ],
  "features": [
    {"name": "autofocus", "uses": [{"right": "phase detection", "component": "sensor"}]},
    {"name": "stabilization", "uses": [{"right": "sensor shift", "component": "sensor"}]},
    {"name": "zoom", "adds": ["tele lens"],
     "uses": [{"right": "folded optics", "component": "tele lens"}]}
  ],
  "sales": [{"made_in": "IN", "sold_in": "US", "units": 1000000, "device_price": 600}],
  "licenses": [
    {"name": "Steady", "territory": "worldwide",
     "fees": [{"rights": ["phase detection"], "price": {"per_device": 0.10}},
              {"rights": ["sensor shift"], "price": {"per_device": 0.40}}]},
    {"name": "Periscope", "territory": "worldwide", "cap": 1.00,
     "fees": [{"rights": ["folded optics"], "price": {"percent_of_device": 0.2}}]}
  ],
  "reductions": [{"license": "Periscope", "relief": {"offset_percent": 50}}]
}
```

In this folder, build the command and run it on the design:

```sh
stet build
tmp/main examples/small.json
```

It prints this report:

```text
Made in IN, sold in US: 1,000,000 devices at 600.00
  Steady: 0.40
    sensor shift on sensor, in IN and US
  Periscope: 0.80 (fees 1.20; capped at 1.00; reduction 1 takes 0.20)
    folded optics on tele lens, in IN and US
  Covered by suppliers
    phase detection on sensor, in IN and US
  Royalties: 1.20 per device, 1,200,000.00 in all

For the year, by license
  Steady: 400,000.00 on 1,000,000 devices
  Periscope: 800,000.00 on 1,000,000 devices

Saving from dropping  per device      in all
  autofocus                 0.00        0.00
  stabilization             0.20  200,000.00
  zoom                      0.80  800,000.00

Royalties on 1,000,000 devices: 1.20 per device, 1,200,000.00 in all
```

The sensor's supplier has already paid for phase detection, so Steady is paid only for sensor shift.
Periscope's 0.2 percent of the phone's price comes to 1.20, which its cap brings down to 1.00. The
reduction then deducts half of what Steady is paid. Dropping stabilization would save only 0.20,
because that deduction would go too.

[examples/phone.json](examples/phone.json) is a fuller design, and
[examples/phone.txt](examples/phone.txt) is its report. With `--json`, the command prints the same
figures as JSON. With no file, it reads the design from standard input.

The command exits with 1 if it refuses the design, 2 for a wrong option or a file that it can't
read, and 3 if it can't write its answer. If the reader of a pipe has gone, it exits with 141.

## Who is paid

A *market* is one line of sales: some devices that are made in one country, and sold in one country
at one price. Each market gets its own bill.

A device needs each right on each component where a feature uses it, both in the country where it's
made and in the country where it's sold. Cover in one doesn't carry over to the other. A component's
supplier may have covered the right already. Otherwise we get it from a license, which offers rights
in its territory for one or more *fees*. A right that nobody offers in a country is reported as
unlicensed, and adds no cost. That isn't an error, since there may be no patent there.

When several licenses offer the same right, their *rank* decides whose fee is due. A *pool* is a
license for several owners' patents, which you mark with `"pool": true`. Pools rank above other
licenses, and after that the one listed first ranks higher. Price plays no part, so the bill may not
be the cheapest possible.

One fee can buy several rights, so the fees that are due may still overlap. From the lowest rank to
the highest, a fee is *struck out*, and so isn't paid, if the others that are left cover all that we
need from it.

## A design

A design is a JSON object with these lists. Fields marked `?` are optional.

| List | Each has |
|-|-|
| `components` | `name`, `price`, and `supplier_covers?`, each with `rights` and a `territory` |
| `features` | `name`, `adds?` (components that go if it's dropped), and `uses?`, each a `right` on a `component` |
| `sales` | `made_in`, `sold_in`, `units` and `device_price` |
| `licenses` | `name`, `territory`, `fees`, `pool?`, `components?` (all by default), `floor?`, `cap?`, `regional_rates?` and `yearly?` |
| `reductions?` | `license`, `relief`, and `stacked_with?` (all other licenses by default) |

A feature should add each component that it can't do without. A component goes with the last feature
that adds it, even if a feature that's kept still uses a right on it.

A territory is `"worldwide"` or `{"countries": ["US", "CN"]}`. A fee has `rights` and one `price`
per device for any or all of them, such as `{"per_device": 0.12}`:

| Price | Means |
|-|-|
| `per_device` | a fixed amount |
| `percent_of_device` | a share of the device's price in that market |
| `percent_of_module` | a share of the price of all the components |
| `percent_of_components` | a share of the price of the components on which the fee's rights are left to pay for |

A license's fees are added up, and brought within its `floor` and `cap`, which are the least and the
most that it charges per device. Next comes any regional rate, which is a discount on the devices
that are sold in some countries:

    "regional_rates": [{"sold_in": ["IN", "CN"], "percent_off": 50}]

A market gets the first rate that lists its country of sale, even one of 0 percent, and no other,
wherever the device is made. Either list may be empty. The percentage comes off after the cap,
whether or not another license is paid, and **stops at the floor**.

A *charge* is what one license costs on one device. Its `regional_discount` is the amount that the
rate took off. If that's more than 0, the report shows it before any reductions, as in
`A: 0.20 (fees 0.40; regional discount 0.20)`. Its `regional_offered` is what the rate would take
off if it didn't stop at the floor, or 0 with no rate. When that's more than the discount, the
report says so, even if nothing was taken off:
`A: 0.40 (fees 0.40; regional discount 0.00, stopped at the floor)`.

Royalties are *stacked* when several are paid on one device, and a *reduction* lowers one license's
royalty in view of the others. The reductions come after the regional rates, in the order listed.
Each sees what the earlier ones left, and stops at the floor. Its `relief` says how much comes off.
A ceiling applies whenever its license is charged, even alone. The other two reliefs need a license
that it's stacked with to still cost something:

| Relief | Means |
|-|-|
| `percent_off` | takes a share off this license's royalty |
| `offset_percent` | deducts a share of the others' royalties |
| `ceiling` | lowers this royalty until it and the others come to no more than an amount |
| `ceiling_percent` | the same, up to a share of the device's price |

## The year

A design's sales are one year's. Each license that's charged for at least one device, even at 0.00,
gets an *account*, which says what it costs for the year. Any other costs nothing. A license's
`yearly` may have these terms, which are applied in this order:

| Term | Means |
|-|-|
| `tiers` | volume discounts, of which each takes its `percent_off` the license's devices beyond its `above`, up to and including the next tier's. `above` has to rise. Every tier has the same mix of markets, and stops at the floor |
| `minimum`, `maximum` | limits on the year's royalties after that discount, which outrank the floor and the cap |
| `fixed_fee` | an amount that's added last |

    "yearly": {"tiers": [{"above": 5000000, "percent_off": 50}], "maximum": 9750000}

The `accounts` are in the order of the licenses. Each has `license`, `devices` (the units of the
markets where it's charged), `running` (what those markets' bills charge), `discount`, `adjustment`
(what the minimum adds, or negative for a maximum), `fixed_fee` and `total`. The design's total is
their sum, and a saving settles the year again without the feature.

**Yearly terms come after the markets' bills.** They change neither who is paid nor what a stacking
reduction sees. So an offset deducts a share of another license's royalty as it's billed per device,
even if that license's maximum means that we pay far less.

[NOTES.md](NOTES.md) has the smaller rules, such as exactly what a fee covers and how a discount is
rounded.

## Designs that are refused

A design is refused if it has any of these mistakes. If it has several, only one is reported.

- It has an unknown field, or sells no devices.
- Two components, two features or two licenses have the same name.
- It refers to a component or a license that isn't there, or stacks a license with itself.
- A license lists a right twice, or has a floor above its cap, a yearly minimum above its maximum,
  or tiers whose `above` doesn't strictly rise.

These three slips are refused too, because they would silently change the bill:

- **A fee with no rights**, which could never be charged. The message names its license. A license
  may have `"fees": []`, and then isn't charged.
- **One right in two spellings** that differ only in the case of the letters A to Z, in spaces at
  either end, or both, anywhere in the features' uses, the suppliers' covers and the fees. The
  message shows both. **Other misspellings go unnoticed:** "lens-shift" is a different right from
  "lens shift", so a supplier's cover for one doesn't stop us paying for the other.
- **EU, EP, WO or UK as a country**, in a sale, a territory or a regional rate. List the countries
  one by one, and write GB for the United Kingdom. **Other wrong codes go unnoticed:** any other two
  capitals are accepted, and match only themselves.

## The library

`royalties.assess` takes a `Design` (src/design.stet), which you can build in code or read from
JSON, and returns an `Assessment` with the report's figures. It fails with a `validation.Mistake` if
the design has one of the mistakes or slips above, and with `money.TooLarge` if a total overflows.
`design.without(feature)` gives the design that a saving is measured against, which you can assess
too. Dropping an unknown feature changes nothing.

**Read a design with `Design.from_json`,** which is what refuses an unknown field. A plain
`json.decode<Design>` silently loses a misspelled one, so a license with `"Cap"` would have no cap.

To use it in another Stet project, run `stet add PATH/src camera/royalties` there, where PATH is
this folder. That gives you `camera/royalties`, and its modules `design`, `money`, `validation` and
`report`.

```stet
import io
import camera/royalties
import camera/royalties/design { Design }

fn main() {
  assessment = royalties.assess(Design.from_json(io.read_stdin()))
  Console.print("{assessment.per_device} per device")
  for saving in assessment.savings { Console.print("{saving.feature}: {saving.per_device}") }
}
```

## Limits

- **An empty list isn't the same as a missing one.** In a license's `components` or a reduction's
  `stacked_with`, an empty list means none, and a missing one means all.
- **A share of the module counts every component,** even one that a supplier covers or that's
  outside the license. To leave those out, use `percent_of_components`.
- **More cover from a supplier can raise a bill,** because rank decides who is paid. Say that a pool
  charges 1.00 for x, and B has one fee of 0.25 for x and y. If we use both rights, we pay only B.
  Once the supplier covers y, B's fee isn't due, and we pay the pool.
- **A price or a relief has just one basis.** With two, as in
  `{"per_device": 0.4, "percent_of_device": 1}`, the refusal only says that one "isn't valid".
- **An account's line doesn't say when the floor held back a volume tier.** It shows a smaller
  discount, or none.
- **Large designs are slow,** since every market is priced again for each feature. One with 50
  features, 150 licenses and 200 markets takes 5 to 10 seconds and about 75 MB, if each license has
  two rights of its own. If each also lists all the rights of those before it, that's about a minute
  and 100 MB. Giving every license 100 tiers adds about a second.
- **Time grows with the square of the rights used from one license.** With 10 features and 50
  markets, 1,250 rights from one pool took 2 seconds, and 5,000 took 28. Long `stacked_with` lists
  slow it too. The design with 150 licenses took four times as long when each one's reduction named
  the other 149.
- **`--help` exits with 101 if it's written to a full disk,** where a report would exit with 3.

## What's proved, and what's only tested

`stet prove` proves the rules below for every design that `assess` accepts. They're stated in
src/royalties.stet, in the terms of src/rules.stet and src/rules/. A rule that compares two designs
holds if both are accepted, since a change can make a design too large.

This is proved of who is paid in each market. A right here means a right on one component in one
country.

- Every right that the device uses is listed exactly once: as the supplier's if that covers it, or
  else under a license if any offers it, or else as unlicensed. Nothing else is listed.
- Each fee that we pay buys at least one right that we need, and that neither a supplier nor any
  other fee that we pay covers.
- No higher-ranked license offers that right. So a right that a pool offers is never the reason for
  paying an ordinary license, and of two fees that could each be struck out, the lower-ranked goes.
- A right is listed under the highest-ranked license that covers it with a fee that we pay.
- A license is charged at most once per device, and only if it provides a right that the device
  uses, in a country of manufacture or sale that's in its territory.
- Regional rates change neither which licenses are charged nor the rights listed under them.

This is proved of the amounts in each market's bill, to the millionth:

- The fees that we pay are those with a right listed under them, each counted once at its price. A
  share of components counts just the components on which its rights are listed.
- What's due for a license is those fees, brought within its floor and cap, less the regional
  discount and the reductions that are shown. It's never below the floor or above the cap, or more
  than it would be with no reductions.
- The regional discount is that of the first rate that lists the country of sale, taken after the
  cap and stopped at the floor. `regional_offered` is the same without that stop. With no such rate,
  both are 0.
- A regional rate changes no bill in a market whose country of sale it doesn't list.
- The reductions are made in the stated order, across all the licenses, and each sees what the
  earlier ones left. The bill shows exactly what each takes.
- A charged license with a ceiling, together with those that it's stacked with, costs no more than
  that ceiling, unless it's at its floor.
- A market's cost per device is the sum of its charges, and its total is that times its units.

This is proved of the year, to the millionth:

- There's one account for each license that's charged for a device, in the design's order, and none
  for any other. Its figures are worked out exactly as "The year" and NOTES.md say.
- No discount takes a license below its floor times its devices, though its yearly maximum can.
  Before its fixed fee, an account is within its minimum and maximum.
- Reordering the lines of sales, or splitting one line's units over two, changes no account.
- The design's total is the sum of its accounts, and its cost per device is the rounded average.
  With no yearly terms, that total is also the sum of the markets' bills.
- Each feature has one saving, which is what the total falls by without it, under these same rules.
  Its figure per device is the rounded average.
- A dropped feature takes along the components that it alone adds, and every mention of them, even
  another feature's use of a right on one. Nothing else in the design changes.

This is proved of which designs are accepted:

- `assess` fails with a `Mistake` exactly when the design has one that's listed under "Designs that
  are refused", other than an unknown field, which only JSON can have.
- It accepts any other design with at most 9.2 quintillion devices, if each of these is at most 9.2
  trillion:
  - the components' total price;
  - each license's fees per device, all added up, before its cap;
  - the royalties, per device and for the year, if every license were paid all its fees in every
    market, within its floor and cap. Take nothing off for regional rates, reductions, tiers or
    maximums, and add every minimum and fixed fee to the year's.
- It always ends, and doesn't panic, unless memory runs out.

The proofs start at a `Design` and stop at an `Assessment`, and they trust Stet's standard library.
These are only tested, by `stet test --scripts`:

- Reading and writing JSON, and the command's options and exit codes.
- The printed report, including when it says that the floor stopped a regional rate.
- Which mistake a refusal names, and its words.
- Whether a design that's beyond those sizes is accepted or refused as too large. If it's accepted,
  all of the above still holds.

In case a rule itself is misstated, the tests also use worked examples, and compare 2,000 random
designs with a separate plain model, with and without yearly terms and regional rates. They also try
the rules for who is paid on wrong bills, to see that those are refused. That an amount or a count
isn't negative, a percentage is 0 to 100, a name isn't blank and a country is two capitals is
checked as a design is read or built.
