# Camera module royalty stack

A library that totals the technology royalties on a phone camera design, and a small command that
drives it. It finds the licenses that apply in each market, strikes out the fees whose rights a
supplier or other fees already cover, and applies floors, caps, regional rates and stacking
reductions. Then it settles each license for the year. It reports those accounts, the cost per
device, and the saving from dropping each feature.

    stet build                             # writes tmp/main
    tmp/main examples/phone.json           # prints the report in examples/phone.txt
    tmp/main --json < examples/phone.json  # prints the same assessment as JSON

The command exits with 1 if it refuses the design, 2 for a wrong option or a file that it can't
read, and 3 if it can't write the assessment. If the reader of a pipe has gone, it exits with 141.

## The library

`royalties.assess` takes a `Design` (src/design.stet), which you can build in code or read from
JSON. It fails with a `validation.Mistake` if the design contradicts itself or has one of the slips
below, and with `money.TooLarge` if a total overflows. `design.without(feature)` gives the design
that a saving is measured against, which you can assess too. Dropping an unknown feature changes
nothing.

To use it in another Stet project, run `stet add PATH/src camera/royalties` there, where PATH is
this folder. That gives you `camera/royalties`, and its modules `design`, `money`, `validation` and
`report`.

```stet
import io
import camera/royalties
import camera/royalties/design { Design }

fn main() {
  assessment = royalties.assess(Design.from_json(io.read_stdin()))
  Console.print("{assessment.per_device} per device")
  for saving in assessment.savings { Console.print("{saving.feature}: {saving.per_device}") }
}
```

## A design

[examples/phone.json](examples/phone.json) is one to start from. Fields marked `?` are optional.

| List | Each has |
|-|-|
| `components` | `name`, `price`, and `supplier_covers?`, each with `rights` and a `territory` |
| `features` | `name`, `adds?` (components that go if it's dropped), and `uses?`, each a `right` on a `component` |
| `sales` | `made_in`, `sold_in`, `units` and `device_price` |
| `licenses` | `name`, `territory`, `fees`, `pool?`, `components?` (all by default), `floor?`, `cap?`, `regional_rates?` and `yearly?` |
| `reductions?` | `license`, `relief`, and `stacked_with?` (all other licenses by default) |

A feature should add each component that it can't do without. A component goes with the last feature
that adds it, even if a feature that's kept still uses a right on it.

A territory is `"worldwide"` or `{"countries": ["US", "CN"]}`. A fee has `rights` and one `price`
per device for any or all of them, such as `{"per_device": 0.12}`:

| Price | Means |
|-|-|
| `per_device` | a fixed amount |
| `percent_of_device` | a share of the device's price in that market |
| `percent_of_module` | a share of the price of all the components |
| `percent_of_components` | a share of the price of the components on which the fee's rights are left to pay for |

A license's fees are added up, and brought within its floor and cap. Next comes any regional rate:

    "regional_rates": [{"sold_in": ["IN", "CN"], "percent_off": 50}]

A market gets the first rate that lists its country of sale, and no other, wherever the device is
made. Either list may be empty. The percentage comes off after the cap, whether or not another
license is paid, and **stops at the floor**. A charge's `regional_discount` is the amount taken off
per device, or 0. The report shows it as `A: 0.20 (fees 0.40; regional discount 0.20)`.

Its `regional_offered` is what the rate would take off if it didn't stop at the floor, or 0 with no
rate. When that's more than the discount, the report says so, even if nothing was taken off:
`A: 0.40 (fees 0.40; regional discount 0.00, stopped at the floor)`.

Then the reductions are made on what's left, in the order listed. Each lowers one license, and
stops at the floor. A ceiling applies whenever its license is charged, even alone. The other two
reliefs need a license that it's stacked with to still cost something:

| Relief | Means |
|-|-|
| `percent_off` | takes a share off this license's royalty |
| `offset_percent` | deducts a share of the others' royalties |
| `ceiling` | lowers this royalty until it and the others come to no more than an amount |
| `ceiling_percent` | the same, up to a share of the device's price |

## Slips that are refused

These would silently change the bill, so a design that has one is refused. NOTES.md lists the other
reasons.

- **A fee with no rights**, which could never be charged. The message names its license. A license
  may have `"fees": []`, and then isn't charged.
- **One right in two spellings** that differ only in the case of the letters A to Z, in spaces at
  either end, or both, anywhere in the features' uses, the suppliers' covers and the fees. The
  message shows both. **Other misspellings go unnoticed:** "lens-shift" is a different right from
  "lens shift", so a supplier's cover for one doesn't stop us paying for the other.
- **EU, EP, WO or UK as a country**, in a sale, a territory or a regional rate. List the countries
  one by one, and write GB for the United Kingdom. **Other wrong codes go unnoticed:** any other two
  capitals are accepted, and match only themselves.

## The year

A design's sales are one year's. Each license that's charged for at least one device, even at 0.00,
gets an account. Any other costs nothing. A license's `yearly` may have these, applied in this
order:

| Term | Means |
|-|-|
| `tiers` | a list, in which each takes its `percent_off` the license's devices beyond its `above`, up to and including the next tier's. `above` has to rise. Every tier has the same mix of markets, and stops at the floor |
| `minimum`, `maximum` | limits on the year's royalties after that discount, which outrank the floor and the cap |
| `fixed_fee` | an amount that's added last |

    "yearly": {"tiers": [{"above": 5000000, "percent_off": 50}], "maximum": 9750000}

The assessment's `accounts` are in the order of the licenses. Each has `license`, `devices`,
`running` (what the markets' bills charge), `discount`, `adjustment` (negative for a maximum),
`fixed_fee` and `total`. The design's total is their sum, and a saving settles the year again
without the feature.

**Yearly terms come after the markets' bills.** They change neither who is paid nor what a stacking
reduction sees. So an offset deducts a share of another license's royalty as it's billed per device,
even if that license's maximum means that we pay far less.

[NOTES.md](NOTES.md) says who is paid when licenses overlap and how a discount is rounded, and has
the smaller rules.

## What's proved, and what's only tested

These are claims on `assess`, in the terms of src/rules.stet and src/rules/. They hold for every
design that it accepts. A rule that compares two designs holds if both are accepted, since a change
can make a design too large.

This is proved of who is paid in each market. A right here means a right on one component in one
country. Pools rank above other licenses, and after that the one listed first ranks higher. Price
plays no part, so the bill may not be the cheapest possible.

- Every right that the device uses is listed exactly once: as the supplier's if that covers it, or
  else under a license if any offers it, or else as unlicensed. Nothing else is listed.
- Each fee that we pay buys at least one right that we need, and that neither a supplier nor any
  other fee that we pay covers.
- No higher-ranked license offers that right. So a right that a pool offers is never the reason for
  paying an ordinary license, and of two fees that could each be struck out, the lower-ranked goes.
- A right is listed under the highest-ranked license that covers it with a fee that we pay.
- A license is charged at most once per device, and only if it provides a right that the device
  uses, in a country of manufacture or sale that's in its territory.
- Regional rates change neither which licenses are charged nor the rights listed under them.

This is proved of the amounts in each market's bill, to the millionth:

- The fees that we pay are those with a right listed under them, each counted once at its price. A
  share of components counts just the components on which its rights are listed.
- What's due for a license is those fees, brought within its floor and cap, less the regional
  discount and the reductions that are shown. It's never below the floor or above the cap, or more
  than it would be with no reductions.
- The regional discount is that of the first rate that lists the country of sale, taken after the
  cap and stopped at the floor. `regional_offered` is the same without that stop. With no such rate,
  both are 0.
- A regional rate changes no bill in a market whose country of sale it doesn't list.
- The reductions are made in the stated order, across all the licenses, and each sees what the
  earlier ones left. The bill shows exactly what each takes.
- A charged license with a ceiling, together with those that it's stacked with, costs no more than
  that ceiling, unless it's at its floor.
- A market's cost per device is the sum of its charges, and its total is that times its units.

This is proved of the year, to the millionth:

- There's one account for each license that's charged for a device, in the design's order, and none
  for any other. Its figures are worked out exactly as NOTES.md says.
- No discount takes a license below its floor times its devices, though its yearly maximum can.
  Before its fixed fee, an account is within its minimum and maximum.
- Reordering the lines of sales, or splitting one line's units over two, changes no account.
- The design's total is the sum of its accounts, and its cost per device is the rounded average.
  With no yearly terms, that total is also the sum of the markets' bills.
- Each feature has one saving, which is what the total falls by without it, under these same rules.
  Its figure per device is the rounded average.
- A dropped feature takes along the components that it alone adds, and every mention of them, even
  another feature's use of a right on one. Nothing else in the design changes.

This is proved of which designs are accepted:

- `assess` fails with a `Mistake` exactly when the design has one that NOTES.md lists, other than an
  unknown field, which only JSON can have.
- It accepts any other design with at most 9.2 quintillion devices, if each of these is at most 9.2
  trillion:
  - the components' total price;
  - each license's fees per device, all added up, before its cap;
  - the royalties, per device and for the year, if every license were paid all its fees in every
    market, within its floor and cap. Take nothing off for regional rates, reductions, tiers or
    maximums, and add every minimum and fixed fee to the year's.
- It always ends, and doesn't panic, unless memory runs out.

The proofs start at a `Design` and stop at an `Assessment`, and they trust Stet's standard library.
These are only tested:

- Reading and writing JSON, and the command's options and exit codes.
- The printed report, including when it says that the floor stopped a regional rate.
- Which mistake a refusal names, and its words.
- Whether a design that's beyond those sizes is accepted or refused as too large. If it's accepted,
  all of the above still holds.

In case a rule itself is misstated, the tests also use worked examples, and compare 2,000 random
designs with a separate plain model, with and without yearly terms and regional rates. They also try
the rules for who is paid on wrong bills, to see that those are refused. That an amount or a count
isn't negative, a percentage is 0 to 100, a name isn't blank and a country is two capitals is
checked as a design is read or built.

A design with 50 features, 150 licenses and 200 markets takes 5 to 10 seconds and about 75 MB, if
each license has two rights of its own. If each also lists all the rights of those before it, that's
about 50 seconds and 100 MB. Every market is priced again for each feature. Giving every license 100
tiers adds about a second.
