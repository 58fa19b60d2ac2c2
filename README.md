# Camera module royalty stack

A library that totals the technology royalties on a phone camera design, and a small command that
drives it. It finds the licenses that apply in each market, strikes out the fees whose rights a
supplier or other fees already cover, and applies floors, caps and stacking reductions. It reports
the cost per device, and the saving from dropping each feature.

    stet build                             # writes tmp/main
    tmp/main examples/phone.json           # prints the report in examples/phone.txt
    tmp/main --json < examples/phone.json  # prints the same assessment as JSON

The command exits with 1 if it refuses the design, 2 for a wrong option or a file that it can't
read, and 3 if its output was lost.

## The library

`royalties.assess` takes a `Design` (src/design.stet), which you can build in code or read from
JSON. It fails with a `validation.Mistake` if the design contradicts itself, and with
`money.TooLarge` if a total overflows. From a file in src/:

```stet
import io
import ./design { Design }
import ./royalties

fn main() {
  assessment = royalties.assess(Design.from_json(io.read_stdin()))
  Console.print("{assessment.per_device} per device")
  for saving in assessment.savings { Console.print("{saving.feature}: {saving.per_device}") }
}
```

## A design

[examples/phone.json](examples/phone.json) is one to start from. Fields marked `?` are optional.

| List | Each has |
|-|-|
| `components` | `name`, `price`, and `supplier_covers?`, each with `rights` and a `territory` |
| `features` | `name`, `adds?` (components that go if it's dropped), and `uses?`, each a `right` on a `component` |
| `sales` | `made_in`, `sold_in`, `units` and `device_price` |
| `licenses` | `name`, `territory`, `fees`, `pool?`, `components?` (all by default), `floor?` and `cap?` |
| `reductions?` | `license`, `relief`, and `stacked_with?` (all other licenses by default) |

A territory is `"worldwide"` or `{"countries": ["US", "CN"]}`. A fee has `rights` and one `price`
per device for any or all of them, such as `{"per_device": 0.12}`:

| Price | Means |
|-|-|
| `per_device` | a fixed amount |
| `percent_of_device` | a share of the device's price in that market |
| `percent_of_module` | a share of the price of all the components |
| `percent_of_components` | a share of the price of the components on which the fee's rights are left to pay for |

A license's fees are added up, and brought within its floor and cap. Then the reductions are made,
in the order listed. Each lowers one license, if a license that it's stacked with still costs
something, and stops at the floor:

| Relief | Means |
|-|-|
| `percent_off` | takes a share off this license's royalty |
| `offset_percent` | deducts a share of the others' royalties |
| `ceiling` | lowers this royalty until it and the others come to no more than an amount |
| `ceiling_percent` | the same, up to a share of the device's price |

[NOTES.md](NOTES.md) says who is paid when licenses overlap, and has the smaller rules.

## What's proved, and what's only tested

For every design that `assess` accepts, this is proved of each market's bill (src/rules.stet):

- A right on a component in a country is never listed under two licenses, or under any license if
  the supplier covers it.
- Each fee with a right listed under it buys something that we need, and that neither a supplier nor
  any other such fee covers.
- Each of those fees is due by rank, so a right that a pool offers never makes an ordinary license's
  fee due. A right is listed under the highest-ranked license that covers it with one of them.
- A license is charged at most once per device, and only if it provides a right that the device
  uses, in a country of manufacture or sale that's in its territory.
- A license that's charged costs no less than its floor and no more than its cap. No reduction
  raises it, and its reductions are listed in the stated order.
- Every right that the device uses is listed: as the supplier's, under a license if any offers it,
  or else as unlicensed.
- The cost per device is the sum of the charges, the market's total is that times its units, and
  the design's total is the sum of its markets'.

The amounts of the fees and reductions are only tested, including that a license's price counts just
the fees and components with a right listed under them, and that each reduction sees what the
earlier ones left. So are the savings and the average cost. The tests use worked examples, and
compare 2,000 random designs with a separate plain model. Which designs are accepted, the JSON and
the printed report are only tested too.

A design with 50 features, 150 licenses and 200 markets takes 5 to 10 seconds and about 75 MB.
