# Notes

## Open questions about the spec

1. **What does a license cost when only some of its rights are covered elsewhere?** Its terms
   decide. A license has one or more fees, and each fee buys any or all of the rights that it lists.
   A fee is dropped once none of its rights is left to pay for, and is never prorated. To have the
   price fall right by right, give each right its own fee.
2. **Who is paid when several licenses grant the same right?** Nobody, if the supplier covers it.
   Otherwise the first pool in the list, and otherwise the first other license. The library doesn't
   search for the cheapest choice, so an earlier license is paid even if a later one, which is due
   for another right or country, would have granted its right too.
3. **Does cover in the country of manufacture carry over to the country of sale?** No. A device
   needs each right in both countries, and each is covered or paid for separately.
4. **What is "the stated order" of reductions?** The order of the design's `reductions` list. Each
   one sees the amounts that the ones before it left. They all come after floors and caps.

## Rules that must always hold

1. We never pay for a right that a supplier, a pool or another license already covers for that
   component and country.
2. We pay for a license only if its territory includes where the device is made or where it's sold.
3. We pay for a license once per device, however many features, components or countries need it.
4. A license that applies never costs less than its floor or more than its cap, whatever reduces it.
5. Reductions happen in the order that we stated, and never raise a royalty.
6. No right that we use is overlooked: it's covered, paid for or reported as unlicensed.
7. The totals add up, and a feature's saving is what the royalties really fall by without it.

## Other rules

- All money is in one currency, with up to six places. A percentage has up to four. More places are
  refused, and so is a total over about 9.2 trillion.
- An amount that's worked out from a percentage is rounded to the nearest millionth, with a half
  going up. Totals are exact from there. The overall cost and savings per device are averages,
  weighted by units and rounded to the nearest millionth.
- A license with nothing left to provide costs nothing, even if it has a floor.
- A right that nobody offers in a country is reported as unlicensed, and adds no cost. It isn't an
  error, since there may be no patent there.
- Names are compared exactly. Rights aren't declared, so a misspelled one is a different right.
- A country is any two capital letters. There are no regions, so "EU" doesn't include "DE".
- A component that no feature adds is always in the device. One that several add stays until the
  last of them is dropped. When it goes, so do other features' uses of rights on it.
- A saving counts royalties alone, and assumes the same device prices and sales. It's negative if
  dropping the feature loses a reduction that was worth more. Each feature is dropped on its own, so
  savings don't add up.
- A design is refused if it has an unknown field, two components, features or licenses of one name,
  a reference to a component or license that isn't there, a right listed twice in one license, a
  floor above its cap, a license stacked with itself, or no devices sold.
- In the JSON output, a charge's `position` counts the design's licenses from 0, and a cut's `step`
  counts its reductions from 1.
