# Notes

## Open questions about the spec

None.

## Rules that must always hold

1. We never pay for a right that a supplier, a pool or another license already covers for that
   component and country.
2. We pay for a license only if its territory includes where the device is made or where it's sold.
3. We pay for a license once per device, however many features, components or countries need it.
4. In a market's bill, a license that applies never costs less than its floor or more than its cap,
   whatever reduces it. For the year, its minimum and maximum outrank those.
5. Reductions happen in the order that we stated, and never raise a royalty.
6. No right that we use is overlooked: it's reported as just one of covered, paid for and
   unlicensed. No other right is reported.
7. Each market's bill adds up. The design's total is the sum of its accounts, and a feature's saving
   is what that total really falls by without it.
8. We never pay a fee when all that we need from it is covered by suppliers and by the other fees
   that we pay.
9. Every right that we need, and that a license offers, is covered by its supplier or by a fee that
   we pay.
10. A design is only refused for one of the reasons below.
11. Reordering the lines of sales, or splitting one line's units over two, never changes any account.
12. No discount takes a license below its floor times its devices.
13. Before its fixed fee, an account is within its minimum and maximum.
14. A license that no device is charged for costs nothing, whatever its minimum or fixed fee.
15. A regional rate changes no bill in a market whose country of sale it doesn't list.
16. A regional rate never changes which licenses are charged, or the rights listed under them.
17. A charge's working, with its regional discount and its reductions, comes to exactly what's due.
18. In every market's bill, a charged license with a ceiling, together with those that it's stacked
    with, costs no more than that ceiling, unless it's at its floor.
19. No accepted design has a fee without rights, or one right in two spellings that differ only in
    the case of the letters A to Z, in spaces at either end, or both.
20. The report says that the floor stopped a regional rate exactly when it did.

## Other rules

- When several licenses grant the same right, these steps decide who is paid. They add no fee, and
  don't search for the cheapest set.
  1. Each right that we need goes to the highest rank that offers it: the supplier, then pools, then
     other licenses, each in list order. That license's fee for the right is due.
  2. A fee that's due covers all its rights, in every country and on every component that its
     license allows. But a `percent_of_components` fee counts as one fee for each component that
     it's due on, and covers that component alone. Its amount is still rounded once.
  3. From the lowest rank to the highest, a fee is struck out if the others still standing,
     together, cover every right that we need from it. That goes for a pool's fee too.
  4. Each right is listed under the highest-ranked license with a standing fee that covers it. So a
     right that a pool offers may appear under an ordinary license, but never makes its fee due.
  5. Floors, caps, reductions and savings follow from the standing fees. A license with none costs
     nothing, even if it has a floor. It isn't listed, and earns no other license a reduction.
- A fee buys any or all of the rights that it lists, and is never prorated when some are covered
  elsewhere. To have the price fall right by right, give each right its own fee.
- A device needs each right both where it's made and where it's sold. Cover in the country of
  manufacture doesn't carry over to the country of sale.
- A market gets the first of a license's regional rates that lists its country of sale, even one of
  0 percent, and no other. The percentage comes off the royalty once that's within its floor and
  cap. The amount is rounded as usual, and stops at the floor. `regional_discount` is what was
  really taken off, and the report shows it, before any reductions, if it's more than 0 or the floor
  stopped it.
- A license that a regional rate brings to 0.00 is still charged and has an account. Like any that
  costs nothing, it earns no other license a `percent_off` or an offset, so a rate can raise a
  market's bill.
- Reductions are made in the order of the design's `reductions` list, after floors, caps and
  regional rates. Each one sees the amounts that the ones before it left.
- A design's sales are one year's. Yearly terms come after the markets' bills, and change nothing in
  them. Each license that's charged for at least one device has an account, in the design's order:
  1. Its devices are the units of the markets where it's charged, even at 0.00. Its running
     royalties are what's due in each, times the units.
  2. A tier holds those of its devices beyond `above`, up to and including the next tier's `above`.
     Devices in no tier get nothing off. A later tier may give less than an earlier one.
  3. Every tier has the same mix of markets. Its percentage comes off what's due per device in each
     market, rounded as usual, and stops at the floor. That's multiplied by the units and added up.
     The tier's discount is that sum, times its devices, over the license's, rounded down to a
     millionth.
  4. Running royalties less the tiers' discounts are brought within the minimum and maximum. That
     change is the adjustment.
  5. The fixed fee is added last.
- An account's line in the report shows only the steps that change its amount. With no accounts, the
  report has no section for them.
- All money is in one currency, with up to six places. A percentage has up to four. More places are
  refused, and so is a total over about 9.2 trillion. That includes a sum on the way to the answer,
  such as a license's fees before its cap, one market's bill, an account's running royalties before
  its maximum, or the total without a feature. It doesn't include the product that's divided to give
  a tier's discount, or the sum of all the markets' bills, which is no figure of the assessment.
- An amount that's worked out from a percentage is rounded to the nearest millionth, with a half
  going up. Totals are exact from there. The overall cost and savings per device are averages,
  weighted by units and rounded to the nearest millionth, with a half going away from zero.
- A right that nobody offers in a country is reported as unlicensed, and adds no cost. It isn't an
  error, since there may be no patent there.
- Names are compared exactly. Rights aren't declared, so a misspelled one is a different right,
  unless rule 19 refuses it. A space there is U+0020 alone, and not a tab or a no-break space.
- A country is any two capital letters but EU, EP, WO and UK. There are no regions.
- A component that no feature adds is always in the device. One that several add stays until the
  last of them is dropped. When it goes, so do other features' uses of rights on it, and licenses
  stop naming it. A license that named no other component is then for none.
- A saving counts what's paid for licenses alone, and settles the year again with the same device
  prices and sales. It's negative if dropping the feature loses a reduction or a volume discount
  that was worth more, or a fee that had struck out a dearer one. Each feature is dropped on its
  own, so savings don't add up.
- A design is refused if it has an unknown field, two components, features or licenses of one name,
  a reference to a component or license that isn't there, a right listed twice in one license, one
  right in two spellings (rule 19), a fee with no rights, a country given as EU, EP, WO or UK, a
  floor above its cap, a yearly minimum above its maximum, tiers whose `above` doesn't strictly
  rise, a license stacked with itself, or no devices sold.
- In the JSON output, a charge's `position` counts the design's licenses from 0, and a cut's `step`
  counts its reductions from 1.
