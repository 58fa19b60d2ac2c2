# Notes

## Rules that must always hold

1. We never pay again for a right that's already covered for that component and country. So we pay
   no fee when all that we need from it is covered by suppliers and by the other fees that we pay,
   whether to a pool or to another license.
2. We pay for a license only if its territory includes where the device is made or where it's sold.
3. We pay for a license once per device, however many features, components or countries need it.
4. Every right that we use is reported as just one of covered by its supplier, paid for and
   unlicensed, and it's only unlicensed if no license offers it. No other right is reported.
5. In a market's bill, a license that applies never costs less than its floor or more than its cap,
   whatever reduces it. For the year, no discount takes it below its floor times its devices.
6. Before its fixed fee, an account is within its minimum and maximum, which outrank the floor and
   the cap.
7. A license that no device is charged for costs nothing, whatever its minimum or fixed fee.
8. Reductions happen in the order that we stated, and never raise a royalty.
9. In every market's bill, a charged license with a ceiling, together with those that it's stacked
   with, costs no more than that ceiling, unless it's at its floor.
10. A regional rate never changes which licenses are charged, or the rights listed under them. It
    changes no bill in a market whose country of sale it doesn't list.
11. The report says that the floor stopped a regional rate exactly when it did.
12. A charge's working, with its regional discount and its reductions, comes to exactly what's due.
    Each market's bill adds up, the design's total is the sum of its accounts, and a feature's
    saving is what that total really falls by without it.
13. Reordering the lines of sales, or splitting one line's units over two, never changes any
    account.
14. A design is refused exactly when README.md or this page gives a reason to refuse it. So no
    accepted design has a fee without rights, or one right in two spellings that differ only in the
    case of the letters A to Z, in spaces at either end, or both.

## Other rules

- Each right that we need, and that its supplier doesn't cover, makes one fee due: that of the
  highest-ranked license that offers it. Striking out adds no fee, and can remove a pool's too.
- A fee that's due covers all its rights, in every country and on every component that its license
  allows. But a `percent_of_components` fee counts as one fee for each component that it's due on,
  and covers that component alone. Its amount is rounded once, for all of them together.
- A fee is never prorated when some of its rights are covered elsewhere. To have the price fall
  right by right, give each right its own fee.
- A right that a pool offers may be listed under an ordinary license, if the pool's fee is struck
  out.
- A license with no fee left to pay costs nothing, even if it has a floor. It isn't listed, and
  earns no other license a reduction.
- A license that a regional rate brings to 0.00 is still charged and has an account. Like any that
  costs nothing, it earns no other license a `percent_off` or an offset, so a rate can raise a
  market's bill.
- A tier's percentage comes off what's due per device in each market, rounded as usual, and stops at
  the floor. That's multiplied by the units and added up. The tier's discount is that sum, times its
  devices, over the license's, rounded down to a millionth.
- Devices in no tier get nothing off. A later tier may give less than an earlier one.
- An account's line in the report shows only the steps that change its amount. With no accounts, the
  report has no section for them.
- All money is in one currency, with up to six places. A percentage has up to four. More places are
  refused, and so is a total over about 9.2 trillion. That includes a sum on the way to the answer,
  such as a license's fees before its cap, one market's bill, an account's running royalties before
  its maximum, or the total without a feature. It doesn't include the product that's divided to give
  a tier's discount, or the sum of all the markets' bills, which is no figure of the assessment.
- An amount that's worked out from a percentage is rounded to the nearest millionth, with a half
  going up. Totals are exact from there. The overall cost and savings per device are averages,
  weighted by units and rounded to the nearest millionth, with a half going away from zero.
- Names are compared exactly, and rights aren't declared. In rule 14, a space is U+0020 alone, and
  not a tab or a no-break space.
- A component that no feature adds is always in the device. When one goes with a dropped feature, a
  license that named no other component is then for none.
- A saving counts what's paid for licenses alone, at the same device prices and sales. It's negative
  if dropping the feature loses a reduction or a volume discount that was worth more, or a fee that
  had struck out a dearer one. Each feature is dropped on its own, so savings don't add up.
- In the JSON output, a charge's `position` counts the design's licenses from 0, and a cut's `step`
  counts its reductions from 1.
