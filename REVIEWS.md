# Reviews

## 2027-01-08, at f5c9ad5

**No bug was found.** This was tried on the built command, or from another project:

- 20,000 random designs against a throwaway model of README.md and NOTES.md, mixing overlaps, every
  price and relief, regional rates and yearly terms. The JSON and the report agreed on all of them,
  including 934 with a negative saving and 517 that are refused as too large.
- Over 100 odd inputs: exponents, extra places, nulls, repeated and unknown fields, control
  characters in names, the same design twice, and the command's own output.
- The example cut short at every byte, a link, a folder, a full disk and closed streams.
- README.md's sample caller, dropping features twice and in either order, and 5,000 tied licenses.
- Large designs, with up to 10,000 lines of sales or 2,000 rights in use.

### For the owner to decide

Each of these is as README.md or NOTES.md says, but could hurt. Amounts are per device.

1. **A regional rate stops at the floor** (the open question in NOTES.md). Half off 0.40 with a
   floor of 0.30 leaves 0.30. With a floor of 0.40 the line is just `A: 0.40`. Neither line says
   that the floor held the rate back, as a reduction's would.
2. **A rate of 100 percent can raise a bill.** A charges 0.10, and B charges 1.00 with 50 percent
   off when stacked. The bill is 0.60. With 99 percent off A it's 0.501, and with 100 it's 1.00.
3. **A region or a wrong country code is accepted, and matches nothing.** With half off 0.40 in "EU"
   and "UK", sales in DE and GB pay 0.40, with no warning. Regional rates invite that mistake.
4. **A misspelled right in a supplier's cover is paid for again.** If the supplier covers "x " and
   the feature uses "x", A is paid its 0.40 for x, with no warning.
5. **Rank decides who is paid, even where another license would add nothing.** A sells x for 0.40.
   B, listed second, sells x and y for 0.50 each, with a cap of 0.50. We use both and pay 0.90,
   though B alone would give us both for the 0.50 that it already gets.
6. **Very large designs are slow.** README.md's took 8 seconds, and 78 with heavy overlap, where it
   says about 50. With each reduction naming the other 149 licenses in `stacked_with`, which means
   the same as leaving it out, 8 seconds became 32. Those are single runs. A design of 15 features,
   20 licenses and 100 markets took 0.1 seconds.

The owner has already settled three more, which still behave as described: an offset ignores the
other license's yearly maximum, a dropped feature takes along a component that a kept one uses, and
50,000 dong on each of 200 million phones is refused as too large.

## 2027-01-08, a second review, at 8539629

**No bug was found.** This one looked where the first didn't:

- From another project, 3,000 random designs, those left by dropping each feature, and the whole
  designs' assessments all came back from JSON unchanged. Assessing the smaller designs in
  concurrent tasks gave the reported savings.
- On those designs, none of these changed a charge, an account or a saving: shuffling fields and
  the lists whose order has no meaning, doubling uses, countries, covers, rates and `stacked_with`,
  listing the pools first, and adding a pool whose territory we don't reach.
- 10,000 one-byte edits of the example. Each was valid JSON and assessed, or refused in one line.
- About 100 odd forms, such as two cases in one price, territory or relief, numbers in quotes or of
  400 digits, escaped field names, a byte-order mark, UTF-16 and deep nesting.
- Wide, combining and right-to-left names in the report, odd options and file names, and input that
  pauses for 70 seconds.
- Reductions that meet, repeat or bring a license to nothing.
- 100,000 tiers, 50,000 reductions, 2,000 components, names of a megabyte, and the example with
  100,000 lines of sales. Each took under 2 seconds, though the last needed about 560 MB for JSON.

### For the owner to decide

These follow on from the six above. None breaks a stated rule, but each could hurt. Amounts are per
device, unless they're for the year.

7. **A ceiling does nothing when its license is the only one paid.** A charges 1.00, with a ceiling
   of 0.60. Beside B at 0.01, the bill is 0.60. Alone, it's 1.00, so dropping B's feature is shown
   as costing 0.40. If the contract's ceiling always binds, A needs a `cap` too.
8. **More cover from a supplier can raise the bill.** A pool sells x for 1.00, and B sells x and y
   in one fee of 0.25. We use both, and pay 0.25. Once the supplier covers y, we pay 1.00.
9. **A fee with no rights is accepted, and never charged.** A price in two parts for one right is
   refused as listing the right twice, which invites `"rights": []` on the second part. With 0.40
   for x and such a fee of 0.25, the bill is 0.40, with no warning.
10. **An empty list means the opposite of a missing one** in a license's `components` and in
    `stacked_with`. A pool at 0.10 with `"components": []` is passed over for a license at 0.40, and
    half off 1.00 with `"stacked_with": []` leaves 1.00. Nothing warns of either.
11. **A share of the module includes components that are covered, or outside the license.** At 1
    percent, with components at 10 and 90, we pay 1.00 even if the supplier covers the right on the
    one at 90, or the license names only the one at 10.
12. **A caller can bypass the check for unknown fields.** One who reads a design with
    `json.decode<Design>` loses a misspelled field silently: 0.40 with `"Cap": 0.1` costs 0.40.
    README.md's sample uses the right call, but doesn't say that it matters.
13. **Time grows with the square of the rights that we use from one license.** With one pool, one
    fee, 10 features and 50 markets, it took 2 seconds for 1,250 rights, 28 for 5,000, and 108 for
    10,000. Without the pool, that last design took 1.4. Those are single runs. It isn't counted as
    a bug, since rights here are technologies such as "lens shift". It would be one if you mean to
    list a large pool patent by patent.

## What the owner decided

The ticket "Hold a lone license to its ceiling, and stop four silent surprises" changed the answers
to points 1, 3, 4, 7 and 9, which are now as README.md says. A regional rate still stops at the
floor. The other points stand as the program answers them.
