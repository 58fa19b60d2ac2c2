# Reviews

## 2027-01-08, at f5c9ad5

**No bug was found.** This was tried on the built command, or from another project:

- 20,000 random designs against a throwaway model of README.md and NOTES.md, mixing overlaps, every
  price and relief, regional rates and yearly terms. The JSON and the report agreed on all of them,
  including 934 with a negative saving and 517 that are refused as too large.
- Over 100 odd inputs: exponents, extra places, nulls, repeated and unknown fields, control
  characters in names, the same design twice, and the command's own output.
- The example cut short at every byte, a link, a folder, a full disk and closed streams.
- README.md's sample caller, dropping features twice and in either order, and 5,000 tied licenses.
- Large designs, with up to 10,000 lines of sales or 2,000 rights in use.

### For the owner to decide

Each of these is as README.md or NOTES.md says, but could hurt. Amounts are per device.

1. **A regional rate stops at the floor** (the open question in NOTES.md). Half off 0.40 with a
   floor of 0.30 leaves 0.30. With a floor of 0.40 the line is just `A: 0.40`. Neither line says
   that the floor held the rate back, as a reduction's would.
2. **A rate of 100 percent can raise a bill.** A charges 0.10, and B charges 1.00 with 50 percent
   off when stacked. The bill is 0.60. With 99 percent off A it's 0.501, and with 100 it's 1.00.
3. **A region or a wrong country code is accepted, and matches nothing.** With half off 0.40 in "EU"
   and "UK", sales in DE and GB pay 0.40, with no warning. Regional rates invite that mistake.
4. **A misspelled right in a supplier's cover is paid for again.** If the supplier covers "x " and
   the feature uses "x", A is paid its 0.40 for x, with no warning.
5. **Rank decides who is paid, even where another license would add nothing.** A sells x for 0.40.
   B, listed second, sells x and y for 0.50 each, with a cap of 0.50. We use both and pay 0.90,
   though B alone would give us both for the 0.50 that it already gets.
6. **Very large designs are slow.** README.md's took 8 seconds, and 78 with heavy overlap, where it
   says about 50. With each reduction naming the other 149 licenses in `stacked_with`, which means
   the same as leaving it out, 8 seconds became 32. Those are single runs. A design of 15 features,
   20 licenses and 100 markets took 0.1 seconds.

The owner has already settled three more, which still behave as described: an offset ignores the
other license's yearly maximum, a dropped feature takes along a component that a kept one uses, and
50,000 dong on each of 200 million phones is refused as too large.
