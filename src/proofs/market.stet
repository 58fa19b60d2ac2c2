// Why a market's charges keep the rules on overlapping fees, and how its bill compares with one for
// other sales, or at other regional rates.
part of market

// What holds of the fees behind the covers holds of the charges that list them.
proof fn fees_of_charges(design: Design, covers: [Cover], charges: [Charge]) {
  require every charge in charges {
    charge.position < design.licenses.size and every need: Need {
      charge.pays_for.has(need) == covers.has(Cover { need, provider: :license(charge.position) })
    }
  }

  claim if overlaps.every_fee_is_needed(design, covers) {
    rules.strikes_out_by_rank(design, charges)
  }

  claim if overlaps.are_listed_by_rank(design, covers) { rules.lists_by_rank(design, charges) }

  prove every charge in charges {
    every need in charge.pays_for {
      covers.has(Cover { need, provider: :license(charge.position) })
    }
  }

  prove every charge in charges {
    every cover in covers {
      if cover.provider == :license(charge.position) { charge.pays_for.has(cover.need) }
    }
  }

  prove every charge in charges {
    every need: Need {
      if rules.is_covered_by(design, charge, need) {
        any cover in covers {
          cover.provider == :license(charge.position) and overlaps.also_covers(design, cover, need)
        }
      }
    }
  }
}

// What a device is charged doesn't depend on how many are sold, or on the other lines of sales.
pub proof fn charges_ignore_volume(design: Design, resold: Design, one: Sale, other: Sale) {
  require resold == Design { ..design, sales: resold.sales }

  claim if price(design, one) returns first and price(resold, other) returns second {
    if rules.is_same_market(one, other) { first.charges == second.charges }
  }
}

// Regional rates never change who is paid for what, and only change a bill if they list its country
// of sale.
pub proof fn compare_rerated(design: Design, rerated: Design, sale: Sale) {
  require rules.differ_only_in_rates(design, rerated)
  require rules.has_distinct_fees(design.licenses) and rules.has_sound_limits(design.licenses)

  claim if price(design, sale) returns before and price(rerated, sale) returns after {
    rules.pay_for_the_same(before.charges, after.charges)
  }

  claim if price(design, sale) returns before and price(rerated, sale) returns after {
    if rules.have_the_same_rates_in(sale.sold_in, design, rerated) { before == after }
  }

  coverage.covers_ignore_rates(design, rerated, sale)
  covers = coverage.covers(design, sale)
  if charges.charges(design, sale, covers) returns one
      and charges.charges(rerated, sale, covers) returns other {
    charges.charge_the_same_licenses(design, rerated, covers, one, other)
    if rules.have_the_same_rates_in(sale.sold_in, design, rerated) {
      prove every at, charge in one { charge == other[at] }
    }
  }
}
