// The royalties on one line of sales, whose devices are all made and sold in the same countries.
import ./charges { Charge }
import ./coverage { Cover, Need }
import ./design { Design, Sale }
import ./money { Amount }
import ./overlaps
import ./rules
import ./stacking

part proofs/market

pub data Market {
  sale: Sale,
  charges: List<Charge>,
  supplied: List<Need>,    // covered by a supplier
  unlicensed: List<Need>,  // covered by nobody
  per_device: Amount,
  total: Amount,
}

pub fn price(design: Design, sale: Sale) -> Market {
  claim if succeeds { result.sale == sale }
  claim if succeeds { rules.pays_each_license_once(design, result.charges) }
  claim if succeeds { rules.pays_only_in_territory(design, sale, result.charges) }
  claim if succeeds { rules.pays_for_nothing_twice(design, result.charges) }
  claim if succeeds { rules.cuts_follow_order(design.reductions, result.charges) }
  claim if succeeds { rules.overlooks_nothing(design, result) }
  claim if succeeds { rules.misreports_nothing(design, result) }
  claim if succeeds { rules.lists_nothing_twice(result) }
  claim if succeeds and rules.has_distinct_fees(design.licenses) {
    rules.strikes_out_by_rank(design, result.charges)
      and rules.lists_by_rank(design, result.charges)
  }

  claim if succeeds and rules.has_sound_limits(design.licenses) {
    rules.charges_the_fees(design, sale, result.charges)
      and rules.stays_within_limits(design, result.charges)
      and rules.raises_no_royalty(design, sale, result.charges)
      and rules.stays_under_list_prices(design, result)
  }

  claim if succeeds and rules.has_distinct_names(design.licenses) {
    rules.makes_every_reduction(design.reductions, sale.device_price, result.charges)
      and rules.keeps_to_ceilings(design.reductions, sale.device_price, result.charges)
  }

  claim if succeeds { rules.adds_up(result) }
  claim if rules.is_sound(design) and rules.market_fits(design, sale) { succeeds }

  covers = coverage.covers(design, sale)
  unreduced = charges.charges(design, sale, covers)
  reduced = stacking.reduced(unreduced, design.reductions, sale.device_price)

  // A need has one provider, so it can't be in two charges.
  prove every charge in reduced {
    every need: Need {
      charge.pays_for.has(need) == covers.has(Cover { need, provider: :license(charge.position) })
    }
  }

  prove every cover in covers {
    if cover.provider is :license(_) {
      any charge in reduced { charge.pays_for.has(cover.need) }
    }
  }

  proof fees_of_charges(design, covers, reduced)
  per_device = money.total(reduced.map(charge => charge.due))
  Market {
    sale,
    charges: reduced,
    supplied: coverage.provided_by(covers, :supplier),
    unlicensed: coverage.provided_by(covers, :nobody),
    per_device,
    total: money.times(per_device, sale.units),
  }
}
