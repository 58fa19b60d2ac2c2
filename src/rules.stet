// What must hold of the bills and the accounts. It calls nothing of the code that it judges.
import ./accounts { Account, Batch }
import ./charges { Charge }
import ./coverage { Need }
import ./design {
  Component, Country, Design, Feature, Fee, License, Name, Price, Reduction, RegionalRate, Relief,
  Sale, Territory, Tier, Yearly,
}
import ./market { Market }
import ./money { Money, Percent }
import ./royalties { Saving }

part rules/accounts
part rules/fees
part rules/reductions
part rules/regional_rates
part rules/savings
part rules/sizes
part rules/soundness
part rules/totals

// There's one bill for each line of sales, in the same order.
pub spec fn are_fair_bills(design: Design, markets: [Market]) -> Bool {
  markets.map(market => market.sale) == design.sales
    and every market in markets { is_fair(design, market) }
}

pub spec fn is_fair(design: Design, market: Market) -> Bool {
  pays_the_right_fees(design, market.sale, market.charges)
    and charges_the_fees(design, market.sale, market.charges)
    and stays_within_limits(design, market.charges)
    and cuts_follow_order(design.reductions, market.charges)
    and makes_every_reduction(design.reductions, market.sale.device_price, market.charges)
    and keeps_to_ceilings(design.reductions, market.sale.device_price, market.charges)
    and raises_no_royalty(design, market.sale, market.charges)
    and overlooks_nothing(design, market)
    and misreports_nothing(design, market)
    and lists_nothing_twice(market)
    and adds_up(market)
    and stays_under_list_prices(design, market)
}

pub spec fn pays_the_right_fees(design: Design, sale: Sale, charges: [Charge]) -> Bool {
  pays_each_license_once(design, charges)
    and pays_only_in_territory(design, sale, charges)
    and pays_for_nothing_twice(design, charges)
    and strikes_out_by_rank(design, charges)
    and lists_by_rank(design, charges)
}

pub spec fn pays_each_license_once(design: Design, charges: [Charge]) -> Bool {
  every at, charge in charges {
    design.licenses.get(charge.position)?.name == charge.license
      and every earlier in 0..at { charges[earlier].position < charge.position }
  }
}

// Each charge buys something that the device needs, in a country of manufacture or sale that's in
// the license's territory.
pub spec fn pays_only_in_territory(design: Design, sale: Sale, charges: [Charge]) -> Bool {
  every charge in charges {
    design.licenses.get(charge.position) is some(license)
      and charge.pays_for.size > 0
      and every need in charge.pays_for { is_needed(design, sale, need) and offers(license, need) }
  }
}

// What a charge buys isn't covered by the supplier or bought by another charge.
pub spec fn pays_for_nothing_twice(design: Design, charges: [Charge]) -> Bool {
  every charge in charges {
    every need in charge.pays_for {
      not comes_with_component(design, need) and every other in charges {
        other.position == charge.position or not other.pays_for.has(need)
      }
    }
  }
}

// We pay no spare fee, since each buys some need that no other charge's fees cover. Its license is
// also the first choice for that need. So a right that a pool offers never makes an ordinary
// license's fee due, and of two fees that could each be struck out, the lower-ranked goes.
pub spec fn strikes_out_by_rank(design: Design, charges: [Charge]) -> Bool {
  every charge in charges {
    design.licenses.get(charge.position) is some(license) and every bought in charge.pays_for {
      any need in charge.pays_for {
        has_one_fee_for(license, bought, need)
          and is_first_choice(design, charge.position, need)
          and every other in charges {
            other.position == charge.position or not is_covered_by(design, other, need)
          }
      }
    }
  }
}

// A need is listed under the highest-ranked license whose paid fees cover it.
pub spec fn lists_by_rank(design: Design, charges: [Charge]) -> Bool {
  every charge in charges {
    every need in charge.pays_for {
      every other in charges {
        not (is_covered_by(design, other, need)
          and outranks(design, other.position, charge.position))
      }
    }
  }
}

pub spec fn is_first_choice(design: Design, position: Int, need: Need) -> Bool {
  design.licenses.get(position) is some(license)
    and offers(license, need)
    and every at, other in design.licenses {
      not (offers(other, need) and outranks(design, at, position))
    }
}

// A pool goes before any other license, and after that the order of the list decides.
pub spec fn outranks(design: Design, one: Int, other: Int) -> Bool {
  design.licenses.get(one) is some(first)
    and design.licenses.get(other) is some(second)
    and if first.is_pool == second.is_pool { one < other } else { first.is_pool }
}

// A charge pays the fee for each need that's listed under it, and those fees may cover more.
pub spec fn is_covered_by(design: Design, charge: Charge, need: Need) -> Bool {
  design.licenses.get(charge.position) is some(license)
    and offers(license, need)
    and any bought in charge.pays_for { has_one_fee_for(license, bought, need) }
}

// A share of components counts as a separate fee for each component.
pub spec fn has_one_fee_for(license: License, one: Need, other: Need) -> Bool {
  any fee in license.fees {
    fee.rights.has(one.right)
      and fee.rights.has(other.right)
      and (fee.price is not :percent_of_components(_) or one.component == other.component)
  }
}

pub spec fn stays_within_limits(design: Design, charges: [Charge]) -> Bool {
  every charge in charges {
    design.licenses.get(charge.position) is some(license)
      and charge.due >= license.floor
      and if license.cap is some(cap) { charge.due <= cap }
  }
}

// Each cut comes from a reduction on that license, and from a later one than the cut before it.
pub spec fn cuts_follow_order(reductions: [Reduction], charges: [Charge]) -> Bool {
  every charge in charges {
    every at, cut in charge.cuts {
      reductions.get(cut.step - 1)?.license == charge.license
        and (at == 0 or charge.cuts[at - 1].step < cut.step)
    }
  }
}

// Each need is paid for, or else is truly reported as the supplier's or as nobody's.
pub spec fn overlooks_nothing(design: Design, market: Market) -> Bool {
  every need: Need {
    if is_needed(design, market.sale, need) {
      if comes_with_component(design, need) {
        market.supplied.has(need)
      } else if any license in design.licenses { offers(license, need) } {
        any charge in market.charges { charge.pays_for.has(need) }
      } else {
        market.unlicensed.has(need)
      }
    }
  }
}

// Whatever is reported as the supplier's or as nobody's is needed, and really is so.
pub spec fn misreports_nothing(design: Design, market: Market) -> Bool {
  (every need in market.supplied {
    is_needed(design, market.sale, need) and comes_with_component(design, need)
  })
    and every need in market.unlicensed {
      is_needed(design, market.sale, need)
        and not comes_with_component(design, need)
        and every license in design.licenses { not offers(license, need) }
    }
}

// No list repeats a need, and a need is only ever one of paid for, supplied and unlicensed.
pub spec fn lists_nothing_twice(market: Market) -> Bool {
  has_no_repeat(market.supplied)
    and has_no_repeat(market.unlicensed)
    and (every need in market.supplied { not market.unlicensed.has(need) })
    and every charge in market.charges {
      has_no_repeat(charge.pays_for) and every need in charge.pays_for {
        not market.supplied.has(need) and not market.unlicensed.has(need)
      }
    }
}

pub spec fn has_no_repeat<T: Exact + Equal>(items: [T]) -> Bool {
  every at, item in items {
    every earlier in 0..at { items[earlier] != item }
  }
}

pub spec fn is_needed(design: Design, sale: Sale, need: Need) -> Bool {
  (need.country == sale.made_in or need.country == sale.sold_in)
    and any feature in design.features {
      any use in feature.uses { use.right == need.right and use.component == need.component }
    }
}

pub spec fn comes_with_component(design: Design, need: Need) -> Bool {
  any component in design.components {
    component.name == need.component and any cover in component.supplier_covers {
      cover.rights.has(need.right) and is_inside(need.country, cover.territory)
    }
  }
}

pub spec fn offers(license: License, need: Need) -> Bool {
  is_inside(need.country, license.territory)
    and (if license.components is some(components) { components.has(need.component) })
    and any fee in license.fees { fee.rights.has(need.right) }
}

spec fn is_inside(country: Country, territory: Territory) -> Bool {
  if territory is :countries(countries) { countries.has(country) }
}
