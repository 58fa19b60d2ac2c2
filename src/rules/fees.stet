// What a license costs before any reduction, in millionths.
part of rules

// What's due is the fees, brought within the floor and the cap, less the regional discount and what
// the cuts took.
pub spec fn charges_the_fees(design: Design, sale: Sale, charges: [Charge]) -> Bool {
  every charge in charges {
    design.licenses.get(charge.position) is some(license)
      and charge.fees.units == fees_for(license, charge.pays_for, design.components, sale)
      and charge.floor == license.floor
      and before_cuts(charge) + charge.regional_discount.units
        == limited(charge.fees.units, license)
      and before_cuts(charge) == royalty_in(sale.sold_in, charge.fees.units, license)
      and charge.regional_offered.units
        == rate_offered(sale.sold_in, limited(charge.fees.units, license), license)
  }
}

pub spec fn before_cuts(charge: Charge) -> Int {
  charge.due.units + charge.cuts.sum(cut => cut.taken.units)
}

// Only a fee that a listed need is under counts, so one that was struck out doesn't.
pub spec fn fees_for(license: License, listed: [Need], components: [Component], sale: Sale) -> Int {
  license.fees.sum(fee => cost_of_fee(fee, listed, components, sale))
}

pub spec fn cost_of_fee(fee: Fee, listed: [Need], components: [Component], sale: Sale) -> Int {
  bought = listed.filter(need => fee.rights.has(need.right))
  if bought.is_empty() { 0 } else { cost_at(fee.price, bought, components, sale) }
}

// The needs that a fee buys only matter to a share of components, where each component counts once.
pub spec fn cost_at(price: Price, bought: [Need], components: [Component], sale: Sale) -> Int {
  paid_on = components.filter(component => any need in bought { need.component == component.name })
  match price {
    :per_device(amount) => amount.units
    :percent_of_device(percent) => share(sale.device_price.units, percent)
    :percent_of_module(percent) => share(price_of(components), percent)
    :percent_of_components(percent) => share(price_of(paid_on), percent)
  }
}

pub spec fn price_of(components: [Component]) -> Int {
  components.sum(component => component.price.units)
}

// A percentage has four places, so its units are millionths of the whole. A half goes up.
pub spec fn share(amount: Int, percent: Percent) -> Int {
  (amount * percent.units + 500_000) / 1_000_000
}

pub spec fn limited(fees: Int, license: License) -> Int {
  if fees < license.floor.units { return license.floor.units }
  if license.cap is some(cap) and fees > cap.units { cap.units } else { fees }
}
