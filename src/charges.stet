// Prices each license that applies to a device, within its floor and cap and at its regional rate.
import ./coverage { Cover, Need }
import ./design { Component, Country, Design, License, Name, Price, Sale }
import ./money { Amount, percent_of, total }
import ./rules { most_for_license }

part proofs/charges

// What one license costs on one device.
pub data Charge {
  license: Name,
  position: Size,  // the license's, in the design
  pays_for: List<Need>,
  fees: Amount,  // before the floor and the cap
  floor: Amount,
  regional_offered: Amount = 0,  // what the regional rate would take if it didn't stop at the floor
  regional_discount: Amount = 0,  // taken off after the cap, and before the cuts
  cuts: List<Cut> = [],
  due: Amount,
}

// What one reduction did to a charge. It takes less than it offers if it reaches the floor.
pub data Cut {
  step: Int,  // which of the design's reductions it is, counting from 1
  offered: Amount,
  taken: Amount,
}

// A license applies if it provides at least one of the device's needs.
pub fn charges(design: Design, sale: Sale, covers: [Cover]) -> List<Charge> {
  claim if succeeds {
    are_charges_up_to(design.licenses.size, design, covers, result)
  }

  claim if succeeds and rules.has_sound_limits(design.licenses) {
    rules.charges_the_fees(design, sale, result)
  }

  claim if rules.fees_fit(design, sale) { succeeds }
  claim if succeeds and rules.has_sound_limits(design.licenses) {
    result.sum(charge => charge.due.units) <= rules.most_per_device(design, sale)
  }

  var found = List<Charge>()
  for position, license in design.licenses {
    // Each license before this one has its charge, if it provides anything.
    invariant are_charges_up_to(position, design, covers, found)

    // A license adds one charge at most, which is no more than its list price within its limits.
    invariant if rules.has_sound_limits(design.licenses) {
      found.sum(charge => charge.due.units)
        <= design.licenses[..position].sum(done => most_for_license(done, design.components, sale))
    }

    pays_for = coverage.provided_by(covers, :license(position))
    if pays_for.is_empty() { continue }
    fees = total_fees(license, pays_for, design.components, sale)
    royalty = within_limits(fees, license)
    regional_offered = offered_in(sale.sold_in, license, royalty)
    regional_discount = min(regional_offered, royalty - license.floor)
    found.push(Charge {
      license: license.name,
      position,
      pays_for,
      fees,
      floor: license.floor,
      regional_offered,
      regional_discount,
      due: royalty - regional_discount,
    })
  }

  found
}

// Each fee is due once, however many of the needs it meets.
fn total_fees(license: License, needs: [Need], components: [Component], sale: Sale) -> Amount {
  claim if succeeds {
    result.units == rules.fees_for(license, needs, components, sale)
  }

  claim if succeeds { result.units <= rules.list_price(license, components, sale) }
  claim if fails {
    max(rules.price_of(components), rules.list_price(license, components, sale)) > Int.max_value()
  }

  proof fees_within_list_price(license, needs, components, sale)
  var amounts = List<Amount>()
  for at, fee in license.fees {
    invariant amounts.sum(amount => amount.units)
      == license.fees[..at].sum(done => rules.cost_of_fee(done, needs, components, sale))

    met = needs.filter(need => fee.rights.has(need.right))
    if not met.is_empty() { amounts.push(fee_amount(fee.price, met, components, sale)) }
  }

  total(amounts)
}

fn fee_amount(price: Price, needs: [Need], components: [Component], sale: Sale) -> Amount {
  claim if succeeds {
    result.units == rules.cost_at(price, needs, components, sale)
  }

  claim if fails { rules.price_of(components) > Int.max_value() }

  match price {
    :per_device(amount) => amount
    :percent_of_device(percent) => percent_of(sale.device_price, percent)
    :percent_of_module(percent) => percent_of(total_price(components), percent)
    :percent_of_components(percent) => {
      licensed = components.filter(component => needs.any(need => need.component == component.name))
      percent_of(total_price(licensed), percent)
    }
  }
}

fn total_price(components: [Component]) -> Amount {
  claim fails == (rules.price_of(components) > Int.max_value())
  claim if succeeds { result.units == rules.price_of(components) }

  total(components.map(component => component.price))
}

fn within_limits(fees: Amount, license: License) -> Amount {
  claim result >= license.floor
  claim if (license.cap else license.floor) >= license.floor {
    result.units == rules.limited(fees.units, license)
  }

  claim if license.cap is some(cap) and license.floor <= cap { result <= cap }

  max(license.floor, min(fees, license.cap else fees))
}

// What the first regional rate that lists a country would take off a royalty, but for the floor.
fn offered_in(country: Country, license: License, royalty: Amount) -> Amount {
  claim result.units == rules.rate_offered(country, royalty.units, license)

  rate = license.regional_rates.first_where(each => each.sold_in.has(country)) else return 0
  percent_of(royalty, rate.percent_off)
}
