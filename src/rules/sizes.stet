// The most that a design could cost, and so which designs are surely small enough to total.
part of rules

// Nothing would overflow, even if every fee were paid in every market and nothing were reduced.
pub spec fn surely_fits(design: Design) -> Bool {
  device_count(design) <= Int.max_value()
    and (every sale in design.sales { market_fits(design, sale) })
    and design.sales.sum(sale => most_for_market(design, sale)) + most_added(design.licenses)
      <= Int.max_value()
}

// The most that yearly terms could add to the markets' bills.
pub spec fn most_added(licenses: [License]) -> Int {
  licenses.sum(license => license.yearly.minimum.units + license.yearly.fixed_fee.units)
}

pub spec fn market_fits(design: Design, sale: Sale) -> Bool {
  fees_fit(design, sale)
    and most_per_device(design, sale) <= Int.max_value()
    and most_for_market(design, sale) <= Int.max_value()
}

// A license's fees are reported as they were before its cap, so they have to fit too.
pub spec fn fees_fit(design: Design, sale: Sale) -> Bool {
  price_of(design.components) <= Int.max_value() and every license in design.licenses {
    list_price(license, design.components, sale) <= Int.max_value()
  }
}

// However the licenses overlap or are reduced, we never pay more than for all of them, once each.
pub spec fn stays_under_list_prices(design: Design, market: Market) -> Bool {
  market.per_device.units <= most_per_device(design, market.sale)
    and market.total.units <= most_for_market(design, market.sale)
}

pub spec fn most_for_market(design: Design, sale: Sale) -> Int {
  most_per_device(design, sale) * sale.units
}

pub spec fn most_per_device(design: Design, sale: Sale) -> Int {
  design.licenses.sum(license => most_for_license(license, design.components, sale))
}

pub spec fn most_for_license(license: License, components: [Component], sale: Sale) -> Int {
  claim result >= 0

  limited(list_price(license, components, sale), license)
}

// All of a license's fees, each on the whole of its base.
pub spec fn list_price(license: License, components: [Component], sale: Sale) -> Int {
  license.fees.sum(fee => full_cost_at(fee.price, components, sale))
}

pub spec fn full_cost_at(price: Price, components: [Component], sale: Sale) -> Int {
  claim result >= 0

  match price {
    :per_device(amount) => amount.units
    :percent_of_device(percent) => share(sale.device_price.units, percent)
    :percent_of_module(percent) | :percent_of_components(percent) =>
      share(price_of(components), percent)
  }
}
