// Why a license's batches can be found by its position, its discounts stop at the floor, and the
// running royalties add up to the markets' bills.
part of accounts

spec fn keep_the_floor(batches: [Batch], floor: Money) -> Bool {
  every batch in batches { batch.due >= floor }
}

pub spec fn account_fits(license: License, batches: [Batch]) -> Bool {
  max(rules.running_of(batches), rules.yearly_cost(license, batches)) <= Int.max_value()
}

// All that settling needs to know of a sound design's fair bills.
pub spec fn can_settle(design: Design, markets: [Market]) -> Bool {
  rules.has_distinct_names(design.licenses)
    and (every license in design.licenses { rules.are_sound_terms(license.yearly) })
    and every market in markets {
      rules.pays_each_license_once(design, market.charges)
        and rules.stays_within_limits(design, market.charges)
    }
}

spec fn batch_at(market: Market, position: Int) -> Batch? {
  charge = try market.charges.first_where(each => each.position == position)
  Batch { units: market.sale.units, due: charge.due }
}

proof fn sound_batches(design: Design, position: Size, markets: [Market]) {
  require can_settle(design, markets) and position < design.licenses.size

  spec license = design.licenses[position]

  claim keep_the_floor(batches_of(license, markets), license.floor)
  claim rules.devices_of(batches_of(license, markets)) <= markets.sum(market => market.sale.units)
  claim (rules.devices_of(batches_of(license, markets)) > 0)
    == rules.is_charged(license.name, markets)
  claim batches_of(license, markets) == markets.filter_map(market => batch_at(market, position))

  if markets.last() is some(last) {
    sound_batches(design, position, markets[..markets.size - 1])
    prove every charge in last.charges {
      (charge.position == position) == (charge.license == license.name)
    }

    prove rules.batch_of(license, last) == batch_at(last, position)
  }
}

spec fn above_floor(batches: [Batch], floor: Money) -> Int {
  rules.running_of(batches) - floor.units * rules.devices_of(batches)
}

proof fn percent_stops_at_floor(batches: [Batch], percent: Percent, floor: Money) {
  require keep_the_floor(batches, floor)

  claim 0 <= rules.off_all(batches, percent, floor) <= above_floor(batches, floor)

  if not batches.is_empty() {
    percent_stops_at_floor(batches[..batches.size - 1], percent, floor)
  }
}

spec fn first_discounts(license: License, batches: [Batch], count: Int) -> Int {
  range_list(0, count).sum(at => rules.tier_discount(license, at, batches))
}

// The first tiers take no more than their devices' share of what's above the floor.
proof fn tiers_stop_at_floor(license: License, batches: [Batch], count: Int) {
  spec tiers = license.yearly.tiers
  spec devices = rules.devices_of(batches)
  spec taken = first_discounts(license, batches, count)

  require rules.are_sound_terms(license.yearly) and keep_the_floor(batches, license.floor)
  require devices > 0 and 0 <= count <= tiers.size

  claim 0 <= taken <= above_floor(batches, license.floor)
  claim taken * devices
    <= above_floor(batches, license.floor) * rules.devices_before(tiers, count, devices)

  percent_stops_at_floor(batches, 0, license.floor)
  if count > 0 {
    tiers_stop_at_floor(license, batches, count - 1)
    percent_stops_at_floor(batches, tiers[count - 1].percent_off, license.floor)
    earned = rules.tier_discount(license, count - 1, batches)
    prove taken == first_discounts(license, batches, count - 1) + earned
  }
}

proof fn discount_stops_at_floor(license: License, batches: [Batch]) {
  require rules.are_sound_terms(license.yearly) and keep_the_floor(batches, license.floor)

  claim if rules.devices_of(batches) > 0 {
    0 <= rules.discount_of(license, batches) <= above_floor(batches, license.floor)
  }

  if rules.devices_of(batches) > 0 {
    tiers_stop_at_floor(license, batches, license.yearly.tiers.size)
  }
}

spec fn due_to(license: License, charges: [Charge]) -> Int {
  charges.sum(charge => if charge.license == license.name { charge.due.units } else { 0 })
}

// Each charge is one license's.
proof fn dues_add_up(design: Design, charges: [Charge]) {
  require rules.has_distinct_names(design.licenses)
    and rules.pays_each_license_once(design, charges)

  claim design.licenses.sum(license => due_to(license, charges))
    == charges.sum(charge => charge.due.units)

  if not charges.is_empty() { dues_add_up(design, charges[..charges.size - 1]) }
}

spec fn billed(license: License, market: Market) -> Int {
  batch = rules.batch_of(license, market) else return 0
  batch.due.units * batch.units
}

proof fn bill_adds_up(design: Design, market: Market) {
  require rules.has_distinct_names(design.licenses)
    and rules.pays_each_license_once(design, market.charges)
  require rules.adds_up(market)

  claim design.licenses.sum(license => billed(license, market)) == market.total.units

  dues_add_up(design, market.charges)
  sum_scaled(
    design.licenses,
    market.sale.units,
    license => due_to(license, market.charges),
    license => billed(license, market),
  )
}

proof fn running_is_billed(license: License, markets: [Market]) {
  claim rules.running_of(batches_of(license, markets))
    == markets.sum(market => billed(license, market))

  if not markets.is_empty() { running_is_billed(license, markets[..markets.size - 1]) }
}

// Adding up by license gives the same as adding up by market.
proof fn running_adds_up(design: Design, markets: [Market]) {
  require can_settle(design, markets) and every market in markets { rules.adds_up(market) }

  claim design.licenses.sum(license => rules.running_of(batches_of(license, markets)))
    == rules.cost_of(markets)

  prove every market in markets {
    design.licenses.sum(license => billed(license, market)) == market.total.units
  } by {
    bill_adds_up(design, market)
  }

  prove every license in design.licenses {
    rules.running_of(batches_of(license, markets)) == markets.sum(market => billed(license, market))
  } by {
    running_is_billed(license, markets)
  }

  sum_by_rows_or_columns(
    design.licenses,
    markets,
    billed,
    license => rules.running_of(batches_of(license, markets)),
    market => market.total.units,
  )
}

// Only minimums and fixed fees can make the year cost more than the bills.
pub proof fn year_against_bills(design: Design, markets: [Market]) {
  require can_settle(design, markets) and every market in markets { rules.adds_up(market) }

  spec year = rules.cost_of_year(design.licenses, markets)
  spec most = rules.cost_of(markets) + rules.most_added(design.licenses)

  claim year <= most
  claim if rules.have_no_yearly_terms(design.licenses) { year == rules.cost_of(markets) }
  claim if most <= Int.max_value() {
    every license in design.licenses { account_fits(license, batches_of(license, markets)) }
  }

  running_adds_up(design, markets)
  prove every position, license in design.licenses {
    if rules.devices_of(batches_of(license, markets)) > 0 {
      rules.discount_of(license, batches_of(license, markets)) >= 0
    }
  } by {
    sound_batches(design, position, markets)
    discount_stops_at_floor(license, batches_of(license, markets))
  }
}
