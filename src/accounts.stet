// Settles each license for the year, from what it's charged in the markets' bills.
import ./charges { Charge }
import ./design { Design, License, Name, Sale, Tier }
import ./market { Market }
import ./money { Amount, Money, Percent, Units }
import ./rules { batches_of }

part proofs/accounts, proofs/sales_lines

// What one license costs for the year.
pub data Account {
  license: Name,
  devices: Units,     // those that it's charged for, even at 0
  running: Amount,    // what the markets' bills charge for them
  discount: Amount,   // from the volume tiers
  adjustment: Money,  // up to the minimum, or down to the maximum
  fixed_fee: Amount,
  total: Amount,
}

// The devices of one market, and what a license is due on each.
pub data Batch { units: Units, due: Amount }

// A license has an account if it's charged for at least one device.
pub fn settle(design: Design, markets: [Market]) -> List<Account> {
  proved require can_settle(design, markets)
  proved require markets.sum(market => market.sale.units) <= Int.max_value()

  claim if succeeds { rules.are_the_accounts(design.licenses, markets, result) }
  claim if succeeds {
    result.sum(each => each.total.units) == rules.cost_of_year(design.licenses, markets)
  }

  claim if succeeds {
    every each in result { rules.honors_the_terms(design.licenses, markets, each) }
  }

  claim if fails {
    any license in design.licenses { not account_fits(license, batches_of(license, markets)) }
  }

  var accounts = List<Account>()
  for position, license in design.licenses {
    invariant rules.are_the_accounts(design.licenses[..position], markets, accounts)
    invariant accounts.sum(each => each.total.units)
      == rules.cost_of_year(design.licenses[..position], markets)

    batches = markets.filter_map(market => batch_in(market, position))
    proof sound_batches(design, position, markets)
    prove batches == markets.filter_map(market => batch_at(market, position))
    devices = batches.sum(batch => batch.units)
    if devices > 0 { accounts.push(account(license, batches, devices)) }
  }

  accounts
}

fn batch_in(market: Market, position: Size) -> Batch? {
  claim result == batch_at(market, position)

  charge = try market.charges.first_where(each => each.position == position)
  Batch { units: market.sale.units, due: charge.due }
}

fn account(license: License, batches: [Batch], devices: Units) -> Account {
  proved require rules.are_sound_terms(license.yearly) and keep_the_floor(batches, license.floor)
  proved require devices == rules.devices_of(batches) and devices > 0

  claim succeeds == account_fits(license, batches)
  claim if succeeds { rules.is_account(license, batches, result) }
  claim if succeeds { rules.is_within_terms(license, result) }

  running = money.total(batches.map(batch => money.times(batch.due, batch.units)))
  discount = volume_discount(license, batches, devices)
  proof discount_stops_at_floor(license, batches)
  discounted = running - discount
  terms = license.yearly
  adjusted = max(terms.minimum, min(discounted, terms.maximum else discounted))
  Account {
    license: license.name,
    devices,
    running,
    discount,
    adjustment: adjusted - discounted,
    fixed_fee: terms.fixed_fee,
    total: money.total([adjusted, terms.fixed_fee]),
  }
}

// Every tier has the same mix of markets. So it earns its share, by devices, of what its percentage
// would take off all of them.
fn volume_discount(license: License, batches: [Batch], devices: Units) -> Amount {
  proved require rules.are_sound_terms(license.yearly) and keep_the_floor(batches, license.floor)
  proved require devices == rules.devices_of(batches) and devices > 0
  proved require rules.running_of(batches) <= Int.max_value()

  claim succeeds and result.units == rules.discount_of(license, batches)

  tiers = license.yearly.tiers
  var discount: Amount = 0
  for at, tier in tiers {
    invariant discount.units == first_discounts(license, batches, at)

    proof tiers_stop_at_floor(license, batches, at + 1)
    off_all = off_every_device(batches, tier.percent_off, license.floor)
    earned = money.prorated(off_all, devices_in(tiers, at, devices), devices)
    prove earned.units == rules.tier_discount(license, at, batches)
    discount += earned
  }

  discount
}

fn devices_in(tiers: [Tier], at: Size, devices: Units) -> Units {
  require at < tiers.size

  last = min(tiers.get(at + 1)?.above else devices, devices)
  max(last - tiers[at].above, 0)
}

fn off_every_device(batches: [Batch], percent: Percent, floor: Amount) -> Amount {
  proved require keep_the_floor(batches, floor) and rules.running_of(batches) <= Int.max_value()

  claim succeeds and result.units == rules.off_all(batches, percent, floor)

  proof percent_stops_at_floor(batches, percent, floor)
  money.total(batches.map(batch => {
    off_each = min(money.percent_of(batch.due, percent), batch.due - floor)
    money.times(off_each, batch.units)
  }))
}
