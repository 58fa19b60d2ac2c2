// Settles each license for the year, from what it's charged in the markets' bills.
import ./design { Design, License, Name, Tier }
import ./market { Market }
import ./money { Amount, Money, Percent, Units }

// What one license costs for the year.
pub data Account {
  license: Name,
  devices: Units,     // those that it's charged for, even at 0
  running: Amount,    // what the markets' bills charge for them
  discount: Amount,   // from the volume tiers
  adjustment: Money,  // up to the minimum, or down to the maximum
  fixed_fee: Amount,
  total: Amount,
}

// The devices of one market, and what a license is due on each.
data Batch { units: Units, due: Amount }

// A license has an account if it's charged for at least one device.
pub fn settle(design: Design, markets: [Market]) -> List<Account> {
  var accounts = List<Account>()
  for position, license in design.licenses {
    batches = markets.filter_map(market => batch_in(market, position))
    devices = batches.sum(batch => batch.units)
    if devices > 0 { accounts.push(account(license, batches, devices)) }
  }

  accounts
}

fn batch_in(market: Market, position: Size) -> Batch? {
  charge = try market.charges.first_where(each => each.position == position)
  Batch { units: market.sale.units, due: charge.due }
}

fn account(license: License, batches: [Batch], devices: Units) -> Account {
  running = money.total(batches.map(batch => money.times(batch.due, batch.units)))
  discount = volume_discount(license, batches, devices)
  discounted = running - discount
  terms = license.yearly
  adjusted = max(terms.minimum, min(discounted, terms.maximum else discounted))
  Account {
    license: license.name,
    devices,
    running,
    discount,
    adjustment: adjusted - discounted,
    fixed_fee: terms.fixed_fee,
    total: money.total([adjusted, terms.fixed_fee]),
  }
}

// Every tier has the same mix of markets. So it earns its share, by devices, of what its percentage
// would take off all of them.
fn volume_discount(license: License, batches: [Batch], devices: Units) -> Amount {
  require devices > 0

  tiers = license.yearly.tiers
  var discount: Amount = 0
  for at, tier in tiers {
    off_all = off_every_device(batches, tier.percent_off, license.floor)
    discount += Money.mul_div(off_all, devices_in(tiers, at, devices), devices, :down) else never
  }

  discount
}

fn devices_in(tiers: [Tier], at: Size, devices: Units) -> Units {
  last = min(tiers.get(at + 1)?.above else devices, devices)
  max(last - tiers[at].above, 0)
}

fn off_every_device(batches: [Batch], percent: Percent, floor: Amount) -> Amount {
  money.total(batches.map(batch => {
    off_each = min(money.percent_of(batch.due, percent), batch.due - floor)
    money.times(off_each, batch.units)
  }))
}
