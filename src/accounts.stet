// Settles each license for the year, from what it's charged in the markets' bills.
import ./design { Design, License, Name }
import ./market { Market }
import ./money { Amount, Money, Units }

// What one license costs for the year.
pub data Account {
  license: Name,
  devices: Units,     // those that it's charged for, even at 0
  running: Amount,    // what the markets' bills charge for them
  adjustment: Money,  // up to the minimum, or down to the maximum
  fixed_fee: Amount,
  total: Amount,
}

// The devices of one market, and what a license is due on each.
data Batch { units: Units, due: Amount }

// A license has an account if it's charged for at least one device.
pub fn settle(design: Design, markets: [Market]) -> List<Account> {
  var accounts = List<Account>()
  for position, license in design.licenses {
    batches = markets.filter_map(market => batch_in(market, position))
    devices = batches.sum(batch => batch.units)
    if devices > 0 { accounts.push(account(license, batches, devices)) }
  }

  accounts
}

fn batch_in(market: Market, position: Size) -> Batch? {
  charge = try market.charges.first_where(each => each.position == position)
  Batch { units: market.sale.units, due: charge.due }
}

fn account(license: License, batches: [Batch], devices: Units) -> Account {
  running = money.total(batches.map(batch => money.times(batch.due, batch.units)))
  terms = license.yearly
  adjusted = max(terms.minimum, min(running, terms.maximum else running))
  Account {
    license: license.name,
    devices,
    running,
    adjustment: adjusted - running,
    fixed_fee: terms.fixed_fee,
    total: money.total([adjusted, terms.fixed_fee]),
  }
}
