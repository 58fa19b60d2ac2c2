// What each license costs for the year, given the markets' bills. Money is in millionths.
part of rules

// Some device is charged for the license. No discount takes it below its floor, and before its
// fixed fee it's within its minimum and maximum. This says nothing of how an account is worked out.
pub spec fn honors_the_terms(licenses: [License], markets: [Market], account: Account) -> Bool {
  is_charged(account.license, markets) and any license in licenses {
    license.name == account.license and is_within_terms(license, account)
  }
}

pub spec fn is_charged(license: Name, markets: [Market]) -> Bool {
  any market in markets {
    market.sale.units > 0 and any charge in market.charges { charge.license == license }
  }
}

pub spec fn is_within_terms(license: License, account: Account) -> Bool {
  before_fee = account.total.units - license.yearly.fixed_fee.units
  account.running.units - account.discount.units >= license.floor.units * account.devices
    and before_fee >= license.yearly.minimum.units
    and if license.yearly.maximum is some(maximum) { before_fee <= maximum.units }
}

// Each license that's charged for a device has an account, in the design's order. No other has.
pub spec fn are_the_accounts(licenses: [License], markets: [Market], accounts: [Account]) -> Bool {
  charged = licenses.filter(license => devices_of(batches_of(license, markets)) > 0)
  accounts.size == charged.size and every at, license in charged {
    is_account(license, batches_of(license, markets), accounts[at])
  }
}

pub spec fn is_account(license: License, batches: [Batch], account: Account) -> Bool {
  discounted = account.running.units - account.discount.units
  account.license == license.name
    and account.devices == devices_of(batches)
    and account.running.units == running_of(batches)
    and account.discount.units == discount_of(license, batches)
    and account.adjustment.units == adjusted(discounted, license.yearly) - discounted
    and account.fixed_fee == license.yearly.fixed_fee
    and account.total.units == yearly_cost(license, batches)
}

pub spec fn cost_of_year(licenses: [License], markets: [Market]) -> Int {
  licenses.sum(license => yearly_cost(license, batches_of(license, markets)))
}

pub spec fn yearly_cost(license: License, batches: [Batch]) -> Int {
  claim result >= 0

  if devices_of(batches) == 0 { return 0 }
  discounted = running_of(batches) - discount_of(license, batches)
  adjusted(discounted, license.yearly) + license.yearly.fixed_fee.units
}

pub spec fn adjusted(amount: Int, terms: Yearly) -> Int {
  if amount < terms.minimum.units { return terms.minimum.units }
  if terms.maximum is some(maximum) and amount > maximum.units { maximum.units } else { amount }
}

// There's a batch for each market whose bill names the license, even at 0.
pub spec fn batches_of(license: License, markets: [Market]) -> [Batch] {
  markets.filter_map(market => batch_of(license, market))
}

pub spec fn batch_of(license: License, market: Market) -> Batch? {
  charge = try market.charges.first_where(each => each.license == license.name)
  Batch { units: market.sale.units, due: charge.due }
}

pub spec fn devices_of(batches: [Batch]) -> Int { batches.sum(batch => batch.units) }

pub spec fn running_of(batches: [Batch]) -> Int {
  batches.sum(batch => batch.due.units * batch.units)
}

pub spec fn discount_of(license: License, batches: [Batch]) -> Int {
  range_list(0, license.yearly.tiers.size).sum(at => tier_discount(license, at, batches))
}

pub spec fn tier_discount(license: License, at: Int, batches: [Batch]) -> Int {
  tiers = license.yearly.tiers
  devices = devices_of(batches)
  tier = tiers.get(at) else return 0
  if devices == 0 { return 0 }
  held = devices_before(tiers, at + 1, devices) - devices_before(tiers, at, devices)
  off_all(batches, tier.percent_off, license.floor) * held / devices
}

// How many of the devices come before a tier. Past the last tier, that's all of them.
pub spec fn devices_before(tiers: [Tier], at: Int, devices: Int) -> Int {
  tier = tiers.get(at) else return devices
  min(tier.above, devices)
}

pub spec fn off_all(batches: [Batch], percent: Percent, floor: Money) -> Int {
  batches.sum(batch => off_one(batch.due.units, percent, floor) * batch.units)
}

pub spec fn off_one(due: Int, percent: Percent, floor: Money) -> Int {
  due - max(due - share(due, percent), floor.units)
}

pub spec fn have_no_yearly_terms(licenses: [License]) -> Bool {
  every license in licenses { license.yearly == Yearly {} }
}

pub spec fn is_reordered_or_split(before: [Sale], after: [Sale]) -> Bool {
  is_permutation(before, after) or any at in 0..before.size { is_split_at(at, before, after) }
}

// One line is replaced by two that share its units.
pub spec fn is_split_at(at: Int, before: [Sale], after: [Sale]) -> Bool {
  0 <= at < before.size
    and after.size == before.size + 1
    and after[..at] == before[..at]
    and after[at + 2..] == before[at + 1..]
    and is_same_market(before[at], after[at])
    and is_same_market(before[at], after[at + 1])
    and after[at].units + after[at + 1].units == before[at].units
}

pub spec fn is_same_market(one: Sale, other: Sale) -> Bool {
  other == Sale { ..one, units: other.units }
}
