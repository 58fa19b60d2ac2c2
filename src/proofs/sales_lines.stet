// Why the accounts don't depend on how the same sales are laid out in lines.
part of accounts

pub proof fn same_accounts(
  licenses: [License],
  before: [Market],
  after: [Market],
  first: [Account],
  second: [Account],
) {
  require bill_the_same_sales(before, after)
  require rules.are_the_accounts(licenses, before, first)
  require rules.are_the_accounts(licenses, after, second)

  claim first == second

  prove every license in licenses {
    settle_alike(license, batches_of(license, before), batches_of(license, after))
  } by {
    same_figures(license, before, after)
  }

  prove licenses.filter(license => rules.devices_of(batches_of(license, before)) > 0)
    == licenses.filter(license => rules.devices_of(batches_of(license, after)) > 0)
}

pub spec fn bill_the_same_sales(before: [Market], after: [Market]) -> Bool {
  rules.is_reordered_or_split(before.map(market => market.sale), after.map(market => market.sale))
    and charge_alike(before, before)
    and charge_alike(before, after)
}

pub spec fn charge_alike(bills: [Market], others: [Market]) -> Bool {
  every bill in bills {
    every other in others {
      if rules.is_same_market(bill.sale, other.sale) { bill.charges == other.charges }
    }
  }
}

spec fn settle_alike(license: License, one: [Batch], other: [Batch]) -> Bool {
  rules.devices_of(one) == rules.devices_of(other)
    and rules.running_of(one) == rules.running_of(other)
    and rules.discount_of(license, one) == rules.discount_of(license, other)
}

proof fn same_figures(license: License, before: [Market], after: [Market]) {
  require bill_the_same_sales(before, after)

  spec one = batches_of(license, before)
  spec other = batches_of(license, after)

  claim settle_alike(license, one, other)

  same_sum(license, before, after, _ => 1)
  same_sum(license, before, after, due => due)
  prove every tier in license.yearly.tiers {
    rules.off_all(one, tier.percent_off, license.floor)
      == rules.off_all(other, tier.percent_off, license.floor)
  } by {
    same_sum(license, before, after, due => rules.off_one(due, tier.percent_off, license.floor))
  }

  prove every at in 0..license.yearly.tiers.size {
    rules.tier_discount(license, at, one) == rules.tier_discount(license, at, other)
  }
}

// Every figure comes from sums, over the devices, of something that depends only on what's due.
proof fn same_sum(license: License, before: [Market], after: [Market], per_device: fn(Int) -> Int) {
  require bill_the_same_sales(before, after)

  claim batches_of(license, before).sum(batch => per_device(batch.due.units) * batch.units)
    == batches_of(license, after).sum(batch => per_device(batch.due.units) * batch.units)

  first = before.map(market => market.sale)
  second = after.map(market => market.sale)
  sum_by_market(license, before, per_device)
  sum_by_market(license, after, per_device)
  keeps_every_market(first, second)
  prove every market in before {
    term_in(market, license, per_device)
      == rate_for(market.sale, before, license, per_device) * market.sale.units
  }

  prove every at, market in after {
    term_in(market, license, per_device)
      == rate_for(second[at], before, license, per_device) * second[at].units
  }

  same_weighted_sum(first, second, sale => rate_for(sale, before, license, per_device))
}

// What one device of a sale adds to a sum, going by the first bill for its market.
spec fn rate_for(sale: Sale, bills: [Market], license: License, per_device: fn(Int) -> Int) -> Int {
  bill = bills.first_where(each => rules.is_same_market(each.sale, sale)) else return 0
  batch = rules.batch_of(license, bill) else return 0
  per_device(batch.due.units)
}

proof fn keeps_every_market(before: [Sale], after: [Sale]) {
  require rules.is_reordered_or_split(before, after)

  claim every sale in after {
    any earlier in before { rules.is_same_market(earlier, sale) }
  }
}

proof fn same_weighted_sum(before: [Sale], after: [Sale], rate: fn(Sale) -> Int) {
  require rules.is_reordered_or_split(before, after)
  require every one in before {
    every other in after {
      if rules.is_same_market(one, other) { rate(one) == rate(other) }
    }
  }

  claim before.sum(sale => rate(sale) * sale.units) == after.sum(sale => rate(sale) * sale.units)

  prove every at in 0..before.size {
    if rules.is_split_at(at, before, after) {
      before.sum(sale => rate(sale) * sale.units) == after.sum(sale => rate(sale) * sale.units)
    }
  } by {
    split_sum(before, after, at, sale => rate(sale) * sale.units)
  }
}

proof fn split_sum(before: [Sale], after: [Sale], at: Int, term: fn(Sale) -> Int) {
  require rules.is_split_at(at, before, after)
  require term(before[at]) == term(after[at]) + term(after[at + 1])

  claim before.sum(term) == after.sum(term)

  prove after == before[..at] + [after[at], after[at + 1]] + before[at + 1..]
}

spec fn term_in(market: Market, license: License, per_device: fn(Int) -> Int) -> Int {
  batch = rules.batch_of(license, market) else return 0
  per_device(batch.due.units) * batch.units
}

proof fn sum_by_market(license: License, markets: [Market], per_device: fn(Int) -> Int) {
  claim batches_of(license, markets).sum(batch => per_device(batch.due.units) * batch.units)
    == markets.sum(market => term_in(market, license, per_device))

  if not markets.is_empty() {
    sum_by_market(license, markets[..markets.size - 1], per_device)
  }
}
