// How the charges add up. Money is counted in millionths, so that no sum can overflow.
part of rules

pub spec fn adds_up(market: Market) -> Bool {
  market.per_device.units == market.charges.sum(charge => charge.due.units)
    and market.total.units == market.per_device.units * market.sale.units
}

pub spec fn cost_of(markets: [Market]) -> Int { markets.sum(market => market.total.units) }

pub spec fn device_count(design: Design) -> Int { design.sales.sum(sale => sale.units) }

// No millionth is nearer to the exact average, and of two that are as near, it's further from zero.
pub spec fn is_average(average: Money, total: Money, devices: Int) -> Bool {
  twice_error = 2 * (average.units * devices - total.units)
  if total >= 0 { -devices < twice_error <= devices } else { -devices <= twice_error < devices }
}
