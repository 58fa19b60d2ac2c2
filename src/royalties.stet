// The library's entry point, which totals the royalties on a camera design.
import ./design { Design }
import ./market { Market }
import ./money { Amount, TooLarge }
import ./validation

pub data Assessment {
  markets: List<Market>,  // one for each line of sales
  devices: Int,
  total: Amount,
  per_device: Amount,  // the average over all devices sold
}

pub fn assess(design: Design) -> Assessment {
  claim if succeeds {
    result.total.units == result.markets.sum(each => each.total.units)
  }

  validation.validate(design)
  devices = devices_sold(design)
  markets = design.sales.map(sale => market.price(design, sale))
  total = money.total(markets.map(each => each.total))
  Assessment { markets, devices, total, per_device: total.div(devices, :half_up) }
}

fn devices_sold(design: Design) -> Int {
  var devices = 0
  for sale in design.sales {
    devices = devices.checked_add(sale.units) else fail TooLarge {}
  }

  devices
}
