// The library's entry point, which totals the royalties on a camera design.
import json { Json }
import ./design { Design, Name }
import ./market { Market }
import ./money { Amount, Money, TooLarge }
import ./rules
import ./validation

pub data Assessment {
  markets: List<Market>,  // one for each line of sales
  devices: Int,
  total: Amount,
  per_device: Amount,     // the average over all devices sold
  savings: List<Saving>,  // one for each feature
}

// How far the royalties fall if one feature is dropped. That's negative if they rise, as they can
// when the feature's license was what earned a reduction on another, or covered a dearer fee.
pub data Saving { feature: Name, total: Money, per_device: Money }

pub Assessment is Json

pub fn assess(design: Design) -> Assessment {
  claim (fails validation.Mistake) == not rules.is_sound(design)
  claim if succeeds { result.markets.map(each => each.sale) == design.sales }
  claim if succeeds {
    every each in result.markets { rules.is_fair(design, each) }
  }

  claim if succeeds { result.total.units == rules.cost_of(result.markets) }
  claim if succeeds { result.devices == rules.device_count(design) }
  claim if succeeds {
    rules.is_average(result.per_device, result.total, result.devices)
  }

  validation.validate(design)
  devices = devices_sold(design)
  markets = price_markets(design)
  total = total_of(markets)
  savings = design.features.map(feature => {
    saved = total - total_of(price_markets(design.without(feature.name)))
    Saving { feature: feature.name, total: saved, per_device: average(saved, devices) }
  })

  Assessment { markets, devices, total, per_device: average(total, devices), savings }
}

fn price_markets(design: Design) -> List<Market> {
  design.sales.map(sale => market.price(design, sale))
}

fn total_of(markets: [Market]) -> Amount { money.total(markets.map(each => each.total)) }

fn average(total: Money, devices: Int) -> Money {
  require devices > 0

  claim rules.is_average(result, total, devices)

  total.div(devices, :half_up)
}

fn devices_sold(design: Design) -> Int {
  claim fails == (rules.device_count(design) > Int.max_value())
  claim if succeeds { result == rules.device_count(design) }

  var devices = 0
  for sale in design.sales {
    devices = devices.checked_add(sale.units) else fail TooLarge {}
  }

  devices
}
