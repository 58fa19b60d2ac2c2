// The library's entry point, which totals the royalties on a camera design.

pub module

import json { Json }
import ./accounts
import ./charges
import ./coverage
import ./design { Design, Name, Sale }
import ./market
import ./money { Amount, Money, TooLarge }
import ./rules
import ./validation

part proofs/royalties

// These are the parts of an assessment. Their modules stay private, since the functions there
// would price a design that hasn't been validated.
pub type Market = market.Market
pub type Charge = charges.Charge
pub type Cut = charges.Cut
pub type Need = coverage.Need
pub type Account = accounts.Account

pub data Assessment {
  markets: List<Market>,    // one for each line of sales
  accounts: List<Account>,  // one for each license that's charged for a device
  devices: Int,
  total: Amount,          // the sum of the accounts
  per_device: Amount,     // the average over all devices sold
  savings: List<Saving>,  // one for each feature
}

// How far the royalties fall if one feature is dropped. That's negative if they rise, as they can
// when the feature's license was what earned a reduction on another, or covered a dearer fee.
pub data Saving { feature: Name, total: Money, per_device: Money }

pub Assessment is Json

pub fn assess(design: Design) -> Assessment fails validation.Mistake | TooLarge {
  claim never panics
  claim terminates
  claim (fails validation.Mistake) == not rules.is_sound(design)
  claim if rules.is_sound(design) and rules.surely_fits(design) { succeeds }

  claim if succeeds { result.markets.map(each => each.sale) == design.sales }
  claim if succeeds {
    every each in result.markets { rules.is_fair(design, each) }
  }

  claim if succeeds {
    rules.are_the_accounts(design.licenses, result.markets, result.accounts)
  }

  claim if succeeds {
    result.total.units == result.accounts.sum(each => each.total.units)
  }

  claim if succeeds {
    every each in result.accounts {
      rules.honors_the_terms(design.licenses, result.markets, each)
    }
  }

  claim if succeeds and rules.have_no_yearly_terms(design.licenses) {
    result.total.units == rules.cost_of(result.markets)
  }

  claim if succeeds { result.devices == rules.device_count(design) }
  claim if succeeds {
    rules.is_average(result.per_device, result.total, result.devices)
  }

  claim if succeeds {
    result.savings.map(saving => saving.feature) == design.features.map(feature => feature.name)
  }

  claim if succeeds {
    every saving in result.savings { rules.is_saving(design, result.total, saving) }
  }

  // The whole design and each smaller one are priced in the same way.
  claim if succeeds {
    price_markets(design) returns bills and bills == result.markets
  }

  claim if succeeds {
    every at, saving in result.savings {
      price_markets(design.without(design.features[at].name)) returns rest
        and saving.total.units
          == result.total.units
            - rules.cost_of_year(design.without(design.features[at].name).licenses, rest)
    }
  }

  validation.validate(design)
  devices = devices_sold(design)
  markets = price_markets(design)
  settled = settle_year(design, markets)
  total = total_of(settled)
  savings = design.features.map(feature => saving_from(design, feature.name, total, devices))
  Assessment {
    markets,
    accounts: settled,
    devices,
    total,
    per_device: average(total, devices),
    savings,
  }
}

// A saving is what you'd find by assessing the design again without the feature.
pub proof fn saving_is_the_difference(design: Design, at: Size) {
  require at < design.features.size

  claim if assess(design) returns whole
      and assess(design.without(design.features[at].name)) returns rest {
    whole.savings[at].total.units == whole.total.units - rest.total.units
  }
}

// Reordering the lines of sales, or splitting one line's units over two, changes no account.
pub proof fn layout_changes_no_account(design: Design, sales: List<Sale>) {
  require rules.is_reordered_or_split(design.sales, sales)

  claim if assess(design) returns before and assess(Design { ..design, sales }) returns after {
    before.accounts == after.accounts
  }

  if assess(design) returns before and assess(Design { ..design, sales }) returns after {
    prices_alike(design, Design { ..design, sales }, before.markets, after.markets)
    accounts.same_accounts(
      design.licenses, before.markets, after.markets, before.accounts, after.accounts,
    )
  }
}

// No change to the regional rates changes which licenses are charged, or the rights under them.
pub proof fn rates_change_no_listing(design: Design, rerated: Design, at: Size) {
  require rules.differ_only_in_rates(design, rerated) and at < design.sales.size

  claim if assess(design) returns before and assess(rerated) returns after {
    rules.pay_for_the_same(before.markets[at].charges, after.markets[at].charges)
  }

  if assess(design) returns before and assess(rerated) returns after {
    prove before.markets[at].sale == design.sales[at] == after.markets[at].sale
    validation.sound_licenses(design)
    market.compare_rerated(design, rerated, design.sales[at])
  }
}

// A regional rate changes no bill in a market whose country of sale it doesn't list.
pub proof fn rates_change_no_bill_elsewhere(design: Design, rerated: Design, at: Size) {
  require rules.differ_only_in_rates(design, rerated) and at < design.sales.size
  require rules.have_the_same_rates_in(design.sales[at].sold_in, design, rerated)

  claim if assess(design) returns before and assess(rerated) returns after {
    before.markets[at] == after.markets[at]
  }

  if assess(design) returns before and assess(rerated) returns after {
    prove before.markets[at].sale == design.sales[at] == after.markets[at].sale
    validation.sound_licenses(design)
    market.compare_rerated(design, rerated, design.sales[at])
  }
}

fn saving_from(design: Design, feature: Name, total: Amount, devices: Int) -> Saving {
  proved require rules.is_sound(design) and devices == rules.device_count(design)

  claim if succeeds {
    result.feature == feature and rules.is_saving(design, total, result)
  }

  claim if succeeds {
    price_markets(design.without(feature)) returns rest
      and result.total.units
        == total.units - rules.cost_of_year(design.without(feature).licenses, rest)
  }

  claim if rules.surely_fits(design) { succeeds }

  smaller = design.without(feature)
  proof stays_sound(design, feature, smaller)
  proof still_fits(design, feature, smaller)
  saved = total - total_of(settle_year(smaller, price_markets(smaller)))
  Saving { feature, total: saved, per_device: average(saved, devices) }
}

fn price_markets(design: Design) -> List<Market> {
  claim if succeeds and rules.is_sound(design) { rules.are_fair_bills(design, result) }
  claim if succeeds { are_priced(design, result) }

  claim if rules.is_sound(design) and rules.surely_fits(design) {
    succeeds and rules.cost_of(result) <= Int.max_value()
  }

  proof validation.sound_licenses(design)
  markets = design.sales.map(sale => market.price(design, sale))
  proof sum_of_bills_is_bounded(design, markets)
  markets
}

fn settle_year(design: Design, markets: [Market]) -> List<Account> {
  proved require rules.is_sound(design) and rules.are_fair_bills(design, markets)
  proved require rules.device_count(design) <= Int.max_value()

  claim if succeeds { rules.are_the_accounts(design.licenses, markets, result) }
  claim if succeeds {
    result.sum(each => each.total.units) == rules.cost_of_year(design.licenses, markets)
  }

  claim if rules.surely_fits(design) {
    succeeds and rules.cost_of_year(design.licenses, markets) <= Int.max_value()
  }

  claim if succeeds {
    every each in result { rules.honors_the_terms(design.licenses, markets, each) }
  }

  claim if rules.have_no_yearly_terms(design.licenses) {
    rules.cost_of_year(design.licenses, markets) == rules.cost_of(markets)
  }

  proof sum_of_bills_is_bounded(design, markets)
  proof accounts.year_against_bills(design, markets)
  accounts.settle(design, markets)
}

fn total_of(settled: [Account]) -> Amount {
  claim fails == (settled.sum(each => each.total.units) > Int.max_value())
  claim if succeeds { result.units == settled.sum(each => each.total.units) }

  money.total(settled.map(each => each.total))
}

fn average(total: Money, devices: Int) -> Money {
  require devices > 0

  claim rules.is_average(result, total, devices)

  total.div(devices, :half_up)
}

fn devices_sold(design: Design) -> Int {
  claim fails == (rules.device_count(design) > Int.max_value())
  claim if succeeds { result == rules.device_count(design) }

  var devices = 0
  for sale in design.sales {
    devices = devices.checked_add(sale.units) else fail TooLarge {}
  }

  devices
}
