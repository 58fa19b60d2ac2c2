// Why the design that's left without a feature can be priced like the whole one, and its totals
// fit. Also why a market is priced alike whatever else is sold.
part of royalties

proof fn stays_sound(design: Design, dropped: Name, smaller: Design) {
  require rules.is_sound(design) and rules.is_without(design, dropped, smaller)

  claim rules.is_sound(smaller)

  prove every feature in smaller.features { rules.is_sound_feature(smaller, feature) }
  prove every license in smaller.licenses { rules.is_sound_license(smaller, license) }

  names_no_new_right(design, dropped, smaller)
}

proof fn names_no_new_right(design: Design, dropped: Name, smaller: Design) {
  require rules.is_without(design, dropped, smaller)

  claim every name: Text {
    if rules.has_right(smaller, name) { rules.has_right(design, name) }
  }
}

// Only the components' price changes, and no share of it can grow.
proof fn still_fits(design: Design, dropped: Name, smaller: Design) {
  require rules.is_sound(design) and rules.is_without(design, dropped, smaller)

  claim if rules.surely_fits(design) { rules.surely_fits(smaller) }

  prove every sale in design.sales {
    rules.most_for_market(smaller, sale) <= rules.most_for_market(design, sale)
      and if rules.market_fits(design, sale) { rules.market_fits(smaller, sale) }
  } by {
    market_still_fits(design, dropped, smaller, sale)
  }
}

proof fn market_still_fits(design: Design, dropped: Name, smaller: Design, sale: design.Sale) {
  require rules.has_sound_limits(design.licenses)
  require rules.price_of(smaller.components) <= rules.price_of(design.components)
  require smaller.licenses
    == design.licenses.map(license => rules.license_left(design, dropped, license))

  claim rules.most_for_market(smaller, sale) <= rules.most_for_market(design, sale)
  claim if rules.market_fits(design, sale) { rules.market_fits(smaller, sale) }

  prove every at, license in design.licenses {
    rules.list_price(smaller.licenses[at], smaller.components, sale)
      <= rules.list_price(license, design.components, sale)
  }

  prove rules.most_per_device(smaller, sale) <= rules.most_per_device(design, sale)
}

// Each market's bill is no more than if every fee were paid, so their sum is no more either.
proof fn sum_of_bills_is_bounded(design: Design, markets: [Market]) {
  spec most = design.sales.sum(sale => rules.most_for_market(design, sale))

  claim if rules.are_fair_bills(design, markets) { rules.cost_of(markets) <= most }
}

// Each bill is the one that `market.price` gives for its line of sales. The call is written twice
// because only `returns _` says that it ends without a panic. `returns bill` takes that for
// granted, and just names the result.
spec fn are_priced(design: Design, markets: [Market]) -> Bool {
  every each in markets {
    market.price(design, each.sale) returns _
      and market.price(design, each.sale) returns bill
      and bill == each
  }
}

proof fn prices_alike(design: Design, resold: Design, before: [Market], after: [Market]) {
  require resold == Design { ..design, sales: resold.sales }
  require are_priced(design, before) and are_priced(resold, after)

  claim accounts.charge_alike(before, after)

  // Each bill is compared with every bill for the same market.
  prove every bill in before { accounts.charge_alike([bill], after) } by {
    prove every other in after {
      if rules.is_same_market(bill.sale, other.sale) { bill.charges == other.charges }
    } by {
      // Two lines for one market differ only in their units, which no charge depends on.
      market.charges_ignore_volume(design, resold, bill.sale, other.sale)
    }
  }
}
