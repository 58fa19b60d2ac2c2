// A plain model of the royalties, which calls none of the library's code. It finds the fees that
// are due, rank by rank, and then tries each against all the others that still stand.
//
// All money here is in millionths, and `dropped` is a feature to leave out of the design.
import ./design { Component, Design, Fee, License, Name, Sale, Territory }
import ./money { Percent }

pub data Wanted { right: Text, component: Text, country: Text }

fn share(amount: Int, percent: Percent) -> Int { (amount * percent.units + 500_000) / 1_000_000 }

fn reaches(territory: Territory, country: Text) -> Bool {
  :countries(listed) = territory else return true
  listed.any(each => each == country)
}

fn fitted(design: Design, dropped: Name?) -> List<Component> {
  design.components.filter(component => {
    adders = design.features.filter(feature => feature.adds.has(component.name))
    adders.is_empty() or adders.any(feature => feature.name != dropped)
  })
}

pub fn left_by_suppliers(design: Design, sale: Sale, dropped: Name?) -> List<Wanted> {
  var open = List<Wanted>()
  for component in fitted(design, dropped) {
    for feature in design.features.filter(each => each.name != dropped) {
      for use in feature.uses.filter(each => each.component == component.name) {
        for country in [sale.made_in, sale.sold_in] {
          covers = component.supplier_covers.filter(cover => cover.rights.has(use.right))
          if covers.any(cover => reaches(cover.territory, country)) { continue }
          open.push(Wanted { right: use.right, component: component.name, country })
        }
      }
    }
  }

  open
}

// A fee that's due. A share of components is one of these for each component that it's due on.
pub data Owed { license: License, fee: Fee, component: Text? }

pub fn is_granted(owed: Owed, wanted: Wanted) -> Bool {
  owed.fee.rights.any(right => right == wanted.right)
    and reaches(owed.license.territory, wanted.country)
    and (owed.license.components?.any(name => name == wanted.component) else true)
    and (owed.component else wanted.component) == wanted.component
}

// From the highest rank to the lowest.
pub fn due_fees(design: Design, wants: [Wanted]) -> List<Owed> {
  var open = copy wants, due = List<Owed>()
  for license in design.licenses.sorted_by(each => not each.is_pool) {
    for fee in license.fees {
      candidates: List<Owed> = if fee.price is :percent_of_components(_) {
        design.components.map(part => Owed { license, fee, component: part.name })
      } else {
        [Owed { license, fee, component: none }]
      }

      for owed in candidates {
        if open.any(wanted => is_granted(owed, wanted)) { due.push(owed) }
        open.retain(wanted => not is_granted(owed, wanted))
      }
    }
  }

  due
}

pub fn standing_fees(design: Design, wants: [Wanted]) -> List<Owed> {
  due = due_fees(design, wants)
  var standing = copy due
  for owed in due.reversed() {
    others = standing.filter(other => other != owed)
    from_it = wants.filter(wanted => is_granted(owed, wanted))
    if from_it.all(wanted => others.any(other => is_granted(other, wanted))) { standing = others }
  }

  standing
}

// A license's royalty before its regional rate and reductions, or none if it has no standing fee.
fn royalty_of(license: License, standing: [Owed], parts: [Component], sale: Sale) -> Int? {
  var royalty: Int? = none
  for fee in license.fees {
    paid = standing.filter(owed => owed.license == license and owed.fee == fee)
    if paid.is_empty() { continue }
    paid_on = parts.filter(part => paid.any(owed => owed.component == Text(part.name)))
    cost = match fee.price {
      :per_device(amount) => amount.units
      :percent_of_device(rate) => share(sale.device_price.units, rate)
      :percent_of_module(rate) => share(parts.sum(part => part.price.units), rate)
      :percent_of_components(rate) => share(paid_on.sum(part => part.price.units), rate)
    }

    royalty = (royalty else 0) + cost
  }

  fees = try royalty
  if license.cap is some(cap) and fees > cap.units { return cap.units }
  max(fees, license.floor.units)
}

fn at_regional_rate(royalty: Int, license: License, sale: Sale) -> Int {
  for rate in license.regional_rates {
    if rate.sold_in.any(country => country == sale.sold_in) {
      return max(royalty - share(royalty, rate.percent_off), license.floor.units)
    }
  }

  royalty
}

// Whether the regional rate would have left less to pay, had it not stopped at the floor.
pub fn is_rate_stopped(design: Design, sale: Sale, license: License) -> Bool {
  standing = standing_fees(design, left_by_suppliers(design, sale, none))
  royalty = royalty_of(license, standing, fitted(design, none), sale) else panic("it's charged")
  at_regional_rate(royalty, License { ..license, floor: 0 }, sale)
    < at_regional_rate(royalty, license, sale)
}

// What each charged license is due on one device.
pub fn bill(design: Design, sale: Sale, dropped: Name?) -> Map<Text, Int> {
  standing = standing_fees(design, left_by_suppliers(design, sale, dropped))
  var owed = Map<Text, Int>()
  for license in design.licenses {
    if royalty_of(license, standing, fitted(design, dropped), sale) is some(royalty) {
      owed[license.name] = at_regional_rate(royalty, license, sale)
    }
  }

  for reduction in design.reductions {
    own = owed.get(reduction.license) else continue
    var others = 0
    for name, royalty in owed {
      is_named = reduction.stacked_with?.any(other => other == name) else true
      if is_named and name != reduction.license { others += royalty }
    }

    needs_another = reduction.relief is :percent_off(_) | :offset_percent(_)
    if needs_another and others == 0 { continue }
    lowered = match reduction.relief {
      :percent_off(rate) => own - share(own, rate)
      :offset_percent(rate) => own - share(others, rate)
      :ceiling(amount) => min(own, amount.units - others)
      :ceiling_percent(rate) => min(own, share(sale.device_price.units, rate) - others)
    }

    license = design.licenses.first_where(each => each.name == reduction.license)
      else panic("it's owed something")
    owed[license.name] = max(lowered, license.floor.units)
  }

  owed
}

// The sum of the markets' bills, before any yearly terms.
pub fn whole_bill(design: Design, dropped: Name?) -> Int {
  design.sales.sum(sale => bill(design, sale, dropped).values().sum() * sale.units)
}

pub data Year {
  license: Text,
  devices: Int,
  running: Int,
  discount: Int,
  adjustment: Int,
  total: Int,
}

// Finds each device's tier, one device at a time.
fn tier_sizes(license: License, devices: Int) -> List<Int> {
  var sizes = license.yearly.tiers.map(_ => 0)
  for device in 1..=devices {
    if license.yearly.tiers.find_last_where(tier => device > tier.above) is some(at) {
      sizes[at] += 1
    }
  }

  sizes
}

fn year_of(license: License, sales: [Sale], bills: [Map<Text, Int>]) -> Year? {
  terms = license.yearly
  var devices = 0, running = 0, off = terms.tiers.map(_ => 0)
  for line, sale in sales {
    due = bills[line].get(license.name) else continue
    devices += sale.units
    running += due * sale.units
    for at, tier in terms.tiers {
      lowered = max(due - share(due, tier.percent_off), license.floor.units)
      off[at] += (due - lowered) * sale.units
    }
  }

  if devices == 0 { return none }
  var discount = 0
  for at, size in tier_sizes(license, devices) { discount += off[at] * size / devices }

  net = running - discount
  var adjustment = 0
  if net < terms.minimum.units { adjustment = terms.minimum.units - net }
  if terms.maximum is some(most) and net > most.units { adjustment = most.units - net }
  total = net + adjustment + terms.fixed_fee.units
  Year { license: license.name, devices, running, discount, adjustment, total }
}

pub fn years(design: Design, dropped: Name?) -> List<Year> {
  bills = design.sales.map(sale => bill(design, sale, dropped))
  design.licenses.filter_map(license => year_of(license, design.sales, bills))
}

pub fn total(design: Design, dropped: Name?) -> Int {
  years(design, dropped).sum(year => year.total)
}
