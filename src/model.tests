// Compares the library with a plain model, which calls none of its code. The model finds the
// fees that are due, rank by rank, and then tries each against all the others that still stand.
import random
import ./design { Component, Design, Fee, License, Name, Sale, SupplierCover, Territory }
import ./money { Percent }
import ./random_designs { design_from, regional_design_from, regional_rate, yearly_design_from }
import ./report
import ./royalties

data Wanted { right: Text, component: Text, country: Text }

// All money here is in millionths.
fn share(amount: Int, percent: Percent) -> Int { (amount * percent.units + 500_000) / 1_000_000 }

fn reaches(territory: Territory, country: Text) -> Bool {
  :countries(listed) = territory else return true
  listed.any(each => each == country)
}

fn fitted(design: Design, dropped: Name?) -> List<Component> {
  design.components.filter(component => {
    adders = design.features.filter(feature => feature.adds.has(component.name))
    adders.is_empty() or adders.any(feature => feature.name != dropped)
  })
}

fn left_by_suppliers(design: Design, sale: Sale, dropped: Name?) -> List<Wanted> {
  var open = List<Wanted>()
  for component in fitted(design, dropped) {
    for feature in design.features.filter(each => each.name != dropped) {
      for use in feature.uses.filter(each => each.component == component.name) {
        for country in [sale.made_in, sale.sold_in] {
          covers = component.supplier_covers.filter(cover => cover.rights.has(use.right))
          if covers.any(cover => reaches(cover.territory, country)) { continue }
          open.push(Wanted { right: use.right, component: component.name, country })
        }
      }
    }
  }

  open
}

// A fee that's due. A share of components is one of these for each component that it's due on.
data Owed { license: License, fee: Fee, component: Text? }

fn is_granted(owed: Owed, wanted: Wanted) -> Bool {
  owed.fee.rights.any(right => right == wanted.right)
    and reaches(owed.license.territory, wanted.country)
    and (owed.license.components?.any(name => name == wanted.component) else true)
    and (owed.component else wanted.component) == wanted.component
}

// From the highest rank to the lowest.
fn due_fees(design: Design, wants: [Wanted]) -> List<Owed> {
  var open = copy wants, due = List<Owed>()
  for license in design.licenses.sorted_by(each => not each.is_pool) {
    for fee in license.fees {
      candidates: List<Owed> = if fee.price is :percent_of_components(_) {
        design.components.map(part => Owed { license, fee, component: part.name })
      } else {
        [Owed { license, fee, component: none }]
      }

      for owed in candidates {
        if open.any(wanted => is_granted(owed, wanted)) { due.push(owed) }
        open.retain(wanted => not is_granted(owed, wanted))
      }
    }
  }

  due
}

fn standing_fees(design: Design, wants: [Wanted]) -> List<Owed> {
  due = due_fees(design, wants)
  var standing = copy due
  for owed in due.reversed() {
    others = standing.filter(other => other != owed)
    from_it = wants.filter(wanted => is_granted(owed, wanted))
    if from_it.all(wanted => others.any(other => is_granted(other, wanted))) { standing = others }
  }

  standing
}

// A license's royalty before its regional rate and reductions, or none if it has no standing fee.
fn royalty_of(license: License, standing: [Owed], parts: [Component], sale: Sale) -> Int? {
  var royalty: Int? = none
  for fee in license.fees {
    paid = standing.filter(owed => owed.license == license and owed.fee == fee)
    if paid.is_empty() { continue }
    paid_on = parts.filter(part => paid.any(owed => owed.component == Text(part.name)))
    cost = match fee.price {
      :per_device(amount) => amount.units
      :percent_of_device(rate) => share(sale.device_price.units, rate)
      :percent_of_module(rate) => share(parts.sum(part => part.price.units), rate)
      :percent_of_components(rate) => share(paid_on.sum(part => part.price.units), rate)
    }

    royalty = (royalty else 0) + cost
  }

  fees = try royalty
  if license.cap is some(cap) and fees > cap.units { return cap.units }
  max(fees, license.floor.units)
}

fn at_regional_rate(royalty: Int, license: License, sale: Sale) -> Int {
  for rate in license.regional_rates {
    if rate.sold_in.any(country => country == sale.sold_in) {
      return max(royalty - share(royalty, rate.percent_off), license.floor.units)
    }
  }

  royalty
}

fn bill(design: Design, sale: Sale, dropped: Name?) -> Map<Text, Int> {
  standing = standing_fees(design, left_by_suppliers(design, sale, dropped))
  var owed = Map<Text, Int>()
  for license in design.licenses {
    if royalty_of(license, standing, fitted(design, dropped), sale) is some(royalty) {
      owed[license.name] = at_regional_rate(royalty, license, sale)
    }
  }

  for reduction in design.reductions {
    own = owed.get(reduction.license) else continue
    var others = 0
    for name, royalty in owed {
      is_named = reduction.stacked_with?.any(other => other == name) else true
      if is_named and name != reduction.license { others += royalty }
    }

    needs_another = reduction.relief is :percent_off(_) | :offset_percent(_)
    if needs_another and others == 0 { continue }
    lowered = match reduction.relief {
      :percent_off(rate) => own - share(own, rate)
      :offset_percent(rate) => own - share(others, rate)
      :ceiling(amount) => min(own, amount.units - others)
      :ceiling_percent(rate) => min(own, share(sale.device_price.units, rate) - others)
    }

    license = design.licenses.first_where(each => each.name == reduction.license)
      else panic("it's owed something")
    owed[license.name] = max(lowered, license.floor.units)
  }

  owed
}

fn whole_bill(design: Design, dropped: Name?) -> Int {
  design.sales.sum(sale => bill(design, sale, dropped).values().sum() * sale.units)
}

test "every royalty, total and saving is the model's" {
  var cuts = 0, cuts_held_by_floor = 0, negative_savings = 0
  for seed in 0..2000 {
    design = design_from(u64(seed))
    assessment = royalties.assess(design)
    for at, market in assessment.markets {
      owed = Map.of(market.charges, charge => (Text(charge.license), charge.due.units))
      expect (seed, owed) == (seed, bill(design, design.sales[at], none))
      made = market.charges.flat_map(charge => charge.cuts)
      cuts += made.size
      cuts_held_by_floor += made.count(cut => cut.taken < cut.offered)
    }

    total = whole_bill(design, none)
    devices = design.sales.sum(sale => sale.units)
    expect assessment.total.units == total
    expect assessment.per_device.units == (2 * total + devices) / (2 * devices)
    expect assessment.savings.map(saving => (saving.feature, saving.total.units))
      == design.features.map(feature => (feature.name, total - whole_bill(design, feature.name)))
    negative_savings += assessment.savings.count(saving => saving.total < 0)
  }

  // The designs have to reach the cases that matter.
  expect cuts > 500 and cuts_held_by_floor > 100 and negative_savings > 10
}

test "each right is listed under the highest-ranked license whose standing fee covers it" {
  var struck_out = 0, struck_out_of_pools = 0, struck_out_on_components = 0
  for seed in 0..2000 {
    design = design_from(u64(seed))
    for market in royalties.assess(design).markets {
      wants = left_by_suppliers(design, market.sale, none)
      standing = standing_fees(design, wants)
      expected = wants.filter_map(wanted => {
        owed = try standing.first_where(each => is_granted(each, wanted))
        (Text(owed.license.name), wanted)
      })

      listed = market.charges.flat_map(charge => charge.pays_for.map(need => {
        wanted = Wanted { right: need.right, component: need.component, country: need.country }
        (Text(charge.license), wanted)
      }))

      expect (seed, Set.of(listed)) == (seed, Set.of(expected))
      gone = due_fees(design, wants).filter(owed => not standing.has(owed))
      struck_out += gone.size
      struck_out_of_pools += gone.count(owed => owed.license.is_pool)
      struck_out_on_components += gone.count(owed => owed.component is not none)
    }
  }

  // The designs have to reach the cases that matter.
  expect struck_out > 500 and struck_out_of_pools > 100 and struck_out_on_components > 100
}

data Year { license: Text, devices: Int, running: Int, discount: Int, adjustment: Int, total: Int }

// Finds each device's tier, one device at a time.
fn tier_sizes(license: License, devices: Int) -> List<Int> {
  var sizes = license.yearly.tiers.map(_ => 0)
  for device in 1..=devices {
    if license.yearly.tiers.find_last_where(tier => device > tier.above) is some(at) {
      sizes[at] += 1
    }
  }

  sizes
}

fn year_of(license: License, sales: [Sale], bills: [Map<Text, Int>]) -> Year? {
  terms = license.yearly
  var devices = 0, running = 0, off = terms.tiers.map(_ => 0)
  for line, sale in sales {
    due = bills[line].get(license.name) else continue
    devices += sale.units
    running += due * sale.units
    for at, tier in terms.tiers {
      lowered = max(due - share(due, tier.percent_off), license.floor.units)
      off[at] += (due - lowered) * sale.units
    }
  }

  if devices == 0 { return none }
  var discount = 0
  for at, size in tier_sizes(license, devices) { discount += off[at] * size / devices }

  net = running - discount
  var adjustment = 0
  if net < terms.minimum.units { adjustment = terms.minimum.units - net }
  if terms.maximum is some(most) and net > most.units { adjustment = most.units - net }
  total = net + adjustment + terms.fixed_fee.units
  Year { license: license.name, devices, running, discount, adjustment, total }
}

fn years(design: Design, dropped: Name?) -> List<Year> {
  bills = design.sales.map(sale => bill(design, sale, dropped))
  design.licenses.filter_map(license => year_of(license, design.sales, bills))
}

fn as_year(account: royalties.Account) -> Year {
  Year {
    license: account.license,
    devices: account.devices,
    running: account.running.units,
    discount: account.discount.units,
    adjustment: account.adjustment.units,
    total: account.total.units,
  }
}

test "with yearly terms, every account, total and saving is the model's" {
  var seen = List<Year>(), charged_for_no_device = 0
  for seed in 0..2000 {
    design = yearly_design_from(u64(seed))
    assessment = royalties.assess(design)
    found = assessment.accounts.map(as_year)
    expect (seed, found) == (seed, years(design, none))
    total = found.sum(year => year.total)
    expect assessment.total.units == total
    for saving in assessment.savings {
      expect saving.total.units == total - years(design, saving.feature).sum(year => year.total)
    }

    charged = assessment.markets.flat_map(market => market.charges.map(charge => charge.position))
    charged_for_no_device += Set.of(charged).size - found.size
    seen += found
  }

  // The designs have to reach the cases that matter.
  expect seen.count(year => year.discount > 0 and year.adjustment > 0) > 100
  expect seen.count(year => year.discount > 0 and year.adjustment < 0) > 100
  expect seen.count(year => year.running == 0) > 100 and charged_for_no_device > 100
}

test "yearly terms change no market's bill" (seed: u64) {
  plain = royalties.assess(design_from(seed)).markets
  expect royalties.assess(yearly_design_from(seed)).markets[..plain.size] == plain
}

test "with regional rates, every royalty, account and saving is the model's" {
  var discounted = List<royalties.Charge>()
  for seed in 0..2000 {
    design = regional_design_from(u64(seed))
    assessment = royalties.assess(design)
    for at, market in assessment.markets {
      owed = Map.of(market.charges, charge => (Text(charge.license), charge.due.units))
      expect (seed, owed) == (seed, bill(design, design.sales[at], none))
      discounted += market.charges.filter(charge => charge.regional_discount > 0)
    }

    expected = years(design, none)
    expect (seed, assessment.accounts.map(as_year)) == (seed, expected)
    total = expected.sum(year => year.total)
    for saving in assessment.savings {
      expect saving.total.units == total - years(design, saving.feature).sum(year => year.total)
    }
  }

  // The designs have to reach the cases that matter.
  expect discounted.count(charge => charge.cuts.is_empty() and charge.due == charge.floor > 0) > 100
  expect discounted.count(charge => charge.cuts.any(cut => cut.taken > 0)) > 100
  expect discounted.count(charge => charge.due == 0) > 100
}

// Whether the regional rate would have left less to pay, had it not stopped at the floor.
fn is_rate_stopped(design: Design, sale: Sale, license: License) -> Bool {
  standing = standing_fees(design, left_by_suppliers(design, sale, none))
  royalty = royalty_of(license, standing, fitted(design, none), sale) else panic("it's charged")
  at_regional_rate(royalty, License { ..license, floor: 0 }, sale)
    < at_regional_rate(royalty, license, sale)
}

test "the report says that the floor stopped a regional rate exactly when it did" {
  var stopped = List<royalties.Charge>(), only_reached = 0
  for seed in 0..2000 {
    design = regional_design_from(u64(seed))
    assessment = royalties.assess(design)
    var expected = List<Bool>()
    for market in assessment.markets {
      for charge in market.charges {
        is_stopped = is_rate_stopped(design, market.sale, design.licenses[charge.position])
        expected.push(is_stopped)
        if is_stopped {
          stopped.push(charge)
        } else if charge.regional_discount > 0 and charge.due == charge.floor {
          only_reached += 1
        }
      }
    }

    shown = report.text(assessment)
    (bills, _) = shown.cut_text("For the year")
    lines = bills.lines().filter(line => {
      design.licenses.any(license => line.starts_with("  {license.name}: "))
    })

    expect (seed, lines.map(line => line.contains(", stopped at the floor"))) == (seed, expected)
  }

  // The designs have to reach the cases that matter.
  expect stopped.count(charge => charge.regional_discount == 0) > 100
  expect stopped.count(charge => charge.regional_discount > 0) > 100 and only_reached > 100
}

test "a new rate changes no bill outside its countries, and nowhere who is paid" (seed: u64) {
  var design = regional_design_from(seed), rng = random.new(seed)
  before = royalties.assess(design).markets
  rate = regional_rate(edit rng)
  edit rates = design.licenses[each(0..4)].regional_rates
  rates.insert(rng.below(rates.size + 1), rate)

  for at, after in royalties.assess(design).markets {
    if not rate.sold_in.has(after.sale.sold_in) { expect after == before[at] }
    expect after.charges.map(charge => (charge.license, charge.pays_for))
      == before[at].charges.map(charge => (charge.license, charge.pays_for))
  }
}

test "splitting and reordering the lines of sales changes no account or saving" (seed: u64) {
  var design = each(yearly_design_from(seed), regional_design_from(seed)), rng = random.new(seed)
  before = royalties.assess(design)
  moved = rng.below(design.sales[0].units + 1)
  design.sales[0].units -= moved
  design.sales.push(Sale { ..design.sales[0], units: moved })
  rng.shuffle(edit design.sales)

  after = royalties.assess(design)
  expect (after.accounts, after.savings) == (before.accounts, before.savings)
}

fn each_design_from(seed: u64) -> Design {
  each(design_from(seed), yearly_design_from(seed), regional_design_from(seed))
}

test "a right that the supplier covers costs the same as not using it" (seed: u64) {
  var covered = each_design_from(seed), unused = copy covered
  covered.components[0].supplier_covers.push(SupplierCover {
    rights: ["af"],
    territory: :worldwide,
  })

  for edit feature in unused.features {
    feature.uses.retain(use => use.right != "af" or use.component != covered.components[0].name)
  }

  expect royalties.assess(covered).total == royalties.assess(unused).total
}

test "a second license for the same rights adds nothing" (seed: u64) {
  var design = each_design_from(seed)
  before = royalties.assess(design)
  design.licenses += design.licenses.map(license => License { ..license, name: "{license.name}2" })
  expect royalties.assess(design) == before
}

test "a saving is the difference between two assessments" (seed: u64) {
  design = each_design_from(seed)
  assessment = royalties.assess(design)
  for saving in assessment.savings {
    expect saving.total == assessment.total - royalties.assess(design.without(saving.feature)).total
  }
}
