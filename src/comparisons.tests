// Compares the library with the plain model, on 2,000 random designs of each kind. Each test ends
// by checking that its designs reached the cases that matter.
import ./model { Wanted, Year }
import ./random_designs { design_from, regional_design_from, yearly_design_from }
import ./report
import ./royalties

fn as_year(account: royalties.Account) -> Year {
  Year {
    license: account.license,
    devices: account.devices,
    running: account.running.units,
    discount: account.discount.units,
    adjustment: account.adjustment.units,
    total: account.total.units,
  }
}

test "every royalty, total and saving is the model's" {
  var cuts = 0, cuts_held_by_floor = 0, negative_savings = 0
  for seed in 0..2000 {
    design = design_from(u64(seed))
    assessment = royalties.assess(design)
    for at, market in assessment.markets {
      owed = Map.of(market.charges, charge => (Text(charge.license), charge.due.units))
      expect (seed, owed) == (seed, model.bill(design, design.sales[at], none))
      made = market.charges.flat_map(charge => charge.cuts)
      cuts += made.size
      cuts_held_by_floor += made.count(cut => cut.taken < cut.offered)
    }

    total = model.whole_bill(design, none)
    devices = design.sales.sum(sale => sale.units)
    expect assessment.total.units == total
    expect assessment.per_device.units == (2 * total + devices) / (2 * devices)
    expect assessment.savings.map(saving => (saving.feature, saving.total.units))
      == design.features.map(
        feature => (feature.name, total - model.whole_bill(design, feature.name))
      )
    negative_savings += assessment.savings.count(saving => saving.total < 0)
  }

  expect cuts > 500 and cuts_held_by_floor > 100 and negative_savings > 10
}

test "with yearly terms, every account, total and saving is the model's" {
  var seen = List<Year>(), charged_for_no_device = 0
  for seed in 0..2000 {
    design = yearly_design_from(u64(seed))
    assessment = royalties.assess(design)
    found = assessment.accounts.map(as_year)
    expect (seed, found) == (seed, model.years(design, none))
    total = found.sum(year => year.total)
    expect assessment.total.units == total
    for saving in assessment.savings {
      expect saving.total.units
        == total - model.years(design, saving.feature).sum(year => year.total)
    }

    charged = assessment.markets.flat_map(market => market.charges.map(charge => charge.position))
    charged_for_no_device += Set.of(charged).size - found.size
    seen += found
  }

  expect seen.count(year => year.discount > 0 and year.adjustment > 0) > 100
  expect seen.count(year => year.discount > 0 and year.adjustment < 0) > 100
  expect seen.count(year => year.running == 0) > 100 and charged_for_no_device > 100
}

test "with regional rates, every royalty, account and saving is the model's" {
  var discounted = List<royalties.Charge>()
  for seed in 0..2000 {
    design = regional_design_from(u64(seed))
    assessment = royalties.assess(design)
    for at, market in assessment.markets {
      owed = Map.of(market.charges, charge => (Text(charge.license), charge.due.units))
      expect (seed, owed) == (seed, model.bill(design, design.sales[at], none))
      discounted += market.charges.filter(charge => charge.regional_discount > 0)
    }

    expected = model.years(design, none)
    expect (seed, assessment.accounts.map(as_year)) == (seed, expected)
    total = expected.sum(year => year.total)
    for saving in assessment.savings {
      expect saving.total.units
        == total - model.years(design, saving.feature).sum(year => year.total)
    }
  }

  expect discounted.count(charge => charge.cuts.is_empty() and charge.due == charge.floor > 0) > 100
  expect discounted.count(charge => charge.cuts.any(cut => cut.taken > 0)) > 100
  expect discounted.count(charge => charge.due == 0) > 100
}

test "each right is listed under the highest-ranked license whose standing fee covers it" {
  var struck_out = 0, struck_out_of_pools = 0, struck_out_on_components = 0
  for seed in 0..2000 {
    design = design_from(u64(seed))
    for market in royalties.assess(design).markets {
      wants = model.left_by_suppliers(design, market.sale, none)
      standing = model.standing_fees(design, wants)
      expected = wants.filter_map(wanted => {
        owed = try standing.first_where(each => model.is_granted(each, wanted))
        (Text(owed.license.name), wanted)
      })

      listed = market.charges.flat_map(charge => charge.pays_for.map(need => {
        wanted = Wanted { right: need.right, component: need.component, country: need.country }
        (Text(charge.license), wanted)
      }))

      expect (seed, Set.of(listed)) == (seed, Set.of(expected))
      gone = model.due_fees(design, wants).filter(owed => not standing.has(owed))
      struck_out += gone.size
      struck_out_of_pools += gone.count(owed => owed.license.is_pool)
      struck_out_on_components += gone.count(owed => owed.component is not none)
    }
  }

  expect struck_out > 500 and struck_out_of_pools > 100 and struck_out_on_components > 100
}

test "the report says that the floor stopped a regional rate exactly when it did" {
  var stopped = List<royalties.Charge>(), only_reached = 0
  for seed in 0..2000 {
    design = regional_design_from(u64(seed))
    assessment = royalties.assess(design)
    var expected = List<Bool>()
    for market in assessment.markets {
      for charge in market.charges {
        is_stopped = model.is_rate_stopped(design, market.sale, design.licenses[charge.position])
        expected.push(is_stopped)
        if is_stopped {
          stopped.push(charge)
        } else if charge.regional_discount > 0 and charge.due == charge.floor {
          only_reached += 1
        }
      }
    }

    shown = report.text(assessment)
    (bills, _) = shown.cut_text("For the year")
    lines = bills.lines().filter(line => {
      design.licenses.any(license => line.starts_with("  {license.name}: "))
    })

    expect (seed, lines.map(line => line.contains(", stopped at the floor"))) == (seed, expected)
  }

  expect stopped.count(charge => charge.regional_discount == 0) > 100
  expect stopped.count(charge => charge.regional_discount > 0) > 100 and only_reached > 100
}
