// Compares the library with the plain model, on 2,000 random designs of each kind. Each test ends
// by checking that its designs reached the cases that matter.
import ./design { Design }
import ./model { Wanted, Year }
import ./random_designs { design_from, regional_design_from, yearly_design_from }
import ./report
import ./royalties { Account, Assessment, Charge, Cut }

fn as_year(account: Account) -> Year {
  Year {
    license: account.license,
    devices: account.devices,
    running: account.running.units,
    discount: account.discount.units,
    adjustment: account.adjustment.units,
    total: account.total.units,
  }
}

fn charges_in(assessment: Assessment) -> List<Charge> {
  assessment.markets.flat_map(market => market.charges)
}

// Assesses a design, and expects each figure to be the model's. A failure shows the design's seed.
fn checked_assessment(design: Design, seed: Int) -> Assessment {
  assessment = royalties.assess(design)
  bills = assessment.markets.map(market => {
    Map.of(market.charges, charge => (Text(charge.license), charge.due.units))
  })

  expect (seed, bills) == (seed, design.sales.map(sale => model.bill(design, sale, none)))
  expect (seed, assessment.accounts.map(as_year)) == (seed, model.years(design, none))

  total = model.total(design, none)
  devices = design.sales.sum(sale => sale.units)
  expect (seed, assessment.total.units) == (seed, total)
  expect (seed, assessment.per_device.units) == (seed, (2 * total + devices) / (2 * devices))

  saved = design.features.map(feature => (feature.name, total - model.total(design, feature.name)))
  expect (seed, assessment.savings.map(each => (each.feature, each.total.units))) == (seed, saved)
  assessment
}

test "every figure is the model's, and with no yearly terms the total is that of the bills" {
  var cuts = List<Cut>(), negative_savings = 0
  for seed in 0..2000 {
    design = design_from(u64(seed))
    assessment = checked_assessment(design, seed)
    total = model.whole_bill(design, none)
    expect assessment.total.units == total
    for saving in assessment.savings {
      expect saving.total.units == total - model.whole_bill(design, saving.feature)
    }

    cuts += charges_in(assessment).flat_map(charge => charge.cuts)
    negative_savings += assessment.savings.count(saving => saving.total < 0)
  }

  expect cuts.size > 500 and cuts.count(cut => cut.taken < cut.offered) > 100
  expect negative_savings > 10
}

test "with yearly terms, every figure is the model's" {
  var accounts = List<Account>(), charged_for_no_device = 0
  for seed in 0..2000 {
    assessment = checked_assessment(yearly_design_from(u64(seed)), seed)
    charged = Set.of(charges_in(assessment).map(charge => charge.position))
    charged_for_no_device += charged.size - assessment.accounts.size
    accounts += assessment.accounts
  }

  expect accounts.count(account => account.discount > 0 and account.adjustment > 0) > 100
  expect accounts.count(account => account.discount > 0 and account.adjustment < 0) > 100
  expect accounts.count(account => account.running == 0) > 100 and charged_for_no_device > 100
}

test "with regional rates, every figure is the model's" {
  var discounted = List<Charge>()
  for seed in 0..2000 {
    assessment = checked_assessment(regional_design_from(u64(seed)), seed)
    discounted += charges_in(assessment).filter(charge => charge.regional_discount > 0)
  }

  expect discounted.count(charge => charge.cuts.is_empty() and charge.due == charge.floor > 0) > 100
  expect discounted.count(charge => charge.cuts.any(cut => cut.taken > 0)) > 100
  expect discounted.count(charge => charge.due == 0) > 100
}

test "each right is listed under the highest-ranked license whose standing fee covers it" {
  var struck_out = 0, struck_out_of_pools = 0, struck_out_on_components = 0
  for seed in 0..2000 {
    design = design_from(u64(seed))
    for market in royalties.assess(design).markets {
      wants = model.left_by_suppliers(design, market.sale, none)
      standing = model.standing_fees(design, wants)
      expected = wants.filter_map(wanted => {
        owed = try standing.first_where(each => model.is_granted(each, wanted))
        (Text(owed.license.name), wanted)
      })

      listed = market.charges.flat_map(charge => charge.pays_for.map(need => {
        wanted = Wanted { right: need.right, component: need.component, country: need.country }
        (Text(charge.license), wanted)
      }))

      expect (seed, Set.of(listed)) == (seed, Set.of(expected))
      gone = model.due_fees(design, wants).filter(owed => not standing.has(owed))
      struck_out += gone.size
      struck_out_of_pools += gone.count(owed => owed.license.is_pool)
      struck_out_on_components += gone.count(owed => owed.component is not none)
    }
  }

  expect struck_out > 500 and struck_out_of_pools > 100 and struck_out_on_components > 100
}

test "the report says that the floor stopped a regional rate exactly when it did" {
  var stopped = List<Charge>(), only_reached = 0
  for seed in 0..2000 {
    design = regional_design_from(u64(seed))
    assessment = royalties.assess(design)
    var expected = List<Bool>()
    for market in assessment.markets {
      for charge in market.charges {
        is_stopped = model.is_rate_stopped(design, market.sale, design.licenses[charge.position])
        expected.push(is_stopped)
        if is_stopped {
          stopped.push(charge)
        } else if charge.regional_discount > 0 and charge.due == charge.floor {
          only_reached += 1
        }
      }
    }

    shown = report.text(assessment)
    (bills, _) = shown.cut_text("For the year")
    lines = bills.lines().filter(line => {
      design.licenses.any(license => line.starts_with("  {license.name}: "))
    })

    expect (seed, lines.map(line => line.contains(", stopped at the floor"))) == (seed, expected)
  }

  expect stopped.count(charge => charge.regional_discount == 0) > 100
  expect stopped.count(charge => charge.regional_discount > 0) > 100 and only_reached > 100
}
