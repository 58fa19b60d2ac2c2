// Changes a random design in some way, and compares the library's answers before and after.
import random
import ./design { Design, License, Sale, SupplierCover }
import ./random_designs { design_from, regional_design_from, regional_rate, yearly_design_from }
import ./royalties

fn each_design_from(seed: u64) -> Design {
  each(design_from(seed), yearly_design_from(seed), regional_design_from(seed))
}

test "yearly terms change no market's bill" (seed: u64) {
  plain = royalties.assess(design_from(seed)).markets
  expect royalties.assess(yearly_design_from(seed)).markets[..plain.size] == plain
}

test "a new rate changes no bill outside its countries, and nowhere who is paid" (seed: u64) {
  var design = regional_design_from(seed), rng = random.new(seed)
  before = royalties.assess(design).markets
  rate = regional_rate(edit rng)
  edit rates = design.licenses[each(0..4)].regional_rates
  rates.insert(rng.below(rates.size + 1), rate)

  for at, after in royalties.assess(design).markets {
    if not rate.sold_in.has(after.sale.sold_in) { expect after == before[at] }
    expect after.charges.map(charge => (charge.license, charge.pays_for))
      == before[at].charges.map(charge => (charge.license, charge.pays_for))
  }
}

test "splitting and reordering the lines of sales changes no account or saving" (seed: u64) {
  var design = each(yearly_design_from(seed), regional_design_from(seed)), rng = random.new(seed)
  before = royalties.assess(design)
  moved = rng.below(design.sales[0].units + 1)
  design.sales[0].units -= moved
  design.sales.push(Sale { ..design.sales[0], units: moved })
  rng.shuffle(edit design.sales)

  after = royalties.assess(design)
  expect (after.accounts, after.savings) == (before.accounts, before.savings)
}

test "a right that the supplier covers costs the same as not using it" (seed: u64) {
  var covered = each_design_from(seed), unused = copy covered
  covered.components[0].supplier_covers.push(SupplierCover {
    rights: ["af"],
    territory: :worldwide,
  })

  for edit feature in unused.features {
    feature.uses.retain(use => use.right != "af" or use.component != covered.components[0].name)
  }

  expect royalties.assess(covered).total == royalties.assess(unused).total
}

test "a second license for the same rights adds nothing" (seed: u64) {
  var design = each_design_from(seed)
  before = royalties.assess(design)
  design.licenses += design.licenses.map(license => License { ..license, name: "{license.name}2" })
  expect royalties.assess(design) == before
}

test "a saving is the difference between two assessments" (seed: u64) {
  design = each_design_from(seed)
  assessment = royalties.assess(design)
  for saving in assessment.savings {
    expect saving.total == assessment.total - royalties.assess(design.without(saving.feature)).total
  }
}
