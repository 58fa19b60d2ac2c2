// Reduces the royalties that are stacked on one device.
import ./charges { Charge, Cut }
import ./design { Name, Reduction, Relief }
import ./money { Amount, percent_of, total }
import ./rules { after_reduction, after_reductions, as_billed }

part proofs/stacking

// Makes the reductions in order, so that each sees the amounts that the ones before it left.
pub fn reduced(charges: [Charge], reductions: [Reduction], device_price: Amount) -> List<Charge> {
  proved require every charge in charges { charge.cuts.is_empty() }

  claim if succeeds { only_lowered(charges, result) }
  claim if succeeds { rules.cuts_follow_order(reductions, result) }
  claim if succeeds and have_distinct_licenses(charges) {
    rules.makes_every_reduction(reductions, device_price, result)
      and rules.keeps_to_ceilings(reductions, device_price, result)
  }

  claim if succeeds { total_due(result) <= total_due(charges) }
  claim if total_due(charges) <= Int.max_value() and reductions.all(is_stacked_with_others) {
    succeeds
  }

  var current = copy charges
  for at, reduction in reductions {
    // Every cut so far is from an earlier reduction, so this one's can go last.
    invariant rules.cuts_follow_order(reductions[..at], current)
    invariant if have_distinct_licenses(charges) {
      current.map(as_billed)
        == after_reductions(charges.map(as_billed), reductions[..at], device_price)
    }

    // Each ceiling is met as it's made, and stays met.
    invariant if have_distinct_licenses(charges) {
      rules.keeps_to_ceilings(reductions[..at], device_price, current)
    }

    spec before = current
    reduce(edit current, reduction, at + 1, device_price)
    proof ceilings_stay_kept(reductions[..at], device_price, before, current)
  }

  // Adding the cuts back gives the amounts that the replay started from.
  prove current.map(rules.unreduced) == charges.map(as_billed)
  current
}

fn reduce(edit charges: [Charge], reduction: Reduction, step: Int, device_price: Amount) {
  claim only_lowered(old charges, charges)
  claim every at, charge in charges {
    charge.cuts == (old charges)[at].cuts
      or (charge.license == reduction.license
        and charge.cuts.last() is some(cut)
        and cut.step == step
        and charge.cuts == (old charges)[at].cuts + [cut])
  }

  claim if succeeds and have_distinct_licenses(old charges) {
    charges.map(as_billed)
        == after_reduction((old charges).map(as_billed), reduction, step, device_price)
      and rules.keeps_to_ceiling(reduction, device_price, charges)
  }

  claim total_due(charges) <= total_due(old charges)
  claim if total_due(old charges) <= Int.max_value() and is_stacked_with_others(reduction) {
    succeeds
  }

  target = charges.find_where(charge => charge.license == reduction.license) else return
  stacked = stacked_total(charges, reduction)

  edit charge = charges[target]
  offered = relief_amount(reduction.relief, charge.due, stacked, device_price)
  if offered == 0 { return }
  taken = min(offered, max(charge.due - charge.floor, 0))
  charge.due -= taken
  charge.cuts.push(Cut { step, offered, taken })
}

fn stacked_total(charges: [Charge], reduction: Reduction) -> Amount {
  claim if succeeds {
    result.units == rules.stacked_cost(charges.map(as_billed), reduction)
  }

  claim if total_due(charges) <= Int.max_value() { succeeds }
  claim if succeeds {
    every charge in charges {
      rules.stacks_with(reduction, charge.license)
        or result.units + charge.due.units <= total_due(charges)
    }
  }

  dues = charges.filter_map(charge => if is_stacked_with(reduction, charge.license) {
    charge.due
  } else {
    none
  })

  prove dues.sum(due => due.units) == rules.stacked_cost(charges.map(as_billed), reduction)
  total(dues)
}

fn is_stacked_with(reduction: Reduction, license: Name) -> Bool {
  if reduction.stacked_with is some(others) {
    others.has(license)
  } else {
    license != reduction.license
  }
}

// A ceiling applies even if the others cost nothing, and the other reliefs don't.
fn relief_amount(relief: Relief, due: Amount, stacked: Amount, device_price: Amount) -> Amount {
  claim if succeeds {
    result.units == rules.relief_offered(relief, due.units, stacked.units, device_price)
  }

  match relief {
    :percent_off(percent) => if stacked > 0 { percent_of(due, percent) } else { 0 }
    :offset_percent(percent) => percent_of(stacked, percent)
    :ceiling(ceiling) => excess(total([due, stacked]), ceiling)
    :ceiling_percent(percent) => excess(total([due, stacked]), percent_of(device_price, percent))
  }
}

fn excess(amount: Amount, limit: Amount) -> Amount { max(amount - limit, 0) }
