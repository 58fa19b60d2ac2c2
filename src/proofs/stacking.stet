// The terms of stacking's claims, and why a ceiling that has been met stays met.
part of stacking

pub spec fn total_due(charges: [Charge]) -> Int { charges.sum(charge => charge.due.units) }

pub spec fn is_stacked_with_others(reduction: Reduction) -> Bool {
  not rules.stacks_with(reduction, reduction.license)
}

pub spec fn have_distinct_licenses(charges: [Charge]) -> Bool {
  rules.has_no_repeat(charges.map(charge => charge.license))
}

// The same licenses are paid for the same needs. None costs more, or has sunk below its floor,
// and its cuts account for all that it lost.
pub spec fn only_lowered(before: [Charge], after: [Charge]) -> Bool {
  after.size == before.size and every at, charge in after {
    charge == Charge { ..before[at], cuts: charge.cuts, due: charge.due }
      and min(before[at].floor, before[at].due) <= charge.due <= before[at].due
      and rules.before_cuts(charge) == rules.before_cuts(before[at])
  }
}

// No later reduction can undo a ceiling, since it raises nothing.
proof fn ceilings_stay_kept(
  made: [Reduction],
  device_price: Amount,
  before: [Charge],
  after: [Charge],
) {
  require only_lowered(before, after)

  claim if rules.keeps_to_ceilings(made, device_price, before) {
    rules.keeps_to_ceilings(made, device_price, after)
  }
}
