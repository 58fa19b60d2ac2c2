// What the reductions do to a whole bill, replayed one at a time. Money is in millionths.
part of rules

// A charge, part way through the reductions.
pub spec data Royalty { license: Name, floor: Int, due: Int, cuts: List<Deduction> }

pub spec data Deduction { step: Int, offered: Int, taken: Int }

// The amounts and the cuts are those that come of making every reduction, in the stated order.
pub spec fn makes_every_reduction(
  reductions: [Reduction],
  device_price: Money,
  charges: [Charge],
) -> Bool {
  charges.map(as_billed) == after_reductions(charges.map(unreduced), reductions, device_price)
}

// No license costs more than it would if there were no reductions.
pub spec fn raises_no_royalty(design: Design, sale: Sale, charges: [Charge]) -> Bool {
  every charge in charges {
    design.licenses.get(charge.position) is some(license)
      and charge.due.units <= royalty_in(
        sale.sold_in,
        fees_for(license, charge.pays_for, design.components, sale),
        license,
      )
  }
}

// A license with a ceiling, together with those that it's stacked with, costs no more than that
// ceiling, unless it's at its floor. This says nothing of how the reductions are made.
pub spec fn keeps_to_ceilings(
  reductions: [Reduction],
  device_price: Money,
  charges: [Charge],
) -> Bool {
  every reduction in reductions { keeps_to_ceiling(reduction, device_price, charges) }
}

pub spec fn keeps_to_ceiling(reduction: Reduction, device_price: Money, charges: [Charge]) -> Bool {
  others =
    charges.sum(charge => if stacks_with(reduction, charge.license) { charge.due.units } else { 0 })
  every charge in charges {
    if charge.license == reduction.license and charge.due > charge.floor {
      match reduction.relief {
        :ceiling(amount) => charge.due.units + others <= amount.units
        :ceiling_percent(rate) => charge.due.units + others <= share(device_price.units, rate)
        :percent_off(_) | :offset_percent(_) => true
      }
    }
  }
}

pub spec fn as_billed(charge: Charge) -> Royalty {
  cuts = charge.cuts.map(cut => Deduction {
    step: cut.step,
    offered: cut.offered.units,
    taken: cut.taken.units,
  })

  Royalty { license: charge.license, floor: charge.floor.units, due: charge.due.units, cuts }
}

pub spec fn unreduced(charge: Charge) -> Royalty {
  Royalty { license: charge.license, floor: charge.floor.units, due: before_cuts(charge), cuts: [] }
}

pub spec fn after_reductions(
  start: [Royalty],
  reductions: [Reduction],
  device_price: Money,
) -> [Royalty] {
  last = reductions.last() else return start
  before = after_reductions(start, reductions[..reductions.size - 1], device_price)
  after_reduction(before, last, reductions.size, device_price)
}

pub spec fn after_reduction(
  before: [Royalty],
  reduction: Reduction,
  step: Int,
  device_price: Money,
) -> [Royalty] {
  others = stacked_cost(before, reduction)
  before.map(royalty => relieved(royalty, reduction, step, others, device_price))
}

pub spec fn stacked_cost(royalties: [Royalty], reduction: Reduction) -> Int {
  royalties.sum(royalty => if stacks_with(reduction, royalty.license) { royalty.due } else { 0 })
}

pub spec fn stacks_with(reduction: Reduction, license: Name) -> Bool {
  named = reduction.stacked_with else return license != reduction.license
  named.has(license)
}

// A reduction only touches its own license.
pub spec fn relieved(
  royalty: Royalty,
  reduction: Reduction,
  step: Int,
  others: Int,
  device_price: Money,
) -> Royalty {
  offered = relief_offered(reduction.relief, royalty.due, others, device_price)
  if royalty.license != reduction.license or offered == 0 { return royalty }
  due = min(royalty.due, max(royalty.due - offered, royalty.floor))
  cut = Deduction { step, offered, taken: royalty.due - due }
  Royalty { ..royalty, due, cuts: royalty.cuts + [cut] }
}

pub spec fn relief_offered(relief: Relief, own: Int, others: Int, device_price: Money) -> Int {
  match relief {
    :percent_off(percent) => if others == 0 { 0 } else { share(own, percent) }
    :offset_percent(percent) => share(others, percent)
    :ceiling(amount) => max(own + others - amount.units, 0)
    :ceiling_percent(percent) => max(own + others - share(device_price.units, percent), 0)
  }
}
