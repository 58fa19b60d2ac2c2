// The royalties on one line of sales, whose devices are all made and sold in the same countries.
import ./charges { Charge }
import ./coverage { Need }
import ./design { Design, Sale }
import ./money { Amount }
import ./stacking

pub data Market {
  sale: Sale,
  charges: List<Charge>,
  supplied: List<Need>,    // covered by a supplier
  unlicensed: List<Need>,  // covered by nobody
  per_device: Amount,
  total: Amount,
}

pub fn price(design: Design, sale: Sale) -> Market {
  claim if succeeds {
    result.per_device.units == result.charges.sum(charge => charge.due.units)
      and result.total.units == result.per_device.units * sale.units
  }

  covers = coverage.covers(design, sale)
  unreduced = charges.charges(design, sale, covers)
  reduced = stacking.reduced(unreduced, design.reductions, sale.device_price)
  per_device = money.total(reduced.map(charge => charge.due))
  Market {
    sale,
    charges: reduced,
    supplied: coverage.provided_by(covers, :supplier),
    unlicensed: coverage.provided_by(covers, :nobody),
    per_device,
    total: money.times(per_device, sale.units),
  }
}
