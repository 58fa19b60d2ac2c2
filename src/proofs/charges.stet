// The terms of the claims on `charges`, why the fees that we pay come to no more than all of a
// license's fees, and why regional rates don't change what's charged for.
part of charges

spec fn are_charges_up_to(end: Int, design: Design, covers: [Cover], charges: [Charge]) -> Bool {
  rules.pays_each_license_once(design, charges)
    and (every charge in charges { charge.position < end and is_charge(design, covers, charge) })
    and every cover in covers {
      if cover.provider is :license(position) and position < end {
        any charge in charges { charge.position == position }
      }
    }
}

spec fn is_charge(design: Design, covers: [Cover], charge: Charge) -> Bool {
  design.licenses.get(charge.position) is some(license)
    and charge.floor == license.floor <= charge.due
    and (if license.cap is some(cap) and license.floor <= cap { charge.due <= cap })
    and charge.cuts.is_empty()
    and charge.pays_for.size > 0
    and charge.pays_for == coverage.listed_under(covers, :license(charge.position))
    and (if coverage.have_distinct_needs(covers) { rules.has_no_repeat(charge.pays_for) })
    and every need: Need {
      charge.pays_for.has(need) == covers.has(Cover { need, provider: :license(charge.position) })
    }
}

// One license's fees on one device are no more than if it charged every fee, on its whole base.
proof fn fees_within_list_price(
  license: License,
  needs: [Need],
  components: [Component],
  sale: Sale,
) {
  claim rules.fees_for(license, needs, components, sale)
    <= rules.list_price(license, components, sale)
}

pub proof fn charge_the_same_licenses(
  design: Design,
  rerated: Design,
  covers: [Cover],
  one: [Charge],
  other: [Charge],
) {
  require rules.differ_only_in_rates(design, rerated)
  require are_charges_up_to(design.licenses.size, design, covers, one)
  require are_charges_up_to(rerated.licenses.size, rerated, covers, other)

  claim rules.pay_for_the_same(one, other)

  same_positions(one, other)
}

spec fn are_in_order_and_among(charges: [Charge], others: [Charge]) -> Bool {
  every at, charge in charges {
    (every earlier in 0..at { charges[earlier].position < charge.position })
      and any other in others { other.position == charge.position }
  }
}

proof fn same_positions(one: [Charge], other: [Charge]) {
  require are_in_order_and_among(one, other) and are_in_order_and_among(other, one)

  claim one.size == other.size and every at, charge in one { charge.position == other[at].position }

  if one.last() is some(last) and other.last() is some(other_last) {
    same_positions(one[..one.size - 1], other[..other.size - 1])
  }
}
