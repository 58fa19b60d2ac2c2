// How two designs compare if only their regional rates differ.
part of rules

pub spec fn differ_only_in_rates(one: Design, other: Design) -> Bool {
  other == Design { ..one, licenses: other.licenses }
    and other.licenses.size == one.licenses.size
    and every at, license in other.licenses {
      license == License { ..one.licenses[at], regional_rates: license.regional_rates }
    }
}

// The same licenses are charged, with the same rights listed under them.
pub spec fn pay_for_the_same(one: [Charge], other: [Charge]) -> Bool {
  one.size == other.size and every at, charge in one {
    charge.license == other[at].license
      and charge.position == other[at].position
      and charge.pays_for == other[at].pays_for
  }
}
