// What a regional rate does to a royalty, in millionths, and how two designs compare if only their
// regional rates differ.
part of rules

// The first rate that lists the country comes off after the cap, and stops at the floor.
pub spec fn royalty_in(country: Country, fees: Int, license: License) -> Int {
  full = limited(fees, license)
  rate = rates_listing(country, license).first() else return full
  max(full - share(full, rate.percent_off), license.floor.units)
}

// What that rate would take off if it didn't stop at the floor.
pub spec fn rate_offered(country: Country, full: Int, license: License) -> Int {
  rate = rates_listing(country, license).first() else return 0
  share(full, rate.percent_off)
}

pub spec fn rates_listing(country: Country, license: License) -> [RegionalRate] {
  license.regional_rates.filter(rate => rate.sold_in.has(country))
}

pub spec fn differ_only_in_rates(one: Design, other: Design) -> Bool {
  other == Design { ..one, licenses: other.licenses }
    and other.licenses.size == one.licenses.size
    and every at, license in other.licenses {
      license == License { ..one.licenses[at], regional_rates: license.regional_rates }
    }
}

// The same licenses are charged, with the same rights listed under them.
pub spec fn pay_for_the_same(one: [Charge], other: [Charge]) -> Bool {
  one.size == other.size and every at, charge in one {
    charge.license == other[at].license
      and charge.position == other[at].position
      and charge.pays_for == other[at].pays_for
  }
}

// Whatever rates were added, removed or changed, none of them lists the country.
pub spec fn have_the_same_rates_in(country: Country, one: Design, other: Design) -> Bool {
  one.licenses.size == other.licenses.size and every at, license in one.licenses {
    rates_listing(country, license) == rates_listing(country, other.licenses[at])
  }
}
