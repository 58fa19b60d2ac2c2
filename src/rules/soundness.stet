// Which designs are free of mistakes.
part of rules

pub spec fn is_sound(design: Design) -> Bool {
  has_no_repeat(design.components.map(component => component.name))
    and has_no_repeat(design.features.map(feature => feature.name))
    and has_distinct_names(design.licenses)
    and (every feature in design.features { is_sound_feature(design, feature) })
    and (every license in design.licenses { is_sound_license(design, license) })
    and (every reduction in design.reductions { is_sound_reduction(design, reduction) })
    and spells_each_right_one_way(design)
    and gives_only_countries(design)
    and any sale in design.sales { sale.units > 0 }
}

pub spec fn has_distinct_names(licenses: [License]) -> Bool {
  has_no_repeat(licenses.map(license => license.name))
}

pub spec fn spells_each_right_one_way(design: Design) -> Bool {
  every one: Text {
    every other: Text {
      if has_right(design, one) and has_right(design, other) and one != other {
        plain_spelling(one) != plain_spelling(other)
      }
    }
  }
}

// A name without the case of its letters A to Z, or the spaces at either end.
pub spec fn plain_spelling(name: Text) -> Text { name.trim_chars(" ").lower_ascii() }

pub spec fn gives_only_countries(design: Design) -> Bool {
  (every sale in design.sales { is_country(sale.made_in) and is_country(sale.sold_in) })
    and (every component in design.components {
      every cover in component.supplier_covers { lists_only_countries(cover.territory) }
    })
    and every license in design.licenses {
      lists_only_countries(license.territory) and every rate in license.regional_rates {
        every code in rate.sold_in { is_country(code) }
      }
    }
}

pub spec fn lists_only_countries(territory: Territory) -> Bool {
  if territory is :countries(codes) {
    every code in codes { is_country(code) }
  }
}

pub spec fn is_country(code: Country) -> Bool {
  code != "EU" and code != "EP" and code != "WO" and code != "UK"
}

pub spec fn is_sound_feature(design: Design, feature: Feature) -> Bool {
  (every name in feature.adds { has_component(design, name) })
    and every use in feature.uses { has_component(design, use.component) }
}

pub spec fn is_sound_license(design: Design, license: License) -> Bool {
  (if license.cap is some(cap) { license.floor <= cap })
    and (every fee in license.fees { fee.rights.size > 0 })
    and has_no_repeat(license.fees.flat_map(fee => fee.rights))
    and are_sound_terms(license.yearly)
    and if license.components is some(names) {
      every name in names { has_component(design, name) }
    }
}

pub spec fn are_sound_terms(terms: Yearly) -> Bool {
  (if terms.maximum is some(maximum) { terms.minimum <= maximum })
    and every at in 1..terms.tiers.size { terms.tiers[at - 1].above < terms.tiers[at].above }
}

pub spec fn is_sound_reduction(design: Design, reduction: Reduction) -> Bool {
  has_license(design, reduction.license)
    and if reduction.stacked_with is some(others) {
      every other in others { has_license(design, other) and other != reduction.license }
    }
}

pub spec fn has_component(design: Design, name: Text) -> Bool {
  any component in design.components { component.name == name }
}

pub spec fn has_right(design: Design, name: Text) -> Bool {
  (any feature in design.features {
    any use in feature.uses { use.right == name }
  })
    or (any component in design.components {
      any cover in component.supplier_covers {
        any right in cover.rights { right == name }
      }
    })
    or any license in design.licenses {
      any fee in license.fees {
        any right in fee.rights { right == name }
      }
    }
}

pub spec fn has_license(design: Design, name: Text) -> Bool {
  any license in design.licenses { license.name == name }
}

// The rest follow from `is_sound`, as `validation.sound_licenses` proves. A claim that needs no
// more than one of these names just that one.

pub spec fn has_sound_limits(licenses: [License]) -> Bool {
  every license in licenses {
    if license.cap is some(cap) { license.floor <= cap }
  }
}

// No right is in two of one license's fees, so only another license's can overlap with a fee.
pub spec fn has_distinct_fees(licenses: [License]) -> Bool {
  every license in licenses { share_no_right(license.fees) }
}

pub spec fn share_no_right(fees: [Fee]) -> Bool {
  every at, fee in fees {
    every earlier in 0..at {
      every right in fee.rights { not fees[earlier].rights.has(right) }
    }
  }
}
