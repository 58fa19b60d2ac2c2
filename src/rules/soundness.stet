// Which designs are free of mistakes.
part of rules

pub spec fn is_sound(design: Design) -> Bool {
  has_no_repeat(design.components.map(component => component.name))
    and has_no_repeat(design.features.map(feature => feature.name))
    and has_distinct_names(design.licenses)
    and (every feature in design.features { is_sound_feature(design, feature) })
    and (every license in design.licenses { is_sound_license(design, license) })
    and (every reduction in design.reductions { is_sound_reduction(design, reduction) })
    and any sale in design.sales { sale.units > 0 }
}

pub spec fn is_sound_feature(design: Design, feature: Feature) -> Bool {
  (every name in feature.adds { has_component(design, name) })
    and every use in feature.uses { has_component(design, use.component) }
}

pub spec fn is_sound_license(design: Design, license: License) -> Bool {
  (if license.cap is some(cap) { license.floor <= cap })
    and (every fee in license.fees { fee.rights.size > 0 })
    and has_no_repeat(license.fees.flat_map(fee => fee.rights))
    and are_sound_terms(license.yearly)
    and if license.components is some(names) {
      every name in names { has_component(design, name) }
    }
}

pub spec fn are_sound_terms(terms: Yearly) -> Bool {
  (if terms.maximum is some(maximum) { terms.minimum <= maximum })
    and every at in 1..terms.tiers.size { terms.tiers[at - 1].above < terms.tiers[at].above }
}

pub spec fn is_sound_reduction(design: Design, reduction: Reduction) -> Bool {
  has_license(design, reduction.license)
    and if reduction.stacked_with is some(others) {
      every other in others { has_license(design, other) and other != reduction.license }
    }
}

pub spec fn has_component(design: Design, name: Text) -> Bool {
  any component in design.components { component.name == name }
}

pub spec fn has_license(design: Design, name: Text) -> Bool {
  any license in design.licenses { license.name == name }
}
