// What dropping a feature leaves of a design, and what it saves.
part of rules

// The saving is the fall from `total` to the year's cost of fair bills for the smaller design.
pub spec fn is_saving(design: Design, total: Money, saving: Saving) -> Bool {
  is_average(saving.per_device, saving.total, device_count(design)) and any smaller: Design {
    is_without(design, saving.feature, smaller) and any markets: List<Market> {
      are_fair_bills(smaller, markets)
        and saving.total.units == total.units - cost_of_year(smaller.licenses, markets)
    }
  }
}

pub spec fn is_without(design: Design, dropped: Name, smaller: Design) -> Bool {
  kept = design.features.filter(feature => feature.name != dropped)
  smaller.components
      == design.components.filter(component => stays(design, dropped, component.name))
    and smaller.features == kept.map(feature => feature_left(design, dropped, feature))
    and smaller.licenses == design.licenses.map(license => license_left(design, dropped, license))
    and smaller.sales == design.sales
    and smaller.reductions == design.reductions
}

// A component stays if no feature adds it, or if one that's kept does.
pub spec fn stays(design: Design, dropped: Name, component: Name) -> Bool {
  (every feature in design.features { not feature.adds.has(component) })
    or any feature in design.features { feature.name != dropped and feature.adds.has(component) }
}

pub spec fn feature_left(design: Design, dropped: Name, feature: Feature) -> Feature {
  Feature { ..feature, uses: feature.uses.filter(use => stays(design, dropped, use.component)) }
}

pub spec fn license_left(design: Design, dropped: Name, license: License) -> License {
  named = license.components else return license
  License { ..license, components: named.filter(name => stays(design, dropped, name)) }
}
