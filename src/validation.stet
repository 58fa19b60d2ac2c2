// Refuses a design whose parts contradict each other, name something that isn't there, or have a
// slip that would silently change the bill.

pub module

import ./design { Country, Design, Fee, License, Name, Reduction, Territory }
import ./rules { has_no_repeat }

part proofs/validation

pub table Kind | noun: Str {
  component    | "component"
  feature      | "feature"
  license      | "license"
}

pub type Mistake =
  | repeated_name(kind: Kind, name: Text)
  | unknown_name(kind: Kind, name: Text, place: Text)
  | right_priced_twice(license: Text, right: Text)
  | right_spelled_two_ways(first: Text, second: Text)
  | not_a_country(code: Text, place: Text)
  | fee_without_rights(license: Text)
  | floor_above_cap(license: Text)
  | minimum_above_maximum(license: Text)
  | tiers_not_rising(license: Text)
  | stacked_with_itself(license: Text)
  | no_devices_sold

pub Mistake is Shown {
  fn text(self) -> Text {
    match self {
      :repeated_name(kind, name) => "two {kind.noun}s are named '{name}'"
      :unknown_name(kind, name, place) => "{place} names '{name}', which isn't a {kind.noun}"
      :right_priced_twice(license, right) => "license '{license}' lists the right '{right}' twice"
      :right_spelled_two_ways(first, second) => "one right is spelled both '{first}' and '{second}'"
      :not_a_country(code, place) => "{place} names '{code}', which isn't a country code: "
        + "list the countries one by one, and note that the United Kingdom is GB"
      :fee_without_rights(license) =>
        "license '{license}' has a fee with no rights, which would never be charged"
      :floor_above_cap(license) => "license '{license}' has a floor above its cap"
      :minimum_above_maximum(license) => "license '{license}' has a minimum above its maximum"
      :tiers_not_rising(license) => "license '{license}' has tiers whose 'above' doesn't rise"
      :stacked_with_itself(license) => "license '{license}' can't be stacked with itself"
      :no_devices_sold => "no devices are sold, so there's no cost per device"
    }
  }
}

// Only the first mistake is reported. So reordering the checks, here or in a helper, changes the
// message for a design that has several.
pub fn validate(design: Design) fails Mistake {
  claim succeeds == rules.is_sound(design)

  components = distinct_names(:component, design.components.map(component => component.name))
  _ = distinct_names(:feature, design.features.map(feature => feature.name))
  licenses = distinct_names(:license, design.licenses.map(license => license.name))

  prove every name: Text { components.has(name) == rules.has_component(design, name) }
  prove every name: Text { licenses.has(name) == rules.has_license(design, name) }

  for at, feature in design.features {
    invariant every done in design.features[..at] { rules.is_sound_feature(design, done) }

    named = feature.adds + feature.uses.map(use => use.component)
    check_known(:component, named, components, "feature '{feature.name}'")
  }

  for at, license in design.licenses {
    invariant every done in design.licenses[..at] { rules.is_sound_license(design, done) }

    check_license(license, components)
  }

  for at, reduction in design.reductions { check_reduction(reduction, at + 1, licenses) }

  if design.sales.all(sale => sale.units == 0) { fail Mistake.no_devices_sold }
  check_spellings(rights_in(design))
  check_countries(design)
}

fn distinct_names(kind: Kind, names: [Text]) -> Set<Text> {
  claim succeeds == has_no_repeat(names)
  claim if succeeds {
    every name: Text { result.has(name) == names.has(name) }
  }

  if first_repeat(names) is some(name) { fail Mistake.repeated_name(kind, name) }
  Set.of(names)
}

fn first_repeat(names: [Text]) -> Text? {
  claim (result is none) == has_no_repeat(names)

  var seen = Set<Text>()
  for at, name in names {
    invariant every each in seen { names[..at].has(each) }

    if seen.has(name) { return name }
    seen.add(name)
  }

  none
}

fn check_known(kind: Kind, names: [Text], known: Set<Text>, place: Str) {
  claim succeeds == every name in names { known.has(name) }

  for name in names {
    if not known.has(name) { fail Mistake.unknown_name(kind, name, place) }
  }
}

// The two checks on fees are apart because a mistake in the yearly terms is reported after a
// repeated right, and before a fee with no rights.
fn check_license(license: License, components: Set<Text>) {
  check_floor_and_cap(license)
  if license.components is some(named) {
    check_known(:component, named, components, "license '{license.name}'")
  }

  check_one_price_per_right(license)
  check_minimum_and_maximum(license)
  check_tiers_rise(license)
  check_no_empty_fee(license)
}

fn check_floor_and_cap(license: License) {
  if license.cap is some(cap) and license.floor > cap { fail Mistake.floor_above_cap(license.name) }
}

// A right in two of a license's fees would be paid for twice.
fn check_one_price_per_right(license: License) {
  if first_repeat(license.fees.flat_map(fee => fee.rights)) is some(right) {
    fail Mistake.right_priced_twice(license.name, right)
  }
}

fn check_minimum_and_maximum(license: License) {
  if license.yearly.maximum is some(maximum) and license.yearly.minimum > maximum {
    fail Mistake.minimum_above_maximum(license.name)
  }
}

fn check_tiers_rise(license: License) {
  tiers = license.yearly.tiers
  for at in 1..tiers.size {
    if tiers[at - 1].above >= tiers[at].above { fail Mistake.tiers_not_rising(license.name) }
  }
}

fn check_no_empty_fee(license: License) {
  if license.fees.any(fee => fee.rights.is_empty()) {
    fail Mistake.fee_without_rights(license.name)
  }
}

fn check_reduction(reduction: Reduction, step: Int, licenses: Set<Text>) {
  others = reduction.stacked_with else []
  check_known(:license, others + [reduction.license], licenses, "reduction {step}")
  if others.has(reduction.license) { fail Mistake.stacked_with_itself(reduction.license) }
}

fn rights_in(design: Design) -> List<Name> {
  claim every name: Text {
    result.any(right => right == name) == rules.has_right(design, name)
  }

  used = design.features.flat_map(feature => feature.uses.map(use => use.right))
  covers = design.components.flat_map(component => component.supplier_covers)
  fees = design.licenses.flat_map(license => license.fees)
  used + covers.flat_map(cover => cover.rights) + fees.flat_map(fee => fee.rights)
}

// Rights are compared exactly, so a second spelling would be paid for again, or go unlicensed.
fn check_spellings(rights: [Name]) {
  claim succeeds == every one in rights {
    every other in rights {
      if rules.plain_spelling(one) == rules.plain_spelling(other) { one == other }
    }
  }

  var spellings = Map<Text, Name>()
  for at, right in rights {
    invariant every done in rights[..at] { spellings.get(rules.plain_spelling(done)) == done }
    invariant every plain, kept in spellings {
      rights[..at].has(kept) and rules.plain_spelling(kept) == plain
    }

    // Not `trim`, since a tab or a line break makes a different right.
    first = spellings.get_or_insert(right.trim_chars(" ").lower_ascii(), right)
    if first != right { fail Mistake.right_spelled_two_ways(first, right) }
  }
}

fn check_countries(design: Design) {
  claim succeeds == rules.gives_only_countries(design)

  for at, sale in design.sales {
    check_codes([sale.made_in, sale.sold_in], "line {at + 1} of sales")
  }

  for component in design.components {
    for cover in component.supplier_covers {
      check_territory(cover.territory, "component '{component.name}'")
    }
  }

  for license in design.licenses {
    place = "license '{license.name}'"
    check_territory(license.territory, place)
    for rate in license.regional_rates { check_codes(rate.sold_in, place) }
  }
}

fn check_territory(territory: Territory, place: Str) {
  claim succeeds == rules.lists_only_countries(territory)

  if territory is :countries(codes) { check_codes(codes, place) }
}

// Contracts and patent schedules use these four, which would match no country. They aren't in
// Country's `where`, since a caller who built a design with one would get a panic and no advice.
fn check_codes(codes: [Country], place: Str) {
  claim succeeds == every code in codes { rules.is_country(code) }

  for code in codes {
    if code is "EU" | "EP" | "WO" | "UK" { fail Mistake.not_a_country(code, place) }
  }
}
