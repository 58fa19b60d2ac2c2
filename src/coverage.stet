// Decides who provides each right that a device needs: a supplier, one license, or nobody.
import ./design { Component, Country, Design, License, Name, Sale }
import ./overlaps
import ./rules { comes_with_component, is_needed, offers }

part proofs/coverage

// The permission to use one right on one component in one country.
pub data Need { right: Name, component: Name, country: Country }

pub type Provider =
  | supplier
  | license(Size)  // its position among the design's licenses
  | nobody

pub data Cover { need: Need, provider: Provider }

// Lists each of a device's needs once, with its one provider.
pub fn covers(design: Design, sale: Sale) -> List<Cover> {
  claim never panics
  claim every need: Need {
    is_needed(design, sale, need) == any cover in result { cover.need == need }
  }

  claim result.map(cover => cover.need) == needs(design, sale)
  claim have_distinct_needs(result)
  claim every cover in result { can_provide(design, cover) }
  claim if rules.has_distinct_fees(design.licenses) {
    overlaps.every_fee_is_needed(design, result) and overlaps.are_listed_by_rank(design, result)
  }

  var listed = needs(design, sale).map(need => Cover { need, provider: first_choice(design, need) })
  overlaps.strike_out(design, edit listed)
  listed
}

pub fn provided_by(covers: [Cover], chosen: Provider) -> List<Need> {
  claim result == listed_under(covers, chosen)
  claim every need: Need {
    result.has(need) == covers.has(Cover { need, provider: chosen })
  }

  claim if have_distinct_needs(covers) { rules.has_no_repeat(result) }

  covers.filter_map(cover => if cover.provider == chosen { cover.need } else { none })
}

// A device needs its rights both where it's made and where it's sold.
pub fn needs(design: Design, sale: Sale) -> List<Need> {
  claim every need: Need { result.has(need) == is_needed(design, sale, need) }
  claim rules.has_no_repeat(result)

  var found = Set<Need>()
  for feature in design.features {
    for use in feature.uses {
      found.add(Need { right: use.right, component: use.component, country: sale.made_in })
      found.add(Need { right: use.right, component: use.component, country: sale.sold_in })
    }
  }

  found.keys()
}

// Who would provide a need if no fee were struck out.
pub fn first_choice(design: Design, need: Need) -> Provider {
  claim (result is :supplier) == comes_with_component(design, need)
  claim if result is :nobody {
    every license in design.licenses { not offers(license, need) }
  }

  claim if result is :license(chosen) { rules.is_first_choice(design, chosen, need) }

  if is_supplied(design.components, need) { return :supplier }
  chosen = design.licenses.find_where(license => license.is_pool and grants(license, need))
    else design.licenses.find_where(license => grants(license, need))
  if chosen is some(at) { :license(at) } else { :nobody }
}

fn is_supplied(components: [Component], need: Need) -> Bool {
  components.any(
    component => component.name == need.component
      and component.supplier_covers.any(
        cover => cover.rights.has(need.right) and cover.territory.includes(need.country)
      )
  )
}

fn grants(license: License, need: Need) -> Bool {
  claim result == offers(license, need)

  license.fees.any(fee => fee.rights.has(need.right)) and allows(license, need)
}

// Whether a license reaches a need's component and country, whatever the right.
pub fn allows(license: License, need: Need) -> Bool {
  if license.components is some(components) and not components.has(need.component) { return false }
  license.territory.includes(need.country)
}
