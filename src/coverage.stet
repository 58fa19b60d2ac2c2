// Decides who provides each right that a device needs: a supplier, one license, or nobody.
import ./design { Component, Country, Design, License, Name, Sale }
import ./rules { comes_with_component, is_needed, offers }

// The permission to use one right on one component in one country.
pub data Need { right: Name, component: Name, country: Country }

pub type Provider =
  | supplier
  | license(Size)  // its position among the design's licenses
  | nobody

pub data Cover { need: Need, provider: Provider }

// Lists each of a device's needs once, with its one provider.
pub fn covers(design: Design, sale: Sale) -> List<Cover> {
  claim every cover: Cover {
    result.has(cover)
      == (is_needed(design, sale, cover.need) and cover.provider == provider(design, cover.need))
  }

  claim every cover in result { cover.provider == provider(design, cover.need) }

  needs(design, sale).map(need => Cover { need, provider: provider(design, need) })
}

pub fn provided_by(covers: [Cover], chosen: Provider) -> List<Need> {
  claim every need: Need {
    result.has(need) == covers.has(Cover { need, provider: chosen })
  }

  covers.filter(cover => cover.provider == chosen).map(cover => cover.need)
}

// A device needs its rights both where it's made and where it's sold.
pub fn needs(design: Design, sale: Sale) -> List<Need> {
  claim every need: Need { result.has(need) == is_needed(design, sale, need) }

  var found = Set<Need>()
  for feature in design.features {
    for use in feature.uses {
      found.add(Need { right: use.right, component: use.component, country: sale.made_in })
      found.add(Need { right: use.right, component: use.component, country: sale.sold_in })
    }
  }

  found.keys()
}

pub fn provider(design: Design, need: Need) -> Provider {
  claim (result is :supplier) == comes_with_component(design, need)
  claim if result is :nobody {
    every license in design.licenses { not offers(license, need) }
  }

  claim if result is :license(chosen) {
    chosen < design.licenses.size and offers(design.licenses[chosen], need)
  }

  // A pool goes before any other license, and after that the order of the list decides.
  claim if result is :license(chosen) {
    every at, other in design.licenses {
      if offers(other, need) {
        if other.is_pool == design.licenses[chosen].is_pool {
          chosen <= at
        } else {
          not other.is_pool
        }
      }
    }
  }

  if is_supplied(design.components, need) { return :supplier }
  chosen = design.licenses.find_where(license => license.is_pool and grants(license, need))
    else design.licenses.find_where(license => grants(license, need))
  if chosen is some(at) { :license(at) } else { :nobody }
}

fn is_supplied(components: [Component], need: Need) -> Bool {
  components.any(
    component => component.name == need.component
      and component.supplier_covers.any(
        cover => cover.rights.has(need.right) and cover.territory.includes(need.country)
      )
  )
}

fn grants(license: License, need: Need) -> Bool {
  claim result == offers(license, need)

  if license.components is some(components) and not components.has(need.component) { return false }
  license.fees.any(fee => fee.rights.has(need.right)) and license.territory.includes(need.country)
}
