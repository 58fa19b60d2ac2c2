// What the design team supplies: features, components, sales and license terms.

pub module

import json { Json }
import ./money { Amount, Percent, Units }
import ./rules

pub type Name = Text where not it.is_blank(), "can't be blank"

// Only one spelling is allowed, since "us" would silently fall outside a territory that has "US".
pub type Country = Text
  where it.size == 2 and it.bytes.all(letter => letter is 'A'..='Z'),
    "must be a country code of two capital letters"

pub data Design {
  components: List<Component>,
  features: List<Feature>,
  sales: List<Sale>,
  licenses: List<License>,
  reductions: List<Reduction> = [],  // in the order that they're made
}

pub data Component { name: Name, price: Amount, supplier_covers: List<SupplierCover> = [] }

// Rights that a supplier has already paid for, on its own component.
pub data SupplierCover { rights: List<Name>, territory: Territory }

pub data Feature {
  name: Name,
  adds: List<Name> = [],  // components that go if it's dropped, unless another feature adds them
  uses: List<Use> = [],
}

pub data Use { right: Name, component: Name }

pub data Sale { made_in: Country, sold_in: Country, units: Units, device_price: Amount }

pub type Territory = worldwide | countries(List<Country>)

pub data License {
  name: Name,
  is_pool: Bool = false,
  territory: Territory,
  components: List<Name>? = none,  // none if it's for every component
  fees: List<Fee>,
  floor: Amount = 0,
  cap: Amount? = none,
  regional_rates: List<RegionalRate> = [],  // a market gets the first that lists its country
  yearly: Yearly = Yearly {},
}

// A discount on the devices that are sold in some countries, wherever they're made.
pub data RegionalRate { sold_in: List<Country>, percent_off: Percent }

// The terms that settle a license for the year, after the markets' bills.
pub data Yearly {
  tiers: List<Tier> = [],
  minimum: Amount = 0,
  maximum: Amount? = none,
  fixed_fee: Amount = 0,
}

// A discount on a license's devices beyond `above`, up to and including the next tier's `above`.
pub data Tier { above: Units, percent_off: Percent }

// One price for any or all of some rights.
pub data Fee { rights: List<Name>, price: Price }

pub type Price =
  | per_device(Amount)
  | percent_of_device(Percent)
  | percent_of_module(Percent)      // of all the components in the device
  | percent_of_components(Percent)  // of those on which the fee's rights are left to pay for

// A clause that lowers one license's royalty, in view of the others that are paid on the same
// device. A ceiling applies even if none is.
pub data Reduction {
  license: Name,
  stacked_with: List<Name>? = none,  // none if every other license counts
  relief: Relief,
}

pub type Relief =
  | percent_off(Percent)      // of this license's royalty
  | offset_percent(Percent)   // of the others' royalties, which is deducted from this one
  | ceiling(Amount)           // for this royalty and the others together
  | ceiling_percent(Percent)  // the same, as a share of the device's price

pub Design is Json
pub License is Json { is_pool as "pool" }

// Refuses a field that it doesn't know, since a misspelled "cap" would silently change the answer.
pub fn Design.from_json(source: [u8]) -> Design fails json.Error {
  json.decode_strict<Design>(source)
}

// The components that only this feature adds go with it, and so does every use of a right on them.
// Licenses stop naming them, or the design that's left would be refused.
pub fn Design.without(self, feature: Name) -> Design {
  claim rules.is_without(self, feature, result)

  var kept = @features.filter(each => each.name != feature)
  still_added = Set.of(kept.flat_map(each => each.adds))
  removed = Set.of(@features.flat_map(each => each.adds)).difference(still_added)
  prove every name: Name { removed.has(name) == not rules.stays(self, feature, name) }

  spec whole = kept
  for at, edit each in kept {
    invariant every done in 0..at { kept[done] == rules.feature_left(self, feature, whole[done]) }

    each.uses.retain(use => not removed.has(use.component))
  }

  var licenses = copy @licenses
  for edit license in licenses {
    if edit license.components is some(named) { named.retain(name => not removed.has(name)) }
  }

  components = @components.filter(component => not removed.has(component.name))
  Design { ..self, components, features: kept, licenses }
}

pub fn Territory.includes(self, country: Country) -> Bool {
  match self {
    :worldwide => true
    :countries(countries) => countries.has(country)
  }
}
