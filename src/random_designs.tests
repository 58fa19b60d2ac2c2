// Valid designs with so few rights, components and countries that their licenses often overlap.
import random { Rng }
import ./design {
  Component, Country, Design, Feature, Fee, License, Name, Price, Reduction, RegionalRate, Relief,
  Sale, SupplierCover, Territory, Tier, Use, Yearly,
}
import ./money { Amount, Money, Percent, Percentage }

const rights: List<Name> = ["af", "ois", "hdr"]
const components: List<Name> = ["sensor", "wide", "tele"]
const countries: List<Country> = ["US", "CN", "DE"]
const features: List<Name> = ["f", "g", "h"]
const licenses: List<Name> = ["A", "B", "C", "D"]

pub fn design_from(seed: u64) -> Design {
  var rng = random.new(seed)
  Design {
    components: components.map(name => component(edit rng, name)),
    features: features.map(name => feature(edit rng, name)),
    sales: List.filled_by(1 + rng.below(3), _ => sale(edit rng)),
    licenses: licenses.map(name => license(edit rng, name)),
    reductions: List.filled_by(rng.below(6), _ => reduction(edit rng)),
  }
}

// The same design, with yearly terms and a last line of sales that has no units.
pub fn yearly_design_from(seed: u64) -> Design {
  var design = design_from(seed), rng = random.new(~seed)
  design.sales.push(Sale { ..sale(edit rng), units: 0 })
  first_units = design.sales[0].units
  for edit each in design.licenses { each.yearly = yearly(edit rng, first_units) }
  design
}

// The design with yearly terms, and with regional rates too, which often share a country.
pub fn regional_design_from(seed: u64) -> Design {
  var design = yearly_design_from(seed), rng = random.new(seed +% 1_000_000)
  for edit each in design.licenses {
    each.regional_rates = List.filled_by(rng.below(4), _ => regional_rate(edit rng))
  }

  design
}

pub fn regional_rate(edit rng: Rng) -> RegionalRate {
  percents: List<Percent> = [0, 100, percent(edit rng, 20), percent(edit rng, 100)]
  RegionalRate { sold_in: some_of(edit rng, countries), percent_off: one_of(edit rng, percents) }
}

// Tiers often start at or next to `units`, which is often all of a license's devices.
fn yearly(edit rng: Rng, units: Int) -> Yearly {
  starts = Set.of([0, units - 1, units, units + 1, rng.below(500), rng.below(2000)]).keys().sorted()
  tiers =
    some_of(edit rng, starts).map(above => Tier { above, percent_off: percent(edit rng, 100) })
  minimum: Amount = if one_in(edit rng, 2) { 0 } else { amount(edit rng, 2000) }
  Yearly {
    tiers,
    minimum,
    maximum: if one_in(edit rng, 2) { minimum + amount(edit rng, 2000) } else { none },
    fixed_fee: if one_in(edit rng, 2) { 0 } else { amount(edit rng, 100) },
  }
}

fn one_in(edit rng: Rng, odds: Int) -> Bool { rng.below(odds) == 0 }

fn one_of<T: Copy + Owned>(edit rng: Rng, choices: [T]) -> T { choices[rng.below(choices.size)] }

fn some_of<T: Copy + Owned>(edit rng: Rng, choices: [T]) -> List<T> {
  choices.filter(_ => one_in(edit rng, 2))
}

// Half are whole numbers, so that ties and zeros come up.
fn amount(edit rng: Rng, below: Int) -> Amount {
  if one_in(edit rng, 2) { return Money(rng.below(below)) }
  Money.units(rng.below(below * 1_000_000))
}

fn percent(edit rng: Rng, most: Int) -> Percent {
  if one_in(edit rng, 2) { return Percentage(rng.below(most + 1)) }
  Percentage.units(rng.below(most * 10_000))
}

fn territory(edit rng: Rng) -> Territory {
  if one_in(edit rng, 3) { :worldwide } else { :countries(some_of(edit rng, countries)) }
}

fn component(edit rng: Rng, name: Name) -> Component {
  supplier_covers = List.filled_by(rng.below(3), _ => {
    SupplierCover { rights: [one_of(edit rng, rights)], territory: territory(edit rng) }
  })

  Component { name, price: amount(edit rng, 20), supplier_covers }
}

fn feature(edit rng: Rng, name: Name) -> Feature {
  uses = List.filled_by(rng.below(4), _ => {
    Use { right: one_of(edit rng, rights), component: one_of(edit rng, components) }
  })

  Feature { name, adds: components.filter(_ => one_in(edit rng, 4)), uses }
}

fn sale(edit rng: Rng) -> Sale {
  Sale {
    made_in: one_of(edit rng, countries),
    sold_in: one_of(edit rng, countries),
    units: 1 + rng.below(1000),
    device_price: amount(edit rng, 300),
  }
}

fn license(edit rng: Rng, name: Name) -> License {
  granted = some_of(edit rng, rights)
  split = rng.below(granted.size + 1)
  floor: Amount = if one_in(edit rng, 2) { 0 } else { amount(edit rng, 3) }
  License {
    name,
    is_pool: one_in(edit rng, 3),
    territory: territory(edit rng),
    components: if one_in(edit rng, 4) { some_of(edit rng, components) } else { none },
    fees: [
      Fee { rights: granted[..split], price: price(edit rng) },
      Fee { rights: granted[split..], price: price(edit rng) },
    ].filter(fee => not fee.rights.is_empty()),
    floor,
    cap: if one_in(edit rng, 2) { floor + amount(edit rng, 4) } else { none },
  }
}

fn price(edit rng: Rng) -> Price {
  match rng.below(4) {
    0 => :per_device(amount(edit rng, 5))
    1 => :percent_of_device(percent(edit rng, 3))
    2 => :percent_of_module(percent(edit rng, 15))
    else => :percent_of_components(percent(edit rng, 30))
  }
}

fn reduction(edit rng: Rng) -> Reduction {
  reduced = one_of(edit rng, licenses)
  others = some_of(edit rng, licenses.filter(name => name != reduced))
  relief: Relief = match rng.below(4) {
    0 => :percent_off(percent(edit rng, 100))
    1 => :offset_percent(percent(edit rng, 100))
    2 => :ceiling(amount(edit rng, 8))
    else => :ceiling_percent(percent(edit rng, 4))
  }

  Reduction {
    license: reduced,
    stacked_with: if one_in(edit rng, 2) { others } else { none },
    relief,
  }
}
