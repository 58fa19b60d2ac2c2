// Which codes are accepted as countries.
import ./design { Country, Design, RegionalRate, SupplierCover }
import ./royalties { assess }
import ./samples { camera, flat_license, sale, verdict }

// A charges 0.40, with half off in some countries. We make and sell in DE and GB.
fn half_off_in(countries: [Country]) -> Design {
  var a = flat_license("A", ["x"], 0.40)
  a.regional_rates = [RegionalRate { sold_in: countries, percent_off: 50 }]
  camera([a], [sale("DE", "DE", 1_000_000, price: 600), sale("GB", "GB", 1_000_000, price: 600)])
    .without("y")
}

fn refusal(place: Str, code: Country) -> Text {
  "{place} names '{code}', which isn't a country code: "
    + "list the countries one by one, and note that the United Kingdom is GB"
}

test "a rate for EU and UK is refused, and one for DE and GB is taken off" {
  expect verdict(half_off_in(["EU", "UK"])) == refusal("license 'A'", "EU")
  expect assess(half_off_in(["DE", "GB"])).total == 400_000
}

table Place | shown: Str {
  rate      | "license 'A'"
  territory | "license 'A'"
  cover     | "component 'lens'"
  made_in   | "line 2 of sales"
  sold_in   | "line 2 of sales"
}

// None of these could change a total, and the code is never the first in its list.
fn giving(code: Country, place: Place) -> Design {
  var design = half_off_in(["DE"])
  design.sales[1].units = 0
  match place {
    :rate =>
      design.licenses[0].regional_rates.push(RegionalRate { sold_in: ["DE", code], percent_off: 0 })
    :territory => design.licenses[0].territory = :countries(["DE", code])
    :cover => design.components[0].supplier_covers = [
      SupplierCover { rights: [], territory: :worldwide },
      SupplierCover { rights: [], territory: :countries(["DE", code]) },
    ]
    :made_in => design.sales[1].made_in = code
    :sold_in => design.sales[1].sold_in = code
  }

  design
}

test "of all pairs of capitals, just four are refused, wherever they're given" {
  place = each(Place.all)
  capitals = "ABCDEFGHIJKLMNOPQRSTUVWXYZ"
  for first in capitals.chars {
    for second in capitals.chars {
      code = Country.of("{first}{second}") else panic("it's two capitals")
      is_refused = code is "EU" | "EP" | "WO" | "UK"
      expected = if is_refused { refusal(place.shown, code) } else { "accepted" }
      expect verdict(giving(code, place)) == expected
    }
  }
}
