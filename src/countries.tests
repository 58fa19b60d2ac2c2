// Which codes are accepted as countries.
import ./design { Country, Design, RegionalRate }
import ./royalties { assess }
import ./samples { camera, flat_license, sold, verdict }

// A charges 0.40, with half off in some countries. We make and sell in DE and GB.
fn half_off_in(countries: [Country]) -> Design {
  var a = flat_license("A", ["x"], 0.40)
  a.regional_rates = [RegionalRate { sold_in: countries, percent_off: 50 }]
  camera([a], [sold("DE", 1_000_000, 600), sold("GB", 1_000_000, 600)]).without("y")
}

fn refusal(place: Str, code: Country) -> Text {
  "{place} names '{code}', which isn't a country code: "
    + "list the countries one by one, and note that the United Kingdom is GB"
}

test "a rate for EU and UK is refused, and one for DE and GB is taken off" {
  expect verdict(half_off_in(["EU", "UK"])) == refusal("license 'A'", "EU")
  expect assess(half_off_in(["DE", "GB"])).total == 400_000
}
