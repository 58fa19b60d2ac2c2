import ./design { SupplierCover, Territory, Use }
import ./samples { flat_license, phone, sale }

fn ois(component: Name, country: Country) -> Need { Need { right: "ois", component, country } }

fn steady_in(territory: Territory) -> License {
  License { ..flat_license("Steady", ["ois"], 1), territory }
}

test "a right is needed where the device is made and where it's sold" {
  expect needs(phone([]), sale("VN", "US")).filter(need => need.right == "ois")
    == [ois("wide", "VN"), ois("wide", "US"), ois("tele", "VN"), ois("tele", "US")]
}

test "a need is listed once, whatever repeats it" {
  var design = phone([])
  design.features[0].uses = [Use { right: "ois", component: "wide" }]
  expect needs(design, sale("US", "US")) == [ois("wide", "US"), ois("tele", "US")]
}

test "a supplier covers only its own component, rights and territory" {
  var design = phone([flat_license("Both", ["ois", "af"], 1)])
  design.components[1].supplier_covers = [
    SupplierCover { rights: ["ois"], territory: :countries(["VN"]) },
  ]
  expect first_choice(design, ois("wide", "VN")) == :supplier
  expect first_choice(design, ois("wide", "US")) == :license(0)
  expect first_choice(design, ois("tele", "VN")) == :license(0)
  expect first_choice(design, Need { right: "af", component: "wide", country: "VN" }) == :license(0)
}

test "a pool goes first wherever it's listed, but only in its territory" {
  pool = License { ..steady_in(:countries(["US"])), name: "Pool", is_pool: true }
  design = phone([steady_in(:worldwide), pool])
  expect first_choice(design, ois("wide", "US")) == :license(1)
  expect first_choice(design, ois("wide", "VN")) == :license(0)
}

test "of two licenses of one kind, the earlier is chosen" (is_pool: Bool) {
  license = License { ..steady_in(:worldwide), is_pool }
  design = phone([license, License { ..license, name: "Later" }])
  expect first_choice(design, ois("wide", "US")) == :license(0)
}

test "what no license reaches has no provider" {
  design = phone([License { ..steady_in(:countries(["US", "DE"])), components: ["tele"] }])
  expect covers(design, sale("VN", "US")).filter(cover => cover.provider is not :nobody)
    == [Cover { need: ois("tele", "US"), provider: :license(0) }]
}
