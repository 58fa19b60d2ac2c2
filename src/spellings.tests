// Which spellings of a right are refused side by side, and which are different rights.
import ./design { Component, Design, Feature, Fee, Name, SupplierCover, Use }
import ./royalties { assess }
import ./samples { camera, flat_license, sale, verdict }

// The one feature uses "lens shift", and A charges 0.40 for it.
fn with_lens_shift() -> Design {
  var design =
    camera([flat_license("A", ["lens shift"], 0.40)], [sale("IN", "IN", 1_000_000, price: 600)])
  design.features[0].uses[0].right = "lens shift"
  design.without("y")
}

fn covering(right: Name) -> Design {
  var design = with_lens_shift()
  design.components[0].supplier_covers = [SupplierCover { rights: [right], territory: :worldwide }]
  design
}

test "a supplier's right that differs only in case or outer spaces is refused" {
  right: Name = each("Lens Shift", "lens shift ", " LENS SHIFT")
  expect verdict(covering(right)) == "one right is spelled both 'lens shift' and '{right}'"
}

test "so is a fee's" {
  var design = with_lens_shift()
  design.licenses[0].fees[0].rights = ["Lens shift"]
  expect verdict(design) == "one right is spelled both 'lens shift' and 'Lens shift'"
}

test "the same spelling is the same right, and any other difference makes another" {
  expect assess(covering("lens shift")).total == 0
  expect assess(covering("lens-shift")).total == 400_000
}

test "other names may differ only in case or outer spaces" {
  var design = with_lens_shift()
  design.components.push(Component { name: "Lens ", price: 1 })
  design.features.push(Feature { name: "X" })
  design.licenses.push(flat_license("a", ["lens shift"], 0.10))
  design.licenses.push(flat_license("Lens Shift", ["lens shift"], 0.10))
  expect assess(design).total == 400_000
}

// The spellings in one row are of one right. No two rows are, however alike they look.
const spellings: List<List<Name>> = [
  ["a z", "A z", "a Z", " a z", "a z  ", " A Z "],
  ["a  z"],
  ["az"],
  ["a z\t", "A Z\t "],
  ["\na z"],
  ["a z\u{a0}"],
  ["é"],
  ["É", "É "],
  ["["],
  ["\{"],
]

type Place = use | cover | fee

// Names a right in a new feature, component or license.
fn add_right(edit design: Design, place: Place, right: Name) {
  name = "extra {design.features.size} {design.components.size} {design.licenses.size}"
  match place {
    :use => design.features.push(Feature { name, uses: [Use { right, component: "lens" }] })
    :cover => {
      cover = SupplierCover { rights: ["spare", right], territory: :countries([]) }
      design.components.push(Component { name, price: 0, supplier_covers: [cover] })
    }
    :fee => {
      var license = flat_license(name, ["spare"], 0)
      license.fees.push(Fee { rights: [right], price: :per_device(0) })
      design.licenses.push(license)
    }
  }
}

test "two spellings are refused exactly when they're of one right, wherever they are" {
  first_place = each(Place.all)
  second_place = each(Place.all)
  for row in spellings {
    for first in row {
      for second in spellings.flat_map(any_row => any_row) {
        var design = with_lens_shift()
        add_right(edit design, first_place, first)
        add_right(edit design, second_place, second)
        said = verdict(design)
        if first != second and row.has(second) {
          expect said.contains("'{first}'") and said.contains("'{second}'")
        } else {
          expect (first, second, said) == (first, second, "accepted")
        }
      }
    }
  }
}
