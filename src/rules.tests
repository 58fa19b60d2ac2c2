// Tries the rules on wrong bills, since a rule that permits one would still be proved.
import ./design { Use }
import ./royalties
import ./samples { flat_license, phone }

test "a bill isn't fair if its fees were struck out from the top" {
  var design = phone([
    flat_license("A", ["shift"], 0.10),
    flat_license("B", ["shift", "gyro"], 0.20),
    flat_license("C", ["gyro", "fusion"], 0.30),
  ])
  uses = ["shift", "gyro", "fusion"].map(right => Use { right, component: "wide" })
  design.features = [Feature { name: "stabilization", uses }]

  right_bill = royalties.assess(design).markets[0]
  expect right_bill.charges.map(charge => charge.license) == ["A", "C"]
  claim pays_the_right_fees(design, right_bill.sale, right_bill.charges)

  var struck = copy design
  struck.licenses[0].fees = []
  wrong_bill = royalties.assess(struck).markets[0]
  expect wrong_bill.charges.map(charge => charge.license) == ["B", "C"]
  claim not pays_the_right_fees(design, wrong_bill.sale, wrong_bill.charges)
}
