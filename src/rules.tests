// Tries the rules on wrong bills, since a rule that permits one would still be proved.
import ./design { Use }
import ./random_designs { design_from }
import ./royalties
import ./samples { flat_license, phone }

test "a bill isn't fair if its fees were struck out from the top" {
  var design = phone([
    flat_license("A", ["shift"], 0.10),
    flat_license("B", ["shift", "gyro"], 0.20),
    flat_license("C", ["gyro", "fusion"], 0.30),
  ])
  uses = ["shift", "gyro", "fusion"].map(right => Use { right, component: "wide" })
  design.features = [Feature { name: "stabilization", uses }]

  right_bill = royalties.assess(design).markets[0]
  expect right_bill.charges.map(charge => charge.license) == ["A", "C"]
  claim pays_the_right_fees(design, right_bill.sale, right_bill.charges)

  var struck = copy design
  struck.licenses[0].fees = []
  wrong_bill = royalties.assess(struck).markets[0]
  expect wrong_bill.charges.map(charge => charge.license) == ["B", "C"]
  claim not pays_the_right_fees(design, wrong_bill.sale, wrong_bill.charges)
}

fn listing(bill: Market) -> List<(Name, List<Need>)> {
  bill.charges.map(charge => (charge.license, charge.pays_for))
}

// Each of these has the same needs and licenses, but one fee is gone or one rank has changed.
fn rivals_of(design: Design) -> List<Design> {
  var rivals = List<Design>()
  for position, license in design.licenses {
    var reranked = copy design
    reranked.licenses[position].is_pool = not license.is_pool
    rivals.push(reranked)
    for fee in 0..license.fees.size {
      var struck = copy design
      _ = struck.licenses[position].fees.remove(fee)
      rivals.push(struck)
    }
  }

  rivals
}

// Leaves out the bills that cover less than ours, since `overlooks_nothing` refuses those.
fn wrong_bills(design: Design, ours: Market) -> List<Market> {
  bills = rivals_of(design).map(rival => market.price(rival, ours.sale))
  bills.filter(bill => bill.unlicensed == ours.unlicensed and listing(bill) != listing(ours))
}

test "of the bills that cover the same rights, the rules accept just one" {
  // One run only checks so many claims, so the designs are split among several.
  first_seed = 500 * each(0..10)
  var refused = 0
  for seed in first_seed..first_seed + 500 {
    design = design_from(u64(seed))
    ours = market.price(design, design.sales[0])
    wrong = wrong_bills(design, ours)
    claim pays_the_right_fees(design, ours.sale, ours.charges)
    claim every bill in wrong { not pays_the_right_fees(design, bill.sale, bill.charges) }
    refused += wrong.size
  }

  // The designs have to reach the cases that matter.
  expect refused > 300
}
