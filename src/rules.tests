// Tries the rules on wrong bills, since a rule that permits one would still be proved.
import ./design { Use }
import ./random_designs { design_from }
import ./royalties
import ./samples { flat_license, phone }

test "a bill isn't fair if its fees were struck out from the top" {
  var design = phone([
    flat_license("A", ["shift"], 0.10),
    flat_license("B", ["shift", "gyro"], 0.20),
    flat_license("C", ["gyro", "fusion"], 0.30),
  ])
  uses = ["shift", "gyro", "fusion"].map(right => Use { right, component: "wide" })
  design.features = [Feature { name: "stabilization", uses }]

  right_bill = royalties.assess(design).markets[0]
  expect right_bill.charges.map(charge => charge.license) == ["A", "C"]
  claim pays_the_right_fees(design, right_bill.sale, right_bill.charges)

  var struck = copy design
  struck.licenses[0].fees = []
  wrong_bill = royalties.assess(struck).markets[0]
  expect wrong_bill.charges.map(charge => charge.license) == ["B", "C"]
  claim not pays_the_right_fees(design, wrong_bill.sale, wrong_bill.charges)
}

fn listing(bill: Market) -> List<(Name, List<Need>)> {
  bill.charges.map(charge => (charge.license, charge.pays_for))
}

// Each of these has the same needs and licenses, but one fee is gone or one rank has changed.
fn rivals_of(design: Design) -> List<Design> {
  var rivals = List<Design>()
  for position, license in design.licenses {
    var reranked = copy design
    reranked.licenses[position].is_pool = not license.is_pool
    rivals.push(reranked)
    for fee in 0..license.fees.size {
      var struck = copy design
      _ = struck.licenses[position].fees.remove(fee)
      rivals.push(struck)
    }
  }

  rivals
}

test "of the bills that cover the same rights, the rules accept just one" {
  var wrong_bills = 0
  for seed in 0..5000 {
    design = design_from(u64(seed))
    sale = design.sales[0]
    ours = market.price(design, sale)
    for rival in rivals_of(design) {
      bill = market.price(rival, sale)
      if bill.unlicensed != ours.unlicensed { continue }  // `overlooks_nothing` refuses those.
      is_ours = listing(bill) == listing(ours)
      claim pays_the_right_fees(design, sale, bill.charges) == is_ours
      if not is_ours { wrong_bills += 1 }
    }
  }

  // The designs have to reach the cases that matter.
  expect wrong_bills > 3000
}
