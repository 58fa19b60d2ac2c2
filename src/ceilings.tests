// Worked examples of ceilings, from a design to its bills, savings and report.
import ./design { Design, Reduction, RegionalRate, Relief }
import ./report
import ./royalties { assess }
import ./samples { camera, dues, flat_license, lines_for_a, sale, yearly_savings }

// A charges 1.00 for x, less the relief, and B charges 0.01 for y. The device costs 600.
fn relieved_beside_b(relief: Relief) -> Design {
  licenses = [flat_license("A", ["x"], 1), flat_license("B", ["y"], 0.01)]
  design = camera(licenses, [sale("IN", "IN", 1_000_000, price: 600)])
  Design { ..design, reductions: [Reduction { license: "A", relief }] }
}

fn relieved_alone(relief: Relief) -> Design {
  both = relieved_beside_b(relief)
  Design { ..both.without("y"), licenses: [both.licenses[0]] }
}

// Both come to 0.60.
fn each_ceiling() -> Relief { each(Relief.ceiling(0.60), Relief.ceiling_percent(0.1)) }

test "a lone license is held to its ceiling" {
  design = relieved_alone(each_ceiling())
  expect lines_for_a(design) == ["A: 0.60 (fees 1.00; reduction 1 takes 0.40)"]
  expect assess(design).total == 600_000
}

test "dropping the other license's feature doesn't lose a ceiling" {
  design = relieved_beside_b(each_ceiling())
  expect dues(design) == [("A", 0.59), ("B", 0.01)]
  expect assess(design).total == 600_000
  expect yearly_savings(design) == [590_000, 0]
}

test "a lone license's ceiling stops at the floor" {
  var design = relieved_alone(each_ceiling())
  design.licenses[0].floor = 0.70
  expect lines_for_a(design)
    == ["A: 0.70 (fees 1.00; reduction 1 takes 0.30 and stops at the floor)"]
}

test "a lone license's ceiling comes after its regional rate" {
  var design = relieved_alone(each_ceiling())
  design.licenses[0].regional_rates = [RegionalRate { sold_in: ["IN"], percent_off: 20 }]
  expect lines_for_a(design)
    == ["A: 0.60 (fees 1.00; regional discount 0.20; reduction 1 takes 0.20)"]
}

test "a lone license gets nothing from a ceiling that it meets, or from another relief" {
  relief = each(Relief.ceiling(1), Relief.percent_off(50), Relief.offset_percent(50))
  expect lines_for_a(relieved_alone(relief)) == ["A: 1.00"]
}

test "a ceiling applies beside a license that costs nothing" {
  var design = relieved_beside_b(each_ceiling())
  design.licenses[1].regional_rates = [RegionalRate { sold_in: ["IN"], percent_off: 100 }]
  expect dues(design) == [("A", 0.60), ("B", 0)]
  expect assess(design).total == 600_000
}

test "a ceiling that's stacked with no license is for its own alone" {
  var design = relieved_beside_b(each_ceiling())
  design.reductions[0].stacked_with = []
  expect dues(design) == [("A", 0.60), ("B", 0.01)]
  expect assess(design).total == 610_000
}

test "a ceiling keeps its place in the order, even with nothing stacked" {
  var design = relieved_beside_b(each_ceiling())
  design.reductions[0].stacked_with = []
  design.reductions.push(Reduction { license: "A", relief: :percent_off(50) })
  expect dues(design) == [("A", 0.30), ("B", 0.01)]
  design.reductions.reverse()
  expect dues(design) == [("A", 0.50), ("B", 0.01)]
}

test "of two licenses' ceilings, the later sees what the earlier left" {
  var design = relieved_beside_b(:ceiling(1.20))
  design.licenses[1].fees[0].price = :per_device(0.50)
  design.reductions.push(Reduction { license: "B", relief: :ceiling(0.90) })
  expect dues(design) == [("A", 0.70), ("B", 0.20)]
  expect assess(design).total == 900_000

  design.reductions.reverse()
  shown = report.text(assess(design))
  expect shown.contains("\n  A: 1.00\n")
  expect shown.contains("\n  B: 0.00 (fees 0.50; reduction 1 takes 0.50 and stops at the floor)\n")
  expect assess(design).total == 1_000_000
}
