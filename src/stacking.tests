fn charge(license: Name, due: Amount, floor: Amount = 0) -> Charge {
  Charge { license, position: 0, pays_for: [], fees: due, floor, due }
}

fn on(license: Name, relief: Relief) -> Reduction { Reduction { license, relief } }

// What's left of each charge after the reductions, on a device that costs 400.
fn left_after(charges: [Charge], reductions: [Reduction]) -> List<Amount> {
  reduced(charges, reductions, 400).map(each => each.due)
}

const stack = [charge("A", 4), charge("B", 2), charge("C", 1)]

test "each kind of relief" {
  expect left_after(stack, [on("A", :percent_off(25))]) == [3, 2, 1]
  expect left_after(stack, [on("A", :offset_percent(50))]) == [2.5, 2, 1]
  expect left_after(stack, [on("A", :ceiling(5))]) == [2, 2, 1]
  expect left_after(stack, [on("A", :ceiling_percent(1.5))]) == [3, 2, 1]
  expect left_after(stack, [on("A", :ceiling(8))]) == [4, 2, 1]
}

test "only the licenses that are named count as stacked, and each counts once" {
  offset = Reduction { license: "A", stacked_with: ["C", "C"], relief: :offset_percent(100) }
  expect left_after(stack, [offset]) == [3, 2, 1]
}

test "a reduction needs its license to be paid, and another too unless it's a ceiling" {
  expect left_after([charge("A", 4)], [on("A", :percent_off(25))]) == [4]
  expect left_after([charge("A", 4), charge("Free", 0)], [on("A", :percent_off(25))]) == [4, 0]
  expect left_after([charge("A", 4), charge("Free", 0)], [on("A", :ceiling(1))]) == [1, 0]
  expect left_after(stack, [on("Absent", :percent_off(25))]) == [4, 2, 1]
}

test "the order matters on one license" {
  halve = on("A", :percent_off(50))
  offset = on("A", :offset_percent(50))
  expect left_after(stack, [halve, offset]) == [0.5, 2, 1]
  expect left_after(stack, [offset, halve]) == [1.25, 2, 1]
}

test "an offset counts what the others cost after earlier reductions" {
  from_a = on("A", :offset_percent(25))
  from_b = on("B", :offset_percent(25))
  expect left_after(stack, [from_a, from_b]) == [3.25, 0.9375, 1]
  expect left_after(stack, [from_b, from_a]) == [3.5625, 0.75, 1]
}

test "reductions stop at the floor, and say what they couldn't take" {
  reductions = [on("A", :offset_percent(100)), on("A", :percent_off(10))]
  [held, _] = reduced([charge("A", 4, floor: 3), charge("B", 9)], reductions, 400) else {
    panic("there were two charges")
  }

  expect held.due == 3
  expect held.cuts
    == [Cut { step: 1, offered: 9, taken: 1 }, Cut { step: 2, offered: 0.3, taken: 0 }]
}

test "with no floor, a licensor still never pays us" {
  expect left_after(stack, [on("C", :offset_percent(100))]) == [4, 2, 0]
}
