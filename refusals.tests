fn Refusals.lightest_weight(self) -> Weight? { @lightest()?.0 }

test "refusals that overlap are lifted only by their own items" {
  var refusals = Refusals.new()
  refusals.record(30, [0, 1, 2])
  refusals.record(20, [2, 3])
  refusals.record(20, [4, 5])
  refusals.lift(3)
  expect refusals.lightest_weight() == 20
  refusals.lift(4)
  expect refusals.lightest_weight() == 30
  refusals.lift(2)
  expect refusals.lightest_weight() is none
}

test "a refusal's last unsettled item can still lift it" {
  var refusals = Refusals.new()
  refusals.record(30, [0, 1, 2])
  refusals.settle(0)
  refusals.settle(2)
  refusals.lift(1)
  expect refusals.lightest_weight() is none
}

test "nothing is kept of settled items but the lightest refusal that lasts" {
  var refusals = Refusals.new()
  for first in 0..3000 by 3 {
    refusals.record(100 + first, [first, first + 1, first + 2])
    refusals.record(2, [first, first + 1])
    refusals.settle(first + 2)
    refusals.record(50 + first, [first + 1, -1 - first])
    refusals.lift(first)
    refusals.settle(first + 1)
    refusals.settle(-1 - first)
    expect refusals.open.is_empty() and refusals.by_item.is_empty()
    expect refusals.lightest_weight() == 50
  }
}
