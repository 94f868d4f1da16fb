// Records that a batch of one item was accepted.
fn Ceiling.accept(edit self, weight: Weight, item: ItemId) {
  @record_settled(oversized: [], others: [item])
  @record_fit(weight)
}

test "the search for a limit ends just under it, after few refusals" (
  limit: Weight,
  first: Weight,
) {
  if first <= limit { return }

  var ceiling = Ceiling.new(), refusals = 0
  ceiling.record_too_large(first, [0])
  for item in 1..=70 {
    weight = ceiling.limit()
    if weight <= limit {
      ceiling.accept(weight, item)
    } else {
      ceiling.record_too_large(weight, [item])
      refusals += 1
    }
  }

  expect limit - limit / 15 - 1 <= ceiling.limit() <= limit

  // It halves until it's under the limit, and then needs at most five more tries.
  expect F64(refusals) <= (F64(first) / F64(limit)).log2() + 5.0
}

test "a limit that has dropped is searched for again" {
  var ceiling = Ceiling.new()
  ceiling.accept(1000, 0)
  ceiling.record_too_large(1001, [1])
  expect ceiling.limit() == 1000
  ceiling.record_too_large(1000, [2])
  expect ceiling.weight() == 999 and ceiling.limit() == 500
}

test "late news of a heavier batch doesn't raise the ceiling" {
  var ceiling = Ceiling.new()
  ceiling.record_too_large(100, [0])
  ceiling.record_too_large(400, [1])
  ceiling.accept(200, 2)
  expect ceiling.weight() == 99 and ceiling.limit() == 50
}

test "what used to fit comes back only once every refusal below it is lifted" {
  var ceiling = Ceiling.new()
  ceiling.record_too_large(1001, [0])
  ceiling.accept(1000, 0)
  ceiling.record_too_large(800, [1, 2])
  ceiling.record_too_large(600, [3, 4])
  ceiling.record_settled(oversized: [3], others: [])
  expect ceiling.weight() == 799 and ceiling.limit() == 400
  ceiling.record_settled(oversized: [1], others: [])
  expect ceiling.weight() == 1000 and ceiling.limit() == 1000
}
