// Makes a tuner whose items are the positions of the given weights.
fn tuner_of(weights: [Size], options: Options) -> Tuner<Int> {
  var tuner = Tuner<Int>.new(options)
  for index, weight in weights { tuner.add(index, weight) }
  tuner
}

fn accept_all(edit tuner: Tuner<Int>) -> List<List<Int>> {
  var batches = List<List<Int>>()
  while tuner.next_batch() is some(batch) { batches.push(tuner.report(batch)) }
  batches
}

test "items are cut by weight, in the order they were added" {
  var tuner = tuner_of([4, 6, 1, 9, 1], Options { first_weight: 10 })
  expect tuner.waiting_count() == 5
  expect accept_all(edit tuner) == [[0, 1], [2, 3], [4]]
  expect tuner.waiting_count() == 0
}

test "an item that's heavier than any batch goes alone" {
  var tuner = tuner_of([1, Size.largest(), 1], Options { first_weight: 10 })
  expect accept_all(edit tuner) == [[0], [1], [2]]
}

test "weightless items count as 1" {
  var tuner = tuner_of([0, 0, 0], Options { first_weight: 2 })
  expect accept_all(edit tuner) == [[0, 1], [2]]
}
