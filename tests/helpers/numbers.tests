// Helpers for imports of a set list of items, which are numbers. The target is 1s.

import batchtuner { Batch, Options, Outcome, Tuner, Weight }

pub fn starting_at(first_weight: Weight) -> Options { Options { target: 1s, first_weight } }

// Imports items of these weights, and returns the size of each batch. answer gets the batch's
// number, from 1, and its size and weight.
pub fn sizes_of(
  take tuner: Tuner<Int>,
  weights: [Int],
  answer: fn(Int, Size, Weight) -> Outcome,
) -> List<Size> {
  for item, weight in weights { tuner.add(item, weight) }
  var sizes = List<Size>()
  while tuner.next_batch() is some(batch) {
    sizes.push(batch.items.size)
    outcome = answer(sizes.size, batch.items.size, batch.weight)
    _ = tuner.report(batch, outcome)
    expect tuner.size_ceiling() is none
  }

  expect tuner.into_waiting().is_empty()
  sizes
}

// Takes several batches before accepting any, and returns their sizes.
pub fn take_together(edit tuner: Tuner<Int>, count: Size, elapsed: Duration) -> List<Size> {
  var batches = List<Batch<Int>>(), sizes = List<Size>()
  for _ in 0..count {
    batch = tuner.next_batch() else panic("items are waiting")
    sizes.push(batch.items.size)
    batches.push(batch)
  }

  for batch in take batches { _ = tuner.report(batch, :accepted(elapsed)) }
  sizes
}
