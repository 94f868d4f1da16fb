// The limits on the count of items, judged only by what a user of the package can see. The target
// is 1s, and the factor is 2.

import batchtuner { Options, Outcome, Tuner, Weight }
import ./letters { add_each, take_batch, tuner_of }

// Accepts the next batch, which has to be these letters.
fn accept(edit tuner: Tuner<Char>, letters: Str, elapsed: Duration) {
  batch = take_batch(edit tuner, letters)
  _ = tuner.report(batch, :accepted(elapsed))
}

fn starting_at(first_weight: Weight) -> Options { Options { target: 1s, first_weight } }

// Imports items of these weights, and returns the size of each batch. answer gets the batch's
// number, from 1, and its size and weight.
fn sizes_of(
  take tuner: Tuner<Int>,
  weights: [Int],
  answer: fn(Int, Size, Weight) -> Outcome,
) -> List<Size> {
  for item, weight in weights { tuner.add(item, weight) }
  var sizes = List<Size>()
  while tuner.next_batch() is some(batch) {
    sizes.push(batch.items.size)
    outcome = answer(sizes.size, batch.items.size, batch.weight)
    _ = tuner.report(batch, outcome)
    expect tuner.size_ceiling() is none
  }

  expect tuner.into_waiting().is_empty()
  sizes
}

test "a receiver that limits the count isn't taken to limit the weight" {
  tuner = Tuner<Int>.new(starting_at(10_000), max_items: 500)
  weights = List.filled(20_000, 40) + List.filled(20_000, 4000)
  sizes = sizes_of(tuner, weights, (_, size, weight) => {
    if size > 500 { :too_large } else { :accepted(100ms + weight * 1us) }
  })

  expect sizes.sum() == 40_000 and sizes.max() == 500 and sizes.size <= 150
}

test "a batch is full once more than the most are waiting, and the rest stay in order" {
  var tuner = tuner_of("abc", 10, max_items: 3)
  expect not tuner.has_full_batch()
  add_each(edit tuner, "d", 10)
  expect tuner.has_full_batch()
  add_each(edit tuner, "efg", 10)

  batch = take_batch(edit tuner, "abc")
  if tuner.report_items(batch, 10ms, [:accepted, :try_again, :skipped]) is :wrong_count(_) {
    panic("each item has a result")
  }

  accept(edit tuner, "bcd", 10ms)
  accept(edit tuner, "efg", 10ms)
  expect tuner.into_waiting().is_empty()
}

test "with a most of 1, every item goes alone" {
  tuner = Tuner<Int>.new(starting_at(100), max_items: 1)
  elapsed: Duration = each(10ms, 600ms)
  expect sizes_of(tuner, [1; 50], (_, _, _) => :accepted(elapsed)) == [1; 50]
}

// A pair takes 3s before the change and after it, so only a smaller batch can show it.
test "late batches that the most keeps from a larger trial get a smaller one" {
  tuner = Tuner<Int>.new(starting_at(1), max_items: 2)
  weights = List.filled_by(600, at => if at % 2 == 0 { 200 } else { 100 })
  sizes = sizes_of(tuner, weights, (number, _, weight) => {
    :accepted(if number <= 60 { 2700ms + weight * 1ms } else { weight * 10ms })
  })

  expect sizes[50..60].count(size => size == 2) >= 8
  expect sizes[120..160].count(size => size == 1) >= 36
}
