// The limits on the count of items, judged only by what a user of the package can see. The target
// is 1s, and the factor is 2.

import batchtuner { Outcome, Tuner }
import ./helpers/letters { add_each, take_batch, tuner_of }
import ./helpers/numbers { sizes_of, starting_at, take_together }

// Accepts the next batch, which has to be these letters.
fn accept(edit tuner: Tuner<Char>, letters: Str, elapsed: Duration) {
  batch = take_batch(edit tuner, letters)
  _ = tuner.report(batch, :accepted(elapsed))
}

test "a receiver that limits the count isn't taken to limit the weight" {
  tuner = Tuner<Int>.new(starting_at(10_000), max_items: 500)
  weights = List.filled(20_000, 40) + List.filled(20_000, 4000)
  sizes = sizes_of(tuner, weights, (_, size, weight) => {
    if size > 500 { :too_large } else { :accepted(100ms + weight * 1us) }
  })

  expect sizes.sum() == 40_000 and sizes.max() == 500 and sizes.size <= 150
}

test "a batch is full once more than the most are waiting, and the rest stay in order" {
  var tuner = tuner_of("abc", 10, max_items: 3)
  expect not tuner.has_full_batch()
  add_each(edit tuner, "d", 10)
  expect tuner.has_full_batch()
  add_each(edit tuner, "efg", 10)

  batch = take_batch(edit tuner, "abc")
  if tuner.report_items(batch, 10ms, [:accepted, :try_again, :skipped]) is :wrong_count(_) {
    panic("each item has a result")
  }

  accept(edit tuner, "bcd", 10ms)
  accept(edit tuner, "efg", 10ms)
  expect tuner.into_waiting().is_empty()
}

test "with a most of 1, every item goes alone" {
  tuner = Tuner<Int>.new(starting_at(100), max_items: 1)
  elapsed: Duration = each(10ms, 600ms)
  expect sizes_of(tuner, [1; 50], (_, _, _) => :accepted(elapsed)) == [1; 50]
}

// A pair takes 3s before the change and after it, so only a smaller batch can show it.
test "late batches that the most keeps from a larger trial get a smaller one" {
  tuner = Tuner<Int>.new(starting_at(1), max_items: 2)
  weights = List.filled_by(600, at => if at % 2 == 0 { 200 } else { 100 })
  sizes = sizes_of(tuner, weights, (number, _, weight) => {
    :accepted(if number <= 60 { 2700ms + weight * 1ms } else { weight * 10ms })
  })

  expect sizes[50..60].count(size => size == 2) >= 8
  expect sizes[120..160].count(size => size == 1) >= 36
}

test "a batch goes on to the fewest though it'll be late, and the last goes as it is" {
  var tuner = tuner_of("abcd", 10, first_weight: 10, min_items: 4)
  expect not tuner.has_full_batch()
  add_each(edit tuner, "e", 10)
  expect tuner.has_full_batch()
  add_each(edit tuner, "f", 10)
  accept(edit tuner, "abcd", 2s)
  accept(edit tuner, "ef", 1s)
  expect tuner.into_waiting().is_empty()
}

fn all_but_last(sizes: [Size]) -> [Size] { sizes[..sizes.size - 1] }

test "one slow answer doesn't take batches under the fewest" {
  tuner = Tuner<Int>.new(starting_at(500), min_items: 500)
  sizes = sizes_of(tuner, List.filled(50_000, 1), (number, size, _) => {
    :accepted(if number == 1 { 30s } else { 100ms + size * 500us })
  })

  expect all_but_last(sizes).all(size => size >= 500)
}

test "items that really are slow go in batches of the fewest, apart from rare trials" {
  tuner = Tuner<Int>.new(starting_at(10), min_items: 10)
  sizes = sizes_of(tuner, List.filled(1000, 1), (_, size, _) => :accepted(size * 500ms))
  expect all_but_last(sizes).all(size => size >= 10) and sizes.count(size => size == 10) >= 85
}

test "between the limits, batches settle on the target" {
  tuner = Tuner<Int>.new(starting_at(10), min_items: 10, max_items: 5000)
  sizes = sizes_of(tuner, List.filled(200_000, 1), (_, size, _) => :accepted(100ms + size * 500us))
  expect all_but_last(sizes)[10..].all(size => size == 1800) and sizes.size <= 120
}

test "equal limits fix the count, however long batches take" {
  tuner = Tuner<Int>.new(starting_at(1), min_items: 25, max_items: 25)
  elapsed: Duration = each(10ms, 5s)
  expect sizes_of(tuner, [1; 110], (_, _, _) => :accepted(elapsed)) == [25, 25, 25, 25, 10]
}

test "a smaller trial stops at the fewest" {
  min_items = each(8, 9, 10)
  tuner = Tuner<Int>.new(starting_at(1), min_items: min_items)
  sizes = sizes_of(tuner, List.filled(2000, 1), (number, size, _) => {
    percent = if number % 2 == 0 { 110 } else { 90 }
    :accepted((2s + size * 50ms) * percent / 100)
  })

  expect all_but_last(sizes).all(size => size >= min_items)
}

test "a bad item is still isolated, and batches grow back to the fewest step by step" {
  tuner = Tuner<Int>.new(starting_at(1), min_items: 8)
  sizes = sizes_of(tuner, [1; 30], (number, _, _) => {
    if number is 1 | 3 | 5 | 7 { :bad_content } else { :accepted(5s) }
  })

  expect sizes[..10] == [8, 4, 4, 2, 2, 1, 1, 2, 4, 8]
}

test "the size ceiling still stops a batch short of the fewest" {
  var tuner = tuner_of("abcdefghijkl", 10, first_weight: 10, min_items: 4)
  var sizes = List<Size>()
  while tuner.next_batch() is some(batch) {
    sizes.push(batch.items.size)
    outcome: Outcome = if batch.weight > 30 { :too_large } else { :accepted(5s) }
    _ = tuner.report(batch, outcome)
  }

  expect sizes == [4, 2, 2, 3, 3, 2] and tuner.size_ceiling() == 39
  expect tuner.into_waiting().is_empty()
}

test "the growth rule still stops heavier items short of the fewest" {
  tuner = Tuner<Int>.new(starting_at(1), min_items: 4)
  weights = List.filled(4, 1) + List.filled(7, 8)
  expect sizes_of(tuner, weights, (_, _, _) => :accepted(5s)) == [4, 1, 2, 4]
}

// The first batch is accepted at the heavy weight, but by the end no recent timing is of one.
test "batches that are taken together aren't stopped short of the fewest for lack of timings" {
  var tuner = Tuner<Int>.new(starting_at(1), min_items: 8, max_items: 8)
  for weight in List.filled(8, 4) + List.filled(8 * 20, 1) + List.filled(100, 4) {
    tuner.add(0, weight)
  }

  for _ in 0..21 { _ = take_together(edit tuner, 1, 5s) }
  expect take_together(edit tuner, 3, 5s) == [4, 8, 8]
  _ = tuner.into_waiting()
}
