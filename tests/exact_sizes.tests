// The exact batches of a few imports, which show any change in how they're sized. Unless a test
// says otherwise, the target is 1s, the factor is 2, the first weight is 10 and items weigh 1.

import batchtuner { ItemCount, ItemResult, Options, Outcome, Tuner, Weight }

const options = Options { target: 1s, first_weight: 10 }

// Sends batches one at a time, with a full one always waiting, and returns their sizes. answer gets
// the batch's number, from 1, and its size.
fn send(edit tuner: Tuner<Int>, batches: Size, answer: fn(Int, Size) -> Outcome) -> List<Size> {
  List.filled_by(batches, at => {
    while not tuner.has_full_batch() { tuner.add(0) }
    batch = tuner.next_batch() else panic("items are waiting")
    size = batch.items.size
    outcome = answer(at + 1, size)
    expect tuner.report(batch, outcome) is not :rejected(_, _)
    size
  })
}

test "batches grow gently at first, and then hold just what meets the target" {
  var tuner = Tuner<Int>.new(options)
  sizes = send(edit tuner, 60, (_, size) => :accepted(600ms + size * 1ms))
  expect sizes[..6] == [10, 16, 26, 52, 104, 208] and sizes[6..].all(size => size == 400)
  _ = tuner.into_waiting()
}

test "where the overhead misses the target, every 17th batch is a smaller trial" {
  var tuner = Tuner<Int>.new(options)
  sizes = send(edit tuner, 60, (_, size) => :accepted(1500ms + size * 1ms))
  expect sizes[..7] == [10, 6, 12, 24, 48, 96, 192]
  for number in 8..=60 {
    expect sizes[number - 1] == if number is 24 | 41 | 58 { 371 } else { 375 }
  }

  _ = tuner.into_waiting()
}

test "the most guards against a very heavy row that's quick" {
  heavy_result: ItemResult = each(:accepted, :bad_content)
  var tuner = Tuner<Int>.new(Options { ..options, first_weight: 1000 }, none, 10, 1000)
  for row in 1..=20_000 {
    tuner.add(row, if row == 4 { 10_000_000 } else { 100 })
  }

  var sizes = List<Size>()
  while tuner.next_batch() is some(batch) {
    sizes.push(batch.items.size)
    results = batch.items.map(row => if row == 4 { heavy_result } else { ItemResult.accepted })
    elapsed = 100ms + results.size * 1ms
    expect elapsed <= 1100ms
    if tuner.report_items(batch, elapsed, results) is :wrong_count(_) {
      panic("each row has a result")
    }
  }

  expect sizes[..2] == [10, 1000] and sizes.size == 22
  expect tuner.into_waiting().is_empty()
}

// Imports items of these weights, and returns the size of each batch.
fn sizes_of(take tuner: Tuner<Int>, weights: [Int], time_of: fn(Size) -> Duration) -> List<Size> {
  for item, weight in weights { tuner.add(item, weight) }
  var sizes = List<Size>()
  while tuner.next_batch() is some(batch) {
    sizes.push(batch.items.size)
    elapsed = time_of(batch.items.size)
    _ = tuner.report(batch, :accepted(elapsed))
  }

  expect tuner.into_waiting().is_empty()
  sizes
}

test "an overhead just under the target takes many requests, and a fewest helps" {
  (min_items, requests): (ItemCount, Int) = each((1, 10_000), (250, 400))
  tuner = Tuner<Int>.new(options, min_items: min_items)
  expect sizes_of(tuner, List.filled(100_000, 1), size => 990ms + size * 1ms).size == requests
}

test "timeouts aren't learned from" {
  var tuner = Tuner<Int>.new(options, min_items: 500)
  sizes = send(edit tuner, 30, (_, size) => {
    elapsed = 100ms + size * 10ms
    if elapsed > 3s { :try_again } else { :accepted(elapsed) }
  })

  expect sizes.chunks(3).all(three => three == [500, 250, 250])
  expect tuner.size_ceiling() is none
  _ = tuner.into_waiting()
}

test "one stray refusal holds batches down until the ceiling is cleared" {
  var tuner = Tuner<Int>.new(options, min_items: 500, max_items: 500)
  sizes = send(edit tuner, 30, (number, size) => {
    if number == 5 { :too_large } else { :accepted(100ms + size * 1ms) }
  })

  expect sizes[5..9] == [250, 250, 375, 437] and sizes[9..].all(size => size == 468)
  expect tuner.size_ceiling() == 499

  tuner.forget_size_ceiling()
  expect send(edit tuner, 1, (_, size) => :accepted(100ms + size * 1ms)) == [500]
  _ = tuner.into_waiting()
}

test "a batch stops short of the fewest rather than weigh over 2^56" {
  (weight, expected): (Weight, List<Size>) = each((1 << 55, [2, 1]), (1 << 56, [1, 1, 1]))
  expect sizes_of(Tuner<Int>.new(options, min_items: 3), [weight; 3], _ => 100ms) == expected
}
