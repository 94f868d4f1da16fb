// The exact batches of a few imports, which show any change in how they're sized. Unless a test
// says otherwise, the target is 1s, the factor is 2, the first weight is 10 and items weigh 1.

import batchtuner { ItemCount, ItemResult, Tuner, Weight }
import ./helpers/numbers { sizes_of, starting_at }
import ./helpers/receiver { Receiver }
import ./helpers/simulator { Import }

test "batches grow gently at first, and then hold just what meets the target" {
  var run = Import()
  run.send_steadily(60, Receiver(600ms))
  sizes = run.sizes()
  expect sizes[..6] == [10, 16, 26, 52, 104, 208] and sizes[6..].all(size => size == 400)
  run.stop()
}

test "where the overhead misses the target, every 17th batch is a smaller trial" {
  var run = Import()
  run.send_steadily(60, Receiver(1500ms))
  sizes = run.sizes()
  expect sizes[..7] == [10, 6, 12, 24, 48, 96, 192]
  for number in 8..=60 {
    expect sizes[number - 1] == if number is 24 | 41 | 58 { 371 } else { 375 }
  }

  run.stop()
}

test "the most guards against a very heavy row that's quick" {
  heavy_result: ItemResult = each(:accepted, :bad_content)
  var tuner = Tuner<Int>.new(starting_at(1000), min_items: 10, max_items: 1000)
  for row in 1..=20_000 {
    tuner.add(row, if row == 4 { 10_000_000 } else { 100 })
  }

  var sizes = List<Size>()
  while tuner.next_batch() is some(batch) {
    sizes.push(batch.items.size)
    results = batch.items.map(row => if row == 4 { heavy_result } else { ItemResult.accepted })
    elapsed = 100ms + results.size * 1ms
    expect elapsed <= 1100ms
    if tuner.report_items(batch, elapsed, results) is :wrong_count(_) {
      panic("each row has a result")
    }
  }

  expect sizes[..2] == [10, 1000] and sizes.size == 22
  expect tuner.into_waiting().is_empty()
}

test "an overhead just under the target takes many requests, and a fewest helps" {
  (min_items, requests): (ItemCount, Int) = each((1, 10_000), (250, 400))
  tuner = Tuner<Int>.new(starting_at(10), min_items: min_items)
  sizes = sizes_of(tuner, List.filled(100_000, 1), (_, size, _) => :accepted(990ms + size * 1ms))
  expect sizes.size == requests
}

test "timeouts aren't learned from" {
  var run = Import(fewest: 500)
  run.send(30, (_, size) => {
    elapsed = 100ms + size * 10ms
    if elapsed > 3s { :try_again } else { :accepted(elapsed) }
  })

  expect run.sizes().chunks(3).all(three => three == [500, 250, 250])
  expect run.rejected_count == 0 and run.tuner.size_ceiling() is none
  run.stop()
}

test "one stray refusal holds batches down until the ceiling is cleared" {
  var run = Import(fewest: 500, most: 500)
  run.send(30, (number, size) => {
    if number == 5 { :too_large } else { :accepted(100ms + size * 1ms) }
  })

  sizes = run.sizes()
  expect sizes[5..9] == [250, 250, 375, 437] and sizes[9..].all(size => size == 468)
  expect run.tuner.size_ceiling() == 499

  run.tuner.forget_size_ceiling()
  run.send_steadily(1, Receiver(100ms))
  expect run.sizes_from(31) == [500]
  run.stop()
}

test "a batch stops short of the fewest rather than weigh over 2^56" {
  (weight, expected): (Weight, List<Size>) = each((1 << 55, [2, 1]), (1 << 56, [1, 1, 1]))
  tuner = Tuner<Int>.new(starting_at(10), min_items: 3)
  expect sizes_of(tuner, [weight; 3], (_, _, _) => :accepted(100ms)) == expected
}
