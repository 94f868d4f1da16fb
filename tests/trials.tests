// That trials are rare, keep within the limits, and still show the overhead. The target is 1s, and
// items weigh 1 unless a test says otherwise.

import batchtuner { Batch, Outcome, Weight }
import ./helpers/jitter { Jitter }
import ./helpers/mix { Mix, Pattern }
import ./helpers/past { go_through }
import ./helpers/ranges { ItemMs, Limit }
import ./helpers/receiver { Receiver, slow_items }
import ./helpers/simulator { Import }

test "items that really are slow go alone, apart from a rare pair" {
  var run = Import(first_weight: 1)
  run.send_steadily(1000, Receiver(0s, 600ms))
  expect run.sizes().all(size => size <= 2) and run.sizes().count(size => size == 1) >= 900
  run.stop()
}

test "trials stay rare with several batches out, and when each pair fails" {
  pair_outcome: Outcome = each(:accepted(1200ms), :try_again, :bad_content)
  var run = Import(first_weight: 1)
  workers = each(1, 8)
  for _ in 0..400 / workers {
    var out = List<Batch<Int>>()
    for _ in 0..workers { out.push(run.next_batch()) }
    for batch in take out {
      outcome: Outcome = if batch.items.size == 1 { :accepted(600ms) } else { pair_outcome }
      _ = run.tuner.report(batch, outcome)
    }
  }

  sizes = run.sizes()
  expect sizes.all(size => size <= 2) and run.sizes_from(380).has(2)
  expect every start in 0..390 { sizes[start..start + 10].count(size => size == 2) <= 1 }
  run.stop()
}

test "a trial keeps under the size ceiling" {
  var run = Import(first_weight: 2)
  pair = run.next_batch()
  _ = run.tuner.report(pair, :too_large)
  run.send_steadily(100, slow_items)
  expect run.sizes_from(2).all(size => size == 1)
  run.stop()
}

test "a trial waits for a low growth factor to pay for it, and isn't lost" {
  var run = Import(first_weight: 1, factor: 1.1)
  run.send_steadily(50, slow_items)
  expect run.sizes().find(2) == 10
  run.send_steadily(150, Receiver(599ms))
  run.expect_suitable_size(Receiver(599ms))
  run.stop()
}

test "smaller trials don't outpace a low growth factor" {
  receiver = Receiver(2s, 100ms)
  var run = Import(first_weight: 5, factor: 1.01)
  run.send_steadily(600, receiver)
  expect run.sizes_from(300).all(size => 4 <= size <= 5)
  run.stop()
}

test "a receiver is relearned even if its change doesn't show at the present size" {
  // Each pair takes the same time for the size that suits the first.
  (before, after) = each((slow_items, Receiver(599ms)), (Receiver(2s), Receiver(0s, 5ms)))

  var run = Import(first_weight: 1)
  run.send_steadily(100, before)
  run.send_steadily(60, after)
  run.expect_suitable_size(after)
  run.stop()
}

test "a receiver is relearned even if its change doesn't show at the fewest" {
  // Each takes 3s for ten items.
  before = each(Receiver(0s, 300ms), Receiver(2s, 100ms))
  after = Receiver(2990ms)
  var run = Import(first_weight: 1, fewest: 10)
  run.send_steadily(100, before)
  run.send_steadily(60, after)
  run.expect_suitable_size(after)
  run.stop()
}

test "batches that are late for holding the fewest don't use up the trials, which stay rare" {
  var run = Import(first_weight: 1, fewest: 10, workers: each(1, 8))
  run.send_steadily(400, slow_items)
  sizes = run.sizes()
  expect sizes.all(size => size is 10 | 11) and run.sizes_from(370).has(11)
  expect every start in 0..383 { sizes[start..start + 17].count(size => size == 11) <= 1 }
  run.stop()
}

test "late batches that the ceiling keeps from a larger trial get a smaller one" {
  mix: Mix = :repeating([20, 1, 500])
  receiver = Receiver { overhead: 40ms, seconds_per_unit: 0.006, limit: 700 }
  var run = Import(mix.weights(), first_weight: 1042)
  run.send_steadily(30, Receiver { overhead: 3s, seconds_per_unit: 0.0001, limit: 700 })
  run.send_steadily(60, receiver)
  run.expect_suitable_weight(receiver)
  run.stop()
}

test "an item that's too heavy for a trial neither uses it up nor holds it back" {
  (pattern, per_item, limit): (Pattern, ItemMs, Limit) =
    each(([3, 2, 5], 701, 5), ([22, 1, 7], 1313, 8))
  receiver = Receiver { ..Mix.repeating(pattern).receiver(0, per_item), limit }
  var run = Import(Mix.repeating(pattern).weights(), first_weight: each(1, 5))
  run.send(each(1, 2), (_, _) => :accepted(0s))
  run.send_steadily(60, receiver)
  run.expect_suitable_weight(receiver)
  run.stop()
}

test "a heavy item doesn't use up a smaller trial if the ceiling has no room for two" {
  mix: Mix = :repeating([400, 399, 1])
  receiver = Receiver { ..mix.receiver(0, 732), limit: 401 }
  var run = Import(mix.weights(), first_weight: 2800)
  go_through(edit run, [:one_answer(0)], mix)
  run.send_steadily(60, receiver)
  run.expect_suitable_weight(receiver)
  run.stop()
}

test "late batches that oversized items keep from a larger trial get a smaller one" {
  mix: Mix = :repeating([7, 2, 1])
  receiver = Receiver { ..mix.receiver(0, 1195), limit: 3 }
  var run = Import(mix.weights(), first_weight: 1)
  go_through(edit run, [:other_receiver(1000, 84, 3)], mix, receiver.limit)
  run.send_steadily(60, receiver)
  run.expect_suitable_weight(receiver)
  run.stop()
}

test "a smaller trial waits for the light items, if the growth rule allows no larger one" {
  mix: Mix = :rare_heavy(2, 2)
  receiver = mix.receiver(0, 701)
  var run = Import(mix.weights(), first_weight: 2, factor: 1.5)
  go_through(
    edit run,
    [:one_answer(0), :other_receiver(0, 763, 1), :other_receiver(1173, 7, 1)],
    mix,
  )
  run.send_steadily(60, receiver)
  run.expect_suitable_weight(receiver)
  run.stop()
}

test "a smaller trial that the next item is too heavy for doesn't keep batches from growing" {
  mix: Mix = :repeating([600, 373, 249, 193, 884, 556])
  var run = Import(mix.weights(), first_weight: 1, workers: 2)
  run.send_steadily(each(30, 31), mix.receiver(0, 1500))
  run.expect_no_collapse(mix.receiver(2729, 3), Jitter(:alternating, 20))
  run.stop()
}

// A batch of ten that ends with a light item would weigh nearly the same if it held nine.
test "late batches that the fewest keeps from getting much lighter get a larger trial" {
  mix: Mix = :repeating([25, 70, 5, 2, 885])
  before = Receiver { overhead: 2650ms, seconds_per_unit: 0.000_263 }
  after = Receiver { overhead: 2900ms, seconds_per_unit: 0.000_12 }
  var run = Import(mix.weights(), first_weight: 1, fewest: 9)
  run.send_steadily(each(20..25), before)
  run.send_steadily(60, after)
  run.expect_suitable_weight(after)
  run.stop()
}

test "a trial after the fewest heavy items doesn't make a huge batch of the light ones behind" {
  receiver = Receiver { overhead: 50ms, seconds_per_unit: 0.01 }
  weights = List.filled(20, Weight(100)) + List.filled(5000, Weight(1))
  var run = Import(weights, first_weight: 10, fewest: 20)
  run.send_steadily(20, receiver)
  expect run.taken[1..].all(batch => receiver.time_for(batch.weight) <= 1050ms)
  run.stop()
}

test "late batches of unequal items grow straight back after a smaller trial" {
  mix: Mix = :scattered(0)
  receiver = mix.receiver(1000, 3)
  var run = Import(mix.weights(), first_weight: 1, most: 13)
  run.send_steadily(60, receiver)
  run.expect_suitable_weight(receiver)
  run.stop()
}
