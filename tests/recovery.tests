// That batches come back to the size that suits a steady receiver, whatever came before, which is
// rule 7 in NOTES.md. The target is 1s, and items weigh 1 unless a test says otherwise.

import batchtuner { Factor, Weight }
import ./helpers/mix { Mix, Pattern }
import ./helpers/past { Past, go_through }
import ./helpers/ranges { FirstBytes, FirstWeight, ItemMs, Limit, OverheadMs, Stretch }
import ./helpers/receiver { Receiver, slow_items }
import ./helpers/simulator { Import }

// Sends 300 batches, of which the one with this number takes longer.
fn with_slow_answer(receiver: Receiver, first_weight: Weight, slow: Int, by: Duration) -> Import {
  var run = Import(first_weight: first_weight)
  run.accept(300, (number, size) => receiver.time_for(size) + if number == slow { by } else { 0s })
  run
}

test "batches and the cost recover from a slow first answer" {
  receiver = Receiver(600ms)
  run = with_slow_answer(receiver, first_weight: 10, slow: 1, by: 5s)
  expect run.sizes_from(61).all(size => 380 <= size <= 410)
  run.expect_cost_of(receiver)
  run.stop()
}

test "batches recover when the first pair is a little slow" {
  run = with_slow_answer(Receiver(800ms), first_weight: 1, slow: 2, by: 300ms)
  expect run.sizes_from(62).all(size => 180 <= size <= 210)
  run.stop()
}

test "batches recover when a slow answer has left them at a few items" {
  run = with_slow_answer(Receiver(800ms), first_weight: 100, slow: 1, by: 30s)
  expect run.sizes_from(61).all(size => 180 <= size <= 210)
  run.stop()
}

test "batches recover from a slow answer when the overhead misses the target" {
  run = with_slow_answer(Receiver(1500ms), first_weight: 10, slow: 1, by: 5s)
  expect run.sizes_from(61).all(size => 200 <= size <= 400)
  run.stop()
}

test "with no slow answer, batches settle on the target and stay there" {
  var run = Import(first_weight: 10)
  run.send_steadily(300, Receiver(600ms))
  expect run.sizes_from(10).all(size => size == 400)
  run.stop()
}

type PastTiming =
  | one_answer(u16)  // It takes this many milliseconds, whatever the batch.
  | other_receiver(OverheadMs, ItemMs, Stretch)

type PastTimings = List<PastTiming> where it.size <= 6

test "whatever the past timings, 60 steady batches restore the size and the cost" (
  past: PastTimings,
  first_weight: FirstWeight,
  overhead: OverheadMs,
  per_item: ItemMs,
) {
  factor: Factor = each(1.5, 2)
  var run = Import(first_weight: first_weight, factor: factor)
  for episode in past {
    match episode {
      :one_answer(ms) => run.accept(1, (_, _) => Int(ms) * 1ms)
      :other_receiver(a, b, batches) => run.send_steadily(batches, Receiver(a * 1ms, b * 1ms))
    }
  }

  receiver = Receiver(overhead * 1ms, per_item * 1ms)
  run.send_steadily(60, receiver)

  // At 1.5, the growth rule holds each of three trials of one item for a second batch.
  run.expect_suitable_size(receiver, most_trial_batches: if factor == 2 { 4 } else { 6 })
  run.stop()
}

// Drawn timings seldom lie on a believable line, as those around one slow answer do.
test "one slow answer at any point is forgotten within 60 batches" {
  receiver = Receiver(each(200ms, 800ms, 950ms, 1s, 1500ms), 5ms)
  slow = each(1, 2, 3, 5, 18, 40)
  by: Duration = each(100ms, 1s, 30s)
  var run = Import(first_weight: each(1, 30, 500))
  run.accept(slow + 59, (number, size) => {
    receiver.time_for(size) + if number == slow { by } else { 0s }
  })

  run.expect_suitable_size(receiver)
  run.stop()
}

test "a stall among single items isn't taken for overhead" {
  slow = each(2..40)
  run = with_slow_answer(slow_items, first_weight: 1, slow, by: each(5s, 60s))
  expect run.sizes().all(size => size <= 2) and run.sizes().count(size => size == 2) <= 30
  run.stop()
}

test "batches don't stay at the fewest when it's the overhead that makes them late" {
  receiver = Receiver(1500ms)
  var run = Import(first_weight: 1, fewest: each(2, 10, 100, 300))
  run.send_steadily(60, receiver)
  run.expect_suitable_size(receiver)
  run.stop()
}

test "batches that a slow answer has left at the fewest come back to the size that suits" {
  receiver = Receiver(each(100ms, 700ms, 1500ms), 500us)
  var run = Import(first_weight: 500, fewest: 500)
  run.accept(1, (_, _) => 30s)
  run.send_steadily(60, receiver)
  run.expect_suitable_size(receiver)
  run.stop()
}

test "batches that hold the same few weights every time still find the overhead" {
  (pattern, overhead): (Pattern, OverheadMs) =
    each(([881, 5], 680), ([578, 116, 12], 505), ([373, 23, 7, 535], 680))

  receiver = Mix.repeating(pattern).receiver(overhead, 15)
  var run = Import(Mix.repeating(pattern).weights(), first_weight: each(1, 2) * pattern.sum())
  run.send_steadily(60, receiver)
  run.expect_suitable_weight(receiver)
  run.expect_cost_of(receiver)
  run.stop()
}

test "late batches that are nearly all one item still find the overhead" {
  mix: Mix = :rare_heavy(2, 500)
  receiver = mix.receiver(1173, 27)
  var run = Import(mix.weights(), first_weight: 2008)
  run.send_steadily(1, mix.receiver(0, 167))
  run.send_steadily(60, receiver)
  run.expect_suitable_weight(receiver)
  run.stop()
}

test "an overhead that equals the target counts as missing it, however the timings round" {
  mix: Mix = :rare_heavy(51, 50)
  receiver = mix.receiver(1000, 3)
  var run = Import(mix.weights(), first_weight: 1)
  run.send_steadily(60, receiver)
  run.expect_suitable_weight(receiver)
  run.stop()
}

test "whatever the weights and the past, 60 steady batches restore the size and the cost" (
  mix: Mix,
  past: Past,
  first_weight: FirstBytes,
  overhead: OverheadMs,
  per_item: ItemMs,
) {
  var run = Import(mix.weights(), first_weight, factor: each(1.5, 2))
  go_through(edit run, past, mix)
  receiver = mix.receiver(overhead, per_item)
  run.send_steadily(60, receiver)
  run.expect_suitable_weight(receiver)
  run.expect_cost_of(receiver)
  run.stop()
}

// The cost isn't expected, since a limit may rule out every batch that would show it.
test "under a size limit, 60 steady batches restore the size that suits the time and the limit" (
  mix: Mix,
  past: Past,
  first_weight: FirstBytes,
  overhead: OverheadMs,
  per_item: ItemMs,
  limit: Limit,
) {
  var run = Import(mix.weights(), first_weight)
  go_through(edit run, past, mix, limit)
  receiver = Receiver { ..mix.receiver(overhead, per_item), limit }
  run.send_steadily(60, receiver)
  run.expect_suitable_weight(receiver)
  run.stop()
}

type ModestFewest = Int where 1 <= it <= 150

test "whatever the limits on the count, 60 steady batches restore the size that suits them" (
  mix: Mix,
  past: Past,
  first_weight: FirstBytes,
  overhead: OverheadMs,
  per_item: ItemMs,
  fewest: ModestFewest,
  spare: u8,
) {
  most = each(fewest + Int(spare), Size.largest())
  var run = Import(mix.weights(), first_weight, fewest: fewest, most: most)
  go_through(edit run, past, mix)
  receiver = mix.receiver(overhead, per_item)
  run.send_steadily(60, receiver)
  run.expect_suitable_weight(receiver)
  run.stop()
}
