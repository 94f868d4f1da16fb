// How batches recover from misleading timings, judged only by what a user of the package can see.
// The target is 1s, and each item weighs 1.

import batchtuner { Factor, Weight }
import ./helpers/jitter { Jitter, Percent, Unevenness }
import ./helpers/ranges {
  FewestOverOne, FirstWeight, ItemMs, OverheadMs, QuickItemMs, Stretch, Workers,
}
import ./helpers/receiver { Receiver, slow_items }
import ./helpers/simulator { Import, newest_out }

// Sends 300 batches, of which the one with this number takes longer.
fn with_slow_answer(receiver: Receiver, first_weight: Weight, slow: Int, by: Duration) -> Import {
  var run = Import(first_weight: first_weight)
  run.accept(300, (number, size) => receiver.time_for(size) + if number == slow { by } else { 0s })
  run
}

test "batches and the cost recover from a slow first answer" {
  receiver = Receiver(600ms)
  run = with_slow_answer(receiver, first_weight: 10, slow: 1, by: 5s)
  expect run.sizes_from(61).all(size => 380 <= size <= 410)
  run.expect_cost_of(receiver)
  run.stop()
}

test "batches recover when the first pair is a little slow" {
  run = with_slow_answer(Receiver(800ms), first_weight: 1, slow: 2, by: 300ms)
  expect run.sizes_from(62).all(size => 180 <= size <= 210)
  run.stop()
}

test "batches recover when a slow answer has left them at a few items" {
  run = with_slow_answer(Receiver(800ms), first_weight: 100, slow: 1, by: 30s)
  expect run.sizes_from(61).all(size => 180 <= size <= 210)
  run.stop()
}

test "batches recover from a slow answer when the overhead misses the target" {
  run = with_slow_answer(Receiver(1500ms), first_weight: 10, slow: 1, by: 5s)
  expect run.sizes_from(61).all(size => 200 <= size <= 400)
  run.stop()
}

test "with no slow answer, batches settle on the target and stay there" {
  var run = Import(first_weight: 10)
  run.send_steadily(300, Receiver(600ms))
  expect run.sizes_from(10).all(size => size == 400)
  run.stop()
}

type PastTiming =
  | one_answer(u16)  // It takes this many milliseconds, whatever the batch.
  | other_receiver(OverheadMs, ItemMs, Stretch)

type PastTimings = List<PastTiming> where it.size <= 6

test "whatever the past timings, 60 steady batches restore the size and the cost" (
  past: PastTimings,
  first_weight: FirstWeight,
  overhead: OverheadMs,
  per_item: ItemMs,
) {
  factor: Factor = each(1.5, 2)
  var run = Import(first_weight: first_weight, factor: factor)
  for episode in past {
    match episode {
      :one_answer(ms) => run.accept(1, (_, _) => Int(ms) * 1ms)
      :other_receiver(a, b, batches) => run.send_steadily(batches, Receiver(a * 1ms, b * 1ms))
    }
  }

  receiver = Receiver(overhead * 1ms, per_item * 1ms)
  run.send_steadily(60, receiver)

  // At 1.5, the growth rule holds each of three trials of one item for a second batch.
  run.expect_suitable_size(receiver, most_trial_batches: if factor == 2 { 4 } else { 6 })
  run.stop()
}

// Drawn timings seldom lie on a believable line, as those around one slow answer do.
test "one slow answer at any point is forgotten within 60 batches" {
  receiver = Receiver(each(200ms, 800ms, 950ms, 1s, 1500ms), 5ms)
  slow = each(1, 2, 3, 5, 18, 40)
  by: Duration = each(100ms, 1s, 30s)
  var run = Import(first_weight: each(1, 30, 500))
  run.accept(slow + 59, (number, size) => {
    receiver.time_for(size) + if number == slow { by } else { 0s }
  })

  run.expect_suitable_size(receiver)
  run.stop()
}

test "a stall among single items isn't taken for overhead" {
  slow = each(2..40)
  run = with_slow_answer(slow_items, first_weight: 1, slow, by: each(5s, 60s))
  expect run.sizes().all(size => size <= 2) and run.sizes().count(size => size == 2) <= 30
  run.stop()
}

test "with eight batches out, uneven timings don't make batches ever larger" {
  receiver = Receiver(900ms, 20ms)
  var run = Import(first_weight: 1, workers: 8)
  run.send_unevenly(3000, receiver, Jitter(:scattered, 20, seed: 1))
  expect receiver.time_for(run.sizes().max() else never) <= 3s
  run.stop()
}

test "whatever the factor and the number of batches out, uneven timings don't make them run away" (
  workers: Workers,
  overhead: OverheadMs,
  per_item: ItemMs,
  kind: Unevenness,
  percent: Percent,
  seed: u8,
) {
  receiver = Receiver(overhead * 1ms, per_item * 1ms)
  var run = Import(first_weight: 1, factor: each(2, 100), workers: workers)
  var jitter = Jitter(kind, percent, seed)
  run.accept(1000, (number, size) => {
    jitter.apply(newest_out(number, workers), receiver.time_for(size))
  })

  // The extra item is for a trial.
  longest_needed = receiver.time_for(receiver.suitable_size() + 1)
  expect receiver.time_for(run.sizes().max() else never) <= 10 * longest_needed
  run.stop()
}

test "with eight batches out, steady timings bring them straight back after a slow spell" {
  receiver = Receiver(600ms)
  var run = Import(first_weight: 10, workers: 8)
  run.accept(360, (number, size) => {
    receiver.time_for(size) + if 200 <= newest_out(number, 8) < 300 { size * 200ms } else { 0s }
  })

  expect run.sizes()[280] <= 2 and run.sizes_from(330).all(size => 380 <= size <= 410)
  run.stop()
}

test "batches don't run away when the long view of the timings disagrees with the short one" {
  receiver = Receiver(510ms, 80ms)
  var run = Import(first_weight: 1, workers: 10)
  run.send_unevenly(1000, receiver, Jitter(:cycling, 5))
  expect receiver.time_for(run.sizes().max() else never) <= 3s
  run.stop()
}

test "late batches don't grow when their items get far slower" {
  var run = Import(first_weight: 1)

  // The second count lets the slowdown begin with a trial.
  run.send_steadily(each(100, 109), Receiver(1500ms, 2ms))
  run.send_steadily(60, Receiver(1500ms, 60ms))
  expect run.sizes_from(100).all(size => size <= 187)
  run.stop()
}

type Slowdown = Int where 2 <= it <= 100

test "a slowdown doesn't lead to batches that take far longer than the first one it hit" (
  overhead: OverheadMs,
  per_item: QuickItemMs,
  slowdown: Slowdown,
  extra_batches: Stretch,
) {
  before = Receiver(overhead * 1ms, per_item * 1ms)
  after = Receiver(overhead * 1ms, slowdown * per_item * 1ms)
  change = 100 + extra_batches
  workers = each(1, 4)
  var run = Import(first_weight: 1, workers: workers)
  run.accept(change + 60, (number, size) => {
    if newest_out(number, workers) < change { before.time_for(size) } else { after.time_for(size) }
  })

  // The extra item is for a trial.
  longest = after.time_for(run.sizes_from(change).max() else never)
  expect longest <= 2 * after.time_for(before.suitable_size() + 1)
  run.stop()
}

test "with a high growth factor, one quick answer doesn't make a huge batch" {
  receiver = Receiver(850ms, 10ms)
  var run = Import(first_weight: 1, factor: 100)
  run.send_unevenly(600, receiver, Jitter(:scattered, 10, seed: 1))
  expect receiver.time_for(run.sizes().max() else never) <= 3s
  run.stop()
}

test "with a high growth factor, late batches that pass for stalls don't keep doubling" {
  receiver = Receiver(2ms, 89ms)
  var run = Import(first_weight: 1, factor: 100)
  run.send_unevenly(1000, receiver, Jitter(:either_extreme, 33, seed: 2))
  expect receiver.time_for(run.sizes().max() else never) <= 10s
  run.stop()
}

test "batches don't stay at the fewest when it's the overhead that makes them late" {
  receiver = Receiver(1500ms)
  var run = Import(first_weight: 1, fewest: each(2, 10, 100, 300))
  run.send_steadily(60, receiver)
  run.expect_suitable_size(receiver)
  run.stop()
}

test "batches that a slow answer has left at the fewest come back to the size that suits" {
  receiver = Receiver(each(100ms, 700ms, 1500ms), 500us)
  var run = Import(first_weight: 500, fewest: 500)
  run.accept(1, (_, _) => 30s)
  run.send_steadily(60, receiver)
  run.expect_suitable_size(receiver)
  run.stop()
}

test "whatever the fewest, uneven timings neither take batches under it nor make them run away" (
  fewest: FewestOverOne,
  workers: Workers,
  overhead: OverheadMs,
  per_item: ItemMs,
  kind: Unevenness,
  percent: Percent,
  seed: u8,
) {
  receiver = Receiver(overhead * 1ms, per_item * 1ms)
  factor: Factor = each(2, 100)
  var run = Import(first_weight: 1, factor: factor, fewest: fewest, workers: workers)
  var jitter = Jitter(kind, percent, seed)
  run.accept(300, (number, size) => {
    jitter.apply(newest_out(number, workers), receiver.time_for(size))
  })

  // The extra item is for a trial. As README.md says, a high factor can make a rare batch very
  // late.
  longest_needed = receiver.time_for(max(receiver.suitable_size(), fewest) + 1)
  very_late = run.sizes().count(size => receiver.time_for(size) > 10 * longest_needed)
  expect very_late <= if factor == 2 { 0 } else { 1 }
  expect run.sizes().all(size => size >= fewest)
  run.stop()
}

test "whatever the fewest, batches come down to the size that suits after a slowdown" (
  fewest: FewestOverOne,
  overhead: OverheadMs,
  per_item: QuickItemMs,
  slowdown: Slowdown,
  extra_batches: Stretch,
) {
  before = Receiver(overhead * 1ms, per_item * 1ms)
  after = Receiver(overhead * 1ms, slowdown * per_item * 1ms)
  change = 100 + extra_batches
  workers = each(1, 4)
  var run = Import(first_weight: 1, fewest: fewest, workers: workers)
  run.accept(change + 60 * workers + 10, (number, size) => {
    if newest_out(number, workers) < change { before.time_for(size) } else { after.time_for(size) }
  })

  // The extra item is for a trial. As NOTES.md says, a slowdown that passes for overhead can make a
  // few batches larger first.
  first_hit = after.time_for(max(before.suitable_size(), fewest) + 1)
  expect run.sizes_from(change).count(size => after.time_for(size) > 2 * first_hit) <= 3

  suitable = max(after.suitable_size(), fewest)
  expect run.sizes().last_items(10).all(size => (size - suitable).abs() <= suitable / 20 + 1)
  run.stop()
}
