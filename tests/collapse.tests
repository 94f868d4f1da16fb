// That jitter and stalls don't collapse batches, which is rule 10 in NOTES.md. Batches are called
// late where the overhead alone misses the target of 1s.

import batchtuner { ItemCount }
import random
import ./helpers/jitter { Jitter, Percent, Unevenness }
import ./helpers/mix { Bytes, Mix, Pattern }
import ./helpers/past { Past, go_through }
import ./helpers/ranges { FirstBytes, FirstWeight, LateOverheadMs, Workers }
import ./helpers/receiver { Receiver }
import ./helpers/simulator { Import, long_queue, newest_out }

test "batches don't collapse when timings alternate and the overhead misses the target" {
  receiver = Receiver(1500ms)
  var run = Import(first_weight: 100)
  run.accept(400, (number, size) => {
    percent = if number % 2 == 1 { 130 } else { 70 }
    receiver.time_for(size) * percent / 100
  })

  expect 100 <= run.mean_size_from(201) <= 750
  run.stop()
}

test "batches don't collapse when the overhead only just misses the target" {
  var run = Import(first_weight: 100)
  run.send_unevenly(400, Receiver(1010ms), Jitter(:cycling, 20))
  expect 100 <= run.mean_size_from(201) <= 500
  run.stop()
}

test "uneven timings neither collapse late batches nor blow them up" (
  overhead: LateOverheadMs,
  first_weight: FirstWeight,
  kind: Unevenness,
  percent: Percent,
  seed: u8,
) {
  receiver = Receiver(overhead * 1ms, 3ms)
  var run = Import(first_weight: first_weight)
  run.send_unevenly(600, receiver, Jitter(kind, percent, seed))
  suitable = receiver.suitable_size()
  expect suitable / 5 <= run.mean_size_from(201) <= suitable * 4

  // They leave nothing behind, either.
  run.send_steadily(60, receiver)
  run.expect_suitable_size(receiver)
  run.stop()
}

test "with timings that are off by up to 30%, late batches average near the size that suits" {
  var run = Import(first_weight: each(1, 3, 8, 20, 100, 375, 1000))
  receiver = Receiver(1500ms)
  run.send_unevenly(400, receiver, Jitter(each(Unevenness.all), 30, seed: each(1, 2, 3, 4, 5)))
  expect 100 <= run.mean_size_from(201) <= 750
  run.stop()
}

// What holds batches back after a spell mustn't take luck for the end of one.
test "answers that are now and then far quicker don't collapse late batches" {
  receiver = Receiver(1500ms, 3ms)
  var rng = random.new(each(1..=10))
  var run = Import(first_weight: 1, workers: each(1, 8), most_waiting: long_queue)
  run.accept(600, (_, size) => {
    if rng.below(10) == 0 { receiver.time_for(size) / 5 } else { receiver.time_for(size) }
  })

  expect run.mean_size_from(201) >= receiver.suitable_size() / 2
  run.stop()
}

// Sends 600 batches whose timings are scattered. One in every gap stalls for longer besides.
fn with_stalls(
  receiver: Receiver,
  percent: Percent,
  gap: Int,
  stall: Duration,
  workers: Size = 1,
  seed: u8 = 0,
  fewest: ItemCount = 1,
) -> Import {
  var run = Import(first_weight: 1, fewest: fewest, workers: workers)
  var jitter = Jitter(:scattered, percent, seed)
  run.accept(600, (number, size) => {
    usual = jitter.apply(number, receiver.time_for(size))
    if newest_out(number, workers) % gap == 0 { usual + stall } else { usual }
  })

  run
}

test "a stall in every 20 batches doesn't collapse late ones" {
  run = with_stalls(Receiver(1500ms), percent: 10, gap: 20, stall: 30s)
  expect 100 <= run.mean_size_from(201) <= 750
  run.stop()
}

test "stalls don't collapse batches whose overhead just equals the target" {
  receiver = Receiver(1000ms, 3ms)
  run = with_stalls(receiver, percent: 29, gap: 20, stall: 27s, workers: 4, seed: 136)
  expect run.mean_size_from(201) >= receiver.suitable_size() / 5
  run.stop()
}

test "slight stalls that keep step with the regrowth of batches don't collapse them" {
  receiver = Receiver(1798ms, 3ms)
  run = with_stalls(receiver, percent: 1, gap: 18, stall: 1s, seed: 178)
  expect run.mean_size_from(201) >= receiver.suitable_size() / 5
  run.stop()
}

type StallGap = Int where 15 <= it <= 60
type StallSeconds = Int where 1 <= it <= 120

test "stalls don't collapse late batches, however long they are" (
  overhead: LateOverheadMs,
  percent: Percent,
  gap: StallGap,
  stall: StallSeconds,
  seed: u8,
) {
  receiver = Receiver(overhead * 1ms, 3ms)
  run = with_stalls(receiver, percent, gap, stall * 1s, workers: each(1, 4), seed)
  suitable = receiver.suitable_size()
  expect suitable / 5 <= run.mean_size_from(201) <= suitable * 4
  run.stop()
}

test "a stall in every 20 batches doesn't leave late ones at the fewest" {
  receiver = Receiver(1500ms)
  run = with_stalls(receiver, percent: 10, gap: 20, stall: 30s, fewest: each(10, 80))
  expect 200 <= run.mean_size_from(201) <= 750
  run.stop()
}

test "whatever the weights and the past, uneven timings don't collapse late batches" (
  mix: Mix,
  past: Past,
  first_weight: FirstBytes,
  overhead: LateOverheadMs,
  kind: Unevenness,
  percent: Percent,
  seed: u8,
) {
  receiver = mix.receiver(overhead, 3)
  var run = Import(mix.weights(), first_weight)
  go_through(edit run, past, mix)
  run.expect_no_collapse(receiver, Jitter(kind, percent, seed))

  // They leave nothing behind, either.
  run.send_steadily(60, receiver)
  run.expect_suitable_weight(receiver)
  run.stop()
}

test "timings that swing in step with the weights aren't taken for a cost per unit" {
  pattern: Pattern = each(
    [51, 79],
    [20, 20, 20, 20, 20, 1000],
    [1000, 50, 100, 1000, 1000],
    [101, 1000, 10, 50, 1000, 50, 1000],
    [101, 20, 100, 200, 50, 50, 10, 101],
  )

  receiver = Mix.repeating(pattern).receiver(each(1600, 2500), 3)
  var run = Import(Mix.repeating(pattern).weights(), first_weight: each(1, 200, 1200))

  // Failed batches shift the timings against the weights.
  run.send(each(0, 1, 2), (_, _) => :try_again)
  run.expect_no_collapse(receiver, Jitter(each(:alternating, :cycling), each(10, 30)))
  run.stop()
}

test "a swing in step with the weights doesn't hide an overhead that misses the target" {
  mix: Mix = :repeating([34, 8])
  var run = Import(mix.weights(), first_weight: 1)
  go_through(edit run, [:one_answer(1370), :one_answer(2030)], mix)
  run.expect_no_collapse(mix.receiver(1200, 3), Jitter(:alternating, 14))
  run.stop()
}

// Drawn weights seldom keep step with a swing, so this tries short patterns in every phase.
test "no short pattern of weights collapses batches by keeping step with the timings" {
  weights: List<Bytes> = [1, 13, 84, 98]
  (pattern, kind): (Pattern, Unevenness) = if each(true, false) {
    ([each(weights), each(weights)], :alternating)
  } else {
    ([each(weights), each(weights), 51], each(:alternating, :cycling))
  }

  mix: Mix = :repeating(pattern)
  var run = Import(mix.weights(), first_weight: 1)
  run.send(each(1, 2, 3), (_, _) => :accepted(2s))
  run.expect_no_collapse(mix.receiver(each(700, 1200), 10), Jitter(kind, each(14, 34)))
  run.stop()
}

test "a swing that's barely enough to count as uneven doesn't collapse late batches" {
  mix: Mix = :repeating([391, 520, 1])
  var run = Import(mix.weights(), first_weight: 9119)
  go_through(edit run, [:too_large(6), :other_receiver(0, 776, 7)], mix)
  run.expect_no_collapse(mix.receiver(1900, 3), Jitter(:alternating, each(1, 2, 3)))
  run.stop()
}

test "eight light items between heavy ones don't keep batches collapsed" {
  mix: Mix = :rare_heavy(8, 14)
  var run = Import(mix.weights(), first_weight: 1)
  go_through(edit run, [:one_answer(0), :one_answer(0)], mix)
  run.expect_no_collapse(mix.receiver(1000, 3), Jitter(:alternating, 1))
  run.stop()
}

// Timings that are all put down to weight leave each heavy item alone, and the light ones together.
// Only a trial can join them.
test "batches recover however many light items come between the heavy ones" {
  mix: Mix = :rare_heavy(each(1, 7, 8, 9, 20, 50), each(100, 1000))
  var run = Import(mix.weights(), first_weight: 1)
  run.send_steadily(30, Receiver { overhead: 0s, seconds_per_unit: 1.5 / F64(run.weights.sum()) })
  run.expect_no_collapse(mix.receiver(each(1300, 2200), 3), Jitter(each(Unevenness.all), 32))
  run.stop()
}

test "with two workers, heavy and light items in turn don't go alone for good" {
  mix: Mix = :repeating([167, 60])
  var run = Import(mix.weights(), first_weight: 1, workers: 2)
  run.expect_no_collapse(mix.receiver(1292, 12), Jitter(:alternating, 31))
  run.stop()
}

test "with two workers, items that each meet the target alone don't go alone for good" {
  mix: Mix = :repeating([669, 1])
  var run = Import(mix.weights(), first_weight: 1, workers: 2)
  run.send_steadily(32, mix.receiver(0, 600))
  run.expect_no_collapse(mix.receiver(430, 3), Jitter(:scattered, 10))
  run.stop()
}

test "with three workers, an overhead that only just misses the target doesn't collapse batches" {
  mix: Mix = :repeating([1])
  var run = Import(mix.weights(), first_weight: 1, workers: 3)
  run.send_steadily(30, mix.receiver(0, 1500))
  run.expect_no_collapse(mix.receiver(1000, 3), Jitter(:creeping, 20))
  run.stop()
}

test "whatever the weights and the number of workers, late batches recover from a collapse" (
  mix: Mix,
  workers: Workers,
  overhead: LateOverheadMs,
  kind: Unevenness,
  percent: Percent,
  seed: u8,
) {
  var run = Import(mix.weights(), first_weight: 1, workers: workers)
  run.send_steadily(30, mix.receiver(0, 1500))
  run.expect_no_collapse(mix.receiver(overhead, 3), Jitter(kind, percent, seed))
  run.stop()
}

// A report that always comes at the same point in the weights can undo what the others call for.
// Drawn imports seldom line up like that, so this tries each phase, after slow spells that leave
// the heavy item over the target and under it.
test "no number of workers keeps batches collapsed by keeping step with the weights" {
  pattern: Pattern = each([4, 1], [617, 357], [470, 1, 1])
  mix: Mix = :repeating(pattern)
  var run = Import(mix.weights(), first_weight: 1, workers: each(2, 3, 4, 6))
  run.send_steadily(each(30, 31), mix.receiver(0, each(600, 1500)))
  run.expect_no_collapse(
    mix.receiver(each(450, 2600), 10),
    Jitter(each(:alternating, :scattered), 8),
  )
  run.stop()
}

// It's no more than the 83 items that suit the least overhead.
type FewerThanSuit = Int where 2 <= it <= 80

test "whatever the weights and the number of workers, late batches don't stay at the fewest" (
  mix: Mix,
  workers: Workers,
  fewest: FewerThanSuit,
  overhead: LateOverheadMs,
  kind: Unevenness,
  percent: Percent,
  seed: u8,
) {
  // This is the first of the known limits of rule 10 in NOTES.md.
  if overhead <= 1030 and percent >= 30 { return }

  var run = Import(mix.weights(), first_weight: 1, fewest: fewest, workers: workers)
  run.send_steadily(30, mix.receiver(0, 1500))
  run.expect_no_collapse(mix.receiver(overhead, 3), Jitter(kind, percent, seed))
  run.stop()
}
