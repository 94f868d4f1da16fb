// How batches are sized when items differ in weight, as they do when they're weighed in bytes. It's
// judged only by what a user of the package can see. The target is 1s.

import batchtuner { Weight }
import ./helpers/jitter { Jitter, Percent, Unevenness }
import ./helpers/mix { Bytes, Mix, Pattern }
import ./helpers/past { Past, go_through }
import ./helpers/ranges { FirstBytes, ItemMs, LateOverheadMs, OverheadMs, Stretch, Workers }
import ./helpers/receiver { Receiver }
import ./helpers/simulator { Import }

test "batches that hold the same few weights every time still find the overhead" {
  (pattern, overhead): (Pattern, OverheadMs) =
    each(([881, 5], 680), ([578, 116, 12], 505), ([373, 23, 7, 535], 680))

  receiver = Mix.repeating(pattern).receiver(overhead, 15)
  var run = Import(Mix.repeating(pattern).weights(), first_weight: each(1, 2) * pattern.sum())
  run.send_steadily(60, receiver)
  run.expect_suitable_weight(receiver)
  run.expect_cost_of(receiver)
  run.stop()
}

test "late batches that are nearly all one item still find the overhead" {
  mix: Mix = :rare_heavy(2, 500)
  receiver = mix.receiver(1173, 27)
  var run = Import(mix.weights(), first_weight: 2008)
  run.send_steadily(1, mix.receiver(0, 167))
  run.send_steadily(60, receiver)
  run.expect_suitable_weight(receiver)
  run.stop()
}

test "an overhead that equals the target counts as missing it, however the timings round" {
  mix: Mix = :rare_heavy(51, 50)
  receiver = mix.receiver(1000, 3)
  var run = Import(mix.weights(), first_weight: 1)
  run.send_steadily(60, receiver)
  run.expect_suitable_weight(receiver)
  run.stop()
}

test "whatever the weights and the past, 60 steady batches restore the size and the cost" (
  mix: Mix,
  past: Past,
  first_weight: FirstBytes,
  overhead: OverheadMs,
  per_item: ItemMs,
) {
  var run = Import(mix.weights(), first_weight, factor: each(1.5, 2))
  go_through(edit run, past, mix)
  receiver = mix.receiver(overhead, per_item)
  run.send_steadily(60, receiver)
  run.expect_suitable_weight(receiver)
  run.expect_cost_of(receiver)
  run.stop()
}

type Limit = Int where 1 <= it <= 100_000

// The cost isn't expected, since a limit may rule out every batch that would show it.
test "under a size limit, 60 steady batches restore the size that suits the time and the limit" (
  mix: Mix,
  past: Past,
  first_weight: FirstBytes,
  overhead: OverheadMs,
  per_item: ItemMs,
  limit: Limit,
) {
  var run = Import(mix.weights(), first_weight)
  go_through(edit run, past, mix, limit)
  receiver = Receiver { ..mix.receiver(overhead, per_item), limit }
  run.send_steadily(60, receiver)
  run.expect_suitable_weight(receiver)
  run.stop()
}

test "late batches that the ceiling keeps from a larger trial get a smaller one" {
  mix: Mix = :repeating([20, 1, 500])
  receiver = Receiver { overhead: 40ms, seconds_per_unit: 0.006, limit: 700 }
  var run = Import(mix.weights(), first_weight: 1042)
  run.send_steadily(30, Receiver { overhead: 3s, seconds_per_unit: 0.0001, limit: 700 })
  run.send_steadily(60, receiver)
  run.expect_suitable_weight(receiver)
  run.stop()
}

test "an item that's too heavy for a trial neither uses it up nor holds it back" {
  (pattern, per_item, limit): (Pattern, ItemMs, Limit) =
    each(([3, 2, 5], 701, 5), ([22, 1, 7], 1313, 8))
  receiver = Receiver { ..Mix.repeating(pattern).receiver(0, per_item), limit }
  var run = Import(Mix.repeating(pattern).weights(), first_weight: each(1, 5))
  run.send(each(1, 2), (_, _) => :accepted(0s))
  run.send_steadily(60, receiver)
  run.expect_suitable_weight(receiver)
  run.stop()
}

test "a heavy item doesn't use up a smaller trial if the ceiling has no room for two" {
  mix: Mix = :repeating([400, 399, 1])
  receiver = Receiver { ..mix.receiver(0, 732), limit: 401 }
  var run = Import(mix.weights(), first_weight: 2800)
  go_through(edit run, [:one_answer(0)], mix)
  run.send_steadily(60, receiver)
  run.expect_suitable_weight(receiver)
  run.stop()
}

test "late batches that oversized items keep from a larger trial get a smaller one" {
  mix: Mix = :repeating([7, 2, 1])
  receiver = Receiver { ..mix.receiver(0, 1195), limit: 3 }
  var run = Import(mix.weights(), first_weight: 1)
  go_through(edit run, [:other_receiver(1000, 84, 3)], mix, receiver.limit)
  run.send_steadily(60, receiver)
  run.expect_suitable_weight(receiver)
  run.stop()
}

test "a smaller trial waits for the light items, if the growth rule allows no larger one" {
  mix: Mix = :rare_heavy(2, 2)
  receiver = mix.receiver(0, 701)
  var run = Import(mix.weights(), first_weight: 2, factor: 1.5)
  go_through(
    edit run,
    [:one_answer(0), :other_receiver(0, 763, 1), :other_receiver(1173, 7, 1)],
    mix,
  )
  run.send_steadily(60, receiver)
  run.expect_suitable_weight(receiver)
  run.stop()
}

test "whatever the weights and the past, uneven timings don't collapse late batches" (
  mix: Mix,
  past: Past,
  first_weight: FirstBytes,
  overhead: LateOverheadMs,
  kind: Unevenness,
  percent: Percent,
  seed: u8,
) {
  receiver = mix.receiver(overhead, 3)
  var run = Import(mix.weights(), first_weight)
  go_through(edit run, past, mix)
  run.expect_no_collapse(receiver, Jitter(kind, percent, seed))

  // They leave nothing behind, either.
  run.send_steadily(60, receiver)
  run.expect_suitable_weight(receiver)
  run.stop()
}

test "timings that swing in step with the weights aren't taken for a cost per unit" {
  pattern: Pattern = each(
    [51, 79],
    [20, 20, 20, 20, 20, 1000],
    [1000, 50, 100, 1000, 1000],
    [101, 1000, 10, 50, 1000, 50, 1000],
    [101, 20, 100, 200, 50, 50, 10, 101],
  )

  receiver = Mix.repeating(pattern).receiver(each(1600, 2500), 3)
  var run = Import(Mix.repeating(pattern).weights(), first_weight: each(1, 200, 1200))

  // Failed batches shift the timings against the weights.
  run.send(each(0, 1, 2), (_, _) => :try_again)
  run.expect_no_collapse(receiver, Jitter(each(:alternating, :cycling), each(10, 30)))
  run.stop()
}

test "a swing in step with the weights doesn't hide an overhead that misses the target" {
  mix: Mix = :repeating([34, 8])
  var run = Import(mix.weights(), first_weight: 1)
  go_through(edit run, [:one_answer(1370), :one_answer(2030)], mix)
  run.expect_no_collapse(mix.receiver(1200, 3), Jitter(:alternating, 14))
  run.stop()
}

// Drawn weights seldom keep step with a swing, so this tries short patterns in every phase.
test "no short pattern of weights collapses batches by keeping step with the timings" {
  weights: List<Bytes> = [1, 13, 84, 98]
  (pattern, kind): (Pattern, Unevenness) = if each(true, false) {
    ([each(weights), each(weights)], :alternating)
  } else {
    ([each(weights), each(weights), 51], each(:alternating, :cycling))
  }

  mix: Mix = :repeating(pattern)
  var run = Import(mix.weights(), first_weight: 1)
  run.send(each(1, 2, 3), (_, _) => :accepted(2s))
  run.expect_no_collapse(mix.receiver(each(700, 1200), 10), Jitter(kind, each(14, 34)))
  run.stop()
}

test "a swing that's barely enough to count as uneven doesn't collapse late batches" {
  mix: Mix = :repeating([391, 520, 1])
  var run = Import(mix.weights(), first_weight: 9119)
  go_through(edit run, [:too_large(6), :other_receiver(0, 776, 7)], mix)
  run.expect_no_collapse(mix.receiver(1900, 3), Jitter(:alternating, each(1, 2, 3)))
  run.stop()
}

// The tests above excuse a batch that the growth rule held back, so they'd miss a rule that
// stalled.
test "at a factor of 2, no weights keep batches from growing" (mix: Mix) {
  var run = Import(mix.weights(), first_weight: 1)
  run.send(25, (_, _) => :accepted(0s))
  expect run.taken[24].weight >= min(30 * (run.weights.max() else never), run.most_waiting)
  run.stop()
}

// Rule 8 in NOTES.md excuses this. The 500 is more than 1.5 times 301, so it goes alone, and
// all three are more than 1.5 times 500.
test "below a factor of 2, the growth rule can hold unequal items to a few" {
  var run = Import([500, 200, 101], first_weight: 1, factor: 1.5)
  run.send(100, (_, _) => :accepted(0s))
  expect run.taken.chunks(2).all(two => two[0].weight == 500 and two[1].weight == 301)
  run.stop()
}

test "a huge first item doesn't make a huge batch of the light ones behind it" {
  receiver = Receiver { overhead: 50ms, seconds_per_unit: 0.01 }
  weights = [Weight(3000)] + List.filled(5000, Weight(1))
  var run = Import(weights, first_weight: 10)
  run.send_steadily(20, receiver)
  expect run.taken[1..].all(batch => receiver.time_for(batch.weight) <= 1050ms)
  run.stop()
}

// Some heavy items and then many that weigh 1, as when videos are followed by notes.
data Folder { heavy_count: Stretch, heavy_weight: Bytes, light_count: u8 }

type Folders = List<Folder> where 1 <= it.size <= 4

fn Folder.weights(self) -> List<Weight> {
  List.filled(@heavy_count, Weight(@heavy_weight)) + List.filled(@light_count, Weight(1))
}

test "only heavy items of its own make a batch very late" (
  folders: Folders,
  first_weight: FirstBytes,
  overhead: OverheadMs,
  per_unit: ItemMs,
) {
  receiver = Receiver(overhead * 1ms, per_unit * 1ms)
  weights = folders.flat_map(folder => folder.weights())
  var run = Import(weights, first_weight)
  run.send_steadily(100, receiver)
  for batch in run.taken[1..] {
    expect F64(batch.weight) * receiver.seconds_per_unit <= 3.0
      or batch.weight <= 8 * batch.heaviest
  }

  run.stop()
}

test "eight light items between heavy ones don't keep batches collapsed" {
  mix: Mix = :rare_heavy(8, 14)
  var run = Import(mix.weights(), first_weight: 1)
  go_through(edit run, [:one_answer(0), :one_answer(0)], mix)
  run.expect_no_collapse(mix.receiver(1000, 3), Jitter(:alternating, 1))
  run.stop()
}

// Timings that are all put down to weight leave each heavy item alone, and the light ones together.
// Only a trial can join them.
test "batches recover however many light items come between the heavy ones" {
  mix: Mix = :rare_heavy(each(1, 7, 8, 9, 20, 50), each(100, 1000))
  var run = Import(mix.weights(), first_weight: 1)
  run.send_steadily(30, Receiver { overhead: 0s, seconds_per_unit: 1.5 / F64(run.weights.sum()) })
  run.expect_no_collapse(mix.receiver(each(1300, 2200), 3), Jitter(each(Unevenness.all), 32))
  run.stop()
}

test "with two workers, heavy and light items in turn don't go alone for good" {
  mix: Mix = :repeating([167, 60])
  var run = Import(mix.weights(), first_weight: 1, workers: 2)
  run.expect_no_collapse(mix.receiver(1292, 12), Jitter(:alternating, 31))
  run.stop()
}

test "with two workers, items that each meet the target alone don't go alone for good" {
  mix: Mix = :repeating([669, 1])
  var run = Import(mix.weights(), first_weight: 1, workers: 2)
  run.send_steadily(32, mix.receiver(0, 600))
  run.expect_no_collapse(mix.receiver(430, 3), Jitter(:scattered, 10))
  run.stop()
}

test "with three workers, an overhead that only just misses the target doesn't collapse batches" {
  mix: Mix = :repeating([1])
  var run = Import(mix.weights(), first_weight: 1, workers: 3)
  run.send_steadily(30, mix.receiver(0, 1500))
  run.expect_no_collapse(mix.receiver(1000, 3), Jitter(:creeping, 20))
  run.stop()
}

test "whatever the weights and the number of workers, late batches recover from a collapse" (
  mix: Mix,
  workers: Workers,
  overhead: LateOverheadMs,
  kind: Unevenness,
  percent: Percent,
  seed: u8,
) {
  var run = Import(mix.weights(), first_weight: 1, workers: workers)
  run.send_steadily(30, mix.receiver(0, 1500))
  run.expect_no_collapse(mix.receiver(overhead, 3), Jitter(kind, percent, seed))
  run.stop()
}

// A report that always comes at the same point in the weights can undo what the others call for.
// Drawn imports seldom line up like that, so this tries each phase, after slow spells that leave
// the heavy item over the target and under it.
test "no number of workers keeps batches collapsed by keeping step with the weights" {
  pattern: Pattern = each([4, 1], [617, 357], [470, 1, 1])
  mix: Mix = :repeating(pattern)
  var run = Import(mix.weights(), first_weight: 1, workers: each(2, 3, 4, 6))
  run.send_steadily(each(30, 31), mix.receiver(0, each(600, 1500)))
  run.expect_no_collapse(
    mix.receiver(each(450, 2600), 10),
    Jitter(each(:alternating, :scattered), 8),
  )
  run.stop()
}

test "a smaller trial that the next item is too heavy for doesn't keep batches from growing" {
  mix: Mix = :repeating([600, 373, 249, 193, 884, 556])
  var run = Import(mix.weights(), first_weight: 1, workers: 2)
  run.send_steadily(each(30, 31), mix.receiver(0, 1500))
  run.expect_no_collapse(mix.receiver(2729, 3), Jitter(:alternating, 20))
  run.stop()
}

type ModestFewest = Int where 1 <= it <= 150

test "whatever the limits on the count, 60 steady batches restore the size that suits them" (
  mix: Mix,
  past: Past,
  first_weight: FirstBytes,
  overhead: OverheadMs,
  per_item: ItemMs,
  fewest: ModestFewest,
  spare: u8,
) {
  most = each(fewest + Int(spare), Size.largest())
  var run = Import(mix.weights(), first_weight, fewest: fewest, most: most)
  go_through(edit run, past, mix)
  receiver = mix.receiver(overhead, per_item)
  run.send_steadily(60, receiver)
  run.expect_suitable_weight(receiver)
  run.stop()
}

// A batch of ten that ends with a light item would weigh nearly the same if it held nine.
test "late batches that the fewest keeps from getting much lighter get a larger trial" {
  mix: Mix = :repeating([25, 70, 5, 2, 885])
  before = Receiver { overhead: 2650ms, seconds_per_unit: 0.000_263 }
  after = Receiver { overhead: 2900ms, seconds_per_unit: 0.000_12 }
  var run = Import(mix.weights(), first_weight: 1, fewest: 9)
  run.send_steadily(each(20..25), before)
  run.send_steadily(60, after)
  run.expect_suitable_weight(after)
  run.stop()
}

test "a trial after the fewest heavy items doesn't make a huge batch of the light ones behind" {
  receiver = Receiver { overhead: 50ms, seconds_per_unit: 0.01 }
  weights = List.filled(20, Weight(100)) + List.filled(5000, Weight(1))
  var run = Import(weights, first_weight: 10, fewest: 20)
  run.send_steadily(20, receiver)
  expect run.taken[1..].all(batch => receiver.time_for(batch.weight) <= 1050ms)
  run.stop()
}

// It's no more than the 83 items that suit the least overhead.
type FewerThanSuit = Int where 2 <= it <= 80

test "whatever the weights and the number of workers, late batches don't stay at the fewest" (
  mix: Mix,
  workers: Workers,
  fewest: FewerThanSuit,
  overhead: LateOverheadMs,
  kind: Unevenness,
  percent: Percent,
  seed: u8,
) {
  // This is the first of the known limits of rule 10 in NOTES.md.
  if overhead <= 1030 and percent >= 30 { return }

  var run = Import(mix.weights(), first_weight: 1, fewest: fewest, workers: workers)
  run.send_steadily(30, mix.receiver(0, 1500))
  run.expect_no_collapse(mix.receiver(overhead, 3), Jitter(kind, percent, seed))
  run.stop()
}

test "late batches of unequal items grow straight back after a smaller trial" {
  mix: Mix = :scattered(0)
  receiver = mix.receiver(1000, 3)
  var run = Import(mix.weights(), first_weight: 1, most: 13)
  run.send_steadily(60, receiver)
  run.expect_suitable_weight(receiver)
  run.stop()
}
