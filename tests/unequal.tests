// How batches are sized when items differ in weight, as they do when they're weighed in bytes. It's
// judged only by what a user of the package can see. The target is 1s.

import batchtuner { Weight }
import ./helpers/mix { Bytes, Mix, Pattern }
import ./helpers/past { Past, go_through }
import ./helpers/ranges { FirstBytes, ItemMs, Limit, OverheadMs, Stretch }
import ./helpers/receiver { Receiver }
import ./helpers/simulator { Import }

test "batches that hold the same few weights every time still find the overhead" {
  (pattern, overhead): (Pattern, OverheadMs) =
    each(([881, 5], 680), ([578, 116, 12], 505), ([373, 23, 7, 535], 680))

  receiver = Mix.repeating(pattern).receiver(overhead, 15)
  var run = Import(Mix.repeating(pattern).weights(), first_weight: each(1, 2) * pattern.sum())
  run.send_steadily(60, receiver)
  run.expect_suitable_weight(receiver)
  run.expect_cost_of(receiver)
  run.stop()
}

test "late batches that are nearly all one item still find the overhead" {
  mix: Mix = :rare_heavy(2, 500)
  receiver = mix.receiver(1173, 27)
  var run = Import(mix.weights(), first_weight: 2008)
  run.send_steadily(1, mix.receiver(0, 167))
  run.send_steadily(60, receiver)
  run.expect_suitable_weight(receiver)
  run.stop()
}

test "an overhead that equals the target counts as missing it, however the timings round" {
  mix: Mix = :rare_heavy(51, 50)
  receiver = mix.receiver(1000, 3)
  var run = Import(mix.weights(), first_weight: 1)
  run.send_steadily(60, receiver)
  run.expect_suitable_weight(receiver)
  run.stop()
}

test "whatever the weights and the past, 60 steady batches restore the size and the cost" (
  mix: Mix,
  past: Past,
  first_weight: FirstBytes,
  overhead: OverheadMs,
  per_item: ItemMs,
) {
  var run = Import(mix.weights(), first_weight, factor: each(1.5, 2))
  go_through(edit run, past, mix)
  receiver = mix.receiver(overhead, per_item)
  run.send_steadily(60, receiver)
  run.expect_suitable_weight(receiver)
  run.expect_cost_of(receiver)
  run.stop()
}

// The cost isn't expected, since a limit may rule out every batch that would show it.
test "under a size limit, 60 steady batches restore the size that suits the time and the limit" (
  mix: Mix,
  past: Past,
  first_weight: FirstBytes,
  overhead: OverheadMs,
  per_item: ItemMs,
  limit: Limit,
) {
  var run = Import(mix.weights(), first_weight)
  go_through(edit run, past, mix, limit)
  receiver = Receiver { ..mix.receiver(overhead, per_item), limit }
  run.send_steadily(60, receiver)
  run.expect_suitable_weight(receiver)
  run.stop()
}

// The tests above excuse a batch that the growth rule held back, so they'd miss a rule that
// stalled.
test "at a factor of 2, no weights keep batches from growing" (mix: Mix) {
  var run = Import(mix.weights(), first_weight: 1)
  run.send(25, (_, _) => :accepted(0s))
  expect run.taken[24].weight >= min(30 * (run.weights.max() else never), run.most_waiting)
  run.stop()
}

// Rule 8 in NOTES.md excuses this. The 500 is more than 1.5 times 301, so it goes alone, and
// all three are more than 1.5 times 500.
test "below a factor of 2, the growth rule can hold unequal items to a few" {
  var run = Import([500, 200, 101], first_weight: 1, factor: 1.5)
  run.send(100, (_, _) => :accepted(0s))
  expect run.taken.chunks(2).all(two => two[0].weight == 500 and two[1].weight == 301)
  run.stop()
}

test "a huge first item doesn't make a huge batch of the light ones behind it" {
  receiver = Receiver { overhead: 50ms, seconds_per_unit: 0.01 }
  weights = [Weight(3000)] + List.filled(5000, Weight(1))
  var run = Import(weights, first_weight: 10)
  run.send_steadily(20, receiver)
  expect run.taken[1..].all(batch => receiver.time_for(batch.weight) <= 1050ms)
  run.stop()
}

// Some heavy items and then many that weigh 1, as when videos are followed by notes.
data Folder { heavy_count: Stretch, heavy_weight: Bytes, light_count: u8 }

type Folders = List<Folder> where 1 <= it.size <= 4

fn Folder.weights(self) -> List<Weight> {
  List.filled(@heavy_count, Weight(@heavy_weight)) + List.filled(@light_count, Weight(1))
}

test "only heavy items of its own make a batch very late" (
  folders: Folders,
  first_weight: FirstBytes,
  overhead: OverheadMs,
  per_unit: ItemMs,
) {
  receiver = Receiver(overhead * 1ms, per_unit * 1ms)
  weights = folders.flat_map(folder => folder.weights())
  var run = Import(weights, first_weight)
  run.send_steadily(100, receiver)
  for batch in run.taken[1..] {
    expect F64(batch.weight) * receiver.seconds_per_unit <= 3.0
      or batch.weight <= 8 * batch.heaviest
  }

  run.stop()
}

type ModestFewest = Int where 1 <= it <= 150

test "whatever the limits on the count, 60 steady batches restore the size that suits them" (
  mix: Mix,
  past: Past,
  first_weight: FirstBytes,
  overhead: OverheadMs,
  per_item: ItemMs,
  fewest: ModestFewest,
  spare: u8,
) {
  most = each(fewest + Int(spare), Size.largest())
  var run = Import(mix.weights(), first_weight, fewest: fewest, most: most)
  go_through(edit run, past, mix)
  receiver = mix.receiver(overhead, per_item)
  run.send_steadily(60, receiver)
  run.expect_suitable_weight(receiver)
  run.stop()
}
