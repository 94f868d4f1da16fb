// That neither jitter nor a heavy item gets a steady receiver a batch that's far too large. The
// target is 1s, and items weigh 1 unless a test says otherwise.

import batchtuner { Factor, Weight }
import ./helpers/jitter { Jitter, Percent, SlightPercent, Unevenness }
import ./helpers/mix { Bytes }
import ./helpers/ranges {
  FairlyQuickItemMs, FewWorkers, FewestOverOne, FirstBytes, ItemMs, OverheadMs, Stretch, Workers,
}
import ./helpers/receiver { Receiver }
import ./helpers/simulator { Import, long_queue, newest_out }

test "with eight batches out, uneven timings don't make batches ever larger" {
  receiver = Receiver(900ms, 20ms)
  var run = Import(first_weight: 1, workers: 8)
  run.send_unevenly(3000, receiver, Jitter(:scattered, 20, seed: 1))
  expect receiver.time_for(run.sizes().max() else never) <= 3s
  run.stop()
}

test "whatever the factor and the number of batches out, uneven timings don't make them run away" (
  workers: Workers,
  overhead: OverheadMs,
  per_item: ItemMs,
  kind: Unevenness,
  percent: Percent,
  seed: u8,
) {
  receiver = Receiver(overhead * 1ms, per_item * 1ms)
  var run = Import(first_weight: 1, factor: each(2, 100), workers: workers)
  var jitter = Jitter(kind, percent, seed)
  run.accept(1000, (number, size) => {
    jitter.apply(newest_out(number, workers), receiver.time_for(size))
  })

  // The extra item is for a trial.
  longest_needed = receiver.time_for(receiver.suitable_size() + 1)
  expect receiver.time_for(run.sizes().max() else never) <= 10 * longest_needed
  run.stop()
}

test "batches don't run away when the long view of the timings disagrees with the short one" {
  receiver = Receiver(510ms, 80ms)
  var run = Import(first_weight: 1, workers: 10)
  run.send_unevenly(1000, receiver, Jitter(:cycling, 5))
  expect receiver.time_for(run.sizes().max() else never) <= 3s
  run.stop()
}

test "with a high growth factor, one quick answer doesn't make a huge batch" {
  receiver = Receiver(850ms, 10ms)
  var run = Import(first_weight: 1, factor: 100)
  run.send_unevenly(600, receiver, Jitter(:scattered, 10, seed: 1))
  expect receiver.time_for(run.sizes().max() else never) <= 3s
  run.stop()
}

test "with a high growth factor, late batches that pass for stalls don't keep doubling" {
  receiver = Receiver(2ms, 89ms)
  var run = Import(first_weight: 1, factor: 100)
  run.send_unevenly(1000, receiver, Jitter(:either_extreme, 33, seed: 2))
  expect receiver.time_for(run.sizes().max() else never) <= 10s
  run.stop()
}

test "whatever the fewest, uneven timings neither take batches under it nor make them run away" (
  fewest: FewestOverOne,
  workers: Workers,
  overhead: OverheadMs,
  per_item: ItemMs,
  kind: Unevenness,
  percent: Percent,
  seed: u8,
) {
  receiver = Receiver(overhead * 1ms, per_item * 1ms)
  factor: Factor = each(2, 100)
  var run = Import(first_weight: 1, factor: factor, fewest: fewest, workers: workers)
  var jitter = Jitter(kind, percent, seed)
  run.accept(300, (number, size) => {
    jitter.apply(newest_out(number, workers), receiver.time_for(size))
  })

  // The extra item is for a trial. As README.md says, a high factor can make a rare batch very
  // late.
  longest_needed = receiver.time_for(max(receiver.suitable_size(), fewest) + 1)
  very_late = run.sizes().count(size => receiver.time_for(size) > 10 * longest_needed)
  expect very_late <= if factor == 2 { 0 } else { 1 }
  expect run.sizes().all(size => size >= fewest)
  run.stop()
}

test "a fewest that holds nothing up doesn't let jitter double batches" {
  var run = Import(fewest: 100, most_waiting: long_queue)
  run.accept(400, (number, size) => {
    (100ms + size * 2ms) * [105, 100, 95, 100][(number - 1) % 4] / 100
  })

  expect run.sizes_from(101).all(size => size <= 700) and run.mean_size_from(101) >= 405
  run.stop()
}

test "a fewest that holds nothing up does no harm with random jitter and two batches out" {
  var run = Import(fewest: 37, workers: 2, most_waiting: long_queue)
  run.send_unevenly(320, Receiver(0s, 9ms), Jitter(:either_extreme, 2, seed: 2))

  // 111 items suit.
  expect run.sizes_from(120).all(size => size <= 166)
  run.stop()
}

type SmallOverheadMs = Int where 0 <= it <= 500
type Several = Int where 3 <= it <= 10

test "where several times the fewest suit, no settled batch is larger than a trial may be" (
  overhead: SmallOverheadMs,
  per_item: FairlyQuickItemMs,
  several: Several,
  kind: Unevenness,
  percent: SlightPercent,
  seed: u8,
  workers: FewWorkers,
) {
  receiver = Receiver(overhead * 1ms, per_item * 1ms)
  suitable = receiver.suitable_size()
  var run = Import(fewest: suitable / several, workers: workers, most_waiting: long_queue)
  settled = 60 * workers
  run.send_unevenly(settled + 200, receiver, Jitter(kind, percent, seed))

  // Quick answers make a larger size seem to suit, and a trial is half as large again as that.
  seeming = (suitable * 100).ceil_div(100 - percent)
  expect run.sizes_from(settled).all(size => size <= (seeming * 3).ceil_div(2))
  expect run.mean_size_from(settled) >= suitable * 9 / 10
  run.stop()
}

test "a huge first item doesn't make a huge batch of the light ones behind it" {
  receiver = Receiver { overhead: 50ms, seconds_per_unit: 0.01 }
  weights = [Weight(3000)] + List.filled(5000, Weight(1))
  var run = Import(weights, first_weight: 10)
  run.send_steadily(20, receiver)
  expect run.taken[1..].all(batch => receiver.time_for(batch.weight) <= 1050ms)
  run.stop()
}

// Some heavy items and then many that weigh 1, as when videos are followed by notes.
data Folder { heavy_count: Stretch, heavy_weight: Bytes, light_count: u8 }

type Folders = List<Folder> where 1 <= it.size <= 4

fn Folder.weights(self) -> List<Weight> {
  List.filled(@heavy_count, Weight(@heavy_weight)) + List.filled(@light_count, Weight(1))
}

test "only heavy items of its own make a batch very late" (
  folders: Folders,
  first_weight: FirstBytes,
  overhead: OverheadMs,
  per_unit: ItemMs,
) {
  receiver = Receiver(overhead * 1ms, per_unit * 1ms)
  weights = folders.flat_map(folder => folder.weights())
  var run = Import(weights, first_weight)
  run.send_steadily(100, receiver)
  for batch in run.taken[1..] {
    expect F64(batch.weight) * receiver.seconds_per_unit <= 3.0
      or batch.weight <= 8 * batch.heaviest
  }

  run.stop()
}
