// That batches don't grow when the receiver slows for good, whether suddenly or gradually. The
// target is 1s, and items weigh 1.

import ./helpers/jitter { Jitter, SlightPercent, Unevenness }
import ./helpers/ranges {
  FairlyQuickItemMs, FewestOverOne, LongStretch, OverheadMs, QuickItemMs, Stretch,
}
import ./helpers/receiver { Receiver }
import ./helpers/simulator { Import, long_queue, newest_out }

test "late batches don't grow when their items get far slower" {
  var run = Import(first_weight: 1)

  // The second count lets the slowdown begin with a trial.
  run.send_steadily(each(100, 109), Receiver(1500ms, 2ms))
  run.send_steadily(60, Receiver(1500ms, 60ms))
  expect run.sizes_from(100).all(size => size <= 187)
  run.stop()
}

type Slowdown = Int where 2 <= it <= 100

test "a slowdown doesn't lead to batches that take far longer than the first one it hit" (
  overhead: OverheadMs,
  per_item: QuickItemMs,
  slowdown: Slowdown,
  extra_batches: Stretch,
) {
  before = Receiver(overhead * 1ms, per_item * 1ms)
  after = Receiver(overhead * 1ms, slowdown * per_item * 1ms)
  change = 100 + extra_batches
  workers = each(1, 4)
  var run = Import(first_weight: 1, workers: workers)
  run.accept(change + 60, (number, size) => {
    if newest_out(number, workers) < change { before.time_for(size) } else { after.time_for(size) }
  })

  // The extra item is for a trial.
  longest = after.time_for(run.sizes_from(change).max() else never)
  expect longest <= 2 * after.time_for(before.suitable_size() + 1)
  run.stop()
}

test "whatever the fewest, batches come down to the size that suits after a slowdown" (
  fewest: FewestOverOne,
  overhead: OverheadMs,
  per_item: QuickItemMs,
  slowdown: Slowdown,
  extra_batches: Stretch,
) {
  before = Receiver(overhead * 1ms, per_item * 1ms)
  after = Receiver(overhead * 1ms, slowdown * per_item * 1ms)
  change = 100 + extra_batches
  workers = each(1, 4)
  var run = Import(first_weight: 1, fewest: fewest, workers: workers)
  run.accept(change + 60 * workers + 10, (number, size) => {
    if newest_out(number, workers) < change { before.time_for(size) } else { after.time_for(size) }
  })

  // The extra item is for a trial. As NOTES.md says, a slowdown that passes for overhead can make a
  // few batches larger first.
  first_hit = after.time_for(max(before.suitable_size(), fewest) + 1)
  expect run.sizes_from(change).count(size => after.time_for(size) > 2 * first_hit) <= 3

  suitable = max(after.suitable_size(), fewest)
  expect run.sizes().last_items(10).all(size => (size - suitable).abs() <= suitable / 20 + 1)
  run.stop()
}

test "batches don't keep growing while the receiver slows gradually" {
  var run = Import(most_waiting: long_queue)
  run.accept(200, (number, size) => {
    per_item = 1ms + (number - 40).clamp(0, 10) * 200us
    (100ms + size * per_item) * [100, 110, 90, 100][(number - 1) % 4] / 100
  })

  expect run.times.all(time => time <= 3500ms)
  expect 270 <= run.mean_size_from(111) <= 330
  run.stop()
}

type SpareOverheadMs = Int where 0 <= it <= 600
type SlowerPercent = Int where 0 <= it <= 500

test "however gradually the receiver slows, no batch takes far longer than never resizing would" (
  overhead: SpareOverheadMs,
  per_item: FairlyQuickItemMs,
  slower: SlowerPercent,
  length: LongStretch,
  kind: Unevenness,
  percent: SlightPercent,
  seed: u8,
) {
  before = Receiver(overhead * 1ms, per_item * 1ms)
  extra = per_item * 1ms * slower / 100
  var run = Import(most_waiting: long_queue), jitter = Jitter(kind, percent, seed)
  run.accept(160, (number, size) => {
    delay = size * extra * (number - 40).clamp(0, length) / length
    jitter.apply(number, before.time_for(size) + delay)
  })

  after = Receiver(before.overhead, per_item * 1ms + extra)
  unresized = after.time_for(before.suitable_size())
  expect run.times_from(41).all(time => time <= unresized * 5 / 2)

  // This is the rule that README.md gives. Batches of these sizes only get a larger trial if early.
  sizes = run.sizes()
  for at in 40..159 {
    meant_seconds = max(1.0, if run.overheads[at] < 0.999 { 0.0 } else { 1.25 * run.overheads[at] })
    if run.times[at].float_seconds() > 1.2 * meant_seconds {
      expect sizes[at - 15..=at].any(size => size >= sizes[at + 1])
    }
  }

  run.stop()
}
