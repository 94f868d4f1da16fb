// How batches recover from misleading timings, judged only by what a user of the package can see.
// The target is 1s, and each item weighs 1.

import batchtuner { Batch, Factor, ItemCount, Options, Outcome, Tuner, Weight }
import random
import ./unevenness { Percent, Unevenness }

data Receiver { overhead: Duration, per_item: Duration = 1ms }

fn Receiver.time_for(self, count: Size) -> Duration { @overhead + count * @per_item }

// An import that always has more items. It keeps the size of each batch that it has taken.
type Import { tuner: Tuner<Int>, sizes: List<Size> = [] }

fn Import.new(first_weight: Weight, growth_factor: Factor = 2, min_items: ItemCount = 1) -> Import {
  options = Options { target: 1s, first_weight, growth_factor }
  Import { tuner: Tuner<Int>.new(options, min_items: min_items) }
}

fn Import.stop(take self) { _ = take @tuner.into_waiting() }

// Timings that don't rise with size would double batches without end.
const most_waiting = 4000

fn Import.next_batch(edit self) -> Batch<Int> {
  while not @tuner.has_full_batch() and @tuner.waiting_count() < most_waiting { @tuner.add(0) }
  batch = @tuner.next_batch() else panic("items are waiting")
  @sizes.push(batch.items.size)
  batch
}

// Sends batches one at a time, and accepts each. time_of gets the batch's number and its size.
fn Import.send(edit self, batches: Size, time_of: fn(Int, Size) -> Duration) {
  for _ in 0..batches {
    batch = @next_batch()
    elapsed = time_of(@sizes.size, batch.items.size)
    _ = @tuner.report(batch, :accepted(elapsed))
  }
}

fn Import.send_steadily(edit self, batches: Size, receiver: Receiver) {
  @send(batches, (_, size) => receiver.time_for(size))
}

// Returns the sizes of this batch and the later ones. Batches are numbered from 1.
fn Import.sizes_from(self, number: Int) -> List<Size> { copy @sizes[number - 1..] }

// Expects the reported cost to be within 5%, or for a small overhead, within 10ms.
fn Import.expect_cost_of(self, receiver: Receiver) {
  cost = @tuner.cost() else panic("batches were timed")
  overhead = receiver.overhead.float_seconds()
  expect (cost.overhead_seconds - overhead).abs() <= max(0.05 * overhead, 0.01)
  expect 0.95 <= cost.seconds_per_unit / receiver.per_item.float_seconds() <= 1.05
}

// Sends 300 batches, of which the one with this number takes longer.
fn with_slow_answer(receiver: Receiver, first_weight: Weight, slow: Int, by: Duration) -> Import {
  var run = Import.new(first_weight)
  run.send(300, (number, size) => receiver.time_for(size) + if number == slow { by } else { 0s })
  run
}

test "batches and the cost recover from a slow first answer" {
  receiver = Receiver { overhead: 600ms }
  run = with_slow_answer(receiver, first_weight: 10, slow: 1, by: 5s)
  expect run.sizes_from(61).all(size => 380 <= size <= 410)
  run.expect_cost_of(receiver)
  run.stop()
}

test "batches recover when the first pair is a little slow" {
  run = with_slow_answer(Receiver { overhead: 800ms }, first_weight: 1, slow: 2, by: 300ms)
  expect run.sizes_from(62).all(size => 180 <= size <= 210)
  run.stop()
}

test "batches recover when a slow answer has left them at a few items" {
  run = with_slow_answer(Receiver { overhead: 800ms }, first_weight: 100, slow: 1, by: 30s)
  expect run.sizes_from(61).all(size => 180 <= size <= 210)
  run.stop()
}

test "batches recover from a slow answer when the overhead misses the target" {
  run = with_slow_answer(Receiver { overhead: 1500ms }, first_weight: 10, slow: 1, by: 5s)
  expect run.sizes_from(61).all(size => 200 <= size <= 400)
  run.stop()
}

test "items that really are slow go alone, apart from a rare pair" {
  var run = Import.new(first_weight: 1)
  run.send_steadily(1000, Receiver { overhead: 0s, per_item: 600ms })
  expect run.sizes.all(size => size <= 2) and run.sizes.count(size => size == 1) >= 900
  run.stop()
}

test "with no slow answer, batches settle on the target and stay there" {
  var run = Import.new(first_weight: 10)
  run.send_steadily(300, Receiver { overhead: 600ms })
  expect run.sizes_from(10).all(size => size == 400)
  run.stop()
}

type OverheadMs = Int where 0 <= it <= 3000
type ItemMs = Int where 3 <= it <= 1500
type FirstWeight = Int where 1 <= it <= 1000

fn receiver_of(overhead: OverheadMs, per_item: ItemMs) -> Receiver {
  Receiver { overhead: overhead * 1ms, per_item: per_item * 1ms }
}

// Returns the number of items that the rules call for.
fn Receiver.suitable_size(self) -> Int {
  spare = if @overhead < 1s { 1s - @overhead } else { @overhead / 4 }
  max(spare.micros() / @per_item.micros(), 1)
}

// Expects batches that are within 5% of the suitable size, give or take an item for a rare trial.
fn Import.expect_to_suit(edit self, receiver: Receiver, most_trial_batches: Int = 4) {
  first = @sizes.size + 1
  @send_steadily(40, receiver)
  suitable = receiver.suitable_size()
  misses = @sizes_from(first).map(size => (size - suitable).abs())
  expect misses.all(miss => miss <= suitable / 20 + 1)
  expect misses.count(miss => miss > suitable / 20) <= most_trial_batches
  @expect_cost_of(receiver)
}

type Stretch = Int where 1 <= it <= 20

type Episode =
  | one_answer(u16)  // It takes this many milliseconds, whatever the batch.
  | other_receiver(OverheadMs, ItemMs, Stretch)

type Past = List<Episode> where it.size <= 6

test "whatever the past timings, 60 steady batches restore the size and the cost" (
  past: Past,
  first_weight: FirstWeight,
  overhead: OverheadMs,
  per_item: ItemMs,
) {
  growth_factor: Factor = each(1.5, 2)
  var run = Import.new(first_weight, growth_factor)
  for episode in past {
    match episode {
      :one_answer(ms) => run.send(1, (_, _) => Int(ms) * 1ms)
      :other_receiver(a, b, batches) => run.send_steadily(batches, receiver_of(a, b))
    }
  }

  receiver = receiver_of(overhead, per_item)
  run.send_steadily(60, receiver)

  // At 1.5, the growth rule holds each of three trials of one item for a second batch.
  run.expect_to_suit(receiver, most_trial_batches: if growth_factor == 2 { 4 } else { 6 })
  run.stop()
}

// Drawn timings seldom lie on a believable line, as those around one slow answer do.
test "one slow answer at any point is forgotten within 60 batches" {
  receiver = Receiver { overhead: each(200ms, 800ms, 950ms, 1s, 1500ms), per_item: 5ms }
  slow = each(1, 2, 3, 5, 18, 40)
  by: Duration = each(100ms, 1s, 30s)
  var run = Import.new(first_weight: each(1, 30, 500))
  run.send(slow + 59, (number, size) => {
    receiver.time_for(size) + if number == slow { by } else { 0s }
  })

  run.expect_to_suit(receiver)
  run.stop()
}

const slow_items = Receiver { overhead: 0s, per_item: 600ms }

test "trials stay rare with several batches out, and when each pair fails" {
  pair_outcome: Outcome = each(:accepted(1200ms), :try_again, :bad_content)
  var run = Import.new(first_weight: 1)
  out_count = each(1, 8)
  for _ in 0..400 / out_count {
    var out = List<Batch<Int>>()
    for _ in 0..out_count { out.push(run.next_batch()) }
    for batch in take out {
      outcome: Outcome = if batch.items.size == 1 { :accepted(600ms) } else { pair_outcome }
      _ = run.tuner.report(batch, outcome)
    }
  }

  expect run.sizes.all(size => size <= 2) and run.sizes_from(380).has(2)
  expect every start in 0..390 { run.sizes[start..start + 10].count(size => size == 2) <= 1 }
  run.stop()
}

test "a trial keeps under the size ceiling" {
  var run = Import.new(first_weight: 2)
  pair = run.next_batch()
  _ = run.tuner.report(pair, :too_large)
  run.send_steadily(100, slow_items)
  expect run.sizes_from(2).all(size => size == 1)
  run.stop()
}

test "a trial waits for a low growth factor to pay for it, and isn't lost" {
  var run = Import.new(first_weight: 1, growth_factor: 1.1)
  run.send_steadily(50, slow_items)
  expect run.sizes.find(2) == 10
  run.send_steadily(150, Receiver { overhead: 599ms })
  run.expect_to_suit(Receiver { overhead: 599ms })
  run.stop()
}

test "smaller trials don't outpace a low growth factor" {
  receiver = Receiver { overhead: 2s, per_item: 100ms }
  var run = Import.new(first_weight: 5, growth_factor: 1.01)
  run.send_steadily(600, receiver)
  expect run.sizes_from(300).all(size => 4 <= size <= 5)
  run.stop()
}

test "a receiver is relearned even if its change doesn't show at the present size" {
  // Each pair takes the same time for the size that suits the first.
  (before, after) = each(
    (slow_items, Receiver { overhead: 599ms }),
    (Receiver { overhead: 2s }, Receiver { overhead: 0s, per_item: 5ms }),
  )

  var run = Import.new(first_weight: 1)
  run.send_steadily(100, before)
  run.send_steadily(60, after)
  run.expect_to_suit(after)
  run.stop()
}

// Returns the mean size of this batch and the later ones.
fn Import.mean_size_from(self, number: Int) -> Int {
  sizes = @sizes_from(number)
  sizes.sum() / sizes.size
}

test "batches don't collapse when timings alternate and the overhead misses the target" {
  receiver = Receiver { overhead: 1500ms }
  var run = Import.new(first_weight: 100)
  run.send(400, (number, size) => {
    percent = if number % 2 == 1 { 130 } else { 70 }
    receiver.time_for(size) * percent / 100
  })

  expect 100 <= run.mean_size_from(201) <= 750
  run.stop()
}

test "batches don't collapse when the overhead only just misses the target" {
  var run = Import.new(first_weight: 100)
  run.send_unevenly(400, Receiver { overhead: 1010ms }, :cycling, 20, seed: 0)
  expect 100 <= run.mean_size_from(201) <= 500
  run.stop()
}

fn Receiver.uneven_time_for(self, count: Size, percent: Percent, swing: F64) -> Duration {
  seconds = @time_for(count).float_seconds() * (1.0 + F64(percent) / 100.0 * swing)
  Duration.from_float_seconds(seconds) else panic("it's a few seconds")
}

fn Import.send_unevenly(
  edit self,
  batches: Size,
  receiver: Receiver,
  kind: Unevenness,
  percent: Percent,
  seed: u8,
) {
  var rng = random.new(seed)
  @send(batches, (number, size) => {
    receiver.uneven_time_for(size, percent, kind.swing(number, rng.float()))
  })
}

type LateOverheadMs = Int where 1000 <= it <= 3000

test "uneven timings neither collapse late batches nor blow them up" (
  overhead: LateOverheadMs,
  first_weight: FirstWeight,
  kind: Unevenness,
  percent: Percent,
  seed: u8,
) {
  receiver = receiver_of(overhead, 3)
  var run = Import.new(first_weight)
  run.send_unevenly(600, receiver, kind, percent, seed)
  suitable = receiver.suitable_size()
  expect suitable / 5 <= run.mean_size_from(201) <= suitable * 4

  // They leave nothing behind, either.
  run.send_steadily(60, receiver)
  run.expect_to_suit(receiver)
  run.stop()
}

test "with timings that are off by up to 30%, late batches average near the size that suits" {
  var run = Import.new(first_weight: each(1, 3, 8, 20, 100, 375, 1000))
  receiver = Receiver { overhead: 1500ms }
  run.send_unevenly(400, receiver, each(Unevenness.all), 30, seed: each(1, 2, 3, 4, 5))
  expect 100 <= run.mean_size_from(201) <= 750
  run.stop()
}

test "a stall among single items isn't taken for overhead" {
  slow = each(2..40)
  run = with_slow_answer(slow_items, first_weight: 1, slow, by: each(5s, 60s))
  expect run.sizes.all(size => size <= 2) and run.sizes.count(size => size == 2) <= 30
  run.stop()
}

// Keeps this many batches out, as that many workers would, and accepts the oldest each time.
fn Import.send_overlapping(
  edit self,
  batches: Size,
  out_count: Size,
  time_of: fn(Int, Size) -> Duration,
) {
  var out = List<Batch<Int>>()
  for number in 1..batches + out_count {
    if number <= batches { out.push(@next_batch()) }
    if number >= out_count {
      batch = out.remove(0)
      elapsed = time_of(number, batch.items.size)
      _ = @tuner.report(batch, :accepted(elapsed))
    }
  }

  for batch in take out { _ = @tuner.report(batch, :try_again) }
}

test "with eight batches out, uneven timings don't make batches ever larger" {
  receiver = Receiver { overhead: 900ms, per_item: 20ms }
  var run = Import.new(first_weight: 1), rng = random.new(1)
  run.send_overlapping(3000, out_count: 8, (_, size) => {
    receiver.uneven_time_for(size, 20, Unevenness.scattered.swing(0, rng.float()))
  })

  expect receiver.time_for(run.sizes.max() else never) <= 3s
  run.stop()
}

type OutCount = Int where 1 <= it <= 16

test "whatever the factor and the number of batches out, uneven timings don't make them run away" (
  out_count: OutCount,
  overhead: OverheadMs,
  per_item: ItemMs,
  kind: Unevenness,
  percent: Percent,
  seed: u8,
) {
  receiver = receiver_of(overhead, per_item)
  var run = Import.new(first_weight: 1, growth_factor: each(2, 100)), rng = random.new(seed)
  run.send_overlapping(1000, out_count, (number, size) => {
    receiver.uneven_time_for(size, percent, kind.swing(number, rng.float()))
  })

  // The extra item is for a trial.
  longest_needed = receiver.time_for(receiver.suitable_size() + 1)
  expect receiver.time_for(run.sizes.max() else never) <= 10 * longest_needed
  run.stop()
}

test "with eight batches out, steady timings bring them straight back after a slow spell" {
  receiver = Receiver { overhead: 600ms }
  var run = Import.new(first_weight: 10)
  run.send_overlapping(360, out_count: 8, (number, size) => {
    receiver.time_for(size) + if 200 <= number < 300 { size * 200ms } else { 0s }
  })

  expect run.sizes[280] <= 2 and run.sizes_from(330).all(size => 380 <= size <= 410)
  run.stop()
}

test "batches don't run away when the long view of the timings disagrees with the short one" {
  receiver = Receiver { overhead: 510ms, per_item: 80ms }
  var run = Import.new(first_weight: 1)
  run.send_overlapping(1000, out_count: 10, (number, size) => {
    receiver.uneven_time_for(size, 5, Unevenness.cycling.swing(number, 0.0))
  })

  expect receiver.time_for(run.sizes.max() else never) <= 3s
  run.stop()
}

test "late batches don't grow when their items get far slower" {
  var run = Import.new(first_weight: 1)

  // The second count lets the slowdown begin with a trial.
  run.send_steadily(each(100, 109), Receiver { overhead: 1500ms, per_item: 2ms })
  run.send_steadily(60, Receiver { overhead: 1500ms, per_item: 60ms })
  expect run.sizes_from(100).all(size => size <= 187)
  run.stop()
}

type QuickItemMs = Int where 1 <= it <= 10
type Slowdown = Int where 2 <= it <= 100

test "a slowdown doesn't lead to batches that take far longer than the first one it hit" (
  overhead: OverheadMs,
  per_item: QuickItemMs,
  slowdown: Slowdown,
  extra_batches: Stretch,
) {
  before = Receiver { overhead: overhead * 1ms, per_item: per_item * 1ms }
  after = Receiver { ..before, per_item: slowdown * before.per_item }
  change = 100 + extra_batches
  var run = Import.new(first_weight: 1)
  run.send_overlapping(change + 60, out_count: each(1, 4), (number, size) => {
    if number < change { before.time_for(size) } else { after.time_for(size) }
  })

  // The extra item is for a trial.
  longest = after.time_for(run.sizes_from(change).max() else never)
  expect longest <= 2 * after.time_for(before.suitable_size() + 1)
  run.stop()
}

// Sends 600 batches whose timings are scattered. One in every gap stalls for longer besides.
fn with_stalls(
  receiver: Receiver,
  percent: Percent,
  gap: Int,
  stall: Duration,
  out_count: Size = 1,
  seed: u8 = 0,
  min_items: ItemCount = 1,
) -> Import {
  var run = Import.new(first_weight: 1, min_items: min_items), rng = random.new(seed)
  run.send_overlapping(600, out_count, (number, size) => {
    usual = receiver.uneven_time_for(size, percent, Unevenness.scattered.swing(0, rng.float()))
    if number % gap == 0 { usual + stall } else { usual }
  })

  run
}

test "a stall in every 20 batches doesn't collapse late ones" {
  run = with_stalls(Receiver { overhead: 1500ms }, percent: 10, gap: 20, stall: 30s)
  expect 100 <= run.mean_size_from(201) <= 750
  run.stop()
}

test "stalls don't collapse batches whose overhead just equals the target" {
  receiver = receiver_of(1000, 3)
  run = with_stalls(receiver, percent: 29, gap: 20, stall: 27s, out_count: 4, seed: 136)
  expect run.mean_size_from(201) >= receiver.suitable_size() / 5
  run.stop()
}

test "slight stalls that keep step with the regrowth of batches don't collapse them" {
  receiver = receiver_of(1798, 3)
  run = with_stalls(receiver, percent: 1, gap: 18, stall: 1s, seed: 178)
  expect run.mean_size_from(201) >= receiver.suitable_size() / 5
  run.stop()
}

type StallGap = Int where 15 <= it <= 60
type StallSeconds = Int where 1 <= it <= 120

test "stalls don't collapse late batches, however long they are" (
  overhead: LateOverheadMs,
  percent: Percent,
  gap: StallGap,
  stall: StallSeconds,
  seed: u8,
) {
  receiver = receiver_of(overhead, 3)
  run = with_stalls(receiver, percent, gap, stall * 1s, out_count: each(1, 4), seed)
  suitable = receiver.suitable_size()
  expect suitable / 5 <= run.mean_size_from(201) <= suitable * 4
  run.stop()
}

test "with a high growth factor, one quick answer doesn't make a huge batch" {
  receiver = Receiver { overhead: 850ms, per_item: 10ms }
  var run = Import.new(first_weight: 1, growth_factor: 100)
  run.send_unevenly(600, receiver, :scattered, 10, seed: 1)
  expect receiver.time_for(run.sizes.max() else never) <= 3s
  run.stop()
}

test "with a high growth factor, late batches that pass for stalls don't keep doubling" {
  receiver = Receiver { overhead: 2ms, per_item: 89ms }
  var run = Import.new(first_weight: 1, growth_factor: 100)
  run.send_unevenly(1000, receiver, :either_extreme, 33, seed: 2)
  expect receiver.time_for(run.sizes.max() else never) <= 10s
  run.stop()
}

test "batches don't stay at the fewest when it's the overhead that makes them late" {
  receiver = Receiver { overhead: 1500ms }
  var run = Import.new(first_weight: 1, min_items: each(2, 10, 100, 300))
  run.send_steadily(60, receiver)
  run.expect_to_suit(receiver)
  run.stop()
}

test "batches that a slow answer has left at the fewest come back to the size that suits" {
  receiver = Receiver { overhead: each(100ms, 700ms, 1500ms), per_item: 500us }
  var run = Import.new(first_weight: 500, min_items: 500)
  run.send(1, (_, _) => 30s)
  run.send_steadily(60, receiver)
  run.expect_to_suit(receiver)
  run.stop()
}

test "a receiver is relearned even if its change doesn't show at the fewest" {
  // Each takes 3s for ten items.
  before =
    each(Receiver { overhead: 0s, per_item: 300ms }, Receiver { overhead: 2s, per_item: 100ms })
  after = Receiver { overhead: 2990ms }
  var run = Import.new(first_weight: 1, min_items: 10)
  run.send_steadily(100, before)
  run.send_steadily(60, after)
  run.expect_to_suit(after)
  run.stop()
}

test "batches that are late for holding the fewest don't use up the trials, which stay rare" {
  var run = Import.new(first_weight: 1, min_items: 10)
  run.send_overlapping(400, out_count: each(1, 8), (_, size) => slow_items.time_for(size))
  expect run.sizes.all(size => size is 10 | 11) and run.sizes_from(370).has(11)
  expect every start in 0..383 { run.sizes[start..start + 17].count(size => size == 11) <= 1 }
  run.stop()
}

test "a stall in every 20 batches doesn't leave late ones at the fewest" {
  receiver = Receiver { overhead: 1500ms }
  run = with_stalls(receiver, percent: 10, gap: 20, stall: 30s, min_items: each(10, 80))
  expect 200 <= run.mean_size_from(201) <= 750
  run.stop()
}

type Fewest = Int where 2 <= it <= 200

test "whatever the fewest, uneven timings neither take batches under it nor make them run away" (
  min_items: Fewest,
  out_count: OutCount,
  overhead: OverheadMs,
  per_item: ItemMs,
  kind: Unevenness,
  percent: Percent,
  seed: u8,
) {
  receiver = receiver_of(overhead, per_item)
  growth_factor: Factor = each(2, 100)
  var run = Import.new(first_weight: 1, growth_factor, min_items), rng = random.new(seed)
  run.send_overlapping(300, out_count, (number, size) => {
    receiver.uneven_time_for(size, percent, kind.swing(number, rng.float()))
  })

  // The extra item is for a trial. As README.md says, a high factor can make a rare batch very
  // late.
  longest_needed = receiver.time_for(max(receiver.suitable_size(), min_items) + 1)
  very_late = run.sizes.count(size => receiver.time_for(size) > 10 * longest_needed)
  expect very_late <= if growth_factor == 2 { 0 } else { 1 }
  expect run.sizes.all(size => size >= min_items)
  run.stop()
}

test "whatever the fewest, batches come down to the size that suits after a slowdown" (
  min_items: Fewest,
  overhead: OverheadMs,
  per_item: QuickItemMs,
  slowdown: Slowdown,
  extra_batches: Stretch,
) {
  before = Receiver { overhead: overhead * 1ms, per_item: per_item * 1ms }
  after = Receiver { ..before, per_item: slowdown * before.per_item }
  change = 100 + extra_batches
  var run = Import.new(first_weight: 1, min_items: min_items)
  out_count = each(1, 4)
  run.send_overlapping(change + 60 * out_count + 10, out_count, (number, size) => {
    if number < change { before.time_for(size) } else { after.time_for(size) }
  })

  // The extra item is for a trial. As NOTES.md says, a slowdown that passes for overhead can make a
  // few batches larger first.
  first_hit = after.time_for(max(before.suitable_size(), min_items) + 1)
  expect run.sizes_from(change).count(size => after.time_for(size) > 2 * first_hit) <= 3

  suitable = max(after.suitable_size(), min_items)
  expect run.sizes.last_items(10).all(size => (size - suitable).abs() <= suitable / 20 + 1)
  run.stop()
}
