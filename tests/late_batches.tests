// That a healthy receiver isn't sent batches that are far too large, judged only by what a user of
// the package can see.

import batchtuner { ItemCount }
import ./helpers/jitter { Jitter, SlightPercent, Unevenness }
import ./helpers/ranges { FairlyQuickItemMs, FewWorkers, Fewest, FirstWeight, OverheadMs }
import ./helpers/receiver { Receiver }
import ./helpers/simulator { Import, long_queue }

test "batches head back to the size that suits after a short slow spell" {
  (last, delay): (Int, Duration) = each((46, 30s), (45, 10s))
  var run = Import(most_waiting: long_queue)
  run.accept(140, (number, size) => {
    100ms + size * 5ms + if 41 <= number <= last { delay } else { 0s }
  })

  expect run.times_from(last + 1).all(time => time <= 3s)
  expect run.sizes_from(107).all(size => 171 <= size <= 189)
  run.stop()
}

test "batches head back to the size that suits when the overhead stops missing the target" {
  (fewest, last, overhead): (ItemCount, Int, Duration) = each((1, 57, 3s), (400, 75, 1500ms))
  var run = Import(first_weight: 1, fewest: fewest, most_waiting: long_queue)
  run.accept(last + 81, (number, size) => {
    size * 1ms + if number <= last { overhead } else { 100ms }
  })

  expect run.sizes_from(last + 1).all(size => size <= 2700)
  expect run.sizes_from(last + 61).all(size => 855 <= size <= 945)
  run.stop()
}

type ModestItemMs = Int where 3 <= it <= 300
type LongStretch = Int where 1 <= it <= 60
type DelayMs = Int where 0 <= it <= 30_000
type SpellSlowdown = Int where 1 <= it <= 20

// Some batches in a row each take longer by a delay, and their items take some times as long.
data Spell { first: LongStretch, length: LongStretch, delay: DelayMs, slowdown: SpellSlowdown }

fn Spell.last(self) -> Int { @first + @length - 1 }

fn Spell.time_for(self, healthy: Receiver, number: Int, size: Size) -> Duration {
  if not @first <= number <= @last() { return healthy.time_for(size) }
  healthy.time_for(size * @slowdown) + @delay * 1ms
}

test "after any slow spell, no batch is over three times what suits, or the spell's last" (
  spell: Spell,
  overhead: OverheadMs,
  per_item: ModestItemMs,
  first_weight: FirstWeight,
  fewest: Fewest,
) {
  receiver = Receiver(overhead * 1ms, per_item * 1ms)
  var run = Import(
    first_weight: first_weight,
    factor: each(2, 100),
    fewest: each(1, fewest),
    most_waiting: long_queue,
  )
  run.accept(spell.last() + 80, (number, size) => spell.time_for(receiver, number, size))

  suitable = receiver.suitable_size(run.fewest)
  most = 3 * max(suitable, run.sizes()[spell.last() - 1])
  expect run.sizes_from(spell.last() + 1).all(size => size <= most)

  // The extra item is for a trial.
  expect run.sizes_from(spell.last() + 61)
    .all(size => { (size - suitable).abs() <= suitable / 20 + 1 })
  run.stop()
}

test "whatever the jitter and the number of workers, batches don't run away after a slow spell" (
  spell: Spell,
  overhead: OverheadMs,
  per_item: ModestItemMs,
  kind: Unevenness,
  percent: SlightPercent,
  seed: u8,
  workers: FewWorkers,
  fewest: Fewest,
) {
  receiver = Receiver(overhead * 1ms, per_item * 1ms)
  var run = Import(fewest: each(1, fewest), workers: workers, most_waiting: long_queue)
  var jitter = Jitter(kind, percent, seed)
  run.accept(spell.last() + 150, (number, size) => {
    jitter.apply(number, spell.time_for(receiver, number, size))
  })

  // Those that were out when the spell ended were cut for the slow receiver.
  first_after = spell.last() + workers
  largest_out = run.sizes()[spell.last() - 1..first_after - 1].max() else never
  suitable = receiver.suitable_size(run.fewest)
  needed = receiver.time_for(max(suitable, largest_out))
  expect run.sizes_from(first_after).all(size => receiver.time_for(size) <= 10 * needed)

  mean_size = run.sizes().last_items(50).sum() / 50
  expect receiver.time_for(mean_size) <= 2 * receiver.time_for(suitable)
  run.stop()
}

// Batches of the fewest are all alike, so the first trial after the spell makes items look free.
test "batches that were at the fewest throughout a slow spell don't run away after it" {
  (fewest, per_item, spell, kind): (ItemCount, Duration, Spell, Unevenness) = each(
    (17, 58ms, Spell { first: 31, length: 10, delay: 0, slowdown: 4 }, :creeping),
    (167, 5ms, Spell { first: 5, length: 59, delay: 0, slowdown: 3 }, :scattered),
  )

  receiver = Receiver(0s, per_item)
  var run = Import(fewest: fewest, most_waiting: long_queue), jitter = Jitter(kind, 5, seed: 2)
  run.accept(150, (number, size) => jitter.apply(number, spell.time_for(receiver, number, size)))
  expect run.sizes_from(spell.last() + 1).all(size => size <= 3 * receiver.suitable_size())
  run.stop()
}

test "batches don't keep growing while the receiver slows gradually" {
  var run = Import(most_waiting: long_queue)
  run.accept(200, (number, size) => {
    per_item = 1ms + (number - 40).clamp(0, 10) * 200us
    (100ms + size * per_item) * [100, 110, 90, 100][(number - 1) % 4] / 100
  })

  expect run.times.all(time => time <= 3500ms)
  expect 270 <= run.mean_size_from(111) <= 330
  run.stop()
}

type SpareOverheadMs = Int where 0 <= it <= 600
type SlowerPercent = Int where 0 <= it <= 500

test "however gradually the receiver slows, no batch takes far longer than never resizing would" (
  overhead: SpareOverheadMs,
  per_item: FairlyQuickItemMs,
  slower: SlowerPercent,
  length: LongStretch,
  kind: Unevenness,
  percent: SlightPercent,
  seed: u8,
) {
  before = Receiver(overhead * 1ms, per_item * 1ms)
  extra = per_item * 1ms * slower / 100
  var run = Import(most_waiting: long_queue), jitter = Jitter(kind, percent, seed)
  run.accept(160, (number, size) => {
    delay = size * extra * (number - 40).clamp(0, length) / length
    jitter.apply(number, before.time_for(size) + delay)
  })

  after = Receiver(before.overhead, per_item * 1ms + extra)
  unresized = after.time_for(before.suitable_size())
  expect run.times_from(41).all(time => time <= unresized * 5 / 2)

  // This is the rule that README.md gives. Batches of these sizes only get a larger trial if early.
  sizes = run.sizes()
  for at in 40..159 {
    meant_seconds = max(1.0, if run.overheads[at] < 0.999 { 0.0 } else { 1.25 * run.overheads[at] })
    if run.times[at].float_seconds() > 1.2 * meant_seconds {
      expect sizes[at - 15..=at].any(size => size >= sizes[at + 1])
    }
  }

  run.stop()
}

test "timings in whole milliseconds don't double batches again and again" {
  (receiver, workers, settled, least_mean): (Receiver, Int, Int, Int) =
    each((Receiver(1ms, 300us), 1, 41, 150), (Receiver(5ms, 200us), 8, 321, 200))

  var run = Import(workers: workers, target: 50ms, most_waiting: long_queue)
  run.accept(1000, (_, size) => receiver.time_for(size).ms() * 1ms)
  expect run.sizes_from(settled).all(size => receiver.time_for(size) <= 80ms)
  expect run.mean_size_from(settled) >= least_mean
  run.stop()
}

type StepMs = Int where 1 <= it <= 20
type ItemUs = Int where 2000 <= it <= 30_000
type RoomyOverheadMs = Int where 0 <= it <= 900

// A clock that counts in steps. The offset makes it round down, up or anywhere between.
data Rounding { step: StepMs, offset: u8 }

fn Rounding.of_time(self, time: Duration) -> Duration {
  step = @step * 1000
  (time.micros() + step * Int(@offset) / 256) / step * step * 1us
}

test "however timings are rounded, no settled batch is larger than a trial may be" (
  rounding: Rounding,
  overhead: RoomyOverheadMs,
  per_item: ItemUs,
  workers: FewWorkers,
  fewest: Fewest,
) {
  receiver = Receiver(overhead * 1ms, per_item * 1us)
  var run = Import(fewest: each(1, fewest), workers: workers, most_waiting: long_queue)
  settled = 60 * workers
  run.accept(settled + 120, (_, size) => rounding.of_time(receiver.time_for(size)))

  // Rounding moves the size that seems to suit, and a trial is half as large again.
  suitable = receiver.suitable_size(run.fewest)
  doubt = (rounding.step * 1000).ceil_div(per_item)
  expect run.sizes_from(settled).all(size => size <= ((suitable + doubt) * 3).ceil_div(2))
  expect run.mean_size_from(settled) >= suitable * 9 / 10 - doubt
  run.stop()
}

type ClearlyLateOverheadMs = Int where 1050 <= it <= 3000

test "however timings are rounded, late batches take about a quarter longer than the overhead" (
  rounding: Rounding,
  overhead: ClearlyLateOverheadMs,
  per_item: ItemUs,
  workers: FewWorkers,
) {
  receiver = Receiver(overhead * 1ms, per_item * 1us)
  settled = 60 * workers
  var run = Import(workers: workers, most_waiting: long_queue)
  run.accept(settled + 120, (_, size) => rounding.of_time(receiver.time_for(size)))

  suitable = receiver.suitable_size()
  expect suitable / 2 <= run.mean_size_from(settled) <= suitable * 3 / 2
  run.stop()
}

test "a fewest that holds nothing up doesn't let jitter double batches" {
  var run = Import(fewest: 100, most_waiting: long_queue)
  run.accept(400, (number, size) => {
    (100ms + size * 2ms) * [105, 100, 95, 100][(number - 1) % 4] / 100
  })

  expect run.sizes_from(101).all(size => size <= 700) and run.mean_size_from(101) >= 405
  run.stop()
}

test "a fewest that holds nothing up does no harm with random jitter and two batches out" {
  var run = Import(fewest: 37, workers: 2, most_waiting: long_queue)
  run.send_unevenly(320, Receiver(0s, 9ms), Jitter(:either_extreme, 2, seed: 2))

  // 111 items suit.
  expect run.sizes_from(120).all(size => size <= 166)
  run.stop()
}

type SmallOverheadMs = Int where 0 <= it <= 500
type Several = Int where 3 <= it <= 10

test "where several times the fewest suit, no settled batch is larger than a trial may be" (
  overhead: SmallOverheadMs,
  per_item: FairlyQuickItemMs,
  several: Several,
  kind: Unevenness,
  percent: SlightPercent,
  seed: u8,
  workers: FewWorkers,
) {
  receiver = Receiver(overhead * 1ms, per_item * 1ms)
  suitable = receiver.suitable_size()
  var run = Import(fewest: suitable / several, workers: workers, most_waiting: long_queue)
  settled = 60 * workers
  run.send_unevenly(settled + 200, receiver, Jitter(kind, percent, seed))

  // Quick answers make a larger size seem to suit, and a trial is half as large again as that.
  seeming = (suitable * 100).ceil_div(100 - percent)
  expect run.sizes_from(settled).all(size => size <= (seeming * 3).ceil_div(2))
  expect run.mean_size_from(settled) >= suitable * 9 / 10
  run.stop()
}
