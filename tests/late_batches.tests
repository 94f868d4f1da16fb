// That a healthy receiver isn't sent batches that are far too large, judged only by what a user of
// the package can see.

import batchtuner { Batch, Factor, ItemCount, Options, Tuner, Weight }
import random
import ./helpers/jitter { Unevenness }

// An import of items that weigh 1, with a full batch always waiting.
data Import {
  target: Duration = 1s,
  first_weight: Weight = 10,
  growth_factor: Factor = 2,
  min_items: ItemCount = 1,
  workers: Int = 1,
}

// The size of each batch, the time that was reported for it, and the overhead that was then fitted.
data Sent { sizes: List<Size> = [], times: List<Duration> = [], overheads: List<F64> = [] }

// This is far more than any test allows, and keeps a runaway from filling the memory.
const most_waiting = 100_000

// Keeps a batch out for each worker, and accepts the oldest. time_of gets the batch's number, from
// 1, and its size.
fn Import.send(self, batches: Size, time_of: fn(Int, Size) -> Duration) -> Sent {
  options = Options { target: @target, first_weight: @first_weight, growth_factor: @growth_factor }
  var tuner = Tuner<Int>.new(options, min_items: @min_items)
  var out = List<Batch<Int>>(), sent = Sent {}
  for number in 1..=batches {
    while out.size < @workers {
      while not tuner.has_full_batch() and tuner.waiting_count() < most_waiting { tuner.add(0) }
      out.push(tuner.next_batch() else panic("items are waiting"))
    }

    batch = out.remove(0)
    elapsed = time_of(number, batch.items.size)
    sent.sizes.push(batch.items.size)
    sent.times.push(elapsed)
    _ = tuner.report(batch, :accepted(elapsed))
    sent.overheads.push(tuner.cost()?.overhead_seconds else panic("a batch was timed"))
  }

  for batch in take out { _ = tuner.report(batch, :try_again) }
  _ = tuner.into_waiting()
  sent
}

// These return what was seen of this batch and the later ones.
fn Sent.sizes_from(self, number: Int) -> [Size] { @sizes[number - 1..] }

fn Sent.times_from(self, number: Int) -> [Duration] { @times[number - 1..] }

test "batches head back to the size that suits after a short slow spell" {
  (last, delay): (Int, Duration) = each((46, 30s), (45, 10s))
  sent = Import {}.send(140, (number, size) => {
    100ms + size * 5ms + if 41 <= number <= last { delay } else { 0s }
  })

  expect sent.times_from(last + 1).all(time => time <= 3s)
  expect sent.sizes_from(107).all(size => 171 <= size <= 189)
}

test "batches head back to the size that suits when the overhead stops missing the target" {
  (min_items, last, overhead): (ItemCount, Int, Duration) = each((1, 57, 3s), (400, 75, 1500ms))
  sent = Import { first_weight: 1, min_items }.send(last + 81, (number, size) => {
    size * 1ms + if number <= last { overhead } else { 100ms }
  })

  expect sent.sizes_from(last + 1).all(size => size <= 2700)
  expect sent.sizes_from(last + 61).all(size => 855 <= size <= 945)
}

data Receiver { overhead: Duration, per_item: Duration }

fn Receiver.time_for(self, count: Size) -> Duration { @overhead + count * @per_item }

// Returns the number of items that the rules call for, with a target of 1s.
fn Receiver.suitable_size(self, min_items: ItemCount = 1) -> Int {
  spare = if @overhead < 1s { 1s - @overhead } else { @overhead / 4 }
  max(spare.micros() / @per_item.micros(), min_items)
}

type OverheadMs = Int where 0 <= it <= 3000
type ItemMs = Int where 3 <= it <= 300
type FirstWeight = Int where 1 <= it <= 1000
type Fewest = Int where 1 <= it <= 200
type Stretch = Int where 1 <= it <= 60
type DelayMs = Int where 0 <= it <= 30_000
type Slowdown = Int where 1 <= it <= 20

// Some batches in a row each take longer by a delay, and their items take some times as long.
data Spell { first: Stretch, length: Stretch, delay: DelayMs, slowdown: Slowdown }

fn Spell.last(self) -> Int { @first + @length - 1 }

fn Spell.time_for(self, healthy: Receiver, number: Int, size: Size) -> Duration {
  if not @first <= number <= @last() { return healthy.time_for(size) }
  healthy.time_for(size * @slowdown) + @delay * 1ms
}

test "after any slow spell, no batch is over three times what suits, or the spell's last" (
  spell: Spell,
  overhead: OverheadMs,
  per_item: ItemMs,
  first_weight: FirstWeight,
  fewest: Fewest,
) {
  receiver = Receiver { overhead: overhead * 1ms, per_item: per_item * 1ms }
  run = Import { first_weight, growth_factor: each(2, 100), min_items: each(1, fewest) }
  sent = run.send(spell.last() + 80, (number, size) => spell.time_for(receiver, number, size))

  suitable = receiver.suitable_size(run.min_items)
  most = 3 * max(suitable, sent.sizes[spell.last() - 1])
  expect sent.sizes_from(spell.last() + 1).all(size => size <= most)

  // The extra item is for a trial.
  expect sent.sizes_from(spell.last() + 61)
    .all(size => { (size - suitable).abs() <= suitable / 20 + 1 })
}

type Workers = Int where 1 <= it <= 8
type SlightPercent = Int where 0 <= it <= 10

data Jitter { kind: Unevenness, percent: SlightPercent, seed: u8 }

// The same as send, but each timing is off by the jitter.
fn Import.send_unevenly(
  self,
  batches: Size,
  jitter: Jitter,
  time_of: fn(Int, Size) -> Duration,
) -> Sent {
  var rng = random.new(jitter.seed)
  @send(batches, (number, size) => {
    share = 1.0 + F64(jitter.percent) / 100.0 * jitter.kind.swing(number, rng.float())
    seconds = time_of(number, size).float_seconds() * share
    Duration.from_float_seconds(seconds) else panic("it's finite")
  })
}

test "whatever the jitter and the number of workers, batches don't run away after a slow spell" (
  spell: Spell,
  overhead: OverheadMs,
  per_item: ItemMs,
  jitter: Jitter,
  workers: Workers,
  fewest: Fewest,
) {
  receiver = Receiver { overhead: overhead * 1ms, per_item: per_item * 1ms }
  run = Import { min_items: each(1, fewest), workers }
  sent = run.send_unevenly(spell.last() + 150, jitter, (number, size) => {
    spell.time_for(receiver, number, size)
  })

  // Those that were out when the spell ended were cut for the slow receiver.
  first_after = spell.last() + workers
  largest_out = sent.sizes[spell.last() - 1..first_after - 1].max() else never
  suitable = receiver.suitable_size(run.min_items)
  needed = receiver.time_for(max(suitable, largest_out))
  expect sent.sizes_from(first_after).all(size => receiver.time_for(size) <= 10 * needed)

  mean_size = sent.sizes.last_items(50).sum() / 50
  expect receiver.time_for(mean_size) <= 2 * receiver.time_for(suitable)
}

// Batches of the fewest are all alike, so the first trial after the spell makes items look free.
test "batches that were at the fewest throughout a slow spell don't run away after it" {
  (min_items, per_item, spell, kind): (ItemCount, Duration, Spell, Unevenness) = each(
    (17, 58ms, Spell { first: 31, length: 10, delay: 0, slowdown: 4 }, :creeping),
    (167, 5ms, Spell { first: 5, length: 59, delay: 0, slowdown: 3 }, :scattered),
  )

  receiver = Receiver { overhead: 0s, per_item }
  jitter = Jitter { kind, percent: 5, seed: 2 }
  sent = Import { min_items }.send_unevenly(150, jitter, (number, size) => {
    spell.time_for(receiver, number, size)
  })

  expect sent.sizes_from(spell.last() + 1).all(size => size <= 3 * receiver.suitable_size())
}

// What holds batches back after a spell mustn't take luck for the end of one.
test "answers that are now and then far quicker don't collapse late batches" {
  receiver = Receiver { overhead: 1500ms, per_item: 3ms }
  var rng = random.new(each(1..=10))
  sent = Import { first_weight: 1, workers: each(1, 8) }.send(600, (_, size) => {
    if rng.below(10) == 0 { receiver.time_for(size) / 5 } else { receiver.time_for(size) }
  })

  expect sent.sizes_from(201).sum() / 400 >= receiver.suitable_size() / 2
}

// Returns the mean size of this batch and the later ones.
fn Sent.mean_size_from(self, number: Int) -> Int {
  sizes = @sizes_from(number)
  sizes.sum() / sizes.size
}

test "batches don't keep growing while the receiver slows gradually" {
  sent = Import {}.send(200, (number, size) => {
    per_item = 1ms + (number - 40).clamp(0, 10) * 200us
    (100ms + size * per_item) * [100, 110, 90, 100][(number - 1) % 4] / 100
  })

  expect sent.times.all(time => time <= 3500ms)
  expect 270 <= sent.mean_size_from(111) <= 330
}

type SpareOverheadMs = Int where 0 <= it <= 600
type QuickItemMs = Int where 2 <= it <= 10
type SlowerPercent = Int where 0 <= it <= 500

test "however gradually the receiver slows, no batch takes far longer than never resizing would" (
  overhead: SpareOverheadMs,
  per_item: QuickItemMs,
  slower: SlowerPercent,
  length: Stretch,
  jitter: Jitter,
) {
  before = Receiver { overhead: overhead * 1ms, per_item: per_item * 1ms }
  extra = before.per_item * slower / 100
  sent = Import {}.send_unevenly(160, jitter, (number, size) => {
    before.time_for(size) + size * extra * (number - 40).clamp(0, length) / length
  })

  after = Receiver { ..before, per_item: before.per_item + extra }
  unresized = after.time_for(before.suitable_size())
  expect sent.times_from(41).all(time => time <= unresized * 5 / 2)

  // This is the rule that README.md gives. Batches of these sizes only get a larger trial if early.
  for at in 40..159 {
    meant_seconds =
      max(1.0, if sent.overheads[at] < 0.999 { 0.0 } else { 1.25 * sent.overheads[at] })
    if sent.times[at].float_seconds() > 1.2 * meant_seconds {
      expect sent.sizes[at - 15..=at].any(size => size >= sent.sizes[at + 1])
    }
  }
}

test "timings in whole milliseconds don't double batches again and again" {
  (receiver, workers, settled, least_mean): (Receiver, Int, Int, Int) = each(
    (Receiver { overhead: 1ms, per_item: 300us }, 1, 41, 150),
    (Receiver { overhead: 5ms, per_item: 200us }, 8, 321, 200),
  )

  sent =
    Import { target: 50ms, workers }.send(1000, (_, size) => receiver.time_for(size).ms() * 1ms)
  expect sent.sizes_from(settled).all(size => receiver.time_for(size) <= 80ms)
  expect sent.mean_size_from(settled) >= least_mean
}

type StepMs = Int where 1 <= it <= 20
type ItemUs = Int where 2000 <= it <= 30_000
type RoomyOverheadMs = Int where 0 <= it <= 900

// A clock that counts in steps. The offset makes it round down, up or anywhere between.
data Rounding { step: StepMs, offset: u8 }

fn Rounding.of_time(self, time: Duration) -> Duration {
  step = @step * 1000
  (time.micros() + step * Int(@offset) / 256) / step * step * 1us
}

test "however timings are rounded, no settled batch is larger than a trial may be" (
  rounding: Rounding,
  overhead: RoomyOverheadMs,
  per_item: ItemUs,
  workers: Workers,
  fewest: Fewest,
) {
  receiver = Receiver { overhead: overhead * 1ms, per_item: per_item * 1us }
  run = Import { min_items: each(1, fewest), workers }
  settled = 60 * workers
  sent = run.send(settled + 120, (_, size) => rounding.of_time(receiver.time_for(size)))

  // Rounding moves the size that seems to suit, and a trial is half as large again.
  suitable = receiver.suitable_size(run.min_items)
  doubt = (rounding.step * 1000).ceil_div(per_item)
  expect sent.sizes_from(settled).all(size => size <= ((suitable + doubt) * 3).ceil_div(2))
  expect sent.mean_size_from(settled) >= suitable * 9 / 10 - doubt
}

type LateOverheadMs = Int where 1050 <= it <= 3000

test "however timings are rounded, late batches take about a quarter longer than the overhead" (
  rounding: Rounding,
  overhead: LateOverheadMs,
  per_item: ItemUs,
  workers: Workers,
) {
  receiver = Receiver { overhead: overhead * 1ms, per_item: per_item * 1us }
  settled = 60 * workers
  sent =
    Import { workers }.send(settled + 120, (_, size) => rounding.of_time(receiver.time_for(size)))

  suitable = receiver.suitable_size()
  expect suitable / 2 <= sent.mean_size_from(settled) <= suitable * 3 / 2
}

test "a fewest that holds nothing up doesn't let jitter double batches" {
  sent = Import { min_items: 100 }.send(400, (number, size) => {
    (100ms + size * 2ms) * [105, 100, 95, 100][(number - 1) % 4] / 100
  })

  expect sent.sizes_from(101).all(size => size <= 700) and sent.mean_size_from(101) >= 405
}

test "a fewest that holds nothing up does no harm with random jitter and two batches out" {
  jitter = Jitter { kind: :either_extreme, percent: 2, seed: 2 }
  sent = Import { min_items: 37, workers: 2 }.send_unevenly(320, jitter, (_, size) => size * 9ms)

  // 111 items suit.
  expect sent.sizes_from(120).all(size => size <= 166)
}

type SmallOverheadMs = Int where 0 <= it <= 500
type Several = Int where 3 <= it <= 10

test "where several times the fewest suit, no settled batch is larger than a trial may be" (
  overhead: SmallOverheadMs,
  per_item: QuickItemMs,
  several: Several,
  jitter: Jitter,
  workers: Workers,
) {
  receiver = Receiver { overhead: overhead * 1ms, per_item: per_item * 1ms }
  suitable = receiver.suitable_size()
  run = Import { min_items: suitable / several, workers }
  settled = 60 * workers
  sent = run.send_unevenly(settled + 200, jitter, (_, size) => receiver.time_for(size))

  // Quick answers make a larger size seem to suit, and a trial is half as large again as that.
  seeming = (suitable * 100).ceil_div(100 - jitter.percent)
  expect sent.sizes_from(settled).all(size => size <= (seeming * 3).ceil_div(2))
  expect sent.mean_size_from(settled) >= suitable * 9 / 10
}
