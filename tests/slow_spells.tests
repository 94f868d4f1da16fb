// That batches head back to the size that suits once a slow spell is over, and don't run away. The
// target is 1s, and items weigh 1.

import batchtuner { ItemCount }
import ./helpers/jitter { Jitter, SlightPercent, Unevenness }
import ./helpers/ranges { FewWorkers, Fewest, FirstWeight, LongStretch, OverheadMs }
import ./helpers/receiver { Receiver }
import ./helpers/simulator { Import, long_queue, newest_out }

test "batches head back to the size that suits after a short slow spell" {
  (last, delay): (Int, Duration) = each((46, 30s), (45, 10s))
  var run = Import(most_waiting: long_queue)
  run.accept(140, (number, size) => {
    100ms + size * 5ms + if 41 <= number <= last { delay } else { 0s }
  })

  expect run.times_from(last + 1).all(time => time <= 3s)
  expect run.sizes_from(107).all(size => 171 <= size <= 189)
  run.stop()
}

test "batches head back to the size that suits when the overhead stops missing the target" {
  (fewest, last, overhead): (ItemCount, Int, Duration) = each((1, 57, 3s), (400, 75, 1500ms))
  var run = Import(first_weight: 1, fewest: fewest, most_waiting: long_queue)
  run.accept(last + 81, (number, size) => {
    size * 1ms + if number <= last { overhead } else { 100ms }
  })

  expect run.sizes_from(last + 1).all(size => size <= 2700)
  expect run.sizes_from(last + 61).all(size => 855 <= size <= 945)
  run.stop()
}

type ModestItemMs = Int where 3 <= it <= 300
type DelayMs = Int where 0 <= it <= 30_000
type SpellSlowdown = Int where 1 <= it <= 20

// Some batches in a row each take longer by a delay, and their items take some times as long.
data Spell { first: LongStretch, length: LongStretch, delay: DelayMs, slowdown: SpellSlowdown }

fn Spell.last(self) -> Int { @first + @length - 1 }

fn Spell.time_for(self, healthy: Receiver, number: Int, size: Size) -> Duration {
  if not @first <= number <= @last() { return healthy.time_for(size) }
  healthy.time_for(size * @slowdown) + @delay * 1ms
}

test "after any slow spell, no batch is over three times what suits, or the spell's last" (
  spell: Spell,
  overhead: OverheadMs,
  per_item: ModestItemMs,
  first_weight: FirstWeight,
  fewest: Fewest,
) {
  receiver = Receiver(overhead * 1ms, per_item * 1ms)
  var run = Import(
    first_weight: first_weight,
    factor: each(2, 100),
    fewest: each(1, fewest),
    most_waiting: long_queue,
  )
  run.accept(spell.last() + 80, (number, size) => spell.time_for(receiver, number, size))

  suitable = receiver.suitable_size(run.fewest)
  most = 3 * max(suitable, run.sizes()[spell.last() - 1])
  expect run.sizes_from(spell.last() + 1).all(size => size <= most)

  // The extra item is for a trial.
  expect run.sizes_from(spell.last() + 61)
    .all(size => { (size - suitable).abs() <= suitable / 20 + 1 })
  run.stop()
}

test "whatever the jitter and the number of workers, batches don't run away after a slow spell" (
  spell: Spell,
  overhead: OverheadMs,
  per_item: ModestItemMs,
  kind: Unevenness,
  percent: SlightPercent,
  seed: u8,
  workers: FewWorkers,
  fewest: Fewest,
) {
  receiver = Receiver(overhead * 1ms, per_item * 1ms)
  var run = Import(fewest: each(1, fewest), workers: workers, most_waiting: long_queue)
  var jitter = Jitter(kind, percent, seed)
  run.accept(spell.last() + 150, (number, size) => {
    jitter.apply(number, spell.time_for(receiver, number, size))
  })

  // Those that were out when the spell ended were cut for the slow receiver.
  first_after = spell.last() + workers
  largest_out = run.sizes()[spell.last() - 1..first_after - 1].max() else never
  suitable = receiver.suitable_size(run.fewest)
  needed = receiver.time_for(max(suitable, largest_out))
  expect run.sizes_from(first_after).all(size => receiver.time_for(size) <= 10 * needed)

  mean_size = run.sizes().last_items(50).sum() / 50
  expect receiver.time_for(mean_size) <= 2 * receiver.time_for(suitable)
  run.stop()
}

// Batches of the fewest are all alike, so the first trial after the spell makes items look free.
test "batches that were at the fewest throughout a slow spell don't run away after it" {
  (fewest, per_item, spell, kind): (ItemCount, Duration, Spell, Unevenness) = each(
    (17, 58ms, Spell { first: 31, length: 10, delay: 0, slowdown: 4 }, :creeping),
    (167, 5ms, Spell { first: 5, length: 59, delay: 0, slowdown: 3 }, :scattered),
  )

  receiver = Receiver(0s, per_item)
  var run = Import(fewest: fewest, most_waiting: long_queue), jitter = Jitter(kind, 5, seed: 2)
  run.accept(150, (number, size) => jitter.apply(number, spell.time_for(receiver, number, size)))
  expect run.sizes_from(spell.last() + 1).all(size => size <= 3 * receiver.suitable_size())
  run.stop()
}

test "with eight batches out, steady timings bring them straight back after a slow spell" {
  receiver = Receiver(600ms)
  var run = Import(first_weight: 10, workers: 8)
  run.accept(360, (number, size) => {
    receiver.time_for(size) + if 200 <= newest_out(number, 8) < 300 { size * 200ms } else { 0s }
  })

  expect run.sizes()[280] <= 2 and run.sizes_from(330).all(size => 380 <= size <= 410)
  run.stop()
}
