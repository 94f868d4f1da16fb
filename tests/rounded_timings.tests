// How batches are sized when their timings come from a coarse clock. Items weigh 1, and the target
// is 1s unless a test says otherwise.

import ./helpers/ranges { FewWorkers, Fewest }
import ./helpers/receiver { Receiver }
import ./helpers/simulator { Import, long_queue }

test "timings in whole milliseconds don't double batches again and again" {
  (receiver, workers, settled, least_mean): (Receiver, Int, Int, Int) =
    each((Receiver(1ms, 300us), 1, 41, 150), (Receiver(5ms, 200us), 8, 321, 200))

  var run = Import(workers: workers, target: 50ms, most_waiting: long_queue)
  run.accept(1000, (_, size) => receiver.time_for(size).ms() * 1ms)
  expect run.sizes_from(settled).all(size => receiver.time_for(size) <= 80ms)
  expect run.mean_size_from(settled) >= least_mean
  run.stop()
}

type StepMs = Int where 1 <= it <= 20
type ItemUs = Int where 2000 <= it <= 30_000
type RoomyOverheadMs = Int where 0 <= it <= 900

// A clock that counts in steps. The offset makes it round down, up or anywhere between.
data Rounding { step: StepMs, offset: u8 }

fn Rounding.of_time(self, time: Duration) -> Duration {
  step = @step * 1000
  (time.micros() + step * Int(@offset) / 256) / step * step * 1us
}

test "however timings are rounded, no settled batch is larger than a trial may be" (
  rounding: Rounding,
  overhead: RoomyOverheadMs,
  per_item: ItemUs,
  workers: FewWorkers,
  fewest: Fewest,
) {
  receiver = Receiver(overhead * 1ms, per_item * 1us)
  var run = Import(fewest: each(1, fewest), workers: workers, most_waiting: long_queue)
  settled = 60 * workers
  run.accept(settled + 120, (_, size) => rounding.of_time(receiver.time_for(size)))

  // Rounding moves the size that seems to suit, and a trial is half as large again.
  suitable = receiver.suitable_size(run.fewest)
  doubt = (rounding.step * 1000).ceil_div(per_item)
  expect run.sizes_from(settled).all(size => size <= ((suitable + doubt) * 3).ceil_div(2))
  expect run.mean_size_from(settled) >= suitable * 9 / 10 - doubt
  run.stop()
}

type ClearlyLateOverheadMs = Int where 1050 <= it <= 3000

test "however timings are rounded, late batches take about a quarter longer than the overhead" (
  rounding: Rounding,
  overhead: ClearlyLateOverheadMs,
  per_item: ItemUs,
  workers: FewWorkers,
) {
  receiver = Receiver(overhead * 1ms, per_item * 1us)
  settled = 60 * workers
  var run = Import(workers: workers, most_waiting: long_queue)
  run.accept(settled + 120, (_, size) => rounding.of_time(receiver.time_for(size)))

  suitable = receiver.suitable_size()
  expect suitable / 2 <= run.mean_size_from(settled) <= suitable * 3 / 2
  run.stop()
}
