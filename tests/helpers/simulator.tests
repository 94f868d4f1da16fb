// A simulated import that always has more items. It only sees what a user of the package can.

import batchtuner { Batch, Factor, ItemCount, Options, Outcome, Tuner, Weight }
import ./jitter { Jitter }
import ./receiver { Receiver }

// Lets far more items wait than usual, for tests that would otherwise hide a runaway.
pub const long_queue = 100_000

// A batch that was taken, with the weights of its heaviest item and of the first that it left
// waiting.
pub data Taken { count: Size, weight: Weight, heaviest: Weight, left_out: Weight }

// It goes round its weights without end, and an item is its own position. Batches are numbered from
// 1.
pub data Import {
  tuner: Tuner<Int>,
  weights: List<Weight>,
  factor: Factor,
  fewest: ItemCount,
  most: ItemCount,
  workers: Size,

  // Timings that don't rise with size would otherwise double batches without end.
  most_waiting: Size,
  added: Size = 0,
  taken: List<Taken> = [],
  rejected_count: Size = 0,

  // The time that was reported for each accepted batch, and the overhead that was then fitted.
  times: List<Duration> = [],
  overheads: List<F64> = [],
}

pub fn Import.new(
  take weights: List<Weight> = [1],
  first_weight: Weight = 10,
  factor: Factor = 2,
  fewest: ItemCount = 1,
  most: ItemCount = Size.largest(),
  workers: Size = 1,
  target: Duration = 1s,
  most_waiting: Size = 4000,
) -> Import {
  options = Options { target, first_weight, growth_factor: factor }
  tuner = Tuner<Int>.new(options, min_items: fewest, max_items: most)
  Import { tuner, weights, factor, fewest, most, workers, most_waiting }
}

pub fn Import.stop(take self) { _ = take @tuner.into_waiting() }

fn Import.weight_of(self, item: Int) -> Weight { @weights[item % @weights.size] }

pub fn Import.next_batch(edit self) -> Batch<Int> {
  while not @tuner.has_full_batch() and @tuner.waiting_count() < @most_waiting {
    @tuner.add(@added, @weight_of(@added))
    @added += 1
  }

  batch = @tuner.next_batch() else panic("items are waiting")
  count = batch.items.size
  heaviest = batch.items.map(item => @weight_of(item)).max() else never
  left_out = @weight_of(batch.items[0] + count)
  @taken.push(Taken { count, weight: batch.weight, heaviest, left_out })
  batch
}

// Keeps a batch out for each worker, and reports the oldest. answer gets the batch's number and its
// weight.
pub fn Import.send(edit self, batches: Size, answer: fn(Int, Size) -> Outcome) {
  last = @taken.size + batches
  var out = List<Batch<Int>>()
  for _ in 0..batches {
    while out.size < @workers and @taken.size < last { out.push(@next_batch()) }
    batch = out.remove(0)
    outcome = answer(@taken.size - out.size, batch.weight)
    if @tuner.report(batch, outcome) is :rejected(_, _) { @rejected_count += 1 }
    if outcome is :accepted(elapsed) {
      @times.push(elapsed)
      @overheads.push(@tuner.cost()?.overhead_seconds else panic("a batch was timed"))
    }
  }

  // None is left, but the compiler can't see that.
  for batch in take out { _ = @tuner.report(batch, :try_again) }
}

// The same as send, but each batch is accepted after the time that time_of gives.
pub fn Import.accept(edit self, batches: Size, time_of: fn(Int, Size) -> Duration) {
  @send(batches, (number, weight) => :accepted(time_of(number, weight)))
}

pub fn Import.send_steadily(edit self, batches: Size, receiver: Receiver) {
  @send(batches, (_, weight) => receiver.answer(weight))
}

pub fn Import.send_unevenly(edit self, batches: Size, receiver: Receiver, take jitter: Jitter) {
  @accept(batches, (number, weight) => jitter.apply(number, receiver.time_for(weight)))
}

// Returns the number of the newest batch that's out while this one is answered. If a receiver goes
// by that, its changes also hit the batches that are already out.
pub fn newest_out(number: Int, workers: Size) -> Int { number + workers - 1 }

pub fn Import.sizes(self) -> List<Size> { @sizes_from(1) }

// These return what was seen of this batch and the later ones.
pub fn Import.sizes_from(self, number: Int) -> List<Size> {
  @taken[number - 1..].map(batch => batch.count)
}

pub fn Import.times_from(self, number: Int) -> [Duration] { @times[number - 1..] }

pub fn Import.mean_size_from(self, number: Int) -> Int {
  sizes = @sizes_from(number)
  sizes.sum() / sizes.size
}

// Expects the reported cost to be within 5%, or for a small overhead, within 10ms.
pub fn Import.expect_cost_of(self, receiver: Receiver) {
  cost = @tuner.cost() else panic("batches were timed")
  overhead = receiver.overhead.float_seconds()
  expect (cost.overhead_seconds - overhead).abs() <= max(0.05 * overhead, 0.01)
  expect 0.95 <= cost.seconds_per_unit / receiver.seconds_per_unit <= 1.05
}

// For items that weigh 1. Expects the right cost, and batches that are within 5% of the suitable
// size, give or take an item for a rare trial.
pub fn Import.expect_suitable_size(edit self, receiver: Receiver, most_trial_batches: Int = 4) {
  first = @taken.size + 1
  @send_steadily(40, receiver)
  suitable = receiver.suitable_size()
  misses = @sizes_from(first).map(size => (size - suitable).abs())
  expect misses.all(miss => miss <= suitable / 20 + 1)
  expect misses.count(miss => miss > suitable / 20) <= most_trial_batches
  @expect_cost_of(receiver)
}

// Expects batches to stop within 5% of the suitable weight, as nearly as whole items, the growth
// rule and the limits on the count allow. One in ten may miss that for a trial, and by no more than
// a trial needs.
pub fn Import.expect_suitable_weight(edit self, receiver: Receiver) {
  first = @taken.size
  @send_steadily(40, receiver)
  suitable = receiver.suitable_weight()
  heaviest_item = F64(@weights.max() else never)

  // The fewest items may all be heavy, and a trial is 1% more.
  least_weight = F64(@fewest + @fewest / 100) * heaviest_item
  var misses = 0
  for at in first..@taken.size {
    Taken { count, weight, heaviest, left_out } = @taken[at]

    // An oversized item sets no ceiling, and its batch is never timed, so it teaches nothing.
    if heaviest > receiver.limit { continue }

    grown = F64(@taken[at - 1].weight * @factor.units) / 100.0

    // The search for a size limit stops within 1/16 of it, or two items.
    has_room = F64(weight) + 2.0 * heaviest_item <= 15.0 / 16.0 * F64(receiver.limit)
    is_near_most = F64(count) >= 0.95 * F64(@most)
    is_short =
      has_room and not is_near_most and F64(weight + left_out) <= min(0.95 * suitable, grown)
    is_long = count > @fewest and F64(weight) > 1.05 * suitable
    if is_short or is_long { misses += 1 }
    expect F64(weight) <= max(1.05 * suitable, least_weight) + 1.5 * heaviest_item
  }

  expect misses <= 4
}

// Sends 600 batches, and expects the last 400 to average within reach of the weight that suits.
pub fn Import.expect_no_collapse(edit self, receiver: Receiver, take jitter: Jitter) {
  @send_unevenly(600, receiver, jitter)
  mean_weight = F64(@taken.last_items(400).sum(batch => batch.weight)) / 400.0
  expect 0.2 <= mean_weight / receiver.suitable_weight() <= 4.0
}
