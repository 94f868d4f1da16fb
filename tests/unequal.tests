// How batches are sized when items differ in weight, as they do when they're weighed in bytes. It's
// judged only by what a user of the package can see. The target is 1s.

import batchtuner { Batch, Factor, ItemCount, Options, Outcome, Tuner, Weight }
import random
import ./helpers/jitter { Percent, Unevenness }

type Bytes = Int where 1 <= it <= 1000
type Pattern = List<Bytes> where 1 <= it.size <= 8

// Weights that repeat are the hard case, since they can give the same batch again and again.
type Mix =
  | repeating(Pattern)
  | scattered(u8)          // From 1 to 1000, mostly light. The number is a seed.
  | rare_heavy(u8, Bytes)  // This many items of 1, and then one of this weight.

fn Mix.weights(self) -> List<Weight> {
  match self {
    :repeating(pattern) => pattern.map(bytes => Weight(bytes))
    :scattered(seed) => {
      var rng = random.new(seed)
      List.filled_by(1009, _ => Weight((1000.0).pow(rng.float()).to_int_clamped(1, 1000)))
    }
    :rare_heavy(gap, bytes) => List.filled(gap, Weight(1)) + [Weight(bytes)]
  }
}

type OverheadMs = Int where 0 <= it <= 3000
type ItemMs = Int where 3 <= it <= 1500
type FirstWeight = Int where 1 <= it <= 100_000

// Its times are in seconds. It refuses a batch that weighs more than the limit.
data Receiver { overhead: F64, per_unit: F64, limit: Size = Size.largest() }

// per_item is what an item of the mean weight takes.
fn Receiver.of(mix: Mix, overhead: OverheadMs, per_item: ItemMs) -> Receiver {
  weights = mix.weights()
  mean_weight = F64(weights.sum()) / F64(weights.size)
  Receiver { overhead: F64(overhead) / 1000.0, per_unit: F64(per_item) / 1000.0 / mean_weight }
}

fn Receiver.time_for(self, weight: Weight) -> Duration {
  Duration.from_float_seconds(@overhead + F64(weight) * @per_unit) else panic("it's finite")
}

fn Receiver.answer(self, weight: Weight) -> Outcome {
  if weight > @limit { :too_large } else { :accepted(@time_for(weight)) }
}

// Returns the weight that the rules on time call for.
fn Receiver.suitable_weight(self) -> F64 {
  (if @overhead < 1.0 { 1.0 - @overhead } else { @overhead / 4.0 }) / @per_unit
}

// A batch that was taken, with the weights of its heaviest item and of the first that it left
// waiting.
data Taken { count: Size, weight: Weight, heaviest: Weight, left_out: Weight }

// How many batches are out at once.
type Workers = Int where 1 <= it <= 16

// The fewest and the most items for a batch.
data Counts { fewest: ItemCount = 1, most: ItemCount = Size.largest() }

// An import that goes round its weights without end. An item is its own position.
type Import {
  tuner: Tuner<Int>,
  factor: Factor,
  weights: List<Weight>,
  workers: Workers,
  counts: Counts,
  added: Size = 0,
  taken: List<Taken> = [],
}

fn Import.new(
  mix: Mix,
  first_weight: Weight,
  factor: Factor = 2,
  workers: Workers = 1,
  counts: Counts = Counts {},
) -> Import {
  options = Options { target: 1s, first_weight, growth_factor: factor }
  tuner = Tuner<Int>.new(options, min_items: counts.fewest, max_items: counts.most)
  Import { tuner, factor, weights: mix.weights(), workers, counts }
}

fn Import.stop(take self) { _ = take @tuner.into_waiting() }

fn Import.weight_of(self, item: Int) -> Weight { @weights[item % @weights.size] }

// Timings that don't rise with size would double batches without end.
const most_waiting = 4000

fn Import.next_batch(edit self) -> Batch<Int> {
  while not @tuner.has_full_batch() and @tuner.waiting_count() < most_waiting {
    @tuner.add(@added, @weight_of(@added))
    @added += 1
  }

  batch = @tuner.next_batch() else panic("items are waiting")
  count = batch.items.size
  heaviest = batch.items.map(item => @weight_of(item)).max() else never
  left_out = @weight_of(batch.items[0] + count)
  @taken.push(Taken { count, weight: batch.weight, heaviest, left_out })
  batch
}

// Keeps a batch out for each worker, and reports the oldest. answer gets the batch's number and its
// weight.
fn Import.send(edit self, batches: Size, answer: fn(Int, Weight) -> Outcome) {
  last = @taken.size + batches
  var out = List<Batch<Int>>()
  for _ in 0..batches {
    while out.size < @workers and @taken.size < last { out.push(@next_batch()) }
    batch = out.remove(0)
    outcome = answer(@taken.size - out.size, batch.weight)
    _ = @tuner.report(batch, outcome)
  }

  // None is left, but the compiler can't see that.
  for batch in take out { _ = @tuner.report(batch, :try_again) }
}

fn Import.send_steadily(edit self, batches: Size, receiver: Receiver) {
  @send(batches, (_, weight) => receiver.answer(weight))
}

// Expects batches to stop within 5% of the suitable weight, as nearly as whole items, the growth
// rule and the limits on the count allow. One in ten may miss that for a trial, and by no more than
// a trial needs.
fn Import.expect_to_suit(edit self, receiver: Receiver) {
  first = @taken.size
  @send_steadily(40, receiver)
  suitable = receiver.suitable_weight()
  heaviest_item = F64(@weights.max() else never)

  // The fewest items may all be heavy, and a trial is 1% more.
  least_weight = F64(@counts.fewest + @counts.fewest / 100) * heaviest_item
  var misses = 0
  for at in first..@taken.size {
    Taken { count, weight, heaviest, left_out } = @taken[at]

    // An oversized item sets no ceiling, and its batch is never timed, so it teaches nothing.
    if heaviest > receiver.limit { continue }

    grown = F64(@taken[at - 1].weight * @factor.units) / 100.0

    // The search for a size limit stops within 1/16 of it, or two items.
    has_room = F64(weight) + 2.0 * heaviest_item <= 15.0 / 16.0 * F64(receiver.limit)
    is_near_most = F64(count) >= 0.95 * F64(@counts.most)
    is_short =
      has_room and not is_near_most and F64(weight + left_out) <= min(0.95 * suitable, grown)
    is_long = count > @counts.fewest and F64(weight) > 1.05 * suitable
    if is_short or is_long { misses += 1 }
    expect F64(weight) <= max(1.05 * suitable, least_weight) + 1.5 * heaviest_item
  }

  expect misses <= 4
}

// Expects the reported cost to be within 5%, or for a small overhead, within 10ms.
fn Import.expect_cost_of(self, receiver: Receiver) {
  cost = @tuner.cost() else panic("batches were timed")
  expect (cost.overhead_seconds - receiver.overhead).abs() <= max(0.05 * receiver.overhead, 0.01)
  expect 0.95 <= cost.seconds_per_unit / receiver.per_unit <= 1.05
}

test "batches that hold the same few weights every time still find the overhead" {
  (pattern, overhead): (Pattern, OverheadMs) =
    each(([881, 5], 680), ([578, 116, 12], 505), ([373, 23, 7, 535], 680))

  receiver = Receiver.of(:repeating(pattern), overhead, 15)
  var run = Import.new(:repeating(pattern), first_weight: each(1, 2) * pattern.sum())
  run.send_steadily(60, receiver)
  run.expect_to_suit(receiver)
  run.expect_cost_of(receiver)
  run.stop()
}

test "late batches that are nearly all one item still find the overhead" {
  mix: Mix = :rare_heavy(2, 500)
  receiver = Receiver.of(mix, 1173, 27)
  var run = Import.new(mix, first_weight: 2008)
  run.send_steadily(1, Receiver.of(mix, 0, 167))
  run.send_steadily(60, receiver)
  run.expect_to_suit(receiver)
  run.stop()
}

test "an overhead that equals the target counts as missing it, however the timings round" {
  mix: Mix = :rare_heavy(51, 50)
  receiver = Receiver.of(mix, 1000, 3)
  var run = Import.new(mix, first_weight: 1)
  run.send_steadily(60, receiver)
  run.expect_to_suit(receiver)
  run.stop()
}

type Stretch = Int where 1 <= it <= 20

type Episode =
  | one_answer(u16)  // It takes this many milliseconds, whatever the batch.
  | other_receiver(OverheadMs, ItemMs, Stretch)
  | outage(Stretch)
  | bad_content(Stretch)
  | too_large(Stretch)  // The caller then forgets the ceiling.

type Past = List<Episode> where it.size <= 6

fn Import.go_through(edit self, past: Past, mix: Mix, limit: Size = Size.largest()) {
  for episode in past {
    match episode {
      :one_answer(ms) => @send(1, (_, _) => :accepted(Int(ms) * 1ms))
      :other_receiver(a, b, batches) => {
        @send_steadily(batches, Receiver { ..Receiver.of(mix, a, b), limit })
      }
      :outage(batches) => @send(batches, (_, _) => :try_again)
      :bad_content(batches) => @send(batches, (_, _) => :bad_content)
      :too_large(batches) => {
        @send(batches, (_, _) => :too_large)
        @tuner.forget_size_ceiling()
      }
    }
  }
}

test "whatever the weights and the past, 60 steady batches restore the size and the cost" (
  mix: Mix,
  past: Past,
  first_weight: FirstWeight,
  overhead: OverheadMs,
  per_item: ItemMs,
) {
  var run = Import.new(mix, first_weight, factor: each(1.5, 2))
  run.go_through(past, mix)
  receiver = Receiver.of(mix, overhead, per_item)
  run.send_steadily(60, receiver)
  run.expect_to_suit(receiver)
  run.expect_cost_of(receiver)
  run.stop()
}

type Limit = Int where 1 <= it <= 100_000

// The cost isn't expected, since a limit may rule out every batch that would show it.
test "under a size limit, 60 steady batches restore the size that suits the time and the limit" (
  mix: Mix,
  past: Past,
  first_weight: FirstWeight,
  overhead: OverheadMs,
  per_item: ItemMs,
  limit: Limit,
) {
  var run = Import.new(mix, first_weight)
  run.go_through(past, mix, limit)
  receiver = Receiver { ..Receiver.of(mix, overhead, per_item), limit }
  run.send_steadily(60, receiver)
  run.expect_to_suit(receiver)
  run.stop()
}

test "late batches that the ceiling keeps from a larger trial get a smaller one" {
  mix: Mix = :repeating([20, 1, 500])
  receiver = Receiver { overhead: 0.04, per_unit: 0.006, limit: 700 }
  var run = Import.new(mix, first_weight: 1042)
  run.send_steadily(30, Receiver { overhead: 3.0, per_unit: 0.0001, limit: 700 })
  run.send_steadily(60, receiver)
  run.expect_to_suit(receiver)
  run.stop()
}

test "an item that's too heavy for a trial neither uses it up nor holds it back" {
  (pattern, per_item, limit): (Pattern, ItemMs, Limit) =
    each(([3, 2, 5], 701, 5), ([22, 1, 7], 1313, 8))
  receiver = Receiver { ..Receiver.of(:repeating(pattern), 0, per_item), limit }
  var run = Import.new(:repeating(pattern), first_weight: each(1, 5))
  run.send(each(1, 2), (_, _) => :accepted(0s))
  run.send_steadily(60, receiver)
  run.expect_to_suit(receiver)
  run.stop()
}

test "a heavy item doesn't use up a smaller trial if the ceiling has no room for two" {
  mix: Mix = :repeating([400, 399, 1])
  receiver = Receiver { ..Receiver.of(mix, 0, 732), limit: 401 }
  var run = Import.new(mix, first_weight: 2800)
  run.go_through([:one_answer(0)], mix)
  run.send_steadily(60, receiver)
  run.expect_to_suit(receiver)
  run.stop()
}

test "late batches that oversized items keep from a larger trial get a smaller one" {
  mix: Mix = :repeating([7, 2, 1])
  receiver = Receiver { ..Receiver.of(mix, 0, 1195), limit: 3 }
  var run = Import.new(mix, first_weight: 1)
  run.go_through([:other_receiver(1000, 84, 3)], mix, receiver.limit)
  run.send_steadily(60, receiver)
  run.expect_to_suit(receiver)
  run.stop()
}

test "a smaller trial waits for the light items, if the growth rule allows no larger one" {
  mix: Mix = :rare_heavy(2, 2)
  receiver = Receiver.of(mix, 0, 701)
  var run = Import.new(mix, first_weight: 2, factor: 1.5)
  run.go_through([:one_answer(0), :other_receiver(0, 763, 1), :other_receiver(1173, 7, 1)], mix)
  run.send_steadily(60, receiver)
  run.expect_to_suit(receiver)
  run.stop()
}

// Sends 600 batches, and expects the last 400 to average within reach of the size that suits.
fn Import.expect_no_collapse(
  edit self,
  receiver: Receiver,
  kind: Unevenness,
  percent: Percent,
  seed: u8 = 0,
) {
  var rng = random.new(seed)
  @send(600, (number, weight) => {
    share = 1.0 + F64(percent) / 100.0 * kind.swing(number, rng.float())
    seconds = receiver.time_for(weight).float_seconds() * share
    :accepted(Duration.from_float_seconds(seconds) else panic("it's a few seconds"))
  })

  mean_weight = F64(@taken.last_items(400).sum(batch => batch.weight)) / 400.0
  expect 0.2 <= mean_weight / receiver.suitable_weight() <= 4.0
}

type LateOverheadMs = Int where 1000 <= it <= 3000

test "whatever the weights and the past, uneven timings don't collapse late batches" (
  mix: Mix,
  past: Past,
  first_weight: FirstWeight,
  overhead: LateOverheadMs,
  kind: Unevenness,
  percent: Percent,
  seed: u8,
) {
  receiver = Receiver.of(mix, overhead, 3)
  var run = Import.new(mix, first_weight)
  run.go_through(past, mix)
  run.expect_no_collapse(receiver, kind, percent, seed)

  // They leave nothing behind, either.
  run.send_steadily(60, receiver)
  run.expect_to_suit(receiver)
  run.stop()
}

test "timings that swing in step with the weights aren't taken for a cost per unit" {
  pattern: Pattern = each(
    [51, 79],
    [20, 20, 20, 20, 20, 1000],
    [1000, 50, 100, 1000, 1000],
    [101, 1000, 10, 50, 1000, 50, 1000],
    [101, 20, 100, 200, 50, 50, 10, 101],
  )

  receiver = Receiver.of(:repeating(pattern), each(1600, 2500), 3)
  var run = Import.new(:repeating(pattern), first_weight: each(1, 200, 1200))

  // Failed batches shift the timings against the weights.
  run.send(each(0, 1, 2), (_, _) => :try_again)
  run.expect_no_collapse(receiver, each(:alternating, :cycling), each(10, 30))
  run.stop()
}

test "a swing in step with the weights doesn't hide an overhead that misses the target" {
  mix: Mix = :repeating([34, 8])
  var run = Import.new(mix, first_weight: 1)
  run.go_through([:one_answer(1370), :one_answer(2030)], mix)
  run.expect_no_collapse(Receiver.of(mix, 1200, 3), :alternating, 14)
  run.stop()
}

// Drawn weights seldom keep step with a swing, so this tries short patterns in every phase.
test "no short pattern of weights collapses batches by keeping step with the timings" {
  weights: List<Bytes> = [1, 13, 84, 98]
  (pattern, kind): (Pattern, Unevenness) = if each(true, false) {
    ([each(weights), each(weights)], :alternating)
  } else {
    ([each(weights), each(weights), 51], each(:alternating, :cycling))
  }

  mix: Mix = :repeating(pattern)
  var run = Import.new(mix, first_weight: 1)
  run.send(each(1, 2, 3), (_, _) => :accepted(2s))
  run.expect_no_collapse(Receiver.of(mix, each(700, 1200), 10), kind, each(14, 34))
  run.stop()
}

test "a swing that's barely enough to count as uneven doesn't collapse late batches" {
  mix: Mix = :repeating([391, 520, 1])
  var run = Import.new(mix, first_weight: 9119)
  run.go_through([:too_large(6), :other_receiver(0, 776, 7)], mix)
  run.expect_no_collapse(Receiver.of(mix, 1900, 3), :alternating, each(1, 2, 3))
  run.stop()
}

// The tests above excuse a batch that the growth rule held back, so they'd miss a rule that
// stalled.
test "at a factor of 2, no weights keep batches from growing" (mix: Mix) {
  var run = Import.new(mix, first_weight: 1)
  run.send(25, (_, _) => :accepted(0s))
  expect run.taken[24].weight >= min(30 * (run.weights.max() else never), most_waiting)
  run.stop()
}

// Rule 8 in NOTES.md excuses this. The 500 is more than 1.5 times 301, so it goes alone, and
// all three are more than 1.5 times 500.
test "below a factor of 2, the growth rule can hold unequal items to a few" {
  var run = Import.new(:repeating([500, 200, 101]), first_weight: 1, factor: 1.5)
  run.send(100, (_, _) => :accepted(0s))
  expect run.taken.chunks(2).all(two => two[0].weight == 500 and two[1].weight == 301)
  run.stop()
}

test "a huge first item doesn't make a huge batch of the light ones behind it" {
  receiver = Receiver { overhead: 0.05, per_unit: 0.01 }
  var run = Import.new(:repeating([1]), first_weight: 10)
  run.weights = [Weight(3000)] + List.filled(5000, Weight(1))
  run.send_steadily(20, receiver)
  expect run.taken[1..].all(batch => receiver.time_for(batch.weight) <= 1050ms)
  run.stop()
}

// Some heavy items and then many that weigh 1, as when videos are followed by notes.
data Folder { heavy_count: Stretch, heavy_weight: Bytes, light_count: u8 }

type Folders = List<Folder> where 1 <= it.size <= 4

fn Folder.weights(self) -> List<Weight> {
  List.filled(@heavy_count, Weight(@heavy_weight)) + List.filled(@light_count, Weight(1))
}

test "only heavy items of its own make a batch very late" (
  folders: Folders,
  first_weight: FirstWeight,
  overhead: OverheadMs,
  per_unit: ItemMs,
) {
  receiver = Receiver.of(:repeating([1]), overhead, per_unit)
  var run = Import.new(:repeating([1]), first_weight)
  run.weights = folders.flat_map(folder => folder.weights())
  run.send_steadily(100, receiver)
  for batch in run.taken[1..] {
    expect F64(batch.weight) * receiver.per_unit <= 3.0 or batch.weight <= 8 * batch.heaviest
  }

  run.stop()
}

test "eight light items between heavy ones don't keep batches collapsed" {
  mix: Mix = :rare_heavy(8, 14)
  var run = Import.new(mix, first_weight: 1)
  run.go_through([:one_answer(0), :one_answer(0)], mix)
  run.expect_no_collapse(Receiver.of(mix, 1000, 3), :alternating, 1)
  run.stop()
}

// Timings that are all put down to weight leave each heavy item alone, and the light ones together.
// Only a trial can join them.
test "batches recover however many light items come between the heavy ones" {
  mix: Mix = :rare_heavy(each(1, 7, 8, 9, 20, 50), each(100, 1000))
  var run = Import.new(mix, first_weight: 1)
  run.send_steadily(30, Receiver { overhead: 0.0, per_unit: 1.5 / F64(run.weights.sum()) })
  run.expect_no_collapse(Receiver.of(mix, each(1300, 2200), 3), each(Unevenness.all), 32)
  run.stop()
}

test "with two workers, heavy and light items in turn don't go alone for good" {
  mix: Mix = :repeating([167, 60])
  var run = Import.new(mix, first_weight: 1, workers: 2)
  run.expect_no_collapse(Receiver.of(mix, 1292, 12), :alternating, 31)
  run.stop()
}

test "with two workers, items that each meet the target alone don't go alone for good" {
  mix: Mix = :repeating([669, 1])
  var run = Import.new(mix, first_weight: 1, workers: 2)
  run.send_steadily(32, Receiver.of(mix, 0, 600))
  run.expect_no_collapse(Receiver.of(mix, 430, 3), :scattered, 10)
  run.stop()
}

test "with three workers, an overhead that only just misses the target doesn't collapse batches" {
  mix: Mix = :repeating([1])
  var run = Import.new(mix, first_weight: 1, workers: 3)
  run.send_steadily(30, Receiver.of(mix, 0, 1500))
  run.expect_no_collapse(Receiver.of(mix, 1000, 3), :creeping, 20)
  run.stop()
}

test "whatever the weights and the number of workers, late batches recover from a collapse" (
  mix: Mix,
  workers: Workers,
  overhead: LateOverheadMs,
  kind: Unevenness,
  percent: Percent,
  seed: u8,
) {
  var run = Import.new(mix, first_weight: 1, workers: workers)
  run.send_steadily(30, Receiver.of(mix, 0, 1500))
  run.expect_no_collapse(Receiver.of(mix, overhead, 3), kind, percent, seed)
  run.stop()
}

// A report that always comes at the same point in the weights can undo what the others call for.
// Drawn imports seldom line up like that, so this tries each phase, after slow spells that leave
// the heavy item over the target and under it.
test "no number of workers keeps batches collapsed by keeping step with the weights" {
  pattern: Pattern = each([4, 1], [617, 357], [470, 1, 1])
  mix: Mix = :repeating(pattern)
  var run = Import.new(mix, first_weight: 1, workers: each(2, 3, 4, 6))
  run.send_steadily(each(30, 31), Receiver.of(mix, 0, each(600, 1500)))
  run.expect_no_collapse(Receiver.of(mix, each(450, 2600), 10), each(:alternating, :scattered), 8)
  run.stop()
}

test "a smaller trial that the next item is too heavy for doesn't keep batches from growing" {
  mix: Mix = :repeating([600, 373, 249, 193, 884, 556])
  var run = Import.new(mix, first_weight: 1, workers: 2)
  run.send_steadily(each(30, 31), Receiver.of(mix, 0, 1500))
  run.expect_no_collapse(Receiver.of(mix, 2729, 3), :alternating, 20)
  run.stop()
}

type Fewest = Int where 1 <= it <= 150

test "whatever the limits on the count, 60 steady batches restore the size that suits them" (
  mix: Mix,
  past: Past,
  first_weight: FirstWeight,
  overhead: OverheadMs,
  per_item: ItemMs,
  fewest: Fewest,
  spare: u8,
) {
  counts = Counts { fewest, most: each(fewest + Int(spare), Size.largest()) }
  var run = Import.new(mix, first_weight, counts: counts)
  run.go_through(past, mix)
  receiver = Receiver.of(mix, overhead, per_item)
  run.send_steadily(60, receiver)
  run.expect_to_suit(receiver)
  run.stop()
}

// A batch of ten that ends with a light item would weigh nearly the same if it held nine.
test "late batches that the fewest keeps from getting much lighter get a larger trial" {
  mix: Mix = :repeating([25, 70, 5, 2, 885])
  before = Receiver { overhead: 2.65, per_unit: 0.000_263 }
  after = Receiver { overhead: 2.9, per_unit: 0.000_12 }
  var run = Import.new(mix, first_weight: 1, counts: Counts { fewest: 9 })
  run.send_steadily(each(20..25), before)
  run.send_steadily(60, after)
  run.expect_to_suit(after)
  run.stop()
}

test "a trial after the fewest heavy items doesn't make a huge batch of the light ones behind" {
  receiver = Receiver { overhead: 0.05, per_unit: 0.01 }
  var run = Import.new(:repeating([1]), first_weight: 10, counts: Counts { fewest: 20 })
  run.weights = List.filled(20, Weight(100)) + List.filled(5000, Weight(1))
  run.send_steadily(20, receiver)
  expect run.taken[1..].all(batch => receiver.time_for(batch.weight) <= 1050ms)
  run.stop()
}

// It's no more than the 83 items that suit the least overhead.
type FewerThanSuit = Int where 2 <= it <= 80

test "whatever the weights and the number of workers, late batches don't stay at the fewest" (
  mix: Mix,
  workers: Workers,
  fewest: FewerThanSuit,
  overhead: LateOverheadMs,
  kind: Unevenness,
  percent: Percent,
  seed: u8,
) {
  // This is the first of the known limits of rule 10 in NOTES.md.
  if overhead <= 1030 and percent >= 30 { return }

  var run = Import.new(mix, first_weight: 1, workers: workers, counts: Counts { fewest })
  run.send_steadily(30, Receiver.of(mix, 0, 1500))
  run.expect_no_collapse(Receiver.of(mix, overhead, 3), kind, percent, seed)
  run.stop()
}

test "late batches of unequal items grow straight back after a smaller trial" {
  mix: Mix = :scattered(0)
  receiver = Receiver.of(mix, 1000, 3)
  var run = Import.new(mix, first_weight: 1, counts: Counts { most: 13 })
  run.send_steadily(60, receiver)
  run.expect_to_suit(receiver)
  run.stop()
}
