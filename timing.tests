import ./growth { Growth, Offer }
import ./limits { Limits }
import ./tests/helpers/jitter { Jitter }
import ./tests/helpers/receiver { Receiver }
import ./weights { Count, Weight }

const item_weight = 100
const one_second = Settings { target: 1s, first_weight: 1, fewest: 1, most: Size.largest() }

// Each can meet a target of 1s with a whole number of items.
const receivers: List<Receiver> = [
  Receiver(0s, 1ms),
  Receiver(200ms, 100us),
  Receiver(200ms, 10ms),
  Receiver(100ms, 4500us),
  Receiver(600ms, 1ms),
  Receiver(900ms, 1ms),
]

const too_slow = Receiver(2s, 1ms)

fn Timings.limits(self) -> Limits {
  Limits {
    settings: one_second,
    size_limit: Size.largest(),
    growth: Growth.new(2),
    plan: @plan,
    due_trial: @trials.due(),
  }
}

// Returns the most that time allows the next batch to weigh, or none until one has been timed.
fn Timings.limit(self) -> Size? {
  if @plan is none { none } else { @limits().weight_in_time(count: 1, held: 0) }
}

fn Timings.offer(edit self, count: Count, weight: Weight) {
  @record_offered(@limits().is_trial(Offer { count, weight }), is_growing: false)
}

// Records a batch whose items were all accepted.
fn Timings.record_whole(
  edit self,
  count: Count,
  weight: Weight,
  heaviest: Weight,
  elapsed: Duration,
) {
  work = Work {
    count,
    weight,
    heaviest,
    least_weight: 1,
    timed_weight: weight,
    timed_heaviest: heaviest,
    elapsed,
  }

  @record(one_second, work, can_grow: true)
}

// Sends equal items toward a target of 1s, at most doubling each batch.
type Sender {
  timings: Timings = Timings.new(),
  count: Count,
  jitter: Jitter = Jitter(:scattered, 0),
}

// Returns what each batch would have taken without the jitter. The receiver goes by the count.
fn Sender.send(edit self, receiver: Receiver, batches: Int) -> List<Duration> {
  var times = List<Duration>()
  for number in 1..=batches {
    time = receiver.time_for(@count)
    times.push(time)
    elapsed = @jitter.apply(number, time)
    @timings.offer(@count, @count * item_weight)
    @timings.record_whole(@count, @count * item_weight, heaviest: item_weight, elapsed)
    limit = @timings.limit() else panic("a batch was timed")
    @count = (limit / item_weight).clamp(1, 2 * @count)
  }

  times
}

fn timings_of(samples: [(Weight, Duration)]) -> Timings {
  var timings = Timings.new()
  for (weight, elapsed) in samples {
    timings.record_whole(count: weight, weight, heaviest: 1, elapsed)
  }

  timings
}

test "one timing is all put down to weight" {
  expect timings_of([]).limit() is none
  expect timings_of([(100, 250ms)]).limit() == 400
}

test "two timings give the overhead and the cost per unit" {
  timings = timings_of([(100, 300ms), (200, 400ms)])
  cost = timings.plan?.cost else panic("batches were timed")
  expect (cost.overhead_seconds - 0.2).abs() < 1e-9 and (cost.seconds_per_unit - 0.001).abs() < 1e-9
  expect timings.limit() == 800
}

test "jitter between batches of nearly one weight isn't taken for overhead" {
  expect timings_of([(1000, 1s), (1001, 990ms), (999, 1010ms)]).plan?.cost.overhead_seconds == 0.0
}

test "batches that take no time set no limit, and a negative time is ignored" {
  expect timings_of([(1, 0s), (2, 0s)]).limit() == Size.largest()
  expect timings_of([(1, -1ms)]).limit() is none
}

test "from any first batch, it settles exactly on the target" {
  var sender = Sender { count: each(1, 10, 100_000) }
  times = sender.send(each(receivers), 100)
  expect times[40..].all(time => time == 1s)
}

test "it settles again after the receiver changes" {
  var sender = Sender { count: 10 }
  _ = sender.send(each(receivers + [too_slow]), 60)
  expect sender.send(each(receivers), 100)[30..].all(time => 980ms <= time <= 1010ms)
}

test "it recovers from a tenfold slowdown within a few batches" {
  var sender = Sender { count: 10 }
  _ = sender.send(Receiver(200ms, 1ms), 60)
  times = sender.send(Receiver(200ms, 10ms), 30)
  expect times[2..].all(time => time <= 2s) and times[10..].all(time => time <= 1050ms)
}

test "one long stall shrinks batches for a while, and never makes them late" {
  var sender = Sender { count: 10 }
  receiver = each(receivers)
  _ = sender.send(receiver, 60)
  _ = sender.send(Receiver { ..receiver, overhead: 60s }, 1)
  times = sender.send(receiver, 60)
  expect times.all(time => time <= 1010ms) and times[30..].all(time => time >= 980ms)
}

test "with timings that are off by up to 20%, batches average within 3% of the target" {
  var sender = Sender { count: 1, jitter: Jitter(:scattered, 20, seed: each(1, 2, 3, 4, 5)) }
  times = sender.send(each(receivers), 240)[40..]
  expect 970ms <= times.sum() / times.size <= 1030ms
}

test "when the overhead alone misses the target, batches take a quarter longer than it" {
  var sender = Sender { count: each(1, 1000) }
  expect sender.send(too_slow, 100)[20..].all(time => 2300ms <= time <= 2500ms)
}

test "items that really are slow are tried in a pair once in 17 batches" {
  var sender = Sender { count: 1 }
  times = sender.send(Receiver(0s, 600ms), 100)
  expect times.filter(time => time > 1s) == [1200ms; 6]
}

test "the cost is finite and never negative, whatever the timings" (samples: [(Weight, Duration)]) {
  cost = timings_of(samples).plan?.cost else return
  expect cost.overhead_seconds.is_finite() and cost.overhead_seconds >= 0.0
  expect cost.seconds_per_unit.is_finite() and cost.seconds_per_unit >= 0.0
}

// Returns timings of 2s, give or take a share, for batches of these weights.
fn late_timings_of(weights: [Weight], heaviest: Weight, noise: F64) -> Timings {
  var timings = Timings.new()
  for at, weight in weights {
    seconds = if at % 2 == 0 { 2.0 + 2.0 * noise } else { 2.0 - 2.0 * noise }
    elapsed = Duration.from_float_seconds(seconds) else panic("it's a few seconds")
    timings.record_whole(count: weight.ceil_div(heaviest), weight, heaviest, elapsed)
  }

  timings
}

test "a smaller trial after two heavy items and a few light ones has room for one" {
  timings = late_timings_of([476, 476, 958, 958, 476, 476, 958, 958], heaviest: 476, noise: 0.1)
  expect timings.trials.next is some(:smaller(limit)) and 476 <= limit < 958
}

type SeveralHeavy = Int where 200 <= it <= 1000

test "a smaller trial keeps room for a heavy item, and for about half of the batch" (
  weight: SeveralHeavy,
) {
  noise = each(0.0, 0.01, 0.1, 0.3)
  weights: List<Weight> = [100, 100, weight, weight]
  timings = late_timings_of(weights + weights, heaviest: 100, noise)
  expect timings.limit() is some(limit) and limit >= max(weight / 2 - 100, 100)
}

test "a batch that a smaller trial cut far short of the plan is followed by the plan" (item: u16) {
  var timings = late_timings_of([476, 476, 958, 958, 476, 476, 958, 958], heaviest: 476, noise: 0.1)
  planned = timings.limits().planned(count: 1) else panic("batches were timed")
  expect timings.limit() != planned

  timings.offer(count: 1, weight: 1 + Int(item) % (planned / 2))
  expect timings.limit() == planned
}
