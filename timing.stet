// Learns how long a batch takes, as a fixed overhead plus a cost for each unit of weight.
//
// The two are learned at different speeds. Only batches of different weights can tell them apart,
// and a tuner that has settled cuts batches that are all alike. So the overhead comes from a
// least-squares line, and is kept until another line can be trusted. The cost per unit is whatever
// explains the rest of the latest timings, so it follows a change within a few batches.

must only panic explicitly

import ./line { Line, Sample }
import ./weights { Count, Weight }

// How many of the latest batches the line is fitted to.
const window = 16

// How much a timing counts toward the cost per unit, compared with the one after it.
const decay = 0.6

// Timings are taken to vary by at least this share, since any two fit a line perfectly.
const least_noise = 0.02

// How much is kept, after each batch, of an unconfirmed overhead that misses the target by itself.
const doubt = 0.95

// Keeps a float's rounding error from costing a batch its last unit of weight.
const rounding_slack = 1.000_000_001

// A batch is expected to take overhead_seconds + seconds_per_unit * its weight. These are floats,
// since a byte usually costs far less than a Duration's microsecond.
pub data Cost { overhead_seconds: F64, seconds_per_unit: F64 }

// Returns the greatest weight that's expected to take no longer than the target.
fn Cost.weight_for(self, target: Duration) -> Size {
  if @seconds_per_unit <= 0.0 { return Size.largest() }

  // If the overhead alone misses the target, tiny batches would pay it for every item and still be
  // late. So they take a quarter longer than the least that's possible.
  spare = target.float_seconds() - @overhead_seconds
  seconds = if spare > 0.0 { spare } else { @overhead_seconds / 4.0 }
  (seconds / @seconds_per_unit * rounding_slack).to_int_clamped(0, Size.largest())
}

pub type Timings {
  target: Duration,
  samples: List<Sample> = [],  // The oldest is first.
  has_fitted: Bool = false,
  pub readonly cost: Cost? = none,
}

pub fn Timings.new(target: Duration) -> Timings { Timings { target } }

// Returns the most that the next batch should weigh, or none before the first timing.
pub fn Timings.limit(self) -> Size? {
  planned = (try @cost).weight_for(@target)
  @probe(planned) else planned
}

// Returns room for one more item, if the plan would otherwise repeat itself without ever learning
// the overhead. One item that takes 0.6s of a 1s target looks like all that fits, though nearly all
// of that time may be overhead.
fn Timings.probe(self, planned: Size) -> Size? {
  latest = try @samples.last()
  if @has_fitted or @samples.any(sample => sample.count != latest.count) { return none }

  count = F64(latest.count)
  item_weight = latest.weight / count
  if max((F64(planned) / item_weight).floor(), 1.0) != count { return none }

  // The extra half is for items that are a little heavier than the last ones.
  ((count + 1.5) * item_weight).to_int_clamped(0, Size.largest())
}

pub fn Timings.record(edit self, count: Count, weight: Weight, elapsed: Duration) {
  // A clock that was set back says nothing about the batch.
  if elapsed < 0s { return }

  if @samples.size >= window { @samples.remove(0) }
  @samples.push(Sample { count, weight: F64(weight), seconds: elapsed.float_seconds() })

  line = Line.through(@samples)
  fitted: F64? = if line.is_trusted(least_noise) { line.overhead } else { none }
  @has_fitted = @has_fitted or fitted is not none
  seconds = recent_mean(@samples, sample => sample.seconds)
  overhead_seconds = min(fitted else @assumed_overhead(), seconds)
  @cost = Cost {
    overhead_seconds,
    seconds_per_unit: (seconds - overhead_seconds) / recent_mean(@samples, sample => sample.weight),
  }
}

// Returns the overhead to go by when the latest timings don't show it.
fn Timings.assumed_overhead(self) -> F64 {
  // At first all of the time is put down to weight, which errs toward small batches.
  known = @cost?.overhead_seconds else return 0.0

  // Giving up on the target would confirm itself, since equal batches never show that the overhead
  // has dropped. Doubting it varies their weights until a line can be fitted again.
  if known >= @target.float_seconds() { known * doubt } else { known }
}

// Averages a value over the samples, with the newest counting most.
fn recent_mean(samples: [Sample], value_of: fn(Sample) -> F64) -> F64 {
  var sum = 0.0, total = 0.0
  for sample in samples {
    sum = sum * decay + value_of(sample)
    total = total * decay + 1.0
  }

  sum / total
}
