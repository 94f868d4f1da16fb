// What a batch costs in time, as a fixed overhead plus a cost for each unit of weight.

must only panic explicitly

import ./line { Sample }

// Timings that are within this share of each other count as equal.
pub const tolerance = 0.0005

// How much a timing counts toward the cost per unit, compared with the one after it.
pub const decay = 0.6

// Keeps a float's error from changing a batch by a whole unit of weight.
pub const float_slack = 1.000_000_001

// A batch is expected to take overhead_seconds + seconds_per_unit * its weight. These are floats,
// since a byte usually costs far less than a Duration's microsecond.
pub data Cost { overhead_seconds: F64, seconds_per_unit: F64 }

// Returns the greatest weight that's expected to take no longer than the target.
internal fn Cost.weight_for(self, target: Duration) -> Size {
  if @seconds_per_unit <= 0.0 { return Size.largest() }

  weight = @seconds_for_items(target) / @seconds_per_unit
  (weight * float_slack).to_int_clamped(0, Size.largest())
}

// Returns how long a batch is meant to take besides the overhead.
internal fn Cost.seconds_for_items(self, target: Duration) -> F64 {
  // If the overhead alone misses the target, tiny batches would pay it for every item and still be
  // late. So they take a quarter longer than the least that's possible.
  if misses(@overhead_seconds, target) {
    @overhead_seconds / 4.0
  } else {
    target.float_seconds() - @overhead_seconds
  }
}

// Says whether an overhead alone leaves no time for items. No timing is exact, so one that equals
// the target may be fitted a little under it.
pub fn misses(overhead_seconds: F64, target: Duration) -> Bool {
  overhead_seconds * (1.0 + tolerance) >= target.float_seconds()
}

internal fn Cost.seconds_for(self, weight: F64) -> F64 {
  @overhead_seconds + @seconds_per_unit * weight
}

internal fn Cost.predicts(self, sample: Sample) -> Bool {
  (sample.seconds - @seconds_for(sample.weight)).abs() <= tolerance * sample.seconds
}

// Returns the cost that explains these timings, with at most this overhead.
pub fn cost_of(samples: [Sample], overhead: F64, kept: F64) -> Cost {
  seconds = fading_mean(samples, kept, sample => sample.seconds)
  weight = fading_mean(samples, kept, sample => sample.weight)
  overhead_seconds = min(overhead, seconds)
  Cost { overhead_seconds, seconds_per_unit: (seconds - overhead_seconds) / weight }
}

// Averages a value over the samples. Each counts for `kept` times as much as the one after it.
fn fading_mean(samples: [Sample], kept: F64, value_of: fn(Sample) -> F64) -> F64 {
  var sum = 0.0, total = 0.0
  for sample in samples {
    sum = sum * kept + value_of(sample)
    total = total * kept + 1.0
  }

  sum / total
}
