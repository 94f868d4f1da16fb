// Fits a straight line to timings by least squares, and says how far it can be trusted.

must only panic explicitly

import ./weights { Count }

// A line is trusted if its overhead's standard error is within this share of a typical timing.
const tolerated_error = 0.1

// A slope shows if it accounts for this many times as much of a timing as noise could.
const clear_ratio = 8.0

// How many times the noise a timing may lie above the line, and still be put down to it.
const usual_noises = 2.0

// A rough line leaves out a timing that's this many times what the median one could account for.
const stall_ratio = 2.5

pub data Sample { weight: F64, seconds: F64 }

fn mean_of(samples: [Sample]) -> Sample {
  count = F64(samples.size)
  Sample {
    weight: samples.sum(sample => sample.weight) / count,
    seconds: samples.sum(sample => sample.seconds) / count,
  }
}

pub data Line {
  mean_weight: F64,
  mean_seconds: F64,

  // The time of a weightless batch.
  overhead: F64,

  // How many seconds a timing typically lies from the line.
  noise: F64,

  // How many seconds of error a second of noise puts in the overhead. It's none if the weights are
  // all the same, and the line is then level.
  leverage: F64?,
}

pub fn Line.through(samples: [Sample]) -> Line {
  count = F64(samples.size)
  Sample { weight: mean_weight, seconds: mean_seconds } = mean_of(samples)
  spread = samples.sum(sample => (sample.weight - mean_weight).powi(2))
  covariation =
    samples.sum(sample => (sample.weight - mean_weight) * (sample.seconds - mean_seconds))

  // Weight never saves time, so a line that falls explains nothing, however well it fits.
  slope = if spread > 0.0 { max(covariation / spread, 0.0) } else { 0.0 }
  overhead = mean_seconds - slope * mean_weight
  squared_misses =
    samples.sum(sample => (sample.seconds - overhead - slope * sample.weight).powi(2))

  Line {
    mean_weight,
    mean_seconds,
    overhead: max(overhead, 0.0),
    noise: (squared_misses / max(count - 2.0, 1.0)).sqrt(),
    leverage: if spread > 0.0 { (1.0 / count + mean_weight.powi(2) / spread).sqrt() } else { none },
  }
}

// Returns the noise, taking it to be at least this share of a typical timing.
pub fn Line.noise_at_least(self, share: F64) -> F64 { max(@noise, share * @mean_seconds) }

// Returns false if the weights are too alike, or the timings too scattered, to show the overhead.
pub fn Line.is_trusted(self, least_noise: F64) -> Bool {
  @leverage is some(leverage)
    and @noise_at_least(least_noise) * leverage <= tolerated_error * @mean_seconds
}

// Returns false if noise could account for the time that the line puts down to weight.
pub fn Line.shows_slope(self) -> Bool {
  @leverage is some(leverage)
    and @mean_seconds - @overhead > clear_ratio * @noise * max(leverage, 1.0)
}

// Returns false if a timing is too slow for this line, however much of its time is overhead.
pub fn Line.allows(self, sample: Sample, least_noise: F64) -> Bool {
  slowest = @mean_seconds + usual_noises * @noise_at_least(least_noise)
  sample.seconds <= slowest * max(sample.weight / @mean_weight, 1.0)
}

// Returns the overhead by a line through uneven timings, which may be too scattered to trust.
pub fn rough_overhead(samples: [Sample], group_size: Count) -> F64? {
  // A stall on a light batch would pass for overhead. Time grows no faster than weight does.
  median = try samples.sorted_by(sample => sample.seconds).get(samples.size / 2)
  usual = samples.filter(sample => {
    sample.seconds <= stall_ratio * median.seconds * max(sample.weight / median.weight, 1.0)
  })

  // A slow answer makes the next batch smaller. If that one is then fast, the noise would pass for
  // a cost per unit, so neighbors are averaged first.
  groups = usual[usual.size % group_size..].chunks(group_size)
  line = Line.through(groups.map(group => mean_of(group)))
  if line.leverage is none { none } else { line.overhead }
}
