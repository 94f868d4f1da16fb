// Fits a straight line to timings by least squares, and says how far it can be trusted.

must only panic explicitly

import ./weights { Count }

// A line is trusted if its overhead's standard error is within this share of a typical timing.
const tolerated_error = 0.1

pub data Sample { count: Count, weight: F64, seconds: F64 }

pub data Line {
  mean_seconds: F64,

  // The time of a weightless batch.
  overhead: F64,

  // How many seconds a timing typically lies from the line.
  noise: F64,

  // How many seconds of error a second of noise puts in the overhead. It's none if the weights are
  // all the same, and the line is then level.
  leverage: F64?,
}

pub fn Line.through(samples: [Sample]) -> Line {
  count = F64(samples.size)
  mean_weight = samples.sum(sample => sample.weight) / count
  mean_seconds = samples.sum(sample => sample.seconds) / count
  spread = samples.sum(sample => (sample.weight - mean_weight).powi(2))
  covariation =
    samples.sum(sample => (sample.weight - mean_weight) * (sample.seconds - mean_seconds))
  slope = if spread > 0.0 { covariation / spread } else { 0.0 }
  overhead = mean_seconds - slope * mean_weight
  squared_misses =
    samples.sum(sample => (sample.seconds - overhead - slope * sample.weight).powi(2))

  Line {
    mean_seconds,
    overhead: max(overhead, 0.0),
    noise: (squared_misses / max(count - 2.0, 1.0)).sqrt(),
    leverage: if spread > 0.0 { (1.0 / count + mean_weight.powi(2) / spread).sqrt() } else { none },
  }
}

// Returns the noise, taking it to be at least this share of a typical timing.
pub fn Line.noise_at_least(self, share: F64) -> F64 { max(@noise, share * @mean_seconds) }

// Returns false if the weights are too alike, or the timings too scattered, to show the overhead.
pub fn Line.is_trusted(self, least_noise: F64) -> Bool {
  @leverage is some(leverage)
    and @noise_at_least(least_noise) * leverage <= tolerated_error * @mean_seconds
}
