// Fits a straight line to timings by least squares, and says how far it can be trusted.

must only panic explicitly

import ./weights { Count, Weight }

// A line is trusted if its overhead's standard error is within this share of a typical timing.
const tolerated_error = 0.1

// A slope shows if it accounts for this many times as much of a timing as noise could.
const clear_ratio = 8.0

// How many times the noise a timing may lie above the line, and still be put down to it.
const usual_noises = 2.0

// A stall takes this many times as long as most timings, and as its weight could account for. The
// steadier they are, the less it takes.
const least_stall_ratio = 1.25
const most_stall_ratio = 1.75

pub data Sample { weight: F64, seconds: F64 }

fn mean_of(samples: [Sample]) -> Sample {
  count = F64(samples.size)
  Sample {
    weight: samples.sum(sample => sample.weight) / count,
    seconds: samples.sum(sample => sample.seconds) / count,
  }
}

pub fn heaviest_of(samples: [Sample]) -> Weight {
  heaviest = samples.max_by(sample => sample.weight) else panic("a batch was timed")
  heaviest.weight.to_int_clamped(1, Size.largest())
}

pub data Line {
  mean_weight: F64,
  mean_seconds: F64,

  // The time of a weightless batch.
  overhead: F64,

  // How many seconds a timing typically lies from the line.
  noise: F64,

  // How many seconds of error a second of noise puts in the overhead. It's none if the weights are
  // all the same, and the line is then level.
  leverage: F64?,
}

pub fn Line.through(samples: [Sample]) -> Line {
  count = F64(samples.size)
  Sample { weight: mean_weight, seconds: mean_seconds } = mean_of(samples)
  spread = samples.sum(sample => (sample.weight - mean_weight).powi(2))
  covariation =
    samples.sum(sample => (sample.weight - mean_weight) * (sample.seconds - mean_seconds))

  // Weight never saves time, so a line that falls explains nothing, however well it fits.
  slope = if spread > 0.0 { max(covariation / spread, 0.0) } else { 0.0 }
  overhead = mean_seconds - slope * mean_weight
  squared_misses =
    samples.sum(sample => (sample.seconds - overhead - slope * sample.weight).powi(2))

  Line {
    mean_weight,
    mean_seconds,
    overhead: max(overhead, 0.0),
    noise: (squared_misses / max(count - 2.0, 1.0)).sqrt(),
    leverage: if spread > 0.0 { (1.0 / count + mean_weight.powi(2) / spread).sqrt() } else { none },
  }
}

// Returns the noise, taking it to be at least this share of a typical timing.
pub fn Line.noise_at_least(self, share: F64) -> F64 { max(@noise, share * @mean_seconds) }

// Returns false if the weights are too alike, or the timings too scattered, to show the overhead.
pub fn Line.is_trusted(self, least_noise: F64) -> Bool {
  @leverage is some(leverage)
    and @noise_at_least(least_noise) * leverage <= tolerated_error * @mean_seconds
}

// Returns the least overhead that the line leaves likely, however scattered the timings are.
pub fn Line.least_overhead(self) -> F64 {
  leverage = @leverage else return 0.0
  max(@overhead - usual_noises * @noise * leverage, 0.0)
}

// Returns false if noise could account for the time that the line puts down to weight.
pub fn Line.shows_slope(self) -> Bool {
  @leverage is some(leverage)
    and @mean_seconds - @overhead > clear_ratio * @noise * max(leverage, 1.0)
}

// Returns false if a timing is too slow for this line, however much of its time is overhead.
pub fn Line.allows(self, sample: Sample, least_noise: F64) -> Bool {
  slowest = @mean_seconds + usual_noises * @noise_at_least(least_noise)
  sample.seconds <= slowest * max(sample.weight / @mean_weight, 1.0)
}

// Returns the timings that aren't stalls.
pub fn without_stalls(samples: [Sample]) -> List<Sample> {
  // Two timings in three lie between these, which shows how far ordinary jitter goes.
  sorted = samples.map(sample => sample.seconds).sorted()
  fast = sorted.get(samples.size / 6) else return []
  slow = sorted.get((samples.size - 1) * 5 / 6) else return []
  ratio = if slow < most_stall_ratio * fast {
    max(slow / fast, least_stall_ratio)
  } else {
    most_stall_ratio
  }

  // Time grows no faster than weight does, so any other batch can show that a timing is too long.
  samples.filter(sample => {
    sample.seconds <= ratio * slow or samples.all(other => {
      sample.seconds <= ratio * other.seconds * max(sample.weight / other.weight, 1.0)
    })
  })
}

// Returns the overhead by a line through uneven timings, which may be too scattered to trust.
pub fn rough_overhead(samples: [Sample], group_size: Count) -> F64? {
  // A stall on a light batch would pass for overhead, and on a heavy one it would hide it.
  usual = without_stalls(samples)

  // A slow answer makes the next batch smaller. If that one is then fast, the noise would pass for
  // a cost per unit, so neighbors are averaged first.
  groups = usual[usual.size % group_size..].chunks(group_size)
  line = Line.through(groups.map(group => mean_of(group)))
  if line.leverage is none { none } else { line.overhead }
}
