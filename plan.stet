// Works out how far the timings let batches grow.
//
// A line through timings from before and after a change can make items look free, and so can noise.
// So the cost comes with four weights that keep batches from following it too far.

must only panic explicitly

import ./cost { Cost, cost_of, decay, misses, tolerance }
import ./fit { Fit }
import ./history { History, is_too_quick, recent_count, telling_run }
import ./line { Line, Sample, heaviest_of }
import ./weights { Weight }
import ./work { Work }

// Jitter alone doesn't make one timing over this many times as long as another.
const widest_jitter = 2.2

// One batch is clearly slow if it takes over this many times as long as batches are meant to.
const slow_batch_ratio = 1.2

// What the timings ask of the next batch.
pub data Plan {
  cost: Cost,

  // The weight that the cost allows. It's kept here, since it's read for every item.
  target_weight: Size,

  // The latest batch that was timed.
  latest: Work,

  // The most weight that the timings vouch for. Noise can hide the whole cost of light batches, so
  // unless the cost comes from a clear line, that's the heaviest batch that the cost counts.
  reach: Weight,

  // The weight that would meet the target even if none of the time were overhead.
  safe_weight: Size,

  // A batch only outgrows the one before it up to this weight.
  agreed_weight: Size,

  // Past this weight, a batch only grows gently.
  brisk_weight: Size,
}

pub fn Plan.of(fit: Fit, history: History, work: Work, target: Duration) -> Plan {
  safe_weight = cost_of(history.recent(), overhead: 0.0, kept: decay).weight_for(target)
  Plan {
    cost: fit.cost,
    target_weight: fit.cost.weight_for(target),
    latest: work,
    reach: if fit.is_trusted and fit.line.shows_slope() {
      Size.largest()
    } else {
      fit.heaviest_counted
    },
    safe_weight,
    agreed_weight: agreed_weight(fit, history, work, target),
    brisk_weight: brisk_weight(fit, history, work, target, safe_weight),
  }
}

// Returns the most weight that the latest timings agree to, whatever the cost says.
fn agreed_weight(fit: Fit, history: History, work: Work, target: Duration) -> Size {
  if is_too_quick(work.sample(), fit.overhead) { return 0 }

  recent = history.recent()
  var agreed = if is_too_slow(work.sample(), recent, fit.cost, target) {
    heaviest_of(recent)
  } else {
    Size.largest()
  }

  if cost_since_spell(recent) is some(since) { agreed = min(agreed, since.weight_for(target)) }

  // Rounded timings can have no tie, and still tilt a short line until its overhead misses the
  // target. The span has no room for items that are too large.
  if misses(fit.overhead, target) and not work.has_oversized() {
    agreed = min(agreed, span_of(recent))
  }

  agreed
}

// It takes two timings to show that a mild spell is over, so until then growth has to be gentle.
// A timing that the cost predicted wasn't the first of those, but a late one may be a spell's last.
fn brisk_weight(
  fit: Fit,
  history: History,
  work: Work,
  target: Duration,
  safe_weight: Size,
) -> Size {
  overhead_misses = misses(fit.overhead, target)
  if fit.is_confirmed {
    return if overhead_misses { min(2 * work.timed_weight, Size.largest()) } else { Size.largest() }
  }

  // Jitter and stalls often knock batches down, and they have to grow back quickly.
  if history.is_full() or has_jitter(history.recent()) { return Size.largest() }
  if overhead_misses { 0 } else { safe_weight }
}

// A gradual slowdown passes for overhead, until the latest batch is slower than that would explain.
fn is_too_slow(latest: Sample, recent: [Sample], cost: Cost, target: Duration) -> Bool {
  meant_seconds = cost.overhead_seconds + cost.seconds_for_items(target)
  latest.seconds > slow_batch_ratio * meant_seconds
    or (latest.seconds > target.float_seconds() and is_slowed_by_weight(latest, recent))
}

// Says whether no three timings in a row fit a line, among enough that a spell can't account for
// it.
fn has_jitter(samples: [Sample]) -> Bool {
  if samples.size < recent_count / 2 { return false }
  for end in 3..=samples.size {
    if Line.through(samples[end - 3..end]).noise <= (1us).float_seconds() { return false }
  }

  true
}

// Says whether several far lighter batches were far quicker, so that this one's time can't be
// mostly overhead.
fn is_slowed_by_weight(latest: Sample, samples: [Sample]) -> Bool {
  telling_run <= samples.count(sample => {
    latest.weight > widest_jitter * sample.weight
      and latest.seconds > widest_jitter * sample.seconds
  })
}

// Returns the cost by the latest timings of two different weights, unless any timing is too quick
// for it. A slow spell only adds time, so once it's over this is the cost. Jitter goes both ways.
fn cost_since_spell(samples: [Sample]) -> Cost? {
  latest = try samples.last()
  other = try samples.last_where(sample => sample.weight != latest.weight)
  seconds_per_unit = (latest.seconds - other.seconds) / (latest.weight - other.weight)
  overhead_seconds = latest.seconds - seconds_per_unit * latest.weight
  cost = Cost { overhead_seconds, seconds_per_unit }
  is_any_quicker =
    samples.any(sample => sample.seconds * (1.0 + tolerance) < cost.seconds_for(sample.weight))
  if is_any_quicker { none } else { cost }
}

// Returns how far a line through these timings can be followed: past the heaviest, by twice the
// range of their weights. There's no line if those are all the same.
fn span_of(samples: [Sample]) -> Size {
  heaviest = F64(heaviest_of(samples))
  lightest = samples.min_by(sample => sample.weight) else panic("a batch was timed")
  range = heaviest - lightest.weight
  if range <= 0.0 { return Size.largest() }
  (heaviest + 2.0 * range).to_int_clamped(0, Size.largest())
}
