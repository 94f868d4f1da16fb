// Keeps the latest timings, and forgets those from before a clear change in the receiver.

must only panic explicitly

import ./cost { tolerance }
import ./line { Line, Sample, without_stalls }

// How many of the latest timings count as recent.
pub const recent_count = 16

// How many are kept while they're uneven, for a longer view.
const long_count = 64

// How many timings in a row show that the receiver has changed. Fewer may be stalls or luck.
pub const telling_run = 3

// A timing that's under this share of the overhead is too quick to be put down to jitter.
const quick_share = 0.6

// Old timings are from before a change if they make the noise this many times as great.
const changed_noise = 2.0

// While there are few timings, they're taken to vary by at least this share, since any two fit a
// line perfectly.
pub const early_noise = 0.02

// Timings from a clock that rounds are taken to be off by at least this share.
pub const rounding_noise = 0.02

pub type History {
  pub readonly samples: List<Sample> = [],  // The oldest is first.

  // Whether recent batches of different weights took just the same time, or all have taken one time
  // since that was so.
  pub readonly is_rounded: Bool = false,
}

// What the latest timings show of the receiver.
pub type Change = sped_up | slowed

pub fn History.new() -> History { History {} }

pub fn History.recent(self) -> [Sample] { @samples.last_items(recent_count) }

// Says whether timings have been uneven for so long that no more can be kept.
pub fn History.is_full(self) -> Bool { @samples.size >= long_count }

// Rounded timings can fit a line perfectly, even a level one, though each of them is off.
pub fn History.least_noise(self) -> F64 {
  if @is_rounded { rounding_noise } else { tolerance }
}

// Adds a timing, given the overhead that was fitted before it. Returns any change that it shows.
pub fn History.record(edit self, latest: Sample, overhead: F64) -> Change? {
  if @is_full() { @samples.remove(0) }
  @samples.push(latest)

  // A slow answer makes the next batches lighter. Beside the old ones, which were heavy and fast,
  // their time would all look like overhead, and batches would grow just when they should shrink.
  // So would the time of a slow spell, beside the heavier and faster batches that follow it.
  change = @change(overhead)
  if change is not none { @keep_last(telling_run) }

  // A spell that ended less clearly would otherwise mislead the long view for far longer.
  if @samples.size > recent_count and spans_a_change(@samples) { @keep_last(recent_count) }

  @is_rounded = has_tie(@recent())
    or (@is_rounded and @recent().all(sample => sample.seconds == latest.seconds))

  change
}

pub fn History.keep_last(edit self, count: Size) {
  @samples.remove_range(0, max(@samples.size - count, 0))
}

fn History.change(self, overhead: F64) -> Change? {
  // Timings that have long been uneven have more runs of luck, and more to lose by a mistake.
  run = if @is_full() { 2 * telling_run } else { telling_run }
  if @samples.size > run
      and @samples.last_items(run).all(sample => is_too_quick(sample, overhead)) {
    return :sped_up
  }

  if has_slowed(@recent()) { :slowed } else { none }
}

pub fn is_too_quick(sample: Sample, overhead: F64) -> Bool {
  sample.seconds < quick_share * overhead
}

// Says whether the latest timings are all slower than those before them allow.
fn has_slowed(samples: [Sample]) -> Bool {
  if samples.size <= 2 * telling_run { return false }
  before = Line.through(samples[..samples.size - telling_run])
  samples.last_items(telling_run).all(sample => not before.allows(sample, early_noise))
}

// Says whether all of the timings fit a line far worse than the recent ones do.
fn spans_a_change(samples: [Sample]) -> Bool {
  recent = Line.through(samples.last_items(recent_count))
  Line.through(without_stalls(samples)).noise > changed_noise * recent.noise
}

// Says whether any two batches of different weights took just the same time.
fn has_tie(samples: [Sample]) -> Bool {
  for at, one in samples {
    if samples[..at].any(other => one.seconds == other.seconds and one.weight != other.weight) {
      return true
    }
  }

  false
}
