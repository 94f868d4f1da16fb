// Fits the cost to the timings.
//
// Its two parts are learned at different speeds. Only batches of different weights can tell them
// apart, and a tuner that has settled cuts batches that are all alike. So the overhead comes from a
// least-squares line, and is kept until another line can be trusted. The cost per unit is whatever
// explains the rest of the latest timings, so it follows a change within a few batches.
//
// Uneven timings may never give a line that can be trusted. That does no harm while batches meet
// the target, but late batches and tiny ones are sized by the overhead, so they take a longer view.

must only panic explicitly

import ./cost { Cost, cost_of, decay, misses }
import ./history { History, early_noise, recent_count, rounding_noise }
import ./line { Line, Sample, heaviest_of, rough_overhead, without_stalls }
import ./settings { Settings }
import ./weights { Weight }
import ./work { Work }

// Timings are uneven if their noise is more than this share of a typical one.
const uneven_noise = 0.02

// A batch holds few items if it weighs no more than this many of its heaviest.
const few_items = 64

// A batch is tiny if it weighs no more than this many of its heaviest item.
const tiny_items = 8

// One that holds up to this many times the fewest items is treated the same, since that's where a
// collapse would end. Any more would include batches that the fewest doesn't hold up.
const near_fewest = 2

// How many neighboring timings are averaged for a rough line through batches of few items. That
// cancels a swing that repeats every two or three batches, and damps a slower one.
const long_group = 6

// An overhead that's short of the target by this many times the noise may really miss it.
const doubtful_noises = 2.0

// The most that it may be short by, as a share of the target.
const doubtful_share = 0.04

// What the timings show, once another has come in.
pub data Fit {
  // The line through the recent timings, and whether it can be trusted to show the overhead.
  line: Line,
  is_trusted: Bool,

  // Whether the timings before those are worth keeping, for a longer view.
  needs_older_timings: Bool,

  // A few fast answers can put the cost's overhead below this one, but don't change it.
  overhead: F64,
  cost: Cost,

  // The heaviest batch that counts toward the cost.
  heaviest_counted: Weight,

  // Whether the cost has predicted a batch of a new weight, and every batch since.
  is_confirmed: Bool,
}

// The history ends with the timing of this work, and earlier_overhead was fitted before it.
pub fn Fit.of(
  history: History,
  earlier_overhead: F64,
  is_confirmed: Bool,
  work: Work,
  settings: Settings,
) -> Fit {
  view = View.of(history, earlier_overhead, work, settings)
  found = view.overhead(history, earlier_overhead, work)
  overhead = if view.may_miss(found, history, settings.target) {
    max(found, settings.target.float_seconds())
  } else {
    found
  }

  // Items are only a fifth of a late batch's time, so its noise has five times the effect on their
  // cost, and a tiny batch's has more. An even average keeps the next batch's size from following
  // each swing, which would mislead the line.
  is_even_average = view.is_long or (view.is_uneven and misses(overhead, settings.target))
  counted = if is_even_average {
    without_past_stalls(history.recent())
  } else {
    copy history.recent()
  }

  Fit {
    line: view.line,
    is_trusted: view.is_trusted,
    needs_older_timings: view.is_uneven and not view.is_trusted,
    overhead,
    cost: cost_of(counted, overhead, kept: if is_even_average { 1.0 } else { decay }),
    heaviest_counted: heaviest_of(counted),
    is_confirmed,
  }
}

// How the timings are to be read.
data View {
  line: Line,
  is_uneven: Bool,
  is_trusted: Bool,

  // Whether batches are sized by the overhead, as they are if it misses the target or they're tiny.
  needs_overhead: Bool,

  // Whether the line is set aside for a rough one through more timings.
  is_long: Bool,
}

fn View.of(history: History, overhead: F64, work: Work, settings: Settings) -> View {
  line = Line.through(history.recent())
  is_uneven = line.noise > uneven_noise * line.mean_seconds

  is_near_fewest = work.count <= near_fewest * settings.fewest
  is_tiny = is_near_fewest or work.timed_weight <= tiny_items * work.timed_heaviest
  needs_overhead = is_tiny or misses(overhead, settings.target)

  // The weights of a few items can swing in step with the timings. A short line through them then
  // looks right, and would keep batches at those few items.
  is_few = is_near_fewest or work.timed_weight <= few_items * work.timed_heaviest
  is_long = is_uneven and needs_overhead and is_few and history.samples.size > recent_count

  least_noise = if history.samples.size < recent_count {
    early_noise
  } else {
    history.least_noise()
  }

  is_trusted = not is_long and line.is_trusted(least_noise)
  View { line, is_uneven, is_trusted, needs_overhead, is_long }
}

// Returns the overhead that the timings show, or the earlier one if they show none.
fn View.overhead(self, history: History, earlier: F64, work: Work) -> F64 {
  if @is_trusted { return @line.overhead }

  // A rough overhead is better than an old one. If it's wrong, the size of batches changes, and
  // that improves the next line.
  if @is_uneven and @needs_overhead {
    group_size = if @is_long and history.samples.size >= 4 * long_group { long_group } else { 2 }
    return rough_overhead(history.samples, group_size) else earlier
  }

  // Items that are too large leave batches early. If all of their time were put down to the rest,
  // they would seem to have no room to grow.
  if work.has_oversized() { max(earlier, @line.least_overhead()) } else { earlier }
}

// An overhead that's fitted just under the target leaves next to no time for items. If noise put it
// there, those tiny batches would be late too. So batches that are already late or tiny take it to
// miss.
fn View.may_miss(self, overhead: F64, history: History, target: Duration) -> Bool {
  target_seconds = target.float_seconds()
  least_doubt = if history.is_rounded { rounding_noise * target_seconds } else { 0.0 }
  doubt = (doubtful_noises * @line.noise).clamp(least_doubt, doubtful_share * target_seconds)
  @needs_overhead and overhead + doubt >= target_seconds
}

// In an even average, a stall would go on shrinking batches for as long as it was recent. But the
// latest timing always counts, since it may be the start of a slowdown.
fn without_past_stalls(samples: [Sample]) -> List<Sample> {
  if samples.is_empty() { return [] }
  without_stalls(samples[..samples.size - 1]) + samples.last_items(1)
}
