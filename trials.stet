// Chooses trials, and spaces them out.
//
// A wrong overhead can keep batches at one size, where no timing would ever correct it. So now and
// then the tuner offers a trial: one batch that's different enough to show the overhead again.

must only panic explicitly

import ./cost { float_slack, misses, tolerance }
import ./fit { Fit }
import ./history { History }
import ./line { Sample }
import ./settings { Settings }
import ./weights { Count }
import ./work { Work }

// The fewest batches that come between trials.
const trial_gap = 16

// How many batches a smaller trial may be kept for, while the items are too heavy for it.
const most_patience = 8

// An item is typical if it's at most this many times as heavy as the mean of recent batches.
const typical_ratio = 3.5

// A trial differs from the batch before it by this many times the noise, as a share of each. That's
// about twice what a line needs in order to be trusted.
const trial_step = 20.0

// The most that a trial differs by, as a share of the items, before it's rounded up to a whole one.
const largest_step = 0.5

// Each case holds the most that the trial may weigh. A pair is the larger trial that follows a
// batch that's mostly one item, or that holds no more than the fewest.
pub type Trial = larger(Size) | pair(Size) | smaller(Size)

pub type Trials {
  // The trial that the latest timings call for, and how many batches have to be offered first.
  pub readonly next: Trial? = none,
  pub readonly wait: Size = 0,

  // How many more batches it may be kept for, if it's a smaller one.
  patience: Size = 0,
}

pub fn Trials.new() -> Trials { Trials {} }

pub fn Trials.due(self) -> Trial? {
  if @wait == 0 { @next } else { none }
}

// Trials are spaced as they're offered and not as they're timed, or one would be repeated while it
// was out, and after each time that it failed.
pub fn Trials.record_offered(edit self, is_trial: Bool, is_growing: Bool) {
  // Batches that are growing don't count, or smaller trials could outpace a low growth factor.
  if is_trial { @wait = trial_gap } else if @wait > 0 and not is_growing { @wait -= 1 }
}

// Puts the trial that this work's timing calls for in place of the next, unless that has to stay.
// planned is the weight that the cost allows.
pub fn Trials.schedule(edit self, trial: Trial?, work: Work, fewest: Count, planned: Size) {
  if @waits_for_lighter_items(work, fewest) {
    @patience -= 1
  } else if not @keeps_pair_over(trial, planned) {
    @next = trial
    @patience = if work.count > fewest { most_patience } else { 0 }
  }
}

// If the fewest items were too heavy for a smaller trial, they leave it to lighter ones behind.
fn Trials.waits_for_lighter_items(self, work: Work, fewest: Count) -> Bool {
  @due() is some(:smaller(limit)) and work.weight > limit and work.count <= fewest and @patience > 0
}

// Says whether a pair that's due should stay in place of this trial. The growth rule may only allow
// it just after a heavy item. With several batches out, a light one can be reported at that point
// every time, and mustn't call it off.
fn Trials.keeps_pair_over(self, trial: Trial?, planned: Size) -> Bool {
  some(:pair(due)) = @due() else return false
  match trial {
    some(:pair(weight) | :larger(weight)) => due > max(weight, planned)
    some(:smaller(_)) => false
    none => due > planned
  }
}

// Returns a batch that would show the overhead, if there's reason to doubt it. One item that takes
// 0.6s of a 1s target looks like all that fits, though nearly all of that time may be overhead.
// can_grow says whether the receiver's limits leave room for a batch with one more item.
pub fn choose_trial(
  fit: Fit,
  history: History,
  work: Work,
  can_grow: Bool,
  settings: Settings,
) -> Trial? {
  if fit.is_trusted and not sets_its_own_weight(work, fit, settings.fewest) { return none }

  sizes = TrialSizes.of(work, fit, history, settings.fewest)
  planned = fit.cost.weight_for(settings.target)

  // Giving up on the target would confirm itself, since equal batches never show that the overhead
  // has dropped. These batches are late already, so their trial is a smaller one. But one that's
  // mostly a single item can hardly shrink, and nor can one that's near the fewest, so it grows if
  // it can.
  overhead_misses = misses(fit.cost.overhead_seconds, settings.target)
  can_shrink = not sizes.is_least and work.least_weight <= sizes.smaller
  if overhead_misses and (can_shrink or not can_grow) {
    return :smaller(min(sizes.smaller, planned))
  }

  was_tried = history.recent().any(sample => sample.weight > sizes.tried_above)
  if was_tried or not would_repeat(work, planned, sizes.is_least) { return none }
  if sizes.is_least { return :pair(sizes.larger) }
  if overhead_misses or is_worth_a_trial(fit, history, work, settings.target) {
    :larger(sizes.larger)
  } else {
    none
  }
}

// Items that go alone, or nearly, set their own weights, as do batches of the fewest. So a line
// through them may only show timings that swing in step. A rare heavy item is no reason for a
// trial, which would be heavier still.
fn sets_its_own_weight(work: Work, fit: Fit, fewest: Count) -> Bool {
  (work.weight < 2 * work.heaviest or work.count <= fewest)
    and work.sample().weight <= typical_ratio * fit.line.mean_weight
}

// Says whether the next batch would be like this one, if there were no trial.
fn would_repeat(work: Work, planned: Size, is_least: Bool) -> Bool {
  // A batch that can't shrink is repeated even if the plan is far below it. One with items that are
  // too large can be both early and over the plan.
  spare = F64(planned) - F64(work.weight)
  spare < F64(work.heaviest) and (spare >= 0.0 or is_least or work.has_oversized())
}

// Batches of several items that meet the target are the right size, whatever the overhead is. Their
// trial only corrects the cost, so unless they're early, it waits until the smallest step will do.
fn is_worth_a_trial(fit: Fit, history: History, work: Work, target: Duration) -> Bool {
  line = fit.line
  noise = line.noise_at_least(history.least_noise())
  is_early = max(line.mean_seconds, work.sample().seconds) + noise < target.float_seconds()
  is_exact = not history.is_rounded and line.noise <= tolerance * line.mean_seconds
  is_early or (is_exact and not fit.is_confirmed)
}

// The weights that differ enough from a batch's to show through the noise.
data TrialSizes {
  smaller: Size,
  larger: Size,

  // Any batch above this weight was as good as the larger trial.
  tried_above: F64,

  // Whether the batch is mostly one item, or holds no more than the fewest.
  is_least: Bool,
}

fn TrialSizes.of(work: Work, fit: Fit, history: History, fewest: Count) -> TrialSizes {
  noise = fit.line.noise_at_least(history.least_noise())
  share = min(trial_step * noise / fit.line.mean_seconds, largest_step)

  // A batch is measured in its heaviest items, since it may take one of those to change it. If the
  // weights come in a pattern, a step of an average item can make no difference every time.
  heaviest = F64(work.heaviest)
  count = F64(work.weight) / heaviest
  is_mostly_one = count < 2.0
  step = (count * share / float_slack).ceil()
  TrialSizes {
    smaller: room_for(if is_mostly_one { count - step } else { max(count - step, 1.0) }, heaviest),
    larger: room_for(count + step, heaviest),
    tried_above: (count + step - 0.5) * heaviest,
    is_least: is_mostly_one or work.count <= fewest,
  }
}

// The extra half is for items that are a little heavier than the last ones.
fn room_for(items: F64, item_weight: F64) -> Size {
  ((items + 0.5) * item_weight).to_int_clamped(0, Size.largest())
}

// Says whether a weight is at least the smallest trial's step from that of every sample.
pub fn is_new_weight(weight: F64, samples: [Sample]) -> Bool {
  smallest_step = trial_step * tolerance / float_slack
  samples.all(sample => (weight - sample.weight).abs() >= smallest_step * sample.weight)
}
