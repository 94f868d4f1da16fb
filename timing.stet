// Learns how long a batch takes, as a fixed overhead plus a cost for each unit of weight.
//
// A wrong overhead can keep batches at one size, where no timing would ever correct it. So now and
// then the tuner offers a trial: one batch that's different enough to show the overhead again.

must only panic explicitly

import ./cost { Cost, float_slack, misses, tolerance }
import ./fit { Fit }
import ./growth { Brake }
import ./history { History, recent_count }
import ./line { Line, Sample }
import ./plan { Plan }
import ./settings { Settings }
import ./weights { Count, Weight }
import ./work { Work }

// The fewest batches that come between trials.
const trial_gap = 16

// An item is typical if it's at most this many times as heavy as the mean of recent batches.
const typical_ratio = 3.5

// A trial differs from the batch before it by this many times the noise, as a share of each. That's
// about twice what a line needs in order to be trusted.
const trial_step = 20.0

// The most that a trial differs by, as a share of the items, before it's rounded up to a whole one.
const largest_step = 0.5

// The most items in a trial that follows a batch that's mostly one item. Those behind it may be far
// lighter, and a batch of them shows the overhead without being made as heavy. It may always go on
// to the item that takes it past the plan, since it would be no trial without that one.
const lone_trial_items = 8

// Each case holds the most that the trial may weigh. A pair is the larger trial that follows a
// batch that's mostly one item, or that holds no more than the fewest.
type Trial = larger(Size) | pair(Size) | smaller(Size)

pub type Timings {
  history: History = History.new(),
  pub readonly plan: Plan? = none,

  // At first all of the time is put down to weight, which errs toward small batches.
  fitted_overhead: F64 = 0.0,

  // Whether the cost has predicted a batch of a new weight, and every batch since.
  is_confirmed: Bool = false,

  // The trial that the latest timings call for, and how many batches have to be offered first.
  trial: Trial? = none,
  pub readonly trial_wait: Size = 0,

  // How many more batches a smaller trial may be kept for, while the items are too heavy for it.
  trial_patience: Size = 0,
}
  claim @plan is not none or @trial is none

pub fn Timings.new() -> Timings { Timings {} }

// Returns the most that a batch should weigh with one more item, given the count and the weight of
// those that it holds so far. It's none if that takes a timing, and there hasn't been one.
pub fn Timings.limit(self, settings: Settings, count: Int = 1, held: Size = 0) -> Size? {
  if count < settings.fewest { return Size.largest() }

  planned = try @planned(settings, count)
  match @due_trial() {
    some(:larger(weight)) => max(weight, planned)
    some(:pair(weight)) => if count < @most_in_pair(settings) or held <= planned {
      max(weight, planned)
    } else {
      planned
    }
    some(:smaller(weight)) => weight
    none => planned
  }
}

// Where the fewest is above 1, a pair has room for the extra items, and for half as many again.
fn Timings.most_in_pair(self, settings: Settings) -> Int {
  lone_trial_items + (settings.fewest - 1) * 3 / 2
}

// Returns the most weight that the timings vouch for, in a batch that holds this many items so far.
pub fn Timings.reach_for(self, settings: Settings, count: Int) -> Weight {
  if count < settings.fewest { return Size.largest() }

  plan = @plan else return Size.largest()

  // Where items that are too large are much of each batch, it couldn't grow without room for them.
  // But they vouch for no time, so that room only lets the count double.
  if count < 2 * plan.latest.count { max(plan.reach, plan.latest.weight) } else { plan.reach }
}

// Returns the brake on a batch that holds this many items so far. A trial has its own limit.
pub fn Timings.brake_for(self, settings: Settings, count: Int) -> Brake? {
  if count < settings.fewest or @due_trial() is not none { return none }
  plan = try @plan
  Brake { agreed_weight: plan.agreed_weight, brisk_weight: plan.brisk_weight }
}

// One quick answer can make items look free. So however fast the caller lets batches grow, they at
// most double the weight that the timings vouch for, unless more is safe.
fn Timings.planned(self, settings: Settings, count: Int) -> Size? {
  plan = try @plan
  min(plan.cost.weight_for(settings.target), max(2 * @reach_for(settings, count), plan.safe_weight))
}

fn Timings.due_trial(self) -> Trial? {
  if @trial_wait == 0 { @trial } else { none }
}

// Trials are spaced as they're offered and not as they're timed, or one would be repeated while it
// was out, and after each time that it failed. size_limit is the most that the ceiling allows.
pub fn Timings.record_offered(
  edit self,
  settings: Settings,
  count: Count,
  weight: Weight,
  is_growing: Bool,
  size_limit: Size = Size.largest(),
) {
  is_trial = match @due_trial() {
    // It stays due until the growth rule, the ceiling and the queue allow it. A batch that's only
    // heavy for holding the fewest items isn't one.
    some(:larger(_) | :pair(_)) => count > settings.fewest
      and @planned(settings, count - 1) is some(planned)
      and weight > planned
    // The fewest items go even if they're too heavy for it. That's only the trial if there was room
    // for another, since repeating it would then keep batches from growing.
    some(:smaller(limit)) => weight <= limit
      or (@planned(settings, count) is some(planned)
        and weight + weight / count <= min(planned, size_limit))
    none => false
  }

  // Batches that are growing don't count, or smaller trials could outpace a low growth factor.
  if is_trial {
    @trial_wait = trial_gap
  } else if @trial_wait > 0 and not is_growing {
    @trial_wait -= 1
  }
}

// can_grow says whether the receiver's limits leave room for a batch with one more item.
pub fn Timings.record(
  edit self,
  settings: Settings,
  work: Work,
  can_grow: Bool,
  elapsed: Duration,
) {
  // A clock that was set back says nothing about the batch.
  if elapsed < 0s { return }

  latest = Sample { weight: F64(work.timed_weight), seconds: elapsed.float_seconds() }
  @is_confirmed = @plan?.cost is some(known)
    and known.predicts(latest)
    and (@is_confirmed or is_new_weight(latest.weight, @history.recent()))

  if @history.record(latest, @fitted_overhead) is :sped_up { @fitted_overhead = 0.0 }

  fit = Fit.of(@history, @fitted_overhead, @is_confirmed, work, settings)
  Fit { line, is_trusted, cost, .. } = fit
  @fitted_overhead = fit.overhead

  // Older timings may be from before the receiver changed.
  if not fit.needs_older_timings { @history.keep_last(recent_count) }

  @plan = Plan.of(fit, @history, work, settings.target)

  // If the fewest items were too heavy for a smaller trial, they leave it to lighter ones behind.
  if @due_trial() is some(:smaller(limit))
      and work.weight > limit
      and work.count <= settings.fewest
      and @trial_patience > 0 {
    @trial_patience -= 1
    return
  }

  // Items that go alone, or nearly, set their own weights, as do batches of the fewest. So a line
  // through them may only show timings that swing in step. A rare heavy item is no reason for a
  // trial, which would be heavier still.
  is_alone = (work.weight < 2 * work.heaviest or work.count <= settings.fewest)
    and latest.weight <= typical_ratio * line.mean_weight
  trial = if is_trusted and not is_alone {
    none
  } else {
    @choose_trial(settings, cost, line, latest, work, can_grow)
  }

  if @keeps_pair_over(trial, cost.weight_for(settings.target)) { return }
  @trial = trial
  @trial_patience = if work.count > settings.fewest { trial_gap / 2 } else { 0 }
}

// Says whether a pair that's due should stay in place of this trial. The growth rule may only allow
// it just after a heavy item. With several batches out, a light one can be reported at that point
// every time, and mustn't call it off.
fn Timings.keeps_pair_over(self, trial: Trial?, planned: Size) -> Bool {
  some(:pair(due)) = @due_trial() else return false
  match trial {
    some(:pair(weight) | :larger(weight)) => due > max(weight, planned)
    some(:smaller(_)) => false
    none => due > planned
  }
}

// Returns a batch that would show the overhead, if there's reason to doubt it and the plan would
// otherwise repeat the latest batch. One item that takes 0.6s of a 1s target looks like all that
// fits, though nearly all of that time may be overhead.
fn Timings.choose_trial(
  self,
  settings: Settings,
  cost: Cost,
  line: Line,
  latest: Sample,
  work: Work,
  can_grow: Bool,
) -> Trial? {
  planned = cost.weight_for(settings.target)
  noise = line.noise_at_least(@history.least_noise())
  share = min(trial_step * noise / line.mean_seconds, largest_step)

  // A batch is measured in its heaviest items, since it may take one of those to change it. If the
  // weights come in a pattern, a step of an average item can make no difference every time.
  heaviest = F64(work.heaviest)
  count = F64(work.weight) / heaviest
  is_mostly_one = count < 2.0
  step = (count * share / float_slack).ceil()

  // Such a batch is repeated even if the plan is far below it.
  is_least = is_mostly_one or work.count <= settings.fewest

  // Giving up on the target would confirm itself, since equal batches never show that the overhead
  // has dropped. These batches are late already, so their trial is a smaller one. But one that's
  // mostly a single item can hardly shrink, and nor can one that's near the fewest, so it grows if
  // it can.
  is_late = misses(cost.overhead_seconds, settings.target)
  smaller = room_for(if is_mostly_one { count - step } else { max(count - step, 1.0) }, heaviest)
  can_shrink = not is_least and work.least_weight <= smaller
  if is_late and (can_shrink or not can_grow) { return :smaller(min(smaller, planned)) }

  // A batch with items that are too large can be both early and over the plan.
  spare = F64(planned) - F64(work.weight)
  is_repeat = spare < heaviest and (spare >= 0.0 or is_least or work.has_oversized())
  was_tried = @history.recent().any(sample => sample.weight > (count + step - 0.5) * heaviest)
  if not is_repeat or was_tried { return none }

  // Batches of several items that meet the target are the right size, whatever the overhead is.
  // Their trial only corrects the cost, so it waits until the smallest step will do.
  is_early = max(line.mean_seconds, latest.seconds) + noise < settings.target.float_seconds()
  is_exact = not @history.is_rounded and line.noise <= tolerance * line.mean_seconds
  if is_least or is_late or is_early or (is_exact and not @is_confirmed) {
    room = room_for(count + step, heaviest)
    if is_least { :pair(room) } else { :larger(room) }
  } else {
    none
  }
}

// The extra half is for items that are a little heavier than the last ones.
fn room_for(items: F64, item_weight: F64) -> Size {
  ((items + 0.5) * item_weight).to_int_clamped(0, Size.largest())
}

// Says whether a weight is at least the smallest trial's step from that of every sample.
fn is_new_weight(weight: F64, samples: [Sample]) -> Bool {
  smallest_step = trial_step * tolerance / float_slack
  samples.all(sample => (weight - sample.weight).abs() >= smallest_step * sample.weight)
}
