// Learns from how long batches take. Each timing goes into the history, the cost is fitted again,
// and the fit gives a plan for the next batch and the next trial.

must only panic explicitly

import ./fit { Fit }
import ./growth { Brake }
import ./history { History, recent_count }
import ./line { Sample }
import ./plan { Plan }
import ./settings { Settings }
import ./trials { Trials, choose_trial, is_new_weight }
import ./weights { Count, Weight }
import ./work { Work }

// The most items in a trial that follows a batch that's mostly one item. Those behind it may be far
// lighter, and a batch of them shows the overhead without being made as heavy. It may always go on
// to the item that takes it past the plan, since it would be no trial without that one.
const lone_trial_items = 8

pub type Timings {
  history: History = History.new(),
  pub readonly plan: Plan? = none,

  // At first all of the time is put down to weight, which errs toward small batches.
  fitted_overhead: F64 = 0.0,

  // Whether the cost has predicted a batch of a new weight, and every batch since.
  is_confirmed: Bool = false,

  pub readonly trials: Trials = Trials.new(),
}
  claim @plan is not none or @trials.next is none

pub fn Timings.new() -> Timings { Timings {} }

// Returns the most that a batch should weigh with one more item, given the count and the weight of
// those that it holds so far. It's none if that takes a timing, and there hasn't been one.
pub fn Timings.limit(self, settings: Settings, count: Int = 1, held: Size = 0) -> Size? {
  if count < settings.fewest { return Size.largest() }

  planned = try @planned(settings, count)
  match @trials.due() {
    some(:larger(weight)) => max(weight, planned)
    some(:pair(weight)) => if count < @most_in_pair(settings) or held <= planned {
      max(weight, planned)
    } else {
      planned
    }
    some(:smaller(weight)) => weight
    none => planned
  }
}

// Where the fewest is above 1, a pair has room for the extra items, and for half as many again.
fn Timings.most_in_pair(self, settings: Settings) -> Int {
  lone_trial_items + (settings.fewest - 1) * 3 / 2
}

// Returns the most weight that the timings vouch for, in a batch that holds this many items so far.
pub fn Timings.reach_for(self, settings: Settings, count: Int) -> Weight {
  if count < settings.fewest { return Size.largest() }

  plan = @plan else return Size.largest()

  // Where items that are too large are much of each batch, it couldn't grow without room for them.
  // But they vouch for no time, so that room only lets the count double.
  if count < 2 * plan.latest.count { max(plan.reach, plan.latest.weight) } else { plan.reach }
}

// Returns the brake on a batch that holds this many items so far. A trial has its own limit.
pub fn Timings.brake_for(self, settings: Settings, count: Int) -> Brake? {
  if count < settings.fewest or @trials.due() is not none { return none }
  plan = try @plan
  Brake { agreed_weight: plan.agreed_weight, brisk_weight: plan.brisk_weight }
}

// One quick answer can make items look free. So however fast the caller lets batches grow, they at
// most double the weight that the timings vouch for, unless more is safe.
fn Timings.planned(self, settings: Settings, count: Int) -> Size? {
  plan = try @plan
  min(plan.cost.weight_for(settings.target), max(2 * @reach_for(settings, count), plan.safe_weight))
}

// size_limit is the most that the ceiling allows.
pub fn Timings.record_offered(
  edit self,
  settings: Settings,
  count: Count,
  weight: Weight,
  is_growing: Bool,
  size_limit: Size = Size.largest(),
) {
  is_trial = match @trials.due() {
    // It stays due until the growth rule, the ceiling and the queue allow it. A batch that's only
    // heavy for holding the fewest items isn't one.
    some(:larger(_) | :pair(_)) => count > settings.fewest
      and @planned(settings, count - 1) is some(planned)
      and weight > planned
    // The fewest items go even if they're too heavy for it. That's only the trial if there was room
    // for another, since repeating it would then keep batches from growing.
    some(:smaller(limit)) => weight <= limit
      or (@planned(settings, count) is some(planned)
        and weight + weight / count <= min(planned, size_limit))
    none => false
  }

  @trials.record_offered(is_trial, is_growing)
}

// can_grow says whether the receiver's limits leave room for a batch with one more item.
pub fn Timings.record(
  edit self,
  settings: Settings,
  work: Work,
  can_grow: Bool,
  elapsed: Duration,
) {
  // A clock that was set back says nothing about the batch.
  if elapsed < 0s { return }

  latest = Sample { weight: F64(work.timed_weight), seconds: elapsed.float_seconds() }
  @is_confirmed = @is_confirmed_by(latest)
  if @history.record(latest, @fitted_overhead) is :sped_up { @fitted_overhead = 0.0 }

  fit = Fit.of(@history, @fitted_overhead, @is_confirmed, work, settings)
  @fitted_overhead = fit.overhead

  // Older timings may be from before the receiver changed.
  if not fit.needs_older_timings { @history.keep_last(recent_count) }

  @plan = Plan.of(fit, @history, work, settings.target)
  trial = choose_trial(fit, @history, work, can_grow, settings)
  @trials.schedule(trial, work, settings.fewest, planned: fit.cost.weight_for(settings.target))
}

// Says whether the cost still stands confirmed, given a timing that isn't in the history yet.
fn Timings.is_confirmed_by(self, latest: Sample) -> Bool {
  @plan is some(plan)
    and plan.cost.predicts(latest)
    and (@is_confirmed or is_new_weight(latest.weight, @history.recent()))
}
