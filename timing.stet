// Learns from how long batches take. Each timing goes into the history, the cost is fitted again,
// and the fit gives a plan for the next batch and the next trial.

must only panic explicitly

import ./fit { Fit }
import ./history { History, recent_count }
import ./line { Sample }
import ./plan { Plan }
import ./settings { Settings }
import ./trials { Trials, choose_trial, is_new_weight }
import ./work { Work }

pub type Timings {
  history: History = History.new(),
  pub readonly plan: Plan? = none,

  // At first all of the time is put down to weight, which errs toward small batches.
  fitted_overhead: F64 = 0.0,

  // Whether the cost has predicted a batch of a new weight, and every batch since.
  is_confirmed: Bool = false,

  pub readonly trials: Trials = Trials.new(),
}
  claim @plan is not none or @trials.next is none

pub fn Timings.new() -> Timings { Timings {} }

pub fn Timings.record_offered(edit self, is_trial: Bool, is_growing: Bool) {
  @trials.record_offered(is_trial, is_growing)
}

// can_grow says whether the receiver's limits leave room for a batch with one more item.
pub fn Timings.record(edit self, settings: Settings, work: Work, can_grow: Bool) {
  // A clock that was set back says nothing about the batch.
  if work.elapsed < 0s { return }

  latest = work.sample()
  @is_confirmed = @is_confirmed_by(latest)
  if @history.record(latest, @fitted_overhead) is :sped_up { @fitted_overhead = 0.0 }

  fit = Fit.of(@history, @fitted_overhead, @is_confirmed, work, settings)
  @fitted_overhead = fit.overhead

  // Older timings may be from before the receiver changed.
  if not fit.needs_older_timings { @history.keep_last(recent_count) }

  plan = Plan.of(fit, @history, work, settings.target)
  @plan = plan
  trial = choose_trial(fit, @history, work, can_grow, settings)
  @trials.schedule(trial, work, settings.fewest, planned: plan.target_weight)
}

// Says whether the cost still stands confirmed, given a timing that isn't in the history yet.
fn Timings.is_confirmed_by(self, latest: Sample) -> Bool {
  @plan is some(plan)
    and plan.cost.predicts(latest)
    and (@is_confirmed or is_new_weight(latest.weight, @history.recent()))
}
