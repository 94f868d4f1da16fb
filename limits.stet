// Says what stops a batch. The tuner fills one from the front of its queue, until Limits.stop_for
// gives a reason to leave the next item out. A batch's first item always goes in.

must only panic explicitly

import ./growth { Growth, Offer }
import ./plan { Plan }
import ./settings { Settings }
import ./trials { Trial }
import ./weights { Count, Weight }

// The most items in a trial that follows a batch that's mostly one item. Those behind it may be far
// lighter, and a batch of them shows the overhead without being made as heavy. It may always go on
// to the item that takes it past the plan, since it would be no trial without that one.
const lone_trial_items = 8

// All that decides the size of the next batch, besides its items.
pub data Limits {
  settings: Settings,
  size_limit: Size,  // The most that the ceiling, and the search under it, allow.
  growth: Growth,
  plan: Plan?,  // There's none until a batch has been timed.
  due_trial: Trial?,
}

pub type Stop =
  | halving           // An item was in a batch that was halved.
  | most              // It holds the most items.
  | size_limit        // The receiver may refuse it as too large.
  | ahead_of_reports  // It's past the factor times the heaviest that has been accepted.
  | time              // It would outweigh the first weight, the plan or a trial.
  | ahead_of_timings  // It's past the factor times what the timings vouch for.
  | brake             // The cost may be out of date, so it can't grow so fast.
  | growth            // It would break the growth rule.

// Returns why an item can't join a batch that so far is `held`, or none if it can. max_count is the
// least that halving allows any of them. This is inline, so that has_full_batch, which is called
// for every item, needn't copy the limits.
pub inline fn Limits.stop_for(self, held: Offer, item_weight: Weight, max_count: Count) -> Stop? {
  weight = held.weight + item_weight
  if held.count >= max_count { return :halving }
  if held.count >= @settings.most { return :most }
  if weight > @size_limit { return :size_limit }

  // Without this, taking ten batches at once could double the weight ten times before any was
  // reported.
  if @growth.heaviest_accepted is some(heaviest) and @growth.outgrows(held.weight, heaviest) {
    return :ahead_of_reports
  }

  // Time alone never stops a batch short of the fewest.
  if held.count >= @settings.fewest {
    if weight > @weight_in_time(held.count, held.weight) { return :time }
    if @growth.outgrows(held.weight, @reach(held.count)) { return :ahead_of_timings }
    if @is_braked(held.weight) { return :brake }
  }

  // This comes last, since growth is only saved up where nothing else stops the batch.
  if not @growth.has_room(held, item_weight) { return :growth }
  none
}

// Returns the most that a batch should weigh with one more item, given the count and the weight of
// those that it holds so far.
pub fn Limits.weight_in_time(self, count: Int, held: Size) -> Size {
  claim if @plan is none { result == @settings.first_weight }

  planned = @planned(count) else return @settings.first_weight
  match @due_trial {
    none => planned
    some(:smaller(weight)) => weight
    some(:larger(weight)) => max(weight, planned)
    some(:pair(weight)) => if count < @most_in_pair() or held <= planned {
      max(weight, planned)
    } else {
      planned
    }
  }
}

// One quick answer can make items look free. So however fast the caller lets batches grow, they at
// most double the weight that the timings vouch for, unless more is safe.
pub fn Limits.planned(self, count: Int) -> Size? {
  plan = try @plan
  min(plan.target_weight, max(2 * @reach(count), plan.safe_weight))
}

// Where the fewest is above 1, a pair has room for the extra items, and for half as many again.
fn Limits.most_in_pair(self) -> Int { lone_trial_items + (@settings.fewest - 1) * 3 / 2 }

// Returns the most weight that the timings vouch for, in a batch that holds this many items so far.
pub fn Limits.reach(self, count: Int) -> Weight {
  plan = @plan else return Size.largest()

  // Where items that are too large are much of each batch, it couldn't grow without room for them.
  // But they vouch for no time, so that room only lets the count double.
  if count < 2 * plan.latest.count { max(plan.reach, plan.latest.weight) } else { plan.reach }
}

// Says whether the plan stops the growth of a batch that weighs this much so far. It never stops
// one short of the batch before, and lets in the item that takes one past its limit. Otherwise a
// misleading timing, or weights that come in a pattern, could keep batches small for good.
pub fn Limits.is_braked(self, held: Size) -> Bool {
  claim if @plan is none { not result }

  // A trial has its own limit.
  if @due_trial is not none { return false }
  plan = @plan else return false
  previous = @growth.previous else return false

  // A gentle step only gains the lighter of the last two weights. That keeps the two batches that
  // follow any other within three times its weight.
  gentle_weight = previous.weight + min(previous.weight, @growth.earlier_weight)
  held >= max(previous.weight, plan.agreed_weight) or held >= max(gentle_weight, plan.brisk_weight)
}

// Says whether a batch that was cut to these limits is the trial that was due.
pub fn Limits.is_trial(self, batch: Offer) -> Bool {
  match @due_trial {
    none => false
    // It stays due until the growth rule, the ceiling and the queue allow it. A batch that's only
    // heavy for holding the fewest items isn't one.
    some(:larger(_) | :pair(_)) => batch.count > @settings.fewest
      and @planned(batch.count - 1) is some(planned)
      and batch.weight > planned
    // The fewest items go even if they're too heavy for it. That's only the trial if there was room
    // for another, since repeating it would then keep batches from growing.
    some(:smaller(limit)) => batch.weight <= limit or @has_room_for_another(batch)
  }
}

// Says whether the plan and the size limit had room for one more item of the batch's mean weight.
fn Limits.has_room_for_another(self, batch: Offer) -> Bool {
  // The reach doesn't apply to a batch that's short of the fewest.
  planned = if batch.count < @settings.fewest {
    @plan?.target_weight
  } else {
    @planned(batch.count)
  }

  planned is some(room) and batch.weight + batch.weight / batch.count <= min(room, @size_limit)
}
