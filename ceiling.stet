// Searches for the receiver's size limit, which lies between the heaviest batch that it accepted
// and the lightest refusal that still counts.

must only panic explicitly

import ./refusals { ItemId, Refusals }
import ./weights { Weight }

// Each probe that fails wastes an upload, so the search stops within 1/16 of the limit.
const precision = 16

pub type Ceiling {
  pub readonly refusals: Refusals = Refusals.new(),

  // One less than the lightest refusal. It's kept here, since it's read for every item.
  highest: Size? = none,

  known_to_fit: Size = 0,

  // What was known to fit before the refusals that could still be lifted.
  used_to_fit: Size = 0,
} where highest is none or highest is some(weight) and known_to_fit <= weight
  claim @highest == if @refusals.lightest() is some(lightest) { some(lightest.0 - 1) } else { none }

pub fn Ceiling.new() -> Ceiling { Ceiling {} }

// Returns the greatest weight that no refusal rules out, or none if no refusal counts.
pub fn Ceiling.weight(self) -> Size? { @highest }

// Returns the most that the next batch should weigh.
pub fn Ceiling.limit(self) -> Size {
  claim if @weight() is some(highest) { result <= highest }

  highest = @highest else return Size.largest()
  untried = highest - @known_to_fit
  if untried <= highest / precision { @known_to_fit } else { @known_to_fit + untried.ceil_div(2) }
}

// Records that the receiver dealt with a batch of this weight.
pub fn Ceiling.record_fit(edit self, weight: Weight) {
  claim identical(@refusals, old @refusals) and @weight() == (old self).weight()

  // A batch can get through above the ceiling, if weights are only estimates. The refusal stands.
  if @highest is some(highest) and weight > highest { return }
  @known_to_fit = max(@known_to_fit, weight)
}

pub fn Ceiling.record_too_large(edit self, weight: Weight, items: [ItemId]) {
  require items.size >= 1
  claim @refusals.follows_refusal(old @refusals, weight, items)
  claim @weight() == min(weight - 1, (old self).weight() else Size.largest())

  @used_to_fit = if @refusals.is_any_open() {
    max(@used_to_fit, @known_to_fit)
  } else {
    @known_to_fit
  }

  @refusals.record(weight, items)

  // If a weight that used to fit no longer does, the limit has moved, and may be anywhere below.
  if weight <= @known_to_fit { @known_to_fit = 0 }
  @highest = min(@highest else Size.largest(), weight - 1)
}

// Records the items that one report rejected as too large, and those that it settled in any other
// way, which leave the ceiling where it is.
pub fn Ceiling.record_settled(edit self, oversized: [ItemId], others: [ItemId]) {
  claim @refusals.follows_results(old @refusals, oversized, oversized + others)
  claim if oversized.is_empty() { @differs_only_in_refusals(old self) }

  for at, item in oversized {
    invariant @refusals.follows_results(old @refusals, oversized[..at], oversized[..at])

    @lift(item)
  }

  for at, item in others {
    invariant @refusals.follows_results(old @refusals, oversized, oversized + others[..at])

    @refusals.settle(item)
  }
}

// Lifts every refusal that held an oversized item.
fn Ceiling.lift(edit self, item: ItemId) {
  claim @refusals.follows_lifting(old @refusals, item)

  @refusals.lift(item)
  @highest = @refusals.lightest().map(((weight, _)) => weight - 1)

  // The limit hadn't moved after all, so it needn't be searched for again.
  if @used_to_fit <= (@highest else Size.largest()) {
    @known_to_fit = max(@known_to_fit, @used_to_fit)
  }
}

// Whether the ceiling, and all that the search for the limit has found, are as they were.
pub spec fn Ceiling.differs_only_in_refusals(self, before: Ceiling) -> Bool {
  @highest == before.highest
    and @known_to_fit == before.known_to_fit
    and @used_to_fit == before.used_to_fit
}
