// Limits how fast batches grow.
//
// A batch may weigh the factor times the one that was offered before it. But items can't be
// divided, so by that rule alone a factor of 1.5 would never get from one item to two. Growth that
// a batch had no way to use is therefore saved up, and can pay for one extra item in a batch that
// would otherwise gain none.

must only panic explicitly

import ./weights { Count, Weight }

// A factor of 1 or less would never let batches recover from being split.
pub type Factor = Decimal(2) where it > 1

pub data Offer { count: Count, weight: Weight }

pub type Growth {
  pub readonly factor: Factor,
  pub readonly previous: Offer? = none,
  pub readonly saved_hundredths: Int = 0,
  pub readonly heaviest_accepted: Weight? = none,

  // The weight of the last batch that didn't weigh the same as the previous one.
  pub readonly earlier_weight: Weight = Size.largest(),
} where saved_hundredths >= 0

pub fn Growth.new(factor: Factor) -> Growth { Growth { factor } }

// Returns a weight times the factor, in hundredths.
fn Growth.grown(self, weight: Weight) -> i128 { i128(weight) * @factor.units }

// Says whether an item may join a batch that so far is `batch`.
pub fn Growth.has_room(self, batch: Offer, item_weight: Weight) -> Bool {
  previous = @previous else return true
  allowed = @grown(previous.weight)
  wanted = hundredths(batch.weight) + hundredths(item_weight)
  if wanted <= allowed { return true }

  batch.count <= previous.count
    and hundredths(batch.weight) <= allowed
    and wanted <= allowed + @saved_hundredths
}

// Says whether a weight is over the factor times another.
pub fn Growth.outgrows(self, weight: Weight, other: Weight) -> Bool {
  hundredths(weight) > @grown(other)
}

// left_out is the weight of the next item, if it was only left out for lack of room to grow.
pub fn Growth.record_offered(edit self, batch: Offer, left_out: Weight?) {
  @saved_hundredths = if @previous is some(previous) and left_out is some(item_weight) {
    unused = @grown(previous.weight) + @saved_hundredths - hundredths(batch.weight)

    // A single item can overdraw its allowance, and savings never buy more than one item.
    Int(unused.clamp(0, hundredths(item_weight)))
  } else {
    0
  }

  if @previous is some(previous) and previous.weight != batch.weight {
    @earlier_weight = previous.weight
  }

  @previous = batch
}

pub fn Growth.record_accepted(edit self, weight: Weight) {
  @heaviest_accepted = max(@heaviest_accepted else weight, weight)
}

// A weight times a Factor is exact in hundredths of a unit.
fn hundredths(weight: Weight) -> i128 { i128(weight) * 100 }

// The rule that claims are written in, for a batch that comes next.
pub spec fn Growth.permits(self, count: Int, weight: Int, last_item_weight: Int) -> Bool {
  previous = @previous else return true
  allowed = previous.weight * @factor.units
  is_paid_from_savings = count <= previous.count + 1
    and 100 * (weight - last_item_weight) <= allowed
    and 100 * weight <= allowed + @saved_hundredths

  count == 1 or 100 * weight <= allowed or is_paid_from_savings
}

// Whether a batch stops at the item that takes it past the factor times the heaviest accepted, or
// times the reach of the timings.
pub spec fn Growth.keeps_near_reports(
  self,
  weight: Int,
  last_item_weight: Int,
  reach: Int,
) -> Bool {
  heaviest = @heaviest_accepted else return true
  100 * (weight - last_item_weight) <= min(heaviest, reach) * @factor.units
}

// Whether this is what follows `before` once a batch has been offered. Only growth that the batch
// left unused is saved.
pub spec fn Growth.follows(self, before: Growth, count: Int, weight: Int) -> Bool {
  allowed = if before.previous is some(previous) {
    previous.weight * before.factor.units
  } else {
    0
  }

  (@previous is some(offer) and offer.count == count and offer.weight == weight)
    and @factor == before.factor
    and @saved_hundredths <= max(allowed + before.saved_hundredths - 100 * weight, 0)
}
