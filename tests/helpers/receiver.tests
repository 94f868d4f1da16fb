// A simulated receiver, whose time is an overhead plus a cost for each unit of weight.

import batchtuner { ItemCount, Outcome }

// It refuses a batch that weighs more than the limit.
pub data Receiver { overhead: Duration, seconds_per_unit: F64, limit: Size = Size.largest() }

// per_item is what an item that weighs 1 takes.
pub fn Receiver.new(overhead: Duration, per_item: Duration = 1ms) -> Receiver {
  Receiver { overhead, seconds_per_unit: per_item.float_seconds() }
}

// One item meets a target of 1s, and a pair misses it.
pub const slow_items = Receiver(0s, 600ms)

pub fn Receiver.time_for(self, weight: Size) -> Duration {
  seconds = @overhead.float_seconds() + F64(weight) * @seconds_per_unit
  Duration.from_float_seconds(seconds) else panic("it's finite")
}

pub fn Receiver.answer(self, weight: Size) -> Outcome {
  if weight > @limit { :too_large } else { :accepted(@time_for(weight)) }
}

// Returns the weight that the rules on time call for, with a target of 1s.
pub fn Receiver.suitable_weight(self) -> F64 {
  overhead = @overhead.float_seconds()
  (if overhead < 1.0 { 1.0 - overhead } else { overhead / 4.0 }) / @seconds_per_unit
}

// The same as a count of items that weigh 1. The fraction that's added makes up for a float's
// error.
pub fn Receiver.suitable_size(self, fewest: ItemCount = 1) -> Size {
  size = (@suitable_weight() + 1e-9).floor().to_int() else panic("items take some time")
  max(size, fewest)
}
