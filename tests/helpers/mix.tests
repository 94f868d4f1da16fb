// Items that differ in weight, as they do when they're weighed in bytes.

import batchtuner { Weight }
import random
import ./ranges { ItemMs, OverheadMs }
import ./receiver { Receiver }

pub type Bytes = Int where 1 <= it <= 1000
pub type Pattern = List<Bytes> where 1 <= it.size <= 8

// Weights that repeat are the hard case, since they can give the same batch again and again.
pub type Mix =
  | repeating(Pattern)
  | scattered(u8)          // From 1 to 1000, mostly light. The number is a seed.
  | rare_heavy(u8, Bytes)  // This many items of 1, and then one of this weight.

pub fn Mix.weights(self) -> List<Weight> {
  match self {
    :repeating(pattern) => pattern.map(bytes => Weight(bytes))
    :scattered(seed) => {
      var rng = random.new(seed)
      List.filled_by(1009, _ => Weight((1000.0).pow(rng.float()).to_int_clamped(1, 1000)))
    }
    :rare_heavy(gap, bytes) => List.filled(gap, Weight(1)) + [Weight(bytes)]
  }
}

// Returns a receiver for these items. per_item is what one of the mean weight takes.
pub fn Mix.receiver(self, overhead: OverheadMs, per_item: ItemMs) -> Receiver {
  weights = @weights()
  mean_weight = F64(weights.sum()) / F64(weights.size)
  Receiver { overhead: overhead * 1ms, seconds_per_unit: F64(per_item) / 1000.0 / mean_weight }
}
