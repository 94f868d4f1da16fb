// The ways in which the tests make a receiver's timings uneven.

import random

pub type Unevenness = alternating | cycling | creeping | scattered | either_extreme

// Returns how far a batch's timing is off, from -1 to 1.
pub fn Unevenness.swing(self, number: Int, chance: F64) -> F64 {
  match self {
    :alternating => F64(number % 2 * 2 - 1)
    :cycling => F64(number % 3 - 1)
    :creeping => F64(number % 7 - 3) / 3.0
    :scattered => 2.0 * chance - 1.0
    :either_extreme => if chance < 0.5 { -1.0 } else { 1.0 }
  }
}

pub type Percent = Int where 0 <= it <= 35
pub type SlightPercent = Int where 0 <= it <= 10

// Puts each timing off by up to this percentage.
pub type Jitter { kind: Unevenness, percent: Percent, rng: random.Rng }

pub fn Jitter.new(kind: Unevenness, percent: Percent, seed: u8 = 0) -> Jitter {
  Jitter { kind, percent, rng: random.new(seed) }
}

// Returns what's reported for the batch with this number, if it would otherwise take this long.
pub fn Jitter.apply(edit self, number: Int, time: Duration) -> Duration {
  share = 1.0 + F64(@percent) / 100.0 * @kind.swing(number, @rng.float())
  Duration.from_float_seconds(time.float_seconds() * share) else panic("it's finite")
}
