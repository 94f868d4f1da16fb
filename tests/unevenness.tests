// The ways in which the tests make a receiver's timings uneven.

pub type Unevenness = alternating | cycling | creeping | scattered | either_extreme

// Returns how far a batch's timing is off, from -1 to 1.
pub fn Unevenness.swing(self, number: Int, chance: F64) -> F64 {
  match self {
    :alternating => F64(number % 2 * 2 - 1)
    :cycling => F64(number % 3 - 1)
    :creeping => F64(number % 7 - 3) / 3.0
    :scattered => 2.0 * chance - 1.0
    :either_extreme => if chance < 0.5 { -1.0 } else { 1.0 }
  }
}

pub type Percent = Int where 0 <= it <= 35
