// How the growth rule treats items of unequal weight.

import ./helpers/mix { Mix }
import ./helpers/simulator { Import }

// The tests above excuse a batch that the growth rule held back, so they'd miss a rule that
// stalled.
test "at a factor of 2, no weights keep batches from growing" (mix: Mix) {
  var run = Import(mix.weights(), first_weight: 1)
  run.send(25, (_, _) => :accepted(0s))
  expect run.taken[24].weight >= min(30 * (run.weights.max() else never), run.most_waiting)
  run.stop()
}

// Rule 8 in NOTES.md excuses this. The 500 is more than 1.5 times 301, so it goes alone, and
// all three are more than 1.5 times 500.
test "below a factor of 2, the growth rule can hold unequal items to a few" {
  var run = Import([500, 200, 101], first_weight: 1, factor: 1.5)
  run.send(100, (_, _) => :accepted(0s))
  expect run.taken.chunks(2).all(two => two[0].weight == 500 and two[1].weight == 301)
  run.stop()
}
