// Programs that set neither limit on the count of items have to go on getting the same batches. The
// digest here was taken before there were any such limits.

import batchtuner { Batch, Factor, ItemResult, Options, Tuner }
import random

const factors: List<Factor> = [1.1, 1.5, 2, 10]

// Returns the size of each batch, in an import whose every detail comes from the seed.
fn sizes_for(seed: u8) -> List<Size> {
  var rng = random.new(seed)
  weights = List.filled_by(1 + rng.below(5), _ => Size(1 + rng.below([1, 10, 1000][rng.below(3)])))
  mean_weight = weights.sum() / weights.size
  workers = [1, 1, 2, 5][rng.below(4)]
  jitter = [0, 0, 5, 30][rng.below(4)]
  limit = [10 * mean_weight, Size.largest(), Size.largest()][rng.below(3)]
  growth_factor = factors[rng.below(factors.size)]
  options = Options { target: 1s, first_weight: 1 + rng.below(20 * mean_weight), growth_factor }

  var tuner = Tuner<Int>.new(options), out = List<Batch<Int>>(), sizes = List<Size>()
  var added = 0, overhead = 0s, per_item = 0s
  for number in 0..240 {
    if number % 60 == 0 {
      overhead = rng.below(2000) * 1ms
      per_item = (3 + rng.below([20, 200, 1500][rng.below(3)])) * 1ms
    }

    while out.size < workers {
      while not tuner.has_full_batch() and tuner.waiting_count() < 1000 {
        tuner.add(added, weights[added % weights.size])
        added += 1
      }

      out.push(tuner.next_batch() else panic("items are waiting"))
    }

    batch = out.remove(0)
    sizes.push(batch.items.size)
    percent = 100 - jitter + rng.below(2 * jitter + 1)
    elapsed = (overhead + batch.weight * per_item / mean_weight) * percent / 100
    match rng.below(40) {
      _ if batch.weight > limit => _ = tuner.report(batch, :too_large)
      0 => _ = tuner.report(batch, :bad_content)
      1 => _ = tuner.report(batch, :accepted(elapsed + 10s))
      2 => {
        results = batch.items.map(_ => ItemResult.all[rng.below(ItemResult.all.size)])
        if tuner.report_items(batch, elapsed, results) is :wrong_count(_) {
          panic("each item has a result")
        }
      }
      else => _ = tuner.report(batch, :accepted(elapsed))
    }
  }

  for batch in take out { _ = tuner.report(batch, :try_again) }
  _ = tuner.into_waiting()
  sizes
}

test "with neither limit, batches are what they were before there were limits" {
  var digest = 0
  for seed in 0..200 {
    for size in sizes_for(u8(seed)) { digest = (digest * 1009 + size) % 1_000_000_007 }
  }

  expect digest == 88_052_282
}
