// That a healthy receiver isn't sent batches that are far too large, judged only by what a user of
// the package can see.

import batchtuner { Batch, Factor, ItemCount, Options, Tuner, Weight }

// An import of items that weigh 1, with a full batch always waiting.
data Import {
  target: Duration = 1s,
  first_weight: Weight = 10,
  growth_factor: Factor = 2,
  min_items: ItemCount = 1,
  workers: Int = 1,
}

// The size of each batch, and the time that was reported for it.
data Sent { sizes: List<Size> = [], times: List<Duration> = [] }

// This is far more than any test allows, and keeps a runaway from filling the memory.
const most_waiting = 100_000

// Keeps a batch out for each worker, and accepts the oldest. time_of gets the batch's number, from
// 1, and its size.
fn Import.send(self, batches: Size, time_of: fn(Int, Size) -> Duration) -> Sent {
  options = Options { target: @target, first_weight: @first_weight, growth_factor: @growth_factor }
  var tuner = Tuner<Int>.new(options, min_items: @min_items)
  var out = List<Batch<Int>>(), sent = Sent {}
  for number in 1..=batches {
    while out.size < @workers {
      while not tuner.has_full_batch() and tuner.waiting_count() < most_waiting { tuner.add(0) }
      out.push(tuner.next_batch() else panic("items are waiting"))
    }

    batch = out.remove(0)
    elapsed = time_of(number, batch.items.size)
    sent.sizes.push(batch.items.size)
    sent.times.push(elapsed)
    _ = tuner.report(batch, :accepted(elapsed))
  }

  for batch in take out { _ = tuner.report(batch, :try_again) }
  _ = tuner.into_waiting()
  sent
}

// These return what was seen of this batch and the later ones.
fn Sent.sizes_from(self, number: Int) -> [Size] { @sizes[number - 1..] }

fn Sent.times_from(self, number: Int) -> [Duration] { @times[number - 1..] }

test "batches head back to the size that suits after a short slow spell" {
  (last, delay): (Int, Duration) = each((46, 30s), (45, 10s))
  sent = Import {}.send(140, (number, size) => {
    100ms + size * 5ms + if 41 <= number <= last { delay } else { 0s }
  })

  expect sent.times_from(last + 1).all(time => time <= 3s)
  expect sent.sizes_from(107).all(size => 171 <= size <= 189)
}

test "batches head back to the size that suits when the overhead stops missing the target" {
  (min_items, last, overhead): (ItemCount, Int, Duration) = each((1, 57, 3s), (400, 75, 1500ms))
  sent = Import { first_weight: 1, min_items }.send(last + 81, (number, size) => {
    size * 1ms + if number <= last { overhead } else { 100ms }
  })

  expect sent.sizes_from(last + 1).all(size => size <= 2700)
  expect sent.sizes_from(last + 61).all(size => 855 <= size <= 945)
}
