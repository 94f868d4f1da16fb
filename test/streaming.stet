// Streams two million items with eight batches out, through a receiver with a size limit. One item
// in 100 is oversized and another is bad, so refusals never stop coming. Then it takes every batch
// at once, so that tens of thousands of refusals could each still be lifted.

import batchtuner { Batch, Options, Outcome, Tuner }

const item_count = 2_000_000
const limit = 20_000

fn is_oversized(item: Int) -> Bool { item % 100 == 17 }

fn send(items: [Int], weight: Size) -> Outcome {
  if weight > limit or items.any(is_oversized) { return :too_large }
  if items.any(item => item % 100 == 71) { return :bad_content }
  :accepted(100ms + weight * 1us)
}

fn import_with(out_count: Size, first_weight: Size) {
  var tuner = Tuner<Int>.new(Options { target: 1s, first_weight })
  var out = Deque<Batch<Int>>(), added = 0, accepted = 0, requests = 0
  loop {
    while out.size < out_count {
      while added < item_count and not tuner.has_full_batch() {
        tuner.add(added, 1 + added * 7919 % 1000)
        added += 1
      }

      out.push_back(tuner.next_batch() else break)
    }

    batch = out.pop_front() else break
    requests += 1
    outcome = send(batch.items, batch.weight)
    if tuner.report(batch, outcome) is :accepted(items) { accepted += items.size }
  }

  // None is left, but the compiler can't see that.
  for batch in take out.into_list() { _ = tuner.report(batch, :try_again) }
  ceiling = tuner.size_ceiling() else Size.largest()
  Console.print("{accepted} items in {requests} requests, with a ceiling of {ceiling}")
  if not tuner.into_waiting().is_empty() { panic("items were left waiting") }
  if accepted != item_count / 100 * 98 { panic("the wrong items were accepted") }
  if ceiling < limit { panic("oversized items left the ceiling too low") }
}

fn main() {
  import_with(out_count: 8, first_weight: 1)
  import_with(out_count: 50_000, first_weight: limit + 1000)
}
