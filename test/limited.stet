// Streams two million items, light and heavy by turns, within limits on the count of items. The
// heavy ones are so slow that the fewest are late.

import batchtuner { ItemCount, Options, Tuner }

const item_count = 2_000_000

// Each item is at most twice as heavy as those before it, so growth never stops a batch.
const weights: List<Size> = [1, 2, 4, 8, 16, 32, 64, 32, 16, 8, 4, 2]

fn import_with(min_items: ItemCount, max_items: ItemCount, most_requests: Int) {
  options = Options { target: 1s, first_weight: 1 }
  var tuner = Tuner<Int>.new(options, min_items: min_items, max_items: max_items)
  var added = 0, accepted = 0, requests = 0
  loop {
    while added < item_count and not tuner.has_full_batch() {
      tuner.add(added, weights[added / 100_000 % weights.size])
      added += 1
    }

    batch = tuner.next_batch() else break
    requests += 1
    if batch.items.size > max_items { panic("a batch held more than the most") }
    if batch.items.size < min_items and tuner.waiting_count() > 0 {
      panic("a batch stopped short of the fewest")
    }

    elapsed = 100ms + batch.weight * 200us
    if tuner.report(batch, :accepted(elapsed)) is :accepted(items) { accepted += items.size }
  }

  Console.print("{accepted} items in {requests} requests")
  if not tuner.into_waiting().is_empty() { panic("items were left waiting") }
  if accepted != item_count { panic("items were lost") }
  if requests > most_requests { panic("that took too many requests") }
}

fn main() {
  // Batches of the sizes that suit would take 6,268 requests.
  import_with(min_items: 200, max_items: 500, most_requests: 6400)
  import_with(min_items: item_count, max_items: Size.largest(), most_requests: 1)
}
