// Imports two million items, of which one in 100,000 is bad, through a receiver with a size limit.

import batchtuner { Options, Outcome, Tuner }

const item_count = 2_000_000

fn is_bad(item: Int) -> Bool { item % 100_000 == 54_321 }

fn send(items: [Int], weight: Size) -> Outcome {
  if weight > 5_000_000 { return :too_large }
  if items.any(is_bad) { return :bad_content }
  :accepted(100ms + weight * 1us / 10)
}

fn main() {
  var tuner = Tuner<Int>.new(Options { target: 1s, first_weight: 1 })
  for item in 0..item_count { tuner.add(item, 1 + item * 7919 % 1000) }

  var next = 0, requests = 0
  while tuner.next_batch() is some(batch) {
    requests += 1
    outcome = send(batch.items, batch.weight)
    match tuner.report(batch, outcome) {
      :accepted(items) => for item in items {
        if item != next or is_bad(item) { panic("the wrong item was accepted") }
        next += 1
      }
      :rejected(item, _) => {
        if item != next or not is_bad(item) { panic("the wrong item was rejected") }
        next += 1
      }
      :requeued => {}
    }
  }

  Console.print("{next} items in {requests} requests")
  if not tuner.into_waiting().is_empty() { panic("items were left waiting") }
  if next != item_count { panic("items were lost") }

  // It takes 200 full batches. Each of the 20 bad items adds about three requests for each of its
  // 14 halvings: one refused, one accepted, and one to grow back.
  if requests > 200 + 20 * 3 * 14 { panic("that took too many requests") }
}
