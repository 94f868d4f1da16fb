// Streams two million items with eight batches out, through a receiver that answers item by item.
// It refuses a whole batch that's over its limit, or that holds a huge item with others, so
// refusals never stop coming. Then the same items go as one batch.

import batchtuner { Batch, ItemReason, ItemResult, Options, Tuner }

const item_count = 2_000_000
const limit = 20_000

fn is_huge(item: Int) -> Bool { item % 1000 == 500 }

// Returns the reason that the item should be rejected for in the end, if any.
fn fault_of(item: Int) -> ItemReason? {
  if is_huge(item) { return :too_large }
  match item % 100 {
    17 => :too_large
    43 => :out_of_tries
    71 => :bad_content
    else => none
  }
}

fn result_for(item: Int, request: Int) -> ItemResult {
  match fault_of(item) {
    some(:too_large) => :too_large
    some(:bad_content) => :bad_content
    some(:out_of_tries) => :try_again
    none => if (item + request) % 23 == 0 { :skipped } else { :accepted }
  }
}

fn import_with(first_weight: Size, has_limits: Bool) {
  var tuner = Tuner<Int>.new(Options { target: 1s, first_weight }, max_tries: 3)
  var out = Deque<Batch<Int>>(), added = 0, settled = 0, requests = 0
  loop {
    while out.size < 8 {
      while added < item_count and not tuner.has_full_batch() {
        tuner.add(added, 1 + added * 7919 % 1000)
        added += 1
      }

      out.push_back(tuner.next_batch() else break)
    }

    batch = out.pop_front() else break
    requests += 1
    if has_limits and batch.items.size > 1 and (batch.weight > limit or batch.items.any(is_huge)) {
      _ = tuner.report(batch, :too_large)
      continue
    }

    results = batch.items.map(item => result_for(item, requests))
    elapsed = 100ms + batch.weight * 1us / 1000
    match tuner.report_items(batch, elapsed, results) {
      :settled(accepted, rejected) => {
        if accepted.any(item => fault_of(item) is not none) { panic("a bad item was accepted") }
        if rejected.any(((item, reason)) => fault_of(item) != reason) { panic("a reason is wrong") }
        settled += accepted.size + rejected.size
      }
      :wrong_count(_) => panic("each item has a result")
    }
  }

  // None is left, but the compiler can't see that.
  for batch in take out.into_list() { _ = tuner.report(batch, :try_again) }
  ceiling = tuner.size_ceiling() else Size.largest()
  Console.print("{settled} items in {requests} requests, with a ceiling of {ceiling}")
  if not tuner.into_waiting().is_empty() { panic("items were left waiting") }
  if settled != item_count { panic("items were lost or repeated") }
  if ceiling < limit { panic("oversized items left the ceiling too low") }
}

fn main() {
  import_with(first_weight: 1, has_limits: true)
  import_with(first_weight: Size.largest(), has_limits: false)
}
