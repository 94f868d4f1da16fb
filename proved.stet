// The promises about whole imports. Each function is named for one, and its claim is that promise.
// This file is only here for its proofs, and users can't import it.

part proofs/any_import

import ./batchtuner { Batch, ItemCount, ItemReason, ItemResult, Options, Outcome, Tries, Tuner }
import ./marks
import ./refusals { ItemId, Refusal, Refusals }
import ./weights { Weight }

// After any calls, with any number of batches out, every item has been accepted, rejected or taken
// back, exactly once.
pub fn every_item_is_settled_once(setup: Setup, calls: [Call]) -> History {
  claim every item: Int {
    copies_of(item, result.settled) + copies_of(item, result.taken_back)
      == Int(0 <= item < result.added)
  }

  Import.after(setup, calls).give_up()
}

// An item that has been accepted or rejected is never offered again.
pub fn settled_items_are_never_offered(setup: Setup, calls: [Call]) -> (History, Sent?) {
  claim if result is (seen, some(batch)) {
    every item in batch.items { not seen.settled.has(item) }
  }

  batch_after(setup, calls)
}

// No refused batch is offered again whole, since any batch with one of its items is shorter.
pub fn refused_batches_are_never_offered_whole(setup: Setup, calls: [Call]) -> (History, Sent?) {
  claim if result is (seen, some(batch)) {
    every refused in seen.ever_refused {
      every item in batch.items {
        if refused.items.has(item) { batch.items.size < refused.items.size }
      }
    }
  }

  batch_after(setup, calls)
}

// The ceiling is one less than the lightest refusal that counts, or none if none does.
pub fn ceiling_follows_the_refusals(setup: Setup, calls: [Call]) -> (History, Size?) {
  spec seen = result.0
  claim every refused in seen.refused {
    if seen.counts(refused) { result.1 is some(highest) and highest < refused.weight }
  }

  claim if result.1 is some(highest) {
    any refused in seen.refused { seen.counts(refused) and highest == refused.weight - 1 }
  }

  run = Import.after(setup, calls)
  ceiling = run.tuner.size_ceiling()
  proof ceiling_agrees(run.tuner.refusals(), run.seen)
  (run.give_up(), ceiling)
}

// No batch of several items is as heavy as a refusal that counts.
pub fn batches_stay_under_the_refusals(setup: Setup, calls: [Call]) -> (History, Sent?) {
  claim if result is (seen, some(batch)) and batch.items.size > 1 {
    every refused in seen.refused {
      if seen.counts(refused) { batch.weight < refused.weight }
    }
  }

  batch_after(setup, calls)
}

pub fn no_batch_holds_more_than_the_most(setup: Setup, calls: [Call]) -> Sent? {
  claim if result is some(batch) and setup.max_items is some(most) { batch.items.size <= most }

  batch_after(setup, calls).1
}

// Of any 17 batches in a row, at most one holds both more than the fewest items, and more weight
// than the cost said would meet the target.
pub fn larger_trials_are_rare(setup: Setup, calls: [Call]) -> Bool {
  claim result

  var tuner = setup.tuner(), out = List<Batch<Int>>()
  var since_trial = 16, are_rare = true
  for call in calls {
    invariant 0 <= since_trial <= 16 and since_trial + tuner.trial_wait() >= 16

    match call {
      :add(item, weight) => tuner.add(item, weight)
      :take_batch => {
        planned =
          tuner.cost().map(cost => cost.weight_for(setup.options.target)) else Size.largest()
        batch = tuner.next_batch() else continue
        is_trial = batch.items.size > setup.min_items and batch.weight > planned
        if is_trial and since_trial < 16 { are_rare = false }
        since_trial = if is_trial { 0 } else { min(since_trial + 1, 16) }
        out.push(batch)
      }
      :report(pick, outcome) => if pick < out.size { _ = tuner.report(out.remove(pick), outcome) }
      :report_items(pick, elapsed, results) => if pick < out.size {
        match tuner.report_items(out.remove(pick), elapsed, results) {
          :settled(_, _) => {}
          :wrong_count(batch) => out.push(batch)
        }
      }
      :forget_ceiling => tuner.forget_size_ceiling()
    }
  }

  for batch in take out { _ = tuner.report(batch, :try_again) }
  _ = tuner.into_waiting()
  are_rare
}

// If items of one weight are each accepted after any time at all, no batch stops short of the
// fewest while more are waiting.
pub fn only_the_last_batch_is_short(
  setup: Setup,
  count: Size,
  weight: Weight,
  timings: [Duration],
) -> Bool {
  require setup.min_items * weight <= Size.largest()
  claim result

  var tuner = setup.tuner(), are_full = true
  for item in 0..count { tuner.add(item, weight) }

  for elapsed in timings {
    invariant batchtuner.is_unhindered(tuner, weight) or tuner.waiting().is_empty()

    spec before = tuner
    batch = tuner.next_batch() else break
    if batch.items.size < setup.min_items and tuner.waiting_count() > 0 {
      proof batchtuner.has_room_for_the_fewest(before, weight, batch.items.size + 1)
      are_full = false
    }

    proof batchtuner.weigh_front(before, weight, batch.items.size)
    prove tuner.waiting().is_empty() or batch.weight >= setup.min_items * weight
    _ = tuner.report(batch, :accepted(elapsed))
  }

  _ = tuner.into_waiting()
  are_full
}

// has_full_batch is true exactly when the next batch would leave something waiting.
pub fn full_batches_are_foretold(edit tuner: Tuner<Int>, outcome: Outcome) -> Bool {
  claim result

  spec before = tuner
  was_full = tuner.has_full_batch()
  batch = tuner.next_batch() else return not was_full
  is_any_left = tuner.waiting_count() > 0

  // The batch couldn't hold one more item, so it couldn't have held the whole queue.
  prove if is_any_left { was_full } by { batchtuner.longer_is_no_easier(before, batch.items.size) }
  _ = tuner.report(batch, outcome)
  was_full == is_any_left
}

// If batches go one at a time, and each is accepted or refused, the import ends with every item
// settled once, in order.
pub fn import_ends_in_order(edit tuner: Tuner<Int>) -> List<Int> {
  claim terminates
  claim result == (old tuner).waiting()

  var settled = List<Int>()
  loop {
    invariant settled + tuner.waiting() == (old tuner).waiting()
    decreases (tuner.waiting().size, tuner.max_count_at(0))

    batch = tuner.next_batch() else return settled
    outcome: Outcome = match Receiver.send(batch.items) {
      :accepted(elapsed) => :accepted(elapsed)
      :too_large => :too_large
      :bad_content => :bad_content
    }

    match tuner.report(batch, outcome) {
      :accepted(items) => settled.append(items)
      :rejected(item, _) => settled.push(item)
      :requeued => {}
    }
  }
}

// The rest of this file has the terms that the promises are stated in.

pub type Verdict = accepted(Duration) | too_large | bad_content

// Stands for any receiver at all that accepts or refuses each batch.
pub port Receiver {
  send(items: [Int]) -> Verdict
}

// The number picks one of the batches that are out.
pub type Call =
  | add(Int, Size)
  | take_batch
  | report(Size, Outcome)
  | report_items(Size, Duration, List<ItemResult>)
  | forget_ceiling

// All that a caller can choose when making a tuner.
pub data Setup { options: Options, max_tries: Tries?, min_items: ItemCount, max_items: ItemCount? }
  where min_items <= (max_items else min_items)

fn Setup.tuner(self) -> Tuner<Int> { Tuner<Int>.new(@options, @max_tries, @min_items, @max_items) }

pub data Sent { weight: Weight, items: List<Int> }

// What a caller has seen of an import, whose items are numbered from 0 as they're added.
pub data History {
  added: Int = 0,
  settled: List<Int> = [],  // Each item that a report handed back, as accepted or rejected.
  taken_back: List<Int> = [],
  oversized: Set<Int> = Set(),  // The items that were rejected as too large.

  // The batches that were refused as too large and split, since the ceiling was last cleared.
  refused: List<Sent> = [],

  // The same, but none is ever taken out.
  ever_refused: List<Sent> = [],
}

// A refusal counts unless it held an item that has been rejected as too large.
pub spec fn History.counts(self, refused: Sent) -> Bool {
  every item in refused.items { not @oversized.has(item) }
}

pub spec fn copies_of(item: Int, items: [Int]) -> Int { items.count(each => each == item) }

// Makes any calls, and returns what the caller had seen by then, and the batch that came next. What
// holds of that batch holds of every batch, since any calls may come before it.
fn batch_after(setup: Setup, calls: [Call]) -> (History, Sent?) {
  var run = Import.after(setup, calls)
  batch = run.take_next()
  proof out_is_unsettled(run.tuner, run.out, run.seen)
  (run.give_up(), batch)
}
