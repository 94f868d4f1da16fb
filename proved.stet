// Rules about whole imports. This file is only here for its proofs, and users can't import it.

import ./batchtuner { Batch, Options, Outcome, Tuner }
import ./refusals { ItemId, Refusal, Refusals }
import ./weights { Weight }

pub type Verdict = accepted(Duration) | too_large | bad_content

// Stands for any receiver at all that accepts or refuses each batch.
pub port Receiver {
  send(items: [Int]) -> Verdict
}

// Sends batches one at a time, and returns the items as they're accepted or rejected.
pub fn settle_all(edit tuner: Tuner<Int>) -> List<Int> {
  claim terminates
  claim result == (old tuner).waiting()

  var settled = List<Int>()
  loop {
    invariant settled + tuner.waiting() == (old tuner).waiting()
    decreases (tuner.waiting().size, tuner.max_count_at(0))

    batch = tuner.next_batch() else return settled
    outcome: Outcome = match Receiver.send(batch.items) {
      :accepted(elapsed) => :accepted(elapsed)
      :too_large => :too_large
      :bad_content => :bad_content
    }

    match tuner.report(batch, outcome) {
      :accepted(items) => settled.append(items)
      :rejected(item, _) => settled.push(item)
      :requeued => {}
    }
  }
}

// Returns whether has_full_batch foretold that the next batch would leave something waiting.
pub fn foretells_a_full_batch(edit tuner: Tuner<Int>, outcome: Outcome) -> Bool {
  claim result

  spec before = tuner
  was_full = tuner.has_full_batch()
  batch = tuner.next_batch() else return not was_full
  is_any_left = tuner.waiting_count() > 0

  // The batch couldn't hold one more item, so it couldn't have held the whole queue.
  prove if is_any_left { was_full } by { batchtuner.longer_is_no_easier(before, batch.items.size) }
  _ = tuner.report(batch, outcome)
  was_full == is_any_left
}

// The number picks one of the batches that are out.
pub type Call = add(Int, Size) | take_batch | report(Size, Outcome) | forget_ceiling

// Makes any calls, with any number of batches out. Returns whether two of any 17 batches in a row
// each held several items that the cost said were too heavy for the target.
pub fn offers_trials_close_together(options: Options, calls: [Call]) -> Bool {
  claim not result

  var tuner = Tuner<Int>.new(options), out = List<Batch<Int>>()
  var since_trial = 16, is_close = false
  for call in calls {
    invariant 0 <= since_trial <= 16 and since_trial + tuner.trial_wait() >= 16

    match call {
      :add(item, weight) => tuner.add(item, weight)
      :take_batch => {
        planned = tuner.cost().map(cost => cost.weight_for(options.target)) else Size.largest()
        batch = tuner.next_batch() else continue
        is_trial = batch.items.size > 1 and batch.weight > planned
        if is_trial and since_trial < 16 { is_close = true }
        since_trial = if is_trial { 0 } else { min(since_trial + 1, 16) }
        out.push(batch)
      }
      :report(pick, outcome) => if pick < out.size { _ = tuner.report(out.remove(pick), outcome) }
      :forget_ceiling => tuner.forget_size_ceiling()
    }
  }

  for batch in take out { _ = tuner.report(batch, :try_again) }
  _ = tuner.into_waiting()
  is_close
}

pub data Refused { weight: Weight, items: List<Int> }

// What a caller has seen of an import, whose items are numbered from 0 as they're added.
pub data History {
  added: Int = 0,
  settled: Set<Int> = Set(),
  oversized: Set<Int> = Set(),  // The items that were rejected as too large.

  // The batches that were refused as too large and split, since the ceiling was last cleared.
  refused: List<Refused> = [],

  // The same, but none is ever taken out.
  ever_refused: List<Refused> = [],
}

// A refusal counts unless it held an item that has been rejected as too large.
pub spec fn History.counts(self, refused: Refused) -> Bool {
  every item in refused.items { not @oversized.has(item) }
}

// Makes any calls, with any number of batches out. Returns what it saw, and the ceiling at the end.
pub fn ceiling_after(options: Options, calls: [Call]) -> (History, Size?) {
  spec history = result.0

  // The ceiling is one less than the lightest refusal that counts, or none if none does.
  claim every refused in history.refused {
    if history.counts(refused) { result.1 is some(highest) and highest < refused.weight }
  }

  claim if result.1 is some(highest) {
    any refused in history.refused { history.counts(refused) and highest == refused.weight - 1 }
  }

  var tuner = Tuner<Int>.new(options), out = List<Batch<Int>>(), seen = History {}
  for call in calls {
    // Each of the calls below needs these, and keeps them.
    invariant is_tracked(tuner, out, seen) and agrees(tuner.refusals(), seen)
    invariant stay_halved(tuner, out, seen)

    match call {
      :add(_, weight) => add_next(edit tuner, out, edit seen, weight)
      :take_batch => take_next(edit tuner, edit out, seen)
      :report(pick, outcome) => if pick < out.size {
        report_one(edit tuner, edit out, edit seen, pick, outcome)
      }
      :forget_ceiling => {
        tuner.forget_size_ceiling()
        seen.refused.clear()
      }
    }
  }

  ceiling = tuner.size_ceiling()
  proof ceiling_agrees(tuner.refusals(), seen)
  for batch in take out { _ = tuner.report(batch, :try_again) }
  _ = tuner.into_waiting()
  (seen, ceiling)
}

fn add_next(edit tuner: Tuner<Int>, out: [Batch<Int>], edit seen: History, weight: Size) {
  proved require is_tracked(tuner, out, seen) and agrees(tuner.refusals(), seen)
  proved require stay_halved(tuner, out, seen)
  claim is_tracked(tuner, out, seen) and agrees(tuner.refusals(), seen)
  claim stay_halved(tuner, out, seen)

  tuner.add(seen.added, weight)
  seen.added += 1
}

fn take_next(edit tuner: Tuner<Int>, edit out: List<Batch<Int>>, seen: History) {
  proved require is_tracked(tuner, out, seen) and agrees(tuner.refusals(), seen)
  proved require stay_halved(tuner, out, seen)
  claim is_tracked(tuner, out, seen) and agrees(tuner.refusals(), seen)

  // No batch of several items is as heavy as a refusal that counts.
  claim every batch in out[(old out).size..] {
    every refused in seen.refused {
      if seen.counts(refused) and batch.items.size > 1 { batch.weight < refused.weight }
    }
  }

  // No refused batch is offered again whole, since any batch with one of its items is shorter.
  claim stay_halved(tuner, out, seen)

  batch = tuner.next_batch() else return
  proof ceiling_agrees(tuner.refusals(), seen)
  out.push(batch)
}

fn report_one(
  edit tuner: Tuner<Int>,
  edit out: List<Batch<Int>>,
  edit seen: History,
  pick: Size,
  outcome: Outcome,
) {
  proved require pick < out.size
  proved require is_tracked(tuner, out, seen) and agrees(tuner.refusals(), seen)
  proved require stay_halved(tuner, out, seen)
  claim is_tracked(tuner, out, seen) and agrees(tuner.refusals(), seen)
  claim stay_halved(tuner, out, seen)

  batch = out.remove(pick)
  sent = Refused { weight: batch.weight, items: batch.items }
  prove every item in sent.items { not seen.settled.has(item) }
  prove every item in sent.items { item < seen.added }
  proof are_apart(sent.items, tuner.waiting(), out)
  prove every item in tuner.waiting() { not sent.items.has(item) }
  prove every other in out {
    every item in other.items { not sent.items.has(item) }
  }

  spec before = tuner
  match tuner.report(batch, outcome) {
    :accepted(items) => seen.settled.extend(items)
    :rejected(item, reason) => {
      seen.settled.add(item)
      if reason is :too_large { seen.oversized.add(item) }
    }
    :requeued => {
      prove every at, item in tuner.waiting() {
        if at < sent.items.size {
          item == sent.items[at] and tuner.max_count_at(at) == (sent.items.size + 1) / 2
        } else {
          item == before.waiting()[at - sent.items.size]
            and tuner.max_count_at(at) == before.max_count_at(at - sent.items.size)
        }
      }

      prove stay_halved(tuner, out, seen)
      if outcome is :too_large {
        seen.refused.push(sent)
        seen.ever_refused.push(sent)
      }
    }
  }
}

// Whether each item is its own id, and is in just one place: waiting, out or settled.
spec fn is_tracked(tuner: Tuner<Int>, out: [Batch<Int>], seen: History) -> Bool {
  batchtuner.has_ids_for_items(tuner, seen.added)
    and (every batch in out { batch.items == batch.ids() })
    and every item: Int {
      times(tuner.waiting(), item)
          + out.sum(batch => times(batch.items, item))
          + Int(seen.settled.has(item))
        <= Int(item < seen.added)
    }
}

// Whether each item that was in a refused batch is in a shorter one, or is waiting for one.
spec fn stay_halved(tuner: Tuner<Int>, out: [Batch<Int>], seen: History) -> Bool {
  every refused in seen.ever_refused {
    (every item in refused.items { item < seen.added })
      and (every batch in out {
        every item in batch.items {
          if refused.items.has(item) { batch.items.size < refused.items.size }
        }
      })
      and every at, item in tuner.waiting() {
        if refused.items.has(item) { tuner.max_count_at(at) < refused.items.size }
      }
  }
}

// Items that are each in just one place aren't waiting or in another batch.
proof fn are_apart(items: [Int], waiting: [Int], out: [Batch<Int>]) {
  require every item: Int {
    times(waiting, item) + times(items, item) + out.sum(batch => times(batch.items, item)) <= 1
  }

  claim every item in waiting { not items.has(item) }
  claim every batch in out {
    every item in batch.items { not items.has(item) }
  }

  prove every item in items { times(items, item) >= 1 }
  prove every item in items { times(waiting, item) == 0 }
  prove every item in items { out.sum(batch => times(batch.items, item)) == 0 }
  prove every item in items {
    every batch in out { times(batch.items, item) == 0 }
  }
}

spec fn times(items: [Int], item: Int) -> Int { items.count(each => each == item) }

// Whether the tuner's refusals are those of the history.
spec fn agrees(kept: Refusals, seen: History) -> Bool {
  kept.recorded == seen.refused.size
    and (every item in seen.oversized { seen.settled.has(item) })
    and (every refusal: Refusal {
      kept.counts(refusal)
        == (seen.refused.get(refusal.1) is some(refused)
          and refused.weight == refusal.0
          and seen.counts(refused))
    })
    and every refusal: Refusal, item: ItemId {
      if kept.counts(refusal) {
        kept.holds(refusal, item)
          == (seen.refused.get(refusal.1) is some(refused)
            and refused.items.has(item)
            and not seen.settled.has(item))
      }
    }
}

proof fn ceiling_agrees(kept: Refusals, seen: History) {
  require agrees(kept, seen)
  claim every refused in seen.refused {
    if seen.counts(refused) {
      kept.lightest() is some(lightest) and lightest.0 <= refused.weight
    }
  }

  claim if kept.lightest() is some(lightest) {
    any refused in seen.refused { seen.counts(refused) and lightest.0 == refused.weight }
  }

  prove every at in 0..seen.refused.size {
    kept.counts((seen.refused[at].weight, at)) == seen.counts(seen.refused[at])
  }
}
