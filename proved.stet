// Rules about whole imports. This file is only here for its proofs, and users can't import it.

import ./batchtuner { Batch, ItemCount, ItemReason, ItemResult, Options, Outcome, Tries, Tuner }
import ./marks
import ./refusals { ItemId, Refusal, Refusals }
import ./weights { Weight }

pub type Verdict = accepted(Duration) | too_large | bad_content

// Stands for any receiver at all that accepts or refuses each batch.
pub port Receiver {
  send(items: [Int]) -> Verdict
}

// Sends batches one at a time, and returns the items as they're accepted or rejected.
pub fn settle_all(edit tuner: Tuner<Int>) -> List<Int> {
  claim terminates
  claim result == (old tuner).waiting()

  var settled = List<Int>()
  loop {
    invariant settled + tuner.waiting() == (old tuner).waiting()
    decreases (tuner.waiting().size, tuner.max_count_at(0))

    batch = tuner.next_batch() else return settled
    outcome: Outcome = match Receiver.send(batch.items) {
      :accepted(elapsed) => :accepted(elapsed)
      :too_large => :too_large
      :bad_content => :bad_content
    }

    match tuner.report(batch, outcome) {
      :accepted(items) => settled.append(items)
      :rejected(item, _) => settled.push(item)
      :requeued => {}
    }
  }
}

// Returns whether has_full_batch foretold that the next batch would leave something waiting.
pub fn foretells_a_full_batch(edit tuner: Tuner<Int>, outcome: Outcome) -> Bool {
  claim result

  spec before = tuner
  was_full = tuner.has_full_batch()
  batch = tuner.next_batch() else return not was_full
  is_any_left = tuner.waiting_count() > 0

  // The batch couldn't hold one more item, so it couldn't have held the whole queue.
  prove if is_any_left { was_full } by { batchtuner.longer_is_no_easier(before, batch.items.size) }
  _ = tuner.report(batch, outcome)
  was_full == is_any_left
}

// The number picks one of the batches that are out.
pub type Call =
  | add(Int, Size)
  | take_batch
  | report(Size, Outcome)
  | report_items(Size, Duration, List<ItemResult>)
  | forget_ceiling

// All that a caller can choose when making a tuner.
pub data Setup { options: Options, max_tries: Tries?, min_items: ItemCount, max_items: ItemCount? }
  where min_items <= (max_items else min_items)

fn Setup.tuner(self) -> Tuner<Int> { Tuner<Int>.new(@options, @max_tries, @min_items, @max_items) }

pub data Offers {
  longest: Size = 0,

  // Whether two of any 17 batches in a row each held more than the fewest items, and more weight
  // than the cost said would meet the target.
  has_close_trials: Bool = false,
}

// Makes any calls, with any number of batches out, and returns what it saw of the batches.
pub fn offers_after(setup: Setup, calls: [Call]) -> Offers {
  claim not result.has_close_trials
  claim if setup.max_items is some(most) { result.longest <= most }

  var tuner = setup.tuner(), out = List<Batch<Int>>()
  var since_trial = 16, offers = Offers {}
  for call in calls {
    invariant 0 <= since_trial <= 16 and since_trial + tuner.trial_wait() >= 16

    match call {
      :add(item, weight) => tuner.add(item, weight)
      :take_batch => {
        planned =
          tuner.cost().map(cost => cost.weight_for(setup.options.target)) else Size.largest()
        batch = tuner.next_batch() else continue
        offers.longest = max(offers.longest, batch.items.size)
        is_trial = batch.items.size > setup.min_items and batch.weight > planned
        if is_trial and since_trial < 16 { offers.has_close_trials = true }
        since_trial = if is_trial { 0 } else { min(since_trial + 1, 16) }
        out.push(batch)
      }
      :report(pick, outcome) => if pick < out.size { _ = tuner.report(out.remove(pick), outcome) }
      :report_items(pick, elapsed, results) => if pick < out.size {
        match tuner.report_items(out.remove(pick), elapsed, results) {
          :settled(_, _) => {}
          :wrong_count(batch) => out.push(batch)
        }
      }
      :forget_ceiling => tuner.forget_size_ceiling()
    }
  }

  for batch in take out { _ = tuner.report(batch, :try_again) }
  _ = tuner.into_waiting()
  offers
}

// Imports items of one weight, whose batches are each accepted after any time at all. Returns
// whether one stopped short of the fewest, though more were waiting.
pub fn sends_a_tiny_batch(setup: Setup, count: Size, weight: Weight, timings: [Duration]) -> Bool {
  require setup.min_items * weight <= Size.largest()
  claim not result

  var tuner = setup.tuner(), is_tiny = false
  for item in 0..count {
    invariant batchtuner.is_unhindered(tuner, weight) and tuner.fewest() == setup.min_items

    tuner.add(item, weight)
  }

  for elapsed in timings {
    invariant batchtuner.is_unhindered(tuner, weight) or tuner.waiting().is_empty()

    spec before = tuner
    batch = tuner.next_batch() else break
    if batch.items.size < setup.min_items and tuner.waiting_count() > 0 {
      proof batchtuner.has_room_for_the_fewest(before, weight, batch.items.size + 1)
      is_tiny = true
    }

    proof batchtuner.weigh_front(before, weight, batch.items.size)
    prove tuner.waiting().is_empty() or batch.weight >= setup.min_items * weight
    _ = tuner.report(batch, :accepted(elapsed))
  }

  _ = tuner.into_waiting()
  is_tiny
}

pub data Refused { weight: Weight, items: List<Int> }

// What a caller has seen of an import, whose items are numbered from 0 as they're added.
pub data History {
  added: Int = 0,
  settled: List<Int> = [],  // Each item that a report handed back, as accepted or rejected.
  taken_back: List<Int> = [],
  oversized: Set<Int> = Set(),  // The items that were rejected as too large.

  // The batches that were refused as too large and split, since the ceiling was last cleared.
  refused: List<Refused> = [],

  // The same, but none is ever taken out.
  ever_refused: List<Refused> = [],
}

// A refusal counts unless it held an item that has been rejected as too large.
pub spec fn History.counts(self, refused: Refused) -> Bool {
  every item in refused.items { not @oversized.has(item) }
}

// Makes any calls, with any number of batches out, and then gives up. Returns what it saw, and the
// ceiling at the end.
pub fn ceiling_after(setup: Setup, calls: [Call]) -> (History, Size?) {
  spec history = result.0

  // Every item is accepted, rejected or taken back, exactly once.
  claim every item: Int {
    times(history.settled, item) + times(history.taken_back, item) == Int(0 <= item < history.added)
  }

  // The ceiling is one less than the lightest refusal that counts, or none if none does.
  claim every refused in history.refused {
    if history.counts(refused) { result.1 is some(highest) and highest < refused.weight }
  }

  claim if result.1 is some(highest) {
    any refused in history.refused { history.counts(refused) and highest == refused.weight - 1 }
  }

  var tuner = setup.tuner(), out = List<Batch<Int>>(), seen = History {}
  for call in calls {
    // Each of the calls below needs these, and keeps them.
    invariant is_tracked(tuner, out, seen) and agrees(tuner.refusals(), seen)
    invariant stay_halved(tuner, out, seen)

    match call {
      :add(_, weight) => add_next(edit tuner, out, edit seen, weight)
      :take_batch => take_next(edit tuner, edit out, seen)
      :report(pick, outcome) => if pick < out.size {
        report_one(edit tuner, edit out, edit seen, pick, outcome)
      }
      :report_items(pick, elapsed, results) => if pick < out.size {
        report_each(edit tuner, edit out, edit seen, pick, elapsed, results)
      }
      :forget_ceiling => {
        tuner.forget_size_ceiling()
        seen.refused.clear()
      }
    }
  }

  ceiling = tuner.size_ceiling()
  proof ceiling_agrees(tuner.refusals(), seen)
  seen.taken_back = give_up(tuner, out)
  (seen, ceiling)
}

// Ends an import early, and returns the items that weren't settled.
fn give_up(take tuner: Tuner<Int>, take out: List<Batch<Int>>) -> List<Int> {
  claim every item: Int {
    times(result, item)
      == times((old tuner).waiting(), item) + (old out).sum(batch => times(batch.items, item))
  }

  for batch in take out { _ = tuner.report(batch, :try_again) }

  tuner.into_waiting()
}

fn add_next(edit tuner: Tuner<Int>, out: [Batch<Int>], edit seen: History, weight: Size) {
  proved require is_tracked(tuner, out, seen) and agrees(tuner.refusals(), seen)
  proved require stay_halved(tuner, out, seen)
  claim is_tracked(tuner, out, seen) and agrees(tuner.refusals(), seen)
  claim stay_halved(tuner, out, seen)

  tuner.add(seen.added, weight)
  seen.added += 1
}

fn take_next(edit tuner: Tuner<Int>, edit out: List<Batch<Int>>, seen: History) {
  proved require is_tracked(tuner, out, seen) and agrees(tuner.refusals(), seen)
  proved require stay_halved(tuner, out, seen)
  claim is_tracked(tuner, out, seen) and agrees(tuner.refusals(), seen)

  // An item that has been accepted or rejected is never offered again.
  claim every batch in out {
    every item in batch.items { not seen.settled.has(item) }
  }

  // No batch of several items is as heavy as a refusal that counts.
  claim every batch in out[(old out).size..] {
    every refused in seen.refused {
      if seen.counts(refused) and batch.items.size > 1 { batch.weight < refused.weight }
    }
  }

  // No refused batch is offered again whole, since any batch with one of its items is shorter.
  claim stay_halved(tuner, out, seen)

  proof out_is_unsettled(tuner, out, seen)
  spec before = tuner
  batch = tuner.next_batch() else return
  proof ceiling_agrees(tuner.refusals(), seen)
  prove every at, tag in batch.item_tags() {
    tag.id == before.waiting()[at] and tag.max_count == before.max_count_at(at)
  }

  out.push(batch)
  proof out_is_unsettled(tuner, out, seen)
}

fn report_one(
  edit tuner: Tuner<Int>,
  edit out: List<Batch<Int>>,
  edit seen: History,
  pick: Size,
  outcome: Outcome,
) {
  proved require pick < out.size
  proved require is_tracked(tuner, out, seen) and agrees(tuner.refusals(), seen)
  proved require stay_halved(tuner, out, seen)
  claim is_tracked(tuner, out, seen) and agrees(tuner.refusals(), seen)
  claim stay_halved(tuner, out, seen)

  proof out_is_unsettled(tuner, out, seen)
  batch = out.remove(pick)
  sent = Refused { weight: batch.weight, items: batch.items }
  prove every item in sent.items { not seen.settled.has(item) }
  prove every item in sent.items { item < seen.added }
  proof are_apart(sent.items, tuner.waiting(), out)
  prove every item in tuner.waiting() { not sent.items.has(item) }
  prove every other in out {
    every item in other.items { not sent.items.has(item) }
  }

  spec before = tuner
  match tuner.report(batch, outcome) {
    :accepted(items) => seen.settled.extend(items)
    :rejected(item, reason) => {
      seen.settled.push(item)
      if reason is :too_large { seen.oversized.add(item) }
    }
    :requeued => {
      prove every at, item in tuner.waiting() {
        if at < sent.items.size {
          item == sent.items[at] and tuner.max_count_at(at) == (sent.items.size + 1) / 2
        } else {
          item == before.waiting()[at - sent.items.size]
            and tuner.max_count_at(at) == before.max_count_at(at - sent.items.size)
        }
      }

      prove stay_halved(tuner, out, seen)
      if outcome is :too_large {
        seen.refused.push(sent)
        seen.ever_refused.push(sent)
      }
    }
  }
}

fn report_each(
  edit tuner: Tuner<Int>,
  edit out: List<Batch<Int>>,
  edit seen: History,
  pick: Size,
  elapsed: Duration,
  results: [ItemResult],
) {
  proved require pick < out.size
  proved require is_tracked(tuner, out, seen) and agrees(tuner.refusals(), seen)
  proved require stay_halved(tuner, out, seen)
  claim is_tracked(tuner, out, seen) and agrees(tuner.refusals(), seen)
  claim stay_halved(tuner, out, seen)

  proof out_is_unsettled(tuner, out, seen)
  batch = out.remove(pick)
  spec sent = batch.items
  spec marked = marks.marks_of(batch.items, batch.item_tags(), results)
  spec back = marks.returning_of(marked, tuner.try_limit())
  spec before = tuner
  spec tags = batch.item_tags()
  prove every item in sent { not seen.settled.has(item) }
  prove every item in sent { item < seen.added }
  proof are_apart(sent, tuner.waiting(), out)
  prove every tag in batch.item_tags() { sent.size <= tag.max_count }

  match tuner.report_items(batch, elapsed, results) {
    :settled(accepted, rejected) => {
      spec limit = before.try_limit()
      prove every mark in marked { mark.item == mark.tag.id }
      prove marks.items_of(marked) == sent
      proof marks.each_has_one_fate(marked, limit)
      refused = rejected.map(each => each.0)
      oversized = rejected.filter(each => each.1 is :too_large).map(each => each.0)
      prove refused == marks.items_of(marks.rejected_of(marked, limit))
      proof ids_agree(marked, limit, accepted, rejected)
      prove every item: Int {
        times(accepted, item) + times(refused, item) + times(marks.items_of(back), item)
          == times(sent, item)
      }

      prove every item: Int {
        times(tuner.waiting(), item)
          == times(marks.items_of(back), item) + times(before.waiting(), item)
      }

      prove every mark in back { marked.has(mark) }
      prove every mark in back {
        sent.has(mark.item) and mark.item == mark.tag.id and tags.has(mark.tag)
      }

      prove every at, item in tuner.waiting() {
        if at < back.size {
          item == back[at].tag.id and tuner.max_count_at(at) <= back[at].tag.max_count
        } else {
          item == before.waiting()[at - back.size]
            and tuner.max_count_at(at) == before.max_count_at(at - back.size)
        }
      }

      prove batchtuner.has_ids_for_items(tuner, seen.added)
      prove stay_halved(tuner, out, seen)
      proof same_results(
        tuner.refusals(),
        before.refusals(),
        marks.oversized_ids(marked),
        marks.settled_ids(marked, limit),
        oversized,
        accepted + refused,
      )
      spec earlier = seen
      seen.settled.extend(accepted)
      seen.settled.extend(refused)
      seen.oversized.extend(oversized)
      prove every item: Int {
        times(seen.settled, item)
          == times(earlier.settled, item) + times(accepted, item) + times(refused, item)
      }

      prove every item in oversized { refused.has(item) }
      prove every item in refused { times(refused, item) >= 1 }
      prove every item in refused { times(sent, item) >= 1 }
      prove every item in oversized { sent.has(item) }
      prove every item: Int {
        seen.oversized.has(item) == (earlier.oversized.has(item) or oversized.has(item))
      }

      proof still_agrees(
        before.refusals(),
        earlier,
        tuner.refusals(),
        seen,
        oversized,
        accepted + refused,
      )
    }
    :wrong_count(same) => out.push(same)
  }
}

// Whether each item is its own id, and is in just one place: waiting, out or settled.
spec fn is_tracked(tuner: Tuner<Int>, out: [Batch<Int>], seen: History) -> Bool {
  batchtuner.has_ids_for_items(tuner, seen.added)
    and seen.added >= 0
    and (every batch in out { batch.items == batch.ids() })
    and every item: Int {
      times(tuner.waiting(), item)
          + out.sum(batch => times(batch.items, item))
          + times(seen.settled, item)
        == Int(0 <= item < seen.added)
    }
}

// Whether each item that was in a refused batch is in a shorter one, or is waiting for one.
spec fn stay_halved(tuner: Tuner<Int>, out: [Batch<Int>], seen: History) -> Bool {
  every refused in seen.ever_refused {
    (every item in refused.items { item < seen.added })
      and (every batch in out {
        every item in batch.items {
          if refused.items.has(item) { batch.items.size < refused.items.size }
        }
      })
      and (every batch in out {
        every tag in batch.item_tags() {
          if refused.items.has(tag.id) { tag.max_count < refused.items.size }
        }
      })
      and every at, item in tuner.waiting() {
        if refused.items.has(item) { tuner.max_count_at(at) < refused.items.size }
      }
  }
}

proof fn out_is_unsettled(tuner: Tuner<Int>, out: [Batch<Int>], seen: History) {
  require is_tracked(tuner, out, seen)
  claim every batch in out {
    every item in batch.items { item < seen.added and not seen.settled.has(item) }
  }

  prove every batch in out {
    every item in batch.items { times(batch.items, item) >= 1 }
  }
}

// Items that are each in just one place aren't waiting or in another batch.
proof fn are_apart(items: [Int], waiting: [Int], out: [Batch<Int>]) {
  require every item: Int {
    times(waiting, item) + times(items, item) + out.sum(batch => times(batch.items, item)) <= 1
  }

  claim every item in waiting { not items.has(item) }
  claim every batch in out {
    every item in batch.items { not items.has(item) }
  }

  prove every item in items { times(items, item) >= 1 }
  prove every item in items { times(waiting, item) == 0 }
  prove every item in items { out.sum(batch => times(batch.items, item)) == 0 }
  prove every item in items {
    every batch in out { times(batch.items, item) == 0 }
  }
}

// The items that a report hands back are those whose ids it gives the ceiling.
proof fn ids_agree(
  marked: [marks.Mark<Int>],
  limit: Tries?,
  accepted: [Int],
  rejected: [(Int, ItemReason)],
) {
  require every mark in marked { mark.item == mark.tag.id }
  require accepted == marks.items_of(marks.accepted_of(marked))
  require marks.are_rejected(rejected, marked, limit)
  claim every item: Int {
    rejected.filter(each => each.1 is :too_large).map(each => each.0).has(item)
      == marks.oversized_ids(marked).has(item)
  }

  claim every item: Int {
    (accepted.has(item) or rejected.map(each => each.0).has(item))
      == marks.settled_ids(marked, limit).has(item)
  }

  spec refused = marks.rejected_of(marked, limit)
  prove every mark in refused { marked.has(mark) and mark.rejection(limit) is not none }
  prove every mark in marked {
    if mark.rejection(limit) is not none { refused.has(mark) }
  }

  prove every at, each in rejected {
    each.0 == refused[at].tag.id and (each.1 is :too_large) == (refused[at].result is :too_large)
  }

  prove every mark in marked {
    if mark.result is :too_large { marks.oversized_ids(marked).has(mark.item) }
  }

  prove every each in rejected {
    if each.1 is :too_large { marks.oversized_ids(marked).has(each.0) }
  }

  prove every mark in refused {
    if mark.result is :too_large { rejected.has((mark.item, :too_large)) }
  }

  prove every mark in marked {
    if mark.result is :too_large { rejected.has((mark.item, :too_large)) }
  }

  prove every mark in marked {
    if not mark.goes_back(limit) { marks.settled_ids(marked, limit).has(mark.item) }
  }

  prove every mark in marked {
    if mark.result is :accepted { accepted.has(mark.item) }
  }

  prove every mark in refused { rejected.map(each => each.0).has(mark.item) }
}

spec fn times(items: [Int], item: Int) -> Int { items.count(each => each == item) }

// Whether the tuner's refusals are those of the history.
spec fn agrees(kept: Refusals, seen: History) -> Bool {
  kept.recorded == seen.refused.size
    and (every item in seen.oversized { seen.settled.has(item) })
    and (every refusal: Refusal {
      kept.counts(refusal)
        == (seen.refused.get(refusal.1) is some(refused)
          and refused.weight == refusal.0
          and seen.counts(refused))
    })
    and every refusal: Refusal, item: ItemId {
      if kept.counts(refusal) {
        kept.holds(refusal, item)
          == (seen.refused.get(refusal.1) is some(refused)
            and refused.items.has(item)
            and not seen.settled.has(item))
      }
    }
}

// It only matters which items are in each list.
proof fn same_results(
  kept: Refusals,
  before: Refusals,
  oversized_ids: [Int],
  settled_ids: [Int],
  oversized: [Int],
  settled: [Int],
) {
  require kept.follows_results(before, oversized_ids, settled_ids)
  require every item: Int { oversized.has(item) == oversized_ids.has(item) }
  require every item: Int { settled.has(item) == settled_ids.has(item) }
  claim kept.follows_results(before, oversized, settled)

  prove every item in oversized { oversized_ids.has(item) }
  prove every item in oversized_ids { oversized.has(item) }
}

proof fn still_agrees(
  before: Refusals,
  earlier: History,
  kept: Refusals,
  seen: History,
  oversized: [Int],
  settled: [Int],
) {
  require agrees(before, earlier) and kept.follows_results(before, oversized, settled)
  require seen.refused == earlier.refused
  require every item in oversized { settled.has(item) and not earlier.settled.has(item) }
  require every item: Int {
    seen.settled.has(item) == (earlier.settled.has(item) or settled.has(item))
  }

  require every item: Int {
    seen.oversized.has(item) == (earlier.oversized.has(item) or oversized.has(item))
  }

  claim agrees(kept, seen)
}

proof fn ceiling_agrees(kept: Refusals, seen: History) {
  require agrees(kept, seen)
  claim every refused in seen.refused {
    if seen.counts(refused) {
      kept.lightest() is some(lightest) and lightest.0 <= refused.weight
    }
  }

  claim if kept.lightest() is some(lightest) {
    any refused in seen.refused { seen.counts(refused) and lightest.0 == refused.weight }
  }

  prove every at in 0..seen.refused.size {
    kept.counts((seen.refused[at].weight, at)) == seen.counts(seen.refused[at])
  }
}
