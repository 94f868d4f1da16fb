// Follows an import through any calls, and shows that each keeps what the promises rest on.

part of proved

// A tuner, the batches that are out, and what its caller has seen.
type Import { tuner: Tuner<Int>, out: List<Batch<Int>>, seen: History }
  claim is_tracked(@tuner, @out, @seen)
  claim agrees(@tuner.refusals(), @seen)
  claim stay_halved(@tuner, @out, @seen)

fn Import.after(setup: Setup, calls: [Call]) -> Import {
  claim result.tuner.most() == (setup.max_items else Size.largest())

  var run = Import { tuner: setup.tuner(), out: [], seen: History {} }
  for call in calls {
    match call {
      :add(_, weight) => run.add(weight)
      :take_batch => _ = run.take_next()
      :report(pick, outcome) => if pick < run.out.size { run.report(pick, outcome) }
      :report_items(pick, elapsed, results) => if pick < run.out.size {
        run.report_items(pick, elapsed, results)
      }
      :forget_ceiling => run.forget_ceiling()
    }
  }

  run
}

// Ends the import early, and takes back the items that weren't settled.
fn Import.give_up(take self) -> History {
  claim identical(result, History { ..(old self).seen, taken_back: result.taken_back })
  claim every item: Int {
    copies_of(item, result.taken_back)
      == copies_of(item, (old self).tuner.waiting())
        + (old self).out.sum(batch => copies_of(item, batch.items))
  }

  Import { tuner, out, seen } = take self
  History { ..seen, taken_back: take_back(tuner, out) }
}

fn take_back(take tuner: Tuner<Int>, take out: List<Batch<Int>>) -> List<Int> {
  claim every item: Int {
    copies_of(item, result)
      == copies_of(item, (old tuner).waiting())
        + (old out).sum(batch => copies_of(item, batch.items))
  }

  for batch in take out { _ = tuner.report(batch, :try_again) }

  tuner.into_waiting()
}

fn Import.add(edit self, weight: Size) {
  @tuner.add(@seen.added, weight)
  @seen.added += 1
}

fn Import.forget_ceiling(edit self) {
  @tuner.forget_size_ceiling()
  @seen.refused.clear()
}

fn Import.take_next(edit self) -> Sent? {
  proof out_is_unsettled(@tuner, @out, @seen)
  spec before = @tuner
  batch = @tuner.next_batch() else return none
  proof ceiling_agrees(@tuner.refusals(), @seen)
  prove every at, tag in batch.item_tags() {
    tag.id == before.waiting()[at] and tag.max_count == before.max_count_at(at)
  }

  sent = Sent { weight: batch.weight, items: batch.items }
  @out.push(batch)
  sent
}

fn Import.report(edit self, pick: Size, outcome: Outcome) {
  proved require pick < @out.size

  proof out_is_unsettled(@tuner, @out, @seen)
  batch = @out.remove(pick)
  sent = Sent { weight: batch.weight, items: batch.items }
  prove every item in sent.items { not @seen.settled.has(item) }
  prove every item in sent.items { item < @seen.added }
  proof are_apart(sent.items, @tuner.waiting(), @out)
  prove every item in @tuner.waiting() { not sent.items.has(item) }
  prove every other in @out {
    every item in other.items { not sent.items.has(item) }
  }

  spec before = @tuner
  match @tuner.report(batch, outcome) {
    :accepted(items) => @seen.settled.extend(items)
    :rejected(item, reason) => {
      @seen.settled.push(item)
      if reason is :too_large { @seen.oversized.add(item) }
    }
    :requeued => {
      prove every at, item in @tuner.waiting() {
        if at < sent.items.size {
          item == sent.items[at] and @tuner.max_count_at(at) == (sent.items.size + 1) / 2
        } else {
          item == before.waiting()[at - sent.items.size]
            and @tuner.max_count_at(at) == before.max_count_at(at - sent.items.size)
        }
      }

      prove stay_halved(@tuner, @out, @seen)
      if outcome is :too_large {
        @seen.refused.push(sent)
        @seen.ever_refused.push(sent)
      }
    }
  }
}

fn Import.report_items(edit self, pick: Size, elapsed: Duration, results: [ItemResult]) {
  proved require pick < @out.size

  proof out_is_unsettled(@tuner, @out, @seen)
  batch = @out.remove(pick)
  spec sent = batch.items
  spec marked = marks.marks_of(batch.items, batch.item_tags(), results)
  spec back = marks.returning_of(marked, @tuner.try_limit())
  spec before = @tuner
  spec tags = batch.item_tags()
  prove every item in sent { not @seen.settled.has(item) }
  prove every item in sent { item < @seen.added }
  proof are_apart(sent, @tuner.waiting(), @out)
  prove every tag in batch.item_tags() { sent.size <= tag.max_count }

  match @tuner.report_items(batch, elapsed, results) {
    :settled(accepted, rejected) => {
      spec limit = before.try_limit()
      prove every mark in marked { mark.item == mark.tag.id }
      prove marks.items_of(marked) == sent
      proof marks.each_has_one_fate(marked, limit)
      refused = rejected.map(each => each.0)
      oversized = rejected.filter(each => each.1 is :too_large).map(each => each.0)
      prove refused == marks.items_of(marks.rejected_of(marked, limit))
      proof ids_agree(marked, limit, accepted, rejected)
      prove every item: Int {
        copies_of(item, accepted) + copies_of(item, refused) + copies_of(item, marks.items_of(back))
          == copies_of(item, sent)
      }

      prove every item: Int {
        copies_of(item, @tuner.waiting())
          == copies_of(item, marks.items_of(back)) + copies_of(item, before.waiting())
      }

      prove every mark in back { marked.has(mark) }
      prove every mark in back {
        sent.has(mark.item) and mark.item == mark.tag.id and tags.has(mark.tag)
      }

      prove every at, item in @tuner.waiting() {
        if at < back.size {
          item == back[at].tag.id and @tuner.max_count_at(at) <= back[at].tag.max_count
        } else {
          item == before.waiting()[at - back.size]
            and @tuner.max_count_at(at) == before.max_count_at(at - back.size)
        }
      }

      prove batchtuner.has_ids_for_items(@tuner, @seen.added)
      prove stay_halved(@tuner, @out, @seen)
      proof same_results(
        @tuner.refusals(),
        before.refusals(),
        marks.oversized_ids(marked),
        marks.settled_ids(marked, limit),
        oversized,
        accepted + refused,
      )
      spec earlier = @seen
      @seen.settled.extend(accepted)
      @seen.settled.extend(refused)
      @seen.oversized.extend(oversized)
      prove every item: Int {
        copies_of(item, @seen.settled)
          == copies_of(item, earlier.settled) + copies_of(item, accepted) + copies_of(item, refused)
      }

      prove every item in oversized { refused.has(item) }
      prove every item in refused { copies_of(item, refused) >= 1 }
      prove every item in refused { copies_of(item, sent) >= 1 }
      prove every item in oversized { sent.has(item) }
      prove every item: Int {
        @seen.oversized.has(item) == (earlier.oversized.has(item) or oversized.has(item))
      }

      proof still_agrees(
        before.refusals(),
        earlier,
        @tuner.refusals(),
        @seen,
        oversized,
        accepted + refused,
      )
    }
    :wrong_count(same) => @out.push(same)
  }
}

// Whether each item is its own id, and is in just one place: waiting, out or settled.
spec fn is_tracked(tuner: Tuner<Int>, out: [Batch<Int>], seen: History) -> Bool {
  batchtuner.has_ids_for_items(tuner, seen.added)
    and seen.added >= 0
    and (every batch in out { batch.items == batch.ids() })
    and every item: Int {
      copies_of(item, tuner.waiting())
          + out.sum(batch => copies_of(item, batch.items))
          + copies_of(item, seen.settled)
        == Int(0 <= item < seen.added)
    }
}

// Whether each item that was in a refused batch is in a shorter one, or is waiting for one.
spec fn stay_halved(tuner: Tuner<Int>, out: [Batch<Int>], seen: History) -> Bool {
  every refused in seen.ever_refused {
    (every item in refused.items { item < seen.added })
      and (every batch in out {
        every item in batch.items {
          if refused.items.has(item) { batch.items.size < refused.items.size }
        }
      })
      and (every batch in out {
        every tag in batch.item_tags() {
          if refused.items.has(tag.id) { tag.max_count < refused.items.size }
        }
      })
      and every at, item in tuner.waiting() {
        if refused.items.has(item) { tuner.max_count_at(at) < refused.items.size }
      }
  }
}

proof fn out_is_unsettled(tuner: Tuner<Int>, out: [Batch<Int>], seen: History) {
  require is_tracked(tuner, out, seen)
  claim every batch in out {
    every item in batch.items { item < seen.added and not seen.settled.has(item) }
  }

  prove every batch in out {
    every item in batch.items { copies_of(item, batch.items) >= 1 }
  }
}

// Items that are each in just one place aren't waiting or in another batch.
proof fn are_apart(items: [Int], waiting: [Int], out: [Batch<Int>]) {
  require every item: Int {
    copies_of(item, waiting)
        + copies_of(item, items)
        + out.sum(batch => copies_of(item, batch.items))
      <= 1
  }

  claim every item in waiting { not items.has(item) }
  claim every batch in out {
    every item in batch.items { not items.has(item) }
  }

  prove every item in items { copies_of(item, items) >= 1 }
  prove every item in items { copies_of(item, waiting) == 0 }
  prove every item in items { out.sum(batch => copies_of(item, batch.items)) == 0 }
  prove every item in items {
    every batch in out { copies_of(item, batch.items) == 0 }
  }
}

// The items that a report hands back are those whose ids it gives the ceiling.
proof fn ids_agree(
  marked: [marks.Mark<Int>],
  limit: Tries?,
  accepted: [Int],
  rejected: [(Int, ItemReason)],
) {
  require every mark in marked { mark.item == mark.tag.id }
  require accepted == marks.items_of(marks.accepted_of(marked))
  require marks.are_rejected(rejected, marked, limit)
  claim every item: Int {
    rejected.filter(each => each.1 is :too_large).map(each => each.0).has(item)
      == marks.oversized_ids(marked).has(item)
  }

  claim every item: Int {
    (accepted.has(item) or rejected.map(each => each.0).has(item))
      == marks.settled_ids(marked, limit).has(item)
  }

  spec refused = marks.rejected_of(marked, limit)
  prove every mark in refused { marked.has(mark) and mark.rejection(limit) is not none }
  prove every mark in marked {
    if mark.rejection(limit) is not none { refused.has(mark) }
  }

  prove every at, each in rejected {
    each.0 == refused[at].tag.id and (each.1 is :too_large) == (refused[at].result is :too_large)
  }

  prove every mark in marked {
    if mark.result is :too_large { marks.oversized_ids(marked).has(mark.item) }
  }

  prove every each in rejected {
    if each.1 is :too_large { marks.oversized_ids(marked).has(each.0) }
  }

  prove every mark in refused {
    if mark.result is :too_large { rejected.has((mark.item, :too_large)) }
  }

  prove every mark in marked {
    if mark.result is :too_large { rejected.has((mark.item, :too_large)) }
  }

  prove every mark in marked {
    if not mark.goes_back(limit) { marks.settled_ids(marked, limit).has(mark.item) }
  }

  prove every mark in marked {
    if mark.result is :accepted { accepted.has(mark.item) }
  }

  prove every mark in refused { rejected.map(each => each.0).has(mark.item) }
}

// Whether the tuner's refusals are those of the history.
spec fn agrees(kept: Refusals, seen: History) -> Bool {
  kept.recorded == seen.refused.size
    and (every item in seen.oversized { seen.settled.has(item) })
    and (every refusal: Refusal {
      kept.counts(refusal)
        == (seen.refused.get(refusal.1) is some(refused)
          and refused.weight == refusal.0
          and seen.counts(refused))
    })
    and every refusal: Refusal, item: ItemId {
      if kept.counts(refusal) {
        kept.holds(refusal, item)
          == (seen.refused.get(refusal.1) is some(refused)
            and refused.items.has(item)
            and not seen.settled.has(item))
      }
    }
}

// It only matters which items are in each list.
proof fn same_results(
  kept: Refusals,
  before: Refusals,
  oversized_ids: [Int],
  settled_ids: [Int],
  oversized: [Int],
  settled: [Int],
) {
  require kept.follows_results(before, oversized_ids, settled_ids)
  require every item: Int { oversized.has(item) == oversized_ids.has(item) }
  require every item: Int { settled.has(item) == settled_ids.has(item) }
  claim kept.follows_results(before, oversized, settled)

  prove every item in oversized { oversized_ids.has(item) }
  prove every item in oversized_ids { oversized.has(item) }
}

proof fn still_agrees(
  before: Refusals,
  earlier: History,
  kept: Refusals,
  seen: History,
  oversized: [Int],
  settled: [Int],
) {
  require agrees(before, earlier) and kept.follows_results(before, oversized, settled)
  require seen.refused == earlier.refused
  require every item in oversized { settled.has(item) and not earlier.settled.has(item) }
  require every item: Int {
    seen.settled.has(item) == (earlier.settled.has(item) or settled.has(item))
  }

  require every item: Int {
    seen.oversized.has(item) == (earlier.oversized.has(item) or oversized.has(item))
  }

  claim agrees(kept, seen)
}

proof fn ceiling_agrees(kept: Refusals, seen: History) {
  require agrees(kept, seen)
  claim every refused in seen.refused {
    if seen.counts(refused) {
      kept.lightest() is some(lightest) and lightest.0 <= refused.weight
    }
  }

  claim if kept.lightest() is some(lightest) {
    any refused in seen.refused { seen.counts(refused) and lightest.0 == refused.weight }
  }

  prove every at in 0..seen.refused.size {
    kept.counts((seen.refused[at].weight, at)) == seen.counts(seen.refused[at])
  }
}
