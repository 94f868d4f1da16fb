// Cuts weighted items into batches for a bulk operation.
//
// The tuner sends nothing and reads no clock. Its caller adds items, takes a batch, sends it, and
// reports how that went.

pub module

must only panic explicitly

import ./ceiling { Ceiling }
import ./cost
import ./growth { Growth, Offer }
import ./limits { Limits }
import ./marks { Sorted, Tag, sort_out }
import ./refusals { ItemId, Refusals }
import ./settings { Settings }
import ./timing { Timings }
import ./weights { Count, TotalWeight }
import ./work { Work }

// What an item or a batch weighs, in any unit that the caller likes, such as bytes or rows.
pub type Weight = weights.Weight

// A number above 1, with up to two decimal places.
pub type Factor = growth.Factor

// A limit on how many times an item may be marked try_again. It's at least 1.
pub type Tries = Count

// A limit on how many items a batch holds. It's at least 1.
pub type ItemCount = Count

// What the tuner has learned of how long a batch takes.
pub type Cost = cost.Cost

pub data Options {
  // How long each batch should take.
  target: Duration,

  // The most that a batch may weigh until one has been timed, once it holds the fewest items.
  first_weight: Weight,

  // How many times heavier a batch may be than the one before it.
  growth_factor: Factor = 2,
} where target > 0s

// Items that are to be sent together. The batch owns them, and can't be copied or dropped, so the
// only way to be rid of it is to report it, once.
pub unique type Batch<T: Owned> {
  pub readonly items: List<T>,
  pub readonly weight: Weight,
  tags: List<Tag>,
} where 1 <= items.size == tags.size must finish
  claim @weight == @tags.sum(tag => tag.weight)
  claim every tag in @tags { @items.size <= tag.max_count }

// How a batch went. Every case but the first means that none of its items was kept.
pub type Outcome =
  | accepted(Duration)  // This is how long it took.
  | too_large
  | bad_content  // At least one item is invalid.
  | try_again    // It failed for some other reason, such as a timeout or an outage.

// What became of a batch's items.
pub type Fate<T: Owned> = accepted(List<T>) | rejected(T, Reason) | requeued

// Why an item was refused when it was sent on its own.
pub type Reason = too_large | bad_content

// What the receiver did with one item: accepted, bad_content, too_large, try_again or skipped.
pub type ItemResult = marks.ItemResult

// What became of a batch that was reported item by item.
pub type ItemFates<T: Owned> =
  | settled(List<T>, List<(T, ItemReason)>)  // The accepted and the rejected. The rest went back.
  | wrong_count(Batch<T>)  // There wasn't one result for each item, so it's still to be reported.

// Why an item's own result rejected it: too_large, bad_content or out_of_tries. This isn't Reason,
// since a case that's added there would break every program that matches on it.
pub type ItemReason = marks.ItemReason

// An item that's waiting.
type Entry<T: Owned> {
  item: T,
  tag: Tag,

  // The least max_count from here to the back, which spares has_full_batch a search of the queue.
  least_max_count: Count,
}

// A tuner can't be copied, since both copies would then offer the items that were waiting. Nor can
// it be dropped, which would lose them, so every import ends with into_waiting.
pub unique type Tuner<T: Owned> {
  settings: Settings,
  max_tries: Tries?,
  queue: Deque<Entry<T>>,
  waiting_weight: TotalWeight = 0,
  next_id: ItemId = 0,
  ceiling: Ceiling,
  timings: Timings,
  growth: Growth,

  // Whether an item has been sent alone and rejected as too large, since the last acceptance.
  is_after_oversized: Bool = false,
} must finish
  claim @timings.plan is none or @growth.heaviest_accepted is not none
  claim if @timings.plan is some(plan) {
    plan.target_weight == plan.cost.weight_for(@settings.target)
  }
  claim @waiting_weight == @queue.items().sum(entry => entry.tag.weight)
  claim every i in 0..@queue.size {
    @queue.items()[i].least_max_count == min(
      @queue.items()[i].tag.max_count,
      if i + 1 < @queue.size { @queue.items()[i + 1].least_max_count } else { Size.largest() },
    )
  }

// An item that's marked try_again max_tries times is rejected. Time alone never stops a batch short
// of min_items, and no batch holds more than max_items. These aren't options, since a field that's
// added there would break every program that takes them apart.
pub fn Tuner.new(
  options: Options,
  max_tries: Tries? = none,
  min_items: ItemCount = 1,
  max_items: ItemCount? = none,
) -> Tuner<T> {
  require min_items <= (max_items else min_items)
  claim result.waiting().size == 0 and result.size_ceiling() is none
  claim result.refusals().is_new() and result.next_id == 0
  claim result.max_tries == max_tries and result.cost() is none
  claim result.target() == options.target and result.settings.first_weight == options.first_weight
  claim result.fewest() == min_items and result.most() == (max_items else Size.largest())
  claim result.growth.previous is none and result.growth.heaviest_accepted is none
  claim result.growth.factor == options.growth_factor and result.growth.saved_hundredths == 0

  Tuner {
    settings: Settings {
      target: options.target,
      first_weight: options.first_weight,
      fewest: min_items,
      most: max_items else Size.largest(),
    },
    max_tries,
    queue: Deque(),
    ceiling: Ceiling.new(),
    timings: Timings.new(),
    growth: Growth.new(options.growth_factor),
  }
}

// Queues an item behind those that are waiting. A weight of 0 counts as 1, since even an empty item
// costs something to send, and no limit on weight could bound a batch of weightless ones.
pub fn Tuner.add(edit self, take item: T, weight: Size = 1) {
  claim identical(@waiting(), (old self).waiting() + [old item])
  claim @queue.items()[@queue.size - 1].tag.weight == max(weight, 1)
  claim identical(@queue.items()[..@queue.size - 1], (old @queue).items())
  claim @queue.items()[@queue.size - 1].tag.id == old @next_id and @next_id == old @next_id + 1
  claim @queue.items()[@queue.size - 1].tag.tries == 0
  claim @max_count_at(@queue.size - 1) == Size.largest()
  claim @differs_only_in_queue(old self)

  tag = Tag { id: @next_id, weight: max(weight, 1) }
  @next_id += 1
  @waiting_weight += tag.weight
  @queue.push_back(Entry { item, tag, least_max_count: tag.max_count })
}

// Returns how many items are waiting, not counting those in batches that are out.
pub fn Tuner.waiting_count(self) -> Size {
  claim result == @waiting().size

  @queue.size
}

// Says whether more is waiting than the next batch can hold. A caller that streams its items can
// add them until this is true, and so neither holds them all nor sends batches that are part empty.
pub fn Tuner.has_full_batch(self) -> Bool {
  claim result == not @can_hold(@queue.size)

  // A batch holds one item whatever it weighs.
  if @queue.size <= 1 { return false }
  if @waiting_weight > Size.largest() { return true }

  // If there's room for the last item, there was for each one before it.
  last_weight = @queue[@queue.size - 1].tag.weight
  others = Offer { count: @queue.size - 1, weight: Weight(@waiting_weight - last_weight) }
  @limits().stop_for(others, last_weight, @queue[0].least_max_count) is not none
}

// Ends the import, and returns the items that are still waiting, in order. There are none unless
// the caller is giving up.
pub fn Tuner.into_waiting(take self) -> List<T> {
  claim identical(result, (old self).waiting())

  Tuner { queue, .. } = take self
  var items = List<T>()
  for entry in take queue.into_list() { items.push(take entry.item) }
  items
}

// Returns the fitted overhead and cost per unit of weight, or none until a batch has been accepted.
pub fn Tuner.cost(self) -> Cost? { @timings.plan?.cost }

// Returns the greatest weight that's below every refusal for size that still counts, or none if
// none does. A refusal counts until an item that it held is rejected as too large, or the ceiling
// is cleared. Only an item that's on its own is ever offered above it.
pub fn Tuner.size_ceiling(self) -> Size? {
  claim result == if @refusals().lightest() is some(lightest) { some(lightest.0 - 1) } else { none }

  @ceiling.weight()
}

// Lets batches grow past the ceiling again, as when the receiver's limit has been raised. The items
// of batches that were already refused still go in smaller ones.
pub fn Tuner.forget_size_ceiling(edit self) {
  claim @size_ceiling() is none and @ceiling.limit() == Size.largest() and @refusals().is_new()
  claim identical(self, Tuner { ..old self, ceiling: @ceiling })

  @ceiling = Ceiling.new()
}

// Cuts a batch from the front of the queue, or returns none if nothing is waiting. An item that's
// too heavy for any batch goes alone, since only the receiver can say that it's too large.
pub fn Tuner.next_batch(edit self) -> Batch<T>? {
  spec queued = (old @queue).items()

  // A batch is the front of the queue, and the rest stays as it was.
  claim (result is none) == ((old self).waiting().size == 0)
  claim if result is none {
    identical(@queue.items(), queued) and @differs_only_in_queue(old self)
  }

  claim if result is some(batch) {
    batch.items.size > 0
      and identical(batch.items + @waiting(), (old self).waiting())
      and identical(@queue.items(), queued[batch.items.size..])
  }

  // Items that were halved stay halved.
  claim if result is some(batch) {
    every entry in queued[..batch.items.size] { batch.items.size <= entry.tag.max_count }
  }

  claim if result is some(batch) {
    batch.weight == queued[..batch.items.size].sum(entry => entry.tag.weight)
      and batch.tags == queued[..batch.items.size].map(entry => entry.tag)
  }

  // A batch is as long as the limits allow.
  claim if result is some(batch) {
    (old self).can_hold(batch.items.size) and not (old self).can_hold(batch.items.size + 1)
  }

  // It never holds more than the most, and only stops short of the fewest for a reason besides
  // time.
  claim if result is some(batch) { batch.items.size <= @most() }
  claim if result is some(batch) and batch.items.size < @fewest() {
    not (old self).can_hold_given_time(batch.items.size + 1)
  }

  claim @fewest() == (old self).fewest() and @most() == (old self).most()
  claim identical(@ceiling, old @ceiling) and @settings == old @settings
  claim @next_id == old @next_id and @max_tries == old @max_tries
  claim if result is some(batch) and @size_ceiling() is some(highest) {
    batch.weight <= highest or batch.items.size == 1
  }

  claim if result is some(batch) {
    count = batch.items.size
    (old @growth).permits(count, batch.weight, queued[count - 1].tag.weight)
      and @growth.follows(old @growth, count, batch.weight)
  }

  claim @growth.heaviest_accepted == old @growth.heaviest_accepted

  // Past the fewest items, only a trial holds more than the cost allows, and each makes the next
  // wait for 16 batches.
  claim @target() == (old self).target() and @trial_wait() >= (old self).trial_wait() - 1
  claim if result is some(batch) and (old self).cost() is some(cost) {
    if batch.items.size > @fewest() and batch.weight > cost.weight_for(@target()) {
      (old self).trial_wait() == 0 and @trial_wait() >= 16
    }
  }

  first = try @queue.pop_front()
  @waiting_weight -= first.tag.weight
  var weight: Weight = first.tag.weight, max_count = first.tag.max_count
  var tags: List<Tag> = [first.tag]
  var items: List<T> = [take first.item]
  var left_out: Weight? = none
  limits = @limits()
  while @queue.first() is some(next) {
    invariant identical(@queue.items(), queued[items.size..])
    invariant items.size <= max_count
      and every entry in queued[..items.size] { max_count <= entry.tag.max_count }

    invariant any entry in queued[..items.size] { max_count == entry.tag.max_count }

    held = Offer { count: items.size, weight }
    if limits.stop_for(held, next.tag.weight, min(max_count, next.tag.max_count)) is some(stop) {
      if stop is :growth { left_out = next.tag.weight }
      break
    }

    entry = @queue.pop_front() else never
    @waiting_weight -= entry.tag.weight
    weight += entry.tag.weight
    max_count = min(max_count, entry.tag.max_count)
    tags.push(entry.tag)
    items.push(take entry.item)
  }

  offer = Offer { count: items.size, weight }
  @growth.record_offered(offer, left_out)
  @timings.record_offered(limits.is_trial(offer), is_growing: left_out is not none)
  Batch { items, weight, tags }
}

fn Tuner.limits(self) -> Limits {
  Limits {
    settings: @settings,
    size_limit: @ceiling.limit(),
    growth: @growth,
    plan: @timings.plan,
    due_trial: @timings.trials.due(),
  }
}

// Says how a batch went, and returns what became of its items. A batch that failed goes back to the
// front of the queue, to be offered in halves, unless it's one item that was refused.
pub fn Tuner.report(edit self, take batch: Batch<T>, outcome: Outcome) -> Fate<T> {
  spec sent = old batch.items

  claim (result is :accepted(_)) == (outcome is :accepted(_))
  claim (result is :rejected(_, _)) == (sent.size == 1 and outcome is :too_large | :bad_content)

  // Each item is either handed back or queued again, and never both.
  claim match result {
    :accepted(items) => identical(items, sent) and identical(@queue, old @queue)
    :rejected(item, _) => identical([item], sent) and identical(@queue, old @queue)
    :requeued => identical(@waiting(), sent + (old self).waiting())
      and identical(@queue.items()[sent.size..], (old @queue).items())
  }

  // Items that go back keep their tags, but their next batch is at most half as long.
  claim if result is :requeued {
    every i in 0..sent.size {
      @queue.items()[i].tag == Tag { ..(old batch.tags)[i], max_count: (sent.size + 1) / 2 }
    }
  }

  // A report can't loosen the limit on growth.
  claim @growth.previous == old @growth.previous and @growth.factor == old @growth.factor
  claim @growth.saved_hundredths == old @growth.saved_hundredths

  // Only an acceptance shows that batches which are taken together may be heavier.
  claim @growth.heaviest_accepted
    == if outcome is :accepted(_) {
      some(max(old batch.weight, old @growth.heaviest_accepted else 1))
    } else {
      old @growth.heaviest_accepted
    }

  // A failure teaches nothing about time. Unless it's for size, it teaches nothing at all, so the
  // weight that later batches are cut to stays as it was.
  claim outcome is :accepted(_) or identical(@timings, old @timings)
  claim if outcome is :bad_content | :try_again {
    if result is :requeued {
      @differs_only_in_queue(old self)
    } else {
      identical(self, Tuner { ..old self, ceiling: @ceiling })
        and @ceiling.differs_only_in_refusals(old @ceiling)
    }
  }

  claim if outcome is :bad_content | :try_again { identical(@limits(), (old self).limits()) }

  claim @settings == old @settings and @max_tries == old @max_tries and @next_id == old @next_id
  claim @fewest() == (old self).fewest() and @most() == (old self).most()

  // No report brings the next trial any sooner.
  claim @target() == (old self).target() and @trial_wait() == (old self).trial_wait()

  // Only a refusal for size moves the ceiling. It lowers it at once, unless it rejects an item.
  claim outcome is :too_large or @size_ceiling() == (old self).size_ceiling()
  claim if outcome is :too_large and sent.size > 1 {
    @size_ceiling() is some(highest)
      and highest == min(old batch.weight - 1, (old self).size_ceiling() else Size.largest())
  }

  // That rejection lifts the refusals that held the item, and nothing else lifts any.
  spec before = (old self).refusals()
  spec ids = (old batch).ids()
  claim if result is :rejected(_, reason) { (reason is :too_large) == (outcome is :too_large) }
  claim match result {
    :rejected(_, :too_large) => @refusals().follows_lifting(before, ids[0])
    :rejected(_, :bad_content) | :accepted(_) => @refusals().follows_settling(before, ids)
    :requeued => if outcome is :too_large {
      @refusals().follows_refusal(before, old batch.weight, ids)
    } else {
      identical(@refusals(), before)
    }
  }

  Batch { items, weight, tags } = take batch
  match outcome {
    :accepted(elapsed) => {
      @settle(oversized: [], others: tags.map(tag => tag.id), batch_size: tags.size)
      @learn(tags, List.filled(tags.size, ItemResult.accepted), elapsed)
      :accepted(items)
    }
    :too_large => {
      // One item's own refusal would be lifted at once.
      if items.size > 1 { @ceiling.record_too_large(weight, tags.map(tag => tag.id)) }
      @reject_or_split(items, tags, :too_large)
    }
    :bad_content => @reject_or_split(items, tags, :bad_content)
    :try_again => {
      @requeue_in_halves(items, tags)
      :requeued
    }
  }
}

// Says how long a batch took, and what became of each of its items, in order. Returns those that
// were accepted and those that were rejected. The rest go back to the front of the queue, and are
// only halved if that's all of them.
pub fn Tuner.report_items(
  edit self,
  take batch: Batch<T>,
  elapsed: Duration,
  results: [ItemResult],
) -> ItemFates<T> {
  spec sent = marks.marks_of(old batch.items, old batch.tags, results)
  spec back = marks.returning_of(sent, old @max_tries)
  spec is_any_accepted = results.has(:accepted)

  claim (result is :wrong_count(_)) == (results.size != old batch.items.size)
  claim if result is :wrong_count(same) { identical(same, old batch) and identical(self, old self) }

  // Each item is accepted, rejected or queued again, as its own result says, and order is kept.
  claim if result is :settled(accepted, rejected) {
    identical(accepted, marks.items_of(marks.accepted_of(sent)))
      and marks.are_rejected(rejected, sent, @max_tries)
  }

  claim if result is :settled(_, _) {
    identical(@waiting(), marks.items_of(back) + (old self).waiting())
      and identical(@queue.items()[back.size..], (old @queue).items())
  }

  // Items that go back are halved if that's all of them, and otherwise keep the limit they had.
  claim if result is :settled(_, _) {
    every at, mark in back {
      mark.is_kept_in(@queue.items()[at].tag)
        and @max_count_at(at)
          == if back.size == sent.size { (sent.size + 1) / 2 } else { mark.tag.max_count }
    }
  }

  // A report can't loosen the limit on growth, or bring the next trial any sooner.
  claim @growth.previous == old @growth.previous and @growth.factor == old @growth.factor
  claim @growth.saved_hundredths == old @growth.saved_hundredths
  claim @target() == (old self).target() and @trial_wait() == (old self).trial_wait()
  claim @settings == old @settings and @max_tries == old @max_tries and @next_id == old @next_id
  claim @fewest() == (old self).fewest() and @most() == (old self).most()

  // Only what the receiver dealt with shows that batches may be heavier, and only if it kept some.
  claim is_any_accepted or (identical(@timings, old @timings) and @growth == old @growth)
  claim if result is :settled(_, _) and is_any_accepted {
    @growth.heaviest_accepted is some(heaviest)
      and heaviest == max(
        work.dealt_with_of(old batch.tags, results).sum(),
        old @growth.heaviest_accepted else 1,
      )
  }

  // The ceiling never drops, and only an item that's too large lifts the refusals that held it.
  claim if @size_ceiling() is some(highest) {
    (old self).size_ceiling() is some(before) and before <= highest
  }

  claim results.has(:too_large) or @size_ceiling() == (old self).size_ceiling()
  claim if result is :settled(_, _) {
    @refusals().follows_results(
      (old self).refusals(),
      marks.oversized_ids(sent),
      marks.settled_ids(sent, @max_tries),
    )
  }

  if results.size != batch.items.size { return :wrong_count(batch) }

  Batch { items, tags, .. } = take batch
  Sorted { accepted, rejected, returning, returning_tags, oversized, others } =
    sort_out(items, tags, results, @max_tries)

  @settle(oversized, others, batch_size: tags.size)
  if returning.size == tags.size {
    @requeue_in_halves(returning, returning_tags)
  } else {
    @requeue(returning, returning_tags)
  }

  // This comes last, so that it sees the ceiling and the queue that the next batch will.
  @learn(tags, results, elapsed)
  :settled(accepted, rejected)
}

// Records which items of a batch were rejected as too large, and which were settled in any other
// way.
fn Tuner.settle(edit self, oversized: [ItemId], others: [ItemId], batch_size: Size) {
  @ceiling.record_settled(oversized, others)

  // An oversized item only comes between two batches if it's sent alone.
  if batch_size == 1 and not oversized.is_empty() { @is_after_oversized = true }
}

// Learns what fits and what it costs, from a batch whose items had these results.
fn Tuner.learn(edit self, tags: [Tag], results: [ItemResult], elapsed: Duration) {
  require tags.size == results.size
  proved require tags.sum(tag => tag.weight) <= Size.largest()
  claim identical(@refusals(), (old self).refusals())

  work = Work.of(tags, results, elapsed, @settings.fewest) else return
  @ceiling.record_fit(work.weight)
  @growth.record_accepted(work.weight)
  @timings.record(@settings, work, @can_outgrow(work))
  @is_after_oversized = false
}

// Says whether the receiver's limits leave room for one more item than this, by weight and by
// count. Batches that each follow an oversized item can't grow either, though they leave no
// ceiling.
fn Tuner.can_outgrow(self, work: Work) -> Bool {
  next_weight = max(work.heaviest, @queue.first()?.tag.weight else 1)
  work.count < @settings.most
    and work.weight + next_weight <= @ceiling.limit()
    and not @is_after_oversized
}

fn Tuner.reject_or_split(edit self, take items: List<T>, tags: [Tag], reason: Reason) -> Fate<T> {
  require 1 <= items.size == tags.size

  if items.size > 1 {
    @requeue_in_halves(items, tags)
    return :requeued
  }

  match reason {
    :too_large => @settle(oversized: [tags[0].id], others: [], batch_size: 1)
    :bad_content => @settle(oversized: [], others: [tags[0].id], batch_size: 1)
  }

  :rejected(items.remove(0), reason)
}

// The limit is kept with each item, so it holds however many other batches come back in between.
fn Tuner.requeue_in_halves(edit self, take items: List<T>, tags: [Tag]) {
  require 1 <= items.size == tags.size

  max_count = items.size.ceil_div(2)
  @requeue(items, tags.map(tag => Tag { ..tag, max_count }))
}

// Puts items at the front of the queue, in order.
fn Tuner.requeue(edit self, take items: List<T>, tags: [Tag]) {
  require items.size == tags.size
  claim identical(@waiting(), old items + (old self).waiting())
  claim identical(@queue.items()[tags.size..], (old @queue).items())
  claim every i in 0..tags.size { @queue.items()[i].tag == tags[i] }

  while items.pop() is some(item) {
    invariant every i in 0..tags.size - items.size { @queue.items()[i].tag == tags[items.size + i] }

    tag = tags[items.size]
    least_max_count = min(tag.max_count, @queue.first()?.least_max_count else tag.max_count)
    @waiting_weight += tag.weight
    @queue.push_front(Entry { item, tag, least_max_count })
  }
}

// The items that are waiting, from the front of the queue to the back.
pub spec fn Tuner.waiting(self) -> List<T> { @queue.items().map(entry => entry.item) }

// The refusals for size that set the ceiling.
internal spec fn Tuner.refusals(self) -> Refusals { @ceiling.refusals }

// The ids of a batch's items.
internal spec fn Batch.ids(self) -> List<ItemId> { @tags.map(tag => tag.id) }

internal spec fn Batch.item_tags(self) -> List<Tag> { @tags }

internal spec fn Tuner.try_limit(self) -> Tries? { @max_tries }

// Whether each waiting item is its own id, and this is the next one.
internal spec fn has_ids_for_items(tuner: Tuner<Int>, next: ItemId) -> Bool {
  tuner.next_id == next and every entry in tuner.queue.items() { entry.item == entry.tag.id }
}

// The time that batches are cut to meet.
pub spec fn Tuner.target(self) -> Duration { @settings.target }

// The limits on the count of items in a batch.
pub spec fn Tuner.fewest(self) -> Int { @settings.fewest }

pub spec fn Tuner.most(self) -> Int { @settings.most }

// The fewest batches that have to be offered before the next trial.
pub spec fn Tuner.trial_wait(self) -> Int { @timings.trials.wait }

// Whether the limits allow a batch of this many items from the front of the queue.
pub spec fn Tuner.can_hold(self, count: Int) -> Bool {
  if count > min(@queue.size, @settings.most) { return false }
  if count <= 1 { return true }

  entries = @queue.items()[..count]
  weight = entries.sum(entry => entry.tag.weight)
  last_weight = entries[count - 1].tag.weight
  (every entry in entries { count <= entry.tag.max_count })
    and last_weight <= weight <= Size.largest()
    and weight <= @ceiling.limit()
    and @growth.permits(count, weight, last_weight)
    and @growth.keeps_near_reports(weight, last_weight, reach: Size.largest())
    and (count <= @fewest()
      or (weight <= @limits().weight_in_time(count - 1, weight - last_weight)
        and not @limits().is_braked(weight - last_weight)
        and @growth.keeps_near_reports(weight, last_weight, @limits().reach(count - 1))))
}

// The same for a batch of several items, if time were no object. It reads no timing, and neither
// the target nor the first weight.
pub spec fn Tuner.can_hold_given_time(self, count: Int) -> Bool {
  if not 2 <= count <= min(@queue.size, @settings.most) { return false }

  entries = @queue.items()[..count]
  weight = entries.sum(entry => entry.tag.weight)
  last_weight = entries[count - 1].tag.weight
  (every entry in entries { count <= entry.tag.max_count })
    and weight <= @ceiling.limit()
    and @growth.permits(count, weight, last_weight)
    and @growth.keeps_near_reports(weight, last_weight, reach: Size.largest())
}

// If a batch can't hold some of the queue, it can't hold all of it.
internal proof fn longer_is_no_easier(tuner: Tuner<Int>, count: Int) {
  require 1 <= count < tuner.queue.size
  claim if tuner.can_hold(tuner.queue.size) { tuner.can_hold(count + 1) }
}

// Whether every waiting item has this weight and hasn't been halved, there's no ceiling, and no
// batch has been lighter than the fewest of them.
internal spec fn is_unhindered(tuner: Tuner<Int>, weight: Int) -> Bool {
  least = tuner.fewest() * weight
  tuner.fewest() <= tuner.most()
    and least <= Size.largest()
    and tuner.size_ceiling() is none
    and (every entry in tuner.queue.items() {
      entry.tag.weight == weight and entry.tag.max_count == Size.largest()
    })
    and (tuner.growth.previous?.weight else least) >= least
    and (tuner.growth.heaviest_accepted else least) >= least
}

internal proof fn has_room_for_the_fewest(tuner: Tuner<Int>, weight: Int, count: Int) {
  require is_unhindered(tuner, weight) and 2 <= count <= min(tuner.fewest(), tuner.queue.size)
  claim tuner.can_hold_given_time(count)

  weigh_front(tuner, weight, count)
}

internal proof fn weigh_front(tuner: Tuner<Int>, weight: Int, count: Int) {
  require is_unhindered(tuner, weight) and 0 <= count <= tuner.queue.size
  claim tuner.queue.items()[..count].sum(entry => entry.tag.weight) == count * weight
}

// Whether the settings, and all that has been learned, are as they were.
pub spec fn Tuner.differs_only_in_queue(self, before: Tuner<T>) -> Bool {
  identical(self, Tuner {
    ..before,
    queue: @queue,
    waiting_weight: @waiting_weight,
    next_id: @next_id,
  })
}

// The most items that may be in a batch with the one at this position, or 0 if there's none there.
pub spec fn Tuner.max_count_at(self, position: Int) -> Int {
  if 0 <= position < @queue.size { @queue.items()[position].tag.max_count } else { 0 }
}
