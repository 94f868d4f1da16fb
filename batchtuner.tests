import ./tests/helpers/numbers { starting_at, take_together }
import ./tests/helpers/ranges { OverheadMs }

// Makes a tuner whose items are the positions of the given weights.
fn tuner_of(weights: [Size], options: Options) -> Tuner<Int> {
  var tuner = Tuner<Int>.new(options)
  for index, weight in weights { tuner.add(index, weight) }
  tuner
}

// An acceptance whose timing is ignored, which keeps batches at their first weight.
const untimed: Outcome = :accepted(-1s)

// What happened in an import.
data Run {
  offered: List<List<Int>> = [],
  accepted: List<Int> = [],
  rejected: List<(Int, Reason)> = [],
}

// Sends batches one at a time, until nothing is waiting.
fn run(edit tuner: Tuner<Int>, send: fn([Int], Size) -> Outcome) -> Run {
  var log = Run {}
  while tuner.next_batch() is some(batch) {
    log.offered.push(batch.items)
    outcome = send(batch.items, batch.weight)
    match tuner.report(batch, outcome) {
      :accepted(items) => log.accepted.extend(items)
      :rejected(item, reason) => log.rejected.push((item, reason))
      :requeued => {}
    }
  }

  log
}

fn expect_finished(take tuner: Tuner<Int>) {
  left = tuner.into_waiting()
  expect left.is_empty()
}

fn accept_all(edit tuner: Tuner<Int>) -> List<List<Int>> {
  run(edit tuner, (_, _) => untimed).offered
}

// Answers as a receiver for which the given items are invalid.
fn refuse_any(bad: [Int], items: [Int]) -> Outcome {
  if items.any(item => bad.has(item)) { :bad_content } else { untimed }
}

// Answers as a receiver with a size limit.
fn refuse_over(limit: Size, weight: Size) -> Outcome {
  if weight > limit { :too_large } else { untimed }
}

// Reports the next batch, and returns its items.
fn answer_next(edit tuner: Tuner<Int>, outcome: Outcome) -> List<Int> {
  batch = tuner.next_batch() else panic("something is waiting")
  items = copy batch.items
  _ = tuner.report(batch, outcome)
  items
}

test "items are cut by weight, in the order they were added" {
  var tuner = tuner_of([4, 6, 1, 9, 1], starting_at(10))
  expect tuner.waiting_count() == 5
  expect accept_all(edit tuner) == [[0, 1], [2, 3], [4]]
  expect tuner.waiting_count() == 0
  expect_finished(tuner)
}

test "an item that's heavier than any batch goes alone" {
  var tuner = tuner_of([1, Size.largest(), 1], starting_at(10))
  expect accept_all(edit tuner) == [[0], [1], [2]]
  expect_finished(tuner)
}

test "weightless items count as 1" {
  var tuner = tuner_of([0, 0, 0], starting_at(2))
  expect accept_all(edit tuner) == [[0, 1], [2]]
  expect_finished(tuner)
}

test "a batch with bad content is halved until the bad item is alone" {
  var tuner = tuner_of([1; 8], starting_at(8))
  log = run(edit tuner, (items, _) => refuse_any([2], items))
  expect log.offered
    == [[0, 1, 2, 3, 4, 5, 6, 7], [0, 1, 2, 3], [0, 1], [2, 3], [2], [3], [4, 5], [6, 7]]
  expect log.accepted == [0, 1, 3, 4, 5, 6, 7]
  expect log.rejected == [(2, :bad_content)]
  expect_finished(tuner)
}

test "when every item is bad, each is rejected once" {
  var tuner = tuner_of([1; 5], starting_at(8))
  log = run(edit tuner, (_, _) => :bad_content)
  expect log.accepted.is_empty() and log.rejected.map(((item, _)) => item) == [0, 1, 2, 3, 4]
  expect_finished(tuner)
}

test "items that are only bad together are all accepted" {
  var tuner = tuner_of([1; 4], starting_at(4))
  log = run(edit tuner, (items, _) => if items.has(0) and items.has(1) {
    :bad_content
  } else {
    untimed
  })

  expect log.accepted == [0, 1, 2, 3] and log.rejected.is_empty()
  expect_finished(tuner)
}

test "an outage halves batches, but rejects nothing" {
  var tuner = tuner_of([1; 4], starting_at(4))
  tries = List.filled_by(4, _ => answer_next(edit tuner, :try_again))
  expect tries == [[0, 1, 2, 3], [0, 1], [0], [0]]
  expect run(edit tuner, (_, _) => untimed).accepted == [0, 1, 2, 3]
  expect_finished(tuner)
}

test "a batch that's too large is split, and the ceiling is remembered" {
  var tuner = tuner_of([10; 20], starting_at(80))
  log = run(edit tuner, (_, weight) => refuse_over(45, weight))

  // Each probe is halfway between the 40 that fits and the lightest refusal: 60, and then 50.
  expect log.offered.map(batch => batch.size) == [8, 4, 4, 6, 3, 3, 5, 3, 3]
  expect log.accepted == List.filled_by(20, index => index)
  expect tuner.size_ceiling() == 49
  expect_finished(tuner)
}

test "an item that's too large on its own is rejected, and the rest get through" {
  var tuner = tuner_of([1, 1, 50, 1, 1], starting_at(100))
  log = run(edit tuner, (_, weight) => refuse_over(10, weight))
  expect log.accepted == [0, 1, 3, 4] and log.rejected == [(2, :too_large)]
  expect_finished(tuner)
}

test "an item above the ceiling is still offered, since its weight may be a poor estimate" {
  var tuner = tuner_of([5, 5, 50], starting_at(10))
  expect answer_next(edit tuner, :too_large) == [0, 1]
  expect accept_all(edit tuner) == [[0], [1], [2]]
  expect_finished(tuner)
}

test "bad content and outages leave the ceiling alone" {
  var tuner = tuner_of([1; 16], starting_at(16))
  outcome: Outcome = each(:bad_content, :try_again)
  _ = answer_next(edit tuner, outcome)
  expect tuner.size_ceiling() is none
  _ = answer_next(edit tuner, :too_large)
  for _ in 0..5 { _ = answer_next(edit tuner, outcome) }
  expect tuner.size_ceiling() == 7
  _ = tuner.into_waiting()
}

test "bad content and outages don't restart the search for the size limit" {
  var tuner = tuner_of([1; 1000], Options { target: 1s, first_weight: 1000, growth_factor: 1000 })
  for _ in 0..3 { _ = answer_next(edit tuner, :too_large) }
  _ = accept_all(edit tuner)
  tuner.add(1000, 249)
  _ = answer_next(edit tuner, untimed)

  tuner.add(1001)
  _ = answer_next(edit tuner, each(:bad_content, :try_again))
  _ = accept_all(edit tuner)
  for item in 0..300 { tuner.add(item) }
  expect answer_next(edit tuner, untimed).size == 249
  _ = tuner.into_waiting()
}

test "forgetting the ceiling frees later batches, but doesn't rejoin the refused one" {
  var tuner = tuner_of([1; 8], starting_at(4))
  _ = answer_next(edit tuner, :too_large)
  tuner.forget_size_ceiling()
  expect accept_all(edit tuner) == [[0, 1], [2, 3], [4, 5, 6, 7]]
  expect_finished(tuner)
}

// Answers as a receiver that takes 200ms, and 1ms for each unit of weight.
fn timed(weight: Size) -> Outcome { :accepted(200ms + weight * 1ms) }

test "batches are cut to meet the target" {
  var tuner = tuner_of([10; 3000], starting_at(each(10, 100, 5000)))
  expect tuner.cost() is none
  log = run(edit tuner, (_, weight) => timed(weight))
  expect log.offered[8..log.offered.size - 1].all(batch => batch.size == 80)

  cost = tuner.cost() else panic("batches were timed")
  expect (cost.overhead_seconds - 0.2).abs() < 1e-9 and (cost.seconds_per_unit - 0.001).abs() < 1e-9
  expect_finished(tuner)
}

test "the ceiling holds batches back even when there's time for more" {
  var tuner = tuner_of([10; 1000], starting_at(100))
  log = run(edit tuner, (_, weight) => if weight > 300 { :too_large } else { timed(weight) })
  expect log.offered[15..log.offered.size - 1].all(batch => 28 <= batch.size <= 30)
  expect_finished(tuner)
}

test "forgetting the ceiling keeps the timings" {
  var tuner = tuner_of([10; 1000], starting_at(100))
  _ = run(edit tuner, (_, weight) => if weight > 500 { :too_large } else { timed(weight) })
  cost = tuner.cost()
  tuner.forget_size_ceiling()
  expect cost is not none and tuner.cost() == cost

  for item in 0..1000 { tuner.add(item, 10) }
  log = run(edit tuner, (_, weight) => timed(weight))
  expect log.offered[4..log.offered.size - 1].all(batch => batch.size == 80)
  expect_finished(tuner)
}

// Returns the number of items in each batch, for a receiver that takes no time.
fn ramp(weights: [Size], first_weight: Weight, growth_factor: Factor) -> List<Size> {
  var tuner = tuner_of(weights, Options { target: 1s, first_weight, growth_factor })
  log = run(edit tuner, (_, _) => :accepted(0s))
  expect_finished(tuner)
  log.offered.map(batch => batch.size)
}

test "batches grow by the chosen factor" {
  expect ramp([1; 150], 10, 2) == [10, 20, 40, 80]
  expect ramp([1; 475], 100, 1.5) == [100, 150, 225]
  expect ramp([1; 111], 1, 10) == [1, 10, 100]
}

test "growth that's too small for a whole item is saved until it pays for one" {
  expect ramp([1; 17], 1, 1.5) == [1, 1, 2, 3, 4, 6]
  expect ramp([1; 12], 1, 1.1) == [1, 1, 1, 1, 1, 1, 1, 1, 1, 1, 2]
}

test "items sorted by weight don't get stuck in batches of one" {
  expect ramp(List.filled_by(22, index => 1000 + index), 1000, 2) == [1, 1, 2, 3, 5, 9, 1]
}

test "after a bad item, batches grow back step by step" {
  var tuner = tuner_of([1; 23], starting_at(8))
  log = run(edit tuner, (items, _) => refuse_any([7], items))
  expect log.offered.map(batch => batch.size) == [8, 4, 4, 2, 2, 1, 1, 2, 4, 8, 1]
  expect_finished(tuner)
}

test "batches that are taken together don't compound their growth" {
  var tuner = tuner_of([1; 1000], starting_at(10))
  _ = answer_next(edit tuner, :accepted(0s))
  expect take_together(edit tuner, 4, 0s) == [20, 21, 21, 21]
  _ = tuner.into_waiting()
}

test "a failed batch doesn't let batches that are taken together grow further" {
  var tuner = tuner_of([1; 1000], starting_at(10))
  _ = answer_next(edit tuner, :accepted(0s))
  expect answer_next(edit tuner, each(:try_again, :bad_content)).size == 20
  expect take_together(edit tuner, 5, 0s) == [10, 10, 20, 21, 21]
  _ = tuner.into_waiting()
}

// Answers as a receiver for which some items are invalid, and which has a size limit.
fn timed_or_refused(bad: [u8], limit: Size, items: [Int], weight: Size) -> Outcome {
  if weight > limit { return :too_large }
  if bad.any(item => items.has(item)) { :bad_content } else { timed(weight) }
}

test "streaming gives the same batches as adding everything first" (
  weights: List<u8>,
  bad: List<u8>,
  is_slow: Bool,
) {
  limit = each(150, Size.largest())
  options = Options {
    target: 500ms,
    first_weight: 100,
    growth_factor: if is_slow { 1.2 } else { 2 },
  }

  var loaded = tuner_of(weights.map(weight => Size(weight)), options)
  expected = run(edit loaded, (items, weight) => timed_or_refused(bad, limit, items, weight))
  expect_finished(loaded)

  var tuner = Tuner<Int>.new(options), offered = List<List<Int>>()
  for index, weight in weights {
    tuner.add(index, weight)
    while tuner.has_full_batch() and tuner.next_batch() is some(batch) {
      offered.push(batch.items)
      outcome = timed_or_refused(bad, limit, batch.items, batch.weight)
      _ = tuner.report(batch, outcome)
    }
  }

  rest = run(edit tuner, (items, weight) => timed_or_refused(bad, limit, items, weight))
  expect offered + rest.offered == expected.offered
  expect_finished(tuner)
}

test "a batch is full after a split" {
  var tuner = tuner_of([1; 8], starting_at(100))
  expect not tuner.has_full_batch()
  _ = answer_next(edit tuner, each(:bad_content, :too_large, :try_again))
  expect tuner.has_full_batch()
  expect answer_next(edit tuner, untimed) == [0, 1, 2, 3]

  // The second half is full only once there's an item that can't join it.
  expect not tuner.has_full_batch()
  tuner.add(8)
  expect tuner.has_full_batch()
  expect tuner.into_waiting() == [4, 5, 6, 7, 8]
}

test "a batch is full when the split that ends it is further back in the queue" {
  var tuner = tuner_of([1; 2], Options { target: 1s, first_weight: 100, growth_factor: 100 })
  pair = tuner.next_batch() else panic("items are waiting")
  for item in 2..12 {
    tuner.add(item, if item == 11 { 50 } else { 1 })
  }

  ten = tuner.next_batch() else panic("items are waiting")
  _ = tuner.report(pair, :try_again)
  _ = tuner.report(ten, :too_large)
  for _ in 0..2 { _ = answer_next(edit tuner, untimed) }
  tuner.forget_size_ceiling()

  // The item at the front could go in a batch of five, but the pair has to go one by one.
  expect tuner.waiting_count() == 3 and tuner.has_full_batch()
  expect accept_all(edit tuner) == [[11], [0], [1]]
  expect_finished(tuner)
}

test "a batch is full when it's as far ahead of the reports as it may be" {
  var tuner = tuner_of([1; 55], starting_at(10))
  _ = answer_next(edit tuner, :accepted(0s))
  out = tuner.next_batch() else panic("items are waiting")
  expect tuner.waiting_count() == 25 and tuner.has_full_batch()
  _ = tuner.report(out, :accepted(0s))
  expect not tuner.has_full_batch()
  _ = tuner.into_waiting()
}

test "one heavy item is a full batch once another is waiting behind it" {
  var tuner = tuner_of([50], starting_at(10))
  expect not tuner.has_full_batch()
  tuner.add(1)
  expect tuner.has_full_batch()
  expect tuner.into_waiting() == [0, 1]
}

test "a batch is full once an item is waiting that it has no room for" {
  var tuner = tuner_of([4, 6], starting_at(10))
  expect not tuner.has_full_batch()
  tuner.add(2, 1)
  expect tuner.has_full_batch()

  // There's now time for any weight, so growth is the limit.
  _ = answer_next(edit tuner, :accepted(0s))
  tuner.add(3, 19)
  expect not tuner.has_full_batch()
  tuner.add(4, 1)
  expect tuner.has_full_batch()
  _ = tuner.into_waiting()
}

test "giving up returns the items that are left" {
  var tuner = tuner_of([1; 5], starting_at(2))
  _ = answer_next(edit tuner, untimed)
  _ = answer_next(edit tuner, :try_again)
  expect tuner.into_waiting() == [2, 3, 4]
}

// Gives results for the next batch, over and over until there's one for each item.
fn mark_next(edit tuner: Tuner<Int>, elapsed: Duration, pattern: [ItemResult]) {
  batch = tuner.next_batch() else panic("something is waiting")
  results = List.filled_by(batch.items.size, at => pattern[at % pattern.size])
  match tuner.report_items(batch, elapsed, results) {
    :settled(_, _) => {}
    :wrong_count(_) => panic("each item has a result")
  }
}

// Has room for any drawn items in its first batch.
fn roomy_tuner_of(weights: [Size]) -> Tuner<Int> { tuner_of(weights, starting_at(Size.largest())) }

test "results teach just what an accepted batch of the items that were dealt with would" (
  marked: List<(u8, ItemResult)>,
  elapsed: Duration,
) {
  if marked.is_empty() { return }

  var tuner = roomy_tuner_of(marked.map(((weight, _)) => Size(weight)))
  mark_next(edit tuner, elapsed, marked.map(((_, result)) => result))

  dealt_with = marked.filter(((_, result)) => result is not :try_again | :skipped)
  var twin = roomy_tuner_of(dealt_with.map(((weight, _)) => Size(weight)))
  timed = dealt_with.filter(((_, result)) => result is not :too_large)
  var timed_twin = roomy_tuner_of(timed.map(((weight, _)) => Size(weight)))
  if marked.any(((_, result)) => result is :accepted) {
    _ = answer_next(edit twin, :accepted(elapsed))
    _ = answer_next(edit timed_twin, :accepted(elapsed))
  }

  // Items that are too large are left out of the cost.
  expect tuner.cost() == timed_twin.cost()
  expect timed.size < dealt_with.size or tuner.timings == twin.timings

  // What's known to fit only shows once there's a ceiling.
  tuner.ceiling.record_too_large(1_000_000, [-1])
  twin.ceiling.record_too_large(1_000_000, [-1])
  expect tuner.ceiling.limit() == twin.ceiling.limit()
  expect tuner.growth.heaviest_accepted == twin.growth.heaviest_accepted
  expect tuner.growth.previous?.weight == marked.sum(((weight, _)) => max(Int(weight), 1))
  _ = tuner.into_waiting()
  _ = twin.into_waiting()
  _ = timed_twin.into_waiting()
}

// So the tests of meeting the target and of recovery cover these reports too.
test "while some items are accepted and none goes back, batches are as if all were accepted" (
  weights: List<u8>,
  overhead: OverheadMs,
  noise: u8,
) {
  all = List.filled_by(2000, at => Size(weights.get(at % (weights.size + 1)) else 1))
  var tuner = tuner_of(all, starting_at(100)), twin = tuner_of(all, starting_at(100))
  limit = each(1000, Size.largest())
  while tuner.next_batch() is some(batch) {
    sent = copy batch.items
    if batch.weight > limit {
      _ = tuner.report(batch, :too_large)
      expect answer_next(edit twin, :too_large) == sent
      continue
    }

    elapsed = (overhead + batch.weight + sent[0] * Int(noise) % 300) * 1ms
    results = sent.map(item => {
      if item % 3 == 0 and item != sent[0] { ItemResult.bad_content } else { ItemResult.accepted }
    })

    if tuner.report_items(batch, elapsed, results) is :wrong_count(_) {
      panic("the count is right")
    }

    expect answer_next(edit twin, :accepted(elapsed)) == sent
  }

  expect_finished(tuner)
  expect_finished(twin)
}

test "an item that's sent alone and marked too large is the same as one that's refused" {
  var tuner = tuner_of([1; 2], starting_at(2)), twin = tuner_of([1; 2], starting_at(2))
  _ = answer_next(edit tuner, :too_large)
  _ = answer_next(edit twin, :too_large)
  mark_next(edit tuner, 10ms, [:too_large])
  _ = answer_next(edit twin, :too_large)
  expect tuner.ceiling.limit() == twin.ceiling.limit()
  expect tuner.is_after_oversized == twin.is_after_oversized
  expect tuner.into_waiting() == twin.into_waiting()
}

test "an oversized item among accepted ones doesn't keep the next batch from growing" {
  var tuner = tuner_of([1; 2], starting_at(2))
  mark_next(edit tuner, 10ms, [:accepted, :too_large])
  expect not tuner.is_after_oversized
  expect_finished(tuner)
}

test "however its items are settled, a refusal is no longer kept open for them" {
  var tuner = Tuner<Int>.new(starting_at(4), max_tries: 1)
  for item in 0..4 { tuner.add(item) }
  _ = answer_next(edit tuner, :too_large)
  result: ItemResult = each(:accepted, :bad_content, :too_large, :try_again)
  for _ in 0..2 { mark_next(edit tuner, 10ms, [result]) }
  expect not tuner.ceiling.refusals.is_any_open()
  expect_finished(tuner)
}
