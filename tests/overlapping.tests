// Imports with several batches out at once, judged only by what a user of the package can see.

import batchtuner {
  Batch, Factor, Fate, ItemCount, ItemFates, ItemReason, ItemResult, Options, Outcome, Tries, Tuner,
}
import random
import tasks

type Step =
  | add(List<u8>)
  | take_batch
  | report(u8, Outcome)  // The number picks one of the batches that are out.
  | report_items(u8, Duration, Pattern)
  | miscount(u8, List<ItemResult>)
  | forget_ceiling

// Results that are repeated until there's one for each item.
type Pattern = List<ItemResult> where it.size >= 1

// Watches an import, and expects the spec's rules of everything that it sees. An item is its own
// position in weights.
type Referee {
  factor: Factor,
  max_tries: Tries? = none,
  max_items: ItemCount? = none,
  weights: List<Int> = [],
  waiting: List<Int> = [],
  tries: Map<Int, Int> = Map(),
  max_counts: Map<Int, Int> = Map(),  // The longest batch that each halved item may be in.
  settled: Set<Int> = Set(),
  refused: List<List<Int>> = [],
  too_large: List<List<Int>> = [],  // The batches refused for size since the ceiling was cleared.
  oversized: Set<Int> = Set(),  // The items that were rejected as too large.
  previous: (Int, Int)? = none,  // The last batch's count and weight.
  unused: Int = 0,  // Growth that earlier batches were allowed but didn't use, in hundredths.
}

// A refusal for size counts unless it held an item that has been rejected as too large.
fn Referee.ceiling(self) -> Int? {
  counting = @too_large.filter(batch => not batch.any(item => @oversized.has(item)))
  lightest = try counting.map(batch => batch.sum(item => @weights[item])).min()
  lightest - 1
}

fn Referee.add(edit self, edit tuner: Tuner<Int>, weight: Size) {
  tuner.add(@weights.size, weight)
  @waiting.push(@weights.size)
  @weights.push(max(weight, 1))
}

fn Referee.forget_ceiling(edit self, edit tuner: Tuner<Int>) {
  tuner.forget_size_ceiling()
  @too_large.clear()
  expect tuner.size_ceiling() is none
}

fn Referee.see_batch(edit self, items: [Int], weight: Int) {
  expect not items.is_empty() and weight == items.sum(item => @weights[item])
  expect items.size <= (@max_items else items.size)
  expect not items.any(item => @settled.has(item))
  expect items == @waiting[..items.size]
  @waiting.remove_range(0, items.size)
  expect items.all(item => items.size <= (@max_counts.get(item) else items.size))
  expect not @refused.any(batch => batch.size > 1 and batch.all(item => items.has(item)))

  if @previous is some((previous_count, previous_weight)) {
    allowed = previous_weight * @factor.units
    if 100 * weight > allowed and items.size > 1 {
      expect items.size <= previous_count + 1
      expect 100 * (weight - @weights[items[items.size - 1]]) <= allowed
      expect 100 * weight <= allowed + @unused
    }

    @unused = max(@unused + allowed - 100 * weight, 0)
  }

  @previous = (items.size, weight)
}

fn Referee.take_batch(edit self, edit tuner: Tuner<Int>) -> Batch<Int>? {
  was_full = tuner.has_full_batch()
  taken = tuner.next_batch()
  expect was_full == (tuner.waiting_count() > 0)

  batch = try take taken
  @see_batch(batch.items, batch.weight)
  expect batch.items.size == 1 or batch.weight <= (@ceiling() else batch.weight)
  batch
}

fn Referee.report(edit self, edit tuner: Tuner<Int>, take batch: Batch<Int>, outcome: Outcome) {
  sent = copy batch.items
  if outcome is :too_large { @too_large.push(sent) }
  match tuner.report(batch, outcome) {
    :accepted(items) => {
      expect outcome is :accepted(_) and items == sent
      for item in items { expect @settled.add(item) }
    }
    :rejected(item, reason) => {
      expect sent == [item] and @settled.add(item)
      expect (outcome, reason) is (:too_large, :too_large) | (:bad_content, :bad_content)
      if reason is :too_large { @oversized.add(item) }
    }
    :requeued => {
      expect outcome is not :accepted(_)
      @see_halving(sent)
      @waiting = sent + @waiting
    }
  }

  expect tuner.size_ceiling() == @ceiling()
}

fn Referee.see_halving(edit self, items: [Int]) {
  @refused.push(items)
  for item in items { @max_counts[item] = (items.size + 1) / 2 }
}

fn Referee.report_items(
  edit self,
  edit tuner: Tuner<Int>,
  take batch: Batch<Int>,
  elapsed: Duration,
  results: [ItemResult],
) {
  sent = copy batch.items
  var kept = List<Int>(), refused = List<(Int, ItemReason)>()
  for at, item in sent {
    match results[at] {
      :accepted => kept.push(item)
      :bad_content => refused.push((item, :bad_content))
      :too_large => {
        refused.push((item, :too_large))
        @oversized.add(item)
      }
      :try_again => {
        @tries.increment(item)
        if @tries.get(item) == @max_tries { refused.push((item, :out_of_tries)) }
      }
      :skipped => {}
    }
  }

  for item in kept + refused.map(((item, _)) => item) { expect @settled.add(item) }
  returning = sent.filter(item => not @settled.has(item))
  if returning == sent { @see_halving(sent) }
  @waiting = returning + @waiting

  cost = tuner.cost()
  match tuner.report_items(batch, elapsed, results) {
    :settled(accepted, rejected) => expect accepted == kept and rejected == refused
    :wrong_count(_) => panic("each item has a result")
  }

  expect tuner.size_ceiling() == @ceiling() and tuner.waiting_count() == @waiting.size
  expect not kept.is_empty() or tuner.cost() == cost
}

// Reports a batch with a result too few or too many, and returns it.
fn miscount(edit tuner: Tuner<Int>, take batch: Batch<Int>, results: [ItemResult]) -> Batch<Int> {
  wrong = if results.size == batch.items.size { results[1..] } else { results }
  match tuner.report_items(batch, 1s, wrong) {
    :settled(_, _) => panic("the count is wrong")
    :wrong_count(refused) => refused
  }
}

test "the rules hold in whatever order batches are taken and reported" (
  steps: List<Step>,
  first: u8,
) {
  growth_factor: Factor = each(1.01, 1.5, 2, 10)
  max_tries: Tries? = each(none, 1, 2)
  (min_items, max_items): (ItemCount, ItemCount?) = each((1, none), (1, 3), (4, none), (3, 5))
  options = Options { target: 1s, first_weight: Int(first) + 1, growth_factor }
  var tuner = Tuner<Int>.new(options, max_tries, min_items, max_items)
  var referee = Referee { factor: growth_factor, max_tries, max_items }, out = List<Batch<Int>>()
  for step in steps {
    match step {
      :add(weights) => for weight in weights { referee.add(edit tuner, weight) }
      :take_batch => if referee.take_batch(edit tuner) is some(batch) { out.push(batch) }
      :report(pick, outcome) => if not out.is_empty() {
        batch = out.remove(Int(pick) % out.size)
        referee.report(edit tuner, batch, outcome)
      }
      :report_items(pick, elapsed, pattern) => if not out.is_empty() {
        batch = out.remove(Int(pick) % out.size)
        results = List.filled_by(batch.items.size, at => pattern[at % pattern.size])
        referee.report_items(edit tuner, batch, elapsed, results)
      }
      :miscount(pick, results) => if not out.is_empty() {
        batch = out.remove(Int(pick) % out.size)
        out.push(miscount(edit tuner, batch, results))
      }
      :forget_ceiling => referee.forget_ceiling(edit tuner)
    }
  }

  for batch in take out { referee.report(edit tuner, batch, :bad_content) }
  while referee.take_batch(edit tuner) is some(batch) {
    referee.report(edit tuner, batch, :accepted(100ms))
  }

  expect referee.settled.size == referee.weights.size
  expect tuner.into_waiting().is_empty()
}

type Row = good | bad | oversized
type OutCount = Int where 1 <= it <= 8

fn result_for(kind: Row, roll: Int) -> ItemResult {
  match (roll, kind) {
    (0, _) => :skipped
    (1, _) => :try_again
    (_, :good) => :accepted
    (_, :bad) => :bad_content
    (_, :oversized) => :too_large
  }
}

// Drawn steps seldom follow a refusal all the way down to one item, as a real receiver does. Halves
// from different batches also join here, so refusals overlap without one holding the other.
test "oversized items leave no ceiling below the receiver's limit, in any order of reports" (
  rows: List<(Row, u8)>,
  out_count: OutCount,
  seed: u8,
) {
  limit = each(300, Size.largest())
  is_ever_cleared = each(false, true)
  is_ever_itemized = each(false, true)
  var tuner = Tuner<Int>.new(Options { target: 1s, first_weight: 1000 })
  var referee = Referee { factor: 2 }, kinds = List<Row>(), rng = random.new(seed)
  for (kind, weight) in rows {
    kinds.append([kind] + List.filled(rng.below(8), Row.good))
    referee.add(edit tuner, weight)
    while referee.weights.size < kinds.size { referee.add(edit tuner, Size(rng.below(100))) }
  }

  var out = List<Batch<Int>>()
  while not out.is_empty() or tuner.waiting_count() > 0 {
    while out.size < out_count and referee.take_batch(edit tuner) is some(batch) { out.push(batch) }
    if is_ever_cleared and rng.below(10) == 0 { referee.forget_ceiling(edit tuner) }

    batch = out.remove(rng.below(out.size))
    if is_ever_itemized and batch.weight <= limit and rng.below(2) == 0 {
      results = batch.items.map(item => result_for(kinds[item], roll: rng.below(4)))
      referee.report_items(edit tuner, batch, 10ms, results)
      continue
    }

    outcome: Outcome = if rng.below(10) == 0 {
      :try_again
    } else if batch.weight > limit or batch.items.any(item => kinds[item] is :oversized) {
      :too_large
    } else if batch.items.any(item => kinds[item] is :bad) {
      :bad_content
    } else {
      :accepted(10ms)
    }

    referee.report(edit tuner, batch, outcome)
  }

  // None is left, but the compiler can't see that.
  for batch in take out { referee.report(edit tuner, batch, :try_again) }
  expect (tuner.size_ceiling() else Size.largest()) >= limit
  expect referee.settled.size == kinds.size
    and referee.oversized.size == kinds.count(kind => kind is :oversized)
  expect tuner.into_waiting().is_empty()
}

port Import {
  next_batch() -> Batch<Int>?
  report(take batch: Batch<Int>, outcome: Outcome) -> Fate<Int>
  report_items(take batch: Batch<Int>, elapsed: Duration, results: [ItemResult]) -> ItemFates<Int>
}

shared type Rows { tuner: Tuner<Int> }

Rows is Import {
  fn next_batch(edit self) -> Batch<Int>? { @tuner.next_batch() }

  fn report(edit self, take batch: Batch<Int>, outcome: Outcome) -> Fate<Int> {
    @tuner.report(batch, outcome)
  }

  fn report_items(
    edit self,
    take batch: Batch<Int>,
    elapsed: Duration,
    results: [ItemResult],
  ) -> ItemFates<Int> {
    @tuner.report_items(batch, elapsed, results)
  }
}

fn is_bad(row: Int) -> Bool { row % 97 == 13 }

// Returns the rows that this worker saw settled, each with whether it was accepted. A worker that
// puts a batch back carries on, so the last one to stop leaves nothing waiting.
fn work(is_itemized: Bool) -> List<(Int, Bool)> {
  var settled = List<(Int, Bool)>()
  while Import.next_batch() is some(batch) {
    started = Clock.monotonic()
    _ = tasks.sleep(50ms + batch.weight * 1ms)
    if is_itemized and batch.weight <= 300 {
      // The receiver throttles all but the first 20 rows.
      results = List.filled_by(batch.items.size, at => {
        if at >= 20 {
          ItemResult.try_again
        } else if is_bad(batch.items[at]) {
          :bad_content
        } else {
          :accepted
        }
      })

      match Import.report_items(batch, Clock.monotonic() - started, results) {
        :settled(accepted, rejected) => {
          settled.extend(accepted.map(row => (row, true)))
          settled.extend(rejected.map(((row, _)) => (row, false)))
        }
        :wrong_count(_) => panic("each row has a result")
      }

      continue
    }

    outcome: Outcome = if batch.weight > 300 {
      :too_large
    } else if batch.items.any(is_bad) {
      :bad_content
    } else {
      :accepted(Clock.monotonic() - started)
    }

    match Import.report(batch, outcome) {
      :accepted(rows) => settled.extend(rows.map(row => (row, true)))
      :rejected(row, _) => settled.push((row, false))
      :requeued => {}
    }
  }

  settled
}

test "four tasks that share a tuner settle each row once, and reject just the bad ones" {
  var tuner = Tuner<Int>.new(Options { target: 1s, first_weight: 50 })
  for row in 0..2000 { tuner.add(row, 1 + row % 9) }
  var rows = Rows { tuner }
  itemizing = each(0, 2, 4)  // How many of the workers report each row.
  by_worker = with Import = edit rows { tasks.map_index(4, worker => work(worker < itemizing)) }
  expect take rows.tuner.into_waiting().is_empty()
  expect by_worker.all(settled => not settled.is_empty())
  expect by_worker.join([]).sorted() == List.filled_by(2000, row => (row, not is_bad(row)))
}
