// Reports with a result for each item, judged only by what a user of the package can see.

import batchtuner { Batch, ItemReason, ItemResult, Options, Outcome, Tries, Tuner }
import ./helpers/letters { add_each, take_batch, tuner_of }

data Settled { accepted: List<Char> = [], rejected: List<(Char, ItemReason)> = [] }

fn settle(
  edit tuner: Tuner<Char>,
  take batch: Batch<Char>,
  elapsed: Duration,
  results: [ItemResult],
) -> Settled {
  match tuner.report_items(batch, elapsed, results) {
    :settled(accepted, rejected) => Settled { accepted, rejected }
    :wrong_count(_) => panic("each item has a result")
  }
}

// Gives results for the next batch, which has to be these letters.
fn mark(edit tuner: Tuner<Char>, letters: Str, results: [ItemResult]) -> Settled {
  batch = take_batch(edit tuner, letters)
  settle(edit tuner, batch, 10ms, results)
}

// Reports the whole of the next batch, which has to be these letters.
fn answer(edit tuner: Tuner<Char>, letters: Str, outcome: Outcome) {
  batch = take_batch(edit tuner, letters)
  _ = tuner.report(batch, outcome)
}

// Ends the import, whose next batch has to be these letters.
fn expect_next(take tuner: Tuner<Char>, letters: Str) {
  answer(edit tuner, letters, :try_again)
  _ = tuner.into_waiting()
}

test "a report with the wrong count is refused, and the batch can still be reported" {
  var tuner = tuner_of("abcdefg", 10, first_weight: 60)
  var batch = take_batch(edit tuner, "abcdef")
  for count in [5, 7, 0] {
    batch = match tuner.report_items(batch, 400ms, List.filled(count, ItemResult.accepted)) {
      :wrong_count(refused) => refused
      :settled(_, _) => panic("the count is wrong")
    }

    expect tuner.waiting_count() == 1 and tuner.cost() is none
  }

  results: List<ItemResult> = [:accepted, :skipped, :bad_content, :try_again, :too_large, :accepted]
  settled = settle(edit tuner, batch, 400ms, results)
  expect settled.accepted == ['a', 'f']
  expect settled.rejected == [('c', :bad_content), ('e', :too_large)]
  expect tuner.size_ceiling() is none

  cost = tuner.cost() else panic("a batch was timed")
  expect cost.overhead_seconds == 0.0 and (cost.seconds_per_unit - 0.4 / 30.0).abs() < 1e-9
  expect_next(tuner, "bdg")
}

test "a batch that goes back whole is halved" {
  var tuner = tuner_of("abcd", 10)
  expect mark(edit tuner, "abcd", [:skipped, :try_again, :skipped, :skipped]) == Settled {}
  expect tuner.cost() is none
  expect_next(tuner, "ab")
}

test "one rejection spares the rest of the batch a halving" {
  var tuner = tuner_of("abcd", 10)
  settled = mark(edit tuner, "abcd", [:skipped, :bad_content, :skipped, :skipped])
  expect settled == Settled { rejected: [('b', :bad_content)] }
  expect tuner.cost() is none
  expect_next(tuner, "acd")
}

// Returns a tuner that has had abcd refused as too large.
fn after_refusal(max_tries: Tries? = none) -> Tuner<Char> {
  var tuner = tuner_of("abcd", 10, max_tries: max_tries)
  answer(edit tuner, "abcd", :too_large)
  expect tuner.size_ceiling() == 39
  tuner
}

test "an item that goes back keeps the limit from an earlier halving" {
  var tuner = after_refusal()
  answer(edit tuner, "ab", :accepted(10ms))
  _ = mark(edit tuner, "cd", [:accepted, :try_again])
  add_each(edit tuner, "efg", 10)
  expect tuner.size_ceiling() == 39
  expect_next(tuner, "de")
}

test "an item that's marked too large lifts the refusal that held it" {
  var tuner = after_refusal()
  expect mark(edit tuner, "ab", [:accepted, :too_large]).rejected == [('b', :too_large)]
  expect tuner.size_ceiling() is none
  expect_next(tuner, "cd")
}

test "an item that's marked bad content lifts nothing" {
  var tuner = after_refusal()
  expect mark(edit tuner, "ab", [:accepted, :bad_content]).rejected == [('b', :bad_content)]
  expect tuner.size_ceiling() == 39
  expect_next(tuner, "cd")
}

test "an item that went back can still lift the refusal that held it" {
  var tuner = after_refusal()
  answer(edit tuner, "ab", :accepted(10ms))
  _ = mark(edit tuner, "cd", [:accepted, each(:skipped, :try_again)])
  _ = mark(edit tuner, "d", [:too_large])
  expect tuner.size_ceiling() is none
  expect tuner.into_waiting().is_empty()
}

test "an item that runs out of tries lifts nothing" {
  var tuner = after_refusal(max_tries: 1)
  expect mark(edit tuner, "ab", [:accepted, :try_again]).rejected == [('b', :out_of_tries)]
  expect tuner.size_ceiling() == 39
  expect_next(tuner, "cd")
}

test "skips and failures of a whole batch neither add to an item's tries nor reset them" {
  var tuner = tuner_of("abc", 10, max_tries: 2)
  expect mark(edit tuner, "abc", [:try_again, :skipped, :accepted]) == Settled { accepted: ['c'] }
  answer(edit tuner, "ab", each(:try_again, :bad_content, :too_large))
  expect mark(edit tuner, "a", [:try_again]) == Settled { rejected: [('a', :out_of_tries)] }
  expect mark(edit tuner, "b", [:try_again]) == Settled {}
  expect mark(edit tuner, "b", [:try_again]) == Settled { rejected: [('b', :out_of_tries)] }
  expect tuner.into_waiting().is_empty()
}

test "an item that runs out of tries spares the rest of the batch a halving" {
  var tuner = tuner_of("abcd", 10, max_tries: 1)
  settled = mark(edit tuner, "abcd", [:skipped, :try_again, :skipped, :skipped])
  expect settled == Settled { rejected: [('b', :out_of_tries)] }
  expect tuner.cost() is none
  expect_next(tuner, "acd")
}

test "an item that runs out of tries isn't timed" {
  var tuner = tuner_of("ab", 10, max_tries: 1)
  _ = mark(edit tuner, "ab", [:accepted, :try_again])
  expect tuner.cost() is some(cost) and (cost.seconds_per_unit - 0.001).abs() < 1e-9
  expect tuner.into_waiting().is_empty()
}

test "there's no limit on tries by default" {
  var tuner = tuner_of("a", 10)
  for _ in 0..1000 { expect mark(edit tuner, "a", [:try_again]) == Settled {} }
  expect tuner.into_waiting() == ['a']
}

test "growth counts a batch at the weight that was offered, and not the weight that was kept" {
  var tuner = tuner_of("abcdefghijklmnop", 10, first_weight: 40)
  _ = mark(edit tuner, "abcd", List.filled(4, ItemResult.accepted))
  _ = mark(edit tuner, "efghijkl", [ItemResult.accepted] + List.filled(7, ItemResult.skipped))
  expect_next(tuner, "fghijklmn")
}

// How an import of 200,000 items went.
data Run { sizes: List<Size> = [], accepted: List<Int> = [], rejected: List<Int> = [] }

const all_items = List.filled_by(200_000, at => at + 1)

// The receiver takes 0.1s, and 0.5ms for each item that it marks accepted or bad content.
fn import_all(results_for: fn([Int]) -> List<ItemResult>) -> Run {
  var tuner = Tuner<Int>.new(Options { target: 1s, first_weight: 10 }), run = Run {}
  for item in all_items { tuner.add(item) }
  while tuner.next_batch() is some(batch) {
    run.sizes.push(batch.items.size)
    results = results_for(batch.items)
    elapsed = 100ms + results.count(each => each is :accepted | :bad_content) * 500us
    match tuner.report_items(batch, elapsed, results) {
      :settled(accepted, rejected) => {
        expect rejected.all(((_, reason)) => reason is :bad_content)
        run.accepted.extend(accepted)
        run.rejected.extend(rejected.map(((item, _)) => item))
      }
      :wrong_count(_) => panic("each item has a result")
    }
  }

  expect tuner.into_waiting().is_empty()
  run
}

fn is_bad(item: Int) -> Bool { item % 100 == 0 }

fn Run.expect_to_reject_just_the_bad(self) {
  expect @rejected == all_items.filter(is_bad)
  expect @accepted == all_items.filter(item => not is_bad(item))
}

test "a receiver that keeps the good rows is sent each row once" {
  run = import_all(items => items.map(item => {
    if is_bad(item) { ItemResult.bad_content } else { ItemResult.accepted }
  }))

  run.expect_to_reject_just_the_bad()
  expect run.sizes.sum() == 200_000 and run.sizes.size <= 150
}

test "a receiver that names the bad rows and keeps nothing needs no halving" {
  run = import_all(items => {
    others: ItemResult = if items.any(is_bad) { :skipped } else { :accepted }
    items.map(item => if is_bad(item) { ItemResult.bad_content } else { others })
  })

  run.expect_to_reject_just_the_bad()
  expect run.sizes.size <= 320
}

test "an overloaded receiver isn't sent ever larger batches" {
  run = import_all(items => {
    List.filled_by(items.size, at => if at < 500 { ItemResult.accepted } else { :try_again })
  })

  expect run.accepted == all_items
  expect run.sizes.size <= 450 and run.sizes.all(size => size <= 1100)
}
