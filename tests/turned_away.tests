// How batches are sized when the receiver marks some rows as too large and keeps the rest, judged
// only by what a user of the package can see. The target is 1s, and the factor is 2.

import batchtuner { ItemCount, ItemResult, Options, Tuner, Weight }

// What an ordinary row weighs. The receiver turns away any that's heavier.
const row_weight = 100

// The size of each batch, how many of its rows were kept, and the time that was reported for it.
data Sent { size: Size, kept: Size, elapsed: Duration }

// Imports rows of these weights, one batch at a time. time_of gets the batch's number, from 1, and
// how many of its rows were kept.
fn import_rows(
  weights: [Weight],
  min_items: ItemCount,
  time_of: fn(Int, Size) -> Duration,
) -> List<Sent> {
  var tuner = Tuner<Weight>.new(Options { target: 1s, first_weight: 1000 }, min_items: min_items)
  for weight in weights { tuner.add(weight, weight) }
  var sent = List<Sent>()
  while tuner.next_batch() is some(batch) {
    results = batch.items.map(weight => {
      if weight > row_weight { ItemResult.too_large } else { ItemResult.accepted }
    })

    kept = results.count(result => result is :accepted)
    elapsed = time_of(sent.size + 1, kept)
    sent.push(Sent { size: results.size, kept, elapsed })
    if tuner.report_items(batch, elapsed, results) is :wrong_count(_) {
      panic("each row has a result")
    }
  }

  expect tuner.into_waiting().is_empty()
  sent
}

// Returns the weights of this many rows, which are numbered from 1.
fn rows(count: Size, oversized_weight: Weight, is_oversized: fn(Int) -> Bool) -> List<Weight> {
  List.filled_by(count, at => if is_oversized(at + 1) { oversized_weight } else { row_weight })
}

test "a huge row that's turned away doesn't put the whole import in the next batch" {
  huge_rows: List<Int> = each([4], [5001, 5006])
  weights = rows(200_000, 10_000_000, row => huge_rows.has(row))
  sent = import_rows(weights, min_items: 10, (_, kept) => 100ms + kept * 1ms)
  expect sent.all(batch => batch.elapsed <= 1500ms) and sent.size <= 250
}

test "batches still grow when every tenth row is turned away" {
  weights = rows(200_000, 1500, row => row % 10 == 0)
  sent = import_rows(weights, min_items: each(10, 1), (_, kept) => 100ms + kept * 1ms)
  expect sent.sum(batch => batch.kept) == 180_000
  expect sent.all(batch => batch.elapsed <= 1500ms) and sent.size <= 700
}
