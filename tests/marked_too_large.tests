// How batches are sized when the receiver marks some rows as too large and keeps the rest, judged
// only by what a user of the package can see. The target is 1s, and the factor is 2.

import batchtuner { Cost, ItemCount, ItemResult, Options, Tuner, Weight }
import ./helpers/jitter { Jitter, SlightPercent, Unevenness }
import ./helpers/receiver { Receiver }

// What an ordinary row weighs. The receiver turns away any that's heavier.
const row_weight = 100

// The size of each batch, how many of its rows were kept, and the time that was reported for it.
data Sent { size: Size, kept: Size, elapsed: Duration }

// Imports rows of these weights, one batch at a time. time_of gets the batch's number, from 1, and
// how many of its rows were kept.
fn import_rows(
  weights: [Weight],
  min_items: ItemCount,
  time_of: fn(Int, Size) -> Duration,
) -> List<Sent> {
  var tuner = Tuner<Weight>.new(Options { target: 1s, first_weight: 1000 }, min_items: min_items)
  for weight in weights { tuner.add(weight, weight) }
  var sent = List<Sent>()
  while tuner.next_batch() is some(batch) {
    results = batch.items.map(weight => {
      if weight > row_weight { ItemResult.too_large } else { ItemResult.accepted }
    })

    kept = results.count(result => result is :accepted)
    elapsed = time_of(sent.size + 1, kept)
    sent.push(Sent { size: results.size, kept, elapsed })
    if tuner.report_items(batch, elapsed, results) is :wrong_count(_) {
      panic("each row has a result")
    }
  }

  expect tuner.into_waiting().is_empty()
  sent
}

// Returns the weights of this many rows, which are numbered from 1.
fn rows(count: Size, oversized_weight: Weight, is_oversized: fn(Int) -> Bool) -> List<Weight> {
  List.filled_by(count, at => if is_oversized(at + 1) { oversized_weight } else { row_weight })
}

test "a huge row that's turned away doesn't put the whole import in the next batch" {
  huge_rows: List<Int> = each([4], [5001, 5006])
  weights = rows(200_000, 10_000_000, row => huge_rows.has(row))
  sent = import_rows(weights, min_items: 10, (_, kept) => 100ms + kept * 1ms)
  expect sent.all(batch => batch.elapsed <= 1500ms) and sent.size <= 250
}

test "batches still grow when every tenth row is turned away" {
  weights = rows(200_000, 1500, row => row % 10 == 0)
  sent = import_rows(weights, min_items: each(10, 1), (_, kept) => 100ms + kept * 1ms)
  expect sent.sum(batch => batch.kept) == 180_000
  expect sent.all(batch => batch.elapsed <= 1500ms) and sent.size <= 700
}

type EasyOverheadMs = Int where 0 <= it <= 800
type FewRows = Int where 1 <= it <= 40
type OversizedWeight = Int where 101 <= it <= 1_000_000_000

// This many ordinary rows, and then an oversized one.
data RowRun { gap: u8, oversized_weight: OversizedWeight }

type RowRuns = List<RowRun> where it.size <= 20

test "wherever rows are turned away, and whatever they weigh, no batch is far too large" (
  runs: RowRuns,
  overhead: EasyOverheadMs,
  fewest: FewRows,
) {
  weights = runs.flat_map(run => {
    List.filled(run.gap, Weight(row_weight)) + [Weight(run.oversized_weight)]
  })

  all = weights + List.filled(3000, Weight(row_weight))
  sent = import_rows(all, min_items: fewest, (_, kept) => overhead * 1ms + kept * 5ms)
  expect sent.all(batch => batch.elapsed <= 1500ms)
}

// A batch of some ordinary rows and some oversized ones, and the milliseconds that it takes.
data Mixed { kept: FewRows, oversized: List<OversizedWeight>, ms: u16 }

// Returns the cost after these batches. weight_of gives each oversized row's weight.
fn cost_after(batches: [Mixed], weight_of: fn(OversizedWeight) -> Weight) -> Cost? {
  // These let each batch take all that's waiting.
  options = Options { target: 1s, first_weight: 1, growth_factor: 1_000_000_000_000 }
  var tuner = Tuner<Int>.new(options, min_items: 1_000_000)
  for mixed in batches {
    for _ in 0..mixed.kept { tuner.add(0, row_weight) }
    for weight in mixed.oversized { tuner.add(0, weight_of(weight)) }
    batch = tuner.next_batch() else panic("items are waiting")
    results = List.filled(mixed.kept, ItemResult.accepted)
      + List.filled(mixed.oversized.size, ItemResult.too_large)
    if tuner.report_items(batch, Int(mixed.ms) * 1ms, results) is :wrong_count(_) {
      panic("each row has a result")
    }
  }

  cost = tuner.cost()
  expect tuner.into_waiting().is_empty()
  cost
}

test "whatever the timings, the cost doesn't depend on what the rows turned away weigh" (
  batches: List<Mixed>,
) {
  expect cost_after(batches, weight => weight) == cost_after(batches, _ => 1)
}

type Gap = Int where 4 <= it <= 30
type CommonWeight = Int where 101 <= it <= 1500

test "rows that are often turned away don't keep batches from growing" (
  gap: Gap,
  oversized_weight: CommonWeight,
  kind: Unevenness,
  percent: SlightPercent,
  seed: u8,
) {
  overhead: Duration = each(100ms, 500ms, 1500ms)

  // With no fewest, a row that outweighs those before it may always go alone, as README.md says.
  (min_items, weight): (ItemCount, Weight) =
    each((10, oversized_weight), (1, min(oversized_weight, 50 * gap)))
  weights = rows(15_000, weight, row => row % gap == 0)
  receiver = Receiver(overhead, 2ms)
  var jitter = Jitter(kind, percent, seed)
  sent =
    import_rows(weights, min_items, (number, kept) => jitter.apply(number, receiver.time_for(kept)))

  // Any row might be kept, so each takes up room by its weight.
  requests_needed = weights.sum() / (receiver.suitable_size() * row_weight)

  // Late batches wander when timings are uneven, as rule 10 in NOTES.md allows.
  leeway = if overhead < 1s { 2 } else { 5 }
  expect sent.size <= leeway * requests_needed + 60
}

test "jitter doesn't hide the overhead of batches that rows turned away have left early" {
  (gap, weight, swing): (Int, Weight, Int) = each((4, 200, 10), (23, 988, 6))
  sent = import_rows(rows(15_000, weight, row => row % gap == 0), min_items: 1, (number, kept) => {
    percent = if number % 2 == 1 { 100 + swing } else { 100 - swing }
    (500ms + kept * 2ms) * percent / 100
  })

  // Batches of the weight that suits would take about 80 requests.
  expect sent.size <= 160
}
