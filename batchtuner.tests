// Makes a tuner whose items are the positions of the given weights.
fn tuner_of(weights: [Size], options: Options) -> Tuner<Int> {
  var tuner = Tuner<Int>.new(options)
  for index, weight in weights { tuner.add(index, weight) }
  tuner
}

// What happened in an import.
data Run {
  offered: List<List<Int>> = [],
  accepted: List<Int> = [],
  rejected: List<(Int, Reason)> = [],
}

// Sends batches one at a time, until nothing is waiting.
fn run(edit tuner: Tuner<Int>, send: fn([Int], Size) -> Outcome) -> Run {
  var log = Run {}
  while tuner.next_batch() is some(batch) {
    log.offered.push(batch.items)
    outcome = send(batch.items, batch.weight)
    match tuner.report(batch, outcome) {
      :accepted(items) => log.accepted.extend(items)
      :rejected(item, reason) => log.rejected.push((item, reason))
      :requeued => {}
    }
  }

  log
}

fn accept_all(edit tuner: Tuner<Int>) -> List<List<Int>> {
  run(edit tuner, (_, _) => :accepted).offered
}

// Answers as a receiver for which the given items are invalid.
fn refuse_any(bad: [Int], items: [Int]) -> Outcome {
  if items.any(item => bad.has(item)) { :bad_content } else { :accepted }
}

// Reports the next batch, and returns its items.
fn answer_next(edit tuner: Tuner<Int>, outcome: Outcome) -> List<Int> {
  batch = tuner.next_batch() else panic("something is waiting")
  items = copy batch.items
  _ = tuner.report(batch, outcome)
  items
}

test "items are cut by weight, in the order they were added" {
  var tuner = tuner_of([4, 6, 1, 9, 1], Options { first_weight: 10 })
  expect tuner.waiting_count() == 5
  expect accept_all(edit tuner) == [[0, 1], [2, 3], [4]]
  expect tuner.waiting_count() == 0
}

test "an item that's heavier than any batch goes alone" {
  var tuner = tuner_of([1, Size.largest(), 1], Options { first_weight: 10 })
  expect accept_all(edit tuner) == [[0], [1], [2]]
}

test "weightless items count as 1" {
  var tuner = tuner_of([0, 0, 0], Options { first_weight: 2 })
  expect accept_all(edit tuner) == [[0, 1], [2]]
}

test "a batch with bad content is halved until the bad item is alone" {
  var tuner = tuner_of([1; 8], Options { first_weight: 8 })
  log = run(edit tuner, (items, _) => refuse_any([2], items))
  expect log.offered
    == [[0, 1, 2, 3, 4, 5, 6, 7], [0, 1, 2, 3], [0, 1], [2, 3], [2], [3], [4, 5, 6, 7]]
  expect log.accepted == [0, 1, 3, 4, 5, 6, 7]
  expect log.rejected == [(2, :bad_content)]
}

test "when every item is bad, each is rejected once" {
  var tuner = tuner_of([1; 5], Options { first_weight: 8 })
  log = run(edit tuner, (_, _) => :bad_content)
  expect log.accepted.is_empty() and log.rejected.map(((item, _)) => item) == [0, 1, 2, 3, 4]
}

test "items that are only bad together are all accepted" {
  var tuner = tuner_of([1; 4], Options { first_weight: 4 })
  log = run(edit tuner, (items, _) => if items.has(0) and items.has(1) {
    :bad_content
  } else {
    :accepted
  })

  expect log.accepted == [0, 1, 2, 3] and log.rejected.is_empty()
}

test "an outage halves batches, but rejects nothing" {
  var tuner = tuner_of([1; 4], Options { first_weight: 4 })
  tries = List.filled_by(4, _ => answer_next(edit tuner, :try_again))
  expect tries == [[0, 1, 2, 3], [0, 1], [0], [0]]
  expect run(edit tuner, (_, _) => :accepted).accepted == [0, 1, 2, 3]
}
