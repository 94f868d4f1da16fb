// What becomes of the size ceiling when an item is rejected, judged only by what a user of the
// package can see. The target is 1s, and the factor is 2.

import batchtuner { Options, Outcome, Tuner, Weight }
import ./helpers/letters { add_each, take_batch, tuner_of }
import ./helpers/receiver { Receiver }

const oversized = 30_001

// How an import ended.
data Ending { requests: Int, rejected: List<Int>, ceiling: Size? }

// Imports items 1 to 200,000, with one batch out at a time. Any that holds the oversized item is
// refused as too large.
fn import_all(receiver: Receiver, first_weight: Weight, weight_of: fn(Int) -> Size) -> Ending {
  var tuner = Tuner<Int>.new(Options { target: 1s, first_weight })
  for item in 1..=200_000 { tuner.add(item, weight_of(item)) }

  var requests = 0, rejected = List<Int>()
  while tuner.next_batch() is some(batch) {
    requests += 1
    outcome: Outcome = if batch.items.has(oversized) {
      :too_large
    } else {
      receiver.answer(batch.weight)
    }

    if tuner.report(batch, outcome) is :rejected(item, _) { rejected.push(item) }
  }

  ceiling = tuner.size_ceiling()
  expect tuner.into_waiting().is_empty()
  Ending { requests, rejected, ceiling }
}

test "one oversized row among counted ones doesn't hold later batches down" {
  ending = import_all(Receiver(100ms, 500us), first_weight: 10, _ => 1)
  expect ending.rejected == [oversized]
  expect ending.requests <= 200 and ending.ceiling is none
}

test "a limit on each item isn't taken for the limit on a batch" {
  receiver = Receiver { ..Receiver(100ms, 1us), limit: 256_000 }
  ending =
    import_all(receiver, first_weight: 10_000, item => if item == oversized { 20_000 } else { 400 })
  expect ending.rejected == [oversized]
  expect ending.requests <= 450
  expect ending.ceiling is some(ceiling) and ceiling >= 256_000
}

const accepted: Outcome = :accepted(10ms)

// Takes and reports the next batch, and returns the ceiling.
fn answer(edit tuner: Tuner<Char>, letters: Str, outcome: Outcome) -> Size? {
  batch = take_batch(edit tuner, letters)
  fate = tuner.report(batch, outcome)
  expect (fate is :rejected(_, _)) == (letters.size == 1 and outcome is :too_large | :bad_content)
  tuner.size_ceiling()
}

test "a rejection lifts every refusal that held the item" {
  var tuner = tuner_of("abcd", 10)
  expect answer(edit tuner, "abcd", :too_large) == 39
  expect answer(edit tuner, "ab", accepted) == 39
  expect answer(edit tuner, "cd", :too_large) == 19
  expect answer(edit tuner, "c", :too_large) is none
  expect answer(edit tuner, "d", accepted) is none
  expect tuner.into_waiting().is_empty()
}

// Returns a tuner that has learned a limit from abcd, and has then had ef refused.
fn after_two_refusals() -> Tuner<Char> {
  var tuner = tuner_of("abcd", 10)
  expect answer(edit tuner, "abcd", :too_large) == 39
  expect answer(edit tuner, "ab", accepted) == 39
  expect answer(edit tuner, "cd", accepted) == 39
  add_each(edit tuner, "ef", 10)
  expect answer(edit tuner, "ef", :too_large) == 19
  tuner
}

test "a limit that was learned from other batches is remembered" {
  var tuner = after_two_refusals()
  expect answer(edit tuner, "e", :too_large) == 39
  expect tuner.into_waiting() == ['f']
}

test "a rejection doesn't bring back a ceiling that was cleared" {
  var tuner = after_two_refusals()
  tuner.forget_size_ceiling()
  expect answer(edit tuner, "e", :too_large) is none
  expect tuner.into_waiting() == ['f']
}

test "a rejection for bad content lifts nothing" {
  var tuner = after_two_refusals()
  expect answer(edit tuner, "e", :bad_content) == 19
  expect answer(edit tuner, "f", accepted) == 19
  expect tuner.into_waiting().is_empty()
}

test "a rejection leaves the refusal of another batch that was out at the same time" {
  var tuner = tuner_of("ab", 10, first_weight: 20)
  add_each(edit tuner, "cd", 8)
  ab = take_batch(edit tuner, "ab")
  cd = take_batch(edit tuner, "cd")
  _ = tuner.report(ab, :too_large)
  expect tuner.size_ceiling() == 19
  _ = tuner.report(cd, :too_large)
  expect tuner.size_ceiling() == 15
  expect answer(edit tuner, "c", :too_large) == 19
  expect tuner.into_waiting() == ['d', 'a', 'b']
}

test "an item's own refusal sets no ceiling" {
  var tuner = tuner_of("a", 500)
  expect answer(edit tuner, "a", :too_large) is none
  expect tuner.into_waiting().is_empty()
}

type SmallLimit = Int where 20 <= it <= 2000

// Sends this many batches of items that weigh 1, to a receiver that refuses any item that's true.
// Returns the weight of each.
fn send(edit tuner: Tuner<Bool>, batches: Size, limit: SmallLimit) -> List<Size> {
  List.filled_by(batches, _ => {
    while not tuner.has_full_batch() { tuner.add(false) }
    batch = tuner.next_batch() else panic("items are waiting")
    weight = Size(batch.weight)
    outcome: Outcome = if weight > limit or batch.items.has(true) { :too_large } else { accepted }
    _ = tuner.report(batch, outcome)
    weight
  })
}

test "after an oversized item, batches grow straight back to the limit that they had found" (
  limit: SmallLimit,
  offset: u8,
) {
  var tuner = Tuner<Bool>.new(Options { target: 1s, first_weight: 10 })
  found = send(edit tuner, 60, limit)[59]
  ceiling = tuner.size_ceiling()
  for _ in 0..offset { tuner.add(false) }
  tuner.add(true)

  // No batch tries the limit again, or stops short of it.
  weights = send(edit tuner, 80, limit)
  expect weights.max() == found and weights[79] == found
  expect tuner.size_ceiling() == ceiling
  _ = tuner.into_waiting()
}
