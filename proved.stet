// Rules about whole imports. This file is only here for its proofs, and users can't import it.

import ./batchtuner { Outcome, Tuner }

pub type Verdict = accepted(Duration) | too_large | bad_content

// Stands for any receiver at all that accepts or refuses each batch.
pub port Receiver {
  send(items: [Int]) -> Verdict
}

// Sends batches one at a time, and returns the items as they're accepted or rejected.
pub fn settle_all(edit tuner: Tuner<Int>) -> List<Int> {
  claim terminates
  claim result == (old tuner).waiting()

  var settled = List<Int>()
  loop {
    invariant settled + tuner.waiting() == (old tuner).waiting()
    decreases (tuner.waiting().size, tuner.max_count_at(0))

    batch = tuner.next_batch() else return settled
    outcome: Outcome = match Receiver.send(batch.items) {
      :accepted(elapsed) => :accepted(elapsed)
      :too_large => :too_large
      :bad_content => :bad_content
    }

    match tuner.report(batch, outcome) {
      :accepted(items) => settled.append(items)
      :rejected(item, _) => settled.push(item)
      :requeued => {}
    }
  }
}

// Returns whether has_full_batch foretold that the next batch would leave something waiting.
pub fn foretells_a_full_batch(edit tuner: Tuner<Int>, outcome: Outcome) -> Bool {
  claim result

  spec before = tuner
  was_full = tuner.has_full_batch()
  batch = tuner.next_batch() else return not was_full
  is_any_left = tuner.waiting_count() > 0
  prove if is_any_left { was_full } by { batchtuner.longer_is_no_easier(before, batch.items.size) }
  _ = tuner.report(batch, outcome)
  was_full == is_any_left
}

pub type Step = add(Int, Size) | send(Outcome)

// Refuses a batch as too large, and then carries on in any way. Returns whether a later batch of
// several items was as heavy, as it would be if it held all of the refused one.
pub fn offers_as_much_again(edit tuner: Tuner<Int>, steps: [Step]) -> Bool {
  claim not result

  refused = tuner.next_batch() else return false
  refused_weight = refused.weight
  _ = tuner.report(refused, :too_large)
  for step in steps {
    invariant tuner.size_ceiling() is some(highest) and highest < refused_weight

    match step {
      :add(item, weight) => tuner.add(item, weight)
      :send(outcome) => {
        batch = tuner.next_batch() else continue
        is_as_heavy = batch.items.size > 1 and batch.weight >= refused_weight
        _ = tuner.report(batch, outcome)
        if is_as_heavy { return true }
      }
    }
  }

  false
}
