// Rules about whole imports. This file is only here for its proofs, and users can't import it.

import ./batchtuner { Batch, Options, Outcome, Tuner }

pub type Verdict = accepted(Duration) | too_large | bad_content

// Stands for any receiver at all that accepts or refuses each batch.
pub port Receiver {
  send(items: [Int]) -> Verdict
}

// Sends batches one at a time, and returns the items as they're accepted or rejected.
pub fn settle_all(edit tuner: Tuner<Int>) -> List<Int> {
  claim terminates
  claim result == (old tuner).waiting()

  var settled = List<Int>()
  loop {
    invariant settled + tuner.waiting() == (old tuner).waiting()
    decreases (tuner.waiting().size, tuner.max_count_at(0))

    batch = tuner.next_batch() else return settled
    outcome: Outcome = match Receiver.send(batch.items) {
      :accepted(elapsed) => :accepted(elapsed)
      :too_large => :too_large
      :bad_content => :bad_content
    }

    match tuner.report(batch, outcome) {
      :accepted(items) => settled.append(items)
      :rejected(item, _) => settled.push(item)
      :requeued => {}
    }
  }
}

// Returns whether has_full_batch foretold that the next batch would leave something waiting.
pub fn foretells_a_full_batch(edit tuner: Tuner<Int>, outcome: Outcome) -> Bool {
  claim result

  spec before = tuner
  was_full = tuner.has_full_batch()
  batch = tuner.next_batch() else return not was_full
  is_any_left = tuner.waiting_count() > 0

  // The batch couldn't hold one more item, so it couldn't have held the whole queue.
  prove if is_any_left { was_full } by { batchtuner.longer_is_no_easier(before, batch.items.size) }
  _ = tuner.report(batch, outcome)
  was_full == is_any_left
}

pub type Step = add(Int, Size) | send(Outcome)

// Refuses a batch as too large, and then carries on in any way. Returns whether a later batch of
// several items was as heavy, as it would be if it held all of the refused one.
pub fn offers_as_much_again(edit tuner: Tuner<Int>, steps: [Step]) -> Bool {
  claim not result

  refused = tuner.next_batch() else return false
  refused_weight = refused.weight
  _ = tuner.report(refused, :too_large)
  for step in steps {
    invariant tuner.size_ceiling() is some(highest) and highest < refused_weight

    match step {
      :add(item, weight) => tuner.add(item, weight)
      :send(outcome) => {
        batch = tuner.next_batch() else continue
        is_as_heavy = batch.items.size > 1 and batch.weight >= refused_weight
        _ = tuner.report(batch, outcome)
        if is_as_heavy { return true }
      }
    }
  }

  false
}

// The number picks one of the batches that are out.
pub type Call = add(Int, Size) | take_batch | report(Size, Outcome) | forget_ceiling

// Makes any calls, with any number of batches out. Returns whether two of any 17 batches in a row
// each held several items that the cost said were too heavy for the target.
pub fn offers_trials_close_together(options: Options, calls: [Call]) -> Bool {
  claim not result

  var tuner = Tuner<Int>.new(options), out = List<Batch<Int>>()
  var since_trial = 16, is_close = false
  for call in calls {
    invariant 0 <= since_trial <= 16 and since_trial + tuner.trial_wait() >= 16

    match call {
      :add(item, weight) => tuner.add(item, weight)
      :take_batch => {
        planned = tuner.cost().map(cost => cost.weight_for(options.target)) else Size.largest()
        batch = tuner.next_batch() else continue
        is_trial = batch.items.size > 1 and batch.weight > planned
        if is_trial and since_trial < 16 { is_close = true }
        since_trial = if is_trial { 0 } else { min(since_trial + 1, 16) }
        out.push(batch)
      }
      :report(pick, outcome) => if pick < out.size { _ = tuner.report(out.remove(pick), outcome) }
      :forget_ceiling => tuner.forget_size_ceiling()
    }
  }

  for batch in take out { _ = tuner.report(batch, :try_again) }
  _ = tuner.into_waiting()
  is_close
}
