// Programs that only report whole batches have to go on compiling. This one names every field and
// case that they could, so it stops compiling if any is added.

import batchtuner { Options, Outcome, Tuner }

test "a program can still list every option, outcome, fate and reason" {
  Options { target, first_weight, growth_factor } = Options { target: 1s, first_weight: 10 }
  var tuner = Tuner<Int>.new(Options { target, first_weight, growth_factor })
  tuner.add(7)
  batch = tuner.next_batch() else panic("an item is waiting")

  outcome: Outcome = each(:accepted(1s), :too_large, :bad_content, :try_again)
  implied: Outcome = match tuner.report(batch, outcome) {
    :accepted(_) => :accepted(1s)
    :rejected(_, :too_large) => :too_large
    :rejected(_, :bad_content) => :bad_content
    :requeued => :try_again
  }

  expect implied == outcome
  left = tuner.into_waiting()
  match outcome {
    :accepted(_) | :too_large | :bad_content => expect left.is_empty()
    :try_again => expect left == [7]
  }
}
