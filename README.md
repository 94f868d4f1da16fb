# batchtuner

Decides how many items a bulk importer should send at once. It learns what a batch costs, as a fixed overhead plus a cost per unit of weight, and cuts the next one to meet your time target. A batch that's refused is split until the items at fault are found, or if your receiver names them, you can report a result for each item.

It sends nothing and reads no clock: you send each batch, and report how it went. Add it to a program with `stet add PATH/TO/THIS/FOLDER local/batchtuner`.

```stet
import local/batchtuner { Options, Outcome, Tuner }

// Stands for your own request. Returns an HTTP status.
fn post(lines: [Text]) -> Int { if lines.has("garbled") { 400 } else { 200 } }

fn main() {
  var tuner = Tuner<Text>.new(Options { target: 2s, first_weight: 10_000 })
  for line in ["1,ann", "garbled", "3,cy"] { tuner.add(line, weight: line.size) }

  while tuner.next_batch() is some(batch) {
    started = Clock.monotonic()
    outcome: Outcome = match post(batch.items) {
      200 => :accepted(Clock.monotonic() - started)
      400 => :bad_content
      413 => :too_large
      else => :try_again  // Pause here, and give up after some tries.
    }

    match tuner.report(batch, outcome) {
      :accepted(lines) => Console.print("imported {lines.size}")
      :rejected(line, reason) => Console.print("rejected {line}: {reason}")
      :requeued => {}
    }
  }

  // Every import ends with this call. It returns nothing unless you left the loop early.
  for line in tuner.into_waiting() { Console.print("never sent {line}") }
}
```

demo/main.stet is a longer import that prints each batch. Build it with `stet build demo/main.stet -o tmp/demo`, and run `tmp/demo`.

## Options
| Field | Meaning |
|-|-|
| `target` | How long each batch should take. It has to be positive. |
| `first_weight` | The most that a batch may weigh until one has been timed, once it holds the fewest items. At least 1. |
| `growth_factor` | How many times heavier a batch may be than the one before. Above 1, and 2 by default. |

## The fewest and the most items
`Tuner.new` takes two optional limits on the count of items in a batch. They work with either report.

```stet
import local/batchtuner { Options, Tuner }

fn new_tuner() -> Tuner<Text> {
  Tuner<Text>.new(Options { target: 2s, first_weight: 10_000 }, min_items: 50, max_items: 500)
}
```

| Argument | Meaning |
|-|-|
| `min_items` | The fewest, for a receiver that charges by the request. A batch that would stop short of it for the sake of time goes on to it, even if it'll be late. That goes for trials and for `first_weight` too. It's 1 by default. |
| `max_items` | The most, for a receiver that takes only so many, whatever they weigh. No batch holds more, and the rest stay waiting, in order. There's no limit by default. |

Each is at least 1, and `min_items` can't be above `max_items`. What this page says of meeting the target and of recovery holds within them.

Where three or more times the fewest suit, it doesn't make settled batches any larger. Nearer than that, uneven timings can now and then double one.

The fewest only overrules time, so **a batch can still be smaller:**
- If fewer items are waiting, they go as they are. To avoid that while you stream, wait for `has_full_batch()`.
- A batch that fails is still halved, down to one item if need be, and the size ceiling still holds.
- So does the growth rule, as after a small batch, or when heavy items follow light ones. A batch also stops once it's past `growth_factor` times the heaviest that has been accepted.

## Outcomes
| Report | What happens |
|-|-|
| `:accepted(elapsed)` | You get the items back, and the timing is learned from. |
| `:too_large` | The size ceiling drops below the batch's weight, and the batch is halved. A single item is rejected, which lifts the refusals that it was in. |
| `:bad_content` | The batch is halved. A single item is rejected. |
| `:try_again` | For a timeout or an outage. The batch is halved, and nothing is rejected. Pausing and giving up are up to you. |

Anything but `:accepted` means that the receiver kept none of the batch. If it might have, as after a timeout, your request has to be safe to repeat.

## A result for each item
If the receiver answers item by item, use `report_items`. Give it the time that the batch took, and one result for each item, in order. You can mix it with `report`, as when a whole request fails.

```stet
import local/batchtuner { ItemResult, Options, Tuner }

// Stands for your own request. Returns a status for each line.
fn post(lines: [Text]) -> List<Int> { lines.map(line => if line == "garbled" { 400 } else { 201 }) }

table result_of(status: Int) -> ItemResult {
  200..=299 => :accepted
  400       => :bad_content
  413       => :too_large
  424       => :skipped
  else      => :try_again
}

fn main() {
  var tuner = Tuner<Text>.new(Options { target: 2s, first_weight: 10_000 }, max_tries: 5)
  for line in ["1,ann", "garbled", "3,cy"] { tuner.add(line, weight: line.size) }

  while tuner.next_batch() is some(batch) {
    started = Clock.monotonic()
    results = post(batch.items).map(result_of)
    match tuner.report_items(batch, Clock.monotonic() - started, results) {
      :settled(accepted, rejected) => {
        Console.print("imported {accepted.size}")
        for (line, reason) in rejected { Console.print("rejected {line}: {reason}") }
      }
      :wrong_count(unreported) => {
        // There's no telling which lines were kept, so stop before any is sent twice.
        Log.line("couldn't match the answer to {unreported.items.size} lines")
        _ = tuner.report(unreported, :try_again)
        break
      }
    }

    // Pause here if any result was :try_again.
  }

  for line in tuner.into_waiting() { Console.print("not confirmed {line}") }
}
```

| Result | What happens to the item |
|-|-|
| `:accepted` | The receiver kept it. You get it back. |
| `:bad_content` | It's rejected at once, for that reason. |
| `:too_large` | It's rejected at once, for that reason, which lifts the refusals that it was in. |
| `:try_again` | It failed for now, as when throttled. It goes back, unless it's out of tries. |
| `:skipped` | It wasn't kept, through no fault of its own. It goes back. |

Items go back to the front of the queue, in order. If the report accepted or rejected any item they aren't halved, but each keeps any limit from an earlier halving. Otherwise the batch is halved.

`max_tries` is an optional second argument of `Tuner.new`. It's at least 1, and there's no limit by default. An item that has been marked `:try_again` that many times in all is rejected as `:out_of_tries`. Skips, and failures of a whole batch, neither add to that count nor reset it, so giving up on those is up to you.

If any item was accepted, the time is put down to the items marked accepted or bad content, by their weight. Those and the ones marked too large show what fits. If none was, the tuner learns nothing about time, or about what fits. The growth rule still counts the weight that was offered.

So an overloaded receiver isn't sent ever larger batches. But **batches may stay small while much of each goes back,** or runs out of tries. What this page says of meeting the target and of recovery holds while each batch has some items accepted, and none marked `:try_again` or `:skipped`.

The weight of an item that's too large never makes the others look quick. But it takes up room in its batch like any other, so where such items are common, **batches are early.** One that's heavier than the target allows still ends its batch once that holds the fewest. With no fewest, ones that outweigh the runs of items between them may always go alone, and keep batches to those runs.

**A very heavy item that's quick can make a batch very late,** if it's accepted or marked bad content, since the items behind it then look just as quick for their weight. Set `max_items` to guard against that.

## Calls
| Call | What it does |
|-|-|
| `add(item, weight)` | Queues an item, at any time. The weight is 1 by default, and 0 counts as 1. |
| `next_batch()` | Returns a batch with `items` and `weight`, or none if nothing is waiting. Several may be out at once, so ask again after a report. |
| `report(batch, outcome)` | Returns `:accepted(items)`, `:rejected(item, reason)` or `:requeued`. Dropping a batch, or reporting it twice, doesn't compile. Report it to the tuner that it came from. Nothing checks that, and another tuner would queue its items as its own. |
| `report_items(batch, elapsed, results)` | Returns `:settled(accepted, rejected)`, each in the batch's order, with an `ItemReason` beside each rejected item. If the count of results is wrong, it changes nothing and returns `:wrong_count(batch)`, which you still have to report. A batch is reported once, by this call or by `report`. |
| `has_full_batch()` | Says whether more is waiting than the next batch can hold. To stream a large input, add items until this is true, and then send. Send the rest at the end. |
| `waiting_count()` | Counts the items that are waiting. |
| `into_waiting()` | Ends the import, and returns the items that are still waiting. Dropping a tuner without it doesn't compile, even on a path that fails. |
| `cost()` | The fitted `overhead_seconds` and `seconds_per_unit`, or none at first. |
| `size_ceiling()`, `forget_size_ceiling()` | Read the ceiling, or clear it. |

To share a tuner between tasks, keep it in a `shared type` that you lend to a port with `edit`, so that you still have it to finish. tests/overlapping.tests does that.

## The size ceiling
The ceiling is one less than the weight of the lightest `:too_large` refusal that still counts, or none if none does. A refusal counts at once. It stops counting for good when any item that was in that batch is rejected as `:too_large`, or when you clear the ceiling. No other rejection lifts anything, and results for each item never lower the ceiling.

So an oversized item only holds batches down until it's found, and a limit that was learned from other batches is remembered. Batches then grow back by the growth rule, and items that were halved stay halved. Nothing is learned about the receiver's limit for each item, so every oversized one that the receiver doesn't name is found by halving.

An item that fits alone, but not beside others, is never rejected, so it lowers the ceiling for good. To avoid that, weigh items in the unit that the receiver limits, which is usually bytes.

## Growth
A batch weighs at most `growth_factor` times the one before it. Since items can't be divided, there are two exceptions:
- An item that's heavier than that goes alone.
- A batch that would otherwise gain no item may go over by one item, if earlier steps left that much growth unused. At 1.5, equal items go in batches of 1, 1, 2, 3, 4, 6. Without this they'd go one at a time forever.

If your items differ much in weight, keep the factor at 2 or more. Below that, each heavy item can cut short the batch before it, and batches may never grow past a few items. At 1.5, items of 500, 200 and 101 go as 500, then 301, then 500 again.

A factor above 2 speeds up growth while batches are quick, or their timings clearly show what an item costs. Otherwise they at most double. Where the overhead misses the target and timings are exact, they at most double whatever the factor, and grow more gently while the cost fails to predict them. With very uneven timings, a high factor can still make a rare batch very late.

## When the receiver changes
**After a slow spell,** batches head back to the size that suits. With equal items, exact timings and one batch out, none is over three times that size, or three times the spell's last batch if that's more. After a mild spell they may stay up there for 16 batches. With jitter or several workers, or after a spell whose delays vary so that they pass for jitter, a few batches can be larger than that.

**A gradual slowdown** can pass for overhead, which calls for larger batches. So after a batch that takes over 1.2 times as long as it's meant to, the next is no heavier than the heaviest of the last 16 that were timed, or than the one before it, give or take an item, unless it's a trial or needs more to hold the fewest. Batches are meant to take the target, or a quarter longer than the fitted overhead if that misses it.

That rule has a limit. A wrong guess can still take batches back to their size before the slowdown, or double one that was less late than that. The double can take three times the overhead that was guessed, and longer if the receiver slows further. With several batches out, each of them can.

## Trials
Batches that are all alike can't show how much of their time is overhead, so one slow answer could leave them small for good. To find out whether it has become too cautious, the tuner now and then tries a larger batch. Once the receiver is steady, batches return to the size that suits it within 60 batches, or later if a low growth factor holds them back. That doesn't cover items of unequal weight at a factor below 2. Batches that are taken together don't compound their growth, so with several out at once it's 60 rounds, of one batch for each worker.
- A trial may be late. Items that really are slow are tried in a pair again and again, but no more than one batch in ten is late for that: trials are at least 17 batches apart. A batch that's late just for holding the fewest isn't a trial, but such batches get trials, as single items do.
- With steady timings, a trial is 1% larger, rounded up to the weight of the last batch's heaviest item. With uneven ones it's up to half as large again. Timings that you round count as uneven, once batches of different weights take just the same time. Rounding of up to 2% of the target makes no settled batch larger than a trial, unless the overhead is within a few rounding steps of the target. After a batch that's mostly one item, it holds at most 8 items, or one more than the cost allows. So does one after a batch of the fewest. The 8 rises by 1.5 for each item that `min_items` is above 1.
- It obeys the growth rule, the size ceiling and the limits on the count like any other batch.

Where the overhead alone misses the target, batches aim to take a quarter longer than the overhead. Their trials are smaller instead of larger, unless one item is most of their weight or they're too near the fewest to shrink, and the ceiling and the most have room for another, and they don't come straight after an oversized item that was sent alone. With uneven timings these batches wander, and an overhead that's up to 4% under the target may be taken to miss it. They can stay far too small in three rare cases:
- The overhead is up to 3% over the target, with jitter of 30% or more.
- Timings repeat exactly in step with the weights.
- There's a slight stall on exactly every 17th batch.

## What's proved
The proofs are checked for items of type Int. They rely on your reporting each batch to the tuner that it came from.
- No call loses or repeats an item. A batch is the front of the queue, and a report either hands each of its items back or queues it again.
- With any number of batches out, and any mix of the two reports, every item is accepted, rejected or taken back exactly once. One that was accepted or rejected is never offered again.
- If batches go one at a time, and each is reported as `:accepted`, `:too_large` or `:bad_content`, the import ends with every item settled exactly once, in order.
- An item is rejected exactly when it's refused on its own, or its own result refuses it, or it runs out of tries. Only a result of `:try_again` changes its count of tries.
- `report_items` returns the accepted and the rejected in order, with the right reasons, and puts the rest at the front in order. They're halved if that's all of them, and otherwise keep their limits. With the wrong count it changes nothing, and returns the same batch.
- Results for each item never lower the ceiling, and only `:too_large` lifts a refusal. If none is `:accepted`, they change neither the timings nor the room to grow.
- The ceiling is one less than the lightest refusal that still counts, or none if none does, and while a refusal counts, no later batch of several items is as heavy. That holds with any number of batches out, in any order and mix of reports, and whenever you clear it.
- Bad content never moves the size ceiling, up or down. Of the outcomes, only `:too_large` does. For a whole batch, bad content and `:try_again` change nothing that has been learned, and `forget_size_ceiling` changes only the ceiling.
- A batch that's refused as too large is never offered again whole. Its items next go in batches at most half as long (rounded up), and every later batch that holds one is shorter than it, even once the ceiling is lifted or cleared.
- A batch weighs at most `growth_factor` times the one before it, apart from the two exceptions under Growth.
- No batch holds more items than the most, with any number of batches out and any mix of reports.
- Time alone never stops a batch short of the fewest. A batch is only short if nothing more is waiting, or because of a halving, the size ceiling, the search for the receiver's size limit, or the limits on growth.
- If items of one weight are all added first, and batches go one at a time and are accepted whole, only the last is short of the fewest, whatever the timings. With unequal weights, the limits on growth can leave many short. This rule and the one before it leave out weights so vast that the fewest would total over 2^56.
- Larger trials are rare: of any 17 batches in a row, at most one both holds more than the fewest items and weighs more than the fitted cost allows. That holds with any number of batches out, and whatever is reported.
- A batch only stops where the next item would pass a limit, and `has_full_batch` is true exactly when the next batch would leave something waiting.

**No proof says that a batch is the right size, or on time.** The fitted cost, the weight that it allows and the search for a size limit are only tested. While the cost is wrong, many batches in a row can be late, though none is a trial.

## What's only tested
- The fitted costs, and that batches are as large as the target allows. The tests use simulated receivers, with noise, stalls and sudden changes.
- That batches recover from past timings, refusals and outages, that uneven timings and stalls don't collapse them, and that neither jitter nor a slowdown makes them run away. The tests draw the weights, the timings and the receivers. The known cases where batches stay small are under Growth and Trials.
- That batches keep within the bound above after a slow spell, and head back. The tests draw the spell, the receiver and the fewest. With jitter of up to 10% and up to 8 workers, they only check that no batch takes ten times as long as one of the size that suits, or one that was out when the spell ended.
- The rule for a gradual slowdown, and that no batch then takes 2.5 times what never resizing would. The test has one batch out, a factor of 2, and jitter of up to 10%.
- That rounded timings make no settled batch larger than a trial, with an overhead of up to 90% of the target.
- That batches recover in the same way within limits on the count, and don't stay at the fewest when more would suit. Where three or more times the fewest suit, no settled batch is larger than a trial, with jitter of up to 10% and an overhead of up to half the target.
- That the search for a size limit ends near it after few refusals, and that batches return to that weight after an oversized item.
- That results for each item teach the same as an accepted batch of those that were dealt with, if none was too large, and teach nothing about what fits if none was accepted.
- That the cost leaves out the weight of items marked too large, and that batches still grow where they're common.
- That an import ends, with every item settled, when several batches are out at once, the ceiling is cleared or items are reported one by one. Each call in it is covered by the proofs.
- That a program can't drop a tuner or a batch, or report a batch twice. The compiler refuses those, and a script checks that it does.
- Imports of two million items, and that nothing is kept of past refusals but the lightest that counts.

The ranges of options, weights, `max_tries`, `min_items` and `max_items` are checked at run time. One that's out of range panics, and so does a fewest that's above the most.
