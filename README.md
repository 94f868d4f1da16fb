# batchtuner

This package decides how many items a bulk importer should send at once. You give it your items, each with a weight such as its size in bytes, and say how long a request should take. It hands you batches, and you report how each one went.

From your reports it learns what a batch costs, as a fixed overhead plus a cost for each unit of weight, and cuts the next one to meet your target. It splits a batch that's refused until it finds the items at fault. It sends nothing and reads no clock, so it works with any service. This page calls that service the receiver.

## Running an import
Add the package to your program with `stet add PATH/TO/THIS/FOLDER local/batchtuner`. This program imports three lines, of which the receiver refuses one.

```stet
import local/batchtuner { Options, Outcome, Tuner }

// Stands for your own request. Returns an HTTP status.
fn post(lines: [Text]) -> Int { if lines.has("garbled") { 400 } else { 200 } }

fn main() {
  var tuner = Tuner<Text>.new(Options { target: 2s, first_weight: 10_000 })
  for line in ["1,ann", "garbled", "3,cy"] { tuner.add(line, weight: line.size) }

  while tuner.next_batch() is some(batch) {
    started = Clock.monotonic()
    outcome: Outcome = match post(batch.items) {
      200 => :accepted(Clock.monotonic() - started)
      400 => :bad_content
      413 => :too_large
      else => :try_again  // Pause here, and give up after some tries.
    }

    match tuner.report(batch, outcome) {
      :accepted(lines) => for line in lines { Console.print("imported {line}") }
      :rejected(line, reason) => Console.print("rejected {line}: {reason}")
      :requeued => {}
    }
  }

  // Every import ends with this call. It returns nothing unless you left the loop early.
  for line in tuner.into_waiting() { Console.print("never sent {line}") }
}
```

The first batch holds all three lines, and is refused. The tuner halves it until the bad line is alone, so `stet run` prints this:

```text
imported 1,ann
rejected garbled: bad_content
imported 3,cy
```

demo/main.stet is a longer import that prints each batch. Build it with `stet build demo/main.stet -o tmp/demo`, and run `tmp/demo`.

### Reporting a batch
You report each batch once, with one of four outcomes. A batch that's halved goes back to the front of the queue.

| Outcome | What happens |
|-|-|
| `:accepted(elapsed)` | You get the items back, and the tuner learns from the time. |
| `:too_large` | The batch is halved, and the size ceiling drops below its weight, which keeps later batches lighter. A single item is rejected. |
| `:bad_content` | The batch is halved. A single item is rejected. |
| `:try_again` | Use this for a timeout or an outage. The batch is halved, and nothing is rejected. Pausing and giving up are up to you. |

Anything but `:accepted` means that the receiver kept none of the batch. If it might have, as after a timeout, your request has to be safe to repeat.

### Reporting each item
If the receiver answers item by item, use `report_items`. Give it the time that the batch took, and one result for each item, in order. You can mix it with `report`, as when a whole request fails.

```stet
import local/batchtuner { ItemResult, Options, Tuner }

// Stands for your own request. Returns a status for each line.
fn post(lines: [Text]) -> List<Int> { lines.map(line => if line == "garbled" { 400 } else { 201 }) }

table result_of(status: Int) -> ItemResult {
  200..=299 => :accepted
  400       => :bad_content
  413       => :too_large
  424       => :skipped
  else      => :try_again
}

fn main() {
  var tuner = Tuner<Text>.new(Options { target: 2s, first_weight: 10_000 }, max_tries: 5)
  for line in ["1,ann", "garbled", "3,cy"] { tuner.add(line, weight: line.size) }

  while tuner.next_batch() is some(batch) {
    started = Clock.monotonic()
    results = post(batch.items).map(result_of)
    match tuner.report_items(batch, Clock.monotonic() - started, results) {
      :settled(accepted, rejected) => {
        for line in accepted { Console.print("imported {line}") }
        for (line, reason) in rejected { Console.print("rejected {line}: {reason}") }
      }
      :wrong_count(unreported) => {
        // There's no telling which lines were kept, so stop before any is sent twice.
        Log.line("couldn't match the answer to {unreported.items.size} lines")
        _ = tuner.report(unreported, :try_again)
        break
      }
    }

    // Pause here if any result was :try_again.
  }

  for line in tuner.into_waiting() { Console.print("not confirmed {line}") }
}
```

This time the lines take one request, and the program prints this:

```text
imported 1,ann
imported 3,cy
rejected garbled: bad_content
```

| Result | What happens to the item |
|-|-|
| `:accepted` | The receiver kept it, and you get it back. |
| `:bad_content` | It's rejected at once, for that reason. |
| `:too_large` | It's rejected at once, for that reason. |
| `:try_again` | It failed for now, as when it's throttled. It goes back, unless it's out of tries. |
| `:skipped` | It wasn't kept, through no fault of its own. It goes back. |

Items go back to the front of the queue, in order. If the report accepted or rejected any item they aren't halved, but each keeps any limit from an earlier halving. Otherwise the batch is halved.

### Options
The first three are fields of `Options`. The others are optional arguments of `Tuner.new`, as in `Tuner<Text>.new(options, min_items: 50, max_items: 500)`.

| Name | Meaning |
|-|-|
| `target` | This is how long each batch should take. It has to be positive. |
| `first_weight` | Until a batch has been timed, this is the most that one may weigh once it holds the fewest items. It's at least 1. |
| `growth_factor` | A batch may be this many times as heavy as the one before. It's above 1, and 2 by default. |
| `max_tries` | An item that has been marked `:try_again` this many times in all is rejected as `:out_of_tries`. Skips, and failures of a whole batch, neither add to that count nor reset it, so giving up on those is up to you. It's at least 1, and there's no limit by default. |
| `min_items` | This is the fewest items for a batch, which suits a receiver that charges by the request. A batch that would stop short of it for the sake of time goes on to it, even if it'll be late. It's at least 1, which is the default. |
| `max_items` | This is the most items for a batch, which suits a receiver that takes only so many, whatever they weigh. The rest stay waiting, in order. It can't be below `min_items`, and there's no limit by default. |

An option or a weight that's out of range at run time makes the program panic.

### Calls
| Call | What it does |
|-|-|
| `add(item, weight)` | It queues an item, at any time. The weight is 1 by default, and 0 counts as 1. |
| `next_batch()` | It returns a batch with `items` and `weight`, or none if nothing is waiting. Several may be out at once, so ask again after a report. |
| `report(batch, outcome)` | It returns `:accepted(items)`, `:rejected(item, reason)` or `:requeued`. A program that drops a batch, or reports it twice, doesn't compile. |
| `report_items(batch, elapsed, results)` | It returns `:settled(accepted, rejected)`, each in the batch's order, with an `ItemReason` beside each rejected item. If the count of results is wrong, it changes nothing and returns `:wrong_count(batch)`, which you still have to report. |
| `has_full_batch()` | It says whether more is waiting than the next batch can hold. To stream a large input, add items until this is true, and then send. Send the rest at the end. |
| `waiting_count()` | It counts the items that are waiting. |
| `into_waiting()` | It ends the import, and returns the items that are still waiting. A program that drops a tuner without it doesn't compile, even on a path that fails. |
| `cost()` | It returns the fitted `overhead_seconds` and `seconds_per_unit`, or none at first. |
| `size_ceiling()`, `forget_size_ceiling()` | They read the size ceiling, and clear it. |

To share a tuner between tasks, keep it in a `shared type` that you lend to a port with `edit`, so that you still have it to finish. tests/overlapping.tests does that.

## What's proved
The proofs are checked for items of type Int, and rely on your reporting each batch to the tuner that it came from. Each promise names the function whose claims state it. Those of `Tuner` are in batchtuner.stet, and the others are in proved.stet.

These hold with any number of batches out, in any order and mix of reports, and whenever you clear the ceiling:

| Promise | Claimed by |
|-|-|
| Every item is accepted, rejected or taken back exactly once. | `every_item_is_settled_once` |
| An item that was accepted or rejected is never offered again. | `settled_items_are_never_offered` |
| A batch that's refused as too large is never offered again whole. Every later batch that holds one of its items is shorter than it, even once the ceiling is lifted or cleared. | `refused_batches_are_never_offered_whole` |
| The ceiling is one less than the lightest refusal that still counts, or none if none does. | `ceiling_follows_the_refusals` |
| While a refusal counts, no later batch of several items is as heavy. | `batches_stay_under_the_refusals` |
| No batch holds more items than the most. | `no_batch_holds_more_than_the_most` |
| Of any 17 batches in a row, at most one both holds more than the fewest items and weighs more than the fitted cost allows. | `larger_trials_are_rare` |
| `has_full_batch` is true exactly when the next batch would leave something waiting. | `full_batches_are_foretold` |

These hold if batches go one at a time:

| Promise | Claimed by |
|-|-|
| If each batch is reported as `:accepted`, `:too_large` or `:bad_content`, the import ends with every item settled exactly once, in order. | `import_ends_in_order` |
| If items of one weight are all added first, and each batch is accepted whole, only the last is short of the fewest, whatever the timings. This leaves out weights so vast that the fewest would total over 2^56. | `only_the_last_batch_is_short` |

These hold for every call:

| Promise | Claimed by |
|-|-|
| A batch is the front of the queue, and only stops where the next item would pass a limit. | `Tuner.next_batch` |
| A batch weighs at most `growth_factor` times the one before it, apart from the two exceptions under Growth. | `Tuner.next_batch` |
| Time alone never stops a batch short of the fewest. A batch is only short if nothing more is waiting, or because of a halving, the size ceiling, the search for the receiver's size limit or the limits on growth, or if it would weigh over 2^56. | `Tuner.next_batch` |
| A report either hands each of its items back or queues it again. An item is rejected exactly when it's refused on its own, or its own result refuses it, or it runs out of tries. Only a result of `:try_again` changes its count of tries. | `Tuner.report`, `Tuner.report_items` |
| The items of a batch that failed next go in batches at most half as long, rounded up. | `Tuner.report`, `Tuner.next_batch` |
| Of the outcomes, only `:too_large` moves the size ceiling, up or down. Bad content and `:try_again` change nothing that has been learned. | `Tuner.report` |
| `report_items` returns the accepted and the rejected in order, with the right reasons, and puts the rest at the front in order. They're halved if that's all of them, and otherwise keep their limits. With the wrong count it changes nothing, and returns the same batch. | `Tuner.report_items` |
| Results for each item never lower the ceiling, and only `:too_large` lifts a refusal. If none is `:accepted`, they change neither the timings nor the room to grow. | `Tuner.report_items` |
| Clearing the ceiling changes nothing else. | `Tuner.forget_size_ceiling` |

**No proof says that a batch is the right size, or on time.** The fitted cost, the weight that it allows and the search for a size limit are only tested. While the cost is wrong, many batches in a row can be late, though none is a trial.

## What's only tested
The tests use simulated receivers, with jitter, stalls and sudden changes, and most draw their weights, timings and receivers at random. Jitter means that each timing is off by up to some percentage. The size that suits is the one that just meets the target, or that takes a quarter longer than the overhead if that alone misses it.
- The fitted cost is right, and batches are as large as the target allows.
- Batches recover from past timings, refusals and outages. Uneven timings and stalls don't collapse them, and neither jitter nor a slowdown makes them run away. The exceptions are under Known limits.
- After a slow spell, batches keep within the bound that's given below, and head back. With jitter of up to 10% and up to 8 workers, the tests only check that no batch takes ten times as long as one of the size that suits, or one that was out when the spell ended.
- The rule for a gradual slowdown holds, and no batch then takes 2.5 times what never resizing would. That test has one batch out, a factor of 2, and jitter of up to 10%.
- Rounded timings make no settled batch larger than a trial, with an overhead of up to 90% of the target.
- Batches recover in the same way within limits on the count, and don't stay at the fewest when more would suit. Where three or more times the fewest suit, no settled batch is larger than a trial, with jitter of up to 10% and an overhead of up to half the target.
- The search for a size limit ends near it after few refusals, and batches return to that weight after an oversized item.
- Results for each item teach the same as an accepted batch of those that were dealt with, if none was too large. They teach nothing about what fits if none was accepted.
- The cost leaves out the weight of items marked too large, and batches still grow where those are common.
- An import ends, with every item settled, when several batches are out at once, the ceiling is cleared or items are reported one by one. Each call in it is covered by the proofs.
- The compiler refuses a program that drops a tuner or a batch, or reports a batch twice, and a value that's out of range panics.
- Imports of two million items work, and nothing is kept of past refusals but the lightest that counts.
- The two programs above print what's shown.

## How batches are sized
You don't need this section to run an import. To see it in the code, start at `Limits.stop_for` in limits.stet, which lists every reason that a batch stops.

Batches aim to take as long as the target. Where the overhead alone misses it, they aim to take a quarter longer than the fitted overhead.

### The fewest and the most items
What this page says of meeting the target and of recovery holds within these limits. The fewest overrules time, including trials and `first_weight`. It overrules nothing else, so a batch can still be smaller:
- If fewer items are waiting, they go as they are. To avoid that while you stream, wait for `has_full_batch()`.
- A batch that fails is still halved, down to one item if need be, and the size ceiling still holds.
- So does the growth rule, as after a small batch, or when heavy items follow light ones. A batch also stops once it's past `growth_factor` times the heaviest that has been accepted.

### The size ceiling
The ceiling is one less than the weight of the lightest `:too_large` refusal that still counts, or none if none does. A refusal counts at once. It stops counting for good when any item that was in that batch is rejected as `:too_large`, or when you clear the ceiling. No other rejection lifts anything, and results for each item never lower the ceiling.

So an oversized item only holds batches down until it's found, and a limit that was learned from other batches is remembered. Batches then grow back by the growth rule, and items that were halved stay halved. Nothing is learned about the receiver's limit for each item, so every oversized one that the receiver doesn't name is found by halving.

### Growth
A batch weighs at most `growth_factor` times the one before it. Since items can't be divided, there are two exceptions:
- An item that's heavier than that goes alone.
- A batch that would otherwise gain no item may go over by one item, if earlier steps left that much growth unused. At 1.5, equal items go in batches of 1, 1, 2, 3, 4, 6. Without this they'd go one at a time forever.

A factor above 2 speeds up growth while batches are quick, or their timings clearly show what an item costs. Otherwise they at most double. Where the overhead misses the target and timings are exact, they at most double whatever the factor, and grow more gently while the cost fails to predict them.

### Results for each item
If any item was accepted, the time is put down to the items marked accepted or bad content, by their weight. Those and the ones marked too large show what fits. If none was, the tuner learns nothing about time, or about what fits. The growth rule still counts the weight that was offered.

So an overloaded receiver isn't sent ever larger batches, and the weight of an item that's too large never makes the others look quick. What this page says of meeting the target and of recovery holds while each batch has some items accepted, and none marked `:try_again` or `:skipped`.

### When the receiver changes
After a slow spell, batches head back to the size that suits. With equal items, exact timings and one batch out, none is over three times that size, or three times the spell's last batch if that's more. After a mild spell they may stay up there for 16 batches.

A gradual slowdown can pass for overhead, which calls for larger batches. So after a batch that takes over 1.2 times as long as it's meant to, the next is no heavier than the heaviest of the last 16 that were timed, or than the one before it, give or take an item, unless it's a trial or needs more to hold the fewest.

### Trials
Batches that are all alike can't show how much of their time is overhead, so one slow answer could leave them small for good. To find out whether it has become too cautious, the tuner now and then tries a larger batch. Once the receiver is steady, batches return to the size that suits it within 60 batches, or later if a low growth factor holds them back. That doesn't cover items of unequal weight at a factor below 2. Batches that are taken together don't compound their growth, so with several out at once it's 60 rounds, of one batch for each worker.
- A trial may be late. Items that really are slow are tried in a pair again and again, but no more than one batch in ten is late for that: trials are at least 17 batches apart. A batch that's late just for holding the fewest isn't a trial, but such batches get trials, as single items do.
- With steady timings, a trial is 1% larger, rounded up to the weight of the last batch's heaviest item. With uneven ones it's up to half as large again. Timings that you round count as uneven, once batches of different weights take just the same time. Rounding of up to 2% of the target makes no settled batch larger than a trial, unless the overhead is within a few rounding steps of the target.
- After a batch that's mostly one item, a trial holds at most 8 items, or one more than the cost allows. So does one after a batch of the fewest. The 8 rises by 1.5 for each item that `min_items` is above 1.
- A trial obeys the growth rule, the size ceiling and the limits on the count like any other batch.

Where the overhead alone misses the target, trials are smaller instead of larger. They're still larger if one item is most of the batch's weight or it's too near the fewest to shrink, so long as the ceiling and the most have room for another, and it doesn't come straight after an oversized item that was sent alone, by either report. With uneven timings these batches wander, and an overhead that's up to 4% under the target may be taken to miss it.

## Known limits
The figures here are for a target of 1s.

### Batches can be too small
- **An overhead just under the target makes an import very slow,** since it leaves little time for items. If a request takes 0.99s and 1ms for each item, 100,000 items take 10,000 requests. Set `min_items`, or a target well above the overhead. With a fewest of 250, they take 400.
- **Jitter can keep batches under a fifth of the size that suits, if the overhead is near the target.** With an overhead up to 3% over it, and jitter of 30% or more, that was about one import in 5,000. Jitter of 15% to 29% can do it too, and did in 210 of 40,000 imports that were within 1% of the target, with 1 to 16 workers. Set `min_items`, or a target well above the overhead.
- **Timings that repeat in a pattern can keep batches tiny, if the overhead misses the target.** A slight stall on every 17th batch can fall on each trial, and leave batches at one item. Timings that repeat exactly in step with the weights can leave them at 2% of the size that suits. Set `min_items`, which they won't go under for the sake of time.
- **Rounded timings can leave batches far too small,** if the overhead is within one rounding step of the target. Rarely, they also leave late batches at the fewest. Report the time from `Clock.monotonic()` as it is.
- **One stray refusal as too large holds batches down until the ceiling is cleared.** If the fewest and the most are both 500, and just one batch is refused, they settle at 468. Call `forget_size_ceiling()` when you know that a refusal wasn't for size, or now and then in a long import.
- **An item that fits alone, but not beside others, lowers the ceiling for good,** since it's never rejected. Weigh items in the unit that the receiver limits, which is usually bytes.
- **Batches stay small while much of each goes back,** or runs out of tries. When 80% of items are throttled, they fall to about two items. Pause between requests, so that fewer are throttled. A fewest also helps, though many batches will be short of it.
- **Where items marked too large are common, batches are early,** since those take up room like any others. One that's heavier than the target allows ends its batch once that holds the fewest. With no fewest, ones that outweigh the runs of items between them may always go alone, and keep batches to those runs. Set `min_items`, or leave out the items that you know are too large.
- **Below a factor of 2, items of unequal weight may never grow past a few to a batch,** since each heavy item can cut short the batch before it. At 1.5, items of 500, 200 and 101 go as 500, then 301, then 500 again. Keep the factor at 2 or more. Even then, very unequal weights can leave many batches short of the fewest.

### Batches can be too large
- **Timeouts aren't learned from.** A batch that you report as `:try_again` is halved, but later ones grow to the same size again. If the fewest is 500, and 500 items time out, batches hold 500, 250 and 250 in turn. Keep your timeout well above the target, and above the time that the fewest take.
- **Very uneven or long-tailed timings can make a rare batch very late.** A high factor makes that likelier, but it happens at the default factor too. Set `max_items` to the most that you'd want in one request.
- **A very heavy item that's quick can make a batch very late,** if it's accepted or marked bad content, since the items behind it then look just as quick for their weight. Set `max_items`.
- **After a slow spell, a few batches can pass the bound of three times,** if there's jitter or several workers, or the spell's delays vary so that they pass for jitter. Set `max_items`.
- **A gradual slowdown can still make batches grow.** A wrong guess can take them back to their size before the slowdown, or double one that took under 1.2 times as long as it was meant to. The double can take three times the overhead that was guessed, and longer if the receiver slows further. With several batches out, each of them can. Set `max_items`, and leave room for that in your timeout.
- **A fewest near the size that suits lets uneven timings double a batch now and then.** Keep it to a third of that size or less, where it makes no settled batch larger, or set `max_items`.

### A mistake that isn't caught
- **Nothing checks that a batch is reported to the tuner that it came from.** Another tuner would queue its items as its own. If you have several tuners, take and report each one's batches in the same function.
