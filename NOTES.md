# Notes

## Open questions
- How early may batches be, where many items are marked too large? Rule 8 gives no bound, but the test "rows that are often turned away don't keep batches from growing" has one, and a long search finds an input that goes over it. Every fourth of 15,000 rows weighs 1,345 and is turned away, the rest weigh 100, and the fewest is 10. The receiver takes 0.5s, and 2ms for each row that it keeps, with timings that alternate by 9%. That takes 574 requests, where the test allows 552. The test is left as it was.

## Rules that must always hold
They hold with any mix of the two reports, and rely on my reporting each batch to the tuner that it came from.

1. Every item that I add ends up accepted or reported as rejected, exactly once, unless I give up and take it back. One that the receiver kept is never offered again. A tuner or a batch can't just be dropped.
2. An item is rejected exactly when it's refused on its own, or its own result refuses it, or it runs out of tries. So no good item is lost with a bad one.
3. The size ceiling is set by exactly those batches that were refused as too large, since I last cleared it, and held no item which has been rejected as too large. So bad content never moves it, up or down, and results for each item never lower it. While a refusal counts, no later batch of several items is as heavy.
4. A batch that was refused as too large is never offered again whole.
5. Batch weight grows by no more than my chosen factor per step, with the two exceptions for whole items that README.md gives, and no others. Every batch that's offered is a step, at the weight that was offered, including halves and retries.
6. Once timings are steady, my batches take about as long as my target. Where the overhead alone misses it, they aim to take a quarter longer than the overhead.
7. No past timing holds my batches down for good. Once the receiver is steady, they come back to about the size that suits it, within 60 batches if my growth factor lets them. With several out at once, that's 60 rounds, of one batch for each worker. After a slow spell they don't run away on the way back, and README.md gives the bound.
8. Rules 6 and 7 have these provisos:
    - They give way to my limits on the count of items.
    - With results for each item, they only hold while each batch has some items accepted and none going back. An item that runs out of tries counts as going back.
    - Where items that are turned away as too large are common, batches may be early.
    - Coming back within 60 batches doesn't cover items of unequal weight at a factor below 2.
9. No more than one batch in ten is late for being a trial, and a trial obeys the growth rule, the size ceiling and my limits on the count. A batch that's late just for holding the fewest isn't a trial.
10. Where the overhead misses the target, uneven timings may make my batches wander, but don't collapse them. It has four known limits. The drawn tests may leave out the first three, and no other case.
    - An overhead up to 3% over the target, with jitter of 30% or more. About one such import in 5,000 averages a tenth to a fifth of the size that suits.
    - Timings that repeat exactly in step with the weights. Items of 475, 771, 9, 13, 207 and 3, with 8 workers, an overhead of 1.037s and timings that cycle by 30%, stay at 2% of that size.
    - A slight stall on exactly every 17th batch, which can fall on each trial and leave batches at one item.
    - An overhead near the target, with jitter of 15% to 29%. Within 1% of the target, 210 of 40,000 imports with 1 to 16 workers had batches under a fifth of the size that suits.
11. No batch holds more items than the most that I set. Time alone never stops one short of the fewest, and nothing is held back to reach it. The growth rule, the ceiling and halving still can, as rules 2 to 5 need.
12. The weight of an item that's turned away as too large never makes the others look quick.
13. A report with the wrong count of results changes nothing, and I still have the batch to report.
14. A long import that streams its items doesn't need more and more memory, or time for each batch, as refusals go by.
15. `Outcome`, `Fate`, `Reason` and `Options` gain no cases or fields, since a program that lists them all would stop compiling.

## Other rules that a user would notice
- Halves are by count, so the second half of an odd batch may be joined by the next item.
- Items that go back unhalved may be joined by the ones behind them. An item that runs out of tries counts as rejected, so the rest of its batch isn't halved.
- An item that's heavier than the ceiling or the target allows is still offered, alone.
- One item is never a full batch by itself, however heavy it is. It becomes one when another is added.
- Where the fewest and the most are so close that batches of each weigh within about 1%, no trial can show the overhead, and batches may stay at either.
- After a refusal for size, batches try halfway between the heaviest that fit and the ceiling, until those are within 1/16. So a few more may be refused. The search also ends where no item fits in that half, so it may stop short of the limit by up to two items' weight.
- When the ceiling lifts, that search goes on from the weight that used to fit, if that's under the new ceiling.
- A report's results lift refusals before it's learned from, so the weight that it shows to fit is held against the new ceiling.
- A negative time is ignored, and its items are still accepted.
- An overhead that's within 0.05% of the target counts as missing it. Once batches are late, or hold about 8 items or fewer, so does one that's within twice the noise of the timings, up to 4%, or within 2% if they're rounded. `cost()` may then give the target as the overhead.
- The rules here on batches of about 8 items or fewer also cover any that holds up to twice the fewest. So a fewest that's near the size that suits can change how batches follow uneven timings, even where none is held up by it.
- A batch that's mostly one item, or that holds no more than the fewest, gets trials even when its timings fit a line, unless it's over 3.5 times as heavy as recent batches.
- Other batches that meet the target get no trials, once the cost has predicted a batch of a new weight, or while timings are seen to be rounded.
- Where timings are uneven, and the overhead misses the target or batches hold about 8 items or fewer, up to 64 batches are remembered, so a change in the receiver takes longer to follow.
- In those same cases, a stall only shrinks the next batch. That's a timing which its weight can't account for, and which is 1.25 to 1.75 times as long as five in six recent ones, depending on their jitter.
- Three timings in a row that are clearly slower than the recent ones mean that the receiver has slowed down, and the older ones are forgotten. A slowdown that isn't so clear can pass for overhead, and make a few batches larger before they shrink.
- A timing that's under 0.6 of the fitted overhead stops the next batch from growing. Three in a row, or six if 64 are remembered, mean that the receiver has sped up, and the older ones are forgotten. So are those before the last 16, if they double the noise.
- After a late batch that was over 2.2 times as heavy and as slow as three of the last 16, the next is no heavier than the heaviest of those 16.
- If no recent timing is too quick for the line through the latest two of different weights, batches don't grow past what that line allows.
- Unless the cost has been predicting the timings exactly, a batch that could be late gains at most the lighter of the last two weights that were offered, as in 10, 20, 30, 50, 80. If it has, and the overhead misses the target, batches at most double. Neither applies to timings with jitter.
- While the overhead misses the target, a batch only passes the heaviest of the last 16 by twice the range of their weights, unless they're all equal or the latest held an item marked too large.
- The last five rules never stop a batch short of the one before, or hold back a trial, and they let in the item that takes a batch past their limit.
- A trial counts when it's offered, so one that fails isn't repeated any sooner. The fewest items go even if they're too heavy for a smaller trial, and count as that trial if the cost and the ceiling had room for one more of their mean weight. A larger one that's due after a batch that's mostly one item, or of the fewest, stays due, even if lighter batches are reported first.
- Unless the timings clearly show the cost per unit, a batch of several items weighs at most twice the heaviest of the last 16, whatever the factor, once it holds the fewest. A stall that the cost leaves out doesn't count. Items marked too large only count in the latest batch, and only until the next holds twice as many items. It may weigh more if it's a trial, or would meet the target even if all of their time were put down to weight.
- Batches that are taken together don't compound their growth past what has worked. A batch stops at the item that takes it past the factor times the heaviest accepted, and only the last 16 count for that, unless their timings clearly show the cost per unit, or the batch is still short of the fewest.
