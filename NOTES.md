# Notes

## Open questions
- Should growth have a third exception, for items that differ in weight? Below a factor of 2, rule 5 can hold them to a few for good, which rule 8 excuses but can't have meant. At 1.5, items of 500, 200 and 101 go as 500, then 301, then 500 again, however fast the receiver is. Letting saved growth pay for an item beside a heavy one should free them, but rule 5 says "no others", so it stands, and README.md advises a factor of 2.
- Should rule 8's 60 batches hold with many workers? Batches that are taken together don't compound their growth, so they double about once for each round of workers. With 16 workers, growing from one item to 270 takes about 120 batches. Letting them compound would meet the rule, but would send batches far larger than any that has been timed.
- Is rule 10 near enough? Simulated imports still break it in three rare ways, all with timings that are hard to tell from another receiver's. Larger or more frequent trials would probably help, at the price of more late batches.
  - With an overhead up to 3% over the target and jitter of 30% or more, about one import in 5,000 averages only a tenth to a fifth of the size that suits. Just under the target, that small size would be right, and a gradual change between rule 7's two aims would remove the jump.
  - Timings that repeat exactly in step with the weights can pass for a cost per unit. Items of 475, 771, 9, 13, 207 and 3, with 8 workers, an overhead of 1.037s and timings that cycle by 30%, stay at 2% of the size that suits.
  - A slight stall on exactly every 17th batch can fall on each trial, and leave batches at an eighth of that size.
- Should a single item that's too large lower the ceiling? It does, as SPEC.md says of any batch. But if the receiver also limits each item, one such item holds every later batch below its weight, until the caller clears the ceiling. The alternative is to leave the ceiling alone when an item is rejected.
- Should a tuner refuse another tuner's batch? It can't tell, so a failed one joins its queue, and those items go to the wrong receiver. Telling would take an id from the caller, or a source of random numbers.

## Rules that must always hold
1. Every item that I add ends up accepted or reported as rejected, exactly once, unless I give up and take it back. A tuner or a batch can't just be dropped.
2. An item is only rejected if it was refused on its own, so no good item is lost with a bad one.
3. Bad content never lowers the size ceiling.
4. A batch that was refused as too large is never offered again whole.
5. Batch weight grows by no more than my chosen factor per step, with the two exceptions for whole items that README.md gives, and no others.
6. Every batch that's offered is a step, including halves and retries.
7. Once timings are steady, my batches take about as long as my target. Where the overhead alone misses it, they aim to take a quarter longer than the overhead.
8. No past timing holds my batches down for good. Once the receiver is steady, they come back to about the size that suits it, within 60 batches if my growth factor lets them.
9. No more than one batch in ten is late for being a trial, and a trial obeys the growth rule and the size ceiling.
10. Where the overhead misses the target, uneven timings may make my batches wander, but don't collapse them.

## Other rules that a user would notice
- A batch that failed goes to the front of the queue. Halves are by count, rounded up, so the second half of an odd batch may be joined by the next item.
- An item that's heavier than the ceiling or the target allows is still offered, alone.
- One item is never a full batch by itself, however heavy it is. It becomes one when another is added.
- After a refusal for size, batches try halfway between the heaviest that fit and the ceiling, until those are within 1/16. So a few more may be refused. The search also ends where no item fits in that half, so it may stop short of the limit by up to two items' weight.
- Only accepted batches are timed. A negative time is ignored, and its items are still accepted.
- An overhead that's within 0.05% of the target counts as missing it. Once batches are late, or hold about 8 items or fewer, so does one that's within twice the noise of the timings, up to 4%. `cost()` may then give the target as the overhead.
- A batch that's mostly one item gets trials even when its timings fit a line, unless it's over 3.5 times as heavy as recent batches.
- Other batches that meet the target get no trials, once the cost has predicted a batch of a new weight.
- Where timings are uneven, and the overhead misses the target or batches hold about 8 items or fewer, up to 64 batches are remembered, so a change in the receiver takes longer to follow.
- In those same cases, a stall only shrinks the next batch. That's a timing which its weight can't account for, and which is 1.25 to 1.75 times as long as five in six recent ones, depending on their jitter.
- Three timings in a row that are clearly slower than the recent ones mean that the receiver has slowed down, and the older ones are forgotten. A slowdown that isn't so clear can pass for overhead, and make a few batches larger before they shrink.
- A trial counts when it's offered, so one that fails isn't repeated any sooner. An item that's too heavy for a smaller trial goes alone, and counts as that trial if the cost and the ceiling had room for two of it. A larger one that's due after a batch that's mostly one item stays due, even if lighter batches are reported first.
- Unless the timings clearly show the cost per unit, a batch of several items weighs at most twice the heaviest of the last 16, whatever the factor. A stall that the cost leaves out doesn't count. It may weigh more if it's a trial, or would meet the target even if all of their time were put down to weight.
- Batches that are taken together don't compound their growth past what has worked. Once one has been accepted, a batch stops at the item that takes it past the factor times the heaviest accepted. Only the last 16 count for that, unless their timings clearly show the cost per unit.
