# Notes

## Open questions
- **May growth exceed the factor where items can't be divided?** Taken strictly, the spec's rule would never offer an item that's much heavier than the batch before it. It would also leave batches at one item forever, if the factor is under 2 or the items come in rising order of weight. So a heavy item goes alone, and unused growth can be saved to pay for one extra item (README.md, Growth).
- **Is every batch a step?** We take it so, including halves and retries. That's the stricter reading, and it costs a few batches to grow back after each bad item.
- **What if the overhead alone misses the target?** The smallest batches would pay it for every item and still be late. So batches aim to take a quarter longer than the overhead.

## Rules that must always hold
1. Every item that I add ends up accepted or reported as rejected, exactly once, unless I give up and take it back.
2. An item is only rejected if it was refused on its own, so no good item is lost with a bad one.
3. Bad content never lowers the size ceiling.
4. A batch that was refused as too large is never offered again whole.
5. Batch weight grows by no more than my chosen factor per step, as nearly as whole items allow.
6. Once timings are steady, my batches take about as long as my target, if anything can.

## Other rules that a user would notice
- A batch that failed goes to the front of the queue. Halves are by count, rounded up, so the second half of an odd batch may be joined by the next item.
- An item that's heavier than the ceiling or the target allows is still offered, alone.
- After a refusal for size, batches try halfway between the heaviest that fit and the ceiling, until those are within 1/16. So a few more may be refused.
- Only accepted batches are timed. A negative time is ignored, and its items are still accepted.
- Until the overhead is known, a batch may hold about one item more than the target allows, so that it can be measured.
- Batches that are taken together don't compound their growth. Once one has been accepted, a batch stops at the item that takes it past the factor times the heaviest accepted.
