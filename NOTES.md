# Notes

## Rules that must always hold
1. Every item that I add ends up accepted or reported as rejected, exactly once.
2. An item is only rejected if it was refused on its own, so no good item is lost with a bad one.
3. Bad content never lowers the size ceiling.
4. A batch that was refused as too large is never offered again whole.
5. Batch weight grows by no more than my chosen factor per step.
6. Once timings are steady, my batches take about as long as my target.
