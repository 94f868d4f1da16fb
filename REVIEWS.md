# Reviews

## 2027-01-07, at 930fc89
I drove the built package from a caller that isn't committed. Unless a case says otherwise, the target is 1s, the factor is 2, `first_weight` is 10, items weigh 1, one batch is out at a time, and each is accepted. Batches are numbered from 1.

Tried:
- 2,000 imports of random calls, against a separate referee, with both reports, limits on the count and tries, many batches out, and times of zero or less. No item was lost or repeated, and the ceiling, the most and `has_full_batch` were always right.
- 20,000 imports on receivers of known cost, after slow answers, outages and changes, with a fewest of up to 1,000 and up to 8 workers. I saw none that stayed at the wrong size.
- 16,000 imports with jitter and stalls, and 6,000 with a slow spell. These found the bug below.
- Size limits near the fewest, bad items, throttling, weights of 2^56, and a first batch of a million items that's refused. Nothing panicked, and time grew in step with the input.

### Bug: batches run away once a slow spell is over
**Input.** The receiver takes exactly 0.1s, and 5ms for each item, so 180 items suit it. Batches 41 to 46 each take 30s longer. No limit is set.

```stet
var tuner = Tuner<Int>.new(Options { target: 1s, first_weight: 10 })
for item in 0..100_000 { tuner.add(item) }
for number in 1..=65 {
  batch = tuner.next_batch() else break
  elapsed = 100ms + batch.items.size * 5ms + if 41 <= number <= 46 { 30s } else { 0s }
  Console.print("{number} {batch.items.size} {elapsed}")
  _ = tuner.report(batch, :accepted(elapsed))
}
_ = tuner.into_waiting()
```

**Right answer.** From batch 47, batches head back to 180 items. README.md says that neither jitter nor a slowdown makes them run away, and only allows a very late batch at a high factor. Even the slow receiver would call for just 1,505 items. NOTES.md allows "a few batches larger" when a slowdown isn't clear, but here the slowdown is over, and every timing since is exact.

**What it did.** Batch 47 takes 0.5s. Then batches 51 to 62 are all late, and the last four double though each is later than the one before:

| Batch | 57 | 58 | 59 | 60 | 61 | 62 | 63 |
|-|-|-|-|-|-|-|-|
| Items | 776 | 1,552 | 3,104 | 6,208 | 12,416 | 24,832 | 180 |
| Seconds | 4 | 8 | 16 | 31 | 62 | **124** | 1 |

So a healthy receiver is sent 138 times what suits it, in a request that takes four times as long as any in the slow spell.

It isn't rare. I tried spells of 1 to 20 batches that took 3s, 10s or 30s longer, on nine receivers. With no limit set, 52 of those 189 imports went on to a batch of over 10 times the time that suits, and the same number did with 10% jitter. It also shows with a fewest, and with four workers. Other inputs:
- The same import, with 10s added to batches 41 to 45, has a batch of 21.5s afterward.
- The overhead is 5s for 100 batches, and then 0.1s for good. Batch 101 takes 1.4s. The next 15 take 2.6s to 10.8s, where the slow receiver's took 6.25s.
- The fewest is 100, there are four workers, and the receiver takes 0.1s and 12ms for each item. The first four batches take 5s longer. Batch 20 holds 724 items and takes 8.8s, where 100 would take 1.3s.

### For the owner to decide
README.md or NOTES.md names each of these gaps, so I don't count them as bugs. But each could hurt a user.
1. **A factor below 2 can defeat the fewest for good.** The factor is 1.5, the fewest is 100, and 30,000 items weigh 500, 200 and 101 in turn. The receiver takes 0.1s, and 1us for each unit. That takes 16 requests. If the 151st item is bad, it takes 19,911, nearly all of one or two items. At a factor of 2 it takes 36.
2. **Unequal items are often short of the fewest at a factor of 2, too.** With a fewest of 10, slow items and very uneven weights (log-normal, sigma 2), 1,068 of 2,576 batches were short. This bears on the open question in NOTES.md.
3. **A stall on every 17th batch is worse than rule 10 says.** `first_weight` is 1, and the receiver takes 1.5s and 1ms for each item, so 375 items suit it. Batches 2, 19, 36 and so on take 0.3s longer. Batches 401 to 800 average 1.06 items, and not an eighth of 375. The limit for timings in step with the weights is as written, at 2%.
4. **Setting a fewest makes jitter cost more, even where it holds no batch up.** The receiver takes 0.1s and 2ms for each item, so 450 items suit it. With random jitter of 5%, the largest settled batch in 15 imports was 471 items with no fewest, and 1,024 with a fewest of 100. With jitter of 30%, they were 623 and 1,544.
5. **One item that only fits alone ends batching.** Of 20,000 items of weight 10, the sixth weighs 1, and is refused as too large beside any other. The ceiling stays at 10, and the import takes 20,000 requests where about 32 would do.
6. **One stray refusal for size keeps batches under the fewest.** Both limits are 500, and only batch 5 is refused. Batches then settle at 468, until the ceiling is cleared.
7. **A batch that's reported to the wrong tuner moves there without warning.** Reported as `:too_large`, its items join that tuner's queue, and set its ceiling.
