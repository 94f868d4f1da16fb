# Reviews

## 2027-01-07, at 930fc89
I drove the built package from a caller that isn't committed. Unless a case says otherwise, the target is 1s, the factor is 2, `first_weight` is 10, items weigh 1, one batch is out at a time, and each is accepted. Batches are numbered from 1.

Tried:
- 2,000 imports of random calls, against a separate referee, with both reports, limits on the count and tries, many batches out, and times of zero or less. No item was lost or repeated, and the ceiling, the most and `has_full_batch` were always right.
- 20,000 imports on receivers of known cost, after slow answers, outages and changes, with a fewest of up to 1,000 and up to 8 workers. I saw none that stayed at the wrong size.
- 16,000 imports with jitter and stalls, and 6,000 with a slow spell. These found the bug below.
- Size limits near the fewest, bad items, throttling, weights of 2^56, and a first batch of a million items that's refused. Nothing panicked, and time grew in step with the input.

### Bug: batches run away once a slow spell is over
**Input.** The receiver takes exactly 0.1s, and 5ms for each item, so 180 items suit it. Batches 41 to 46 each take 30s longer. No limit is set.

```stet
var tuner = Tuner<Int>.new(Options { target: 1s, first_weight: 10 })
for item in 0..100_000 { tuner.add(item) }
for number in 1..=65 {
  batch = tuner.next_batch() else break
  elapsed = 100ms + batch.items.size * 5ms + if 41 <= number <= 46 { 30s } else { 0s }
  Console.print("{number} {batch.items.size} {elapsed}")
  _ = tuner.report(batch, :accepted(elapsed))
}
_ = tuner.into_waiting()
```

**Right answer.** From batch 47, batches head back to 180 items. README.md says that neither jitter nor a slowdown makes them run away, and only allows a very late batch at a high factor. Even the slow receiver would call for just 1,505 items. NOTES.md allows "a few batches larger" when a slowdown isn't clear, but here the slowdown is over, and every timing since is exact.

**What it did.** Batch 47 takes 0.5s. Then batches 51 to 62 are all late, and the last four double though each is later than the one before:

| Batch | 57 | 58 | 59 | 60 | 61 | 62 | 63 |
|-|-|-|-|-|-|-|-|
| Items | 776 | 1,552 | 3,104 | 6,208 | 12,416 | 24,832 | 180 |
| Seconds | 4 | 8 | 16 | 31 | 62 | **124** | 1 |

So a healthy receiver is sent 138 times what suits it, in a request that takes four times as long as any in the slow spell.

It isn't rare. I tried spells of 1 to 20 batches that took 3s, 10s or 30s longer, on nine receivers. With no limit set, 52 of those 189 imports went on to a batch of over 10 times the time that suits, and the same number did with 10% jitter. It also shows with a fewest, and with four workers. Other inputs:
- The same import, with 10s added to batches 41 to 45, has a batch of 21.5s afterward.
- The overhead is 5s for 100 batches, and then 0.1s for good. Batch 101 takes 1.4s. The next 15 take 2.6s to 10.8s, where the slow receiver's took 6.25s.
- The fewest is 100, there are four workers, and the receiver takes 0.1s and 12ms for each item. The first four batches take 5s longer. Batch 20 holds 724 items and takes 8.8s, where 100 would take 1.3s.

### For the owner to decide
README.md or NOTES.md names each of these gaps, so I don't count them as bugs. But each could hurt a user.
1. **A factor below 2 can defeat the fewest for good.** The factor is 1.5, the fewest is 100, and 30,000 items weigh 500, 200 and 101 in turn. The receiver takes 0.1s, and 1us for each unit. That takes 16 requests. If the 151st item is bad, it takes 19,911, nearly all of one or two items. At a factor of 2 it takes 36.
2. **Unequal items are often short of the fewest at a factor of 2, too.** With a fewest of 10, slow items and very uneven weights (log-normal, sigma 2), 1,068 of 2,576 batches were short. This bears on the open question in NOTES.md.
3. **A stall on every 17th batch is worse than rule 10 says.** `first_weight` is 1, and the receiver takes 1.5s and 1ms for each item, so 375 items suit it. Batches 2, 19, 36 and so on take 0.3s longer. Batches 401 to 800 average 1.06 items, and not an eighth of 375. The limit for timings in step with the weights is as written, at 2%.
4. **Setting a fewest makes jitter cost more, even where it holds no batch up.** The receiver takes 0.1s and 2ms for each item, so 450 items suit it. With random jitter of 5%, the largest settled batch in 15 imports was 471 items with no fewest, and 1,024 with a fewest of 100. With jitter of 30%, they were 623 and 1,544.
5. **One item that only fits alone ends batching.** Of 20,000 items of weight 10, the sixth weighs 1, and is refused as too large beside any other. The ceiling stays at 10, and the import takes 20,000 requests where about 32 would do.
6. **One stray refusal for size keeps batches under the fewest.** Both limits are 500, and only batch 5 is refused. Batches then settle at 468, until the ceiling is cleared.
7. **A batch that's reported to the wrong tuner moves there without warning.** Reported as `:too_large`, its items join that tuner's queue, and set its ceiling.

## 2027-01-07, second review, at 443d7f4
The code is as it was for the review above, and its bug still shows. I used the same defaults, with a caller of my own, and looked where it hadn't:
- Oversized items that the receiver names, with and without a fewest. These found bug 1.
- Timings that are rounded, as a real clock or a receiver's own report gives them. These found bug 2.
- 3,000 imports with tiny, correlated, long-tailed or periodic noise, 4,000 with a sudden or gradual slowdown, and costs that aren't a straight line.
- 6,000 imports that mix timeouts, outages, throttling, bad content, a size limit that drops and a ceiling that's cleared, with up to 8 workers that finish out of order. None panicked, and each ended within a factor of 2 of the size that suits.
- Up to about 1,000 bad or oversized items in an import. None left a ceiling behind.

### Bug 1: with a fewest, one oversized row can put the whole import in the next batch
**Input.** The fewest is 10, and `first_weight` is 1,000. There are 200,000 rows of 100 bytes, but the fourth has 10 MB. The receiver marks that one as too large and keeps the rest. It takes 0.1s, and 1ms for each row that it keeps, so 900 rows suit it.

```stet
var tuner = Tuner<Int>.new(Options { target: 1s, first_weight: 1000 }, min_items: 10)
for row in 0..200_000 { tuner.add(row, weight: if row == 3 { 10_000_000 } else { 100 }) }
while tuner.next_batch() is some(batch) {
  results: List<ItemResult> = batch.items.map(row => if row == 3 { :too_large } else { :accepted })
  elapsed = 100ms + results.count(each => each is :accepted) * 1ms
  Console.print("{batch.items.size} {elapsed}")
  if tuner.report_items(batch, elapsed, results) is :wrong_count(same) {
    _ = tuner.report(same, :try_again)
  }
}
_ = tuner.into_waiting()
```

**Right answer.** Batches grow to about 900 rows and 1s. With no fewest they do, and none of the 231 is late. README.md says that its promise on the target holds while each batch has some items accepted and none goes back, and the fewest only excuses a batch that's late for holding 10 rows. It also says that an item marked too large is timed with the rest, so the fix may have to qualify that. But no owner would want a row that was turned away to have this effect.

**What it did.** Batch 1 holds 10 rows, and takes 0.109s. **Batch 2 holds the other 199,990, and takes 200s.**

It isn't only at the start. If rows 5,000 and 5,005 (from 0) are the oversized ones, batch 15 holds 194,994 rows and takes 195s. With one row in 1,000 oversized at random, a batch took over 10s in 2 of 20 imports with a fewest of 10, in 3 with a fewest of 100, and in none with no fewest. Charging for the upload, at 100 MB a second, made those 1, 5 and none.

### Bug 2: with timings in whole milliseconds, a steady receiver is sent a double batch again and again
**Input.** The target is 50ms. The receiver always takes 1ms, and 0.3ms for each item. The caller reports whole milliseconds. No limit is set.

```stet
var tuner = Tuner<Int>.new(Options { target: 50ms, first_weight: 10 })
for item in 0..200_000 { tuner.add(item) }
for number in 1..=1000 {
  batch = tuner.next_batch() else break
  elapsed = 1ms + batch.items.size * 300us
  Console.print("{number} {batch.items.size} {elapsed}")
  _ = tuner.report(batch, :accepted(elapsed.ms() * 1ms))
}
_ = tuner.into_waiting()
```

**Right answer.** Every settled batch takes about 50ms, as it does when the same timings are reported exactly. That's rule 7 in NOTES.md, and no timing here is off by more than 2% of the target. README.md only allows for a trial, which is 1% larger with steady timings, and up to half as large again with uneven ones.

**What it did.** Batches settle at 164 items. But batch 57, and **every 18th after it, holds 332 items and takes 100.6ms**, to the end of the import. So a caller whose timeout is near twice the target would keep hitting it.

Workers make it commoner. With an overhead of 5ms and 0.2ms for each item, 73 of 500 settled batches take over 1.4 times the target with four workers, and 104 with eight. The worst take 1.9 times, and none does with exact timings. It also shows with rounding to the nearest, with 1% jitter, at a target of 100ms, and with whole seconds at targets of 10s to 60s. I didn't see it with whole milliseconds at a target of 250ms or more.

### For the owner to decide
These go on from the seven above. Each follows from something that README.md or NOTES.md says, or is outside the straight-line model.

8. **An overhead just under the target makes an import up to 100 times slower than one that misses it.** There are 100,000 items, at 1ms each. With an overhead of 1s they take 412 requests and 512s. With 0.99s they take 10,000 requests and 10,000s, and with 0.998s about 50,000 of each.
9. **Timeouts are never learned from, and a fewest can keep causing them.** The fewest is 500, the receiver takes 0.1s and 10ms for each item, and the caller reports `:try_again` after 3s. Of 600 requests, 200 time out. A timeout that's under the target does the same with no fewest: 109 of 335, at 0.8s and 1ms for each item.
10. **A receiver that drifts is sent larger batches as it slows.** It takes 0.1s and 1ms for each item, with 10% jitter, and the cost of an item triples over batches 41 to 50. Batch 53 holds 2,348 items and takes 7.7s, where 300 suit, and where never resizing would take 2.8s. With no jitter, a drift of just 0.2% a batch gives a double batch of 1.9s. So does the same drift toward faster, which NOTES.md doesn't mention.
11. **Long-tailed timings can make a batch very late at the default factor,** though README.md only warns of a high one. With an overhead of 1.5s, 12ms for each item and log-normal noise (sigma 0.5), one batch held 1,713 items where 31 suit.
12. **Batches collapse when more than half of each is throttled.** The receiver takes 0.1s and 1ms for each item that it keeps, and marks items `:try_again` at random. With 50% marked, batches average 899 items. With 60% they average 91, and with 80% just 2, so a busy receiver gets far more requests.
