// Sums up the items of a batch that the receiver dealt with. It's all that the tuner learns from,
// whichever way the batch was reported.

must only panic explicitly

import ./line { Sample }
import ./marks { ItemResult, Tag }
import ./weights { Count, Weight }

pub data Work {
  // The items that were marked accepted, bad content or too large. They show what fits, and decide
  // how far the next batch may grow, and what would make a trial of it.
  count: Count,
  weight: Weight,
  heaviest: Weight,

  // What those would have weighed if they had stopped at the fewest items.
  least_weight: Weight,

  // Those of them that the batch's time is put down to. An item that's too large may be turned away
  // unread, so its weight says nothing about time.
  timed_weight: Weight,
  timed_heaviest: Weight,
  elapsed: Duration,
}

// Returns none if no item was accepted, since such a batch shows neither what fits nor what it
// costs.
pub fn Work.of(tags: [Tag], results: [ItemResult], elapsed: Duration, fewest: Count) -> Work? {
  require tags.size == results.size
  proved require tags.sum(tag => tag.weight) <= Size.largest()
  claim (result is not none) == results.has(:accepted)
  claim if result is some(work) {
    weights = dealt_with_of(tags, results)
    work.count == weights.size
      and sums_up(weights, work.weight, work.heaviest)
      and work.least_weight == weights[..min(fewest, weights.size)].sum()
      and sums_up(timed_of(tags, results), work.timed_weight, work.timed_heaviest)
  }

  claim if result is some(work) {
    work.timed_weight <= work.weight <= tags.sum(tag => tag.weight)
  }

  claim if result is some(work) and results.all(each => each is :accepted) {
    work.weight == tags.sum(tag => tag.weight)
  }

  if not results.has(:accepted) { return none }

  var count = 0, weight = 0, heaviest = 0, least_weight = 0, timed_weight = 0, timed_heaviest = 0
  for at, tag in tags {
    invariant count == dealt_with_of(tags[..at], results).size
    invariant sums_up(dealt_with_of(tags[..at], results), weight, heaviest)
    invariant least_weight == dealt_with_of(tags[..at], results)[..min(fewest, count)].sum()
    invariant sums_up(timed_of(tags[..at], results), timed_weight, timed_heaviest)
    invariant timed_heaviest <= timed_weight <= weight and timed_heaviest <= heaviest
    invariant weight == 0 or (count >= 1 and least_weight >= 1)
    invariant timed_heaviest >= 1 or every before in 0..at { results[before] is not :accepted }

    proof one_more(tags, results, at)
    if results[at] is :try_again | :skipped { continue }

    count += 1
    weight += tag.weight
    heaviest = max(heaviest, tag.weight)
    if count <= fewest { least_weight = weight }
    if results[at] is :too_large { continue }

    timed_weight += tag.weight
    timed_heaviest = max(timed_heaviest, tag.weight)
  }

  Work { count, weight, heaviest, least_weight, timed_weight, timed_heaviest, elapsed }
}

pub fn Work.sample(self) -> Sample {
  Sample { weight: F64(@timed_weight), seconds: @elapsed.float_seconds() }
}

// Says whether any item was turned away as too large.
pub fn Work.has_oversized(self) -> Bool { @timed_weight < @weight }

// The weights of the items that the receiver dealt with, in order.
pub spec fn dealt_with_of(tags: [Tag], results: [ItemResult]) -> [Int] {
  range_list(0, min(tags.size, results.size))
    .filter(at => results[at] is :accepted | :bad_content | :too_large)
    .map(at => Int(tags[at].weight))
}

// The same for those that the batch's time is put down to.
pub spec fn timed_of(tags: [Tag], results: [ItemResult]) -> [Int] {
  range_list(0, min(tags.size, results.size))
    .filter(at => results[at] is :accepted | :bad_content)
    .map(at => Int(tags[at].weight))
}

spec fn sums_up(weights: [Int], total: Int, heaviest: Int) -> Bool {
  total == weights.sum()
    and (every weight in weights { weight <= heaviest })
    and if weights.is_empty() { heaviest == 0 } else { weights.has(heaviest) }
}

proof fn one_more(tags: [Tag], results: [ItemResult], at: Int) {
  require 0 <= at < tags.size == results.size
  claim dealt_with_of(tags[..at + 1], results)
    == if results[at] is :try_again | :skipped {
      dealt_with_of(tags[..at], results)
    } else {
      dealt_with_of(tags[..at], results) + [Int(tags[at].weight)]
    }

  claim timed_of(tags[..at + 1], results)
    == if results[at] is :accepted | :bad_content {
      timed_of(tags[..at], results) + [Int(tags[at].weight)]
    } else {
      timed_of(tags[..at], results)
    }
}
