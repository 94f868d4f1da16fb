// Sorts a batch's items by the result that each was marked with. This decides what becomes of them,
// and changes nothing in the tuner.

must only panic explicitly

import ./refusals { ItemId }
import ./weights { Count, Weight }

// What the tuner knows of an item. It stays with the item, in the queue and in each batch.
pub data Tag {
  id: ItemId,
  weight: Weight,

  // Once the item has been in a batch that was halved, the most items that its batch may hold.
  max_count: Count = Size.largest(),

  // How many of its results have been try_again.
  tries: Int = 0,
}

pub type ItemResult =
  | accepted  // The receiver kept the item.
  | bad_content
  | too_large
  | try_again  // The item failed for now, as when it's throttled.
  | skipped    // The item wasn't kept, through no fault of its own.

pub type ItemReason = too_large | bad_content | out_of_tries

// Each list is in the batch's order.
pub data Sorted<T: Owned> {
  accepted: List<T> = [],
  rejected: List<(T, ItemReason)> = [],
  returning: List<T> = [],
  returning_tags: List<Tag> = [],

  // The items that were rejected as too large, and those that were accepted or rejected otherwise.
  oversized: List<ItemId> = [],
  others: List<ItemId> = [],
}

pub fn sort_out<T: Owned>(
  take items: List<T>,
  tags: [Tag],
  results: [ItemResult],
  max_tries: Count?,
) -> Sorted<T> {
  require items.size == tags.size == results.size
  spec marks = marks_of(old items, tags, results)
  claim result.has_accepted(marks)
  claim result.has_rejected(marks, max_tries)
  claim result.has_returning(marks, max_tries)
  claim result.oversized == oversized_ids(marks)
  claim result.others == other_settled_ids(marks, max_tries)
  claim result.accepted.is_empty() == not marks.any(mark => mark.result is :accepted)
  claim result.has_settled(marks, max_tries)
  claim results.has(:too_large) or result.oversized.is_empty()

  var sorted = Sorted<T> {}
  for at, item in take items {
    invariant sorted.has_accepted(marks[..at])
    invariant sorted.has_rejected(marks[..at], max_tries)
    invariant sorted.has_returning(marks[..at], max_tries)
    invariant sorted.oversized == oversized_ids(marks[..at])
    invariant sorted.others == other_settled_ids(marks[..at], max_tries)
    invariant sorted.has_settled(marks[..at], max_tries)

    prove identical(marks[..at + 1], marks[..at] + [marks[at]])
    prove identical(marks[at].item, item)
      and marks[at].tag == tags[at]
      and marks[at].result == results[at]
    proof one_more(marks[..at], marks[at], max_tries)
    var tag = tags[at]
    match results[at] {
      :accepted => {
        sorted.accepted.push(item)
        sorted.others.push(tag.id)
      }
      :bad_content => {
        sorted.rejected.push((item, :bad_content))
        sorted.others.push(tag.id)
      }
      :too_large => {
        sorted.rejected.push((item, :too_large))
        sorted.oversized.push(tag.id)
      }
      :try_again if max_tries is some(limit) and tag.tries >= limit - 1 => {
        sorted.rejected.push((item, :out_of_tries))
        sorted.others.push(tag.id)
      }
      :try_again | :skipped => {
        if results[at] is :try_again { tag.tries += 1 }
        sorted.returning.push(item)
        sorted.returning_tags.push(tag)
      }
    }
  }

  sorted
}

// An item of a batch, with its result.
pub data Mark<T: Owned> { item: T, tag: Tag, result: ItemResult }

pub spec fn marks_of<T: Owned>(items: [T], tags: [Tag], results: [ItemResult]) -> [Mark<T>] {
  count = min(items.size, min(tags.size, results.size))
  range_list(0, count).map(at => Mark { item: items[at], tag: tags[at], result: results[at] })
}

// How many times the item has now been marked try_again.
pub spec fn Mark.tries(self) -> Int { @tag.tries + Int(@result is :try_again) }

// Why the item is rejected, or none if it isn't.
pub spec fn Mark.rejection(self, max_tries: Count?) -> ItemReason? {
  match @result {
    :bad_content => some(:bad_content)
    :too_large => some(:too_large)
    :try_again => if max_tries is some(limit) and @tries() >= limit {
      some(:out_of_tries)
    } else {
      none
    }
    :accepted | :skipped => none
  }
}

pub spec fn Mark.goes_back(self, max_tries: Count?) -> Bool {
  @result is not :accepted and @rejection(max_tries) is none
}

// Whether this is the item's tag when it goes back, apart from any halving.
pub spec fn Mark.is_kept_in(self, tag: Tag) -> Bool {
  tag.id == @tag.id and tag.weight == @tag.weight and tag.tries == @tries()
}

pub spec fn items_of<T: Owned>(marks: [Mark<T>]) -> [T] { marks.map(mark => mark.item) }

pub spec fn accepted_of<T: Owned>(marks: [Mark<T>]) -> [Mark<T>] {
  marks.filter(mark => mark.result is :accepted)
}

pub spec fn rejected_of<T: Owned>(marks: [Mark<T>], max_tries: Count?) -> [Mark<T>] {
  marks.filter(mark => mark.rejection(max_tries) is not none)
}

pub spec fn returning_of<T: Owned>(marks: [Mark<T>], max_tries: Count?) -> [Mark<T>] {
  marks.filter(mark => mark.goes_back(max_tries))
}

pub spec fn Sorted.has_accepted(self, marks: [Mark<T>]) -> Bool {
  identical(@accepted, items_of(accepted_of(marks)))
}

pub spec fn Sorted.has_rejected(self, marks: [Mark<T>], max_tries: Count?) -> Bool {
  are_rejected(@rejected, marks, max_tries)
}

// Whether these are just the items that the marks reject, in order, each with its reason.
pub spec fn are_rejected<T: Owned>(
  rejected: [(T, ItemReason)],
  marks: [Mark<T>],
  max_tries: Count?,
) -> Bool {
  expected = rejected_of(marks, max_tries)
  rejected.size == expected.size and every at, mark in expected {
    identical(rejected[at].0, mark.item) and mark.rejection(max_tries) == some(rejected[at].1)
  }
}

pub spec fn Sorted.has_returning(self, marks: [Mark<T>], max_tries: Count?) -> Bool {
  expected = returning_of(marks, max_tries)
  identical(@returning, items_of(expected))
    and @returning_tags.size == expected.size
    and every at, tag in @returning_tags {
      expected[at].is_kept_in(tag) and tag.max_count == expected[at].tag.max_count
    }
}

// Whether the ceiling will hear of just the items that are settled, in one of these two lists.
pub spec fn Sorted.has_settled(self, marks: [Mark<T>], max_tries: Count?) -> Bool {
  every id: ItemId {
    settled_ids(marks, max_tries).has(id) == (@oversized.has(id) or @others.has(id))
  }
}

pub spec fn oversized_ids<T: Owned>(marks: [Mark<T>]) -> [ItemId] {
  marks.filter(mark => mark.result is :too_large).map(mark => mark.tag.id)
}

pub spec fn other_settled_ids<T: Owned>(marks: [Mark<T>], max_tries: Count?) -> [ItemId] {
  marks
    .filter(mark => not mark.goes_back(max_tries) and mark.result is not :too_large)
    .map(mark => mark.tag.id)
}

pub spec fn settled_ids<T: Owned>(marks: [Mark<T>], max_tries: Count?) -> [ItemId] {
  marks.filter(mark => not mark.goes_back(max_tries)).map(mark => mark.tag.id)
}

// Each item is accepted, rejected or sent back, and only one of those.
pub proof fn each_has_one_fate(marks: [Mark<Int>], max_tries: Count?) {
  claim every item: Int {
    items_of(accepted_of(marks)).count(each => each == item)
        + items_of(rejected_of(marks, max_tries)).count(each => each == item)
        + items_of(returning_of(marks, max_tries)).count(each => each == item)
      == items_of(marks).count(each => each == item)
  }

  if marks.last() is some(last) {
    rest = marks[..marks.size - 1]
    prove marks == rest + [last]
    each_has_one_fate(rest, max_tries)
    one_more(rest, last, max_tries)
  }
}

proof fn one_more<T: Owned>(marks: [Mark<T>], mark: Mark<T>, max_tries: Count?) {
  spec all = marks + [mark]
  claim settled_ids(all, max_tries)
    == if mark.goes_back(max_tries) {
      settled_ids(marks, max_tries)
    } else {
      settled_ids(marks, max_tries) + [mark.tag.id]
    }

  claim identical(
    accepted_of(all),
    if mark.result is :accepted { accepted_of(marks) + [mark] } else { accepted_of(marks) },
  )
  claim identical(
    rejected_of(all, max_tries),
    if mark.rejection(max_tries) is not none {
      rejected_of(marks, max_tries) + [mark]
    } else {
      rejected_of(marks, max_tries)
    },
  )
  claim identical(
    returning_of(all, max_tries),
    if mark.goes_back(max_tries) {
      returning_of(marks, max_tries) + [mark]
    } else {
      returning_of(marks, max_tries)
    },
  )
}
