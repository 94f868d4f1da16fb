// Keeps the refusals for size that still count. One stops counting when an item that it held is
// rejected as too large, since that item explains it.
//
// A refusal is open until all of its items are settled, and after that nothing can lift it. Only
// the lightest of those matters, so what's kept grows with the unsettled items and not with the
// past.

must only panic explicitly

import sorted { SortedMap }
import ./weights { Count, Weight }

// An item's position in the order that items were added.
pub type ItemId = Int

// The weight of a batch that was refused, and how many were refused before it.
pub type Refusal = (Weight, Int)

pub type Refusals {
  recorded: Int = 0,

  // Each open refusal, with how many of its items are unsettled. The lightest is first.
  open: SortedMap<Refusal, Count> = SortedMap.new(),

  // The refusals that each unsettled item was in, some of which may have been lifted. There are
  // few, since each one halves the item's next batch.
  by_item: Map<ItemId, List<Refusal>> = Map(),

  // The lightest refusal that can no longer be lifted.
  lasting: Refusal? = none,
}

pub fn Refusals.new() -> Refusals { Refusals {} }

// Returns the lightest refusal that counts.
pub fn Refusals.lightest(self) -> Refusal? {
  first = @open.first() else return @lasting
  min(first.key, @lasting else first.key)
}

// Says whether any refusal could still be lifted.
pub fn Refusals.is_any_open(self) -> Bool { not @open.is_empty() }

// Records that a batch of these items was refused as too large.
pub fn Refusals.record(edit self, weight: Weight, items: [ItemId]) {
  require items.size >= 1

  refusal: Refusal = (weight, @recorded)
  @recorded += 1
  for item in items { @by_item.get_or_insert(item, []).push(refusal) }
  _ = @open.put(refusal, items.size)
}

// Records that an item was accepted, or rejected for bad content, so it explains no refusal.
pub fn Refusals.settle(edit self, item: ItemId) {
  refusals = @by_item.swap_remove(item) else return
  for refusal in refusals {
    edit unsettled = @open.get(refusal) else continue
    if unsettled > 1 {
      unsettled -= 1
    } else {
      _ = @open.remove(refusal)
      @lasting = min(refusal, @lasting else refusal)
    }
  }
}

// Records that an item was rejected as too large, which lifts every refusal that held it.
pub fn Refusals.lift(edit self, item: ItemId) {
  refusals = @by_item.swap_remove(item) else return
  for refusal in refusals { _ = @open.remove(refusal) }
}
