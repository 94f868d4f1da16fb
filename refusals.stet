// Keeps the refusals for size that still count. One stops counting when an item that it held is
// rejected as too large, since that item explains it.
//
// A refusal is open until all of its items are settled, and after that nothing can lift it. Only
// the lightest of those matters, so what's kept grows with the unsettled items and not with the
// past.

must only panic explicitly

import sorted { SortedMap }
import ./weights { Count, Weight }

// An item's position in the order that items were added.
pub type ItemId = Int

// The weight of a batch that was refused, and how many were refused before it.
pub type Refusal = (Weight, Int)

pub type Refusals {
  pub readonly recorded: Int = 0,

  // Each open refusal, with how many of its items are unsettled. The lightest is first.
  open: SortedMap<Refusal, Count> = SortedMap.new(),

  // The refusals that each unsettled item was in, some of which may have been lifted. There are
  // few, since each one halves the item's next batch.
  by_item: Map<ItemId, List<Refusal>> = Map(),

  // The lightest refusal that can no longer be lifted.
  lasting: Refusal? = none,

  // All of those, which only proofs need.
  all_lasting: ProofOnly<SpecSet<Refusal>> = proof_only(SpecSet<Refusal>()),
}
  claim @open.is_valid()
  claim every entry in @open.entries() { entry.value == mentions(@by_item, entry.key) }
  claim every _, refusals in @by_item {
    every refusal in refusals { refusal.1 < @recorded }
  }
  claim every refusal: Refusal {
    if @open.has(refusal) or @all_lasting.has(refusal) { refusal.1 < @recorded }
  }
  claim if @lasting is some(lightest) { @all_lasting.has(lightest) }
  claim every refusal: Refusal {
    if @all_lasting.has(refusal) {
      not @open.has(refusal) and @lasting is some(lightest) and lightest.0 <= refusal.0
    }
  }

pub fn Refusals.new() -> Refusals {
  claim result.is_new()

  Refusals {}
}

// Returns the lightest refusal that counts.
pub fn Refusals.lightest(self) -> Refusal? {
  claim if result is some(lightest) { @counts(lightest) }
  claim every refusal: Refusal {
    if @counts(refusal) { result is some(lightest) and lightest.0 <= refusal.0 }
  }

  first = @open.first() else return @lasting
  min(first.key, @lasting else first.key)
}

// Says whether any refusal could still be lifted.
pub fn Refusals.is_any_open(self) -> Bool { not @open.is_empty() }

// Records that a batch of these items was refused as too large.
pub fn Refusals.record(edit self, weight: Weight, items: [ItemId]) {
  require items.size >= 1
  claim @follows_refusal(old self, weight, items)

  refusal: Refusal = (weight, @recorded)
  @recorded += 1
  for at, item in items {
    invariant mentions(@by_item, refusal) == at
    invariant every other: Refusal {
      other == refusal or mentions(@by_item, other) == mentions(old @by_item, other)
    }

    invariant every other: Refusal, id: ItemId {
      was_in(@by_item, id, other)
        == (was_in(old @by_item, id, other) or (other == refusal and items[..at].has(id)))
    }

    @by_item.get_or_insert(item, []).push(refusal)
  }

  _ = @open.put(refusal, items.size)
}

// Records that an item was accepted, or rejected for some reason but size, so it explains no
// refusal.
pub fn Refusals.settle(edit self, item: ItemId) {
  claim @follows_settling(old self, [item])

  refusals = @by_item.swap_remove(item) else return
  for at, refusal in refusals {
    invariant @open.is_valid()
    invariant every other: Refusal {
      if @open.get(other) is some(count) {
        count == mentions(@by_item, other) + listings_of(other, refusals[at..])
      }
    }

    invariant every other: Refusal {
      (@open.has(other) or @all_lasting.has(other)) == (old self).counts(other)
    }

    invariant every other: Refusal {
      if @open.has(other) { (old @open).has(other) }
    }

    invariant every other: Refusal {
      if (old @open).has(other) and not @open.has(other) { mentions(@by_item, other) == 0 }
    }

    invariant if @lasting is some(lightest) { @all_lasting.has(lightest) }
    invariant every other: Refusal {
      if @all_lasting.has(other) {
        not @open.has(other) and @lasting is some(lightest) and lightest.0 <= other.0
      }
    }

    prove every other: Refusal {
      listings_of(other, refusals[at..])
        == Int(other == refusal) + listings_of(other, refusals[at + 1..])
    }

    unsettled = @open.get(refusal) else continue
    if unsettled > 1 {
      _ = @open.put(refusal, unsettled - 1)
    } else {
      _ = @open.remove(refusal)
      @lasting = min(refusal, @lasting else refusal)
      @all_lasting = proof_only(@all_lasting.with_key(refusal))
    }
  }
}

// Records that an item was rejected as too large, which lifts every refusal that held it.
pub fn Refusals.lift(edit self, item: ItemId) {
  claim @follows_lifting(old self, item)

  refusals = @by_item.swap_remove(item) else return
  for at, refusal in refusals {
    invariant @open.is_valid()
    invariant every other: Refusal {
      @open.get(other) == if refusals[..at].has(other) { none } else { (old @open).get(other) }
    }

    _ = @open.remove(refusal)
  }
}

// Whether nothing has been recorded.
pub spec fn Refusals.is_new(self) -> Bool {
  @recorded == 0 and every refusal: Refusal { not @counts(refusal) }
}

// Whether this refusal was recorded, and hasn't been lifted.
pub spec fn Refusals.counts(self, refusal: Refusal) -> Bool {
  @open.has(refusal) or @all_lasting.has(refusal)
}

// Whether this refusal counts, and held this item, which is unsettled.
pub spec fn Refusals.holds(self, refusal: Refusal, item: ItemId) -> Bool {
  @open.has(refusal) and was_in(@by_item, item, refusal)
}

// Whether this is what follows `before` once these items are refused: one more refusal counts.
pub spec fn Refusals.follows_refusal(
  self,
  before: Refusals,
  weight: Weight,
  items: [ItemId],
) -> Bool {
  added: Refusal = (weight, before.recorded)
  @recorded == before.recorded + 1
    and (every refusal: Refusal {
      @counts(refusal) == (refusal == added or before.counts(refusal))
    })
    and every refusal: Refusal, item: ItemId {
      @holds(refusal, item)
        == if refusal == added { items.has(item) } else { before.holds(refusal, item) }
    }
}

// The same for items that are settled in any way but as too large: no refusal stops counting.
pub spec fn Refusals.follows_settling(self, before: Refusals, items: [ItemId]) -> Bool {
  @recorded == before.recorded
    and (every refusal: Refusal { @counts(refusal) == before.counts(refusal) })
    and every refusal: Refusal, item: ItemId {
      @holds(refusal, item) == (before.holds(refusal, item) and not items.has(item))
    }
}

// The same for an item that's rejected as too large: just the refusals that held it stop counting.
pub spec fn Refusals.follows_lifting(self, before: Refusals, oversized: ItemId) -> Bool {
  @recorded == before.recorded
    and (every refusal: Refusal {
      @counts(refusal) == (before.counts(refusal) and not before.holds(refusal, oversized))
    })
    and every refusal: Refusal, item: ItemId {
      @holds(refusal, item) == (before.holds(refusal, item) and @counts(refusal))
    }
}

// The same for items that are settled together, of which some are rejected as too large.
pub spec fn Refusals.follows_results(
  self,
  before: Refusals,
  oversized: [ItemId],
  settled: [ItemId],
) -> Bool {
  @recorded == before.recorded
    and (every refusal: Refusal {
      @counts(refusal)
        == (before.counts(refusal) and every item in oversized { not before.holds(refusal, item) })
    })
    and every refusal: Refusal, item: ItemId {
      @holds(refusal, item)
        == (before.holds(refusal, item) and @counts(refusal) and not settled.has(item))
    }
}

spec fn was_in(by_item: Map<ItemId, List<Refusal>>, item: ItemId, refusal: Refusal) -> Bool {
  by_item.get(item) is some(refusals) and refusals.has(refusal)
}

spec fn mentions(by_item: Map<ItemId, List<Refusal>>, refusal: Refusal) -> Int {
  by_item.values().sum(refusals => listings_of(refusal, refusals))
}

spec fn listings_of(refusal: Refusal, refusals: [Refusal]) -> Int {
  refusals.count(each => each == refusal)
}
