// Cuts weighted items into batches for a bulk operation.
//
// The tuner sends nothing and reads no clock. Its caller adds items, takes a batch, sends it, and
// reports how that went.

pub module

must only panic explicitly

// What an item or a batch weighs, in any unit that the caller likes, such as bytes or rows.
pub type Weight = Size where it >= 1

pub data Options {
  // The most that a batch may weigh.
  first_weight: Weight,
}

// Items that are to be sent together. The batch owns them, and can't be copied or dropped, so the
// only way to be rid of it is to report it, once.
pub unique type Batch<T: Owned> {
  pub readonly items: List<T>,
  pub readonly weight: Size,
} must finish

type Entry<T: Owned> { item: T, weight: Weight }

pub type Tuner<T: Owned> { options: Options, queue: Deque<Entry<T>> }

pub fn Tuner.new(options: Options) -> Tuner<T> {
  claim result.waiting().size == 0

  Tuner { options, queue: Deque() }
}

// Queues an item behind those that are waiting. A weight of 0 counts as 1, since even an empty item
// costs something to send, and no limit on weight could bound a batch of weightless ones.
pub fn Tuner.add(edit self, take item: T, weight: Size = 1) {
  claim identical(@waiting(), (old self).waiting() + [old item])

  @queue.push_back(Entry { item, weight: max(weight, 1) })
}

// Returns how many items are waiting, not counting those in batches that are out.
pub fn Tuner.waiting_count(self) -> Size {
  claim result == @waiting().size

  @queue.size
}

// Cuts a batch from the front of the queue, or returns none if nothing is waiting. An item that's
// too heavy for any batch goes alone, since only the receiver can say that it's too large.
pub fn Tuner.next_batch(edit self) -> Batch<T>? {
  claim (result is none) == ((old self).waiting().size == 0)
  claim if result is some(batch) {
    batch.items.size > 0 and identical(batch.items + @waiting(), (old self).waiting())
  }

  first = try @queue.pop_front()
  var weight: Size = first.weight, items: List<T> = [take first.item]
  while @queue.first() is some(next) and weight + next.weight <= @options.first_weight {
    entry = @queue.pop_front() else never
    weight += entry.weight
    items.push(take entry.item)
  }

  Batch { items, weight }
}

// Says that a batch was accepted, and returns its items.
pub fn Tuner.report(edit self, take batch: Batch<T>) -> List<T> {
  Batch { items, .. } = take batch
  items
}

// The items that are waiting, from the front of the queue to the back.
pub spec fn Tuner.waiting(self) -> List<T> { @queue.items().map(entry => entry.item) }
