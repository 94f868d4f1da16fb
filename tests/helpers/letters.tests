// Helpers for small imports whose items are letters. The target is 1s, and the factor is 2.

import batchtuner { Batch, ItemCount, Options, Tries, Tuner, Weight }

// Makes a tuner whose items are these letters.
pub fn tuner_of(
  letters: Str,
  weight: Size,
  first_weight: Weight = 100,
  max_tries: Tries? = none,
  min_items: ItemCount = 1,
  max_items: ItemCount? = none,
) -> Tuner<Char> {
  var tuner = Tuner<Char>.new(Options { target: 1s, first_weight }, max_tries, min_items, max_items)
  add_each(edit tuner, letters, weight)
  tuner
}

pub fn add_each(edit tuner: Tuner<Char>, letters: Str, weight: Size) {
  for letter in letters.chars { tuner.add(letter, weight) }
}

// Takes the next batch, which has to be these letters.
pub fn take_batch(edit tuner: Tuner<Char>, letters: Str) -> Batch<Char> {
  batch = tuner.next_batch() else panic("items are waiting")
  expect batch.items == letters.char_list()
  batch
}
