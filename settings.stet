import ./weights { Count, Weight }

// What the caller asks of the size of batches. It never changes, and only the tuner keeps it.
pub data Settings {
  target: Duration,
  first_weight: Weight,

  // The limits on the count of items in a batch.
  fewest: Count,
  most: Count,
}
