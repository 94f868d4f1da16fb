// The ranges that tests of several subjects draw from.

pub type OverheadMs = Int where 0 <= it <= 3000
pub type LateOverheadMs = Int where 1000 <= it <= 3000  // These miss a target of 1s.
pub type ItemMs = Int where 3 <= it <= 1500
pub type QuickItemMs = Int where 1 <= it <= 10
pub type FairlyQuickItemMs = Int where 2 <= it <= 10

// The first weight, for items that weigh 1 and for those that are weighed in bytes.
pub type FirstWeight = Int where 1 <= it <= 1000
pub type FirstBytes = Int where 1 <= it <= 100_000

// The most that a receiver lets a batch weigh.
pub type Limit = Int where 1 <= it <= 100_000

// How many batches come in a row.
pub type Stretch = Int where 1 <= it <= 20
pub type LongStretch = Int where 1 <= it <= 60

// How many batches are out at once.
pub type Workers = Int where 1 <= it <= 16
pub type FewWorkers = Int where 1 <= it <= 8

pub type Fewest = Int where 1 <= it <= 200
pub type FewestOverOne = Int where 2 <= it <= 200
