// What an item or a batch weighs, in any unit that the caller likes, such as bytes or rows.
pub type Weight = Size where it >= 1

// What any number of items weigh together.
pub type TotalWeight = i128

// How many items a batch holds.
pub type Count = Size where it >= 1
