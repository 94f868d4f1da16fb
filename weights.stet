// What an item or a batch weighs, in any unit that the caller likes, such as bytes or rows.
pub type Weight = Size where it >= 1
