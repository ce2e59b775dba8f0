// The words that the groups and the index share: a weight, and where a key of that weight is kept.

pub type Weight = Int where it >= 0

// Group 0 has the weights of zero, and group n has those from 2^(n - 1) to 2^n - 1.
pub const group_count = 64
pub type GroupNumber = Int where 0 <= it < group_count

pub fn group_of(weight: Weight) -> GroupNumber { weight.bit_width() }

// The 2^42 members that would overflow a position need over 100 TB.
pub const position_bits = 42
pub const position_count = 1 << position_bits
pub type Position = Int where 0 <= it < position_count

pub data Place { group: GroupNumber, position: Position }
