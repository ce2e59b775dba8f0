// One word that holds two numbers if both are small, or else one number of any size.

pub type Natural = Int where it >= 0
pub type Small = Int where 0 <= it <= largest_small

pub const largest_small = (1 << 31) - 1

// A pair has a number in each half. A single number takes both halves, and makes `high` negative.
pub type Packed { high: i32, low: u32 }

pub inline fn Packed.of_pair(first: Natural, second: Natural) -> Packed? {
  if first > largest_small { return none }
  Packed { high: i32(first), low: try u32.of(second) }
}

pub fn Packed.of_single(number: Natural) -> Packed {
  Packed { high: i32(number / (1 << 32) - (1 << 31)), low: u32(number % (1 << 32)) }
}

pub fn Packed.is_pair(self) -> Bool { @high >= 0 }

pub fn Packed.first(self) -> Small {
  require @is_pair()

  @high
}

pub fn Packed.second(self) -> u32 {
  require @is_pair()

  @low
}

pub fn Packed.single(self) -> Natural {
  require not @is_pair()

  (Int(@high) + (1 << 31)) * (1 << 32) + @low
}
