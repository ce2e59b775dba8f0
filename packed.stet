// One word that holds two numbers if both are small, or else one number of any size.

pub type Natural = Int where it >= 0
pub type Small = Int where 0 <= it < 1 << 31

// A pair has a number in each half. A single number has the sign bit set.
pub type Packed { bits: Int }

pub inline fn Packed.of_pair(first: Natural, second: Natural) -> Packed? {
  if first >= 1 << 31 or second >= 1 << 31 { return none }
  Packed { bits: (first << 32) + second }
}

pub fn Packed.of_single(number: Natural) -> Packed { Packed { bits: Int.min_value() + number } }

pub fn Packed.is_pair(self) -> Bool { @bits >= 0 }

pub fn Packed.first(self) -> Small {
  require @is_pair()

  @bits >> 32
}

pub fn Packed.second(self) -> u32 {
  require @is_pair()

  u32.wrap(@bits)
}

pub fn Packed.single(self) -> Natural {
  require not @is_pair()

  @bits - Int.min_value()
}
