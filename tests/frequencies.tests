// Judges whether keys came up as often as they should.

import ./fixtures { heaviest }

// Among this many draws, a key's share is judged to within 0.7% of the total.
pub const many_draws = 100_000

// Allows 4.5 standard deviations, and so nothing at all if the chance is zero.
pub fn expect_frequency(count: Int, draws: Size, chance: F64) {
  mean = F64(draws) * chance
  expect (F64(count) - mean).abs() <= 4.5 * (mean * (1.0 - chance)).sqrt()
}

// Calls `draw` this many times. Each key has to come up in proportion to its share, and no other
// key may come up at all.
pub fn expect_shares<K: Key + Copy + Owned>(shares: [(K, Int)], draws: Size, draw: fn() -> K?) {
  var counts = Map<K, Int>()
  for (key, _) in shares { counts[key] = 0 }
  for _ in 0..draws { counts.increment(draw() else panic("nothing was drawn")) }

  expect counts.size == shares.size
  total = shares.sum(((_, share)) => F64(share))
  for (key, share) in shares { expect_frequency(counts[key], draws, F64(share) / total) }
}

// Among small weights, a slip of one shows as a large bias. The last totals pass 63 and 64 bits.
pub const weight_mixes: List<List<Int>> = [
  [1, 1, 1],
  [2, 3],
  [0, 1, 2, 3, 4, 5, 7, 8],
  [100, 3, 3, 2, 64, 127],
  [1 << 31, (1 << 32) - 1, 1 << 32, 3 << 32],
  [1 << 62, (1 << 62) - 1],
  [1 << 62, 1 << 61, 1 << 61],
  [heaviest, heaviest, 1 << 62, 3 << 60, 1 << 60],
]
