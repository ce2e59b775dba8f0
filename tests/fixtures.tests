// Keys, maps and comparisons that several of the files in this folder use.

import drawmap { DrawMap, Hashable }
import random
import /test/helpers { draw_alike, map_of, visited }

pub const heaviest = Int.max_value()

pub type SmallKey = Int where 0 <= it < 12

pub type Colliding { pub id: Int }

pub Colliding is Hashable {
  fn hash(self, state: u64) -> u64 { state }
}

pub fn weather() -> DrawMap<Text> {
  map_of<Text>([("sun", 70), ("rain", 25), ("hail", 5), ("snow", 0)])
}

pub fn three_weathers() -> DrawMap<Text> { map_of<Text>([("sun", 70), ("rain", 25), ("hail", 5)]) }

pub fn expect_same_answers(edit map: DrawMap<Text>, edit other: DrawMap<Text>) {
  expect draw_alike(map, other)
  var rng = random.new(7), other_rng = random.new(7)
  for count in 0..6 {
    expect map.sample(edit rng, count) == other.sample(edit other_rng, count)
  }

  expect visited(map) == visited(other)
}

pub const trials = 100_000

// Allows 4.5 standard deviations, and so nothing at all if the chance is zero.
pub fn expect_frequency(count: Int, chance: F64) {
  mean = F64(trials) * chance
  expect (F64(count) - mean).abs() <= 4.5 * (mean * (1.0 - chance)).sqrt()
}

// Among small weights, a slip of one shows as a large bias. The last totals pass 63 and 64 bits.
pub const weight_mixes: List<List<Int>> = [
  [1, 1, 1],
  [2, 3],
  [0, 1, 2, 3, 4, 5, 7, 8],
  [100, 3, 3, 2, 64, 127],
  [1 << 31, (1 << 32) - 1, 1 << 32, 3 << 32],
  [1 << 62, (1 << 62) - 1],
  [1 << 62, 1 << 61, 1 << 61],
  [heaviest, heaviest, 1 << 62, 3 << 60, 1 << 60],
]
