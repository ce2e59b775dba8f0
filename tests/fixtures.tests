// Keys, maps and comparisons that several of the files in this folder use.

import drawmap { DrawMap, Hashable }
import random
import /test/maps { draw_alike, map_of, visited }

pub const heaviest = Int.max_value()

pub type SmallKey = Int where 0 <= it < 12

pub type Colliding { pub id: Int }

pub Colliding is Hashable {
  fn hash(self, state: u64) -> u64 { state }
}

pub fn weather() -> DrawMap<Text> { map_of<Text>([("sun", 70), ("rain", 25), ("hail", 5)]) }

// These four weights share a group, so the order of the keys affects what a seed draws.
pub fn letters() -> DrawMap<Text> { map_of<Text>([("a", 4), ("b", 5), ("c", 6), ("d", 7)]) }

pub fn expect_same_answers(edit map: DrawMap<Text>, edit other: DrawMap<Text>) {
  expect draw_alike(map, other)
  var rng = random.new(7), other_rng = random.new(7)
  for count in 0..6 {
    expect map.sample(edit rng, count) == other.sample(edit other_rng, count)
  }

  expect visited(map) == visited(other)
}
