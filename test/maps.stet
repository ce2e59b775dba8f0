// Builds, reads and compares maps, for the scripts in this folder and for the map's tests.
//
// These are apart from helpers.stet for the prover's sake. A script that imports this file has to
// call both `map_of` and `listed`, or `stet prove` tries to prove the map for any type of key at
// all, and fails.

import drawmap { DrawMap, Hashable }
import random

pub fn map_of<K: Key + Hashable + Copy + Owned>(entries: [(K, Int)]) -> DrawMap<K> {
  var map = DrawMap<K>.new()
  for (key, weight) in entries { map.set(key, weight) }
  map
}

// Returns a map whose keys are the positions of these weights.
pub fn numbered(weights: [Int]) -> DrawMap<Int> {
  var map = DrawMap<Int>.new()
  for key, weight in weights { map.set(key, weight) }
  map
}

// Returns each key and its weight, in the order of `each`.
pub fn visited<K: Key + Hashable + Copy + Owned>(map: DrawMap<K>) -> List<(K, Int)> {
  var entries = List<(K, Int)>()
  map.each((key, weight) => entries.push((key, weight)))
  entries
}

// Returns each of the map's changes as its key, its weight before and its weight after.
pub fn listed<K: Key + Hashable + Copy + Owned>(map: DrawMap<K>) -> List<(K, Int?, Int?)> {
  var changes = List<(K, Int?, Int?)>()
  for change in map.changes() { changes.push((change.key, change.before, change.after)) }
  changes
}

// Returns true if one seed gives the same keys from both maps, for this many draws.
pub fn draw_alike<K: Key + Hashable + Copy + Owned>(
  map: DrawMap<K>,
  other: DrawMap<K>,
  draws: Size = 1_000,
) -> Bool {
  var rng = random.new(1), other_rng = random.new(1)
  for _ in 0..draws {
    if map.draw(edit rng) != other.draw(edit other_rng) { return false }
  }

  true
}
