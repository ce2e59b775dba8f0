// The map agrees with Stet's own Map, and only draws or samples what that allows.

import drawmap { DrawMap, Hashable, Weight, expect_sound, is_stored_as }
import random { Rng }
import /test/helpers { any_weight, name_of }
import ./fixtures { Colliding, SmallKey }
import ./steps { Step }

fn contents<K: Key + Hashable + Copy + Owned>(map: DrawMap<K>) -> Map<K, Weight> {
  var found = Map<K, Weight>()
  map.each((key, weight) => { expect found.put(key, weight) is none })
  found
}

fn expect_allowed_draw<K: Key + Hashable + Copy + Owned>(
  map: DrawMap<K>,
  model: Map<K, Weight>,
  edit rng: Rng,
) {
  if map.draw(edit rng) is some(key) {
    expect model.get(key) is some(weight) and weight > 0
  } else {
    expect model.all((_, weight) => weight == 0)
  }
}

fn expect_allowed_sample<K: Key + Hashable + Copy + Owned>(
  edit map: DrawMap<K>,
  model: Map<K, Weight>,
  edit rng: Rng,
  count: Size,
) {
  before = copy map
  keys = map.sample(edit rng, count)
  expect keys.size == min(count, model.count((_, weight) => weight > 0))
  expect Set.of(keys).size == keys.size
  expect keys.all(key => model.get(key) is some(weight) and weight > 0)
  expect is_stored_as(map, before)
  expect map.depth() == before.depth() and map.changes() == before.changes()
}

test "any few steps leave the map with the same weights as a plain Map" (
  steps: List<Step<SmallKey>>,
  seed: Int,
) {
  var rng = random.new(seed), map = DrawMap<Text>.new(), model = Map<Text, Weight>()
  var beginnings = List<Map<Text, Weight>>()
  for step in steps {
    match step {
      :set(key, weight) => {
        expect map.set("{key}", weight) == model.put("{key}", weight)
      }
      :remove(key) => { expect map.remove("{key}") == model.swap_remove("{key}") }
      :reserve(more) => map.reserve(more)
      :begin => {
        map.begin()
        beginnings.push(model)
      }
      :keep => { expect map.keep() == (beginnings.pop() is not none) }
      :roll_back => {
        expect map.roll_back() == (beginnings.size > 0)
        if beginnings.pop() is some(beginning) { model = beginning }
      }
    }

    expect_allowed_draw(map, model, edit rng)
    expect_allowed_sample(edit map, model, edit rng, rng.below(12))
    for key in 0..12 { expect map.get("{key}") == model.get("{key}") }
    expect contents(map) == model
    expect_sound(map)
  }
}

// Generated steps are too few to crowd a large index, so this makes thousands, in waves that fill
// the map and then drain it.
fn expect_agreement_in_waves<K: Key + Hashable + Copy + Owned>(keys: [K], seed: Int) {
  var rng = random.new(seed), map = DrawMap<K>.new(), model = Map<K, Weight>()
  for removal_chance in [0.1, 0.5, 0.95, 0.0, 0.6, 1.0, 0.3] {
    for _ in 0..3 * keys.size {
      key = keys[rng.below(keys.size)]
      if rng.chance(removal_chance) {
        expect map.remove(key) == model.swap_remove(key)
      } else {
        weight = any_weight(edit rng)
        expect map.set(key, weight) == model.put(key, weight)
      }

      expect_allowed_draw(map, model, edit rng)
    }

    for count in [keys.size / 10, keys.size] {
      expect_allowed_sample(edit map, model, edit rng, count)
    }

    expect contents(map) == model
    expect_sound(map)
  }
}

test "waves of additions and removals leave the map with the same weights as a plain Map" {
  expect_agreement_in_waves(List.filled_by(each(30, 3_000), name_of), each(0..3))
}

test "keys that all have the same hash are kept apart" {
  expect_agreement_in_waves(List.filled_by(100, id => Colliding { id }), 1)
}

type Seat { row: Int, letter: Char }

// The compiler lets a caller give this type member, though it's only meant for the package.
Seat is Hashable {
  IndexedAs = Int.IndexedAs
  fn hash(self, state: u64) -> u64 { @row.hash(state) }
}

test "keys with the same hash are kept apart if their type is indexed as a number" {
  (window, aisle) = (Seat { row: 1, letter: 'a' }, Seat { row: 1, letter: 'c' })
  var map = DrawMap<Seat>.new()
  map.set(window, 5)
  expect map.set(aisle, 7) is none
  expect map.get(window) == 5 and map.get(aisle) == 7
  expect_agreement_in_waves(List.filled_by(90, n => Seat { row: n / 9, letter: Char(u8(n)) }), 1)
}
