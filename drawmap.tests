import random

const heaviest = Int.max_value()

// Works out again, from the members alone, everything that the map keeps beside them.
fn expect_sound<K: Key + Hashable + Copy + Owned>(map: DrawMap<K>) {
  var size = 0, total: i128 = 0
  for number, group in map.groups.by_number {
    limit = i128(1) << number
    for position, member in group.members {
      expect limit / 2 <= member.weight < limit
      expect map.find(member.key, hash_of(member.key)) == Place { group: number, position }
    }

    expect group.total == group.members.sum(member => i128(member.weight))
    size += group.members.size
    total += group.total
  }

  expect map.size() == size and map.total() == total
}

fn contents<K: Key + Hashable + Copy + Owned>(map: DrawMap<K>) -> Map<K, Weight> {
  var found = Map<K, Weight>()
  map.each((key, weight) => { expect found.put(key, weight) is none })
  found
}

test "a key has its latest weight until it's removed" {
  var map = DrawMap<Text>.new()
  expect map.set("rain", 5) is none
  expect map.set("rain", 6) == 5
  expect map.set("rain", 0) == 6
  expect map.has("rain") and map.get("rain") == 0 and map.size() == 1
  expect map.remove("rain") == 0
  expect map.remove("rain") is none
  expect not map.has("rain") and map.get("rain") is none and map.size() == 0
}

test "totals stay exact beyond 64 bits" {
  var map = DrawMap<Int>.new()
  for key in 0..5 { map.set(key, heaviest) }
  map.set(5, 1)
  expect map.total() == 46_116_860_184_273_879_036
  for key in 0..5 { map.remove(key) }
  expect map.total() == 1
}

data Found { key: Int }

test "each stops at its closure's failure" {
  var map = DrawMap<Int>.new()
  map.set(7, 1)
  expect map.each((key, _) => { fail Found { key } }) fails Found { key: 7 }
}

type SmallKey = Int where 0 <= it < 12
type Step = set(SmallKey, Weight) | remove(SmallKey) | reserve(u8)

test "it agrees with a plain Map" (steps: List<Step>) {
  var map = DrawMap<Text>.new(), model = Map<Text, Weight>()
  for step in steps {
    match step {
      :set(key, weight) => {
        expect map.set("{key}", weight) == model.put("{key}", weight)
      }
      :remove(key) => { expect map.remove("{key}") == model.swap_remove("{key}") }
      :reserve(more) => map.reserve(more)
    }

    for key in 0..12 { expect map.get("{key}") == model.get("{key}") }
    expect contents(map) == model
    expect_sound(map)
  }
}

// Every group is about as likely as any other, including the zeros'.
fn any_weight(edit rng: random.Rng) -> Weight { Int(rng.next() >> 1) >> rng.below(64) }

// Generated steps are too few to fill the index with tombstones, so this makes thousands, in waves
// that fill the map and then drain it.
fn expect_agreement_in_waves<K: Key + Hashable + Copy + Owned>(keys: [K], seed: Int) {
  var rng = random.new(seed), map = DrawMap<K>.new(), model = Map<K, Weight>()
  for removal_chance in [0.1, 0.5, 0.95, 0.0, 0.6, 1.0, 0.3] {
    for _ in 0..3 * keys.size {
      key = keys[rng.below(keys.size)]
      if rng.chance(removal_chance) {
        expect map.remove(key) == model.swap_remove(key)
      } else {
        weight = any_weight(edit rng)
        expect map.set(key, weight) == model.put(key, weight)
      }
    }

    expect contents(map) == model
    expect_sound(map)
  }
}

test "it agrees with a plain Map over long runs" {
  expect_agreement_in_waves(List.filled_by(each(30, 3_000), n => "event {n}"), each(0..3))
}

type Colliding { id: Int }

Colliding is Hashable {
  fn hash(self, state: u64) -> u64 { state }
}

test "keys that all have the same hash are kept apart" {
  expect_agreement_in_waves(List.filled_by(100, id => Colliding { id }), 1)
}
