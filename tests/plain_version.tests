// The map gives exactly the answers of the slow version in plain.tests, seeded ones included.

import drawmap { DrawMap, Hashable, expect_sound }
import random { Rng }
import /plain { PlainMap }
import /test/helpers { listed, visited }
import ./fixtures { Colliding, SmallKey, Width }

// Avoids the given key, and then the one that an ordinary draw would give, which forces a new draw.
fn expect_same_avoiding_draws<K: Key + Hashable + Copy + Owned>(
  map: DrawMap<K>,
  plain: PlainMap<K>,
  start: Rng,
  key: K,
) {
  var ahead = copy start
  for avoided in [key, plain.draw(edit ahead) else key] {
    var rng = copy start, plain_rng = copy start
    expect map.draw_avoiding(edit rng, avoided) == plain.draw_avoiding(edit plain_rng, avoided)
    expect rng.next() == plain_rng.next()
  }
}

// Makes the same calls on a map and on the plain version, with weights of up to `width` bits.
fn expect_same_as_plain<K: Key + Hashable + Copy + Owned>(keys: [K], width: Int, seed: Int) {
  var map = DrawMap<K>.new(), plain = PlainMap<K>.new(), rng = random.new(seed)
  for _ in 0..8 * keys.size {
    key = keys[rng.below(keys.size)]
    if rng.chance(0.25) {
      expect map.remove(key) == plain.remove(key)
    } else {
      weight = Int(rng.next() >> (64 - width)) >> rng.below(5)
      expect map.set(key, weight) == plain.set(key, weight)
    }

    var plain_rng = copy rng
    expect map.draw(edit rng) == plain.draw(edit plain_rng)
    expect_same_avoiding_draws(map, plain, rng, key)
    if key == keys[0] {
      expect map.sample(edit rng, 9) == plain.sample(edit plain_rng, 9)
    }

    expect rng.next() == plain_rng.next()
  }

  expect visited(map) == plain.entries()
  expect_sound(map)
}

test "a seed gives the same draws as in the plain version" {
  width = each(1, 4, 20, 33, 58, 63)
  expect_same_as_plain(List.filled_by(80, n => n - 40), width, 1)
  expect_same_as_plain(List.filled_by(80, n => "x".repeat(n)), width, 2)
  expect_same_as_plain(List.filled_by(80, n => (n / 9, n % 9)), width, 3)
  expect_same_as_plain(List.filled_by(20, id => Colliding { id }), width, 4)
}

test "generated keys give the same draws too" (names: List<Text>, width: Width, seed: Int) {
  expect_same_as_plain(names, width, seed)
}

// Makes the same calls on a map and on the plain version, in trials that nest and end at random.
fn expect_same_trials_as_plain<K: Key + Hashable + Copy + Owned>(keys: [K], width: Int, seed: Int) {
  var map = DrawMap<K>.new(), plain = PlainMap<K>.new(), rng = random.new(seed)
  for _ in 0..20 * keys.size {
    key = keys[rng.below(keys.size)]
    match rng.below(40) {
      0..=3 => {
        map.begin()
        plain.begin()
      }
      4..=5 => { expect map.keep() == plain.keep() }
      6..=8 => { expect map.roll_back() == plain.roll_back() }
      9 => map.reserve(rng.below(keys.size))
      10..=16 => { expect map.remove(key) == plain.remove(key) }
      else => {
        weight = Int(rng.next() >> (64 - width)) >> rng.below(5)
        expect map.set(key, weight) == plain.set(key, weight)
      }
    }

    var plain_rng = copy rng
    expect map.draw(edit rng) == plain.draw(edit plain_rng)
    expect_same_avoiding_draws(map, plain, rng, key)
    if key == keys[0] {
      expect map.sample(edit rng, 9) == plain.sample(edit plain_rng, 9)
    }

    expect map.depth() == plain.depth() and visited(map) == plain.entries()
    expect listed(map) == plain.changes()
    expect_sound(map)
  }

  while plain.roll_back() {
    expect map.roll_back() and visited(map) == plain.entries()
    expect listed(map) == plain.changes()
    expect_sound(map)
  }
}

test "trials give the same answers as in the plain version" {
  width = each(1, 4, 33, 63)
  expect_same_trials_as_plain(List.filled_by(40, n => n - 20), width, 1)
  expect_same_trials_as_plain(List.filled_by(20, n => "x".repeat(3 * n)), width, 2)
  expect_same_trials_as_plain(List.filled_by(20, n => (n / 9, n % 9)), width, 3)
  expect_same_trials_as_plain(List.filled_by(20, id => Colliding { id }), width, 4)
}

test "generated trials on a few keys do too" (key_count: SmallKey, width: Width, seed: Int) {
  expect_same_trials_as_plain(List.filled_by(key_count, n => "{n}"), width, seed)
}

// Makes bursts of changes in trials that nest and end at random. Some bursts are long enough for a
// trial to be condensed, and they each use a different part of the keys.
fn expect_same_long_trials_as_plain<K: Key + Hashable + Copy + Owned>(
  keys: [K],
  width: Int,
  seed: Int,
) {
  var map = DrawMap<K>.new(), plain = PlainMap<K>.new(), rng = random.new(seed)
  for _ in 0..60 {
    match rng.below(9) {
      0..=3 => {
        map.begin()
        plain.begin()
      }
      4..=5 => { expect map.keep() == plain.keep() }
      6..=7 => { expect map.roll_back() == plain.roll_back() }
      else => map.reserve(rng.below(200))
    }

    used = keys[rng.below(keys.size)..].first_items(1 + rng.below(keys.size))
    for _ in 0..rng.below(1 << rng.below(10)) {
      key = used[rng.below(used.size)]
      weight = Int(rng.next() >> (64 - width)) >> rng.below(3)
      if rng.chance(0.3) {
        expect map.remove(key) == plain.remove(key)
      } else {
        expect map.set(key, weight) == plain.set(key, weight)
      }
    }

    var plain_rng = copy rng
    expect map.sample(edit rng, 3) == plain.sample(edit plain_rng, 3)
    expect visited(map) == plain.entries() and listed(map) == plain.changes()
    expect_sound(map)
  }

  while plain.roll_back() {
    expect map.roll_back() and visited(map) == plain.entries()
    expect listed(map) == plain.changes()
    expect_sound(map)
  }
}

test "long trials give the same answers as in the plain version" (width: Width, seed: Int) {
  expect_same_long_trials_as_plain(List.filled_by(12, n => n), width, seed)
}

test "long trials do with each kind of key" {
  (width, seed) = (each(3, 63), each(0..3))
  expect_same_long_trials_as_plain(List.filled_by(40, n => "x".repeat(n)), width, seed)
  expect_same_long_trials_as_plain(List.filled_by(20, id => Colliding { id }), width, seed)
}
