// A new map that's filled in the order visited goes on exactly as the first one does.

import drawmap { DrawMap, Hashable }
import random
import /test/helpers { draw_alike, listed, map_of, visited }
import ./fixtures { Colliding, SmallKey, Width, expect_same_answers, three_weathers }

fn refilled<K: Key + Hashable + Copy + Owned>(map: DrawMap<K>) -> DrawMap<K> {
  var other = DrawMap<K>.new()
  map.each((key, weight) => _ = other.set(key, weight))
  other
}

test "a map that's refilled in the order visited goes on as the first one does" {
  var map = map_of<Text>([("a", 4), ("b", 5), ("c", 6), ("d", 7), ("e", 0), ("f", 100)])
  map.remove("a")
  expect visited(map) == [("e", 0), ("d", 7), ("b", 5), ("c", 6), ("f", 100)]

  var other = refilled(map)
  expect map.remove("b") == other.remove("b")
  expect map.set("g", 6) == other.set("g", 6)
  expect map.total() == 119 and other.total() == 119
  expect_same_answers(edit map, edit other)

  var rng = random.new(1), other_rng = random.new(1)
  for _ in 0..1_000 {
    expect map.draw_avoiding(edit rng, "f") == other.draw_avoiding(edit other_rng, "f")
  }
}

test "a refilled map has the weights as they stood in an open trial, and no trial" {
  var map = three_weathers()
  map.begin()
  map.remove("sun")
  map.set("fog", 8)

  var other = refilled(map)
  expect other.depth() == 0 and other.changes().is_empty() and not other.roll_back()
  expect visited(other) == [("hail", 5), ("fog", 8), ("rain", 25)]
}

test "a map that's filled in another order may draw differently" {
  map = map_of<Text>([("b", 5), ("a", 4)])
  other = map_of<Text>(visited(map).sorted())
  expect not draw_alike(map, other, 20)
}

// Makes calls of every kind, and returns their answers. It leaves alone the trials that were open
// before it, and may leave more open.
fn answers_to_calls<K: Key + Hashable + Copy + Owned>(
  edit map: DrawMap<K>,
  keys: [K],
  width: Int,
  seed: Int,
) -> List<(List<K>, List<(K, Int)>, List<(K, Int?, Int?)>, Int?, i128, u64)> {
  var rng = random.new(seed)
  outer = map.depth()
  List.filled_by(10 * keys.size, _ => {
    (key, is_in_trial) = (keys[rng.below(keys.size)], map.depth() > outer)
    changes = if is_in_trial { listed(map) } else { [] }
    var previous = map.get(key)
    match rng.below(20) {
      0 => map.begin()
      1 => if is_in_trial { map.keep() }
      2 => if is_in_trial { map.roll_back() }
      3 => map.reserve(rng.below(100))
      4..=8 => previous = map.remove(key)
      else => previous = map.set(key, Int(rng.next() >> (64 - width)) >> rng.below(5))
    }

    var drawn = map.sample(edit rng, 3)
    if map.draw(edit rng) is some(one) { drawn.push(one) }
    if map.draw_avoiding(edit rng, key) is some(one) { drawn.push(one) }
    (drawn, visited(map), changes, previous, map.total(), rng.next())
  })
}

fn expect_resumes<K: Key + Hashable + Copy + Owned>(keys: [K], width: Int, seeds: (Int, Int)) {
  var map = DrawMap<K>.new()
  _ = answers_to_calls(edit map, keys, width, seeds.0)

  var other = refilled(map)
  expect other.depth() == 0 and other.size() == map.size()
  expect answers_to_calls(edit other, keys, width, seeds.1)
    == answers_to_calls(edit map, keys, width, seeds.1)
}

test "a refilled map gives the same answers, whatever calls came before and after" (
  key_count: SmallKey,
  width: Width,
  seeds: (Int, Int),
) {
  expect_resumes(List.filled_by(key_count, n => n), width, seeds)
}

test "a refilled map does with each kind of key" {
  width = each(1, 4, 33, 63)
  expect_resumes(List.filled_by(60, n => "x".repeat(n)), width, (1, 2))
  expect_resumes(List.filled_by(60, n => (n / 9, n % 9)), width, (3, 4))
  expect_resumes(List.filled_by(20, id => Colliding { id }), width, (5, 6))
}
