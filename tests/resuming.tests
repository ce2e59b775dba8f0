// A new map that's filled in the order visited goes on exactly as the first one does.

import drawmap { DrawMap, Hashable }
import random
import /test/maps { draw_alike, listed, map_of, visited }
import ./fixtures { Colliding, SmallKey, expect_same_answers, weather }
import ./steps { Answer, Odds, Width, play_inside, random_step }

fn refilled<K: Key + Hashable + Copy + Owned>(map: DrawMap<K>) -> DrawMap<K> {
  var other = DrawMap<K>.new()
  map.each((key, weight) => _ = other.set(key, weight))
  other
}

test "a map that's refilled in the order visited goes on as the first one does" {
  var map = map_of<Text>([("a", 4), ("b", 5), ("c", 6), ("d", 7), ("e", 0), ("f", 100)])
  map.remove("a")
  expect visited(map) == [("e", 0), ("d", 7), ("b", 5), ("c", 6), ("f", 100)]

  var other = refilled(map)
  expect map.remove("b") == other.remove("b")
  expect map.set("g", 6) == other.set("g", 6)
  expect map.total() == 119 and other.total() == 119
  expect_same_answers(edit map, edit other)

  var rng = random.new(1), other_rng = random.new(1)
  for _ in 0..1_000 {
    expect map.draw_avoiding(edit rng, "f") == other.draw_avoiding(edit other_rng, "f")
  }
}

test "a refilled map has the weights as they stood in an open trial, and no trial" {
  var map = weather()
  map.begin()
  map.remove("sun")
  map.set("fog", 8)

  var other = refilled(map)
  expect other.depth() == 0 and other.changes().is_empty() and not other.roll_back()
  expect visited(other) == [("hail", 5), ("fog", 8), ("rain", 25)]
}

test "a map that's filled in another order may draw differently" {
  map = map_of<Text>([("b", 5), ("a", 4)])
  other = map_of<Text>(visited(map).sorted())
  expect not draw_alike(map, other, 20)
}

// What a map answered to one step, and to the calls that read it afterward.
data Reply<K: Owned> {
  answer: Answer,
  weight: Int?,
  drawn: List<K>,
  entries: List<(K, Int)>,
  changes: List<(K, Int?, Int?)>,
  total: i128,
  next_number: u64,
}

// Makes calls of every kind. It neither ends nor lists the trials that were open before it, and may
// leave more open.
fn replies_to_calls<K: Key + Hashable + Copy + Owned>(
  edit map: DrawMap<K>,
  keys: [K],
  width: Width,
  seed: Int,
) -> List<Reply<K>> {
  var rng = random.new(seed)
  odds = Odds { set: 11, remove: 5, reserve: 1, begin: 1, keep: 1, roll_back: 1, most_room: 100 }
  outer = map.depth()
  List.filled_by(10 * keys.size, _ => {
    answer = play_inside(edit map, random_step(edit rng, odds, keys, width), outer)
    key = keys[rng.below(keys.size)]
    var drawn = map.sample(edit rng, 3)
    if map.draw(edit rng) is some(one) { drawn.push(one) }
    if map.draw_avoiding(edit rng, key) is some(one) { drawn.push(one) }
    Reply {
      answer,
      weight: map.get(key),
      drawn,
      entries: visited(map),
      changes: if map.depth() > outer { listed(map) } else { [] },
      total: map.total(),
      next_number: rng.next(),
    }
  })
}

fn expect_resumes<K: Key + Hashable + Copy + Owned>(keys: [K], width: Width, seeds: (Int, Int)) {
  var map = DrawMap<K>.new()
  _ = replies_to_calls(edit map, keys, width, seeds.0)

  var other = refilled(map)
  expect other.depth() == 0 and other.size() == map.size()
  expect replies_to_calls(edit other, keys, width, seeds.1)
    == replies_to_calls(edit map, keys, width, seeds.1)
}

test "a refilled map gives the same answers, whatever calls came before and after" (
  key_count: SmallKey,
  width: Width,
  seeds: (Int, Int),
) {
  expect_resumes(List.filled_by(key_count, n => n), width, seeds)
}

test "a refilled map gives the same answers, with each kind of key" {
  width = each(1, 4, 33, 63)
  expect_resumes(List.filled_by(60, n => "x".repeat(n)), width, (1, 2))
  expect_resumes(List.filled_by(60, n => (n / 9, n % 9)), width, (3, 4))
  expect_resumes(List.filled_by(20, id => Colliding { id }), width, (5, 6))
}
