// A key has the weight that it was last given, and the size and the total are exact.

import drawmap { DrawMap }
import random
import /test/maps { map_of, visited }
import ./fixtures { heaviest }

test "a key has its latest weight until it's removed" {
  var map = DrawMap<Text>.new()
  expect map.set("rain", 5) is none
  expect map.set("rain", 6) == 5
  expect map.set("rain", 0) == 6
  expect map.has("rain") and map.get("rain") == 0 and map.size() == 1
  expect map.remove("rain") == 0
  expect map.remove("rain") is none
  expect not map.has("rain") and map.get("rain") is none and map.size() == 0
}

test "totals stay exact beyond 64 bits" {
  var map = DrawMap<Int>.new()
  for key in 0..5 { map.set(key, heaviest) }
  map.set(5, 1)
  expect map.total() == 46_116_860_184_273_879_036
  for key in 0..5 { map.remove(key) }
  expect map.total() == 1
}

test "a map that starts small takes any weight" {
  var rng = random.new(1), map = DrawMap<Int>.new()
  for key in 1..=4 { map.set(key, key) }
  map.set(5, 9_223_372_036_854_775_807)
  map.set(6, 0)
  expect map.size() == 6 and map.total() == 9_223_372_036_854_775_817

  map.remove(5)
  expect map.size() == 5 and map.total() == 10
  expect map.sample(edit rng, 9).sorted() == [1, 2, 3, 4]
}

data Found { key: Int }

test "a visit to each key stops at its closure's failure" {
  var map = DrawMap<Int>.new()
  map.set(7, 1)
  expect map.each((key, _) => { fail Found { key } }) fails Found { key: 7 }
}

test "a map can have a key in every group, and visits the lightest first" {
  var rng = random.new(1), map = DrawMap<Int>.new()
  powers = List.filled_by(63, n => (n, 1 << n))
  for (key, weight) in powers { map.set(key, weight) }
  map.set(63, 0)
  expect map.size() == 64 and map.total() == 9_223_372_036_854_775_807
  expect visited(map)[0] == (63, 0) and visited(map)[1..] == powers

  for key in 0..=62 { map.remove(key) }
  expect map.size() == 1 and map.draw(edit rng) is none
  map.set(63, 5)
  expect map.draw(edit rng) == 63
}

test "the least and the greatest numbers are keys like any other" {
  (least, greatest) = (Int.min_value(), Int.max_value())
  var map = map_of([(least, 1), (-1, 2), (0, 3), (greatest, 4)])
  expect map.size() == 4 and map.total() == 10
  expect map.remove(0) == 3
  expect visited(map) == [(least, 1), (-1, 2), (greatest, 4)] and map.total() == 7
}
