// A trial lists its changes, and a roll back leaves the map as if it had never begun.

import drawmap { DrawMap }
import random
import /test/maps { listed, numbered, visited }
import ./fixtures { expect_same_answers, heaviest, letters, weather }

test "a trial's changes are seen and listed until it's rolled back" {
  var rng = random.new(1), map = weather()
  map.set("snow", 0)
  map.begin()
  map.set("rain", 300)
  map.remove("sun")
  map.set("fog", 8)
  map.set("snow", 2)
  expect map.size() == 4 and map.total() == 315
  expect map.sample(edit rng, 10).sorted() == ["fog", "hail", "rain", "snow"]
  expect listed(map) == [("rain", 25, 300), ("sun", 70, none), ("fog", none, 8), ("snow", 0, 2)]

  expect map.roll_back()
  expect map.depth() == 0 and map.total() == 100 and map.get("snow") == 0 and not map.has("fog")
  expect map.sample(edit rng, 10).sorted() == ["hail", "rain", "sun"]
}

test "a key that's back as it was isn't listed, and a call that changes nothing has no turn" {
  var map = weather()
  map.set("snow", 0)
  map.begin()
  map.set("hail", 5)
  map.remove("fog")
  map.set("sun", 1)
  map.set("fog", 3)
  map.remove("snow")
  map.set("hail", 0)
  map.set("sun", 70)
  map.remove("fog")
  expect listed(map) == [("snow", 0, none), ("hail", 5, 0)]

  expect map.keep()
  expect map.depth() == 0 and map.size() == 3 and map.total() == 95
}

test "an outer trial gets what an inner one keeps, and not what one rolls back" {
  var map = weather()
  map.begin()
  map.set("rain", 30)
  map.begin()
  map.remove("hail")
  map.set("rain", 40)
  expect map.depth() == 2 and listed(map) == [("hail", 5, none), ("rain", 30, 40)]

  expect map.keep()
  expect map.depth() == 1 and listed(map) == [("rain", 25, 40), ("hail", 5, none)]

  map.begin()
  map.set("sun", 0)
  expect map.roll_back()
  expect map.total() == 110 and listed(map) == [("rain", 25, 40), ("hail", 5, none)]

  expect map.roll_back()
  expect map.get("rain") == 25 and map.get("hail") == 5 and map.total() == 100
}

test "with no trial open, there's nothing to end or to list" {
  var map = weather()
  map.set("rain", 26)
  expect not map.roll_back() and not map.keep()
  expect map.depth() == 0 and map.changes().is_empty() and map.total() == 101
}

test "a roll back decides which keys can be drawn" {
  var rng = random.new(1), map = numbered([1])
  map.begin()
  map.remove(0)
  map.set(1, heaviest)
  expect map.draw(edit rng) == 1
  map.roll_back()
  for _ in 0..100 { expect map.draw(edit rng) == 0 }
}

test "a roll back restores the order of keys, even if their weights were already back" {
  var rng = random.new(1), untouched = letters()
  var map = copy untouched
  map.begin()
  map.remove("a")
  map.set("b", 100)
  expect map.sample(edit rng, 3).size == 3
  map.set("a", 4)
  map.set("b", 5)
  expect map.changes().is_empty()

  expect map.roll_back()
  expect_same_answers(edit map, edit untouched)

  expect map.remove("c") == untouched.remove("c")
  expect map.set("e", 6) == untouched.set("e", 6)
  expect_same_answers(edit map, edit untouched)
}

test "a copy has the same open trials, and ends them by itself" {
  var rng = random.new(1), map = DrawMap<Text>.new()
  map.begin()
  for name in ["a", "b"] { map.set(name, heaviest) }
  expect map.total() == 18_446_744_073_709_551_614

  var other = copy map
  expect map.roll_back()
  expect map.size() == 0 and map.draw(edit rng) is none
  expect other.has("a") and other.has("b") and other.depth() == 1
  expect listed(other) == [("a", none, heaviest), ("b", none, heaviest)]

  expect other.roll_back()
  expect other.size() == 0 and other.draw(edit rng) is none
}

// Here and below, a thousand changes are enough for a trial to be condensed.
test "a short trial that keeps a long one lists the changes of both, and rolls both back" {
  var map = letters()
  map.begin()
  map.remove("a")
  map.begin()
  for weight in 1..=1_000 { map.set("c", weight) }
  map.set("a", 9)
  expect listed(map) == [("c", 6, 1_000), ("a", none, 9)]

  expect map.keep()
  expect listed(map) == [("a", 4, 9), ("c", 6, 1_000)] and map.total() == 1_021

  expect map.roll_back()
  expect visited(map) == [("a", 4), ("b", 5), ("c", 6), ("d", 7)]
}

test "a copy that's made during a long trial rolls it back by itself" {
  var map = letters()
  map.begin()
  for weight in 1..=1_000 { map.set("b", weight) }

  var other = copy map
  expect map.roll_back() and map.get("b") == 5
  expect listed(other) == [("b", 5, 1_000)]

  other.remove("a")
  expect other.roll_back() and other.depth() == 0
  expect visited(other) == [("a", 4), ("b", 5), ("c", 6), ("d", 7)]
}
