// A draw that avoids a key chooses among the others by weight, if any of them has some.

import drawmap { DrawMap, Hashable }
import random
import /test/maps { listed, map_of, numbered }
import ./fixtures { heaviest, letters, weather }
import ./frequencies { expect_shares, many_draws, weight_mixes }

// Makes as many draws as the counts add up to, and expects about that many of each key.
fn expect_counts_avoiding<K: Key + Hashable + Copy + Owned>(
  map: DrawMap<K>,
  avoided: K,
  expected: [(K, Int)],
) {
  var rng = random.new(1)
  draws = expected.sum(((_, count)) => count)
  expect_shares(expected, draws, () => map.draw_avoiding(edit rng, avoided))
}

test "a draw that avoids a key chooses among the others by weight" {
  map = weather()
  expect_counts_avoiding(map, "sun", [("rain", 250_000), ("hail", 50_000)])
  expect_counts_avoiding(map, "rain", [("sun", 280_000), ("hail", 20_000)])
  expect map.size() == 3 and map.total() == 100
}

test "whichever key is avoided, the others are drawn in proportion to their weights" {
  weights = weight_mixes[each(0..weight_mixes.size)]
  map = numbered(weights)
  for avoided in 0..weights.size {
    var rng = random.new(1), shares = List.filled_by(weights.size, key => (key, weights[key]))
    shares[avoided].1 = 0
    expect_shares(shares, many_draws, () => map.draw_avoiding(edit rng, avoided))
  }
}

test "the avoided key may share its group with the others" {
  map = letters()
  expect_counts_avoiding(map, "b", [("a", 40_000), ("c", 60_000), ("d", 70_000)])
}

test "a key can be avoided among the heaviest weights" {
  var map = DrawMap<Int>.new()
  for key in 1..=3 { map.set(key, heaviest) }
  expect_counts_avoiding(map, 1, [(2, 50_000), (3, 50_000)])
}

// Drawing until another key came up would take some 2^61 tries here.
test "a key that has nearly all of the weight can be avoided" {
  map = numbered([each(heaviest - 4, heaviest), 1, 3])
  expect_counts_avoiding(map, 0, [(1, 25_000), (2, 75_000)])
}

test "avoiding a key that's absent or has no weight gives the ordinary draws" {
  var map = weather()
  if each(true, false) { map.set("snow", 0) }
  var rng = random.new(1), other_rng = random.new(1)
  for _ in 0..1_000 {
    expect map.draw_avoiding(edit rng, "snow") == map.draw(edit other_rng)
  }
}

test "a draw that avoids a key only differs from an ordinary one that gives that key" {
  map = weather()
  for seed in 1..=1_000 {
    var rng = random.new(seed), other_rng = random.new(seed)
    ordinary = try map.draw(edit rng)
    avoiding = try map.draw_avoiding(edit other_rng, "hail")
    if ordinary == "hail" {
      expect avoiding == "sun" or avoiding == "rain"
    } else {
      expect avoiding == ordinary and rng.next() == other_rng.next()
    }
  }
}

test "the avoided key is drawn if it's the only one with weight" {
  var rng = random.new(1), map = DrawMap<Text>.new()
  expect map.draw_avoiding(edit rng, "sun") is none
  map.set("sun", 70)
  expect map.draw_avoiding(edit rng, "sun") == "sun"

  map.set("snow", 0)
  var other_rng = copy rng
  expect map.draw_avoiding(edit rng, "sun") == "sun"
  expect map.draw(edit other_rng) == "sun" and rng.next() == other_rng.next()
}

test "an avoided key that's removed or has no weight isn't drawn, even if there's no other" {
  var rng = random.new(1), map = numbered([0, 0, 5])
  map.remove(2)
  for avoided in 0..4 { expect map.draw_avoiding(edit rng, avoided) is none }
}

test "where no key has any weight, a draw that avoids a key gives nothing" {
  var rng = random.new(1), map = map_of<Text>([("sun", 0)])
  expect map.draw_avoiding(edit rng, each("sun", "fog")) is none
}

test "a draw that avoids a key sees a trial's changes until they're rolled back" {
  var map = weather()
  map.begin()
  map.remove("rain")
  map.set("fog", 15)
  expect_counts_avoiding(map, "sun", [("fog", 150_000), ("hail", 50_000)])
  expect listed(map) == [("rain", 25, none), ("fog", none, 15)]

  map.roll_back()
  untouched = weather()
  var rng = random.new(1), other_rng = random.new(1)
  for _ in 0..1_000 {
    expect map.draw_avoiding(edit rng, "sun") == untouched.draw_avoiding(edit other_rng, "sun")
  }
}

test "a walker can replace the key that it avoided with the one that it drew" {
  map = map_of<Text>([("here", 1_000), ("there", 1)])
  var rng = random.new(1), site: Text = "here"
  for expected in ["there", "here", "there"] {
    next = try map.draw_avoiding(edit rng, site)
    site = next
    expect next == expected
  }
}
