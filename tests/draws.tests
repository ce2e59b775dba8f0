// A draw only gives a key that has weight, with a chance of that weight over the total.

import random
import /test/maps { map_of, numbered }
import ./fixtures { heaviest }
import ./frequencies { expect_shares, many_draws, weight_mixes }

test "nothing is drawn when nothing has weight" {
  var rng = random.new(1)
  expect numbered([]).draw(edit rng) is none
  expect numbered([0, 0]).draw(edit rng) is none
}

test "a draw or a sample that gives nothing leaves the generator alone" {
  var rng = random.new(1), untouched = random.new(1), map = map_of<Text>([("sun", 0)])
  expect map.draw(edit rng) is none
  expect map.draw_avoiding(edit rng, "sun") is none
  expect map.sample(edit rng, 3).is_empty()

  map.set("sun", 70)
  expect map.sample(edit rng, 0).is_empty()
  expect rng.next() == untouched.next()
}

test "a heavy key isn't drawn once it's removed or its weight is zero" {
  var rng = random.new(1), map = numbered([heaviest, heaviest, 1])
  map.remove(0)
  map.set(1, 0)
  for _ in 0..1_000 { expect map.draw(edit rng) == 2 }
}

test "keys are drawn in proportion to their latest weights" {
  weights = weight_mixes[each(0..weight_mixes.size)]
  var rng = random.new(1), map = numbered(List.filled_by(20, key => 1 << key))
  for key, weight in weights { map.set(key, weight) }
  for key in weights.size..20 { map.remove(key) }

  shares = List.filled_by(weights.size, key => (key, weights[key]))
  expect_shares(shares, many_draws, () => map.draw(edit rng))
}
