// A draw only gives a key that has weight, with a chance of that weight over the total.

import random
import /test/helpers { numbered }
import ./fixtures { expect_frequency, heaviest, trials, weight_mixes }

test "nothing is drawn when nothing has weight" {
  var rng = random.new(1)
  expect numbered([]).draw(edit rng) is none
  expect numbered([0, 0]).draw(edit rng) is none
}

test "a heavy key isn't drawn once it's removed or its weight is zero" {
  var rng = random.new(1), map = numbered([heaviest, heaviest, 1])
  map.remove(0)
  map.set(1, 0)
  for _ in 0..1_000 { expect map.draw(edit rng) == 2 }
}

test "keys are drawn in proportion to their latest weights" {
  weights = weight_mixes[each(0..weight_mixes.size)]
  var rng = random.new(1), map = numbered(List.filled_by(20, key => 1 << key))
  for key, weight in weights { map.set(key, weight) }
  for key in weights.size..20 { map.remove(key) }

  var counts = List.filled(weights.size, 0)
  for _ in 0..trials { counts[try map.draw(edit rng)] += 1 }
  total = weights.sum(weight => F64(weight))
  for key, weight in weights { expect_frequency(counts[key], F64(weight) / total) }
}
