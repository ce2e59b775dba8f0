// A sample has no repeats, and each of its draws is among the keys that are left.

import random
import /test/maps { numbered }
import ./fixtures { heaviest }
import ./frequencies { expect_frequency, many_draws }

test "a sample that asks for too many gets every key that has weight" {
  var rng = random.new(1), map = numbered([1, 0, heaviest, 1 << 30])
  expect map.sample(edit rng, 1 << 56) == [2, 3, 0]
  expect map.sample(edit rng, 0).is_empty()
}

test "each draw of a sample is in proportion to the weights that are left" {
  weights = [1, 4, 5, 7]
  var rng = random.new(1), map = numbered(weights), counts = Map<List<Int>, Int>()
  for _ in 0..many_draws { counts.increment(map.sample(edit rng, 3)) }

  expect counts.size == 4 * 3 * 2
  for keys, count in counts {
    var chance = 1.0, left = weights.sum()
    for key in keys {
      chance *= F64(weights[key]) / F64(left)
      left -= weights[key]
    }

    expect_frequency(count, many_draws, chance)
  }
}
