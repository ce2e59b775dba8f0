// Checks the package at its full size, against a plain array of weights.

import drawmap { DrawMap }
import random { Rng }
import ./helpers { any_weight, check, million, name_of, within_time }

fn number_of(name: Str) -> Int {
  name.trim_prefix("event ").to_int() else panic("a key was drawn that was never added")
}

// Draws an event and removes it, over and over, while others change their weights or come back.
fn check_simulation() {
  var rng = random.new(1), map = DrawMap<Text>.new(), weights = List<Int?>()
  for number in 0..million {
    weight = any_weight(edit rng)
    map.set(name_of(number), weight)
    weights.push(weight)
  }

  for _ in 0..million {
    drawn = number_of(map.draw(edit rng) else panic("nothing was drawn"))
    check(has_weight(weights[drawn]), "a key that's drawn has weight")
    check(map.remove(name_of(drawn)) == weights[drawn].take(), "a removal returns the weight")

    other = rng.below(million)
    weight = any_weight(edit rng)
    check(map.set(name_of(other), weight) == weights[other], "a change returns the old weight")
    weights[other] = weight
  }

  sampled = map.sample(edit rng, million).map(name => number_of(name)).sorted()
  drawable = List.filled_by(million, number => number).filter(n => has_weight(weights[n]))
  check(sampled == drawable, "a full sample has each key with weight once")

  for number, weight in weights {
    check(map.get(name_of(number)) == weight, "weights are kept")
  }

  present = weights.filter_map(weight => weight)
  check(map.size() == present.size, "the size is right")
  check(map.total() == present.sum(weight => i128(weight)), "the total is exact")
}

fn has_weight(weight: Int?) -> Bool { weight is some(amount) and amount > 0 }

// Counts the random numbers that draws use, since a clock would be noisy. Powers of two are the
// worst weights: a draw takes one number for its group and two for each of two tries, on average.
fn check_work_of_draws(key_count: Size) {
  draws = 10_000
  var rng = random.new(1), map = DrawMap<Int>.new()
  for key in 0..key_count {
    map.set(key, if key % 2 == 0 { 0 } else { 1 << (key % 7) })
  }

  for _ in 0..draws { _ = map.draw(edit rng) }

  check(F64(numbers_used(edit rng)) / F64(draws) < 5.2, "a draw takes about five random numbers")
}

// The avoided key has nearly all of the weight, so nearly every call has to draw a second time.
// Each draw takes five numbers, and a quarter of the first's tickets are out of range, which adds a
// third.
fn check_work_of_avoiding(key_count: Size) {
  draws = 1_000_000
  within_time(30s, () => {
    var rng = random.new(1), map = DrawMap<Int>.new()
    for key in 1..key_count { map.set(key, 1) }
    map.set(0, 1 << 62)
    for _ in 0..draws {
      check(map.draw_avoiding(edit rng, 0) is some(key) and key != 0, "another key is drawn")
    }

    check(F64(numbers_used(edit rng)) / F64(draws) < 10.4, "avoiding a key takes about two draws")
  })
}

// Returns how many numbers a generator whose seed was 1 has given.
fn numbers_used(edit rng: Rng) -> Int {
  following = rng.next()
  var replay = random.new(1), used = 0
  while replay.next() != following { used += 1 }
  used
}

// One group holds every key here. This takes about a second, and would take many minutes if each
// call copied that group or rebuilt the index.
fn check_work_of_changes() {
  within_time(30s, () => {
    var map = DrawMap<Int>.new()
    for key in 0..million {
      map.reserve(1)
      map.set(key, 1)
    }

    // Each key steps back once, in case a resize goes back and forth at some size.
    for key in 0..million {
      for weight in [2, 1, 2] { map.set(key, weight) }
    }

    for key in 0..million { check(map.remove(key) == 2, "a removal returns the weight") }
  })
}

fn main() {
  check_work_of_changes()
  check_simulation()
  for key_count in [1_000, million] {
    check_work_of_draws(key_count)
    check_work_of_avoiding(key_count)
  }
}
