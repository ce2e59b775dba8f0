// The map gives exactly the answers of the slow version in plain.tests, seeded ones included.

import drawmap { DrawMap, Hashable, expect_sound }
import random { Rng }
import /plain { PlainMap }
import /test/maps { listed, visited }
import ./fixtures { Colliding, SmallKey }
import ./steps { Answer, Odds, Step, Width, play, random_step }

// What a run is made of. Long trials have enough changes to be condensed.
type Run = no_trials | short_trials | long_trials

// Returns a run's steps, in the bursts between which the two maps are compared.
fn bursts_of<K: Copy + Owned>(
  edit rng: Rng,
  run: Run,
  keys: [K],
  width: Width,
) -> List<List<Step<K>>> {
  match run {
    :no_trials => {
      odds = Odds { set: 3, remove: 1 }
      List.filled_by(8 * keys.size, _ => [random_step(edit rng, odds, keys, width)])
    }
    :short_trials => {
      most_room = u8(keys.size)
      odds = Odds { set: 23, remove: 7, reserve: 1, begin: 4, keep: 2, roll_back: 3, most_room }
      List.filled_by(20 * keys.size, _ => [random_step(edit rng, odds, keys, width)])
    }
    :long_trials => List.filled_by(60, _ => long_burst(edit rng, keys, width))
  }
}

// Most often begins or ends a trial, and then makes up to 511 changes to just a part of the keys.
fn long_burst<K: Copy + Owned>(edit rng: Rng, keys: [K], width: Width) -> List<Step<K>> {
  opening = Odds { reserve: 1, begin: 4, keep: 2, roll_back: 2, most_room: 200 }
  var burst: List<Step<K>> = [random_step(edit rng, opening, keys, width)]
  used = keys[rng.below(keys.size)..].first_items(1 + rng.below(keys.size))
  for _ in 0..rng.below(1 << rng.below(10)) {
    burst.push(random_step(edit rng, Odds { set: 7, remove: 3 }, used, width))
  }

  burst
}

// Makes the same random calls on a map and on the plain version, and then rolls back every trial.
fn expect_same_as_plain<K: Key + Hashable + Copy + Owned>(
  run: Run,
  keys: [K],
  width: Width,
  seed: Int,
) {
  var map = DrawMap<K>.new(), plain = PlainMap<K>.new(), rng = random.new(seed)
  expect_same_contents(map, plain)
  for burst in bursts_of(edit rng, run, keys, width) {
    for step in burst { expect play(edit map, step) == play_plain(edit plain, step) }
    expect_same_draws(edit map, plain, edit rng, keys)
    expect_same_contents(map, plain)
  }

  while plain.roll_back() {
    expect map.roll_back()
    expect_same_contents(map, plain)
  }
}

fn play_plain<K: Equal + Copy + Owned>(edit plain: PlainMap<K>, step: Step<K>) -> Answer {
  match step {
    :set(key, weight) => return :previous(plain.set(key, weight))
    :remove(key) => return :previous(plain.remove(key))
    :reserve(_) => {}
    :begin => plain.begin()
    :keep => return :ended(plain.keep())
    :roll_back => return :ended(plain.roll_back())
  }

  :nothing
}

fn expect_same_contents<K: Key + Hashable + Copy + Owned>(map: DrawMap<K>, plain: PlainMap<K>) {
  expect visited(map) == plain.entries()
  expect map.depth() == plain.depth() and listed(map) == plain.changes()
  expect_sound(map)
}

fn expect_same_draws<K: Key + Hashable + Copy + Owned>(
  edit map: DrawMap<K>,
  plain: PlainMap<K>,
  edit rng: Rng,
  keys: [K],
) {
  (avoided, count) = (keys[rng.below(keys.size)], rng.below(10))
  expect_same_avoiding_draws(map, plain, rng, avoided)

  var plain_rng = copy rng
  expect map.draw(edit rng) == plain.draw(edit plain_rng)
  expect map.sample(edit rng, count) == plain.sample(edit plain_rng, count)
  expect rng.next() == plain_rng.next()
}

// Avoids the given key, and then the one that an ordinary draw would give, which forces a new draw.
fn expect_same_avoiding_draws<K: Key + Hashable + Copy + Owned>(
  map: DrawMap<K>,
  plain: PlainMap<K>,
  start: Rng,
  key: K,
) {
  var ahead = copy start
  for avoided in [key, plain.draw(edit ahead) else key] {
    var rng = copy start, plain_rng = copy start
    expect map.draw_avoiding(edit rng, avoided) == plain.draw_avoiding(edit plain_rng, avoided)
    expect rng.next() == plain_rng.next()
  }
}

test "a seed gives the same draws as in the plain version, with each kind of key" {
  width = each(1, 4, 20, 33, 58, 63)
  expect_same_as_plain(:no_trials, List.filled_by(80, n => n - 40), width, 1)
  expect_same_as_plain(:no_trials, List.filled_by(80, n => "x".repeat(n)), width, 2)
  expect_same_as_plain(:no_trials, List.filled_by(80, n => (n / 9, n % 9)), width, 3)
  expect_same_as_plain(:no_trials, List.filled_by(20, id => Colliding { id }), width, 4)
}

test "any seed gives the same draws as in the plain version, with any names" (
  names: List<Text>,
  width: Width,
  seed: Int,
) {
  expect_same_as_plain(:no_trials, names, width, seed)
}

test "short trials give the same answers as in the plain version, with each kind of key" {
  width = each(1, 4, 33, 63)
  expect_same_as_plain(:short_trials, List.filled_by(40, n => n - 20), width, 1)
  expect_same_as_plain(:short_trials, List.filled_by(20, n => "x".repeat(3 * n)), width, 2)
  expect_same_as_plain(:short_trials, List.filled_by(20, n => (n / 9, n % 9)), width, 3)
  expect_same_as_plain(:short_trials, List.filled_by(20, id => Colliding { id }), width, 4)
}

test "any short trials on a few keys give the same answers as in the plain version" (
  key_count: SmallKey,
  width: Width,
  seed: Int,
) {
  expect_same_as_plain(:short_trials, List.filled_by(key_count, n => "{n}"), width, seed)
}

test "long trials give the same answers as in the plain version, with names or colliding keys" {
  (width, seed) = (each(3, 63), each(0..3))
  expect_same_as_plain(:long_trials, List.filled_by(40, n => "x".repeat(n)), width, seed)
  expect_same_as_plain(:long_trials, List.filled_by(20, id => Colliding { id }), width, seed)
}

test "any long trials on a few keys give the same answers as in the plain version" (
  width: Width,
  seed: Int,
) {
  expect_same_as_plain(:long_trials, List.filled_by(12, n => n), width, seed)
}
