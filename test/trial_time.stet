// Checks that trials stay quick and exact at the package's full size, and logs how long each took.

import drawmap { DrawMap }
import random
import ./helpers { check, million, name_of, within_time }
import ./maps { draw_alike, listed, map_of, numbered }

fn first_weight(number: Int) -> Int { number % 1_000 }

fn filled_map() -> DrawMap<Text> {
  var map = DrawMap<Text>.new()
  for number in 0..million { map.set(name_of(number), first_weight(number)) }
  map
}

// Runs trials among a million names, and checks that they leave the map as it was.
fn among_a_million_names(run: fn(edit DrawMap<Text>)) {
  var map = filled_map()
  run(edit map)
  untouched = filled_map()
  check(map.size() == million and map.total() == untouched.total(), "the size and total are back")
  check(draw_alike(map, untouched, 100_000), "a seed draws the same keys")
}

fn reject_many_moves(edit map: DrawMap<Text>) {
  var rng = random.new(1)
  for _ in 0..million {
    map.begin()
    for sixth in 0..6 {
      number = 6 * rng.below(million / 6) + sixth
      map.set(name_of(number), first_weight(number + rng.between(1, 999)))
    }

    check(map.changes().size == 6, "each change is listed")
    map.roll_back()
  }
}

fn replace_every_key(edit map: DrawMap<Text>) {
  map.begin()
  for number in million..2 * million { map.set(name_of(number), first_weight(number)) }
  for number in 0..million { map.remove(name_of(number)) }
  check(map.changes().size == 2 * million, "each addition and removal is listed")
  map.roll_back()
}

fn nest_deeply(edit map: DrawMap<Text>) {
  for number in 0..million {
    map.begin()
    map.set(name_of(number), Int.max_value() - number)
    check(map.changes().size == 1, "only the newest trial's change is listed")
  }

  while map.depth() > 1 { map.keep() }
  check(map.changes().size == million, "the outermost trial has every change that was kept")
  map.roll_back()
}

// Each of these trials is long enough to be condensed, and none may touch the whole of the index.
fn end_long_trials_in_a_roomy_map() {
  var map = numbered([1, 2])
  map.reserve(4 * million)
  for trial in 0..100_000 {
    map.begin()
    for weight in 0..100 { map.set(0, weight) }
    if trial % 2 == 0 { map.roll_back() } else { map.keep() }
  }

  check(map.total() == 101, "the last trial's change is kept")
}

// The map stays tiny, so each `keep` hands on far more changed keys than the map has.
fn keep_nested_trials_of_passing_keys() {
  var map = map_of([(-1, 1)])
  for key in 0..million {
    map.begin()
    map.set(key, 1)
    map.remove(key)
  }

  while map.depth() > 1 { map.keep() }
  check(listed(map).is_empty(), "keys that came and went aren't listed")
  map.roll_back()
  check(map.size() == 1 and map.total() == 1, "the size and total are back")
}

// The outer trial is nearly due to be condensed, and each inner one would take it past that.
fn reject_moves_in_a_long_trial() {
  untouched = numbered(List.filled_by(million, first_weight))
  var map = copy untouched
  map.begin()
  for step in 0..2 * million { map.set(step % million, 1_000 + step) }
  for _ in 0..20_000 {
    map.begin()
    for key in 0..100 { map.set(key, 0) }
    map.roll_back()
  }

  for step in 0..4 * million { map.set(step % million, 1_000 + step) }
  check(map.changes().size == million, "each key is listed once")
  map.roll_back()
  check(draw_alike(map, untouched), "a seed draws the same keys")
}

// Each run takes seconds. It would take hours if a trial's cost grew with the map, with the index
// or with the trials around it.
fn timed(name: Str, run: fn()) {
  start = Clock.monotonic()
  within_time(60s, () => run())
  Log.line("{name}: {(Clock.monotonic() - start).ms()} ms")
}

fn main() {
  timed("a million rejected moves", () => among_a_million_names(reject_many_moves))
  timed("one trial that replaces every key", () => among_a_million_names(replace_every_key))
  timed("a million nested trials", () => among_a_million_names(nest_deeply))
  timed("long trials in a roomy map", end_long_trials_in_a_roomy_map)
  timed("nested trials of passing keys", keep_nested_trials_of_passing_keys)
  timed("rejected moves in a long trial", reject_moves_in_a_long_trial)
}
