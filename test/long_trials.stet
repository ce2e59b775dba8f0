// Checks that a trial which stays open for millions of changes is small, quick and exact.

import drawmap { DrawMap, Hashable }
import random
import tasks

const million = 1_000_000

fn check(holds: Bool, rule: Str) {
  if not holds { panic("it isn't true that {rule}") }
}

fn map_of<K: Key + Hashable + Copy + Owned>(entries: [(K, Int)]) -> DrawMap<K> {
  var map = DrawMap<K>.new()
  for (key, weight) in entries { map.set(key, weight) }
  map
}

fn visited(map: DrawMap<Text>) -> List<Text> {
  var keys = List<Text>()
  map.each((key, _) => keys.push(key))
  keys
}

fn listed<K: Key + Hashable + Copy + Owned>(map: DrawMap<K>) -> List<(K, Int?, Int?)> {
  var changes = List<(K, Int?, Int?)>()
  for change in map.changes() { changes.push((change.key, change.before, change.after)) }
  changes
}

fn check_same_draws<K: Key + Hashable + Copy + Owned>(map: DrawMap<K>, other: DrawMap<K>) {
  var rng = random.new(1), other_rng = random.new(1)
  for _ in 0..1_000 {
    check(map.draw(edit rng) == other.draw(edit other_rng), "a seed draws the same keys")
  }
}

fn change_ten_keys(has_inner_trials: Bool) {
  untouched = map_of(List.filled_by(10, key => (key, key + 1)))
  var map = copy untouched
  map.begin()
  for step in 0..20 * million {
    if has_inner_trials { map.begin() }
    map.set(step % 10, 100 + step)
    if has_inner_trials { map.keep() }
  }

  check(map.total() == 200_000_945, "the total is exact")
  expected = List.filled_by(10, key => (key, some(key + 1), some(20_000_090 + key)))
  check(listed(map) == expected, "the changes are listed in order")

  map.roll_back()
  check(map.total() == 55, "the total is back")
  check_same_draws(map, untouched)
}

fn change_keys_and_change_them_back() {
  var map = map_of<Text>([("sun", 70), ("rain", 25), ("hail", 5)])
  map.begin()
  for _ in 0..million {
    map.set("fog", 8)
    map.remove("sun")
    map.set("rain", 300)
    map.remove("fog")
    map.set("sun", 70)
    map.set("rain", 25)
  }

  check(map.changes().is_empty(), "keys that are back as they were aren't listed")

  map.set("hail", 6)
  map.set("rain", 26)
  map.set("fog", 9)
  check(
    listed(map) == [("fog", none, 9), ("rain", 25, 26), ("hail", 5, 6)],
    "keys are listed in the order in which they first changed",
  )
}

fn reorder_a_group() {
  untouched = map_of<Text>([("a", 4), ("b", 5), ("c", 6), ("d", 7)])
  var map = copy untouched
  map.begin()
  for _ in 0..million {
    map.remove("a")
    map.set("a", 4)
    map.set("b", 50)
    map.set("b", 5)
  }

  check(visited(map) == ["d", "a", "c", "b"], "a trial doesn't affect the order of visits")

  map.begin()
  map.remove("c")
  map.roll_back()
  check(visited(map) == ["d", "a", "c", "b"], "an inner roll back restores the order")

  map.roll_back()
  check(visited(map) == ["a", "b", "c", "d"], "the outer roll back restores the order")
  check_same_draws(map, untouched)
}

// Each of these trials is long enough to be condensed, and none may touch the whole of the index.
fn end_long_trials_in_a_roomy_map() {
  var map = map_of([(0, 1), (1, 2)])
  map.reserve(4 * million)
  for trial in 0..100_000 {
    map.begin()
    for weight in 0..100 { map.set(0, weight) }
    if trial % 2 == 0 { map.roll_back() } else { map.keep() }
  }

  check(map.total() == 101, "the last trial's change is kept")
}

// The map stays tiny, so each `keep` hands on far more changed keys than the map has.
fn keep_nested_trials_of_passing_keys() {
  var map = map_of([(-1, 1)])
  for key in 0..million {
    map.begin()
    map.set(key, 1)
    map.remove(key)
  }

  while map.depth() > 1 { map.keep() }
  check(map.changes().is_empty(), "keys that came and went aren't listed")
  map.roll_back()
  check(map.size() == 1 and map.total() == 1, "the size and total are back")
}

// The outer trial is nearly due to be condensed, and each inner one would take it past that.
fn reject_moves_in_a_long_trial() {
  untouched = map_of(List.filled_by(million, key => (key, key % 1_000)))
  var map = copy untouched
  map.begin()
  for step in 0..2 * million { map.set(step % million, 1_000 + step) }
  for _ in 0..20_000 {
    map.begin()
    for key in 0..100 { map.set(key, 0) }
    map.roll_back()
  }

  for step in 0..4 * million { map.set(step % million, 1_000 + step) }
  check(map.changes().size == million, "each key is listed once")
  map.roll_back()
  check_same_draws(map, untouched)
}

// Each run takes seconds, and would take hours if a trial cost more than its own changes.
fn in_little_time(run: fn()) {
  tasks.isolated(limits: tasks.Limits { cpu: :total(60s) }, () => run())
}

// A program that makes just these calls has to stay under 20 MB.
fn in_little_memory(run: fn()) {
  tasks.isolated(limits: tasks.Limits { memory: million }, () => run())
}

fn main() {
  in_little_memory(() => change_ten_keys(false))
  in_little_memory(() => change_ten_keys(true))
  in_little_memory(change_keys_and_change_them_back)
  in_little_memory(reorder_a_group)
  in_little_time(end_long_trials_in_a_roomy_map)
  in_little_time(keep_nested_trials_of_passing_keys)
  in_little_time(reject_moves_in_a_long_trial)
}
