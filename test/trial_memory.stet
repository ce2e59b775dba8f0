// Checks that a trial which stays open for millions of changes is small and exact.

import ./helpers { check, million, within_memory }
import ./maps { draw_alike, listed, map_of, numbered, visited }

// A program that makes just these calls has to stay under 20 MB, and this leaves plenty to spare.
const memory_limit = million

fn change_ten_keys(has_inner_trials: Bool) {
  untouched = numbered(List.filled_by(10, key => key + 1))
  var map = copy untouched
  map.begin()
  for step in 0..20 * million {
    if has_inner_trials { map.begin() }
    map.set(step % 10, 100 + step)
    if has_inner_trials { map.keep() }
  }

  check(map.total() == 200_000_945, "the total is exact")
  expected = List.filled_by(10, key => (key, some(key + 1), some(20_000_090 + key)))
  check(listed(map) == expected, "the changes are listed in order")

  map.roll_back()
  check(map.total() == 55, "the total is back")
  check(draw_alike(map, untouched), "a seed draws the same keys")
}

fn change_keys_and_change_them_back() {
  var map = map_of<Text>([("sun", 70), ("rain", 25), ("hail", 5)])
  map.begin()
  for _ in 0..million {
    map.set("fog", 8)
    map.remove("sun")
    map.set("rain", 300)
    map.remove("fog")
    map.set("sun", 70)
    map.set("rain", 25)
  }

  check(map.changes().is_empty(), "keys that are back as they were aren't listed")

  map.set("hail", 6)
  map.set("rain", 26)
  map.set("fog", 9)
  check(
    listed(map) == [("fog", none, 9), ("rain", 25, 26), ("hail", 5, 6)],
    "keys are listed in the order in which they first changed",
  )
}

fn reorder_a_group() {
  untouched = map_of<Text>([("a", 4), ("b", 5), ("c", 6), ("d", 7)])
  var map = copy untouched
  map.begin()
  for _ in 0..million {
    map.remove("a")
    map.set("a", 4)
    map.set("b", 50)
    map.set("b", 5)
  }

  reordered: List<(Text, Int)> = [("d", 7), ("a", 4), ("c", 6), ("b", 5)]
  check(visited(map) == reordered, "a trial doesn't affect the order of visits")

  map.begin()
  map.remove("c")
  map.roll_back()
  check(visited(map) == reordered, "an inner roll back restores the order")

  map.roll_back()
  check(
    visited(map) == [("a", 4), ("b", 5), ("c", 6), ("d", 7)],
    "the outer roll back restores the order",
  )
  check(draw_alike(map, untouched), "a seed draws the same keys")
}

fn main() {
  within_memory(memory_limit, () => change_ten_keys(false))
  within_memory(memory_limit, () => change_ten_keys(true))
  within_memory(memory_limit, change_keys_and_change_them_back)
  within_memory(memory_limit, reorder_a_group)
}
