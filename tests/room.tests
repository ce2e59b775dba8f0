// The index has the room that was asked for, and only grows when new keys need it to.

import drawmap { expect_sound, has_room }
import /test/maps { numbered }

test "reserve makes room beside the keys that are there, and removals don't take it away" {
  (present, more) = (each(0, 6, 700), each(1, 7, 100, 5_000))
  var map = numbered(List.filled(present, 1))
  map.reserve(more)
  expect has_room(map, more)
  for key in 0..present { map.remove(key) }
  expect has_room(map, present + more)
}

test "a steady turnover of keys doesn't grow the index" {
  var map = numbered(List.filled(1_000, 1))
  for key in 1_000..50_000 {
    expect map.remove(key - 1_000) == 1
    map.set(key, 1)
  }

  expect not has_room(map, 2_048)
  expect_sound(map)
}

test "room that the index gained during a trial stays" {
  var map = numbered([1, 2, 3])
  map.begin()
  map.reserve(5_000)
  map.roll_back()
  expect has_room(map, 5_000)
}
