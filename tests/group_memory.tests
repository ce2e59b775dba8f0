// The groups give back the memory of members that have left, and a small map stays small.

import drawmap { DrawMap, Weight, expect_sound }
import /test/helpers { within_memory }
import /test/maps { numbered }

// One full array of these members takes about 100 KB, so one in every group would take 6 MB.
test "weights that drift through every group leave no memory behind" {
  within_memory(1_000_000, () => {
    var map = DrawMap<Int>.new()
    for bit in 0..63 {
      for key in 0..4_000 { map.set(key, 1 << bit) }
    }

    expect_sound(map)
  })
}

test "removed keys leave no memory behind in their groups" {
  within_memory(1_000_000, () => {
    var map = DrawMap<Int>.new()
    for bit in 0..63 {
      for key in 0..4_000 { map.set(key, 1 << bit) }
      for key in 0..4_000 { expect map.remove(key) == 1 << bit }
    }
  })
}

test "groups that a roll back drains leave no memory behind" {
  present = each(0, 4_000)
  within_memory(1_000_000, () => {
    var map = numbered(List.filled(present, 0))
    for bit in 0..63 {
      map.begin()
      for key in 0..4_000 { map.set(key, 1 << bit) }
      map.roll_back()
    }

    expect_sound(map)
  })
}

type Bit = Int where 0 <= it < 63

// Each weight is shifted by its own amount, so that they fall in any mix of groups.
test "a map of four keys takes at most 1,300 bytes, whatever weights they have or once had" (
  rounds: [[(Weight, Bit); 4]; 3],
) {
  within_memory(1_300 * 1_024, () => {
    var maps = List.filled_by(1_024, _ => numbered([1, 2, 3, 4]))
    for edit map in maps {
      for round in rounds {
        for key, (weight, shift) in round { map.set(key, weight >> shift) }
      }
    }

    expect maps.all(map => map.size() == 4)
  })
}
