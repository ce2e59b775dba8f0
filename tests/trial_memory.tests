// An open trial doesn't keep growing, and one that has ended gives its memory back.

import drawmap { DrawMap, Weight, has_room }
import /test/helpers { within_memory }
import /test/maps { numbered, visited }
import ./fixtures { SmallKey }
import ./steps { Step, play_inside, with_key }

test "a trial doesn't grow with calls that change nothing, or that were rolled back" {
  within_memory(1_000_000, () => {
    var map = numbered([1])
    map.begin()
    for _ in 0..100_000 {
      map.set(0, 1)
      map.remove(1)
      map.begin()
      map.set(0, 2)
      map.roll_back()
    }

    expect map.depth() == 1 and map.changes().is_empty()
  })
}

// Makes the calls inside the trials that are open, and then keeps any inner ones that are left.
fn play_round(edit map: DrawMap<Int>, round: [Step<SmallKey>]) {
  outer = map.depth()
  for step in round {
    play_inside(edit map, with_key(step, key => Int(key)), outer)
  }

  while map.depth() > outer { map.keep() }
}

test "no round of calls makes an open trial keep growing, however often it's repeated" (
  weights: [Weight; 6],
  round: List<Step<SmallKey>>,
) {
  within_memory(100_000, () => {
    var map = numbered(weights)
    map.begin()
    for _ in 0..20_000 / (round.size + 1) { play_round(edit map, round) }

    expect map.roll_back() and visited(map) == visited(numbered(weights))
  })
}

// The index takes 2 MB, so there's no room for a copy of it, or for a change for each of its slots.
test "an open trial's memory doesn't depend on the room in the index" {
  within_memory(3_000_000, () => {
    var map = numbered([1, 2, 3])
    map.reserve(60_000)
    map.begin()
    for weight in 0..200_000 { map.set(0, weight) }

    expect map.roll_back() and has_room(map, 60_000)
  })
}

// Each map's inner trials take at least 80 KB while they're open, and its outer one stays open.
test "an open trial doesn't hold on to the memory of those that ended inside it" {
  (is_kept, changes_in_each) = (each(true, false), each(0, 1))
  within_memory(2_000_000, () => {
    var maps = List.filled(40, numbered([1]))
    for edit map in maps {
      map.begin()
      for weight in 0..10_000 {
        map.begin()
        for key in 0..changes_in_each { map.set(key, weight) }
      }

      for _ in 0..10_000 {
        expect if is_kept { map.keep() } else { map.roll_back() }
      }
    }

    expect maps.all(map => map.depth() == 1)
  })
}

// Each map's trials take over 300 KB while they're open, and all forty maps are still there.
test "trials leave no memory behind once the outermost one ends" {
  is_kept = each(true, false)
  within_memory(2_000_000, () => {
    var maps = List.filled(40, numbered([1]))
    for edit map in maps {
      for weight in 0..10_000 {
        map.begin()
        map.set(0, weight)
      }

      for _ in 0..10_000 {
        expect if is_kept { map.keep() } else { map.roll_back() }
      }
    }

    expect maps.all(map => map.depth() == 0)
  })
}
