import ./hashing { hash_of }

test "any place is found under any hash" (hash: u64, first: Place, second: Place) {
  var slots = Slots.new(1)
  slot = slots.insert(hash, first)
  expect slots.find(hash, _ => true) == first
  slots.repoint(slot, second)
  expect slots.find(hash, _ => true) == second
  slots.remove(slot)
  expect slots.find(hash, _ => true) is none
}

test "the first and last places aren't mistaken for an empty slot, a tombstone or a tag" {
  hash = each(0, u64.max_value())
  place = Place { group: each(0, 63), position: each(0, 1, (1 << 42) - 1) }
  var slots = Slots.new(1)
  _ = slots.insert(hash, place)
  expect slots.find(hash, _ => true) == place
}

type SmallKey = Int where 0 <= it < 9

// These keys share one tag and three homes, so their runs merge and wrap around the end.
fn crowded_hash(key: SmallKey) -> u64 { u64(6 + key % 3) }

fn place_of(key: SmallKey) -> Place { Place { group: 0, position: key } }

test "keys that collide are found until they're removed" (toggled: List<SmallKey>) {
  var slots = Slots.new(0), slot_of = Map<Int, Size>()
  for key in toggled {
    if slot_of.swap_remove(key) is some(slot) {
      slots.remove(slot)
    } else if slots.has_room(1) {
      slot_of[key] = slots.insert(crowded_hash(key), place_of(key))
    }

    for other in 0..9 {
      found = slots.find(crowded_hash(other), place => place == place_of(other))
      expect (found is not none) == slot_of.has(other)
    }

    expect slots.occupied == slots.words.count(word => word != empty)
    expect slots.occupied <= 6
  }
}

test "a tombstone is reused, and cleared once nothing lies beyond it" {
  var slots = Slots.new(0)
  expect [0, 1, 2].map(key => slots.insert(7, place_of(key))) == [7, 0, 1]
  slots.remove(7)
  expect slots.insert(7, place_of(3)) == 7
  for slot in [7, 0] { slots.remove(slot) }
  expect slots.occupied == 3
  slots.remove(1)
  expect slots.occupied == 0
}

// Theory gives 8.5 slots for a search that fails, at the index's fullest and whatever its size.
test "a search looks at a few slots, among a thousand keys or a million" {
  var slots = Slots.new(each(1_000, 1_000_000)), key = 0
  while slots.has_room(1) {
    _ = slots.insert(hash_of(key), Place { group: 0, position: key })
    key += 1
  }

  searches = 10_000
  var visited = searches, compared = 0
  for absent in key..key + searches {
    var slot = slots.home(hash_of(absent))
    while slots.words[slot] != empty {
      visited += 1
      slot = slots.after(slot)
    }

    _ = slots.find(hash_of(absent), _ => {
      compared += 1
      false
    })
  }

  expect visited < 12 * searches
  expect compared < searches / 100
}
