import ./fingerprints { Digest }
import ./hashing { Hashable }

test "any place is found under any hash" (
  hash: u64,
  first: (Weight, Position),
  second: (Weight, Position),
) {
  probe = Probe<Digest>.from_word(hash)
  var slots = Slots<Digest>.new(1)
  slot = slots.insert(probe, first.0, first.1)
  expect slots.find(probe, place => place == place_for(first.0, first.1)) == slot
  slots.update(slot, second.0, second.1)
  expect slots.find(probe, place => place == place_for(second.0, second.1)) == slot
  expect slots.fill_gap(slot) is none
  expect slots.find(probe, _ => true) is none
}

fn place_for(weight: Weight, position: Position) -> Place {
  Place { group: weight.bit_width(), position }
}

test "the first and last places aren't mistaken for an empty slot or a weight" {
  probe = Probe<Digest>.from_word(each(0, u64.max_value()))
  weight = each(0, (1 << 31) - 1, 1 << 31, Int.max_value())
  position = each(0, 1, (1 << 31) - 1, 1 << 31, (1 << 32) - 1, 1 << 32, (1 << 42) - 1)
  var slots = Slots<Digest>.new(1)
  slot = slots.insert(probe, weight, position)
  expect slots.find(probe, place => place == place_for(weight, position)) == slot
  expect slots.weight(slot)
    == if weight < 1 << 31 and position < 1 << 32 { some(weight) } else { none }
}

type SmallKey = Int where 0 <= it < 9

// These keys share three hashes, whose homes are the last two of eight slots and the first. So
// their runs merge and wrap around the end.
fn crowded_hash(key: SmallKey) -> Probe<Digest> {
  Probe<Digest>.from_word(u64((6 + key % 3) % 8) << 61)
}

fn place_of(key: Position) -> Place { Place { group: 0, position: key } }

test "keys that collide are found until they're removed" (toggled: List<SmallKey>) {
  var slots = Slots<Digest>.new(0), slot_of = Map<Int, Size>()
  for key in toggled {
    if slot_of.swap_remove(key) is some(slot) {
      var gap = slot
      while slots.fill_gap(gap) is some(next) {
        slot_of[slots.place(gap).position] = gap
        gap = next
      }
    } else if slots.has_room(1) {
      slot_of[key] = slots.insert(crowded_hash(key), 0, key)
    }

    for other in 0..9 {
      expect slots.find(crowded_hash(other), place => place == place_of(other))
        == slot_of.get(other)
    }

    expect slots.occupied == slots.items.count(item => item.word != empty)
    expect slots.occupied == slot_of.size and slots.occupied <= 6
  }
}

// Theory gives 8.5 slots for a search that fails, at the index's fullest and whatever its size.
fn expect_short_searches<K: Hashable>(key_count: Size, key_of: fn(Int) -> K) {
  var slots = Slots<K.IndexedAs>.new(key_count), key = 0
  while slots.has_room(1) {
    _ = slots.insert(key_of(key).drawmap_probe(), 0, key)
    key += 1
  }

  searches = 10_000
  var visited = searches, compared = 0
  for absent in key..key + searches {
    probe = key_of(absent).drawmap_probe()
    var slot = slots.home(probe)
    while slots.items[slot].word != empty {
      visited += 1
      slot = slots.after(slot)
    }

    _ = slots.find(probe, _ => {
      compared += 1
      false
    })
  }

  expect visited < 12 * searches
  expect compared < searches / 100
}

test "a search looks at a few slots, among a thousand keys or a million" {
  expect_short_searches(each(1_000, 1_000_000), n => n)
}

test "searches are as short for other patterns and types of key" {
  for shift in [12, 32, 44] { expect_short_searches(30_000, n => n << shift) }
  for width in [0, 8, 20, 40] { expect_short_searches(30_000, n => n.zero_pad(width)) }
  expect_short_searches(30_000, n => (n / 100, n % 100))
}
