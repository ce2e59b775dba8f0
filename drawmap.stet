// A hash map from keys to weights, which also draws keys at random in proportion to their weights.

pub module

import random { Rng }
import ./fingerprints { Probe }
import ./groups { Groups, Member, group_count }
import ./hashing
import ./packed { largest_small }
import ./slots { Place, Slots, group_of }

const rebuild_batch = 32

// Any Int that isn't negative. A key whose weight is zero stays in the map, but is never drawn.
pub type Weight = slots.Weight

// What a key's type has to meet. Text and integers do, and so do the tuples, lists, variants,
// `data` records and distinct types that are made of them.
pub trait Hashable = hashing.Hashable

pub type DrawMap<K: Key + Hashable + Copy + Owned> { groups: Groups<K>, index: Slots<K.IndexedAs> }

pub fn DrawMap.new() -> DrawMap<K> { DrawMap { groups: Groups.new(), index: Slots.new(0) } }

// Returns the number of keys, including those whose weight is zero.
pub fn DrawMap.size(self) -> Size { @groups.size }

// Returns the exact sum of all the weights.
pub fn DrawMap.total(self) -> i128 { @groups.total.value() }

pub fn DrawMap.has(self, key: K) -> Bool { @find(key) is not none }

pub inline fn DrawMap.get(self, key: K) -> Weight? { @weight_at(try @find(key)) }

// Adds a key or changes its weight, and returns the weight that it had.
pub inline fn DrawMap.set(edit self, key: K, weight: Weight) -> ignorable Weight? {
  slot = @find(key) else {
    @add(key, weight)
    return none
  }

  if @index.weight(slot) is none or weight > largest_small {
    return @change_large_weight(key, slot, weight)
  }

  @change_weight(key, slot, weight)
}

// Removes a key and returns its weight, or returns none if it isn't there.
pub fn DrawMap.remove(edit self, key: K) -> ignorable Weight? {
  slot = try @find(key)
  (place, weight) = (@index.place(slot), @weight_at(slot))
  @point_last_at(place)
  _ = @groups.swap_remove(place, weight)
  @groups.release_spare_memory(place.group)
  @index.remove(slot, (moved, new_slot) => @groups.set_slot(moved, new_slot))
  weight
}

// Draws a key, with a chance of exactly its weight over the total. It returns none if no key has a
// weight above zero. The result borrows from the map, so copy it to keep it across a change.
pub inline fn DrawMap.draw(self, edit rng: Rng) -> read K? {
  claim (result is none) == (@total() == 0)
  claim if result is some(key) {
    any group in @groups.by_number {
      any member in group.members { member.key == key and member.weight() > 0 }
    }
  }

  member = @groups.member(try @groups.draw(edit rng))

  // A simulation's next step is usually to change or remove this key.
  if member.slot() is some(slot) { @index.prefetch(slot) }
  member.key
}

// Draws `count` different keys, and returns them in the order drawn. Each draw is in proportion to
// the weights of the keys that are left. If fewer keys have a weight above zero, it returns all of
// those. It needs `edit` only while it works, and leaves the map exactly as it was.
pub fn DrawMap.sample(edit self, edit rng: Rng, count: Size) -> List<K> {
  @groups.sample(edit rng, count)
}

// Calls `visit` with each key and its weight, in no particular order. It stops if a call fails.
pub fn DrawMap.each<K, E>(self, visit: fn(K, Weight) fails E) fails E {
  for group in @groups.by_number {
    for member in group.members { visit(member.key, member.weight()) }
  }
}

// Makes room in the index for this many more keys, so that adding them won't rebuild it.
pub fn DrawMap.reserve(edit self, more: Size) {
  if not @index.has_room(more) { @rebuild_index(@size() + more) }
}

fn DrawMap.add(edit self, key: K, weight: Weight) {
  @reserve(1)
  slot = @index.insert(key.drawmap_probe(), weight, @groups.next_position(weight))
  @groups.push(key, weight, slot)
}

// Returns the weight that the key had.
inline fn DrawMap.change_weight(edit self, key: K, slot: Size, weight: Weight) -> Weight {
  (place, previous) = (@index.place(slot), @weight_at(slot))
  if group_of(weight) == place.group {
    @index.update(slot, weight, place.position)
    @groups.set_weight(place, previous, weight, slot)
  } else {
    @point_last_at(place)
    @index.update(slot, weight, @groups.next_position(weight))
    copy_of_key = if K.IndexedAs.has_plain_keys { some(key) } else { none }
    @groups.move(place, previous, weight, slot, copy_of_key)
  }

  previous
}

// Having this second copy lets the one in `set` leave out most of the code for large weights.
fn DrawMap.change_large_weight(edit self, key: K, slot: Size, weight: Weight) -> Weight {
  @change_weight(key, slot, weight)
}

// This hashes a batch of keys before it inserts any, so that their cache misses overlap.
fn DrawMap.rebuild_index(edit self, key_count: Size) {
  // Freeing the old index first keeps the two from taking memory at once.
  @index = Slots.new(0)
  @index = Slots.new(key_count)
  var batch = [Probe<K.IndexedAs>.from_word(0); rebuild_batch]
  for group in 0..group_count {
    size = @groups.by_number[group].members.size
    for start in 0..size by rebuild_batch {
      count = min(rebuild_batch, size - start)
      for i in 0..count {
        batch[i] = @groups.member(Place { group, position: start + i }).key.drawmap_probe()
        @index.prefetch(@index.home(batch[i]))
      }

      for i in 0..count {
        place = Place { group, position: start + i }
        slot = @index.insert(batch[i], @groups.member(place).weight(), place.position)
        @groups.set_slot(place, slot)
      }
    }
  }
}

// Returns the key's slot.
inline fn DrawMap.find(self, key: K) -> Size? {
  @index.find(key.drawmap_probe(), place => @groups.member(place).key == key)
}

inline fn DrawMap.weight_at(self, slot: Size) -> Weight {
  @index.weight(slot) else @groups.member(@index.place(slot)).weight()
}

// Tells the index that the last member of a group is about to move to this place. It comes before
// the move, since reading that member at its new place would wait for a cache miss.
inline fn DrawMap.point_last_at(edit self, place: Place) {
  last = @groups.last(place.group)
  if last.slot() is some(slot) {
    @index.update(slot, last.weight(), place.position)
  } else {
    @index.update(@search_for(last), last.weight(), place.position)
  }
}

// Returns the slot of a member that had no room to keep it.
fn DrawMap.search_for(self, member: Member<K>) -> Size {
  @find(member.key) else panic("a member is missing from the index")
}
