// Keeps the groups and the index in step with each other.

import ./fingerprints { Probe }
import ./groups { Groups, Member, group_count }
import ./hashing { Hashable }
import ./packed { largest_small }
import ./slots { Place, Slots, Weight, group_of }

const rebuild_batch = 32

// This is a type of its own, with no claims, so that its helpers can be called partway through a
// change, while the two parts disagree.
pub data Storage<K: Key + Hashable + Copy + Owned> { groups: Groups<K>, index: Slots<K.IndexedAs> }

pub fn Storage.new() -> Storage<K> { Storage { groups: Groups.new(), index: Slots.new(0) } }

pub inline fn Storage.get(self, key: K) -> Weight? { @weight_at(try @find(key)) }

pub inline fn Storage.set(edit self, key: K, weight: Weight) -> Weight? {
  slot = @find(key) else {
    @add(key, weight)
    return none
  }

  if @index.weight(slot) is none or weight > largest_small {
    return @change_large_weight(key, slot, weight)
  }

  @change_weight(key, slot, weight)
}

pub fn Storage.remove(edit self, key: K) -> Weight? {
  slot = try @find(key)
  (place, weight) = (@index.place(slot), @weight_at(slot))
  @point_last_at(place)
  _ = @groups.swap_remove(place, weight)
  @groups.release_spare_memory(place.group)

  var gap = slot
  while @index.fill_gap(gap) is some(next) {
    @groups.set_slot(@index.place(gap), gap)
    gap = next
  }

  weight
}

pub fn Storage.reserve(edit self, more: Size) {
  if not @index.has_room(more) { @rebuild_index(@groups.size + more) }
}

fn Storage.add(edit self, key: K, weight: Weight) {
  @reserve(1)
  slot = @index.insert(key.drawmap_probe(), weight, @groups.next_position(weight))
  @groups.push(key, weight, slot)
}

// Returns the weight that the key had.
inline fn Storage.change_weight(edit self, key: K, slot: Size, weight: Weight) -> Weight {
  (place, previous) = (@index.place(slot), @weight_at(slot))
  if group_of(weight) == place.group {
    @index.update(slot, weight, place.position)
    @groups.set_weight(place, previous, weight, slot)
  } else {
    @point_last_at(place)
    @index.update(slot, weight, @groups.next_position(weight))
    copy_of_key = if K.IndexedAs.has_plain_keys { some(key) } else { none }
    @groups.move(place, previous, weight, slot, copy_of_key)
  }

  previous
}

// Having this second copy lets the one in `set` leave out most of the code for large weights.
fn Storage.change_large_weight(edit self, key: K, slot: Size, weight: Weight) -> Weight {
  @change_weight(key, slot, weight)
}

// This hashes a batch of keys before it inserts any, so that their cache misses overlap.
fn Storage.rebuild_index(edit self, key_count: Size) {
  // Freeing the old index first keeps the two from taking memory at once.
  @index = Slots.new(0)
  @index = Slots.new(key_count)
  var batch = [Probe<K.IndexedAs>.from_word(0); rebuild_batch]
  for group in 0..group_count {
    size = @groups.by_number[group].members.size
    for start in 0..size by rebuild_batch {
      count = min(rebuild_batch, size - start)
      for i in 0..count {
        batch[i] = @groups.member(Place { group, position: start + i }).key.drawmap_probe()
        @index.prefetch(@index.home(batch[i]))
      }

      for i in 0..count {
        place = Place { group, position: start + i }
        slot = @index.insert(batch[i], @groups.member(place).weight(), place.position)
        @groups.set_slot(place, slot)
      }
    }
  }
}

// Returns the key's slot.
pub inline fn Storage.find(self, key: K) -> Size? {
  @index.find(key.drawmap_probe(), place => @groups.member(place).key == key)
}

inline fn Storage.weight_at(self, slot: Size) -> Weight {
  @index.weight(slot) else @groups.member(@index.place(slot)).weight()
}

// Tells the index that the last member of a group is about to move to this place. It comes before
// the move, since reading that member at its new place would wait for a cache miss.
inline fn Storage.point_last_at(edit self, place: Place) {
  last = @groups.last(place.group)
  if last.slot() is some(slot) {
    @index.update(slot, last.weight(), place.position)
  } else {
    @index.update(@search_for(last), last.weight(), place.position)
  }
}

// Returns the slot of a member that had no room to keep it.
fn Storage.search_for(self, member: Member<K>) -> Size {
  @find(member.key) else panic("a member is missing from the index")
}
