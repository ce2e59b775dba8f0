// Keeps the groups and the index in step with each other.

part proofs/storage

import ./fingerprints { Probe }
import ./groups { Groups, Member }
import ./hashing { Hashable, is_never_mistaken }
import ./packed { largest_small }
import ./places { GroupNumber, Place, Position, Weight, group_count, group_of, position_count }
import ./slots { Slots }

const rebuild_batch = 32

// This is a type of its own, with no claims, so that its helpers can be called partway through a
// change, while the two parts disagree.
pub data Storage<K: Key + Hashable + Copy + Owned> { groups: Groups<K>, index: Slots<K.IndexedAs> }

// A key's weight, and its position in the group for that weight. Draws depend on both.
pub data Standing { weight: Weight, position: Position }

pub spec fn Storage.is_valid(self) -> Bool { @is_valid_but_for(no_gap) }

// The index is in step again, and the groups are the result of this one change.
spec fn Storage.is_valid_result_of(self, was: Storage<K>, key: K, weight: Weight?) -> Bool {
  @is_valid() and @groups.is_result_of(was.groups, key, weight)
}

pub spec fn standing_in<K: Owned + Copy>(held: Groups<K>, key: K) -> Standing? {
  claim result?.weight == held.weight_of(key)

  place = try held.place_of(key)
  Standing { weight: (try held.at(place)).weight(), position: place.position }
}

// `now` is one change of this key away from `was`, where the key had this standing.
pub spec fn can_undo<K: Owned + Copy>(
  now: Groups<K>,
  key: K,
  standing: Standing?,
  was: Groups<K>,
) -> Bool {
  opaque

  was.is_well_formed()
    and standing == standing_in(was, key)
    and now.is_result_of(was, key, standing_in(now, key)?.weight)
}

pub fn Storage.new() -> Storage<K> {
  claim result.is_valid() and every key: K { result.groups.weight_of(key) is none }

  Storage { groups: Groups.new(), index: Slots.new(0) }
}

pub inline fn Storage.get(self, key: K) -> Weight? {
  claim if @is_valid() { result == @groups.weight_of(key) }

  @weight_at(try @find(key))
}

pub fn Storage.standing(self, key: K) -> Standing? {
  claim if @is_valid() { result == standing_in(@groups, key) }

  slot = try @find(key)
  Standing { weight: @weight_at(slot), position: @index.place(slot).position }
}

pub inline fn Storage.set(edit self, key: K, weight: Weight) -> Weight? {
  claim if (old self).is_valid() {
    @is_valid_result_of(old self, key, weight) and result == (old @groups).weight_of(key)
  }

  slot = @find(key) else {
    @add(key, weight)
    return none
  }

  if @index.weight(slot) is none or weight > largest_small {
    return @change_large_weight(key, slot, weight)
  }

  @change_weight(key, slot, weight)
}

pub fn Storage.remove(edit self, key: K) -> Weight? {
  claim if (old self).is_valid() {
    @is_valid_result_of(old self, key, none) and result == (old @groups).weight_of(key)
  }

  slot = try @find(key)
  (place, weight) = (@index.place(slot), @weight_at(slot))
  @point_last_at(place)
  _ = @groups.swap_remove(place, weight)
  @groups.release_spare_memory(place.group)
  proof if (old self).is_valid() { @follows_removal(old self, key, slot, place) }
  spec with_gap = @groups
  @close_gap(slot)
  proof if (old self).is_valid() {
    @groups.is_result_too(old @groups, with_gap, old @groups, key, none)
  }

  weight
}

// Undoes the latest change, given its key and the standing that this had before it.
pub fn Storage.undo(edit self, key: K, standing: Standing?, was: ProofOnly<Groups<K>>) {
  spec is_sound = (old self).is_valid() and can_undo(old @groups, key, standing, was)
  spec weight = standing_in(old @groups, key)?.weight

  claim if is_sound { @is_valid() and @groups.has_same_members(was) }

  if standing is some(before) {
    _ = @set(key, before.weight)

    // A key that left its group has come back at the end, where the one that filled its gap was.
    spec unswapped = @groups
    @swap_to(key, before.position)
    proof if is_sound
        and was.place_of(key) is some(home)
        and unswapped.place_of(key) is some(back) {
      unswapped.is_one_swap_from_start(old @groups, was, key, weight, before.weight, home, back)
      @groups.occupants_decide_the_rest(was)
    }
  } else {
    _ = @remove(key)
    proof if is_sound {
      @groups.removal_undoes_addition(old @groups, was, key, weight)
    }
  }
}

// Returns a copy whose index has no more room than its keys need.
pub fn Storage.compact_copy(self) -> Storage<K> {
  claim if @is_valid() { result.is_valid() }
  claim result.groups.has_same_members(@groups)

  var other = Storage<K> { groups: @groups, index: Slots.new(@groups.size) }
  other.index_members()
  other
}

// Replaces all of the members with these. It empties the index a key at a time, since that keeps
// its room, and takes no longer if it has room for far more keys.
pub fn Storage.restore(edit self, take saved: Groups<K>) {
  claim if (old self).is_valid() and saved.is_well_formed() { @is_valid() }
  claim @groups.has_same_members(saved)

  while @groups.size > 0 {
    invariant if (old self).is_valid() { @is_valid() }

    key: K = @groups.last(@groups.heaviest_group()).key
    _ = @remove(key)
  }

  @reserve(saved.size)
  proof if (old self).is_valid() { @has_no_entries_when_empty() }
  @groups = saved
  prove if (old self).is_valid() and @groups.is_well_formed() { @is_indexed_up_to(0, 0) }
  @index_members()
}

// Swaps a key with the member at this position in its group.
fn Storage.swap_to(edit self, key: K, position: Position) {
  claim if (old self).is_valid() {
    @is_valid()
      and (old @groups).place_of(key) is some(from)
      and @groups.is_swap_of(old @groups, from, Place { group: from.group, position })
  }

  slot = @find(key) else panic("only a key that's there can be moved")
  place = @index.place(slot)
  if place.position == position { return }

  other = @groups.member(Place { group: place.group, position })
  other_slot = other.slot() else @search_for(other)
  @index.update(slot, @weight_at(slot), position)
  spec between = @index
  @index.update(other_slot, other.weight(), place.position)
  @groups.swap(place, position)
  proof if (old self).is_valid() {
    @follows_swap(old self, between, place, Place { group: place.group, position })
  }
}

// Drops the slot of a member that has been removed.
inline fn Storage.close_gap(edit self, slot: Size) {
  spec is_sound = (old self).is_valid_but_for(slot) and (old @index).entry(slot) is not none

  claim if is_sound { @is_valid() and @groups.has_same_weights(old @groups) }
  claim @groups.has_same_members(old @groups)

  var gap = slot
  while @fill_gap(gap) is some(next) {
    invariant if is_sound { @is_valid_but_for(gap) and @index.entry(gap) is not none }

    gap = next
  }

  proof if is_sound { @groups.same_members_weigh_the_same(old @groups) }
}

// Returns the next gap, if filling this one left another.
inline fn Storage.fill_gap(edit self, gap: Size) -> Size? {
  claim @groups.has_same_members(old @groups)
  claim if (old self).is_valid_but_for(gap) and (old @index).entry(gap) is not none {
    if result is some(next) {
      @is_valid_but_for(next) and @index.entry(next) is not none
    } else {
      @is_valid()
    }
  }

  next = try @index.fill_gap(gap)
  @groups.set_slot(@index.place(gap), gap)
  next
}

pub fn Storage.reserve(edit self, more: Size) {
  claim if (old self).is_valid() { @is_valid() and @groups.has_same_weights(old @groups) }
  claim @groups.has_same_members(old @groups)
  claim @index.has_room(more)
  claim if (old @index).has_room(more) { identical(self, old self) }

  if not @index.has_room(more) { @rebuild_index(@groups.size + more) }
}

fn Storage.add(edit self, key: K, weight: Weight) {
  spec is_sound = (old self).is_valid() and (old @groups).weight_of(key) is none

  claim if is_sound { @is_valid_result_of(old self, key, weight) }

  @reserve(1)
  spec was = self
  slot = @index.insert(key.drawmap_probe(), weight, @groups.next_position(weight))
  @groups.push(key, weight, slot)
  proof if is_sound {
    @follows_addition(was, slot, key, weight)
    @groups.is_result_too(old @groups, @groups, was.groups, key, weight)
  }
}

// Returns the weight that the key had.
inline fn Storage.change_weight(edit self, key: K, slot: Size, weight: Weight) -> Weight {
  spec is_sound = (old self).is_valid() and (old self).is_slot_of(slot, key)

  claim if is_sound {
    @is_valid_result_of(old self, key, weight) and result == (old @groups).weight_of(key)
  }

  (place, previous) = (@index.place(slot), @weight_at(slot))
  if group_of(weight) == place.group {
    @index.update(slot, weight, place.position)
    @groups.set_weight(place, previous, weight, slot)
    proof if is_sound { @follows_change(old self, key, slot, place, weight) }
  } else {
    @point_last_at(place)
    spec between = @index
    @index.update(slot, weight, @groups.next_position(weight))
    copy_of_key = if K.IndexedAs.has_plain_keys { some(key) } else { none }
    @groups.move(place, previous, weight, slot, copy_of_key)
    proof if is_sound { @follows_move(old self, key, between, slot, place, weight) }
  }

  previous
}

// Having this second copy lets the one in `set` leave out most of the code for large weights.
fn Storage.change_large_weight(edit self, key: K, slot: Size, weight: Weight) -> Weight {
  @change_weight(key, slot, weight)
}

fn Storage.rebuild_index(edit self, key_count: Size) {
  claim if (old self).is_valid() { @is_valid() }
  claim @groups.has_same_members(old @groups)
  claim @index.room() >= key_count - @groups.size

  // Freeing the old index first keeps the two from taking memory at once.
  @index = Slots.new(0)
  @index = Slots.new(key_count)
  @index_members()
}

// Puts every member into an empty index. It hashes a batch of keys before it inserts any, so that
// their cache misses overlap.
fn Storage.index_members(edit self) {
  spec is_sound = (old self).is_indexed_up_to(0, 0)

  claim if is_sound { @is_valid() }
  claim @groups.has_same_members(old @groups)
  claim @index.room() >= (old @index).room() - @groups.size

  var batch = [Probe<K.IndexedAs>.from_word(0); rebuild_batch]
  for group in 0..group_count {
    invariant @index.room() >= (old @index).room() - (old @groups).size_below(group)
    invariant @groups.has_same_members(old @groups)
    invariant if is_sound { @is_indexed_up_to(group, 0) }

    size = @groups.by_number.get(group).members.size
    spec room = @index.room()
    for start in 0..size by rebuild_batch {
      invariant if is_sound { @is_indexed_up_to(group, start) }

      count = min(rebuild_batch, size - start)
      for i in 0..count {
        invariant every j in 0..i { @is_probe_of(group, start + j, batch[j]) }

        batch[i] = @groups.member(Place { group, position: start + i }).key.drawmap_probe()
        @index.prefetch(@index.home(batch[i]))
      }

      for i in 0..count {
        invariant @index.room() == room - start - i
        invariant if is_sound { @is_indexed_up_to(group, start + i) }

        @index_member(Place { group, position: start + i }, batch[i])
      }
    }
  }
}

inline fn Storage.index_member(edit self, place: Place, probe: Probe<K.IndexedAs>) {
  claim @groups.has_same_members(old @groups)
  claim @index.room() == (old @index).room() - 1
  claim if (old self).is_indexed_up_to(place.group, place.position)
      and (old self).is_probe_of(place.group, place.position, probe) {
    @is_indexed_up_to(place.group, place.position + 1)
  }

  slot = @index.insert(probe, @groups.member(place).weight(), place.position)

  // The index works out the group from the weight.
  proof @groups.is_in_its_group(place)
  prove @points_at(slot, place)
  @groups.set_slot(place, slot)
}

// Returns the key's slot.
pub inline fn Storage.find(self, key: K) -> Size? {
  claim if @is_valid() and result is some(slot) { @is_slot_of(slot, key) }
  claim if @is_valid() and result is none { @groups.lacks(key) }

  prove is_never_mistaken<K>()
  @index.find(key.drawmap_probe(), place => @groups.member(place).key == key)
}

inline fn Storage.weight_at(self, slot: Size) -> Weight {
  claim if @is_valid() and @index.entry(slot) is some(entry) { @groups.weighs(entry.place, result) }

  @index.weight(slot) else @groups.member(@index.place(slot)).weight()
}

// Tells the index that the last member of a group is about to move to this place. It comes before
// the move, since reading that member at its new place would wait for a cache miss.
inline fn Storage.point_last_at(edit self, place: Place) {
  claim if (old self).is_valid() {
    @index.is_valid()
      and @groups.at(@groups.last_place(place.group)) is some(member)
      and @index.is_update_of(
        old @index,
        (old self).slot_of(@groups.last_place(place.group)),
        member.weight(),
        place.position,
      )
  }

  last = @groups.last(place.group)
  if last.slot() is some(slot) {
    @index.update(slot, last.weight(), place.position)
  } else {
    @index.update(@search_for(last), last.weight(), place.position)
  }
}

// Returns the slot of a member that had no room to keep it.
fn Storage.search_for(self, member: Member<K>) -> Size {
  @find(member.key) else panic("a member is missing from the index")
}
