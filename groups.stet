// Keeps members in dense arrays, one for each power of two of weight, along with their totals.
// Members are known only by their places here, and finding one by its key is the index's job.
// This file stores them. Its parts drawing.stet and sampling.stet pick them at random.

part drawing, sampling, proofs/groups, proofs/drawing, proofs/sampling

import random { Rng }
import ./packed { Packed }
import ./places { GroupNumber, Place, Position, Weight, group_count, group_of, position_count }
import ./sparse { SparseArray }
import ./total { Total, zero_total }

// A group this small keeps its memory, so that a few keys coming and going don't allocate.
const small_group = 64

// `word` has the weight and the slot of the hash index that points at this member, or just the
// weight if those don't fit.
pub type Member<K: Owned> { pub readonly key: K, word: Packed }

pub inline fn Member.new(take key: K, weight: Weight, slot: Size) -> Member<K> {
  Member { key, word: pack(weight, slot) }
}

pub inline fn Member.weight(self) -> Weight { weight_in(@word) }

pub fn Member.slot(self) -> Size? {
  if @word.is_pair() { @word.second() } else { none }
}

pub spec fn Member.has(self, key: K, weight: Int, slot: Int) -> Bool {
  identical(@key, key) and @weight() == weight and (@slot() is none or @slot() == slot)
}

inline fn pack(weight: Weight, slot: Size) -> Packed {
  claim weight_in(result) == weight
  claim if result.is_pair() { result.second() == slot }

  Packed.of_pair(weight, slot) else Packed.of_single(weight)
}

inline fn weight_in(word: Packed) -> Weight {
  if not word.is_pair() { return word.single() }
  word.first()
}

pub type Group<K: Owned> {
  pub readonly total: Total,
  pub readonly members: List<Member<K>>,

  // The most members that it has had since it last released its spare memory.
  peak: Size,
}

inline fn Group.push(edit self, take key: K, weight: Weight, slot: Size) {
  claim if (old self).has_exact_total() { @has_exact_total() }

  @total.add(weight)
  @members.push(Member.new(key, weight, slot))
  if @members.size > @peak { @peak = @members.size }
}

inline fn Group.swap_remove(edit self, position: Position, weight: Weight) -> K {
  claim if (old self).has_exact_total() and (old @members).get(position)?.weight() == weight {
    @has_exact_total()
  }

  @total.add(-weight)
  last = @members.pop() else panic("the index points into an empty group")
  if position == @members.size { last.key } else { replace(edit @members[position], last).key }
}

// Shrinks the array once three quarters of its members have left. Otherwise weights that drift
// would leave a full-sized array behind in every group that they passed through.
fn Group.release_spare_memory(edit self) {
  // A large array is never left with less than a quarter of its peak.
  claim @peak <= small_group or @members.size >= @peak / 4

  // It only acts once three members have left for each one that it has to copy.
  claim if @peak != old @peak { old @peak - @members.size >= 3 * @members.size }

  claim if (old self).has_exact_total() { @has_exact_total() }

  if @peak > small_group and @members.size < @peak / 4 {
    @members.shrink_to_fit()
    @peak = @members.size
  }
}

pub type Groups<K: Owned + Copy> {
  pub readonly by_number: SparseArray<Group<K>>,
  pub readonly size: Size,
  pub readonly total: Total,

  // Bit n is set if group n has members.
  pub readonly nonempty: u64,
}
  claim @by_number.blank_item().members.size == 0
  claim @total.value() == @by_number.items().sum(group => group.total.value())
  claim @size == @by_number.items().sum(group => group.members.size)
  claim every number, group in @by_number.items() {
    every member in group.members { member.weight().bit_width() == number }
  }
  claim every number, group in @by_number.items() {
    has_bit(@nonempty, number) == (group.members.size > 0)
  }

pub fn Groups.new() -> Groups<K> {
  claim result.is_valid() and every place: Place { result.at(place) is none }

  by_number = SparseArray.filled(Group<K> { total: zero_total, members: [], peak: 0 })
  Groups { by_number, size: 0, total: zero_total, nonempty: 0 }
}

pub fn Groups.member(self, place: Place) -> read Member<K> {
  claim identical(@at(place), some(result))

  @by_number.get(place.group).members[place.position]
}

// Returns where in its group `push` will put a member of this weight.
pub fn Groups.next_position(self, weight: Weight) -> Position {
  @by_number.get(group_of(weight)).members.size
}

// Returns the member that will fill the gap when one leaves this group.
pub fn Groups.last(self, number: GroupNumber) -> read Member<K> {
  claim if @is_valid() { identical(@at(@last_place(number)), some(result)) }

  members = @by_number.get(number).members
  members[members.size - 1]
}

// Gets a group ready to take members.
inline fn Groups.make_room(edit self, number: GroupNumber) {
  claim @holds_the_same_as(old self)

  if not @by_number.is_in_use(number) { @start_using(number) }
}

// A group takes over the memory of an empty one if it can. Otherwise a small map would grow with
// every group that its weights passed through.
fn Groups.start_using(edit self, number: GroupNumber) {
  require not @by_number.is_in_use(number)
  claim @holds_the_same_as(old self)

  prove @by_number.get(number).members.size == 0
  idle = @by_number.used & ~@nonempty
  if idle == 0 {
    @by_number.start_using(number)
  } else {
    donor = idle.bit_width() - 1
    prove has_bit(idle, donor)
    prove @by_number.items()[donor].members.size == 0
    @by_number.hand_over(donor, number)
    prove every n in 0..group_count {
      identical(@by_number.items()[n].members, (old @by_number).items()[n].members)
    }
  }
}

pub fn Groups.push(edit self, take key: K, weight: Weight, slot: Size) {
  spec position = (old @by_number).items()[group_of(weight)].members.size

  claim @size == old @size + 1 and @total.value() == old @total.value() + weight
  claim if (old self).has_exact_totals() { @has_exact_totals() }
  claim identical(@layout(), (old self).layout_after_push(Member.new(key, weight, slot)))
  claim if (old self).is_valid() and position < position_count {
    added = @last_place(group_of(weight))
    @is_valid()
      and added.position == position
      and (old self).at(added) is none
      and @at(added) is some(member)
      and member.has(key, weight, slot)
      and @differs_only_at(old self, added)
  }

  @make_room(group_of(weight))
  spec ready = @by_number
  @size += 1
  @total.add(weight)
  @nonempty |= u64(1) << group_of(weight)
  @by_number.own(group_of(weight)).push(key, weight, slot)
  proof @by_number.follows_edit(ready, group_of(weight))
}

// Removes a member, moves the last one of its group into its place, and returns its key. The
// caller gives its weight, since reading that here would wait for a cache miss.
pub fn Groups.swap_remove(edit self, place: Place, weight: Weight) -> K {
  claim @size == old @size - 1 and @total.value() == old @total.value() - weight
  claim (old self).at(place) is some(member) and identical(result, member.key)
  claim if (old self).is_valid() and (old self).weighs(place, weight) {
    @is_valid() and every other: Place {
      identical(@at(other), (old self).at_after_removal(place, other))
    }
  }

  @size -= 1
  @total.add(-weight)
  edit group = @by_number.own(place.group)
  key = group.swap_remove(place.position, weight)
  if group.members.is_empty() { @nonempty &= ~(u64(1) << place.group) }
  proof @by_number.follows_edit(old @by_number, place.group)
  key
}

// Moves a member to the group for its new weight. It's `swap_remove`, `release_spare_memory` and
// `push` in fewer instructions, which lets the processor reach the caller's next lookup sooner.
// Given a `copy_of_key`, it never reads the old member, which saves a cache miss.
pub inline fn Groups.move(
  edit self,
  place: Place,
  previous: Weight,
  weight: Weight,
  slot: Size,
  take copy_of_key: K?,
) {
  spec position = (old @by_number).items()[group_of(weight)].members.size
  spec is_sound = (old self).is_valid()
    and (old self).weighs(place, previous)
    and group_of(weight) != place.group
    and position < position_count

  claim @size == old @size and @total.value() == old @total.value() + weight - previous
  claim if is_sound { @is_valid() }
  claim if is_sound and (old self).at(place) is some(moved) {
    added = @last_place(group_of(weight))
    added.position == position
      and (old self).at(added) is none
      and @at(added) is some(member)
      and member.has(copy_of_key else moved.key, weight, slot)
      and every other: Place {
        other == added or identical(@at(other), (old self).at_after_removal(place, other))
      }
  }

  @make_room(group_of(weight))
  spec ready = self
  edit group = @by_number.own(place.group)
  stored = group.swap_remove(place.position, previous)
  key = (take copy_of_key) else stored

  // For speed, one test covers two rare cases. `release_spare_memory` only needs `<`, but that
  // would miss a group that's now empty and whose peak is under four.
  if group.members.size <= group.peak / 4 {
    if group.members.is_empty() { @nonempty &= ~(u64(1) << place.group) }
    group.release_spare_memory()
  }

  spec between = @by_number
  proof {
    between.follows_edit(ready.by_number, place.group)
    ready.follows_departure(old self, between.items(), place, previous)
  }

  @total.add(weight - previous)
  @nonempty |= u64(1) << group_of(weight)
  @by_number.own(group_of(weight)).push(key, weight, slot)
  proof {
    @by_number.follows_edit(between, group_of(weight))
    follows_arrival(between.items(), @by_number.items(), weight)
  }
}

pub fn Groups.release_spare_memory(edit self, number: GroupNumber) {
  claim @size == old @size and @total == old @total
  claim if (old self).is_valid() { @is_valid() }
  claim every place: Place { identical(@at(place), (old self).at(place)) }

  @by_number.own(number).release_spare_memory()
  proof @by_number.follows_edit(old @by_number, number)
}

// As in `swap_remove`, the caller gives the weight that the member has.
pub inline fn Groups.set_weight(
  edit self,
  place: Place,
  previous: Weight,
  weight: Weight,
  slot: Size,
) {
  require group_of(weight) == place.group
  claim @total.value() == old @total.value() + weight - previous
  claim if (old self).is_valid() and (old self).weighs(place, previous) { @is_valid() }
  claim (old self).at(place) is some(was)
    and @at(place) is some(now)
    and now.has(was.key, weight, slot)
  claim @differs_only_at(old self, place)

  edit group = @by_number.own(place.group)
  change = weight - previous
  group.members[place.position].word = pack(weight, slot)
  group.total.add(change)
  @total.add(change)
  proof @by_number.follows_edit(old @by_number, place.group)
}

pub fn Groups.set_slot(edit self, place: Place, slot: Size) {
  claim if (old self).is_valid() { @is_valid() }
  claim (old self).at(place) is some(was)
    and @at(place) is some(now)
    and now.has(was.key, was.weight(), slot)
  claim @differs_only_at(old self, place)

  edit member = @by_number.own(place.group).members[place.position]
  member.word = pack(member.weight(), slot)
  proof @by_number.follows_edit(old @by_number, place.group)
}

// Swaps a member with the one at another position in its group.
pub fn Groups.swap(edit self, place: Place, position: Position) {
  claim if (old self).is_valid() { @is_valid() }
  claim @is_swap_of(old self, place, Place { group: place.group, position })

  @by_number.own(place.group).members.swap(place.position, position)
  proof @by_number.follows_edit(old @by_number, place.group)
}
