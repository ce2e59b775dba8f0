// Keeps members in dense arrays, one for each power of two of weight, along with their totals.
// Members are known only by their places here, and finding one by its key is the index's job.

part proofs/groups

import random { Rng }
import ./packed { Packed }
import ./places { GroupNumber, Place, Position, Weight, group_count, group_of, position_count }
import ./sparse { SparseArray }
import ./total { Total, zero_total }

// A group this small keeps its memory, so that a few keys coming and going don't allocate.
const small_group = 64

// This is too large for a member to keep.
const unknown_slot = 1 << 32

// `word` has the weight and the slot of the hash index that points at this member, or just the
// weight if those don't fit.
pub type Member<K: Owned> { pub readonly key: K, word: Packed }

pub inline fn Member.new(take key: K, weight: Weight, slot: Size) -> Member<K> {
  Member { key, word: pack(weight, slot) }
}

pub inline fn Member.weight(self) -> Weight { weight_in(@word) }

pub fn Member.slot(self) -> Size? {
  if @word.is_pair() { @word.second() } else { none }
}

pub spec fn Member.has(self, key: K, weight: Int, slot: Int) -> Bool {
  identical(@key, key) and @weight() == weight and (@slot() is none or @slot() == slot)
}

inline fn pack(weight: Weight, slot: Size) -> Packed {
  claim weight_in(result) == weight
  claim if result.is_pair() { result.second() == slot }

  Packed.of_pair(weight, slot) else Packed.of_single(weight)
}

inline fn weight_in(word: Packed) -> Weight {
  if not word.is_pair() { return word.single() }
  word.first()
}

pub type Group<K: Owned> {
  pub readonly total: Total,
  pub readonly members: List<Member<K>>,

  // The most members that it has had since it last released its spare memory.
  peak: Size,
}

inline fn Group.push(edit self, take key: K, weight: Weight, slot: Size) {
  claim if (old self).has_exact_total() { @has_exact_total() }

  @total.add(weight)
  @members.push(Member.new(key, weight, slot))
  if @members.size > @peak { @peak = @members.size }
}

inline fn Group.swap_remove(edit self, position: Position, weight: Weight) -> K {
  claim if (old self).has_exact_total() and (old @members).get(position)?.weight() == weight {
    @has_exact_total()
  }

  @total.add(-weight)
  last = @members.pop() else panic("the index points into an empty group")
  if position == @members.size { last.key } else { replace(edit @members[position], last).key }
}

// Shrinks the array once three quarters of its members have left. Otherwise weights that drift
// would leave a full-sized array behind in every group that they passed through.
fn Group.release_spare_memory(edit self) {
  // A large array is never left with less than a quarter of its peak.
  claim @peak <= small_group or @members.size >= @peak / 4

  // It only acts once three members have left for each one that it has to copy.
  claim if @peak != old @peak { old @peak - @members.size >= 3 * @members.size }

  claim if (old self).has_exact_total() { @has_exact_total() }

  if @peak > small_group and @members.size < @peak / 4 {
    @members.shrink_to_fit()
    @peak = @members.size
  }
}

pub type Groups<K: Owned + Copy> {
  pub readonly by_number: SparseArray<Group<K>>,
  pub readonly size: Size,
  pub readonly total: Total,

  // Bit n is set if group n has members.
  pub readonly nonempty: u64,
}
  claim @by_number.blank_item().members.size == 0
  claim @total.value() == @by_number.items().sum(group => group.total.value())
  claim @size == @by_number.items().sum(group => group.members.size)
  claim every number, group in @by_number.items() {
    every member in group.members { member.weight().bit_width() == number }
  }
  claim every number, group in @by_number.items() {
    has_bit(@nonempty, number) == (group.members.size > 0)
  }

pub fn Groups.new() -> Groups<K> {
  claim result.is_valid() and every place: Place { result.at(place) is none }

  by_number = SparseArray.filled(Group<K> { total: zero_total, members: [], peak: 0 })
  Groups { by_number, size: 0, total: zero_total, nonempty: 0 }
}

pub fn Groups.member(self, place: Place) -> read Member<K> {
  claim identical(@at(place), some(result))

  @by_number.get(place.group).members[place.position]
}

// Returns where in its group `push` will put a member of this weight.
pub fn Groups.next_position(self, weight: Weight) -> Position {
  @by_number.get(group_of(weight)).members.size
}

// Returns the member that will fill the gap when one leaves this group.
pub fn Groups.last(self, number: GroupNumber) -> read Member<K> {
  claim if @is_valid() { identical(@at(@last_place(number)), some(result)) }

  members = @by_number.get(number).members
  members[members.size - 1]
}

// Gets a group ready to take members.
inline fn Groups.make_room(edit self, number: GroupNumber) {
  claim @holds_the_same_as(old self)

  if not @by_number.is_in_use(number) { @start_using(number) }
}

// A group takes over the memory of an empty one if it can. Otherwise a small map would grow with
// every group that its weights passed through.
fn Groups.start_using(edit self, number: GroupNumber) {
  require not @by_number.is_in_use(number)
  claim @holds_the_same_as(old self)

  prove @by_number.get(number).members.size == 0
  idle = @by_number.used & ~@nonempty
  if idle == 0 {
    @by_number.start_using(number)
  } else {
    donor = idle.bit_width() - 1
    prove has_bit(idle, donor)
    prove not has_bit(@nonempty, donor)
    prove @by_number.items()[donor].members.size == 0
    @by_number.hand_over(donor, number)
    prove every n in 0..group_count {
      identical(@by_number.items()[n].members, (old @by_number).items()[n].members)
    }
  }
}

pub fn Groups.push(edit self, take key: K, weight: Weight, slot: Size) {
  spec position = (old @by_number).items()[group_of(weight)].members.size

  claim @size == old @size + 1 and @total.value() == old @total.value() + weight
  claim if (old self).has_exact_totals() { @has_exact_totals() }
  claim identical(@layout(), (old self).layout_after_push(Member.new(key, weight, slot)))
  claim if (old self).is_valid() and position < position_count {
    added = @last_place(group_of(weight))
    @is_valid()
      and added.position == position
      and (old self).at(added) is none
      and @at(added) is some(member)
      and member.has(key, weight, slot)
      and every other: Place {
        other == added or identical(@at(other), (old self).at(other))
      }
  }

  @make_room(group_of(weight))
  spec ready = @by_number
  @size += 1
  @total.add(weight)
  @nonempty |= u64(1) << group_of(weight)
  @by_number.own(group_of(weight)).push(key, weight, slot)
  proof @by_number.follows_edit(ready, group_of(weight))
}

// Removes a member, moves the last one of its group into its place, and returns its key. The
// caller gives its weight, since reading that here would wait for a cache miss.
pub fn Groups.swap_remove(edit self, place: Place, weight: Weight) -> K {
  claim @size == old @size - 1 and @total.value() == old @total.value() - weight
  claim (old self).at(place) is some(member) and identical(result, member.key)
  claim if (old self).is_valid() and (old self).weighs(place, weight) {
    @is_valid() and every other: Place {
      identical(@at(other), (old self).at_after_removal(place, other))
    }
  }

  @size -= 1
  @total.add(-weight)
  edit group = @by_number.own(place.group)
  key = group.swap_remove(place.position, weight)
  if group.members.is_empty() { @nonempty &= ~(u64(1) << place.group) }
  proof @by_number.follows_edit(old @by_number, place.group)
  key
}

// Moves a member to the group for its new weight. It's `swap_remove`, `release_spare_memory` and
// `push` in fewer instructions, which lets the processor reach the caller's next lookup sooner.
// Given a `copy_of_key`, it never reads the old member, which saves a cache miss.
pub inline fn Groups.move(
  edit self,
  place: Place,
  previous: Weight,
  weight: Weight,
  slot: Size,
  take copy_of_key: K?,
) {
  spec position = (old @by_number).items()[group_of(weight)].members.size
  spec is_sound = (old self).is_valid()
    and (old self).weighs(place, previous)
    and group_of(weight) != place.group
    and position < position_count

  claim @size == old @size and @total.value() == old @total.value() + weight - previous
  claim if is_sound { @is_valid() }
  claim if is_sound and (old self).at(place) is some(moved) {
    added = @last_place(group_of(weight))
    added.position == position
      and (old self).at(added) is none
      and @at(added) is some(member)
      and member.has(copy_of_key else moved.key, weight, slot)
      and every other: Place {
        other == added or identical(@at(other), (old self).at_after_removal(place, other))
      }
  }

  @make_room(group_of(weight))
  spec ready = self
  prove if is_sound { ready.is_valid() and ready.weighs(place, previous) }
  prove ready.last_place(place.group) == (old self).last_place(place.group)
  edit group = @by_number.own(place.group)
  prove identical(group, ready.by_number.items()[place.group])
  stored = group.swap_remove(place.position, previous)
  key = (take copy_of_key) else stored
  if group.members.size <= group.peak / 4 {
    if group.members.is_empty() { @nonempty &= ~(u64(1) << place.group) }
    group.release_spare_memory()
  }

  prove if is_sound { group.has_exact_total() }
  proof @by_number.follows_edit(ready.by_number, place.group)
  spec between = @by_number
  prove between.items().sum(each => each.total.value()) == ready.total.value() - previous
  prove if is_sound { are_valid(between.items()) }
  prove if is_sound { ready.removal_leaves(place, between.items()) }
  prove if is_sound { (old self).removal_leaves(place, between.items()) }
  prove if is_sound { between.items()[group_of(weight)].members.size == position }

  @total.add(weight - previous)
  @nonempty |= u64(1) << group_of(weight)
  @by_number.own(group_of(weight)).push(key, weight, slot)
  proof @by_number.follows_edit(between, group_of(weight))
  prove if is_sound { @by_number.get(group_of(weight)).has_exact_total() }
  prove if is_sound { are_valid(@by_number.items()) }
}

pub fn Groups.release_spare_memory(edit self, number: GroupNumber) {
  claim @size == old @size and @total == old @total
  claim if (old self).is_valid() { @is_valid() }
  claim every place: Place { identical(@at(place), (old self).at(place)) }

  @by_number.own(number).release_spare_memory()
  proof @by_number.follows_edit(old @by_number, number)
}

// As in `swap_remove`, the caller gives the weight that the member has.
pub inline fn Groups.set_weight(
  edit self,
  place: Place,
  previous: Weight,
  weight: Weight,
  slot: Size,
) {
  require group_of(weight) == place.group
  claim @total.value() == old @total.value() + weight - previous
  claim if (old self).is_valid() and (old self).weighs(place, previous) { @is_valid() }
  claim (old self).at(place) is some(was)
    and @at(place) is some(now)
    and now.has(was.key, weight, slot)
  claim every other: Place {
    other == place or identical(@at(other), (old self).at(other))
  }

  edit group = @by_number.own(place.group)
  change = weight - previous
  group.members[place.position].word = pack(weight, slot)
  group.total.add(change)
  @total.add(change)
  proof @by_number.follows_edit(old @by_number, place.group)
}

pub fn Groups.set_slot(edit self, place: Place, slot: Size) {
  claim if (old self).is_valid() { @is_valid() }
  claim (old self).at(place) is some(was)
    and @at(place) is some(now)
    and now.has(was.key, was.weight(), slot)
  claim every other: Place {
    other == place or identical(@at(other), (old self).at(other))
  }

  edit member = @by_number.own(place.group).members[place.position]
  member.word = pack(member.weight(), slot)
  proof @by_number.follows_edit(old @by_number, place.group)
}

// Swaps a member with the one at another position in its group.
pub fn Groups.swap(edit self, place: Place, position: Position) {
  claim if (old self).is_valid() { @is_valid() }
  claim @is_swap_of(old self, place, Place { group: place.group, position })

  @by_number.own(place.group).members.swap(place.position, position)
  proof @by_number.follows_edit(old @by_number, place.group)
}

// Picks a member with a chance of exactly its weight over the total, or none if that total is zero.
pub inline fn Groups.draw(self, edit rng: Rng) -> Place? {
  claim (result is none) == (@total.value() == 0)
  claim if result is some(place) { @at(place) is some(member) and member.weight() > 0 }
  claim if result is none and @is_valid() {
    every key: K { not @has_weight(key) }
  }

  if @total == zero_total { return none }
  number = if @total.is_narrow() {
    @narrow_group_holding(rng.below(@total.low))
  } else {
    @draw_wide_group(edit rng)
  }

  @draw_member(edit rng, number)
}

// Draws as if the member at `avoided` had no weight, or returns none if no other member has any.
// Repeating `draw` wouldn't do, since that member may have nearly all of the total.
pub fn Groups.draw_other(self, edit rng: Rng, avoided: Place) -> Place? {
  claim if @is_valid() and result is some(place) {
    place != avoided and @at(place) is some(member) and member.weight() > 0
  }

  claim if @is_valid() and result is none {
    every place: Place { place == avoided or @at(place) is none or @weighs(place, 0) }
  }

  others_total = @total.value() - @member(avoided).weight()
  if others_total == 0 { return none }
  number = @group_holding_without(avoided, ticket_below(edit rng, others_total))

  // If this is the avoided member's group, it has another member of over half that weight. So more
  // than a third of these tries succeed.
  loop {
    place = @draw_member(edit rng, number)
    if place != avoided { return place }
  }
}

// Picks one of a group's members, with a chance of exactly its weight over the group's total.
inline fn Groups.draw_member(self, edit rng: Rng, number: GroupNumber) -> Place {
  members = @by_number.get(number).members

  // Each try accepts its member with a chance of weight / 2^number, which is at least a half.
  loop {
    position = rng.below(members.size)
    bar = rng.next() >> (64 - number)

    // This loads the member for the next try now, so that its cache miss overlaps this one's.
    members.prefetch(likely_next_below(rng, members.size))
    if bar < u64(members[position].weight()) { return Place { group: number, position } }
  }
}

// Draws up to `count` keys without replacement. It removes each member that it draws, and then
// undoes the removals in reverse. Every member ends up where it was, so the index needn't be told.
pub fn Groups.sample(edit self, edit rng: Rng, count: Size) -> List<K> {
  spec is_sound = (old self).is_valid() and (old self).has_distinct_keys()

  claim if (old self).is_valid() { @is_valid() and @has_same_members(old self) }
  claim every place: Place { identical(@at(place), (old self).at(place)) }
  claim result.size <= count
  claim if is_sound {
    (old self).are_drawable(result)
      and (result.size == count or every key: K {
        if (old self).has_weight(key) {
          any drawn in result { identical(drawn, key) }
        }
      })
  }

  var removed = List<(Place, Member<K>)>()
  for done in 0..count {
    // The second loop keeps this true too, until there's nothing left to put back.
    invariant @can_restore(old self, removed)
    invariant removed.size == done
    invariant if is_sound {
      @is_left_after(old self, removed.map(((_, member)) => member.key))
    }

    place = @draw(edit rng) else break
    spec (was, drawn) = (self, removed.map(((_, member)) => member.key))
    removed.push((place, @take_out(place)))
    proof if is_sound {
      @is_left_after_one_more(old self, was, drawn, removed[done].1.key)
    }
  }

  keys = removed.map(((_, member)) => member.key)
  while removed.pop() is some((place, member)) {
    invariant @can_restore(old self, removed)

    @put_back(place, member)
  }

  proof @layout_decides_the_rest(old self)
  keys
}

inline fn Groups.take_out(edit self, place: Place) -> Member<K> {
  spec is_sound = (old self).is_valid() and (old self).has_distinct_keys()

  claim group_of(result.weight()) == place.group and identical((old self).at(place), some(result))
  claim if is_sound {
    @is_valid() and @has_distinct_keys() and @is_change_of(old self, result.key, none)
  }

  claim if (old self).has_exact_totals() { @has_exact_totals() }
  claim identical(with_member(@layout(), place, result), (old self).layout())

  (weight, word) = (@member(place).weight(), @member(place).word)
  key = @swap_remove(place, weight)
  proof if is_sound { @removal_loses_one_key(old self, place, key) }
  Member { key, word }
}

// Undoes the latest `take_out`.
fn Groups.put_back(edit self, place: Place, take member: Member<K>) {
  claim if (old self).has_exact_totals() { @has_exact_totals() }
  claim if group_of(member.weight()) == place.group {
    identical(@layout(), with_member((old self).layout(), place, member))
  }

  (weight, slot) = (member.weight(), member.slot() else unknown_slot)
  prove pack(weight, slot) == member.word
  @push(member.key, weight, slot)
  spec pushed = @by_number
  prove identical(@layout(), (old self).layout_after_push(old member))
  edit members = @by_number.own(place.group).members
  members.swap(place.position, members.size - 1)
  proof @by_number.follows_edit(pushed, place.group)
  prove if (old self).has_exact_totals() { @by_number.get(place.group).has_exact_total() }
}

fn Groups.draw_wide_group(self, edit rng: Rng) -> GroupNumber {
  @group_holding(ticket_below(edit rng, @total.value()))
}

// Each group holds as many tickets as its total. The heaviest come first, as they usually hold
// most.
inline fn Groups.group_holding(self, ticket: i128) -> GroupNumber {
  claim if @is_valid() and ticket >= 0 { @holds_ticket(result, ticket) }

  var number = @heaviest_group(), rest = ticket
  while rest >= @by_number.get(number).total.value() {
    invariant if @is_valid() and ticket >= 0 {
      rest >= 0 and rest + @tickets_above(number) == ticket
    }

    rest -= @by_number.get(number).total.value()
    number -= 1
  }

  number
}

// This is `group_holding` once the member at `avoided` has given up its tickets, which are taken to
// be the first of its group's.
fn Groups.group_holding_without(self, avoided: Place, ticket: i128) -> GroupNumber {
  claim if @is_valid() and ticket >= 0 { @holds_ticket_without(avoided, result, ticket) }

  (number, skipped) = (@group_holding(ticket), @member(avoided).weight())
  proof if @is_valid() { @tickets_are_in_order() }
  if number > avoided.group { number } else { @group_holding(ticket + skipped) }
}

// This is `group_holding` in 64 bits, for when the total is narrow.
inline fn Groups.narrow_group_holding(self, ticket: Int) -> GroupNumber {
  spec is_sound = @is_valid() and @total.is_narrow() and ticket >= 0

  claim if is_sound { @holds_ticket(result, ticket) }

  proof if is_sound { @each_total_is_narrow() }
  var number = @heaviest_group(), rest = ticket
  while rest >= @by_number.get(number).total.low {
    invariant if is_sound { rest >= 0 and rest + @tickets_above(number) == ticket }

    rest -= @by_number.get(number).total.low
    number -= 1
  }

  number
}

// Returns the last group that has members, or -1 if none does.
pub inline fn Groups.heaviest_group(self) -> Int {
  claim if @is_valid() { @tickets_above(result) == 0 }

  number = @nonempty.bit_width() - 1
  prove every group in @by_number.items()[number + 1..] { group.members.size == 0 }
  number
}

// Guesses the next `rng.below(size)`. It's almost always right, and is only used for a prefetch.
inline fn likely_next_below(rng: Rng, size: Size) -> Int {
  var ahead = copy rng
  Int(ahead.next().mul_high(u64(size)))
}

// Returns a number from 0 to `total - 1`, each equally likely.
fn ticket_below(edit rng: Rng, total: i128) -> i128 {
  claim 0 <= result < total

  if Int.of(total) is some(narrow) { return rng.below(narrow) }

  // At least half of these tries are in range.
  blocks = Int(total >> 63) + 1
  loop {
    ticket = (i128(rng.below(blocks)) << 63) + (rng.next() >> 1)
    if ticket < total { return ticket }
  }
}
