// Defines the words that claims use for what the groups hold, and has the lemmas about them.

part of groups

// This isn't a claim on the type, as it depends on the weights that callers say members have.
pub spec fn Groups.is_valid(self) -> Bool {
  opaque

  @has_exact_totals() and every group in @by_number.items() { group.members.size <= position_count }
}

spec fn Groups.has_exact_totals(self) -> Bool {
  every group in @by_number.items() { group.has_exact_total() }
}

// This is `is_valid` for groups that are partway through a change.
spec fn are_valid<K: Owned + Copy>(all: [Group<K>]) -> Bool {
  every group in all {
    group.has_exact_total() and group.members.size <= position_count
  }
}

// This is the claim on Groups that each member is in the group for its weight, for the same use.
spec fn are_grouped_by_weight<K: Owned + Copy>(all: [Group<K>]) -> Bool {
  every number, group in all {
    every member in group.members { member.weight().bit_width() == number }
  }
}

pub spec fn Group.has_exact_total(self) -> Bool {
  @total.value() == @members.sum(member => member.weight())
}

pub spec fn Groups.size_below(self, number: Int) -> Int {
  require 0 <= number <= group_count

  @by_number.items()[..number].sum(group => group.members.size)
}

pub spec fn Groups.at(self, place: Place) -> Member<K>? {
  opaque

  @by_number.items()[place.group].members.get(place.position)
}

pub spec fn Groups.last_place(self, group: GroupNumber) -> Place {
  opaque

  claim result.group == group

  Place { group, position: Position.of(@by_number.items()[group].members.size - 1) else 0 }
}

pub spec fn Groups.weighs(self, place: Place, weight: Int) -> Bool {
  @at(place) is some(member) and member.weight() == weight
}

pub spec fn Groups.has_key_at(self, place: Place, key: K) -> Bool {
  @at(place) is some(member) and identical(member.key, key)
}

pub spec fn Groups.lacks(self, key: K) -> Bool {
  every place: Place { not @has_key_at(place, key) }
}

pub spec fn Groups.place_of(self, key: K) -> Place? {
  opaque

  claim if result is some(place) { @has_key_at(place, key) }
  claim if result is none and @is_valid() { @lacks(key) }

  group = try @by_number.items()
    .find_where(each => each.members.any(member => identical(member.key, key)))
  position = try @by_number.items()[group].members.find_where(member => identical(member.key, key))
  Place { group, position: try Position.of(position) }
}

// Searches all of the members, without the index.
pub spec fn Groups.weight_of(self, key: K) -> Int? {
  opaque

  claim result
    == if @place_of(key) is some(place) and @at(place) is some(member) {
      some(member.weight())
    } else {
      none
    }

  claim if @is_valid() and @has_distinct_keys() {
    every place: Place {
      if @has_key_at(place, key) { result is some(weight) and @weighs(place, weight) }
    }
  }

  (try @at(try @place_of(key))).weight()
}

pub spec fn Groups.has_weight(self, key: K) -> Bool {
  @weight_of(key) is some(weight) and weight > 0
}

pub spec fn Groups.has_same_weights(self, was: Groups<K>) -> Bool {
  @size == was.size
    and @total.value() == was.total.value()
    and every key: K { @weight_of(key) == was.weight_of(key) }
}

pub proof fn Groups.same_members_weigh_the_same(self, was: Groups<K>) {
  require @is_valid(),
    @has_distinct_keys(),
    was.is_valid(),
    was.has_distinct_keys(),
    @has_same_members(was)
  claim @has_same_weights(was)
}

pub spec fn Groups.has_distinct_keys(self) -> Bool {
  opaque

  every a: Place {
    every b: Place {
      if @at(a) is some(member) and @has_key_at(b, member.key) { a == b }
    }
  }
}

// Each place has the same key and weight in both, though perhaps not the same slot.
pub spec fn Groups.has_same_members(self, was: Groups<K>) -> Bool {
  @size == was.size
    and @total.value() == was.total.value()
    and (every n in 0..group_count {
      @by_number.items()[n].members.size == was.by_number.items()[n].members.size
    })
    and every place: Place {
      if was.at(place) is some(member) {
        @has_key_at(place, member.key) and @weighs(place, member.weight())
      } else {
        @at(place) is none
      }
    }
}

pub spec fn Groups.differs_only_at(self, was: Groups<K>, place: Place) -> Bool {
  every other: Place { other == place or identical(@at(other), was.at(other)) }
}

pub proof fn Groups.is_in_its_group(self, place: Place) {
  claim if @at(place) is some(member) { group_of(member.weight()) == place.group }
}

// Returns what a place will hold once the member at `removed` has left.
pub spec fn Groups.at_after_removal(self, removed: Place, place: Place) -> Member<K>? {
  last = @last_place(removed.group)
  if place == last { return none }
  if place == removed { @at(last) } else { @at(place) }
}

// These are the groups that are left once the member at `removed` has gone.
spec fn Groups.removal_leaves(self, removed: Place, left: [Group<K>]) -> Bool {
  left.size == group_count and every place: Place {
    identical(left[place.group].members.get(place.position), @at_after_removal(removed, place))
  }
}

// The first half of a move. These groups hold the same as `start`, and `left` is what they become
// once the member at `removed` has been swapped out.
proof fn Groups.follows_departure(
  self,
  start: Groups<K>,
  left: [Group<K>],
  removed: Place,
  weight: Weight,
) {
  spec (was, now) = (@by_number.items()[removed.group], left[removed.group])

  require @holds_the_same_as(start), left.size == group_count
  require identical(left, @by_number.items().with_item_at(removed.group, now))
  require now.total.value() == was.total.value() - weight
  require removed.position < was.members.size, now.members.size == was.members.size - 1
  require every position, member in now.members {
    identical(
      member,
      was.members[if position == removed.position { now.members.size } else { position }],
    )
  }

  require if was.has_exact_total() and was.members[removed.position].weight() == weight {
    now.has_exact_total()
  }

  claim left.sum(group => group.total.value()) == @total.value() - weight
  claim left.sum(group => group.members.size) == @size - 1
  claim are_grouped_by_weight(left)
  claim every number in 0..group_count {
    number == removed.group
      or left[number].members.size == start.by_number.items()[number].members.size
  }

  claim if start.is_valid() and start.weighs(removed, weight) {
    are_valid(left) and start.removal_leaves(removed, left)
  }

  prove @last_place(removed.group) == start.last_place(removed.group)
  prove if start.is_valid() { @is_valid() and @removal_leaves(removed, left) }
}

// The second half of a move, in which one group gains a member of this weight.
proof fn follows_arrival<K: Owned + Copy>(was: [Group<K>], now: [Group<K>], weight: Weight) {
  spec number = group_of(weight)

  require was.size == group_count, now.size == group_count, are_grouped_by_weight(was)
  require identical(now, was.with_item_at(number, now[number]))
  require now[number].members.last() is some(member)
    and member.weight() == weight
    and identical(now[number].members, was[number].members + [member])
  require if was[number].has_exact_total() { now[number].has_exact_total() }

  claim are_grouped_by_weight(now)
  claim if are_valid(was) and was[number].members.size < position_count { are_valid(now) }
}

pub proof fn Groups.removal_loses_one_key(self, was: Groups<K>, removed: Place, key: K) {
  require @is_valid(), was.is_valid(), was.has_distinct_keys(), was.has_key_at(removed, key)
  require every place: Place { identical(@at(place), was.at_after_removal(removed, place)) }
  claim @has_distinct_keys(), @has_weights_after(was, key, none)
}

// Returns a member's key and weight. Its slot is left out, since no answer depends on that.
pub spec fn Groups.occupant(self, place: Place) -> (K, Int)? {
  member = try @at(place)
  (member.key, member.weight())
}

// Returns what a place will hold once this key has this weight, or is gone if that's none.
pub spec fn Groups.occupant_after(self, key: K, weight: Weight?, place: Place) -> (K, Int)? {
  from = @place_of(key)
  if weight is some(given) and group_of(given) == place.group {
    position = if from is some(stays) and stays.group == place.group {
      stays.position
    } else {
      @by_number.items()[place.group].members.size
    }

    return if place.position == position { some((key, given)) } else { @occupant(place) }
  }

  if from is some(left) {
    if place == @last_place(left.group) { return none }
    if place == left { return @occupant(@last_place(left.group)) }
  }

  @occupant(place)
}

// Giving `key` this weight in `was`, or removing it if that's none, would give these groups. The
// three functions below each say one part of that.
pub spec fn Groups.is_result_of(self, was: Groups<K>, key: K, weight: Weight?) -> Bool {
  @has_weights_after(was, key, weight)
    and @has_totals_after(was, key, weight)
    and @has_places_after(was, key, weight)
}

// This key now has this weight, or is gone if that's none, and every other key is as it was.
pub spec fn Groups.has_weights_after(self, was: Groups<K>, key: K, weight: Int?) -> Bool {
  every other: K {
    @weight_of(other) == if identical(other, key) { weight } else { was.weight_of(other) }
  }
}

// The size and the total have changed by just as much as that key did.
pub spec fn Groups.has_totals_after(self, was: Groups<K>, key: K, weight: Weight?) -> Bool {
  previous = was.weight_of(key)
  @size == was.size + Int(weight is not none) - Int(previous is not none)
    and @total.value() == was.total.value() + (weight else 0) - (previous else 0)
}

// Every member is at the position where that change leaves it.
pub spec fn Groups.has_places_after(self, was: Groups<K>, key: K, weight: Weight?) -> Bool {
  opaque

  every place: Place {
    identical(@occupant(place), was.occupant_after(key, weight, place))
  }
}

// The slots that members keep make no difference to `is_result_of`, on either side.
pub proof fn Groups.is_result_too(
  self,
  was: Groups<K>,
  like: Groups<K>,
  was_like: Groups<K>,
  key: K,
  weight: Weight?,
) {
  require @is_well_formed(), was.is_well_formed(), like.is_well_formed(), was_like.is_well_formed()
  require @has_same_members(like), was_like.has_same_members(was)
  require like.is_result_of(was_like, key, weight)
  claim @is_result_of(was, key, weight)

  @same_members_weigh_the_same(like)
  was_like.same_members_weigh_the_same(was)
  prove was.place_of(key) == was_like.place_of(key)
  prove every place: Place { identical(@occupant(place), like.occupant(place)) }
  prove every place: Place { identical(was.occupant(place), was_like.occupant(place)) }
  prove every group: GroupNumber { was.last_place(group) == was_like.last_place(group) }
}

pub spec fn swapped(place: Place, a: Place, b: Place) -> Place {
  if place == a { b } else if place == b { a } else { place }
}

pub spec fn Groups.is_swap_of(self, was: Groups<K>, a: Place, b: Place) -> Bool {
  every place: Place { identical(@at(place), was.at(swapped(place, a, b))) }
}

pub spec fn Groups.is_well_formed(self) -> Bool { @is_valid() and @has_distinct_keys() }

pub proof fn Groups.occupants_decide_the_rest(self, was: Groups<K>) {
  require @is_valid(), was.is_valid(), @size == was.size, @total.value() == was.total.value()
  require every place: Place { identical(@occupant(place), was.occupant(place)) }
  claim @has_same_members(was)

  prove every n in 0..group_count {
    @by_number.items()[n].members.size == was.by_number.items()[n].members.size
  } by {
    @has_size(n, was.by_number.items()[n].members.size)
  }
}

proof fn Groups.has_size(self, group: GroupNumber, size: Int) {
  require @is_valid(), 0 <= size <= position_count
  require every position: Position {
    (@occupant(Place { group, position }) is none) == (position >= size)
  }

  claim @by_number.items()[group].members.size == size
}

// Removing a key that has just been added leaves every member where it was at the start.
pub proof fn Groups.removal_undoes_addition(
  self,
  changed: Groups<K>,
  start: Groups<K>,
  key: K,
  weight: Weight?,
) {
  require @is_well_formed(),
    changed.is_well_formed(),
    start.is_well_formed(),
    start.place_of(key) is none
  require changed.is_result_of(start, key, weight), @is_result_of(changed, key, none)
  claim @has_same_members(start)

  if weight is some(given) {
    prove changed.place_of(key) is some(added)
      and identical(changed.occupant(added), start.occupant_after(key, weight, added))
    prove changed.place_of(key) is some(added)
      and added.group == group_of(given)
      and added.position == start.by_number.items()[added.group].members.size
    changed.has_size(group_of(given), start.by_number.items()[group_of(given)].members.size + 1)
    prove changed.place_of(key) == changed.last_place(group_of(given))
  }

  @occupants_decide_the_rest(start)
}

// Setting a key's weight back leaves every member where it was at the start, but for one swap.
pub proof fn Groups.is_one_swap_from_start(
  self,
  changed: Groups<K>,
  start: Groups<K>,
  key: K,
  weight: Weight?,
  previous: Weight,
  home: Place,
  back: Place,
) {
  require @is_well_formed(), changed.is_well_formed(), start.is_well_formed()
  require start.place_of(key) == home, start.weighs(home, previous), @place_of(key) == back
  require changed.is_result_of(start, key, weight), @is_result_of(changed, key, previous)
  claim back.group == home.group
  claim every place: Place {
    identical(@occupant(swapped(place, back, home)), start.occupant(place))
  }

  start.is_in_its_group(home)
  @is_in_its_group(back)
  if weight is some(given) and group_of(given) == home.group {
    prove identical(changed.occupant(home), some((key, given)))
  } else {
    if weight is some(given) {
      prove changed.place_of(key) is some(added)
        and identical(changed.occupant(added), start.occupant_after(key, weight, added))
      prove changed.place_of(key) is some(added)
        and added.group == group_of(given)
        and added.position == start.by_number.items()[added.group].members.size
      changed.has_size(group_of(given), start.by_number.items()[group_of(given)].members.size + 1)
      prove changed.place_of(key) == changed.last_place(group_of(given))
    }

    changed.has_size(home.group, start.by_number.items()[home.group].members.size - 1)
    prove identical(@occupant(start.last_place(home.group)), some((key, previous)))
    prove back == start.last_place(home.group)
  }
}

spec fn Groups.layout(self) -> [List<Member<K>>] { @by_number.items().map(group => group.members) }

spec fn Groups.layout_after_push(self, member: Member<K>) -> [List<Member<K>>] {
  number = group_of(member.weight())
  @layout().with_item_at(number, @layout()[number] + [member])
}

// Nothing differs but where the groups are stored.
spec fn Groups.holds_the_same_as(self, was: Groups<K>) -> Bool {
  @size == was.size
    and @total == was.total
    and identical(@layout(), was.layout())
    and (every place: Place { identical(@at(place), was.at(place)) })
    and (if was.has_exact_totals() { @has_exact_totals() })
    and if was.is_valid() { @is_valid() }
}
