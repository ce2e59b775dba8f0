// The words that claims use to say what the groups hold.

part of groups

// This isn't a claim on the type, as it depends on the weights that callers say members have.
pub spec fn Groups.is_valid(self) -> Bool {
  opaque

  @has_exact_totals() and every group in @by_number { group.members.size <= position_count }
}

spec fn Groups.has_exact_totals(self) -> Bool {
  every group in @by_number {
    group.total.value() == group.members.sum(member => member.weight())
  }
}

pub spec fn Groups.at(self, place: Place) -> Member<K>? {
  opaque

  @by_number[place.group].members.get(place.position)
}

pub spec fn Groups.last_place(self, group: GroupNumber) -> Place {
  opaque

  claim result.group == group

  Place { group, position: Position.of(@by_number[group].members.size - 1) else 0 }
}

pub spec fn Groups.weighs(self, place: Place, weight: Int) -> Bool {
  @at(place) is some(member) and member.weight() == weight
}

pub spec fn Groups.has_key_at(self, place: Place, key: K) -> Bool {
  @at(place) is some(member) and identical(member.key, key)
}

pub spec fn Groups.lacks(self, key: K) -> Bool {
  every place: Place { not @has_key_at(place, key) }
}

pub spec fn Groups.has_distinct_keys(self) -> Bool {
  opaque

  every a: Place {
    every b: Place {
      if @at(a) is some(member) and @has_key_at(b, member.key) { a == b }
    }
  }
}

// Each place has the same key and weight in both, though perhaps not the same slot.
pub spec fn Groups.has_same_members(self, was: Groups<K>) -> Bool {
  @size == was.size
    and (every n in 0..group_count { @by_number[n].members.size == was.by_number[n].members.size })
    and every place: Place {
      if was.at(place) is some(member) {
        @has_key_at(place, member.key) and @weighs(place, member.weight())
      } else {
        @at(place) is none
      }
    }
}

pub spec fn Groups.differs_only_at(self, was: Groups<K>, place: Place) -> Bool {
  every other: Place { other == place or identical(@at(other), was.at(other)) }
}

pub proof fn Groups.is_in_its_group(self, place: Place) {
  claim if @at(place) is some(member) { group_of(member.weight()) == place.group }
}

// Returns what a place will hold once the member at `removed` has left.
pub spec fn Groups.at_after_removal(self, removed: Place, place: Place) -> Member<K>? {
  last = @last_place(removed.group)
  if place == last { return none }
  if place == removed { @at(last) } else { @at(place) }
}

spec fn Groups.layout(self) -> [List<Member<K>>] { @by_number.map(group => group.members) }

// Putting back the members that a sample has taken out would give the groups that it began with.
spec fn Groups.can_restore(self, was: Groups<K>, removed: [(Place, Member<K>)]) -> Bool {
  identical(restored(@layout(), removed), was.layout())
    and (every (place, member) in removed { group_of(member.weight()) == place.group })
    and if was.has_exact_totals() { @has_exact_totals() }
}

spec fn restored<K: Owned + Copy>(
  layout: [List<Member<K>>],
  removed: [(Place, Member<K>)],
) -> [List<Member<K>>] {
  decreases removed.size

  (place, member) = removed.last() else return layout
  restored(with_member(layout, place, member), removed[..removed.size - 1])
}

// Puts a member at a place, and moves the one that was there to the end of the group.
spec fn with_member<K: Owned + Copy>(
  layout: [List<Member<K>>],
  place: Place,
  member: Member<K>,
) -> [List<Member<K>>] {
  opaque

  members = layout.get(place.group) else return layout
  displaced =
    members.get(place.position) else return layout.with_item_at(place.group, members + [member])
  layout.with_item_at(place.group, members.with_item_at(place.position, member) + [displaced])
}
