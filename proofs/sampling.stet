// Says what's left partway through a sample, and why putting its members back restores the groups.

part of groups

// These keys all differ, and each has a weight above zero.
pub spec fn Groups.are_drawable(self, keys: [K]) -> Bool {
  every i in 0..keys.size {
    @has_weight(keys[i]) and every j in 0..i { not identical(keys[i], keys[j]) }
  }
}

// Partway through a sample, the groups have lost just the keys that it has drawn.
spec fn Groups.is_left_after(self, start: Groups<K>, drawn: [K]) -> Bool {
  opaque

  @is_valid()
    and @has_distinct_keys()
    and start.are_drawable(drawn)
    and (every key in drawn { @weight_of(key) is none })
    and every key: K {
      @weight_of(key) == start.weight_of(key) or any other in drawn { identical(other, key) }
    }
}

proof fn Groups.is_left_after_one_more(self, start: Groups<K>, was: Groups<K>, drawn: [K], key: K) {
  require was.is_left_after(start, drawn), was.has_weight(key)
  require @is_valid(), @has_distinct_keys(), @has_weights_after(was, key, none)
  claim @is_left_after(start, drawn + [key])
}

proof fn Groups.layout_decides_the_rest(self, was: Groups<K>) {
  require identical(@layout(), was.layout())
  claim every place: Place { identical(@at(place), was.at(place)) }
  claim if was.is_valid() and @has_exact_totals() { @is_valid() and @has_same_members(was) }
}

// Putting back the members that a sample has taken out would give the groups that it began with.
spec fn Groups.can_restore(self, was: Groups<K>, removed: [(Place, Member<K>)]) -> Bool {
  identical(restored(@layout(), removed), was.layout())
    and (every (place, member) in removed { group_of(member.weight()) == place.group })
    and if was.has_exact_totals() { @has_exact_totals() }
}

spec fn restored<K: Owned + Copy>(
  layout: [List<Member<K>>],
  removed: [(Place, Member<K>)],
) -> [List<Member<K>>] {
  decreases removed.size

  (place, member) = removed.last() else return layout
  restored(with_member(layout, place, member), removed[..removed.size - 1])
}

// Puts a member at a place, and moves the one that was there to the end of the group.
spec fn with_member<K: Owned + Copy>(
  layout: [List<Member<K>>],
  place: Place,
  member: Member<K>,
) -> [List<Member<K>>] {
  opaque

  members = layout.get(place.group) else return layout
  displaced =
    members.get(place.position) else return layout.with_item_at(place.group, members + [member])
  layout.with_item_at(place.group, members.with_item_at(place.position, member) + [displaced])
}
