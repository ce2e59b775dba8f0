// Says what it means for the index and the groups to agree, and why each kind of change keeps that.

part of storage

const no_gap = -1

// A gap is a slot whose entry is left over from a removal, and is about to be overwritten.
spec fn Storage.is_valid_but_for(self, gap: Int) -> Bool {
  @groups.is_valid()
    and @groups.has_distinct_keys()
    and @index.is_valid()
    and @entries_match_members(gap)
    and @entries_are_distinct(gap)
    and @members_have_entries(gap)
}

spec fn Storage.entries_match_members(self, gap: Int) -> Bool {
  opaque

  every slot: Size {
    if slot != gap and @index.entry(slot) is some(entry) {
      @groups.at(entry.place) is some(member)
        and is_fingerprint_of(member.key, entry.fingerprint)
        and (entry.weight is none or entry.weight == member.weight())
        and (member.slot() is none or member.slot() == slot)
    }
  }
}

spec fn Storage.entries_are_distinct(self, gap: Int) -> Bool {
  opaque

  every a: Size {
    every b: Size {
      if a != gap
          and b != gap
          and @index.entry(a) is some(first)
          and @index.entry(b) is some(second)
          and first.place == second.place {
        a == b
      }
    }
  }
}

spec fn Storage.members_have_entries(self, gap: Int) -> Bool {
  opaque

  every place: Place { @groups.at(place) is none or @has_entry(place, gap) }
}

spec fn Storage.has_entry(self, place: Place, gap: Int) -> Bool {
  any slot: Size { slot != gap and @points_at(slot, place) }
}

spec fn Storage.slot_of(self, place: Place) -> Size {
  opaque

  claim if @has_entry(place, no_gap) { @points_at(result, place) }

  range_list(0, (1 << 56) + 1).first_where(slot => @points_at(slot, place)) else 0
}

spec fn Storage.points_at(self, slot: Int, place: Place) -> Bool {
  @index.entry(slot) is some(entry) and entry.place == place
}

spec fn Storage.is_slot_of(self, slot: Int, key: K) -> Bool {
  @index.entry(slot) is some(entry) and @groups.has_key_at(entry.place, key)
}

spec fn is_fingerprint_of<K: Key + Hashable + Copy + Owned>(
  key: K,
  fingerprint: K.IndexedAs,
) -> Bool {
  opaque

  fingerprint == key.drawmap_probe().fingerprint
}

spec fn Storage.is_probe_of(
  self,
  group: GroupNumber,
  position: Int,
  probe: Probe<K.IndexedAs>,
) -> Bool {
  0 <= position < position_count
    and @groups.at(Place { group, position }) is some(member)
    and is_fingerprint_of(member.key, probe.fingerprint)
}

// Partway through a rebuild, the index has just the members that come before this place.
spec fn Storage.is_indexed_up_to(self, group: Int, position: Int) -> Bool {
  opaque

  @groups.is_valid()
    and @groups.has_distinct_keys()
    and @index.is_valid()
    and @entries_match_members(no_gap)
    and @entries_are_distinct(no_gap)
    and every place: Place {
      if place.group < group or (place.group == group and place.position < position) {
        @groups.at(place) is none or @has_entry(place, no_gap)
      } else {
        not @has_entry(place, no_gap)
      }
    }
}

proof fn Storage.has_no_entries_when_empty(self) {
  require @is_valid(), @groups.size == 0
  claim every slot: Size { @index.entry(slot) is none }
}

// The last step of each of these lemmas names the slot that now points at each member.
proof fn Storage.follows_addition(self, was: Storage<K>, slot: Size, key: K, weight: Weight) {
  spec added = @groups.last_place(group_of(weight))

  require was.is_valid(), was.groups.lacks(key), @groups.is_valid(), @index.is_valid()
  require was.index.entry(slot) is none, @index.differs_only_at(was.index, slot)
  require @index.entry(slot) is some(entry)
    and is_fingerprint_of(key, entry.fingerprint)
    and entry.describes(weight, added.position)
  require added.position == was.groups.by_number.items()[added.group].members.size
  require was.groups.at(added) is none, @groups.differs_only_at(was.groups, added)
  require @groups.at(added) is some(member) and member.has(key, weight, slot)

  claim @is_valid()
  claim @groups.has_weights_after(was.groups, key, weight)
  claim @groups.has_places_after(was.groups, key, weight)

  prove @points_at(slot, added)
  prove @groups.has_distinct_keys()
  prove @entries_match_members(no_gap)
  prove every place: Place {
    @groups.at(place) is none
      or @points_at(if place == added { slot } else { was.slot_of(place) }, place)
  }
}

proof fn Storage.follows_change(
  self,
  was: Storage<K>,
  key: K,
  slot: Size,
  changed: Place,
  weight: Weight,
) {
  require was.is_valid(), was.points_at(slot, changed), @groups.is_valid(), @index.is_valid()
  require group_of(weight) == changed.group
  require @index.is_update_of(was.index, slot, weight, changed.position)
  require @groups.differs_only_at(was.groups, changed)
  require was.groups.at(changed) is some(previous)
    and @groups.at(changed) is some(member)
    and member.has(previous.key, weight, slot)
  require was.groups.has_key_at(changed, key)
  claim @is_valid()
  claim @groups.has_weights_after(was.groups, key, weight)
  claim @groups.has_places_after(was.groups, key, weight)

  prove @groups.has_distinct_keys()
  prove @entries_match_members(no_gap)
  prove @entries_are_distinct(no_gap)
  prove every place: Place {
    @groups.at(place) is none or @points_at(was.slot_of(place), place)
  }
}

proof fn Storage.follows_removal(self, was: Storage<K>, key: K, gap: Size, removed: Place) {
  spec last = was.groups.last_place(removed.group)

  require was.is_valid(), was.points_at(gap, removed), @groups.is_valid(), @index.is_valid()
  require was.groups.at(last) is some(filler)
    and @index.is_update_of(was.index, was.slot_of(last), filler.weight(), removed.position)
  require every place: Place {
    identical(@groups.at(place), was.groups.at_after_removal(removed, place))
  }

  require was.groups.has_key_at(removed, key)

  claim @is_valid_but_for(gap), @index.entry(gap) is not none
  claim @groups.has_weights_after(was.groups, key, none)
  claim @groups.has_places_after(was.groups, key, none)

  was.groups.is_in_its_group(last)
  prove was.points_at(was.slot_of(last), last)
  prove @points_at(was.slot_of(last), removed)
  prove (was.slot_of(last) == gap) == (last == removed)
  @groups.removal_loses_one_key(was.groups, removed, key)
  prove @entries_match_members(gap)
  prove @entries_are_distinct(gap)
  prove every place: Place {
    slot = was.slot_of(if place == removed { last } else { place })
    @groups.at(place) is none or (slot != gap and @points_at(slot, place))
  }
}

proof fn Storage.follows_move(
  self,
  was: Storage<K>,
  key: K,
  between: Slots<K.IndexedAs>,
  slot: Size,
  removed: Place,
  weight: Weight,
) {
  spec last = was.groups.last_place(removed.group)
  spec added = @groups.last_place(group_of(weight))

  require was.is_valid(), was.points_at(slot, removed), @groups.is_valid(), @index.is_valid()
  require was.groups.at(last) is some(filler)
    and between.is_update_of(was.index, was.slot_of(last), filler.weight(), removed.position)
  require @index.is_update_of(between, slot, weight, added.position)
  require added.position == was.groups.by_number.items()[added.group].members.size
  require was.groups.at(added) is none
  require was.groups.at(removed) is some(moved)
    and @groups.at(added) is some(member)
    and member.has(moved.key, weight, slot)
  require every place: Place {
    place == added or identical(@groups.at(place), was.groups.at_after_removal(removed, place))
  }

  require was.groups.has_key_at(removed, key)

  claim @is_valid()
  claim @groups.has_weights_after(was.groups, key, weight)
  claim @groups.has_places_after(was.groups, key, weight)

  was.groups.is_in_its_group(last)
  prove was.points_at(was.slot_of(last), last)
  prove (was.slot_of(last) == slot) == (last == removed)
  prove @points_at(slot, added)
  prove last == removed or @points_at(was.slot_of(last), removed)
  prove @groups.has_distinct_keys()
  prove @entries_match_members(no_gap)
  prove @entries_are_distinct(no_gap)
  prove every place: Place {
    found = if place == added {
      slot
    } else {
      was.slot_of(if place == removed { last } else { place })
    }

    @groups.at(place) is none or @points_at(found, place)
  }
}

proof fn Storage.follows_swap(
  self,
  was: Storage<K>,
  between: Slots<K.IndexedAs>,
  a: Place,
  b: Place,
) {
  require was.is_valid(), @groups.is_valid(), @index.is_valid(), a.group == b.group
  require was.groups.at(a) is some(first)
    and between.is_update_of(was.index, was.slot_of(a), first.weight(), b.position)
  require was.groups.at(b) is some(second)
    and @index.is_update_of(between, was.slot_of(b), second.weight(), a.position)
  require @groups.is_swap_of(was.groups, a, b)

  claim @is_valid()

  was.groups.is_in_its_group(a)
  was.groups.is_in_its_group(b)
  prove was.points_at(was.slot_of(a), a) and was.points_at(was.slot_of(b), b)
  prove @points_at(was.slot_of(a), b) and @points_at(was.slot_of(b), a)
  prove @groups.has_distinct_keys()
  prove @entries_match_members(no_gap)
  prove @entries_are_distinct(no_gap)
  prove every place: Place {
    @groups.at(place) is none or @points_at(was.slot_of(groups.swapped(place, a, b)), place)
  }
}
