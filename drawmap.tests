// The map's tests are in tests/, with a file for each rule. They see only what a user does, and
// these are their ways of looking inside.

// Works out again, from the members alone, everything that the map keeps beside them.
pub fn expect_sound<K: Key + Hashable + Copy + Owned>(map: DrawMap<K>) {
  var size = 0, total: i128 = 0
  for number in 0..group_count {
    group = map.storage.groups.by_number.get(number)
    limit = i128(1) << number
    for position, member in group.members {
      expect limit / 2 <= member.weight() < limit
      slot = map.storage.find(member.key) else panic("a member can't be found")
      expect member.slot() == if member.weight() < 1 << 31 { some(slot) } else { none }
      expect map.get(member.key) == member.weight()
      expect map.storage.index.place(slot) == Place { group: number, position }
    }

    expect group.total.value() == group.members.sum(member => i128(member.weight()))
    expect (((map.storage.groups.nonempty >> number) & 1) == 0) == group.members.is_empty()
    size += group.members.size
    total += group.total.value()
  }

  expect map.size() == size and map.total() == total
}

// Returns true if this many more keys would fit in the index.
pub fn has_room<K: Key + Hashable + Copy + Owned>(map: DrawMap<K>, more: Size) -> Bool {
  map.storage.index.has_room(more)
}

// Returns true if both have the same members and the same index, slot for slot.
pub fn is_stored_as<K: Key + Hashable + Copy + Owned>(map: DrawMap<K>, other: DrawMap<K>) -> Bool {
  map.storage == other.storage
}
