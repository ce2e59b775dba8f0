// A hash map from keys to weights, which also draws keys at random in proportion to their weights.

pub module

import random { Rng }
import ./groups { Groups }
import ./hashing
import ./journal { Journal }
import ./places { Place, group_count }
import ./storage { Storage }

// Any Int that isn't negative. A key whose weight is zero stays in the map, but is never drawn.
pub type Weight = places.Weight

// What a key's type has to meet. Text and integers do, and so do the tuples, lists, variants,
// `data` records and distinct types that are made of them.
pub trait Hashable = hashing.Hashable

// Has a `key`, its weight `before` a trial and its weight `after` the changes so far. A weight is
// none where the key is absent.
pub type Change<K: Owned> = journal.Change<K>

pub type DrawMap<K: Key + Hashable + Copy + Owned> { storage: Storage<K>, journal: Journal<K> }
  // Each key is stored once, and the index has exactly its place and its weight.
  claim @storage.is_valid()
  // Each group's total is the exact sum of its members' weights.
  claim every group in @storage.groups.by_number.items() { group.has_exact_total() }
  // The journal can take the map back to where each open trial began.
  claim @journal.is_history_of(@storage.groups)

// What `get` returns, for claims to use. It's found among the members, without the index.
pub spec fn DrawMap.weight_of(self, key: K) -> Int? { @storage.groups.weight_of(key) }

pub spec fn DrawMap.has_weight(self, key: K) -> Bool {
  @weight_of(key) is some(weight) and weight > 0
}

// What the map held when each open trial began, oldest first.
internal spec fn DrawMap.beginnings(self) -> [Groups<K>] { @journal.beginnings() }

// Both have the same keys, with the same weights, at the same positions in their groups.
internal spec fn DrawMap.is_arranged_as(self, other: DrawMap<K>) -> Bool {
  @storage.groups.has_same_members(other.storage.groups)
}

// The weight that a key had when the newest trial began, or has now if none is open.
pub spec fn DrawMap.weight_before(self, key: K) -> Int? {
  (@beginnings().last() else @storage.groups).weight_of(key)
}

pub fn DrawMap.new() -> DrawMap<K> {
  claim every key: K { result.weight_of(key) is none }
  claim result.size() == 0 and result.total() == 0 and result.depth() == 0

  DrawMap { storage: Storage.new(), journal: Journal.new() }
}

// Returns the number of keys, including those whose weight is zero.
pub fn DrawMap.size(self) -> Size { @storage.groups.size }

// Returns the exact sum of all the weights.
pub fn DrawMap.total(self) -> i128 { @storage.groups.total.value() }

pub fn DrawMap.has(self, key: K) -> Bool {
  claim result == (@weight_of(key) is not none)

  @storage.find(key) is not none
}

pub inline fn DrawMap.get(self, key: K) -> Weight? {
  claim result == @weight_of(key)

  @storage.get(key)
}

// Adds a key or changes its weight, and returns the weight that it had.
pub inline fn DrawMap.set(edit self, key: K, weight: Weight) -> ignorable Weight? {
  claim result == (old self).weight_of(key) and @weight_of(key) == weight
  claim every other: K {
    other == key or @weight_of(other) == (old self).weight_of(other)
  }

  claim @size() == (old self).size() + Int(result is none)
  claim @total() == (old self).total() + weight - (result else 0)
  claim identical(@beginnings(), (old self).beginnings())

  if @depth() > 0 { return @journal.change(edit @storage, key, weight) }
  @storage.set(key, weight)
}

// Removes a key and returns its weight, or returns none if it isn't there.
pub fn DrawMap.remove(edit self, key: K) -> ignorable Weight? {
  claim result == (old self).weight_of(key) and @weight_of(key) is none
  claim every other: K {
    other == key or @weight_of(other) == (old self).weight_of(other)
  }

  claim @size() == (old self).size() - Int(result is not none)
  claim @total() == (old self).total() - (result else 0)
  claim identical(@beginnings(), (old self).beginnings())

  if @depth() > 0 { return @journal.change(edit @storage, key, none) }
  @storage.remove(key)
}

// Draws a key, with a chance of exactly its weight over the total. It returns none if no key has a
// weight above zero. The result borrows from the map, so copy it to keep it across a change.
pub inline fn DrawMap.draw(self, edit rng: Rng) -> read K? {
  claim (result is none) == (@total() == 0)
  claim if result is some(key) { @has_weight(key) }
  claim if result is none {
    every key: K { not @has_weight(key) }
  }

  @drawn_key(try @storage.groups.draw(edit rng))
}

// Draws a key other than `avoided`, in proportion to the weights of those others. If only `avoided`
// has a weight above zero it returns that, and if no key has, it returns none. Where `draw` would
// give another key, this gives the same one and leaves the generator in the same state.
pub fn DrawMap.draw_avoiding(self, edit rng: Rng, avoided: K) -> read K? {
  from self
  claim (result is none) == (@total() == 0)
  claim if result is some(key) { @has_weight(key) }
  claim if result is none {
    every key: K { not @has_weight(key) }
  }

  claim if result == avoided {
    every key: K { key == avoided or not @has_weight(key) }
  }

  first = try @storage.groups.draw(edit rng)
  if @storage.groups.member(first).key != avoided { return @drawn_key(first) }

  // The avoided key's chance is shared among the others by weight, which keeps their proportions.
  @drawn_key(@storage.groups.draw_other(edit rng, first) else first)
}

inline fn DrawMap.drawn_key(self, place: Place) -> read K {
  member = @storage.groups.member(place)

  // A simulation's next step is usually to change or remove this key.
  if member.slot() is some(slot) { @storage.index.prefetch(slot) }
  member.key
}

// Draws `count` different keys, and returns them in the order drawn. Each draw is in proportion to
// the weights of the keys that are left. If fewer keys have a weight above zero, it returns all of
// those. It needs `edit` only while it works, and leaves the map exactly as it was.
pub fn DrawMap.sample(edit self, edit rng: Rng, count: Size) -> List<K> {
  claim result.all_distinct(key => key)
  claim every key in result { @has_weight(key) }
  claim result.size <= count
  claim if result.size < count {
    every key: K {
      if @has_weight(key) { result.has(key) }
    }
  }

  claim every key: K { @weight_of(key) == (old self).weight_of(key) }
  claim @size() == (old self).size() and @total() == (old self).total()
  claim identical(@journal, old @journal)

  keys = @storage.groups.sample(edit rng, count)
  proof @storage.groups.same_members_weigh_the_same(old @storage.groups)
  proof @journal.is_still_history_of(old @storage.groups, @storage.groups)
  keys
}

// Calls `visit` with each key and its weight, and stops if a call fails. A new map that's given
// them in this order answers every later call as this one does, but has no trial open. In another
// order, a seed may draw differently.
pub fn DrawMap.each<K, E>(self, visit: fn(K, Weight) fails E) fails E {
  for number in 0..group_count {
    for member in @storage.groups.by_number.get(number).members {
      visit(member.key, member.weight())
    }
  }
}

// Makes room in the index for this many more keys, so that adding them won't rebuild it.
pub fn DrawMap.reserve(edit self, more: Size) {
  claim every key: K { @weight_of(key) == (old self).weight_of(key) }
  claim @size() == (old self).size() and @total() == (old self).total()
  claim @storage.index.has_room(more)
  claim identical(@journal, old @journal)

  @storage.reserve(more)
  proof @journal.is_still_history_of(old @storage.groups, @storage.groups)
}

// Returns the number of open trials.
pub fn DrawMap.depth(self) -> Size { @journal.depth() }

// Opens a trial, inside any that are open already. End it with `keep` or `roll_back`.
pub fn DrawMap.begin(edit self) {
  claim identical(@beginnings(), (old self).beginnings() + [@storage.groups])
  claim @depth() == (old self).depth() + 1 and identical(@storage, old @storage)

  @journal.begin(@storage.groups)
}

// Ends the newest trial and leaves its changes in place, or returns false if none is open. Rolling
// back a trial around it will still undo them.
pub fn DrawMap.keep(edit self) -> ignorable Bool {
  claim result == ((old self).depth() > 0) and @depth() == (old self).depth() - Int(result)
  claim identical(@beginnings(), (old self).beginnings()[..@depth()])
  claim identical(@storage, old @storage)

  @journal.keep(@storage)
}

// Ends the newest trial and undoes its changes, or returns false if none is open. The map then
// answers every call as if that trial had never begun, even in what a generator draws.
pub fn DrawMap.roll_back(edit self) -> ignorable Bool {
  claim result == ((old self).depth() > 0) and @depth() == (old self).depth() - Int(result)
  claim identical(@beginnings(), (old self).beginnings()[..@depth()])
  claim every key: K { @weight_of(key) == (old self).weight_before(key) }

  // Every key is back at its old position in its group, and so are the size and the total.
  claim @storage.groups.has_same_members((old self).beginnings().last() else old @storage.groups)

  @journal.roll_back(edit @storage)
}

// Lists each key that differs from when the newest trial began, in the order in which they first
// changed. The list is empty if no trial is open.
pub fn DrawMap.changes(self) -> List<Change<K>> {
  claim if @depth() == 0 { result.is_empty() }
  claim result.all_distinct(change => change.key)
  claim every change in result {
    change.before == @weight_before(change.key)
      and change.after == @weight_of(change.key)
      and change.before != change.after
  }

  claim every key: K {
    @weight_of(key) == @weight_before(key) or any change in result { change.key == key }
  }

  @journal.changes(@storage)
}
