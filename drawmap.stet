// A hash map from keys to weights, which also draws keys at random in proportion to their weights.

pub module

import random { Rng }
import ./hashing
import ./journal { Journal }
import ./slots
import ./storage { Storage }

// Any Int that isn't negative. A key whose weight is zero stays in the map, but is never drawn.
pub type Weight = slots.Weight

// What a key's type has to meet. Text and integers do, and so do the tuples, lists, variants,
// `data` records and distinct types that are made of them.
pub trait Hashable = hashing.Hashable

// Has a `key`, its weight `before` a trial and its weight `after` the changes so far. A weight is
// none where the key is absent.
pub type Change<K: Owned> = journal.Change<K>

pub type DrawMap<K: Key + Hashable + Copy + Owned> { storage: Storage<K>, journal: Journal<K> }
  // Each key is stored once, and the index has exactly its place and its weight.
  claim @storage.is_valid()
  // Each group's total is the exact sum of its members' weights.
  claim every group in @storage.groups.by_number { group.has_exact_total() }

// What `get` returns, for claims to use. It's found among the members, without the index.
pub spec fn DrawMap.weight_of(self, key: K) -> Int? { @storage.groups.weight_of(key) }

pub spec fn DrawMap.has_weight(self, key: K) -> Bool {
  @weight_of(key) is some(weight) and weight > 0
}

pub fn DrawMap.new() -> DrawMap<K> {
  claim every key: K { result.weight_of(key) is none }
  claim result.size() == 0 and result.total() == 0

  DrawMap { storage: Storage.new(), journal: Journal.new() }
}

// Returns the number of keys, including those whose weight is zero.
pub fn DrawMap.size(self) -> Size { @storage.groups.size }

// Returns the exact sum of all the weights.
pub fn DrawMap.total(self) -> i128 { @storage.groups.total.value() }

pub fn DrawMap.has(self, key: K) -> Bool {
  claim result == (@weight_of(key) is not none)

  @storage.find(key) is not none
}

pub inline fn DrawMap.get(self, key: K) -> Weight? {
  claim result == @weight_of(key)

  @storage.get(key)
}

// Adds a key or changes its weight, and returns the weight that it had.
pub inline fn DrawMap.set(edit self, key: K, weight: Weight) -> ignorable Weight? {
  claim result == (old self).weight_of(key) and @weight_of(key) == weight
  claim every other: K {
    other == key or @weight_of(other) == (old self).weight_of(other)
  }

  claim @size() == (old self).size() + Int(result is none)
  claim @total() == (old self).total() + weight - (result else 0)

  if @depth() > 0 { return @journal.change(edit @storage, key, weight) }
  @storage.set(key, weight)
}

// Removes a key and returns its weight, or returns none if it isn't there.
pub fn DrawMap.remove(edit self, key: K) -> ignorable Weight? {
  claim result == (old self).weight_of(key) and @weight_of(key) is none
  claim every other: K {
    other == key or @weight_of(other) == (old self).weight_of(other)
  }

  claim @size() == (old self).size() - Int(result is not none)
  claim @total() == (old self).total() - (result else 0)

  if @depth() > 0 { return @journal.change(edit @storage, key, none) }
  @storage.remove(key)
}

// Draws a key, with a chance of exactly its weight over the total. It returns none if no key has a
// weight above zero. The result borrows from the map, so copy it to keep it across a change.
pub inline fn DrawMap.draw(self, edit rng: Rng) -> read K? {
  claim (result is none) == (@total() == 0)
  claim if result is some(key) { @has_weight(key) }
  claim if result is none {
    every key: K { not @has_weight(key) }
  }

  member = @storage.groups.member(try @storage.groups.draw(edit rng))

  // A simulation's next step is usually to change or remove this key.
  if member.slot() is some(slot) { @storage.index.prefetch(slot) }
  member.key
}

// Draws `count` different keys, and returns them in the order drawn. Each draw is in proportion to
// the weights of the keys that are left. If fewer keys have a weight above zero, it returns all of
// those. It needs `edit` only while it works, and leaves the map exactly as it was.
pub fn DrawMap.sample(edit self, edit rng: Rng, count: Size) -> List<K> {
  claim result.all_distinct(key => key)
  claim every key in result { @has_weight(key) }
  claim result.size <= count
  claim if result.size < count {
    every key: K {
      if @has_weight(key) { result.has(key) }
    }
  }

  claim every key: K { @weight_of(key) == (old self).weight_of(key) }
  claim @size() == (old self).size() and @total() == (old self).total()

  keys = @storage.groups.sample(edit rng, count)
  proof @storage.groups.same_members_weigh_the_same(old @storage.groups)
  keys
}

// Calls `visit` with each key and its weight, in no particular order. It stops if a call fails.
pub fn DrawMap.each<K, E>(self, visit: fn(K, Weight) fails E) fails E {
  for group in @storage.groups.by_number {
    for member in group.members { visit(member.key, member.weight()) }
  }
}

// Makes room in the index for this many more keys, so that adding them won't rebuild it.
pub fn DrawMap.reserve(edit self, more: Size) {
  claim every key: K { @weight_of(key) == (old self).weight_of(key) }
  claim @size() == (old self).size() and @total() == (old self).total()
  claim @storage.index.has_room(more)

  @storage.reserve(more)
}

// Returns the number of open trials.
pub fn DrawMap.depth(self) -> Size { @journal.depth() }

// Opens a trial, inside any that are open already. End it with `keep` or `roll_back`.
pub fn DrawMap.begin(edit self) { @journal.begin() }

// Ends the newest trial and leaves its changes in place, or returns false if none is open. Rolling
// back a trial around it will still undo them.
pub fn DrawMap.keep(edit self) -> ignorable Bool { @journal.keep() }

// Ends the newest trial and undoes its changes, or returns false if none is open. The map then
// answers every call as if that trial had never begun, even in what a generator draws.
pub fn DrawMap.roll_back(edit self) -> ignorable Bool { @journal.roll_back(edit @storage) }

// Lists each key that differs from when the newest trial began, in the order in which they first
// changed. The list is empty if no trial is open.
pub fn DrawMap.changes(self) -> List<Change<K>> { @journal.changes(@storage) }
