// Records the changes that are made during trials, so that they can be undone or listed.

import ./hashing { Hashable }
import ./slots { Weight }
import ./storage { Standing, Storage }

// A key's weight when a trial began, and its weight now. Each is none if the key was absent.
pub data Change<K: Owned> { key: K, before: Weight?, after: Weight? }

// A key that was changed, and the standing that it had just before.
type Undo<K: Owned> { key: K, standing: Standing? }

// `start` is the position of the trial's first undo.
type Trial { start: Size }

// Both lists are oldest first. The trials share one list of undos, so keeping one copies nothing.
pub type Journal<K: Key + Hashable + Copy + Owned> { trials: List<Trial>, undos: List<Undo<K>> }

pub fn Journal.new() -> Journal<K> { Journal { trials: [], undos: [] } }

pub fn Journal.depth(self) -> Size { @trials.size }

pub fn Journal.begin(edit self) { @trials.push(Trial { start: @undos.size }) }

// Sets a key's weight during a trial, or removes the key if that's none, and returns its old
// weight.
pub fn Journal.change(edit self, edit storage: Storage<K>, key: K, weight: Weight?) -> Weight? {
  standing = storage.standing(key)
  if standing?.weight == weight { return weight }

  @undos.push(Undo { key, standing })
  if weight is some(given) { storage.set(key, given) } else { storage.remove(key) }
}

// Ends the newest trial, or returns false if there's none. Its undos pass to the trial around it.
pub fn Journal.keep(edit self) -> Bool {
  if @trials.pop() is none { return false }

  // New lists give the memory back, where cleared ones would hold on to it.
  if @trials.is_empty() { self = Journal.new() }
  true
}

// Undoes the newest trial and ends it, or returns false if there's none.
pub fn Journal.roll_back(edit self, edit storage: Storage<K>) -> Bool {
  start = @trials.last()?.start else return false
  for undo in reverse @undos[start..] { storage.undo(undo.key, undo.standing) }
  @undos.truncate(start)
  @keep()
}

// Lists the keys that differ from when the newest trial began, in the order that they first
// changed.
pub fn Journal.changes(self, storage: Storage<K>) -> List<Change<K>> {
  start = @trials.last()?.start else return []
  var seen = Set<K>(), changes = List<Change<K>>()
  for undo in @undos[start..] {
    // Only a key's first undo has the weight that it began with.
    if not seen.add(undo.key) { continue }
    (before, after) = (undo.standing?.weight, storage.get(undo.key))
    if before != after { changes.push(Change { key: undo.key, before, after }) }
  }

  changes
}
