// Records the changes that are made during trials, so that they can be undone or listed.

part proofs/journal

import ./groups { Groups }
import ./hashing { Hashable }
import ./slots { Weight }
import ./storage { Standing, Storage, can_undo, standing_in }

// A key's weight when a trial began, and its weight now. Each is none if the key was absent.
pub data Change<K: Owned> { key: K, before: Weight?, after: Weight? }

// A key that was changed, and the standing that it had just before. Here and in a Trial, `was` is
// what the groups held at that moment, which only proofs keep.
type Undo<K: Owned + Copy> { key: K, standing: Standing?, was: ProofOnly<Groups<K>> }

// `start` is the position of the trial's first undo.
type Trial<K: Owned + Copy> { start: Size, was: ProofOnly<Groups<K>> }

// Both lists are oldest first. The trials share one list of undos, so keeping one copies nothing.
pub type Journal<K: Key + Hashable + Copy + Owned> { trials: List<Trial<K>>, undos: List<Undo<K>> }
  // Nothing is recorded outside a trial.
  claim @trials.size > 0 or @undos.size == 0

// Returns the groups as they were when each open trial began, oldest first.
pub spec fn Journal.beginnings(self) -> [Groups<K>] { @trials.map(trial => trial.was) }

pub fn Journal.new() -> Journal<K> { Journal { trials: [], undos: [] } }

pub fn Journal.depth(self) -> Size { @trials.size }

pub fn Journal.begin(edit self, now: ProofOnly<Groups<K>>) {
  claim if now.is_well_formed() and (old self).leads_to(now) { @leads_to(now) }
  claim identical(@beginnings(), (old self).beginnings() + [now])

  @trials.push(Trial { start: @undos.size, was: now })
}

// Sets a key's weight in a trial, or removes the key if that's none, and returns its old weight.
pub fn Journal.change(edit self, edit storage: Storage<K>, key: K, weight: Weight?) -> Weight? {
  spec is_sound = (old self).is_history_of(old storage)

  require @depth() > 0
  claim if is_sound {
    @is_history_of(storage)
      and storage.groups.has_weights_after((old storage).groups, key, weight)
      and result == (old storage).groups.weight_of(key)
  }

  claim identical(@trials, old @trials)

  standing = storage.standing(key)
  if standing?.weight == weight { return weight }

  @undos.push(Undo { key, standing, was: proof_only(storage.groups) })
  previous = if weight is some(given) { storage.set(key, given) } else { storage.remove(key) }
  proof if is_sound {
    @follows_change(old self, (old storage).groups, storage.groups)
  }

  previous
}

// Ends the newest trial, or returns false if there's none. Its undos pass to the trial around it.
pub fn Journal.keep(edit self) -> Bool {
  claim result == ((old self).depth() > 0)
  claim identical(@beginnings(), (old self).beginnings()[..max((old self).depth() - 1, 0)])
  claim every now: Groups<K> {
    if (old self).leads_to(now) { @leads_to(now) }
  }

  if @trials.pop() is none { return false }

  // New lists give the memory back, where cleared ones would hold on to it.
  if @trials.is_empty() { self = Journal.new() }
  true
}

// Undoes the newest trial and ends it, or returns false if there's none.
pub fn Journal.roll_back(edit self, edit storage: Storage<K>) -> Bool {
  spec is_sound = (old self).is_history_of(old storage)

  claim result == ((old self).depth() > 0)
  claim identical(@beginnings(), (old self).beginnings()[..max((old self).depth() - 1, 0)])
  claim if is_sound { @is_history_of(storage) }
  claim if is_sound and (old self).beginnings().last() is some(was) {
    storage.groups.has_same_members(was) and storage.groups.has_same_weights(was)
  }

  claim result or identical(storage, old storage)

  start = @trials.last()?.start else return false
  for at in reverse start..@undos.size {
    invariant if is_sound {
      storage.is_valid()
        and storage.groups.has_same_members(@groups_before(at, (old storage).groups))
    }

    undo = @undos[at]
    proof if is_sound { @can_undo_next((old storage).groups, storage.groups, at) }
    storage.undo(undo.key, undo.standing, undo.was)
  }

  @undos.truncate(start)
  proof if is_sound {
    @follows_roll_back(old self, (old storage).groups, storage.groups)
  }

  @keep()
}

// Lists the keys that differ from when the newest trial began, in order of their first changes.
pub fn Journal.changes(self, storage: Storage<K>) -> List<Change<K>> {
  spec is_sound = @is_history_of(storage)
  spec was = @beginnings().last() else storage.groups

  claim if is_sound { lists_differences(result, was, storage.groups) }

  start = @trials.last()?.start else return []
  var seen = Set<K>(), changes = List<Change<K>>()
  for at in start..@undos.size {
    invariant if is_sound { are_differences(changes, was, storage.groups) }
    invariant every change in changes { seen.has(change.key) }
    invariant if is_sound {
      every key: K {
        seen.has(key) or @groups_before(at, storage.groups).weight_of(key) == was.weight_of(key)
      }
    }

    invariant if is_sound {
      every key: K {
        if seen.has(key) and storage.groups.weight_of(key) != was.weight_of(key) {
          any change in changes { identical(change.key, key) }
        }
      }
    }

    undo = @undos[at]
    proof if is_sound { @changed_one_key(storage.groups, at) }

    // Only a key's first undo has the weight that it began with.
    if not seen.add(undo.key) { continue }
    (before, after) = (undo.standing?.weight, storage.get(undo.key))
    if before != after { changes.push(Change { key: undo.key, before, after }) }
  }

  changes
}
