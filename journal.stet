// Records the changes that are made during trials, so that they can be undone or listed.

part proofs/journal

import ./groups { Groups }
import ./hashing { Hashable }
import ./places { Weight }
import ./storage { Standing, Storage, can_undo, standing_in }

// This many undos or trials are too few to be worth condensing, or giving memory back for.
const few = 64

// A key's weight when a trial began, and its weight now. Each is none if the key was absent.
pub data Change<K: Owned> { key: K, before: Weight?, after: Weight? }

// A key that was changed, and the standing that it had just before. Here and in a Trial, `was` is
// what the groups held at that moment, which only proofs keep.
type Undo<K: Owned + Copy> { key: K, standing: Standing?, was: ProofOnly<Groups<K>> }

type Trial<K: Key + Hashable + Copy + Owned> {
  // The position of its first undo.
  start: Size,

  // A size that the map has had during it, or a number of different keys that have changed in it.
  scale: Size,

  // What the map held when it began, if it has been condensed. Its undos then only serve to list
  // its changes.
  saved: Box<Storage<K>>?,
  was: ProofOnly<Groups<K>>,
}

// Both lists are oldest first. The trials share one list of undos, so keeping one copies nothing.
pub type Journal<K: Key + Hashable + Copy + Owned> {
  trials: List<Trial<K>>,
  undos: List<Undo<K>>,

  // The greatest length at which a trial has ended, since it last released its spare memory.
  peak: Size,
}
  // Nothing is recorded outside a trial.
  claim @trials.size > 0 or @undos.size == 0
  claim if @trials.size > 0 { @trials[0].start == 0 }

// Returns the groups as they were when each open trial began, oldest first.
pub spec fn Journal.beginnings(self) -> [Groups<K>] { @trials.map(trial => trial.was) }

pub fn Journal.new() -> Journal<K> { Journal { trials: [], undos: [], peak: 0 } }

pub fn Journal.depth(self) -> Size { @trials.size }

fn Journal.length(self) -> Size { @trials.size + @undos.size }

pub fn Journal.begin(edit self, now: Groups<K>) {
  claim if now.is_well_formed() and (old self).is_history_of(now) { @is_history_of(now) }
  claim identical(@beginnings(), (old self).beginnings() + [now])

  @trials.push(Trial { start: @undos.size, scale: now.size, saved: none, was: proof_only(now) })
  proof if now.is_well_formed() and (old self).is_history_of(now) { @follows_begin(old self, now) }
}

// Sets a key's weight in a trial, or removes the key if that's none, and returns its old weight.
pub fn Journal.change(edit self, edit storage: Storage<K>, key: K, weight: Weight?) -> Weight? {
  spec is_sound = (old self).is_sound_with(old storage)

  require @depth() > 0
  claim if is_sound {
    @is_sound_with(storage)
      and storage.groups.has_weights_after((old storage).groups, key, weight)
      and storage.groups.has_totals_after((old storage).groups, key, weight)
      and result == (old storage).groups.weight_of(key)
  }

  claim identical(@beginnings(), (old self).beginnings())

  standing = storage.standing(key)
  if standing?.weight == weight { return weight }

  @undos.push(Undo { key, standing, was: proof_only(storage.groups) })
  previous = if weight is some(given) { storage.set(key, given) } else { storage.remove(key) }
  proof if is_sound {
    @follows_change(old self, (old storage).groups, storage.groups)
  }

  if @is_overgrown(storage.groups.size) { @condense(storage) }
  previous
}

// Whether the newest trial has enough undos to pay for condensing them. A trial that's short beside
// its map never has, and one that was just condensed has to double first.
fn Journal.is_overgrown(self, size: Size) -> Bool {
  @undos.size > few
    and @trials.last() is some(trial)
    and @undos.size - trial.start > 2 * max(trial.scale, size) + few
}

// Saves what the map held when the newest trial began, so that it only needs one undo for each key.
fn Journal.condense(edit self, storage: Storage<K>) {
  spec is_sound = (old self).is_sound_with(storage)

  require @depth() > 0
  claim if is_sound { @is_history_of(storage.groups) }
  claim identical(@beginnings(), (old self).beginnings())

  prove if is_sound { are_chained(@trials, @undos, storage.groups) }
  edit trial = @trials[@trials.size - 1]
  prove if is_sound { trial.records(@undos[trial.start..], storage.groups) }
  if trial.saved is none {
    var saved = storage.compact_copy()
    proof if is_sound {
      retraces_too(@undos[trial.start..], trial.was, storage.groups, saved.groups)
    }

    rewind(edit saved, @undos[trial.start..], trial.was)
    trial.saved = Box.of(saved)
  }

  firsts = first_of_each_key(@undos[trial.start..])
  trial.scale = max(trial.scale, firsts.size)
  prove if is_sound { trial.records(firsts, storage.groups) }
  @undos.truncate(trial.start)
  @undos.append(firsts)
}

fn first_of_each_key<K: Key + Copy + Owned>(undos: [Undo<K>]) -> List<Undo<K>> {
  claim every key: K { identical(first_undo(result, key), first_undo(undos, key)) }

  var seen = Set<K>(), firsts = List<Undo<K>>()
  for at, undo in undos {
    // So far, each key has the same first undo in both lists.
    invariant every key: K {
      identical(first_undo(firsts, key), first_undo(undos[..at], key))
    }

    invariant every key: K { seen.has(key) == (first_undo(undos[..at], key) is not none) }

    if seen.add(undo.key) { firsts.push(undo) }
  }

  firsts
}

// Undoes these changes, which have to be all of the latest ones.
fn rewind<K: Key + Hashable + Copy + Owned>(
  edit storage: Storage<K>,
  undos: [Undo<K>],
  was: ProofOnly<Groups<K>>,
) {
  spec is_sound = (old storage).is_valid() and retraces(undos, was, (old storage).groups)

  claim if is_sound { storage.is_valid() and storage.groups.has_same_members(was) }

  for at, undo in reverse undos {
    invariant if is_sound {
      storage.is_valid() and retraces(undos[..at], was, storage.groups)
    }

    storage.undo(undo.key, undo.standing, undo.was)
    proof if is_sound { retraces_too(undos[..at], was, undo.was, storage.groups) }
  }
}

// Ends the newest trial, or returns false if there's none. Its undos pass to the trial around it.
pub fn Journal.keep(edit self, storage: Storage<K>) -> Bool {
  spec is_sound = (old self).is_sound_with(storage)

  claim result == ((old self).depth() > 0)
  claim identical(@beginnings(), (old self).beginnings()[..max((old self).depth() - 1, 0)])
  claim if is_sound { @is_sound_with(storage) }

  proof if is_sound and @depth() > 1 { @newest_two_are_chained(storage.groups) }
  length = @length()
  inner = @trials.pop() else return false
  if edit @trials.last() is some(outer) {
    outer.take_over(@undos[outer.start..inner.start], inner)
    proof if is_sound { @follows_keep(old self, storage.groups) }
    if @is_overgrown(storage.groups.size) { @condense(storage) }
  } else {
    @undos.clear()
  }

  @release_spare_memory(length)
  true
}

// Takes over from an inner trial that was kept. `undos` are those from before that one began.
fn Trial.take_over(edit self, undos: [Undo<K>], take inner: Trial<K>) {
  spec is_sound = (old self).comes_before(undos, old inner)

  claim if is_sound { @has_true_copy() }
  claim (@saved is none) == ((old self).saved is none and (old inner).saved is none)
  claim @start == old @start and identical(@was, old @was)

  @scale = max(@scale, inner.scale)

  // If the inner trial was condensed, its undos can't lead back to the beginning of this one.
  if @saved is none and take inner.saved is some(copied) {
    var saved = copied
    proof if is_sound { retraces_too(undos, @was, (old inner).was, saved.groups) }
    rewind(edit saved.value, undos, @was)
    @saved = saved
  }
}

// Undoes the newest trial and ends it, or returns false if there's none.
pub fn Journal.roll_back(edit self, edit storage: Storage<K>) -> Bool {
  spec is_sound = (old self).is_sound_with(old storage)

  claim result == ((old self).depth() > 0)
  claim identical(@beginnings(), (old self).beginnings()[..max((old self).depth() - 1, 0)])
  claim if is_sound { @is_sound_with(storage) }
  claim if is_sound and (old self).beginnings().last() is some(was) {
    storage.groups.has_same_members(was) and storage.groups.has_same_weights(was)
  }

  claim result or identical(storage, old storage)

  prove if is_sound { are_chained(@trials, @undos, storage.groups) }
  length = @length()
  trial = @trials.pop() else return false
  prove if is_sound {
    trial.records(@undos[trial.start..], storage.groups)
      and are_chained(@trials, @undos[..trial.start], trial.was)
  }

  spec began = trial.was
  if take trial.saved is some(saved) {
    storage.restore(saved.groups)
  } else {
    rewind(edit storage, @undos[trial.start..], trial.was)
  }

  @undos.truncate(trial.start)
  @release_spare_memory(length)
  proof if is_sound {
    prove storage.groups.has_same_members(began)
    storage.groups.same_members_weigh_the_same(began)
    @is_still_history_of(began, storage.groups)
  }

  true
}

// Otherwise a trial that stays open would hold on to the memory of those that ended inside it.
fn Journal.release_spare_memory(edit self, earlier_length: Size) {
  claim identical(@trials, old @trials) and identical(@undos, old @undos)

  @peak = max(@peak, earlier_length)
  if @trials.is_empty() {
    // New lists give the memory back, where cleared ones would hold on to it.
    self = Journal.new()
  } else if @peak > few and @length() < @peak / 4 {
    @trials.shrink_to_fit()
    @undos.shrink_to_fit()
    @peak = @length()
  }
}

// Lists the keys that differ from when the newest trial began, in order of their first changes.
pub fn Journal.changes(self, storage: Storage<K>) -> List<Change<K>> {
  spec is_sound = @is_sound_with(storage)
  spec was = @beginnings().last() else storage.groups

  claim if is_sound { lists_differences(result, was, storage.groups) }

  start = @trials.last()?.start else return []
  prove if is_sound { are_chained(@trials, @undos, storage.groups) }
  prove if is_sound { covers(@undos[start..], was, storage.groups) }
  var seen = Set<K>(), changes = List<Change<K>>()
  for at in start..@undos.size {
    invariant if is_sound { are_differences(changes, was, storage.groups) }
    invariant every change in changes { seen.has(change.key) }
    invariant if is_sound {
      every key: K {
        seen.has(key) == (first_undo(@undos[start..at], key) is not none)
      }
    }

    invariant if is_sound {
      every key: K {
        if seen.has(key) and storage.groups.weight_of(key) != was.weight_of(key) {
          any change in changes { identical(change.key, key) }
        }
      }
    }

    undo = @undos[at]
    prove identical(@undos[start..at + 1][..at - start], @undos[start..at])
    prove identical(@undos[start..at + 1] + @undos[at + 1..], @undos[start..])
    proof first_undo_of_both(@undos[start..at + 1], @undos[at + 1..], undo.key)

    // Only a key's first undo has the weight that it began with.
    if not seen.add(undo.key) { continue }
    (before, after) = (undo.standing?.weight, storage.get(undo.key))
    if before != after { changes.push(Change { key: undo.key, before, after }) }
  }

  changes
}
