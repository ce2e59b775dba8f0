// Records the changes that are made during trials, so that they can be undone or listed.
//
// A trial has one of two forms:
// - It starts with an entry for every change. It rolls back by undoing those, from last to first.
// - Once those far outnumber the map's keys, it's *condensed*, so that it can't grow without end.
//   It takes a snapshot of what the map held when it began, and rolls back by restoring that. Its
//   entries are no longer undone, so it can drop all but the first of each key, and does so again
//   whenever they pile up. If it's kept, the trial around it becomes condensed too.
//
// In both forms, the first entry of each key is what the list of changes is made from.

part proofs/journal

import ./groups { Groups }
import ./hashing { Hashable }
import ./places { Weight }
import ./storage { Standing, Storage, can_undo, standing_in }

// A trial may always have this many entries, so that a tiny map isn't condensed every few changes.
const spare_entries = 64

// A journal this short keeps its memory, so that a few trials coming and going don't allocate.
const small_journal = 64

// A key's weight when a trial began, and its weight now. Each is none if the key was absent.
pub data Change<K: Owned> { key: K, before: Weight?, after: Weight? }

// A key that was changed, and the standing that it had just before. Here and in a Trial, `was` is
// what the groups held at that moment, which only proofs keep.
type Entry<K: Owned + Copy> { key: K, standing: Standing?, was: ProofOnly<Groups<K>> }

type Trial<K: Key + Hashable + Copy + Owned> {
  // The position of its first entry.
  start: Size,

  // Condensing it takes work for about this many keys, so `is_overgrown` waits until it has enough
  // entries to pay for that. This starts as the map's size, and rises to the number of entries that
  // condensing leaves, or to the count of an inner trial that's kept.
  keys_to_condense: Size,

  // What the map held when it began, if it has been condensed. A roll back only needs the groups.
  // The index is for `take_over`, which finds keys by it as it rewinds the snapshot further.
  snapshot: Box<Storage<K>>?,
  was: ProofOnly<Groups<K>>,
}

fn Trial.is_condensed(self) -> Bool { @snapshot is not none }

// Both lists are oldest first. The trials share one list of entries, so keeping one copies nothing.
pub type Journal<K: Key + Hashable + Copy + Owned> {
  trials: List<Trial<K>>,
  entries: List<Entry<K>>,

  // The greatest length at which a trial has ended, since it last released its spare memory.
  peak: Size,
}
  // Nothing is recorded outside a trial.
  claim @trials.size > 0 or @entries.size == 0
  claim if @trials.size > 0 { @trials[0].start == 0 }

// Returns the groups as they were when each open trial began, oldest first.
pub spec fn Journal.beginnings(self) -> [Groups<K>] { @trials.map(trial => trial.was) }

pub fn Journal.new() -> Journal<K> { Journal { trials: [], entries: [], peak: 0 } }

pub fn Journal.depth(self) -> Size { @trials.size }

fn Journal.length(self) -> Size { @trials.size + @entries.size }

pub fn Journal.begin(edit self, now: Groups<K>) {
  claim if now.is_well_formed() and (old self).is_history_of(now) { @is_history_of(now) }
  claim identical(@beginnings(), (old self).beginnings() + [now])

  @trials.push(Trial {
    start: @entries.size,
    keys_to_condense: now.size,
    snapshot: none,
    was: proof_only(now),
  })

  proof if now.is_well_formed() and (old self).is_history_of(now) { @follows_begin(old self, now) }
}

// Sets a key's weight in a trial, or removes the key if that's none, and returns its old weight.
pub fn Journal.change(edit self, edit storage: Storage<K>, key: K, weight: Weight?) -> Weight? {
  spec is_sound = (old self).is_sound_with(old storage)

  require @depth() > 0
  claim if is_sound {
    @is_sound_with(storage)
      and storage.groups.has_weights_after((old storage).groups, key, weight)
      and storage.groups.has_totals_after((old storage).groups, key, weight)
      and result == (old storage).groups.weight_of(key)
  }

  claim identical(@beginnings(), (old self).beginnings())

  standing = storage.standing(key)
  if standing?.weight == weight { return weight }

  @entries.push(Entry { key, standing, was: proof_only(storage.groups) })
  previous = if weight is some(given) { storage.set(key, given) } else { storage.remove(key) }
  proof if is_sound {
    @follows_change(old self, (old storage).groups, storage.groups)
  }

  if @is_overgrown(storage.groups.size) { @condense(storage) }
  previous
}

// Whether the newest trial has enough entries to pay for condensing them. A trial that's short
// beside its map never has, and one that was just condensed has to double first.
fn Journal.is_overgrown(self, size: Size) -> Bool {
  // The first test follows from the last, and is only there to be quick for a short trial.
  @entries.size > spare_entries
    and @trials.last() is some(trial)
    and @entries.size - trial.start > 2 * max(trial.keys_to_condense, size) + spare_entries
}

// Gives the newest trial a snapshot if it has none, and leaves it just one entry for each key.
fn Journal.condense(edit self, storage: Storage<K>) {
  spec is_sound = (old self).is_sound_with(storage)

  require @depth() > 0
  claim if is_sound { @is_history_of(storage.groups) }
  claim identical(@beginnings(), (old self).beginnings())

  prove if is_sound { are_chained(@trials, @entries, storage.groups) }
  edit trial = @trials[@trials.size - 1]
  if not trial.is_condensed() {
    var snapshot = storage.compact_copy()
    proof if is_sound {
      retraces_too(@entries[trial.start..], trial.was, storage.groups, snapshot.groups)
    }

    rewind(edit snapshot, @entries[trial.start..], trial.was)
    trial.snapshot = Box.of(snapshot)
  }

  firsts = first_of_each_key(@entries[trial.start..])
  trial.keys_to_condense = max(trial.keys_to_condense, firsts.size)
  prove if is_sound { trial.records(firsts, storage.groups) }
  @entries.truncate(trial.start)
  @entries.append(firsts)
}

// Returns the first entry of each key, in order. For speed, `changes` has its own such loop.
fn first_of_each_key<K: Key + Copy + Owned>(entries: [Entry<K>]) -> List<Entry<K>> {
  claim every key: K {
    identical(first_entry(result, key), first_entry(entries, key))
  }

  var seen = Set<K>(), firsts = List<Entry<K>>()
  for at, entry in entries {
    // So far, each key has the same first entry in both lists.
    invariant every key: K {
      identical(first_entry(firsts, key), first_entry(entries[..at], key))
    }

    invariant every key: K {
      seen.has(key) == (first_entry(entries[..at], key) is not none)
    }

    if seen.add(entry.key) { firsts.push(entry) }
  }

  firsts
}

// Undoes these changes, which have to be all of the latest ones.
fn rewind<K: Key + Hashable + Copy + Owned>(
  edit storage: Storage<K>,
  entries: [Entry<K>],
  was: ProofOnly<Groups<K>>,
) {
  spec is_sound = (old storage).is_valid() and retraces(entries, was, (old storage).groups)

  claim if is_sound { storage.is_valid() and storage.groups.has_same_members(was) }

  for at, entry in reverse entries {
    invariant if is_sound {
      storage.is_valid() and retraces(entries[..at], was, storage.groups)
    }

    storage.undo(entry.key, entry.standing, entry.was)
    proof if is_sound { retraces_too(entries[..at], was, entry.was, storage.groups) }
  }
}

// Ends the newest trial, or returns false if there's none. Its entries pass to the trial around it.
pub fn Journal.keep(edit self, storage: Storage<K>) -> Bool {
  spec is_sound = (old self).is_sound_with(storage)

  claim result == ((old self).depth() > 0)
  claim identical(@beginnings(), (old self).beginnings()[..max((old self).depth() - 1, 0)])
  claim if is_sound { @is_sound_with(storage) }

  proof if is_sound and @depth() > 1 { @newest_two_are_chained(storage.groups) }
  length = @length()
  inner = @trials.pop() else return false
  if edit @trials.last() is some(outer) {
    outer.take_over(@entries[outer.start..inner.start], inner)
    proof if is_sound { @follows_keep(old self, storage.groups) }
    if @is_overgrown(storage.groups.size) { @condense(storage) }
  } else {
    // The call below drops these anyway. But a journal has to meet its claims whenever it's passed
    // on, and one is that nothing is recorded outside a trial.
    @entries.clear()
  }

  @release_spare_memory(length)
  true
}

// Takes over from an inner trial that was kept. `entries` are those from before that one began.
fn Trial.take_over(edit self, entries: [Entry<K>], take inner: Trial<K>) {
  spec is_sound = (old self).comes_before(entries, old inner)

  claim if is_sound { @has_true_snapshot() }
  claim @is_condensed() == ((old self).is_condensed() or (old inner).is_condensed())
  claim @start == old @start and identical(@was, old @was)

  @keys_to_condense = max(@keys_to_condense, inner.keys_to_condense)

  // A condensed trial's entries can't be undone, so taking them over calls for a snapshot too.
  if not @is_condensed() and take inner.snapshot is some(copied) {
    var snapshot = copied
    proof if is_sound {
      retraces_too(entries, @was, (old inner).was, snapshot.groups)
    }

    rewind(edit snapshot.value, entries, @was)
    @snapshot = snapshot
  }
}

// Undoes the newest trial and ends it, or returns false if there's none.
pub fn Journal.roll_back(edit self, edit storage: Storage<K>) -> Bool {
  spec is_sound = (old self).is_sound_with(old storage)

  claim result == ((old self).depth() > 0)
  claim identical(@beginnings(), (old self).beginnings()[..max((old self).depth() - 1, 0)])
  claim if is_sound { @is_sound_with(storage) }
  claim if is_sound and (old self).beginnings().last() is some(was) {
    storage.groups.has_same_members(was) and storage.groups.has_same_weights(was)
  }

  claim result or identical(storage, old storage)

  prove if is_sound { are_chained(@trials, @entries, storage.groups) }
  length = @length()
  trial = @trials.pop() else return false
  prove if is_sound {
    trial.records(@entries[trial.start..], storage.groups)
      and are_chained(@trials, @entries[..trial.start], trial.was)
  }

  spec began = trial.was
  if take trial.snapshot is some(snapshot) {
    storage.restore(snapshot.groups)
  } else {
    rewind(edit storage, @entries[trial.start..], trial.was)
  }

  @entries.truncate(trial.start)
  @release_spare_memory(length)
  proof if is_sound {
    prove storage.groups.has_same_members(began)
    storage.groups.same_members_weigh_the_same(began)
    @is_still_history_of(began, storage.groups)
  }

  true
}

// Otherwise a trial that stays open would hold on to the memory of those that ended inside it.
fn Journal.release_spare_memory(edit self, earlier_length: Size) {
  claim identical(@trials, old @trials) and identical(@entries, old @entries)

  @peak = max(@peak, earlier_length)
  if @trials.is_empty() {
    // New lists give the memory back, where cleared ones would hold on to it.
    self = Journal.new()
  } else if @peak > small_journal and @length() < @peak / 4 {
    @trials.shrink_to_fit()
    @entries.shrink_to_fit()
    @peak = @length()
  }
}

// Lists the keys that differ from when the newest trial began, in order of their first changes.
pub fn Journal.changes(self, storage: Storage<K>) -> List<Change<K>> {
  spec is_sound = @is_sound_with(storage)
  spec was = @beginnings().last() else storage.groups

  claim if is_sound { lists_differences(result, was, storage.groups) }

  start = @trials.last()?.start else return []
  prove if is_sound { are_chained(@trials, @entries, storage.groups) }
  prove if is_sound { covers(@entries[start..], was, storage.groups) }

  // This repeats the search in `first_of_each_key`, for speed. Calling that would build a list of
  // copied keys on the way, and a shared loop that took a closure cost some callers 3% more work.
  var seen = Set<K>(), changes = List<Change<K>>()
  for at in start..@entries.size {
    invariant if is_sound { are_differences(changes, was, storage.groups) }
    invariant every change in changes { seen.has(change.key) }
    invariant if is_sound {
      every key: K {
        seen.has(key) == (first_entry(@entries[start..at], key) is not none)
      }
    }

    invariant if is_sound {
      every key: K {
        if seen.has(key) and storage.groups.weight_of(key) != was.weight_of(key) {
          any change in changes { identical(change.key, key) }
        }
      }
    }

    entry = @entries[at]
    prove identical(@entries[start..at + 1][..at - start], @entries[start..at])
    prove identical(@entries[start..at + 1] + @entries[at + 1..], @entries[start..])
    proof first_entry_of_both(@entries[start..at + 1], @entries[at + 1..], entry.key)

    // Only a key's first entry has the weight that it began with.
    if not seen.add(entry.key) { continue }
    (before, after) = (entry.standing?.weight, storage.get(entry.key))
    if before != after { changes.push(Change { key: entry.key, before, after }) }
  }

  changes
}
