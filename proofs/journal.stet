// Says what it means for a journal to be the storage's history, and why each call keeps that.

part of journal

// Each open trial can list its changes, and can take these groups back to where it began.
pub spec fn Journal.is_history_of(self, now: Groups<K>) -> Bool {
  opaque

  are_chained(@trials, @entries, now) and every trial in @trials { trial.has_true_snapshot() }
}

// What the journal's methods rely on and keep, given the whole storage and not just its groups.
pub spec fn Journal.is_sound_with(self, now: Storage<K>) -> Bool {
  now.is_valid() and @is_history_of(now.groups)
}

// If a trial has a snapshot, that's of the storage as it was when it began.
spec fn Trial.has_true_snapshot(self) -> Bool {
  if @snapshot is some(snapshot) {
    snapshot.is_valid() and snapshot.groups.has_same_members(@was)
  }
}

// The newest trial records how the groups came to be as they are, and the others how they came to
// be as they were when it began.
spec fn are_chained<K: Key + Hashable + Copy + Owned>(
  trials: [Trial<K>],
  entries: [Entry<K>],
  now: Groups<K>,
) -> Bool {
  decreases trials.size

  trial = trials.last() else return true
  trial.start <= entries.size
    and trial.records(entries[trial.start..], now)
    and are_chained(trials[..trials.size - 1], entries[..trial.start], trial.was)
}

// With these entries, a trial can list its changes, and can take the groups back to its beginning.
spec fn Trial.records(self, entries: [Entry<K>], now: Groups<K>) -> Bool {
  opaque

  @was.is_well_formed()
    and covers(entries, @was, now)
    and (@is_condensed() or retraces(entries, @was, now))
}

// This trial is sound, and these entries of its own lead to where a sound inner one began.
spec fn Trial.comes_before(self, entries: [Entry<K>], inner: Trial<K>) -> Bool {
  @records(entries, inner.was)
    and @has_true_snapshot()
    and inner.was.is_well_formed()
    and inner.has_true_snapshot()
}

// A key's first entry has the weight that it began with, and a key that has none hasn't changed.
spec fn covers<K: Owned + Copy>(entries: [Entry<K>], was: Groups<K>, now: Groups<K>) -> Bool {
  opaque

  every key: K {
    was.weight_of(key)
      == if first_entry(entries, key) is some(entry) {
        entry.standing?.weight
      } else {
        now.weight_of(key)
      }
  }
}

spec fn first_entry<K: Owned + Copy>(entries: [Entry<K>], key: K) -> Entry<K>? {
  decreases entries.size

  entry = try entries.last()
  if first_entry(entries[..entries.size - 1], key) is some(earlier) { return earlier }
  if identical(entry.key, key) { entry } else { none }
}

// Each entry is one change away from the next, so undoing them all leads from `now` back to `was`.
spec fn retraces<K: Owned + Copy>(entries: [Entry<K>], was: Groups<K>, now: Groups<K>) -> Bool {
  decreases entries.size

  entry = entries.last() else return now.has_same_members(was)
  can_undo(now, entry.key, entry.standing, entry.was)
    and retraces(entries[..entries.size - 1], was, entry.was)
}

// The slots that members keep make no difference to `retraces`.
proof fn retraces_too<K: Owned + Copy>(
  entries: [Entry<K>],
  was: Groups<K>,
  like: Groups<K>,
  now: Groups<K>,
) {
  require retraces(entries, was, like),
    like.is_well_formed(),
    now.is_well_formed(),
    now.has_same_members(like)
  claim retraces(entries, was, now)

  if entries.last() is some(entry) {
    now.is_result_too(entry.was, like, entry.was, entry.key, standing_in(like, entry.key)?.weight)
  }
}

proof fn retraces_both<K: Owned + Copy>(
  earlier: [Entry<K>],
  later: [Entry<K>],
  was: Groups<K>,
  between: Groups<K>,
  now: Groups<K>,
) {
  require retraces(earlier, was, between), retraces(later, between, now)
  require between.is_well_formed(), now.is_well_formed()
  claim retraces(earlier + later, was, now)
  decreases later.size

  if later.last() is some(entry) {
    retraces_both(earlier, later[..later.size - 1], was, between, entry.was)
  } else {
    retraces_too(earlier, was, between, now)
  }
}

proof fn first_entry_of_both<K: Owned + Copy>(earlier: [Entry<K>], later: [Entry<K>], key: K) {
  claim identical(
    first_entry(earlier + later, key),
    first_entry(earlier, key) else first_entry(later, key),
  )
  decreases later.size

  if later.size > 0 { first_entry_of_both(earlier, later[..later.size - 1], key) }
}

proof fn covers_both<K: Owned + Copy>(
  earlier: [Entry<K>],
  later: [Entry<K>],
  was: Groups<K>,
  between: Groups<K>,
  now: Groups<K>,
) {
  require covers(earlier, was, between), covers(later, between, now)
  claim covers(earlier + later, was, now)

  prove every key: K {
    identical(
      first_entry(earlier + later, key),
      first_entry(earlier, key) else first_entry(later, key),
    )
  } by {
    first_entry_of_both(earlier, later, key)
  }
}

proof fn Trial.records_one_more(self, entries: [Entry<K>], entry: Entry<K>, now: Groups<K>) {
  require @records(entries, entry.was), can_undo(now, entry.key, entry.standing, entry.was)
  claim @records(entries + [entry], now)

  // The new entry covers its own change, and the earlier ones cover the rest.
  covers_both(entries, [entry], @was, entry.was, now)
}

proof fn Journal.follows_begin(self, earlier: Journal<K>, now: Groups<K>) {
  require earlier.is_history_of(now), now.is_well_formed(), identical(@entries, earlier.entries)
  require @trials.last() is some(trial)
    and identical(@trials, earlier.trials + [trial])
    and identical(trial.was, now)
    and trial.start == @entries.size
    and not trial.is_condensed()
  claim @is_history_of(now)

  prove identical(@trials[..@trials.size - 1], earlier.trials)
  prove covers(@entries[@entries.size..], now, now)
    and retraces(@entries[@entries.size..], now, now)
}

proof fn Journal.newest_two_are_chained(self, now: Groups<K>) {
  spec (outer, inner) = (@trials[@trials.size - 2], @trials[@trials.size - 1])

  require @is_history_of(now), @trials.size > 1

  claim outer.start <= inner.start <= @entries.size
  claim outer.comes_before(@entries[outer.start..inner.start], inner)
  claim inner.records(@entries[inner.start..], now)
  claim are_chained(@trials[..@trials.size - 2], @entries[..outer.start], outer.was)

  prove are_chained(@trials, @entries, now)
}

// The two newest trials have become one, which has a snapshot if either of them had.
proof fn Journal.follows_keep(self, earlier: Journal<K>, now: Groups<K>) {
  spec last = @trials.size - 1
  spec (merged, outer, inner) = (@trials[last], earlier.trials[last], earlier.trials[last + 1])

  require last >= 0,
    earlier.trials.size == last + 2,
    earlier.is_history_of(now),
    now.is_well_formed()
  require identical(@entries, earlier.entries), identical(@trials[..last], earlier.trials[..last])
  require merged.start == outer.start, identical(merged.was, outer.was), merged.has_true_snapshot()
  require merged.is_condensed() == (outer.is_condensed() or inner.is_condensed())

  claim @is_history_of(now)

  earlier.newest_two_are_chained(now)
  (own, kept) = (@entries[outer.start..inner.start], @entries[inner.start..])
  covers_both(own, kept, outer.was, inner.was, now)
  if not merged.is_condensed() { retraces_both(own, kept, outer.was, inner.was, now) }
  prove merged.records(@entries[outer.start..], now)
  prove every trial in @trials[..last] { trial.has_true_snapshot() }
}

proof fn Journal.follows_change(self, earlier: Journal<K>, was: Groups<K>, now: Groups<K>) {
  require earlier.is_history_of(was), identical(@trials, earlier.trials)
  require @entries.last() is some(entry)
    and identical(@entries, earlier.entries + [entry])
    and identical(entry.was, was)
    and can_undo(now, entry.key, entry.standing, was)
  claim @is_history_of(now)

  if @trials.last() is some(trial) and @entries.last() is some(entry) {
    trial.records_one_more(earlier.entries[trial.start..], entry, now)
  }
}

// A sample or a new index leaves every member where it was, so the journal needn't record them.
pub proof fn Journal.is_still_history_of(self, was: Groups<K>, now: Groups<K>) {
  require @is_history_of(was), was.is_well_formed(), now.is_well_formed(), now.has_same_members(was)
  claim @is_history_of(now)

  if @trials.last() is some(trial) {
    prove trial.records(@entries[trial.start..], was)
    now.same_members_weigh_the_same(was)
    prove covers(@entries[trial.start..], trial.was, now)
    if not trial.is_condensed() { retraces_too(@entries[trial.start..], trial.was, was, now) }
  }
}

spec fn are_differences<K: Owned + Copy>(
  changes: [Change<K>],
  was: Groups<K>,
  now: Groups<K>,
) -> Bool {
  every i, change in changes {
    change.before == was.weight_of(change.key)
      and change.after == now.weight_of(change.key)
      and change.before != change.after
      and every j in 0..i { not identical(changes[j].key, change.key) }
  }
}

pub spec fn lists_differences<K: Owned + Copy>(
  changes: [Change<K>],
  was: Groups<K>,
  now: Groups<K>,
) -> Bool {
  are_differences(changes, was, now) and every key: K {
    now.weight_of(key) == was.weight_of(key) or any change in changes { identical(change.key, key) }
  }
}
