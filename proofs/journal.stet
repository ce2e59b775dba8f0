// Says what it means for a journal to be the storage's history, and why each call keeps that.

part of journal

// Each open trial can list its changes, and can take these groups back to where it began.
pub spec fn Journal.is_history_of(self, now: Groups<K>) -> Bool {
  opaque

  are_chained(@trials, @undos, now) and every trial in @trials { trial.has_true_copy() }
}

// What the journal's methods rely on and keep, given the whole storage and not just its groups.
pub spec fn Journal.is_sound_with(self, now: Storage<K>) -> Bool {
  now.is_valid() and @is_history_of(now.groups)
}

// If a trial has saved a copy of the storage, that's of the storage as it was when it began.
spec fn Trial.has_true_copy(self) -> Bool {
  if @saved is some(saved) { saved.is_valid() and saved.groups.has_same_members(@was) }
}

// The newest trial records how the groups came to be as they are, and the others how they came to
// be as they were when it began.
spec fn are_chained<K: Key + Hashable + Copy + Owned>(
  trials: [Trial<K>],
  undos: [Undo<K>],
  now: Groups<K>,
) -> Bool {
  decreases trials.size

  trial = trials.last() else return true
  trial.start <= undos.size
    and trial.records(undos[trial.start..], now)
    and are_chained(trials[..trials.size - 1], undos[..trial.start], trial.was)
}

// With these undos, a trial can list its changes, and can take the groups back to its beginning.
spec fn Trial.records(self, undos: [Undo<K>], now: Groups<K>) -> Bool {
  opaque

  @was.is_well_formed()
    and covers(undos, @was, now)
    and (@saved is not none or retraces(undos, @was, now))
}

// This trial is sound, and these undos of its own lead to where a sound inner one began.
spec fn Trial.comes_before(self, undos: [Undo<K>], inner: Trial<K>) -> Bool {
  @records(undos, inner.was)
    and @has_true_copy()
    and inner.was.is_well_formed()
    and inner.has_true_copy()
}

// A key's first undo has the weight that it began with, and a key that has none hasn't changed.
spec fn covers<K: Owned + Copy>(undos: [Undo<K>], was: Groups<K>, now: Groups<K>) -> Bool {
  opaque

  every key: K {
    was.weight_of(key)
      == if first_undo(undos, key) is some(undo) {
        undo.standing?.weight
      } else {
        now.weight_of(key)
      }
  }
}

spec fn first_undo<K: Owned + Copy>(undos: [Undo<K>], key: K) -> Undo<K>? {
  decreases undos.size

  undo = try undos.last()
  if first_undo(undos[..undos.size - 1], key) is some(earlier) { return earlier }
  if identical(undo.key, key) { undo } else { none }
}

// Each undo is one change away from the next, so undoing them all leads from `now` back to `was`.
spec fn retraces<K: Owned + Copy>(undos: [Undo<K>], was: Groups<K>, now: Groups<K>) -> Bool {
  decreases undos.size

  undo = undos.last() else return now.has_same_members(was)
  can_undo(now, undo.key, undo.standing, undo.was)
    and retraces(undos[..undos.size - 1], was, undo.was)
}

// The slots that members keep make no difference to `retraces`.
proof fn retraces_too<K: Owned + Copy>(
  undos: [Undo<K>],
  was: Groups<K>,
  like: Groups<K>,
  now: Groups<K>,
) {
  require retraces(undos, was, like),
    like.is_well_formed(),
    now.is_well_formed(),
    now.has_same_members(like)
  claim retraces(undos, was, now)

  if undos.last() is some(undo) {
    now.is_result_too(undo.was, like, undo.was, undo.key, standing_in(like, undo.key)?.weight)
  } else {
    prove like.has_same_members(was)
    prove now.has_same_members(was)
  }
}

proof fn retraces_both<K: Owned + Copy>(
  earlier: [Undo<K>],
  later: [Undo<K>],
  was: Groups<K>,
  between: Groups<K>,
  now: Groups<K>,
) {
  require retraces(earlier, was, between), retraces(later, between, now)
  require between.is_well_formed(), now.is_well_formed()
  claim retraces(earlier + later, was, now)
  decreases later.size

  if later.last() is some(undo) {
    retraces_both(earlier, later[..later.size - 1], was, between, undo.was)
  } else {
    retraces_too(earlier, was, between, now)
  }
}

proof fn first_undo_of_both<K: Owned + Copy>(earlier: [Undo<K>], later: [Undo<K>], key: K) {
  claim identical(
    first_undo(earlier + later, key),
    first_undo(earlier, key) else first_undo(later, key),
  )
  decreases later.size

  if later.size > 0 { first_undo_of_both(earlier, later[..later.size - 1], key) }
}

proof fn covers_both<K: Owned + Copy>(
  earlier: [Undo<K>],
  later: [Undo<K>],
  was: Groups<K>,
  between: Groups<K>,
  now: Groups<K>,
) {
  require covers(earlier, was, between), covers(later, between, now)
  claim covers(earlier + later, was, now)

  prove every key: K {
    identical(
      first_undo(earlier + later, key),
      first_undo(earlier, key) else first_undo(later, key),
    )
  } by {
    first_undo_of_both(earlier, later, key)
  }
}

proof fn Trial.records_one_more(self, undos: [Undo<K>], undo: Undo<K>, now: Groups<K>) {
  require @records(undos, undo.was), can_undo(now, undo.key, undo.standing, undo.was)
  claim @records(undos + [undo], now)

  covers_both(undos, [undo], @was, undo.was, now)
}

proof fn Journal.follows_begin(self, earlier: Journal<K>, now: Groups<K>) {
  require earlier.is_history_of(now), now.is_well_formed(), identical(@undos, earlier.undos)
  require @trials.last() is some(trial)
    and identical(@trials, earlier.trials + [trial])
    and identical(trial.was, now)
    and trial.start == @undos.size
    and trial.saved is none
  claim @is_history_of(now)

  prove identical(@trials[..@trials.size - 1], earlier.trials)
  prove identical(@undos[..@undos.size], earlier.undos)
  prove covers(@undos[@undos.size..], now, now) and retraces(@undos[@undos.size..], now, now)
}

proof fn Journal.newest_two_are_chained(self, now: Groups<K>) {
  spec (outer, inner) = (@trials[@trials.size - 2], @trials[@trials.size - 1])

  require @is_history_of(now), @trials.size > 1

  claim outer.start <= inner.start <= @undos.size
  claim outer.comes_before(@undos[outer.start..inner.start], inner)
  claim inner.records(@undos[inner.start..], now)
  claim are_chained(@trials[..@trials.size - 2], @undos[..outer.start], outer.was)

  prove are_chained(@trials, @undos, now)
  prove are_chained(@trials[..@trials.size - 1], @undos[..inner.start], inner.was)
  prove identical(@undos[..inner.start][outer.start..], @undos[outer.start..inner.start])
  prove identical(@undos[..inner.start][..outer.start], @undos[..outer.start])
  prove identical(@trials[..@trials.size - 1][..@trials.size - 2], @trials[..@trials.size - 2])
}

// The two newest trials have become one, which has a copy if either of them had.
proof fn Journal.follows_keep(self, earlier: Journal<K>, now: Groups<K>) {
  spec last = @trials.size - 1
  spec (merged, outer, inner) = (@trials[last], earlier.trials[last], earlier.trials[last + 1])

  require last >= 0,
    earlier.trials.size == last + 2,
    earlier.is_history_of(now),
    now.is_well_formed()
  require identical(@undos, earlier.undos), identical(@trials[..last], earlier.trials[..last])
  require merged.start == outer.start, identical(merged.was, outer.was), merged.has_true_copy()
  require (merged.saved is none) == (outer.saved is none and inner.saved is none)

  claim @is_history_of(now)

  earlier.newest_two_are_chained(now)
  (own, kept) = (@undos[outer.start..inner.start], @undos[inner.start..])
  covers_both(own, kept, outer.was, inner.was, now)
  if merged.saved is none { retraces_both(own, kept, outer.was, inner.was, now) }
  prove identical(@undos[outer.start..], own + kept)
  prove merged.records(@undos[outer.start..], now)
  prove every trial in @trials[..last] { trial.has_true_copy() }
}

proof fn Journal.follows_change(self, earlier: Journal<K>, was: Groups<K>, now: Groups<K>) {
  require earlier.is_history_of(was), identical(@trials, earlier.trials)
  require @undos.last() is some(undo)
    and identical(@undos, earlier.undos + [undo])
    and identical(undo.was, was)
    and can_undo(now, undo.key, undo.standing, was)
  claim @is_history_of(now)

  if @trials.last() is some(trial) and @undos.last() is some(undo) {
    prove are_chained(@trials, earlier.undos, was)
    trial.records_one_more(earlier.undos[trial.start..], undo, now)
  }
}

// A sample or a new index leaves every member where it was, so the journal needn't record them.
pub proof fn Journal.is_still_history_of(self, was: Groups<K>, now: Groups<K>) {
  require @is_history_of(was), was.is_well_formed(), now.is_well_formed(), now.has_same_members(was)
  claim @is_history_of(now)

  if @trials.last() is some(trial) {
    prove trial.records(@undos[trial.start..], was)
    now.same_members_weigh_the_same(was)
    prove covers(@undos[trial.start..], trial.was, now)
    if trial.saved is none { retraces_too(@undos[trial.start..], trial.was, was, now) }
  }
}

spec fn are_differences<K: Owned + Copy>(
  changes: [Change<K>],
  was: Groups<K>,
  now: Groups<K>,
) -> Bool {
  every i, change in changes {
    change.before == was.weight_of(change.key)
      and change.after == now.weight_of(change.key)
      and change.before != change.after
      and every j in 0..i { not identical(changes[j].key, change.key) }
  }
}

pub spec fn lists_differences<K: Owned + Copy>(
  changes: [Change<K>],
  was: Groups<K>,
  now: Groups<K>,
) -> Bool {
  are_differences(changes, was, now) and every key: K {
    now.weight_of(key) == was.weight_of(key) or any change in changes { identical(change.key, key) }
  }
}
