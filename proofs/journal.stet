// Says what it means for a journal to be the storage's history, and why each call keeps that.

part of journal

pub spec fn Journal.is_history_of(self, now: Storage<K>) -> Bool {
  now.is_valid() and @leads_to(now.groups)
}

// Each undo is one change away from the next, and each trial began where its first undo did.
pub spec fn Journal.leads_to(self, now: Groups<K>) -> Bool {
  opaque

  claim if @depth() == 0 { result }

  (every at, undo in @undos {
    can_undo(@groups_before(at + 1, now), undo.key, undo.standing, undo.was)
  })
    and (every trial in @trials {
      trial.start <= @undos.size
        and trial.was.is_well_formed()
        and is_alike(@groups_before(trial.start, now), trial.was)
    })
    and every inner in 0..@trials.size {
      every outer in 0..inner { @trials[outer].start <= @trials[inner].start }
    }
}

spec fn is_alike<K: Owned + Copy>(a: Groups<K>, b: Groups<K>) -> Bool {
  opaque

  a.has_same_members(b)
}

spec fn Journal.groups_before(self, at: Int, now: Groups<K>) -> Groups<K> {
  if 0 <= at < @undos.size { @undos[at].was } else { now }
}

proof fn Journal.follows_change(self, earlier: Journal<K>, was: Groups<K>, now: Groups<K>) {
  require earlier.leads_to(was), identical(@trials, earlier.trials)
  require @undos.last() is some(undo)
    and identical(@undos, earlier.undos + [undo])
    and identical(undo.was, was)
    and can_undo(now, undo.key, undo.standing, was)
  claim @leads_to(now)
}

proof fn Journal.changed_one_key(self, now: Groups<K>, at: Size) {
  require @leads_to(now), at < @undos.size
  claim @undos[at].standing?.weight == @undos[at].was.weight_of(@undos[at].key)
  claim every key: K {
    identical(key, @undos[at].key)
      or @groups_before(at + 1, now).weight_of(key) == @undos[at].was.weight_of(key)
  }

  prove can_undo(@groups_before(at + 1, now), @undos[at].key, @undos[at].standing, @undos[at].was)
}

proof fn Journal.can_undo_next(self, latest: Groups<K>, now: Groups<K>, at: Size) {
  spec then = @groups_before(at + 1, latest)

  require @leads_to(latest), latest.is_well_formed(), at < @undos.size
  require now.is_well_formed(), now.has_same_members(then)

  claim can_undo(now, @undos[at].key, @undos[at].standing, @undos[at].was)

  undo = @undos[at]

  now.is_result_too(undo.was, then, undo.was, undo.key, standing_in(then, undo.key)?.weight)
}

// A sample or a new index leaves every member where it was, so the journal needn't record them.
pub proof fn Journal.still_leads_to(self, was: Groups<K>, now: Groups<K>) {
  require @leads_to(was), was.is_well_formed(), now.is_well_formed(), now.has_same_members(was)
  claim @leads_to(now)

  if @undos.size > 0 { @can_undo_next(was, now, @undos.size - 1) }
  prove every trial in @trials {
    if trial.start == @undos.size { is_alike(was, trial.was) }
  }

  prove every trial in @trials {
    if trial.start == @undos.size { is_alike(now, trial.was) }
  }
}

proof fn Journal.follows_roll_back(self, earlier: Journal<K>, latest: Groups<K>, now: Groups<K>) {
  require earlier.leads_to(latest), latest.is_well_formed(), identical(@trials, earlier.trials)
  require @trials.last()?.start == @undos.size,
    @undos.size <= earlier.undos.size,
    identical(@undos, earlier.undos[..@undos.size])
  require now.is_well_formed(), now.has_same_members(earlier.groups_before(@undos.size, latest))
  claim @leads_to(now)
  claim @trials.last() is some(trial)
    and now.has_same_members(trial.was)
    and now.has_same_weights(trial.was)

  if @undos.size > 0 { earlier.can_undo_next(latest, now, @undos.size - 1) }
  prove every trial in @trials {
    if trial.start == @undos.size {
      is_alike(earlier.groups_before(@undos.size, latest), trial.was)
    }
  }

  prove every trial in @trials {
    if trial.start == @undos.size { is_alike(now, trial.was) }
  }
}

spec fn are_differences<K: Owned + Copy>(
  changes: [Change<K>],
  was: Groups<K>,
  now: Groups<K>,
) -> Bool {
  every i, change in changes {
    change.before == was.weight_of(change.key)
      and change.after == now.weight_of(change.key)
      and change.before != change.after
      and every j in 0..i { not identical(changes[j].key, change.key) }
  }
}

pub spec fn lists_differences<K: Owned + Copy>(
  changes: [Change<K>],
  was: Groups<K>,
  now: Groups<K>,
) -> Bool {
  are_differences(changes, was, now) and every key: K {
    now.weight_of(key) == was.weight_of(key) or any change in changes { identical(change.key, key) }
  }
}
