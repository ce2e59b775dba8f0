// The calls that change a map, as data, so that tests can make them up and repeat them.

import drawmap { DrawMap, Hashable, Weight }
import random { Rng }

pub type Step<K: Owned> = set(K, Weight) | remove(K) | reserve(u8) | begin | keep | roll_back

// What a step's call returned.
pub type Answer = nothing | previous(Weight?) | ended(Bool)

// The most bits that a random weight may have.
pub type Width = Int where 1 <= it <= 63

// How often each kind of step comes up, relative to the others.
pub data Odds {
  set: Int = 0,
  remove: Int = 0,
  reserve: Int = 0,
  begin: Int = 0,
  keep: Int = 0,
  roll_back: Int = 0,

  // The most that a `reserve` asks for. The index only gets crowded if that's small.
  most_room: u8 = 0,
}

// The weights mostly fall in a few neighboring groups, so that keys both share groups and move.
pub fn random_step<K: Copy + Owned>(edit rng: Rng, odds: Odds, keys: [K], width: Width) -> Step<K> {
  key = keys[rng.below(keys.size)]
  weight = Int(rng.next() >> (64 - width)) >> rng.below(5)
  choices: List<(Int, Step<K>)> = [
    (odds.set, :set(key, weight)),
    (odds.remove, :remove(key)),
    (odds.reserve, :reserve(u8(rng.between(0, odds.most_room)))),
    (odds.begin, :begin),
    (odds.keep, :keep),
    (odds.roll_back, :roll_back),
  ]

  var ticket = rng.below(choices.sum(((share, _)) => share))
  for (share, step) in choices {
    if ticket < share { return step }
    ticket -= share
  }

  panic("every ticket belongs to a step")
}

// Returns the same step for another type of key.
pub fn with_key<K: Owned, L: Owned>(step: Step<K>, key_of: fn(K) -> L) -> Step<L> {
  match step {
    :set(key, weight) => :set(key_of(key), weight)
    :remove(key) => :remove(key_of(key))
    :reserve(more) => :reserve(more)
    :begin => :begin
    :keep => :keep
    :roll_back => :roll_back
  }
}

pub fn play<K: Key + Hashable + Copy + Owned>(
  edit map: DrawMap<K>,
  step: Step<K>,
) -> ignorable Answer {
  match step {
    :set(key, weight) => return :previous(map.set(key, weight))
    :remove(key) => return :previous(map.remove(key))
    :reserve(more) => map.reserve(more)
    :begin => map.begin()
    :keep => return :ended(map.keep())
    :roll_back => return :ended(map.roll_back())
  }

  :nothing
}

// Plays a step, unless it would end one of the `outer` oldest trials.
pub fn play_inside<K: Key + Hashable + Copy + Owned>(
  edit map: DrawMap<K>,
  step: Step<K>,
  outer: Size,
) -> ignorable Answer {
  if map.depth() == outer and step is :keep | :roll_back { return :nothing }
  play(edit map, step)
}
