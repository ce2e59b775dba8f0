// A slow, plain version of DrawMap, with no index and no stored totals. It fixes the order of each
// group and the random numbers that a draw uses, so a seed gives the same keys from both.

import random { Rng }

// A trial has a copy of everything that the map held when it began, and the keys that have changed
// since then, in the order in which they first did.
type Trial<K: Owned> { groups: List<List<(K, Int)>>, changed: List<K> = [] }

pub type PlainMap<K: Equal + Copy + Owned> {
  groups: List<List<(K, Int)>>,
  trials: List<Trial<K>> = [],
}

pub fn PlainMap.new() -> PlainMap<K> { PlainMap { groups: List.filled(64, List<(K, Int)>()) } }

pub fn PlainMap.entries(self) -> List<(K, Int)> { @groups.flatten() }

pub fn PlainMap.set(edit self, key: K, weight: Int) -> ignorable Int? {
  if weight_in(@groups, key) != weight { @note_change(key) }
  if @groups[weight.bit_width()].find_where(entry => entry.0 == key) is some(at) {
    return replace(edit @groups[weight.bit_width()][at].1, weight)
  }

  previous = @remove(key)
  @groups[weight.bit_width()].push((key, weight))
  previous
}

pub fn PlainMap.remove(edit self, key: K) -> ignorable Int? {
  if weight_in(@groups, key) is not none { @note_change(key) }
  for edit group in @groups {
    if group.find_where(entry => entry.0 == key) is some(at) { return group.swap_remove(at).1 }
  }

  none
}

pub fn PlainMap.draw(self, edit rng: Rng) -> K? { @draw_where(edit rng, _ => true) }

pub fn PlainMap.draw_avoiding(self, edit rng: Rng, avoided: K) -> K? {
  first = try @draw(edit rng)
  if first != avoided { return first }
  @draw_where(edit rng, key => key != avoided) else avoided
}

fn PlainMap.draw_where(self, edit rng: Rng, is_allowed: fn(K) -> Bool) -> K? {
  totals = @groups.map(group => {
    group.sum(((key, weight)) => if is_allowed(key) { i128(weight) } else { 0 })
  })

  if totals.sum() == 0 { return none }
  var ticket = ticket_below(edit rng, totals.sum()), number = 63
  while ticket >= totals[number] {
    ticket -= totals[number]
    number -= 1
  }

  loop {
    (key, weight) = @groups[number][rng.below(@groups[number].size)]
    if rng.next() >> (64 - number) < u64(weight) and is_allowed(key) { return key }
  }
}

pub fn PlainMap.sample(self, edit rng: Rng, count: Size) -> List<K> {
  var left = copy self, keys = List<K>()
  while keys.size < count and left.draw(edit rng) is some(key) {
    left.remove(key)
    keys.push(key)
  }

  keys
}

pub fn PlainMap.depth(self) -> Int { @trials.size }

pub fn PlainMap.begin(edit self) { @trials.push(Trial { groups: @groups }) }

pub fn PlainMap.keep(edit self) -> Bool {
  trial = @trials.pop() else return false
  for key in trial.changed { @note_change(key) }
  true
}

pub fn PlainMap.roll_back(edit self) -> Bool {
  trial = @trials.pop() else return false
  @groups = trial.groups
  true
}

pub fn PlainMap.changes(self) -> List<(K, Int?, Int?)> {
  trial = @trials.last() else return []
  trial.changed
    .map(key => (key, weight_in(trial.groups, key), weight_in(@groups, key)))
    .filter(((_, before, after)) => before != after)
}

fn PlainMap.note_change(edit self, key: K) {
  if edit @trials.last() is some(trial) { trial.changed.push_unique(key) }
}

fn weight_in<K: Equal + Copy + Owned>(groups: [List<(K, Int)>], key: K) -> Int? {
  for group in groups {
    if group.first_where(entry => entry.0 == key) is some(entry) { return entry.1 }
  }

  none
}

fn ticket_below(edit rng: Rng, total: i128) -> i128 {
  if total <= Int.max_value() { return rng.below(Int(total)) }
  loop {
    ticket = (i128(rng.below(Int(total >> 63) + 1)) << 63) + (rng.next() >> 1)
    if ticket < total { return ticket }
  }
}
