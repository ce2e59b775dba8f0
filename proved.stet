// This file is only here for its proofs, and the package's users can't import it.

import random { Rng }
import ./drawmap { DrawMap, Weight }
import ./fingerprints { Digest, Fingerprint, TextWords, Word }
import ./hashing { Hashable, is_never_mistaken }

pub type Call<K: Owned> =
  | set(K, Weight)
  | remove(K)
  | reserve(Size)
  | draw
  | draw_avoiding(K)
  | sample(Size)
  | begin
  | keep
  | roll_back

// A key that's removed, or given a weight of zero, is never drawn or sampled, whatever calls
// follow, until one of them gives it a weight again or rolls that change back.
fn stays_out<K: Key + Hashable + Copy + Owned>(
  edit map: DrawMap<K>,
  edit rng: Rng,
  key: K,
  is_removed: Bool,
  calls: [Call<K>],
) -> Bool {
  claim result

  if is_removed { map.remove(key) } else { map.set(key, 0) }

  // This many of the open trials began before that change.
  var around = map.depth()
  for call in calls {
    invariant not map.has_weight(key) and around <= map.depth()
    invariant every trial, was in map.beginnings() { trial < around or not was.has_weight(key) }

    match call {
      :set(other, weight) if other == key and weight > 0 => break
      :set(other, weight) => _ = map.set(other, weight)
      :remove(other) => _ = map.remove(other)
      :reserve(more) => map.reserve(more)
      :draw => if map.draw(edit rng) == key { return false }
      :draw_avoiding(other) => if map.draw_avoiding(edit rng, other) == key { return false }
      :sample(count) => if map.sample(edit rng, count).has(key) { return false }
      :begin => map.begin()
      :keep => {
        map.keep()
        around = min(around, map.depth())
      }
      :roll_back if around > 0 and around == map.depth() => break
      :roll_back => _ = map.roll_back()
    }
  }

  true
}

// Whatever calls are made in a trial, rolling it back gives the map that it began with, and leaves
// the trials around it as they were. The calls stop before one that would end the trial.
fn comes_back<K: Key + Hashable + Copy + Owned>(
  edit map: DrawMap<K>,
  edit rng: Rng,
  calls: [Call<K>],
) {
  claim map.is_arranged_as(old map) and map.depth() == (old map).depth()
  claim identical(map.beginnings(), (old map).beginnings())

  map.begin()
  depth = map.depth()
  spec began = map.beginnings()
  for call in calls {
    // This trial and those around it are still open, with the same beginnings.
    invariant map.depth() >= depth and identical(map.beginnings()[..depth], began)

    match call {
      :set(key, weight) => _ = map.set(key, weight)
      :remove(key) => _ = map.remove(key)
      :reserve(more) => map.reserve(more)
      :draw => _ = map.draw(edit rng)
      :draw_avoiding(key) => _ = map.draw_avoiding(edit rng, key)
      :sample(count) => _ = map.sample(edit rng, count)
      :begin => map.begin()
      :keep | :roll_back if map.depth() == depth => break
      :keep => _ = map.keep()
      :roll_back => _ = map.roll_back()
    }
  }

  while map.depth() > depth {
    invariant map.depth() >= depth and identical(map.beginnings()[..depth], began)

    map.keep()
  }

  map.roll_back()
}

// Unless an ordinary draw gives the avoided key, a draw that avoids it gives the same answer, and
// leaves the generator in the same state.
fn follows_ordinary_draw<K: Key + Hashable + Copy + Owned>(
  map: DrawMap<K>,
  start: Rng,
  avoided: K,
) -> ProofOnly<Bool> {
  claim result

  var rng = copy start, other_rng = copy start
  ordinary = map.draw(edit rng)
  avoiding = map.draw_avoiding(edit other_rng, avoided)
  proof_only(ordinary == avoided or (avoiding == ordinary and identical(rng, other_rng)))
}

// The map's claims are proved for the types of key that it's used with. These three have each kind
// of fingerprint.
pub fn use_each_kind_of_key(edit rng: Rng, number: Int, name: Text) -> Bool {
  claim result

  use_map(edit rng, number) and use_map(edit rng, name) and use_map(edit rng, (number, true))
}

// A key that has just been added is found, and is drawn if it's the only one.
//
// That claim doesn't need `comes_back` or `follows_ordinary_draw`. Like `stays_out`, they're called
// because a generic function is only proved for the types of key that it's called with. Each is
// then proved for any arguments, and not just these, as are the map's methods that it calls.
fn use_map<K: Key + Hashable + Copy + Owned>(edit rng: Rng, key: K) -> Bool {
  claim result

  var map = DrawMap<K>.new(), tried = DrawMap<K>.new()
  comes_back(edit tried, edit rng, [])
  _ = follows_ordinary_draw(tried, rng, key)
  map.set(key, 1)
  map.has(key)
    and map.get(key) == 1
    and map.changes().is_empty()
    and map.draw(edit rng) == key
    and stays_out(edit map, edit rng, key, true, [])
}

type Table { rows: List<Int> }
type RowId = index of Table.rows

// These are all the types of key that can be recognized by a fingerprint alone.
pub proof fn exact_fingerprints_are_never_shared() {
  claim is_never_mistaken<u8>()
  claim is_never_mistaken<u16>()
  claim is_never_mistaken<u32>()
  claim is_never_mistaken<u64>()
  claim is_never_mistaken<i8>()
  claim is_never_mistaken<i16>()
  claim is_never_mistaken<i32>()
  claim is_never_mistaken<Int>()
  claim is_never_mistaken<Bool>()
  claim is_never_mistaken<Char>()
  claim is_never_mistaken<RowId>()
  claim is_never_mistaken<Text>()
}

// This stands for a caller's type. Any two of its keys may have the same hash.
type OwnKey<F: Fingerprint> { id: Int, code: u64 }

OwnKey<F: Fingerprint> is Hashable {
  IndexedAs = F
  fn hash(self, _state: u64) -> u64 { @code }
}

// A caller's keys are kept apart, whatever their hashes, and whichever fingerprint they ask for.
pub proof fn own_keys_are_never_mistaken() {
  claim is_never_mistaken<OwnKey<Digest>>()
  claim is_never_mistaken<OwnKey<Word>>()
  claim is_never_mistaken<OwnKey<TextWords>>()
}
