// This file is only here for its proofs, and the package's users can't import it.

import random { Rng }
import ./drawmap { DrawMap, Weight }
import ./hashing { Hashable }

pub type Call<K: Owned> = set(K, Weight) | remove(K) | reserve(Size) | draw | sample(Size)

// A key that's removed, or given a weight of zero, is never drawn or sampled, whatever calls
// follow, until one of them gives it a weight again.
pub fn stays_out<K: Key + Hashable + Copy + Owned>(
  edit map: DrawMap<K>,
  edit rng: Rng,
  key: K,
  is_removed: Bool,
  calls: [Call<K>],
) -> Bool {
  claim result

  if is_removed { map.remove(key) } else { map.set(key, 0) }
  for call in calls {
    invariant not map.has_weight(key)

    match call {
      :set(other, weight) if other == key and weight > 0 => break
      :set(other, weight) => _ = map.set(other, weight)
      :remove(other) => _ = map.remove(other)
      :reserve(more) => map.reserve(more)
      :draw => if map.draw(edit rng) == key { return false }
      :sample(count) => if map.sample(edit rng, count).has(key) { return false }
    }
  }

  true
}

type Table { rows: List<Int> }
type RowId = index of Table.rows

// These are all the types of key that can be recognized by a fingerprint alone.
pub proof fn exact_fingerprints_are_never_shared() {
  claim is_never_mistaken<u8>()
  claim is_never_mistaken<u16>()
  claim is_never_mistaken<u32>()
  claim is_never_mistaken<u64>()
  claim is_never_mistaken<i8>()
  claim is_never_mistaken<i16>()
  claim is_never_mistaken<i32>()
  claim is_never_mistaken<Int>()
  claim is_never_mistaken<Bool>()
  claim is_never_mistaken<Char>()
  claim is_never_mistaken<RowId>()
  claim is_never_mistaken<Text>()
}

spec fn is_never_mistaken<K: Key + Hashable>() -> Bool {
  every a: K {
    every b: K {
      fingerprint = a.drawmap_probe().fingerprint
      if fingerprint.is_exact() and fingerprint == b.drawmap_probe().fingerprint { a == b }
    }
  }
}
