// This file is only here for its proofs, and the package's users can't import it.

import ./hashing { Hashable }

type Table { rows: List<Int> }
type RowId = index of Table.rows

// These are all the types of key that can be recognized by a fingerprint alone.
pub proof fn exact_fingerprints_are_never_shared() {
  claim is_never_mistaken<u8>()
  claim is_never_mistaken<u16>()
  claim is_never_mistaken<u32>()
  claim is_never_mistaken<u64>()
  claim is_never_mistaken<i8>()
  claim is_never_mistaken<i16>()
  claim is_never_mistaken<i32>()
  claim is_never_mistaken<Int>()
  claim is_never_mistaken<Bool>()
  claim is_never_mistaken<Char>()
  claim is_never_mistaken<RowId>()
  claim is_never_mistaken<Text>()
}

spec fn is_never_mistaken<K: Key + Hashable>() -> Bool {
  every a: K {
    every b: K {
      fingerprint = a.drawmap_probe().fingerprint
      if fingerprint.is_exact() and fingerprint == b.drawmap_probe().fingerprint { a == b }
    }
  }
}
