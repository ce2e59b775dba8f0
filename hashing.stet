// Hashes keys for the index. Stet doesn't expose the hash that its own Map uses, so this package
// has a trait of its own. The hash is fast and has no secret, so an attacker could find collisions.

import splitmix
import type_parts
import ./fingerprints {
  Digest, Fingerprint, Probe, TextWords, Word, folded_product, probe_of_number, probe_of_text,
}

// What a key's type has to meet. `hash` returns `state` with the value mixed in, and values that
// are equal must give the same result.
pub trait Hashable reads {
  hash(self, state: u64) -> u64 uses nothing

  // These say what the index keeps of a key, and callers leave them out. The function has a prefix
  // because a caller's type can't have a method of the same name.
  type IndexedAs: Fingerprint = Digest
  internal drawmap_probe(self) -> Probe<Self.IndexedAs> uses nothing {
    Probe.from_word(hash_of(self))
  }
}

// Returns a hash whose low bits and high bits both depend on the whole key.
pub fn hash_of<K: Hashable>(key: K) -> u64 { splitmix.mix(key.hash(splitmix.increment)) }

// Two different keys never share an exact fingerprint. This isn't a claim on Hashable, since every
// importer would then have to repeat most of the package's proofs. Add a new type to proved.stet.
pub spec fn is_never_mistaken<K: Key + Hashable>() -> Bool {
  every a: K {
    every b: K {
      probe = a.drawmap_probe()
      if probe.is_exact and probe.fingerprint == b.drawmap_probe().fingerprint { a == b }
    }
  }
}

// Mixes in one word.
fn absorb(state: u64, word: u64) -> u64 { folded_product(state ^ word, splitmix.increment) }

Text is Hashable {
  fn hash(self, state: u64) -> u64 {
    bytes = @bytes
    var mixed = bytes.size.hash(state)
    if bytes.size < 8 { return absorb(mixed, bytes.load_le64_padded()) }

    // The last word may overlap the one before it, which saves a loop over the odd bytes.
    last = bytes.size - 8
    for at in 0..last by 8 { mixed = absorb(mixed, bytes.load_le64(at)) }
    absorb(mixed, bytes.load_le64(last))
  }

  inline fn drawmap_probe(self) -> Probe<TextWords> { probe_of_text(@bytes) }
}

u8 is Hashable {
  fn hash(self, state: u64) -> u64 { absorb(state, self) }
  fn drawmap_probe(self) -> Probe<Word> { probe_of_number(self) }
}

u16 is Hashable {
  fn hash(self, state: u64) -> u64 { absorb(state, self) }
  fn drawmap_probe(self) -> Probe<Word> { probe_of_number(self) }
}

u32 is Hashable {
  fn hash(self, state: u64) -> u64 { absorb(state, self) }
  fn drawmap_probe(self) -> Probe<Word> { probe_of_number(self) }
}

u64 is Hashable {
  fn hash(self, state: u64) -> u64 { absorb(state, self) }
  fn drawmap_probe(self) -> Probe<Word> { probe_of_number(self) }
}

i8 is Hashable {
  fn hash(self, state: u64) -> u64 { absorb(state, u64.wrap(self)) }
  fn drawmap_probe(self) -> Probe<Word> { probe_of_number(u64.wrap(self)) }
}

i16 is Hashable {
  fn hash(self, state: u64) -> u64 { absorb(state, u64.wrap(self)) }
  fn drawmap_probe(self) -> Probe<Word> { probe_of_number(u64.wrap(self)) }
}

i32 is Hashable {
  fn hash(self, state: u64) -> u64 { absorb(state, u64.wrap(self)) }
  fn drawmap_probe(self) -> Probe<Word> { probe_of_number(u64.wrap(self)) }
}

Int is Hashable {
  fn hash(self, state: u64) -> u64 { absorb(state, u64.wrap(self)) }
  fn drawmap_probe(self) -> Probe<Word> { probe_of_number(u64.wrap(self)) }
}

Bool is Hashable {
  fn hash(self, state: u64) -> u64 { Int(self).hash(state) }
  fn drawmap_probe(self) -> Probe<Word> { probe_of_number(u64(Int(self))) }
}

Char is Hashable {
  fn hash(self, state: u64) -> u64 { Int(self).hash(state) }
  fn drawmap_probe(self) -> Probe<Word> { probe_of_number(u64(Int(self))) }
}

i128 is Hashable {
  fn hash(self, state: u64) -> u64 { absorb(absorb(state, u64.wrap(self)), u64.wrap(self >> 64)) }
}

List<T: Hashable> is Hashable {
  fn hash(self, state: u64) -> u64 { hash_items(self, state) }
}

type_parts.Array<T: Hashable, n> is Hashable {
  fn hash(self, state: u64) -> u64 { hash_items(self, state) }
}

fn hash_items<T: Hashable>(items: [T], state: u64) -> u64 {
  var mixed = items.size.hash(state)
  for item in items { mixed = item.hash(mixed) }
  mixed
}

every Index is Hashable {
  IndexedAs = Word
  fn hash(self, state: u64) -> u64 { Int(self).hash(state) }
  fn drawmap_probe(self) -> Probe<Word> { probe_of_number(u64(Int(self))) }
}

every record of Hashable is Hashable {
  fn hash(self, state: u64) -> u64 {
    var mixed = state
    for part in Self { mixed = self[part].hash(mixed) }
    mixed
  }
}

every wrapper of Hashable is Hashable {
  fn hash(self, state: u64) -> u64 {
    var mixed = state
    for part in Self { mixed = self[part].hash(mixed) }
    mixed
  }
}

every variant of Hashable is Hashable {
  fn hash(self, state: u64) -> u64 {
    match self {
      for case(values) => {
        var mixed = case.index.hash(state)
        for part in case { mixed = values[part].hash(mixed) }
        mixed
      }
    }
  }
}
