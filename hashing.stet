// Hashes keys for the index. Stet doesn't expose the hash that its own Map uses, so this package
// has a trait of its own. The hash is fast and has no secret, so an attacker could find collisions.

import splitmix
import type_parts
import ./fingerprints { Digest, Fingerprint, Probe, TextWords, Word, folded_product, probe_of_text }

// What a key's type has to meet. `hash` returns `state` with the value mixed in, and values that
// are equal must give the same result.
pub trait Hashable reads {
  hash(self, state: u64) -> u64 uses nothing

  // These say what the index keeps of a key, and callers leave them out. The functions have a
  // prefix because a caller's type can't have a method of the same name.
  type IndexedAs: Fingerprint = Digest

  internal drawmap_probe(self) -> Probe<Self.IndexedAs> uses nothing {
    // A key can be read back from an exact fingerprint, so no other key has that one.
    claim if result.fingerprint.is_exact() {
      identical(Self.drawmap_key_in(result.fingerprint), some(self))
    }

    Probe.from_word(hash_of(self))
  }

  internal spec drawmap_key_in(_fingerprint: Self.IndexedAs) -> Self? { none }
}

// Returns a hash whose low bits and high bits both depend on the whole key.
pub fn hash_of<K: Hashable>(key: K) -> u64 { splitmix.mix(key.hash(splitmix.increment)) }

// Mixes in one word.
fn absorb(state: u64, word: u64) -> u64 { folded_product(state ^ word, splitmix.increment) }

Text is Hashable {
  fn hash(self, state: u64) -> u64 {
    bytes = @bytes
    var mixed = bytes.size.hash(state)
    if bytes.size < 8 { return absorb(mixed, bytes.load_le64_padded()) }

    // The last word may overlap the one before it, which saves a loop over the odd bytes.
    last = bytes.size - 8
    for at in 0..last by 8 { mixed = absorb(mixed, bytes.load_le64(at)) }
    absorb(mixed, bytes.load_le64(last))
  }

  inline fn drawmap_probe(self) -> Probe<TextWords> { probe_of_text(@bytes) }
  spec fn drawmap_key_in(words: TextWords) -> Text? { words.bytes().utf8() }
}

u8 is Hashable {
  fn hash(self, state: u64) -> u64 { absorb(state, self) }
  fn drawmap_probe(self) -> Probe<Word> { Probe.from_word(self) }
  spec fn drawmap_key_in(word: Word) -> u8? { u8.wrap(word.bits) }
}

u16 is Hashable {
  fn hash(self, state: u64) -> u64 { absorb(state, self) }
  fn drawmap_probe(self) -> Probe<Word> { Probe.from_word(self) }
  spec fn drawmap_key_in(word: Word) -> u16? { u16.wrap(word.bits) }
}

u32 is Hashable {
  fn hash(self, state: u64) -> u64 { absorb(state, self) }
  fn drawmap_probe(self) -> Probe<Word> { Probe.from_word(self) }
  spec fn drawmap_key_in(word: Word) -> u32? { u32.wrap(word.bits) }
}

u64 is Hashable {
  fn hash(self, state: u64) -> u64 { absorb(state, self) }
  fn drawmap_probe(self) -> Probe<Word> { Probe.from_word(self) }
  spec fn drawmap_key_in(word: Word) -> u64? { word.bits }
}

i8 is Hashable {
  fn hash(self, state: u64) -> u64 { absorb(state, u64.wrap(self)) }
  fn drawmap_probe(self) -> Probe<Word> { Probe.from_word(u64.wrap(self)) }
  spec fn drawmap_key_in(word: Word) -> i8? { i8.wrap(word.bits) }
}

i16 is Hashable {
  fn hash(self, state: u64) -> u64 { absorb(state, u64.wrap(self)) }
  fn drawmap_probe(self) -> Probe<Word> { Probe.from_word(u64.wrap(self)) }
  spec fn drawmap_key_in(word: Word) -> i16? { i16.wrap(word.bits) }
}

i32 is Hashable {
  fn hash(self, state: u64) -> u64 { absorb(state, u64.wrap(self)) }
  fn drawmap_probe(self) -> Probe<Word> { Probe.from_word(u64.wrap(self)) }
  spec fn drawmap_key_in(word: Word) -> i32? { i32.wrap(word.bits) }
}

Int is Hashable {
  fn hash(self, state: u64) -> u64 { absorb(state, u64.wrap(self)) }
  fn drawmap_probe(self) -> Probe<Word> { Probe.from_word(u64.wrap(self)) }
  spec fn drawmap_key_in(word: Word) -> Int? { Int.wrap(word.bits) }
}

Bool is Hashable {
  fn hash(self, state: u64) -> u64 { Int(self).hash(state) }
  fn drawmap_probe(self) -> Probe<Word> { Probe.from_word(u64(Int(self))) }
  spec fn drawmap_key_in(word: Word) -> Bool? { word.bits == 1 }
}

Char is Hashable {
  fn hash(self, state: u64) -> u64 { Int(self).hash(state) }
  fn drawmap_probe(self) -> Probe<Word> { Probe.from_word(u64(Int(self))) }
  spec fn drawmap_key_in(word: Word) -> Char? { Char.of(u32.wrap(word.bits)) }
}

i128 is Hashable {
  fn hash(self, state: u64) -> u64 { absorb(absorb(state, u64.wrap(self)), u64.wrap(self >> 64)) }
}

List<T: Hashable> is Hashable {
  fn hash(self, state: u64) -> u64 { hash_items(self, state) }
}

type_parts.Array<T: Hashable, n> is Hashable {
  fn hash(self, state: u64) -> u64 { hash_items(self, state) }
}

fn hash_items<T: Hashable>(items: [T], state: u64) -> u64 {
  var mixed = items.size.hash(state)
  for item in items { mixed = item.hash(mixed) }
  mixed
}

every Index is Hashable {
  IndexedAs = Word
  fn hash(self, state: u64) -> u64 { Int(self).hash(state) }
  fn drawmap_probe(self) -> Probe<Word> { Probe.from_word(u64(Int(self))) }
  spec fn drawmap_key_in(word: Word) -> Self? { Self(u32.wrap(word.bits)) }
}

every record of Hashable is Hashable {
  fn hash(self, state: u64) -> u64 {
    var mixed = state
    for part in Self { mixed = self[part].hash(mixed) }
    mixed
  }
}

every wrapper of Hashable is Hashable {
  fn hash(self, state: u64) -> u64 {
    var mixed = state
    for part in Self { mixed = self[part].hash(mixed) }
    mixed
  }
}

every variant of Hashable is Hashable {
  fn hash(self, state: u64) -> u64 {
    match self {
      for case(values) => {
        var mixed = case.index.hash(state)
        for part in case { mixed = values[part].hash(mixed) }
        mixed
      }
    }
  }
}
