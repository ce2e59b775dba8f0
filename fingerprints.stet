// What the index keeps of each key. Numbers and short texts are kept whole, so that a search can
// recognize one without the cache misses of visiting its group, and then its bytes.

part proofs/fingerprints

import splitmix

pub trait Fingerprint: Plain + Key {
  // Whether its keys are as cheap to copy as to move.
  const has_plain_keys: Bool = false

  // Whether it fills so much of a cache line that a search soon needs the next line.
  const is_wide: Bool = false

  from_word(word: u64) -> Self uses nothing

  // Returns a hash whose bits all depend on the whole key.
  spread(self) -> u64 uses nothing
}

// What a search needs to know of a key.
pub type Probe<F: Fingerprint> {
  pub readonly fingerprint: F,
  pub readonly hash: u64,

  // Whether the fingerprint was made from the whole key, so that no other key can have it.
  pub readonly is_exact: Bool,
}
  claim @hash == @fingerprint.spread()

pub inline fn Probe.of(fingerprint: F) -> Probe<F> {
  Probe { fingerprint, hash: fingerprint.spread(), is_exact: false }
}

inline fn Probe.exact(fingerprint: F) -> Probe<F> {
  Probe { fingerprint, hash: fingerprint.spread(), is_exact: true }
}

pub inline fn Probe.from_word(word: u64) -> Probe<F> { Probe.of(F.from_word(word)) }

// Folds together the two halves of a 128-bit product.
pub fn folded_product(a: u64, b: u64) -> u64 { (a *% b) ^ a.mul_high(b) }

// The hash of a key of any type.
pub type Digest { hash: u64 }

pub Digest is Equal

pub Digest is Fingerprint {
  fn from_word(word: u64) -> Digest { Digest { hash: word } }
  fn spread(self) -> u64 { @hash }
}

// A whole key that fits in one word.
pub type Word { bits: u64 }

pub inline fn probe_of_number(bits: u64) -> Probe<Word> { Probe.exact(Word { bits }) }

pub Word is Equal

pub Word is Fingerprint {
  has_plain_keys = true

  fn from_word(word: u64) -> Word { Word { bits: word } }
  fn spread(self) -> u64 {
    folded_product(folded_product(@bits, splitmix.increment), salts[0])
  }
}

// A short text's size is the low byte of `tail`, and its bytes fill the rest, some of them twice.
// A longer text has its hash in `first`, and `long_text` in `tail`.
pub type TextWords { first: u64, second: u64, third: u64, tail: u64 }

const longest_short_text = 31
const long_text: u64 = 0xff

// Each has a byte that UTF-8 never uses, so no text can cancel one and make a product zero.
const salts: [u64; 4] = [
  0xff51_afd7_ed55_8ccd,
  0xc4ce_b9fe_1a85_ec53,
  0xd6e8_feb8_6659_fd93,
  0x9fb2_1cf9_1e98_df25,
]

const blank_word: [u8; 8] = [0; 8]

pub spec fn TextWords.is_short(self) -> Bool { @tail != long_text }

// Reads a short text back from its fingerprint.
pub spec fn TextWords.bytes(self) -> [u8] {
  opaque

  range_list(0, @size()).map(at => @byte(at))
}

spec fn TextWords.size(self) -> Int { Int(@tail % 256) }

spec fn TextWords.byte(self, at: Int) -> u8 {
  require 0 <= at < @size()

  if at < 8 { return byte_of(@first, at) }
  if at > @size() - 8 { return byte_of(@tail, at + 8 - @size()) }
  byte_of(if at < 16 and @size() >= 24 { @second } else { @third }, at % 8)
}

// The usual case is worked out before any branch, on stand-in bytes if need be. That lets the
// compiler share the work between a `get` and a `set` of one key, which an `if` here would prevent.
pub inline fn probe_of_text(bytes: [u8]) -> Probe<TextWords> {
  claim result.is_exact == (bytes.size <= 31)
  claim result.is_exact == result.fingerprint.is_short()
  claim if result.is_exact { result.fingerprint.bytes() == bytes }

  is_usual = (bytes.size >= 8) & (bytes.size <= longest_short_text)
  usual = Probe.exact(overlapping_words([blank_word[..], bytes][Int(is_usual)]))
  if is_usual { return usual }

  if bytes.size > longest_short_text { return Probe.from_word(hash_long_text(bytes)) }
  Probe.exact(padded_word(bytes))
}

// Takes up to 7 bytes.
inline fn padded_word(bytes: [u8]) -> TextWords {
  claim if bytes.size < 8 { result.is_short() and result.bytes() == bytes }

  TextWords { first: bytes.load_le64_padded(), second: 0, third: 0, tail: u64(bytes.size) }
}

// Hashes 16 bytes at a time. The last block may overlap the one before it.
inline fn hash_long_text(bytes: [u8]) -> u64 {
  var state = u64(bytes.size) *% splitmix.increment
  last = bytes.size - 16
  for at in 0..last by 16 { state = absorb_block(state, bytes, at) }
  absorb_block(state, bytes, last)
}

inline fn absorb_block(state: u64, bytes: [u8], at: Size) -> u64 {
  folded_product(bytes.load_le64(at) ^ state, bytes.load_le64(at + 8) ^ salts[1])
}

// Takes 8 to 31 bytes. The first three words cover its whole words, and `tail` its last 7 bytes.
inline fn overlapping_words(bytes: [u8]) -> TextWords {
  claim if bytes.size <= longest_short_text { result.is_short() and result.bytes() == bytes }

  last = bytes.size - 8
  last_whole = last & ~7
  words = TextWords {
    first: bytes.load_le64(0),
    second: bytes.load_le64(last_whole >> 1),
    third: bytes.load_le64(last_whole),
    tail: (bytes.load_le64(last) & ~0xff) | u64(bytes.size),
  }

  proof if bytes.size <= longest_short_text { reads_back(words, bytes) }

  words
}

pub TextWords is Equal

pub TextWords is Fingerprint {
  is_wide = true

  fn from_word(word: u64) -> TextWords {
    TextWords { first: word, second: 0, third: 0, tail: long_text }
  }

  inline fn spread(self) -> u64 {
    front = folded_product(@first ^ salts[0], @second ^ salts[1])
    back = folded_product(@third ^ salts[2], @tail ^ salts[3])
    folded_product(front ^ back, splitmix.increment)
  }
}
