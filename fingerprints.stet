// What the index keeps of each key. Numbers and short texts are kept whole, so that a search can
// recognize one without the cache misses of visiting its group, and then its bytes.

import splitmix

pub trait Fingerprint: Plain + Equal {
  // Whether its keys are as cheap to copy as to move.
  const has_plain_keys: Bool = false

  from_word(word: u64) -> Self uses nothing

  // Returns true if no other key can have this fingerprint.
  is_exact(self) -> Bool uses nothing

  // Returns a hash whose high bits depend on the whole key.
  spread(self) -> u64 uses nothing
}

// Folds together the two halves of a 128-bit product.
pub fn folded_product(a: u64, b: u64) -> u64 { (a *% b) ^ a.mul_high(b) }

// The hash of a key of any type.
pub type Digest { hash: u64 }

pub Digest is Fingerprint {
  fn from_word(word: u64) -> Digest { Digest { hash: word } }
  fn is_exact(self) -> Bool { false }
  fn spread(self) -> u64 { @hash }
}

// A whole key that fits in one word.
pub type Word { bits: u64 }

pub Word is Fingerprint {
  has_plain_keys = true

  fn from_word(word: u64) -> Word { Word { bits: word } }
  fn is_exact(self) -> Bool { true }
  fn spread(self) -> u64 {
    folded_product(folded_product(@bits, splitmix.increment), salts[0])
  }
}

// A short text's size is the low byte of `tail`, and its bytes fill the rest, some of them twice.
// A longer text has its hash in `first`, and `long_text` in `tail`.
pub type TextWords { first: u64, second: u64, third: u64, tail: u64 }

pub const longest_short_text = 31
const long_text: u64 = 0xff

// Each has a byte that UTF-8 never uses, so no text can cancel one and make a product zero.
const salts: [u64; 4] = [
  0xff51_afd7_ed55_8ccd,
  0xc4ce_b9fe_1a85_ec53,
  0xd6e8_feb8_6659_fd93,
  0x9fb2_1cf9_1e98_df25,
]

pub inline fn TextWords.of_short(bytes: [u8]) -> TextWords {
  require bytes.size <= longest_short_text

  size = u64(bytes.size)
  if bytes.size < 8 {
    return TextWords { first: bytes.load_le64_padded(), second: 0, third: 0, tail: size }
  }

  // Words that overlap save a branch on the size. The byte that the size replaces is among the
  // first 24, so another word has it.
  last = bytes.size - 8
  TextWords {
    first: bytes.load_le64(0),
    second: bytes.load_le64(min(8, last)),
    third: bytes.load_le64(min(16, last)),
    tail: (bytes.load_le64(last) & ~0xff) | size,
  }
}

pub TextWords is Fingerprint {
  fn from_word(word: u64) -> TextWords {
    TextWords { first: word, second: 0, third: 0, tail: long_text }
  }

  fn is_exact(self) -> Bool { @tail != long_text }

  inline fn spread(self) -> u64 {
    front = folded_product(@first ^ salts[0], @second ^ salts[1])
    back = folded_product(@third ^ salts[2], @tail ^ salts[3])
    (front ^ back) *% splitmix.increment
  }
}
