// Shows that a text of 8 to 31 bytes can be read back from its overlapping words.

part of fingerprints

proof fn reads_back(words: TextWords, bytes: [u8]) {
  require 8 <= bytes.size <= longest_short_text
  require words.first == bytes.load_le64(0)
  require if 16 <= bytes.size < 24 { words.third == bytes.load_le64(8) }
  require if bytes.size >= 24 {
    words.second == bytes.load_le64(8) and words.third == bytes.load_le64(16)
  }

  require words.size() == bytes.size
  require every k in 1..8 {
    byte_of(words.tail, k) == byte_of(bytes.load_le64(bytes.size - 8), k)
  }

  claim words.bytes() == bytes

  // Each byte is in the first word, in the tail, or in one of the whole words between them.
  prove every at in 0..bytes.size { words.byte(at) == bytes[at] } by {
    if at < 8 { is_loaded(bytes, 0, at) }
    if 8 <= at <= bytes.size - 8 { is_loaded(bytes, at - at % 8, at % 8) }
  }
}

proof fn is_loaded(bytes: [u8], start: Int, k: Int) {
  require 0 <= start <= bytes.size - 8, 0 <= k < 8
  claim byte_of(bytes.load_le64(start), k) == bytes[start + k]
}
