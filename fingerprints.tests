test "short texts have different fingerprints, whichever byte differs" {
  var seen = Set<TextWords>()
  for size in 0..=longest_short_text {
    for marked in 0..=size {
      bytes = List.filled_by(size, at => u8(Int(at == marked)))
      probe = probe_of_text(bytes)
      expect probe.is_exact and not seen.has(probe.fingerprint)
      seen.add(probe.fingerprint)
    }
  }
}

test "a hash is never taken for a whole key" (hash: u64) {
  expect not Probe<Digest>.from_word(hash).is_exact
  expect not Probe<Word>.from_word(hash).is_exact
  expect not Probe<TextWords>.from_word(hash).is_exact
}
