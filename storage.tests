test "a long name isn't taken for another that has the same hash" {
  (stored, other) = ("a".repeat(32), "b".repeat(32))
  var storage = Storage<Text>.new()
  _ = storage.set(stored, 5)

  // This is the slot that `stored` would have if the two collided.
  _ = storage.index.insert(other.drawmap_probe(), 5, 0)
  expect storage.get(other) is none
}

// The large weights don't fit in a slot, and their members don't keep their slots.
test "undoing a change puts every key back where it was" {
  base = each(4, 1 << 40)
  keys = List.filled_by(5, n => (n, true))
  var storage = Storage<(Int, Bool)>.new()
  for n in 0..4 { _ = storage.set(keys[n], base + n) }
  standings = keys.map(key => storage.standing(key))
  was: ProofOnly<Groups<(Int, Bool)>> = proof_only(storage.groups)

  changed = each(0..5)
  if each(true, false) {
    _ = storage.remove(keys[changed])
  } else {
    _ = storage.set(keys[changed], each(0, 7, 100, 1 << 40, 1 << 62))
  }

  storage.undo(keys[changed], standings[changed], was)
  expect keys.map(key => storage.standing(key)) == standings
  expect storage.groups.by_number.get(group_of(base)).members.map(member => member.key) == keys[..4]
}

fn filled(weights: [Weight]) -> Storage<Text> {
  var storage = Storage<Text>.new()
  for key, weight in weights { _ = storage.set("{key}", weight) }
  storage
}

test "a compact copy brings back every key's standing, and the index keeps its room" (
  first: List<Weight>,
  second: List<Weight>,
) {
  keys = List.filled_by(first.size + second.size, key => "{key}")
  var original = filled(first), storage = filled(second)
  original.reserve(1_000)
  storage.reserve(1_000)
  standings = keys.map(key => original.standing(key))

  saved = original.compact_copy()
  expect keys.map(key => saved.standing(key)) == standings
  expect not saved.index.has_room(2 * first.size + 7)

  storage.restore(saved.groups)
  expect keys.map(key => storage.standing(key)) == standings
  expect storage.index.has_room(1_000 - first.size)
}
