test "a long name isn't taken for another that has the same hash" {
  (stored, other) = ("a".repeat(32), "b".repeat(32))
  var storage = Storage<Text>.new()
  _ = storage.set(stored, 5)

  // This is the slot that `stored` would have if the two collided.
  _ = storage.index.insert(other.drawmap_probe(), 5, 0)
  expect storage.get(other) is none
}
