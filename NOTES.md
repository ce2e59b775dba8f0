# Notes

## Open questions
- **Does constant time have to hold for keys that an attacker chooses?** SPEC.md speaks of simulations, so the hashes have no secret, and rule 6 doesn't hold for such keys. The alternative is for `new` to take a secret for a keyed hash. That would slow lookups, but not change what a seed draws.
- **Should the index shrink when keys are removed?** It doesn't, so that the room from `reserve` lasts. A map that once had a million names keeps 84 MB until it's dropped.
- **How wide is a weight?** SPEC.md only says that the width is fixed. Here it's any Int that isn't negative, so 63 bits. Totals have 128 bits, so no mix of weights is refused.
- **What if a caller asks for more keys than can be drawn?** They get every key that has a weight above zero, as `sample` in Stet's `random` would give them, and no failure.

## Rules that must always hold
1. A key that I removed, or gave a weight of zero, is never drawn.
2. A key's chance of being drawn is exactly its weight divided by the total.
3. Each group's total, and the map's, is the exact sum of its members' weights, however often they've changed.
4. Drawing several keys without replacement gives no repeats, and leaves all weights as they were.
5. A key has the weight that I last gave it until I remove it, whatever happens to other keys.
6. A lookup, a change, a removal or a draw takes no more steps, on average, with a million keys than with a thousand.

## Other rules
- A seed draws the same keys as it did in earlier versions of the package, so a saved simulation can be repeated.
- A group releases its spare memory once three quarters of its members have left. The index is only resized when new keys need room.
