# Notes

## Open questions
- What should `draw_avoiding` give when the map has keys, but none of them has any weight? Its ticket gives the avoided key "when no other key has any weight", but here that key is absent or weighs zero, and SPEC.md says that such a key is never drawn. Rule 1 was kept, so it gives none, as `draw` does.

## Rules that must always hold
In all of these, a change that was rolled back counts as never made.

1. A key that I removed, or gave a weight of zero, is never drawn.
2. In an ordinary draw, a key's chance is exactly its weight divided by the total.
3. Each group's total, and the map's, is the exact sum of its members' weights, however often they've changed.
4. Drawing several keys without replacement gives no repeats, and leaves all weights as they were.
5. A key has the weight that I last gave it until I remove it, whatever happens to other keys.
6. A lookup, a change, a removal or a draw takes no more steps, on average, with a million keys than with a thousand. This needn't hold for keys that an attacker chooses.
7. After a roll back, the map answers every later call exactly as it would have if that trial had never begun. That includes what a generator in a given state draws and samples, and the order in which keys are visited.
8. The list of changes has exactly the keys that differ from when the newest open trial began, each once, with both of its weights right.
9. A draw that avoids a key never gives that key while another has weight.
10. Each other key's chance is then exactly its weight divided by the total of all the weights but the avoided key's.

## Other rules
- A seed draws the same keys as it did in earlier versions of the package, so a saved simulation can be repeated.
- If the avoided key is the only one with weight, `draw_avoiding` gives it, and leaves the generator as `draw` would.
- A group releases its spare memory once three quarters of its members have left, whether by removals, changes of weight or a roll back. The index is only resized when new keys need room.
- A program that opens no trial pays for none, in speed or in memory.
