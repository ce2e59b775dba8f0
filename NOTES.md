# Notes

## Open questions
None.

## Rules that must always hold
In all of these, a change that was rolled back counts as never made.

1. A key that I removed, or gave a weight of zero, is never drawn.
2. In an ordinary draw, a key's chance is exactly its weight divided by the total.
3. Each group's total, and the map's, is the exact sum of its members' weights, however often they've changed.
4. Drawing several keys without replacement gives no repeats, and leaves all weights as they were.
5. A key has the weight that I last gave it until I remove it, whatever happens to other keys.
6. A lookup, a change, a removal or a draw takes no more steps, on average, with a million keys than with a thousand. This needn't hold for keys that an attacker chooses.
7. However long a trial ran, after a roll back the map answers every later call exactly as it would have if that trial had never begun. That includes what a generator in a given state draws and samples, and the order in which keys are visited.
8. The list of changes has exactly the keys that differ from when the newest open trial began, each once, with both of its weights right.
9. A draw that avoids a key never gives that key while another has weight. Each other key's chance is exactly its weight divided by the total of all the weights but the avoided key's.
10. An open trial's memory is at most in proportion to the size that the map has had during it, plus the number of different keys changed in it. It doesn't keep growing as the same keys change again and again, and it doesn't depend on the room in the index or on inner trials that have ended.
11. A new map that's filled in the order visited goes on exactly as the first one does, but with no trial open.

## Other rules
- A seed draws the same keys as it did in earlier versions of the package, so a saved simulation can be repeated.
- If the avoided key is the only one with weight, `draw_avoiding` leaves the generator as `draw` would.
- A group releases its spare memory once three quarters of its members have left, whether by removals, changes of weight or a roll back.
- The index is only resized when new keys need room.
