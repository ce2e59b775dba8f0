# Reviews

## 2027-01-08, at e0739e4
**No bug was found.** The package was called from other projects.

### What was tried
- 3.6 million random calls against a plain array, with nested trials, and with each roll back compared to a copy of the map. They had ties, weights at every power of two up to 2^63 - 1, samples of 2^56 keys, and drawn keys passed straight back to `set` and `draw_avoiding`. The keys included extreme integers, empty, NUL and non-ASCII texts, nested lists, and a type with only three hashes.
- The proportions of `draw`, `draw_avoiding` and `sample`, against exact chances on about 600 small maps, with totals past 2^64. The worst of 18,802 counts was 3.8 standard deviations off, as chance would have it.
- A million keys in each of 21 regular patterns, such as grids, high bits and padded names. Filling, changing, sampling, removing and rolling back all of them took 0.9 to 3.2 s. Trials that kept crossing a resize stayed quick.
- 29 types of key, including recursive and empty ones. Every kind that README.md lists works. Keys with a float, a Map or their own `==` don't compile, and nor do Decimal, Duration and Path.
- A caller's own claim about a roll back, which was proved for eight types of key in under 20 s each. The README's first example and the demo run, and a negative weight panics.

### Gaps, for the owner to decide
- **A map whose weights are all zero.** After `set(1, 0)` in a new map, `draw_avoiding(edit rng, 1)` gives none, so a walker can still stall. That follows SPEC.md, and is the open question in NOTES.md.
- **A trial that stays open grows with every change, even to the same keys.** Keeping 20 million changes to ten keys inside one outer trial took 490 MB, and `changes` then took 0.2 s to list the ten. README.md allows this, but a long run that uses a trial as a checkpoint could run out of memory.
- **Keys that an attacker chooses,** which the owner has already accepted. Adding 160,000 chosen numbers, all below 42 million, took 23 s, where ordinary ones took 15 ms.

### What's called proved
- README.md said it was proved that the second draw of `draw_avoiding` leaves out just the avoided key's weight. Only the helper that does so is proved. With `draw_other` changed to pick its group by `group_holding`, `stet prove` still passes, though a test doesn't. The committed code is right, and README.md now says that the chances are only tested.
- The rest of the list matches its claims.
- `stet prove` prints "Not proved, since this program doesn't build their code" for lines of `sample`, `roll_back` and `changes`. That isn't a gap: `stet prove proved.stet` proves them, and a slip that was planted in each of the three was refused.
