# Reviews

## 2027-01-08, at e0739e4
**No bug was found.** The package was called from other projects.

### What was tried
- 3.6 million random calls against a plain array, with nested trials, and with each roll back compared to a copy of the map. They had ties, weights at every power of two up to 2^63 - 1, samples of 2^56 keys, and drawn keys passed straight back to `set` and `draw_avoiding`. The keys included extreme integers, empty, NUL and non-ASCII texts, nested lists, and a type with only three hashes.
- The proportions of `draw`, `draw_avoiding` and `sample`, against exact chances on about 600 small maps, with totals past 2^64. The worst of 18,802 counts was 3.8 standard deviations off, as chance would have it.
- A million keys in each of 21 regular patterns, such as grids, high bits and padded names. Filling, changing, sampling, removing and rolling back all of them took 0.9 to 3.2 s. Trials that kept crossing a resize stayed quick.
- 29 types of key, including recursive and empty ones. Every kind that README.md lists works. Keys with a float, a Map or their own `==` don't compile, and nor do Decimal, Duration and Path.
- A caller's own claim about a roll back, which was proved for eight types of key in under 20 s each. The README's first example and the demo run, and a negative weight panics.

### Gaps, for the owner to decide
- **A map whose weights are all zero.** After `set(1, 0)` in a new map, `draw_avoiding(edit rng, 1)` gives none, so a walker can still stall. That follows SPEC.md, and is the open question in NOTES.md.
- **A trial that stays open grows with every change, even to the same keys.** Keeping 20 million changes to ten keys inside one outer trial took 490 MB, and `changes` then took 0.2 s to list the ten. README.md allows this, but a long run that uses a trial as a checkpoint could run out of memory.
- **Keys that an attacker chooses,** which the owner has already accepted. Adding 160,000 chosen numbers, all below 42 million, took 23 s, where ordinary ones took 15 ms.

### What's called proved
- README.md said it was proved that the second draw of `draw_avoiding` leaves out just the avoided key's weight. Only the helper that does so is proved. With `draw_other` changed to pick its group by `group_holding`, `stet prove` still passes, though a test doesn't. The committed code is right, and README.md now says that the chances are only tested.
- The rest of the list matches its claims.
- `stet prove` prints "Not proved, since this program doesn't build their code" for lines of `sample`, `roll_back` and `changes`. That isn't a gap: `stet prove proved.stet` proves them, and a slip that was planted in each of the three was refused.

## 2027-01-08, at c939231
**No bug was found.** This review looked where the one above didn't. As its issue asked, it didn't check again what's called proved.

### What was tried
- **Other builds.** One script of 1.65 million steps, with trials, three kinds of key and weights up to 2^63 - 1, gave the same checksum of its answers in development, optimized, release, JavaScript and Wasm builds.
- **Older versions.** With the calls that they lack left out, that script gave the same checksum as today in five earlier versions, back to the first finished one (add3aac).
- **The order of draws.** Whole samples, the first samples from 3 million consecutive seeds, and five-step walks by `draw_avoiding` matched their exact chances. So did 30 million draws among a million keys. Each was tried with three sizes of weight, and the worst of the 12 chi-square tests was 1.9 standard deviations off.
- **Ways to hold a map:** as a constant, in a Frozen, a list or a record, read by four tasks, and read and copied by eight parallel jobs, which gave the same answers as they did one at a time. Keeping a drawn key across a change never copied the whole map. Changing the map inside `each` doesn't compile.
- **Awkward keys.** Types with a field, a case or a method named `hash` work. So do `none`, Frozen and Box keys, a variant of 400 cases, a record of 200 fields, an array of 160 KB, a chain a million deep, and equal keys built over different leftover bytes. A Moment, or a key that holds a Deque, doesn't compile.
- **Time and memory.** Filling, listing `changes`, removing and rolling back 49,000 evenly spaced numbers took at most 14 ms, against a mean of 10, over 2,205 spacings. Permutations, bit strings and the bits of floats stayed quick with 786,432 keys, which fill the index to its limit. A map of 30 million keys worked. Five million rounds of nested trials on a changing set of keys stayed within 14 MB, and moving about a million keys to another group 300 times took 104 MB, against 50 MB at the start.
- Both benchmarks run, even with one key, and the simulation's time and memory match README.md. `stet release` passes in a copy, and so does `stet prove deps` in a caller's project.

### Gaps, for the owner to decide
The three above still stand. These two break no rule, but README.md doesn't mention them.
- **Even a tiny map takes about 3.5 KB.** A million maps of four numbers each, as with one map for each site's neighbors, took 3.6 GB. The same in Stet's own Map took 156 MB.
- **A map can't be saved as it is.** A record that holds one can't be `Bytes`. Setting the keys in a new map, in the order that `each` gives them, did give the same 100,000 draws in three maps of a million keys. But README.md says "in no particular order", so someone who resumes a simulation from a file can't rely on that.
