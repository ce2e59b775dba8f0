# drawmap

This package is a hash map from keys to integer weights, which also draws keys at random in proportion to their weights. It's for simulations that choose among a great many events whose likelihoods keep changing. A lookup, a change and a draw each take expected constant time, even among a million keys.

## Running a simulation
Add the package to a Stet project with `stet add PATH/TO/drawmap local/drawmap`. A simulation then gives each event a weight, and loops: it draws an event, and changes the weights that this affects. Put this in src/main.stet, and run it with `stet run`:

```stet
import local/drawmap { DrawMap }
import random

fn main() {
  var rng = random.new(1), jobs = DrawMap<Text>.new()
  jobs.set("bake", 30)
  jobs.set("sweep", 10)
  jobs.set("serve", 0)  // This stays in the map, but isn't drawn while its weight is zero.

  // The loop ends when no key has any weight left.
  while jobs.draw(edit rng) is some(drawn) {
    // A drawn key borrows from the map. Asking for a Text copies it, so that the map can change.
    job: Text = drawn
    weight = jobs.get(job) else panic("a key that's drawn is in the map")
    Console.print("{job}, with a chance of {weight} in {jobs.total()}")

    // A job gets less likely each time that it's done, and baking makes something to serve.
    if weight > 10 { jobs.set(job, weight - 10) } else { jobs.remove(job) }
    if job == "bake" { jobs.set("serve", (jobs.get("serve") else 0) + 10) }
  }
}
```

That prints:

```text
bake, with a chance of 30 in 40
bake, with a chance of 20 in 40
serve, with a chance of 20 in 40
sweep, with a chance of 10 in 30
serve, with a chance of 10 in 20
bake, with a chance of 10 in 10
serve, with a chance of 10 in 10
```

demo/main.stet is a larger example, which simulates an outbreak. Run it from this folder with `stet build demo/main.stet -o tmp/demo && tmp/demo`.

## The calls
| Call | What it does |
|-|-|
| `set(key, weight)` | Adds a key or changes its weight, and returns the old weight, if any. |
| `get(key)`, `has(key)` | Return the key's weight or none, and whether it's there. |
| `remove(key)` | Removes a key, and returns its weight or none. |
| `draw(edit rng)` | Returns a key with a chance of its weight over the total, or none if the total is zero. |
| `draw_avoiding(edit rng, key)` | Draws one of the other keys, in proportion to their weights. **If only `key` has a weight above zero, it returns `key`.** If the total is zero, it returns none. `key` needn't be in the map. |
| `sample(edit rng, count)` | Draws `count` keys without replacement, and returns them in the order drawn. **If fewer have a weight above zero, it returns just those.** It needs a map that it can edit, but leaves it as it was. |
| `size()`, `total()` | Return the number of keys, and the sum of their weights as an i128. |
| `each(visit)` | Calls `visit(key, weight)` for every key, in the order that [resumes a saved map](#saving-and-resuming). |
| `reserve(more)` | Makes room in the index for that many more keys. |

A weight is any Int from zero up, and a negative one panics. No floats are used, so totals never drift and chances aren't rounded. The same seed and the same calls give the same draws.

Where `draw` would give another key, `draw_avoiding` gives that same key and leaves the generator in the same state. So a saved run that switches to it goes the same way until its first repeat.

## Trials
A simulation can try out a move, and then keep it or roll it back:

```stet
import local/drawmap { DrawMap }

fn shown(weight: Int?) -> Text {
  if weight is some(amount) { "{amount}" } else { "absent" }
}

fn main() {
  var weather = DrawMap<Text>.new()
  weather.set("sun", 70)
  weather.set("rain", 30)

  weather.begin()
  weather.set("rain", 300)
  weather.remove("sun")
  weather.set("fog", 8)
  for change in weather.changes() {
    Console.print("{change.key}: {shown(change.before)} to {shown(change.after)}")
  }

  // This move makes the total too large, so it's rejected.
  if weather.total() <= 200 { weather.keep() } else { weather.roll_back() }
  Console.print("the total is {weather.total()}, and fog is {shown(weather.get("fog"))}")
}
```

That prints:

```text
rain: 30 to 300
sun: 70 to absent
fog: absent to 8
the total is 100, and fog is absent
```

| Call | What it does |
|-|-|
| `begin()` | Opens a trial. Trials nest to any depth. |
| `roll_back()` | Ends the newest trial, and undoes every addition, change of weight and removal since it began. |
| `keep()` | Ends the newest trial, and leaves its changes in place. If an outer trial is open, they now belong to that one. |
| `depth()` | Returns the number of open trials. |
| `changes()` | Returns a `Change` for each key that differs from when the newest trial began, with its `key` and its weights `before` and `after`. A weight is none where the key is absent, which isn't the same as zero. |

`roll_back` and `keep` return whether there was a trial to end. With none open they do nothing, and `changes` is empty.

Inside a trial, every other call works as usual. After a roll back, the map answers every call as if that trial had never begun, even in what a generator in a given state draws and samples, and in the order of `each`. Your generator isn't rewound, and room that the index gained stays. A copy of a map has the same open trials, and is independent from then on.

`changes` gives keys in the order in which they first changed, and leaves out any that are back as they were. Setting a key to the weight that it has, removing a missing key, and whatever an inner trial rolled back don't count towards that order.

## Saving and resuming
To save a map, write out each key and its weight in the order that `each` visits them, including those whose weight is zero. To resume, set them in a new map **in that same order**:

```stet
import json { Json }
import local/drawmap { DrawMap, Weight }
import random { Rng }

// The generator has to be saved too, or the run won't go on the same way.
data SavedRun { entries: List<(Text, Weight)>, rng: Rng }

SavedRun is Json

fn save(map: DrawMap<Text>, rng: Rng) -> Text {
  var entries = List<(Text, Weight)>()
  map.each((key, weight) => entries.push((key, weight)))
  json.encode(SavedRun { entries, rng })
}

fn resume(text: Str) -> (DrawMap<Text>, Rng) {
  saved = json.decode<SavedRun>(text)
  var map = DrawMap<Text>.new()
  for (key, weight) in saved.entries { map.set(key, weight) }
  (map, saved.rng)
}

fn main() {
  var rng = random.new(1), weather = DrawMap<Text>.new()
  for name in ["sun", "rain", "hail", "fog"] { weather.set(name, 4 + rng.below(4)) }

  var (resumed, resumed_rng) = resume(save(weather, rng))
  Console.print("first:   {weather.sample(edit rng, 4).join(", ")}")
  Console.print("resumed: {resumed.sample(edit resumed_rng, 4).join(", ")}")
}
```

That prints:

```text
first:   sun, hail, rain, fog
resumed: sun, hail, rain, fog
```

The new map answers every later call as the first one does, including what a generator in a given state draws and samples, and the order of `each`. Open trials aren't carried over: it has the keys and weights as they stood, and no trial.

**Don't sort the keys, or save them in something that reorders them.** A map that's filled in another order has the same chances, but the same seed may draw different keys from it, and nothing will warn you.

## Keys
A key can be Text, an integer, a Bool or a Char, or a tuple, list, array, variant, `data` record or distinct type that's made of those. Any other type of yours says how to hash itself:

```stet
import local/drawmap { Hashable }

type Seat { row: Int, letter: Char }

Seat is Hashable {
  fn hash(self, state: u64) -> u64 { @letter.hash(@row.hash(state)) }
}
```

Equal keys always get the same hash, since the compiler doesn't let `hash` use a port, or a key hold a float or a Set or have its own `==`.

## Time and memory
`get`, `set`, `remove` and `draw` take expected constant time, and `sample` takes that for each key. For `set` and `remove` that's amortized, as a call occasionally resizes an array or rebuilds the index. `draw_avoiding` takes expected constant time too, even if the avoided key has nearly all of the weight.

**Constant time doesn't hold for keys that an attacker chooses.** The built-in hashes have no secret, so someone who chooses your keys could make each call take time in proportion to the map's size.

`begin` and `depth` take constant time. Ending a trial or listing its changes takes at most time in proportion to the changes made in it, however large the map is. Those times are expected and amortized.

A trial can stay open as a checkpoint for as long as you like. Its memory is at most in proportion to the size that the map has had during it, plus the number of different keys changed in it, however often they change. To stay that small, a long trial is condensed now and then, and the `set`, `remove` or `keep` that does so takes time in proportion to that trial's changes. All of the trials' memory is given back when the outermost one ends.

The index doesn't shrink after removals, so a map that was once large keeps that memory until it's dropped.

A small map's memory depends on its type of key, on how many keys it has had, and on how many different powers of two its weights have been spread over at one time. It doesn't depend on how large the weights are. A map of four numbers takes at most 1,300 bytes, whatever weights they have or once had.

The last section has [measurements](#measurements).

## What's proved, and what's tested
`stet prove` checks the proofs, and `stet test --scripts` runs the tests. The map keeps keys of similar weight together in *groups*, and finds them through a hash *index*.

These are proved, by the claims in drawmap.stet and proved.stet and those that they rest on:
- A new map is empty. `get` and `has` report the weight that a key was last given, until it's removed or that change is rolled back. `set` and `remove` return the old weight, and change no other key's.
- `reserve` makes the room that it's asked for, and changes no key or weight.
- Each key is stored once, in the group for its weight, and the index's copy of its place and weight is right.
- Each group's total is the exact sum of its members' weights, `total()` is the sum of those, and `size()` is the number of keys.
- `draw` and `draw_avoiding` only return a key whose weight is above zero. They return none exactly when there's no such key.
- `draw_avoiding` never returns the avoided key while another has a weight above zero. Where `draw` would give another key, it gives that same key and leaves the generator in the same state.
- A key that's removed or given a weight of zero is never drawn or sampled, whatever calls follow, until it's given a weight again or that change is rolled back.
- A sample has no repeats and no key without weight, and leaves every weight, the size and the total as they were. It has `count` keys, or else all of those that have weight.
- A roll back leaves just the keys that were there when the trial began, each with the same weight and the same position in its group, however many calls and inner trials came between. The size and the total are back too.
- `begin` and `keep` change no key, weight or position. `depth()` counts the open trials. `keep` and `roll_back` return whether one was open, and change nothing if none was.
- `changes` has exactly the keys that differ from when the newest trial began, each once, with both of its weights right.
- Two different keys are never taken for each other, even if they have the same hash.

The proofs have these limits:
- **Each key's chance of being drawn is only tested.** Just one step is proved: the helpers that turn a random number into a group give each group exactly its share, with or without an avoided key. The proofs don't say that a draw gives a fair number to the right helper, or that it then picks fairly within the group.
- The proofs cover the calls that return. That a call ends, and doesn't panic, is only tested.
- The map is proved for keys of Int, Text and `(Int, Bool)`, which are the three ways that the index recognizes a key. If a claim of your own relies on the map, your build proves it again for your type. Such a claim can write `map.weight_of(key)` for what `get` returns, and `map.has_weight(key)` if that's above zero. `map.weight_before(key)` is its weight when the newest trial began.

`stet prove` prints "Not proved, since this program doesn't build their code", and a list of lines. That isn't a gap. The map is generic, so its claims are proved for each program that uses it, and a program that never calls `sample` or `roll_back` doesn't build them. proved.stet makes every call, so `stet prove proved.stet` proves those lines.

These are only tested:
- Samples and draws, with or without a key to avoid, come up in the right proportions. This is tested statistically.
- A seed draws the same keys as it does in the slow, plain version in plain.tests, even after a sample.
- Draws, samples and the order of `each` depend on nothing but the generator and the keys' weights and positions, and so are the same after a roll back. The plain version copies the whole map for each trial.
- A new map that's filled in the order visited goes on exactly as the first one does.
- The list of changes is in the right order.
- The built-in hashes spread keys out, by every one of their parts.
- `each` visits every key once.
- Draws and searches take as few steps among a million keys as among a thousand, and changes and removals stay quick with a million keys in one group.
- Avoiding a key with nearly all of the weight takes the work of about two draws, among a thousand keys or a million.
- Trials stay quick among a million keys, and when a million of them are nested.
- Drifting weights, removed keys and roll backs leave no memory behind in the groups, and trials give theirs back.
- An open trial doesn't keep growing, and long trials stay quick.
- A map of four numbers stays within its 1,300 bytes.

The tests also compare the map with a plain Map, and with a plain array at a million keys. tests/ has a file for each rule, and the scripts in test/ run the package at full size and check the three programs on this page.

That a weight isn't negative is checked at run time, as are the indexes and sums that the compiler can't prove safe.

## How it works
Weights from 2^(n - 1) to 2^n - 1 share a dense array, which is their group, and a flat hash index holds each key's group and position. A draw picks one of at most 63 groups by their totals, and then tries random members, each of which is accepted at least half the time. `draw_avoiding` makes an ordinary draw, and if that gives the avoided key, a second one with that key's weight left out. A group that's left empty is reused for the next one that's needed.

Most of the time goes on cache misses, so the index also keeps a copy of each weight below 2^31, and of each key that's an integer of up to 64 bits or a Text of up to 31 bytes. A lookup of those reads only the index. That costs memory: a slot takes 16 bytes, or 40 for Text, and a million keys have about two million slots. With longer texts, other types of key or larger weights, a lookup visits the group too, and a simulation can take up to about twice as long. A distinct type, or one with a `where` such as Size, counts as another type.

In a trial, each change keeps a copy of its key, until the trial has about twice as many of those as the map has keys. It's then condensed, to one copy of the map as it began and one entry for each key that changed.

## Measurements
All of these times are from a shared AMD EPYC, and vary by a third with its load.

bench/simulation.stet fills a map with a million events, and then takes five million steps. Each draws an event and changes four weights, and some remove, add or sample events. To repeat it, run `stet build bench/simulation.stet && tmp/simulation names`, or `numbers`.

| Keys | Time | Peak memory, with the caller's list of keys |
|-|-:|-:|
| Numbers | 4.1 s | 71 MB |
| Names of 10 to 30 bytes | 9.8 s | 220 MB |

These are nanoseconds per call, with a million keys in random order, as medians of five runs. To repeat them, run `stet build bench/main.stet -o tmp/bench && tmp/bench`.

| | Int keys | Text keys |
|-|-:|-:|
| `set` of a new key | 100 | 330 |
| `get` | 21 | 48 |
| `set` that changes a weight | 110 | 190 |
| `remove` | 110 | 210 |
| `draw` | 38 | 52 |
| `sample`, for each key | 53 | 110 |
| `get` on Stet's own Map, to compare | 50 | 120 |

In a map of a million names, a trial that changes six weights, lists them and rolls back takes about 3 µs. A program that makes 100 million changes to ten keys in one trial stays under 2 MB, and one that makes 24 million to a million numbers peaks at 250 MB, against 50 MB with no trial.

A map that once had a million names keeps 84 MB in its index. Adding 40,000 numbers that were chosen to collide took 1.3 s, where ordinary ones took 2 ms.

These are bytes for each small map, with a million of them in a list. The first six keys fit in the index that a map starts with.

| Weights | Int keys | Short Text keys |
|-|-:|-:|
| No keys | 400 | 610 |
| 1, 1, 1, 1, in one group | 510 | 860 |
| 1, 2, 3, 4, or a billion times those, in three groups | 740 | 1,020 |
| 1, 2, 4, 8, in four groups | 1,020 | 1,310 |
