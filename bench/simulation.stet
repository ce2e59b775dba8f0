// Times a whole simulation, whose steps mix draws, lookups, changes of weight, removals and
// samples. It prints a checksum of the answers and logs the times, so `stet profile` can compare
// two builds.

import drawmap { DrawMap, Hashable, Weight }
import random { Rng }
import splitmix

const default_event_count = 1_000_000
const steps = 5_000_000

// A tenth are zero, and the rest are spread evenly over twenty powers of two.
fn fresh_weight(edit rng: Rng) -> Weight {
  if rng.below(10) == 0 { return 0 }
  lowest = 1 << rng.below(20)
  lowest + rng.below(lowest)
}

// Half of the changes move a weight by up to 5%, and the rest replace it.
fn changed_weight(edit rng: Rng, weight: Weight) -> Weight {
  if rng.below(2) == 0 {
    weight + weight * rng.between(-5, 5) / 100
  } else {
    fresh_weight(edit rng)
  }
}

fn number_of(id: Int) -> Int { Int(splitmix.mix(u64(id)) >> 1) }

// Returns a name of 10 to 30 bytes.
fn name_of(id: Int) -> Text { "e{id}".pad_end(10 + number_of(id) % 21, '-') }

fn simulate_events<K: Key + Hashable + Copy + Owned>(event_count: Size, key_of: fn(Int) -> K) {
  var rng = random.new(1), map = DrawMap<K>.new(), checksum: u64 = 0
  var events = List.filled_by(event_count, id => key_of(id))

  start = Clock.monotonic()
  for event in events { map.set(event, fresh_weight(edit rng)) }
  filled = Clock.monotonic()

  for step in 0..steps {
    drawn: K = map.draw(edit rng) else events[0]
    checksum = checksum *% 31 +% u64.wrap(map.total())
    map.set(drawn, changed_weight(edit rng, map.get(drawn) else panic("an event was lost")))

    for _ in 0..3 {
      other = events[rng.below(event_count)]
      map.set(other, changed_weight(edit rng, map.get(other) else panic("an event was lost")))
    }

    if step % 10 == 0 {
      at = rng.below(event_count)
      map.remove(events[at])
      events[at] = key_of(event_count + step)
      map.set(events[at], fresh_weight(edit rng))
    }

    if step % 1_000 == 0 { checksum +%= u64(map.sample(edit rng, 100).size) }
  }

  Log.line("fill {(filled - start).ms()} ms, steps {(Clock.monotonic() - filled).ms()} ms")
  Console.print("{map.size()} events, total {map.total()}, checksum {checksum}")
}

fn usage() -> u8 {
  Log.line("usage: simulation names|numbers [number of events]")
  2
}

fn main() -> u8 {
  args = Env.args()
  given = match args {
    [_] => some(default_event_count)
    [_, count] => count.to_int()
    else => none
  }

  if given is not some(event_count) or event_count < 1 { return usage() }
  match args[0] {
    "names" => simulate_events(event_count, name_of)
    "numbers" => simulate_events(event_count, number_of)
    else => return usage()
  }

  0
}
