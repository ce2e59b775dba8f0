// Times each operation, with numbers and with names as keys. Its argument is the number of keys.

import drawmap { DrawMap, Hashable, Weight }
import random { Rng }

const default_key_count = 1_000_000
const calls = 2_000_000

// These cover 20 groups about evenly, so that most changes move a key to another group.
fn random_weight(edit rng: Rng) -> Weight { 1 + rng.below(2 << rng.below(20)) }

// Prints the mean time of a step. The steps' results are added up and printed, so that the compiler
// can't drop their work.
fn time(name: Str, count: Size, step: fn(Int) -> Int) {
  start = Clock.monotonic()
  var sum = 0
  for n in 0..count { sum += step(n) }
  nanoseconds = (Clock.monotonic() - start).float_seconds() * 1e9 / F64(count)
  Console.print("  {name.pad_end(22)}{nanoseconds.to_fixed(0).pad_start(6)} ns   (sum {sum})")
}

fn time_all<K: Key + Hashable + Copy + Owned>(key_count: Size, key_of: fn(Int) -> K) {
  var rng = random.new(1), map = DrawMap<K>.new(), plain = Map<K, Weight>()
  var numbers = List.filled_by(key_count, n => n)
  keys = numbers.map(n => key_of(n))
  rng.shuffle(edit numbers)
  shuffled = numbers.map(n => key_of(n))
  absent = numbers.map(n => key_of(key_count + n))
  wanted = List.filled_by(calls, _ => key_of(rng.below(key_count)))

  time("insert", key_count, n => map.set(keys[n], random_weight(edit rng)) else 0)
  time("get", calls, n => map.get(wanted[n]) else 0)
  time("get, absent", key_count, n => map.get(absent[n]) else 0)
  time("set", calls, n => map.set(wanted[n], random_weight(edit rng)) else 0)
  time("draw", calls, _ => Int(map.draw(edit rng) is not none))
  time("draw, avoiding a key", calls, n => Int(map.draw_avoiding(edit rng, wanted[n]) is not none))
  time("draw, then set", calls, _ => {
    key: K = map.draw(edit rng) else panic("every key has weight")
    map.set(key, random_weight(edit rng)) else 0
  })

  for key in keys { map.set(key, random_weight(edit rng)) }
  time("sample of 100", calls / 100, _ => map.sample(edit rng, 100).size)
  time("remove, then insert", key_count, n => {
    map.remove(shuffled[n])
    map.set(absent[n], random_weight(edit rng)) else 0
  })

  for key in absent { map.remove(key) }
  for key in keys { map.set(key, random_weight(edit rng)) }
  time("remove", key_count, n => map.remove(shuffled[n]) else 0)

  time("Stet's Map: insert", key_count, n => plain.put(keys[n], random_weight(edit rng)) else 0)
  time("Stet's Map: get", calls, n => plain.get(wanted[n]) else 0)
  time("Stet's Map: remove", key_count, n => plain.swap_remove(shuffled[n]) else 0)
}

fn main() -> u8 {
  given = match Env.args() {
    [] => some(default_key_count)
    [count] => count.to_int()
    else => none
  }

  if given is not some(key_count) or key_count < 1 {
    Log.line("usage: bench [number of keys]")
    return 2
  }

  Console.print("{key_count.with_commas()} numbers")
  time_all(key_count, n => n)
  Console.print("{key_count.with_commas()} names")
  time_all(key_count, n => "event {n}")
  0
}
