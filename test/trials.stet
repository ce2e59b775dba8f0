// Checks trials at the package's full size. It logs how long each check took.

import drawmap { DrawMap }
import random
import tasks

const million = 1_000_000

fn check(holds: Bool, rule: Str) {
  if not holds { panic("it isn't true that {rule}") }
}

fn name_of(number: Int) -> Text { "event {number}" }

fn first_weight(number: Int) -> Int { number % 1_000 }

fn filled_map() -> DrawMap<Text> {
  var map = DrawMap<Text>.new()
  for number in 0..million { map.set(name_of(number), first_weight(number)) }
  map
}

fn check_as_if_only_filled(map: DrawMap<Text>) {
  untouched = filled_map()
  check(map.size() == million and map.total() == untouched.total(), "the size and total are back")
  var rng = random.new(2), other_rng = random.new(2)
  for _ in 0..100_000 {
    check(map.draw(edit rng) == untouched.draw(edit other_rng), "a seed draws the same keys")
  }
}

fn reject_many_moves(edit map: DrawMap<Text>) {
  var rng = random.new(1)
  for _ in 0..million {
    map.begin()
    for sixth in 0..6 {
      number = 6 * rng.below(million / 6) + sixth
      map.set(name_of(number), first_weight(number + rng.between(1, 999)))
    }

    check(map.changes().size == 6, "each change is listed")
    map.roll_back()
  }
}

fn replace_every_key(edit map: DrawMap<Text>) {
  map.begin()
  for number in million..2 * million { map.set(name_of(number), first_weight(number)) }
  for number in 0..million { map.remove(name_of(number)) }
  check(map.changes().size == 2 * million, "each addition and removal is listed")
  map.roll_back()
}

fn nest_deeply(edit map: DrawMap<Text>) {
  for number in 0..million {
    map.begin()
    map.set(name_of(number), Int.max_value() - number)
    check(map.changes().size == 1, "only the newest trial's change is listed")
  }

  while map.depth() > 1 { map.keep() }
  check(map.changes().size == million, "the outermost trial has every change that was kept")
  map.roll_back()
}

// Each run takes seconds, and would take hours if a trial's cost grew with the map or with the
// trials around it.
fn check_run(name: Str, run: fn(edit DrawMap<Text>)) {
  tasks.isolated(limits: tasks.Limits { cpu: :total(60s) }, () => {
    var map = filled_map()
    start = Clock.monotonic()
    run(edit map)
    Log.line("{name}: {(Clock.monotonic() - start).ms()} ms")
    check_as_if_only_filled(map)
  })
}

fn main() {
  check_run("a million rejected moves", reject_many_moves)
  check_run("one trial that replaces every key", replace_every_key)
  check_run("a million nested trials", nest_deeply)
}
