// Helpers for the scripts in this folder, and for the map's tests.

import drawmap { Weight }
import random { Rng }
import tasks

pub const million = 1_000_000

// This is `expect` for a script.
pub fn check(holds: Bool, rule: Str) {
  if not holds { panic("it isn't true that {rule}") }
}

// Fails if the run takes more CPU time than this.
pub fn within_time(limit: Duration, run: fn()) {
  tasks.isolated(limits: tasks.Limits { cpu: :total(limit) }, () => run())
}

// Fails if the run ever holds more memory than this.
pub fn within_memory(bytes: Size, run: fn()) {
  tasks.isolated(limits: tasks.Limits { memory: bytes }, () => run())
}

pub fn name_of(number: Int) -> Text { "event {number}" }

// Every group is about as likely as any other, including the zeros'.
pub fn any_weight(edit rng: Rng) -> Weight { Int(rng.next() >> 1) >> rng.below(64) }
