// Simulates a cold that spreads along a road of villages. Each thing that could happen next is a
// key, and its weight changes as people fall ill and recover.

import drawmap { DrawMap }
import random

const village_count = 60
const population = 200
const events_per_row = 1_200

// These are relative rates. The first two are for each pair of a sick and a susceptible person.
const local_infection_rate = 6
const neighbor_infection_rate = 1
const recovery_rate = population

data Village { susceptible: Int = population, sick: Int = 0 }

// Each case holds a village's number.
type Event = infection(Int) | recovery(Int)

fn update_weights(edit events: DrawMap<Event>, villages: [Village], at: Int) {
  village = villages[at]
  sick_neighbors = (villages.get(at - 1)?.sick else 0) + (villages.get(at + 1)?.sick else 0)
  exposure = local_infection_rate * village.sick + neighbor_infection_rate * sick_neighbors
  if village.susceptible == 0 {
    events.remove(:infection(at))
  } else {
    events.set(:infection(at), village.susceptible * exposure)
  }

  events.set(:recovery(at), village.sick * recovery_rate)
}

table shade(sick: Int) -> Str {
  0       => " "
  1..=9   => "."
  10..=39 => ":"
  40..=79 => "+"
  else    => "#"
}

fn main() {
  var rng = random.new(1), events = DrawMap<Event>.new()
  var villages = List.filled(village_count, Village {})
  villages[village_count / 2] = Village { susceptible: population - 5, sick: 5 }
  for at in 0..village_count { update_weights(edit events, villages, at) }
  Console.print("Two ways that it could begin: {events.sample(edit rng, 2)}")
  Console.print("Each column is a village, and time runs down the page.")

  // Once nobody is sick, every weight is zero and there's nothing left to draw.
  var count = 0
  while events.draw(edit rng) is some(event) {
    if count % events_per_row == 0 {
      Console.print("|{villages.map(village => shade(village.sick)).join("")}|")
    }

    changed = match event {
      :infection(at) => {
        villages[at].susceptible -= 1
        villages[at].sick += 1
        at
      }
      :recovery(at) => {
        villages[at].sick -= 1
        at
      }
    }

    for at in max(changed - 1, 0)..min(changed + 2, village_count) {
      update_weights(edit events, villages, at)
    }

    count += 1
  }

  spared = villages.sum(village => village.susceptible)
  Console.print("It ended after {count} events, and {spared} people never caught it.")
}
