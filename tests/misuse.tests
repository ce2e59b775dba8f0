// A negative weight or count is the caller's mistake, and panics.

import random
import sim
import tasks
import ./fixtures { weather }

type Call = set | sample | reserve

fn call_with(call: Call, number: Int) {
  var rng = random.new(1), map = weather()
  match call {
    :set => _ = map.set("sun", number)
    :sample => _ = map.sample(edit rng, number)
    :reserve => map.reserve(number)
  }
}

test "a weight, a sample's count or room of -1 panics, where one of 0 doesn't" {
  call = each(Call.all)
  call_with(call, 0)

  sim.allow_panics(1)
  expect tasks.isolated(() => call_with(call, -1)) fails tasks.StopReport { reason: :panic, .. }
}
