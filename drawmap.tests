import ./plain { PlainMap }
import ./slots { Place }
import ./test/helpers {
  any_weight, draw_alike, listed, map_of, name_of, numbered, visited, within_memory,
}

const heaviest = Int.max_value()

// Works out again, from the members alone, everything that the map keeps beside them.
fn expect_sound<K: Key + Hashable + Copy + Owned>(map: DrawMap<K>) {
  var size = 0, total: i128 = 0
  for number in 0..group_count {
    group = map.storage.groups.by_number.get(number)
    limit = i128(1) << number
    for position, member in group.members {
      expect limit / 2 <= member.weight() < limit
      slot = map.storage.find(member.key) else panic("a member can't be found")
      expect member.slot() == if member.weight() < 1 << 31 { some(slot) } else { none }
      expect map.get(member.key) == member.weight()
      expect map.storage.index.place(slot) == Place { group: number, position }
    }

    expect group.total.value() == group.members.sum(member => i128(member.weight()))
    expect (((map.storage.groups.nonempty >> number) & 1) == 0) == group.members.is_empty()
    size += group.members.size
    total += group.total.value()
  }

  expect map.size() == size and map.total() == total
}

fn contents<K: Key + Hashable + Copy + Owned>(map: DrawMap<K>) -> Map<K, Weight> {
  var found = Map<K, Weight>()
  map.each((key, weight) => { expect found.put(key, weight) is none })
  found
}

test "a key has its latest weight until it's removed" {
  var map = DrawMap<Text>.new()
  expect map.set("rain", 5) is none
  expect map.set("rain", 6) == 5
  expect map.set("rain", 0) == 6
  expect map.has("rain") and map.get("rain") == 0 and map.size() == 1
  expect map.remove("rain") == 0
  expect map.remove("rain") is none
  expect not map.has("rain") and map.get("rain") is none and map.size() == 0
}

test "totals stay exact beyond 64 bits" {
  var map = DrawMap<Int>.new()
  for key in 0..5 { map.set(key, heaviest) }
  map.set(5, 1)
  expect map.total() == 46_116_860_184_273_879_036
  for key in 0..5 { map.remove(key) }
  expect map.total() == 1
}

data Found { key: Int }

test "each stops at its closure's failure" {
  var map = DrawMap<Int>.new()
  map.set(7, 1)
  expect map.each((key, _) => { fail Found { key } }) fails Found { key: 7 }
}

fn expect_allowed_draw<K: Key + Hashable + Copy + Owned>(
  map: DrawMap<K>,
  model: Map<K, Weight>,
  edit rng: Rng,
) {
  if map.draw(edit rng) is some(key) {
    expect model.get(key) is some(weight) and weight > 0
  } else {
    expect model.all((_, weight) => weight == 0)
  }
}

fn expect_allowed_sample<K: Key + Hashable + Copy + Owned>(
  edit map: DrawMap<K>,
  model: Map<K, Weight>,
  edit rng: Rng,
  count: Size,
) {
  before = copy map
  keys = map.sample(edit rng, count)
  expect keys.size == min(count, model.count((_, weight) => weight > 0))
  expect Set.of(keys).size == keys.size
  expect keys.all(key => model.get(key) is some(weight) and weight > 0)
  expect map.storage == before.storage
  expect map.depth() == before.depth() and map.changes() == before.changes()
}

type SmallKey = Int where 0 <= it < 12
type Step = set(SmallKey, Weight) | remove(SmallKey) | reserve(u8) | draw | sample(SmallKey)

test "it agrees with a plain Map" (steps: List<Step>, seed: Int) {
  var rng = random.new(seed), map = DrawMap<Text>.new(), model = Map<Text, Weight>()
  for step in steps {
    match step {
      :set(key, weight) => {
        expect map.set("{key}", weight) == model.put("{key}", weight)
      }
      :remove(key) => { expect map.remove("{key}") == model.swap_remove("{key}") }
      :reserve(more) => map.reserve(more)
      :draw => expect_allowed_draw(map, model, edit rng)
      :sample(count) => expect_allowed_sample(edit map, model, edit rng, count)
    }

    for key in 0..12 { expect map.get("{key}") == model.get("{key}") }
    expect contents(map) == model
    expect_sound(map)
  }
}

// Generated steps are too few to crowd a large index, so this makes thousands, in waves that fill
// the map and then drain it.
fn expect_agreement_in_waves<K: Key + Hashable + Copy + Owned>(keys: [K], seed: Int) {
  var rng = random.new(seed), map = DrawMap<K>.new(), model = Map<K, Weight>()
  for removal_chance in [0.1, 0.5, 0.95, 0.0, 0.6, 1.0, 0.3] {
    for _ in 0..3 * keys.size {
      key = keys[rng.below(keys.size)]
      if rng.chance(removal_chance) {
        expect map.remove(key) == model.swap_remove(key)
      } else {
        weight = any_weight(edit rng)
        expect map.set(key, weight) == model.put(key, weight)
      }

      expect_allowed_draw(map, model, edit rng)
    }

    for count in [keys.size / 10, keys.size] {
      expect_allowed_sample(edit map, model, edit rng, count)
    }

    expect contents(map) == model
    expect_sound(map)
  }
}

test "it agrees with a plain Map over long runs" {
  expect_agreement_in_waves(List.filled_by(each(30, 3_000), name_of), each(0..3))
}

type Colliding { id: Int }

Colliding is Hashable {
  fn hash(self, state: u64) -> u64 { state }
}

test "keys that all have the same hash are kept apart" {
  expect_agreement_in_waves(List.filled_by(100, id => Colliding { id }), 1)
}

type Seat { row: Int, letter: Char }

// The compiler lets a caller give this type member, though it's only meant for the package.
Seat is Hashable {
  IndexedAs = Int.IndexedAs
  fn hash(self, state: u64) -> u64 { @row.hash(state) }
}

test "keys with the same hash are kept apart if their type is indexed as a number" {
  (window, aisle) = (Seat { row: 1, letter: 'a' }, Seat { row: 1, letter: 'c' })
  var map = DrawMap<Seat>.new()
  map.set(window, 5)
  expect map.set(aisle, 7) is none
  expect map.get(window) == 5 and map.get(aisle) == 7
  expect_agreement_in_waves(List.filled_by(90, n => Seat { row: n / 9, letter: Char(u8(n)) }), 1)
}

// Avoids the given key, and then the one that an ordinary draw would give, which forces a new draw.
fn expect_same_avoiding_draws<K: Key + Hashable + Copy + Owned>(
  map: DrawMap<K>,
  plain: PlainMap<K>,
  start: Rng,
  key: K,
) {
  var ahead = copy start
  for avoided in [key, plain.draw(edit ahead) else key] {
    var rng = copy start, plain_rng = copy start
    expect map.draw_avoiding(edit rng, avoided) == plain.draw_avoiding(edit plain_rng, avoided)
    expect rng.next() == plain_rng.next()
  }
}

// Makes the same calls on a map and on the plain version, with weights of up to `width` bits.
fn expect_same_as_plain<K: Key + Hashable + Copy + Owned>(keys: [K], width: Int, seed: Int) {
  var map = DrawMap<K>.new(), plain = PlainMap<K>.new(), rng = random.new(seed)
  for _ in 0..8 * keys.size {
    key = keys[rng.below(keys.size)]
    if rng.chance(0.25) {
      expect map.remove(key) == plain.remove(key)
    } else {
      weight = Int(rng.next() >> (64 - width)) >> rng.below(5)
      expect map.set(key, weight) == plain.set(key, weight)
    }

    var plain_rng = copy rng
    expect map.draw(edit rng) == plain.draw(edit plain_rng)
    expect_same_avoiding_draws(map, plain, rng, key)
    if key == keys[0] {
      expect map.sample(edit rng, 9) == plain.sample(edit plain_rng, 9)
    }

    expect rng.next() == plain_rng.next()
  }

  expect visited(map) == plain.entries()
  expect_sound(map)
}

test "a seed gives the same draws as in the plain version" {
  width = each(1, 4, 20, 33, 58, 63)
  expect_same_as_plain(List.filled_by(80, n => n - 40), width, 1)
  expect_same_as_plain(List.filled_by(80, n => "x".repeat(n)), width, 2)
  expect_same_as_plain(List.filled_by(80, n => (n / 9, n % 9)), width, 3)
  expect_same_as_plain(List.filled_by(20, id => Colliding { id }), width, 4)
}

type Width = Int where 1 <= it <= 63

test "generated keys give the same draws too" (names: List<Text>, width: Width, seed: Int) {
  expect_same_as_plain(names, width, seed)
}

test "nothing is drawn when nothing has weight" {
  var rng = random.new(1)
  expect numbered([]).draw(edit rng) is none
  expect numbered([0, 0]).draw(edit rng) is none
}

test "a heavy key isn't drawn once it's removed or its weight is zero" {
  var rng = random.new(1), map = numbered([heaviest, heaviest, 1])
  map.remove(0)
  map.set(1, 0)
  for _ in 0..1_000 { expect map.draw(edit rng) == 2 }
}

const trials = 100_000

// Allows 4.5 standard deviations, and so nothing at all if the chance is zero.
fn expect_frequency(count: Int, chance: F64) {
  mean = F64(trials) * chance
  expect (F64(count) - mean).abs() <= 4.5 * (mean * (1.0 - chance)).sqrt()
}

// Among small weights, a slip of one shows as a large bias. The last totals pass 63 and 64 bits.
const weight_mixes: List<List<Int>> = [
  [1, 1, 1],
  [2, 3],
  [0, 1, 2, 3, 4, 5, 7, 8],
  [100, 3, 3, 2, 64, 127],
  [1 << 31, (1 << 32) - 1, 1 << 32, 3 << 32],
  [1 << 62, (1 << 62) - 1],
  [1 << 62, 1 << 61, 1 << 61],
  [heaviest, heaviest, 1 << 62, 3 << 60, 1 << 60],
]

test "keys are drawn in proportion to their latest weights" {
  weights = weight_mixes[each(0..weight_mixes.size)]
  var rng = random.new(1), map = numbered(List.filled_by(20, key => 1 << key))
  for key, weight in weights { map.set(key, weight) }
  for key in weights.size..20 { map.remove(key) }

  var counts = List.filled(weights.size, 0)
  for _ in 0..trials { counts[try map.draw(edit rng)] += 1 }
  total = weights.sum(weight => F64(weight))
  for key, weight in weights { expect_frequency(counts[key], F64(weight) / total) }
}

test "a sample that asks for too many gets every key that has weight" {
  var rng = random.new(1), map = numbered([1, 0, heaviest, 1 << 30])
  expect map.sample(edit rng, 1 << 56) == [2, 3, 0]
  expect map.sample(edit rng, 0).is_empty()
}

test "each draw of a sample is in proportion to the weights that are left" {
  weights = [1, 4, 5, 7]
  var rng = random.new(1), map = numbered(weights), counts = Map<List<Int>, Int>()
  for _ in 0..trials { counts.increment(map.sample(edit rng, 3)) }

  expect counts.size == 4 * 3 * 2
  for keys, count in counts {
    var chance = 1.0, left = weights.sum()
    for key in keys {
      chance *= F64(weights[key]) / F64(left)
      left -= weights[key]
    }

    expect_frequency(count, chance)
  }
}

// One full array of these members takes about 100 KB, so one in every group would take 6 MB.
test "weights that drift through every group leave no memory behind" {
  within_memory(1_000_000, () => {
    var map = DrawMap<Int>.new()
    for bit in 0..63 {
      for key in 0..4_000 { map.set(key, 1 << bit) }
    }

    expect_sound(map)
  })
}

test "removed keys leave no memory behind in their groups" {
  within_memory(1_000_000, () => {
    var map = DrawMap<Int>.new()
    for bit in 0..63 {
      for key in 0..4_000 { map.set(key, 1 << bit) }
      for key in 0..4_000 { expect map.remove(key) == 1 << bit }
    }
  })
}

type Bit = Int where 0 <= it < 63

// Each weight is shifted by its own amount, so that they fall in any mix of groups.
test "a map of four keys takes at most 1,300 bytes, whatever weights they have or once had" (
  rounds: [[(Weight, Bit); 4]; 3],
) {
  within_memory(1_300 * 1_024, () => {
    var maps = List.filled_by(1_024, _ => numbered([1, 2, 3, 4]))
    for edit map in maps {
      for round in rounds {
        for key, (weight, shift) in round { map.set(key, weight >> shift) }
      }
    }

    expect maps.all(map => map.size() == 4)
  })
}

test "a map that starts small takes any weight" {
  var rng = random.new(1), map = DrawMap<Int>.new()
  for key in 1..=4 { map.set(key, key) }
  map.set(5, 9_223_372_036_854_775_807)
  map.set(6, 0)
  expect map.size() == 6 and map.total() == 9_223_372_036_854_775_817

  map.remove(5)
  expect map.size() == 5 and map.total() == 10
  expect map.sample(edit rng, 9).sorted() == [1, 2, 3, 4]
}

test "reserve makes room beside the keys that are there, and removals don't take it away" {
  (present, more) = (each(0, 6, 700), each(1, 7, 100, 5_000))
  var map = numbered(List.filled(present, 1))
  map.reserve(more)
  expect map.storage.index.has_room(more)
  for key in 0..present { map.remove(key) }
  expect map.storage.index.has_room(present + more)
}

test "a steady turnover of keys doesn't grow the index" {
  var map = numbered(List.filled(1_000, 1))
  for key in 1_000..50_000 {
    expect map.remove(key - 1_000) == 1
    map.set(key, 1)
  }

  expect not map.storage.index.has_room(2_048)
  expect_sound(map)
}

// Makes the same calls on a map and on the plain version, in trials that nest and end at random.
fn expect_same_trials_as_plain<K: Key + Hashable + Copy + Owned>(keys: [K], width: Int, seed: Int) {
  var map = DrawMap<K>.new(), plain = PlainMap<K>.new(), rng = random.new(seed)
  for _ in 0..20 * keys.size {
    key = keys[rng.below(keys.size)]
    match rng.below(40) {
      0..=3 => {
        map.begin()
        plain.begin()
      }
      4..=5 => { expect map.keep() == plain.keep() }
      6..=8 => { expect map.roll_back() == plain.roll_back() }
      9 => map.reserve(rng.below(keys.size))
      10..=16 => { expect map.remove(key) == plain.remove(key) }
      else => {
        weight = Int(rng.next() >> (64 - width)) >> rng.below(5)
        expect map.set(key, weight) == plain.set(key, weight)
      }
    }

    var plain_rng = copy rng
    expect map.draw(edit rng) == plain.draw(edit plain_rng)
    expect_same_avoiding_draws(map, plain, rng, key)
    if key == keys[0] {
      expect map.sample(edit rng, 9) == plain.sample(edit plain_rng, 9)
    }

    expect map.depth() == plain.depth() and visited(map) == plain.entries()
    expect listed(map) == plain.changes()
    expect_sound(map)
  }

  while plain.roll_back() {
    expect map.roll_back() and visited(map) == plain.entries()
    expect listed(map) == plain.changes()
    expect_sound(map)
  }
}

test "trials give the same answers as in the plain version" {
  width = each(1, 4, 33, 63)
  expect_same_trials_as_plain(List.filled_by(40, n => n - 20), width, 1)
  expect_same_trials_as_plain(List.filled_by(20, n => "x".repeat(3 * n)), width, 2)
  expect_same_trials_as_plain(List.filled_by(20, n => (n / 9, n % 9)), width, 3)
  expect_same_trials_as_plain(List.filled_by(20, id => Colliding { id }), width, 4)
}

test "generated trials on a few keys do too" (key_count: SmallKey, width: Width, seed: Int) {
  expect_same_trials_as_plain(List.filled_by(key_count, n => "{n}"), width, seed)
}

// Makes bursts of changes in trials that nest and end at random. Some bursts are long enough for a
// trial to be condensed, and they each use a different part of the keys.
fn expect_same_long_trials_as_plain<K: Key + Hashable + Copy + Owned>(
  keys: [K],
  width: Int,
  seed: Int,
) {
  var map = DrawMap<K>.new(), plain = PlainMap<K>.new(), rng = random.new(seed)
  for _ in 0..60 {
    match rng.below(9) {
      0..=3 => {
        map.begin()
        plain.begin()
      }
      4..=5 => { expect map.keep() == plain.keep() }
      6..=7 => { expect map.roll_back() == plain.roll_back() }
      else => map.reserve(rng.below(200))
    }

    used = keys[rng.below(keys.size)..].first_items(1 + rng.below(keys.size))
    for _ in 0..rng.below(1 << rng.below(10)) {
      key = used[rng.below(used.size)]
      weight = Int(rng.next() >> (64 - width)) >> rng.below(3)
      if rng.chance(0.3) {
        expect map.remove(key) == plain.remove(key)
      } else {
        expect map.set(key, weight) == plain.set(key, weight)
      }
    }

    var plain_rng = copy rng
    expect map.sample(edit rng, 3) == plain.sample(edit plain_rng, 3)
    expect visited(map) == plain.entries() and listed(map) == plain.changes()
    expect_sound(map)
  }

  while plain.roll_back() {
    expect map.roll_back() and visited(map) == plain.entries()
    expect listed(map) == plain.changes()
    expect_sound(map)
  }
}

test "long trials give the same answers as in the plain version" (width: Width, seed: Int) {
  expect_same_long_trials_as_plain(List.filled_by(12, n => n), width, seed)
}

test "long trials do with each kind of key" {
  (width, seed) = (each(3, 63), each(0..3))
  expect_same_long_trials_as_plain(List.filled_by(40, n => "x".repeat(n)), width, seed)
  expect_same_long_trials_as_plain(List.filled_by(20, id => Colliding { id }), width, seed)
}

test "a roll back decides which keys can be drawn" {
  var rng = random.new(1), map = numbered([1])
  map.begin()
  map.remove(0)
  map.set(1, heaviest)
  expect map.draw(edit rng) == 1
  map.roll_back()
  for _ in 0..100 { expect map.draw(edit rng) == 0 }
}

test "room that the index gained during a trial stays" {
  var map = numbered([1, 2, 3])
  map.begin()
  map.reserve(5_000)
  map.roll_back()
  expect map.storage.index.has_room(5_000)
}

fn weather() -> DrawMap<Text> {
  map_of<Text>([("sun", 70), ("rain", 25), ("hail", 5), ("snow", 0)])
}

test "a trial's changes are seen and listed until it's rolled back" {
  var rng = random.new(1), map = weather()
  map.begin()
  map.set("rain", 300)
  map.remove("sun")
  map.set("fog", 8)
  map.set("snow", 2)
  expect map.size() == 4 and map.total() == 315
  expect map.sample(edit rng, 10).sorted() == ["fog", "hail", "rain", "snow"]
  expect listed(map) == [("rain", 25, 300), ("sun", 70, none), ("fog", none, 8), ("snow", 0, 2)]

  expect map.roll_back()
  expect map.depth() == 0 and map.total() == 100 and map.get("snow") == 0 and not map.has("fog")
  expect map.sample(edit rng, 10).sorted() == ["hail", "rain", "sun"]
}

test "a key that's back as it was isn't listed, and a call that changes nothing has no turn" {
  var map = weather()
  map.begin()
  map.set("hail", 5)
  map.remove("fog")
  map.set("sun", 1)
  map.set("fog", 3)
  map.remove("snow")
  map.set("hail", 0)
  map.set("sun", 70)
  map.remove("fog")
  expect listed(map) == [("snow", 0, none), ("hail", 5, 0)]

  expect map.keep()
  expect map.depth() == 0 and map.size() == 3 and map.total() == 95
}

test "an outer trial gets what an inner one keeps, and not what one rolls back" {
  var map = weather()
  map.begin()
  map.set("rain", 30)
  map.begin()
  map.remove("hail")
  map.set("rain", 40)
  expect map.depth() == 2 and listed(map) == [("hail", 5, none), ("rain", 30, 40)]

  expect map.keep()
  expect map.depth() == 1 and listed(map) == [("rain", 25, 40), ("hail", 5, none)]

  map.begin()
  map.set("sun", 0)
  expect map.roll_back()
  expect map.total() == 110 and listed(map) == [("rain", 25, 40), ("hail", 5, none)]

  expect map.roll_back()
  expect map.get("rain") == 25 and map.get("hail") == 5 and map.total() == 100
}

test "with no trial open, there's nothing to end or to list" {
  var map = weather()
  map.set("rain", 26)
  expect not map.roll_back() and not map.keep()
  expect map.depth() == 0 and map.changes().is_empty() and map.total() == 101
}

fn expect_same_answers(edit map: DrawMap<Text>, edit other: DrawMap<Text>) {
  expect draw_alike(map, other)
  var rng = random.new(7), other_rng = random.new(7)
  for count in 0..6 {
    expect map.sample(edit rng, count) == other.sample(edit other_rng, count)
  }

  expect visited(map) == visited(other)
}

test "a roll back restores the order of keys, even if their weights were already back" {
  var rng = random.new(1), untouched = map_of<Text>([("a", 4), ("b", 5), ("c", 6), ("d", 7)])
  var map = copy untouched
  map.begin()
  map.remove("a")
  map.set("b", 100)
  expect map.sample(edit rng, 3).size == 3
  map.set("a", 4)
  map.set("b", 5)
  expect map.changes().is_empty()

  expect map.roll_back()
  expect_same_answers(edit map, edit untouched)

  expect map.remove("c") == untouched.remove("c")
  expect map.set("e", 6) == untouched.set("e", 6)
  expect_same_answers(edit map, edit untouched)
}

test "a copy has the same open trials, and ends them by itself" {
  var rng = random.new(1), map = DrawMap<Text>.new()
  map.begin()
  for name in ["a", "b"] { map.set(name, heaviest) }
  expect map.total() == 18_446_744_073_709_551_614

  var other = copy map
  expect map.roll_back()
  expect map.size() == 0 and map.draw(edit rng) is none
  expect other.has("a") and other.has("b") and other.depth() == 1
  expect listed(other) == [("a", none, heaviest), ("b", none, heaviest)]

  expect other.roll_back()
  expect other.size() == 0 and other.draw(edit rng) is none
}

// Each map's trials take over 300 KB while they're open, and all forty maps are still there.
test "trials leave no memory behind once the outermost one ends" {
  is_kept = each(true, false)
  within_memory(2_000_000, () => {
    var maps = List.filled(40, numbered([1]))
    for edit map in maps {
      for weight in 0..10_000 {
        map.begin()
        map.set(0, weight)
      }

      for _ in 0..10_000 {
        expect if is_kept { map.keep() } else { map.roll_back() }
      }
    }

    expect maps.all(map => map.depth() == 0)
  })
}

test "a trial doesn't grow with calls that change nothing, or that were rolled back" {
  within_memory(1_000_000, () => {
    var map = numbered([1])
    map.begin()
    for _ in 0..100_000 {
      map.set(0, 1)
      map.remove(1)
      map.begin()
      map.set(0, 2)
      map.roll_back()
    }

    expect map.depth() == 1 and map.changes().is_empty()
  })
}

type TrialStep = set(SmallKey, Weight) | remove(SmallKey) | begin | keep | roll_back

// Makes the calls inside the trials that are open, and then keeps any inner ones that are left.
fn play_round(edit map: DrawMap<Int>, round: [TrialStep]) {
  depth = map.depth()
  for step in round {
    match step {
      :set(key, weight) => _ = map.set(key, weight)
      :remove(key) => _ = map.remove(key)
      :begin => map.begin()
      :keep => if map.depth() > depth { map.keep() }
      :roll_back => if map.depth() > depth { map.roll_back() }
    }
  }

  while map.depth() > depth { map.keep() }
}

test "no round of calls makes an open trial keep growing, however often it's repeated" (
  weights: [Weight; 6],
  round: List<TrialStep>,
) {
  within_memory(100_000, () => {
    var map = numbered(weights)
    map.begin()
    for _ in 0..20_000 / (round.size + 1) { play_round(edit map, round) }

    expect map.roll_back() and visited(map) == visited(numbered(weights))
  })
}

// Each map's inner trials take at least 80 KB while they're open, and its outer one stays open.
test "an open trial doesn't hold on to the memory of those that ended inside it" {
  (is_kept, changes_in_each) = (each(true, false), each(0, 1))
  within_memory(2_000_000, () => {
    var maps = List.filled(40, numbered([1]))
    for edit map in maps {
      map.begin()
      for weight in 0..10_000 {
        map.begin()
        for key in 0..changes_in_each { map.set(key, weight) }
      }

      for _ in 0..10_000 {
        expect if is_kept { map.keep() } else { map.roll_back() }
      }
    }

    expect maps.all(map => map.depth() == 1)
  })
}

// The index takes 2 MB, so there's no room for a copy of it, or for a change for each of its slots.
test "an open trial's memory doesn't depend on the room in the index" {
  within_memory(3_000_000, () => {
    var map = numbered([1, 2, 3])
    map.reserve(60_000)
    map.begin()
    for weight in 0..200_000 { map.set(0, weight) }

    expect map.roll_back() and map.storage.index.has_room(60_000)
  })
}

test "groups that a roll back drains leave no memory behind" {
  present = each(0, 4_000)
  within_memory(1_000_000, () => {
    var map = numbered(List.filled(present, 0))
    for bit in 0..63 {
      map.begin()
      for key in 0..4_000 { map.set(key, 1 << bit) }
      map.roll_back()
    }

    expect_sound(map)
  })
}

fn three_weathers() -> DrawMap<Text> { map_of<Text>([("sun", 70), ("rain", 25), ("hail", 5)]) }

// Makes as many draws as the counts add up to. No other key may come up.
fn expect_counts_avoiding<K: Key + Hashable + Copy + Owned>(
  map: DrawMap<K>,
  avoided: K,
  expected: [(K, Int)],
) {
  var rng = random.new(1), counts = Map<K, Int>()
  for _ in 0..expected.sum(((_, count)) => count) {
    counts.increment(map.draw_avoiding(edit rng, avoided) else panic("nothing was drawn"))
  }

  expect counts.size == expected.size
  for (key, count) in expected { expect (counts[key] - count).abs() <= 1_500 }
}

test "a draw that avoids a key chooses among the others by weight" {
  map = three_weathers()
  expect_counts_avoiding(map, "sun", [("rain", 250_000), ("hail", 50_000)])
  expect_counts_avoiding(map, "rain", [("sun", 280_000), ("hail", 20_000)])
  expect map.size() == 3 and map.total() == 100
}

test "avoiding a key that's absent or has no weight gives the ordinary draws" {
  (map, avoided) = if each(true, false) { (three_weathers(), "fog") } else { (weather(), "snow") }
  var rng = random.new(1), other_rng = random.new(1)
  for _ in 0..1_000 {
    expect map.draw_avoiding(edit rng, avoided) == map.draw(edit other_rng)
  }
}

test "a draw that avoids a key only differs from an ordinary one that gives that key" {
  map = three_weathers()
  for seed in 1..=1_000 {
    var rng = random.new(seed), other_rng = random.new(seed)
    ordinary = try map.draw(edit rng)
    avoiding = try map.draw_avoiding(edit other_rng, "hail")
    if ordinary == "hail" {
      expect avoiding == "sun" or avoiding == "rain"
    } else {
      expect avoiding == ordinary and rng.next() == other_rng.next()
    }
  }
}

test "a draw that avoids a key sees a trial's changes until they're rolled back" {
  var map = three_weathers()
  map.begin()
  map.remove("rain")
  map.set("fog", 15)
  expect_counts_avoiding(map, "sun", [("fog", 150_000), ("hail", 50_000)])
  expect listed(map) == [("rain", 25, none), ("fog", none, 15)]

  map.roll_back()
  untouched = three_weathers()
  var rng = random.new(1), other_rng = random.new(1)
  for _ in 0..1_000 {
    expect map.draw_avoiding(edit rng, "sun") == untouched.draw_avoiding(edit other_rng, "sun")
  }
}

test "the avoided key may share its group with the others" {
  map = map_of<Text>([("a", 4), ("b", 5), ("c", 6), ("d", 7)])
  expect_counts_avoiding(map, "b", [("a", 40_000), ("c", 60_000), ("d", 70_000)])
}

test "a key can be avoided among the heaviest weights" {
  var map = DrawMap<Int>.new()
  for key in 1..=3 { map.set(key, heaviest) }
  expect_counts_avoiding(map, 1, [(2, 50_000), (3, 50_000)])
}

// Drawing until another key came up would take some 2^61 tries here.
test "a key that has nearly all of the weight can be avoided" {
  map = numbered([each(heaviest - 4, heaviest), 1, 3])
  expect_counts_avoiding(map, 0, [(1, 25_000), (2, 75_000)])
}

test "the avoided key is drawn if it's the only one with weight" {
  var rng = random.new(1), map = DrawMap<Text>.new()
  expect map.draw_avoiding(edit rng, "sun") is none
  map.set("sun", 70)
  expect map.draw_avoiding(edit rng, "sun") == "sun"

  map.set("snow", 0)
  var other_rng = copy rng
  expect map.draw_avoiding(edit rng, "sun") == "sun"
  expect map.draw(edit other_rng) == "sun" and rng.next() == other_rng.next()
}

test "an avoided key that's removed or has no weight isn't drawn, even if there's no other" {
  var rng = random.new(1), map = numbered([0, 0, 5])
  map.remove(2)
  for avoided in 0..4 { expect map.draw_avoiding(edit rng, avoided) is none }
}

test "where no key has any weight, a draw that avoids a key gives nothing" {
  var rng = random.new(1), map = map_of<Text>([("sun", 0)])
  expect map.draw_avoiding(edit rng, each("sun", "fog")) is none
}

test "whichever key is avoided, the others are drawn in proportion to their weights" {
  weights = weight_mixes[each(0..weight_mixes.size)]
  map = numbered(weights)
  for avoided in 0..weights.size {
    var rng = random.new(1), counts = List.filled(weights.size, 0), others = copy weights
    for _ in 0..trials { counts[try map.draw_avoiding(edit rng, avoided)] += 1 }
    others[avoided] = 0
    total = others.sum(weight => F64(weight))
    for key, weight in others { expect_frequency(counts[key], F64(weight) / total) }
  }
}

test "a walker can replace the key that it avoided with the one that it drew" {
  map = map_of<Text>([("here", 1_000), ("there", 1)])
  var rng = random.new(1), site: Text = "here"
  for expected in ["there", "here", "there"] {
    next = try map.draw_avoiding(edit rng, site)
    site = next
    expect next == expected
  }
}

fn refilled<K: Key + Hashable + Copy + Owned>(map: DrawMap<K>) -> DrawMap<K> {
  var other = DrawMap<K>.new()
  map.each((key, weight) => _ = other.set(key, weight))
  other
}

test "a map that's refilled in the order visited goes on as the first one does" {
  var map = map_of<Text>([("a", 4), ("b", 5), ("c", 6), ("d", 7), ("e", 0), ("f", 100)])
  map.remove("a")
  expect visited(map) == [("e", 0), ("d", 7), ("b", 5), ("c", 6), ("f", 100)]

  var other = refilled(map)
  expect map.remove("b") == other.remove("b")
  expect map.set("g", 6) == other.set("g", 6)
  expect map.total() == 119 and other.total() == 119
  expect_same_answers(edit map, edit other)

  var rng = random.new(1), other_rng = random.new(1)
  for _ in 0..1_000 {
    expect map.draw_avoiding(edit rng, "f") == other.draw_avoiding(edit other_rng, "f")
  }
}

// Makes calls of every kind, and returns their answers. It leaves alone the trials that were open
// before it, and may leave more open.
fn answers_to_calls<K: Key + Hashable + Copy + Owned>(
  edit map: DrawMap<K>,
  keys: [K],
  width: Int,
  seed: Int,
) -> List<(List<K>, List<(K, Int)>, List<(K, Int?, Int?)>, Int?, i128, u64)> {
  var rng = random.new(seed)
  outer = map.depth()
  List.filled_by(10 * keys.size, _ => {
    (key, is_in_trial) = (keys[rng.below(keys.size)], map.depth() > outer)
    changes = if is_in_trial { listed(map) } else { [] }
    var previous = map.get(key)
    match rng.below(20) {
      0 => map.begin()
      1 => if is_in_trial { map.keep() }
      2 => if is_in_trial { map.roll_back() }
      3 => map.reserve(rng.below(100))
      4..=8 => previous = map.remove(key)
      else => previous = map.set(key, Int(rng.next() >> (64 - width)) >> rng.below(5))
    }

    var drawn = map.sample(edit rng, 3)
    if map.draw(edit rng) is some(one) { drawn.push(one) }
    if map.draw_avoiding(edit rng, key) is some(one) { drawn.push(one) }
    (drawn, visited(map), changes, previous, map.total(), rng.next())
  })
}

fn expect_resumes<K: Key + Hashable + Copy + Owned>(keys: [K], width: Int, seeds: (Int, Int)) {
  var map = DrawMap<K>.new()
  _ = answers_to_calls(edit map, keys, width, seeds.0)

  var other = refilled(map)
  expect other.depth() == 0 and other.size() == map.size()
  expect answers_to_calls(edit other, keys, width, seeds.1)
    == answers_to_calls(edit map, keys, width, seeds.1)
}

test "a refilled map gives the same answers, whatever calls came before and after" (
  key_count: SmallKey,
  width: Width,
  seeds: (Int, Int),
) {
  expect_resumes(List.filled_by(key_count, n => n), width, seeds)
}

test "a refilled map does with each kind of key" {
  width = each(1, 4, 33, 63)
  expect_resumes(List.filled_by(60, n => "x".repeat(n)), width, (1, 2))
  expect_resumes(List.filled_by(60, n => (n / 9, n % 9)), width, (3, 4))
  expect_resumes(List.filled_by(20, id => Colliding { id }), width, (5, 6))
}

test "a refilled map has the weights as they stood in an open trial, and no trial" {
  var map = three_weathers()
  map.begin()
  map.remove("sun")
  map.set("fog", 8)

  var other = refilled(map)
  expect other.depth() == 0 and other.changes().is_empty() and not other.roll_back()
  expect visited(other) == [("hail", 5), ("fog", 8), ("rain", 25)]
}

test "a map that's filled in another order may draw differently" {
  map = map_of<Text>([("b", 5), ("a", 4)])
  other = map_of<Text>(visited(map).sorted())
  expect not draw_alike(map, other, 20)
}
