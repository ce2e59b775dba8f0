const key_count = 4096

// Checks the hash that a key has as part of another, and the one that picks its own slot.
fn is_well_spread<K: Hashable>(key_of: fn(Int) -> K) -> Bool {
  look_random(List.filled_by(key_count, n => hash_of(key_of(n))))
    and look_random(List.filled_by(key_count, n => key_of(n).drawmap_probe().hash))
}

// Random hashes would hit 1 - 1/e of the values of twelve bits, which is 2,589, give or take 20.
fn look_random(hashes: [u64]) -> Bool {
  Set.of(hashes).size == key_count
    and Set.of(hashes.map(hash => hash & 0xfff)).size > 2_500
    and Set.of(hashes.map(hash => hash >> 52)).size > 2_500
}

test "numbers are spread out, whichever of their bits differ" {
  shift = each(0, 12, 32, 51)
  expect is_well_spread(n => n << shift)
  expect is_well_spread(n => -(n << shift))
  expect is_well_spread(n => i128(n) << (shift + 60))
}

test "names are spread out, wherever they differ" {
  before = "x".repeat(each(0, 3, 6, 15, 28, 45))
  after = "y".repeat(each(0, 1, 9, 40))
  expect is_well_spread(n => "{before}{n}{after}")
}

test "names that differ only in length have different hashes" {
  hashes = List.filled_by(40, size => hash_of(Text.from_latin1(List.filled(size, u8(0)))))
  expect Set.of(hashes).size == 40
}

data Cell { row: u8, column: i16 }
type Event = arrive(Int) | leave(Int)
type UserId = distinct u32
type Grid { cells: List<Cell> }
type CellId = index of Grid.cells

test "keys with parts are spread out by every part" {
  expect is_well_spread(n => (n / 2, n % 2 == 0))
  expect is_well_spread(n => Cell { row: u8(n / 64), column: i16(n % 64) })
  expect is_well_spread(n => if n % 2 == 0 { Event.arrive(n / 2) } else { Event.leave(n / 2) })
  expect is_well_spread(n => UserId(u32(n)))
  expect is_well_spread(n => CellId(n))
  expect is_well_spread(n => [n / 64, n % 64])
  expect is_well_spread(n => (List.filled(n / 64, 0), List.filled(n % 64, 0)))
}
