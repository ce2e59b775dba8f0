const key_count = 4096

// Checks the hash that a key has as part of another, and the one that picks its own slot.
fn is_well_spread<K: Hashable>(key_of: fn(Int) -> K) -> Bool {
  look_random(List.filled_by(key_count, n => hash_of(key_of(n))))
    and look_random(List.filled_by(key_count, n => key_of(n).drawmap_probe().hash))
}

// Random hashes would hit 1 - 1/e of the values of twelve bits, which is 2,589, give or take 20.
fn look_random(hashes: [u64]) -> Bool {
  Set.of(hashes).size == key_count
    and Set.of(hashes.map(hash => hash & 0xfff)).size > 2_500
    and Set.of(hashes.map(hash => hash >> 52)).size > 2_500
}

test "numbers are spread out, whichever of their bits differ" {
  shift = each(0, 12, 32, 51)
  expect is_well_spread(n => n << shift)
  expect is_well_spread(n => -(n << shift))
  expect is_well_spread(n => i128(n) << (shift + 60))
}

test "names are spread out, wherever they differ" {
  before = "x".repeat(each(0, 3, 6, 15, 28, 45))
  after = "y".repeat(each(0, 1, 9, 40))
  expect is_well_spread(n => "{before}{n}{after}")
}

test "names that differ only in length have different hashes" {
  hashes = List.filled_by(40, size => hash_of(Text.from_latin1(List.filled(size, u8(0)))))
  expect Set.of(hashes).size == 40
}

data Cell { row: u8, column: i16 }
type Event = arrive(Int) | leave(Int)
type UserId = distinct u32
type Grid { cells: List<Cell> }
type CellId = index of Grid.cells

test "keys with parts are spread out by every part" {
  expect is_well_spread(n => (n / 2, n % 2 == 0))
  expect is_well_spread(n => Cell { row: u8(n / 64), column: i16(n % 64) })
  expect is_well_spread(n => if n % 2 == 0 { Event.arrive(n / 2) } else { Event.leave(n / 2) })
  expect is_well_spread(n => UserId(u32(n)))
  expect is_well_spread(n => CellId(n))
  expect is_well_spread(n => [n / 64, n % 64])
  expect is_well_spread(n => (List.filled(n / 64, 0), List.filled(n % 64, 0)))
}

// A part that dropped the state would give one hash to all the keys that only differ before it.
// `part_of` has to give different values for the numbers below `count`.
fn mixes_in<K: Hashable>(count: Int, part_of: fn(Int) -> K) -> Bool {
  is_well_spread(n => (n / count, part_of(n % count)))
    and is_well_spread(n => (n / count / count, part_of(n / count % count), part_of(n % count)))
}

test "a number of any width mixes its top and bottom bits into the parts before it" {
  at_top = each(0, 1)
  expect mixes_in(64, n => u8(n << (2 * at_top)))
  expect mixes_in(64, n => u16(n << (10 * at_top)))
  expect mixes_in(64, n => u32(n << (26 * at_top)))
  expect mixes_in(64, n => u64(n) << (58 * at_top))
  expect mixes_in(64, n => i8.wrap(n << (2 * at_top)))
  expect mixes_in(64, n => i16.wrap(n << (10 * at_top)))
  expect mixes_in(64, n => i32.wrap(n << (26 * at_top)))
  expect mixes_in(64, n => n <<% (58 * at_top))
  expect mixes_in(64, n => i128(n) << (121 * at_top))
}

test "every other kind of part mixes itself into the parts before it" {
  expect mixes_in(2, n => n == 1)
  expect mixes_in(64, n => Char(u8(n)))
  expect mixes_in(64, n => Char.of(u32(n << 14)) else panic("that isn't a character"))
  for width in [0, 8, 20] { expect mixes_in(64, n => n.zero_pad(width)) }
  expect mixes_in(64, n => List.filled(n, 0))
  expect mixes_in(64, n => [n])
  expect mixes_in(64, n => Cell { row: u8(n), column: 0 })
  expect mixes_in(64, n => Event.leave(n))
  expect mixes_in(64, n => UserId(u32(n)))
  expect mixes_in(64, n => CellId(n))
}
