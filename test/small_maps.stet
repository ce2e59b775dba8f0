// Checks that a million maps of four keys fit in 1.3 GB, whether their weights are small or large.

import drawmap { DrawMap }
import ./helpers { check, million, within_memory }

fn hold_a_million_maps(unit: Int) {
  var maps = List<DrawMap<Int>>()
  for site in 0..million {
    var map = DrawMap<Int>.new()
    for neighbor in 1..=4 { map.set(site + neighbor, neighbor * unit) }
    maps.push(map)
  }

  check(maps.all(map => map.total() == 10 * unit), "each map has the right total")
}

fn main() {
  for unit in [1, 1_000_000_000] {
    within_memory(1_300 * million, () => hold_a_million_maps(unit))
  }
}
