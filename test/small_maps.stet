// Checks that a million maps of four keys fit in 1.3 GB, whether their weights are small or large.

import drawmap { DrawMap }
import tasks

const million = 1_000_000

fn hold_a_million_maps(unit: Int) {
  var maps = List<DrawMap<Int>>()
  for site in 0..million {
    var map = DrawMap<Int>.new()
    for neighbor in 1..=4 { map.set(site + neighbor, neighbor * unit) }
    maps.push(map)
  }

  if not maps.all(map => map.total() == 10 * unit) { panic("a map has the wrong total") }
}

fn main() {
  for unit in [1, 1_000_000_000] {
    tasks.isolated(
      limits: tasks.Limits { memory: 1_300 * million },
      () => hold_a_million_maps(unit),
    )
  }
}
