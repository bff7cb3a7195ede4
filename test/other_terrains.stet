// Clears corridors among four million hazards, on terrains of other shapes and numberings, and
// checks the answers and the size.
import ribbon { Filter, Run, Tile }
import ./support/checks { check, flagged }
import ./support/terrains { Terrain, usual }

// This is 7.5 bits per hazard.
const budget = 3_750_000

fn main() {
  for terrain in [
    Terrain { stride: 100_000 },
    Terrain { stride: 170_000 },
    Terrain { base: 3_000_000_000 },
  ] {
    clear_corridor(terrain, 400, [20_000, 20_250])
  }

  clear_corridor(Terrain { rows: 40_000, columns: 25_000, stride: 65_536 }, 250, [20_000])
  clear_a_distant_tile()
}

fn clear_corridor(terrain: Terrain, width: Int, hazard_columns: [Int]) {
  hazards = terrain.hazards()
  built = Filter.build_cleared(hazards, terrain.corridor(width))
  check_size(built.filter)

  conflicts = terrain.tiles_in(hazard_columns)
  check(built.conflicts == conflicts, "the corridor's conflicts are wrong")
  check_flags(built.filter, hazards, hazards)
  check_flags(built.filter, terrain.corridor_tiles(width), conflicts)
}

fn clear_a_distant_tile() {
  distant: Tile = 4_000_000_048
  hazards = usual.hazards()
  check_flags(Filter.build(hazards), [distant], [distant])

  runs = usual.corridor(400) + [Run { first: distant, last: distant }]
  filter = Filter.build_cleared(hazards, runs).filter
  check_size(filter)
  check_flags(filter, usual.corridor_tiles(400) + [distant], usual.tiles_in([20_000, 20_250]))
}

fn check_size(filter: Filter) {
  size = filter.saved().size
  check(size <= budget, "{size.with_commas()} bytes is over 7.5 bits per hazard")
}

// Asks singly and by list, before and after a save and a load.
fn check_flags(filter: Filter, tiles: [Tile], expected: [Tile]) {
  check(flagged(filter, tiles) == expected, "an answer is wrong")
  check(flagged(Filter.load(filter.saved()), tiles) == expected, "an answer is wrong once loaded")
}
