// Clears a corridor among four million hazards. It checks the size and the answers, and that an
// earlier release's filter still gives those answers.

import ribbon { Filter, Run, Tile }
import ./checks { check, flagged }
import ./earlier
import ./terrains { Terrain }
import ./tiles { tiles_of }

// This is 7.5 bits per hazard.
const budget = 3_750_000

// Returns the cleared tiles that the hazards alone flag. The checksum is the earlier release's.
pub fn clear(terrain: Terrain, runs: [Run], hazard_columns: [Int], checksum: u64) -> List<Tile> {
  hazards = terrain.hazards()
  built = Filter.build_cleared(hazards, runs)
  size = built.filter.saved().size
  check(size <= budget, "{size.with_commas()} bytes is over 7.5 bits per hazard")

  conflicts = terrain.tiles_in(hazard_columns)
  tiles = runs.flat_map(tiles_of)
  check(built.conflicts == conflicts, "the corridor's conflicts are wrong")

  alone = Filter.build(hazards)
  was_flagged = tiles.filter(tile => alone.may_be_hazard(tile))
  surveyed = Set.of(conflicts)
  saved_earlier =
    earlier.without(alone, was_flagged.filter(tile => not surveyed.has(tile)), checksum)
  for filter in [built.filter, Filter.load(built.filter.saved()), saved_earlier] {
    check(flagged(filter, hazards) == hazards, "clearing hid a hazard")
    check(flagged(filter, tiles) == conflicts, "the corridor has a false alarm")
  }

  was_flagged
}
