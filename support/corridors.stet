// Clears a corridor among four million hazards, and checks the filter's size and its answers.

import ribbon { Filter, Run, Tile }
import ./checks { check, flagged, timed }
import ./earlier
import ./terrains { Terrain }
import ./tiles { tiles_of }

// This is 7.5 bits per hazard.
const budget = 3_750_000

// `alone` is the filter of the hazards alone, and `was_flagged` has the cleared tiles that it
// flags.
pub data Cleared {
  hazards: List<Tile>,
  tiles: List<Tile>,
  conflicts: List<Tile>,
  filter: Filter,
  alone: Filter,
  was_flagged: List<Tile>,
}

// The corridor's conflicts have to be just the tiles of `hazard_columns`.
pub fn clear(terrain: Terrain, runs: [Run], hazard_columns: [Int]) -> Cleared {
  hazards = terrain.hazards()
  built = timed("clear a corridor", () => Filter.build_cleared(hazards, runs))
  size = built.filter.saved().size
  check(size <= budget, "{size.with_commas()} bytes is over 7.5 bits per hazard")

  conflicts = terrain.tiles_in(hazard_columns)
  check(built.conflicts == conflicts, "the corridor's conflicts are wrong")

  tiles = runs.flat_map(tiles_of)
  alone = Filter.build(hazards)
  was_flagged = flagged(alone, tiles)
  cleared = Cleared { hazards, tiles, conflicts, filter: built.filter, alone, was_flagged }
  cleared.check_answers(cleared.filter)
  cleared.check_answers(Filter.load(cleared.filter.saved()))
  cleared
}

// Checks that an earlier release's filter still gives the same answers. The checksum is that one's.
pub fn Cleared.check_earlier_release(self, checksum: u64) {
  surveyed = Set.of(@conflicts)
  false_alarms = @was_flagged.filter(tile => not surveyed.has(tile))
  @check_answers(earlier.without(@alone, false_alarms, checksum))
}

fn Cleared.check_answers(self, filter: Filter) {
  check(flagged(filter, @hazards) == @hazards, "clearing hid a hazard")
  check(flagged(filter, @tiles) == @conflicts, "the corridor has a false alarm")
}
