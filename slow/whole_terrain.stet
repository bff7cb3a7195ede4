// Clears all billion tiles, listed a thousand times. It needs an optimized build:
//
//     stet build slow/whole_terrain.stet -o tmp/whole_terrain && tmp/whole_terrain
import ribbon { Filter, Run }
import ../support/terrain
import ../support/checks { check, flagged, timed }

fn main() {
  hazards = List.filled_by(4_000_000, i => u32(250 * i))
  runs = List.filled(1000, Run { first: 0, last: terrain.tile_count - 1 })
  built = timed("clear the whole terrain", () => Filter.build_cleared(hazards, runs), allowed: 1m)
  check(built.conflicts == hazards, "not every hazard is a conflict")

  loaded = Filter.load(built.filter.saved())
  for row in 0..terrain.rows {
    tiles = List.filled_by(terrain.columns, column => terrain.tile_at(column, row))
    check(flagged(loaded, tiles) == hazards.chunk(row, terrain.columns / 250), "row {row} is wrong")
  }
}
