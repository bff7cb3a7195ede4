// Clears all billion tiles, listed a thousand times. It needs an optimized build:
//
//     stet build slow/whole_terrain.stet -o tmp/whole_terrain && tmp/whole_terrain
import ribbon { Filter }
import ../support/terrains { usual }
import ../support/checks { check, flagged, timed }

fn main() {
  hazards = usual.hazards()
  runs = List.filled(1000, usual.whole())
  built = timed("clear the whole terrain", () => Filter.build_cleared(hazards, runs), allowed: 1m)
  check(built.conflicts == hazards, "not every hazard is a conflict")

  loaded = Filter.load(built.filter.saved())
  for row in 0..usual.rows {
    tiles = List.filled_by(usual.columns, column => usual.tile_at(column, row))
    check(
      flagged(loaded, tiles) == hazards.chunk(row, hazards.size / usual.rows),
      "row {row} is wrong",
    )
  }
}
