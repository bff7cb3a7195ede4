// Clears the corridor when half of the terrain has been surveyed, and its tiles have higher
// numbers.
import ribbon { Filter, Run }
import ../support/checks { check, flagged }
import ../support/terrains { Terrain }

fn main() {
  terrain = Terrain { stride: 100_000 }
  extent = Run { first: 0, last: 1_249_999_999 }
  built = Filter.build_cleared(terrain.hazards(), terrain.corridor(400), extent)
  check(built.filter.saved().size == 3_839_082, "the size changed")
  check(built.filter.saved().load_le32(4) == 6, "the version changed")
  check(built.conflicts == terrain.tiles_in([20_000, 20_250]), "the conflicts are wrong")

  // The extent ends between these two rows.
  across = List.filled_by(404, i => 19_998 + i)
  for filter in [built.filter, Filter.load(built.filter.saved())] {
    for row in [12_499, 12_500] {
      beside: List<Int> = if row == 12_499 { [] } else { [19_998, 19_999, 20_400, 20_401] }
      expected = (beside + [20_000, 20_250]).sorted().map(column => terrain.tile_at(column, row))
      tiles = across.map(column => terrain.tile_at(column, row))
      check(flagged(filter, tiles) == expected, "row {row} is wrong")
    }
  }
}
