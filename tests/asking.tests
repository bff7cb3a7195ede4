// What the tests in this folder share.

import ribbon { Filter, Run, Tile }
import ../support/tiles { tiles_of }

pub const three_hazards: List<Tile> = [17, 40_017, 999_999_999]

pub fn run(first: Tile, last: Tile) -> Run { Run { first, last } }

// Returns the tiles of a run that are flagged, having asked in every way.
pub fn flagged(filter: Filter, among: Run) -> List<Tile> {
  tiles = tiles_of(among)
  loaded = Filter.load(filter.saved())
  flags = tiles.map(tile => filter.may_be_hazard(tile))
  expect tiles.map(tile => loaded.may_be_hazard(tile)) == flags
  expect filter.screen(tiles) == flags and loaded.screen(tiles) == flags
  tiles.filter(tile => filter.may_be_hazard(tile))
}

// Returns the version of the format that a filter is saved in.
pub fn version_of(filter: Filter) -> u32 { filter.saved().load_le32(4) }
