// Terrains of a billion tiles, with a hazard in every 250th column and a corridor down the middle.

import ribbon { Run, Tile }

const hazard_spacing = 250
const corridor_column = 20_000

// A tile's number is `base + row * stride + column`.
pub data Terrain { rows: Int = 25_000, columns: Int = 40_000, stride: Int = 40_000, base: Int = 0 }

pub const usual = Terrain {}

pub fn Terrain.tile_at(self, column: Int, row: Int) -> Tile { u32(@base + row * @stride + column) }

pub fn Terrain.hazards(self) -> List<Tile> {
  @tiles_in(List.filled_by(@columns / hazard_spacing, i => hazard_spacing * i))
}

pub fn Terrain.corridor(self, width: Int) -> List<Run> {
  List.filled_by(@rows, row => {
    first = @tile_at(corridor_column, row)
    Run { first, last: first + u32(width - 1) }
  })
}

// Lists the 400-column corridor many times, with each row cut in two at another column each time.
pub fn Terrain.cut_corridor(self, listings: Int) -> List<Run> {
  List.filled_by(2 * @rows * listings, i => {
    (listing, row) = (i / 2 / @rows, i / 2 % @rows)
    first = @tile_at(corridor_column, row)
    cut = first + u32((listing + row) % 399)
    if i % 2 == 0 { Run { first, last: cut } } else { Run { first: cut + 1, last: first + 399 } }
  })
}

pub fn Terrain.tiles_in(self, columns: [Int]) -> List<Tile> {
  List.filled_by(@rows * columns.size, i => @tile_at(columns[i % columns.size], i / columns.size))
}
