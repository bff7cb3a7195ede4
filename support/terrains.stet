// Made-up terrains of a billion tiles, with hazards, ground to clear and tiles to ask about.

import random { Rng }
import ribbon { Run, Tile }

const hazard_spacing = 250
const boulders_per_crater = 100

// A tile's number is `base + row * stride + column`. A corridor starts at `corridor_column`.
pub data Terrain {
  rows: Int = 25_000,
  columns: Int = 40_000,
  stride: Int = 40_000,
  base: Int = 0,
  corridor_column: Int = 20_000,
}

pub const usual = Terrain {}

pub fn Terrain.tile_at(self, column: Int, row: Int) -> Tile {
  require 0 <= column < @columns, 0 <= row < @rows

  u32(@base + row * @stride + column)
}

pub fn Terrain.first_rows(self, count: Int) -> Run {
  Run { first: @tile_at(0, 0), last: @tile_at(@columns - 1, count - 1) }
}

pub fn Terrain.whole(self) -> Run { @first_rows(@rows) }

// Returns every tile of every 250th column, which makes four million hazards.
pub fn Terrain.hazards(self) -> List<Tile> {
  @tiles_in(List.filled_by(@columns / hazard_spacing, i => hazard_spacing * i))
}

// A strip that goes down the whole terrain. On the usual one, 400 columns are ten million tiles.
pub fn Terrain.corridor(self, width: Int) -> List<Run> {
  List.filled_by(@rows, row => {
    first = @tile_at(@corridor_column, row)
    Run { first, last: first + u32(width - 1) }
  })
}

// Lists the 400-column corridor many times, with each row cut in two at another column each time.
pub fn Terrain.cut_corridor(self, listings: Int) -> List<Run> {
  List.filled_by(2 * @rows * listings, i => {
    (listing, row) = (i / 2 / @rows, i / 2 % @rows)
    first = @tile_at(@corridor_column, row)
    cut = first + u32((listing + row) % 399)
    if i % 2 == 0 { Run { first, last: cut } } else { Run { first: cut + 1, last: first + 399 } }
  })
}

pub fn Terrain.tiles_in(self, columns: [Int]) -> List<Tile> {
  List.filled_by(@rows * columns.size, i => @tile_at(columns[i % columns.size], i / columns.size))
}

// Returns hazards that are the rims of craters, and loose boulders. There are about 400 for each
// crater. Where two overlap, a tile is listed twice.
pub fn Terrain.survey(self, craters: Size, seed: Int) -> List<Tile> {
  var rng = random.new(seed), hazards = List<Tile>()
  for _ in 0..craters {
    radius = rng.between(4, 44)
    column = rng.between(radius, @columns - radius - 1)
    row = rng.between(radius, @rows - radius - 1)
    @add_rim(edit hazards, column, row, radius)
    for _ in 0..boulders_per_crater { hazards.push(@random_tile(edit rng)) }
  }

  hazards
}

// A rim is two tiles thick.
fn Terrain.add_rim(self, edit hazards: List<Tile>, column: Int, row: Int, radius: Int) {
  for down in -radius..=radius {
    for across in -radius..=radius {
      if (radius - 2).pow(2) < across * across + down * down <= radius * radius {
        hazards.push(@tile_at(column + across, row + down))
      }
    }
  }
}

pub fn Terrain.scattered(self, count: Size, edit rng: Rng) -> List<Tile> {
  List.filled_by(count, _ => @random_tile(edit rng))
}

// A rover drives straight for a while, and then picks a new heading. It stays on the terrain.
pub fn Terrain.route(self, count: Size, edit rng: Rng) -> List<Tile> {
  var column = rng.below(@columns), row = rng.below(@rows), tiles = List<Tile>()
  while tiles.size < count {
    (across, down) = (rng.between(-1, 1), rng.between(-1, 1))
    if across == 0 and down == 0 { continue }
    for _ in 0..min(rng.between(10, 100), count - tiles.size) {
      column = (column + across).clamp(0, @columns - 1)
      row = (row + down).clamp(0, @rows - 1)
      tiles.push(@tile_at(column, row))
    }
  }

  tiles
}

fn Terrain.random_tile(self, edit rng: Rng) -> Tile {
  position = rng.below(@rows * @columns)
  @tile_at(position % @columns, position / @columns)
}
