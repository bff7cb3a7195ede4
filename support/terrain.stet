// A made-up terrain of a billion tiles. Its hazards are the rims of craters, and loose boulders.

import random { Rng }
import ribbon { Run, Tile }

pub const columns = 40_000
pub const rows = 25_000
pub const tile_count = columns * rows

const boulders_per_crater = 100

pub fn tile_at(column: Int, row: Int) -> Tile {
  require 0 <= column < columns, 0 <= row < rows

  u32(row * columns + column)
}

// Returns about 400 hazards for each crater. Where two overlap, a tile is listed twice.
pub fn survey(craters: Size, seed: Int) -> List<Tile> {
  var rng = random.new(seed), hazards = List<Tile>()
  for _ in 0..craters {
    radius = rng.between(4, 44)
    column = rng.between(radius, columns - radius - 1)
    row = rng.between(radius, rows - radius - 1)
    add_rim(edit hazards, column, row, radius)
    for _ in 0..boulders_per_crater { hazards.push(u32(rng.below(tile_count))) }
  }

  hazards
}

// A rim is two tiles thick.
fn add_rim(edit hazards: List<Tile>, column: Int, row: Int, radius: Int) {
  for down in -radius..=radius {
    for across in -radius..=radius {
      if (radius - 2).pow(2) < across * across + down * down <= radius * radius {
        hazards.push(tile_at(column + across, row + down))
      }
    }
  }
}

// Ten million tiles, in a strip that goes down the whole terrain.
pub fn long_corridor() -> List<Run> {
  List.filled_by(rows, row => Run { first: tile_at(20_000, row), last: tile_at(20_399, row) })
}

pub fn scattered(count: Size, edit rng: Rng) -> List<Tile> {
  List.filled_by(count, _ => u32(rng.below(tile_count)))
}

// A rover drives straight for a while, and then picks a new heading. It stays on the terrain.
pub fn route(count: Size, edit rng: Rng) -> List<Tile> {
  var column = rng.below(columns), row = rng.below(rows), tiles = List<Tile>()
  while tiles.size < count {
    (across, down) = (rng.between(-1, 1), rng.between(-1, 1))
    if across == 0 and down == 0 { continue }
    for _ in 0..min(rng.between(10, 100), count - tiles.size) {
      column = (column + across).clamp(0, columns - 1)
      row = (row + down).clamp(0, rows - 1)
      tiles.push(tile_at(column, row))
    }
  }

  tiles
}
