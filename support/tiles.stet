// Lists of tiles to ask a filter about.

import random { Rng }
import ribbon { Run, Tile }

// The run has to hold a tile.
pub fn tiles_of(run: Run) -> List<Tile> {
  List.filled_by(Int(run.last - run.first) + 1, i => run.first + u32(i))
}

pub fn drawn_from(tiles: [Tile], count: Size, edit rng: Rng) -> List<Tile> {
  List.filled_by(count, _ => tiles[rng.below(tiles.size)])
}

pub fn drawn_from_runs(runs: [Run], count: Size, edit rng: Rng) -> List<Tile> {
  List.filled_by(count, _ => {
    run = runs[rng.below(runs.size)]
    u32(rng.between(run.first, run.last))
  })
}
