// A compact filter that tells a rover which terrain tiles might be hazardous.
//
//     filter = ribbon.Filter.build(hazards)
//     if filter.may_be_hazard(tile) { … }
//
// It takes about 6.7 bits per hazard. It flags every hazard, and about 1 safe tile in 64.

pub module

import parallel
import ./core/layout
import ./core/probe { Probe }
import ./core/shards { Shards }
import ./core/solver

// A tile's number, such as `row * width + column`.
pub type Tile = u32

// Why saved bytes weren't loaded.
pub type Refusal = layout.Refusal

pub type Filter { bytes: List<u8> }

// Builds a filter, on all cores. The order of the hazards and any repeats make no difference to it.
pub fn Filter.build(hazards: [Tile]) -> Filter {
  shards = Shards.of(hazards)
  solutions = parallel.filled_by(shards.count(), shard => {
    keys = shards.keys_in(shard)
    solver.solve(keys, solver.blocks_for(keys.size))
  })

  Filter { bytes: layout.encode(solutions) }
}

// Returns true for every hazard, and for about 1 safe tile in 64. So false means that it's safe.
pub simd fn Filter.may_be_hazard(self, tile: Tile) -> Bool {
  layout.shard_count(@bytes) > 0 and Probe.of(@bytes, tile).matches(@bytes)
}

// Returns the bytes to save. They're also all the memory that the filter uses.
pub fn Filter.saved(self) -> [u8] { @bytes }

// Checks saved bytes, and makes them the filter's own, without a copy.
pub fn Filter.load(take saved: List<u8>) -> Filter fails Refusal {
  layout.check(saved)
  Filter { bytes: saved }
}
