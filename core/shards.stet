// Divides the hazards among shards, each of which is a small ribbon filter of its own.
//
// A small system needs fewer spare slots than a large one, and fits in a core's cache. Shards can
// also be solved at the same time, and one that fails is retried alone.
//
// Saved filters depend on `key_of` and `shard_of`, so a change to them needs a new version of the
// format.

import parallel

const keys_per_shard = 8192

// Shard s has `keys[bounds[s]..bounds[s + 1]]`.
pub type Shards { keys: List<u32>, bounds: List<Int> }

// Scrambles a tile's number, so that the tiles of one crater spread evenly over the shards. The
// factor is odd, so no two tiles have the same key.
pub inline fn key_of(tile: u32) -> u32 { tile *% 0x9e37_79b1 }

// Each shard takes an equal range of keys, in order.
pub inline fn shard_of(key: u32, shard_count: u32) -> Size {
  claim if shard_count > 0 { result < shard_count }

  Int((u64(key) * u64(shard_count)) >> 32)
}

pub fn Shards.of(tiles: [u32]) -> Shards {
  // Sorting puts each shard's keys together. It also finds the repeats, which mustn't take up room.
  var keys = parallel.map(tiles, tile => key_of(tile))
  parallel.sort_by_int(edit keys, key => Int(key))
  keys.dedup()

  count = u32(keys.size.ceil_div(keys_per_shard))
  bounds = List.filled_by(Int(count) + 1, shard => {
    keys.partition_point(key => shard_of(key, count) < shard)
  })

  Shards { keys, bounds }
}

pub fn Shards.count(self) -> Size { @bounds.size - 1 }

pub fn Shards.keys_in(self, shard: Size) -> [u32] { @keys[@bounds[shard]..@bounds[shard + 1]] }
