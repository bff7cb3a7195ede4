// Divides the hazards among shards, each of which is a small ribbon filter of its own.
//
// A small system needs fewer spare slots than a large one, and fits in a core's cache. Shards can
// also be solved at the same time, and one that fails is retried alone.
//
// Saved filters depend on `shard_of`, so a change to it needs a new version of the format.

import ./buckets { Buckets }
import ./equation { key_of }

const keys_per_shard = 8192

// Up to this many tiles, sorting them is quicker than setting up buckets.
const max_sorted = 20_000

// The hazards' keys, without their repeats, which mustn't take up room.
type Keys = sorted(List<u32>) | bucketed(Buckets)

pub type Shards { keys: Keys, pub readonly count: Size }

// Each shard takes an equal range of keys, in order.
pub inline fn shard_of(key: u32, shard_count: u32) -> Size {
  claim if shard_count > 0 { result < shard_count }

  Int((u64(key) * u64(shard_count)) >> 32)
}

pub fn Shards.of(tiles: [u32]) -> Shards {
  // A shard reads all of any bucket that it overlaps, so they're at most half its size.
  if tiles.size > max_sorted {
    buckets = Buckets.of(tiles, keys_per_shard / 2)
    return Shards { count: buckets.key_count().ceil_div(keys_per_shard), keys: :bucketed(buckets) }
  }

  var keys = tiles.map(key_of).sorted()
  keys.dedup()
  Shards { count: keys.size.ceil_div(keys_per_shard), keys: :sorted(keys) }
}

// Returns a shard's keys, in no particular order.
pub fn Shards.keys_in(self, shard: Size) -> List<u32> {
  require shard < @count

  first = u32((shard << 32).ceil_div(@count))
  last = u32(((shard + 1) << 32).ceil_div(@count) - 1)
  match @keys {
    :sorted(keys) => keys.filter(key => first <= key <= last)
    :bucketed(buckets) => buckets.keys_between(first, last)
  }
}
