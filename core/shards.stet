// Divides the hazards among shards, each of which is a small ribbon filter of its own.
//
// A small system needs fewer spare slots than a large one, and fits in a core's cache. Shards can
// also be solved at the same time, and one that fails is retried alone.
//
// Saved filters depend on `shard_of`, so a change to it needs a new version of the format.

import ./buckets as bucketing { Buckets, has_no_repeats }
import ./equation { key_of }

const keys_per_shard = 8192

// Up to this many tiles, sorting them is quicker than setting up buckets.
const max_sorted = 20_000

// The hazards' keys, without their repeats, which mustn't take up room.
type Keys = sorted(List<u32>) | bucketed(Buckets)

pub type Shards { keys: Keys, pub readonly count: Size }
  claim has_no_repeats(@all_keys()), @all_keys().size <= 1 << 32
  claim @count == @all_keys().size.ceil_div(keys_per_shard)

pub spec fn Shards.all_keys(self) -> [u32] {
  match @keys {
    :sorted(keys) => keys
    :bucketed(buckets) => buckets.keys()
  }
}

// Each shard takes an equal range of keys, in order.
pub inline fn shard_of(key: u32, shard_count: u32) -> Size {
  claim if shard_count > 0 { result < shard_count }

  Int((u64(key) * u64(shard_count)) >> 32)
}

pub fn Shards.of(tiles: [u32]) -> Shards {
  claim every key: u32 { result.all_keys().has(key) == tiles.map(key_of).has(key) }
  claim never panics
  claim terminates

  // A shard reads all of any bucket that it overlaps, so they're at most half its size.
  if tiles.size > max_sorted {
    buckets = Buckets.of(tiles, keys_per_shard / 2)
    proof bucketing.unrepeated_keys_are_few(buckets.keys())
    return Shards { count: buckets.key_count().ceil_div(keys_per_shard), keys: :bucketed(buckets) }
  }

  var keys = tiles.map(key_of).sorted()
  keys.dedup()
  proof rising_keys_are_unrepeated(keys)
  Shards { count: keys.size.ceil_div(keys_per_shard), keys: :sorted(keys) }
}

// Returns a shard's keys, in no particular order.
pub fn Shards.keys_in(self, shard: Size) -> List<u32> {
  require shard < @count
  claim result.size <= 1 << 32
  claim every key: u32 {
    result.count_of(key) == Int(@all_keys().has(key) and shard_of(key, u32(@count)) == shard)
  }

  claim never panics
  claim terminates

  first = u32((shard << 32).ceil_div(@count))
  last = u32(((shard + 1) << 32).ceil_div(@count) - 1)

  // This range has just the keys that a query looks for in the shard.
  prove every key: u32 {
    (first <= key <= last) == (shard_of(key, u32(@count)) == shard)
  }

  found = match @keys {
    :sorted(keys) => keys.filter(key => first <= key <= last)
    :bucketed(buckets) => buckets.keys_between(first, last)
  }

  proof bucketing.unrepeated_keys_are_few(found)
  found
}

proof fn rising_keys_are_unrepeated(keys: [u32]) {
  require every j in 0..keys.size {
    every i in 0..j { keys[i] < keys[j] }
  }

  claim has_no_repeats(keys)
}
