import random
import ./plain

// Puts these very keys in buckets, by way of the tiles that have them.
fn buckets_of(keys: [u32], keys_per_bucket: Size) -> Buckets {
  Buckets.of(keys.map(plain.tile_of), keys_per_bucket)
}

fn plain_between(keys: [u32], first: u32, last: u32) -> List<u32> {
  var found = keys.filter(key => first <= key <= last).sorted()
  found.dedup()
  found
}

fn Buckets.agrees_with(self, keys: [u32], first: u32, last: u32) -> Bool {
  @key_count() == Set.of(keys).size
    and @keys_between(first, last).sorted() == plain_between(keys, first, last)
}

test "a range has each of its keys once" (keys: List<u32>, a: u32, b: u32) {
  expect buckets_of(keys + keys, 4096).agrees_with(keys, min(a, b), max(a, b))
}

test "keys that differ only in their bucket aren't repeats" {
  keys = List.filled_by(1024, bucket => u32(bucket << 22) | 0x3f_ffff)
  expect buckets_of(keys, 4096).agrees_with(keys, 0, 0xffff_ffff)
}

test "repeats are dropped within a batch and across batches, for any number of buckets" {
  // The keys are all the same, all in one bucket, or anywhere.
  spread = each(1, 1 << 12, 1 << 32)
  (keys_per_bucket, low_bits) = each((4096, 22), (16, 20))
  var rng = random.new(1)
  pool = List.filled_by(20_000, _ => u32(0xffff_ffff - rng.below(spread)))
  keys = List.filled_by(2 * min_batch_size + 1, _ => pool[rng.below(pool.size)])

  buckets = buckets_of(keys, keys_per_bucket)
  expect buckets.low_bits == low_bits and buckets.batches == 3
  expect buckets.agrees_with(keys, 0, 0xffff_ffff)
  expect buckets.agrees_with(keys, min(keys[0], keys[1]), max(keys[0], keys[1]))
}
