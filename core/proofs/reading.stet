// Why reading the spans, a bucket at a time, finds each key once.

part of buckets

// The keys of the earlier buckets, and then those that this bucket has in earlier batches.
spec fn Buckets.keys_before(self, bucket: Int, batch: Int) -> [u32] {
  decreases (max(bucket, 0), max(batch, 0))

  if batch > 0 {
    return @keys_before(bucket, batch - 1) + @batch(batch - 1).keys(bucket)
  }

  if bucket > 0 { @keys_before(bucket - 1, @batches) } else { [] }
}

spec fn between(keys: [u32], first: u32, last: u32) -> [u32] {
  keys.filter(key => first <= key <= last)
}

proof fn counting_keys_before(buckets: Buckets, bucket: Int, batch: Int, key: u32) {
  spec own = bucket_of(key, buckets.low_bits)

  require bucket >= 0, batch >= 0

  claim buckets.keys_before(bucket, batch).count_of(key) == buckets.count_before(
    if own < bucket { buckets.batches } else if own == bucket { batch } else { 0 },
    key,
  )

  decreases (bucket, batch)

  if batch > 0 {
    counting_keys_before(buckets, bucket, batch - 1, key)
    prove every each in buckets.batch(batch - 1).keys(bucket) {
      bucket_of(each, buckets.low_bits) == bucket
    }
  } else if bucket > 0 {
    counting_keys_before(buckets, bucket - 1, buckets.batches, key)
  }
}

proof fn counting_keys(buckets: Buckets, key: u32) {
  claim buckets.keys().count_of(key) == buckets.count_before(buckets.batches, key)

  counting_keys_before(buckets, bucket_count(buckets.low_bits), 0, key)
}

proof fn counts_grow(buckets: Buckets, batch: Int, later: Int, key: u32) {
  require 0 <= batch <= later
  claim buckets.count_before(batch, key) <= buckets.count_before(later, key)
  decreases later - batch

  if batch < later { counts_grow(buckets, batch, later - 1, key) }
}

pub proof fn unrepeated_keys_are_few(keys: [u32]) {
  require has_no_repeats(keys)
  claim keys.size <= 1 << 32

  pigeonhole_in_range(keys, key => Int(key), 0, 1 << 32)
}

proof fn keys_are_few(buckets: Buckets, bucket: Int, batch: Int) {
  require has_no_repeats(buckets.keys()), bucket >= 0, 0 <= batch <= buckets.batches
  claim buckets.keys_before(bucket, batch).size <= 1 << 32

  prove every key: u32 { buckets.keys_before(bucket, batch).count_of(key) <= 1 } by {
    counting_keys_before(buckets, bucket, batch, key)
    counting_keys(buckets, key)
    counts_grow(buckets, batch, buckets.batches, key)
  }

  unrepeated_keys_are_few(buckets.keys_before(bucket, batch))
}

proof fn buckets_are_in_order(low: u32, high: u32, low_bits: LowBits) {
  claim if low <= high { bucket_of(low, low_bits) <= bucket_of(high, low_bits) }
}

// The buckets before `first`'s have nothing in range.
proof fn none_are_before(buckets: Buckets, first: u32, last: u32) {
  claim between(buckets.keys_before(bucket_of(first, buckets.low_bits), 0), first, last) == []

  prove every key in buckets.keys_before(bucket_of(first, buckets.low_bits), 0) { key < first } by {
    counting_keys_before(buckets, bucket_of(first, buckets.low_bits), 0, key)
    buckets_are_in_order(first, key, buckets.low_bits)
  }
}
