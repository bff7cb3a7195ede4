// Why the bitmap finds every repeat, and nothing else.

part of repeats

// Like `has_repeats`, partway through a bucket.
spec fn Original.is_listed_up_to(
  self,
  repeats: [u32],
  first_bucket: Int,
  bucket: Int,
  end: Int,
) -> Bool {
  0 <= first_bucket <= bucket < @batch.spans.size
    and is_rising(repeats)
    and (every at in repeats { @edge(first_bucket) <= at < end })
    and (every done in first_bucket..bucket { @lists_span(repeats, done, @batch.spans[done].end) })
    and @lists_span(repeats, bucket, end)
}

proof fn setting_a_bit(seen: [u64], keys: [u32], bucket: Int, low: u32, low_bits: LowBits) {
  spec after = seen.with_item_at(low / 64, seen[low / 64] | (u64(1) << Int(low % 64)))

  require 0 <= bucket < bucket_count(low_bits),
    low < 1 << low_bits,
    shows(seen, keys, bucket, low_bits)

  claim shows(after, keys + [key_in(bucket, low, low_bits)], bucket, low_bits)

  marked = seen.with_item_at(low / 64, seen[low / 64] | (u64(1) << Int(low % 64)))
  prove every other in 0..1 << low_bits {
    is_set(marked, other) == (is_set(seen, other) or other == low)
  }
}
