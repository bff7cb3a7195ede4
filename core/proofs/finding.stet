// Why the bitmap finds every repeat, and nothing else.

part of repeats

// Like `has_repeats`, partway through a bucket.
spec fn Original.is_listed_up_to(
  self,
  repeats: [u32],
  first_bucket: Int,
  bucket: Int,
  end: Int,
) -> Bool {
  0 <= first_bucket <= bucket < @batch.runs.size
    and is_rising(repeats)
    and (every at in repeats { @edge(first_bucket) <= at < end })
    and (every done in first_bucket..bucket { @lists_run(repeats, done, @batch.runs[done].end) })
    and @lists_run(repeats, bucket, end)
}

proof fn listing_one_more(
  original: Original,
  before: [u32],
  after: [u32],
  first_bucket: Int,
  bucket: Int,
  at: Int,
) {
  spec run = original.batch.runs[bucket]

  require original.batch.is_packed(), original.is_listed_up_to(before, first_bucket, bucket, at)
  require run.start <= at < run.end
  require after
    == if is_repeat(original.earlier, original.batch.keys(bucket), at - run.start) {
      before + [u32(at)]
    } else {
      before
    }

  claim original.is_listed_up_to(after, first_bucket, bucket, at + 1)

  prove every done in first_bucket..bucket {
    original.lists_run(after, done, original.batch.runs[done].end)
  } by {
    prove original.batch.runs[done].end <= at,
      original.lists_run(before, done, original.batch.runs[done].end)
  }

  prove original.lists_run(after, bucket, at + 1)
}

proof fn listing_a_whole_run(original: Original, repeats: [u32], first_bucket: Int, bucket: Int) {
  require original.batch.is_packed(), 0 <= bucket < original.batch.runs.size
  require original.is_listed_up_to(repeats, first_bucket, bucket, original.batch.runs[bucket].end)
  claim original.has_repeats(repeats, first_bucket, bucket + 1)
}

proof fn one_bit(word: u64, bit: Int) {
  require 0 <= bit < 64
  claim (word & (u64(1) << bit) != 0) == has_bit(word, bit)
  claim every other in 0..64 {
    has_bit(word | (u64(1) << bit), other) == (has_bit(word, other) or other == bit)
  }

  set_bit_if(word, bit, true)
}

proof fn setting_a_bit(seen: [u64], keys: [u32], bucket: Int, low: u32, low_bits: LowBits) {
  spec after = seen.with_item_at(low / 64, seen[low / 64] | (u64(1) << Int(low % 64)))

  require 0 <= bucket < bucket_count(low_bits),
    low < 1 << low_bits,
    shows(seen, keys, bucket, low_bits)

  claim shows(after, keys + [key_in(bucket, low, low_bits)], bucket, low_bits)

  one_bit(seen[low / 64], low % 64)
  marked = seen.with_item_at(low / 64, seen[low / 64] | (u64(1) << Int(low % 64)))
  prove every other in 0..1 << low_bits {
    is_set(marked, other) == (is_set(seen, other) or other == low)
  }
}
