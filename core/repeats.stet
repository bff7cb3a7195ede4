// Finds the keys of a batch that came earlier too, with a bitmap, and removes them.

import ./grouping {
  Batch, LowBits, Span, bucket_count, bucket_of, key_in, key_size, keys_at, low_of, stored,
}

part proofs/finding, proofs/removing

// A batch as it was grouped, with the keys of all the batches before it.
pub spec data Original { batch: Batch, earlier: [u32] }

// Whether a span's key came earlier too, in another batch or in the same span.
spec fn is_repeat(earlier: [u32], keys: [u32], i: Int) -> Bool {
  0 <= i < keys.size and (earlier.has(keys[i]) or keys[..i].has(keys[i]))
}

// Whether these are the positions, in order, of just the repeats in a range of buckets.
pub spec fn Original.has_repeats(self, repeats: [u32], first_bucket: Int, end_bucket: Int) -> Bool {
  0 <= first_bucket <= end_bucket <= @batch.spans.size
    and is_rising(repeats)
    and (every at in repeats { @edge(first_bucket) <= at < @edge(end_bucket) })
    and every bucket in first_bucket..end_bucket {
      @lists_span(repeats, bucket, @batch.spans[bucket].end)
    }
}

// Whether the list is right about a span's positions before `end`.
spec fn Original.lists_span(self, repeats: [u32], bucket: Int, end: Int) -> Bool {
  require 0 <= bucket < @batch.spans.size

  start = @batch.spans[bucket].start
  every at in Int(start)..end {
    (any listed in repeats { listed == at }) == is_repeat(@earlier, @batch.keys(bucket), at - start)
  }
}

spec fn is_rising(positions: [u32]) -> Bool {
  every later in 0..positions.size {
    every earlier in 0..later { positions[earlier] < positions[later] }
  }
}

// Where a bucket's span starts. For the bucket after the last, it's where they all end.
pub spec fn Original.edge(self, bucket: Int) -> Int {
  spans = @batch.spans
  if 0 <= bucket < spans.size { spans[bucket].start } else { (spans.last() else Span {}).end }
}

// Whether the bitmap has a bit for just those of these keys that are in the bucket.
pub spec fn shows(seen: [u64], keys: [u32], bucket: Int, low_bits: LowBits) -> Bool {
  require 0 <= bucket < bucket_count(low_bits)

  seen.size * 64 == 1 << low_bits and every low in 0..1 << low_bits {
    is_set(seen, low) == keys.has(key_in(bucket, u32(low), low_bits))
  }
}

pub spec fn is_clear(seen: [u64], low_bits: LowBits) -> Bool {
  seen.size * 64 == 1 << low_bits and every low in 0..1 << low_bits { not is_set(seen, low) }
}

spec fn is_set(seen: [u64], low: Int) -> Bool {
  0 <= low < seen.size * 64 and has_bit(seen[low / 64], low % 64)
}

// Sets the bit for each key of a span, and lists the positions of those whose bit was already set.
pub inline fn mark(
  bytes: [u8],
  span: Span,
  low_bits: LowBits,
  edit seen: [u64],
  edit repeats: List<u32>,
  original: ProofOnly<Original>,
  first_bucket: ProofOnly<Int>,
  bucket: ProofOnly<Int>,
) {
  proved require original.batch.is_packed(),
    original.batch.can_be_read(bytes, span, bucket, low_bits)
  proved require shows(seen, original.earlier, bucket, low_bits)
  proved require original.has_repeats(repeats, first_bucket, bucket)
  claim shows(seen, original.earlier + original.batch.keys(bucket), bucket, low_bits)
  claim original.has_repeats(repeats, first_bucket, bucket + 1)
  claim never panics

  spec keys = original.batch.keys(bucket)
  for at in Int(span.start)..Int(span.end) {
    // The bitmap has just the keys so far, so a key's bit is set only if it's a repeat.
    invariant shows(seen, original.earlier + keys[..at - span.start], bucket, low_bits)
    invariant original.is_listed_up_to(repeats, first_bucket, bucket, at)

    spec old_seen = seen
    low = grouping.low_at(bytes, at, low_bits)
    bit = u64(1) << Int(low % 64)
    if seen[low / 64] & bit != 0 { repeats.push(u32(at)) }
    seen[low / 64] |= bit
    proof setting_a_bit(old_seen, original.earlier + keys[..at - span.start], bucket, low, low_bits)
  }
}

// Clears the word that has each key's bit.
pub inline fn unmark(
  bytes: [u8],
  span: Span,
  low_bits: LowBits,
  edit seen: [u64],
  batch: ProofOnly<Batch>,
  bucket: ProofOnly<Int>,
) {
  proved require batch.can_be_read(bytes, span, bucket, low_bits), seen.size * 64 == 1 << low_bits
  claim every word in 0..seen.size { seen[word] == 0 or seen[word] == (old seen)[word] }
  claim every key in batch.keys(bucket) { seen[low_of(key, low_bits) / 64] == 0 }
  claim never panics

  for at in Int(span.start)..Int(span.end) {
    invariant every i in 0..at - span.start {
      seen[low_of(batch.keys(bucket)[i], low_bits) / 64] == 0
    }

    low = grouping.low_at(bytes, at, low_bits)
    seen[low / 64] = 0
  }
}

// Removes the keys at these positions, which are in order, and in buckets before `end_bucket`.
pub fn remove(
  edit bytes: [u8],
  edit spans: [Span],
  repeats: [u32],
  end_bucket: Size,
  original: ProofOnly<Original>,
  first_bucket: ProofOnly<Int>,
) {
  proved require original.batch.is_packed(), original.has_repeats(repeats, first_bucket, end_bucket)
  proved require original.is_purged_from(original.edge(end_bucket), bytes, spans)
  claim original.is_purged_from(original.edge(first_bucket), bytes, spans)
  claim never panics
  claim terminates

  // A span's last key takes a repeat's place. Going backward, that key is never another repeat.
  var bucket = end_bucket - 1
  for i, at in reverse repeats {
    invariant bucket < end_bucket,
      original.listed(repeats, i, end_bucket) <= original.edge(bucket + 1),
      bucket >= first_bucket or i == 0 or repeats.size == 0

    // The repeats from the one that was removed last onward are gone, and no other key is.
    invariant original.is_purged_from(original.listed(repeats, i, end_bucket), bytes, spans)

    proof skipping_to_a_repeat(original, repeats, first_bucket, end_bucket, i + 1, bytes, spans)
    while at < spans[bucket].start {
      invariant first_bucket <= bucket < end_bucket, at < original.edge(bucket + 1)

      bucket -= 1
    }

    proof repeat_is_still_there(original, bucket, at, bytes, spans)
    spec (old_bytes, old_spans) = (bytes, spans)
    spans[bucket].end -= 1
    grouping.move_key(edit bytes, Int(spans[bucket].end), Int(at))
    proof removing_a_repeat(original, bucket, at, old_bytes, old_spans, bytes, spans)
  }

  proof skipping_to_a_repeat(original, repeats, first_bucket, end_bucket, 0, bytes, spans)
}
