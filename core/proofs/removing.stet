// Why removing the repeats leaves each new key just once.

part of repeats

// A span's keys, once the repeats from index `from` on are gone.
spec fn purged(earlier: [u32], keys: [u32], from: Int) -> [u32] {
  require 0 <= from <= keys.size
  decreases keys.size - from
  claim from <= result.size <= keys.size, every i in 0..from { result[i] == keys[i] }

  if from == keys.size { return keys }
  later = purged(earlier, keys, from + 1)
  if is_repeat(earlier, keys, from) { swapped_out(later, from) } else { later }
}

spec fn swapped_out(keys: [u32], at: Int) -> [u32] {
  require 0 <= at < keys.size

  keys.with_item_at(at, keys[keys.size - 1])[..keys.size - 1]
}

proof fn purged_has_new_keys_once(earlier: [u32], keys: [u32], from: Int, key: u32) {
  require 0 <= from <= keys.size
  claim purged(earlier, keys, from).count_of(key)
    == keys[..from].count_of(key)
      + Int(keys.has(key) and not earlier.has(key) and not keys[..from].has(key))
  decreases keys.size - from

  if from < keys.size { purged_has_new_keys_once(earlier, keys, from + 1, key) }
}

proof fn purging_skips_new_keys(earlier: [u32], keys: [u32], from: Int, to: Int) {
  require 0 <= from <= to <= keys.size, every i in from..to { not is_repeat(earlier, keys, i) }
  claim purged(earlier, keys, from) == purged(earlier, keys, to)
  decreases to - from

  if from < to { purging_skips_new_keys(earlier, keys, from + 1, to) }
}

// How many of a span's keys are before a position.
spec fn Original.cut(self, bucket: Int, position: Int) -> Int {
  require 0 <= bucket < @batch.spans.size

  min(max(position - @batch.spans[bucket].start, 0), @batch.keys(bucket).size)
}

spec fn Original.is_span_purged(self, bucket: Int, position: Int, bytes: [u8], span: Span) -> Bool {
  require 0 <= bucket < @batch.spans.size

  bucket < bucket_count(@batch.low_bits)
    and @batch.spans[bucket].start == span.start <= span.end <= @batch.spans[bucket].end
    and keys_at(bytes, span.start, span.end, bucket, @batch.low_bits)
      == purged(@earlier, @batch.keys(bucket), @cut(bucket, position))
}

// Whether these bytes and spans are the batch's, without its repeats from a position on.
pub spec fn Original.is_purged_from(self, position: Int, bytes: [u8], spans: [Span]) -> Bool {
  bytes.size == @batch.bytes.size
    and spans.size == @batch.spans.size
    and every bucket in 0..spans.size { @is_span_purged(bucket, position, bytes, spans[bucket]) }
}

// The position of repeat `i`, or the end of the buckets if there are no more.
spec fn Original.listed(self, repeats: [u32], i: Int, end_bucket: Int) -> Int {
  if 0 <= i < repeats.size { repeats[i] } else { @edge(end_bucket) }
}

pub proof fn purging_starts(original: Original) {
  spec batch = original.batch

  require batch.is_packed()

  claim original.is_purged_from(original.edge(batch.spans.size), batch.bytes, batch.spans)
}

// There's nothing to remove between one listed repeat and the next.
proof fn skipping_to_a_repeat(
  original: Original,
  repeats: [u32],
  first_bucket: Int,
  end_bucket: Int,
  i: Int,
  bytes: [u8],
  spans: [Span],
) {
  require original.batch.is_packed(),
    original.has_repeats(repeats, first_bucket, end_bucket),
    0 <= i <= repeats.size
  require original.is_purged_from(original.listed(repeats, i, end_bucket), bytes, spans)
  claim original.is_purged_from(
    if i == 0 { original.edge(first_bucket) } else { Int(repeats[i - 1]) + 1 },
    bytes,
    spans,
  )

  from = if i == 0 { original.edge(first_bucket) } else { Int(repeats[i - 1]) + 1 }
  to = original.listed(repeats, i, end_bucket)
  prove every bucket in 0..spans.size {
    original.is_span_purged(bucket, from, bytes, spans[bucket])
  } by {
    if first_bucket <= bucket < end_bucket {
      purging_skips_new_keys(
        original.earlier,
        original.batch.keys(bucket),
        original.cut(bucket, from),
        original.cut(bucket, to),
      )
    }
  }
}

proof fn repeat_is_still_there(
  original: Original,
  bucket: Int,
  at: Int,
  bytes: [u8],
  spans: [Span],
) {
  require original.batch.is_packed(),
    original.is_purged_from(at + 1, bytes, spans),
    0 <= bucket < spans.size
  require original.batch.spans[bucket].start <= at < original.batch.spans[bucket].end
  claim at < spans[bucket].end <= bytes.size / key_size
}

proof fn removing_a_repeat(
  original: Original,
  bucket: Int,
  at: Int,
  old_bytes: [u8],
  old_spans: [Span],
  bytes: [u8],
  spans: [Span],
) {
  require original.batch.is_packed(),
    original.is_purged_from(at + 1, old_bytes, old_spans),
    0 <= bucket < old_spans.size
  require old_spans[bucket].start <= at < old_spans[bucket].end
  require is_repeat(original.earlier, original.batch.keys(bucket), at - old_spans[bucket].start)
  require spans == old_spans.with_item_at(bucket, Span {
    ..old_spans[bucket],
    end: u32(old_spans[bucket].end - 1),
  })

  require grouping.is_stored(old_bytes, bytes, at, stored(old_bytes, old_spans[bucket].end - 1))
  claim original.is_purged_from(at, bytes, spans)

  low_bits = original.batch.low_bits

  // The span's last key takes the repeat's place, and the other spans are left alone.
  prove every each in 0..spans.size { original.is_span_purged(each, at, bytes, spans[each]) } by {
    span = old_spans[each]
    if each == bucket {
      prove keys_at(bytes, span.start, span.end - 1, each, low_bits)
        == swapped_out(keys_at(old_bytes, span.start, span.end, each, low_bits), at - span.start)
    } else {
      grouping.same_keys(old_bytes, bytes, span.start, span.end, each, low_bits)
    }
  }
}

// Whether a batch has each of its keys that no earlier batch has, once, and no others.
pub spec fn has_new_keys_once(batch: Batch, earlier: [u32], keys: [u32]) -> Bool {
  opaque

  claim if result { batch.is_sound() }

  batch.is_sound() and every key: u32 {
    batch.count_of(key) == Int(keys.has(key) and not earlier.has(key))
  }
}

pub proof fn purging_ends(original: Original, keys: [u32], bytes: [u8], spans: [Span]) {
  require original.batch.is_grouping_of(keys),
    original.is_purged_from(original.edge(0), bytes, spans)
  claim has_new_keys_once(Batch { ..original.batch, bytes, spans }, original.earlier, keys)

  batch = Batch { ..original.batch, bytes, spans }
  prove every key: u32 {
    batch.count_of(key) == Int(keys.has(key) and not original.earlier.has(key))
  } by {
    bucket = bucket_of(key, batch.low_bits)
    prove batch.keys(bucket) == purged(original.earlier, original.batch.keys(bucket), 0)
    purged_has_new_keys_once(original.earlier, original.batch.keys(bucket), 0, key)
  }
}
