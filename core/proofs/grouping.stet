// Why the counting sort puts each key in its bucket's span.

part of grouping

proof fn key_splits(key: u32, low_bits: LowBits) {
  claim key_in(bucket_of(key, low_bits), low_of(key, low_bits), low_bits) == key
  claim low_of(key & 0xff_ffff, low_bits) == low_of(key, low_bits)
}

spec fn members(keys: [u32], bucket: Int, low_bits: LowBits) -> [u32] {
  keys.filter(key => bucket_of(key, low_bits) == bucket)
}

spec fn count_below(keys: [u32], bucket: Int, low_bits: LowBits) -> Int {
  keys.count(key => bucket_of(key, low_bits) < bucket)
}

// Whether each bucket's count is of its members among the first `done` keys.
spec fn are_counts(counts: [u32], keys: [u32], done: Int, low_bits: LowBits) -> Bool {
  0 <= done <= keys.size
    and counts.size == bucket_count(low_bits)
    and every bucket in 0..counts.size {
      counts[bucket] == members(keys[..done], bucket, low_bits).size
    }
}

proof fn one_more_member(keys: [u32], done: Int, low_bits: LowBits) {
  require 0 <= done < keys.size
  claim every bucket in 0..bucket_count(low_bits) {
    members(keys[..done + 1], bucket, low_bits)
      == if bucket == bucket_of(keys[done], low_bits) {
        members(keys[..done], bucket, low_bits) + [keys[done]]
      } else {
        members(keys[..done], bucket, low_bits)
      }
  }
}

proof fn spans_tile_the_batch(keys: [u32], low_bits: LowBits) {
  claim count_below(keys, 0, low_bits) == 0
  claim every bucket in 0..bucket_count(low_bits) {
    count_below(keys, bucket + 1, low_bits)
      == count_below(keys, bucket, low_bits) + members(keys, bucket, low_bits).size
  }
}

// Whether the spans are in order, and each is just long enough for its bucket's keys.
spec fn have_room_for(spans: [Span], keys: [u32], low_bits: LowBits) -> Bool {
  spans.size == bucket_count(low_bits)
    and (every bucket in 0..spans.size {
      spans[bucket].size() == members(keys, bucket, low_bits).size
        and spans[bucket].end <= keys.size
    })
    and (every bucket in 1..spans.size { spans[bucket - 1].end == spans[bucket].start })
    and every later in 0..spans.size {
      every earlier in 0..later { spans[earlier].end <= spans[later].start }
    }
}

// Whether each span, up to its place in `ends`, has its members among the first `done` keys.
spec fn are_filled(batch: Batch, ends: [u32], keys: [u32], done: Int) -> Bool {
  0 <= done <= keys.size
    and ends.size == batch.spans.size == bucket_count(batch.low_bits)
    and every bucket in 0..ends.size {
      batch.spans[bucket].start <= ends[bucket] <= batch.spans[bucket].end
        and keys_at(batch.bytes, batch.spans[bucket].start, ends[bucket], bucket, batch.low_bits)
          == members(keys[..done], bucket, batch.low_bits)
    }
}

proof fn next_key_has_room(batch: Batch, ends: [u32], keys: [u32], done: Int) {
  spec bucket = bucket_of(keys[done], batch.low_bits)

  require done < keys.size, are_filled(batch, ends, keys, done)
  require have_room_for(batch.spans, keys, batch.low_bits)

  claim ends[bucket] < batch.spans[bucket].end
}

proof fn storing_fills_one_more(batch: Batch, bytes: [u8], ends: [u32], keys: [u32], done: Int) {
  spec bucket = bucket_of(keys[done], batch.low_bits)

  require done < keys.size, are_filled(batch, ends, keys, done)
  require have_room_for(batch.spans, keys, batch.low_bits), bytes.size == keys.size * key_size
  require ends[bucket] < batch.spans[bucket].end,
    is_stored(batch.bytes, bytes, ends[bucket], keys[done] & 0xff_ffff)

  claim are_filled(
    Batch { ..batch, bytes },
    ends.with_item_at(bucket, u32(ends[bucket] + 1)),
    keys,
    done + 1,
  )

  low_bits = batch.low_bits
  one_more_member(keys, done, low_bits)
  key_splits(keys[done], low_bits)
}

pub proof fn same_keys(a: [u8], b: [u8], start: Int, end: Int, bucket: Int, low_bits: LowBits) {
  require 0 <= bucket < bucket_count(low_bits),
    every at in start..end { stored(a, at) == stored(b, at) }
  claim keys_at(a, start, end, bucket, low_bits) == keys_at(b, start, end, bucket, low_bits)
}

proof fn filled_is_grouped(batch: Batch, ends: [u32], keys: [u32]) {
  require are_filled(batch, ends, keys, keys.size), have_room_for(batch.spans, keys, batch.low_bits)
  require keys.size <= max_batch_size, batch.bytes.size == keys.size * key_size
  claim batch.is_grouping_of(keys)
}
