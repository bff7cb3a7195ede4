// One batch of keys, grouped by their high bits into a span for each bucket.

import ./equation { key_of }

part proofs/grouping

// A batch's positions have to fit in 32 bits.
pub const max_batch_size = 1 << 28

// Its bucket tells a key's high bits, so only three bytes of it are kept.
pub const key_size = 3

// How many of a key's bits its bucket doesn't tell. A bitmap of 22 still fits in a core's cache.
pub type LowBits = Int where 12 <= it <= 22

// One bucket's keys, as positions among a batch's keys. It stops before `end`.
pub data Span { start: u32 = 0, end: u32 = 0 }

pub inline fn Span.size(self) -> Int { Int(@end) - Int(@start) }

pub fn bucket_count(low_bits: LowBits) -> Size {
  claim 1 << 10 <= result <= 1 << 20, result % 16 == 0

  1 << (32 - low_bits)
}

pub inline fn bucket_of(key: u32, low_bits: LowBits) -> Size {
  claim result < bucket_count(low_bits)

  Int(key >> low_bits)
}

pub inline fn low_of(key: u32, low_bits: LowBits) -> u32 {
  claim result < 1 << low_bits

  key & ((u32(1) << low_bits) - 1)
}

// Undoes `bucket_of` and `low_of`.
pub spec fn key_in(bucket: Int, low: u32, low_bits: LowBits) -> u32 {
  opaque

  require 0 <= bucket < bucket_count(low_bits), low < 1 << low_bits
  claim bucket_of(result, low_bits) == bucket, low_of(result, low_bits) == low by { cases low_bits }

  (u32(bucket) <<% low_bits) | low
}

// The three bytes at a position.
pub spec fn stored(bytes: [u8], at: Int) -> u32 {
  if not 0 <= at < bytes.size / key_size { return 0 }
  u32(Int(bytes[3 * at]) + 0x100 * Int(bytes[3 * at + 1]) + 0x1_0000 * Int(bytes[3 * at + 2]))
}

// The keys of a bucket that are stored from `start` up to `end`.
pub spec fn keys_at(bytes: [u8], start: Int, end: Int, bucket: Int, low_bits: LowBits) -> [u32] {
  opaque

  require 0 <= bucket < bucket_count(low_bits)
  claim result.size == max(end - start, 0)
  claim every i in 0..result.size {
    result[i] == key_in(bucket, low_of(stored(bytes, start + i), low_bits), low_bits)
  }

  range_list(0, max(end - start, 0))
    .map(i => key_in(bucket, low_of(stored(bytes, start + i), low_bits), low_bits))
}

// A batch's share of the bytes and the spans, for claims to describe.
pub spec data Batch { bytes: [u8], spans: [Span], low_bits: LowBits }

// Whether each bucket has a span that's inside the bytes.
pub spec fn Batch.is_sound(self) -> Bool {
  @spans.size == bucket_count(@low_bits)
    and @bytes.size <= max_batch_size * key_size
    and every span in @spans {
      span.start <= span.end and Int(span.end) * key_size <= @bytes.size
    }
}

// Whether each span starts where the one before it ends, as they do until repeats are removed.
pub spec fn Batch.is_packed(self) -> Bool {
  @is_sound()
    and (every bucket in 1..@spans.size { @spans[bucket - 1].end == @spans[bucket].start })
    and every later in 0..@spans.size {
      every earlier in 0..later { @spans[earlier].end <= @spans[later].start }
    }
}

pub spec fn Batch.keys(self, bucket: Int) -> [u32] {
  if not 0 <= bucket < min(@spans.size, bucket_count(@low_bits)) { return [] }
  keys_at(@bytes, @spans[bucket].start, @spans[bucket].end, bucket, @low_bits)
}

// How many times a key is stored.
pub spec fn Batch.count_of(self, key: u32) -> Int { @keys(bucket_of(key, @low_bits)).count_of(key) }

pub spec fn Batch.is_grouping_of(self, keys: [u32]) -> Bool {
  opaque

  claim if result { @is_packed() }

  @is_packed() and every key: u32 { (@count_of(key) > 0) == keys.has(key) }
}

// Groups one batch by a counting sort.
pub simd fn group(tiles: [u32], low_bits: LowBits, edit bytes: [u8], edit spans: [Span]) {
  proved require tiles.size <= max_batch_size, bytes.size == tiles.size * key_size
  proved require spans.size == bucket_count(low_bits)
  claim Batch { bytes, spans, low_bits }.is_grouping_of(tiles.map(key_of))
  claim never panics
  claim terminates

  spec keys = tiles.map(key_of)

  // The bytes are written in no order, so the processor wouldn't fetch them ahead by itself.
  var ends = List.filled(bucket_count(low_bits), u32(0))
  for line in 0..tiles.size.ceil_div(16) {
    invariant are_counts(ends, keys, min(line * 16, tiles.size), low_bits)

    bytes.prefetch(line * 16 * key_size)
    for i in line * 16..min(line * 16 + 16, tiles.size) {
      invariant are_counts(ends, keys, i, low_bits)

      proof one_more_member(keys, i, low_bits)
      ends[bucket_of(key_of(tiles[i]), low_bits)] += 1
    }
  }

  prove keys[..tiles.size] == keys
  proof spans_tile_the_batch(keys, low_bits)
  var total = u32(0)
  for bucket in 0..ends.size {
    invariant total == count_below(keys, bucket, low_bits)
    invariant every later in bucket..ends.size {
      ends[later] == members(keys, later, low_bits).size
    }

    invariant every done in 0..bucket {
      spans[done].start == count_below(keys, done, low_bits)
        and spans[done].end == count_below(keys, done + 1, low_bits)
        and ends[done] == spans[done].start
    }

    spans[bucket] = Span { start: total, end: total + ends[bucket] }
    total += replace(edit ends[bucket], total)
  }

  prove have_room_for(spans, keys, low_bits)
  for i, tile in tiles {
    invariant are_filled(Batch { bytes, spans, low_bits }, ends, keys, i)

    spec (old_bytes, old_ends) = (bytes, ends)
    proof next_key_has_room(Batch { bytes, spans, low_bits }, ends, keys, i)
    key = key_of(tile)
    at = Int(ends[bucket_of(key, low_bits)])
    ends[bucket_of(key, low_bits)] = u32(at + 1)
    store_key(edit bytes, at, key)
    proof storing_fills_one_more(
      Batch { bytes: old_bytes, spans, low_bits },
      bytes,
      old_ends,
      keys,
      i,
    )
  }

  proof filled_is_grouped(Batch { bytes, spans, low_bits }, ends, keys)
}

inline fn store_key(edit bytes: [u8], at: Size, key: u32) {
  proved require at < bytes.size / key_size
  claim is_stored(old bytes, bytes, at, key & 0xff_ffff)

  bytes.store_le16(at * key_size, u16.wrap(key))
  bytes[at * key_size + 2] = u8.wrap(key >> 16)
}

pub inline fn move_key(edit bytes: [u8], from: Size, to: Size) {
  proved require max(from, to) < bytes.size / key_size
  claim is_stored(old bytes, bytes, to, stored(old bytes, from))

  bytes.copy_items(from * key_size, to * key_size, key_size)
}

// Returns the low bits of the key at a position. It reads a word, so it needs a byte after the key.
pub inline fn low_at(bytes: [u8], at: Size, low_bits: LowBits) -> u32 {
  proved require at * key_size + 4 <= bytes.size
  claim result == low_of(stored(bytes, at), low_bits)

  word = bytes.load_le32(at * key_size)
  low_of(word, low_bits)
}

// Whether `low_at` finds one of the batch's spans in these bytes.
pub spec fn Batch.can_be_read(
  self,
  bytes: [u8],
  span: Span,
  bucket: Int,
  low_bits: LowBits,
) -> Bool {
  low_bits == @low_bits
    and 0 <= bucket < @spans.size == bucket_count(low_bits)
    and span == @spans[bucket]
    and span.start <= span.end
    and Int(span.end) * key_size < bytes.size
    and keys_at(bytes, span.start, span.end, bucket, low_bits) == @keys(bucket)
}

// Whether one position has been given this value, and the others left alone.
pub spec fn is_stored(before: [u8], after: [u8], at: Int, value: u32) -> Bool {
  after.size == before.size
    and stored(after, at) == value
    and every other in 0..after.size / key_size {
      other == at or stored(after, other) == stored(before, other)
    }
}
