// Groups a long list of keys by their high bits, and drops the repeats. That's all the order that
// the shards need, and it's much cheaper than sorting.
//
// The list is cut into batches, and each is grouped by itself. So a bucket has a span of keys
// in every batch.

import parallel
import ./equation { key_of }
import ./grouping {
  Batch, LowBits, Span, bucket_count, bucket_of, key_in, key_size, max_batch_size,
}
import ./repeats { Original }

part proofs/buckets, proofs/reading

// The buckets are searched for repeats in this many jobs.
const region_count = 16

// More batches would make the spans short, and fewer wouldn't fit in a core's cache.
const batch_count = 32

// A batch should have many keys for each bucket.
const min_batch_size = 1 << 14

// Each batch has `batch_bytes` of the bytes, and a span for each bucket. There's a spare byte at
// the end, so that any key can be read as a word.
pub type Buckets {
  low_bits: LowBits,
  batches: Size,
  batch_bytes: Size,
  bytes: List<u8>,
  spans: List<Span>,
}
  claim @spans.size == @batches * bucket_count(@low_bits), @bytes.size > 0, @batch_bytes > 0
  claim every batch in 0..@batches {
    batch * @batch_bytes < @bytes.size and @batch(batch).is_sound()
  }

// All the keys that are stored.
pub spec fn Buckets.keys(self) -> [u32] {
  opaque

  @keys_before(bucket_count(@low_bits), 0)
}

pub spec fn has_no_repeats(keys: [u32]) -> Bool {
  every key: u32 { keys.count_of(key) <= 1 }
}

// A bucket gets fewer than `keys_per_bucket` on average, unless that takes over 2^20 of them.
pub fn Buckets.of(tiles: [u32], keys_per_bucket: Size) -> Buckets {
  require keys_per_bucket > 0
  claim every key: u32 {
    result.keys().count_of(key) == Int(tiles.map(key_of).has(key))
  }

  claim never panics
  claim terminates

  low_bits = (32 - (tiles.size / keys_per_bucket).bit_width()).clamp(12, 22)
  batch_size = tiles.size.ceil_div(batch_count).clamp(min_batch_size, max_batch_size)
  batches = tiles.size.ceil_div(batch_size)
  batch_bytes = batch_size * key_size
  buckets = bucket_count(low_bits)

  // With a list for each batch, every thread would hold on to its share of the memory afterward.
  var bytes = List.filled(tiles.size * key_size + 1, u8(0))
  var spans = List.filled(batches * buckets, Span {})
  edit key_bytes = bytes[..tiles.size * key_size]
  spec listing = Listing { keys: tiles.map(key_of), batch_size }
  parallel.each_index(batches, batch => {
    invariant every done in 0..batch {
      batch_in(key_bytes, spans, low_bits, batch_bytes, done).is_grouping_of(listing.part(done))
    }

    edit own_bytes = key_bytes.chunk_up_to(batch, batch_bytes)
    edit own_spans = spans.chunk(batch, buckets)
    grouping.group(tiles.chunk_up_to(batch, batch_size), low_bits, edit own_bytes, edit own_spans)
  })

  var grouped = Buckets { low_bits, batches, batch_bytes, bytes, spans }
  grouped.drop_repeats(proof_only(listing))
  prove every key: u32 { grouped.keys().count_of(key) == Int(listing.keys.has(key)) } by {
    counts_add_up(grouped, listing, batches, key)
    counting_keys(grouped, key)
  }

  grouped
}

// Finding a repeat takes a whole bucket, and removing it takes a batch, so they're separate loops.
fn Buckets.drop_repeats(edit self, listing: ProofOnly<Listing>) {
  proved require @is_grouping_of(listing)
  claim @has_just(listing)
  claim never panics
  claim terminates

  grouped: ProofOnly<Buckets> = proof_only(self)
  found = parallel.filled_by(region_count, region => @repeats_in(region, listing))

  (batches, batch_bytes, buckets) = (@batches, @batch_bytes, bucket_count(@low_bits))
  edit bytes = @bytes[..@bytes.size - 1]
  edit spans = @spans[..]
  purge_all(edit bytes, edit spans, batches, batch_bytes, buckets, found, grouped, listing)
}

fn purge_all(
  edit bytes: [u8],
  edit spans: [Span],
  batches: Size,
  batch_bytes: Size,
  buckets: Size,
  found: [List<List<u32>>],
  grouped: ProofOnly<Buckets>,
  listing: ProofOnly<Listing>,
) {
  proved require grouped.has_repeats(listing, found)
  proved require bytes == grouped.bytes[..grouped.bytes.size - 1], spans == grouped.spans
  proved require batches == grouped.batches,
    batch_bytes == grouped.batch_bytes,
    buckets == bucket_count(grouped.low_bits)
  claim are_purged(bytes, spans, grouped.low_bits, batch_bytes, batches, listing)
  claim never panics
  claim terminates

  parallel.each_index(batches, batch => {
    invariant are_purged(bytes, spans, grouped.low_bits, batch_bytes, batch, listing)

    edit own_bytes = bytes.chunk_up_to(batch, batch_bytes)
    edit own_spans = spans.chunk(batch, buckets)
    purge(edit own_bytes, edit own_spans, buckets, found, batch, grouped, listing)
  })
}

// Removes one batch's repeats, from the last to the first.
fn purge(
  edit bytes: [u8],
  edit spans: [Span],
  buckets: Size,
  found: [List<List<u32>>],
  batch: Size,
  grouped: ProofOnly<Buckets>,
  listing: ProofOnly<Listing>,
) {
  proved require grouped.has_repeats(listing, found), batch < grouped.batches
  proved require bytes.size
    == min(grouped.batch_bytes, grouped.bytes.size - 1 - batch * grouped.batch_bytes)
  proved require every i in 0..bytes.size {
    bytes[i] == grouped.bytes[batch * grouped.batch_bytes + i]
  }

  proved require spans.size == buckets == bucket_count(grouped.low_bits)
  proved require every i in 0..buckets { spans[i] == grouped.spans[batch * buckets + i] }
  claim repeats.has_new_keys_once(
    Batch { bytes, spans, low_bits: grouped.low_bits },
    listing.before(batch),
    listing.part(batch),
  )
  claim never panics
  claim terminates

  original: ProofOnly<Original> = proof_only(grouped.original(listing, batch))
  prove bytes == original.batch.bytes, spans == original.batch.spans
  proof unfold grouped.has_repeats(listing, found)
  prove original.batch.is_grouping_of(listing.part(batch))
  width = buckets / region_count
  proof repeats.purging_starts(original)
  for region in reverse 0..region_count {
    invariant original.is_purged_from(original.edge(region * width), bytes, spans)

    repeats.remove(
      edit bytes,
      edit spans,
      found[region][batch],
      (region + 1) * width,
      original,
      proof_only(region * width),
    )
  }

  proof repeats.purging_ends(original, listing.part(batch), bytes, spans)
}

// Returns each batch's positions, in order, of the keys that came earlier in their bucket too.
simd fn Buckets.repeats_in(self, region: Size, listing: ProofOnly<Listing>) -> List<List<u32>> {
  spec buckets = bucket_count(@low_bits) / region_count
  proved require region < region_count, @is_grouping_of(listing)
  claim result.size == @batches
  claim every batch in 0..@batches {
    @original(listing, batch).has_repeats(result[batch], region * buckets, (region + 1) * buckets)
  }

  claim never panics
  claim terminates

  width = bucket_count(@low_bits) / region_count
  var found = List.filled(@batches, List<u32>())
  var seen = List.filled((1 << @low_bits) / 64, u64(0))
  for bucket in region * width..(region + 1) * width {
    // Each bucket starts with a clear bitmap, or a new key could be taken for a repeat.
    invariant repeats.is_clear(seen, @low_bits)

    @mark(bucket, edit seen, edit found, listing, proof_only(region * width))
    @unmark(bucket, edit seen, listing)
  }

  found
}

inline fn Buckets.mark(
  self,
  bucket: Size,
  edit seen: [u64],
  edit found: [List<u32>],
  listing: ProofOnly<Listing>,
  first_bucket: ProofOnly<Int>,
) {
  proved require @is_grouping_of(listing),
    bucket < bucket_count(@low_bits),
    repeats.is_clear(seen, @low_bits)
  proved require found.size == @batches,
    every batch in 0..@batches {
      @original(listing, batch).has_repeats(found[batch], first_bucket, bucket)
    }

  claim repeats.shows(seen, listing.keys, bucket, @low_bits)
  claim every batch in 0..@batches {
    @original(listing, batch).has_repeats(found[batch], first_bucket, bucket + 1)
  }

  claim never panics

  for batch in 0..@batches {
    invariant repeats.shows(seen, listing.before(batch), bucket, @low_bits)

    (bytes, span) = @span(batch, bucket)
    repeats.mark(
      bytes,
      span,
      @low_bits,
      edit seen,
      edit found[batch],
      proof_only(@original(listing, batch)),
      first_bucket,
      proof_only(bucket),
    )
    proof span_has_its_keys(@batch(batch), listing.part(batch), bucket)
    proof parts_add_up(listing, batch)
  }
}

// A bucket has far fewer keys than the bitmap has words, so this only clears those that it used.
inline fn Buckets.unmark(self, bucket: Size, edit seen: [u64], listing: ProofOnly<Listing>) {
  proved require @is_grouping_of(listing),
    bucket < bucket_count(@low_bits),
    repeats.shows(seen, listing.keys, bucket, @low_bits)
  claim repeats.is_clear(seen, @low_bits)
  claim never panics

  for batch in 0..@batches {
    invariant every word in 0..seen.size { seen[word] == 0 or seen[word] == (old seen)[word] }
    invariant every low in 0..1 << @low_bits {
      if listing.before(batch).has(key_in(bucket, u32(low), @low_bits)) { seen[low / 64] == 0 }
    }

    (bytes, span) = @span(batch, bucket)
    repeats.unmark(bytes, span, @low_bits, edit seen, proof_only(@batch(batch)), proof_only(bucket))
    proof span_has_its_keys(@batch(batch), listing.part(batch), bucket)
  }
}

// Returns how many different keys there are.
pub fn Buckets.key_count(self) -> Size {
  proved require has_no_repeats(@keys())
  claim result == @keys().size
  claim never panics
  claim terminates

  var count: Size = 0
  for bucket in 0..bucket_count(@low_bits) {
    invariant count == @keys_before(bucket, 0).size

    for batch in 0..@batches {
      invariant count == @keys_before(bucket, batch).size

      proof keys_are_few(self, bucket, batch + 1)
      (_, span) = @span(batch, bucket)
      count += span.size()
    }
  }

  count
}

// Returns the keys from `first` to `last`, including both, in no particular order.
pub simd fn Buckets.keys_between(self, first: u32, last: u32) -> List<u32> {
  require first <= last
  proved require has_no_repeats(@keys())
  claim every key: u32 {
    result.count_of(key) == Int(first <= key <= last and @keys().has(key))
  }

  claim never panics
  claim terminates

  var keys = List<u32>(), count: Size = 0
  proof buckets_are_in_order(first, last, @low_bits)
  proof none_are_before(self, first, last)
  for bucket in bucket_of(first, @low_bits)..bucket_of(last, @low_bits) + 1 {
    invariant count <= keys.size, keys[..count] == between(@keys_before(bucket, 0), first, last)

    for batch in 0..@batches {
      invariant count <= keys.size,
        keys[..count] == between(@keys_before(bucket, batch), first, last)

      proof keys_are_few(self, bucket, batch + 1)
      (bytes, span) = @span(batch, bucket)
      keys.grow_to(count + span.size(), 0)
      prove keys[..count] == between(@keys_before(bucket, batch), first, last)
      gather(bytes, span, bucket, @low_bits, first, last, edit keys, edit count)
      prove @keys_before(bucket, batch + 1)
        == @keys_before(bucket, batch) + @batch(batch).keys(bucket)
    }
  }

  keys.truncate(count)
  prove every key: u32 {
    keys.count_of(key) == Int(first <= key <= last and @keys().has(key))
  } by {
    buckets_are_in_order(key, last, @low_bits)
    counting_keys_before(self, bucket_of(last, @low_bits) + 1, 0, key)
    counting_keys(self, key)
  }

  keys
}

// Adds a span's keys that are in range after the first `count` keys.
inline fn gather(
  bytes: [u8],
  span: Span,
  bucket: Size,
  low_bits: LowBits,
  first: u32,
  last: u32,
  edit keys: [u32],
  edit count: Size,
) {
  spec all = grouping.keys_at(bytes, span.start, span.end, bucket, low_bits)
  proved require first <= last, bucket < bucket_count(low_bits)
  proved require span.start <= span.end,
    Int(span.end) * key_size < bytes.size,
    count + span.size() <= keys.size
  claim count <= keys.size, keys[..count] == (old keys)[..old count] + between(all, first, last)
  claim never panics

  high = u32(bucket) <<% low_bits
  spec listed = grouping.keys_at(bytes, span.start, span.end, bucket, low_bits)
  for at in Int(span.start)..Int(span.end) {
    // Every key is stored, and the next overwrites it if it's out of range.
    low = grouping.low_at(bytes, at, low_bits)
    key = high | low
    prove key == listed[at - span.start] by { unfold key_in(bucket, low, low_bits) }
    keys[count] = key
    count += Int(key -% first <= last - first)
  }
}

// Returns the bytes from where a batch starts, and one of its spans.
inline fn Buckets.span(self, batch: Size, bucket: Size) -> ([u8], Span) {
  proved require batch < @batches, bucket < bucket_count(@low_bits)
  claim @batch(batch).can_be_read(result.0, result.1, bucket, @low_bits)
  claim never panics

  bytes = @bytes[batch * @batch_bytes..]
  span = @spans[batch * bucket_count(@low_bits) + bucket]
  (bytes, span)
}
