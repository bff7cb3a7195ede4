// How the batches fit together.

part of buckets

// What `chunk_up_to` gives.
spec fn part_of<T: Exact>(items: [T], number: Int, size: Int) -> [T] {
  if number < 0 or size < 0 or number * size > items.size { return [] }
  items[number * size..min(number * size + size, items.size)]
}

spec fn batch_in(
  bytes: [u8],
  spans: [Span],
  low_bits: LowBits,
  batch_bytes: Int,
  batch: Int,
) -> Batch {
  Batch {
    bytes: part_of(bytes, batch, batch_bytes),
    spans: part_of(spans, batch, bucket_count(low_bits)),
    low_bits,
  }
}

spec fn Buckets.batch(self, batch: Int) -> Batch {
  batch_in(@bytes[..max(@bytes.size - 1, 0)], @spans, @low_bits, @batch_bytes, batch)
}

// The keys as they were given, and how they were cut into batches.
spec data Listing { keys: [u32], batch_size: Int }

spec fn Listing.part(self, batch: Int) -> [u32] { part_of(@keys, batch, @batch_size) }

spec fn Listing.before(self, batch: Int) -> [u32] {
  @keys[..min(max(batch * @batch_size, 0), @keys.size)]
}

proof fn parts_add_up(listing: Listing, batch: Int) {
  require batch >= 0, listing.batch_size > 0
  claim listing.before(batch + 1) == listing.before(batch) + listing.part(batch)
}

spec fn Buckets.is_cut_like(self, listing: Listing) -> Bool {
  listing.batch_size > 0 and listing.before(@batches) == listing.keys
}

spec fn Buckets.is_grouping_of(self, listing: Listing) -> Bool {
  @is_cut_like(listing)
    and every batch in 0..@batches { @batch(batch).is_grouping_of(listing.part(batch)) }
}

// Whether each key is stored just once, in the first batch that listed it.
spec fn Buckets.has_just(self, listing: Listing) -> Bool {
  @is_cut_like(listing) and every batch in 0..@batches {
    repeats.has_new_keys_once(@batch(batch), listing.before(batch), listing.part(batch))
  }
}

// Whether each region has each batch's repeats.
spec fn Buckets.has_repeats(self, listing: Listing, found: [List<List<u32>>]) -> Bool {
  opaque

  width = bucket_count(@low_bits) / region_count
  @is_grouping_of(listing) and found.size == region_count and every region in 0..region_count {
    found[region].size == @batches and every batch in 0..@batches {
      @original(listing, batch)
        .has_repeats(found[region][batch], region * width, (region + 1) * width)
    }
  }
}

spec fn are_purged(
  bytes: [u8],
  spans: [Span],
  low_bits: LowBits,
  batch_bytes: Int,
  count: Int,
  listing: Listing,
) -> Bool {
  every batch in 0..count {
    repeats.has_new_keys_once(
      batch_in(bytes, spans, low_bits, batch_bytes, batch),
      listing.before(batch),
      listing.part(batch),
    )
  }
}

spec fn Buckets.original(self, listing: Listing, batch: Int) -> Original {
  Original { batch: @batch(batch), earlier: listing.before(batch) }
}

proof fn span_has_its_keys(batch: Batch, keys: [u32], bucket: Int) {
  spec low_bits = batch.low_bits

  require batch.is_grouping_of(keys), 0 <= bucket < bucket_count(low_bits)

  claim every low in 0..1 << low_bits {
    batch.keys(bucket).has(key_in(bucket, u32(low), low_bits))
      == keys.has(key_in(bucket, u32(low), low_bits))
  }
}

spec fn Buckets.count_before(self, batch: Int, key: u32) -> Int {
  if batch <= 0 {
    0
  } else {
    @count_before(batch - 1, key) + @batch(batch - 1).count_of(key)
  }
}

proof fn counts_add_up(buckets: Buckets, listing: Listing, batch: Int, key: u32) {
  require buckets.has_just(listing), 0 <= batch <= buckets.batches
  claim buckets.count_before(batch, key) == Int(listing.before(batch).has(key))
  decreases batch

  if batch > 0 {
    counts_add_up(buckets, listing, batch - 1, key)
    parts_add_up(listing, batch - 1)
  }
}
