// How the batches fit together.

part of buckets

// What `chunk_up_to` gives.
spec fn part_of<T: Exact>(items: [T], number: Int, size: Int) -> [T] {
  if number < 0 or size < 0 or number * size > items.size { return [] }
  items[number * size..min(number * size + size, items.size)]
}

spec fn batch_in(
  bytes: [u8],
  runs: [Run],
  low_bits: LowBits,
  batch_bytes: Int,
  batch: Int,
) -> Batch {
  Batch {
    bytes: part_of(bytes, batch, batch_bytes),
    runs: part_of(runs, batch, bucket_count(low_bits)),
    low_bits,
  }
}

spec fn Buckets.batch(self, batch: Int) -> Batch {
  batch_in(@bytes[..max(@bytes.size - 1, 0)], @runs, @low_bits, @batch_bytes, batch)
}

spec fn Buckets.is_grouping_of(self, keys: [u32], batch_size: Int) -> Bool {
  batch_size > 0 and keys.size <= @batches * batch_size and every batch in 0..@batches {
    @batch(batch).is_grouping_of(part_of(keys, batch, batch_size))
  }
}
