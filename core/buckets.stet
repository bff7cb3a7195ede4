// Groups a long list of keys by their high bits, and drops the repeats. That's all the order that
// the shards need, and it's much cheaper than sorting.
//
// The list is cut into batches, and each is grouped by itself. So a bucket has a run of keys
// in every batch.

import parallel
import ./equation { key_of }
import ./grouping { Batch, LowBits, Run, bucket_count, bucket_of, key_size, low_of, max_batch_size }

part proofs/buckets

// The buckets are searched for repeats in this many jobs.
const region_count = 16

// More batches would make the runs short, and fewer wouldn't fit in a core's cache.
const batch_count = 32

// A batch should have many keys for each bucket.
const min_batch_size = 1 << 14

// Each batch has `batch_bytes` of the bytes, and a run for each bucket. There's a spare byte at the
// end, so that any key can be read as a word.
pub type Buckets {
  low_bits: LowBits,
  batches: Size,
  batch_bytes: Size,
  bytes: List<u8>,
  runs: List<Run>,
}

// A bucket gets fewer than `keys_per_bucket` on average, unless that takes over 2^20 of them.
pub fn Buckets.of(tiles: [u32], keys_per_bucket: Size) -> Buckets {
  require keys_per_bucket > 0

  low_bits = (32 - (tiles.size / keys_per_bucket).bit_width()).clamp(12, 22)
  batch_size = tiles.size.ceil_div(batch_count).clamp(min_batch_size, max_batch_size)
  batches = tiles.size.ceil_div(batch_size)
  batch_bytes = batch_size * key_size
  buckets = bucket_count(low_bits)

  // With a list for each batch, every thread would hold on to its share of the memory afterward.
  var bytes = List.filled(tiles.size * key_size + 1, u8(0))
  var runs = List.filled(batches * buckets, Run {})
  edit key_bytes = bytes[..tiles.size * key_size]
  spec keys = tiles.map(key_of)
  parallel.each_index(batches, batch => {
    invariant every done in 0..batch {
      batch_in(key_bytes, runs, low_bits, batch_bytes, done)
        .is_grouping_of(part_of(keys, done, batch_size))
    }

    edit own_bytes = key_bytes.chunk_up_to(batch, batch_bytes)
    edit own_runs = runs.chunk(batch, buckets)
    grouping.group(tiles.chunk_up_to(batch, batch_size), low_bits, edit own_bytes, edit own_runs)
  })

  var grouped = Buckets { low_bits, batches, batch_bytes, bytes, runs }
  prove grouped.is_grouping_of(keys, batch_size)
  grouped.drop_repeats()
  grouped
}

// Finding a repeat takes a whole bucket, and removing it takes a batch, so they're separate loops.
fn Buckets.drop_repeats(edit self) {
  found = parallel.filled_by(region_count, region => @repeats_in(region))

  (batch_bytes, buckets) = (@batch_bytes, bucket_count(@low_bits))
  width = buckets / region_count
  edit bytes = @bytes[..@bytes.size - 1]
  edit runs = @runs[..]
  parallel.each_index(@batches, batch => {
    edit own_bytes = bytes.chunk_up_to(batch, batch_bytes)
    edit own_runs = runs.chunk(batch, buckets)
    for region in reverse 0..region_count {
      remove_repeats(edit own_bytes, edit own_runs, found[region][batch], (region + 1) * width)
    }
  })
}

// Removes the keys at these positions, which are in order, and in buckets before `end_bucket`.
fn remove_repeats(edit bytes: [u8], edit runs: [Run], repeats: [u32], end_bucket: Size) {
  // A run's last key takes a repeat's place. Going backward, that key is never another repeat.
  var bucket = end_bucket - 1
  for at in reverse repeats {
    while at < runs[bucket].start { bucket -= 1 }
    runs[bucket].end -= 1
    bytes.copy_items(Int(runs[bucket].end) * key_size, Int(at) * key_size, key_size)
  }
}

// Returns each batch's positions, in order, of the keys that came earlier in their bucket too.
simd fn Buckets.repeats_in(self, region: Size) -> List<List<u32>> {
  width = bucket_count(@low_bits) / region_count
  var repeats = List.filled(@batches, List<u32>())
  var seen = List.filled((1 << @low_bits) / 64, u64(0))
  for bucket in region * width..(region + 1) * width {
    for batch in 0..@batches { @mark(batch, bucket, edit seen, edit repeats[batch]) }

    // A bucket has far fewer keys than the bitmap has words.
    for batch in 0..@batches { @unmark(batch, bucket, edit seen) }
  }

  repeats
}

// Sets the bit for each key of a run, and lists the positions of those whose bit was already set.
inline fn Buckets.mark(self, batch: Size, bucket: Size, edit seen: [u64], edit repeats: List<u32>) {
  @each_key(batch, bucket, (at, low) => {
    bit = u64(1) << Int(low % 64)
    if seen[low / 64] & bit != 0 { repeats.push(u32(at)) }
    seen[low / 64] |= bit
  })
}

inline fn Buckets.unmark(self, batch: Size, bucket: Size, edit seen: [u64]) {
  @each_key(batch, bucket, (_, low) => { seen[low / 64] = 0 })
}

// Returns how many different keys there are.
pub fn Buckets.key_count(self) -> Size {
  var count: Size = 0
  for bucket in 0..bucket_count(@low_bits) {
    for batch in 0..@batches { count += @run(batch, bucket).size() }
  }

  count
}

// Returns the keys from `first` to `last`, including both, in no particular order.
pub simd fn Buckets.keys_between(self, first: u32, last: u32) -> List<u32> {
  require first <= last

  var keys = List<u32>(), count: Size = 0
  for bucket in bucket_of(first, @low_bits)..bucket_of(last, @low_bits) + 1 {
    high = u32(bucket << @low_bits)
    for batch in 0..@batches {
      keys.grow_to(count + @run(batch, bucket).size(), 0)

      // Every key is stored, and the next overwrites it if it's out of range.
      @each_key(batch, bucket, (_, low) => {
        keys[count] = high | low
        count += Int((high | low) -% first <= last - first)
      })
    }
  }

  keys.truncate(count)
  keys
}

inline fn Buckets.run(self, batch: Size, bucket: Size) -> Run {
  @runs[batch * bucket_count(@low_bits) + bucket]
}

// Calls `visit` with the position and the low bits of each key in a run.
inline fn Buckets.each_key(self, batch: Size, bucket: Size, visit: fn(Size, u32)) {
  run = @run(batch, bucket)
  bytes = @bytes[batch * @batch_bytes..]
  for at in Int(run.start)..Int(run.end) {
    visit(at, low_of(bytes.load_le32(at * key_size), @low_bits))
  }
}
