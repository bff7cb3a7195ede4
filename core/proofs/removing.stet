// Why removing the repeats leaves each new key just once.

part of repeats

// A run's keys, once the repeats from index `from` on are gone.
spec fn purged(earlier: [u32], keys: [u32], from: Int) -> [u32] {
  require 0 <= from <= keys.size
  decreases keys.size - from
  claim from <= result.size <= keys.size, every i in 0..from { result[i] == keys[i] }

  if from == keys.size { return keys }
  later = purged(earlier, keys, from + 1)
  if is_repeat(earlier, keys, from) { swapped_out(later, from) } else { later }
}

spec fn swapped_out(keys: [u32], at: Int) -> [u32] {
  require 0 <= at < keys.size

  keys.with_item_at(at, keys[keys.size - 1])[..keys.size - 1]
}

proof fn purged_has_new_keys_once(earlier: [u32], keys: [u32], from: Int, key: u32) {
  require 0 <= from <= keys.size
  claim purged(earlier, keys, from).count_of(key)
    == keys[..from].count_of(key)
      + Int(keys.has(key) and not earlier.has(key) and not keys[..from].has(key))
  decreases keys.size - from

  if from < keys.size { purged_has_new_keys_once(earlier, keys, from + 1, key) }
}

proof fn purging_skips_new_keys(earlier: [u32], keys: [u32], from: Int, to: Int) {
  require 0 <= from <= to <= keys.size, every i in from..to { not is_repeat(earlier, keys, i) }
  claim purged(earlier, keys, from) == purged(earlier, keys, to)
  decreases to - from

  if from < to { purging_skips_new_keys(earlier, keys, from + 1, to) }
}

// How many of a run's keys are before a position.
spec fn Original.cut(self, bucket: Int, position: Int) -> Int {
  require 0 <= bucket < @batch.runs.size

  min(max(position - @batch.runs[bucket].start, 0), @batch.keys(bucket).size)
}

spec fn Original.is_run_purged(self, bucket: Int, position: Int, bytes: [u8], run: Run) -> Bool {
  require 0 <= bucket < @batch.runs.size

  bucket < bucket_count(@batch.low_bits)
    and @batch.runs[bucket].start == run.start <= run.end <= @batch.runs[bucket].end
    and keys_at(bytes, run.start, run.end, bucket, @batch.low_bits)
      == purged(@earlier, @batch.keys(bucket), @cut(bucket, position))
}

// Whether these bytes and runs are the batch's, without its repeats from a position on.
pub spec fn Original.is_purged_from(self, position: Int, bytes: [u8], runs: [Run]) -> Bool {
  bytes.size == @batch.bytes.size
    and runs.size == @batch.runs.size
    and every bucket in 0..runs.size { @is_run_purged(bucket, position, bytes, runs[bucket]) }
}

// The position of repeat `i`, or the end of the buckets if there are no more.
spec fn Original.listed(self, repeats: [u32], i: Int, end_bucket: Int) -> Int {
  if 0 <= i < repeats.size { repeats[i] } else { @edge(end_bucket) }
}

pub proof fn purging_starts(original: Original) {
  spec batch = original.batch

  require batch.is_packed()

  claim original.is_purged_from(original.edge(batch.runs.size), batch.bytes, batch.runs)
}

// There's nothing to remove between one listed repeat and the next.
proof fn skipping_to_a_repeat(
  original: Original,
  repeats: [u32],
  first_bucket: Int,
  end_bucket: Int,
  i: Int,
  bytes: [u8],
  runs: [Run],
) {
  require original.batch.is_packed(),
    original.has_repeats(repeats, first_bucket, end_bucket),
    0 <= i <= repeats.size
  require original.is_purged_from(original.listed(repeats, i, end_bucket), bytes, runs)
  claim original.is_purged_from(
    if i == 0 { original.edge(first_bucket) } else { Int(repeats[i - 1]) + 1 },
    bytes,
    runs,
  )

  from = if i == 0 { original.edge(first_bucket) } else { Int(repeats[i - 1]) + 1 }
  to = original.listed(repeats, i, end_bucket)
  prove every bucket in 0..runs.size {
    original.is_run_purged(bucket, from, bytes, runs[bucket])
  } by {
    if first_bucket <= bucket < end_bucket {
      purging_skips_new_keys(
        original.earlier,
        original.batch.keys(bucket),
        original.cut(bucket, from),
        original.cut(bucket, to),
      )
    }
  }
}

proof fn repeat_is_still_there(original: Original, bucket: Int, at: Int, bytes: [u8], runs: [Run]) {
  require original.batch.is_packed(),
    original.is_purged_from(at + 1, bytes, runs),
    0 <= bucket < runs.size
  require original.batch.runs[bucket].start <= at < original.batch.runs[bucket].end
  claim at < runs[bucket].end <= bytes.size / key_size
}

proof fn removing_a_repeat(
  original: Original,
  bucket: Int,
  at: Int,
  old_bytes: [u8],
  old_runs: [Run],
  bytes: [u8],
  runs: [Run],
) {
  require original.batch.is_packed(),
    original.is_purged_from(at + 1, old_bytes, old_runs),
    0 <= bucket < old_runs.size
  require old_runs[bucket].start <= at < old_runs[bucket].end
  require is_repeat(original.earlier, original.batch.keys(bucket), at - old_runs[bucket].start)
  require runs
    == old_runs.with_item_at(bucket, Run { ..old_runs[bucket], end: u32(old_runs[bucket].end - 1) })
  require grouping.is_stored(old_bytes, bytes, at, stored(old_bytes, old_runs[bucket].end - 1))
  claim original.is_purged_from(at, bytes, runs)

  low_bits = original.batch.low_bits

  // The run's last key takes the repeat's place, and the other runs are left alone.
  prove every each in 0..runs.size { original.is_run_purged(each, at, bytes, runs[each]) } by {
    run = old_runs[each]
    if each == bucket {
      prove keys_at(bytes, run.start, run.end - 1, each, low_bits)
        == swapped_out(keys_at(old_bytes, run.start, run.end, each, low_bits), at - run.start)
    } else {
      grouping.same_keys(old_bytes, bytes, run.start, run.end, each, low_bits)
    }
  }
}

// Whether a batch has each of its keys that no earlier batch has, once, and no others.
pub spec fn has_new_keys_once(batch: Batch, earlier: [u32], keys: [u32]) -> Bool {
  opaque

  claim if result { batch.is_sound() }

  batch.is_sound() and every key: u32 {
    batch.count_of(key) == Int(keys.has(key) and not earlier.has(key))
  }
}

pub proof fn purging_ends(original: Original, keys: [u32], bytes: [u8], runs: [Run]) {
  require original.batch.is_grouping_of(keys),
    original.is_purged_from(original.edge(0), bytes, runs)
  claim has_new_keys_once(Batch { ..original.batch, bytes, runs }, original.earlier, keys)

  batch = Batch { ..original.batch, bytes, runs }
  prove every key: u32 {
    batch.count_of(key) == Int(keys.has(key) and not original.earlier.has(key))
  } by {
    bucket = bucket_of(key, batch.low_bits)
    prove batch.keys(bucket) == purged(original.earlier, original.batch.keys(bucket), 0)
    purged_has_new_keys_once(original.earlier, original.batch.keys(bucket), 0, key)
  }
}
