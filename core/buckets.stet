// Groups a long list of keys by their high bits, and drops the repeats. That's all the order that
// the shards need, and it's much cheaper than sorting.
//
// Each core first groups a batch of the list, and then takes a region of the buckets across all the
// batches. So the keys are kept in pieces, one for each batch and region.

import parallel

const region_count = 16

// More batches would make the runs short, and fewer would need more scratch space.
const batch_count = 32

// A batch should have many keys for each bucket, and its offsets have to fit in 32 bits.
const min_batch_size = 1 << 14
const max_batch_size = 1 << 28

// Its bucket tells a key's high bits, so only three bytes of it are kept.
const key_size = 3

// How many of a key's bits its bucket doesn't tell. A bitmap of 22 still fits in a core's cache.
type LowBits = Int where 12 <= it <= 22

// One bucket's keys, as offsets in a piece's bytes.
type Run { start: u32, end: u32 }

// There's a run for each of the region's buckets. The bytes have one to spare at the end, so that a
// key can be read as a word.
type Piece { bytes: List<u8>, runs: List<Run> }

pub type Buckets { low_bits: LowBits, regions: List<List<Piece>>, pub readonly key_count: Size }

// A bucket gets fewer than `keys_per_bucket` on average, unless that takes over 2^20 of them.
pub fn Buckets.of(tiles: [u32], key_of: pure fn(u32) -> u32, keys_per_bucket: Size) -> Buckets {
  require keys_per_bucket > 0

  low_bits = (32 - (tiles.size / keys_per_bucket).bit_width()).clamp(12, 22)
  batch_size = tiles.size.ceil_div(batch_count).clamp(min_batch_size, max_batch_size)
  batches = parallel.filled_by(tiles.size.ceil_div(batch_size), batch => {
    pieces_of(tiles.chunk_up_to(batch, batch_size), key_of, low_bits)
  })

  var regions = List.filled(region_count, List<Piece>())
  for pieces in take batches {
    for region, piece in take pieces { regions[region].push(piece) }
  }

  var counts = [0; region_count]
  parallel.each_index(region_count, region => {
    counts[region] = drop_repeats(edit regions[region], low_bits)
  })

  Buckets { low_bits, regions, key_count: counts.sum() }
}

fn buckets_per_region(low_bits: LowBits) -> Size { (1 << (32 - low_bits)) / region_count }

// Groups one batch by a counting sort, and cuts it into a piece for each region.
simd fn pieces_of(tiles: [u32], key_of: pure fn(u32) -> u32, low_bits: LowBits) -> List<Piece> {
  var ends = List.filled(1 << (32 - low_bits), u32(0))
  for tile in tiles { ends[key_of(tile) >> low_bits] += key_size }

  var total = u32(0)
  for edit end in ends { total += replace(edit end, total) }

  starts = copy ends
  var bytes = List.filled(Int(total) + 1, u8(0))
  for tile in tiles {
    key = key_of(tile)
    at = Int(ends[key >> low_bits])
    ends[key >> low_bits] = u32(at + key_size)
    bytes.store_le16(at, u16.wrap(key))
    bytes[at + 2] = u8.wrap(key >> 16)
  }

  width = buckets_per_region(low_bits)
  List.filled_by(region_count, region => {
    first = region * width
    offset = starts[first]
    Piece {
      bytes: copy bytes[Int(offset)..Int(ends[first + width - 1]) + 1],
      runs: List.filled_by(width, i => {
        Run { start: starts[first + i] - offset, end: ends[first + i] - offset }
      }),
    }
  })
}

// Returns how many keys are left in the region.
simd fn drop_repeats(edit pieces: [Piece], low_bits: LowBits) -> Size {
  var seen = List.filled((1 << low_bits) / 64, u64(0)), count: Size = 0
  for bucket in 0..buckets_per_region(low_bits) {
    for edit piece in pieces {
      run = piece.runs[bucket]
      end = mark_new(edit piece.bytes, run, low_bits, edit seen)
      piece.runs[bucket].end = end
      count += Int(end - run.start) / key_size
    }

    // A bucket has far fewer keys than the bitmap has words.
    for piece in pieces {
      run = piece.runs[bucket]
      for at in Int(run.start)..Int(run.end) by key_size {
        seen[low_at(piece.bytes, at, low_bits) / 64] = 0
      }
    }
  }

  count
}

// Marks a run's keys as seen, and puts its last key in place of each that already was. Returns the
// run's new end.
inline fn mark_new(edit bytes: [u8], run: Run, low_bits: LowBits, edit seen: [u64]) -> u32 {
  var at = Int(run.start), end = Int(run.end)
  while at < end {
    low = low_at(bytes, at, low_bits)
    bit = u64(1) << Int(low % 64)
    if seen[low / 64] & bit == 0 {
      seen[low / 64] |= bit
      at += key_size
    } else {
      end -= key_size
      bytes.copy_items(end, at, key_size)
    }
  }

  u32(end)
}

inline fn low_at(bytes: [u8], at: Size, low_bits: LowBits) -> u32 {
  bytes.load_le32(at) & ((u32(1) << low_bits) - 1)
}

// Returns the keys from `first` to `last`, including both, in no particular order.
pub simd fn Buckets.keys_between(self, first: u32, last: u32) -> List<u32> {
  require first <= last

  width = buckets_per_region(@low_bits)
  var keys = List<u32>(), count: Size = 0
  for bucket in Int(first >> @low_bits)..=Int(last >> @low_bits) {
    pieces = @regions[bucket / width]
    keys.grow_to(count + pieces.sum(piece => piece.runs[bucket % width].key_count()), 0)
    high = u32(bucket << @low_bits)
    for piece in pieces {
      run = piece.runs[bucket % width]

      // Every key is stored, and the next overwrites it if it's out of range.
      for at in Int(run.start)..Int(run.end) by key_size {
        key = high | low_at(piece.bytes, at, @low_bits)
        keys[count] = key
        count += Int(key -% first <= last - first)
      }
    }
  }

  keys.truncate(count)
  keys
}

fn Run.key_count(self) -> Size { Int(@end - @start) / key_size }
