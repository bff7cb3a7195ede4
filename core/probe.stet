// Tests a tile's equation against a filter's bytes.
//
// A query mostly waits for memory, and the processor fills that wait by starting on later queries.
// The fewer instructions each one has, the more of them it can start.

import ./equation { Hasher, band_of, band_width, fingerprint_bits, key_of, parity, placement_of }
import ./layout { block_size }
import ./shards
import ./slots

part proofs/probe

// What a query needs to know about a shard. Its first block starts at byte `at`, and the format's
// 32-bit counts keep that within its limit.
pub data Entry { hasher: Hasher, at: Size } where at < 1 << 40

pub type Entries = List<Entry> where it.size < 1 << 32

// Whether the entries say what the table in the bytes does.
pub spec fn describes(entries: [Entry], bytes: [u8]) -> Bool {
  layout.is_intact(bytes)
    and entries.size == layout.shard_count(bytes)
    and every shard in 0..entries.size { entries[shard] == Entry.of(bytes, shard) }
}

pub fn entries_of(bytes: [u8]) -> Entries {
  proved require layout.is_intact(bytes)
  claim describes(result, bytes)
  claim never panics

  List.filled_by(layout.shard_count(bytes), shard => Entry.of(bytes, shard))
}

fn Entry.of(bytes: [u8], shard: Size) -> Entry {
  proved require layout.is_intact(bytes), shard < layout.shard_count(bytes)

  // The shard's blocks end before the bytes do.
  claim result.at + (Int(result.hasher.starts) / band_width + 1) * block_size <= bytes.size
  claim never panics

  proof layout.bound_is_within_blocks(bytes, shard + 1)
  Entry {
    hasher: Hasher.new(layout.seed(bytes, shard), layout.block_count(bytes, shard)),
    at: layout.shard_at(bytes, shard),
  }
}

pub inline fn may_be_hazard(bytes: [u8], entries: [Entry], tile: u32) -> Bool {
  require 0 < entries.size < 1 << 32
  proved require describes(entries, bytes)
  claim result == layout.matches(bytes, tile)
  claim never panics

  key = key_of(tile)
  entry = entries[shards.shard_of(key, u32(entries.size))]
  state = entry.hasher.state_of(key)
  placement = placement_of(state)
  start = u64(entry.hasher.start_of(placement))

  // The loads below straddle cache lines, and finish sooner if each line has been asked for.
  at = entry.block_at(start)
  prefetch(bytes, at)

  // Every lane hashes the same band. That spares the integer registers, which otherwise run out
  // first and limit how many queries are under way.
  var bands = [state; 8], starts = [start; 8]
  for k in 0..8 { bands[k] = aligned_band(bands[k], starts[k]) }
  proof test_of_decides(bytes, entries, tile)
  holds(bytes, at, bands, first_block_bits(start), placement)
}

// Returns the offset of the block that has slot `start`.
pub inline fn Entry.block_at(self, start: u64) -> Int {
  require start < 1 << 38

  @at + Int(start / band_width) * block_size
}

// Two blocks are 96 bytes, which touch two or three cache lines.
pub inline fn prefetch(bytes: [u8], at: Int) {
  bytes.prefetch(at)
  bytes.prefetch(at + block_size)
  bytes.prefetch(at + 2 * block_size - 1)
}

// Rotates a band so that each bit is where its slot is in a block. A band covers parts of two
// blocks.
pub inline fn aligned_band(state: u64, start: u64) -> u64 {
  band_of(state).rotate_left(Int(start % band_width))
}

// Returns which bits of an aligned band are for the first block. The others are for the second.
pub inline fn first_block_bits(start: u64) -> u64 { ~u64(0) <<% Int(start % band_width) }

// Lane k works on bit k of the fingerprint, and the last two lanes are spare.
const used: [u64; 8] = [1, 1, 1, 1, 1, 1, 0, 0]

// Whether an equation holds in the two blocks at byte `at`. Its aligned band is in every lane.
//
// This tests all the bits, since stopping at the first wrong one is a branch that can't be
// predicted.
pub inline fn holds(bytes: [u8], at: Int, bands: [u64; 8], in_first: u64, placement: u64) -> Bool {
  spec test = Test { at, band: bands[0], in_first, placement }
  proved require test.fits(bytes), every band in bands { band == bands[0] }
  claim result == test.passes(bytes)
  claim never panics

  // The second load ends where the blocks do, so its first two words belong to the first block.
  pair = bytes[at..at + 2 * block_size]
  var firsts = [u64(0); 8], seconds = [u64(0); 8], picked = [u64(0); 8]
  for k in 0..8 { firsts[k] = pair.load_le64(8 * k) }
  for k in 0..8 { seconds[k] = pair.load_le64(32 + 8 * k) }
  for k in 0..8 {
    second = seconds[(k + 2) % 8]
    picked[k] = (second ^ ((firsts[k] ^ second) & in_first)) & bands[k]
  }

  var wrong = false, placements = [placement; 8]
  for k in 0..8 {
    wrong |= (u64(picked[k].count_ones()) ^ (placements[k] >> k)) & used[k] != 0
  }

  not wrong
}
