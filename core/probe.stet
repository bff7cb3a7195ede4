// Tests a tile's equation against a filter's bytes.

import ./equation { Equation, band_width, fingerprint_bits, parity }
import ./layout { block_size }
import ./shards

// A tile's equation, lined up with the two neighboring blocks that its band covers. The first of
// them starts at byte `at`.
pub data Probe { at: Size, first_mask: u64, second_mask: u64, fingerprint: u8 }

pub inline fn Probe.of(bytes: [u8], tile: u32) -> Probe {
  proved require layout.is_intact(bytes), layout.shard_count(bytes) > 0
  claim result.at + 2 * block_size <= bytes.size
  claim never panics

  shard_count = layout.shard_count(bytes)
  key = shards.key_of(tile)
  shard = shards.shard_of(key, shard_count)
  proof layout.bound_is_within_blocks(bytes, shard + 1)
  first_block = layout.first_block(bytes, shard)
  blocks = layout.first_block(bytes, shard + 1) - first_block
  equation = Equation.of(key, layout.seed(bytes, shard), blocks)
  offset = equation.start % band_width
  Probe {
    at: layout.block_at(shard_count, first_block + equation.start / band_width),
    first_mask: equation.band <<% offset,
    // A single shift would be by 64 when the offset is 0.
    second_mask: (equation.band >> 1) >> (band_width - 1 - offset),
    fingerprint: equation.fingerprint,
  }
}

// The two blocks are 96 bytes, which touch two or three cache lines.
pub inline fn Probe.prefetch(self, bytes: [u8]) {
  bytes.prefetch(@at)
  bytes.prefetch(@at + block_size)
  bytes.prefetch(@at + 2 * block_size - 1)
}

// This tests all the bits, since stopping at the first wrong one is a branch that can't be
// predicted.
pub inline fn Probe.matches(self, bytes: [u8]) -> Bool {
  pair = bytes[@at..@at + 2 * block_size]
  var found = u64(0)
  for bit in 0..fingerprint_bits {
    first = pair.load_le64(8 * bit) & @first_mask
    second = pair.load_le64(block_size + 8 * bit) & @second_mask
    found |= parity(first ^ second) << bit
  }

  found == @fingerprint
}
