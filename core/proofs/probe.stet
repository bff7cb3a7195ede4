// Why a query gives the answer that the format defines.

part of probe

// The arguments of `holds` for one tile.
pub spec data Test { at: Int, band: u64, in_first: u64, placement: u64 }

pub spec fn test_of(entries: [Entry], tile: u32) -> Test {
  opaque

  require 0 < entries.size < 1 << 32

  key = key_of(tile)
  entry = entries[shards.shard_of(key, u32(entries.size))]
  state = entry.hasher.state_of(key)
  placement = placement_of(state)
  start = u64(entry.hasher.start_of(placement))
  Test {
    at: entry.block_at(start),
    band: aligned_band(state, start),
    in_first: first_block_bits(start),
    placement,
  }
}

pub spec fn Test.fits(self, bytes: [u8]) -> Bool { 0 <= @at <= bytes.size - 2 * block_size }

// What `holds` works out, one bit at a time.
pub spec fn Test.passes(self, bytes: [u8]) -> Bool {
  opaque

  require @fits(bytes)

  every bit in 0..fingerprint_bits {
    first = bytes.load_le64(@at + 8 * bit)
    second = bytes.load_le64(@at + block_size + 8 * bit)
    parity(blended(first, second, @in_first) & @band) == (@placement >> bit) & 1
  }
}

spec fn blended(first: u64, second: u64, in_first: u64) -> u64 {
  second ^ ((first ^ second) & in_first)
}

// A tile's test stays inside the bytes, and says whether the filter flags it.
pub proof fn test_of_decides(bytes: [u8], entries: [Entry], tile: u32) {
  require describes(entries, bytes), entries.size > 0
  claim test_of(entries, tile).fits(bytes)
  claim test_of(entries, tile).passes(bytes) == layout.matches(bytes, tile)

  key = key_of(tile)
  shard = shards.shard_of(key, u32(entries.size))
  hasher = layout.hasher_of(bytes, shard)
  prove entries[shard] == Entry.of(bytes, shard)
  prove entries[shard].hasher == hasher
  equation = hasher.equation(key)
  test = test_of(entries, tile)
  words = layout.words_of(bytes, shard)
  block = equation.start / band_width
  offset = equation.start % band_width
  prove test.at == entries[shard].at + block * block_size
  prove test.band == equation.band.rotate_left(offset), test.in_first == ~u64(0) <<% offset
  prove (block + 2) * fingerprint_bits <= words.size
  prove every bit in 0..fingerprint_bits {
    first = bytes.load_le64(test.at + 8 * bit)
    second = bytes.load_le64(test.at + block_size + 8 * bit)
    parity(blended(first, second, test.in_first) & test.band)
      == parity(slots.window(words, equation.start, bit) & equation.band)
  } by {
    prove slots.word(words, block, bit) == bytes.load_le64(test.at + 8 * bit)
    prove slots.word(words, block + 1, bit) == bytes.load_le64(test.at + block_size + 8 * bit)
    aligning_picks_the_same_slots(
      slots.word(words, block, bit),
      slots.word(words, block + 1, bit),
      equation.band,
      offset,
    )
  }

  prove every bit in 0..fingerprint_bits {
    (test.placement >> bit) & 1 == (u64(equation.fingerprint) >> bit) & 1
  }

  unfold test.passes(bytes)
  unfold slots.satisfies(words, equation.start, equation.band, equation.fingerprint)
}

// Rotating the band comes to the same as shifting the slots.
proof fn aligning_picks_the_same_slots(first: u64, second: u64, band: u64, offset: Int) {
  require 0 <= offset < 64
  claim parity(blended(first, second, ~u64(0) <<% offset) & band.rotate_left(offset))
    == parity(slots.joined(first, second, offset) & band)

  picked = slots.joined(first, second, offset) & band
  prove blended(first, second, ~u64(0) <<% offset) & band.rotate_left(offset)
    == picked.rotate_left(offset)

  rotating_keeps_parity(picked, offset)
}

proof fn rotating_keeps_parity(word: u64, count: Int) {
  require 0 <= count < 64
  claim parity(word.rotate_left(count)) == parity(word) by { cases count }
}
