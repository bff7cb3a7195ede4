// The equation that a key hashes to.
//
// The unknowns are a row of slots, each as wide as a fingerprint. An equation picks some of 64
// neighboring slots, and says that their xor is the key's fingerprint. The slots are solved to make
// that true for every hazard. For any other key it's true by chance, one time in 64.
//
// Saved filters depend on this hashing, so a change to it needs a new version of the format.

import splitmix

pub const fingerprint_bits = 6

// A band is one machine word wide, and so is a block of slots.
pub const band_width = 64

// A query reads the block where its band starts, and the next one.
pub const min_blocks = 2

pub type BlockCount = Int where min_blocks <= it < 1 << 32

// Scrambles a tile's number, so that the tiles of one crater spread evenly over the shards. The
// factor is odd, so no two tiles have the same key.
pub inline fn key_of(tile: u32) -> u32 { tile *% 0x9e37_79b1 }

// Bit i of the band picks slot `start + i`.
pub data Equation { start: Size, band: u64, fingerprint: u8 }

// The part of the hashing that's the same for all of a shard's keys. `starts` is the number of
// slots where a band can start. None starts in the last block, so there's always a next one to
// read.
pub data Hasher { base: u64, starts: u64 } where 0 < starts < 1 << 38 and starts % band_width == 0

pub fn Hasher.new(seed: u32, blocks: BlockCount) -> Hasher {
  Hasher { base: (u64(seed) << 32) +% splitmix.increment, starts: u64((blocks - 1) * band_width) }
}

pub inline fn Hasher.equation(self, key: u32) -> Equation {
  claim result.start < @starts, result.band & 1 == 1, result.fingerprint < 1 << fingerprint_bits

  state = @state_of(key)
  placement = placement_of(state)
  Equation {
    start: Int(@start_by_halves(placement)),
    band: band_of(state),
    fingerprint: u8(placement % (1 << fingerprint_bits)),
  }
}

// A query takes the steps of `equation` separately, so that it can do each where it's cheapest.
pub inline fn Hasher.state_of(self, key: u32) -> u64 { @base +% u64(key) }

pub inline fn Hasher.start_of(self, placement: u64) -> Size { Int(placement.mul_high(@starts)) }

// The same as `start_of`, from 32-bit products, since vectors have no `mul_high`.
pub inline fn Hasher.start_by_halves(self, placement: u64) -> u64 {
  claim result == @start_of(placement)
  claim result < @starts

  blocks = u64(u32(@starts / band_width))
  ((placement >> 32) * blocks + (((placement & 0xffff_ffff) * blocks) >> 32)) >> 26
}

// Its high bits place the band, and its low bits are the fingerprint.
pub inline fn placement_of(state: u64) -> u64 { splitmix.mix(state) }

// Elimination relies on a band picking its first slot.
pub inline fn band_of(state: u64) -> u64 { splitmix.mix(state +% splitmix.increment) | 1 }

// Returns the xor of a word's bits.
pub inline fn parity(word: u64) -> u64 { u64(word.count_ones() & 1) }
