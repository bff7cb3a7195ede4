// What it means for a row of slots to satisfy an equation. The build is proved to find such slots,
// and a query to test just this. None of this file is compiled.
//
// The slots are given as interleaved words. Each block of 64 slots has one word for each
// fingerprint bit, so bit j of slot i is bit `i % 64` of word `i / 64 * fingerprint_bits + j`.

import ./equation { Equation, band_width, fingerprint_bits, parity }

// Whether the xor of the slots that a band picks is the fingerprint.
pub spec fn satisfies(words: [u64], start: Int, band: u64, fingerprint: u8) -> Bool {
  opaque

  require start >= 0

  every bit in 0..fingerprint_bits {
    parity(window(words, start, bit) & band) == (u64(fingerprint) >> bit) & 1
  }
}

pub spec fn solves(words: [u64], equation: Equation) -> Bool {
  satisfies(words, equation.start, equation.band, equation.fingerprint)
}

// Whether a band picks its first slot, and none past the last of `size`.
pub spec fn fits(start: Int, band: u64, fingerprint: u8, size: Int) -> Bool {
  0 <= start < size
    and band & 1 == 1
    and is_within(band, size - start)
    and fingerprint < 1 << fingerprint_bits
}

pub spec fn is_within(band: u64, width: Int) -> Bool {
  require width >= 0

  width >= band_width or band >> width == 0
}

// One bit of each of the 64 slots from `start` on.
pub spec fn window(words: [u64], start: Int, bit: Int) -> u64 {
  opaque

  require start >= 0

  block = start / band_width
  joined(word(words, block, bit), word(words, block + 1, bit), start % band_width)
}

// Slots past the end are 0.
pub spec fn word(words: [u64], block: Int, bit: Int) -> u64 {
  at = block * fingerprint_bits + bit
  if 0 <= at < words.size { words[at] } else { 0 }
}

// The 64 bits from `offset` on, in two words.
pub spec fn joined(low: u64, high: u64, offset: Int) -> u64 {
  require 0 <= offset < 64

  if offset == 0 { low } else { (low >> offset) | (high <<% (64 - offset)) }
}

// Whether two windows that are `distance` apart agree on the slots that they share.
pub spec fn overlaps(earlier: u64, later: u64, distance: Int) -> Bool {
  require 0 <= distance < 64

  earlier >> distance == later & (~u64(0) >> distance)
}

pub proof fn overlaps_add(first: u64, second: u64, last: u64, distance: Int) {
  require 0 < distance < 64, overlaps(first, second, 1), overlaps(second, last, distance - 1)
  claim overlaps(first, last, distance)
}

pub proof fn overlaps_join(low: u64, middle: u64, high: u64, offset: Int) {
  require 0 < offset < 64, overlaps(low, middle, offset), overlaps(middle, high, 64 - offset)
  claim middle == joined(low, high, offset)
}

proof fn parity_of_xor(a: u64, b: u64) { claim parity(a ^ b) == parity(a) ^ parity(b) by bits }

pub proof fn empty_band(words: [u64], start: Int, fingerprint: u8) {
  require start >= 0, fingerprint < 1 << fingerprint_bits
  claim satisfies(words, start, 0, fingerprint) == (fingerprint == 0)
}

// Where one equation holds, xoring it into another changes nothing.
pub proof fn xor_keeps_solutions(
  words: [u64],
  start: Int,
  a: u64,
  a_print: u8,
  b: u64,
  b_print: u8,
) {
  require start >= 0, satisfies(words, start, a, a_print)
  claim satisfies(words, start, a ^ b, a_print ^ b_print) == satisfies(words, start, b, b_print)

  unfold satisfies(words, start, a, a_print)
  prove every bit in 0..fingerprint_bits {
    (parity(window(words, start, bit) & (a ^ b)) == (u64(a_print ^ b_print) >> bit) & 1)
      == (parity(window(words, start, bit) & b) == (u64(b_print) >> bit) & 1)
  } by {
    picked = window(words, start, bit)
    prove picked & (a ^ b) == (picked & a) ^ (picked & b)
    parity_of_xor(picked & a, picked & b)
    prove (u64(a_print ^ b_print) >> bit) & 1
      == ((u64(a_print) >> bit) & 1) ^ ((u64(b_print) >> bit) & 1)
  }
}

// A band can start later, if it picks none of the slots that it skips.
pub proof fn skipping_keeps_solutions(
  words: [u64],
  start: Int,
  band: u64,
  fingerprint: u8,
  skipped: Int,
) {
  require start >= 0, 0 <= skipped < 64, (band >> skipped) <<% skipped == band
  claim satisfies(words, start + skipped, band >> skipped, fingerprint)
    == satisfies(words, start, band, fingerprint)
  decreases skipped

  if skipped > 0 {
    prove band & 1 == 0
    prove (band >> 1) >> (skipped - 1) == band >> skipped,
      (band >> skipped) <<% (skipped - 1) == band >> 1

    prove every bit in 0..fingerprint_bits {
      parity(window(words, start + 1, bit) & (band >> 1))
        == parity(window(words, start, bit) & band)
    } by {
      window_slides(words, start, bit)
      prove window(words, start + 1, bit) & (band >> 1) == (window(words, start, bit) & band) >> 1
      halving_keeps_parity(window(words, start, bit) & band)
    }

    skipping_keeps_solutions(words, start + 1, band >> 1, fingerprint, skipped - 1)
  }
}

proof fn window_slides(words: [u64], start: Int, bit: Int) {
  require start >= 0
  claim overlaps(window(words, start, bit), window(words, start + 1, bit), 1)

  block = start / band_width
  joined_slides(word(words, block, bit), word(words, block + 1, bit), start % band_width)
}

proof fn joined_slides(low: u64, high: u64, offset: Int) {
  require 0 <= offset < 64

  spec next = if offset == 63 { high } else { joined(low, high, offset + 1) }
  claim overlaps(joined(low, high, offset), next, 1)
}

proof fn halving_keeps_parity(even: u64) {
  require even & 1 == 0
  claim parity(even >> 1) == parity(even) by bits
}
