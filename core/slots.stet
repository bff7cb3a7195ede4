// What it means for a row of slots to satisfy an equation. The build is proved to find such slots,
// and a query to test just this. None of this file is compiled.
//
// The slots are given as interleaved words. Each block of 64 slots has one word for each
// fingerprint bit, so bit j of slot i is bit `i % 64` of word `i / 64 * fingerprint_bits + j`.

import ./equation { Equation, band_width, fingerprint_bits, parity }

// Whether the xor of the slots that a band picks is the fingerprint.
pub spec fn satisfies(words: [u64], start: Int, band: u64, fingerprint: u8) -> Bool {
  opaque

  require start >= 0

  every bit in 0..fingerprint_bits {
    parity(window(words, start, bit) & band) == (u64(fingerprint) >> bit) & 1
  }
}

pub spec fn solves(words: [u64], equation: Equation) -> Bool {
  satisfies(words, equation.start, equation.band, equation.fingerprint)
}

// One bit of each of the 64 slots from `start` on.
pub spec fn window(words: [u64], start: Int, bit: Int) -> u64 {
  opaque

  require start >= 0

  block = start / band_width
  joined(word(words, block, bit), word(words, block + 1, bit), start % band_width)
}

// Slots past the end are 0.
pub spec fn word(words: [u64], block: Int, bit: Int) -> u64 {
  at = block * fingerprint_bits + bit
  if 0 <= at < words.size { words[at] } else { 0 }
}

// The 64 bits from `offset` on, in two words.
pub spec fn joined(low: u64, high: u64, offset: Int) -> u64 {
  require 0 <= offset < 64

  if offset == 0 { low } else { (low >> offset) | (high <<% (64 - offset)) }
}

// Whether two windows that are `distance` apart agree on the slots that they share.
pub spec fn overlaps(earlier: u64, later: u64, distance: Int) -> Bool {
  require 0 <= distance < 64

  earlier >> distance == later & (~u64(0) >> distance)
}

pub proof fn overlaps_add(first: u64, second: u64, last: u64, distance: Int) {
  require 0 < distance < 64, overlaps(first, second, 1), overlaps(second, last, distance - 1)
  claim overlaps(first, last, distance) by { cases distance }
}

pub proof fn overlaps_join(low: u64, middle: u64, high: u64, offset: Int) {
  require 0 < offset < 64, overlaps(low, middle, offset), overlaps(middle, high, 64 - offset)
  claim middle == joined(low, high, offset) by { cases offset }
}

pub proof fn parity_of_xor(a: u64, b: u64) { claim parity(a ^ b) == parity(a) ^ parity(b) by bits }
