// A system of equations, kept in echelon form as they arrive, and its solution.

import ./equation { BlockCount, Equation, band_width, fingerprint_bits, parity }

// Row i is the one equation whose band starts at slot i. A band of 0 means that there's none yet.
pub type System { bands: List<u64>, fingerprints: List<u8> } where bands.size == fingerprints.size

pub fn System.new(blocks: BlockCount) -> System {
  slots = blocks * band_width
  System { bands: List.filled(slots, u64(0)), fingerprints: List.filled(slots, u8(0)) }
}

// Eliminates an equation against the earlier ones, and stores what's left of it. Returns false, and
// changes nothing, if it contradicts them.
pub inline fn System.add(edit self, equation: Equation) -> Bool {
  var row = equation.start, band = equation.band, fingerprint = equation.fingerprint
  while @bands[row] != 0 {
    band ^= @bands[row]
    fingerprint ^= @fingerprints[row]

    // The earlier equations already decide this one, either the same way or the other.
    if band == 0 { return fingerprint == 0 }

    // Both bands picked their first slot, so this moves on by at least one.
    skipped = band.trailing_zeros()
    band >>= skipped
    row += skipped
  }

  @bands[row] = band
  @fingerprints[row] = fingerprint
  true
}

// Finds each slot's value by back substitution. A slot that no equation decides gets 0.
//
// The words are interleaved. Each block of 64 slots has one word for each fingerprint bit, so bit j
// of slot i is bit `i % 64` of word `i / 64 * fingerprint_bits + j`.
pub simd fn System.solution(self) -> List<u64> {
  blocks = @bands.size / band_width
  var words = List.filled(blocks * fingerprint_bits, u64(0))

  // For each fingerprint bit, the 64 slots that were solved last, with the latest in bit 0.
  var windows = [u64(0); fingerprint_bits]
  for block in reverse 0..blocks {
    for row in reverse block * band_width..(block + 1) * band_width {
      band = @bands[row]
      fingerprint = u64(@fingerprints[row])
      for bit in 0..fingerprint_bits {
        later = windows[bit] <<% 1
        windows[bit] = later | (parity(later & band) ^ ((fingerprint >> bit) & 1))
      }
    }

    words.chunk(block, fingerprint_bits).copy_from(windows)
  }

  words
}
