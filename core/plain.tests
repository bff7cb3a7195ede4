// Slow and obvious versions, for tests to compare with. They work on one slot at a time.

import ./equation { Equation }

// Reads one slot's value from interleaved words.
pub fn slot_value(words: [u64], slot: Int) -> u8 {
  var value = u8(0)
  for bit in 0..6 {
    if (words[slot / 64 * 6 + bit] >> (slot % 64)) & 1 == 1 { value |= u8(1) << bit }
  }

  value
}

pub fn satisfies(words: [u64], equation: Equation) -> Bool {
  var total = u8(0)
  for i in 0..64 {
    if (equation.band >> i) & 1 == 1 { total ^= slot_value(words, equation.start + i) }
  }

  total == equation.fingerprint
}
