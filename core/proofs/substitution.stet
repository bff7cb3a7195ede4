// Why back substitution solves every row.

part of system

// What back substitution has for one bit of the 64 slots from `row` on.
spec fn System.window(self, row: Int, bit: Int) -> u64 {
  require row >= 0, 0 <= bit < fingerprint_bits
  decreases max(@bands.size - row, 0)

  if row >= @bands.size { return 0 }
  later = @window(row + 1, bit) <<% 1
  later | (parity(later & @bands[row]) ^ ((u64(@fingerprints[row]) >> bit) & 1))
}

// Whether the blocks from `first` on have been written.
spec fn System.is_substituted(self, words: [u64], first: Int) -> Bool {
  first >= 0
    and words.size == @bands.size / band_width * fingerprint_bits
    and every block in first..@bands.size / band_width {
      every bit in 0..fingerprint_bits {
        words[block * fingerprint_bits + bit] == @window(block * band_width, bit)
      }
    }
}

proof fn substitution_solves(system: System, words: [u64]) {
  require system.is_substituted(words, 0)
  claim system.is_solved_by(words)

  prove every row in 0..system.size() {
    satisfies(words, row, system.bands[row], system.fingerprints[row])
  } by {
    row_is_solved(system, words, row)
  }
}

proof fn row_is_solved(system: System, words: [u64], row: Int) {
  require system.is_substituted(words, 0), 0 <= row < system.size()
  claim satisfies(words, row, system.bands[row], system.fingerprints[row])

  prove every bit in 0..fingerprint_bits {
    parity(slots.window(words, row, bit) & system.bands[row])
      == (u64(system.fingerprints[row]) >> bit) & 1
  } by {
    words_have_window(system, words, row, bit)
    first_slot_decides(
      system.window(row + 1, bit) <<% 1,
      system.bands[row],
      (u64(system.fingerprints[row]) >> bit) & 1,
    )
  }
}

// A row's own slot makes up the difference between its later slots and its fingerprint.
proof fn first_slot_decides(later: u64, band: u64, wanted: u64) {
  require later & 1 == 0, wanted <= 1, band & 1 == 1 or (band == 0 and wanted == 0)
  claim parity((later | (parity(later & band) ^ wanted)) & band) == wanted
}

// Only every 64th window is stored, and the others are made of its two neighbors.
proof fn words_have_window(system: System, words: [u64], row: Int, bit: Int) {
  require system.is_substituted(words, 0)
  require 0 <= row < system.size(), 0 <= bit < fingerprint_bits
  claim slots.window(words, row, bit) == system.window(row, bit)

  (block, offset) = (row / band_width, row % band_width)
  (low, high) = (system.window(row - offset, bit), system.window(row - offset + band_width, bit))
  prove slots.word(words, block + 1, bit) == high
  if offset > 0 {
    windows_overlap(system, row - offset, offset, bit)
    windows_overlap(system, row, band_width - offset, bit)
    slots.overlaps_join(low, system.window(row, bit), high, offset)
  }
}

proof fn windows_overlap(system: System, row: Int, distance: Int, bit: Int) {
  require row >= 0, 0 <= distance < 64, 0 <= bit < fingerprint_bits
  claim slots.overlaps(system.window(row, bit), system.window(row + distance, bit), distance)
  decreases distance

  if distance > 0 {
    windows_overlap(system, row + 1, distance - 1, bit)
    slots.overlaps_add(
      system.window(row, bit),
      system.window(row + 1, bit),
      system.window(row + distance, bit),
      distance,
    )
  }
}
