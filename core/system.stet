// A system of equations, kept in echelon form as they arrive, and its solution.

import ./equation { BlockCount, Equation, band_width, fingerprint_bits, parity }
import ./slots { satisfies }

part proofs/substitution

// How many equations are being eliminated at once.
const queue_size = 256

// Row i is the one equation whose band starts at slot i. A band of 0 means that there's none yet.
pub type System { bands: List<u64>, fingerprints: List<u8> } where bands.size == fingerprints.size

pub spec fn System.size(self) -> Int { @bands.size }

// Whether each row is empty, or picks its own slot.
pub spec fn System.is_echelon(self) -> Bool {
  @bands.size % band_width == 0 and every row in 0..@bands.size {
    @bands[row] & 1 == 1 or (@bands[row] == 0 and @fingerprints[row] == 0)
  }
}

pub spec fn System.is_solved_by(self, words: [u64]) -> Bool {
  every row in 0..@bands.size { satisfies(words, row, @bands[row], @fingerprints[row]) }
}

pub fn System.new(blocks: BlockCount) -> System {
  size = blocks * band_width
  System { bands: List.filled(size, u64(0)), fingerprints: List.filled(size, u8(0)) }
}

// Eliminates `count` equations against the earlier ones. Returns false if they have no solution,
// and the system is then of no more use.
//
// One equation takes an unpredictable number of steps, each waiting for the last. So many take a
// step in turn. The order makes no difference to the solution.
pub inline fn System.add(edit self, count: Size, equation_at: fn(Size) -> Equation) -> Bool {
  // A tag has an equation's row above its fingerprint's byte.
  var bands = [u64(0); queue_size], tags = [u64(0); queue_size], queued: Size = 0, taken: Size = 0
  while queued > 0 or taken < count {
    arriving = min(queue_size - queued, count - taken)
    edit new_bands = bands[queued..queued + arriving]
    edit new_tags = tags[queued..queued + arriving]
    for i in 0..arriving {
      equation = equation_at(taken + i)
      new_bands[i] = equation.band
      new_tags[i] = (u64(equation.start) << 8) | u64(equation.fingerprint)
    }

    taken += arriving
    total = queued + arriving
    queued = @step(edit bands[..total], edit tags[..total]) else return false
  }

  true
}

// Each queued equation takes over its row. If the row had another, the xor of the two stays in the
// queue, and needs a later row. Swapping them every time avoids a branch that can't be predicted.
//
// Returns how many are left at the front of the queue, or none at a contradiction.
inline fn System.step(edit self, edit bands: [u64], edit tags: [u64]) -> Size? {
  require bands.size == tags.size

  var kept: Size = 0
  for i in 0..bands.size {
    (band, tag) = (bands[i], tags[i])
    row = Int(tag >> 8)
    displaced = replace(edit @bands[row], band)
    rest_tag = tag ^ u64(replace(edit @fingerprints[row], u8.wrap(tag)))
    rest = band ^ displaced

    // The other equations already decide this one, either the same way or the other.
    if rest == 0 {
      if u8.wrap(rest_tag) != 0 { return none }
      continue
    }

    skipped = rest.trailing_zeros()
    bands[kept] = rest >> skipped
    tags[kept] = rest_tag + (u64(skipped) << 8)
    kept += Int(displaced & 1)  // Every band picks its first slot, so this is 0 for an empty row.
  }

  kept
}

// Finds each slot's value by back substitution, and returns them as interleaved words (slots.stet).
// A slot that no equation decides gets 0.
pub simd fn System.solution(self) -> List<u64> {
  claim result.size == @size() / band_width * fingerprint_bits
  claim if @is_echelon() { @is_solved_by(result) }
  claim never panics
  claim terminates

  blocks = @bands.size / band_width
  var words = List.filled(blocks * fingerprint_bits, u64(0))

  // For each fingerprint bit, the 64 slots that were solved last, with the latest in bit 0.
  var windows = [u64(0); fingerprint_bits]
  for block in reverse 0..blocks {
    invariant every bit in 0..fingerprint_bits { windows[bit] == @window(block * band_width, bit) }
    invariant @is_substituted(words, block)

    for row in reverse block * band_width..(block + 1) * band_width {
      invariant every bit in 0..fingerprint_bits { windows[bit] == @window(row, bit) }

      band = @bands[row]
      fingerprint = u64(@fingerprints[row])
      for bit in 0..fingerprint_bits {
        later = windows[bit] <<% 1
        windows[bit] = later | (parity(later & band) ^ ((fingerprint >> bit) & 1))
      }
    }

    words.chunk(block, fingerprint_bits).copy_from(windows)
  }

  proof if @is_echelon() { substitution_solves(self, words) }
  words
}
