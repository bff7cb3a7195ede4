// A system of equations, kept in echelon form as they arrive, and its solution.

import ./equation { BlockCount, Equation, band_width, fingerprint_bits, parity }
import ./slots { fits, satisfies, solves }

part proofs/elimination, proofs/substitution

// How many equations are being eliminated at once.
const queue_size = 256

// Row i is the one equation whose band starts at slot i. A band of 0 means that there's none yet.
pub type System { bands: List<u64>, fingerprints: List<u8> } where bands.size == fingerprints.size
  claim @bands.size % band_width == 0, @bands.size < 1 << 38
  claim every row in 0..@bands.size {
    (@bands[row] == 0 and @fingerprints[row] == 0)
      or fits(row, @bands[row], @fingerprints[row], @bands.size)
  }

pub spec fn System.size(self) -> Int { @bands.size }

pub spec fn System.is_solved_by(self, words: [u64]) -> Bool {
  every row in 0..@bands.size { satisfies(words, row, @bands[row], @fingerprints[row]) }
}

pub fn System.new(blocks: BlockCount) -> System {
  claim result.size() == blocks * band_width
  claim every words: List<u64> { result.is_solved_by(words) }

  size = blocks * band_width
  System { bands: List.filled(size, u64(0)), fingerprints: List.filled(size, u8(0)) }
}

// Eliminates `count` equations against the earlier ones. Returns false if they have no solution,
// and the system is then of no more use.
//
// One equation takes an unpredictable number of steps, each waiting for the last. So many take a
// step in turn. The order makes no difference to the solution.
pub inline fn System.add(edit self, count: Size, equation_at: pure fn(Size) -> Equation) -> Bool {
  proved require every i in 0..count {
    fits(equation_at(i).start, equation_at(i).band, equation_at(i).fingerprint, @size())
  }

  claim @size() == old @size()

  // The system gains just these equations, so it loses none and makes none up.
  claim every words: List<u64> {
    (result and @is_solved_by(words))
      == ((old self).is_solved_by(words) and every i in 0..count { solves(words, equation_at(i)) })
  }

  var bands = [u64(0); queue_size], tags = [u64(0); queue_size], queued: Size = 0, taken: Size = 0
  spec var lowest_row = 0
  while queued > 0 or taken < count {
    invariant queued <= queue_size, taken <= count, @size() == old @size()
    invariant 0 <= lowest_row <= @size(), are_waiting(bands, tags, queued, lowest_row, @size())
    invariant every words: List<u64> {
      (@is_solved_by(words) and are_solved(bands, tags, queued, words))
        == ((old self).is_solved_by(words)
          and every i in 0..taken { solves(words, equation_at(i)) })
    }

    decreases (count - taken, @size() - lowest_row)

    arriving = min(queue_size - queued, count - taken)
    spec (old_bands, old_tags) = (bands, tags)
    edit new_bands = bands[queued..queued + arriving]
    edit new_tags = tags[queued..queued + arriving]
    for i in 0..arriving {
      invariant every j in 0..i {
        new_bands[j] == equation_at(taken + j).band
          and new_tags[j] == tag_of(equation_at(taken + j))
      }

      equation = equation_at(taken + i)
      new_bands[i] = equation.band
      new_tags[i] = tag_of(equation)
    }

    prove every j in 0..queued { bands[j] == old_bands[j] and tags[j] == old_tags[j] }
    prove every j in queued..queued + arriving {
      bands[j] == equation_at(taken + j - queued).band
        and tags[j] == tag_of(equation_at(taken + j - queued))
    }

    prove every i in taken..taken + arriving {
      bands[i - taken + queued] == equation_at(i).band
        and tags[i - taken + queued] == tag_of(equation_at(i))
    }

    prove every words: List<u64> {
      are_solved(bands, tags, queued + arriving, words)
        == (are_solved(old_bands, old_tags, queued, words)
          and every i in taken..taken + arriving { solves(words, equation_at(i)) })
    }

    spec lowest_row = if arriving > 0 { 0 } else { lowest_row }
    taken += arriving
    total = queued + arriving
    prove are_waiting(bands[..total], tags[..total], total, lowest_row, @size())
    prove every words: List<u64> {
      (@is_solved_by(words) and are_solved(bands[..total], tags[..total], total, words))
        == ((old self).is_solved_by(words)
          and every i in 0..taken { solves(words, equation_at(i)) })
    }

    prove lowest_row <= row_of(tags[0]) < @size()
    queued =
      @step(edit bands[..total], edit tags[..total], proof_only(lowest_row)) else return false
    prove every words: List<u64> {
      are_solved(bands[..total], tags[..total], queued, words)
        == are_solved(bands, tags, queued, words)
    }

    spec lowest_row += 1
  }

  true
}

// A tag has an equation's row above its fingerprint's byte.
inline fn tag_of(equation: Equation) -> u64 {
  proved require equation.start < 1 << 38
  claim row_of(result) == equation.start, u8.wrap(result) == equation.fingerprint
  claim never panics

  (u64(equation.start) << 8) | u64(equation.fingerprint)
}

inline fn row_of(tag: u64) -> Int { Int(tag >> 8) }

// Each queued equation takes over its row. If the row had another, the xor of the two stays in the
// queue, and needs a later row. Swapping them every time avoids a branch that can't be predicted.
//
// Returns how many are left at the front of the queue, or none at a contradiction.
inline fn System.step(
  edit self,
  edit bands: [u64],
  edit tags: [u64],
  lowest_row: ProofOnly<Int>,
) -> Size? {
  require bands.size == tags.size
  proved require are_waiting(bands, tags, bands.size, lowest_row, @size())
  claim @size() == old @size()
  claim if result is some(kept) { are_waiting(bands, tags, kept, lowest_row + 1, @size()) }
  claim every words: List<u64> {
    (result is some(kept) and @is_solved_by(words) and are_solved(bands, tags, kept, words))
      == ((old self).is_solved_by(words) and are_solved(old bands, old tags, bands.size, words))
  }

  claim never panics
  claim terminates

  var kept: Size = 0
  for i in 0..bands.size {
    invariant kept <= i, @size() == old @size()
    invariant every j in i..bands.size { bands[j] == (old bands)[j] and tags[j] == (old tags)[j] }

    // Whatever stays in the queue needs a later row, which is why elimination ends.
    invariant are_waiting(bands, tags, kept, lowest_row + 1, @size())
    invariant every words: List<u64> {
      (@is_solved_by(words) and are_solved(bands, tags, kept, words))
        == ((old self).is_solved_by(words) and are_solved(old bands, old tags, i, words))
    }

    spec (before, old_kept) = (self, kept)
    (band, tag) = (bands[i], tags[i])
    row = row_of(tag)
    prove is_waiting(band, tag, lowest_row, @size())
    displaced = replace(edit @bands[row], band)
    rest_tag = tag ^ u64(replace(edit @fingerprints[row], u8.wrap(tag)))
    rest = band ^ displaced
    prove row_of(rest_tag) == row, u8.wrap(rest_tag) == u8.wrap(tag) ^ before.fingerprints[row]
    prove every words: List<u64> {
      (@is_solved_by(words) and (displaced == 0 or satisfies(words, row, rest, u8.wrap(rest_tag))))
        == (before.is_solved_by(words) and is_solved(band, tag, words))
    } by {
      exchange_keeps_solutions(before, self, row, words)
    }

    // The other equations already decide this one, either the same way or the other.
    if rest == 0 {
      prove every words: List<u64> {
        satisfies(words, row, rest, u8.wrap(rest_tag)) == (u8.wrap(rest_tag) == 0)
      } by {
        slots.empty_band(words, row, u8.wrap(rest_tag))
      }

      if u8.wrap(rest_tag) != 0 { return none }
      continue
    }

    skipped = rest.trailing_zeros()
    bands[kept] = rest >> skipped
    tags[kept] = rest_tag + (u64(skipped) << 8)
    kept += Int(displaced & 1)  // Every band picks its first slot, so this is 0 for an empty row.
    proof if displaced != 0 {
      rest_is_waiting(band, displaced, rest_tag, @size())
      prove every words: List<u64> {
        is_solved(bands[old_kept], tags[old_kept], words)
          == satisfies(words, row, rest, u8.wrap(rest_tag))
      } by {
        rest_has_same_solutions(rest, rest_tag, words)
      }
    }
  }

  kept
}

// Finds each slot's value by back substitution, and returns them as interleaved words (slots.stet).
// A slot that no equation decides gets 0.
pub simd fn System.solution(self) -> List<u64> {
  claim result.size == @size() / band_width * fingerprint_bits
  claim @is_solved_by(result)
  claim never panics
  claim terminates

  blocks = @bands.size / band_width
  var words = List.filled(blocks * fingerprint_bits, u64(0))

  // For each fingerprint bit, the 64 slots that were solved last, with the latest in bit 0.
  var windows = [u64(0); fingerprint_bits]
  for block in reverse 0..blocks {
    // The blocks that are done hold their final values.
    invariant @is_substituted(words, block)

    for row in reverse block * band_width..(block + 1) * band_width {
      invariant every bit in 0..fingerprint_bits { windows[bit] == @window(row, bit) }

      band = @bands[row]
      fingerprint = u64(@fingerprints[row])
      for bit in 0..fingerprint_bits {
        later = windows[bit] <<% 1
        windows[bit] = later | (parity(later & band) ^ ((fingerprint >> bit) & 1))
      }
    }

    words.chunk(block, fingerprint_bits).copy_from(windows)
  }

  proof substitution_solves(self, words)
  words
}
