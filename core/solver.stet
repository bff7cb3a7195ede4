// Solves the equations of a set of keys, trying again until it has a solution for all of them.

import ./equation { BlockCount, Hasher, band_width, fingerprint_bits, min_blocks }
import ./slots
import ./system { System }

// With this many more slots than keys, about 1 attempt in 500 fails for 8,192 keys. Less room would
// save little memory, and make elimination slower.
const spare_percent = 10

pub data Solution { seed: u32, blocks: BlockCount, words: List<u64> }

// Returns how many blocks to try first. The extra one is there since no band starts in the last.
pub fn blocks_for(key_count: Size) -> BlockCount {
  max((key_count * (100 + spare_percent)).ceil_div(100 * band_width) + 1, min_blocks)
}

// Each attempt has a new seed, which is enough after bad luck. Every second one also has more room,
// which is what helps when there are too many keys for any seed.
pub fn solve(keys: [u32], first_blocks: BlockCount) -> Solution {
  var seed = u32(0), blocks: BlockCount = first_blocks
  loop {
    if attempt(keys, seed, blocks) is some(words) { return Solution { seed, blocks, words } }
    seed += 1
    if seed % 2 == 0 { blocks += blocks.ceil_div(32) }
  }
}

// Whether these slots solve every key's equation.
pub spec fn covers(words: [u64], keys: [u32], hasher: Hasher) -> Bool {
  every key in keys { slots.solves(words, hasher.equation(key)) }
}

pub spec fn is_unsolvable(keys: [u32], hasher: Hasher) -> Bool {
  every words: List<u64> { not covers(words, keys, hasher) }
}

simd fn attempt(keys: [u32], seed: u32, blocks: BlockCount) -> List<u64>? {
  claim match result {
    some(words) =>
      words.size == blocks * fingerprint_bits and covers(words, keys, Hasher.new(seed, blocks))
    none => is_unsolvable(keys, Hasher.new(seed, blocks))
  }

  claim never panics
  claim terminates

  var system = System.new(blocks)
  hasher = Hasher.new(seed, blocks)
  if not system.add(keys.size, i => hasher.equation(keys[i])) { return none }
  system.solution()
}
