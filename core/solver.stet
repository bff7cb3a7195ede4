// Solves the equations of a set of keys, trying again until it has a solution for all of them.

import ./equation { BlockCount, Hasher, band_width, fingerprint_bits, min_blocks }
import ./slots
import ./system { System }

// With this many more slots than keys, about 1 attempt in 500 fails for 8,192 keys. Less room would
// save little memory, and make elimination slower.
const spare_percent = 10

pub data Solution { seed: u32, blocks: BlockCount, words: List<u64> }
  where words.size == blocks * fingerprint_bits

pub spec fn Solution.hasher(self) -> Hasher { Hasher.new(@seed, @blocks) }

// Every attempt that the format has room for was made, and none had a solution.
//
// No proof can rule this out, since a hash could be unlucky every time. But the last attempts have
// about 2^38 slots for at most 2^32 keys, and would need over 2 TB of memory.
pub type OutOfRoom { keys: List<u32>, first_blocks: BlockCount, attempts: u32 }
  claim have_no_solution(@keys, @first_blocks, @attempts)
  claim blocks_at(@first_blocks, @attempts) >= 1 << 32

pub fn OutOfRoom.give_up(self) -> never {
  panic("{@attempts} attempts from {@first_blocks} blocks up couldn't solve {@keys.size} keys")
}

// Returns how many blocks to try first. The extra one is there since no band starts in the last.
pub fn blocks_for(key_count: Size) -> BlockCount {
  require key_count <= 1 << 32
  claim never panics

  max((key_count * (100 + spare_percent)).ceil_div(100 * band_width) + 1, min_blocks)
}

// Each attempt has a new seed, which is enough after bad luck. Every second one also has more room,
// which is what helps when there are too many keys for any seed.
pub fn solve(keys: [u32], first_blocks: BlockCount) -> Solution fails OutOfRoom {
  claim if succeeds { covers(result.words, keys, result.hasher()) }

  // It's the first attempt that has a solution, so no room is wasted.
  claim if succeeds { result.blocks == blocks_at(first_blocks, result.seed) }
  claim if succeeds { have_no_solution(keys, first_blocks, result.seed) }
  claim never panics
  claim terminates

  var seed = u32(0), blocks: BlockCount = first_blocks
  loop {
    // No attempt so far had a solution.
    invariant blocks == blocks_at(first_blocks, seed), have_no_solution(keys, first_blocks, seed)

    // The room runs out before the seeds do.
    invariant blocks >= seed / 2 + 2, blocks >= 4 * (Int(seed) / 2 - 100)
    decreases u32.max_value() - seed

    if attempt(keys, seed, blocks) is some(words) { return Solution { seed, blocks, words } }
    seed += 1
    if seed % 2 == 0 {
      blocks = BlockCount.of(blocks + blocks.ceil_div(32))
        else fail OutOfRoom { keys, first_blocks, attempts: seed }
    }
  }
}

// How many blocks the attempt with this seed has.
pub spec fn blocks_at(first_blocks: BlockCount, seed: Int) -> Int {
  claim result >= first_blocks

  if seed <= 0 { return first_blocks }
  before = blocks_at(first_blocks, seed - 1)
  if seed % 2 == 0 { before + before.ceil_div(32) } else { before }
}

// Whether no slots at all could have solved any of the first few attempts.
pub spec fn have_no_solution(keys: [u32], first_blocks: BlockCount, attempts: u32) -> Bool {
  every seed in 0..Int(attempts) {
    blocks = blocks_at(first_blocks, seed)
    blocks < 1 << 32 and is_unsolvable(keys, Hasher.new(u32(seed), blocks))
  }
}

// Whether these slots solve every key's equation.
pub spec fn covers(words: [u64], keys: [u32], hasher: Hasher) -> Bool {
  every key in keys { slots.solves(words, hasher.equation(key)) }
}

spec fn is_unsolvable(keys: [u32], hasher: Hasher) -> Bool {
  opaque

  every words: List<u64> { not covers(words, keys, hasher) }
}

simd fn attempt(keys: [u32], seed: u32, blocks: BlockCount) -> List<u64>? {
  claim match result {
    some(words) =>
      words.size == blocks * fingerprint_bits and covers(words, keys, Hasher.new(seed, blocks))
    none => is_unsolvable(keys, Hasher.new(seed, blocks))
  }

  claim never panics
  claim terminates

  var system = System.new(blocks)
  hasher = Hasher.new(seed, blocks)
  if not system.add(keys.size, i => hasher.equation(keys[i])) { return none }
  system.solution()
}
