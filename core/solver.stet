// Solves the equations of a set of keys, trying again until it has a solution for all of them.

import sha256
import ./equation { BlockCount, Hasher, band_width, fingerprint_bits, min_blocks }
import ./slots
import ./system { System }

// With this many more slots than keys, about 1 attempt in 500 fails for 8,192 keys. Less room would
// save little memory, and make elimination slower.
const spare_percent = 10

// The seeds of this many attempts are just 0, 1, 2 and 3. Ordinary hazards need no more, so they
// don't pay for a digest, and their filters are the same as in the first release.
const numbered_seeds = 4

pub data Solution { retries: u32, seed: u32, blocks: BlockCount, words: List<u64> }
  where words.size == blocks * fingerprint_bits

pub spec fn Solution.hasher(self) -> Hasher { Hasher.new(@seed, @blocks) }

// Every attempt that the format has room for was made, and none had a solution.
//
// No proof can rule this out, since a hash could be unlucky every time. But the last attempts have
// about 2^38 slots for at most 2^32 keys, and would need over 2 TB of memory.
pub type OutOfRoom { keys: List<u32>, first_blocks: BlockCount, attempts: u32 }
  claim have_no_solution(@keys, @first_blocks, @attempts)
  claim blocks_at(@first_blocks, @attempts) >= 1 << 32

pub fn OutOfRoom.give_up(self) -> never {
  panic("{@attempts} attempts from {@first_blocks} blocks up couldn't solve {@keys.size} keys")
}

// Returns how many blocks to try first. The extra one is there since no band starts in the last.
pub fn blocks_for(key_count: Size) -> BlockCount {
  require key_count <= 1 << 32
  claim never panics

  max((key_count * (100 + spare_percent)).ceil_div(100 * band_width) + 1, min_blocks)
}

// Each attempt draws a new seed, which is enough after bad luck. Every second one also has more
// room, which is what helps when there are too many keys for any seed.
pub fn solve(keys: [u32], first_blocks: BlockCount) -> Solution fails OutOfRoom {
  claim if succeeds { covers(result.words, keys, result.hasher()) }

  // It's the first attempt that has a solution, so no room is wasted.
  claim if succeeds { result.blocks == blocks_at(first_blocks, result.retries) }
  claim if succeeds { have_no_solution(keys, first_blocks, result.retries) }

  // A retry never just repeats the attempt before it.
  claim before attempt(_, next_seed, next_blocks) {
    if last attempt(_, last_seed, last_blocks) returned _ {
      next_seed != last_seed or next_blocks > last_blocks
    }
  }

  claim never panics
  claim terminates

  var retries = u32(0), blocks: BlockCount = first_blocks
  loop {
    // No attempt so far had a solution.
    invariant blocks == blocks_at(first_blocks, retries),
      have_no_solution(keys, first_blocks, retries)

    invariant if last attempt(_, last_seed, last_blocks) returned _ {
      retries > 0
        and last_seed == seed_for(keys, retries - 1)
        and last_blocks == blocks_at(first_blocks, retries - 1)
    }

    // The room runs out before the count can overflow.
    invariant blocks >= retries / 2 + 2, blocks >= 4 * (Int(retries) / 2 - 100)
    decreases u32.max_value() - retries

    seed = seed_for(keys, retries)
    if attempt(keys, seed, blocks) is some(words) {
      return Solution { retries, seed, blocks, words }
    }

    retries += 1
    if retries % 2 == 0 {
      blocks = BlockCount.of(blocks + blocks.ceil_div(32))
        else fail OutOfRoom { keys, first_blocks, attempts: retries }
    }
  }
}

// About 70 well-chosen keys defeat a seed that's known in advance, so one list could defeat
// hundreds, while the room compounds. The later seeds therefore come from a digest of all the keys,
// and adding keys to defeat one changes it. Unlike splitmix, SHA-256 can't be run backward.
fn seed_for(keys: [u32], retries: u32) -> u32 {
  claim never panics
  claim terminates

  if retries < numbered_seeds { return retries }

  // An odd retry has the same room as the attempt before it, so it mustn't have the same seed.
  digest = digest_of(keys, retries)
  if retries % 2 == 1 and digest == digest_of(keys, retries - 1) { digest +% 1 } else { digest }
}

fn digest_of(keys: [u32], retries: u32) -> u32 {
  claim never panics
  claim terminates

  // The keys are sorted, since their order mustn't change the filter.
  var hash = sha256.Sha256.new()
  hash.add(retries.le_bytes())
  for key in keys.sorted() { hash.add(key.le_bytes()) }
  hash.digest().load_le32(0)
}

// How many blocks there are after this many retries.
pub spec fn blocks_at(first_blocks: BlockCount, retries: Int) -> Int {
  claim result >= first_blocks

  if retries <= 0 { return first_blocks }
  before = blocks_at(first_blocks, retries - 1)
  if retries % 2 == 0 { before + before.ceil_div(32) } else { before }
}

// Whether no slots at all could have solved any of the first few attempts.
pub spec fn have_no_solution(keys: [u32], first_blocks: BlockCount, attempts: u32) -> Bool {
  every retries in 0..Int(attempts) {
    blocks = blocks_at(first_blocks, retries)
    blocks < 1 << 32 and is_unsolvable(keys, Hasher.new(seed_for(keys, u32(retries)), blocks))
  }
}

// Whether these slots solve every key's equation.
pub spec fn covers(words: [u64], keys: [u32], hasher: Hasher) -> Bool {
  every key in keys { slots.solves(words, hasher.equation(key)) }
}

spec fn is_unsolvable(keys: [u32], hasher: Hasher) -> Bool {
  opaque

  every words: List<u64> { not covers(words, keys, hasher) }
}

simd fn attempt(keys: [u32], seed: u32, blocks: BlockCount) -> List<u64>? {
  claim match result {
    some(words) =>
      words.size == blocks * fingerprint_bits and covers(words, keys, Hasher.new(seed, blocks))
    none => is_unsolvable(keys, Hasher.new(seed, blocks))
  }

  claim never panics
  claim terminates

  var system = System.new(blocks)
  hasher = Hasher.new(seed, blocks)
  if not system.add(keys.size, i => hasher.equation(keys[i])) { return none }
  system.solution()
}
