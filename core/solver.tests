import ./plain

fn Solution.covers(self, keys: [u32]) -> Bool {
  @words.size == @blocks * 6
    and keys.all(key => plain.satisfies(@words, plain.equation_of(key, @seed, @blocks)))
}

test blocks_for {
  0    => 2
  58   => 2
  59   => 3
  8192 => 142
}

test "the solution covers every key" (keys: List<u32>) {
  expect solve(keys, blocks_for(keys.size)).covers(keys)
}

test "repeated keys need no second attempt" {
  keys = List.filled_by(1000, i => u32(i % 10))
  solution = solve(keys, 2)
  expect solution.seed == 0 and solution.blocks == 2
  expect solution.covers(keys)
}

test "keys that crowd one spot under the first seed get a new seed, and no more room" {
  // The first 100 of these can only use 71 slots.
  crowded = List.filled_by(3000, i => u32(i)).filter(key => plain.equation_of(key, 0, 3).start < 8)
  keys = crowded[..100]
  solution = solve(keys, 3)
  expect solution.seed == 1 and solution.blocks == 3
  expect solution.covers(keys)
}

test "too many keys for any seed get more room, and not much more than they need" {
  keys = List.filled_by(1000, i => u32(i))
  solution = solve(keys, 2)
  expect 16 <= solution.blocks <= blocks_for(1000)
  expect solution.covers(keys)
}

test "a retry with no more room has a different seed, even if its digest is the same" {
  keys: List<u32> = [8_855_451]  // A search found this one.
  expect digest_of(keys, 11) == digest_of(keys, 10)
  expect seed_for(keys, 10) == digest_of(keys, 10)
  expect seed_for(keys, 11) == seed_for(keys, 10) + 1
}
