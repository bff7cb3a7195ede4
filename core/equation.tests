import ./plain

test "a band picks its first slot, and ends inside the blocks" (
  key: u32,
  seed: u32,
  blocks: BlockCount,
) {
  equation = Hasher.new(seed, blocks).equation(key)
  expect equation.band & 1 == 1
  expect equation.start + band_width < blocks * band_width
  expect equation.fingerprint < 64
}

test "the hashing agrees with a plain version" (key: u32, seed: u32, blocks: BlockCount) {
  expect Hasher.new(seed, blocks).equation(key) == plain.equation_of(key, seed, blocks)
}

test "a start is the same by halves" (placement: u64, blocks: BlockCount) {
  hasher = Hasher.new(0, blocks)
  expect hasher.start_by_halves(placement) == u64(hasher.start_of(placement))
}

test "a new seed gives a new equation" (key: u32, seed: u16) {
  (first, second) = (Hasher.new(seed, 100), Hasher.new(u32(seed) + 1, 100))
  expect first.equation(key).band != second.equation(key).band
}

test "evenly spaced keys spread over every start and fingerprint" {
  stride = each(1, 1 << 8, 1 << 16)
  var starts = [0; 64], fingerprints = [0; 64]
  for i in 0..6400 {
    equation = Hasher.new(0, 2).equation(u32(i * stride))
    starts[equation.start] += 1
    fingerprints[equation.fingerprint] += 1
  }

  // Each count is 100 on average, with a standard deviation of 10.
  expect starts.all(count => 60 <= count <= 140)
  expect fingerprints.all(count => 60 <= count <= 140)
}

test parity {
  0                     => 0
  0b1011                => 1
  0x8000_0000_0000_0001 => 0
}
