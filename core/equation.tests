test "a band picks its first slot, and ends inside the blocks" (
  key: u32,
  seed: u32,
  blocks: BlockCount,
) {
  equation = Equation.of(key, seed, blocks)
  expect equation.band & 1 == 1
  expect equation.start + band_width < blocks * band_width
  expect equation.fingerprint < 64
}

test "the hashing in parts gives the same equation" (key: u32, seed: u32, blocks: BlockCount) {
  hasher = Hasher.new(seed, blocks)
  state = hasher.state_of(key)
  expect Equation.of(key, seed, blocks) == Equation {
    start: hasher.start_of(placement_of(state)),
    band: band_of(state),
    fingerprint: u8(placement_of(state) % 64),
  }
}

test "a start is the same by halves" (placement: u64, blocks: BlockCount) {
  hasher = Hasher.new(0, blocks)
  expect hasher.start_by_halves(placement) == u64(hasher.start_of(placement))
}

test "a new seed gives a new equation" (key: u32, seed: u16) {
  expect Equation.of(key, seed, 100).band != Equation.of(key, u32(seed) + 1, 100).band
}

test "evenly spaced keys spread over every start and fingerprint" {
  stride = each(1, 1 << 8, 1 << 16)
  var starts = [0; 64], fingerprints = [0; 64]
  for i in 0..6400 {
    equation = Equation.of(u32(i * stride), 0, 2)
    starts[equation.start] += 1
    fingerprints[equation.fingerprint] += 1
  }

  // Each count is 100 on average, with a standard deviation of 10.
  expect starts.all(count => 60 <= count <= 140)
  expect fingerprints.all(count => 60 <= count <= 140)
}

test parity {
  0                     => 0
  0b1011                => 1
  0x8000_0000_0000_0001 => 0
}
