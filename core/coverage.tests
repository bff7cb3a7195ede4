import random

test "the bytes cover just the extent and the runs" (extent_ends: (u8, u8), ends: List<u8>) {
  // The ground is among the first 256 tiles, or the last.
  base: u32 = each(0, 0xffff_ff00)
  extent = Run { first: base + extent_ends.0, last: base + extent_ends.1 }
  sorted = Set.of(ends).keys().sorted()
  runs = sorted.chunks(2).map(pair => {
    Run { first: base + pair[0], last: base + pair[pair.size - 1] }
  })

  bytes = encode(extent, runs)
  expect size_at_start(bytes + [9]) == bytes.size and is_in_order(bytes)

  tiles = List.filled_by(256, i => base + u32(i)) + [0, 0xffff_ffff]
  seen = tiles.map(tile => (runs + [extent]).any(run => run.first <= tile <= run.last))
  index = Index.of(bytes, 0)
  expect tiles.map(tile => index.has(bytes, tile)) == seen

  var flags = tiles.map(tile => tile % 3 == 0)
  index.flag_unseen(bytes, tiles, edit flags)
  for i, tile in tiles { expect flags[i] == (tile % 3 == 0 or not seen[i]) }
}

test "a search finds each run, however many there are" {
  count = each(0..20)
  runs = List.filled_by(count, i => Run { first: u32(2 * i + 1), last: u32(2 * i + 1) })
  bytes = encode(no_tiles, runs)
  for tile in 0..50 {
    expect Index.of(bytes, 0).has(bytes, u32(tile)) == (tile % 2 == 1 and tile < 2 * count)
  }
}

test "bytes that are cut short are too few for the size that they give" {
  bytes = encode(Run { first: 10, last: 20 }, [Run { first: 30, last: 40 }])
  for size in 0..bytes.size { expect size_at_start(bytes[..size]) > size }
}

test "a search finds each run, whether they're spread out or crowded into a few pages" (seed: u32) {
  var rng = random.new(seed), ends = Set<u32>()
  for _ in 0..rng.between(1, 4) {
    spread = 1 << rng.between(4, 32)
    base = rng.below((1 << 32) - spread + 1)
    for _ in 0..rng.below(60) { ends.add(u32(base + rng.below(spread))) }
  }

  sorted = ends.keys().sorted()
  runs = sorted.chunks(2).map(pair => Run { first: pair[0], last: pair[pair.size - 1] })
  bytes = encode(no_tiles, runs)
  index = Index.of(bytes, 0)
  expect 4 * index.pages.starts.size <= 2 * runs.size + 2

  tiles = sorted.flat_map(end => [end -% 1, end, end +% 1]) + [0, 0xffff_ffff]
  seen = tiles.map(tile => runs.any(run => run.first <= tile <= run.last))
  expect tiles.map(tile => index.has(bytes, tile)) == seen

  var flags = List.filled(tiles.size, false)
  index.flag_unseen(bytes, tiles, edit flags)
  expect flags.map(flag => not flag) == seen
}
