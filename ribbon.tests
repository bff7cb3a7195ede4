import crc
import random
import ./core/equation { key_of }
import ./core/plain
import ./core/shards { Shards }

fn scattered(count: Size, seed: Int) -> List<Tile> {
  var rng = random.new(seed)
  List.filled_by(count, _ => u32(rng.below(1_000_000_000)))
}

// Follows the description of the format, one slot at a time.
fn plain_may_be_hazard(saved: [u8], tile: Tile) -> Bool {
  shard_count = Int(saved.load_le32(8))
  if shard_count == 0 { return false }
  key = u32.wrap(u64(tile) * 0x9e37_79b1)
  entry = 12 + 8 * (Int(key) * shard_count / (1 << 32))
  first = Int(saved.load_le32(entry))
  end = Int(saved.load_le32(entry + 8))
  blocks = saved[16 + 8 * shard_count..]
  words = blocks[48 * first..48 * end].load_le64s(word => word)
  plain.satisfies(words, plain.equation_of(key, saved.load_le32(entry + 4), end - first))
}

test "every hazard is flagged, even if it's listed twice" (hazards: List<Tile>) {
  filter = Filter.build(hazards + hazards)
  expect hazards.all(tile => filter.may_be_hazard(tile))
}

test "the first and last tiles can be hazards" {
  filter = Filter.build([0, 0xffff_ffff])
  expect filter.may_be_hazard(0) and filter.may_be_hazard(0xffff_ffff)
}

test "a filter of no hazards flags nothing" {
  filter = Filter.build([])
  for tile in 0..1000 { expect not filter.may_be_hazard(u32(tile)) }
}

test "order and repeats make no difference to a filter" (seed: u8) {
  hazards = scattered(500, seed)
  var shuffled = hazards + hazards + hazards[..100], rng = random.new(seed)
  rng.shuffle(edit shuffled)
  expect Filter.build(shuffled).saved() == Filter.build(hazards).saved()
}

test "a filter takes under seven bits per hazard, and flags one or two safe tiles in a hundred" {
  // The hazards are scattered, in one solid run, or in one column. Each is an even number.
  hazards = match each(0..3) {
    0 => scattered(20_000, 1).map(tile => tile * 2)
    1 => List.filled_by(20_000, i => u32(2 * i))
    else => List.filled_by(20_000, i => u32(i * 32_768))
  }

  filter = Filter.build(hazards)
  expect hazards.all(tile => filter.may_be_hazard(tile))
  expect 6 * 20_000 < 8 * filter.saved().size < 7 * 20_000
  expect 200 <= hazards.count(tile => filter.may_be_hazard(tile + 1)) <= 400
}

test "hazards that all fall in one shard are flagged" {
  hazards = List.filled_by(30_000, i => u32(i)).filter(tile => key_of(tile) >= 0xaaaa_aaab)

  expect Shards.of(hazards).count == 2 and Shards.of(hazards).keys_in(0).is_empty()
  filter = Filter.build(hazards)
  expect hazards.all(tile => filter.may_be_hazard(tile))
}

// Under the first seed, their equations all start in the first 8 slots, so they can't be solved.
fn crowded_hazards() -> List<Tile> {
  List
    .filled_by(3000, i => u32(i))
    .filter(tile => plain.equation_of(key_of(tile), 0, 3).start < 8)[..100]
    .list()
}

test "a build that has to try again drops no hazard" {
  hazards = crowded_hazards()
  filter = Filter.build(hazards)
  expect layout.seed(filter.saved(), 0) == 1
  expect hazards.all(tile => filter.may_be_hazard(tile))
}

// One shard's worth of hazards. Under each seed below `seeds`, with the room that its attempt has,
// 80 of them start in the first 8 slots, and so share 71 slots.
fn stubborn_hazards(seeds: Int) -> List<Tile> {
  var hazards = List<Tile>(), tile = u32(0), blocks = 142
  for seed in 0..seeds {
    while hazards.size < 80 * (seed + 1) {
      if plain.equation_of(key_of(tile), u32(seed), blocks).start < 8 { hazards.push(tile) }
      tile += 1
    }

    if seed % 2 == 1 { blocks += blocks.ceil_div(32) }
  }

  hazards + List.filled_by(8192 - hazards.size, i => tile + u32(i))
}

test "hazards that defeat one seed after another still take roughly seven bits each" {
  hazards = stubborn_hazards(20)
  filter = Filter.build(hazards)
  expect hazards.all(tile => filter.may_be_hazard(tile))
  expect F64(8 * filter.saved().size) / F64(hazards.size) < 7.5
}

// This opponent doesn't know how a build picks its seeds or its room. It reads what worked from the
// filter, swaps 80 more of the hazards for ones that defeat it, and has the filter built again.
test "hazards that are chosen against each new filter still take roughly seven bits each" (
  seed: u32,
) {
  var rng = random.new(seed)
  count = rng.between(4000, 10_000)
  var by_shard = plain.shards_of(scattered(count, seed))
  shard = rng.below(by_shard.size)

  // The new keys come from the same shard's range, so it needs no more room than before.
  var key = by_shard[shard][0]
  for round in 0..12 {
    hazards = by_shard.flat_map(keys => keys.map(plain.tile_of))
    filter = Filter.build(hazards)
    expect filter.screen(hazards).all(flag => flag)
    expect F64(8 * filter.saved().size) / F64(hazards.size) < 7.5

    worked = layout.seed(filter.saved(), shard)
    blocks = layout.block_count(filter.saved(), shard)
    for edit swapped in by_shard[shard].chunk(round, 80) {
      while plain.equation_of(key, worked, blocks).start >= 8 { key += 1 }
      swapped = key
      key += 1
    }
  }
}

test "a build gives the same bytes as a plain version" (hazards: List<Tile>) {
  expect Filter.build(hazards).saved() == plain.build(hazards)
}

test "a build gives the same bytes as a plain version, with retries or several shards" {
  hazards = match each(0..5) {
    0 => crowded_hazards()
    1 => stubborn_hazards(each(2, 3, 20))
    2 => stubborn_hazards(20).flat_map(tile => [tile, tile, tile])  // These don't get sorted.
    3 => scattered(8192, 7)
    else => scattered(30_000, 8) + scattered(5000, 8)
  }

  expect Filter.build(hazards).saved() == plain.build(hazards)
}

test "queries agree with a plain version" {
  hazards = scattered(each(0, 1, 100, 9000), 2)
  filter = Filter.build(hazards)
  for tile in hazards.first_items(100) + scattered(400, 3) {
    expect filter.may_be_hazard(tile) == plain_may_be_hazard(filter.saved(), tile)
  }
}

test "screening agrees with single queries" (hazards: List<Tile>, others: List<Tile>) {
  filter = Filter.build(hazards)
  tiles = others + hazards
  expect filter.screen(tiles) == tiles.map(tile => filter.may_be_hazard(tile))
}

test "screening agrees with single queries, at the edges of a group or a part" {
  hazards = scattered(9000, 4)
  filter = Filter.build(hazards)
  mixed =
    List.filled_by(tiles_per_part + 9, i => if i % 3 == 0 { u32(i) } else { hazards[i % 9000] })
  for count in [0, 1, 7, 8, 9, 31, 32, 33, 40, 64, 127, 128, 129, 1000, mixed.size] {
    expect filter.screen(mixed[..count]) == mixed[..count].map(tile => filter.may_be_hazard(tile))
  }
}

// A filter that loads, though no build would make it. Its table and its slots are random.
fn forged(seed: Int) -> List<u8> {
  var rng = random.new(seed), bytes = copy "RHRF".bytes
  shard_count = rng.between(1, 20)
  bytes.put_le32(1)
  bytes.put_le32(u32(shard_count))

  var blocks = rng.below(3)
  for _ in 0..shard_count {
    bytes.put_le32(u32(blocks))
    bytes.put_le32(u32.wrap(rng.next()))
    blocks += rng.between(2, 5)
  }

  bytes.put_le32(u32(blocks))
  bytes.extend(rng.bytes(48 * blocks))
  bytes.put_le32(crc.crc32(0, bytes))
  bytes
}

test "queries and screening agree with a plain version, on any filter that loads" (seed: u32) {
  filter = Filter.load(forged(seed))
  var rng = random.new(seed)
  tiles = List.filled_by(150, _ => u32.wrap(rng.next()))
  expected = tiles.map(tile => plain_may_be_hazard(filter.saved(), tile))
  expect tiles.map(tile => filter.may_be_hazard(tile)) == expected
  expect filter.screen(tiles) == expected
}

test "exceptions aren't flagged, and change no other answer" (seed: u32) {
  // These are kept as a list, in plain pages or in scrambled ones.
  (count, stride) = each((20, 99_999_989), (60, 1500), (300, 500), (300, 4_999_999))
  tiles = List.filled_by(2 * count, i => u32(i * stride))
  excepted = tiles.filter(tile => tile / u32(stride) % 2 == 0)
  before = each(forged(seed), Filter.build(tiles[..count]).saved().list())
  filter = Filter.load(layout.with_exceptions(before, excepted))
  expected = tiles.map(tile => plain_may_be_hazard(before, tile) and not excepted.has(tile))
  expect tiles.map(tile => filter.may_be_hazard(tile)) == expected
  expect filter.screen(tiles) == expected
}

test "clearing agrees with a plain version" (seed: u32) {
  // The ground is at the start, across the edge of a page, or at the very end.
  base = each(0, 62_000, (1 << 32) - 6000)
  tiles = List.filled_by(6000, i => u32(base + i))
  var rng = random.new(seed)
  hazards = List.filled_by(rng.below(300), _ => tiles[rng.below(6000)])
  runs = List.filled_by(rng.below(8), _ => {
    Run { first: tiles[rng.below(6000)], last: tiles[rng.below(6000)] }
  })

  alone = Filter.load(plain.build(hazards))
  cleared = tiles.filter(tile => runs.any(run => run.first <= tile <= run.last))
  surveyed = Set.of(hazards)
  removed = Set.of(cleared.filter(tile => alone.may_be_hazard(tile) and not surveyed.has(tile)))
  expected = tiles.map(tile => alone.may_be_hazard(tile) and not removed.has(tile))

  built = Filter.build_cleared(hazards, runs)
  expect built.conflicts == cleared.filter(tile => surveyed.has(tile))
  expect built.filter.saved() == plain.without(alone.saved(), removed.keys())
  expect built.filter.saved().size <= alone.saved().size + 8 * removed.size + 64
  expect built.filter.screen(tiles) == expected
  expect tiles.map(tile => built.filter.may_be_hazard(tile)) == expected
}

test "scrambled exceptions agree with a plain version, with or without an extent" (seed: u32) {
  var rng = random.new(seed)
  tiles = Set.of(scattered(rng.between(1, 700), seed)).keys().sorted()
  saved = layout.with_exceptions(forged(seed), tiles)
  expect saved == plain.without(forged(seed), tiles)
  expect layout.with_extent(saved, Run { first: 5, last: 9 }, [])
    == plain.with_extent(saved, (5, 9), [])
}

test "a saved extent flags what's outside it and its runs, and changes no other answer" (
  seed: u32,
) {
  tiles = List.filled_by(600, i => u32(i))
  alone = each(forged(seed), Filter.build([]).saved().list(), Filter.build(tiles).saved().list())
  before = Filter.load(each(alone, layout.with_exceptions(alone, [5, 15, 200, 550])))
  runs = [Run { first: 10, last: 19 }]
  filter = Filter.load(layout.with_extent(before.saved(), Run { first: 100, last: 499 }, runs))
  expected = tiles.map(tile => before.may_be_hazard(tile) or tile is not 10..=19 | 100..=499)
  expect tiles.map(tile => filter.may_be_hazard(tile)) == expected
  expect filter.screen(tiles) == expected
}

test "a build with an extent agrees with a plain version" (seed: u32) {
  // The ground is at the start, across the edge of a page, or at the very end.
  base = each(0, 64_000, (1 << 32) - 3000)
  tiles = List.filled_by(3000, i => u32(base + i))
  var rng = random.new(seed)
  hazards = List.filled_by(rng.below(200), _ => tiles[rng.below(3000)])

  // With few places to end, the runs often touch each other, the extent, or the ground's edge.
  ends = tiles.filter(tile => (Int(tile) - base) % 300 is 0 | 299)
  runs = List.filled_by(rng.between(1, 8), _ => {
    Run { first: ends[rng.below(ends.size)], last: ends[rng.below(ends.size)] }
  })

  (extent, cleared_runs) = (runs[0], runs[1..])
  cleared = tiles.filter(tile => cleared_runs.any(run => run.first <= tile <= run.last))
  (surveyed, known) = (Set.of(hazards), Set.of(cleared))
  alone = Filter.load(plain.build(hazards))
  expected = tiles.map(tile => {
    if known.has(tile) { return surveyed.has(tile) }
    tile < extent.first or tile > extent.last or alone.may_be_hazard(tile)
  })

  built = Filter.build_cleared(hazards, cleared_runs, extent)
  expect built.conflicts == cleared.filter(tile => surveyed.has(tile))
  expect built.filter.screen(tiles) == expected
  expect tiles.map(tile => built.filter.may_be_hazard(tile)) == expected

  removed = cleared.filter(tile => alone.may_be_hazard(tile) and not surveyed.has(tile))
  bounds = (extent.first, extent.last)
  expect built.filter.saved()
    == plain.with_extent(plain.without(alone.saved(), removed), bounds, cleared, hazards)
  expect Filter.build(hazards, extent).saved() == plain.with_extent(alone.saved(), bounds, [])
}
