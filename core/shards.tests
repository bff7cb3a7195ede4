import ./plain

fn Shards.holds_just(self, tiles: [u32]) -> Bool {
  var found = List<u32>()
  for shard in 0..@count {
    keys = @keys_in(shard)
    if keys.any(key => shard_of(key, u32(@count)) != shard) { return false }
    found.extend(keys)
  }

  found.sorted() == Set.of(tiles.map(tile => key_of(tile))).keys().sorted()
}

test "each tile's key is in its own shard, once" (tiles: List<u32>) {
  expect Shards.of(tiles + tiles).holds_just(tiles)
}

test "there's a shard for every 8,192 different tiles" {
  (tile_count, shard_count) = each((0, 0), (1, 1), (8192, 1), (8193, 2))
  tiles = List.filled_by(tile_count, i => u32(i))
  shards = Shards.of(tiles + tiles)
  expect shards.count == shard_count
  expect shards.holds_just(tiles)
}

test "a shard has the plain version's keys, whether they were sorted or put in buckets" {
  count = each(max_sorted, max_sorted + 1, 40_000)
  tiles = List.filled_by(count, i => u32(i % 30_000).pow(2))
  shards = Shards.of(tiles)
  expect (shards.keys is :sorted(_)) == (count == max_sorted)
  expect List.filled_by(shards.count, i => shards.keys_in(i).sorted()) == plain.shards_of(tiles)
}

test "the keys on both sides of a shard's edge go to the right shards" {
  expect key_of(plain.tile_of(1)) == 1

  edges: List<u32> = [0, 0x5555_5555, 0x5555_5556, 0xaaaa_aaaa, 0xaaaa_aaab, 0xffff_ffff]
  tiles = edges.map(plain.tile_of) + List.filled_by(each(17_000, 24_000), i => u32(i))
  shards = Shards.of(tiles)
  expect shards.count == 3 and shards.holds_just(tiles)
}

test "a row or a column of the terrain spreads evenly" {
  stride = each(1, 32_768)
  shards = Shards.of(List.filled_by(24_000, i => u32(i * stride)))
  expect shards.count == 3
  for shard in 0..3 { expect 7900 <= shards.keys_in(shard).size <= 8100 }
}

test shard_of {
  0, 3           => 0
  0x5555_5555, 3 => 0
  0x5555_5556, 3 => 1
  0xffff_ffff, 3 => 2
}
