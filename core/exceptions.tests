fn expect_just(tiles: [u32], bytes: [u8], others: [u32]) {
  expect has_right_size(bytes) and is_in_order(bytes)
  members = Set.of(tiles)
  nearby = tiles.flat_map(tile => [tile, tile -% 1, tile +% 1, tile -% 65_536, tile +% 65_536])
  for tile in nearby + others {
    expect Index.of(bytes, 0).has(bytes, tile) == members.has(tile)
  }
}

test "the bytes have just the tiles that were encoded" (
  first: u32,
  more: List<u32>,
  others: List<u32>,
) {
  // The smaller range crowds them into a few pages.
  mask: u32 = each(0x3_ffff, 0xffff_ffff)
  var tiles = (more + [first]).map(tile => tile & mask).sorted()
  tiles.dedup()
  expect_just(tiles, encode(tiles), others)
  expect encode(tiles).size <= 8 + 4 * tiles.size
}

test "a page is searched whatever its size, between empty pages and at the end" {
  count = each(1, 31, 32, 33, 64, 65, 1000)
  page = List.filled_by(count, i => u32(65_535 - 3 * i)).reversed()
  tiles = List.filled_by(100, i => u32(i))
    + page.map(low => 2 * 65_536 + low)
    + page.map(low => 4 * 65_536 + low)

  bytes = encode(tiles)
  expect page_count(bytes) == 5

  // The first of these has the same low bits as the padding.
  expect_just(tiles, bytes, [4 * 65_536, 0xffff_ffff])
}

test "the last page can have the last tile" {
  tiles: List<u32> = [0, 0xffff_0000, 0xffff_ffff]
  expect_just(tiles, encode_pages(tiles, 65_536), [])
}

test "pages are only used once they're smaller than the list" {
  expect page_count(encode(List.filled_by(36, i => u32(i)))) == 0
  expect page_count(encode(List.filled_by(37, i => u32(i)))) == 1
}
