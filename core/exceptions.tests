import random
import ./plain

fn expect_just(tiles: [u32], bytes: [u8], others: [u32]) {
  expect has_right_size(bytes) and is_in_order(bytes)
  members = Set.of(tiles)
  nearby = tiles.flat_map(tile => [tile, tile -% 1, tile +% 1, tile -% 65_536, tile +% 65_536])
  for tile in nearby + others {
    expect Index.of(bytes, 0).has(bytes, tile) == members.has(tile)
  }
}

test "the bytes have just the tiles that were encoded" (
  first: u32,
  more: List<u32>,
  others: List<u32>,
) {
  // The smaller range crowds them into a few pages.
  mask: u32 = each(0x3_ffff, 0xffff_ffff)
  var tiles = (more + [first]).map(tile => tile & mask).sorted()
  tiles.dedup()
  expect_just(tiles, encode(tiles), others)
  expect encode(tiles).size <= 8 + 4 * tiles.size
}

test "a page is searched whatever its size, between empty pages and at the end" {
  count = each(1, 31, 32, 33, 64, 65, 1000)
  page = List.filled_by(count, i => u32(65_535 - 3 * i)).reversed()
  tiles = List.filled_by(100, i => u32(i))
    + page.map(low => 2 * 65_536 + low)
    + page.map(low => 4 * 65_536 + low)

  bytes = encode_pages(tiles, 5, 0)

  // The first of these has the same low bits as the padding.
  expect_just(tiles, bytes, [4 * 65_536, 0xffff_ffff])
}

test "the last page can have the last tile" {
  tiles: List<u32> = [0, 0xffff_0000, 0xffff_ffff]
  expect_just(tiles, encode_pages(tiles, 65_536, 0), [])
}

test "a list is searched whatever its size, since earlier releases saved long ones" {
  count = each(0, 1, 2, longest_scan - 1, longest_scan, longest_scan + 1, 1000)
  tiles = List.filled_by(count, i => u32(5 + i * 4_000_000))
  expect_just(tiles, encode_list(tiles), [0, 0xffff_ffff])
}

test "pages are only used once they're smaller than the list" {
  expect form_of(encode(List.filled_by(36, i => u32(i)))) is :list
  expect page_count(encode(List.filled_by(37, i => u32(i)))) == 1
}

test "scrambled pages have just the tiles that were encoded" (first: u32, more: List<u32>) {
  tiles = Set.of(more + [first]).keys().sorted()
  expect_just(tiles, encode_scrambled(tiles, each(1, 3, 8, 13, 16)), [])
}

// Returns the tile that has this scrambled code, by undoing each step of `scrambled`.
fn unscrambled(code: u32) -> u32 { plain.tile_of(plain.tile_of(code).rotate_left(16)) }

test "tiles whose codes share a page and their low bits are told apart by their middle bits" {
  count = each(2, 32, 33, 500)
  codes = List.filled_by(2 * count, i => u32(i * 65_536 + 7))
  expect codes.all(code => scrambled(unscrambled(code)) == code)

  tiles = codes.filter(code => code / 65_536 % 2 == 1).map(unscrambled).sorted()
  expect_just(tiles, encode_scrambled(tiles, 12), codes.map(unscrambled))
}

// About one tile in 64 of a corridor, whose shape and numbering are drawn. It may be one long run.
fn false_alarms(seed: u32) -> List<u32> {
  var rng = random.new(seed), tiles = List<u32>()
  width = rng.between(1, 1 << rng.between(1, 12))
  rows = max(rng.below(1 << rng.between(6, 19)) / width, 1)
  stride = width + rng.below(min(1 << rng.below(24), (1 << 32) / rows - width))
  base = rng.below((1 << 32) - rows * stride + 1) >> rng.below(32)
  var at = rng.below(min(64, rows * width))
  while at < rows * width {
    tiles.push(u32(base + at / width * stride + at % width))
    at += rng.between(1, 127)
  }

  tiles
}

// A clock would be too noisy here, so this counts how many tiles a query has to search among.
test "a query searches only a few of a corridor's false alarms, wherever they lie" (seed: u32) {
  tiles = Set.of(false_alarms(seed) + each([], [0xffff_ffff])).keys().sorted()
  bytes = encode(tiles)
  expect is_paged(bytes) or tiles.size <= longest_scan

  sizes =
    List.filled_by(page_count(bytes), page => page_start(bytes, page + 1) - page_start(bytes, page))
  expect sizes.filter(size => size > window).sum() <= 4 * window + tiles.size / 20
}
