// A set of tiles, as bytes that a query can search where they are. A filter keeps the false alarms
// that were removed from it this way. Numbers are little-endian, and the tiles are in ascending
// order.
//
//   4 bytes            the number of tiles
//   4 bytes            the number of pages
//
// With no pages, that's followed by a plain list:
//
//   4 bytes per tile   its number
//
// Otherwise the tiles that have the same high 16 bits share a page:
//
//   4 bytes per page   how many tiles come before it
//   4 bytes            the number of tiles, which is where the last page ends
//   2 bytes per tile   its low 16 bits
//   64 bytes           padding, so that a query can always read a whole window

import masks

const header_size = 8
const page_size = 1 << 16

// How many of a page's tiles a query compares at once.
const window = 32

// Uses pages if that takes fewer bytes than the list.
pub fn encode(tiles: [u32]) -> List<u8> {
  require 0 < tiles.size < 1 << 32

  pages = Int(tiles[tiles.size - 1]) / page_size + 1
  if size_for(tiles.size, pages) < size_for(tiles.size, 0) {
    encode_pages(tiles, pages)
  } else {
    encode_list(tiles)
  }
}

fn encode_list(tiles: [u32]) -> List<u8> {
  var bytes = List<u8>()
  bytes.put_le32(u32(tiles.size))
  bytes.put_le32(0)
  bytes.put_le32s(tiles, tile => tile)
  bytes
}

fn encode_pages(tiles: [u32], pages: Size) -> List<u8> {
  starts = List.filled_by(pages + 1, page => tiles_before(tiles, page))
  var bytes = List<u8>()
  bytes.put_le32(u32(tiles.size))
  bytes.put_le32(u32(pages))
  bytes.put_le32s(starts, start => start)
  bytes.put_le16s(tiles, tile => u16.wrap(tile))
  bytes.grow_by(2 * window, 0)
  bytes
}

fn tiles_before(tiles: [u32], page: Int) -> u32 {
  u32(tiles.partition_point(tile => Int(tile) / page_size < page))
}

// Whether the size is what the header says.
pub fn has_right_size(bytes: [u8]) -> Bool {
  bytes.size >= header_size and bytes.size == size_for(tile_count(bytes), page_count(bytes))
}

// Whether each page is within the tiles, and the tiles ascend. A search relies on both.
pub fn is_in_order(bytes: [u8]) -> Bool {
  if page_count(bytes) == 0 {
    for i in 1..tile_count(bytes) {
      if listed(bytes, i - 1) >= listed(bytes, i) { return false }
    }
  }

  for page in 0..page_count(bytes) {
    (start, end) = (page_start(bytes, page), page_start(bytes, page + 1))
    if not start <= end <= tile_count(bytes) { return false }
    for i in start + 1..end {
      if low_bits(bytes, i - 1) >= low_bits(bytes, i) { return false }
    }
  }

  true
}

pub inline fn has(bytes: [u8], tile: u32) -> Bool {
  page = Int(tile) / page_size
  if page >= page_count(bytes) { return page_count(bytes) == 0 and list_has(bytes, tile) }

  // A corridor's pages fit in one window, so for them no branch depends on the tiles.
  wanted = u16.wrap(tile)
  var start = page_start(bytes, page), end = page_start(bytes, page + 1)
  while end - start > window {
    middle = (start + end) / 2
    if low_bits(bytes, middle) <= wanted { start = middle } else { end = middle }
  }

  at = low_bits_at(page_count(bytes), start)
  nearby = bytes[at..at + 2 * window]
  equal = masks.bitmask_x32(k => nearby.load_le16(2 * k) == wanted)
  masks.first_set_bit(equal) < end - start
}

fn list_has(bytes: [u8], tile: u32) -> Bool {
  at = tile_count(bytes).partition_point(i => listed(bytes, i) < tile)
  at < tile_count(bytes) and listed(bytes, at) == tile
}

inline fn tile_count(bytes: [u8]) -> Size { Int(bytes.load_le32(0)) }

inline fn page_count(bytes: [u8]) -> Size { Int(bytes.load_le32(4)) }

inline fn listed(bytes: [u8], i: Int) -> u32 { bytes.load_le32(header_size + 4 * i) }

inline fn page_start(bytes: [u8], page: Int) -> Size {
  Int(bytes.load_le32(header_size + 4 * page))
}

inline fn low_bits(bytes: [u8], i: Int) -> u16 {
  bytes.load_le16(low_bits_at(page_count(bytes), i))
}

inline fn low_bits_at(pages: Size, i: Int) -> Int { header_size + 4 * (pages + 1) + 2 * i }

fn size_for(tiles: Size, pages: Size) -> Int {
  if pages == 0 { header_size + 4 * tiles } else { low_bits_at(pages, tiles + window) }
}
