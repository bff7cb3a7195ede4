// A set of tiles, as bytes that a query can search where they are. A filter keeps the false alarms
// that were removed from it this way. Numbers are little-endian, and the tiles are in ascending
// order.
//
//   4 bytes            the number of tiles
//   4 bytes            the number of pages
//
// With no pages, that's followed by a plain list:
//
//   4 bytes per tile   its number
//
// Otherwise the tiles that have the same high 16 bits share a page:
//
//   4 bytes per page   how many tiles come before it
//   4 bytes            the number of tiles, which is where the last page ends
//   2 bytes per tile   its low 16 bits
//   64 bytes           padding, so that a query can always read a whole window

import masks

const header_size = 8
const page_size = 1 << 16

// How many of a page's tiles a query compares at once.
const window = 32

// Whether the bytes follow the format above.
pub spec fn is_sound(bytes: [u8]) -> Bool { has_right_size(bytes) and is_in_order(bytes) }

// Whether a tile is in the set.
pub spec fn holds(bytes: [u8], tile: u32) -> Bool {
  require is_sound(bytes)

  if page_count(bytes) == 0 {
    return any i in 0..tile_count(bytes) { listed(bytes, i) == tile }
  }

  page = Int(tile) / page_size
  page < page_count(bytes) and any i in page_start(bytes, page)..page_start(bytes, page + 1) {
    low_bits(bytes, i) == u16.wrap(tile)
  }
}

// Uses pages if that takes fewer bytes than the list.
pub fn encode(tiles: [u32]) -> List<u8> {
  require 0 < tiles.size < 1 << 32

  pages = Int(tiles[tiles.size - 1]) / page_size + 1
  if size_for(tiles.size, pages) < size_for(tiles.size, 0) {
    encode_pages(tiles, pages)
  } else {
    encode_list(tiles)
  }
}

fn encode_list(tiles: [u32]) -> List<u8> {
  var bytes = List<u8>()
  bytes.put_le32(u32(tiles.size))
  bytes.put_le32(0)
  bytes.put_le32s(tiles, tile => tile)
  bytes
}

fn encode_pages(tiles: [u32], pages: Size) -> List<u8> {
  starts = List.filled_by(pages + 1, page => tiles_before(tiles, page))
  var bytes = List<u8>()
  bytes.put_le32(u32(tiles.size))
  bytes.put_le32(u32(pages))
  bytes.put_le32s(starts, start => start)
  bytes.put_le16s(tiles, tile => u16.wrap(tile))
  bytes.grow_by(2 * window, 0)
  bytes
}

fn tiles_before(tiles: [u32], page: Int) -> u32 {
  u32(tiles.partition_point(tile => Int(tile) / page_size < page))
}

// Whether the size is what the header says.
pub fn has_right_size(bytes: [u8]) -> Bool {
  bytes.size >= header_size and bytes.size == size_for(tile_count(bytes), page_count(bytes))
}

// Whether each page is within the tiles, and the tiles ascend. A search relies on both.
pub fn is_in_order(bytes: [u8]) -> Bool {
  if page_count(bytes) == 0 {
    for i in 1..tile_count(bytes) {
      if listed(bytes, i - 1) >= listed(bytes, i) { return false }
    }
  }

  for page in 0..page_count(bytes) {
    (start, end) = (page_start(bytes, page), page_start(bytes, page + 1))
    if not start <= end <= tile_count(bytes) { return false }
    for i in start + 1..end {
      if low_bits(bytes, i - 1) >= low_bits(bytes, i) { return false }
    }
  }

  true
}

// Where a set's parts are within a filter's bytes, so that a query needn't work that out. Its body
// is what follows the header.
pub data Index { tiles: u32, pages: u32, body_at: Offset, low_bits_at: Offset }

// The formats' 32-bit counts keep an offset within this limit.
pub type Offset = Int where 0 <= it < 1 << 41

// The set's own bytes start at byte `at` of the filter's.
pub fn Index.of(bytes: [u8], at: Size) -> Index {
  Index {
    tiles: u32(tile_count(bytes)),
    pages: u32(page_count(bytes)),
    body_at: at + header_size,
    low_bits_at: at + low_bits_at(page_count(bytes), 0),
  }
}

pub inline fn Index.has(self, filter: [u8], tile: u32) -> Bool {
  page = Int(tile) / page_size
  if page >= @pages { return @pages == 0 and @list_has(filter, tile) }

  // A corridor's pages fit in one window, so for them no branch depends on the tiles.
  wanted = u16.wrap(tile)
  bounds = filter[@body_at + 4 * page..@body_at + 4 * page + 8]
  var start = Int(bounds.load_le32(0)), end = Int(bounds.load_le32(4))
  while end - start > window {
    middle = (start + end) / 2
    if filter.load_le16(@low_bits_at + 2 * middle) <= wanted {
      start = middle
    } else {
      end = middle
    }
  }

  at = @low_bits_at + 2 * start
  nearby = filter[at..at + 2 * window]
  equal = masks.bitmask_x32(k => nearby.load_le16(2 * k) == wanted)
  masks.first_set_bit(equal) < end - start
}

fn Index.list_has(self, filter: [u8], tile: u32) -> Bool {
  at = Int(@tiles).partition_point(i => filter.load_le32(@body_at + 4 * i) < tile)
  at < @tiles and filter.load_le32(@body_at + 4 * at) == tile
}

// Lowers the flag of each tile that's in the set.
pub simd fn Index.unflag(self, filter: [u8], tiles: [u32], edit flags: [Bool]) {
  require flags.size == tiles.size

  // A branch on each flag couldn't be predicted, so they're read 64 at a time.
  for group in 0..tiles.size / 64 {
    @unflag_group(filter, tiles.chunk(group, 64), edit flags.chunk(group, 64))
  }

  for i in tiles.size / 64 * 64..tiles.size {
    if flags[i] { flags[i] = not @has(filter, tiles[i]) }
  }
}

inline fn Index.unflag_group(self, filter: [u8], tiles: [u32], edit flags: [Bool]) {
  require tiles.size == 64, flags.size == 64

  var raised = masks.bitmask_x64(k => flags[k])
  while raised != 0 {
    i = masks.first_set_bit(raised)
    flags[i] = not @has(filter, tiles[i])
    raised = masks.clear_first_set_bit(raised)
  }
}

inline fn tile_count(bytes: [u8]) -> Size { Int(bytes.load_le32(0)) }

inline fn page_count(bytes: [u8]) -> Size { Int(bytes.load_le32(4)) }

inline fn listed(bytes: [u8], i: Int) -> u32 { bytes.load_le32(header_size + 4 * i) }

inline fn page_start(bytes: [u8], page: Int) -> Size {
  Int(bytes.load_le32(header_size + 4 * page))
}

inline fn low_bits(bytes: [u8], i: Int) -> u16 {
  bytes.load_le16(low_bits_at(page_count(bytes), i))
}

inline fn low_bits_at(pages: Size, i: Int) -> Int { header_size + 4 * (pages + 1) + 2 * i }

fn size_for(tiles: Size, pages: Size) -> Int {
  if pages == 0 { header_size + 4 * tiles } else { low_bits_at(pages, tiles + window) }
}
