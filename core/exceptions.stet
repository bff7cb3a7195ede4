// A set of tiles, as bytes that a query can search where they are. A filter keeps the false alarms
// that were removed from it this way. Numbers are little-endian, and the tiles are in ascending
// order.
//
//   4 bytes            the number of tiles
//   4 bytes            the number of pages
//
// With no pages, that's followed by a plain list:
//
//   4 bytes per tile   its number
//
// Otherwise the tiles that have the same high 16 bits share a page:
//
//   4 bytes per page   how many tiles come before it
//   4 bytes            the number of tiles, which is where the last page ends
//   2 bytes per tile   its low 16 bits
//   64 bytes           padding, so that a query can always read a whole window

import masks

part proofs/exceptions

const header_size = 8
const page_size = 1 << 16

// How many of a page's tiles a query compares at once.
const window = 32

// Whether the bytes follow the format above.
pub spec fn is_sound(bytes: [u8]) -> Bool {
  opaque

  claim if result { is_sized(bytes) }

  is_sized(bytes)
    and if page_count(bytes) == 0 {
      every j in 0..tile_count(bytes) {
        every i in 0..j { listed(bytes, i) < listed(bytes, j) }
      }
    } else {
      every page in 0..page_count(bytes) { is_sound_page(bytes, page) }
    }
}

pub spec fn is_sized(bytes: [u8]) -> Bool {
  header_size <= bytes.size < 1 << 36
    and bytes.size == size_for(tile_count(bytes), page_count(bytes))
}

spec fn is_sound_page(bytes: [u8], page: Int) -> Bool {
  require is_sized(bytes), 0 <= page < page_count(bytes)

  start = page_start(bytes, page)
  end = page_start(bytes, page + 1)
  start <= end <= tile_count(bytes) and every j in start..end {
    every i in start..j { all_low_bits(bytes)[i] < all_low_bits(bytes)[j] }
  }
}

spec fn all_low_bits(bytes: [u8]) -> [u16] {
  opaque

  require is_sized(bytes), page_count(bytes) > 0
  claim result.size == tile_count(bytes)
  claim every i in 0..result.size { result[i] == low_bits(bytes, i) }

  range_list(0, tile_count(bytes)).map(i => low_bits(bytes, i))
}

// Whether these tiles are in ascending order, with no repeats.
pub spec fn ascend(tiles: [u32]) -> Bool {
  every j in 0..tiles.size {
    every i in 0..j { tiles[i] < tiles[j] }
  }
}

// Whether a tile is in the set.
pub spec fn holds(bytes: [u8], tile: u32) -> Bool {
  opaque

  require is_sound(bytes)

  if page_count(bytes) == 0 {
    return any i in 0..tile_count(bytes) { listed(bytes, i) == tile }
  }

  page = Int(tile) / page_size
  page < page_count(bytes) and any i in page_start(bytes, page)..page_start(bytes, page + 1) {
    low_bits(bytes, i) == u16.wrap(tile)
  }
}

// Uses pages if that takes fewer bytes than the list.
pub fn encode(tiles: [u32]) -> List<u8> {
  require 0 < tiles.size < 1 << 32
  proved require ascend(tiles)
  claim is_sound(result), result.size <= header_size + 4 * tiles.size
  claim every tile: u32 { holds(result, tile) == tiles.has(tile) }

  // Ten million cleared tiles have about 156,000 false alarms, and at 7.5 bits each, four million
  // hazards leave this much room for them.
  claim if tiles.size <= 160_000 { result.size <= 413_000 }
  claim never panics
  claim terminates

  pages = Int(tiles[tiles.size - 1]) / page_size + 1
  if size_for(tiles.size, pages) < size_for(tiles.size, 0) {
    encode_pages(tiles, pages)
  } else {
    encode_list(tiles)
  }
}

fn encode_list(tiles: [u32]) -> List<u8> {
  proved require tiles.size < 1 << 32, ascend(tiles)
  claim is_sound(result), result.size == size_for(tiles.size, 0)
  claim every tile: u32 { holds(result, tile) == tiles.has(tile) }
  claim never panics
  claim terminates

  var bytes = List<u8>()
  bytes.put_le32(u32(tiles.size))
  bytes.put_le32(0)
  bytes.put_le32s(tiles, tile => tile)
  bytes
}

fn encode_pages(tiles: [u32], pages: Size) -> List<u8> {
  proved require tiles.size < 1 << 32, ascend(tiles)
  proved require 0 < pages <= 1 << 16, every tile in tiles { Int(tile) / page_size < pages }
  claim is_sound(result), result.size == size_for(tiles.size, pages)
  claim every tile: u32 { holds(result, tile) == tiles.has(tile) }
  claim never panics
  claim terminates

  starts = List.filled_by(pages + 1, page => tiles_before(tiles, page))
  var bytes = List<u8>()
  bytes.put_le32(u32(tiles.size))
  bytes.put_le32(u32(pages))
  bytes.put_le32s(starts, start => start)
  bytes.put_le16s(tiles, tile => u16.wrap(tile))
  bytes.grow_by(2 * window, 0)
  proof pages_read_back(bytes, tiles)
  bytes
}

fn tiles_before(tiles: [u32], page: Int) -> u32 {
  proved require tiles.size < 1 << 32, ascend(tiles)
  claim is_start_of(page, tiles, result)
  claim never panics
  claim terminates

  u32(tiles.partition_point(tile => Int(tile) / page_size < page))
}

// Whether the size is what the header says.
pub fn has_right_size(bytes: [u8]) -> Bool {
  claim result == is_sized(bytes)
  claim never panics

  bytes.size >= header_size and bytes.size == size_for(tile_count(bytes), page_count(bytes))
}

// Whether each page is within the tiles, and the tiles ascend. A search relies on both.
pub fn is_in_order(bytes: [u8]) -> Bool {
  proved require is_sized(bytes)
  claim result == is_sound(bytes)
  claim never panics
  claim terminates

  if page_count(bytes) == 0 {
    for i in 1..tile_count(bytes) {
      if listed(bytes, i - 1) >= listed(bytes, i) { return false }
    }
  }

  for page in 0..page_count(bytes) {
    if not page_is_in_order(bytes, page) { return false }
  }

  true
}

fn page_is_in_order(bytes: [u8], page: Size) -> Bool {
  proved require is_sized(bytes), page < page_count(bytes)
  claim result == is_sound_page(bytes, page)
  claim never panics

  (start, end) = (page_start(bytes, page), page_start(bytes, page + 1))
  if not start <= end <= tile_count(bytes) { return false }
  for i in start + 1..end {
    invariant every k in start..i {
      every j in start..k { low_bits(bytes, j) < low_bits(bytes, k) }
    }

    if low_bits(bytes, i - 1) >= low_bits(bytes, i) { return false }
  }

  true
}

// Where a set's parts are within a filter's bytes, so that a query needn't work that out. Its body
// is what follows the header.
pub data Index { tiles: u32, pages: u32, body_at: Offset, low_bits_at: Offset }

// The formats' 32-bit counts keep an offset within this limit.
pub type Offset = Int where 0 <= it < 1 << 41

// The set's own bytes start at byte `at` of the filter's.
pub fn Index.of(bytes: [u8], at: Size) -> Index {
  require bytes.size >= header_size, at < 1 << 40

  Index {
    tiles: u32(tile_count(bytes)),
    pages: u32(page_count(bytes)),
    body_at: at + header_size,
    low_bits_at: at + low_bits_at(page_count(bytes), 0),
  }
}

// The set's own bytes.
pub spec fn Index.set_in(self, filter: [u8]) -> [u8] {
  at = @body_at - header_size
  end = at + size_for(@tiles, @pages)
  if 0 <= at and end <= filter.size { filter[at..end] } else { [] }
}

// Whether this index describes a sound set within a filter's bytes.
pub spec fn Index.is_for(self, filter: [u8]) -> Bool {
  bytes = @set_in(filter)
  is_sound(bytes)
    and @tiles == tile_count(bytes)
    and @pages == page_count(bytes)
    and @low_bits_at == @body_at + 4 * (@pages + 1)
}

pub inline fn Index.has(self, filter: [u8], tile: u32) -> Bool {
  proved require @is_for(filter)
  claim result == holds(@set_in(filter), tile)
  claim never panics
  claim terminates

  page = Int(tile) / page_size
  if page >= @pages { return @pages == 0 and @list_has(filter, tile) }

  // A corridor's pages fit in one window, so for them no branch depends on the tiles.
  wanted = u16.wrap(tile)
  bounds = filter[@body_at + 4 * page..@body_at + 4 * page + 8]
  var start = Int(bounds.load_le32(0)), end = Int(bounds.load_le32(4))
  spec set = @set_in(filter)
  spec first = page_start(set, page)
  spec after = page_start(set, page + 1)
  prove start == first, end == after, is_sound_page(set, page)
  while end - start > window {
    invariant first <= start <= end <= after
    invariant every i in first..after {
      if low_bits(set, i) == wanted { start <= i < end }
    }

    decreases end - start

    middle = (start + end) / 2
    prove filter.load_le16(@low_bits_at + 2 * middle) == low_bits(set, middle)
    if filter.load_le16(@low_bits_at + 2 * middle) <= wanted {
      start = middle
    } else {
      end = middle
    }
  }

  at = @low_bits_at + 2 * start
  nearby = filter[at..at + 2 * window]
  lane = find_in_window(nearby, wanted)
  prove every i in start..end { low_bits(set, i) == lane_of(nearby, i - start) }
  prove if lane < end - start { low_bits(set, start + lane) == wanted }
  prove if lane < end - start { holds(set, tile) } by { found_in_page(set, tile, start + lane) }
  lane < end - start
}

// Returns the first lane that has these bits, or a number past the window if none has.
inline fn find_in_window(nearby: [u8], wanted: u16) -> Size {
  proved require nearby.size == 2 * window
  claim if result < window { lane_of(nearby, result) == wanted }
  claim every k in 0..min(result, window) { lane_of(nearby, k) != wanted }
  claim never panics

  masks.first_set_bit(masks.bitmask_x32(k => lane_of(nearby, k) == wanted))
}

inline fn lane_of(nearby: [u8], k: Int) -> u16 { nearby.load_le16(2 * k) }

fn Index.list_has(self, filter: [u8], tile: u32) -> Bool {
  proved require @is_for(filter), @pages == 0
  claim result == holds(@set_in(filter), tile)
  claim never panics
  claim terminates

  // With `partition_point` here, callers' proofs couldn't tell that a query always returns.
  spec set = @set_in(filter)
  var start = 0, end = Int(@tiles)
  while start < end {
    invariant 0 <= start <= end <= @tiles
    invariant every i in 0..Int(@tiles) {
      if listed(set, i) == tile { start <= i < end }
    }

    decreases end - start

    middle = (start + end) / 2
    found = filter.load_le32(@body_at + 4 * middle)
    if found == tile { return true }
    if found < tile { start = middle + 1 } else { end = middle }
  }

  false
}

// Lowers the flag of each tile that's in the set.
pub simd fn Index.unflag(self, filter: [u8], tiles: [u32], edit flags: [Bool]) {
  require flags.size == tiles.size
  proved require @is_for(filter)
  claim every i in 0..tiles.size {
    flags[i] == ((old flags)[i] and not holds(@set_in(filter), tiles[i]))
  }

  claim never panics
  claim terminates

  // A branch on each flag couldn't be predicted, so they're read 64 at a time.
  for group in 0..tiles.size / 64 {
    invariant every j in 0..tiles.size {
      flags[j] == ((old flags)[j] and not (j < 64 * group and holds(@set_in(filter), tiles[j])))
    }

    @unflag_group(filter, tiles.chunk(group, 64), edit flags.chunk(group, 64))
  }

  for i in tiles.size / 64 * 64..tiles.size {
    if flags[i] { flags[i] = not @has(filter, tiles[i]) }
  }
}

inline fn Index.unflag_group(self, filter: [u8], tiles: [u32], edit flags: [Bool]) {
  require tiles.size == 64, flags.size == 64
  proved require @is_for(filter)
  claim every i in 0..tiles.size {
    flags[i] == ((old flags)[i] and not holds(@set_in(filter), tiles[i]))
  }

  claim never panics
  claim terminates

  var raised = masks.bitmask_x64(k => flags[k])
  spec var from = 0
  while raised != 0 {
    invariant 0 <= from <= 64,
      every k in 0..64 { has_bit(raised, k) == (k >= from and (old flags)[k]) }
    invariant every k in 0..tiles.size {
      flags[k] == ((old flags)[k] and not (k < from and holds(@set_in(filter), tiles[k])))
    }

    decreases 64 - from

    i = masks.first_set_bit(raised)
    flags[i] = not @has(filter, tiles[i])
    raised = masks.clear_first_set_bit(raised)
    spec from = i + 1
  }
}

inline fn tile_count(bytes: [u8]) -> Size { Int(bytes.load_le32(0)) }

inline fn page_count(bytes: [u8]) -> Size { Int(bytes.load_le32(4)) }

fn listed(bytes: [u8], i: Int) -> u32 { bytes.load_le32(header_size + 4 * i) }

fn page_start(bytes: [u8], page: Int) -> Size { Int(bytes.load_le32(header_size + 4 * page)) }

fn low_bits(bytes: [u8], i: Int) -> u16 { bytes.load_le16(low_bits_at(page_count(bytes), i)) }

inline fn low_bits_at(pages: Size, i: Int) -> Int { header_size + 4 * (pages + 1) + 2 * i }

fn size_for(tiles: Size, pages: Size) -> Int {
  if pages == 0 { header_size + 4 * tiles } else { low_bits_at(pages, tiles + window) }
}
