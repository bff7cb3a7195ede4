// A set of tiles, as bytes that a query can search where they are. A filter keeps the false alarms
// that were removed from it this way. Numbers are little-endian.
//
//   4 bytes            the number of tiles
//   3 bytes            the number of pages
//   1 byte             the number of middle bits, up to 16. With any, there are 2^(16 - that) pages
//
// With no pages, that's followed by a plain list, in ascending order:
//
//   4 bytes per tile   its number
//
// Otherwise each tile has a key, which is its number, scrambled if there are any middle bits. A key
// has 16 low bits, then the middle bits, and the rest say which page it's in. The keys ascend.
//
//   4 bytes per page   how many keys come before it
//   4 bytes            the number of keys, which is where the last page ends
//   2 bytes per key    its low bits
//   64 bytes or more   each key's middle bits (fields.stet). Zeros make up the 64, so that a query
//                      can always read a whole window
//
// Scrambled keys spread evenly however the tiles are numbered. So the number of tiles alone decides
// how many pages they need, and how much room.
//
// This file defines the format. The parts in exceptions/ write it, check it and search it.

import masks
import ./equation
import ./fields { Width }
import ./offsets { Offset }
import ./sorted_tiles { ascend }

part exceptions/writing, exceptions/checking, exceptions/searching, exceptions/unflagging
part proofs/exceptions

const header_size = 8
const page_size = 1 << 16

// How many of a page's keys a query compares at once.
const window = 32

// Whether the bytes follow the format above.
pub spec fn is_sound(bytes: [u8]) -> Bool {
  opaque

  claim if result { is_sized(bytes) }

  is_sized(bytes)
    and if page_count(bytes) == 0 {
      every j in 0..tile_count(bytes) {
        every i in 0..j { listed(bytes, i) < listed(bytes, j) }
      }
    } else {
      every page in 0..page_count(bytes) { is_sound_page(bytes, page) }
    }
}

pub spec fn is_sized(bytes: [u8]) -> Bool {
  header_size <= bytes.size < 1 << 36
    and has_possible_pages(bytes)
    and bytes.size == size_for(tile_count(bytes), page_count(bytes), middle_bits(bytes))
}

spec fn is_sound_page(bytes: [u8], page: Int) -> Bool {
  require is_sized(bytes), 0 <= page < page_count(bytes)

  ascends_between(bytes, page_start(bytes, page), page_start(bytes, page + 1))
}

spec fn ascends_between(bytes: [u8], start: Int, end: Int) -> Bool {
  require is_sized(bytes), page_count(bytes) > 0

  0 <= start <= end <= tile_count(bytes) and every j in start..end {
    every i in start..j { all_places(bytes)[i] < all_places(bytes)[j] }
  }
}

spec fn all_places(bytes: [u8]) -> [Int] {
  opaque

  require is_sized(bytes), page_count(bytes) > 0
  claim result.size == tile_count(bytes)
  claim every i in 0..result.size { result[i] == place(bytes, i) }

  range_list(0, tile_count(bytes)).map(i => place(bytes, i))
}

// Whether a tile is in the set.
pub spec fn holds(bytes: [u8], tile: u32) -> Bool {
  opaque

  require is_sound(bytes)

  if page_count(bytes) == 0 {
    return any i in 0..tile_count(bytes) { listed(bytes, i) == tile }
  }

  has_key(bytes, key_of(tile, middle_bits(bytes)))
}

spec fn has_key(bytes: [u8], key: u32) -> Bool {
  require is_sound(bytes)

  page = page_of(key, middle_bits(bytes))
  page < page_count(bytes) and any i in page_start(bytes, page)..page_start(bytes, page + 1) {
    all_places(bytes)[i] == place_of(key, middle_bits(bytes))
  }
}

// Each step can be undone, so no two tiles have the same key. One product alone would crowd the
// keys of a column, for some widths of terrain. Saved filters depend on this.
inline fn scrambled(tile: u32) -> u32 { equation.key_of(equation.key_of(tile).rotate_left(16)) }

inline fn key_of(tile: u32, middle_bits: Width) -> u32 {
  if middle_bits == 0 { tile } else { scrambled(tile) }
}

inline fn page_of(key: u32, middle_bits: Width) -> Size { Int(key) >> (16 + middle_bits) }

// A key's low and middle bits, which tell it from the others in its page.
inline fn place_of(key: u32, middle_bits: Width) -> Size {
  Int(key) & ((page_size << middle_bits) - 1)
}

inline fn has_possible_pages(bytes: [u8]) -> Bool {
  not is_scrambled(bytes)
    or (bytes[7] <= 16 and page_count(bytes) == page_size >> middle_bits(bytes))
}

// Releases before version 5 of the format can't read such a set.
pub inline fn is_scrambled(bytes: [u8]) -> Bool { bytes[7] > 0 }

inline fn tile_count(bytes: [u8]) -> Size { Int(bytes.load_le32(0)) }

inline fn page_count(bytes: [u8]) -> Size { Int(bytes.load_le32(4)) % (1 << 24) }

inline fn middle_bits(bytes: [u8]) -> Width { Int(bytes[7]) }

fn listed(bytes: [u8], i: Int) -> u32 { bytes.load_le32(header_size + 4 * i) }

fn page_start(bytes: [u8], page: Int) -> Size { Int(bytes.load_le32(header_size + 4 * page)) }

fn low_bits(bytes: [u8], i: Int) -> u16 { bytes.load_le16(low_bits_at(page_count(bytes), i)) }

fn place(bytes: [u8], i: Size) -> Size {
  proved require is_sized(bytes), page_count(bytes) > 0, i < tile_count(bytes)
  claim result % page_size == low_bits(bytes, i)
  claim result / page_size == fields.field(
    bytes[low_bits_at(page_count(bytes), tile_count(bytes))..],
    i,
    middle_bits(bytes),
  )
  claim never panics

  middles = bytes[low_bits_at(page_count(bytes), tile_count(bytes))..]
  Int(low_bits(bytes, i)) + page_size * fields.get(middles, i, middle_bits(bytes))
}

inline fn low_bits_at(pages: Size, i: Int) -> Int { header_size + 4 * (pages + 1) + 2 * i }

fn size_for(tiles: Size, pages: Size, middle_bits: Width) -> Int {
  if pages == 0 { return header_size + 4 * tiles }
  low_bits_at(pages, tiles) + max(fields.size_for(tiles, middle_bits), 2 * window)
}
