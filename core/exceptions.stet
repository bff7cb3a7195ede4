// A set of tiles, as bytes that a query can search where they are. A filter keeps the false alarms
// that were removed from it this way. Numbers are little-endian.
//
//   4 bytes            the number of tiles
//   3 bytes            the number of pages
//   1 byte             the number of middle bits, up to 16. With any, there are 2^(16 - that) pages
//
// The last two tell which of three forms follows (`Form.of`). A list is in ascending order:
//
//   4 bytes per tile   its number
//
// In pages, each tile has a code. That's its number in plain pages, and `scrambled` of its number
// in scrambled ones. A code has 16 low bits, then the middle bits, and the rest say which page it's
// in. The codes ascend.
//
//   4 bytes per page   how many codes come before it
//   4 bytes            the number of codes, which is where the last page ends
//   2 bytes per code   its low bits
//   64 bytes or more   each code's middle bits (fields.stet). Zeros make up the 64, so that a query
//                      can always read a whole window
//
// Scrambled codes spread evenly however the tiles are numbered. So the number of tiles alone
// decides how many pages they need, and how much room.
//
// This file defines the format. The parts in exceptions/ write it, check it and search it.

import masks
import ./equation
import ./fields { Width }
import ./offsets { Offset }
import ./sorted_tiles { ascend }

part exceptions/writing, exceptions/checking, exceptions/searching, exceptions/unflagging
part proofs/exceptions

const header_size = 8
const page_size = 1 << 16

// How many of a page's codes a query compares at once.
const window = 32

pub type Form = list | plain_pages | scrambled_pages

// This is the one place that tells a form from a header's numbers.
inline fn Form.of(pages: Size, middle_bits: Int) -> Form {
  if middle_bits > 0 { return :scrambled_pages }
  if pages > 0 { :plain_pages } else { :list }
}

pub inline fn form_of(bytes: [u8]) -> Form { Form.of(page_count(bytes), middle_bits_byte(bytes)) }

inline fn is_paged(bytes: [u8]) -> Bool { form_of(bytes) is not :list }

// Whether a header may have these numbers.
inline fn are_possible(pages: Size, middle_bits: Int) -> Bool {
  Form.of(pages, middle_bits) is not :scrambled_pages
    or (middle_bits <= 16 and pages == scrambled_page_count(middle_bits))
}

// Each middle bit halves the number of pages.
inline fn scrambled_page_count(middle_bits: Width) -> Size { page_size >> middle_bits }

// Whether the bytes follow the format above.
pub spec fn is_sound(bytes: [u8]) -> Bool {
  opaque

  claim if result { is_sized(bytes) }

  is_sized(bytes)
    and if form_of(bytes) is :list {
      every j in 0..tile_count(bytes) {
        every i in 0..j { listed(bytes, i) < listed(bytes, j) }
      }
    } else {
      every page in 0..page_count(bytes) { is_sound_page(bytes, page) }
    }
}

pub spec fn is_sized(bytes: [u8]) -> Bool {
  header_size <= bytes.size < 1 << 36
    and are_possible(page_count(bytes), middle_bits_byte(bytes))
    and bytes.size == size_for(tile_count(bytes), page_count(bytes), middle_bits(bytes))
}

spec fn is_sound_page(bytes: [u8], page: Int) -> Bool {
  require is_sized(bytes), 0 <= page < page_count(bytes)

  ascends_between(bytes, page_start(bytes, page), page_start(bytes, page + 1))
}

spec fn ascends_between(bytes: [u8], start: Int, end: Int) -> Bool {
  require is_sized(bytes), is_paged(bytes)

  0 <= start <= end <= tile_count(bytes) and every j in start..end {
    every i in start..j { all_places(bytes)[i] < all_places(bytes)[j] }
  }
}

spec fn all_places(bytes: [u8]) -> [Int] {
  opaque

  require is_sized(bytes), is_paged(bytes)
  claim result.size == tile_count(bytes)
  claim every i in 0..result.size { result[i] == place(bytes, i) }

  range_list(0, tile_count(bytes)).map(i => place(bytes, i))
}

// Whether a tile is in the set.
pub spec fn holds(bytes: [u8], tile: u32) -> Bool {
  opaque

  require is_sound(bytes)

  match form_of(bytes) {
    :list => any i in 0..tile_count(bytes) { listed(bytes, i) == tile }
    :plain_pages => has_code(bytes, tile)
    :scrambled_pages => has_code(bytes, scrambled(tile))
  }
}

spec fn has_code(bytes: [u8], code: u32) -> Bool {
  require is_sound(bytes)

  page = page_of(code, middle_bits(bytes))
  page < page_count(bytes) and any i in page_start(bytes, page)..page_start(bytes, page + 1) {
    all_places(bytes)[i] == place_of(code, middle_bits(bytes))
  }
}

// Each step can be undone, so no two tiles have the same code. One product alone would crowd the
// codes of a column, for some widths of terrain. Saved filters depend on this.
inline fn scrambled(tile: u32) -> u32 { equation.key_of(equation.key_of(tile).rotate_left(16)) }

inline fn page_of(code: u32, middle_bits: Width) -> Size { Int(code) >> (16 + middle_bits) }

// A code's low and middle bits, which tell it from the others in its page.
inline fn place_of(code: u32, middle_bits: Width) -> Size {
  Int(code) & ((page_size << middle_bits) - 1)
}

inline fn tile_count(bytes: [u8]) -> Size { Int(bytes.load_le32(0)) }

inline fn page_count(bytes: [u8]) -> Size { Int(bytes.load_le32(4)) % (1 << 24) }

// Until a header has been checked, this may be too large to be a Width.
inline fn middle_bits_byte(bytes: [u8]) -> u8 { bytes[7] }

inline fn middle_bits(bytes: [u8]) -> Width { Int(middle_bits_byte(bytes)) }

fn listed(bytes: [u8], i: Int) -> u32 { bytes.load_le32(header_size + 4 * i) }

fn page_start(bytes: [u8], page: Int) -> Size { Int(bytes.load_le32(header_size + 4 * page)) }

fn low_bits(bytes: [u8], i: Int) -> u16 { bytes.load_le16(low_bits_at(page_count(bytes), i)) }

fn place(bytes: [u8], i: Size) -> Size {
  proved require is_sized(bytes), is_paged(bytes), i < tile_count(bytes)
  claim result % page_size == low_bits(bytes, i)
  claim result / page_size == fields.field(
    bytes[low_bits_at(page_count(bytes), tile_count(bytes))..],
    i,
    middle_bits(bytes),
  )
  claim never panics

  middles = bytes[low_bits_at(page_count(bytes), tile_count(bytes))..]
  Int(low_bits(bytes, i)) + page_size * fields.get(middles, i, middle_bits(bytes))
}

inline fn low_bits_at(pages: Size, i: Int) -> Int { header_size + 4 * (pages + 1) + 2 * i }

fn size_for(tiles: Size, pages: Size, middle_bits: Width) -> Int {
  if Form.of(pages, middle_bits) is :list { return list_size(tiles) }
  paged_size(tiles, pages, middle_bits)
}

fn list_size(tiles: Size) -> Int { header_size + 4 * tiles }

fn paged_size(tiles: Size, pages: Size, middle_bits: Width) -> Int {
  low_bits_at(pages, tiles) + max(fields.size_for(tiles, middle_bits), 2 * window)
}
