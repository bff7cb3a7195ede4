// A set of tiles, as bytes that a query can search where they are. A filter keeps the false alarms
// that were removed from it this way. Numbers are little-endian.
//
//   4 bytes            the number of tiles
//   3 bytes            the number of pages
//   1 byte             the number of middle bits, up to 16. With any, there are 2^(16 - that) pages
//
// With no pages, that's followed by a plain list, in ascending order:
//
//   4 bytes per tile   its number
//
// Otherwise each tile has a key, which is its number, scrambled if there are any middle bits. A key
// has 16 low bits, then the middle bits, and the rest say which page it's in. The keys ascend.
//
//   4 bytes per page   how many keys come before it
//   4 bytes            the number of keys, which is where the last page ends
//   2 bytes per key    its low bits
//   64 bytes or more   each key's middle bits (fields.stet). Zeros make up the 64, so that a query
//                      can always read a whole window
//
// Scrambled keys spread evenly however the tiles are numbered. So the number of tiles alone decides
// how many pages they need, and how much room.

import masks
import ./equation
import ./fields { Width }
import ./offsets { Offset }
import ./sorted_tiles { ascend }

part proofs/exceptions

const header_size = 8
const page_size = 1 << 16

// How many of a page's keys a query compares at once.
const window = 32

// A query compares a list of up to this many tiles all at once. Pages are smaller than any longer
// one, but earlier releases saved those too.
const short_list = 112

// Scrambled pages hold at most this many keys on average. About 1 in 200 then outgrows a window.
const keys_per_page = 20

// Whether the bytes follow the format above.
pub spec fn is_sound(bytes: [u8]) -> Bool {
  opaque

  claim if result { is_sized(bytes) }

  is_sized(bytes)
    and if page_count(bytes) == 0 {
      every j in 0..tile_count(bytes) {
        every i in 0..j { listed(bytes, i) < listed(bytes, j) }
      }
    } else {
      every page in 0..page_count(bytes) { is_sound_page(bytes, page) }
    }
}

pub spec fn is_sized(bytes: [u8]) -> Bool {
  header_size <= bytes.size < 1 << 36
    and has_possible_pages(bytes)
    and bytes.size == size_for(tile_count(bytes), page_count(bytes), middle_bits(bytes))
}

spec fn is_sound_page(bytes: [u8], page: Int) -> Bool {
  require is_sized(bytes), 0 <= page < page_count(bytes)

  ascends_between(bytes, page_start(bytes, page), page_start(bytes, page + 1))
}

spec fn ascends_between(bytes: [u8], start: Int, end: Int) -> Bool {
  require is_sized(bytes), page_count(bytes) > 0

  0 <= start <= end <= tile_count(bytes) and every j in start..end {
    every i in start..j { all_places(bytes)[i] < all_places(bytes)[j] }
  }
}

spec fn all_places(bytes: [u8]) -> [Int] {
  opaque

  require is_sized(bytes), page_count(bytes) > 0
  claim result.size == tile_count(bytes)
  claim every i in 0..result.size { result[i] == place(bytes, i) }

  range_list(0, tile_count(bytes)).map(i => place(bytes, i))
}

// Whether a tile is in the set.
pub spec fn holds(bytes: [u8], tile: u32) -> Bool {
  opaque

  require is_sound(bytes)

  if page_count(bytes) == 0 {
    return any i in 0..tile_count(bytes) { listed(bytes, i) == tile }
  }

  has_key(bytes, key_of(tile, middle_bits(bytes)))
}

spec fn has_key(bytes: [u8], key: u32) -> Bool {
  require is_sound(bytes)

  page = page_of(key, middle_bits(bytes))
  page < page_count(bytes) and any i in page_start(bytes, page)..page_start(bytes, page + 1) {
    all_places(bytes)[i] == place_of(key, middle_bits(bytes))
  }
}

// Each step can be undone, so no two tiles have the same key. One product alone would crowd the
// keys of a column, for some widths of terrain. Saved filters depend on this.
inline fn scrambled(tile: u32) -> u32 { equation.key_of(equation.key_of(tile).rotate_left(16)) }

inline fn key_of(tile: u32, middle_bits: Width) -> u32 {
  if middle_bits == 0 { tile } else { scrambled(tile) }
}

inline fn page_of(key: u32, middle_bits: Width) -> Size { Int(key) >> (16 + middle_bits) }

// A key's low and middle bits, which tell it from the others in its page.
inline fn place_of(key: u32, middle_bits: Width) -> Size {
  Int(key) & ((page_size << middle_bits) - 1)
}

// Uses whichever form takes the fewest bytes, but prefers scrambled pages to crowded ones.
pub fn encode(tiles: [u32]) -> List<u8> {
  require 0 < tiles.size < 1 << 32
  proved require ascend(tiles)
  claim is_sound(result), result.size <= header_size + 4 * tiles.size
  claim every tile: u32 { holds(result, tile) == tiles.has(tile) }

  // Ten million cleared tiles have about 156,000 false alarms, and at 7.5 bits each, four million
  // hazards leave this much room for them.
  claim if tiles.size <= 160_000 { result.size <= 413_000 }
  claim never panics
  claim terminates

  pages = page_of(tiles[tiles.size - 1], 0) + 1
  bits = middle_bits_for(tiles.size)
  list_size = size_for(tiles.size, 0, 0)
  plain_size = size_for(tiles.size, pages, 0)
  scrambled_size = size_for(tiles.size, page_size >> bits, bits)
  if bits > 0 and scrambled_size < list_size and (scrambled_size < plain_size or crowd(tiles)) {
    return encode_scrambled(tiles, bits)
  }

  if plain_size < list_size { encode_pages(tiles, pages, 0) } else { encode_list(tiles) }
}

// Whether these ascending tiles would give a plain page more than a window's worth.
fn crowd(tiles: [u32]) -> Bool {
  for i in window..tiles.size {
    if page_of(tiles[i - window], 0) == page_of(tiles[i], 0) { return true }
  }

  false
}

// Each middle bit halves the number of pages.
fn middle_bits_for(tiles: Size) -> Width {
  for bits in reverse 1..17 {
    if tiles <= keys_per_page * (page_size >> bits) { return bits }
  }

  0
}

fn encode_scrambled(tiles: [u32], bits: Width) -> List<u8> {
  proved require tiles.size < 1 << 32, ascend(tiles)
  claim is_sound(result), result.size == size_for(tiles.size, page_size >> bits, bits)
  claim every tile: u32 { holds(result, tile) == tiles.has(tile) }
  claim never panics
  claim terminates

  var keys = tiles.map(tile => key_of(tile, bits))
  spec unsorted = keys
  keys.sort_by_int(key => Int(key))
  proof sorted_keys(tiles, unsorted, keys, bits)
  encode_pages(keys, page_size >> bits, bits)
}

fn encode_list(tiles: [u32]) -> List<u8> {
  proved require tiles.size < 1 << 32, ascend(tiles)
  claim is_sound(result), result.size == size_for(tiles.size, 0, 0)
  claim every tile: u32 { holds(result, tile) == tiles.has(tile) }
  claim never panics
  claim terminates

  var bytes = List<u8>()
  bytes.put_le32(u32(tiles.size))
  bytes.put_le32(0)
  bytes.put_le32s(tiles, tile => tile)
  bytes
}

fn encode_pages(keys: [u32], pages: Size, bits: Width) -> List<u8> {
  proved require keys.size < 1 << 32, ascend(keys)
  proved require bits == 0 or pages == page_size >> bits
  proved require 0 < pages <= 1 << 16, every key in keys { page_of(key, bits) < pages }
  claim is_sound(result), page_count(result) > 0, middle_bits(result) == bits
  claim result.size == size_for(keys.size, pages, bits)
  claim every key: u32 { has_key(result, key) == keys.has(key) }
  claim never panics
  claim terminates

  starts = List.filled_by(pages + 1, page => keys_before(keys, page, bits))
  middles = fields.pack(keys.map(key => u16(key >> 16)), bits)
  var bytes = List<u8>()
  bytes.put_le32(u32(keys.size))
  bytes.put_le32(u32(pages + (bits << 24)))
  bytes.put_le32s(starts, start => start)
  bytes.put_le16s(keys, key => u16.wrap(key))
  bytes.extend(middles)
  bytes.grow_by(max(2 * window - middles.size, 0), 0)
  prove tile_count(bytes) == keys.size, page_count(bytes) == pages, middle_bits(bytes) == bits
  proof places_read_back(bytes, keys, middles)
  proof pages_read_back(bytes, keys)
  bytes
}

fn keys_before(keys: [u32], page: Int, bits: Width) -> u32 {
  proved require keys.size < 1 << 32, ascend(keys)
  claim is_start_of(page, keys, bits, result)
  claim never panics
  claim terminates

  u32(keys.partition_point(key => page_of(key, bits) < page))
}

// Whether the header is possible, and the size is what it says.
pub fn has_right_size(bytes: [u8]) -> Bool {
  claim result == is_sized(bytes)
  claim never panics

  bytes.size >= header_size
    and has_possible_pages(bytes)
    and bytes.size == size_for(tile_count(bytes), page_count(bytes), middle_bits(bytes))
}

inline fn has_possible_pages(bytes: [u8]) -> Bool {
  not is_scrambled(bytes)
    or (bytes[7] <= 16 and page_count(bytes) == page_size >> middle_bits(bytes))
}

// Releases before version 5 of the format can't read such a set.
pub inline fn is_scrambled(bytes: [u8]) -> Bool { bytes[7] > 0 }

// Whether the tiles are all there, each page is within them, and they ascend. A search relies on
// that.
pub fn is_in_order(bytes: [u8]) -> Bool {
  claim result == is_sound(bytes)
  claim never panics
  claim terminates

  if not has_right_size(bytes) { return false }
  if page_count(bytes) == 0 {
    for i in 1..tile_count(bytes) {
      if listed(bytes, i - 1) >= listed(bytes, i) { return false }
    }
  }

  for page in 0..page_count(bytes) {
    if not page_is_in_order(bytes, page) { return false }
  }

  true
}

fn page_is_in_order(bytes: [u8], page: Size) -> Bool {
  proved require is_sized(bytes), page < page_count(bytes)
  claim result == is_sound_page(bytes, page)
  claim never panics

  (start, end) = (page_start(bytes, page), page_start(bytes, page + 1))
  if not start <= end <= tile_count(bytes) { return false }
  for i in start + 1..end {
    invariant every k in start..i {
      every j in start..k { place(bytes, j) < place(bytes, k) }
    }

    if place(bytes, i - 1) >= place(bytes, i) { return false }
  }

  true
}

// Where a set's parts are within a filter's bytes, so that a query needn't work that out. Its body
// is what follows the header.
pub data Index {
  form: Form,
  tiles: u32,
  pages: u32,
  middle_bits: Width,
  body_at: Offset,
  low_bits_at: Offset,
  middle_bits_at: Offset,

  // A copy of a short list, which repeats its last tile to fill the array.
  short: [u32; short_list],
}

pub type Form = short_list | long_list | plain_pages | scrambled_pages

// The set's own bytes start at byte `at` of the filter's.
pub fn Index.of(bytes: [u8], at: Size) -> Index {
  require has_right_size(bytes), at < 1 << 40
  claim result.describes(bytes), result.body_at == at + header_size
  claim never panics
  claim terminates

  var short = [u32(0); short_list]
  if form_of(bytes) is :short_list {
    for i in 0..short_list { short[i] = listed(bytes, min(i, tile_count(bytes) - 1)) }
  }

  Index {
    form: form_of(bytes),
    tiles: u32(tile_count(bytes)),
    pages: u32(page_count(bytes)),
    middle_bits: middle_bits(bytes),
    body_at: at + header_size,
    low_bits_at: at + low_bits_at(page_count(bytes), 0),
    middle_bits_at: at + low_bits_at(page_count(bytes), tile_count(bytes)),
    short,
  }
}

fn form_of(bytes: [u8]) -> Form {
  if is_scrambled(bytes) { return :scrambled_pages }
  if page_count(bytes) > 0 { return :plain_pages }
  if 0 < tile_count(bytes) <= short_list { :short_list } else { :long_list }
}

// The set's own bytes.
pub spec fn Index.set_in(self, filter: [u8]) -> [u8] {
  at = @body_at - header_size
  end = at + size_for(@tiles, @pages, @middle_bits)
  if 0 <= at and end <= filter.size { filter[at..end] } else { [] }
}

// Whether this index describes a sound set within a filter's bytes.
pub spec fn Index.is_for(self, filter: [u8]) -> Bool {
  is_sound(@set_in(filter)) and @describes(@set_in(filter))
}

pub spec fn Index.describes(self, bytes: [u8]) -> Bool {
  is_sized(bytes)
    and @form == form_of(bytes)
    and @tiles == tile_count(bytes)
    and @pages == page_count(bytes)
    and @middle_bits == middle_bits(bytes)
    and @low_bits_at == @body_at + 4 * (@pages + 1)
    and @middle_bits_at == @low_bits_at + 2 * @tiles
    and if @form is :short_list {
      every i in 0..short_list { @short[i] == listed(bytes, min(i, @tiles - 1)) }
    }
}

pub inline fn Index.has(self, filter: [u8], tile: u32) -> Bool {
  proved require @is_for(filter)
  claim result == holds(@set_in(filter), tile)
  claim never panics
  claim terminates

  @has_in(@form, filter, tile)
}

// A caller that names the form gets just that form's search, which leaves it more registers.
inline fn Index.has_in(self, form: Form, filter: [u8], tile: u32) -> Bool {
  proved require @is_for(filter), form == @form
  claim result == holds(@set_in(filter), tile)
  claim never panics
  claim terminates

  if form is :plain_pages { return @plain_pages_have(filter, tile) }
  if form is :scrambled_pages { return @scrambled_pages_have(filter, tile) }
  if form is :short_list { @short_list_has(tile) } else { @list_has(filter, tile) }
}

inline fn Index.plain_pages_have(self, filter: [u8], tile: u32) -> Bool {
  proved require @is_for(filter), @form is :plain_pages
  claim result == holds(@set_in(filter), tile)
  claim never panics
  claim terminates

  // A tile past the last page searches an empty stretch, since a branch couldn't be predicted.
  page = page_of(tile, 0)
  (start, end) = @bounds(filter, min(page, @pages - 1))
  (found, after) = @candidates(filter, if page < @pages { start } else { end }, end, tile, 0)
  found < after
}

inline fn Index.scrambled_pages_have(self, filter: [u8], tile: u32) -> Bool {
  proved require @is_for(filter), @form is :scrambled_pages
  claim result == holds(@set_in(filter), tile)
  claim never panics
  claim terminates

  key = scrambled(tile)
  (start, end) = @bounds(filter, page_of(key, @middle_bits))
  (found, after) = @candidates(filter, start, end, key, @middle_bits)

  // Low bits seldom match by chance, so this nearly always stops at once.
  for i in found..after {
    if @place(filter, i, @middle_bits) == place_of(key, @middle_bits) { return true }
  }

  false
}

// Returns where a page's keys start and end.
inline fn Index.bounds(self, filter: [u8], page: Size) -> (Size, Size) {
  spec set = @set_in(filter)
  proved require @is_for(filter), page < @pages
  claim result == (page_start(set, page), page_start(set, page + 1))
  claim result.0 <= result.1 <= @tiles, ascends_between(set, result.0, result.1)
  claim never panics

  prove is_sound_page(set, page)
  both = filter[@body_at + 4 * page..@body_at + 4 * page + 8]
  (Int(both.load_le32(0)), Int(both.load_le32(4)))
}

// Narrows a page down to a stretch that has the key if the page does. It starts with the same low
// bits, or is empty. A corridor's pages fit in one window, so for them no branch depends on the
// key.
inline fn Index.candidates(
  self,
  filter: [u8],
  first: Size,
  after: Size,
  key: u32,
  bits: Width,
) -> (Size, Size) {
  spec set = @set_in(filter)
  proved require @is_for(filter),
    @pages > 0,
    bits == @middle_bits,
    ascends_between(set, first, after)
  claim first <= result.0, result.1 <= after
  claim every i in first..after {
    if all_places(set)[i] == place_of(key, bits) { result.0 <= i < result.1 }
  }

  claim if result.0 < result.1 { all_places(set)[result.0] % page_size == u16.wrap(key) }
  claim never panics
  claim terminates

  var start = first, end = after
  while end - start > window {
    invariant first <= start <= end <= after
    invariant every i in first..after {
      if all_places(set)[i] == place_of(key, bits) { start <= i < end }
    }

    decreases end - start

    middle = (start + end) / 2
    if @place(filter, middle, bits) <= place_of(key, bits) { start = middle } else { end = middle }
  }

  at = @low_bits_at + 2 * start
  nearby = filter[at..at + 2 * window]
  prove every i in start..end { all_places(set)[i] % page_size == lane_of(nearby, i - start) }
  prove place_of(key, bits) % page_size == u16.wrap(key)
  (start + find_in_window(nearby, u16.wrap(key)), end)
}

inline fn Index.place(self, filter: [u8], i: Size, bits: Width) -> Size {
  proved require @is_for(filter), @pages > 0, bits == @middle_bits, i < @tiles
  claim result == all_places(@set_in(filter))[i]
  claim never panics

  spec set = @set_in(filter)
  proof fields.more_bytes_change_no_field(
    set[low_bits_at(@pages, @tiles)..],
    filter[@middle_bits_at..],
    @tiles,
    i,
    bits,
  )
  low = Int(filter.load_le16(@low_bits_at + 2 * i))
  low + page_size * fields.get(filter[@middle_bits_at..], i, bits)
}

// Returns the first lane that has these bits, or a number past the window if none has.
inline fn find_in_window(nearby: [u8], wanted: u16) -> Size {
  proved require nearby.size == 2 * window
  claim if result < window { lane_of(nearby, result) == wanted }
  claim every k in 0..min(result, window) { lane_of(nearby, k) != wanted }
  claim never panics

  masks.first_set_bit(masks.bitmask_x32(k => lane_of(nearby, k) == wanted))
}

inline fn lane_of(nearby: [u8], k: Int) -> u16 { nearby.load_le16(2 * k) }

// This becomes vector code.
inline fn Index.short_list_has(self, tile: u32) -> Bool {
  claim result == @short.has(tile)

  var found = false
  for k in 0..short_list { found |= @short[k] == tile }
  found
}

fn Index.list_has(self, filter: [u8], tile: u32) -> Bool {
  proved require @is_for(filter), @pages == 0
  claim result == holds(@set_in(filter), tile)
  claim never panics
  claim terminates

  // With `partition_point` here, callers' proofs couldn't tell that a query always returns.
  spec set = @set_in(filter)
  var start = 0, end = Int(@tiles)
  while start < end {
    invariant 0 <= start <= end <= @tiles
    invariant every i in 0..Int(@tiles) {
      if listed(set, i) == tile { start <= i < end }
    }

    decreases end - start

    middle = (start + end) / 2
    found = filter.load_le32(@body_at + 4 * middle)
    if found == tile { return true }
    if found < tile { start = middle + 1 } else { end = middle }
  }

  false
}

// Lowers the flag of each tile that's in the set.
pub simd fn Index.unflag(self, filter: [u8], tiles: [u32], edit flags: [Bool]) {
  require flags.size == tiles.size
  proved require @is_for(filter)
  claim every i in 0..tiles.size {
    flags[i] == ((old flags)[i] and not holds(@set_in(filter), tiles[i]))
  }

  claim never panics
  claim terminates

  // A branch on each flag couldn't be predicted, so they're read 64 at a time.
  for group in 0..tiles.size / 64 {
    invariant every j in 0..tiles.size {
      flags[j] == ((old flags)[j] and not (j < 64 * group and holds(@set_in(filter), tiles[j])))
    }

    // Each form gets a loop of its own.
    some_tiles = tiles.chunk(group, 64)
    edit some_flags = flags.chunk(group, 64)
    match @form {
      :short_list => @unflag_group(:short_list, filter, some_tiles, edit some_flags)
      :long_list => @unflag_group(:long_list, filter, some_tiles, edit some_flags)
      :plain_pages => @unflag_group(:plain_pages, filter, some_tiles, edit some_flags)
      :scrambled_pages => @unflag_group(:scrambled_pages, filter, some_tiles, edit some_flags)
    }
  }

  for i in tiles.size / 64 * 64..tiles.size {
    if flags[i] { flags[i] = not @has(filter, tiles[i]) }
  }
}

inline fn Index.unflag_group(self, form: Form, filter: [u8], tiles: [u32], edit flags: [Bool]) {
  require tiles.size == 64, flags.size == 64
  proved require @is_for(filter), form == @form
  claim every i in 0..tiles.size {
    flags[i] == ((old flags)[i] and not holds(@set_in(filter), tiles[i]))
  }

  claim never panics
  claim terminates

  var raised = masks.bitmask_x64(k => flags[k])
  spec var from = 0
  while raised != 0 {
    invariant 0 <= from <= 64,
      every k in 0..64 { has_bit(raised, k) == (k >= from and (old flags)[k]) }
    invariant every k in 0..tiles.size {
      flags[k] == ((old flags)[k] and not (k < from and holds(@set_in(filter), tiles[k])))
    }

    decreases 64 - from

    i = masks.first_set_bit(raised)
    flags[i] = not @has_in(form, filter, tiles[i])
    raised = masks.clear_first_set_bit(raised)
    spec from = i + 1
  }
}

inline fn tile_count(bytes: [u8]) -> Size { Int(bytes.load_le32(0)) }

inline fn page_count(bytes: [u8]) -> Size { Int(bytes.load_le32(4)) % (1 << 24) }

inline fn middle_bits(bytes: [u8]) -> Width { Int(bytes[7]) }

fn listed(bytes: [u8], i: Int) -> u32 { bytes.load_le32(header_size + 4 * i) }

fn page_start(bytes: [u8], page: Int) -> Size { Int(bytes.load_le32(header_size + 4 * page)) }

fn low_bits(bytes: [u8], i: Int) -> u16 { bytes.load_le16(low_bits_at(page_count(bytes), i)) }

fn place(bytes: [u8], i: Size) -> Size {
  proved require is_sized(bytes), page_count(bytes) > 0, i < tile_count(bytes)
  claim result % page_size == low_bits(bytes, i)
  claim result / page_size == fields.field(
    bytes[low_bits_at(page_count(bytes), tile_count(bytes))..],
    i,
    middle_bits(bytes),
  )
  claim never panics

  middles = bytes[low_bits_at(page_count(bytes), tile_count(bytes))..]
  Int(low_bits(bytes, i)) + page_size * fields.get(middles, i, middle_bits(bytes))
}

inline fn low_bits_at(pages: Size, i: Int) -> Int { header_size + 4 * (pages + 1) + 2 * i }

fn size_for(tiles: Size, pages: Size, middle_bits: Width) -> Int {
  if pages == 0 { return header_size + 4 * tiles }
  low_bits_at(pages, tiles) + max(fields.size_for(tiles, middle_bits), 2 * window)
}
