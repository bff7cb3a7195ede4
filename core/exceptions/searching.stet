// Finds one tile in a set, where it lies within a filter's bytes.

part of exceptions

// A query compares a list of up to this many tiles all at once. Pages are smaller than any longer
// one, but earlier releases saved those too.
const short_list = 112

// Where a set's parts are within a filter's bytes, so that a query needn't work that out. Its body
// is what follows the header.
pub data Index {
  form: Form,
  tiles: u32,
  pages: u32,
  middle_bits: Width,
  body_at: Offset,
  low_bits_at: Offset,
  middle_bits_at: Offset,

  // A copy of a short list, which repeats its last tile to fill the array.
  short: [u32; short_list],
}

pub type Form = short_list | long_list | plain_pages | scrambled_pages

// The set's own bytes start at byte `at` of the filter's.
pub fn Index.of(bytes: [u8], at: Size) -> Index {
  require has_right_size(bytes), at < 1 << 40
  claim result.describes(bytes), result.body_at == at + header_size
  claim never panics
  claim terminates

  var short = [u32(0); short_list]
  if form_of(bytes) is :short_list {
    for i in 0..short_list { short[i] = listed(bytes, min(i, tile_count(bytes) - 1)) }
  }

  Index {
    form: form_of(bytes),
    tiles: u32(tile_count(bytes)),
    pages: u32(page_count(bytes)),
    middle_bits: middle_bits(bytes),
    body_at: at + header_size,
    low_bits_at: at + low_bits_at(page_count(bytes), 0),
    middle_bits_at: at + low_bits_at(page_count(bytes), tile_count(bytes)),
    short,
  }
}

fn form_of(bytes: [u8]) -> Form {
  if is_scrambled(bytes) { return :scrambled_pages }
  if page_count(bytes) > 0 { return :plain_pages }
  if 0 < tile_count(bytes) <= short_list { :short_list } else { :long_list }
}

// The set's own bytes.
pub spec fn Index.set_in(self, filter: [u8]) -> [u8] {
  at = @body_at - header_size
  end = at + size_for(@tiles, @pages, @middle_bits)
  if 0 <= at and end <= filter.size { filter[at..end] } else { [] }
}

// Whether this index describes a sound set within a filter's bytes.
pub spec fn Index.is_for(self, filter: [u8]) -> Bool {
  is_sound(@set_in(filter)) and @describes(@set_in(filter))
}

pub spec fn Index.describes(self, bytes: [u8]) -> Bool {
  is_sized(bytes)
    and @form == form_of(bytes)
    and @tiles == tile_count(bytes)
    and @pages == page_count(bytes)
    and @middle_bits == middle_bits(bytes)
    and @low_bits_at == @body_at + 4 * (@pages + 1)
    and @middle_bits_at == @low_bits_at + 2 * @tiles
    and if @form is :short_list {
      every i in 0..short_list { @short[i] == listed(bytes, min(i, @tiles - 1)) }
    }
}

pub inline fn Index.has(self, filter: [u8], tile: u32) -> Bool {
  proved require @is_for(filter)
  claim result == holds(@set_in(filter), tile)
  claim never panics
  claim terminates

  @has_in(@form, filter, tile)
}

// A caller that names the form gets just that form's search, which leaves it more registers.
inline fn Index.has_in(self, form: Form, filter: [u8], tile: u32) -> Bool {
  proved require @is_for(filter), form == @form
  claim result == holds(@set_in(filter), tile)
  claim never panics
  claim terminates

  if form is :plain_pages { return @plain_pages_have(filter, tile) }
  if form is :scrambled_pages { return @scrambled_pages_have(filter, tile) }
  if form is :short_list { @short_list_has(tile) } else { @list_has(filter, tile) }
}

inline fn Index.plain_pages_have(self, filter: [u8], tile: u32) -> Bool {
  proved require @is_for(filter), @form is :plain_pages
  claim result == holds(@set_in(filter), tile)
  claim never panics
  claim terminates

  // A tile past the last page searches an empty stretch, since a branch couldn't be predicted.
  page = page_of(tile, 0)
  (start, end) = @bounds(filter, min(page, @pages - 1))
  (found, after) = @candidates(filter, if page < @pages { start } else { end }, end, tile, 0)
  found < after
}

inline fn Index.scrambled_pages_have(self, filter: [u8], tile: u32) -> Bool {
  proved require @is_for(filter), @form is :scrambled_pages
  claim result == holds(@set_in(filter), tile)
  claim never panics
  claim terminates

  key = scrambled(tile)
  (start, end) = @bounds(filter, page_of(key, @middle_bits))
  (found, after) = @candidates(filter, start, end, key, @middle_bits)

  // Low bits seldom match by chance, so this nearly always stops at once.
  for i in found..after {
    if @place(filter, i, @middle_bits) == place_of(key, @middle_bits) { return true }
  }

  false
}

// Returns where a page's keys start and end.
inline fn Index.bounds(self, filter: [u8], page: Size) -> (Size, Size) {
  spec set = @set_in(filter)
  proved require @is_for(filter), page < @pages
  claim result == (page_start(set, page), page_start(set, page + 1))
  claim result.0 <= result.1 <= @tiles, ascends_between(set, result.0, result.1)
  claim never panics

  prove is_sound_page(set, page)
  both = filter[@body_at + 4 * page..@body_at + 4 * page + 8]
  (Int(both.load_le32(0)), Int(both.load_le32(4)))
}

// Narrows a page down to a stretch that has the key if the page does. It starts with the same low
// bits, or is empty. A corridor's pages fit in one window, so for them no branch depends on the
// key.
inline fn Index.candidates(
  self,
  filter: [u8],
  first: Size,
  after: Size,
  key: u32,
  bits: Width,
) -> (Size, Size) {
  spec set = @set_in(filter)
  proved require @is_for(filter),
    @pages > 0,
    bits == @middle_bits,
    ascends_between(set, first, after)
  claim first <= result.0, result.1 <= after
  claim every i in first..after {
    if all_places(set)[i] == place_of(key, bits) { result.0 <= i < result.1 }
  }

  claim if result.0 < result.1 { all_places(set)[result.0] % page_size == u16.wrap(key) }
  claim never panics
  claim terminates

  var start = first, end = after
  while end - start > window {
    invariant first <= start <= end <= after
    invariant every i in first..after {
      if all_places(set)[i] == place_of(key, bits) { start <= i < end }
    }

    decreases end - start

    middle = (start + end) / 2
    if @place(filter, middle, bits) <= place_of(key, bits) { start = middle } else { end = middle }
  }

  at = @low_bits_at + 2 * start
  nearby = filter[at..at + 2 * window]
  prove every i in start..end { all_places(set)[i] % page_size == lane_of(nearby, i - start) }
  prove place_of(key, bits) % page_size == u16.wrap(key)
  (start + find_in_window(nearby, u16.wrap(key)), end)
}

inline fn Index.place(self, filter: [u8], i: Size, bits: Width) -> Size {
  proved require @is_for(filter), @pages > 0, bits == @middle_bits, i < @tiles
  claim result == all_places(@set_in(filter))[i]
  claim never panics

  spec set = @set_in(filter)
  proof fields.more_bytes_change_no_field(
    set[low_bits_at(@pages, @tiles)..],
    filter[@middle_bits_at..],
    @tiles,
    i,
    bits,
  )
  low = Int(filter.load_le16(@low_bits_at + 2 * i))
  low + page_size * fields.get(filter[@middle_bits_at..], i, bits)
}

// Returns the first lane that has these bits, or a number past the window if none has.
inline fn find_in_window(nearby: [u8], wanted: u16) -> Size {
  proved require nearby.size == 2 * window
  claim if result < window { lane_of(nearby, result) == wanted }
  claim every k in 0..min(result, window) { lane_of(nearby, k) != wanted }
  claim never panics

  masks.first_set_bit(masks.bitmask_x32(k => lane_of(nearby, k) == wanted))
}

inline fn lane_of(nearby: [u8], k: Int) -> u16 { nearby.load_le16(2 * k) }

// This becomes vector code.
inline fn Index.short_list_has(self, tile: u32) -> Bool {
  claim result == @short.has(tile)

  var found = false
  for k in 0..short_list { found |= @short[k] == tile }
  found
}

fn Index.list_has(self, filter: [u8], tile: u32) -> Bool {
  proved require @is_for(filter), @pages == 0
  claim result == holds(@set_in(filter), tile)
  claim never panics
  claim terminates

  // With `partition_point` here, callers' proofs couldn't tell that a query always returns.
  spec set = @set_in(filter)
  var start = 0, end = Int(@tiles)
  while start < end {
    invariant 0 <= start <= end <= @tiles
    invariant every i in 0..Int(@tiles) {
      if listed(set, i) == tile { start <= i < end }
    }

    decreases end - start

    middle = (start + end) / 2
    found = filter.load_le32(@body_at + 4 * middle)
    if found == tile { return true }
    if found < tile { start = middle + 1 } else { end = middle }
  }

  false
}
