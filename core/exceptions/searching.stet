// Finds one tile in a set, where it lies within a filter's bytes.

part of exceptions

// The longest list that a query scans. A build no longer saves a longer one, since pages would be
// smaller, but earlier releases did.
const longest_scan = 112

// How a query finds a tile. A list is scanned, by comparing all of its tiles at once, or bisected
// if it's too long for that. In pages, the tile's own page is looked up.
type Search = scan | bisect | plain_lookup | scrambled_lookup

fn search_for(bytes: [u8]) -> Search {
  match form_of(bytes) {
    :list => if 0 < tile_count(bytes) <= longest_scan { :scan } else { :bisect }
    :plain_pages => :plain_lookup
    :scrambled_pages => :scrambled_lookup
  }
}

// Where a set's parts are within a filter's bytes, so that a query needn't work that out. Its body
// is what follows the header.
pub data Index {
  search: Search,
  tiles: u32,
  pages: u32,
  middle_bits: Width,
  body_at: Offset,
  low_bits_at: Offset,
  middle_bits_at: Offset,

  // A copy of a list that's scanned, which repeats its last tile to fill the array.
  scanned: [u32; longest_scan],
}

// The set's own bytes start at byte `at` of the filter's.
pub fn Index.of(bytes: [u8], at: Size) -> Index {
  require has_right_size(bytes), at < 1 << 40
  claim result.describes(bytes), result.body_at == at + header_size
  claim never panics
  claim terminates

  var scanned = [u32(0); longest_scan]
  if search_for(bytes) is :scan {
    for i in 0..longest_scan { scanned[i] = listed(bytes, min(i, tile_count(bytes) - 1)) }
  }

  Index {
    search: search_for(bytes),
    tiles: u32(tile_count(bytes)),
    pages: u32(page_count(bytes)),
    middle_bits: middle_bits(bytes),
    body_at: at + header_size,
    low_bits_at: at + low_bits_at(page_count(bytes), 0),
    middle_bits_at: at + low_bits_at(page_count(bytes), tile_count(bytes)),
    scanned,
  }
}

// The set's own bytes.
pub spec fn Index.set_in(self, filter: [u8]) -> [u8] {
  at = @body_at - header_size
  end = at + size_for(@tiles, @pages, @middle_bits)
  if 0 <= at and end <= filter.size { filter[at..end] } else { [] }
}

// Whether this index describes a sound set within a filter's bytes.
pub spec fn Index.is_for(self, filter: [u8]) -> Bool {
  is_sound(@set_in(filter)) and @describes(@set_in(filter))
}

pub spec fn Index.describes(self, bytes: [u8]) -> Bool {
  is_sized(bytes)
    and @search == search_for(bytes)
    and @tiles == tile_count(bytes)
    and @pages == page_count(bytes)
    and @middle_bits == middle_bits(bytes)
    and @low_bits_at == @body_at + 4 * (@pages + 1)
    and @middle_bits_at == @low_bits_at + 2 * @tiles
    and if @search is :scan {
      every i in 0..longest_scan { @scanned[i] == listed(bytes, min(i, @tiles - 1)) }
    }
}

pub inline fn Index.has(self, filter: [u8], tile: u32) -> Bool {
  proved require @is_for(filter)
  claim result == holds(@set_in(filter), tile)
  claim never panics
  claim terminates

  @has_by(@search, filter, tile)
}

// A caller that names the search gets the code for just that one, which leaves it more registers.
inline fn Index.has_by(self, search: Search, filter: [u8], tile: u32) -> Bool {
  proved require @is_for(filter), search == @search
  claim result == holds(@set_in(filter), tile)
  claim never panics
  claim terminates

  if search is :plain_lookup { return @plain_pages_have(filter, tile) }
  if search is :scrambled_lookup { return @scrambled_pages_have(filter, tile) }
  if search is :scan { @scan_finds(tile) } else { @bisection_finds(filter, tile) }
}

inline fn Index.plain_pages_have(self, filter: [u8], tile: u32) -> Bool {
  proved require @is_for(filter), @search is :plain_lookup
  claim result == holds(@set_in(filter), tile)
  claim never panics
  claim terminates

  // A tile past the last page searches an empty stretch, since a branch couldn't be predicted.
  page = page_of(tile, 0)
  (start, end) = @bounds(filter, min(page, @pages - 1))
  (found, after) = @candidates(filter, if page < @pages { start } else { end }, end, tile, 0)
  found < after
}

inline fn Index.scrambled_pages_have(self, filter: [u8], tile: u32) -> Bool {
  proved require @is_for(filter), @search is :scrambled_lookup
  claim result == holds(@set_in(filter), tile)
  claim never panics
  claim terminates

  code = scrambled(tile)
  (start, end) = @bounds(filter, page_of(code, @middle_bits))
  (found, after) = @candidates(filter, start, end, code, @middle_bits)

  // Low bits seldom match by chance, so this nearly always stops at once.
  for i in found..after {
    if @place(filter, i, @middle_bits) == place_of(code, @middle_bits) { return true }
  }

  false
}

// Returns where a page's codes start and end.
inline fn Index.bounds(self, filter: [u8], page: Size) -> (Size, Size) {
  spec set = @set_in(filter)
  proved require @is_for(filter), page < @pages
  claim result == (page_start(set, page), page_start(set, page + 1))
  claim result.0 <= result.1 <= @tiles, ascends_between(set, result.0, result.1)
  claim never panics

  prove is_sound_page(set, page)
  both = filter[@body_at + 4 * page..@body_at + 4 * page + 8]
  (Int(both.load_le32(0)), Int(both.load_le32(4)))
}

// Narrows a page down to a stretch that has the code if the page does. It starts with the same low
// bits, or is empty. A corridor's pages fit in one window, so for them no branch depends on the
// code.
inline fn Index.candidates(
  self,
  filter: [u8],
  first: Size,
  after: Size,
  code: u32,
  bits: Width,
) -> (Size, Size) {
  spec set = @set_in(filter)
  proved require @is_for(filter),
    is_paged(set),
    bits == @middle_bits,
    ascends_between(set, first, after)
  claim first <= result.0, result.1 <= after
  claim every i in first..after {
    if all_places(set)[i] == place_of(code, bits) { result.0 <= i < result.1 }
  }

  claim if result.0 < result.1 { all_places(set)[result.0] % page_size == u16.wrap(code) }
  claim never panics
  claim terminates

  var start = first, end = after
  while end - start > window {
    invariant first <= start <= end <= after
    invariant every i in first..after {
      if all_places(set)[i] == place_of(code, bits) { start <= i < end }
    }

    decreases end - start

    middle = (start + end) / 2
    if @place(filter, middle, bits) <= place_of(code, bits) { start = middle } else { end = middle }
  }

  at = @low_bits_at + 2 * start
  nearby = filter[at..at + 2 * window]
  prove every i in start..end { all_places(set)[i] % page_size == lane_of(nearby, i - start) }
  prove place_of(code, bits) % page_size == u16.wrap(code)
  (start + find_in_window(nearby, u16.wrap(code)), end)
}

inline fn Index.place(self, filter: [u8], i: Size, bits: Width) -> Size {
  proved require @is_for(filter), is_paged(@set_in(filter)), bits == @middle_bits, i < @tiles
  claim result == all_places(@set_in(filter))[i]
  claim never panics

  spec set = @set_in(filter)
  proof fields.more_bytes_change_no_field(
    set[low_bits_at(@pages, @tiles)..],
    filter[@middle_bits_at..],
    @tiles,
    i,
    bits,
  )
  low = Int(filter.load_le16(@low_bits_at + 2 * i))
  low + page_size * fields.get(filter[@middle_bits_at..], i, bits)
}

// Returns the first lane that has these bits, or a number past the window if none has.
inline fn find_in_window(nearby: [u8], wanted: u16) -> Size {
  proved require nearby.size == 2 * window
  claim if result < window { lane_of(nearby, result) == wanted }
  claim every k in 0..min(result, window) { lane_of(nearby, k) != wanted }
  claim never panics

  masks.first_set_bit(masks.bitmask_x32(k => lane_of(nearby, k) == wanted))
}

inline fn lane_of(nearby: [u8], k: Int) -> u16 { nearby.load_le16(2 * k) }

// This becomes vector code.
inline fn Index.scan_finds(self, tile: u32) -> Bool {
  claim result == @scanned.has(tile)

  var found = false
  for k in 0..longest_scan { found |= @scanned[k] == tile }
  found
}

fn Index.bisection_finds(self, filter: [u8], tile: u32) -> Bool {
  proved require @is_for(filter), @search is :bisect
  claim result == holds(@set_in(filter), tile)
  claim never panics
  claim terminates

  // With `partition_point` here, callers' proofs couldn't tell that a query always returns.
  spec set = @set_in(filter)
  var start = 0, end = Int(@tiles)
  while start < end {
    invariant 0 <= start <= end <= @tiles
    invariant every i in 0..Int(@tiles) {
      if listed(set, i) == tile { start <= i < end }
    }

    decreases end - start

    middle = (start + end) / 2
    found = filter.load_le32(@body_at + 4 * middle)
    if found == tile { return true }
    if found < tile { start = middle + 1 } else { end = middle }
  }

  false
}
