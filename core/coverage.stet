// The ground where a filter's slots and exceptions give the answer, as bytes that a query can
// search where they are. Every other tile is flagged, since it's unseen or a hazard. Numbers are
// little-endian.
//
//   8 bytes           the extent's first and last tiles, which are 1 and 0 if it holds none
//   4 bytes           the number of runs outside it
//   8 bytes per run   its first and last tiles. Each run ends before the next one starts
//
// The runs hold the safe tiles that were cleared outside the extent, but they aren't the cleared
// ground itself. They skip some hazards that were cleared, and cross some that weren't
// (safe_ground.stet). A hazard is flagged either way.

import masks
import ./ground { Run, no_tiles }
import ./offsets { Offset }

const header_size = 12
const run_size = 8

// How many runs a query compares at once.
const window = 8

// There's at most one page for this many runs. Along a corridor, a page's then fit in one window.
const runs_per_page = 2

// Whether the bytes follow the format above.
pub spec fn is_sound(bytes: [u8]) -> Bool {
  opaque

  claim if result { is_sized(bytes) }

  is_sized(bytes) and ground.are_in_order(runs_in(bytes))
}

pub spec fn is_sized(bytes: [u8]) -> Bool {
  header_size <= bytes.size < 1 << 36 and bytes.size == header_size + run_size * run_count(bytes)
}

spec fn runs_in(bytes: [u8]) -> [Run] {
  opaque

  require is_sized(bytes)
  claim result.size == run_count(bytes)
  claim every i in 0..result.size { result[i] == listed(bytes, i) }

  range_list(0, run_count(bytes)).map(i => listed(bytes, i))
}

// Whether a tile is in the extent or in one of the runs.
pub spec fn holds(bytes: [u8], tile: u32) -> Bool {
  opaque

  require is_sound(bytes)

  run_at(bytes, 0).has(tile) or ground.covers(runs_in(bytes), tile)
}

pub fn encode(extent: Run, runs: [Run]) -> List<u8> {
  require runs.size < 1 << 32
  proved require ground.are_in_order(runs)
  claim is_sound(result), result.size == header_size + run_size * runs.size
  claim every tile: u32 {
    holds(result, tile) == (extent.has(tile) or ground.covers(runs, tile))
  }

  claim never panics
  claim terminates

  var bytes = List<u8>()
  bytes.put_le64(word_of(if extent.is_empty() { no_tiles } else { extent }))
  bytes.put_le32(u32(runs.size))
  bytes.put_le64s(runs, word_of)
  bytes
}

fn word_of(run: Run) -> u64 { u64(run.first) + (u64(run.last) << 32) }

// Returns the size of the coverage that these bytes start with. If they're cut short, that's more
// than they have.
pub fn size_at_start(bytes: [u8]) -> Size {
  if bytes.size < header_size { header_size } else { header_size + run_size * run_count(bytes) }
}

// Whether the runs are all there, and each holds a tile and ends before the next one starts. A
// search relies on that.
pub fn is_in_order(bytes: [u8]) -> Bool {
  claim result == is_sound(bytes)
  claim never panics
  claim terminates

  if bytes.size != size_at_start(bytes) { return false }
  for i in 0..run_count(bytes) {
    if listed(bytes, i).is_empty() { return false }
    if i > 0 and listed(bytes, i - 1).last >= listed(bytes, i).first { return false }
  }

  true
}

// The extent, and where the runs are within a filter's bytes.
pub data Index { extent: Run, runs: u32, runs_at: Offset, pages: Pages }

// The coverage's own bytes start at byte `at` of the filter's.
pub fn Index.of(bytes: [u8], at: Size) -> Index {
  require is_in_order(bytes), at < 1 << 40
  claim result.describes(bytes), result.runs_at == at + header_size
  claim never panics
  claim terminates

  Index {
    extent: run_at(bytes, 0),
    runs: u32(run_count(bytes)),
    runs_at: at + header_size,
    pages: Pages.of(bytes),
  }
}

// Tiles that differ only in their low `bits` share a page. Only the `width` runs from a page's
// start on can reach into it, so a query searches just those.
data Pages { bits: PageBits, starts: List<u32>, width: Size }

type PageBits = Int where 0 <= it <= 32

// Whether these pages lead a search to each of the runs. If they fit in a window, it needs none.
spec fn Pages.lead_to(self, runs: [Run]) -> Bool {
  opaque

  if runs.size < window { return true }
  @starts.size > 0
    and every start in @starts { start + @width <= runs.size }
    and every i in 0..runs.size {
      page_of(runs[i].last, @bits) < @starts.size
        and every page in page_of(runs[i].first, @bits)..page_of(runs[i].last, @bits) + 1 {
          @starts[page] <= i < @starts[page] + @width
        }
    }
}

fn Pages.of(bytes: [u8]) -> Pages {
  proved require is_sound(bytes)
  claim result.lead_to(runs_in(bytes))
  claim never panics
  claim terminates

  runs = run_count(bytes)
  if runs < window { return Pages { bits: 0, starts: [], width: 0 } }

  bits = page_bits(listed(bytes, runs - 1).last, runs)
  var starts = List<u32>(), width = 1
  spec all = runs_in(bytes)
  for i in 0..runs {
    invariant 1 <= width <= max(i, 1), every start in starts { start < i }
    invariant starts.size == if i == 0 { 0 } else { page_of(all[i - 1].last, bits) + 1 }
    invariant every q in 0..starts.size {
      every p in 0..q { starts[p] <= starts[q] }
    }

    invariant every j in 0..i {
      page_of(all[j].last, bits) < starts.size
        and every page in page_of(all[j].first, bits)..page_of(all[j].last, bits) + 1 {
          starts[page] <= j < starts[page] + width
        }
    }

    run = listed(bytes, i)
    proof if i > 0 { pages_ascend(all[i - 1].last, run.last, bits) }
    starts.grow_to(page_of(run.last, bits) + 1, u32(i))
    width = max(width, i + 1 - starts[page_of(run.first, bits)])
  }

  Pages { bits, starts: starts.map(start => min(start, u32(runs - width))), width }
}

// A tile past the last run counts as being in the last page, which saves a branch.
inline fn Pages.start_for(self, tile: u32) -> Size {
  proved require @starts.size > 0

  Int(@starts[min(page_of(tile, @bits), @starts.size - 1)])
}

fn page_bits(last: u32, runs: Size) -> PageBits {
  for bits in 0..32 {
    if page_of(last, bits) * runs_per_page < runs { return bits }
  }

  32
}

inline fn page_of(tile: u32, bits: PageBits) -> Size { Int(tile) >> bits }

proof fn pages_ascend(low: u32, high: u32, bits: PageBits) {
  require low <= high
  claim page_of(low, bits) <= page_of(high, bits)
}

// The coverage's own bytes.
pub spec fn Index.bytes_in(self, filter: [u8]) -> [u8] {
  at = @runs_at - header_size
  end = @runs_at + run_size * @runs
  if 0 <= at and end <= filter.size { filter[at..end] } else { [] }
}

// Whether this index describes a sound coverage within a filter's bytes.
pub spec fn Index.is_for(self, filter: [u8]) -> Bool { @describes(@bytes_in(filter)) }

pub spec fn Index.describes(self, bytes: [u8]) -> Bool {
  is_sound(bytes)
    and @extent == run_at(bytes, 0)
    and @runs == run_count(bytes)
    and @pages.lead_to(runs_in(bytes))
}

pub inline fn Index.has(self, filter: [u8], tile: u32) -> Bool {
  proved require @is_for(filter)
  claim result == holds(@bytes_in(filter), tile)
  claim never panics
  claim terminates

  @extent.has(tile) or @runs_have(filter, tile)
}

pub inline fn Index.runs_have(self, filter: [u8], tile: u32) -> Bool {
  proved require @is_for(filter), not @extent.has(tile)
  claim result == holds(@bytes_in(filter), tile)
  claim never panics
  claim terminates

  runs = filter[@runs_at..@runs_at + run_size * Int(@runs)]
  spec all = runs_in(@bytes_in(filter))
  if @runs < window { return any_has(runs, 0, @runs, tile) }

  // This keeps half of the runs whichever way it goes, so no branch depends on the tile.
  var start = @pages.start_for(tile), count = @pages.width
  while count > window {
    invariant every i in 0..all.size {
      if all[i].has(tile) { start <= i < start + count }
    }

    decreases count

    half = count / 2
    if run_at(runs, run_size * (start + half)).first <= tile { start += half }
    count -= half
  }

  any_has(runs, min(start, @runs - window), window, tile)
}

// Whether a tile is in any of the `count` runs from `start` on. This becomes vector code.
inline fn any_has(runs: [u8], start: Size, count: Size, tile: u32) -> Bool {
  proved require run_size * (start + count) <= runs.size
  claim result == any i in start..start + count { run_at(runs, run_size * i).has(tile) }
  claim never panics

  nearby = runs[run_size * start..run_size * (start + count)]
  var found = false
  for k in 0..count {
    word = nearby.load_le64(run_size * k)
    found |= ((word & 0xffff_ffff) <= u64(tile)) & (u64(tile) <= (word >> 32))
  }

  found
}

// Raises the flag of each tile that's neither in the extent nor in a run.
pub simd fn Index.flag_unseen(self, filter: [u8], tiles: [u32], edit flags: [Bool]) {
  require flags.size == tiles.size
  proved require @is_for(filter)
  claim every i in 0..tiles.size {
    flags[i] == ((old flags)[i] or not holds(@bytes_in(filter), tiles[i]))
  }

  claim never panics
  claim terminates

  // With no runs to search, the loop becomes vector code.
  if @runs == 0 {
    for i, tile in tiles { flags[i] |= not @extent.has(tile) }
    return
  }

  // A branch on the extent couldn't be predicted, so the tiles outside it are found 64 at a time.
  for group in 0..tiles.size / 64 {
    invariant every j in 0..tiles.size {
      flags[j] == ((old flags)[j] or (j < 64 * group and not holds(@bytes_in(filter), tiles[j])))
    }

    @flag_group(filter, tiles.chunk(group, 64), edit flags.chunk(group, 64))
  }

  for i in tiles.size / 64 * 64..tiles.size { flags[i] |= not @has(filter, tiles[i]) }
}

inline fn Index.flag_group(self, filter: [u8], tiles: [u32], edit flags: [Bool]) {
  require tiles.size == 64, flags.size == 64
  proved require @is_for(filter)
  claim every i in 0..tiles.size {
    flags[i] == ((old flags)[i] or not holds(@bytes_in(filter), tiles[i]))
  }

  claim never panics
  claim terminates

  var outside = masks.bitmask_x64(k => not @extent.has(tiles[k]))
  spec var from = 0
  while outside != 0 {
    invariant 0 <= from <= 64,
      every k in 0..64 {
        has_bit(outside, k) == (k >= from and not @extent.has(tiles[k]))
      }

    invariant every k in 0..tiles.size {
      flags[k] == ((old flags)[k] or (k < from and not holds(@bytes_in(filter), tiles[k])))
    }

    decreases 64 - from

    i = masks.first_set_bit(outside)
    flags[i] |= not @runs_have(filter, tiles[i])
    outside = masks.clear_first_set_bit(outside)
    spec from = i + 1
  }
}

fn run_count(bytes: [u8]) -> Size { Int(bytes.load_le32(8)) }

fn listed(bytes: [u8], i: Int) -> Run { run_at(bytes, header_size + run_size * i) }

inline fn run_at(bytes: [u8], at: Int) -> Run {
  Run { first: bytes.load_le32(at), last: bytes.load_le32(at + 4) }
}
