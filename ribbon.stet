// A compact filter that tells a rover which terrain tiles might be hazardous.
//
//     filter = ribbon.Filter.build(hazards)
//     if filter.may_be_hazard(tile) { … }
//
// It takes about 6.7 bits per hazard. It flags every hazard, and about 1 safe tile in 64, except
// on ground that was cleared. If it's told the survey's extent, it also flags the tiles outside
// that weren't cleared.

pub module

import ./core/building
import ./core/coverage
import ./core/exceptions
import ./core/ground { Walk, all_tiles }
import ./core/layout
import ./core/probe
import ./core/safe_ground
import ./core/screening
import ./core/solver { OutOfRoom }
import ./core/sorted_tiles { ascend }

part core/build_steps

// How many tiles a core takes at a time, in `screen`. For a shorter list, waking the other cores
// costs as much as it saves, and slows down what the caller does next.
const tiles_per_part = 16_384

// A tile's number, such as `row * width + column`.
pub type Tile = u32

// The tiles from `first` to `last`, both included. If `first` is after `last`, there are none.
pub type Run = ground.Run

// Whether any of these runs holds the tile.
pub spec fn is_on(runs: [Run], tile: Tile) -> Bool { ground.covers(runs, tile) }

// Why saved bytes weren't loaded.
pub type Refusal = layout.Refusal

pub type Filter {
  bytes: List<u8>,
  entries: probe.Entries,
  exceptions: exceptions.Index?,
  coverage: coverage.Index?,
}
  claim probe.describes(@entries, @bytes), layout.is_indexed_by(@bytes, @exceptions)
  claim layout.is_covered_by(@bytes, @coverage)

// Whether false alarms were removed from it, which version 1 of the format can't say.
pub spec fn Filter.has_exceptions(self) -> Bool { layout.has_exceptions(@bytes) }

// Whether its extent leaves out any tile, which versions 1 and 2 can't say.
pub spec fn Filter.has_extent(self) -> Bool { layout.has_extent(@bytes) }

// Builds a filter, on all cores. The order of the hazards and any repeats make no difference to it.
// It flags every tile outside the survey's extent, since nobody has looked there.
pub fn Filter.build(hazards: [Tile], extent: Run = all_tiles) -> Filter {
  claim every hazard in hazards { result.may_be_hazard(hazard) }
  claim every tile: Tile {
    result.may_be_hazard(tile) == (not extent.has(tile) or solved(hazards).may_be_hazard(tile))
  }

  claim if hazards.is_empty() {
    every tile: Tile { result.may_be_hazard(tile) == not extent.has(tile) }
  }

  // Every release can load it, unless the extent leaves out a tile.
  claim not result.has_exceptions(), result.has_extent() == (extent != all_tiles)

  // Either of these takes a filter of over 200 GB.
  claim never panics except [OutOfRoom.give_up, layout.too_large]
  claim terminates

  solved(hazards).limited_to(extent, [])
}

// The conflicts are the hazards that lie on cleared ground, in ascending order, each once.
pub data ClearedBuild { filter: Filter, conflicts: List<Tile> }

// Builds a filter that has no false alarms on the cleared ground, and otherwise answers as
// `build`'s does. The runs may come in any order, and may overlap. Ground that's cleared stays so
// even outside the extent.
pub fn Filter.build_cleared(
  hazards: [Tile],
  cleared: [Run],
  extent: Run = all_tiles,
) -> ClearedBuild {
  claim every hazard in hazards { result.filter.may_be_hazard(hazard) }

  // On cleared ground just the hazards are flagged, and elsewhere no answer changes.
  claim every tile: Tile {
    result.filter.may_be_hazard(tile)
      == if is_on(cleared, tile) {
        hazards.has(tile)
      } else {
        Filter.build(hazards, extent).may_be_hazard(tile)
      }
  }

  // Clearing that changes no answer changes no bytes.
  claim if every tile: Tile {
    result.filter.may_be_hazard(tile) == Filter.build(hazards, extent).may_be_hazard(tile)
  } {
    result.filter.saved() == Filter.build(hazards, extent).saved()
  }

  claim every tile: Tile {
    result.conflicts.has(tile) == (hazards.has(tile) and is_on(cleared, tile))
  }

  claim every i in 1..result.conflicts.size { result.conflicts[i - 1] < result.conflicts[i] }
  claim result.filter.has_extent() == (extent != all_tiles)
  claim never panics except [OutOfRoom.give_up, layout.too_large]
  claim terminates

  uncleared = solved(hazards)
  walk = Walk.over(cleared)
  outside = walk.outside(extent)
  flagged = uncleared.flagged_on(walk)
  if flagged.is_empty() and outside.is_empty() {
    return ClearedBuild { filter: uncleared.limited_to(extent, []), conflicts: [] }
  }

  sorted = sorted_tiles.sorted_copy(hazards)
  (conflicts, false_alarms) = sorted_tiles.separate(flagged, sorted)
  saved_runs = safe_ground.runs_for(outside, sorted)

  // The format can count them, since a filter that flags anything has a hazard, which isn't one.
  prove false_alarms.size < 1 << 32 by {
    if not false_alarms.is_empty() {
      prove uncleared.may_be_hazard(false_alarms[0])
      sorted_tiles.fewer_than_all(false_alarms, hazards[0])
    }
  }

  filter = uncleared.without(false_alarms).limited_to(extent, saved_runs)

  // Anything that was saved changes the answer for its first tile.
  prove if false_alarms.first() is some(tile) {
    not filter.may_be_hazard(tile) and Filter.build(hazards, extent).may_be_hazard(tile)
  }

  prove if saved_runs.first() is some(run) {
    not filter.may_be_hazard(run.first) and Filter.build(hazards, extent).may_be_hazard(run.first)
  }

  ClearedBuild { filter, conflicts }
}

// Returns true for every hazard. Of the other tiles that weren't cleared, it does for all that are
// outside the extent, and for about 1 in 64 inside. So false means that it's safe.
pub simd fn Filter.may_be_hazard(self, tile: Tile) -> Bool {
  claim result == layout.flags(@bytes, tile)
  claim never panics
  claim terminates
  claim never allocates

  // Asking this first gives a filter with neither its own copy of the code, which saves no
  // registers.
  if @coverage is none and @exceptions is none { return @flags_if_seen(tile) }
  if @coverage is some(seen) and not seen.extent.has(tile) { return @flags_outside(seen, tile) }
  @flags_if_seen(tile)
}

// This is a function of its own, so that its search takes no registers from other queries.
simd fn Filter.flags_outside(self, seen: coverage.Index, tile: Tile) -> Bool {
  proved require layout.is_covered_by(@bytes, seen), not seen.extent.has(tile)
  claim result == layout.flags(@bytes, tile)
  claim never panics
  claim terminates

  not seen.runs_have(@bytes, tile) or @flags_if_seen(tile)
}

// What the slots and the exceptions say about a tile.
inline fn Filter.flags_if_seen(self, tile: Tile) -> Bool {
  claim result == layout.flags_if_seen(@bytes, tile)
  claim never panics
  claim terminates

  if @entries.is_empty() { return false }

  // The paths part before the probe, so that a filter with no exceptions keeps nothing for later.
  index = @exceptions else return probe.may_be_hazard(@bytes, @entries, tile)
  probe.may_be_hazard(@bytes, @entries, tile) and not index.has(@bytes, tile)
}

// Returns `may_be_hazard` for each tile. With a large filter it's about twice as fast as asking one
// at a time, since the waits for memory overlap. A very long list is shared among the cores.
pub fn Filter.screen(self, tiles: [Tile]) -> List<Bool> {
  claim result.size == tiles.size
  claim every i in 0..tiles.size { result[i] == @may_be_hazard(tiles[i]) }
  claim never panics
  claim terminates

  if @entries.is_empty() or tiles.size < screening.group_size {
    return tiles.map(tile => @may_be_hazard(tile))
  }

  var flags = List.filled(tiles.size, false)
  flags.parallel_chunks(tiles_per_part, (start, edit part) => {
    @screen_part(tiles[start..start + part.size], edit part)
  })

  flags
}

fn Filter.screen_part(self, tiles: [Tile], edit flags: [Bool]) {
  require not @entries.is_empty(), flags.size == tiles.size
  claim every i in 0..tiles.size { flags[i] == layout.flags(@bytes, tiles[i]) }
  claim never panics
  claim terminates

  screening.screen(@bytes, @entries, tiles, edit flags)
  if @exceptions is some(index) { index.unflag(@bytes, tiles, edit flags) }
  if @coverage is some(seen) { seen.flag_unseen(@bytes, tiles, edit flags) }
}

// Returns the bytes to save. They're also nearly all the memory that the filter uses.
pub fn Filter.saved(self) -> [u8] { @bytes }

// Checks saved bytes, and makes them the filter's own, without a copy.
pub fn Filter.load(take saved: List<u8>) -> Filter fails Refusal {
  claim fails == not layout.is_intact(old saved)
  claim if succeeds { result.saved() == old saved }
  claim never panics
  claim terminates

  layout.check(saved)
  Filter {
    entries: probe.entries_of(saved),
    exceptions: layout.exceptions_index(saved),
    coverage: layout.coverage_index(saved),
    bytes: saved,
  }
}
