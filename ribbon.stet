// A compact filter that tells a rover which terrain tiles might be hazardous.
//
//     filter = ribbon.Filter.build(hazards)
//     if filter.may_be_hazard(tile) { … }
//
// It takes about 6.7 bits per hazard. It flags every hazard, and about 1 safe tile in 64.

pub module

import ./core/building
import ./core/exceptions
import ./core/layout
import ./core/probe
import ./core/screening
import ./core/solver { OutOfRoom }

// How many tiles a core takes at a time, in `screen`. For a shorter list, waking the other cores
// costs as much as it saves, and slows down what the caller does next.
const tiles_per_part = 16_384

// A tile's number, such as `row * width + column`.
pub type Tile = u32

// Why saved bytes weren't loaded.
pub type Refusal = layout.Refusal

pub type Filter { bytes: List<u8>, entries: probe.Entries, exceptions: exceptions.Index? }
  claim probe.describes(@entries, @bytes), @exceptions == layout.exceptions_index(@bytes)

// Builds a filter, on all cores. The order of the hazards and any repeats make no difference to it.
pub fn Filter.build(hazards: [Tile]) -> Filter {
  claim every hazard in hazards { result.may_be_hazard(hazard) }
  claim if hazards.is_empty() {
    every tile: Tile { not result.may_be_hazard(tile) }
  }

  // Either of these takes a filter of over 200 GB.
  claim never panics except [OutOfRoom.give_up, layout.too_large]
  claim terminates

  solutions = building.solve_shards(hazards) catch e { e.give_up() }
  bytes = layout.encode(solutions)

  // Each hazard's equation is solved in its shard, and the bytes read back as those shards.
  prove every hazard in hazards { layout.flags(bytes, hazard) }

  Filter.load(bytes) catch _ { never }
}

// Returns true for every hazard, and for about 1 safe tile in 64. So false means that it's safe.
pub simd fn Filter.may_be_hazard(self, tile: Tile) -> Bool {
  claim result == layout.flags(@bytes, tile)
  claim never panics
  claim terminates
  claim never allocates

  if @entries.is_empty() { return false }
  matches = probe.may_be_hazard(@bytes, @entries, tile)
  index = @exceptions else return matches
  matches and not index.has(@bytes, tile)
}

// Returns `may_be_hazard` for each tile. With a large filter it's about twice as fast as asking one
// at a time, since the waits for memory overlap. A very long list is shared among the cores.
pub fn Filter.screen(self, tiles: [Tile]) -> List<Bool> {
  claim result.size == tiles.size
  claim every i in 0..tiles.size { result[i] == @may_be_hazard(tiles[i]) }
  claim never panics
  claim terminates

  if @entries.is_empty() or tiles.size < screening.group_size {
    return tiles.map(tile => @may_be_hazard(tile))
  }

  var flags = List.filled(tiles.size, false)
  flags.parallel_chunks(tiles_per_part, (start, edit part) => {
    asked = tiles[start..start + part.size]
    screening.screen(@bytes, @entries, asked, edit part)
    if @exceptions is some(index) { index.unflag(@bytes, asked, edit part) }
  })

  flags
}

// Returns the bytes to save. They're also nearly all the memory that the filter uses.
pub fn Filter.saved(self) -> [u8] { @bytes }

// Checks saved bytes, and makes them the filter's own, without a copy.
pub fn Filter.load(take saved: List<u8>) -> Filter fails Refusal {
  claim fails == not layout.is_intact(old saved)
  claim if succeeds { result.saved() == old saved }
  claim never panics
  claim terminates

  layout.check(saved)
  Filter {
    entries: probe.entries_of(saved),
    exceptions: layout.exceptions_index(saved),
    bytes: saved,
  }
}
