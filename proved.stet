// What's proved about several calls together, from the build to the rover's questions.

import crc
import ./ribbon { Filter, Tile }

// The rule that the package exists for, by the calls that mission control and a rover make.
pub fn the_rover_is_warned_of_every_hazard(hazards: [Tile], route: [Tile], step: Size) -> Bool {
  require step < route.size, hazards.has(route[step])
  claim result

  filter = Filter.load(Filter.build(hazards).saved()) catch _ { return false }
  filter.may_be_hazard(route[step]) and filter.screen(route)[step]
}

pub fn a_saved_filter_answers_the_same(filter: Filter, tile: Tile) -> Bool {
  claim result

  loaded = Filter.load(filter.saved()) catch _ { return false }
  loaded.may_be_hazard(tile) == filter.may_be_hazard(tile)
}

pub fn a_changed_byte_is_refused(filter: Filter, at: Size, byte: u8) -> Bool {
  require at < filter.saved().size, byte != filter.saved()[at]
  claim result

  var damaged = filter.saved().list()
  damaged[at] = byte
  spec end = damaged.size - 4
  prove if at < end {
    crc.crc32_of(0, damaged[..end]) != crc.crc32_of(0, filter.saved()[..end])
  } by {
    crc.crc32_shows_change(0, filter.saved()[..end], at, byte)
  }

  is_refused(damaged)
}

pub fn a_filter_cut_short_is_refused(filter: Filter, size: Size) -> Bool {
  require size < filter.saved().size
  claim result

  is_refused(filter.saved()[..size])
}

pub fn extra_bytes_are_refused(filter: Filter, extra: [u8]) -> Bool {
  require not extra.is_empty()
  claim result

  is_refused(filter.saved() + extra)
}

fn is_refused(saved: [u8]) -> Bool {
  _ = Filter.load(saved) catch _ { return true }
  false
}
