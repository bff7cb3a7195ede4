// What's proved about several calls together, from the build to the rover's questions.

import crc
import ./ribbon { Filter, Run, Tile }

// The rule that the package exists for, by the calls that mission control and a rover make.
pub fn the_rover_is_warned_of_every_hazard(
  hazards: [Tile],
  extent: Run,
  route: [Tile],
  step: Size,
) -> Bool {
  require step < route.size, hazards.has(route[step])
  claim result

  filter = Filter.load(Filter.build(hazards, extent).saved()) catch _ { return false }
  filter.may_be_hazard(route[step]) and filter.screen(route)[step]
}

pub fn clearing_hides_no_hazard(
  hazards: [Tile],
  cleared: [Run],
  extent: Run,
  route: [Tile],
  step: Size,
) -> Bool {
  require step < route.size, hazards.has(route[step])
  claim result

  always_answers(Filter.build_cleared(hazards, cleared, extent).filter, route, step, true)
}

pub fn safe_cleared_ground_is_never_flagged(
  hazards: [Tile],
  cleared: [Run],
  extent: Run,
  route: [Tile],
  step: Size,
) -> Bool {
  require step < route.size, not hazards.has(route[step])
  require cleared.any(run => run.first <= route[step] <= run.last)
  claim result

  always_answers(Filter.build_cleared(hazards, cleared, extent).filter, route, step, false)
}

pub fn clearing_changes_no_other_answer(
  hazards: [Tile],
  cleared: [Run],
  extent: Run,
  route: [Tile],
  step: Size,
) -> Bool {
  require step < route.size, cleared.all(run => route[step] < run.first or route[step] > run.last)
  claim result

  before = Filter.build(hazards, extent).may_be_hazard(route[step])
  always_answers(Filter.build_cleared(hazards, cleared, extent).filter, route, step, before)
}

// The harm that an extent is there to prevent.
pub fn ground_that_nobody_looked_at_is_flagged(
  hazards: [Tile],
  cleared: [Run],
  extent: Run,
  route: [Tile],
  step: Size,
) -> Bool {
  require step < route.size, route[step] < extent.first or route[step] > extent.last
  require cleared.all(run => route[step] < run.first or route[step] > run.last)
  claim result

  always_answers(Filter.build(hazards, extent), route, step, true)
    and always_answers(Filter.build_cleared(hazards, cleared, extent).filter, route, step, true)
}

pub fn an_extent_changes_no_answer_inside_it(
  hazards: [Tile],
  cleared: [Run],
  extent: Run,
  route: [Tile],
  step: Size,
) -> Bool {
  require step < route.size, extent.first <= route[step] <= extent.last
  claim result

  alone = Filter.build(hazards).may_be_hazard(route[step])
  once_cleared = Filter.build_cleared(hazards, cleared).filter.may_be_hazard(route[step])
  always_answers(Filter.build(hazards, extent), route, step, alone)
    and always_answers(
      Filter.build_cleared(hazards, cleared, extent).filter,
      route,
      step,
      once_cleared,
    )
}

// Whether a step gets this answer by single query and by list, before and after a save and a load.
fn always_answers(filter: Filter, route: [Tile], step: Size, answer: Bool) -> Bool {
  require step < route.size
  claim result == (filter.may_be_hazard(route[step]) == answer)

  loaded = Filter.load(filter.saved()) catch _ { return false }
  filter.may_be_hazard(route[step]) == answer
    and filter.screen(route)[step] == answer
    and loaded.may_be_hazard(route[step]) == answer
    and loaded.screen(route)[step] == answer
}

pub fn a_saved_filter_answers_the_same(filter: Filter, tile: Tile) -> Bool {
  claim result

  loaded = Filter.load(filter.saved()) catch _ { return false }
  loaded.may_be_hazard(tile) == filter.may_be_hazard(tile)
}

pub fn a_changed_byte_is_refused(filter: Filter, at: Size, byte: u8) -> Bool {
  require at < filter.saved().size, byte != filter.saved()[at]
  claim result

  var damaged = filter.saved().list()
  damaged[at] = byte
  spec end = damaged.size - 4
  prove if at < end {
    crc.crc32_of(0, damaged[..end]) != crc.crc32_of(0, filter.saved()[..end])
  } by {
    crc.crc32_shows_change(0, filter.saved()[..end], at, byte)
  }

  is_refused(damaged)
}

pub fn a_filter_cut_short_is_refused(filter: Filter, size: Size) -> Bool {
  require size < filter.saved().size
  claim result

  is_refused(filter.saved()[..size])
}

pub fn extra_bytes_are_refused(filter: Filter, extra: [u8]) -> Bool {
  require not extra.is_empty()
  claim result

  is_refused(filter.saved() + extra)
}

fn is_refused(saved: [u8]) -> Bool {
  _ = Filter.load(saved) catch _ { return true }
  false
}
