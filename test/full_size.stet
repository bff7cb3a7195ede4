// Builds filters of about four million hazards on the billion-tile terrain, with and without
// cleared ground or an extent, and checks their answers, their size and their speed.
import cores
import crc
import random
import ribbon { Filter, Run, Tile }
import ../support/checks { check, flagged, timed }
import ../support/corridors { Cleared }
import ../support/terrains { usual }

const query_count = 10_000_000

// The CRC-64 of the filter that the first release built from the same survey.
const first_release: u64 = 0x70b9_af9d_7ae2_9f2c

fn main() {
  cleared = corridors.clear(usual, usual.corridor(400), [20_000, 20_250])
  (spaced, with_corridor) = (cleared.hazards, cleared.filter)
  compare_with_uncleared(cleared)
  list_it_many_times(spaced, with_corridor)
  flag_past_the_edge(spaced, with_corridor)
  survey_the_middle_rows(spaced, with_corridor)

  hazards = usual.survey(10_500, seed: 7)
  surveyed = Set.of(hazards)
  var rng = random.new(8)
  safe = usual.scattered(query_count, edit rng).filter(tile => not surveyed.has(tile))

  built = timed("build from {hazards.size.with_commas()} hazards", () => Filter.build(hazards))
  loaded = timed("load", () => Filter.load(built.saved()))
  flags = timed("screen {safe.size.with_commas()} safe tiles", () => loaded.screen(safe))
  single_flags = timed("ask one at a time", () => safe.map(tile => built.may_be_hazard(tile)))

  bits = F64(8 * built.saved().size) / F64(surveyed.size)
  percent = F64(100 * flags.count(flag => flag)) / F64(safe.size)
  Console.print("{bits.to_fixed(2)} bits per hazard, {percent.to_fixed(2)}% false alarms")

  check(hazards.all(tile => loaded.may_be_hazard(tile)), "a hazard was reported safe")
  check(flags == single_flags, "the loaded filter's answers differ from the built one's")
  check(6.6 < bits < 6.8, "the size isn't about 6.7 bits per hazard")
  check(1.5 < percent < 1.63, "false alarms aren't about 1 in 64")
  check(crc.crc64(0, built.saved()) == first_release, "the bytes differ from the first release's")
  repeated = hazards + hazards
  check(Filter.build(repeated).saved() == built.saved(), "repeats changed the filter")

  // The proofs assume that a loop on several cores gives a plain loop's result, so this tries it.
  for count in [3, 2, 1] {
    cores.at_most(count)
    on_cores = "on {count.with_noun("core", "cores")}"
    check(Filter.build(repeated).saved() == built.saved(), "the bytes differ {on_cores}")
    check(loaded.screen(safe) == single_flags, "screening's answers differ {on_cores}")
    check(loaded.screen(hazards).all(flag => flag), "screening missed a hazard {on_cores}")
    again = Filter.build_cleared(spaced, usual.corridor(400)).filter
    check(again.saved() == with_corridor.saved(), "the cleared bytes differ {on_cores}")
  }
}

fn compare_with_uncleared(cleared: Cleared) {
  check(cleared.alone.saved().size == 3_336_956, "the uncleared filter's size changed")
  check(cleared.was_flagged.size == 204_911, "the uncleared filter's answers changed")

  outside = usual.tiles_in([0, 19_998, 19_999, 20_400, 20_401, 39_999])
  expected = flagged(cleared.alone, outside)
  for filter in [cleared.filter, Filter.load(cleared.filter.saved())] {
    check(flagged(filter, outside) == expected, "an answer changed outside the corridor")
  }
}

// `once` is the filter for the corridor when it's listed once.
fn list_it_many_times(hazards: [Tile], once: Filter) {
  runs = usual.corridor(400)
  repeated = List.filled_by(1000 * runs.size, i => runs[i * 7919 % runs.size])
  again = timed("clear it a thousand times over", () => Filter.build_cleared(hazards, repeated))
  check(again.filter.saved() == once.saved(), "repeated runs changed the filter")
  cut = usual.cut_corridor(1000)
  recut = timed("clear it cut differently each time", () => Filter.build_cleared(hazards, cut))
  check(recut.filter.saved() == once.saved(), "the cuts changed the filter")
}

// The extent is the terrain, and `unlimited` is the corridor's filter without one.
fn flag_past_the_edge(hazards: [Tile], unlimited: Filter) {
  extent = usual.whole()
  built = timed("clear a corridor, with an extent", () => {
    Filter.build_cleared(hazards, usual.corridor(400), extent)
  })

  past_edge = List.filled_by(40_000, i => extent.last + 1 + u32(i))
  check(unlimited.saved().size == 3_707_890, "the size without an extent changed")
  check(flagged(unlimited, past_edge).size == 619, "the answers without an extent changed")
  check(built.filter.saved().size <= 3_707_954, "the extent takes over 64 bytes")
  check(built.conflicts == usual.tiles_in([20_000, 20_250]), "the extent changed the conflicts")

  var rng = random.new(9)
  inside = hazards
    + usual.tiles_in([0, 19_999, 20_001, 20_399, 20_400, 39_999])
    + usual.scattered(2_000_000, edit rng)
  expected = flagged(unlimited, inside)
  for filter in [built.filter, Filter.load(built.filter.saved())] {
    check(flagged(filter, past_edge) == past_edge, "a tile past the edge was reported safe")
    check(flagged(filter, inside) == expected, "an answer changed inside the extent")
  }
}

// The extent starts and ends within the corridor, which goes on past it both ways.
fn survey_the_middle_rows(hazards: [Tile], unlimited: Filter) {
  extent = Run { first: usual.tile_at(20_100, 5000), last: usual.tile_at(20_100, 15_000) }
  built = timed("clear a corridor that leaves the extent", () => {
    Filter.build_cleared(hazards, usual.corridor(400), extent)
  })

  tiles = usual.tiles_in([0, 19_999, 20_000, 20_001, 20_099, 20_101, 20_250, 20_399, 20_400])
  expected = tiles.filter(tile => {
    if 20_000 <= tile % usual.columns <= 20_399 { return tile % 250 == 0 }
    tile < extent.first or tile > extent.last or unlimited.may_be_hazard(tile)
  })

  check(built.conflicts == usual.tiles_in([20_000, 20_250]), "the extent changed the conflicts")
  for filter in [built.filter, Filter.load(built.filter.saved())] {
    check(flagged(filter, hazards) == hazards, "the extent hid a hazard")
    check(flagged(filter, tiles) == expected, "an answer is wrong in or beside the corridor")
  }
}
