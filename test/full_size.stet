// Builds filters of about four million hazards on the billion-tile terrain, with and without
// cleared ground, and checks their answers, their size and their speed.
import cores
import crc
import random
import ribbon { Filter, Tile }
import ../demo/terrain
import ./support/checks { check, flagged, timed }

const query_count = 10_000_000

// The CRC-64 of the filter that the first release built from the same survey.
const first_release: u64 = 0x70b9_af9d_7ae2_9f2c

fn main() {
  spaced = List.filled_by(4_000_000, i => u32(250 * i))
  with_corridor = clear_corridor(spaced)

  hazards = terrain.survey(10_500, seed: 7)
  surveyed = Set.of(hazards)
  var rng = random.new(8)
  safe = List
    .filled_by(query_count, _ => u32(rng.below(terrain.tile_count)))
    .filter(tile => not surveyed.has(tile))

  built = timed("build from {hazards.size.with_commas()} hazards", () => Filter.build(hazards))
  loaded = timed("load", () => Filter.load(built.saved()))
  flags = timed("screen {safe.size.with_commas()} safe tiles", () => loaded.screen(safe))
  single_flags = timed("ask one at a time", () => safe.map(tile => built.may_be_hazard(tile)))

  bits = F64(8 * built.saved().size) / F64(surveyed.size)
  percent = F64(100 * flags.count(flag => flag)) / F64(safe.size)
  Console.print("{bits.to_fixed(2)} bits per hazard, {percent.to_fixed(2)}% false alarms")

  check(hazards.all(tile => loaded.may_be_hazard(tile)), "a hazard was reported safe")
  check(flags == single_flags, "the loaded filter's answers differ from the built one's")
  check(6.6 < bits < 6.8, "the size isn't about 6.7 bits per hazard")
  check(1.5 < percent < 1.63, "false alarms aren't about 1 in 64")
  check(crc.crc64(0, built.saved()) == first_release, "the bytes differ from the first release's")
  repeated = hazards + hazards
  check(Filter.build(repeated).saved() == built.saved(), "repeats changed the filter")

  // The proofs assume that a loop on several cores gives a plain loop's result, so this tries it.
  for count in [3, 2, 1] {
    cores.at_most(count)
    on_cores = "on {count.with_noun("core", "cores")}"
    check(Filter.build(repeated).saved() == built.saved(), "the bytes differ {on_cores}")
    check(loaded.screen(safe) == single_flags, "screening's answers differ {on_cores}")
    check(loaded.screen(hazards).all(flag => flag), "screening missed a hazard {on_cores}")
    again = Filter.build_cleared(spaced, terrain.long_corridor()).filter
    check(again.saved() == with_corridor.saved(), "the cleared bytes differ {on_cores}")
  }
}

// The hazards are the multiples of 250.
fn clear_corridor(hazards: [Tile]) -> Filter {
  runs = terrain.long_corridor()
  alone = Filter.build(hazards)
  built = timed("clear a corridor", () => Filter.build_cleared(hazards, runs))
  check(alone.saved().size == 3_336_956, "the uncleared filter's size changed")
  check(built.filter.saved().size <= 3_750_000, "the corridor takes over 7.5 bits per hazard")

  inside = tiles_in_columns(List.filled_by(400, i => 20_000 + i))
  outside = tiles_in_columns([0, 19_998, 19_999, 20_400, 20_401, 39_999])
  conflicts = tiles_in_columns([20_000, 20_250])
  check(flagged(alone, inside).size == 204_911, "the uncleared filter's answers changed")
  check(built.conflicts == conflicts, "the corridor's conflicts are wrong")
  for filter in [built.filter, Filter.load(built.filter.saved())] {
    check(flagged(filter, hazards) == hazards, "clearing hid a hazard")
    check(flagged(filter, inside) == conflicts, "the corridor has a false alarm")
    check(flagged(filter, outside) == flagged(alone, outside), "an answer changed outside it")
  }

  repeated = List.filled_by(1000 * runs.size, i => runs[i * 7919 % runs.size])
  again = timed("clear it a thousand times over", () => Filter.build_cleared(hazards, repeated))
  check(again.filter.saved() == built.filter.saved(), "repeated runs changed the filter")
  built.filter
}

fn tiles_in_columns(columns: [Int]) -> List<Tile> {
  List.filled_by(terrain.rows * columns.size, i => {
    terrain.tile_at(columns[i % columns.size], i / columns.size)
  })
}
