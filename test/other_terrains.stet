// Clears corridors among four million hazards, of other widths and on other terrains. It checks the
// size and the answers, and that an earlier release's filters still give those answers.
import ribbon { Filter, Run, Tile }
import ./support/checks { check, flagged }
import ./support/earlier
import ./support/terrains { Terrain, usual }

// This is 7.5 bits per hazard.
const budget = 3_750_000

fn main() {
  for (width, flags, checksum) in [
    (5, 26_578, u64(0x2901_eb87_faf5_9137)),
    (20, 32_372, u64(0x9a15_6fb0_85d1_48b7)),
    (70, 51_865, u64(0xd1b7_e2cc_7d44_acd2)),
  ] {
    was_flagged = clear(usual, usual.corridor(width), [20_000], checksum)
    check(was_flagged.size == flags, "the uncleared filter's answers changed")
  }

  for (terrain, checksum) in [
    (Terrain { stride: 100_000 }, u64(0x9870_6b16_57f1_2c1f)),
    (Terrain { stride: 170_000 }, u64(0x8313_7e3d_6e7b_fa9c)),
    (Terrain { base: 3_000_000_000 }, u64(0xfac1_f4d6_c0f2_50f2)),
  ] {
    _ = clear(terrain, terrain.corridor(400), [20_000, 20_250], checksum)
  }

  tall = Terrain { rows: 40_000, columns: 25_000, stride: 65_536 }
  _ = clear(tall, tall.corridor(250), [20_000], 0x8bc1_5a03_94bf_7432)

  distant: Tile = 4_000_000_048
  runs = usual.corridor(400) + [Run { first: distant, last: distant }]
  was_flagged = clear(usual, runs, [20_000, 20_250], 0x7d8c_9acc_69b3_1d3f)
  check(was_flagged.has(distant), "the distant tile wasn't a false alarm")
}

// Returns the cleared tiles that the hazards alone flag. The checksum is the earlier release's.
fn clear(terrain: Terrain, runs: [Run], hazard_columns: [Int], checksum: u64) -> List<Tile> {
  hazards = terrain.hazards()
  built = Filter.build_cleared(hazards, runs)
  size = built.filter.saved().size
  check(size <= budget, "{size.with_commas()} bytes is over 7.5 bits per hazard")

  conflicts = terrain.tiles_in(hazard_columns)
  tiles = runs.flat_map(run => List.filled_by(run.last - run.first + 1, i => run.first + u32(i)))
  check(built.conflicts == conflicts, "the corridor's conflicts are wrong")

  alone = Filter.build(hazards)
  was_flagged = tiles.filter(tile => alone.may_be_hazard(tile))
  surveyed = Set.of(conflicts)
  saved_earlier =
    earlier.without(alone, was_flagged.filter(tile => not surveyed.has(tile)), checksum)
  for filter in [built.filter, Filter.load(built.filter.saved()), saved_earlier] {
    check(flagged(filter, hazards) == hazards, "clearing hid a hazard")
    check(flagged(filter, tiles) == conflicts, "the corridor has a false alarm")
  }

  was_flagged
}
