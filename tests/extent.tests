import random
import ribbon { Filter, Run, Tile }
import ../support/tiles { tiles_of }
import ./asking { flagged, run, three_hazards, version_of }

const last_tile: Tile = 4_294_967_295

// What the filter of the three hazards alone flags, of tiles 0 to 1,002.
const thirteen: List<Tile> = [17, 30, 54, 119, 296, 553, 554, 588, 695, 761, 911, 935, 980]

// With nothing cleared, both builds have to give the same filter.
fn built(surveyed: [Tile], extent: Run) -> Filter {
  filter = Filter.build(surveyed, extent)
  expect Filter.build_cleared(surveyed, [], extent).filter.saved() == filter.saved()
  filter
}

fn flags_all(filter: Filter, among: Run) -> Bool { flagged(filter, among) == tiles_of(among) }

test "both ends of the extent are inside it" {
  filter = built(three_hazards, run(10, 999))
  expect flagged(filter, run(0, 1002)) == tiles_of(run(0, 9)) + thirteen + [1000, 1001, 1002]
  for tile in [40_017, 999_999_999, last_tile] { expect flags_all(filter, run(tile - 9, tile)) }
}

test "an extent that holds every tile changes no bytes" {
  filter = built(three_hazards, run(0, last_tile))
  expect filter.saved() == Filter.build(three_hazards).saved() and filter.saved().size == 124
  expect flagged(filter, run(0, 1)) == [] and flagged(filter, run(last_tile - 1, last_tile)) == []
  expect Filter.build_cleared(three_hazards, [run(30, 553)], run(0, last_tile)).filter.saved()
    == Filter.build_cleared(three_hazards, [run(30, 553)]).filter.saved()
}

test "an extent can leave out just the first and last tiles" {
  filter = built(three_hazards, run(1, last_tile - 1))
  expect flagged(filter, run(0, 1)) == [0]
  expect flagged(filter, run(last_tile - 1, last_tile)) == [last_tile]
}

test "with nothing surveyed yet, every tile is flagged" {
  filter = built(three_hazards, run(999, 600))
  expect flags_all(filter, run(0, 1002)) and flags_all(filter, run(last_tile - 99, last_tile))
  expect filter.saved() == built(three_hazards, each(run(1, 0), run(last_tile, 0))).saved()
}

test "a filter of no hazards flags the tiles outside its extent" {
  expect flagged(built([], run(100, 100)), run(0, 999))
    == tiles_of(run(0, 99)) + tiles_of(run(101, 999))
}

test "ground inside the extent can be cleared" {
  cleared = Filter.build_cleared(three_hazards, [run(15, 553)], extent: run(10, 999))
  expect flagged(cleared.filter, run(0, 1002))
    == tiles_of(run(0, 9)) + [17, 554, 588, 695, 761, 911, 935, 980, 1000, 1001, 1002]
  expect cleared.conflicts == [17]
}

test "on cleared ground outside the extent, just the hazards are flagged" {
  cleared = Filter.build_cleared(three_hazards, [run(3, 1000)], each(run(100, 599), run(999, 600)))
  expect flagged(cleared.filter, run(0, 1002)) == [0, 1, 2, 17, 1001, 1002]
  expect cleared.conflicts == [17]
}

test "cleared ground outside the extent isn't flagged, even if it had no false alarm" {
  cleared = Filter.build_cleared(each(three_hazards, []), [run(31, 53)], run(0, 9))
  expect flagged(cleared.filter, run(30, 54)) == [30, 54]
}

test "how the ground outside the extent is listed changes no bytes" {
  runs = [run(300, 553), run(30, 30), run(31, 400), run(300, 553), run(999, 600)]
  expect Filter.build_cleared(three_hazards, runs, run(100, 199)).filter.saved()
    == Filter.build_cleared(three_hazards, [run(30, 553)], run(100, 199)).filter.saved()
}

test "clearing only hazards outside the extent changes no bytes" {
  surveyed = three_hazards + [40_018]
  cleared = Filter.build_cleared(surveyed, [run(40_017, 40_018)], run(10, 999))
  expect cleared.filter.saved() == built(surveyed, run(10, 999)).saved()
  expect cleared.filter.saved().size == 136 and cleared.conflicts == [40_017, 40_018]

  one = Filter.build_cleared(three_hazards, [run(40_017, 40_017)], run(10, 999))
  expect one.filter.saved() == built(three_hazards, run(10, 999)).saved()
}

test "a run outside the extent with one safe tile adds eight bytes" {
  surveyed = three_hazards + [40_018]
  filter = Filter.build_cleared(surveyed, [run(40_017, 40_019)], run(10, 999)).filter
  expect filter.saved().size <= 144
  expect flagged(filter, run(40_014, 40_020)) == tiles_of(run(40_014, 40_018)) + [40_020]
}

// The ground is the first 40 tiles or the last, and about half of it is hazards. So they often fill
// a run, end one, or are all that lies between two.
test "clearing that changes no answer changes no bytes, whatever else is cleared" (seed: u32) {
  base: Tile = each(0, last_tile - 39)
  ground = run(base, base + 39)
  var rng = random.new(seed)
  surveyed = tiles_of(ground).filter(_ => rng.below(2) == 0)
  runs = List.filled_by(rng.between(1, 8), _ => {
    first = rng.below(40)
    run(base + u32(first), base + u32(min(first + rng.below(6), 39)))
  })

  extent = each(runs[0], run(1, 0), run(0, last_tile))
  before = Filter.build_cleared(surveyed, runs[1..], extent).filter
  for tile in tiles_of(ground) {
    after = Filter.build_cleared(surveyed, runs[1..] + [run(tile, tile)], extent).filter
    expect (after.saved() == before.saved()) == (flagged(after, ground) == flagged(before, ground))
  }
}

test "among many hazards, each run outside the extent adds at most eight bytes" (seed: u32) {
  base: Tile = each(0, last_tile - 39)
  ground = run(base, base + 39)
  var rng = random.new(seed)
  surveyed = tiles_of(ground).filter(_ => rng.below(2) == 0)
  cleared = tiles_of(ground).filter(_ => rng.below(4) > 0)
  runs = cleared.map(tile => run(tile, tile))
  filter = Filter.build_cleared(surveyed, runs, run(1, 0)).filter
  expect flagged(filter, ground)
    == tiles_of(ground).filter(tile => surveyed.has(tile) or not cleared.has(tile))

  // Along a separate run, a tile's number goes up with its position.
  safe_runs = Set.of(
    List
      .filled_by(cleared.size, i => i)
      .filter(i => not surveyed.has(cleared[i]))
      .map(i => Int(cleared[i]) - i)
  )
  unlimited = Filter.build_cleared(surveyed, runs).filter
  expect filter.saved().size <= unlimited.saved().size + 12 + 8 * safe_runs.size
}

test "it makes no difference to the bytes whether hazards between two runs are cleared" {
  surveyed = three_hazards + [40_018]
  apart = Filter.build_cleared(surveyed, [run(40_016, 40_016), run(40_019, 40_019)], run(10, 999))
  joined = Filter.build_cleared(surveyed, [run(40_016, 40_019)], run(10, 999))
  expect apart.filter.saved() == joined.filter.saved() and apart.filter.saved().size == 144
  expect flagged(apart.filter, run(40_014, 40_020)) == [40_014, 40_015, 40_017, 40_018, 40_020]
  expect apart.conflicts == [] and joined.conflicts == [40_017, 40_018]
}

test "a run outside the extent can end in hazards at the very last tiles" {
  surveyed = [last_tile - 1, last_tile]
  cleared = Filter.build_cleared(surveyed, [run(last_tile - 5, last_tile)], run(1, 0))
  expect cleared.filter.saved().size == 144 and cleared.conflicts == surveyed
  expect flagged(cleared.filter, run(last_tile - 7, last_tile))
    == [last_tile - 7, last_tile - 6, last_tile - 1, last_tile]
}

test "lists of awkward lengths are screened, with scrambled pages outside the extent" {
  ground = run(4_000_000_000, 4_000_006_970)
  filter = Filter.build_cleared(three_hazards, [ground], run(10, 999)).filter
  expect filter.saved().size == 547 and version_of(filter) == 6
  expect filter.screen([]) == [] and Filter.load(filter.saved()).screen([]) == []

  end = ground.last + 1
  for count in [7, 8, 63, 64, 65] {
    expect flagged(filter, run(end + 1 - u32(count), end)) == [end]
  }

  for (count, flags) in [(16_384, 9413), (16_385, 9414)] {
    first = end + 1 - u32(count)
    found = flagged(filter, run(first, end))
    expect found.size == flags and found == tiles_of(run(first, ground.first - 1)) + [end]
  }
}
