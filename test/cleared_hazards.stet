// Clears hazards that are outside the extent, and checks that an earlier release's filters for that
// still give the same answers.
import ribbon { Filter, Run, Tile }
import ../support/checks { check, flagged }
import ../support/earlier
import ../support/terrains { usual }

fn main() {
  few: List<Tile> = [17, 40_017, 40_018, 999_999_999]
  small = Filter.build(few, Run { first: 10, last: 999 })
  nearby = List.filled_by(7, i => u32(40_014 + i))
  filter = earlier.with_runs(small, [Run { first: 40_017, last: 40_018 }], 0xbfd0_7267_589e_ca30)
  check(flagged(filter, nearby) == nearby, "an earlier filter lost a flag")
  wider = earlier.with_runs(small, [Run { first: 40_017, last: 40_019 }], 0x5832_860a_b5b7_f1ab)
  check(
    flagged(wider, nearby) == nearby.filter(tile => tile != 40_019),
    "an earlier answer changed",
  )

  hazards = usual.hazards()
  last_thousand = hazards.last_items(1000)
  runs = last_thousand.map(tile => Run { first: tile, last: tile })
  extent = Run { first: 0, last: 499_999_999 }
  uncleared = Filter.build(hazards, extent)
  built = Filter.build_cleared(hazards, runs, extent)
  check(built.conflicts == last_thousand, "the conflicts are wrong")

  last_rows = List.filled_by(300_000, i => u32(999_700_000 + i))
  for each in [built.filter, earlier.with_runs(uncleared, runs, 0x3098_cd19_6051_85aa)] {
    check(flagged(each, last_rows) == last_rows, "a tile outside the extent was reported safe")
  }

  check(uncleared.saved().size == 3_336_968, "the uncleared filter's size changed")
  check(built.filter.saved() == uncleared.saved(), "clearing hazards changed the bytes")
}
