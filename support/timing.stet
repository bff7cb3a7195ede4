// Times builds and queries, for the benchmarks and for slow/clearing_times.stet.

import ribbon { Filter, Run, Tile }

pub data TimedBuild { filter: Filter, best: Duration }

// Prints the filter's size, and the best time of some tries, since the machine may be busy.
pub fn time_build(
  name: Str,
  hazards: [Tile],
  cleared: [Run],
  extent: Run = Run { first: 0, last: 0xffff_ffff },
  tries: Size = 1,
) -> TimedBuild {
  require tries > 0

  var best = 1h, filter = Filter.build([])
  for _ in 0..tries {
    start = Clock.monotonic()
    filter = Filter.build_cleared(hazards, cleared, extent).filter
    best = min(best, Clock.monotonic() - start)
  }

  Console.print("{name}: {best.ms()} ms, {filter.saved().size.with_commas()} bytes")
  TimedBuild { filter, best }
}

// Prints how many times as long the second filter takes to answer, singly and by list, and returns
// the worse of those. The two filters take turns, and keep their best times.
pub fn compare(name: Str, tiles: [Tile], base: Filter, changed: Filter) -> F64 {
  var worst = 0.0
  for by_list in [false, true] {
    var before = 1h, after = 1h
    for _ in 0..25 {
      before = min(before, time_queries(base, tiles, by_list))
      after = min(after, time_queries(changed, tiles, by_list))
    }

    way = if by_list { "by list" } else { "singly" }
    ratio = after.float_seconds() / before.float_seconds()
    Console.print("asking about {name}, {way}: {ratio.to_fixed(2)} times as long")
    worst = max(worst, ratio)
  }

  worst
}

fn time_queries(filter: Filter, tiles: [Tile], by_list: Bool) -> Duration {
  start = Clock.monotonic()
  var flagged = 0
  for part in tiles.chunks(4000) {
    flagged += if by_list {
      filter.screen(part).count(flag => flag)
    } else {
      part.count(tile => filter.may_be_hazard(tile))
    }
  }

  // Using the count keeps the compiler from dropping the queries.
  if flagged == 0 { panic("nothing was flagged") }
  Clock.monotonic() - start
}
