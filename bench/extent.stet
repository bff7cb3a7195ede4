// Times what an extent adds to a build of four million hazards, and to a rover's queries.
//
//     stet build bench/extent.stet -o tmp/extent && tmp/extent
import random
import ribbon { Filter, Run, Tile }
import ../support/terrains { usual }
import ../support/tiles { drawn_from_runs }
import ../support/timing { compare }

const query_count = 500_000

fn main() {
  hazards = usual.hazards()
  corridor = usual.corridor(400)
  var rng = random.new(1)
  scattered = usual.scattered(query_count, edit rng)
  route = usual.route(query_count, edit rng)
  inside = drawn_from_runs(corridor, query_count, edit rng)

  for cleared in [[], corridor] {
    Console.print("With {cleared.size.with_commas()} cleared runs")
    unlimited = time_build("every tile", hazards, cleared, Run { first: 0, last: 0xffff_ffff })
    for rows in [usual.rows, usual.rows / 2] {
      extent = usual.first_rows(rows)
      limited = time_build("{rows.with_commas()} rows", hazards, cleared, extent)
      _ = compare("scattered tiles", scattered, unlimited, limited)
      _ = compare("a route", route, unlimited, limited)
      _ = compare("the corridor", inside, unlimited, limited)
    }
  }

  Console.print("Early in a survey, against the hazards alone")
  alone = Filter.build(hazards)
  early = time_build("2,500 rows", hazards, corridor, usual.first_rows(2500))
  _ = compare("scattered tiles", scattered, alone, early)
  _ = compare("a route", route, alone, early)
  _ = compare("the corridor", inside, alone, early)
}

// This keeps the best time, since the machine may be busy.
fn time_build(name: Str, hazards: [Tile], cleared: [Run], extent: Run) -> Filter {
  var best = 1h, filter = Filter.build([])
  for _ in 0..10 {
    start = Clock.monotonic()
    filter = Filter.build_cleared(hazards, cleared, extent).filter
    best = min(best, Clock.monotonic() - start)
  }

  Console.print("an extent of {name}: {best.ms()} ms, {filter.saved().size.with_commas()} bytes")
  filter
}
